// These tests run the real main on a simulated machine.
import server/scenarios { CommandResult, run_command }

fn with_files(files: [(Str, [u8])], scene: fn()) {
  scenarios.run(main, autostart: false, files: files, scene)
}

test "lists the clipped names at every depth" with scenarios {
  with_files([("in/MYDOCU~1/ANNUAL~1.DOC", ""), ("in/README", "")], () => {
    expect run_command("in") == CommandResult { stdout: "MYDOCU~1\nMYDOCU~1/ANNUAL~1.DOC\n" }
  })
}

test "a missing folder is reported" with scenarios {
  with_files([], () => {
    expect run_command("in")
      == CommandResult { exit_code: 2, stderr: "longnames: \"in\": no such file or folder\n" }
  })
}
