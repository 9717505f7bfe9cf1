// These tests run the real main on a simulated machine.
import server/scenarios { CommandResult, run_command }

test "lists the clipped names" with scenarios {
  scenarios.run(main, autostart: false, files: [("in/ANNUAL~1.DOC", ""), ("in/README", "")], () => {
    expect run_command("in") == CommandResult { stdout: "ANNUAL~1.DOC\n" }
  })
}
