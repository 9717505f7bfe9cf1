// What the tests that run the real main on a simulated machine have in common.
import server/scenarios { CommandResult, main_host, run_command }
import ./main

pub fn with_files(files: [(Str, [u8])], scene: fn()) {
  scenarios.run(main.main, autostart: false, files: files, scene)
}

pub fn all_files() -> List<Text> { main_host().edit_disk(disk => disk.files.keys().sorted()) }

// A run that prints just these lines, and exits with 0.
pub fn printing(lines: [Str]) -> CommandResult {
  CommandResult { stdout: lines.map(line => "{line}\n").join("") }
}

// Expects this report for the folder named in.
pub fn expect_report(files: [(Str, [u8])], lines: [Str]) {
  with_files(files, () => { expect run_command("in") == printing(lines) })
}

// The long names that a report gives, by the path that it shows.
pub fn restored_in(report: Str) -> Map<Text, Text> {
  var names = Map<Text, Text>()
  for line in report.lines() {
    if line.strip_prefix("restored ") is some(rest)
        and rest.cut_text(" -> ") is (path, some(name)) {
      names[path] = name
    }
  }

  names
}
