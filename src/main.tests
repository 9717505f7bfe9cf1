// These tests run the real main on a simulated machine.
import server/scenarios { CommandResult, run_command }

fn with_files(files: [(Str, [u8])], scene: fn()) {
  scenarios.run(main, autostart: false, files: files, scene)
}

// Expects this report for the folder named in.
fn expect_report(files: [(Str, [u8])], lines: [Str]) {
  with_files(files, () => {
    expect run_command("in") == CommandResult { stdout: lines.join("\n") + "\n" }
  })
}

test "a playlist names a song and its folder" with scenarios {
  expect_report(
    [
      ("in/MYMUSI~1/YELLOW~1.MP3", ""),
      ("in/MYMUSI~1/UNKNOW~1.MP3", ""),
      ("in/PARTY.M3U", "#EXTM3U\r\nC:\\My Music\\Yellow Submarine.mp3\r\n"),
    ],
    [
      "restored MYMUSI~1 -> My Music",
      "    PARTY.M3U, line 2: name",
      "kept MYMUSI~1/UNKNOW~1.MP3: no long name found",
      "restored MYMUSI~1/YELLOW~1.MP3 -> Yellow Submarine.mp3",
      "    PARTY.M3U, line 2: name",
      "2 of 3 clipped names restored",
    ],
  )
}

test "the digit doesn't choose between two names" with scenarios {
  expect_report(
    [
      ("in/SYMPHO~1.MID", ""),
      ("in/SYMPHO~2.MID", ""),
      ("in/A.M3U", "Symphony 1.mid\nSymphony 2.mid\n"),
    ],
    [
      "kept SYMPHO~1.MID: equally good candidates",
      "    Symphony 1.mid (A.M3U, line 1)",
      "    Symphony 2.mid (A.M3U, line 2)",
      "kept SYMPHO~2.MID: equally good candidates",
      "    Symphony 1.mid (A.M3U, line 1)",
      "    Symphony 2.mid (A.M3U, line 2)",
      "0 of 2 clipped names restored",
    ],
  )
}

test "the digit doesn't choose between two entries" with scenarios {
  expect_report(
    [("in/SYMPHO~1.MID", ""), ("in/SYMPHO~2.MID", ""), ("in/A.M3U", "Symphony 1.mid")],
    [
      "kept SYMPHO~1.MID: another entry fits its candidate as well",
      "    Symphony 1.mid (A.M3U, line 1)",
      "kept SYMPHO~2.MID: another entry fits its candidate as well",
      "    Symphony 1.mid (A.M3U, line 1)",
      "0 of 2 clipped names restored",
    ],
  )
}

test "a name that the folder has, in any case, isn't used again" with scenarios {
  expect_report(
    [("in/SYMPHO~1.MID", ""), ("in/SYMPHONY 1.MID", ""), ("in/A.M3U", "Symphony 1.mid")],
    [
      "kept SYMPHO~1.MID: every candidate is ruled out",
      "    Symphony 1.mid (A.M3U, line 1): the folder already has this name",
      "0 of 1 clipped name restored",
    ],
  )
}

test "spellings that differ only in case are one candidate" with scenarios {
  expect_report(
    [("in/sympho~3.mid", ""), ("in/A.M3U", "SYMPHONY 1.MID\nSymphony 1.mid\nsymphony 1.mid")],
    [
      "restored sympho~3.mid -> Symphony 1.mid",
      "    A.M3U, line 2: name",
      "1 of 1 clipped name restored",
    ],
  )
}

test "a folder's name isn't given to a file" with scenarios {
  expect_report(
    [("in/SYMPHO~1", ""), ("in/A.M3U", "Symphonies\\a.mid")],
    [
      "kept SYMPHO~1: every candidate is ruled out",
      "    Symphonies (A.M3U, line 1): one is a file and the other a folder",
      "0 of 1 clipped name restored",
    ],
  )
}

test "a missing folder is reported" with scenarios {
  with_files([], () => {
    expect run_command("in")
      == CommandResult { exit_code: 2, stderr: "longnames: \"in\": no such file or folder\n" }
  })
}
