// These tests try the command line, on a simulated machine. The real main is also run by
// reading.tests, evidence.tests, copies.tests and the tests of each option.
import server/scenarios { CommandResult, run_command }
import ./helpers { expect_report, with_files }

test "a playlist names a song and its folder" with scenarios {
  expect_report(
    [
      ("in/MYMUSI~1/YELLOW~1.MP3", ""),
      ("in/MYMUSI~1/UNKNOW~1.MP3", ""),
      ("in/PARTY.M3U", "#EXTM3U\r\nC:\\My Music\\Yellow Submarine.mp3\r\n"),
    ],
    [
      "restored MYMUSI~1 -> My Music",
      "    PARTY.M3U, line 2: name, contents, folder",
      "kept MYMUSI~1/UNKNOW~1.MP3: no long name found",
      "restored MYMUSI~1/YELLOW~1.MP3 -> Yellow Submarine.mp3",
      "    PARTY.M3U, line 2: name, folder",
      "2 of 3 clipped names restored",
    ],
  )
}

test "catalogs can be outside the tree" with scenarios {
  with_files(
    [
      ("in/D1/ANNUAL~1.DOC", "123"),
      ("one.txt", "Annual Report.doc"),
      ("two.csv", "ANNUAL REPORT.DOC,3"),
    ],
    () => {
      expect run_command("in -c one.txt --catalog two.csv").stdout.lines() == [
        "restored D1/ANNUAL~1.DOC -> Annual Report.doc",
        "    one.txt, line 1: name",
        "    two.csv, line 1: size",
        "1 of 1 clipped name restored",
      ]

      expect run_command("in out -c three.txt") == CommandResult {
        exit_code: 2,
        stderr: "longnames: \"three.txt\": no such file or folder\n",
      }
    },
  )
}

test "a missing folder is reported" with scenarios {
  with_files([], () => {
    expect run_command("in")
      == CommandResult { exit_code: 2, stderr: "longnames: \"in\": no such file or folder\n" }
  })
}
