// How sizes, folders and types match names with entries, and how the digit doesn't. These tests run
// the real main on a simulated machine, and expect its whole report.
import server/scenarios
import ./helpers { expect_report }

test "the digit doesn't choose between two names" with scenarios {
  expect_report(
    [
      ("in/SYMPHO~1.MID", ""),
      ("in/SYMPHO~2.MID", ""),
      ("in/A.M3U", "Symphony 1.mid\nSymphony 2.mid\n"),
    ],
    [
      "kept SYMPHO~1.MID: equally good candidates",
      "    Symphony 1.mid (A.M3U, line 1)",
      "    Symphony 2.mid (A.M3U, line 2)",
      "kept SYMPHO~2.MID: equally good candidates",
      "    Symphony 1.mid (A.M3U, line 1)",
      "    Symphony 2.mid (A.M3U, line 2)",
      "0 of 2 clipped names restored",
    ],
  )
}

test "the digit doesn't choose between two entries" with scenarios {
  expect_report(
    [("in/SYMPHO~1.MID", ""), ("in/SYMPHO~2.MID", ""), ("in/A.M3U", "Symphony 1.mid")],
    [
      "kept SYMPHO~1.MID: another entry fits its candidate as well",
      "    Symphony 1.mid (A.M3U, line 1)",
      "kept SYMPHO~2.MID: another entry fits its candidate as well",
      "    Symphony 1.mid (A.M3U, line 1)",
      "0 of 2 clipped names restored",
    ],
  )
}

test "a longer number doesn't set a folder apart from its look-alikes" with scenarios {
  expect_report(
    [
      ("in/CONCER~1/README.TXT", ""),
      ("in/CONCER~2/README.TXT", ""),
      ("in/CONCE~10/README.TXT", ""),
      ("in/A.M3U", "Concert 1/README.TXT"),
    ],
    [
      "kept CONCER~1: another entry fits its candidate as well",
      "    Concert 1 (A.M3U, line 1)",
      "kept CONCER~2: another entry fits its candidate as well",
      "    Concert 1 (A.M3U, line 1)",
      "kept CONCE~10: another entry fits its candidate as well",
      "    Concert 1 (A.M3U, line 1)",
      "0 of 3 clipped names restored",
    ],
  )
}

test "a longer number in a catalog's path doesn't choose a folder" with scenarios {
  expect_report(
    [
      ("in/CONCER~1/ENCORE~1.MID", ""),
      ("in/CONCE~10/ENCORE~1.MID", ""),
      ("in/A.M3U", "CONCER~1/Encore fast.mid\nCONCE~10/Encore slow.mid"),
    ],
    [
      "kept CONCER~1: no long name found",
      "kept CONCER~1/ENCORE~1.MID: equally good candidates",
      "    Encore fast.mid (A.M3U, line 1)",
      "    Encore slow.mid (A.M3U, line 2)",
      "kept CONCE~10: no long name found",
      "kept CONCE~10/ENCORE~1.MID: equally good candidates",
      "    Encore fast.mid (A.M3U, line 1)",
      "    Encore slow.mid (A.M3U, line 2)",
      "0 of 4 clipped names restored",
    ],
  )
}

test "a name that the folder has, in any case, isn't used again" with scenarios {
  expect_report(
    [("in/SYMPHO~1.MID", ""), ("in/SYMPHONY 1.MID", ""), ("in/A.M3U", "Symphony 1.mid")],
    [
      "kept SYMPHO~1.MID: every candidate is ruled out",
      "    Symphony 1.mid (A.M3U, line 1): the folder already has this name",
      "0 of 1 clipped name restored",
    ],
  )
}

test "spellings that differ only in case are one candidate" with scenarios {
  expect_report(
    [("in/sympho~3.mid", ""), ("in/A.M3U", "SYMPHONY 1.MID\nSymphony 1.mid\nsymphony 1.mid")],
    [
      "restored sympho~3.mid -> Symphony 1.mid",
      "    A.M3U, line 2: name, folder",
      "1 of 1 clipped name restored",
    ],
  )
}

test "a folder's name isn't given to a file" with scenarios {
  expect_report(
    [("in/SYMPHO~1", ""), ("in/A.M3U", "Symphonies\\a.mid")],
    [
      "kept SYMPHO~1: every candidate is ruled out",
      "    Symphonies (A.M3U, line 1): one is a file and the other a folder",
      "0 of 1 clipped name restored",
    ],
  )
}

test "sizes decide, even against the digits that a listing prints" with scenarios {
  listing = """
    LETTER~1 TXT   3  03-14-97  2:15p Letter to Ann.txt
    LETTER~2 TXT   5  03-14-97  2:15p Letter to Bob.txt
    """

  expect_report(
    [("in/LETTER~1.TXT", "12345"), ("in/LETTER~2.TXT", "123"), ("in/DIR.TXT", listing)],
    [
      "restored LETTER~1.TXT -> Letter to Bob.txt",
      "    DIR.TXT, line 2: name, size, folder",
      "restored LETTER~2.TXT -> Letter to Ann.txt",
      "    DIR.TXT, line 1: name, size, folder",
      "2 of 2 clipped names restored",
    ],
  )
}

test "equal sizes are a tie, whatever digits a listing prints" with scenarios {
  listing = """
    LETTER~1 TXT   3  03-14-97  2:15p Letter to Ann.txt
    LETTER~2 TXT   3  03-14-97  2:15p Letter to Bob.txt
    """

  expect_report(
    [("in/LETTER~1.TXT", "123"), ("in/DIR.TXT", listing)],
    [
      "kept LETTER~1.TXT: equally good candidates",
      "    Letter to Ann.txt (DIR.TXT, line 1)",
      "    Letter to Bob.txt (DIR.TXT, line 2)",
      "0 of 1 clipped name restored",
    ],
  )
}

test "the digit at the start of a line doesn't break a tie" with scenarios {
  expect_report(
    [
      ("in/LETTER~1.DOC", "one"),
      ("in/LETTER~2.DOC", "two"),
      ("in/LIST.TXT", "LETTER~1 Letter to Ann.doc\nLETTER~2 Letter to Bob.doc\n"),
    ],
    [
      "kept LETTER~1.DOC: equally good candidates",
      "    Letter to Ann.doc (LIST.TXT, line 1)",
      "    Letter to Bob.doc (LIST.TXT, line 2)",
      "kept LETTER~2.DOC: equally good candidates",
      "    Letter to Ann.doc (LIST.TXT, line 1)",
      "    Letter to Bob.doc (LIST.TXT, line 2)",
      "0 of 2 clipped names restored",
    ],
  )
}

test "a wrong size rules a name out, though a playlist has it too" with scenarios {
  expect_report(
    [
      ("in/YELLOW~1.MID", "123"),
      ("in/A.M3U", "Yellow Submarine.mid"),
      ("in/DIR.TXT", "YELLOW~1 MID   4  03-14-97  2:15p Yellow Submarine.mid"),
    ],
    [
      "kept YELLOW~1.MID: every candidate is ruled out",
      "    Yellow Submarine.mid (DIR.TXT, line 1): the size differs",
      "0 of 1 clipped name restored",
    ],
  )
}

test "folders decide between two names" with scenarios {
  expect_report(
    [
      ("in/ALL.M3U", "C:/Jazz/Summertime Blues.mid\nC:/Rock/Summer of 69.mid"),
      ("in/D1/JAZZ/SUMMER~1.MID", ""),
      ("in/D2/ROCK/SUMMER~1.MID", ""),
    ],
    [
      "restored D1/JAZZ/SUMMER~1.MID -> Summertime Blues.mid",
      "    ALL.M3U, line 1: name, folder's name",
      "restored D2/ROCK/SUMMER~1.MID -> Summer of 69.mid",
      "    ALL.M3U, line 2: name, folder's name",
      "2 of 2 clipped names restored",
    ],
  )
}

test "one disk's list doesn't name another's file, unless the size agrees" with scenarios {
  expect_report(
    [
      ("in/D1/DIR.TXT", "LETTER~1 TXT   3  03-14-97  2:15p Letter to Ann.txt"),
      ("in/D1/A.M3U", "Summer of 69.mid"),
      ("in/D1/LETTER~1.TXT", "123"),
      ("in/D1/SUMMER~1.MID", ""),
      ("in/D2/LETTER~1.TXT", "123"),
      ("in/D2/SUMMER~1.MID", ""),
    ],
    [
      "restored D1/LETTER~1.TXT -> Letter to Ann.txt",
      "    D1/DIR.TXT, line 1: name, size, folder",
      "restored D1/SUMMER~1.MID -> Summer of 69.mid",
      "    D1/A.M3U, line 1: name, folder",
      "restored D2/LETTER~1.TXT -> Letter to Ann.txt",
      "    D1/DIR.TXT, line 1: name, size",
      "kept D2/SUMMER~1.MID: every candidate is ruled out",
      "    Summer of 69.mid (D1/A.M3U, line 1): that mention fits another entry better",
      "3 of 4 clipped names restored",
    ],
  )
}

test "a mention of a file that still has its long name is about that file" with scenarios {
  expect_report(
    [
      ("in/D1/A.M3U", "Summer of 69.mid"),
      ("in/D1/Summer of 69.mid", ""),
      ("in/D2/SUMMER~1.MID", ""),
    ],
    [
      "kept D2/SUMMER~1.MID: every candidate is ruled out",
      "    Summer of 69.mid (D1/A.M3U, line 1): that mention fits another entry better",
      "0 of 1 clipped name restored",
    ],
  )
}

test "clipped folders are told apart by what they hold, and then name their files" with scenarios {
  expect_report(
    [
      (
        "in/A.M3U",
        "Concert 1/ONE.MID\nConcert 1/Encore fast.mid\nConcert 2/TWO.MID\nConcert 2/Encore slow.mid",
      ),
      ("in/CONCER~1/TWO.MID", ""),
      ("in/CONCER~1/ENCORE~1.MID", ""),
      ("in/CONCER~2/ONE.MID", ""),
      ("in/CONCER~2/ENCORE~1.MID", ""),
    ],
    [
      "restored CONCER~1 -> Concert 2",
      "    A.M3U, line 3: name, contents, folder",
      "restored CONCER~1/ENCORE~1.MID -> Encore slow.mid",
      "    A.M3U, line 4: name, folder",
      "restored CONCER~2 -> Concert 1",
      "    A.M3U, line 1: name, contents, folder",
      "restored CONCER~2/ENCORE~1.MID -> Encore fast.mid",
      "    A.M3U, line 2: name, folder",
      "4 of 4 clipped names restored",
    ],
  )
}

test "a path through one folder doesn't name a file in the look-alike beside it" with scenarios {
  expect_report(
    [
      ("in/A.M3U", "Concert 1/ONE.MID\nConcert 1/Encore fast.mid"),
      ("in/CONCER~1/ONE.MID", ""),
      ("in/CONCER~1/ENCORE~1.MID", "fast"),
      ("in/CONCER~2/ENCORE~1.MID", "another song"),
    ],
    [
      "restored CONCER~1 -> Concert 1",
      "    A.M3U, line 1: name, contents, folder",
      "restored CONCER~1/ENCORE~1.MID -> Encore fast.mid",
      "    A.M3U, line 2: name, folder",
      "kept CONCER~2: every candidate is ruled out",
      "    Concert 1 (A.M3U, line 2): it went to another entry of the folder",
      "kept CONCER~2/ENCORE~1.MID: every candidate is ruled out",
      "    Encore fast.mid (A.M3U, line 2): that mention fits another entry better",
      "2 of 4 clipped names restored",
    ],
  )
}

test "a folder's name is cited at its heading, and its contents at their row" with scenarios {
  expect_report(
    [
      ("in/D1/LIST.TXT", "Directory of A:\\My Documents\n\nA TXT  0  03-14-97  2:15p a.txt"),
      ("in/D1/MYDOCU~1/B.TXT", ""),
      ("in/D2/MYDOCU~1/A.TXT", ""),
    ],
    [
      "restored D1/MYDOCU~1 -> My Documents",
      "    D1/LIST.TXT, line 1: name, folder",
      "restored D2/MYDOCU~1 -> My Documents",
      "    D1/LIST.TXT, line 1: name",
      "    D1/LIST.TXT, line 3: contents",
      "2 of 2 clipped names restored",
    ],
  )
}

test "it's a tie when the size points to one name and the folder to another" with scenarios {
  expect_report(
    [
      ("in/D1/A.M3U", "Summer of 69.mid"),
      ("in/D1/SUMMER~1.MID", "123"),
      ("in/D2/DIR.TXT", "SUMMER~1 MID   3  03-14-97  2:15p Summertime.mid"),
    ],
    [
      "kept D1/SUMMER~1.MID: equally good candidates",
      "    Summer of 69.mid (D1/A.M3U, line 1)",
      "    Summertime.mid (D2/DIR.TXT, line 1)",
      "0 of 1 clipped name restored",
    ],
  )
}

test "file types decide between extensions that clip alike" with scenarios {
  expect_report(
    [
      ("in/A.M3U", "Budget plan.xls\nBudget plan.xlsx"),
      ("in/BUDGET~1.XLS", [0x50, 0x4b, 3, 4]),
      ("in/BUDGET~2.XLS", [0xd0, 0xcf, 0x11, 0xe0]),
    ],
    [
      "restored BUDGET~1.XLS -> Budget plan.xlsx",
      "    A.M3U, line 2: name, folder",
      "    its own first bytes: type",
      "restored BUDGET~2.XLS -> Budget plan.xls",
      "    A.M3U, line 1: name, folder",
      "    its own first bytes: type",
      "2 of 2 clipped names restored",
    ],
  )
}

test "a wrong type rules a name out" with scenarios {
  expect_report(
    [("in/A.M3U", "Anthem.midi"), ("in/ANTHEM~1.MID", "GIF89a")],
    [
      "kept ANTHEM~1.MID: every candidate is ruled out",
      "    Anthem.midi (A.M3U, line 1): the file is of another type",
      "0 of 1 clipped name restored",
    ],
  )
}

test "a type counts against a name only over the letters that were lost" with scenarios {
  list = """
    Annual Report.doc
    Anthem.midi
    Budget plan.xls
    Budget plan.xlsx
    """.replace("\n", "\r\n")

  expect_report(
    [
      ("in/ANNUAL~1.DOC", "\{\\rtf1 words}"),
      ("in/ANTHEM~1.MID", "GIF89a"),
      ("in/BUDGET~1.XLS", "PK\u{3}\u{4}"),
      ("in/LIST.TXT", list),
    ],
    [
      "restored ANNUAL~1.DOC -> Annual Report.doc",
      "    LIST.TXT, line 1: name, folder",
      "kept ANTHEM~1.MID: every candidate is ruled out",
      "    Anthem.midi (LIST.TXT, line 2): the file is of another type",
      "restored BUDGET~1.XLS -> Budget plan.xlsx",
      "    LIST.TXT, line 4: name, folder",
      "    its own first bytes: type",
      "2 of 3 clipped names restored",
    ],
  )
}

test "what folders hold tells them apart, whatever the length of their numbers" with scenarios {
  playlist = """
    Concert 1/ONE.MID
    Concert 2/TWO.MID
    Symphony 1.mid
    """.replace("\n", "\r\n")

  expect_report(
    [
      ("in/CONCER~1/TWO.MID", "a"),
      ("in/CONCE~10/ONE.MID", "b"),
      ("in/SYMPHO~1.MID", "c"),
      ("in/SYMPHONY 1.MID", "d"),
      ("in/PARTY.M3U", playlist),
    ],
    [
      "restored CONCER~1 -> Concert 2",
      "    PARTY.M3U, line 2: name, contents, folder",
      "restored CONCE~10 -> Concert 1",
      "    PARTY.M3U, line 1: name, contents, folder",
      "kept SYMPHO~1.MID: every candidate is ruled out",
      "    Symphony 1.mid (PARTY.M3U, line 3): the folder already has this name",
      "2 of 3 clipped names restored",
    ],
  )
}
