// These tests run the real main on a simulated machine.
import server/scenarios { CommandResult, run_command }
import ./helpers { expect_report, with_files }

test "a playlist names a song and its folder" with scenarios {
  expect_report(
    [
      ("in/MYMUSI~1/YELLOW~1.MP3", ""),
      ("in/MYMUSI~1/UNKNOW~1.MP3", ""),
      ("in/PARTY.M3U", "#EXTM3U\r\nC:\\My Music\\Yellow Submarine.mp3\r\n"),
    ],
    [
      "restored MYMUSI~1 -> My Music",
      "    PARTY.M3U, line 2: name, contents, folder",
      "kept MYMUSI~1/UNKNOW~1.MP3: no long name found",
      "restored MYMUSI~1/YELLOW~1.MP3 -> Yellow Submarine.mp3",
      "    PARTY.M3U, line 2: name, folder",
      "2 of 3 clipped names restored",
    ],
  )
}

test "the digit doesn't choose between two names" with scenarios {
  expect_report(
    [
      ("in/SYMPHO~1.MID", ""),
      ("in/SYMPHO~2.MID", ""),
      ("in/A.M3U", "Symphony 1.mid\nSymphony 2.mid\n"),
    ],
    [
      "kept SYMPHO~1.MID: equally good candidates",
      "    Symphony 1.mid (A.M3U, line 1)",
      "    Symphony 2.mid (A.M3U, line 2)",
      "kept SYMPHO~2.MID: equally good candidates",
      "    Symphony 1.mid (A.M3U, line 1)",
      "    Symphony 2.mid (A.M3U, line 2)",
      "0 of 2 clipped names restored",
    ],
  )
}

test "the digit doesn't choose between two entries" with scenarios {
  expect_report(
    [("in/SYMPHO~1.MID", ""), ("in/SYMPHO~2.MID", ""), ("in/A.M3U", "Symphony 1.mid")],
    [
      "kept SYMPHO~1.MID: another entry fits its candidate as well",
      "    Symphony 1.mid (A.M3U, line 1)",
      "kept SYMPHO~2.MID: another entry fits its candidate as well",
      "    Symphony 1.mid (A.M3U, line 1)",
      "0 of 2 clipped names restored",
    ],
  )
}

test "a longer number doesn't set a folder apart from its look-alikes" with scenarios {
  expect_report(
    [
      ("in/CONCER~1/README.TXT", ""),
      ("in/CONCER~2/README.TXT", ""),
      ("in/CONCE~10/README.TXT", ""),
      ("in/A.M3U", "Concert 1/README.TXT"),
    ],
    [
      "kept CONCER~1: another entry fits its candidate as well",
      "    Concert 1 (A.M3U, line 1)",
      "kept CONCER~2: another entry fits its candidate as well",
      "    Concert 1 (A.M3U, line 1)",
      "kept CONCE~10: another entry fits its candidate as well",
      "    Concert 1 (A.M3U, line 1)",
      "0 of 3 clipped names restored",
    ],
  )
}

test "a longer number in a catalog's path doesn't choose a folder" with scenarios {
  expect_report(
    [
      ("in/CONCER~1/ENCORE~1.MID", ""),
      ("in/CONCE~10/ENCORE~1.MID", ""),
      ("in/A.M3U", "CONCER~1/Encore fast.mid\nCONCE~10/Encore slow.mid"),
    ],
    [
      "kept CONCER~1: no long name found",
      "kept CONCER~1/ENCORE~1.MID: equally good candidates",
      "    Encore fast.mid (A.M3U, line 1)",
      "    Encore slow.mid (A.M3U, line 2)",
      "kept CONCE~10: no long name found",
      "kept CONCE~10/ENCORE~1.MID: equally good candidates",
      "    Encore fast.mid (A.M3U, line 1)",
      "    Encore slow.mid (A.M3U, line 2)",
      "0 of 4 clipped names restored",
    ],
  )
}

test "a name that the folder has, in any case, isn't used again" with scenarios {
  expect_report(
    [("in/SYMPHO~1.MID", ""), ("in/SYMPHONY 1.MID", ""), ("in/A.M3U", "Symphony 1.mid")],
    [
      "kept SYMPHO~1.MID: every candidate is ruled out",
      "    Symphony 1.mid (A.M3U, line 1): the folder already has this name",
      "0 of 1 clipped name restored",
    ],
  )
}

test "spellings that differ only in case are one candidate" with scenarios {
  expect_report(
    [("in/sympho~3.mid", ""), ("in/A.M3U", "SYMPHONY 1.MID\nSymphony 1.mid\nsymphony 1.mid")],
    [
      "restored sympho~3.mid -> Symphony 1.mid",
      "    A.M3U, line 2: name, folder",
      "1 of 1 clipped name restored",
    ],
  )
}

test "a folder's name isn't given to a file" with scenarios {
  expect_report(
    [("in/SYMPHO~1", ""), ("in/A.M3U", "Symphonies\\a.mid")],
    [
      "kept SYMPHO~1: every candidate is ruled out",
      "    Symphonies (A.M3U, line 1): one is a file and the other a folder",
      "0 of 1 clipped name restored",
    ],
  )
}

test "sizes decide, even against the digits that a listing prints" with scenarios {
  listing = """
    LETTER~1 TXT   3  03-14-97  2:15p Letter to Ann.txt
    LETTER~2 TXT   5  03-14-97  2:15p Letter to Bob.txt
    """

  expect_report(
    [("in/LETTER~1.TXT", "12345"), ("in/LETTER~2.TXT", "123"), ("in/DIR.TXT", listing)],
    [
      "restored LETTER~1.TXT -> Letter to Bob.txt",
      "    DIR.TXT, line 2: name, size, folder",
      "restored LETTER~2.TXT -> Letter to Ann.txt",
      "    DIR.TXT, line 1: name, size, folder",
      "2 of 2 clipped names restored",
    ],
  )
}

test "equal sizes are a tie, whatever digits a listing prints" with scenarios {
  listing = """
    LETTER~1 TXT   3  03-14-97  2:15p Letter to Ann.txt
    LETTER~2 TXT   3  03-14-97  2:15p Letter to Bob.txt
    """

  expect_report(
    [("in/LETTER~1.TXT", "123"), ("in/DIR.TXT", listing)],
    [
      "kept LETTER~1.TXT: equally good candidates",
      "    Letter to Ann.txt (DIR.TXT, line 1)",
      "    Letter to Bob.txt (DIR.TXT, line 2)",
      "0 of 1 clipped name restored",
    ],
  )
}

const holidays: Text = """
   Directory of A:\\

  03/14/2001  02:15 PM                 1 HOLIDA~1.JPG Holiday 01.jpg
  03/14/2001  02:15 PM                 2 HO3F2C~1.JPG Holiday 05.jpg
  """.replace("\n", "\r\n")

test "a row's short name isn't glued to a long name that doesn't shorten to it" with scenarios {
  expect_report(
    [("in/HOLIDA~1.JPG", "a"), ("in/HO3F2C~1.JPG", "bb"), ("in/LIST.TXT", holidays)],
    [
      "kept HO3F2C~1.JPG: no long name found",
      "restored HOLIDA~1.JPG -> Holiday 01.jpg",
      "    LIST.TXT, line 3: name, size, folder",
      "1 of 2 clipped names restored",
    ],
  )
}

test "such a row still names an entry that its long name shortens to" with scenarios {
  expect_report(
    [("in/HOLIDA~1.JPG", "a"), ("in/HOLIDA~5.JPG", "bb"), ("in/LIST.TXT", holidays)],
    [
      "restored HOLIDA~1.JPG -> Holiday 01.jpg",
      "    LIST.TXT, line 3: name, size, folder",
      "restored HOLIDA~5.JPG -> Holiday 05.jpg",
      "    LIST.TXT, line 4: name, size, folder",
      "2 of 2 clipped names restored",
    ],
  )
}

test "a hashed folder and a name that lost its accent stay short" with scenarios {
  listing = """
     Directory of A:\\

    03/14/2001  02:15 PM                 4 CAFMEN~1.TXT Café menu.txt
    03/14/2001  02:15 PM    <DIR>          MY8A1C~1     My Documents 5
    """.replace("\n", "\r\n")

  expect_report(
    [("in/CAFMEN~1.TXT", "soup"), ("in/MY8A1C~1/A.TXT", "a"), ("in/LIST.TXT", listing)],
    [
      "kept CAFMEN~1.TXT: no long name found",
      "kept MY8A1C~1: no long name found",
      "0 of 2 clipped names restored",
    ],
  )
}

test "a line's name is what follows its clipped name, in either case" with scenarios {
  expect_report(
    [
      ("in/ANNUAL~1.DOC", "words"),
      ("in/BUDGET~1.XLS", "sums"),
      ("in/LIST.TXT", "ANNUAL~1 Annual Report.doc\nbudget~1 Budget 1997.xls\n"),
    ],
    [
      "restored ANNUAL~1.DOC -> Annual Report.doc",
      "    LIST.TXT, line 1: name, folder",
      "restored BUDGET~1.XLS -> Budget 1997.xls",
      "    LIST.TXT, line 2: name, folder",
      "2 of 2 clipped names restored",
    ],
  )
}

test "a comma after a clipped name doesn't glue it to what follows" with scenarios {
  expect_report(
    [
      ("in/ANNUAL~1.DOC", "words"),
      ("in/PROGRA~1/GAME.DAT", "data"),
      ("in/LIST.TXT", "ANNUAL~1, Annual Report.doc\nC:\\PROGRA~1, created\n"),
    ],
    [
      "restored ANNUAL~1.DOC -> Annual Report.doc",
      "    LIST.TXT, line 1: name, folder",
      "kept PROGRA~1: no long name found",
      "1 of 2 clipped names restored",
    ],
  )
}

test "a log's remark after a clipped path doesn't name the folder" with scenarios {
  expect_report(
    [
      ("in/PROGRA~1/SPACEG~1/GAME.DAT", "data"),
      ("in/INSTALL.LOG", "C:\\PROGRA~1\\SPACEG~1 created\r\n"),
    ],
    [
      "kept PROGRA~1: no long name found",
      "kept PROGRA~1/SPACEG~1: no long name found",
      "0 of 2 clipped names restored",
    ],
  )
}

test "the digit at the start of a line doesn't break a tie" with scenarios {
  expect_report(
    [
      ("in/LETTER~1.DOC", "one"),
      ("in/LETTER~2.DOC", "two"),
      ("in/LIST.TXT", "LETTER~1 Letter to Ann.doc\nLETTER~2 Letter to Bob.doc\n"),
    ],
    [
      "kept LETTER~1.DOC: equally good candidates",
      "    Letter to Ann.doc (LIST.TXT, line 1)",
      "    Letter to Bob.doc (LIST.TXT, line 2)",
      "kept LETTER~2.DOC: equally good candidates",
      "    Letter to Ann.doc (LIST.TXT, line 1)",
      "    Letter to Bob.doc (LIST.TXT, line 2)",
      "0 of 2 clipped names restored",
    ],
  )
}

test "other names with a tilde are restored" with scenarios {
  expect_report(
    [
      ("in/COPYOF~1.DOC", "one"),
      ("in/REPORT~1.BAK", "two"),
      ("in/LIST.TXT", "Copy of LETTER~1.DOC\nREPORT~1.DOC.bak\n"),
    ],
    [
      "restored COPYOF~1.DOC -> Copy of LETTER~1.DOC",
      "    LIST.TXT, line 1: name, folder",
      "restored REPORT~1.BAK -> REPORT~1.DOC.bak",
      "    LIST.TXT, line 2: name, folder",
      "2 of 2 clipped names restored",
    ],
  )
}

test "a wrong size rules a name out, though a playlist has it too" with scenarios {
  expect_report(
    [
      ("in/YELLOW~1.MID", "123"),
      ("in/A.M3U", "Yellow Submarine.mid"),
      ("in/DIR.TXT", "YELLOW~1 MID   4  03-14-97  2:15p Yellow Submarine.mid"),
    ],
    [
      "kept YELLOW~1.MID: every candidate is ruled out",
      "    Yellow Submarine.mid (DIR.TXT, line 1): the size differs",
      "0 of 1 clipped name restored",
    ],
  )
}

test "a size counts beside a date or a version, in brackets, and with a dot" with scenarios {
  list = """
    Letter to Ann.txt  3 bytes  14.03.1997
    14.03.1997  Letter to Bob.txt  5 bytes
    Annual Report.doc  3 bytes  WordPad 1.0
    Budget 1996.xls [3 bytes]
    Budget 1997.xls [4 bytes]
    Symphony 1.mid;12.288
    """

  expect_report(
    [
      ("in/ANNUAL~1.DOC", "words"),
      ("in/BUDGET~1.XLS", "sums"),
      ("in/LETTER~1.TXT", "hello"),
      ("in/SYMPHO~1.MID", "a"),
      ("in/LIST.TXT", list),
    ],
    [
      "kept ANNUAL~1.DOC: every candidate is ruled out",
      "    Annual Report.doc (LIST.TXT, line 3): the size differs",
      "restored BUDGET~1.XLS -> Budget 1997.xls",
      "    LIST.TXT, line 5: name, size, folder",
      "restored LETTER~1.TXT -> Letter to Bob.txt",
      "    LIST.TXT, line 2: name, size, folder",
      "kept SYMPHO~1.MID: every candidate is ruled out",
      "    Symphony 1.mid (LIST.TXT, line 6): the size differs",
      "2 of 4 clipped names restored",
    ],
  )
}

test "a size counts in a web page" with scenarios {
  list = """
    <tr><td>Letter to Ann.txt</td><td>3 bytes</td></tr>
    <tr><td>Letter to Bob.txt</td><td>5 bytes</td></tr>
    <a href="Budget%201997.xls">Budget 1997.xls</a> 3 bytes
    """

  expect_report(
    [("in/BUDGET~1.XLS", "sums"), ("in/LETTER~1.TXT", "hello"), ("in/LIST.HTM", list)],
    [
      "kept BUDGET~1.XLS: every candidate is ruled out",
      "    Budget 1997.xls (LIST.HTM, line 3): the size differs",
      "restored LETTER~1.TXT -> Letter to Bob.txt",
      "    LIST.HTM, line 2: name, size, folder",
      "1 of 2 clipped names restored",
    ],
  )
}

test "a size counts beside a folder, but not beside a second file" with scenarios {
  list = """
    "A:\\DOCS","Letter to Bob.txt",7
    "Budget 1997.xls","Annual Report.doc",3 bytes
    """

  expect_report(
    [
      ("in/BUDGET~1.XLS", "sums"),
      ("in/DOCS/LETTER~1.TXT", "goodbye"),
      ("in/LETTER~1.TXT", "hello"),
      ("in/LIST.CSV", list),
    ],
    [
      "restored BUDGET~1.XLS -> Budget 1997.xls",
      "    LIST.CSV, line 2: name, folder",
      "restored DOCS/LETTER~1.TXT -> Letter to Bob.txt",
      "    LIST.CSV, line 1: name, size",
      "kept LETTER~1.TXT: every candidate is ruled out",
      "    Letter to Bob.txt (LIST.CSV, line 1): the size differs",
      "2 of 3 clipped names restored",
    ],
  )
}

test "folders decide between two names" with scenarios {
  expect_report(
    [
      ("in/ALL.M3U", "C:/Jazz/Summertime Blues.mid\nC:/Rock/Summer of 69.mid"),
      ("in/D1/JAZZ/SUMMER~1.MID", ""),
      ("in/D2/ROCK/SUMMER~1.MID", ""),
    ],
    [
      "restored D1/JAZZ/SUMMER~1.MID -> Summertime Blues.mid",
      "    ALL.M3U, line 1: name, folder's name",
      "restored D2/ROCK/SUMMER~1.MID -> Summer of 69.mid",
      "    ALL.M3U, line 2: name, folder's name",
      "2 of 2 clipped names restored",
    ],
  )
}

test "one disk's list doesn't name another's file, unless the size agrees" with scenarios {
  expect_report(
    [
      ("in/D1/DIR.TXT", "LETTER~1 TXT   3  03-14-97  2:15p Letter to Ann.txt"),
      ("in/D1/A.M3U", "Summer of 69.mid"),
      ("in/D1/LETTER~1.TXT", "123"),
      ("in/D1/SUMMER~1.MID", ""),
      ("in/D2/LETTER~1.TXT", "123"),
      ("in/D2/SUMMER~1.MID", ""),
    ],
    [
      "restored D1/LETTER~1.TXT -> Letter to Ann.txt",
      "    D1/DIR.TXT, line 1: name, size, folder",
      "restored D1/SUMMER~1.MID -> Summer of 69.mid",
      "    D1/A.M3U, line 1: name, folder",
      "restored D2/LETTER~1.TXT -> Letter to Ann.txt",
      "    D1/DIR.TXT, line 1: name, size",
      "kept D2/SUMMER~1.MID: every candidate is ruled out",
      "    Summer of 69.mid (D1/A.M3U, line 1): that mention fits another entry better",
      "3 of 4 clipped names restored",
    ],
  )
}

test "a mention of a file that still has its long name is about that file" with scenarios {
  expect_report(
    [
      ("in/D1/A.M3U", "Summer of 69.mid"),
      ("in/D1/Summer of 69.mid", ""),
      ("in/D2/SUMMER~1.MID", ""),
    ],
    [
      "kept D2/SUMMER~1.MID: every candidate is ruled out",
      "    Summer of 69.mid (D1/A.M3U, line 1): that mention fits another entry better",
      "0 of 1 clipped name restored",
    ],
  )
}

test "clipped folders are told apart by what they hold, and then name their files" with scenarios {
  expect_report(
    [
      (
        "in/A.M3U",
        "Concert 1/ONE.MID\nConcert 1/Encore fast.mid\nConcert 2/TWO.MID\nConcert 2/Encore slow.mid",
      ),
      ("in/CONCER~1/TWO.MID", ""),
      ("in/CONCER~1/ENCORE~1.MID", ""),
      ("in/CONCER~2/ONE.MID", ""),
      ("in/CONCER~2/ENCORE~1.MID", ""),
    ],
    [
      "restored CONCER~1 -> Concert 2",
      "    A.M3U, line 3: name, contents, folder",
      "restored CONCER~1/ENCORE~1.MID -> Encore slow.mid",
      "    A.M3U, line 4: name, folder",
      "restored CONCER~2 -> Concert 1",
      "    A.M3U, line 1: name, contents, folder",
      "restored CONCER~2/ENCORE~1.MID -> Encore fast.mid",
      "    A.M3U, line 2: name, folder",
      "4 of 4 clipped names restored",
    ],
  )
}

test "a path through one folder doesn't name a file in the look-alike beside it" with scenarios {
  expect_report(
    [
      ("in/A.M3U", "Concert 1/ONE.MID\nConcert 1/Encore fast.mid"),
      ("in/CONCER~1/ONE.MID", ""),
      ("in/CONCER~1/ENCORE~1.MID", "fast"),
      ("in/CONCER~2/ENCORE~1.MID", "another song"),
    ],
    [
      "restored CONCER~1 -> Concert 1",
      "    A.M3U, line 1: name, contents, folder",
      "restored CONCER~1/ENCORE~1.MID -> Encore fast.mid",
      "    A.M3U, line 2: name, folder",
      "kept CONCER~2: every candidate is ruled out",
      "    Concert 1 (A.M3U, line 2): it went to another entry of the folder",
      "kept CONCER~2/ENCORE~1.MID: every candidate is ruled out",
      "    Encore fast.mid (A.M3U, line 2): that mention fits another entry better",
      "2 of 4 clipped names restored",
    ],
  )
}

test "a folder's name is cited at its heading, and its contents at their row" with scenarios {
  expect_report(
    [
      ("in/D1/LIST.TXT", "Directory of A:\\My Documents\n\nA TXT  0  03-14-97  2:15p a.txt"),
      ("in/D1/MYDOCU~1/B.TXT", ""),
      ("in/D2/MYDOCU~1/A.TXT", ""),
    ],
    [
      "restored D1/MYDOCU~1 -> My Documents",
      "    D1/LIST.TXT, line 1: name, folder",
      "restored D2/MYDOCU~1 -> My Documents",
      "    D1/LIST.TXT, line 1: name",
      "    D1/LIST.TXT, line 3: contents",
      "2 of 2 clipped names restored",
    ],
  )
}

test "it's a tie when the size points to one name and the folder to another" with scenarios {
  expect_report(
    [
      ("in/D1/A.M3U", "Summer of 69.mid"),
      ("in/D1/SUMMER~1.MID", "123"),
      ("in/D2/DIR.TXT", "SUMMER~1 MID   3  03-14-97  2:15p Summertime.mid"),
    ],
    [
      "kept D1/SUMMER~1.MID: equally good candidates",
      "    Summer of 69.mid (D1/A.M3U, line 1)",
      "    Summertime.mid (D2/DIR.TXT, line 1)",
      "0 of 1 clipped name restored",
    ],
  )
}

test "file types decide between extensions that clip alike" with scenarios {
  expect_report(
    [
      ("in/A.M3U", "Budget plan.xls\nBudget plan.xlsx"),
      ("in/BUDGET~1.XLS", [0x50, 0x4b, 3, 4]),
      ("in/BUDGET~2.XLS", [0xd0, 0xcf, 0x11, 0xe0]),
    ],
    [
      "restored BUDGET~1.XLS -> Budget plan.xlsx",
      "    A.M3U, line 2: name, folder",
      "    its own first bytes: type",
      "restored BUDGET~2.XLS -> Budget plan.xls",
      "    A.M3U, line 1: name, folder",
      "    its own first bytes: type",
      "2 of 2 clipped names restored",
    ],
  )
}

test "a wrong type rules a name out" with scenarios {
  expect_report(
    [("in/A.M3U", "Anthem.midi"), ("in/ANTHEM~1.MID", "GIF89a")],
    [
      "kept ANTHEM~1.MID: every candidate is ruled out",
      "    Anthem.midi (A.M3U, line 1): the file is of another type",
      "0 of 1 clipped name restored",
    ],
  )
}

test "names come from setup lists, sentences and binary files" with scenarios {
  expect_report(
    [
      ("in/ANNUAL~1.DOC", ""),
      ("in/LINK.LNK", concat([[0x4c, 0, 0, 0, 1], `C:\Work\Annual Report.doc`, [0, 7]])),
      ("in/README.TXT", "Thanks for buying.\r\nPlease see Release Notes.txt for what is new."),
      ("in/RELEAS~1.TXT", ""),
      ("in/SETUP.INF", "[SourceDisksFiles]\nSound driver A.drv=1,,2\nSound driver B.drv=1,,3"),
      ("in/SOUNDD~1.DRV", "123"),
    ],
    [
      "restored ANNUAL~1.DOC -> Annual Report.doc",
      "    LINK.LNK, byte 5: name",
      "restored RELEAS~1.TXT -> Release Notes.txt",
      "    README.TXT, line 2: name, folder",
      "restored SOUNDD~1.DRV -> Sound driver B.drv",
      "    SETUP.INF, line 3: name, size, folder",
      "3 of 3 clipped names restored",
    ],
  )
}

test "names that stand alone on their lines are rivals, however they're written" with scenarios {
  list = """
    Letter to Mr.Smith about rent.doc
    Letter to Smith,John.doc
    Letter from IBM.DOC
    Letter to Acme Inc..doc
    Letter to  Ann.doc
    Letter to Bob.doc
    """.replace("\n", "\r\n")

  expect_report(
    [("in/LETTER~1.DOC", "one"), ("in/LIST.TXT", list)],
    [
      "kept LETTER~1.DOC: equally good candidates",
      "    Letter to Mr.Smith about rent.doc (LIST.TXT, line 1)",
      "    Letter to Smith,John.doc (LIST.TXT, line 2)",
      "    Letter from IBM.DOC (LIST.TXT, line 3)",
      "    Letter to Acme Inc..doc (LIST.TXT, line 4)",
      "    Letter to  Ann.doc (LIST.TXT, line 5)",
      "    and 1 more",
      "0 of 1 clipped name restored",
    ],
  )
}

test "a line that's one name or path is read whole, and no piece of it names another"
    with scenarios {
  list = """
    St.Ives Holiday photo.jpg
    Love is blue.mid
    Love is all around.mid
    A:\\My File Cabinet
    A:\\My Files
    """

  expect_report(
    [
      ("in/HOLIDA~1.JPG", "a"),
      ("in/STIVES~1.JPG", "bb"),
      ("in/LOVEIS~1.MID", "c"),
      ("in/MYFILE~1/A.TXT", "a"),
      ("in/LIST.TXT", list),
    ],
    [
      "kept HOLIDA~1.JPG: no long name found",
      "kept LOVEIS~1.MID: equally good candidates",
      "    Love is blue.mid (LIST.TXT, line 2)",
      "    Love is all around.mid (LIST.TXT, line 3)",
      "kept MYFILE~1: equally good candidates",
      "    My File Cabinet (LIST.TXT, line 4)",
      "    My Files (LIST.TXT, line 5)",
      "restored STIVES~1.JPG -> St.Ives Holiday photo.jpg",
      "    LIST.TXT, line 1: name, folder",
      "1 of 4 clipped names restored",
    ],
  )
}

test "several files, a setting, a clipped name or a sentence aren't one name" with scenarios {
  list = """
    Letter to Ann.doc, Letter to Bob.txt
    Budget1=Budget 1997.xls
    ANNUAL~1.DOC - Annual Report.doc
    Please open Symphony 1.mid
    Important notes
    """

  expect_report(
    [
      ("in/ANNUAL~1.DOC", "words"),
      ("in/BUDGET~1.XLS", "sums"),
      ("in/IMPORT~1/A.TXT", "a"),
      ("in/LETTER~1.DOC", "one"),
      ("in/LETTER~1.TXT", "two"),
      ("in/SYMPHO~1.MID", "a"),
      ("in/LIST.TXT", list),
    ],
    [
      "restored ANNUAL~1.DOC -> Annual Report.doc",
      "    LIST.TXT, line 3: name, folder",
      "restored BUDGET~1.XLS -> Budget 1997.xls",
      "    LIST.TXT, line 2: name, folder",
      "kept IMPORT~1: no long name found",
      "restored LETTER~1.DOC -> Letter to Ann.doc",
      "    LIST.TXT, line 1: name, folder",
      "restored LETTER~1.TXT -> Letter to Bob.txt",
      "    LIST.TXT, line 1: name, folder",
      "restored SYMPHO~1.MID -> Symphony 1.mid",
      "    LIST.TXT, line 4: name, folder",
      "5 of 6 clipped names restored",
    ],
  )
}

test "half of a pair of brackets isn't part of a name" with scenarios {
  expect_report(
    [
      ("in/ANNUAL~1.DOC", ""),
      ("in/PROGRA~1/GAME.DAT", ""),
      (
        "in/README.TXT",
        "Annual figures (ANNUAL~1.DOC)\nPick a folder (default: C:\\Program Files)",
      ),
    ],
    [
      "kept ANNUAL~1.DOC: no long name found",
      "restored PROGRA~1 -> Program Files",
      "    README.TXT, line 2: name, folder",
      "1 of 2 clipped names restored",
    ],
  )
}

test "a list in quotes isn't one name" with scenarios {
  expect_report(
    [("in/ANNUAL~1.DOC", ""), ("in/DISKS.CSV", `Disk 1,"Annual Report.doc, Budget Plan.doc"`)],
    [
      "restored ANNUAL~1.DOC -> Annual Report.doc",
      "    DISKS.CSV, line 1: name, folder",
      "1 of 1 clipped name restored",
    ],
  )
}

test "a name that begins with a number doesn't also name another file" with scenarios {
  expect_report(
    [("in/1996BU~1.XLS", ""), ("in/BUDGET~1.XLS", ""), ("in/LIST.TXT", "1996 Budget Plan.xls")],
    [
      "restored 1996BU~1.XLS -> 1996 Budget Plan.xls",
      "    LIST.TXT, line 1: name, folder",
      "kept BUDGET~1.XLS: no long name found",
      "1 of 2 clipped names restored",
    ],
  )
}

test "a web page's escapes don't end up in a name" with scenarios {
  expect_report(
    [
      ("in/INDEX.HTM", "<li>Menu du caf&eacute;.doc\n<a href=\"Photos%20d'%E9t%E9.htm\">"),
      ("in/MENUDU~1.DOC", ""),
      ("in/PHOTOS~1.HTM", ""),
    ],
    [
      "restored MENUDU~1.DOC -> Menu du café.doc",
      "    INDEX.HTM, line 1: name, folder",
      "restored PHOTOS~1.HTM -> Photos d'été.htm",
      "    INDEX.HTM, line 2: name, folder",
      "2 of 2 clipped names restored",
    ],
  )
}

test "a curly apostrophe and a capital umlaut are read in their own code pages" with scenarios {
  expect_report(
    [
      ("in/A.TXT", concat(["Letter to O", [0x92], "Brien.doc"])),
      ("in/B.TXT", concat(["Kosten ", [0x9a], "bersicht.xls"])),
      ("in/KOSTEN~1.XLS", ""),
      ("in/LETTER~1.DOC", ""),
    ],
    [
      "restored KOSTEN~1.XLS -> Kosten Übersicht.xls",
      "    B.TXT, line 1: name, folder",
      "restored LETTER~1.DOC -> Letter to O’Brien.doc",
      "    A.TXT, line 1: name, folder",
      "2 of 2 clipped names restored",
    ],
  )
}

test "the rows of a DIR are spelled as DOS wrote them, in any order" with scenarios {
  var left: List<(Str, Int, Str)> = [
    ("FACTUR~1", 5, "Facture N°12.doc"),
    ("PLANDE~1", 6, "Plan des 50m².doc"),
    ("BRIEFA~1", 7, "Brief an Peter´s Chef.doc"),
    ("HAUPTS~1", 8, "Hauptstraße.doc"),
  ]

  var list = " Directory of A:\\\n\n.              <DIR>        03-14-97  2:15p .\n"
  var files = Map<Text, List<u8>>(), reports = List<Text>()
  for line in 4..8 {
    (stem, size, name) = left.remove(each(0..left.size))
    list.add("{stem} DOC             {size}  03-14-97  2:15p {name}\n")
    files["in/{stem}.DOC"] = List.filled(size, u8('x'))
    reports.push("restored {stem}.DOC -> {name}\n    LIST.TXT, line {line}: name, size, folder")
  }

  in_dos = Map.of_pairs([('°', u8(0xf8)), ('²', 0xfd), ('´', 0xef), ('ß', 0xe1)])
  files["in/LIST.TXT"] = list.char_list().map(c => in_dos.get(c) else u8(Int(c)))
  lines = reports.sorted() + ["4 of 4 clipped names restored"]
  expect_report(files.map((path, bytes) => (path[..], bytes[..])), lines.map(line => line[..]))
}

test "the headings of ls -lR needn't begin with a dot" with scenarios {
  listing = """
    HOME:
    total 4
    -rw-r--r-- 1 ann users 3 Mar 14  1997 Letter to Ann.doc

    WORK:
    total 4
    -rw-r--r-- 1 ann users 3 Mar 14  1997 Letter to Bob.doc
    """

  expect_report(
    [("in/HOME/LETTER~1.DOC", "ann"), ("in/LIST.TXT", listing), ("in/WORK/LETTER~1.DOC", "bob")],
    [
      "restored HOME/LETTER~1.DOC -> Letter to Ann.doc",
      "    LIST.TXT, line 3: name, size, folder",
      "restored WORK/LETTER~1.DOC -> Letter to Bob.doc",
      "    LIST.TXT, line 7: name, size, folder",
      "2 of 2 clipped names restored",
    ],
  )
}

test "a note after a DIR isn't in that listing's folder" with scenarios {
  list = """
     Directory of A:\\DOCS

    README   TXT             1  03-14-97  2:15p README.TXT
             1 file(s)              1 bytes
             0 dir(s)           1,024 bytes free

    Also on this disk, beside this note:
    Letter to Bob.txt
    """.replace("\n", "\r\n")

  expect_report(
    [
      ("in/DOCS/LETTER~1.TXT", "goodbye"),
      ("in/DOCS/README.TXT", "a"),
      ("in/LETTER~1.TXT", "hello"),
      ("in/LIST.TXT", list),
    ],
    [
      "kept DOCS/LETTER~1.TXT: every candidate is ruled out",
      "    Letter to Bob.txt (LIST.TXT, line 8): that mention fits another entry better",
      "restored LETTER~1.TXT -> Letter to Bob.txt",
      "    LIST.TXT, line 8: name, folder",
      "1 of 2 clipped names restored",
    ],
  )
}

test "nor is an unzip -l that's appended to one" with scenarios {
  list = """
     Verzeichnis von A:\\DOCS

    BUDGET~1 XLS             4  14.03.97  14:15 Budget 1997.xls
             1 Datei(en)              4 Bytes

    Archive:  POST.ZIP
      Length      Date    Time    Name
    ---------  ---------- -----   ----
            5  1997-03-14 14:15   Letter to Bob.txt
    """.replace("\n", "\r\n")

  expect_report(
    [("in/DOCS/BUDGET~1.XLS", "sums"), ("in/LETTER~1.TXT", "hello"), ("in/LIST.TXT", list)],
    [
      "restored DOCS/BUDGET~1.XLS -> Budget 1997.xls",
      "    LIST.TXT, line 3: name, size, folder",
      "restored LETTER~1.TXT -> Letter to Bob.txt",
      "    LIST.TXT, line 9: name, size, folder",
      "2 of 2 clipped names restored",
    ],
  )
}

test "a row of ls -l with no group keeps its name's first word" with scenarios {
  expect_report(
    [("in/LETTER~1/A", ""), ("in/LIST.TXT", "drwxr-xr-x 2 ann 512 Mar 14  1997 Old Letters Home")],
    ["kept LETTER~1: no long name found", "0 of 1 clipped name restored"],
  )
}

test "a text that quotes a playlist isn't one from there on" with scenarios {
  expect_report(
    [
      ("in/ANNUAL~1.DOC", ""),
      ("in/BUDGET~1.XLS", ""),
      ("in/README.TXT", "A playlist begins with\n#EXTM3U\nAnnual figures: see Annual Report.doc"),
      ("in/SETUP.INI", "[Playlist]\nShuffle=1\n[Files]\nBudget Plan.xls"),
    ],
    [
      "restored ANNUAL~1.DOC -> Annual Report.doc",
      "    README.TXT, line 3: name, folder",
      "restored BUDGET~1.XLS -> Budget Plan.xls",
      "    SETUP.INI, line 4: name, folder",
      "2 of 2 clipped names restored",
    ],
  )
}

test "catalogs can be outside the tree" with scenarios {
  with_files(
    [
      ("in/D1/ANNUAL~1.DOC", "123"),
      ("one.txt", "Annual Report.doc"),
      ("two.csv", "ANNUAL REPORT.DOC,3"),
    ],
    () => {
      expect run_command("in -c one.txt --catalog two.csv").stdout.lines() == [
        "restored D1/ANNUAL~1.DOC -> Annual Report.doc",
        "    one.txt, line 1: name",
        "    two.csv, line 1: size",
        "1 of 1 clipped name restored",
      ]

      expect run_command("in out -c three.txt") == CommandResult {
        exit_code: 2,
        stderr: "longnames: \"three.txt\": no such file or folder\n",
      }
    },
  )
}

test "a missing folder is reported" with scenarios {
  with_files([], () => {
    expect run_command("in")
      == CommandResult { exit_code: 2, stderr: "longnames: \"in\": no such file or folder\n" }
  })
}
