// Which names and sizes are read from each kind of text. These tests run the real main on a
// simulated machine, and expect its whole report.
import server/scenarios
import ./helpers { expect_report }

const holidays: Text = """
   Directory of A:\\

  03/14/2001  02:15 PM                 1 HOLIDA~1.JPG Holiday 01.jpg
  03/14/2001  02:15 PM                 2 HO3F2C~1.JPG Holiday 05.jpg
  """.replace("\n", "\r\n")

test "a row's short name isn't glued to a long name that doesn't shorten to it" with scenarios {
  expect_report(
    [("in/HOLIDA~1.JPG", "a"), ("in/HO3F2C~1.JPG", "bb"), ("in/LIST.TXT", holidays)],
    [
      "kept HO3F2C~1.JPG: no long name found",
      "restored HOLIDA~1.JPG -> Holiday 01.jpg",
      "    LIST.TXT, line 3: name, size, folder",
      "1 of 2 clipped names restored",
    ],
  )
}

test "a row with a hashed short name names an entry that its long name shortens to" with scenarios {
  expect_report(
    [("in/HOLIDA~1.JPG", "a"), ("in/HOLIDA~5.JPG", "bb"), ("in/LIST.TXT", holidays)],
    [
      "restored HOLIDA~1.JPG -> Holiday 01.jpg",
      "    LIST.TXT, line 3: name, size, folder",
      "restored HOLIDA~5.JPG -> Holiday 05.jpg",
      "    LIST.TXT, line 4: name, size, folder",
      "2 of 2 clipped names restored",
    ],
  )
}

test "a hashed folder and a name that lost its accent stay short" with scenarios {
  listing = """
     Directory of A:\\

    03/14/2001  02:15 PM                 4 CAFMEN~1.TXT Café menu.txt
    03/14/2001  02:15 PM    <DIR>          MY8A1C~1     My Documents 5
    """.replace("\n", "\r\n")

  expect_report(
    [("in/CAFMEN~1.TXT", "soup"), ("in/MY8A1C~1/A.TXT", "a"), ("in/LIST.TXT", listing)],
    [
      "kept CAFMEN~1.TXT: no long name found",
      "kept MY8A1C~1: no long name found",
      "0 of 2 clipped names restored",
    ],
  )
}

test "a line's name is what follows its clipped name, in either case" with scenarios {
  expect_report(
    [
      ("in/ANNUAL~1.DOC", "words"),
      ("in/BUDGET~1.XLS", "sums"),
      ("in/LIST.TXT", "ANNUAL~1 Annual Report.doc\nbudget~1 Budget 1997.xls\n"),
    ],
    [
      "restored ANNUAL~1.DOC -> Annual Report.doc",
      "    LIST.TXT, line 1: name, folder",
      "restored BUDGET~1.XLS -> Budget 1997.xls",
      "    LIST.TXT, line 2: name, folder",
      "2 of 2 clipped names restored",
    ],
  )
}

test "a comma after a clipped name doesn't glue it to what follows" with scenarios {
  expect_report(
    [
      ("in/ANNUAL~1.DOC", "words"),
      ("in/PROGRA~1/GAME.DAT", "data"),
      ("in/LIST.TXT", "ANNUAL~1, Annual Report.doc\nC:\\PROGRA~1, created\n"),
    ],
    [
      "restored ANNUAL~1.DOC -> Annual Report.doc",
      "    LIST.TXT, line 1: name, folder",
      "kept PROGRA~1: no long name found",
      "1 of 2 clipped names restored",
    ],
  )
}

test "a log's remark after a clipped path doesn't name the folder" with scenarios {
  expect_report(
    [
      ("in/PROGRA~1/SPACEG~1/GAME.DAT", "data"),
      ("in/INSTALL.LOG", "C:\\PROGRA~1\\SPACEG~1 created\r\n"),
    ],
    [
      "kept PROGRA~1: no long name found",
      "kept PROGRA~1/SPACEG~1: no long name found",
      "0 of 2 clipped names restored",
    ],
  )
}

test "a name that holds a clipped name, but not as its first word, is restored" with scenarios {
  expect_report(
    [
      ("in/COPYOF~1.DOC", "one"),
      ("in/REPORT~1.BAK", "two"),
      ("in/LIST.TXT", "Copy of LETTER~1.DOC\nREPORT~1.DOC.bak\n"),
    ],
    [
      "restored COPYOF~1.DOC -> Copy of LETTER~1.DOC",
      "    LIST.TXT, line 1: name, folder",
      "restored REPORT~1.BAK -> REPORT~1.DOC.bak",
      "    LIST.TXT, line 2: name, folder",
      "2 of 2 clipped names restored",
    ],
  )
}

test "a size counts beside a date or a version, in brackets, and with a dot" with scenarios {
  list = """
    Letter to Ann.txt  3 bytes  14.03.1997
    14.03.1997  Letter to Bob.txt  5 bytes
    Annual Report.doc  3 bytes  WordPad 1.0
    Budget 1996.xls [3 bytes]
    Budget 1997.xls [4 bytes]
    Symphony 1.mid;12.288
    """

  expect_report(
    [
      ("in/ANNUAL~1.DOC", "words"),
      ("in/BUDGET~1.XLS", "sums"),
      ("in/LETTER~1.TXT", "hello"),
      ("in/SYMPHO~1.MID", "a"),
      ("in/LIST.TXT", list),
    ],
    [
      "kept ANNUAL~1.DOC: every candidate is ruled out",
      "    Annual Report.doc (LIST.TXT, line 3): the size differs",
      "restored BUDGET~1.XLS -> Budget 1997.xls",
      "    LIST.TXT, line 5: name, size, folder",
      "restored LETTER~1.TXT -> Letter to Bob.txt",
      "    LIST.TXT, line 2: name, size, folder",
      "kept SYMPHO~1.MID: every candidate is ruled out",
      "    Symphony 1.mid (LIST.TXT, line 6): the size differs",
      "2 of 4 clipped names restored",
    ],
  )
}

test "a size counts in a web page" with scenarios {
  list = """
    <tr><td>Letter to Ann.txt</td><td>3 bytes</td></tr>
    <tr><td>Letter to Bob.txt</td><td>5 bytes</td></tr>
    <a href="Budget%201997.xls">Budget 1997.xls</a> 3 bytes
    """

  expect_report(
    [("in/BUDGET~1.XLS", "sums"), ("in/LETTER~1.TXT", "hello"), ("in/LIST.HTM", list)],
    [
      "kept BUDGET~1.XLS: every candidate is ruled out",
      "    Budget 1997.xls (LIST.HTM, line 3): the size differs",
      "restored LETTER~1.TXT -> Letter to Bob.txt",
      "    LIST.HTM, line 2: name, size, folder",
      "1 of 2 clipped names restored",
    ],
  )
}

test "a size counts beside a folder, but not beside a second file" with scenarios {
  list = """
    "A:\\DOCS","Letter to Bob.txt",7
    "Budget 1997.xls","Annual Report.doc",3 bytes
    """

  expect_report(
    [
      ("in/BUDGET~1.XLS", "sums"),
      ("in/DOCS/LETTER~1.TXT", "goodbye"),
      ("in/LETTER~1.TXT", "hello"),
      ("in/LIST.CSV", list),
    ],
    [
      "restored BUDGET~1.XLS -> Budget 1997.xls",
      "    LIST.CSV, line 2: name, folder",
      "restored DOCS/LETTER~1.TXT -> Letter to Bob.txt",
      "    LIST.CSV, line 1: name, size",
      "kept LETTER~1.TXT: every candidate is ruled out",
      "    Letter to Bob.txt (LIST.CSV, line 1): the size differs",
      "2 of 3 clipped names restored",
    ],
  )
}

test "names come from setup lists, sentences and binary files" with scenarios {
  expect_report(
    [
      ("in/ANNUAL~1.DOC", ""),
      ("in/LINK.LNK", concat([[0x4c, 0, 0, 0, 1], `C:\Work\Annual Report.doc`, [0, 7]])),
      ("in/README.TXT", "Thanks for buying.\r\nPlease see Release Notes.txt for what is new."),
      ("in/RELEAS~1.TXT", ""),
      ("in/SETUP.INF", "[SourceDisksFiles]\nSound driver A.drv=1,,2\nSound driver B.drv=1,,3"),
      ("in/SOUNDD~1.DRV", "123"),
    ],
    [
      "restored ANNUAL~1.DOC -> Annual Report.doc",
      "    LINK.LNK, byte 5: name",
      "restored RELEAS~1.TXT -> Release Notes.txt",
      "    README.TXT, line 2: name, folder",
      "restored SOUNDD~1.DRV -> Sound driver B.drv",
      "    SETUP.INF, line 3: name, size, folder",
      "3 of 3 clipped names restored",
    ],
  )
}

test "names that stand alone on their lines are rivals, however they're written" with scenarios {
  list = """
    Letter to Mr.Smith about rent.doc
    Letter to Smith,John.doc
    Letter from IBM.DOC
    Letter to Acme Inc..doc
    Letter to  Ann.doc
    Letter to Bob.doc
    """.replace("\n", "\r\n")

  expect_report(
    [("in/LETTER~1.DOC", "one"), ("in/LIST.TXT", list)],
    [
      "kept LETTER~1.DOC: equally good candidates",
      "    Letter to Mr.Smith about rent.doc (LIST.TXT, line 1)",
      "    Letter to Smith,John.doc (LIST.TXT, line 2)",
      "    Letter from IBM.DOC (LIST.TXT, line 3)",
      "    Letter to Acme Inc..doc (LIST.TXT, line 4)",
      "    Letter to  Ann.doc (LIST.TXT, line 5)",
      "    and 1 more",
      "0 of 1 clipped name restored",
    ],
  )
}

test "a line that's one name or path is read whole, and no piece of it names another"
    with scenarios {
  list = """
    St.Ives Holiday photo.jpg
    Love is blue.mid
    Love is all around.mid
    A:\\My File Cabinet
    A:\\My Files
    """

  expect_report(
    [
      ("in/HOLIDA~1.JPG", "a"),
      ("in/STIVES~1.JPG", "bb"),
      ("in/LOVEIS~1.MID", "c"),
      ("in/MYFILE~1/A.TXT", "a"),
      ("in/LIST.TXT", list),
    ],
    [
      "kept HOLIDA~1.JPG: no long name found",
      "kept LOVEIS~1.MID: equally good candidates",
      "    Love is blue.mid (LIST.TXT, line 2)",
      "    Love is all around.mid (LIST.TXT, line 3)",
      "kept MYFILE~1: equally good candidates",
      "    My File Cabinet (LIST.TXT, line 4)",
      "    My Files (LIST.TXT, line 5)",
      "restored STIVES~1.JPG -> St.Ives Holiday photo.jpg",
      "    LIST.TXT, line 1: name, folder",
      "1 of 4 clipped names restored",
    ],
  )
}

test "several files, a setting, a clipped name or a sentence aren't one name" with scenarios {
  list = """
    Letter to Ann.doc, Letter to Bob.txt
    Budget1=Budget 1997.xls
    ANNUAL~1.DOC - Annual Report.doc
    Please open Symphony 1.mid
    Important notes
    """

  expect_report(
    [
      ("in/ANNUAL~1.DOC", "words"),
      ("in/BUDGET~1.XLS", "sums"),
      ("in/IMPORT~1/A.TXT", "a"),
      ("in/LETTER~1.DOC", "one"),
      ("in/LETTER~1.TXT", "two"),
      ("in/SYMPHO~1.MID", "a"),
      ("in/LIST.TXT", list),
    ],
    [
      "restored ANNUAL~1.DOC -> Annual Report.doc",
      "    LIST.TXT, line 3: name, folder",
      "restored BUDGET~1.XLS -> Budget 1997.xls",
      "    LIST.TXT, line 2: name, folder",
      "kept IMPORT~1: no long name found",
      "restored LETTER~1.DOC -> Letter to Ann.doc",
      "    LIST.TXT, line 1: name, folder",
      "restored LETTER~1.TXT -> Letter to Bob.txt",
      "    LIST.TXT, line 1: name, folder",
      "restored SYMPHO~1.MID -> Symphony 1.mid",
      "    LIST.TXT, line 4: name, folder",
      "5 of 6 clipped names restored",
    ],
  )
}

test "half of a pair of brackets isn't part of a name" with scenarios {
  expect_report(
    [
      ("in/ANNUAL~1.DOC", ""),
      ("in/PROGRA~1/GAME.DAT", ""),
      (
        "in/README.TXT",
        "Annual figures (ANNUAL~1.DOC)\nPick a folder (default: C:\\Program Files)",
      ),
    ],
    [
      "kept ANNUAL~1.DOC: no long name found",
      "restored PROGRA~1 -> Program Files",
      "    README.TXT, line 2: name, folder",
      "1 of 2 clipped names restored",
    ],
  )
}

test "a list in quotes isn't one name" with scenarios {
  expect_report(
    [("in/ANNUAL~1.DOC", ""), ("in/DISKS.CSV", `Disk 1,"Annual Report.doc, Budget Plan.doc"`)],
    [
      "restored ANNUAL~1.DOC -> Annual Report.doc",
      "    DISKS.CSV, line 1: name, folder",
      "1 of 1 clipped name restored",
    ],
  )
}

test "a name that begins with a number doesn't also name another file" with scenarios {
  expect_report(
    [("in/1996BU~1.XLS", ""), ("in/BUDGET~1.XLS", ""), ("in/LIST.TXT", "1996 Budget Plan.xls")],
    [
      "restored 1996BU~1.XLS -> 1996 Budget Plan.xls",
      "    LIST.TXT, line 1: name, folder",
      "kept BUDGET~1.XLS: no long name found",
      "1 of 2 clipped names restored",
    ],
  )
}

test "a web page's escapes don't end up in a name" with scenarios {
  expect_report(
    [
      ("in/INDEX.HTM", "<li>Menu du caf&eacute;.doc\n<a href=\"Photos%20d'%E9t%E9.htm\">"),
      ("in/MENUDU~1.DOC", ""),
      ("in/PHOTOS~1.HTM", ""),
    ],
    [
      "restored MENUDU~1.DOC -> Menu du café.doc",
      "    INDEX.HTM, line 1: name, folder",
      "restored PHOTOS~1.HTM -> Photos d'été.htm",
      "    INDEX.HTM, line 2: name, folder",
      "2 of 2 clipped names restored",
    ],
  )
}

test "a curly apostrophe and a capital umlaut are read in their own code pages" with scenarios {
  expect_report(
    [
      ("in/A.TXT", concat(["Letter to O", [0x92], "Brien.doc"])),
      ("in/B.TXT", concat(["Kosten ", [0x9a], "bersicht.xls"])),
      ("in/KOSTEN~1.XLS", ""),
      ("in/LETTER~1.DOC", ""),
    ],
    [
      "restored KOSTEN~1.XLS -> Kosten Übersicht.xls",
      "    B.TXT, line 1: name, folder",
      "restored LETTER~1.DOC -> Letter to O’Brien.doc",
      "    A.TXT, line 1: name, folder",
      "2 of 2 clipped names restored",
    ],
  )
}

test "the rows of a DIR are spelled as DOS wrote them, in any order" with scenarios {
  var left: List<(Str, Int, Str)> = [
    ("FACTUR~1", 5, "Facture N°12.doc"),
    ("PLANDE~1", 6, "Plan des 50m².doc"),
    ("BRIEFA~1", 7, "Brief an Peter´s Chef.doc"),
    ("HAUPTS~1", 8, "Hauptstraße.doc"),
  ]

  var list = " Directory of A:\\\n\n.              <DIR>        03-14-97  2:15p .\n"
  var files = Map<Text, List<u8>>(), reports = List<Text>()
  for line in 4..8 {
    (stem, size, name) = left.remove(each(0..left.size))
    list.add("{stem} DOC             {size}  03-14-97  2:15p {name}\n")
    files["in/{stem}.DOC"] = List.filled(size, u8('x'))
    reports.push("restored {stem}.DOC -> {name}\n    LIST.TXT, line {line}: name, size, folder")
  }

  in_dos = Map.of_pairs([('°', u8(0xf8)), ('²', 0xfd), ('´', 0xef), ('ß', 0xe1)])
  files["in/LIST.TXT"] = list.char_list().map(c => in_dos.get(c) else u8(Int(c)))
  lines = reports.sorted() + ["4 of 4 clipped names restored"]
  expect_report(files.map((path, bytes) => (path[..], bytes[..])), lines.map(line => line[..]))
}

test "the headings of ls -lR needn't begin with a dot" with scenarios {
  listing = """
    HOME:
    total 4
    -rw-r--r-- 1 ann users 3 Mar 14  1997 Letter to Ann.doc

    WORK:
    total 4
    -rw-r--r-- 1 ann users 3 Mar 14  1997 Letter to Bob.doc
    """

  expect_report(
    [("in/HOME/LETTER~1.DOC", "ann"), ("in/LIST.TXT", listing), ("in/WORK/LETTER~1.DOC", "bob")],
    [
      "restored HOME/LETTER~1.DOC -> Letter to Ann.doc",
      "    LIST.TXT, line 3: name, size, folder",
      "restored WORK/LETTER~1.DOC -> Letter to Bob.doc",
      "    LIST.TXT, line 7: name, size, folder",
      "2 of 2 clipped names restored",
    ],
  )
}

test "a note after a DIR isn't in that listing's folder" with scenarios {
  list = """
     Directory of A:\\DOCS

    README   TXT             1  03-14-97  2:15p README.TXT
             1 file(s)              1 bytes
             0 dir(s)           1,024 bytes free

    Also on this disk, beside this note:
    Letter to Bob.txt
    """.replace("\n", "\r\n")

  expect_report(
    [
      ("in/DOCS/LETTER~1.TXT", "goodbye"),
      ("in/DOCS/README.TXT", "a"),
      ("in/LETTER~1.TXT", "hello"),
      ("in/LIST.TXT", list),
    ],
    [
      "kept DOCS/LETTER~1.TXT: every candidate is ruled out",
      "    Letter to Bob.txt (LIST.TXT, line 8): that mention fits another entry better",
      "restored LETTER~1.TXT -> Letter to Bob.txt",
      "    LIST.TXT, line 8: name, folder",
      "1 of 2 clipped names restored",
    ],
  )
}

test "an unzip -l that's appended to a DIR isn't in that listing's folder" with scenarios {
  list = """
     Verzeichnis von A:\\DOCS

    BUDGET~1 XLS             4  14.03.97  14:15 Budget 1997.xls
             1 Datei(en)              4 Bytes

    Archive:  POST.ZIP
      Length      Date    Time    Name
    ---------  ---------- -----   ----
            5  1997-03-14 14:15   Letter to Bob.txt
    """.replace("\n", "\r\n")

  expect_report(
    [("in/DOCS/BUDGET~1.XLS", "sums"), ("in/LETTER~1.TXT", "hello"), ("in/LIST.TXT", list)],
    [
      "restored DOCS/BUDGET~1.XLS -> Budget 1997.xls",
      "    LIST.TXT, line 3: name, size, folder",
      "restored LETTER~1.TXT -> Letter to Bob.txt",
      "    LIST.TXT, line 9: name, size, folder",
      "2 of 2 clipped names restored",
    ],
  )
}

test "a row of ls -l with no group keeps its name's first word" with scenarios {
  expect_report(
    [("in/LETTER~1/A", ""), ("in/LIST.TXT", "drwxr-xr-x 2 ann 512 Mar 14  1997 Old Letters Home")],
    ["kept LETTER~1: no long name found", "0 of 1 clipped name restored"],
  )
}

test "a text that quotes a playlist isn't one from there on" with scenarios {
  expect_report(
    [
      ("in/ANNUAL~1.DOC", ""),
      ("in/BUDGET~1.XLS", ""),
      ("in/README.TXT", "A playlist begins with\n#EXTM3U\nAnnual figures: see Annual Report.doc"),
      ("in/SETUP.INI", "[Playlist]\nShuffle=1\n[Files]\nBudget Plan.xls"),
    ],
    [
      "restored ANNUAL~1.DOC -> Annual Report.doc",
      "    README.TXT, line 3: name, folder",
      "restored BUDGET~1.XLS -> Budget Plan.xls",
      "    SETUP.INI, line 4: name, folder",
      "2 of 2 clipped names restored",
    ],
  )
}

test "a site's name or one gap is part of a lone name, but an extension or two gaps aren't"
    with scenarios {
  list = """
    Letter to Amazon.com about refund.doc
    Backup disk.001, Budget Plan.doc
    Annual figures  Annual Report.doc
    Summer  Holiday photo.jpg
    Tom,Dick,Harry.doc
    """.replace("\n", "\r\n")

  expect_report(
    [
      ("in/ANNUAL~1.DOC", "a"),
      ("in/BACKUP~1.001", "bb"),
      ("in/BACKUP~1.DOC", "bb"),
      ("in/BUDGET~1.DOC", "c"),
      ("in/HOLIDA~1.JPG", "d"),
      ("in/LETTER~1.DOC", "e"),
      ("in/SUMMER~1.JPG", "f"),
      ("in/TOM_DI~1.DOC", "g"),
      ("in/LIST.TXT", list),
    ],
    [
      "restored ANNUAL~1.DOC -> Annual Report.doc",
      "    LIST.TXT, line 3: name, folder",
      "restored BACKUP~1.001 -> Backup disk.001",
      "    LIST.TXT, line 2: name, folder",
      "kept BACKUP~1.DOC: no long name found",
      "restored BUDGET~1.DOC -> Budget Plan.doc",
      "    LIST.TXT, line 2: name, folder",
      "kept HOLIDA~1.JPG: no long name found",
      "restored LETTER~1.DOC -> Letter to Amazon.com about refund.doc",
      "    LIST.TXT, line 1: name, folder",
      "restored SUMMER~1.JPG -> Summer  Holiday photo.jpg",
      "    LIST.TXT, line 4: name, folder",
      "kept TOM_DI~1.DOC: no long name found",
      "5 of 8 clipped names restored",
    ],
  )
}

test "a size counts after a clipped name or in a setup file, but not beside Report 1.0"
    with scenarios {
  list = """
    ANNUAL~1.DOC  Annual Report.doc  3
    Letter to Bob.doc  Report 1.0  5 bytes
    Sound driver A.drv=1,,2
    Sound driver B.drv=1,,3
    """.replace("\n", "\r\n")

  expect_report(
    [
      ("in/ANNUAL~1.DOC", "words"),
      ("in/ANNUAL~2.DOC", "abc"),
      ("in/LETTER~1.DOC", "one"),
      ("in/REPORT~1.0", "x"),
      ("in/SOUNDD~1.DRV", "123"),
      ("in/LIST.TXT", list),
    ],
    [
      "kept ANNUAL~1.DOC: every candidate is ruled out",
      "    Annual Report.doc (LIST.TXT, line 1): the size differs",
      "restored ANNUAL~2.DOC -> Annual Report.doc",
      "    LIST.TXT, line 1: name, size, folder",
      "restored LETTER~1.DOC -> Letter to Bob.doc",
      "    LIST.TXT, line 2: name, folder",
      "restored REPORT~1.0 -> Report 1.0",
      "    LIST.TXT, line 2: name, folder",
      "restored SOUNDD~1.DRV -> Sound driver B.drv",
      "    LIST.TXT, line 4: name, size, folder",
      "4 of 5 clipped names restored",
    ],
  )
}

test "after a DIR's count, an earlier heading of ls holds again" with scenarios {
  list = """
    WORK:
    total 4
    -rw-r--r-- 1 ann users 3 Mar 14  1997 Letter to Ann.doc
     Directorio de A:\\DOCS
    BUDGET~1 XLS             4  14/03/97  14:15 Budget 1997.xls
             1 archivo(s)              4 bytes
    Symphony 1.mid
    """.replace("\n", "\r\n")

  expect_report(
    [
      ("in/DOCS/BUDGET~1.XLS", "sums"),
      ("in/DOCS/SYMPHO~1.MID", "a"),
      ("in/SYMPHO~1.MID", "bb"),
      ("in/WORK/LETTER~1.DOC", "ann"),
      ("in/WORK/SYMPHO~1.MID", "ccc"),
      ("in/LIST.TXT", list),
    ],
    [
      "restored DOCS/BUDGET~1.XLS -> Budget 1997.xls",
      "    LIST.TXT, line 5: name, size, folder",
      "kept DOCS/SYMPHO~1.MID: every candidate is ruled out",
      "    Symphony 1.mid (LIST.TXT, line 7): that mention fits another entry better",
      "kept SYMPHO~1.MID: every candidate is ruled out",
      "    Symphony 1.mid (LIST.TXT, line 7): that mention fits another entry better",
      "restored WORK/LETTER~1.DOC -> Letter to Ann.doc",
      "    LIST.TXT, line 3: name, size, folder",
      "restored WORK/SYMPHO~1.MID -> Symphony 1.mid",
      "    LIST.TXT, line 7: name, folder",
      "3 of 5 clipped names restored",
    ],
  )
}

test "a PLS playlist gives its files, and ends where its settings do" with scenarios {
  playlist = """
    [playlist]
    File1=E=MC2 remix.mp3
    Title1=Summer hits.mp3
    NumberOfEntries=1
    Budget Plan.xls
    """.replace("\n", "\r\n")

  page = """
    <li>Menu du caf&eacute;.doc
    <a href="Photos%20d'%E9t%E9.htm">
    """.replace("\n", "\r\n")

  expect_report(
    [
      ("in/BUDGET~1.XLS", "sums"),
      ("in/E_MC2R~1.MP3", "a"),
      ("in/SUMMER~1.MP3", "b"),
      ("in/MENUDU~1.DOC", "c"),
      ("in/PHOTOS~1.HTM", "d"),
      ("in/PARTY.PLS", playlist),
      ("in/INDEX.HTM", page),
    ],
    [
      "restored BUDGET~1.XLS -> Budget Plan.xls",
      "    PARTY.PLS, line 5: name, folder",
      "restored E_MC2R~1.MP3 -> E=MC2 remix.mp3",
      "    PARTY.PLS, line 2: name, folder",
      "restored MENUDU~1.DOC -> Menu du café.doc",
      "    INDEX.HTM, line 1: name, folder",
      "restored PHOTOS~1.HTM -> Photos d'été.htm",
      "    INDEX.HTM, line 2: name, folder",
      "kept SUMMER~1.MP3: no long name found",
      "4 of 5 clipped names restored",
    ],
  )
}

test "a binary file gives its strings of either width, but none with a stray letter"
    with scenarios {
  wide = "Budget Plan.xls".bytes.map(byte => concat([[byte, 0]])).join([])
  link = concat([
    [0x4c, 0, 0, 0, 1],
    `C:\Work\Annual Report.doc`,
    [0, 7, 0],
    wide,
    [0, 0],
    "Letter to Ann.docQ",
    [0],
  ])

  expect_report(
    [
      ("in/ANNUAL~1.DOC", "a"),
      ("in/BUDGET~1.XLS", "b"),
      ("in/LETTER~1.DOC", "c"),
      ("in/LINK.LNK", link),
    ],
    [
      "restored ANNUAL~1.DOC -> Annual Report.doc",
      "    LINK.LNK, byte 5: name",
      "restored BUDGET~1.XLS -> Budget Plan.xls",
      "    LINK.LNK, byte 33: name, folder",
      "kept LETTER~1.DOC: no long name found",
      "2 of 3 clipped names restored",
    ],
  )
}
