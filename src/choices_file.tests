// These tests run the real main with --choices, on a simulated machine.
import file_details
import system
import server/scenarios { CommandResult, main_host, read_file, run_command }
import ./helpers { all_files, printing, with_files }

fn with_choices(files: [(Str, [u8])], choices: [u8], scene: fn()) {
  with_files(files + [("my.txt", choices)], scene)
}

// Expects this report for the folder named disk, given these choices.
fn expect_obeyed(files: [(Str, [u8])], choices: [u8], lines: [Str]) {
  with_choices(files, choices, () => {
    expect run_command("disk --choices my.txt") == printing(lines)
  })
}

// Expects just these bad lines, with no report and no copy.
fn expect_mistakes(files: [(Str, [u8])], choices: [u8], mistakes: [Str]) {
  with_choices(files, choices, () => {
    before = all_files()
    stderr = mistakes.map(mistake => "longnames: my.txt, {mistake}\n").join("")
    expect run_command("disk out --choices my.txt") == CommandResult { exit_code: 2, stderr }
    expect all_files() == before
  })
}

const letters: [(Str, [u8])] = [
  ("disk/LETTER~1.DOC", "one"),
  ("disk/LETTER~2.DOC", "two"),
  ("disk/LIST.TXT", "Letter to Ann.doc\nLetter to Bob.doc\n"),
]

test "naming one of two letters settles the other" with scenarios {
  expect_obeyed(letters, "# It begins with Dear Ann.\nname LETTER~2.DOC -> Letter to Ann.doc\n", [
    "restored LETTER~1.DOC -> Letter to Bob.doc",
    "    LIST.TXT, line 2: name, folder",
    "restored LETTER~2.DOC -> Letter to Ann.doc",
    "    my.txt, line 2: chosen",
    "2 of 2 clipped names restored",
  ])
}

test "a chosen name wins over a size and a type, and other objections to it stand" with scenarios {
  expect_obeyed(
    [
      ("disk/ANTHEM~1.MID", "GIF89a"),
      ("disk/ANTHEM~2.MID", "123"),
      ("disk/ANTHEM~3.MID", "1234"),
      ("disk/LIST.TXT", "Anthem.midi  3 bytes"),
    ],
    "name ANTHEM~1.MID -> ANTHEM.midi",
    [
      "restored ANTHEM~1.MID -> ANTHEM.midi",
      "    my.txt, line 1: chosen",
      "kept ANTHEM~2.MID: every candidate is ruled out",
      "    Anthem.midi (LIST.TXT, line 1): it went to another entry of the folder",
      "kept ANTHEM~3.MID: every candidate is ruled out",
      "    Anthem.midi (LIST.TXT, line 1): the size differs",
      "1 of 3 clipped names restored",
    ],
  )
}

test "a mark, white space and a repeat are ignored, whatever ends the lines" with scenarios {
  line = "name TAXRET~1.XLS -> Tax return.xls"
  lines = ["\u{feff} # Taxes", " \t", "\t{line} \u{a0}", line]
  expect_obeyed([("disk/TAXRET~1.XLS", "")], lines.join(each("\n", "\r\n", "\r")), [
    "restored TAXRET~1.XLS -> Tax return.xls",
    "    my.txt, line 3: chosen",
    "1 of 1 clipped name restored",
  ])
}

test "a path is as the report prints it, and a name can be chosen in two folders" with scenarios {
  in_dos = system.decode_file_name(concat(["disk/CAF", [0x90], "ME~1.TXT"]))
  choices = "name  a -> b\u{fffd}/CAFÉME~1.TXT -> Café menu.txt\nname CAFÉME~1.TXT -> Café menu.txt"
  with_choices([("disk/ a -> b\n/CAFÉME~1.TXT", "one"), (in_dos, "two")], choices, () => {
    expect run_command("disk out --choices my.txt").exit_code == 0
    expect read_file("out/ a -> b\n/Café menu.txt") == "one"
    expect read_file("out/Café menu.txt") == "two"
  })
}

test "a line needs a form, and the path of one clipped entry" with scenarios {
  files = letters + [("disk/A\t/LETTER~1.DOC", ""), ("disk/A\n/LETTER~1.DOC", "")]
  lines = [
    "name LETTER~1.DOC ->",
    "name letter~1.doc -> Letter to Ann.doc",
    "name LIST.TXT -> List of all.txt",
    "name A\u{fffd}/LETTER~1.DOC -> Letter to Ann.doc",
  ]

  expect_mistakes(files, concat([lines.join("\n"), "\n# caf", [0xe9]]), [
    "line 1: expected `name PATH -> Long name`, `not PATH -> Long name` or `keep PATH`",
    "line 2: no clipped entry has this path",
    "line 3: no clipped entry has this path",
    "line 4: several clipped entries have this path",
    "line 5: it isn't UTF-8",
  ])
}

test "a name that could never be a candidate is a mistake" with scenarios {
  too_long = "Letter {"x".repeat(245)}.doc"
  choice = each(
    "LETTER~1.DOC -> LETTER~1 to Ann.doc",
    "LETTER~1.DOC -> Letter/../../Ann.doc",
    "LETTER~1.DOC -> Letter to Ann?.doc",
    "LETTER~1.DOC -> Letter to\tAnn.doc",
    "LETTER~1.DOC ->  Letter to Ann.doc",
    "LETTER~1.DOC -> Letter.doc",
    "LETTER~1.DOC -> {too_long}",
    "PARTIA~1 -> .partial-tree-of-out",
  )

  expect_mistakes(letters + [("disk/PARTIA~1", "")], "{each("name", "not")} {choice}", [
    "line 1: this name could never be a candidate",
  ])
}

test "a name has to shorten to the entry's, and be free in its folder" with scenarios {
  choices = """
    name LETTER~1.DOC -> Note to Bob.doc
    name LETTER~1.DOC -> Letter to Zoé.doc
    name LETTER~1.DOC -> Letter to Ann.doc
    name LETTER~2.DOC -> letter to ann.DOC
    name LETTER~1.DOC -> Letter to ANN.doc
    name LETTER~1.DOC -> Letter to Bob.doc
    name LETTER~2.DOC -> Letter to Bob.doc
    name LETTER~1.DOC -> Letter to Ann.doc
    """

  expect_mistakes(letters + [("disk/LETTER TO ZOÉ.DOC", "")], choices, [
    "line 1: this name doesn't shorten to the entry's",
    "line 2: the folder already has this name",
    "line 4: line 3 gave this name to another entry of the folder",
    "line 5: line 3 gave the entry another name or spelling",
    "line 6: line 3 gave the entry another name or spelling",
  ])
}

test "the choices are one file that can be read, outside the folder" with scenarios {
  with_choices(letters + [("disk/my.txt", "")], "", () => {
    main_host().run_function(() => file_details.make_symlink("disk/my.txt", "link.txt"))
    before = all_files()
    (file, message) = each(
      ("gone.txt", "\"gone.txt\": no such file or folder"),
      ("disk/my.txt", "\"disk/my.txt\": the choices can't be inside the recovered folder"),
      ("link.txt", "\"link.txt\": the choices can't be inside the recovered folder"),
    )

    expect run_command("disk out --choices {file}")
      == CommandResult { exit_code: 2, stderr: "longnames: {message}\n" }
    expect run_command("disk out --choices my.txt --choices my.txt").exit_code == 2
    expect all_files() == before
  })
}

test "a refused name makes way for the next, and doesn't move to another folder" with scenarios {
  expect_obeyed(
    [
      ("disk/D1/ANNUAL~1.DOC", "one"),
      ("disk/D1/BUDGET~1.XLS", "sums"),
      ("disk/D1/LIST.TXT", "Budget 1998.xls\nAnnual Report.doc\n"),
      ("disk/D2/ANNUAL~1.DOC", "other"),
      ("disk/D2/LIST.TXT", "Budget 1993.xls  4 bytes\n"),
    ],
    "not D1/BUDGET~1.XLS -> budget 1993.XLS\nnot D1/ANNUAL~1.DOC -> Annual Report.doc\n",
    [
      "kept D1/ANNUAL~1.DOC: every candidate is ruled out",
      "    Annual Report.doc (D1/LIST.TXT, line 2): refused in my.txt, line 2",
      "restored D1/BUDGET~1.XLS -> Budget 1998.xls",
      "    D1/LIST.TXT, line 1: name, folder",
      "kept D2/ANNUAL~1.DOC: every candidate is ruled out",
      "    Annual Report.doc (D1/LIST.TXT, line 2): that mention fits another entry better",
      "1 of 3 clipped names restored",
    ],
  )
}

test "a refusal replaces any other objection, and its first line is cited" with scenarios {
  choices = """
    not LETTER~1.DOC -> Letter to Ann.doc
    not LETTER~1.DOC -> Letter to Bob.doc
    not LETTER~1.DOC -> Letter to Eve.doc
    not LETTER~1.DOC -> LETTER TO ANN.DOC
    not LETTER~1.DOC -> Letter to nobody.doc
    """

  expect_obeyed(
    [
      ("disk/LETTER~1.DOC", "one"),
      ("disk/LETTER~2.DOC", "two"),
      ("disk/LIST.TXT", "Letter to Ann.doc\nLetter to Bob.doc\nLetter to Eve.doc  9 bytes"),
      ("disk/Letter to Bob.doc", ""),
    ],
    choices,
    [
      "kept LETTER~1.DOC: every candidate is ruled out",
      "    Letter to Ann.doc (LIST.TXT, line 1): refused in my.txt, line 1",
      "    Letter to Bob.doc (LIST.TXT, line 2): refused in my.txt, line 2",
      "    Letter to Eve.doc (LIST.TXT, line 3): refused in my.txt, line 3",
      "restored LETTER~2.DOC -> Letter to Ann.doc",
      "    LIST.TXT, line 1: name, folder",
      "1 of 2 clipped names restored",
    ],
  )
}

test "a kept entry is no rival, and the copy obeys every choice" with scenarios {
  files: [(Str, [u8])] = [
    ("disk/LETTER~1.DOC", "one"),
    ("disk/LETTER~2.DOC", "three"),
    ("disk/LIST.TXT", "Letter to Ann.doc  3 bytes\nSymphony 1.mid\n"),
    ("disk/SYMPHO~1.MID", "a"),
    ("disk/SYMPHO~2.MID", "bb"),
    ("disk/TAXRET~1.XLS", "sums"),
  ]

  choices = [
    "name LETTER~2.DOC -> Letter to ANN.doc",
    "",
    "  keep SYMPHO~1.MID",
    "name TAXRET~1.XLS -> Tax return 1996.xls ",
    "keep SYMPHO~1.MID",
  ]

  with_choices(files, choices.join("\r\n") + "\r\n", () => {
    expect run_command("disk out --choices my.txt") == printing([
      "kept LETTER~1.DOC: every candidate is ruled out",
      "    Letter to Ann.doc (LIST.TXT, line 1): it went to another entry of the folder",
      "restored LETTER~2.DOC -> Letter to ANN.doc",
      "    my.txt, line 1: chosen",
      "kept SYMPHO~1.MID: by choice",
      "    my.txt, line 3",
      "restored SYMPHO~2.MID -> Symphony 1.mid",
      "    LIST.TXT, line 2: name, folder",
      "restored TAXRET~1.XLS -> Tax return 1996.xls",
      "    my.txt, line 4: chosen",
      "3 of 5 clipped names restored",
    ])

    expect read_file("out/Letter to ANN.doc") == "three"
    expect read_file("out/SYMPHO~1.MID") == "a"
    expect read_file("out/Tax return 1996.xls") == "sums"
  })
}

test "a name can't be both given and refused, in either order" with scenarios {
  given = "name LETTER~1.DOC -> Letter to Ann.doc"
  refused = each("keep LETTER~1.DOC", "not LETTER~1.DOC -> LETTER TO ANN.doc")
  (choices, mistake) = each(
    ("{given}\n{refused}", "line 2: line 1 gave the entry a name that this line refuses"),
    ("{refused}\n{given}", "line 2: line 1 refused the entry this name"),
  )

  expect_mistakes(letters, choices, [mistake])
}

test "every bad line is reported, of whichever form" with scenarios {
  choices = """
    keep LETTER~3.DOC
    name LETTER~1.DOC -> Letter to Ann.doc
    name LETTER~2.DOC -> Note to Bob.doc
    not LETTER~2.DOC -> Note to Bob.doc
    not LETTER~1.DOC -> Letter to Bob.doc
    keep LETTER~2.DOC -> Letter to Bob.doc
    """

  expect_mistakes(letters, choices, [
    "line 1: no clipped entry has this path",
    "line 3: this name doesn't shorten to the entry's",
    "line 4: this name doesn't shorten to the entry's",
    "line 6: no clipped entry has this path",
  ])
}

test "a folder's chosen name steers the paths through it and its neighbor" with scenarios {
  expect_obeyed(
    [
      ("disk/CONCER~1/ENCORE~1.MID", "a"),
      ("disk/CONCER~2/ENCORE~1.MID", "bb"),
      ("disk/PARTY.M3U", "Concert 1/Encore fast.mid\nConcert 2/Encore slow.mid\n"),
    ],
    "name CONCER~2 -> Concert 1\n",
    [
      "restored CONCER~1 -> Concert 2",
      "    PARTY.M3U, line 2: name, folder",
      "restored CONCER~1/ENCORE~1.MID -> Encore slow.mid",
      "    PARTY.M3U, line 2: name, folder",
      "restored CONCER~2 -> Concert 1",
      "    my.txt, line 1: chosen",
      "restored CONCER~2/ENCORE~1.MID -> Encore fast.mid",
      "    PARTY.M3U, line 1: name, folder",
      "4 of 4 clipped names restored",
    ],
  )
}

test "no path leads to a folder by a name that it was refused" with scenarios {
  expect_obeyed(
    [("disk/LIST.TXT", "My Documents\\Letter to Ann.doc\n"), ("disk/MYDOCU~1/LETTER~1.DOC", "one")],
    "not MYDOCU~1 -> My Documents\n",
    [
      "kept MYDOCU~1: every candidate is ruled out",
      "    My Documents (LIST.TXT, line 1): refused in my.txt, line 1",
      "restored MYDOCU~1/LETTER~1.DOC -> Letter to Ann.doc",
      "    LIST.TXT, line 1: name",
      "1 of 2 clipped names restored",
    ],
  )
}

test "only a clipped name leads to a folder that's kept" with scenarios {
  expect_obeyed(
    [
      ("disk/LIST.TXT", "My Documents\\Letter to Ann.doc\nMYDOCU~1\\Letter to Bob.doc"),
      ("disk/MYDOCU~1/LETTER~1.DOC", "one"),
    ],
    "keep MYDOCU~1",
    [
      "kept MYDOCU~1: by choice",
      "    my.txt, line 1",
      "restored MYDOCU~1/LETTER~1.DOC -> Letter to Bob.doc",
      "    LIST.TXT, line 2: name, folder",
      "1 of 2 clipped names restored",
    ],
  )
}

test "the questions have every candidate that's still open, even beyond five" with scenarios {
  people = ["Ann", "Bob", "Carl", "Dora", "Eve", "Fred", "Gina"]
  list = people.map(who => "Letter to {who}.doc\n").join("")
    + "Letter to Hugo.doc  9 bytes\nBudget 1997.xls\nSymphony 1.mid\n"
  files: [(Str, [u8])] = [
    ("disk/BUDGET~1.XLS", "sums"),
    ("disk/LETTER~1.DOC", "one"),
    ("disk/LIST.TXT", list),
    ("disk/NOTHIN~1.TXT", "x"),
    ("disk/SYMPHO~1.MID", "a"),
    ("disk/SYMPHO~2.MID", "bb"),
  ]

  with_choices(files, "not LETTER~1.DOC -> Letter to Bob.doc\n", () => {
    expect run_command("disk --choices my.txt --questions") == printing([
      "#name LETTER~1.DOC -> Letter to Ann.doc",
      "#name LETTER~1.DOC -> Letter to Carl.doc",
      "#name LETTER~1.DOC -> Letter to Dora.doc",
      "#name LETTER~1.DOC -> Letter to Eve.doc",
      "#name LETTER~1.DOC -> Letter to Fred.doc",
      "#name LETTER~1.DOC -> Letter to Gina.doc",
      "#name SYMPHO~1.MID -> Symphony 1.mid",
      "#name SYMPHO~2.MID -> Symphony 1.mid",
    ])
  })
}

test "the questions heed a catalog, and have its weaker candidate last" with scenarios {
  files = letters + [("more.txt", "Old\\Letter to Abe.doc")]
  with_choices(files, "keep LETTER~1.DOC", () => {
    expect run_command("disk --questions --choices my.txt -c more.txt") == printing([
      "#name LETTER~2.DOC -> Letter to Ann.doc",
      "#name LETTER~2.DOC -> Letter to Bob.doc",
      "#name LETTER~2.DOC -> Letter to Abe.doc",
    ])
  })
}

test "no question is asked that a line couldn't answer" with scenarios {
  songs = "Symphony 1.mid\nSymphony 2.mid\nSymphony 3.mid\u{a0}"
  files: [(Str, [u8])] = [
    ("disk/A\t/SYMPHO~1.MID", ""),
    ("disk/A\n/SYMPHO~1.MID", ""),
    ("disk/B\n/SYMPHO~1.MID", ""),
    ("disk/A.M3U", songs),
  ]

  with_choices(files, "", () => {
    expect run_command("disk").stdout.count("Symphony") == 9
    expect run_command("disk --questions") == printing([
      "#name B\u{fffd}/SYMPHO~1.MID -> Symphony 1.mid",
      "#name B\u{fffd}/SYMPHO~1.MID -> Symphony 2.mid",
    ])
  })
}

test "the questions are refused with a copy, or with a bad choice" with scenarios {
  with_choices(letters, "keep", () => {
    before = all_files()
    (command, message) = each(
      ("disk out --questions", "--questions can't be used with COPY"),
      ("disk --questions --choices my.txt", "my.txt, line 1"),
    )

    result = run_command(command)
    expect result.exit_code == 2 and result.stdout == "" and result.stderr.contains(message)
    expect all_files() == before
  })
}

test "the questions don't mention what's left out, but the exit code does" with scenarios {
  with_choices([("disk/A.TXT", "")], "", () => {
    main_host().run_function(() => file_details.make_symlink("A.TXT", "disk/LINK"))
    expect run_command("disk --questions") == CommandResult { exit_code: 1 }
  })
}
