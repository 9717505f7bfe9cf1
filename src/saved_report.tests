// These tests run the real main with --save-report, on a simulated machine.
import file_details
import server/scenarios {
  CommandResult, check_all_or_nothing, check_concurrent, main_host, read_file, run_command,
  start_command,
}
import ./helpers { all_files, printing, with_files }

// Expects the command to end this way, and to save what it prints in the copy named out.
fn expect_saved(command: Str, expected: CommandResult) {
  expect run_command(command) == expected
  expect read_file("out/Long names.txt") == expected.stdout
}

const letter: [(Str, [u8])] = [
  ("disk/LETTER~1.DOC", "one"),
  ("disk/LIST.TXT", "Letter to Ann.doc\n"),
]

test "the report is saved only if it's asked for, and a later run can search it" with scenarios {
  files: [(Str, [u8])] = [
    ("disk/LETTER~1.DOC", "one"),
    ("disk/SYMPHO~1.MID", "a"),
    ("disk/LIST.TXT", "Letter to Ann.doc\nSymphony 1.mid\nSymphony 2.mid\n"),
    ("other/LETTER~1.DOC", "x"),
  ]

  report = printing([
    "restored LETTER~1.DOC -> Letter to Ann.doc",
    "    LIST.TXT, line 1: name, folder",
    "kept SYMPHO~1.MID: equally good candidates",
    "    Symphony 1.mid (LIST.TXT, line 2)",
    "    Symphony 2.mid (LIST.TXT, line 3)",
    "1 of 2 clipped names restored",
  ])

  with_files(files, () => {
    expect_saved("disk out --save-report", report)
    expect run_command("other --catalog 'out/Long names.txt'") == printing([
      "restored LETTER~1.DOC -> Letter to Ann.doc",
      "    out/Long names.txt, line 1: name, folder",
      "1 of 1 clipped name restored",
    ])

    expect run_command("disk plain") == report
    expect run_command("other --catalog 'plain/Long names.txt'") == CommandResult {
      exit_code: 2,
      stderr: "longnames: \"plain/Long names.txt\": no such file or folder\n",
    }
  })
}

test "the saved report cites catalogs and choices" with scenarios {
  files: [(Str, [u8])] = [
    ("disk/BUDGET~1.XLS", "sums"),
    ("disk/TAXRET~1.XLS", "tax"),
    ("box.txt", "Budget 1997.xls  4 bytes\n"),
    ("my.txt", "name TAXRET~1.XLS -> Tax return 1996.xls\n"),
    ("other/TAXRET~1.XLS", "x"),
  ]

  with_files(files, () => {
    expect_saved("disk out --catalog box.txt --choices my.txt --save-report", printing([
      "restored BUDGET~1.XLS -> Budget 1997.xls",
      "    box.txt, line 1: name, size, folder",
      "restored TAXRET~1.XLS -> Tax return 1996.xls",
      "    my.txt, line 1: chosen",
      "2 of 2 clipped names restored",
    ]))

    expect run_command("other --catalog 'out/Long names.txt'") == printing([
      "restored TAXRET~1.XLS -> Tax return 1996.xls",
      "    out/Long names.txt, line 3: name, folder",
      "1 of 1 clipped name restored",
    ])
  })
}

test "a report with no names is saved too, and a link of its name is left out" with scenarios {
  with_files([("disk/A.TXT", "a")], () => {
    main_host().run_function(() => file_details.make_symlink("A.TXT", "disk/Long names.txt"))
    expect_saved("disk out --save-report", CommandResult {
      exit_code: 1,
      stdout: "left out Long names.txt: not a plain file or folder\n0 of 0 clipped names restored\n",
    })

    expect read_file("disk/A.TXT") == "a" and read_file("out/A.TXT") == "a"
  })
}

// Expects that this entry stops a run with the option, and only such a run.
fn expect_name_taken(files: [(Str, [u8])], command: Str, entry: Str) {
  with_files(files, () => {
    before = all_files()
    reason = "the report can't be saved as \"Long names.txt\", since \"{entry}\" takes that name in the copy"
    expect run_command("{command} --save-report")
      == CommandResult { exit_code: 2, stderr: "longnames: {reason}\n" }
    expect all_files() == before
    expect run_command(command).exit_code == 0
  })
}

test "a file or a folder with the report's name, in any capitals, stops the run" with scenarios {
  name = each("Long names.txt", "LONG NAMES.TXT", "long Names.txt")
  expect_name_taken([("disk/{name}{each("", "/A.TXT")}", "mine")], "disk out", name)
}

test "an entry that gets the report's name, found or chosen, stops the run" with scenarios {
  name = each("Long names.txt", "Long Names.TXT")
  files: [(Str, [u8])] = [
    ("disk/LONGNA~1.TXT", "mine"),
    ("box.txt", "{name}\n"),
    ("my.txt", "name LONGNA~1.TXT -> {name}\n"),
  ]

  expect_name_taken(files, "disk out {each("-c box.txt", "--choices my.txt")}", "LONGNA~1.TXT")
}

test "the report's name is free if it's used lower down, or its entry stays short" with scenarios {
  files: [(Str, [u8])] = [
    ("disk/D1/Long names.txt", "an earlier report"),
    ("disk/LONGNA~1.TXT", "mine"),
    ("box.txt", "Long names.txt\n"),
    ("my.txt", "keep LONGNA~1.TXT\n"),
  ]

  with_files(files, () => {
    expect_saved("disk out -c box.txt --choices my.txt --save-report", printing([
      "kept LONGNA~1.TXT: by choice",
      "    my.txt, line 1",
      "0 of 1 clipped name restored",
    ]))

    expect read_file("out/D1/Long names.txt") == "an earlier report"
    expect read_file("out/LONGNA~1.TXT") == "mine"
  })
}

test "--save-report needs COPY" with scenarios {
  with_files(letter, () => {
    before = all_files()
    expect run_command("disk {each("", "--questions ")}--save-report") == CommandResult {
      exit_code: 2,
      stderr: "longnames: --save-report needs COPY (see --help)\n",
    }

    expect all_files() == before
  })
}

test "the help shows --save-report" with scenarios {
  with_files([], () => {
    expect run_command("--help").stdout.contains("--save-report")
  })
}

test "whatever fails, the copy has its report or isn't there" with scenarios {
  with_files(letter, () => check_all_or_nothing("disk out --save-report"))
}

test "of two runs at once, the copy has the report of the one that made it" with scenarios {
  with_files(letter + [("other/SYMPHO~1.MID", "a".bytes)], () => {
    check_concurrent("disk out --save-report", "other out --save-report", busy: ["in progress"])
  })
}

test "a report that couldn't be printed isn't saved" with scenarios {
  with_files(letter, () => {
    before = all_files()
    process = start_command("disk out --save-report")
    process.close_output()
    expect process.wait_for_exit(1m) == 2
    expect all_files() == before
  })
}
