// Every choice is obeyed, or the run fails and writes nothing. These tests run the real main on
// made-up trees and choices, and judge it by README.md's "Settling names yourself".
import random
import server/scenarios { read_file, run_command }
import ./helpers { all_files, restored_in, with_files }

table Entry | path: Str               | folder: Str | is_folder: Bool {
  first     | "CONCER~1"              | ""          | true
  second    | "CONCER~2"              | ""          | true
  first_a   | "CONCER~1/ENCORE~1.MID" | "CONCER~1"  | false
  first_b   | "CONCER~1/ENCOR~10.MID" | "CONCER~1"  | false
  second_a  | "CONCER~2/ENCORE~1.MID" | "CONCER~2"  | false
}

// The tree always has a "Concert 3" at the top, and an "ENCORE LOUD.MID" in CONCER~2.
table Name | of_folder: Str | of_file: Str {
  one      | "Concert 1"    | "Encore fast.mid"
  shouted  | "CONCERT 1"    | "ENCORE FAST.MID"
  two      | "Concert 2"    | "Encore slow.mid"
  three    | "Concert 3"    | "Encore loud.mid"
}

type Verb = name | refuse | keep
data Line { verb: Verb, entry: Entry, name: Name }

fn Line.long(self) -> Str {
  if @entry.is_folder { @name.of_folder } else { @name.of_file }
}

fn Line.text(self) -> Text {
  match @verb {
    :name => "name {@entry.path} -> {@long()}"
    :refuse => "not {@entry.path} -> {@long()}"
    :keep => "keep {@entry.path}"
  }
}

// Whether two lines can't both be obeyed, given that the first gives a name.
fn undoes(given: Line, other: Line) -> Bool {
  if given.verb != :name or given.entry.folder != other.entry.folder { return false }
  is_same_name = given.long().equals_no_case_ascii(other.long())
  match (other.verb, given.entry == other.entry) {
    (:name, true) => given.name != other.name
    (:name, false) | (:refuse, true) => is_same_name
    (:keep, true) => true
    else => false
  }
}

// Returns the good lines, and the numbers of the bad ones.
fn sort_out(lines: [Line]) -> (List<Line>, List<Int>) {
  var good = List<Line>(), bad = List<Int>()
  for at, line in lines {
    is_in_use = line.verb == :name and line.name == :three and line.entry.folder != "CONCER~1"
    if is_in_use or good.any(earlier => undoes(earlier, line) or undoes(line, earlier)) {
      bad.push(at + 1)
    } else {
      good.push(line)
    }
  }

  (good, bad)
}

type FewBytes = Int where 20 <= it <= 21  // A song holds its own path, which is 21 bytes.
data Row { folder: Name, song: Name, size: FewBytes? }

fn Row.text(self) -> Text {
  size: Text = if @size is some(bytes) { "\t{bytes}" } else { "" }
  "{@folder.of_folder}\\{@song.of_file}{size}\n"
}

fn with_disk(rows: [Row], scene: fn()) {
  catalog = rows.map(row => row.text()).join("")
  var files = Entry.all
    .filter(entry => not entry.is_folder)
    .map(entry => ("in/{entry.path}", Text(entry.path)))
  files.append([
    ("in/LIST.TXT", catalog),
    ("in/Concert 3/A", ""),
    ("in/CONCER~2/ENCORE LOUD.MID", ""),
  ])

  borrowed = files.map(((path, text)) => (path[..], text.bytes))
  with_files(borrowed, scene)
}

fn run_with(lines: [Line], arguments: Str, last_line: Str = "") -> scenarios.CommandResult {
  scenarios.write_file("my.txt", lines.map(line => line.text() + "\n").join("") + last_line)
  run_command("in --choices my.txt {arguments}")
}

test "just the bad lines are reported, and then nothing is written" (lines: List<Line>)
    with scenarios {
  with_disk([], () => {
    bad = sort_out(lines).1
    result = run_with(lines, "out")
    expect result.stderr.lines().map(line => Text(line.split_text(": ").get(1) else ""))
      == bad.map(number => "my.txt, line {number}")
    expect result.exit_code == if bad.is_empty() { 0 } else { 2 }
    expect result.stdout.is_empty() == not bad.is_empty()
    expect all_files().any(path => path.contains("out")) == bad.is_empty()
  })
}

test "every good line is obeyed and cited, in the report and the copy" (
  rows: List<Row>,
  drawn: List<Line>,
) with scenarios {
  with_disk(rows, () => {
    lines = sort_out(drawn).0
    report = run_with(lines, "out").stdout
    names = restored_in(report)
    for at, line in lines {
      if lines[..at].any(earlier => earlier.text() == line.text()) { continue }
      (path, place) = (line.entry.path, "    my.txt, line {at + 1}")
      match line.verb {
        :name => expect report.contains("restored {path} -> {line.long()}\n{place}: chosen\n")
        :refuse => expect not (names.get(path) else path).equals_no_case_ascii(line.long())
        :keep => expect report.contains("kept {path}: by choice\n{place}\n")
      }
    }

    var new_paths = Set<Text>()
    for entry in Entry.all {
      above: Text = if entry.is_folder {
        ""
      } else {
        "{names.get(entry.folder) else entry.folder}/"
      }

      path = "out/{above}{names.get(entry.path) else entry.path.last_bytes(12)}"
      new_paths.add(path.upper_ascii())
      if not entry.is_folder { expect read_file(path) == entry.path }
    }

    expect new_paths.size == Entry.all.size
  })
}

test "the order of the lines changes no name, and nor does a repeat" (
  rows: List<Row>,
  drawn: List<Line>,
  seed: u8,
) with scenarios {
  with_disk(rows, () => {
    lines = sort_out(drawn).0
    var shuffled = lines + lines, rng = random.new(seed)
    rng.shuffle(edit shuffled)
    result = run_with(shuffled, "")
    expect result.exit_code == 0
    expect restored_in(result.stdout) == restored_in(run_with(lines, "").stdout)
  })
}

test "the questions are the report's open candidates, and each makes a good line" (
  rows: List<Row>,
  drawn: List<Line>,
) with scenarios {
  with_disk(rows, () => {
    lines = sort_out(drawn.first_items(3)).0  // More would leave little to ask.
    report = run_with(lines, "").stdout
    var open = List<Text>(), path = ""
    for line in report.lines() {
      if line.strip_prefix("kept ") is some(rest) { path = rest.cut(':').0 }
      if line.ends_with(")") { open.push("#name {path} -> {line.trim().cut_text(" (").0}") }
    }

    questions = run_with(lines, "--questions").stdout
    expect questions == open.map(line => "{line}\n").join("")
    expect run_with(lines, "", questions).stdout == report
    for question in questions.lines() {
      expect run_with(lines, "", question[1..]).stdout
        .contains("restored {question.trim_prefix("#name ")}\n")
    }
  })
}
