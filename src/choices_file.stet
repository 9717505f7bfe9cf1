// Reads the file that --choices names, and writes the lines that --questions offers for it.
import error
import io
import printf
import unicode
import ./choices { Choice, Choices, LineNumber, Mistake, NamesInUse }
import ./tree { EntryId, Tree }

// The clipped entries, by their paths as the report prints them. A path that several share has
// none.
pub type Paths { entries: Map<Text, EntryId?> }

pub fn Paths.new(tree: Tree) -> Paths {
  var entries = Map<Text, EntryId?>()
  for id, entry in tree.entries {
    if entry.clipped is none { continue }
    path = printf.replace_control_chars(entry.path)
    entries[path] = if entries.has(path) { none } else { some(id) }
  }

  Paths { entries }
}

fn Paths.find(self, path: Str) -> EntryId {
  found = @entries.get(path) else fail Mistake.no_entry
  found else fail Mistake.several_entries
}

// Splits "PATH -> Long name" at its last arrow, since a path can hold one and a name can't.
fn cut_arrow(text: Str) -> (Str, Str)? {
  (before, after) = text.cut_last('>')
  (try before.strip_suffix(" -"), try (try after).strip_prefix(" "))
}

// Returns none for a blank line or a comment.
fn parse(line: [u8], paths: Paths) -> Choice? {
  text = unicode.trim(line.utf8() else fail Mistake.not_utf8)
  if text.is_empty() or text.starts_with("#") { return none }
  (verb, some(rest)) = text.cut(' ') else fail Mistake.no_form
  match (verb, cut_arrow(rest)) {
    ("name", some((path, name))) => Choice { entry: paths.find(path), action: :give(name) }
    ("not", some((path, name))) => Choice { entry: paths.find(path), action: :refuse(name) }
    ("keep", _) => Choice { entry: paths.find(rest), action: :keep }
    else => fail Mistake.no_form
  }
}

// The line that would give an entry this name. Returns none if it wouldn't be read that way, as
// when two entries have one path.
pub fn naming_line(id: EntryId, name: Str, tree: Tree, paths: Paths) -> Text? {
  line = "name {printf.replace_control_chars(tree.entries[id].path)} -> {name}"
  read_back = parse(line, paths) catch _ { return none }
  if read_back == (Choice { entry: id, action: :give(name) }) { line } else { none }
}

fn reason_for(mistake: Mistake) -> Text {
  match mistake {
    :not_utf8 => "it isn't UTF-8"
    :no_form => "expected `name PATH -> Long name`, `not PATH -> Long name` or `keep PATH`"
    :no_entry => "no clipped entry has this path"
    :several_entries => "several clipped entries have this path"
    :never_a_candidate => "this name could never be a candidate"
    :other_short_name => "this name doesn't shorten to the entry's"
    :name_in_use => "the folder already has this name"
    :name_given(line) => "line {line} gave this name to another entry of the folder"
    :other_name(line) => "line {line} gave the entry another name or spelling"
    :was_given(line) => "line {line} gave the entry a name that this line refuses"
    :was_refused(line) => "line {line} refused the entry this name"
  }
}

// A message for each bad line.
pub data BadLines { messages: List<Text> }

pub fn cite(file: Str, line: LineNumber) -> Text { "{file}, line {line}" }

// A lone CR ends a line too, or a comment could hide the choices after it.
fn split_lines(bytes: [u8]) -> List<List<u8>> {
  unmarked = bytes.strip_prefix("\u{feff}") else bytes
  unmarked.replace("\r\n", "\n").replace("\r", "\n").split('\n').map(line => copy line)
}

spec fn is_recorded(line: [u8], paths: Paths, choices: Choices) -> Bool {
  parsed = parse(line, paths) catch _ { return false }
  if parsed is some(choice) { choices.has(choice.entry, choice.action) }
}

fn read_lines(file: Str, lines: [List<u8>], tree: Tree, paths: Paths) -> Choices {
  claim if succeeds { result.suit(tree) }

  // Unless the run is to fail, no line is passed over.
  claim if succeeds {
    every line in lines { is_recorded(line, paths, result) }
  }

  in_use = NamesInUse(tree)
  var choices = Choices(file), messages = List<Text>()
  for at, line in lines {
    invariant if messages.is_empty() {
      every done in lines[..at] { is_recorded(done, paths, choices) }
    }

    {
      if parse(line, paths) is some(choice) { choices.add(choice, at + 1, tree, in_use) }
    } catch mistake {
      messages.push("{cite(file, at + 1)}: {reason_for(mistake)}")
    }
  }

  if not messages.is_empty() { fail BadLines { messages } }
  choices
}

// A shell's pipe, as in <(cat a b), can be read, but has no place that we may look up.
fn lies_within(path: Path, folder: Path) -> Bool {
  io.is_within(path, folder) catch e {
    if e.reason is :denied and io.stat(path)?.kind != :file { return false }
    fail e
  }
}

// `file` is how `path` is cited, and `tree` is what `folder` holds.
pub fn load(file: Str, path: Path, folder: Path, tree: Tree) -> Choices {
  claim if succeeds { result.suit(tree) }

  // There it would be searched as a catalog, and copied.
  if lies_within(path, folder) {
    fail error.other("{file}: the choices can't be inside the recovered folder")
  }

  read_lines(file, split_lines(io.read(path)), tree, Paths(tree))
}
