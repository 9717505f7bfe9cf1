// The references in a line of no known format, with a size if the line seems to give one.
import ./columns
import ./extensions
import ./lone_names
import ./numbers
import ./references { Lead, Reference, SizeClue }
import ./short_names
import ./spans { Span }
import ./tree { Tree }
import ./web_pages

const size_openers = ascii_set("([\{<>:")

fn size_before_bytes(text: Str) -> Int? {
  words = text.split_in(size_openers).list().flat_map(part => columns.words(part))
  for at in 1..words.size {
    if words[at].lower_ascii().starts_with("byte")
        and numbers.parse_size(words[at - 1]) is some(size) {
      return size
    }
  }

  none
}

// What the rest of a line says about the size of the one file that it names.
fn size_clue(before: Str, after: Str) -> SizeClue {
  (shown_before, shown_after) = (web_pages.without_tags(before), web_pages.without_tags(after))
  rest = "{before} {after}"
  if rest.lower_ascii().contains("byte")
      and (size_before_bytes("{shown_before} {shown_after}") else size_before_bytes(rest))
        is some(size) {
    return :stated(size)
  }

  // Setup files put disk numbers and flags after a name. A name inside a tag is a setting too.
  is_setting = shown_before.has('=') or shown_after.has('=') or after.contains(",,")
  others = columns.words(shown_after)
    .filter(token => not numbers.is_date(token) and not numbers.is_time(token))
  if not is_setting and others is [only] and numbers.parse_size(only) is some(size) {
    return :stated(size)
  }

  if columns.words(rest).filter_map(numbers.parse_size).max() is some(size) and size > 0 {
    :possible(size)
  } else {
    :unknown
  }
}

// One guess at a path on the line. The guesses at the same path have the same end.
data Guess { span: Span, reference: Reference }

// A date, a version or a path with no extension is a file only if the tree has one that it could
// be.
fn Guess.is_file(self, tree: Tree) -> Bool {
  name = @reference.name
  @reference.kind != :folder
    and (extensions.has_likely(name)
      or tree.entries_for(name).any(id => tree.entries[id].kind == :file))
}

fn Guess.is_bare(self) -> Bool { not @reference.is_rooted and @reference.folders.is_empty() }

// Whether two guesses name the same file, as a link and its text do.
fn Guess.repeats(self, other: Guess) -> Bool {
  @reference.name.equals_no_case_ascii(other.reference.name)
    and (@is_bare() or other.is_bare() or @reference.folders == other.reference.folders)
}

// Whether `clipped` is this name's short form, with at most a date or a version between the two.
fn Guess.spells_out(self, clipped: Guess, line: Str) -> Bool {
  between = line[clipped.span.end..@span.start]
  short_names.shortens_to(@reference.name, clipped.reference.name)
    and (spans.has_no_letters(between) or between.bytes.any(byte => byte.is_digit()))
    and not between.lower_ascii().contains("byte")
}

// The spans that a size on the line would be about. With two files on a line, there's no telling
// whose size a number is. But a clipped name in front of a name isn't another file, unless there
// are words between them.
fn sized_paths(line: Str, guesses: [Guess], tree: Tree) -> List<Span> {
  if guesses is [only] { return [only.span] }
  all = guesses.filter(guess => guess.is_file(tree))
  files = all.chunks_by(guess => guess.span.end).list()
  last = files.last() else return []
  if files[..files.size - 1].all(
    file => file.any(guess => last.any(other => guess.repeats(other)))
  ) {
    return all.map(guess => guess.span)
  }

  first = files[0][files[0].size - 1]
  if files.size == 2 and last.any(guess => guess.spells_out(first, line)) {
    return last.map(guess => guess.span)
  }

  if not short_names.starts_with_clipped(line[first.span.start..]) { return [] }
  rest = short_names.skip_clipped(line[first.span.start..])
  first_letter = rest.bytes.find_where(byte => byte.is_letter()) else rest.size
  last.map(guess => guess.span).filter(path => path.start <= line.size - rest.size + first_letter)
}

// The text without letters that earlier guesses at the same path's start have in front of it.
fn lead_of(line: Str, path: Span, earlier: [Span]) -> Str? {
  var start = path.start
  for guess in reverse earlier {
    if guess.end != path.end or not spans.has_no_letters(line[guess.start..start]) { break }
    start = guess.start
  }

  if start < path.start { line[start..path.start] } else { none }
}

const path_marks = ascii_set("./\\")

fn guesses_in(line: Str, is_binary: Bool) -> List<Guess> {
  paths = spans.find(line)
  var found = List<Guess>()
  for at, path in paths {
    escaping = web_pages.escaping_after(line[..path.start])
    var reference = Reference.of_path(line[path.start..path.end], escaping: escaping) else continue
    if is_binary and extensions.may_have_stray_letters(reference.name) { continue }
    if lead_of(line, path, earlier: paths[..at]) is some(text) {
      reference.lead = Lead { text, first_name: reference.folders.first() else reference.name }
    }

    found.push(Guess { span: path, reference })
  }

  found
}

fn add_size(edit guesses: List<Guess>, line: Str, tree: Tree) {
  if not line.bytes.any(byte => byte.is_digit()) { return }
  paths = sized_paths(line, guesses, tree)
  last = paths.last() else return
  size = size_clue(line[..last.start], line[last.end..])
  sized = Set.of(paths)
  for edit guess in guesses {
    if guess.reference.name.has('.') and sized.has(guess.span) { guess.reference.size = size }
  }
}

fn references_of(take guesses: List<Guess>) -> List<Reference> {
  var found = List<Reference>()
  for guess in take guesses { found.push(take guess.reference) }
  found
}

pub fn references_in(original: Str, is_binary: Bool, tree: Tree) -> List<Reference> {
  if original.find_in(path_marks) is none { return [] }
  decoded = web_pages.without_entities(original)
  line = columns.with_plain_marks(decoded)
  var guesses = guesses_in(line, is_binary)
  if is_binary or (guesses is [only] and only.span == Span { start: 0, end: line.size }) {
    return references_of(guesses)
  }

  add_size(edit guesses, line, tree)
  pieces = references_of(guesses)

  // A name may hold curly quotes, but not the marks that part columns.
  if not line.has('|')
      and lone_names.read(decoded.replace("\u{a0}", " "), pieces, tree) is some(whole) {
    return [whole]
  }

  pieces
}
