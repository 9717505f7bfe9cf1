// Finds the size that a line of no known format gives for a file. A size counts only on a line with
// one file, since with two there's no telling whose it is.
import ./columns
import ./extensions
import ./guesses { CutLine, Guess }
import ./numbers
import ./references { SizeClue }
import ./short_names
import ./spans { Span }
import ./tree { Tree }
import ./web_pages

const size_openers = ascii_set("([\{<>:")

fn size_before_bytes(text: Str) -> Int? {
  words = text.split_in(size_openers).list().flat_map(part => columns.words(part))
  for at in 1..words.size {
    if words[at].lower_ascii().starts_with("byte")
        and numbers.parse_size(words[at - 1]) is some(size) {
      return size
    }
  }

  none
}

// What the rest of a line says about the size of the one file that it names.
fn size_clue(before: Str, after: Str) -> SizeClue {
  (shown_before, shown_after) = (web_pages.without_tags(before), web_pages.without_tags(after))
  rest = "{before} {after}"
  if rest.lower_ascii().contains("byte")
      and (size_before_bytes("{shown_before} {shown_after}") else size_before_bytes(rest))
        is some(size) {
    return :stated(size)
  }

  // Setup files put disk numbers and flags after a name. A name inside a tag is a setting too.
  is_setting = shown_before.has('=') or shown_after.has('=') or after.contains(",,")
  others = columns.words(shown_after)
    .filter(token => not numbers.is_date(token) and not numbers.is_time(token))
  if not is_setting and others is [only] and numbers.parse_size(only) is some(size) {
    return :stated(size)
  }

  if columns.words(rest).filter_map(numbers.parse_size).max() is some(size) and size > 0 {
    :possible(size)
  } else {
    :unknown
  }
}

// A date, a version or a path with no extension is a file only if the tree has one that it could
// be.
fn is_file(guess: Guess, tree: Tree) -> Bool {
  name = guess.reference.name
  guess.reference.kind != :folder
    and (extensions.has_likely(name)
      or tree.entries_for(name).any(id => tree.entries[id].kind == :file))
}

fn is_bare(guess: Guess) -> Bool {
  not guess.reference.is_rooted and guess.reference.folders.is_empty()
}

fn name_same_file(a: Guess, b: Guess) -> Bool {
  a.reference.name.equals_no_case_ascii(b.reference.name)
    and (is_bare(a) or is_bare(b) or a.reference.folders == b.reference.folders)
}

// One place where a line names a file, with each guess at where that path starts.
data File { end: Size, guesses: List<read Guess> }

// A line's only guess is a file, however it ends.
fn files_among(guesses: [Guess], tree: Tree) -> List<File> {
  var files = List<File>()
  for guess in guesses {
    if guesses.size > 1 and not is_file(guess, tree) { continue }
    if files.last()?.end != guess.span.end { files.push(File { end: guess.span.end, guesses: [] }) }
    files[files.size - 1].guesses.push(guess)
  }

  files
}

fn File.spans(self) -> List<Span> { @guesses.map(guess => guess.span) }

// Whether two places name the same file, as a link and its text do.
fn File.repeats(self, other: File) -> Bool {
  @guesses.any(guess => other.guesses.any(again => name_same_file(guess, again)))
}

// Whether `clipped` is this file's short name, with at most a date or a version between the two.
fn File.spells_out(self, clipped: Guess, line: Str) -> Bool {
  @guesses.any(guess => {
    between = line[clipped.span.end..guess.span.start]
    short_names.shortens_to(guess.reference.name, clipped.reference.name)
      and (spans.has_no_letters(between) or between.bytes.any(byte => byte.is_digit()))
      and not between.lower_ascii().contains("byte")
  })
}

// The spans of the last of several files that have only clipped names in front of them. Words in
// between make those other files, unless the one clipped name is this file's own.
fn spans_after_clipped(files: [File], line: Str) -> List<Span> {
  (first, last) = (files[0].guesses[files[0].guesses.size - 1], files[files.size - 1])
  if files.size == 2 and last.spells_out(first, line) { return last.spans() }
  if not short_names.starts_with_clipped(line[first.span.start..]) { return [] }
  rest = short_names.skip_clipped(line[first.span.start..])
  first_letter = rest.bytes.find_where(byte => byte.is_letter()) else rest.size
  last.spans().filter(span => span.start <= line.size - rest.size + first_letter)
}

// The spans of a line's one file, which may be written several times or follow clipped names.
fn spans_of_only_file(files: [File], line: Str) -> List<Span> {
  last = files.last() else return []
  if files[..files.size - 1].all(file => file.repeats(last)) {
    files.flat_map(file => file.spans())
  } else {
    spans_after_clipped(files, line)
  }
}

// Gives any size on the line to the guesses at its file. A string in a binary file has none.
pub fn add(edit line: CutLine, tree: Tree) {
  if line.is_binary or not line.plain.bytes.any(byte => byte.is_digit()) { return }
  paths = spans_of_only_file(files_among(line.guesses, tree), line.plain)
  last = paths.last() else return
  size = size_clue(line.plain[..last.start], line.plain[last.end..])
  sized = Set.of(paths)
  for edit guess in line.guesses {
    if guess.reference.name.has('.') and sized.has(guess.span) { guess.reference.size = size }
  }
}
