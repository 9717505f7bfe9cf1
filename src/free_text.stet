// The references in a line of no known format, with a size if the line seems to give one.
import ./guesses { CutLine }
import ./lone_names
import ./references { Reference }
import ./sizes
import ./spans { Span }
import ./tree { Tree }

const path_marks = ascii_set("./\\")

pub fn references_in(text: Str, is_binary: Bool, tree: Tree) -> List<Reference> {
  if text.find_in(path_marks) is none { return [] }
  var line = CutLine(text, is_binary)
  if is_binary
      or (line.guesses is [only] and only.span == Span { start: 0, end: line.plain.size }) {
    return line.into_references()
  }

  sizes.add(edit line, tree)
  pieces = line.guesses.map(guess => guess.reference)

  // A name may hold curly quotes, but not the marks that part columns.
  if not line.plain.has('|')
      and lone_names.read(line.written.replace("\u{a0}", " "), pieces, tree) is some(whole) {
    return [whole]
  }

  pieces
}
