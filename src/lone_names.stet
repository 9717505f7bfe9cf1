// Reads a line of a list whole, if it holds just one name or path. Such a name may have any dots,
// commas and words in it, where a line of no known format would be cut into pieces.
import ./columns
import ./extensions
import ./guesses { CutLine }
import ./numbers
import ./references { Reference }
import ./short_names
import ./spans { Span }
import ./tree { Tree }

// A line of text that holds just one name or path is read whole if that fits an entry, unless a
// part of it fits that same entry. Returns none if the line's pieces should stand instead.
pub fn read(line: CutLine, tree: Tree) -> Reference? {
  if line.is_binary { return none }
  if uncut(line) is some(whole) { return whole }
  whole = try as_one_path(line, tree)
  pieces = line.guesses.flat_map(guess => guess.reference.names())
  if fits_an_entry(whole, pieces, tree) and not part_fits_same_entry(whole, pieces, tree) {
    whole
  } else {
    none
  }
}

// Most lines of a list have nothing to be cut at, so their only guess is whole already.
fn uncut(line: CutLine) -> (read Reference)? {
  [only] = line.guesses else return none
  if only.span == (Span { start: 0, end: line.plain.size }) { only.reference } else { none }
}

// Returns none if the line holds more than one name or path, or doesn't look like one.
fn as_one_path(line: CutLine, tree: Tree) -> Reference? {
  // A name may hold curly quotes, but not the lines and bullets that part columns.
  if line.plain.has('|') { return none }
  text = line.written.replace("\u{a0}", " ")
  if text.size > references.max_path_bytes { return none }
  needs_path = not extensions.has_possible(text)
  if (needs_path and text.find_in(references.slashes) is none) or holds_more(text) { return none }
  whole = try Reference.of_path(text)
  if needs_path and not is_path(text, whole, tree) { none } else { whole }
}

// Whether a line shows a setting, a date, a clipped name in front, columns or several files.
fn holds_more(line: Str) -> Bool {
  below_root = if references.starts_with_drive(line) {
    line[2..]
  } else if spans.starts_with_root(line) {
    references.strip_root(line).0
  } else {
    line
  }

  first_word = line.cut(' ').0
  columns.has_field_mark(below_root)
    or columns.has_too_many_gaps(line)
    or (first_word.has('/') and numbers.is_date(first_word))
    or short_names.starts_with_clipped(line)
    or extensions.has_one_inside(line)
}

// A slash isn't enough to make a path, as text/plain, /Contents and \documentclass show.
fn is_path(line: Str, whole: Reference, tree: Tree) -> Bool {
  spans.starts_with_root(line)
    or whole.kind == :folder
    or line.bytes is ['.', '\\', ..] | ['.', '.', '\\' | '/', ..]
    or (line.starts_with("\\") and whole.name[0] is not 'a'..='z')
    or (whole.folders.first() is some(first) and is_in_tree(first, tree))
}

fn is_in_tree(name: Str, tree: Tree) -> Bool { not tree.labels_for(name).is_empty() }

// Whether the tree bears out what the whole says and the `pieces` don't: where a path with no root
// starts, or a name that they missed. If they missed the last name, it has to be in the tree.
fn fits_an_entry(whole: Reference, pieces: [Text], tree: Tree) -> Bool {
  names = whole.names()
  adds_to_pieces = (not whole.is_rooted and is_in_tree(names[0], tree))
    or names.any(name => not pieces.has(name) and is_in_tree(name, tree))
  adds_to_pieces and (pieces.has(whole.name) or is_in_tree(whole.name, tree))
}

// Whether a title or a remark seems to be joined to either end of the path, as in
// "Annual figures  Annual Report.doc". Nothing can be joined to a root.
fn part_fits_same_entry(whole: Reference, pieces: [Text], tree: Tree) -> Bool {
  names = whole.names()

  // A piece that stops short of the end with no extension was cut at a gap, or at a curly quote.
  parts = pieces.filter(
    piece => not names.has(piece) and (piece.has('.') or not whole.name.starts_with(piece))
  )
  shares_an_entry(whole.name, parts, tree)
    or (not whole.is_rooted and names.size > 1 and shares_an_entry(names[0], parts, tree))
}

// Whether one of a name's own columns, or one of the line's `parts`, fits an entry that it fits.
fn shares_an_entry(name: Str, parts: [Text], tree: Tree) -> Bool {
  labels = tree.labels_for(name)
  (columns.split_at_gaps(name) + parts.map(part => part[..])).any(part => {
    part != name and tree.labels_for(part).any(label => labels.has(label))
  })
}
