// Reads a line of a list whole, if it holds just one name or path. Such a name may have any dots,
// commas and words in it, where a line of no known format would be cut into pieces.
import ./columns
import ./extensions
import ./numbers
import ./references { Reference }
import ./short_names
import ./spans
import ./tree { Tree }

// Whether a line shows a setting, a date, a clipped name in front, columns or several files.
fn holds_more(line: Str) -> Bool {
  below_root = if references.starts_with_drive(line) {
    line[2..]
  } else if spans.starts_with_root(line) {
    references.strip_root(line).0
  } else {
    line
  }

  first_word = line.cut(' ').0
  columns.has_field_mark(below_root)
    or columns.has_too_many_gaps(line)
    or (first_word.has('/') and numbers.is_date(first_word))
    or short_names.starts_with_clipped(line)
    or extensions.has_one_inside(line)
}

fn is_in_tree(name: Str, tree: Tree) -> Bool { not tree.labels_for(name).is_empty() }

// A slash isn't enough to make a path, as text/plain, /Contents and \documentclass show.
fn is_path(line: Str, whole: Reference, tree: Tree) -> Bool {
  spans.starts_with_root(line)
    or whole.kind == :folder
    or line.bytes is ['.', '\\', ..] | ['.', '.', '\\' | '/', ..]
    or (line.starts_with("\\") and whole.name[0] is not 'a'..='z')
    or (whole.folders.first() is some(first) and is_in_tree(first, tree))
}

// Whether one of a name's columns, or one of the `cut` pieces, would name the same entry as all of
// it. Then the rest is a title or a remark, as in "Annual figures  Annual Report.doc".
fn has_own_name_inside(name: Str, cut: [Text], tree: Tree) -> Bool {
  labels = tree.labels_for(name)
  (columns.split_at_gaps(name) + cut.map(part => part[..])).any(part => {
    part != name and tree.labels_for(part).any(label => labels.has(label))
  })
}

// Returns the line as one path, if that should take the place of the `pieces` that were cut from
// it.
pub fn read(line: Str, pieces: [Reference], tree: Tree) -> Reference? {
  if line.size > references.max_path_bytes { return none }
  needs_path = not extensions.has_possible(line)
  if (needs_path and line.find_in(references.slashes) is none) or holds_more(line) { return none }
  whole = try Reference.of_path(line)
  if needs_path and not is_path(line, whole, tree) { return none }
  steps = whole.folders + [whole.name]
  found = pieces.flat_map(piece => piece.folders + [piece.name])

  // The tree has to bear out a name that the pieces missed, or where a path with no root starts.
  first = if whole.is_rooted { whole.name } else { steps[0] }
  is_borne_out = (not whole.is_rooted and is_in_tree(first, tree))
    or steps.any(step => not found.has(step) and is_in_tree(step, tree))
  if not is_borne_out or not (found.has(whole.name) or is_in_tree(whole.name, tree)) { return none }

  // A piece that stops short of the end with no extension was cut at a gap, or at a curly quote.
  cut = found.filter(
    part => not steps.has(part) and (part.has('.') or not whole.name.starts_with(part))
  )
  if [first, whole.name].any(name => has_own_name_inside(name, cut, tree)) { none } else { whole }
}
