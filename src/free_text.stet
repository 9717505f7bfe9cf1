// The references in a line of no known format, with a size if the line seems to give one.
import ./guesses { CutLine }
import ./lone_names
import ./references { Reference }
import ./sizes
import ./tree { Tree }

const path_marks = ascii_set("./\\")

pub fn references_in(text: Str, is_binary: Bool, tree: Tree) -> List<Reference> {
  if text.find_in(path_marks) is none { return [] }
  var line = CutLine(text, is_binary)
  if lone_names.read(line, tree) is some(whole) { return [whole] }
  sizes.add(edit line, tree)
  line.into_references()
}
