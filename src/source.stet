// Reads the folder of recovered files. It works below one open handle, and follows no link.
import file_trees
import io
import system
import ./tree { EntryId, Tree }

pub type Source {
  folder: io.Folder,
  pub readonly tree: Tree,
  pub readonly left_out: List<Text>,  // the paths of what no floppy holds, such as links and pipes
}

// A save that was killed leaves a hidden folder or file behind, which can't go in a new tree.
fn is_unfinished(path: Str) -> Bool {
  (before, after) = path.cut_last('/')
  file_trees.is_unfinished(after else before)
}

pub fn Source.open(path: Path) -> Source {
  folder = io.Folder.open_to_read(path)
  var tree = Tree.new(), left_out = List<Text>()
  for found in folder.walk(enter: below => not is_unfinished(below)) {
    match found.stat.kind {
      _ if is_unfinished(found.name) => left_out.push(found.name)
      :file => tree.add(found.name, :file, found.stat.size)
      :folder => tree.add(found.name, :folder, 0)
      else => left_out.push(found.name)
    }
  }

  Source { folder, tree, left_out }
}

pub fn Source.read_file<E>(self, id: EntryId, handle: fn([u8]) fails E | io.Error) {
  @folder.open(@tree.entries[id].path).read_with(handle)
}
