// Reads the folder of recovered files. It works below one open handle, and follows no link.
import file_details
import file_trees
import io
import system
import ./tree { EntryId, Tree }

pub type Source {
  folder: io.Folder,
  stats: Map<EntryId, io.Stat>,  // each file as it was when the tree was listed
  pub readonly tree: Tree,
  pub readonly left_out: List<Text>,  // the paths of what no floppy holds, such as links and pipes
}

// A save that was killed leaves a hidden folder or file behind, which can't go in a new tree.
fn is_unfinished(path: Str) -> Bool {
  (before, after) = path.cut_last('/')
  file_trees.is_unfinished(after else before)
}

pub fn Source.open(path: Path) -> Source {
  folder = io.Folder.open_to_read(path)
  var tree = Tree.new(), left_out = List<Text>(), stats = Map<EntryId, io.Stat>()
  for found in folder.walk(enter: below => not is_unfinished(below)) {
    match found.stat.kind {
      _ if is_unfinished(found.name) => left_out.push(found.name)
      :file => {
        stats[tree.entries.size] = found.stat
        tree.add(found.name, :file, found.stat.size)
      }
      :folder => tree.add(found.name, :folder, 0)
      else => left_out.push(found.name)
    }
  }

  Source { folder, stats, tree, left_out }
}

pub fn Source.open_file(self, id: EntryId) -> io.File { @folder.open(@tree.entries[id].disk_path) }

// Fails unless `file` is still as it was listed, since its name was matched by what it held then.
pub fn Source.check_unchanged(self, id: EntryId, file: io.File) {
  if @stats.get(id) != file.stat() { fail file.error(:changed) }
}

// The mode and the time that an entry's copy should have.
pub fn Source.metadata(self, id: EntryId) -> system.EntryMetadata {
  path = @tree.entries[id].disk_path
  found = file_details.metadata_in(@folder, path) else fail @folder.error(path, :missing)
  system.EntryMetadata { mode: found.mode & 0o777, modified: found.modified.seconds }
}

pub fn Source.top_mode(self) -> Int { file_details.metadata_of(@folder).mode }
