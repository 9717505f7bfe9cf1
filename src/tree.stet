// The recovered tree, as plain data.
import ./short_names { Clipped }

// An entry's position in the tree's list.
pub type EntryId = Size

pub const top: EntryId = 0

pub type Kind = file | folder

pub data Entry {
  name: Text,
  path: Text,  // from the top, as in DISK1/REPORT~1.DOC
  parent: EntryId,
  depth: Size,
  kind: Kind,
  size: Int,
  clipped: Clipped?,
  children: List<EntryId> = [],
}

// What an entry is called, apart from capitals and the digit after the tilde.
type Label = whole(key: Text) | clipped(Clipped)

pub type Tree {
  pub readonly entries: List<Entry>,  // Each folder comes before what it holds.
  folders_by_path: Map<Text, EntryId>,
  by_label: Map<Label, List<EntryId>> = Map(),
}

pub fn Tree.new() -> Tree {
  root = Entry { name: "", path: "", parent: top, depth: 0, kind: :folder, size: 0, clipped: none }
  Tree { entries: [root], folders_by_path: Map.of_pairs([("", top)]) }
}

// Adds an entry, whose folder has to be there already.
pub fn Tree.add(edit self, path: Str, kind: Kind, size: Int) {
  (before, after) = path.cut_last('/')
  (folder_path, name) = if after is some(last) { (before, last) } else { ("", path) }
  parent = @folders_by_path.get(folder_path) else panic("a folder is added before its entries")
  id = @entries.size
  clipped = Clipped.read(name)
  label: Label = if clipped is some(form) { :clipped(form) } else { :whole(short_names.key(name)) }
  @by_label.get_or_insert(label, []).push(id)
  if kind == :folder { @folders_by_path[path] = id }
  @entries[parent].children.push(id)
  @entries.push(Entry {
    name,
    path,
    parent,
    depth: @entries[parent].depth + 1,
    kind,
    size,
    clipped,
  })
}

// The entries, in any folder, whose clipped name is what `long_name` shortens to.
pub fn Tree.clipped_from(self, long_name: Str) -> List<EntryId> {
  var found = List<EntryId>()
  for form in short_names.shorten(long_name) {
    if @by_label.get(:clipped(form)) is some(ids) { found.extend(ids) }
  }

  found
}
