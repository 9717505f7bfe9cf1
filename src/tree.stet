// The recovered tree, as plain data.
import system
import ./code_pages
import ./short_names { Clipped }

// An entry's position in the tree's list.
pub type EntryId = Size

pub const top: EntryId = 0

// Entries that are called the same, apart from capitals and the digit after the tilde, share one.
pub type LabelId = Size

pub type Kind = file | folder

pub data Entry {
  name: Text,
  path: Text,       // from the top, as in DISK1/REPORT~1.DOC
  disk_name: Text,  // These two keep the very bytes that the disk has, which may not be UTF-8.
  disk_path: Text,
  parent: EntryId,
  depth: Size,
  kind: Kind,
  size: Int,
  clipped: Clipped?,
  label: LabelId,
  children: List<EntryId> = [],
}

type Label = whole(key: Text) | clipped(Clipped)

fn label_of(name: Str) -> Label {
  if Clipped.read(name) is some(form) { :clipped(form) } else { :whole(short_names.key(name)) }
}

// That some folder with this parent and this label holds an entry with that one.
data Holding { parent: EntryId, folder: LabelId, held: LabelId }

pub type Tree {
  pub readonly entries: List<Entry>,  // Each folder comes before what it holds.
  folders_by_path: Map<Text, EntryId>,
  label_ids: Map<Label, LabelId>,
  by_label: List<List<EntryId>>,
  with_shorter_numbers: Map<Clipped, List<LabelId>> = Map(),  // CONCER~1's label, under CONCE~10
  sole_holders: Map<Holding, EntryId?> = Map(),  // none if several folders hold the same
}
  claim @entries.size > top
  claim every entry in @entries { entry.clipped == Clipped.read(entry.name) }

  // A folder's children are just the entries that have it as their parent.
  claim every id, folder in @entries {
    every child in folder.children { id < child < @entries.size and @entries[child].parent == id }
  }

  claim every id, entry in @entries {
    id == top or (entry.parent < id and @entries[entry.parent].children.has(id))
  }

pub fn Tree.new() -> Tree {
  root = Entry {
    name: "",
    path: "",
    disk_name: "",
    disk_path: "",
    parent: top,
    depth: 0,
    kind: :folder,
    size: 0,
    clipped: none,
    label: 0,
  }

  Tree {
    entries: [root],
    folders_by_path: Map.of_pairs([("", top)]),
    label_ids: Map.of_pairs([(label_of(""), 0)]),
    by_label: [[]],
  }
}

// Some tools copy a floppy's names byte for byte, in its own code page.
fn readable(disk_name: Str) -> Text {
  bytes = system.raw_name_bytes(disk_name)
  if bytes.utf8() is some(text) {
    text
  } else {
    (code_pages.guess(bytes) else :dos_850).decode(bytes)
  }
}

// Adds an entry, whose folder has to be there already.
pub fn Tree.add(edit self, disk_path: Str, kind: Kind, size: Int) {
  (before, after) = disk_path.cut_last('/')
  (folder_path, disk_name) = if after is some(last) { (before, last) } else { ("", disk_path) }
  parent = @folders_by_path.get(folder_path) else panic("a folder is added before its entries")
  id = @entries.size
  name = readable(disk_name)
  clipped = Clipped.read(name)
  label = @label_ids.get_or_insert(label_of(name), @by_label.size)
  if label == @by_label.size {
    @by_label.push([])
    if clipped is some(form) {
      for longer in form.with_longer_numbers() {
        @with_shorter_numbers.get_or_insert(longer, []).push(label)
      }
    }
  }

  @by_label[label].push(id)
  holding = @holding(parent, label)
  edit holder = @sole_holders.get_or_insert(holding, parent)
  if holder != parent { holder = none }
  if kind == :folder { @folders_by_path[disk_path] = id }
  @entries[parent].children.push(id)
  @entries.push(Entry {
    name,
    path: if parent == top { name } else { "{@entries[parent].path}/{name}" },
    disk_name,
    disk_path,
    parent,
    depth: @entries[parent].depth + 1,
    kind,
    size,
    clipped,
    label,
  })
}

// Whether any entry's clipped name is what `long_name` shortens to.
pub fn Tree.has_clipped(self, long_name: Str) -> Bool {
  short_names.shorten(long_name).any(form => @label_ids.has(:clipped(form)))
}

// The labels that a file called `name` could have in the tree, whether it was clipped or not. If
// `name` is clipped itself, its number says nothing, not even by its length.
pub fn Tree.labels_for(self, name: Str) -> List<LabelId> {
  var labels = short_names.shorten(name).map(form => Label.clipped(form))
  labels.push(label_of(name))
  var ids = List<LabelId>()
  if Clipped.read(name) is some(form) {
    for longer in form.with_longer_numbers() { labels.push(:clipped(longer)) }
    if @with_shorter_numbers.get(form) is some(shorter) { ids.extend(shorter) }
  }

  for label in labels {
    if @label_ids.get(label) is some(id) { ids.push(id) }
  }

  ids
}

// The entries, in any folder, that could be a file called `name`.
pub fn Tree.entries_for(self, name: Str) -> List<EntryId> {
  var found = List<EntryId>()
  for label in @labels_for(name) { found.extend(@by_label[label]) }
  found
}

fn Tree.holding(self, folder: EntryId, held: LabelId) -> Holding {
  Holding { parent: @entries[folder].parent, folder: @entries[folder].label, held }
}

// Whether two labels that one name could have differ at most in the length of their numbers.
fn Tree.look_alike(self, a: LabelId, b: LabelId) -> Bool {
  a == b or [a, b].all(label => @entries[@by_label[label][0]].clipped is not none)
}

// Whether `folder` holds an entry with one of the labels in `held`, and none of the look-alikes
// beside it does. A README.TXT in both MYDOCU~1 and MYDOC~10 says nothing about which is which.
// `names` has the labels that the folder in question could have.
pub fn Tree.holds_alone(self, folder: EntryId, names: [LabelId], held: [LabelId]) -> Bool {
  held.any(label => {
    own = @holding(folder, label)
    @is_sole_holder(folder, own) and names.all(name => held.all(other => {
      rival = Holding { ..own, folder: name, held: other }
      not (@look_alike(name, own.folder) and @look_alike(other, label))
        or not @sole_holders.has(rival)
        or @is_sole_holder(folder, rival)
    }))
  })
}

fn Tree.is_sole_holder(self, folder: EntryId, holding: Holding) -> Bool {
  @sole_holders.get(holding) is some(some(holder)) and holder == folder
}

// The deepest folder that is, or holds, both of these.
pub fn Tree.common_folder(self, first: EntryId, second: EntryId) -> EntryId {
  var a = first, b = second
  while a != b {
    if a > b { a = @entries[a].parent } else { b = @entries[b].parent }
  }

  a
}

// Whether two entries lie side by side. The top folder is its own parent, but lies beside nothing.
pub spec fn are_neighbors(tree: Tree, a: EntryId, b: EntryId) -> Bool {
  a != b
    and top < a < tree.entries.size
    and top < b < tree.entries.size
    and tree.entries[a].parent == tree.entries[b].parent
}

// Whether a name shortens to the entry's, and no neighbor has it already in any mix of capitals.
pub spec fn may_have(tree: Tree, id: EntryId, name: Str) -> Bool {
  opaque
  id < tree.entries.size
    and short_names.shortens_to(name, tree.entries[id].name)
    and every other, entry in tree.entries {
      if are_neighbors(tree, id, other) { short_names.key(entry.name) != short_names.key(name) }
    }
}
