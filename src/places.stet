// Compares the folder that a text puts a name in with the folders of the tree.
import ./choices { Choices }
import ./short_names
import ./tree { EntryId, LabelId, Tree, top }

// One folder on a path: the labels that it could have in the tree, and its key if it's a long name.
data Step { labels: List<LabelId>, long_key: Text? }

pub type Place {
  start: EntryId,   // the folder that the path starts from
  is_rooted: Bool,  // The disk's top could be `start`, or any folder above it.
  steps: List<Step>,
}

// The place that `folders` lead to, in a text that's kept in `text_folder`.
pub fn Place.new(tree: Tree, text_folder: EntryId, is_rooted: Bool, folders: [Text]) -> Place {
  var place = Place { start: text_folder, is_rooted, steps: [] }
  for name in folders {
    if name == ".." {
      if place.start == top { place.is_rooted = true }
      place.start = tree.entries[place.start].parent
    } else {
      long_key: Text? = if short_names.is_long_name(name) { short_names.key(name) } else { none }
      place.steps.push(Step { labels: tree.labels_for(name), long_key })
    }
  }

  place
}

// The keys of the long names that folders have, or seem to have had. They tell MYDOCU~1 from
// MYDOCU~2, which the digit may not.
pub type FolderNames {
  by_folder: Map<EntryId, Text> = Map(),
  by_parent: Map<EntryId, Set<Text>> = Map(),
  choices: Choices,
}

// `given` has the names that clipped folders have been given. A chosen name is known without it.
pub fn FolderNames.new(tree: Tree, given: Map<EntryId, Text>, choices: Choices) -> FolderNames {
  var names = FolderNames { choices }
  for id, entry in tree.entries {
    name = choices.named.get(id)?.name else given.get(id) else entry.name
    if entry.kind != :folder or not short_names.is_long_name(name) { continue }
    key = short_names.key(name)
    names.by_folder[id] = key
    names.by_parent.get_or_insert(entry.parent, Set()).add(key)
  }

  names
}

// A folder whose name isn't known could have had any that fits, unless a neighbor has it or the
// user has refused it.
fn Step.fits(self, tree: Tree, folder: EntryId, known: FolderNames) -> Bool {
  entry = tree.entries[folder]
  if not @labels.has(entry.label) { return false }
  key = @long_key else return true
  if known.by_folder.get(folder) is some(own) { return key == own }
  if known.choices.refusal(folder, key) is not none { return false }
  not (known.by_parent.get(entry.parent) is some(taken) and taken.has(key))
}

pub type Nearness =
  | exact  // The path leads to this very folder.
  // How many of the path's last names agree, and how deep the folder that holds both it and the
  // text is.
  | inexact(agreeing: Size, shared_depth: Size)

pub fn Place.nearness(self, tree: Tree, folder: EntryId, known: FolderNames) -> Nearness {
  var above = folder, agreeing = 0
  for step in reverse @steps {
    if above == top or not step.fits(tree, above, known) { break }
    above = tree.entries[above].parent
    agreeing += 1
  }

  if agreeing == @steps.size {
    if above == @start or (@is_rooted and tree.common_folder(above, @start) == above) {
      return :exact
    }
  }

  :inexact(agreeing, tree.entries[tree.common_folder(folder, @start)].depth)
}
