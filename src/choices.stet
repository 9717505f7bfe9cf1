// The user's choices about clipped entries. A choice that can't be obeyed never gets in.
import ./candidates
import ./short_names { UsableName }
import ./tree { EntryId, Tree, are_neighbors, may_have }

pub type LineNumber = Size

pub type Action = give(Text) | refuse(Text) | keep

pub data Choice { entry: EntryId, action: Action }

// Why a line is bad.
pub type Mistake =
  | not_utf8
  | no_form
  | no_entry
  | several_entries
  | never_a_candidate
  | other_short_name
  | name_in_use
  | name_given(LineNumber)
  | other_name(LineNumber)
  | was_given(LineNumber)
  | was_refused(LineNumber)

pub data Chosen { name: UsableName, line: LineNumber }

// A name in a folder, in any mix of capitals.
data Slot { folder: EntryId, key: Text }

pub type Choices {
  pub readonly file: Text,  // as it's cited
  pub readonly named: Map<EntryId, Chosen> = Map(),
  pub readonly kept: Map<EntryId, LineNumber> = Map(),
  refused: Map<EntryId, Map<Text, LineNumber>> = Map(),  // and then by the name's key
  given: Map<Slot, LineNumber> = Map(),
}
  // No name is both given and refused.
  claim every id, chosen in @named {
    not @kept.has(id)
      and not (@refused.get(id) is some(lines) and lines.has(short_names.key(chosen.name)))
  }

// Whether this has been chosen for the entry.
pub spec fn Choices.has(self, id: EntryId, action: Action) -> Bool {
  match action {
    :give(name) => @named.get(id) is some(chosen) and chosen.name == name
    :refuse(name) => @refused.get(id) is some(lines) and lines.has(short_names.key(name))
    :keep => @kept.has(id)
  }
}

// Whether each chosen name may be used in this tree, and is chosen just once in its folder.
pub spec fn Choices.suit(self, tree: Tree) -> Bool {
  every id, chosen in @named {
    id < tree.entries.size
      and may_have(tree, id, chosen.name)
      and @gives(tree.entries[id].parent, short_names.key(chosen.name))
      and every other, rival in @named {
        if are_neighbors(tree, id, other) {
          short_names.key(rival.name) != short_names.key(chosen.name)
        }
      }
  }
}

pub fn Choices.new(file: Str) -> Choices { Choices { file } }

// For a run with no file of choices.
pub fn Choices.empty() -> Choices { Choices("") }

// The names that a tree's folders have already.
pub type NamesInUse { slots: Set<Slot> }

pub spec fn NamesInUse.cover(self, tree: Tree) -> Bool {
  every entry in tree.entries { @slots.has(slot_of(entry.parent, entry.name)) }
}

pub fn NamesInUse.new(tree: Tree) -> NamesInUse {
  claim result.cover(tree)

  NamesInUse { slots: Set.of(tree.entries.map(entry => slot_of(entry.parent, entry.name))) }
}

fn slot_of(folder: EntryId, name: Str) -> Slot { Slot { folder, key: short_names.key(name) } }

// Whether the name with this key was chosen for an entry of `folder`.
pub fn Choices.gives(self, folder: EntryId, key: Str) -> Bool { @given.has(Slot { folder, key }) }

// Whether the entry is named or kept, so that no candidate matters to it.
pub fn Choices.settles(self, id: EntryId) -> Bool { @named.has(id) or @kept.has(id) }

// The line that refuses an entry the name with this key, or else every name.
pub fn Choices.refusal(self, id: EntryId, key: Str) -> LineNumber? {
  if @refused.get(id) is some(lines) and lines.get(key) is some(line) { return line }
  @kept.get(id)
}

// Fails with a Mistake, and changes nothing, if the choice can't be obeyed with those before it.
// One that's repeated keeps its first line.
pub fn Choices.add(edit self, choice: Choice, line: LineNumber, tree: Tree, in_use: NamesInUse) {
  proved require @suit(tree) and in_use.cover(tree)
  claim @suit(tree)
  claim if fails { identical(self, old self) } else { @has(choice.entry, choice.action) }

  // No later line undoes an earlier one.
  claim every id: EntryId {
    every action: Action {
      if (old self).has(id, action) { @has(id, action) }
    }
  }

  match choice.action {
    :give(name) => @give(choice.entry, name, line, tree, in_use)
    :refuse(name) => @refuse(choice.entry, name, line, tree)
    :keep => @keep(choice.entry, line)
  }
}

fn check_name(name: Str, id: EntryId, tree: Tree) {
  if not short_names.is_long_name(name) or candidates.is_barred(name) {
    fail Mistake.never_a_candidate
  }

  if not short_names.shortens_to(name, tree.entries[id].name) { fail Mistake.other_short_name }
}

fn Choices.give(
  edit self,
  id: EntryId,
  name: Str,
  line: LineNumber,
  tree: Tree,
  in_use: NamesInUse,
) {
  check_name(name, id, tree)
  slot = slot_of(tree.entries[id].parent, name)
  if in_use.slots.has(slot) { fail Mistake.name_in_use }
  if @refusal(id, slot.key) is some(earlier) { fail Mistake.was_refused(earlier) }
  if @named.get(id) is some(earlier) {
    if earlier.name != name { fail Mistake.other_name(earlier.line) }
    return
  }

  if @given.get(slot) is some(earlier) { fail Mistake.name_given(earlier) }
  @given[slot] = line
  @named[id] = Chosen { name, line }
}

fn Choices.refuse(edit self, id: EntryId, name: Str, line: LineNumber, tree: Tree) {
  check_name(name, id, tree)
  key = short_names.key(name)
  if @named.get(id) is some(earlier) and short_names.key(earlier.name) == key {
    fail Mistake.was_given(earlier.line)
  }

  edit lines = @refused.get_or_insert(id, Map())
  if not lines.has(key) { lines[key] = line }
}

fn Choices.keep(edit self, id: EntryId, line: LineNumber) {
  if @named.get(id) is some(earlier) { fail Mistake.was_given(earlier.line) }
  if not @kept.has(id) { @kept[id] = line }
}
