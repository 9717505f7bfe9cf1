// The long names that could belong to some clipped entry, and every place that mentions them.
import file_trees
import ./lines { Position }
import ./places { Place }
import ./references { Reference, SizeClue }
import ./short_names { Clipped, UsableName }
import ./tree { EntryId, Kind, LabelId, Tree }

pub data Citation { file: Text, position: Position }

// What one mention says.
pub data Clue {
  spelling: UsableName,
  place: Place,
  kind: Kind?,
  size: SizeClue = :unknown,
  labels: List<LabelId> = [],  // for a folder on a path, what it could be
  holds: List<LabelId> = [],   // and what the next name on the path could be
}

// `citation` is where the name is written. What a folder holds is written at `contents_at`, which
// is a later row if the name is in a listing's heading.
pub data Mention { clue: Clue, citation: Citation, contents_at: Position }

// One name, in however many mixes of capitals.
pub data Candidate { key: Text, mentions: List<Mention> }

pub type CandidateId = Size

pub type Candidates {
  pub readonly all: List<Candidate> = [],
  by_key: Map<Text, CandidateId> = Map(),
  by_form: Map<Clipped, List<CandidateId>> = Map(),
  seen: Set<Clue> = Set(),
}
  // No two candidates have the same key, and each holds only long names that have its own.
  claim every id, candidate in @all { @by_key.get(candidate.key) == id }
  claim every key, id in @by_key { id < @all.size and @all[id].key == key }
  claim every candidate in @all {
    every mention in candidate.mentions {
      short_names.is_long_name(mention.clue.spelling)
        and short_names.key(mention.clue.spelling) == candidate.key
    }
  }

  claim every form, ids in @by_form {
    every id in ids {
      id < @all.size and short_names.forms_of_key(@all[id].key).has(form)
    }
  }

pub fn Candidates.new() -> Candidates { Candidates {} }

// Whether a long name is never used, whatever it shortens to. A copy can't hold an unfinished one.
pub fn is_barred(name: Str) -> Bool {
  short_names.starts_with_clipped(name) or file_trees.is_unfinished(name)
}

// Takes note of the name in a reference, and of each folder on its path. `text_folder` holds the
// file that the reference is in.
pub fn Candidates.add(
  edit self,
  tree: Tree,
  reference: Reference,
  text_folder: EntryId,
  citation: Citation,
) {
  path = reference.names()
  if not path.any(name => tree.has_clipped(name)) { return }

  // "1996 Budget.xls" isn't about BUDGET~1.XLS if the tree has a 1996BU~1.XLS.
  if reference.lead is some(lead)
      and lead.longer_names().any(name => not tree.labels_for(name).is_empty()) {
    return
  }

  for at, spelling in path {
    if not tree.has_clipped(spelling) or is_barred(spelling) { continue }
    place = Place(tree, text_folder, reference.is_rooted, path[..at])
    clue = if path.get(at + 1) is some(inner) {
      (labels, holds) = (tree.labels_for(spelling), tree.labels_for(inner))
      Clue { spelling, place, kind: :folder, labels, holds }
    } else {
      Clue { spelling, place, kind: reference.kind, size: reference.size }
    }

    var mention = Mention { clue, citation, contents_at: citation.position }
    if reference.heading is some(heading) and at < heading.folder_count {
      mention.citation.position = heading.position
    }

    @add_mention(mention)
  }
}

// Saying the same thing again adds no weight, so only its first mention is kept.
fn Candidates.add_mention(edit self, take mention: Mention) {
  proved require short_names.is_long_name(mention.clue.spelling)

  if @seen.has(mention.clue) { return }
  @seen.add(mention.clue)
  key = short_names.key(mention.clue.spelling)
  id = @by_key.get_or_insert(key, @all.size)
  if id == @all.size {
    for form in short_names.forms_of_key(key) { @by_form.get_or_insert(form, []).push(id) }

    @all.push(Candidate { key, mentions: [] })
  }

  @all[id].mentions.push(mention)
}

pub fn Candidates.shortening_to(self, form: Clipped) -> [CandidateId] {
  claim every id in result {
    id < @all.size and every mention in @all[id].mentions {
      short_names.shorten(mention.clue.spelling).has(form)
    }
  }

  if @by_form.get(form) is some(ids) { ids } else { [] }
}
