// Weighs one candidate for one entry.
import ./candidates { CandidateId, Clue, Mention }
import ./file_types
import ./gather { Survey }
import ./matching { Score }
import ./places { FolderNames }
import ./tree { EntryId, Tree }

// The ways in which a mention can agree with an entry, beyond the name. The strong ones are worth
// the same, so that it's a tie when they point at different names.
pub table Agreement | points: Int | text: Str {
  size              | 4           | "size"
  contents          | 4           | "contents"
  folder            | 4           | "folder"
  folder_name       | 2           | "folder's name"
}

pub table Objection | text: Str {
  refused           | "refused"
  name_in_use       | "the folder already has this name"
  name_given        | "it went to another entry of the folder"
  other_kind        | "one is a file and the other a folder"
  other_size        | "the size differs"
  other_type        | "the file is of another type"
  other_entry       | "that mention fits another entry better"
}

// A position among a candidate's mentions.
type MentionId = Size

pub data Finding { agreement: Agreement, mention: MentionId }

// `mention` is the one to cite for the name, or for the objection.
pub data Verdict {
  mention: MentionId,
  identity: Finding? = none,  // for the size or the contents
  location: Finding? = none,
  has_right_type: Bool = false,
  objection: Objection? = none,
}

// Many files share a type, so it only settles what the mentions leave level.
pub fn Verdict.score(self) -> Score {
  claim never panics

  points(@identity?.agreement)
    + points(@location?.agreement)
    + (if @has_right_type { 1 } else { 0 })
}

// Orders the entries that one mention could be about.
data Rank {
  points: Int = 0,
  is_exact: Bool = false,
  agreeing_folders: Size = 0,
  shared_depth: Size = 0,
}

Rank is Ordered

// How one mention compares with one entry.
data Fit {
  identity: Agreement?,  // a file's size, or something that a folder holds
  location: Agreement?,
  has_other_size: Bool,
  rank: Rank,
}

fn points(agreement: Agreement?) -> Int { agreement?.points else 0 }

// Returns none if one is a file and the other a folder.
fn compare(clue: Clue, tree: Tree, id: EntryId, known: FolderNames) -> Fit? {
  entry = tree.entries[id]
  if clue.kind is some(kind) and kind != entry.kind { return none }
  is_file = entry.kind == :file
  identity: Agreement? = if is_file
      and clue.size is :stated(size) | :possible(size)
      and size == entry.size {
    :size
  } else if tree.holds_alone(id, clue.labels, clue.holds) {
    :contents
  } else {
    none
  }

  var location: Agreement? = none, rank = Rank {}
  match clue.place.nearness(tree, entry.parent, known) {
    :exact => {
      location = :folder
      rank.is_exact = true
    }
    :inexact(agreeing_folders, shared_depth) => {
      if agreeing_folders > 0 { location = :folder_name }
      rank = Rank { agreeing_folders, shared_depth }
    }
  }

  rank.points = points(identity) + points(location)
  Fit {
    identity,
    location,
    has_other_size: is_file and identity is none and clue.size is :stated(_),
    rank,
  }
}

// A mention is taken to be about the entries that it fits best, in the whole tree. Otherwise the
// catalog of one disk would name the unrelated LETTER~1.DOC of every other.
pub type Judge {
  pub readonly tree: read Tree,
  pub readonly survey: read Survey,
  known: read FolderNames,
  best_ranks: List<List<Rank>>,  // by candidate, and then by mention
}

// Makes a judge for the entries that `is_judged` accepts.
pub fn Judge.new(
  tree: Tree,
  survey: Survey,
  known: FolderNames,
  is_judged: fn(EntryId) -> Bool,
) -> Judge {
  claim identical(result.tree, tree) and identical(result.survey, survey)

  best_ranks = survey.candidates.all.map(candidate => {
    entries = tree.entries_for(candidate.mentions[0].clue.spelling).filter(is_judged)
    candidate.mentions.map(mention => {
      var best = Rank {}
      for id in entries {
        if compare(mention.clue, tree, id, known) is some(fit) and fit.rank > best {
          best = fit.rank
        }
      }

      best
    })
  })

  Judge { tree, survey, known, best_ranks }
}

// Setup programs and DOS users often wrote a name all in one case, so a mix is likelier to be real.
fn is_better_spelling(spelling: Str, mentions: [Mention], than: MentionId?) -> Bool {
  held: Str = mentions[than else return true].clue.spelling
  spelling != held and (is_one_case(spelling), spelling) < (is_one_case(held), held)
}

fn is_one_case(name: Str) -> Bool { name == name.lower_ascii() or name == name.upper_ascii() }

// Among equals it prefers the mention that's cited for the name, so that one citation covers both.
fn keep_stronger(
  edit held: Finding?,
  agreement: Agreement?,
  mention: MentionId,
  named_by: MentionId?,
) {
  found = agreement else return
  held_points = points(held?.agreement)
  if found.points > held_points or (found.points == held_points and named_by == mention) {
    held = Finding { agreement: found, mention }
  }
}

pub fn Judge.weigh(self, id: EntryId, candidate: CandidateId) -> Verdict {
  mentions = @survey.candidates.all[candidate].mentions
  var named_by: MentionId? = none, identity: Finding? = none, location: Finding? = none
  var other_size: MentionId? = none, is_contradicted = false
  var refusal = Verdict { mention: 0, objection: :other_kind }
  for at, mention in mentions {
    fit = compare(mention.clue, @tree, id, @known) else continue

    // The same size or contents in another folder is a second copy, so the mention covers it too.
    is_about_entry = fit.identity is not none or fit.rank == @best_ranks[candidate][at]
    if fit.has_other_size {
      if not is_contradicted { other_size = at }
      if is_about_entry { is_contradicted = true }
    } else if is_about_entry {
      if is_better_spelling(mention.clue.spelling, mentions, named_by) { named_by = at }
      keep_stronger(edit identity, fit.identity, at, named_by)
      keep_stronger(edit location, fit.location, at, named_by)
    } else {
      refusal = Verdict { mention: at, objection: :other_entry }
    }
  }

  // A size that's about some other file of this name is outweighed if the folder agrees.
  if other_size is some(mention) and identity is none and (is_contradicted or location is none) {
    return Verdict { mention, objection: :other_size }
  }

  var verdict = Verdict { mention: named_by else return refusal, identity, location }
  match file_types.compare(mentions[verdict.mention].clue.spelling, @survey.types.get(id)) {
    :agrees => verdict.has_right_type = true
    :differs => verdict.objection = :other_type
    :says_nothing => {}
  }

  verdict
}
