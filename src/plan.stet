// Decides what becomes of each clipped entry.
import ./candidates { CandidateId, Candidates }
import ./choices { Choices, LineNumber }
import ./evidence { Judge }
import ./gather { Survey }
import ./picking { Contender }
import ./places { FolderNames }
import ./short_names { UsableName }
import ./tree { EntryId, Tree, are_neighbors, may_have, top }

// How many of an entry's candidates are kept to explain why it stays short.
const max_shown = 5

// Which of them are kept. The questions need every one that isn't ruled out, but that can take far
// more memory than the report should.
pub type Shortlist = first_few | all_open

pub table Reason | text: Str {
  no_candidate   | "no long name found"
  ruled_out      | "every candidate is ruled out"
  tied           | "equally good candidates"
  contested      | "another entry fits its candidate as well"
}

// Where a restored name comes from: a mention, or a line of the user's choices.
pub type Origin = found(Contender) | chosen(LineNumber)

pub type Outcome =
  | restored(name: UsableName, Origin)
  | kept(Reason, shown: List<Contender>, not_shown: Size)
  | kept_by_choice(LineNumber)

pub type Plan { pub readonly outcomes: Map<EntryId, Outcome> }

// Whether any name in an outcome may be used, and is spelled as in any mention that's cited for it.
spec fn is_allowed(outcome: Outcome, id: EntryId, tree: Tree, candidates: Candidates) -> Bool {
  if outcome is :restored(name, origin) {
    may_have(tree, id, name)
      and if origin is :found(contender) { name == spelling_of(contender, candidates) }
  }
}

// Whether an outcome does all that the user chose for its entry, and cites only such a choice.
spec fn obeys(outcome: Outcome, id: EntryId, choices: Choices) -> Bool {
  match outcome {
    :restored(name, :chosen(line)) => {
      choices.named.get(id) is some(chosen) and chosen.name == name and chosen.line == line
    }
    :restored(name, :found(_)) => {
      not choices.settles(id) and choices.refusal(id, short_names.key(name)) is none
    }
    :kept_by_choice(line) => choices.kept.get(id) == line and not choices.named.has(id)
    :kept(_, _, _) => not choices.settles(id)
  }
}

spec fn give_one_name(a: Outcome, b: Outcome) -> Bool {
  a is :restored(first, _)
    and b is :restored(second, _)
    and short_names.key(first) == short_names.key(second)
}

// Whether no name goes to two entries of a folder, in any mix of capitals.
spec fn repeats_no_name(outcomes: Map<EntryId, Outcome>, tree: Tree) -> Bool {
  every a, first in outcomes {
    every b, second in outcomes {
      not (are_neighbors(tree, a, b) and give_one_name(first, second))
    }
  }
}

pub fn Plan.new(
  tree: Tree,
  survey: Survey,
  choices: Choices,
  shortlist: Shortlist = :first_few,
) -> Plan {
  proved require choices.suit(tree)
  claim every id, outcome in result.outcomes { is_allowed(outcome, id, tree, survey.candidates) }
  claim repeats_no_name(result.outcomes, tree)
  claim every id, outcome in result.outcomes { obeys(outcome, id, choices) }

  // No entry ever gets a name that the user refused it, from a mention or from another line.
  claim every id, outcome in result.outcomes {
    if outcome is :restored(name, _) {
      not choices.has(id, :keep) and every refused: Text {
        if choices.has(id, :refuse(refused)) { short_names.key(refused) != short_names.key(name) }
      }
    }
  }

  // Every clipped entry is decided, and no other.
  claim every id, entry in tree.entries {
    id == top or result.outcomes.has(id) == (entry.clipped is not none)
  }

  // A first round names just the folders, so that a path can tell two clipped ones apart.
  first = decide(
    tree,
    survey,
    choices,
    :first_few,
    FolderNames(tree, Map(), choices),
    id => tree.entries[id].kind == :folder,
  )
  var given = folders_named(first, tree)
  var outcomes =
    decide(tree, survey, choices, shortlist, FolderNames(tree, given, choices), _ => true)

  // Those names can settle the folders below them, and so on down. Each round leaves one more level
  // as it is, so every entry ends up judged by the names that the folders above it really get.
  for depth in 0..(tree.entries.map(entry => entry.depth).max() else 0) {
    invariant every id, outcome in outcomes { is_allowed(outcome, id, tree, survey.candidates) }
    invariant every id, outcome in outcomes { obeys(outcome, id, choices) }

    latest = folders_named(outcomes, tree)
    if latest == given { break }
    given = latest
    var revised =
      decide(tree, survey, choices, shortlist, FolderNames(tree, given, choices), _ => true)
    revised.retain((id, _) => is_below(depth, id, tree))
    put_folders(edit outcomes, revised, tree)
  }

  Plan { outcomes }
}

// Whether an entry's folder lies deeper than `depth`.
fn is_below(depth: Size, id: EntryId, tree: Tree) -> Bool {
  tree.entries[tree.entries[id].parent].depth > depth
}

fn folders_named(outcomes: Map<EntryId, Outcome>, tree: Tree) -> Map<EntryId, Text> {
  var names = Map<EntryId, Text>()
  for id, outcome in outcomes {
    if outcome is :restored(name, _) and tree.entries[id].kind == :folder { names[id] = name }
  }

  names
}

// Whether an entry's path is its folder's, and then its long name or else the name that it had.
spec fn is_in_place(id: Int, paths: [Text], plan: Plan, tree: Tree) -> Bool {
  entry = tree.entries.get(id) else return false
  above = paths.get(entry.parent) else return false
  folder: [u8] = if entry.parent == top { [] } else { above.bytes + ['/'] }
  path = paths.get(id) else return false
  if plan.outcomes.get(id) is some(:restored(name, _)) {
    path.bytes == folder + name.bytes
  } else {
    path.bytes == folder + entry.disk_name.bytes
  }
}

// The path of each entry in the copy.
pub fn Plan.new_paths(self, tree: Tree) -> List<Text> {
  claim result.size == tree.entries.size
  claim every id in 0..result.size { is_in_place(id, result, self, tree) }

  var paths = List<Text>()
  for id, entry in tree.entries {
    name = if @outcomes.get(id) is some(:restored(long_name, _)) {
      long_name
    } else {
      entry.disk_name
    }

    paths.push(if entry.parent == top { name } else { "{paths[entry.parent]}/{name}" })
  }

  paths
}

// Returns the outcome for each clipped entry that `is_judged` accepts.
fn decide(
  tree: Tree,
  survey: Survey,
  choices: Choices,
  shortlist: Shortlist,
  known: FolderNames,
  is_judged: fn(EntryId) -> Bool,
) -> Map<EntryId, Outcome> {
  proved require choices.suit(tree)
  claim every id, outcome in result { is_allowed(outcome, id, tree, survey.candidates) }
  claim every id, outcome in result { obeys(outcome, id, choices) }
  claim repeats_no_name(result, tree)
  claim every id, entry in tree.entries {
    id == top or result.has(id) == (entry.clipped is not none and is_judged(id))
  }

  judge = Judge(tree, survey, known, is_judged)
  var outcomes = Map<EntryId, Outcome>()
  for folder_id, folder in tree.entries {
    invariant every id, outcome in outcomes { is_allowed(outcome, id, tree, survey.candidates) }
    invariant every id, outcome in outcomes { obeys(outcome, id, choices) }
    invariant repeats_no_name(outcomes, tree)
    invariant every id, _ in outcomes {
      id < tree.entries.size
        and tree.entries[id].parent < folder_id
        and tree.entries[id].clipped is not none
        and is_judged(id)
    }

    invariant every id, entry in tree.entries {
      if id != top and entry.parent < folder_id and entry.clipped is not none and is_judged(id) {
        outcomes.has(id)
      }
    }

    clipped = folder.children.filter(id => tree.entries[id].clipped is not none and is_judged(id))
    if clipped.is_empty() { continue }
    put_folders(edit outcomes, decide_folder(judge, choices, shortlist, folder_id, clipped), tree)
  }

  outcomes
}

// Puts in the outcomes of some whole folders, in place of any that their entries had.
fn put_folders(edit outcomes: Map<EntryId, Outcome>, more: Map<EntryId, Outcome>, tree: Tree) {
  proved require repeats_no_name(outcomes, tree) and repeats_no_name(more, tree)
  proved require every a, _ in outcomes {
    every b, _ in more { more.has(a) or not are_neighbors(tree, a, b) }
  }

  claim repeats_no_name(outcomes, tree)
  claim every id: EntryId {
    identical(outcomes.get(id), if more.has(id) { more.get(id) } else { (old outcomes).get(id) })
  }

  for id, outcome in more {
    invariant every other: EntryId {
      is_added = more.has(other) and not _rest.has(other)
      identical(
        outcomes.get(other),
        if is_added { more.get(other) } else { (old outcomes).get(other) },
      )
    }

    outcomes[id] = outcome
  }

  // Two neighbors both come from `more`, or neither does.
  prove every a, first in outcomes {
    every b, second in outcomes {
      if are_neighbors(tree, a, b) {
        from = if more.has(a) { more } else { old outcomes }
        identical(from.get(a), some(first)) and identical(from.get(b), some(second))
      }
    }
  }
}

// Weighs every candidate that shortens to the entry's name. An entry that the user has settled has
// none, so it's nobody's rival.
fn contenders_for(
  judge: Judge,
  choices: Choices,
  id: EntryId,
  in_use: Set<Text>,
) -> List<Contender> {
  proved require every other, entry in judge.tree.entries {
    if are_neighbors(judge.tree, id, other) { in_use.has(short_names.key(entry.name)) }
  }

  claim every contender in result {
    if contender.verdict.objection is none {
      every mention in judge.survey.candidates.all[contender.candidate].mentions {
        may_have(judge.tree, id, mention.clue.spelling)
      }
    }
  }

  claim if choices.settles(id) { result.is_empty() }
  claim every contender in result {
    if contender.verdict.objection is none {
      key = judge.survey.candidates.all[contender.candidate].key
      choices.refusal(id, key) is none and not choices.gives(judge.tree.entries[id].parent, key)
    }
  }

  if choices.settles(id) { return [] }
  entry = judge.tree.entries[id]
  form = entry.clipped else return []
  judge.survey.candidates.shortening_to(form).map(candidate => {
    var verdict = judge.weigh(id, candidate)
    key = judge.survey.candidates.all[candidate].key
    if choices.refusal(id, key) is not none {
      verdict.objection = :refused
    } else if in_use.has(key) {
      verdict.objection = :name_in_use
    } else if verdict.objection is none and choices.gives(entry.parent, key) {
      verdict.objection = :name_given
    }

    Contender { candidate, verdict }
  })
}

fn decide_folder(
  judge: Judge,
  choices: Choices,
  shortlist: Shortlist,
  folder: EntryId,
  clipped: [EntryId],
) -> Map<EntryId, Outcome> {
  proved require choices.suit(judge.tree)
  proved require folder < judge.tree.entries.size
  proved require every id in clipped { judge.tree.entries[folder].children.has(id) }
  claim every id: EntryId { result.has(id) == clipped.has(id) }
  claim every id, outcome in result { is_allowed(outcome, id, judge.tree, judge.survey.candidates) }
  claim repeats_no_name(result, judge.tree)
  claim every id, outcome in result { obeys(outcome, id, choices) }

  entries = judge.tree.entries
  in_use = Set.of(entries[folder].children.map(id => short_names.key(entries[id].name)))
  contenders = clipped.map(id => contenders_for(judge, choices, id, in_use))
  winners = picking.pick(contenders)
  given = Set.of(winners.values().map(contender => contender.candidate))
  var outcomes = Map<EntryId, Outcome>()
  for at, id in clipped {
    invariant every done: EntryId { outcomes.has(done) == clipped[..at].has(done) }
    invariant every done, outcome in outcomes { obeys(outcome, done, choices) }
    invariant every done, outcome in outcomes {
      is_allowed(outcome, done, judge.tree, judge.survey.candidates)
    }

    invariant every done, outcome in outcomes {
      if outcome is :restored(name, :found(contender)) {
        short_names.key(name) == judge.survey.candidates.all[contender.candidate].key
          and not choices.gives(folder, short_names.key(name))
          and any place, winner in winners {
            clipped[place] == done and identical(winner, contender)
          }
      }
    }

    outcomes[id] = if choices.named.get(id) is some(chosen) {
      :restored(chosen.name, :chosen(chosen.line))
    } else if choices.kept.get(id) is some(line) {
      :kept_by_choice(line)
    } else if winners.get(at) is some(contender) {
      :restored(spelling_of(contender, judge.survey.candidates), :found(contender))
    } else {
      explain(contenders[at], given, shortlist)
    }
  }

  // Two names that were found differ, as do two that were chosen, and no chosen one was found.
  prove every a, first in outcomes {
    every b, second in outcomes {
      if a != b and first is :restored(_, :found(_)) and second is :restored(_, :found(_)) {
        not give_one_name(first, second)
      }
    }
  }

  prove every a, first in outcomes {
    every b, second in outcomes {
      if are_neighbors(judge.tree, a, b)
          and first is :restored(_, :chosen(_))
          and second is :restored(_, :chosen(_)) {
        not give_one_name(first, second)
      }
    }
  }

  prove every _, outcome in outcomes {
    if outcome is :restored(name, origin) {
      choices.gives(folder, short_names.key(name)) == (origin is :chosen(_))
    }
  }

  outcomes
}

pub fn spelling_of(contender: Contender, candidates: Candidates) -> UsableName {
  candidates.all[contender.candidate].mentions[contender.verdict.mention].clue.spelling
}

// Says why an entry got none of its contenders. `given` has the names that went to its neighbors.
fn explain(
  take contenders: List<Contender>,
  given: Set<CandidateId>,
  shortlist: Shortlist,
) -> Outcome {
  claim result is :kept(_, _, _)

  for edit contender in contenders {
    if contender.verdict.objection is none and given.has(contender.candidate) {
      contender.verdict.objection = :name_given
    }
  }

  contenders.sort_by(
    contender => (contender.verdict.objection is not none, -contender.verdict.score())
  )
  best_count = contenders.count(contender => {
    contender.verdict.objection is none
      and contender.verdict.score() == contenders[0].verdict.score()
  })

  reason: Reason = match best_count {
    0 => if contenders.is_empty() { :no_candidate } else { :ruled_out }
    1 => :contested
    else => :tied
  }

  shown_count = match shortlist {
    :first_few => min(contenders.size, max_shown)
    :all_open => contenders.count(contender => contender.verdict.objection is none)
  }

  :kept(reason, copy contenders[..shown_count], contenders.size - shown_count)
}
