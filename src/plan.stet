// Decides what becomes of each clipped entry.
import ./candidates { CandidateId, Candidates }
import ./choosing { Choice }
import ./evidence { Judge }
import ./gather { Survey }
import ./places { FolderNames }
import ./short_names { UsableName }
import ./tree { Entry, EntryId, Tree, top }

// How many of an entry's candidates are kept to explain why it stays short.
const max_shown = 5

pub table Reason | text: Str {
  no_candidate   | "no long name found"
  ruled_out      | "every candidate is ruled out"
  tied           | "equally good candidates"
  contested      | "another entry fits its candidate as well"
}

pub type Outcome =
  | restored(name: UsableName, Choice)
  | kept(Reason, shown: List<Choice>, not_shown: Size)

pub type Plan { pub readonly outcomes: Map<EntryId, Outcome> }

pub fn Plan.new(tree: Tree, survey: Survey) -> Plan {
  // A first round names just the folders, so that a path can tell two clipped ones apart.
  var known = FolderNames()
  for id, outcome in decide(tree, survey, FolderNames(), id => tree.entries[id].kind == :folder) {
    if outcome is :restored(name, _) { known[id] = short_names.key(name) }
  }

  Plan { outcomes: decide(tree, survey, known, _ => true) }
}

// The path of each entry in the copy.
pub fn Plan.new_paths(self, tree: Tree) -> List<Text> {
  var paths = List<Text>()
  for id, entry in tree.entries {
    name = if @outcomes.get(id) is some(:restored(long_name, _)) {
      long_name
    } else {
      entry.disk_name
    }

    paths.push(if entry.parent == top { name } else { "{paths[entry.parent]}/{name}" })
  }

  paths
}

// Returns the outcome for each clipped entry that `is_judged` accepts.
fn decide(
  tree: Tree,
  survey: Survey,
  known: FolderNames,
  is_judged: fn(EntryId) -> Bool,
) -> Map<EntryId, Outcome> {
  judge = Judge(tree, survey, known, is_judged)
  var outcomes = Map<EntryId, Outcome>()
  for folder in tree.entries {
    clipped = folder.children.filter(id => tree.entries[id].clipped is not none and is_judged(id))
    if not clipped.is_empty() { decide_folder(judge, folder, clipped, edit outcomes) }
  }

  outcomes
}

// Weighs every candidate that shortens to the entry's name.
fn choices_for(judge: Judge, id: EntryId, in_use: Set<Text>) -> List<Choice> {
  form = judge.tree.entries[id].clipped else return []
  judge.survey.candidates.shortening_to(form).map(candidate => {
    var verdict = judge.weigh(id, candidate)
    if in_use.has(judge.survey.candidates.all[candidate].key) { verdict.objection = :name_in_use }
    Choice { candidate, verdict }
  })
}

fn decide_folder(
  judge: Judge,
  folder: Entry,
  clipped: [EntryId],
  edit outcomes: Map<EntryId, Outcome>,
) {
  entries = judge.tree.entries
  var in_use = Set.of(folder.children.map(id => short_names.key(entries[id].name)))
  choices = clipped.map(id => choices_for(judge, id, in_use))
  winners = choosing.choose(choices)
  given = Set.of(winners.values().map(choice => choice.candidate))
  for at, id in clipped {
    outcomes[id] = if winners.get(at) is some(choice) {
      name = spelling_of(choice, judge.survey.candidates)
      use_name(name, entries[id].name, edit in_use)
      :restored(name, choice)
    } else {
      explain(choices[at], given)
    }
  }
}

fn spelling_of(choice: Choice, candidates: Candidates) -> UsableName {
  candidates.all[choice.candidate].mentions[choice.verdict.mention].clue.spelling
}

// The last check on every name, whatever the indexes and the scores have said.
fn use_name(long_name: Str, found_name: Str, edit in_use: Set<Text>) {
  key = short_names.key(long_name)
  if not short_names.shortens_to(long_name, found_name) {
    panic("a name doesn't shorten to its entry's")
  }

  if in_use.has(key) { panic("a name is used twice in a folder") }
  in_use.add(key)
}

// Says why an entry got none of its choices. `given` has the names that went to its neighbors.
fn explain(take choices: List<Choice>, given: Set<CandidateId>) -> Outcome {
  for edit choice in choices {
    if choice.verdict.objection is none and given.has(choice.candidate) {
      choice.verdict.objection = :name_given
    }
  }

  choices.sort_by(choice => (choice.verdict.objection is not none, -choice.verdict.score()))
  best_count = choices.count(choice => {
    choice.verdict.objection is none and choice.verdict.score() == choices[0].verdict.score()
  })

  reason: Reason = match best_count {
    0 => if choices.is_empty() { :no_candidate } else { :ruled_out }
    1 => :contested
    else => :tied
  }

  :kept(reason, copy choices.first_items(max_shown), max(choices.size - max_shown, 0))
}
