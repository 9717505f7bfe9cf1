// Says what became of each clipped entry, and where each name was found.
import printf
import ./candidates { Candidates, Citation }
import ./choices { Choices }
import ./choices_file
import ./picking { Contender }
import ./plan { Plan, spelling_of }
import ./tree { EntryId, Tree }

fn cite(citation: Citation) -> Text {
  match citation.position {
    :line(number) => "{citation.file}, line {number}"
    :byte(offset) => "{citation.file}, byte {offset}"
  }
}

// A line for each place that supports the name, with what it agrees on.
fn source_lines(contender: Contender, candidates: Candidates) -> List<Text> {
  mentions = candidates.all[contender.candidate].mentions
  var by_place = Map<Text, List<Text>>()
  by_place[cite(mentions[contender.verdict.mention].citation)] = ["name"]
  for found in [contender.verdict.identity, contender.verdict.location] {
    finding = found else continue
    mention = mentions[finding.mention]
    var citation = copy mention.citation
    if finding.agreement == :contents { citation.position = mention.contents_at }
    by_place.get_or_insert(cite(citation), []).push(finding.agreement.text)
  }

  if contender.verdict.has_right_type { by_place["its own first bytes"] = ["type"] }
  by_place.map((place, agreements) => "    {place}: {agreements.join(", ")}")
}

fn unused_line(
  id: EntryId,
  contender: Contender,
  candidates: Candidates,
  choices: Choices,
) -> Text {
  candidate = candidates.all[contender.candidate]
  mention = candidate.mentions[contender.verdict.mention]
  var objection: Text = if contender.verdict.objection is some(why) { ": {why.text}" } else { "" }
  if choices.refusal(id, candidate.key) is some(line) {
    objection.add(" in {choices_file.cite(choices.file, line)}")
  }

  "    {mention.clue.spelling} ({cite(mention.citation)}){objection}"
}

pub fn write(
  tree: Tree,
  candidates: Candidates,
  plan: Plan,
  left_out: [Text],
  choices: Choices,
) -> Text {
  var lines = List<Text>()
  for id, entry in tree.entries {
    match plan.outcomes.get(id) else continue {
      :restored(name, origin) => {
        lines.push("restored {entry.path} -> {name}")
        match origin {
          :found(contender) => lines.append(source_lines(contender, candidates))
          :chosen(line) => lines.push("    {choices_file.cite(choices.file, line)}: chosen")
        }
      }
      :kept(reason, shown, not_shown) => {
        lines.push("kept {entry.path}: {reason.text}")
        for contender in shown { lines.push(unused_line(id, contender, candidates, choices)) }
        if not_shown > 0 { lines.push("    and {not_shown} more") }
      }
      :kept_by_choice(line) => {
        lines.push("kept {entry.path}: by choice")
        lines.push("    {choices_file.cite(choices.file, line)}")
      }
    }
  }

  for path in left_out { lines.push("left out {path}: not a plain file or folder") }
  restored = plan.outcomes.count((_, outcome) => outcome is :restored(_, _))
  lines.push(
    "{restored.with_commas()} of {plan.outcomes.size.with_noun("clipped name", "clipped names")} restored"
  )

  // Anyone may have named these files, and the report often goes to a terminal.
  lines.map(line => printf.replace_control_chars(line) + "\n").join("")
}

// A line to paste into the choices for each candidate that's still open. `plan` has to be made with
// the shortlist :all_open.
pub fn questions(tree: Tree, candidates: Candidates, plan: Plan) -> Text {
  paths = choices_file.Paths(tree)
  var text = ""
  for id, _ in tree.entries {
    some(:kept(_, open, _)) = plan.outcomes.get(id) else continue
    for contender in open {
      line =
        choices_file.naming_line(id, spelling_of(contender, candidates), tree, paths) else continue
      text.add("#{line}\n")
    }
  }

  text
}
