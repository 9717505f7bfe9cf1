// Weighs one candidate for one entry.
import ./candidates { Candidate }
import ./matching { Score }
import ./tree { Entry }

// The ways in which a mention can agree with an entry, beyond the name.
pub table Agreement | points: Int | text: Str {
  size              | 4           | "size"
}

pub table Objection | text: Str {
  name_in_use       | "the folder already has this name"
  other_kind        | "one is a file and the other a folder"
  other_size        | "the size differs"
}

// A position among a candidate's mentions.
type MentionId = Size

pub data Finding { agreement: Agreement, mention: MentionId }

// `mention` is the one to cite for the name, or for the objection.
pub data Verdict { mention: MentionId, findings: List<Finding> = [], objection: Objection? = none }

pub fn Verdict.score(self) -> Score { @findings.sum(finding => finding.agreement.points) }

// Setup programs and DOS users often wrote a name all in one case, so a mix is likelier to be real.
fn is_better_spelling(spelling: Str, than: Str) -> Bool {
  spelling != than and (is_one_case(spelling), spelling) < (is_one_case(than), than)
}

fn is_one_case(name: Str) -> Bool { name == name.lower_ascii() or name == name.upper_ascii() }

pub fn weigh(entry: Entry, candidate: Candidate) -> Verdict {
  var named_by: MentionId? = none, right_size: MentionId? = none, wrong_size: MentionId? = none
  for at, mention in candidate.mentions {
    clue = mention.clue
    if clue.kind is some(kind) and kind != entry.kind { continue }
    if clue.size is :stated(size) {
      if size != entry.size {
        wrong_size = wrong_size else at
        continue
      }

      right_size = right_size else at
    }

    if named_by is some(held)
        and not is_better_spelling(clue.spelling, candidate.mentions[held].clue.spelling) {
      continue
    }

    named_by = at
  }

  if right_size is none and wrong_size is some(mention) {
    return Verdict { mention, objection: :other_size }
  }

  var verdict = Verdict {
    mention: named_by else return Verdict { mention: 0, objection: :other_kind },
  }

  if right_size is some(mention) { verdict.findings.push(Finding { agreement: :size, mention }) }
  verdict
}
