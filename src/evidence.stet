// Weighs one candidate for one entry.
import ./candidates { Candidate }
import ./tree { Entry }

pub table Objection | text: Str {
  name_in_use       | "the folder already has this name"
  other_kind        | "one is a file and the other a folder"
}

// `mention` is the position, among the candidate's mentions, of the one to cite for the name.
pub data Verdict { mention: Size, objection: Objection? = none }

// Setup programs and DOS users often wrote a name all in one case, so a mix is likelier to be real.
fn is_better_spelling(spelling: Str, than: Str) -> Bool {
  (is_one_case(spelling), spelling) < (is_one_case(than), than)
}

fn is_one_case(name: Str) -> Bool { name == name.lower_ascii() or name == name.upper_ascii() }

pub fn weigh(entry: Entry, candidate: Candidate) -> Verdict {
  var best: Size? = none
  for at, mention in candidate.mentions {
    if mention.clue.kind is some(kind) and kind != entry.kind { continue }
    if best is some(held)
        and not is_better_spelling(mention.clue.spelling, candidate.mentions[held].clue.spelling) {
      continue
    }

    best = at
  }

  Verdict { mention: best else return Verdict { mention: 0, objection: :other_kind } }
}
