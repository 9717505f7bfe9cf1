// Picks among the weighed candidates of one folder's entries.
import ./candidates { CandidateId }
import ./evidence { Verdict }
import ./matching { Offer }

pub data Choice { candidate: CandidateId, verdict: Verdict }

fn Choice.is_open(self) -> Bool { @verdict.objection is none }

fn Choice.offer(self, entry: Size) -> Offer {
  Offer { entry, name: @candidate, score: @verdict.score() }
}

// Whether a choice's name has gone to an entry on better evidence.
spec fn went_elsewhere(choice: Choice, winners: Map<Size, Choice>) -> Bool {
  any _, better in winners {
    better.candidate == choice.candidate and better.verdict.score() > choice.verdict.score()
  }
}

// Whether an entry has been given a name on better evidence than this choice has.
spec fn did_better(entry: Size, choice: Choice, winners: Map<Size, Choice>) -> Bool {
  winners.get(entry) is some(better) and better.verdict.score() > choice.verdict.score()
}

// Whether no other name fits the entry as well, and the name fits no other entry as well, apart
// from names and entries that were matched on better evidence.
spec fn has_no_equal(
  entry: Size,
  choice: Choice,
  choices: [List<Choice>],
  winners: Map<Size, Choice>,
) -> Bool {
  every other, rivals in choices {
    every rival in rivals {
      if rival.is_open()
          and rival.offer(other) != choice.offer(entry)
          and rival.verdict.score() >= choice.verdict.score() {
        if other == entry {
          went_elsewhere(rival, winners)
        } else {
          rival.candidate != choice.candidate or did_better(other, rival, winners)
        }
      }
    }
  }
}

fn offers_of(choices: [List<Choice>]) -> List<Offer> {
  claim every offer in result {
    offer.entry < choices.size and any choice in choices[offer.entry] {
      choice.is_open() and choice.offer(offer.entry) == offer
    }
  }

  claim every entry, own in choices {
    every choice in own {
      if choice.is_open() { result.has(choice.offer(entry)) }
    }
  }

  var offers = List<Offer>()
  for entry, own in choices {
    for choice in own {
      if choice.is_open() { offers.push(choice.offer(entry)) }
    }
  }

  offers
}

fn choices_behind(taken: [Offer], choices: [List<Choice>]) -> Map<Size, Choice> {
  proved require every a in taken {
    every b in taken { a == b or a.entry != b.entry }
  }

  claim every entry, choice in result {
    entry < choices.size
      and choices[entry].has(choice)
      and choice.is_open()
      and taken.has(choice.offer(entry))
  }

  claim every offer in taken {
    result.get(offer.entry) is some(choice) and choice.offer(offer.entry) == offer
  }

  var winners = Map<Size, Choice>()
  for at, offer in taken {
    invariant every entry, choice in winners {
      entry < choices.size
        and choices[entry].has(choice)
        and choice.is_open()
        and taken.has(choice.offer(entry))
    }

    invariant every done in taken[..at] {
      winners.get(done.entry) is some(choice) and choice.offer(done.entry) == done
    }

    winners[offer.entry] = choices[offer.entry].first_where(choice => {
      choice.is_open() and choice.offer(offer.entry) == offer
    }) else panic("each offer comes from a choice")
  }

  winners
}

// Takes each entry's choices. Returns those that are made, by the entry's position in that list.
pub fn choose(choices: [List<Choice>]) -> Map<Size, Choice> {
  claim every entry, winner in result {
    entry < choices.size and choices[entry].has(winner) and winner.verdict.objection is none
  }

  claim every a, first in result {
    every b, second in result { a == b or first.candidate != second.candidate }
  }

  // An entry with equally good candidates gets none of them.
  claim every entry, winner in result { has_no_equal(entry, winner, choices, result) }

  // Without such a tie, an entry stays short only if its candidate has gone elsewhere.
  claim every entry, own in choices {
    every choice in own {
      if choice.is_open() and has_no_equal(entry, choice, choices, result) {
        result.has(entry) or went_elsewhere(choice, result)
      }
    }
  }

  offers = offers_of(choices)
  taken = matching.settle(offers)
  winners = choices_behind(taken, choices)
  prove every entry, own in choices {
    every choice in own {
      matching.has_lost(choice.offer(entry), taken)
        == (went_elsewhere(choice, winners) or did_better(entry, choice, winners))
    }
  }

  winners
}
