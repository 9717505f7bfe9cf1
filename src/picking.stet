// Picks among the weighed candidates of one folder's entries.
import ./candidates { CandidateId }
import ./evidence { Verdict }
import ./matching { Offer }

// A candidate, as it was weighed for one entry.
pub data Contender { candidate: CandidateId, verdict: Verdict }

fn Contender.is_open(self) -> Bool { @verdict.objection is none }

fn Contender.offer(self, entry: Size) -> Offer {
  Offer { entry, name: @candidate, score: @verdict.score() }
}

// Whether a contender's name has gone to an entry on better evidence.
spec fn went_elsewhere(contender: Contender, winners: Map<Size, Contender>) -> Bool {
  any _, better in winners {
    better.candidate == contender.candidate and better.verdict.score() > contender.verdict.score()
  }
}

// Whether an entry has been given a name on better evidence than this contender has.
spec fn did_better(entry: Size, contender: Contender, winners: Map<Size, Contender>) -> Bool {
  winners.get(entry) is some(better) and better.verdict.score() > contender.verdict.score()
}

// Whether no other name fits the entry as well, and the name fits no other entry as well, apart
// from names and entries that were matched on better evidence.
spec fn has_no_equal(
  entry: Size,
  contender: Contender,
  contenders: [List<Contender>],
  winners: Map<Size, Contender>,
) -> Bool {
  every other, rivals in contenders {
    every rival in rivals {
      if rival.is_open()
          and rival.offer(other) != contender.offer(entry)
          and rival.verdict.score() >= contender.verdict.score() {
        if other == entry {
          went_elsewhere(rival, winners)
        } else {
          rival.candidate != contender.candidate or did_better(other, rival, winners)
        }
      }
    }
  }
}

fn offers_of(contenders: [List<Contender>]) -> List<Offer> {
  claim every offer in result {
    offer.entry < contenders.size and any contender in contenders[offer.entry] {
      contender.is_open() and contender.offer(offer.entry) == offer
    }
  }

  claim every entry, own in contenders {
    every contender in own {
      if contender.is_open() { result.has(contender.offer(entry)) }
    }
  }

  var offers = List<Offer>()
  for entry, own in contenders {
    for contender in own {
      if contender.is_open() { offers.push(contender.offer(entry)) }
    }
  }

  offers
}

fn contenders_behind(taken: [Offer], contenders: [List<Contender>]) -> Map<Size, Contender> {
  proved require every a in taken {
    every b in taken { a == b or a.entry != b.entry }
  }

  claim every entry, contender in result {
    entry < contenders.size
      and contenders[entry].has(contender)
      and contender.is_open()
      and taken.has(contender.offer(entry))
  }

  claim every offer in taken {
    result.get(offer.entry) is some(contender) and contender.offer(offer.entry) == offer
  }

  var winners = Map<Size, Contender>()
  for at, offer in taken {
    invariant every entry, contender in winners {
      entry < contenders.size
        and contenders[entry].has(contender)
        and contender.is_open()
        and taken.has(contender.offer(entry))
    }

    invariant every done in taken[..at] {
      winners.get(done.entry) is some(contender) and contender.offer(done.entry) == done
    }

    winners[offer.entry] = contenders[offer.entry].first_where(contender => {
      contender.is_open() and contender.offer(offer.entry) == offer
    }) else panic("each offer comes from a contender")
  }

  winners
}

// Takes each entry's contenders. Returns those that win, by the entry's position in that list.
pub fn pick(contenders: [List<Contender>]) -> Map<Size, Contender> {
  claim every entry, winner in result {
    entry < contenders.size and contenders[entry].has(winner) and winner.verdict.objection is none
  }

  claim every a, first in result {
    every b, second in result { a == b or first.candidate != second.candidate }
  }

  // An entry with equally good candidates gets none of them.
  claim every entry, winner in result { has_no_equal(entry, winner, contenders, result) }

  // Without such a tie, an entry stays short only if its candidate has gone elsewhere.
  claim every entry, own in contenders {
    every contender in own {
      if contender.is_open() and has_no_equal(entry, contender, contenders, result) {
        result.has(entry) or went_elsewhere(contender, result)
      }
    }
  }

  offers = offers_of(contenders)
  taken = matching.settle(offers)
  winners = contenders_behind(taken, contenders)
  prove every entry, own in contenders {
    every contender in own {
      matching.has_lost(contender.offer(entry), taken)
        == (went_elsewhere(contender, winners) or did_better(entry, contender, winners))
    }
  }

  winners
}
