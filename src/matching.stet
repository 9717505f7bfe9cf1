// Decides which entry of one folder gets which name. It sees only numbers and scores, and so knows
// nothing of the digit after the tilde.

pub const max_score = 9

pub type Score = Int where 0 <= it <= max_score

// A name that an entry could have, and how good the evidence for that is.
pub data Offer { entry: Size, name: Size, score: Score }

// Whether two offers are for the same entry or of the same name, so that only one can be taken.
spec fn clash(a: Offer, b: Offer) -> Bool { a.entry == b.entry or a.name == b.name }

// Whether an offer has lost its entry or its name to better evidence.
pub spec fn has_lost(offer: Offer, taken: [Offer]) -> Bool {
  any better in taken { clash(better, offer) and better.score > offer.score }
}

// Whether every rival that's as good as `winner` has lost.
pub spec fn is_clear_winner(winner: Offer, offers: [Offer], taken: [Offer]) -> Bool {
  every rival in offers {
    if rival != winner and clash(rival, winner) and rival.score >= winner.score {
      has_lost(rival, taken)
    }
  }
}

spec fn beats_all_rivals(offer: Offer, offers: [Offer]) -> Bool {
  every rival in offers {
    rival == offer or not clash(rival, offer) or rival.score < offer.score
  }
}

// The offers that clash with no other.
fn unrivaled(offers: [Offer]) -> List<Offer> {
  claim every offer in result { offers.has(offer) }
  claim every offer in offers {
    result.has(offer) == every rival in offers { rival == offer or not clash(rival, offer) }
  }

  var by_entry = Map<Size, Offer>(), by_name = Map<Size, Offer>()
  var disputed_entries = Set<Size>(), disputed_names = Set<Size>()
  for at, offer in offers {
    invariant every entry, seen in by_entry { seen.entry == entry and offers.has(seen) }
    invariant every name, seen in by_name { seen.name == name and offers.has(seen) }
    invariant every seen in offers[..at] {
      by_entry.get(seen.entry) == seen or disputed_entries.has(seen.entry)
    }

    invariant every seen in offers[..at] {
      by_name.get(seen.name) == seen or disputed_names.has(seen.name)
    }

    invariant every one in offers {
      if disputed_entries.has(one.entry) {
        any other in offers { other != one and other.entry == one.entry }
      }
    }

    invariant every one in offers {
      if disputed_names.has(one.name) {
        any other in offers { other != one and other.name == one.name }
      }
    }

    if by_entry.get_or_insert(offer.entry, offer) != offer { disputed_entries.add(offer.entry) }
    if by_name.get_or_insert(offer.name, offer) != offer { disputed_names.add(offer.name) }
  }

  offers.filter(
    offer => not disputed_entries.has(offer.entry) and not disputed_names.has(offer.name)
  )
}

// The offers of at least this score whose entry and name are both still free.
fn still_open(offers: [Offer], taken: [Offer], score: Int) -> List<Offer> {
  claim every offer in result { offers.has(offer) }
  claim every offer in offers {
    result.has(offer) == (offer.score >= score and every one in taken { not clash(one, offer) })
  }

  entries = Set.of(taken.map(offer => offer.entry))
  names = Set.of(taken.map(offer => offer.name))
  offers.filter(offer => {
    offer.score >= score and not entries.has(offer.entry) and not names.has(offer.name)
  })
}

// Returns the offers to take. It works from the best score down. Offers that tie are never taken,
// and they stay in the way of every weaker offer that they clash with.
pub fn settle(offers: [Offer]) -> List<Offer> {
  claim every winner in result { offers.has(winner) }

  // No name is used twice, and no entry gets two names.
  claim every a in result {
    every b in result { a == b or not clash(a, b) }
  }

  // A tie is never broken, and a match without a tie is never missed.
  claim every winner in result { is_clear_winner(winner, offers, result) }
  claim every offer in offers {
    if beats_all_rivals(offer, offers) { result.has(offer) }
  }

  // Nor is a match that's left once its rivals have lost. So the claims allow just one answer.
  claim every offer in offers {
    if is_clear_winner(offer, offers, result) and not has_lost(offer, result) { result.has(offer) }
  }

  var taken = List<Offer>()
  for score in reverse 0..max_score + 1 {
    invariant every winner in taken { offers.has(winner) and winner.score >= score }

    invariant every offer in offers {
      if offer.score >= score
          and is_clear_winner(offer, offers, taken)
          and not has_lost(offer, taken) {
        taken.has(offer)
      }
    }

    winners = unrivaled(still_open(offers, taken, score)).filter(offer => offer.score == score)
    taken.append(winners)
  }

  taken
}
