// Takes (entry, name, score) triples, and returns the (entry, name) pairs that were taken.
fn settled(offers: [(Size, Size, Score)]) -> List<(Size, Size)> {
  taken = settle(offers.map(((entry, name, score)) => Offer { entry, name, score }))
  taken.map(offer => (offer.entry, offer.name)).sorted()
}

test "a lone offer is taken, however weak" { expect settled([(1, 7, 0)]) == [(1, 7)] }

test "the better of two names wins" { expect settled([(1, 7, 1), (1, 8, 9)]) == [(1, 8)] }

test "two equal names for one entry tie" { expect settled([(1, 7, 4), (1, 8, 4)]).is_empty() }

test "two equal entries for one name tie" { expect settled([(1, 7, 4), (2, 7, 4)]).is_empty() }

test "a name that's gone to better evidence leaves the other name to the other entry" {
  expect settled([(1, 7, 4), (1, 8, 0), (2, 7, 0), (2, 8, 0)]) == [(1, 7), (2, 8)]
}

test "a tied entry doesn't fall back on a weaker name" {
  expect settled([(1, 7, 4), (1, 8, 4), (1, 9, 0)]).is_empty()
}

test "a tied name doesn't go to a weaker entry" {
  expect settled([(1, 7, 4), (2, 7, 4), (3, 7, 0)]).is_empty()
}

type Few = Size where it <= 3

test "the order of the offers doesn't matter" (offers: List<(Few, Few, Few)>) {
  wide = offers.map(((entry, name, score)) => (Size(entry), Size(name), Score(score)))
  expect settled(wide) == settled(wide.reversed())
}

test "each name that goes can free the next" {
  expect settled([(1, 7, 9), (2, 7, 8), (2, 8, 5), (3, 8, 4), (3, 9, 4), (4, 9, 0), (4, 6, 0)])
    == [(1, 7), (2, 8), (3, 9), (4, 6)]
}
