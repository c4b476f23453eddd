const window = PairWindow { min_gap_seconds: 10, max_gap_seconds: 20 }

fn pairs_of(starts: [Second]) -> List<(Second, Second)> {
  var book = PairBook(window)
  for start in starts { _ = book.record(start) }
  book.pairs.map(pair => (pair.first, pair.second))
}

test "both ends of the window count" {
  expect pairs_of([0, 9]).is_empty()
  expect pairs_of([0, 10]) == [(0, 10)]
  expect pairs_of([0, 20]) == [(0, 20)]
  expect pairs_of([0, 21]).is_empty()
}

test "three exposures make one pair, and four make two" {
  expect pairs_of([0, 10, 20]) == [(0, 10)]
  expect pairs_of([0, 10, 20, 30]) == [(0, 10), (20, 30)]
}

test "the earliest exposure that still fits is the partner" {
  expect pairs_of([0, 3, 6, 22, 25]) == [(3, 22), (6, 25)]
}

type Step = Int where 1 <= it <= 25

test "pairs match a plain search" (steps: List<Step>) {
  var book = PairBook(window), used = Set<Second>(), starts = List<Second>(), now = 0
  for step in steps {
    now += step
    partner = starts.filter(first => not used.has(first) and 10 <= now - first <= 20).min()
    expect book.is_due(now) == (partner is not none)
    expect book.record(now) == partner
    if partner is some(first) { used.extend([first, now]) }
    starts.push(now)
  }
}
