// Pairs up one field's exposures during one night. The telescope takes one exposure at a time, so
// an exposure is known by the second when it starts.
import json { Json }
import ./numbers { Seconds }
import ./sky { Second }

// How far apart a pair's two exposures may start.
pub data PairWindow is Json { min_gap_seconds: Seconds, max_gap_seconds: Seconds }
  where min_gap_seconds <= max_gap_seconds, "min_gap_seconds can't be more than max_gap_seconds"

pub data Pair { first: Second, second: Second }

pub spec fn is_proper_gap(window: PairWindow, first: Second, second: Second) -> Bool {
  first < second and window.min_gap_seconds <= second - first <= window.max_gap_seconds
}

pub spec fn are_apart(a: Pair, b: Pair) -> Bool {
  a.first != b.first and a.first != b.second and a.second != b.first and a.second != b.second
}

pub type PairBook {
  pub readonly window: PairWindow,
  pub readonly pairs: List<Pair> = [],
  pub readonly unpaired: List<Second> = [],
  pub readonly latest: Second = Int.min_value(),
}
  // No exposure belongs to two pairs.
  claim every i in 0..@pairs.size {
    every j in 0..i { are_apart(@pairs[i], @pairs[j]) }
  }
  claim every pair in @pairs { is_proper_gap(@window, pair.first, pair.second) }
  claim every pair in @pairs {
    every start in @unpaired { start != pair.first and start != pair.second }
  }
  claim every i in 0..@unpaired.size {
    every j in 0..i { @unpaired[j] < @unpaired[i] }
  }
  claim every pair in @pairs { pair.second <= @latest }
  claim every start in @unpaired { start <= @latest }

pub fn PairBook.new(window: PairWindow) -> PairBook { PairBook { window } }

// Returns whether an exposure that started at `start` would complete a pair.
pub fn PairBook.is_due(self, start: Second) -> Bool { @find_partner(start) is not none }

// Records an exposure. If that completes a pair, it returns when the pair's first exposure started.
pub fn PairBook.record(edit self, start: Second) -> Second? {
  require start > @latest

  // A pair is made whenever one can be, and only from an exposure that was recorded.
  claim (result is none) == (old @unpaired).all(first => not is_proper_gap(@window, first, start))
  claim if result is some(first) {
    (old @unpaired).has(first) and @pairs == old @pairs + [Pair { first, second: start }]
  } else {
    @pairs == old @pairs and @unpaired == old @unpaired + [start]
  }

  claim every other in @unpaired { other == start or (old @unpaired).has(other) }
  claim if result is some(first) {
    is_proper_gap(@window, first, start) and not @unpaired.has(first) and not @unpaired.has(start)
  }

  claim @window == old @window

  partner = @find_partner(start)
  @latest = start
  at = partner else {
    @unpaired.push(start)
    return none
  }

  first = @unpaired.remove(at)
  @pairs.push(Pair { first, second: start })
  first
}

// The earliest exposure that fits is the partner, since it's the next to become too old.
fn PairBook.find_partner(self, start: Second) -> Size? {
  at = @unpaired.partition_point(first => first < start - @window.max_gap_seconds)
  first = try @unpaired.get(at)
  if first <= start - @window.min_gap_seconds { at } else { none }
}
