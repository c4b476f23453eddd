// What a strategy has gathered so far. The scheduler steers by it, and the report sums it up.
import ./pairs { Pair, PairBook, PairWindow }
import ./sky { Second }

pub data Exposure {
  field: Size,
  filter: Size,
  picked_at: Second,
  start: Second,  // The move and any filter change come between the pick and the start.
  end: Second,
  effective_seconds: F64,
}

pub type FieldRecord {
  pub readonly effective_seconds: List<F64>,  // For each filter.
  pub readonly tonight: PairBook,
  pub readonly nights: List<Int> = [],  // Those with an exposure, in order.
  pub readonly exposures: Int = 0,
  pub readonly pairs: Int = 0,
  pub readonly paired_nights: Int = 0,
}

// Returns the nights from each night with an exposure to the next.
pub fn FieldRecord.gaps(self) -> List<Int> {
  List.filled_by(max(@nights.size - 1, 0), at => @nights[at + 1] - @nights[at])
}

fn FieldRecord.record(edit self, exposure: Exposure, night: Int) -> Second? {
  claim @exposures == old @exposures + 1
  claim @pairs == old @pairs + if result is none { 0 } else { 1 }
  claim @tonight.window == old @tonight.window
  claim if result is some(first) {
    (old @tonight).unpaired.has(first)
      and pairs.is_proper_gap(@tonight.window, first, exposure.start)
  }

  claim every start in @tonight.unpaired {
    if start == exposure.start {
      result is none
    } else {
      result != start and (old @tonight).unpaired.has(start)
    }
  }

  @exposures += 1
  @effective_seconds[exposure.filter] += exposure.effective_seconds
  if @nights.last() != night { @nights.push(night) }

  partner = try @tonight.record(exposure.start)
  @pairs += 1
  if @tonight.pairs.size == 1 { @paired_nights += 1 }
  partner
}

// These are totals over all fields.
pub data FilterRecord { exposing_seconds: Int = 0 }

// These are totals over one group's fields.
pub data GroupRecord {
  charged_seconds: Int = 0,      // From each exposure's pick to its end.
  effective_seconds: List<F64>,  // For each filter.
}

// What proofs remember of an exposure. If it completed a pair, `partner` is when the pair's first
// exposure started.
pub data Visit {
  night: Int,
  field: Size,
  picked_at: Second,
  start: Second,
  end: Second,
  partner: Second?,
}

pub spec fn Exposure.visit(self, night: Int, partner: Second?) -> Visit {
  Visit { night, field: @field, picked_at: @picked_at, start: @start, end: @end, partner }
}

spec fn has_first_visit(history: [Visit], night: Int, field: Int, start: Second) -> Bool {
  any visit in history {
    visit.night == night and visit.field == field and visit.start == start and visit.partner is none
  }
}

pub spec fn share_no_exposure(a: Visit, b: Visit) -> Bool {
  a_first = a.partner else return true
  b_first = b.partner else return true
  pairs.are_apart(
    Pair { first: a_first, second: a.start },
    Pair { first: b_first, second: b.start },
  )
}

// `history` has every exposure of the season. It exists only for proofs, and takes no memory.
pub type Coverage {
  pub readonly fields: List<FieldRecord>,
  pub readonly filters: List<FilterRecord>,
  pub readonly groups: List<GroupRecord>,
  pub readonly group_of: List<Size>,  // For each field.
  pub readonly window: PairWindow,
  pub readonly night: Int = 0,
  latest: Second = Int.min_value(),
  pub readonly history: ProofOnly<List<Visit>> = proof_only([]),
}
  // No exposure belongs to two pairs. No two start in the same second, so a start names just one.
  claim every j in 0..@history.size {
    every i in 0..j { share_no_exposure(@history[i], @history[j]) }
  }
  claim every j in 0..@history.size {
    every i in 0..j { @history[i].start < @history[j].start }
  }
  // A pair is one field, twice in one night, a proper gap apart.
  claim every visit in @history {
    if visit.partner is some(first) {
      has_first_visit(@history, visit.night, visit.field, first)
        and pairs.is_proper_gap(@window, first, visit.start)
    }
  }
  // The totals are those of the history.
  claim every at, field in @fields {
    field.exposures == @history.count(visit => visit.field == at)
      and field.pairs == @history.count(visit => visit.field == at and visit.partner is not none)
  }
  claim @fields.sum(field => field.exposures) == @history.size
  claim @fields.sum(field => field.pairs) == @history.count(visit => visit.partner is not none)
  claim @filters.sum(filter => filter.exposing_seconds)
    == @history.sum(visit => visit.end - visit.start)
  claim @groups.sum(group => group.charged_seconds)
    == @history.sum(visit => visit.end - visit.picked_at)
  claim every at, group in @groups {
    group.charged_seconds == @history.sum(visit => if @group_of.get(visit.field) == at {
      visit.end - visit.picked_at
    } else {
      0
    })
  }
  // What waits in a field's book is an exposure of that field tonight, and is in no pair yet.
  claim every at, field in @fields {
    every start in field.tonight.unpaired {
      has_first_visit(@history, @night, at, start)
        and every visit in @history { visit.partner != start }
    }
  }
  claim every field in @fields { field.tonight.window == @window }
  claim every visit in @history { visit.start <= @latest }

pub fn Coverage.new(
  group_of: [Size],
  group_count: Size,
  filter_count: Size,
  window: PairWindow,
) -> Coverage {
  claim result.history.is_empty() and result.window == window
  claim result.group_of == group_of and result.groups.size == group_count
  claim every group in result.groups { group.charged_seconds == 0 }

  untouched = FieldRecord {
    effective_seconds: List.filled(filter_count, 0.0),
    tonight: PairBook(window),
  }

  Coverage {
    fields: List.filled(group_of.size, untouched),
    filters: List.filled(filter_count, FilterRecord {}),
    groups: List.filled(group_count, GroupRecord {
      effective_seconds: List.filled(filter_count, 0.0),
    }),
    group_of,
    window,
  }
}

pub fn Coverage.charged_seconds(self) -> Int { @groups.sum(group => group.charged_seconds) }

pub fn Coverage.begin_night(edit self, night: Int) {
  // No pair can reach back to an earlier night.
  claim every field in @fields { field.tonight.unpaired.is_empty() }
  claim @night == night and @history == old @history and @window == old @window
  claim @group_of == old @group_of and identical(@groups, old @groups)

  @night = night
  for edit field in @fields { field.tonight = PairBook(@window) }
}

// If the exposure completes a pair, this returns when the pair's first exposure started.
pub fn Coverage.record(edit self, exposure: Exposure) -> Second? {
  require exposure.start > @latest

  claim @history == old @history + [exposure.visit(@night, result)]
  claim @night == old @night and @window == old @window
  claim @group_of == old @group_of and @groups.size == old @groups.size
  claim every at, group in @groups {
    group.charged_seconds
      == (old @groups)[at].charged_seconds
        + if @group_of.get(exposure.field) == at { exposure.end - exposure.picked_at } else { 0 }
  }

  @latest = exposure.start
  @filters[exposure.filter].exposing_seconds += exposure.end - exposure.start
  edit group = @groups[@group_of[exposure.field]]
  group.charged_seconds += exposure.end - exposure.picked_at
  group.effective_seconds[exposure.filter] += exposure.effective_seconds

  partner = @fields[exposure.field].record(exposure, @night)
  @history = proof_only(@history + [exposure.visit(@night, partner)])
  partner
}
