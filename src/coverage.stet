// What a strategy has gathered so far. The scheduler steers by it, and the report sums it up.
import ./pairs { PairBook, PairWindow }
import ./sky { Second }

pub data Exposure {
  field: Size,
  filter: Size,
  picked_at: Second,
  start: Second,  // The move and any filter change come between the pick and the start.
  end: Second,
  effective_seconds: F64,
}

pub type FieldRecord {
  pub readonly effective_seconds: List<F64>,  // For each filter.
  pub readonly tonight: PairBook,
  pub readonly nights: List<Int> = [],  // Those with an exposure, in order.
  pub readonly exposures: Int = 0,
  pub readonly pairs: Int = 0,
  pub readonly paired_nights: Int = 0,
}

// Returns the nights from each night with an exposure to the next.
pub fn FieldRecord.gaps(self) -> List<Int> {
  List.filled_by(max(@nights.size - 1, 0), at => @nights[at + 1] - @nights[at])
}

// These are totals over all fields.
pub data FilterRecord { exposing_seconds: Int = 0, effective_seconds: F64 = 0.0 }

pub type Coverage {
  pub readonly fields: List<FieldRecord>,
  pub readonly filters: List<FilterRecord>,
  pub readonly night: Int = 0,
}

pub fn Coverage.new(field_count: Size, filter_count: Size, window: PairWindow) -> Coverage {
  untouched = FieldRecord {
    effective_seconds: List.filled(filter_count, 0.0),
    tonight: PairBook(window),
  }

  Coverage {
    fields: List.filled(field_count, untouched),
    filters: List.filled(filter_count, FilterRecord {}),
  }
}

pub fn Coverage.begin_night(edit self, night: Int) {
  // No pair can reach back to an earlier night.
  claim every field in @fields { field.tonight.unpaired.is_empty() }

  @night = night
  for edit field in @fields { field.tonight = PairBook(field.tonight.window) }
}

// If the exposure completes a pair, this returns when the pair's first exposure started.
pub fn Coverage.record(edit self, exposure: Exposure) -> Second? {
  edit filter = @filters[exposure.filter]
  filter.exposing_seconds += exposure.end - exposure.start
  filter.effective_seconds += exposure.effective_seconds

  edit field = @fields[exposure.field]
  field.exposures += 1
  field.effective_seconds[exposure.filter] += exposure.effective_seconds
  if field.nights.last() != @night { field.nights.push(@night) }

  partner = try field.tonight.record(exposure.start)
  field.pairs += 1
  if field.tonight.pairs.size == 1 { field.paired_nights += 1 }
  partner
}
