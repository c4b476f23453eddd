// How far each group and each filter is behind on its share: the hours that it's due, less those
// that it's had. That's negative for one that's ahead.
//
// `is_takeable` says, for each group, whether the telescope may now take one of its fields. Only
// those groups, and the filters that they use, count toward the shares. The others are left out,
// with their shares and their seconds, and their own results mean nothing.
//
// The two functions work out one formula, but in a different order, so they round differently.
// Rounding settles ties between picks, so giving either the other's arithmetic would change
// seasons.
import ./coverage { Coverage, FilterRecord }
import ./depth { Filter }
import ./group { Group }
import ./survey { Survey }

pub data HoursBehind { groups: List<F64>, filters: List<F64> }

pub fn hours_behind(survey: Survey, coverage: Coverage, is_takeable: [Bool]) -> HoursBehind {
  groups = survey.played_groups()
  charged = coverage.groups.map(record => record.charged_seconds)
  HoursBehind {
    groups: groups_behind(groups, charged, is_takeable),
    filters: filters_behind(survey.filters, coverage.filters, groups, is_takeable),
  }
}

// A group's share is of the charged time.
fn groups_behind(groups: [Group], charged_seconds: [Int], is_takeable: [Bool]) -> List<F64> {
  shares =
    List.filled_by(groups.size, at => if is_takeable[at] { F64(groups[at].share) } else { 0.0 })
  charges = List.filled_by(groups.size, at => if is_takeable[at] { charged_seconds[at] } else { 0 })

  // A group's share has no upper limit, unlike a filter's. Huge ones would overflow, and a power of
  // two scales them without rounding.
  scale = if shares.any(share => share > 1e150) { F64(2).powi(-512) } else { 1.0 }
  all_shares = shares.sum(share => share * scale)
  all_seconds = F64(charges.sum())

  // This divides last. With whole shares nothing else rounds, so groups that are equally behind are
  // tied.
  List.filled_by(groups.size, at => {
    behind = shares[at] * scale * all_seconds - all_shares * F64(charges[at])
    behind / (all_shares * 3600.0)
  })
}

// What's due doesn't depend on anything about a group that doesn't count.
pub proof fn uncounted_is_ignored(a: [Group], b: [Group], charged: [Int], is_takeable: [Bool]) {
  require a.size == b.size == charged.size == is_takeable.size
  require every at in 0..is_takeable.size {
    if is_takeable[at] { identical(a[at].share, b[at].share) }
  }

  claim if groups_behind(a, charged, is_takeable) returns first
      and groups_behind(b, charged, is_takeable) returns second {
    identical(first, second)
  }
}

// A filter's share is of the exposing time. It counts if a takeable group uses it, even if that
// group can't be taken in it now.
fn filters_behind(
  filters: [Filter],
  records: [FilterRecord],
  groups: [Group],
  is_takeable: [Bool],
) -> List<F64> {
  var all_shares = 0.0, all_seconds = 0
  for at, filter in filters {
    for number, group in groups {
      if is_takeable[number] and group.uses_filter(filter.name) {
        all_shares += filter.share
        all_seconds += records[at].exposing_seconds
        break
      }
    }
  }

  // This divides first, so rounding can part two filters that are equally behind.
  List.filled_by(filters.size, at => {
    due = filters[at].share / all_shares * F64(all_seconds)
    (due - F64(records[at].exposing_seconds)) / 3600.0
  })
}
