// How well a strategy keeps a field under watch, on the nights when the field is up.
import ./coverage { Coverage }
import ./survey { Nights, Survey }
import ./visibility { Visibility }

pub data Upkeep { nights_up: Int = 0, nights_up_to_date: Int = 0 }

// `exposed` lists the nights with an exposure. One covers its own night and `revisit` - 1 more.
spec fn is_up_to_date(is_up: [Bool], exposed: [Int], revisit: Int, night: Int) -> Bool {
  is_up.get(night) == true and any seen in exposed { night - (revisit - 1) <= seen <= night }
}

pub fn Upkeep.of(is_up: [Bool], exposed: [Int], revisit: Nights) -> Upkeep {
  claim result.nights_up == is_up.count(up => up)
  claim result.nights_up_to_date
    == range_list(0, is_up.size).count(night => is_up_to_date(is_up, exposed, revisit, night))
  claim 0 <= result.nights_up_to_date <= result.nights_up

  var is_exposed = List.filled(is_up.size, false)
  for at, night in exposed {
    invariant every other, flag in is_exposed { flag == exposed[..at].has(other) }

    is_exposed[night] = true
  }

  var upkeep = Upkeep {}, latest: Int? = none
  for night, up in is_up {
    invariant upkeep.nights_up_to_date
      == range_list(0, night).count(done => is_up_to_date(is_up, exposed, revisit, done))
    invariant if latest is some(seen) { seen < night and exposed.has(seen) }
    invariant every seen in exposed {
      if seen < night { latest is some(last) and seen <= last }
    }

    if is_exposed[night] { latest = night }
    if not up { continue }
    upkeep.nights_up += 1
    if latest is some(seen) and night - seen < revisit { upkeep.nights_up_to_date += 1 }
  }

  upkeep
}

// Skipping exposures leaves the nights up as they were, and can't make a field look better kept.
pub proof fn skipping_never_helps(is_up: [Bool], fewer: [Int], exposed: [Int], revisit: Nights) {
  require every night in fewer { exposed.has(night) }

  claim if Upkeep.of(is_up, fewer, revisit) returns less
      and Upkeep.of(is_up, exposed, revisit) returns more {
    less.nights_up == more.nights_up and less.nights_up_to_date <= more.nights_up_to_date
  }
}

pub fn of_fields(visible: [Visibility], coverage: Coverage, survey: Survey) -> List<Upkeep> {
  List.filled_by(visible.size, at => {
    revisit = survey.revisit_nights_of(coverage.group_of[at])
    Upkeep.of(visible[at], coverage.fields[at].nights, revisit)
  })
}
