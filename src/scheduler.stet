// The rule for a pick: of all the fields and filters that the telescope may take (`allowed_pick`),
// it takes the one that a strategy's weights score highest (`score`).
//
// scheduler/search.stet finds that one quickly, and scheduler/next.stet says when a sequence goes
// on instead.
part scheduler/next, scheduler/search

import ./coverage { Coverage, FieldRecord }
import ./depth { ExposureSeconds, QualityCeiling }
import ./direction { Direction }
import ./sequence { Step }
import ./shares { HoursBehind }
import ./sky { Second, Sky }
import ./survey { Survey, Weights }
import ./weather { Conditions }

// A strategy on one night.
pub data Scheduler {
  survey: read Survey,
  weights: Weights,
  targets: [Direction],  // Each field's direction on that date.
  // How many of each group's fields rise, in the sense of visibility.stet.
  rising_counts: [Size],
}

// `deadline` is when the dome closes or the night ends.
pub data Situation {
  sky: Sky,
  conditions: Conditions,
  pointing: Direction,
  filter: Size,
  deadline: Second,
}

pub data Pick {
  field: Size,
  filter: Size,
  move_seconds: Int,
  change_seconds: Int,
  exposure_seconds: ExposureSeconds,
}

pub fn Pick.seconds(self) -> Int { @move_seconds + @change_seconds + @exposure_seconds }

// What may be taken

// Returns the exposure and its price, or none if it may not be taken now. This is the whole rule,
// for the weights and for sequences alike.
inline fn Scheduler.allowed_pick(
  self,
  field: Size,
  filter: Size,
  now: Situation,
  coverage: Coverage,
) -> Pick? {
  pick = @priced(field, filter, now)
  if @allows(pick, now) and @is_within_terms(pick, coverage) { pick } else { none }
}

fn Scheduler.priced(self, field: Size, filter: Size, now: Situation) -> Pick {
  Pick {
    field,
    filter,
    move_seconds: @survey.telescope.move_seconds(now.pointing, @targets[field]),
    change_seconds: @survey.telescope.change_seconds(now.filter, filter),
    exposure_seconds: @survey.filters[filter].exposure_seconds,
  }
}

// Returns whether the exposure ends by the deadline, and stays within the telescope's limits.
//
// This, `allowed_pick`, `may_follow` and `lowest_altitude` are inline to keep them in the search's
// loop, which is otherwise 3% slower.
pub inline fn Scheduler.allows(self, pick: Pick, now: Situation) -> Bool {
  pick.seconds() <= now.deadline - now.sky.time
    and @survey.telescope.may_follow(@targets[pick.field], now.sky, pick.seconds())
}

// Returns whether the field's group may have this exposure.
fn Scheduler.is_within_terms(self, pick: Pick, coverage: Coverage) -> Bool {
  // It refuses nothing that the rule allows, such as an exposure that reaches the limit exactly.
  claim result == keeps_terms(
    @survey,
    coverage,
    pick.field,
    pick.filter,
    pick.move_seconds + pick.change_seconds + pick.exposure_seconds,
  )

  number = coverage.group_of[pick.field]
  group = @survey.played_groups()[number]
  filter = @survey.filters[pick.filter]
  group.wants(filter, coverage.fields[pick.field].effective_seconds[pick.filter])
    and group.can_afford(coverage.groups[number].charged_seconds + pick.seconds())
}

// The rule for an exposure that's about to be added to `coverage`, and takes `seconds` from its
// pick to its end: its group uses the filter and has the hours, and its field isn't yet at its
// goal.
pub spec fn keeps_terms(
  survey: Survey,
  coverage: Coverage,
  field: Int,
  filter: Int,
  seconds: Int,
) -> Bool {
  number = coverage.group_of.get(field) else return false
  group = survey.played_groups().get(number) else return false
  charged = coverage.groups.get(number)?.charged_seconds else return false
  band = survey.filters.get(filter) else return false
  record = coverage.fields.get(field) else return false
  stack = record.effective_seconds.get(filter) else return false
  if group.filters is some(names) and not names.has(band.name) { return false }
  if group.max_hours is some(hours) and charged + seconds > 3600 * hours { return false }
  not (group.depth_goals.get(band.name) is some(goal)
    and band.stacked_depth(stack) is some(reached)
    and reached >= goal)
}

// How it scores

// What the weights multiply. README.md describes each.
data Merits {
  quality: F64,  // As `Filter.quality` gives it.
  shallowness: F64,
  urgency: F64,
  completes_pair: Bool,  // The field is due for one now, and still will be at the exposure's start.
  filter_hours_behind: F64,
  group_hours_behind: F64,
  move_seconds: F64,
  change_seconds: F64,
}

// Rounding settles ties, so regrouping this sum would change seasons.
fn score(weights: Weights, merits: Merits) -> F64 {
  weights.depth * merits.quality
    + weights.evenness * merits.shallowness
    + weights.revisit * merits.urgency
    + weights.pair * F64(Int(merits.completes_pair))
    + (
      weights.filter_share * merits.filter_hours_behind
        + weights.group_share * merits.group_hours_behind
    )
    - weights.move / 60.0 * merits.move_seconds
    - weights.filter_change / 60.0 * merits.change_seconds
}

// Runs from -1, for a field that's far deeper in a filter than the average, to 1. The depths are in
// effective seconds.
fn shallowness(own_depth: F64, average_depth: F64, exposure_seconds: F64) -> F64 {
  (average_depth - own_depth) / (average_depth + own_depth + exposure_seconds)
}

// A field that's this many revisit times overdue is as urgent as any can be.
const max_urgency = 2.0

fn urgency(record: FieldRecord, night: Int, revisit_nights: F64) -> F64 {
  last = record.nights.last() else return max_urgency
  min(F64(night - last) / revisit_nights, max_urgency)
}
