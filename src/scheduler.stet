// Chooses each exposure: of all the fields and filters that the telescope may take, the one that a
// strategy's weights score highest, unless a sequence is under way.
import ./coverage { Coverage, FieldRecord }
import ./depth { ExposureSeconds, QualityCeiling }
import ./direction { Direction }
import ./sequence { Step }
import ./shares { HoursBehind }
import ./sky { Second, Sky }
import ./survey { Survey, Weights }
import ./weather { Conditions }

// A field that's this many revisit times overdue is as urgent as any can be.
const max_urgency = 2.0

// A strategy on one night.
pub data Scheduler {
  survey: read Survey,
  weights: Weights,
  targets: [Direction],  // Each field's direction on that date.
  // How many of each group's get above the altitude limit during the season.
  rising_counts: [Size],
}

// `deadline` is when the dome closes or the night ends.
pub data Situation {
  sky: Sky,
  conditions: Conditions,
  pointing: Direction,
  filter: Size,
  deadline: Second,
}

pub data Pick {
  field: Size,
  filter: Size,
  move_seconds: Int,
  change_seconds: Int,
  exposure_seconds: ExposureSeconds,
}

pub fn Pick.seconds(self) -> Int { @move_seconds + @change_seconds + @exposure_seconds }

// What the weights multiply.
data Merits {
  quality: F64,
  shallowness: F64,
  urgency: F64,
  completes_pair: Bool,
  filter_hours_behind: F64,
  group_hours_behind: F64,
  move_seconds: F64,
  change_seconds: F64,
}

// Rounding settles ties, so regrouping this sum would change seasons.
fn score(weights: Weights, merits: Merits) -> F64 {
  weights.depth * merits.quality
    + weights.evenness * merits.shallowness
    + weights.revisit * merits.urgency
    + weights.pair * F64(Int(merits.completes_pair))
    + (
      weights.filter_share * merits.filter_hours_behind
        + weights.group_share * merits.group_hours_behind
    )
    - weights.move / 60.0 * merits.move_seconds
    - weights.filter_change / 60.0 * merits.change_seconds
}

// The part of a choice that depends only on the filter and the group.
data FilterOutlook {
  filter: Size,
  ceiling: QualityCeiling,
  ample_depth: F64,    // In effective seconds. A field with more is surely at its goal.
  average_depth: F64,  // In the same unit, of the group's fields that rise.
  exposure_seconds: F64,
  change_seconds: F64,
  reach_cosine: F64,  // There's no time to slew to a field whose cosine from the pointing is less.
}

// The part that a group's fields share. `filters` leaves out those that it doesn't use or surely
// has no time for, by its hours or the deadline.
data GroupOutlook { filters: List<FilterOutlook>, revisit_nights: F64 }

// The part that depends only on the field.
data FieldOutlook {
  airmass_ratio: F64,
  moon_cosine: F64,
  depths: [F64],
  urgency: F64,
  is_pair_due: Bool,
  group_hours_behind: F64,
  least_move_seconds: F64,
}

// Returns merits that are cheap to work out, and no worse than a candidate's real ones.
inline fn FieldOutlook.hoped(self, outlook: FilterOutlook, behind: HoursBehind) -> Merits {
  Merits {
    quality: outlook.ceiling.at(@airmass_ratio, @moon_cosine),
    shallowness: outlook.shallowness(@depths[outlook.filter]),
    urgency: @urgency,
    completes_pair: @is_pair_due,
    filter_hours_behind: behind.filters[outlook.filter],
    group_hours_behind: @group_hours_behind,
    move_seconds: @least_move_seconds,
    change_seconds: outlook.change_seconds,
  }
}

// The rule for an exposure that's about to be added to `coverage`, and takes `seconds` from its
// pick to its end: its group uses the filter and has the hours, and its field isn't yet at its
// goal.
pub spec fn keeps_terms(
  survey: Survey,
  coverage: Coverage,
  field: Int,
  filter: Int,
  seconds: Int,
) -> Bool {
  number = coverage.group_of.get(field) else return false
  group = survey.played_groups().get(number) else return false
  charged = coverage.groups.get(number)?.charged_seconds else return false
  band = survey.filters.get(filter) else return false
  record = coverage.fields.get(field) else return false
  stack = record.effective_seconds.get(filter) else return false
  if group.filters is some(names) and not names.has(band.name) { return false }
  if group.max_hours is some(hours) and charged + seconds > 3600 * hours { return false }
  not (group.depth_goals.get(band.name) is some(goal)
    and band.stacked_depth(stack) is some(reached)
    and reached >= goal)
}

// Returns the next exposure and its place in a sequence, or none if no field can be taken now.
// `previous` is the place of the exposure that has just ended, if one has.
pub fn Scheduler.next(self, previous: Step?, now: Situation, coverage: Coverage) -> (Pick, Step)? {
  claim if result is some((pick, step)) { pick.field == step.field and pick.filter == step.filter }

  // A sequence goes on if it can. Only otherwise do the weights pick, and that begins a new one.
  claim if previous is some(step) and @carry_on(step, now, coverage) is some(following) {
    result == following
  } else {
    result == @choose(now, coverage).map(pick => {
      (pick, Step { field: pick.field, first_filter: pick.filter, filter: pick.filter, count: 1 })
    })
  }

  if previous is some(step) and @carry_on(step, now, coverage) is some(following) {
    return following
  }

  pick = try @choose(now, coverage)
  (pick, Step.first(pick.field, pick.filter))
}

// Returns none if the sequence is complete, or ends here because its next exposure isn't allowed.
fn Scheduler.carry_on(self, previous: Step, now: Situation, coverage: Coverage) -> (Pick, Step)? {
  // It stays on the field, and takes the sequence's next step just when that's allowed.
  claim if result is some((pick, _)) { pick.field == previous.field }
  claim match previous.next(
    @survey.played_groups()[coverage.group_of[previous.field]],
    @survey.filters,
    coverage.fields[previous.field].effective_seconds,
  ) {
    none => result is none
    some(step) => {
      pick = @priced(step.field, step.filter, now)
      if @allows(pick, now) and @is_within_terms(pick, coverage) {
        result == (pick, step)
      } else {
        result is none
      }
    }
  }

  group = @survey.played_groups()[coverage.group_of[previous.field]]
  stacks = coverage.fields[previous.field].effective_seconds
  step = try previous.next(group, @survey.filters, stacks)
  (try @allowed_pick(step.field, step.filter, now, coverage), step)
}

// Returns none if no field can be taken now. A tie goes to the first field, and then the first
// filter.
//
// A season has millions of choices, so each candidate is first scored by its hoped merits, and most
// go no further.
pub fn Scheduler.choose(self, now: Situation, coverage: Coverage) -> Pick? {
  claim if result is some(pick) { @allows(pick, now) }
  claim if result is some(pick) {
    keeps_terms(
      @survey,
      coverage,
      pick.field,
      pick.filter,
      pick.move_seconds + pick.change_seconds + pick.exposure_seconds,
    )
  }

  groups = @outlooks(now, coverage)
  is_takeable = @takeable_groups(groups, now, coverage)
  if not is_takeable.has(true) { return none }

  behind = shares.hours_behind(@survey, coverage, is_takeable)
  var best: Pick? = none, best_score = -F64.infinity()
  @walk_high_fields(now, (field, target, height) => {
    number = coverage.group_of[field]
    if not is_takeable[number] { return :go_on }

    record = coverage.fields[field]
    group = groups[number]
    prospect = FieldOutlook {
      airmass_ratio: depth.least_airmass(target, now.sky.zenith) / depth.airmass(height),
      moon_cosine: target.dot(now.sky.moon),
      depths: record.effective_seconds,
      urgency: group.urgency(record, coverage.night),
      // A pair has to be due already, or a needless filter change would be a way to wait for it.
      is_pair_due: record.tonight.is_due(now.sky.time),
      group_hours_behind: behind.groups[number],
      least_move_seconds: @survey.telescope.least_move_seconds(now.pointing, target),
    }

    // Don't merge these loops. The compiler hoists the trigonometry of `allowed_pick` out of the
    // second, so it would then be done for every field.
    nearness = target.dot(now.pointing)
    var has_hope = false
    for outlook in group.filters {
      if score(@weights, prospect.hoped(outlook, behind)) > best_score
          and outlook.is_open_to(nearness, record) {
        has_hope = true
      }
    }

    if not has_hope { return :go_on }
    for outlook in group.filters {
      hoped = prospect.hoped(outlook, behind)
      if score(@weights, hoped) <= best_score { continue }

      pick = @allowed_pick(field, outlook.filter, now, coverage) else continue
      real_score = score(@weights, @real_merits(pick, hoped, now, record))
      if real_score > best_score { (best, best_score) = (pick, real_score) }
    }

    :go_on
  })

  best
}

// Returns, for each group, whether the telescope may now take one of its fields in some filter.
//
// On an empty night this is asked every minute, so a field that can't be taken has to be cheap.
fn Scheduler.takeable_groups(
  self,
  groups: [GroupOutlook],
  now: Situation,
  coverage: Coverage,
) -> List<Bool> {
  var is_takeable = List.filled(groups.size, false)
  var unsettled = groups.count(group => not group.filters.is_empty())
  if unsettled == 0 { return is_takeable }

  @walk_high_fields(now, (field, target, _) => {
    number = coverage.group_of[field]
    if is_takeable[number] { return :go_on }

    // As in `choose`, the cheap tests have a loop of their own, to keep them before the
    // trigonometry.
    filters = groups[number].filters
    nearness = target.dot(now.pointing)
    if filters.any(outlook => outlook.is_open_to(nearness, coverage.fields[field]))
        and @allows_some(field, filters, now, coverage) {
      is_takeable[number] = true
      unsettled -= 1
      if unsettled == 0 { return :stop }
    }

    :go_on
  })

  is_takeable
}

// Written out inside the walk, this made empty nights up to a third slower.
fn Scheduler.allows_some(
  self,
  field: Size,
  filters: [FilterOutlook],
  now: Situation,
  coverage: Coverage,
) -> Bool {
  filters.any(outlook => @allowed_pick(field, outlook.filter, now, coverage) is not none)
}

// Returns false if the field is surely too far away, or at its goal. `nearness` is its cosine from
// the pointing.
inline fn FilterOutlook.is_open_to(self, nearness: F64, record: FieldRecord) -> Bool {
  nearness >= @reach_cosine and record.effective_seconds[@filter] <= @ample_depth
}

type Walk = go_on | stop

// Passes `visit` each field in order, with its direction and the sine of its altitude, but leaves
// out those that are surely too low. As an iterator, this made empty nights up to 15% slower.
inline fn Scheduler.walk_high_fields(
  self,
  now: Situation,
  visit: fn(Size, Direction, F64) -> Walk,
) {
  too_low = @survey.telescope.min_altitude.to_radians().sin() - 1e-9
  for field, target in @targets {
    height = target.dot(now.sky.zenith)
    if height >= too_low and visit(field, target, height) is :stop { return }
  }
}

// Replaces the merits that were only hoped for.
fn Scheduler.real_merits(
  self,
  pick: Pick,
  hoped: Merits,
  now: Situation,
  record: FieldRecord,
) -> Merits {
  start = now.sky.time + pick.move_seconds + pick.change_seconds
  Merits {
    ..hoped,
    quality: @survey.filters[pick.filter].quality(@targets[pick.field], now.sky, now.conditions),
    completes_pair: hoped.completes_pair and record.tonight.is_due(start),
    move_seconds: F64(pick.move_seconds),
  }
}

// Returns the exposure and its price, or none if it may not be taken now. This is the whole rule,
// for the weights and for sequences alike.
inline fn Scheduler.allowed_pick(
  self,
  field: Size,
  filter: Size,
  now: Situation,
  coverage: Coverage,
) -> Pick? {
  pick = @priced(field, filter, now)
  if @allows(pick, now) and @is_within_terms(pick, coverage) { pick } else { none }
}

// This, `may_follow` and `lowest_altitude` are inline to keep them in the search's loop, which is
// otherwise 3% slower.
pub inline fn Scheduler.allows(self, pick: Pick, now: Situation) -> Bool {
  pick.seconds() <= now.deadline - now.sky.time
    and @survey.telescope.may_follow(@targets[pick.field], now.sky, pick.seconds())
}

// Returns whether the field's group may have this exposure. The outlooks only save time, by ruling
// out most of what this would refuse.
fn Scheduler.is_within_terms(self, pick: Pick, coverage: Coverage) -> Bool {
  // It refuses nothing that the rule allows, such as an exposure that reaches the limit exactly.
  claim result == keeps_terms(
    @survey,
    coverage,
    pick.field,
    pick.filter,
    pick.move_seconds + pick.change_seconds + pick.exposure_seconds,
  )

  number = coverage.group_of[pick.field]
  group = @survey.played_groups()[number]
  filter = @survey.filters[pick.filter]
  group.wants(filter, coverage.fields[pick.field].effective_seconds[pick.filter])
    and group.can_afford(coverage.groups[number].charged_seconds + pick.seconds())
}

fn Scheduler.priced(self, field: Size, filter: Size, now: Situation) -> Pick {
  Pick {
    field,
    filter,
    move_seconds: @survey.telescope.move_seconds(now.pointing, @targets[field]),
    change_seconds: @survey.telescope.change_seconds(now.filter, filter),
    exposure_seconds: @survey.filters[filter].exposure_seconds,
  }
}

fn Scheduler.outlooks(self, now: Situation, coverage: Coverage) -> List<GroupOutlook> {
  ceilings = @survey.filters.map(filter => filter.quality_ceiling(now.sky, now.conditions))
  List.filled_by(coverage.groups.size, number => {
    group = @survey.played_groups()[number]
    record = coverage.groups[number]
    seconds_left = group.affordable_seconds(record.charged_seconds, now.deadline - now.sky.time)
    var filters = List<FilterOutlook>()
    for at, filter in @survey.filters {
      if not group.uses_filter(filter.name) { continue }

      change_seconds = @survey.telescope.change_seconds(now.filter, at)
      least_seconds = @survey.telescope.settle_seconds + change_seconds + filter.exposure_seconds
      if least_seconds > seconds_left { continue }
      filters.push(FilterOutlook {
        filter: at,
        ceiling: ceilings[at],
        ample_depth: group.depth_goals.get(filter.name).map(goal => filter.ample_seconds(goal))
          else F64.infinity(),
        average_depth: record.effective_seconds[at] / F64(max(@rising_counts[number], 1)),
        exposure_seconds: F64(filter.exposure_seconds),
        change_seconds: F64(change_seconds),
        reach_cosine: @survey.telescope.reach_cosine(seconds_left - least_seconds),
      })
    }

    GroupOutlook { filters, revisit_nights: F64(@survey.revisit_nights_of(number)) }
  })
}

// Runs from -1, for a field that's far deeper in this filter than the average, to 1.
fn FilterOutlook.shallowness(self, own_depth: F64) -> F64 {
  (@average_depth - own_depth) / (@average_depth + own_depth + @exposure_seconds)
}

fn GroupOutlook.urgency(self, record: FieldRecord, night: Int) -> F64 {
  last = record.nights.last() else return max_urgency
  min(F64(night - last) / @revisit_nights, max_urgency)
}
