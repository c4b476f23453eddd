// Finds the best pick without pricing and scoring every field in every filter, since a season has
// millions of choices. A shortcut here only skips a candidate that `allowed_pick` would refuse, or
// that can't score best, and the tests compare the result with a search that has none.
part of scheduler

// Returns none if no field can be taken now. A tie goes to the first field, and then the first
// filter.
//
// The shares depend on which groups can be taken, so one walk over the fields finds those. A second
// scores each candidate by its hoped merits, and most go no further.
pub fn Scheduler.choose(self, now: Situation, coverage: Coverage) -> Pick? {
  claim if result is some(pick) { @allows(pick, now) }
  claim if result is some(pick) {
    keeps_terms(
      @survey,
      coverage,
      pick.field,
      pick.filter,
      pick.move_seconds + pick.change_seconds + pick.exposure_seconds,
    )
  }

  groups = @outlooks(now, coverage)
  is_takeable = @takeable_groups(groups, now, coverage)
  if not is_takeable.has(true) { return none }

  behind = shares.hours_behind(@survey, coverage, is_takeable)
  var best: Pick? = none, best_score = -F64.infinity()
  @walk_high_fields(now, (field, target, height) => {
    number = coverage.group_of[field]
    if not is_takeable[number] { return :go_on }

    record = coverage.fields[field]
    group = groups[number]
    prospect = FieldOutlook {
      airmass_ratio: depth.least_airmass(target, now.sky.zenith) / depth.airmass(height),
      moon_cosine: target.dot(now.sky.moon),
      depths: record.effective_seconds,
      urgency: urgency(record, coverage.night, group.revisit_nights),
      // A pair has to be due already, or a needless filter change would be a way to wait for it.
      is_pair_due: record.tonight.is_due(now.sky.time),
      group_hours_behind: behind.groups[number],
      least_move_seconds: @survey.telescope.least_move_seconds(now.pointing, target),
    }

    // Don't merge these loops. The compiler hoists the trigonometry of `allowed_pick` out of the
    // second, so it would then be done for every field.
    nearness = target.dot(now.pointing)
    var has_hope = false
    for outlook in group.filters {
      if score(@weights, prospect.hoped(outlook, behind)) > best_score
          and outlook.is_open_to(nearness, record) {
        has_hope = true
      }
    }

    if not has_hope { return :go_on }
    for outlook in group.filters {
      hoped = prospect.hoped(outlook, behind)
      if score(@weights, hoped) <= best_score { continue }

      pick = @allowed_pick(field, outlook.filter, now, coverage) else continue
      real_score = score(@weights, @real_merits(pick, hoped, now, record))
      if real_score > best_score { (best, best_score) = (pick, real_score) }
    }

    :go_on
  })

  best
}

// Returns, for each group, whether the telescope may now take one of its fields in some filter.
//
// On an empty night this is asked every minute, so a field that can't be taken has to be cheap.
fn Scheduler.takeable_groups(
  self,
  groups: [GroupOutlook],
  now: Situation,
  coverage: Coverage,
) -> List<Bool> {
  var is_takeable = List.filled(groups.size, false)
  var unsettled = groups.count(group => not group.filters.is_empty())
  if unsettled == 0 { return is_takeable }

  @walk_high_fields(now, (field, target, _) => {
    number = coverage.group_of[field]
    if is_takeable[number] { return :go_on }

    // As in `choose`, the cheap tests have a loop of their own, to keep them before the
    // trigonometry.
    filters = groups[number].filters
    nearness = target.dot(now.pointing)
    if filters.any(outlook => outlook.is_open_to(nearness, coverage.fields[field]))
        and @allows_some(field, filters, now, coverage) {
      is_takeable[number] = true
      unsettled -= 1
      if unsettled == 0 { return :stop }
    }

    :go_on
  })

  is_takeable
}

// Written out inside the walk, this made empty nights up to a third slower.
fn Scheduler.allows_some(
  self,
  field: Size,
  filters: [FilterOutlook],
  now: Situation,
  coverage: Coverage,
) -> Bool {
  filters.any(outlook => @allowed_pick(field, outlook.filter, now, coverage) is not none)
}

type Walk = go_on | stop

// Passes `visit` each field in order, with its direction and the sine of its altitude, but leaves
// out those that are surely too low. As an iterator, this made empty nights up to 15% slower.
inline fn Scheduler.walk_high_fields(
  self,
  now: Situation,
  visit: fn(Size, Direction, F64) -> Walk,
) {
  too_low = @survey.telescope.min_altitude.to_radians().sin() - 1e-9
  for field, target in @targets {
    height = target.dot(now.sky.zenith)
    if height >= too_low and visit(field, target, height) is :stop { return }
  }
}

// The part of a choice that depends only on the filter and the group.
data FilterOutlook {
  filter: Size,
  ceiling: QualityCeiling,
  ample_depth: F64,    // In effective seconds. A field with more is surely at its goal.
  average_depth: F64,  // In the same unit, of the group's fields that rise.
  exposure_seconds: F64,
  change_seconds: F64,
  reach_cosine: F64,  // There's no time to slew to a field whose cosine from the pointing is less.
}

// Returns false if the field is surely too far away, or at its goal. `nearness` is its cosine from
// the pointing.
inline fn FilterOutlook.is_open_to(self, nearness: F64, record: FieldRecord) -> Bool {
  nearness >= @reach_cosine and record.effective_seconds[@filter] <= @ample_depth
}

// The part that a group's fields share. `filters` leaves out those that it doesn't use or surely
// has no time for, by its hours or the deadline.
data GroupOutlook { filters: List<FilterOutlook>, revisit_nights: F64 }

fn Scheduler.outlooks(self, now: Situation, coverage: Coverage) -> List<GroupOutlook> {
  ceilings = @survey.filters.map(filter => filter.quality_ceiling(now.sky, now.conditions))
  List.filled_by(coverage.groups.size, number => {
    group = @survey.played_groups()[number]
    record = coverage.groups[number]
    seconds_left = group.affordable_seconds(record.charged_seconds, now.deadline - now.sky.time)
    var filters = List<FilterOutlook>()
    for at, filter in @survey.filters {
      if not group.uses_filter(filter.name) { continue }

      change_seconds = @survey.telescope.change_seconds(now.filter, at)
      least_seconds = @survey.telescope.settle_seconds + change_seconds + filter.exposure_seconds
      if least_seconds > seconds_left { continue }
      filters.push(FilterOutlook {
        filter: at,
        ceiling: ceilings[at],
        ample_depth: group.depth_goals.get(filter.name).map(goal => filter.ample_seconds(goal))
          else F64.infinity(),
        average_depth: record.effective_seconds[at] / F64(max(@rising_counts[number], 1)),
        exposure_seconds: F64(filter.exposure_seconds),
        change_seconds: F64(change_seconds),
        reach_cosine: @survey.telescope.reach_cosine(seconds_left - least_seconds),
      })
    }

    GroupOutlook { filters, revisit_nights: F64(@survey.revisit_nights_of(number)) }
  })
}

// The part of a choice that depends only on the field.
data FieldOutlook {
  airmass_ratio: F64,
  moon_cosine: F64,
  depths: [F64],
  urgency: F64,
  is_pair_due: Bool,
  group_hours_behind: F64,
  least_move_seconds: F64,
}

// Returns merits that are cheap to work out, and no worse than a candidate's real ones.
inline fn FieldOutlook.hoped(self, outlook: FilterOutlook, behind: HoursBehind) -> Merits {
  Merits {
    quality: outlook.ceiling.at(@airmass_ratio, @moon_cosine),
    shallowness: shallowness(
      @depths[outlook.filter],
      outlook.average_depth,
      outlook.exposure_seconds,
    ),
    urgency: @urgency,
    completes_pair: @is_pair_due,
    filter_hours_behind: behind.filters[outlook.filter],
    group_hours_behind: @group_hours_behind,
    move_seconds: @least_move_seconds,
    change_seconds: outlook.change_seconds,
  }
}

// Replaces the merits that were only hoped for.
fn Scheduler.real_merits(
  self,
  pick: Pick,
  hoped: Merits,
  now: Situation,
  record: FieldRecord,
) -> Merits {
  start = now.sky.time + pick.move_seconds + pick.change_seconds
  Merits {
    ..hoped,
    quality: @survey.filters[pick.filter].quality(@targets[pick.field], now.sky, now.conditions),
    completes_pair: hoped.completes_pair and record.tonight.is_due(start),
    move_seconds: F64(pick.move_seconds),
  }
}
