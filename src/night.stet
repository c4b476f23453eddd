// Plays one stretch of darkness, from its first second to its last.
import ./coverage { Coverage, Exposure, Visit }
import ./direction { Direction }
import ./scheduler { Pick, Scheduler, Situation, keeps_terms }
import ./sequence { Step }
import ./sky { Second }
import ./survey { Survey }
import ./telescope
import ./timesheet { Span, Tally, Timesheet }
import ./weather { Conditions, DayWeather }

// With nothing to take, the scheduler looks again after this long.
const idle_seconds = 60

// After an exposure the telescope stands still, and the sky turns past it.
pub data Mount { pointing: Direction, stopped_at: Second, filter: Size }

// An exposure, with the altitude, the moon's distance and the weather at its middle.
pub data Entry {
  exposure: Exposure,
  altitude: F64,
  moon_distance: F64,
  conditions: Conditions,
  partner: Second?,  // The start of the exposure whose pair this one completes.
}

pub spec fn Entry.visit(self, night: Int) -> Visit { @exposure.visit(night, @partner) }

pub data Logbook { tally: Tally = Tally {}, entries: List<Entry> = [] }

spec fn passes_limit_check(scheduler: Scheduler, exposure: Exposure) -> Bool {
  exposure.field < scheduler.targets.size
    and scheduler.survey.telescope.may_follow(
      scheduler.targets[exposure.field],
      scheduler.survey.site.sky_at(exposure.picked_at),
      exposure.end - exposure.picked_at,
    )
}

spec fn stays_within_limits(scheduler: Scheduler, exposure: Exposure) -> Bool {
  scheduler.targets.get(exposure.field) is some(target)
    and scheduler.survey.telescope.stays_within_limits(
      scheduler.survey.site,
      target,
      exposure.picked_at,
      exposure.end - exposure.picked_at,
    )
}

spec fn has_open_dome(weather: DayWeather, exposure: Exposure) -> Bool {
  every second in exposure.picked_at..exposure.end { weather.is_open(second) }
}

spec fn closed_seconds(weather: DayWeather, start: Int, end: Int) -> Int {
  range_list(start, end).count(second => not weather.is_open(second))
}

pub spec fn is_within_hours(survey: Survey, coverage: Coverage) -> Bool {
  every at, record in coverage.groups {
    if survey.played_groups().get(at) is some(group) and group.max_hours is some(hours) {
      record.charged_seconds <= 3600 * hours
    }
  }
}

pub fn play(
  scheduler: Scheduler,
  span: Span,
  weather: DayWeather,
  edit mount: Mount,
  edit coverage: Coverage,
) -> Logbook {
  // Every second is counted once, and those counted as exposing are the exposures' own.
  claim result.tally.total() == span.end - span.start
  claim result.tally.exposing
    == result.entries.sum(entry => entry.exposure.end - entry.exposure.start)

  // Every exposure is within the limits.
  claim every entry in result.entries { passes_limit_check(scheduler, entry.exposure) }
  claim every entry in result.entries { stays_within_limits(scheduler, entry.exposure) }

  // Every exposure is in the dark, and is over before the next is picked.
  claim every entry in result.entries {
    span.start <= entry.exposure.picked_at <= entry.exposure.start < entry.exposure.end <= span.end
  }

  claim every at in 1..result.entries.size {
    result.entries[at - 1].exposure.end <= result.entries[at].exposure.picked_at
  }

  // The seconds counted as closed are the weather's own, whatever the strategy, and the dome is
  // open from each pick to its exposure's end.
  claim result.tally.closed == closed_seconds(weather, span.start, span.end)
  claim every entry in result.entries { has_open_dome(weather, entry.exposure) }

  // The seconds counted as moving or changing filters are those from each pick to its start.
  claim result.tally.moving + result.tally.changing_filters
    == result.entries.sum(entry => entry.exposure.start - entry.exposure.picked_at)

  // The season's coverage gains these exposures and their pairs, and no others.
  claim coverage.history
    == old coverage.history + result.entries.map(entry => entry.visit(coverage.night))
  claim coverage.night == old coverage.night and coverage.window == old coverage.window

  // Every exposure keeps its group's terms, and no group goes past its hours.
  claim before Coverage.record(so_far, exposure) {
    keeps_terms(
      scheduler.survey,
      so_far,
      exposure.field,
      exposure.filter,
      exposure.end - exposure.picked_at,
    )
  }

  claim if is_within_hours(scheduler.survey, old coverage) {
    is_within_hours(scheduler.survey, coverage)
  }

  claim coverage.group_of == old coverage.group_of
    and coverage.groups.size == old coverage.groups.size

  // The groups are charged exactly the seconds of moving, changing filters and exposing.
  claim coverage.groups.sum(group => group.charged_seconds)
    == (old coverage).groups.sum(group => group.charged_seconds)
      + result.tally.moving
      + result.tally.changing_filters
      + result.tally.exposing

  // The telescope is idle only when the scheduler has found nothing, and for a minute at most.
  claim before Timesheet.spend(_, activity, seconds) {
    if activity == :idle { seconds <= 60 and last Scheduler.choose returned none }
  }

  // The scheduler is given the real sky and weather.
  claim before Scheduler.next(_, _, now, _) {
    identical(now.sky, scheduler.survey.site.sky_at(now.sky.time))
      and identical(now.conditions, weather.at(now.sky.time))
  }

  // Each exposure is the step that the scheduler gave, and is picked at that very second.
  claim before Coverage.record(_, exposure) {
    last Scheduler.next(_, _, now, _) returned some((_, step))
      and exposure.field == step.field
      and exposure.filter == step.filter
      and exposure.picked_at == now.sky.time
  }

  // The scheduler is told of a sequence just when its exposure has ended this very second, in this
  // darkness. So none is forgotten partway, and none goes on after a dawn or a closing.
  claim before Scheduler.next(_, previous, now, _) {
    if last Coverage.record(_, exposure) returned _ and exposure.end == now.sky.time {
      last Scheduler.next returned some((_, step)) and previous == step
    } else {
      previous is none
    }
  }

  var sheet = Timesheet(span), entries = List<Entry>()
  var just_taken: Step? = none
  while sheet.now < span.end {
    invariant every entry in entries { stays_within_limits(scheduler, entry.exposure) }
    invariant sheet.span == span
    invariant if last Coverage.record(_, exposure) returned _ { exposure.end <= sheet.now }
    invariant if last Coverage.record(_, exposure) returned _ and exposure.end == sheet.now {
      last Scheduler.next returned some((_, step)) and just_taken == step
    } else {
      just_taken is none
    }

    invariant coverage.groups.sum(group => group.charged_seconds)
      == (old coverage).groups.sum(group => group.charged_seconds)
        + sheet.tally.moving
        + sheet.tally.changing_filters
        + sheet.tally.exposing
    invariant coverage.group_of == old coverage.group_of
      and coverage.groups.size == old coverage.groups.size
    invariant if is_within_hours(scheduler.survey, old coverage) {
      is_within_hours(scheduler.survey, coverage)
    }

    invariant coverage.night == old coverage.night and coverage.window == old coverage.window
    invariant coverage.history
      == old coverage.history + entries.map(entry => entry.visit(coverage.night))
    invariant sheet.tally.exposing
      == entries.sum(entry => entry.exposure.end - entry.exposure.start)
    invariant sheet.tally.moving + sheet.tally.changing_filters
      == entries.sum(entry => entry.exposure.start - entry.exposure.picked_at)
    invariant sheet.tally.closed == closed_seconds(weather, span.start, sheet.now)
    invariant every entry in entries { has_open_dome(weather, entry.exposure) }
    invariant every entry in entries { passes_limit_check(scheduler, entry.exposure) }
    invariant every entry in entries {
      span.start
        <= entry.exposure.picked_at
        <= entry.exposure.start
        < entry.exposure.end
        <= sheet.now
    }

    invariant every at in 1..entries.size {
      entries[at - 1].exposure.end <= entries[at].exposure.picked_at
    }

    // Only an exposure puts this back, so no sequence outlasts a closing or a wait.
    previous = just_taken.take()
    deadline = min(weather.next_dome_change(sheet.now), span.end)
    conditions = weather.at(sheet.now)
    if conditions.is_closed {
      sheet.spend(:closed, deadline - sheet.now)
      continue
    }

    now = Situation {
      sky: scheduler.survey.site.sky_at(sheet.now),
      conditions,
      pointing: sky.after_turning(mount.pointing, sheet.now - mount.stopped_at),
      filter: mount.filter,
      deadline,
    }

    (pick, step) = scheduler.next(previous, now, coverage) else {
      sheet.spend(:idle, min(idle_seconds, deadline - sheet.now))
      continue
    }

    entries.push(expose(scheduler, pick, weather, edit sheet, edit coverage))
    just_taken = step
    mount = Mount {
      pointing: scheduler.targets[pick.field],
      stopped_at: sheet.now,
      filter: pick.filter,
    }

    // The dome stayed open, so no closed second was passed over.
    prove every second in now.sky.time..sheet.now { weather.is_open(second) }
    prove closed_seconds(weather, span.start, sheet.now)
      == closed_seconds(weather, span.start, now.sky.time)

    // The check that the pick passed covers each second up to the exposure's end.
    spec seconds = pick.move_seconds + pick.change_seconds + pick.exposure_seconds
    prove seconds <= Int.max_value() and now.sky.time + seconds <= Int.max_value()
    proof telescope.covers_each_second(
      scheduler.survey.telescope, scheduler.survey.site, mount.pointing, now.sky.time, seconds,
    )
  }

  Logbook { tally: sheet.tally, entries }
}

fn expose(
  scheduler: Scheduler,
  pick: Pick,
  weather: DayWeather,
  edit sheet: Timesheet,
  edit coverage: Coverage,
) -> Entry {
  claim result.exposure.field == pick.field and result.exposure.picked_at == old sheet.now
  claim result.exposure.start == old sheet.now + pick.move_seconds + pick.change_seconds
  claim result.exposure.end == result.exposure.start + pick.exposure_seconds
  claim old sheet.now <= result.exposure.start and result.exposure.end == sheet.now
  claim sheet.span == old sheet.span
  claim sheet.tally.exposing == old sheet.tally.exposing + pick.exposure_seconds
  claim sheet.tally.moving == old sheet.tally.moving + pick.move_seconds
  claim sheet.tally.changing_filters == old sheet.tally.changing_filters + pick.change_seconds
  claim sheet.tally.closed == old sheet.tally.closed
  claim coverage.history == old coverage.history + [result.visit(coverage.night)]
  claim coverage.night == old coverage.night and coverage.window == old coverage.window

  picked_at = sheet.now
  sheet.spend(:moving, pick.move_seconds)
  sheet.spend(:changing_filters, pick.change_seconds)
  start = sheet.now
  sheet.spend(:exposing, pick.exposure_seconds)

  target = scheduler.targets[pick.field]
  middle = scheduler.survey.site.sky_at(start + pick.exposure_seconds / 2)
  conditions = weather.at(middle.time)
  efficiency = scheduler.survey.filters[pick.filter].efficiency(target, middle, conditions)
  exposure = Exposure {
    field: pick.field,
    filter: pick.filter,
    picked_at,
    start,
    end: sheet.now,
    effective_seconds: efficiency * F64(pick.exposure_seconds),
  }

  Entry {
    exposure,
    altitude: sky.altitude(target, middle.zenith),
    moon_distance: target.degrees_from(middle.moon),
    conditions,
    partner: coverage.record(exposure),
  }
}
