// A slow, plain version of a season, written from README.md and NOTES.md. It must stay apart from
// night.stet and season.stet, which it checks. It shares the parts that they put together, such as
// the sky, the weather and the scheduler's choice, and each of those has tests of its own.
import time
import ./catalog { Field }
import ./coverage { Coverage, Exposure }
import ./darkness
import ./direction { Direction }
import ./night { Entry }
import ./scheduler { Pick, Scheduler, Situation }
import ./season { Outcome }
import ./sky
import ./survey { Survey, Weights }
import ./timesheet { Tally }
import ./weather { Weather }

pub data Played { outcome: Outcome, entries: List<(time.Date, Entry)> }

// A field is highest when it crosses the meridian, as far from the zenith as its declination is
// from the latitude.
fn ever_rises(survey: Survey, field: Field) -> Bool {
  for number in 0..survey.nights {
    noon = darkness.noon_of(survey.site, survey.date_of(number))
    dec = sky.precessed([Direction.of_degrees(field.ra, field.dec)], noon)[0].z.asin().to_degrees()
    if 90.0 - (dec - survey.site.latitude).abs() >= survey.telescope.min_altitude { return true }
  }

  false
}

// Lists the fields and filters that are to follow a pick by the weights.
fn rest_of_sequence(survey: Survey, fields: [Field], pick: Pick) -> List<(Size, Size)> {
  group = survey.played_groups()[fields[pick.field].group]
  times = group.exposures_per_filter else return []
  var rest = List.filled(times - 1, (pick.field, pick.filter))
  for at, filter in survey.filters {
    if group.filters is some(names) and not names.has(filter.name) { continue }
    if at != pick.filter { rest.grow_by(times, (pick.field, at)) }
  }

  rest
}

// Takes the next exposure from the rest of a sequence, or else drops all that's left.
fn take_from(
  edit rest: List<(Size, Size)>,
  scheduler: Scheduler,
  now: Situation,
  coverage: Coverage,
) -> Pick? {
  survey = scheduler.survey
  while not rest.is_empty() {
    (field, filter) = rest.remove(0)
    number = coverage.group_of[field]
    group = survey.played_groups()[number]
    band = survey.filters[filter]
    stacked = band.stacked_depth(coverage.fields[field].effective_seconds[filter])
    if stacked is some(depth) and group.depth_goals.get(band.name) is some(goal) and depth >= goal {
      continue
    }

    move_seconds = survey.telescope.settle_seconds
    change_seconds = if filter == now.filter { 0 } else { survey.telescope.filter_change_seconds }
    seconds = move_seconds + change_seconds + band.exposure_seconds
    charged = coverage.groups[number].charged_seconds
    if now.sky.time + seconds > now.deadline { break }
    if not survey.telescope.may_follow(scheduler.targets[field], now.sky, seconds) { break }
    if group.max_hours is some(hours) and charged + seconds > 3600 * hours { break }
    exposure_seconds = band.exposure_seconds
    return Pick { field, filter, move_seconds, change_seconds, exposure_seconds }
  }

  rest.clear()
  none
}

pub fn play(survey: Survey, fields: [Field], weights: Weights) -> Played {
  site = survey.site
  rising_counts: List<Size> = List.filled_by(
    survey.played_groups().size,
    group => fields.count(field => field.group == group and ever_rises(survey, field)),
  )
  var weather = Weather(survey.weather, survey.seed), tally = Tally {}
  var coverage = Coverage(
    fields.map(field => field.group),
    survey.played_groups().size,
    survey.filters.size,
    survey.pair_window,
  )
  var entries = List<(time.Date, Entry)>()
  var stopped_at = darkness.noon_of(site, survey.first_night)
  var pointing = site.zenith_at(stopped_at), filter = 0

  for number in 0..survey.nights {
    date = survey.date_of(number)
    noon = darkness.noon_of(site, date)
    day = weather.next_day(noon, date.month)
    targets = sky.precessed(fields.map(field => Direction.of_degrees(field.ra, field.dec)), noon)
    scheduler = Scheduler { survey, weights, targets, rising_counts }
    coverage.begin_night(number)

    for span in darkness.dark_spans(site, noon, survey.night_sun_altitude) {
      var now = span.start, deadline = span.start, rest = List<(Size, Size)>()
      while now < span.end {
        if day.at(now).is_closed {
          rest.clear()
          tally.closed += 1
          now += 1
          continue
        }

        deadline = max(deadline, now)
        while deadline < span.end and not day.at(deadline).is_closed { deadline += 1 }
        situation = Situation {
          sky: site.sky_at(now),
          conditions: day.at(now),
          pointing: sky.after_turning(pointing, now - stopped_at),
          filter,
          deadline,
        }

        planned = take_from(edit rest, scheduler, situation, coverage)
        pick = planned else scheduler.choose(situation, coverage) else {
          tally.idle += min(60, deadline - now)
          now += min(60, deadline - now)
          continue
        }

        if planned is none { rest = rest_of_sequence(survey, fields, pick) }
        target = targets[pick.field]
        chosen = survey.filters[pick.filter]
        move = survey.telescope.move_seconds(situation.pointing, target)
        change = if pick.filter == filter { 0 } else { survey.telescope.filter_change_seconds }
        start = now + move + change
        middle = start + chosen.exposure_seconds / 2
        exposure = Exposure {
          field: pick.field,
          filter: pick.filter,
          picked_at: now,
          start,
          end: start + chosen.exposure_seconds,
          effective_seconds: F64(chosen.exposure_seconds)
            * chosen.efficiency(target, site.sky_at(middle), day.at(middle)),
        }

        entries.push(
          (
            date,
            Entry {
              exposure,
              altitude: sky.altitude(target, site.zenith_at(middle)),
              moon_distance: target.degrees_from(site.sky_at(middle).moon),
              conditions: day.at(middle),
              partner: coverage.record(exposure),
            },
          )
        )

        tally.moving += move
        tally.changing_filters += change
        tally.exposing += chosen.exposure_seconds
        (now, stopped_at, pointing, filter) = (exposure.end, exposure.end, target, pick.filter)
      }
    }
  }

  Played { outcome: Outcome { strategy: "plain", tally, coverage }, entries }
}
