// These tests audit whole seasons from their exposures, and compare them with a plain version.
import random
import ./coverage { Exposure }
import ./depth { Filter }
import ./direction { Direction }
import ./fixtures { balanced, draw_groups, scattered_fields, small_survey }
import ./group { Group }
import ./numbers { Fraction }
import ./pairs { PairWindow }
import ./plain_season { Played }
import ./sky { Site }
import ./survey { Weights }
import ./telescope { Telescope }
import ./weather { Climate, Monthly }

fn played(survey: Survey, fields: [Field], weights: Weights) -> Played {
  var entries = List<(time.Date, Entry)>()
  strategy = Strategy { name: "any", weights }
  outcome =
    play(survey, fields, calendar(survey), strategy, (date, entry) => entries.push((date, entry)))
  Played { outcome, entries }
}

fn expect_within_limits(survey: Survey, fields: [Field], season: Played) {
  for (_, entry) in season.entries {
    exposure = entry.exposure
    field = fields[exposure.field]
    target = sky.precessed([Direction.of_degrees(field.ra, field.dec)], exposure.start)[0]
    for second in exposure.picked_at..exposure.end {
      now = survey.site.sky_at(second)
      expect sky.altitude(target, now.zenith) >= survey.telescope.min_altitude
      expect target.degrees_from(now.moon) >= survey.telescope.min_moon_distance
      expect sky.altitude(now.sun, now.zenith) < survey.night_sun_altitude
    }
  }
}

// Marks each second with what the telescope was doing, and counts the marks.
fn expect_counted_once(survey: Survey, season: Played) {
  var expected = Tally {}, weather = Weather(survey.weather, survey.seed), filter = 0
  for tonight in calendar(survey) {
    day = weather.next_day(tonight.noon, tonight.date.month)
    var is_free = List.filled(86_400, false)
    for span in tonight.dark {
      for second in span.start..span.end {
        if day.at(second).is_closed {
          expected.closed += 1
        } else {
          is_free[second - day.noon] = true
        }
      }
    }

    for (date, entry) in season.entries {
      if date != tonight.date { continue }
      exposure = entry.exposure
      expect is_free[exposure.picked_at - day.noon..exposure.end - day.noon].all(free => free)
      is_free[exposure.picked_at - day.noon..exposure.end - day.noon].fill(false)

      change = if exposure.filter == filter { 0 } else { survey.telescope.filter_change_seconds }
      move = exposure.start - exposure.picked_at - change
      expect move >= survey.telescope.settle_seconds
      expected.moving += move
      expected.changing_filters += change
      expected.exposing += survey.filters[exposure.filter].exposure_seconds
      filter = exposure.filter
    }

    expected.idle += is_free.count(free => free)
  }

  expect season.outcome.tally == expected
}

fn expect_sound_pairs(window: PairWindow, season: Played) {
  var unpaired = Map<Second, (time.Date, Size)>(), pairs = 0
  for (date, entry) in season.entries {
    // No pair is missed, and the earliest exposure that fits is the partner.
    fitting = unpaired.filter_map((start, place) => {
      is_in_window =
        window.min_gap_seconds <= entry.exposure.start - start <= window.max_gap_seconds
      if is_in_window and place == (date, entry.exposure.field) { start } else { none }
    })

    expect entry.partner == fitting.min()

    if entry.partner is some(first) {
      expect unpaired.swap_remove(first) == (date, entry.exposure.field)
      expect window.min_gap_seconds <= entry.exposure.start - first <= window.max_gap_seconds
      pairs += 1
    } else {
      unpaired[entry.exposure.start] = (date, entry.exposure.field)
    }
  }

  expect season.outcome.coverage.fields.sum(field => field.pairs) == pairs
}

// Works out each field's, group's and filter's totals again from the exposures.
fn expect_totals(survey: Survey, fields: [Field], season: Played) {
  coverage = season.outcome.coverage
  for field, record in coverage.fields {
    own = season.entries.filter(((_, entry)) => entry.exposure.field == field)
    paired = own.filter(((_, entry)) => entry.partner is not none)
    expect (record.exposures, record.pairs) == (own.size, paired.size)
    expect record.nights.map(number => survey.date_of(number))
      == Set.of(own.map(((date, _)) => date)).keys()
    expect record.paired_nights == Set.of(paired.map(((date, _)) => date)).size
    for filter in 0..survey.filters.size {
      stack = own.map(((_, entry)) => entry.exposure).filter(exposure => exposure.filter == filter)
      expect record.effective_seconds[filter] == stack.sum(exposure => exposure.effective_seconds)
    }
  }

  exposures = season.entries.map(((_, entry)) => entry.exposure)
  for group, record in coverage.groups {
    own = exposures.filter(exposure => fields[exposure.field].group == group)
    expect record.charged_seconds == own.sum(exposure => exposure.end - exposure.picked_at)
    for filter, seconds in record.effective_seconds {
      stack = own.filter(exposure => exposure.filter == filter)
      expect seconds == stack.sum(exposure => exposure.effective_seconds)
    }
  }

  tally = season.outcome.tally
  expect coverage.charged_seconds() == tally.moving + tally.changing_filters + tally.exposing
  for filter, record in coverage.filters {
    own = exposures.filter(exposure => exposure.filter == filter)
    expect record.exposing_seconds == own.size * survey.filters[filter].exposure_seconds
  }
}

// Stacks each field's exposures again, by their magnitudes.
fn expect_within_terms(groups: [Group], filters: [Filter], fields: [Field], season: Played) {
  var signal = Map<(Size, Size), F64>()
  for (_, entry) in season.entries {
    exposure = entry.exposure
    group = groups[fields[exposure.field].group]
    filter = filters[exposure.filter]
    if group.filters is some(names) { expect names.has(filter.name) }
    edit stack = signal.get_or_insert((exposure.field, exposure.filter), 0.0)
    if group.depth_goals.get(filter.name) is some(goal) { expect 1.25 * stack.log10() < goal }
    depth = filter.stacked_depth(exposure.effective_seconds) else panic("it gathered light")
    stack += F64(10).pow(0.8 * depth)
  }

  for at, group in groups {
    hours = group.max_hours else continue
    expect season.outcome.coverage.groups[at].charged_seconds <= 3600 * hours
  }
}

fn expect_up_when_exposed(survey: Survey, fields: [Field], season: Played) {
  is_up = visibility.of_fields(survey.site, survey.telescope, fields, calendar(survey))
  for field, record in season.outcome.coverage.fields {
    for night in record.nights { expect is_up[field][night] }
  }
}

fn expect_plain(survey: Survey, fields: [Field], weights: Weights, season: Played) {
  plain = plain_season.play(survey, fields, weights)
  expect season.entries.size == plain.entries.size
  for at, entry in season.entries { expect entry == plain.entries[at] }
  expect season.outcome.tally == plain.outcome.tally
}

fn audit(survey: Survey, weights: Weights) -> Played {
  fields = scattered_fields(30, survey.played_groups().size)
  season = played(survey, fields, weights)
  expect_within_limits(survey, fields, season)
  expect_counted_once(survey, season)
  expect_sound_pairs(survey.pair_window, season)
  expect_totals(survey, fields, season)
  if survey.groups is some(groups) { expect_within_terms(groups, survey.filters, fields, season) }
  expect_up_when_exposed(survey, fields, season)
  expect_plain(survey, fields, weights, season)
  season
}

test "an ordinary month keeps the rules, and keeps the telescope busy" {
  season = audit(Survey { ..small_survey(), nights: 30 }, balanced)
  tally = season.outcome.tally
  expect tally.closed > 0 and tally.changing_filters > 0 and tally.exposing > 20 * tally.idle
  expect season.entries.count(((_, entry)) => entry.partner is not none) > 100
}

table Place  | site: Site {
  south_pole | Site { latitude: -90.0, longitude: 0.0 }
  chile      | Site { latitude: -30.24, longitude: -70.75 }
  date_line  | Site { latitude: 0.0, longitude: 180.0 }
  arctic     | Site { latitude: 74.92, longitude: 0.0 }
  ice_floe   | Site { latitude: 86.922, longitude: 0.0 }
  north_pole | Site { latitude: 90.0, longitude: -180.0 }
}

// Every month has its own fraction, and neighbors are far apart.
fn seasonal_closings() -> Monthly {
  [0.25, 0.55, 0.05, 0.35, 0.1, 0.45, 0.15, 0.5, 0.0, 0.4, 0.2, 0.6]
}

type Level = Int where 0 <= it <= 3

test "any site, date, telescope and weights keep the rules" (
  place: Place,
  day: u16,
  seed: Int,
  levels: [Level; 12],
) {
  set_time_limit(120s)
  survey = Survey {
    ..small_survey(),
    first_night: time.Date.from_day_number(Int(day) - 10_000),
    nights: 2,
    seed,
    site: place.site,
    weather: Climate { ..fixtures.climate(), closed_fraction: seasonal_closings() },
    night_sun_altitude: -12.0 - 2.0 * F64(levels[0]),
    pair_window: PairWindow { min_gap_seconds: 600 * levels[1], max_gap_seconds: 1800 },
    telescope: Telescope {
      min_altitude: 25.0 * F64(levels[2]),
      min_moon_distance: 40.0 * F64(levels[3]),
      slew_degrees_per_second: F64(10).powi(1 - levels[4]),
      settle_seconds: 5 * levels[5],
      filter_change_seconds: 400 * levels[6],
    },
  }

  _ = audit(survey, Weights {
    depth: F64(levels[7]),
    evenness: F64(levels[8]),
    revisit: F64(levels[8]),
    pair: 100.0 * F64(levels[9]),
    filter_share: F64(levels[10]),
    move: F64(levels[11]),
  })
}

test "any groups keep the rules" (seed: Int, levels: [Level; 7]) {
  set_time_limit(120s)
  var rng = random.new(seed)
  _ = audit(
    Survey { ..small_survey(), nights: 2, seed, groups: draw_groups(edit rng) },
    Weights {
      depth: F64(levels[0]),
      evenness: F64(levels[1]),
      revisit: F64(levels[2]),
      pair: 100.0 * F64(levels[3]),
      filter_share: F64(levels[4]),
      move: F64(levels[5]),
      group_share: F64(levels[6]),
    },
  )
}

test "a night in two parts keeps the rules" {
  survey = Survey {
    ..small_survey(),
    first_night: time.Date { year: 2027, month: 11, day: 1 },
    nights: 3,
    site: Place.ice_floe.site,
    night_sun_altitude: -12.0,
  }

  expect calendar(survey).any(tonight => tonight.dark.size == 2)
  _ = audit(survey, balanced)
}

test "nights follow one another without sharing a second" (place: Place, day: u16) {
  first_night = time.Date.from_day_number(day)
  nights = calendar(Survey { ..small_survey(), first_night, nights: 3, site: place.site })
  spans = nights.flat_map(tonight => tonight.dark)
  for at in 1..spans.size { expect spans[at - 1].end <= spans[at].start }
  for at in 1..nights.size { expect nights[at].noon == nights[at - 1].noon + 86_400 }
}

test "strategies share their weather, and a season repeats exactly" {
  fields = scattered_fields(30)
  first = played(small_survey(), fields, balanced)
  other = played(small_survey(), fields, Weights { depth: 1.0 })
  expect first.entries != other.entries
  expect first.outcome.tally.closed == other.outcome.tally.closed
  expect first.entries == played(small_survey(), fields, balanced).entries
}

test "a field that's exactly at the limit is up, since rounding may let it be exposed" {
  // At the pole an altitude is a declination, and on this date there's no precession.
  survey = Survey {
    ..small_survey(),
    first_night: time.Date { year: 2000, month: 1, day: 1 },
    nights: 1,
    site: Site { latitude: 90.0, longitude: 0.0 },
    telescope: Telescope { ..fixtures.scope, min_altitude: each(0.0, 30.0, 47.3, 90.0) },
  }

  dec = F64(survey.telescope.min_altitude)
  fields = List.filled_by(36, at => Field { name: "f{at}", ra: 10.0 * F64(at), dec })
  expect played(survey, fields, balanced).entries.size > 0
  expect visibility.of_fields(survey.site, survey.telescope, fields, calendar(survey))
    == List.filled(36, List.filled(1, true))
}

// What the telescope does can't depend on a field that it could never take, wherever that's listed.
test "fields that are always too low change nothing about the others" (
  seed: Int,
  positions: [u8; 3],
  levels: [Level; 8],
) {
  var rng = random.new(seed)
  survey = Survey { ..small_survey(), nights: 2, seed, groups: draw_groups(edit rng) }
  group_count = survey.played_groups().size
  weights = Weights {
    depth: F64(levels[0]),
    evenness: F64(levels[1]),
    revisit: F64(levels[2]),
    pair: F64(levels[3]),
    filter_share: F64(levels[4]),
    move: F64(levels[5]),
    filter_change: F64(levels[6]),
    group_share: F64(levels[7]),
  }

  // From this site, a field is high enough up to a declination of 29.76.
  reachable = scattered_fields(30, group_count).filter(field => field.dec < 29.0)
  var padded = copy reachable
  for at, position in positions {
    north = Field {
      name: "north{at}",
      ra: F64(position),
      dec: 30.0 + 30.0 * F64(at),
      group: Int(position) % group_count,
    }

    padded.insert(Int(position) % (padded.size + 1), north)
  }

  alone = played(survey, reachable, weights)
  among = played(survey, padded, weights)
  expect among.outcome.tally == alone.outcome.tally
  expect among.entries.size == alone.entries.size
  for at, (date, entry) in alone.entries {
    field = padded.find(reachable[entry.exposure.field]) else panic("no field was removed")
    expect among.entries[at]
      == (date, Entry { ..entry, exposure: Exposure { ..entry.exposure, field } })
  }
}

test "a night is closed as often as the month of its evening says" {
  month = each(1..=12)
  closed_fraction = List.filled_by(12, at => Fraction(if at + 1 == month { 1.0 } else { 0.0 }))
  last_day = time.Date { year: 2027, month, day: 1 }.plus_days(-1) else panic("the date exists")
  survey = Survey {
    ..small_survey(),
    first_night: last_day,
    nights: 2,
    weather: Climate { ..fixtures.climate(), closed_fraction },
  }

  season = played(survey, scattered_fields(30), balanced)
  expect season.outcome.tally.closed == calendar(survey)[1].seconds()
  expect Set.of(season.entries.map(((date, _)) => date)).keys() == [last_day]
}
