import random
import ./catalog
import ./coverage { Exposure }
import ./group { Group, Share }
import ./fixtures { draw_groups, expose, goals, scattered_fields, small_survey }

fn on_equator(degrees: F64) -> Direction { Direction.of_degrees(degrees, 0.0) }

// The telescope is on the equator and points at the zenith, and the moon is down.
fn midnight() -> Situation {
  Situation {
    sky: Sky {
      time: 10_000,
      zenith: on_equator(0.0),
      sun: on_equator(180.0),
      moon: on_equator(170.0),
    },
    conditions: Conditions { is_closed: false, cloud_loss: 0.0, blur: 1.0 },
    pointing: on_equator(0.0),
    filter: 0,
    deadline: 20_000,
  }
}

fn untouched() -> Coverage { Coverage([0, 0, 0], 1, 2, small_survey().pair_window) }

// Field 0 is 40 degrees east of the zenith, field 1 is 10 degrees west, and field 2 is too low.
fn pick_for(
  weights: Weights,
  now: Situation = midnight(),
  coverage: Coverage = untouched(),
  survey: Survey = small_survey(),
) -> Pick? {
  targets = [on_equator(40.0), on_equator(-10.0), on_equator(65.0)]
  Scheduler { survey, weights, targets, rising_counts: [3] }.choose(now, coverage)
}

test "a tie goes to the first field and filter, and the pick has its price" {
  expect pick_for(Weights {}, Situation { ..midnight(), filter: 1 })
    == Pick { field: 0, filter: 0, move_seconds: 24, change_seconds: 120, exposure_seconds: 300 }
}

test "depth prefers a high field, and a red filter under the moon" {
  expect pick_for(Weights { depth: 1.0 })?.field == 1

  moonlit = Situation { ..midnight(), sky: Sky { ..midnight().sky, moon: on_equator(-60.0) } }
  expect pick_for(Weights { depth: 1.0, filter_change: 0.05 }, moonlit)?.filter == 1
  expect pick_for(Weights { depth: 1.0, filter_change: 0.05 })?.filter == 0
}

test "moves and filter changes are avoided if they have weight" {
  expect pick_for(
    Weights { move: 1.0 },
    Situation { ..midnight(), pointing: on_equator(30.0) },
  )?.field == 0
  expect pick_for(Weights { move: 1.0 })?.field == 1
  expect pick_for(Weights { filter_change: 1.0 }, Situation { ..midnight(), filter: 1 })?.filter
    == 1
}

test "evenness prefers the shallow field, and filter_share the neglected filter" {
  var coverage = untouched()
  _ = expose(edit coverage, 0, 0)
  expect pick_for(Weights { evenness: 1.0 }, coverage: coverage)?.field == 1
  expect pick_for(Weights { filter_share: 1.0 }, coverage: coverage)?.filter == 1
}

test "revisit prefers the field that has waited longest" {
  var coverage = untouched()
  _ = expose(edit coverage, 1, 0)
  coverage.begin_night(1)
  _ = expose(edit coverage, 0, 1000)
  coverage.begin_night(2)
  expect pick_for(Weights { revisit: 1.0 }, coverage: coverage)?.field == 1
}

test "pair prefers a field that's due now, and still will be when its exposure starts" {
  // Field 1 is 9 seconds away.
  (first, field) = each((8800, 1), (8801, 0), (8810, 0), (8930, 0), (6409, 1), (6408, 0))
  var coverage = untouched()
  _ = expose(edit coverage, 1, first)
  pick = pick_for(Weights { pair: 1.0 }, coverage: coverage)
  expect (pick?.field, pick?.filter) == (field, 0)
}

test "no weight can buy a field that's too low or too near the moon" {
  var coverage = untouched()
  _ = expose(edit coverage, 1, 7000)
  _ = expose(edit coverage, 2, 8000)
  now = Situation { ..midnight(), sky: Sky { ..midnight().sky, moon: on_equator(-35.0) } }
  expect pick_for(Weights { pair: 1e6 }, now, coverage)?.field == 0

  between = Situation { ..midnight(), sky: Sky { ..midnight().sky, moon: on_equator(15.0) } }
  expect pick_for(fixtures.balanced, between) is none
}

test "an exposure has to end by the deadline" {
  expect pick_for(Weights {}, Situation { ..midnight(), deadline: 10_309 })?.field == 1
  expect pick_for(Weights {}, Situation { ..midnight(), deadline: 10_308 }) is none
}

// Field 0 has had one exposure, which reached exactly 24.5 in g, and is due for a pair.
fn pick_in(group: Group) -> (Size, Size)? {
  survey = Survey { ..small_survey(), groups: [group] }
  var coverage = untouched()
  _ = expose(edit coverage, 0, 8000)
  pick = try pick_for(Weights { pair: 1e6 }, midnight(), coverage, survey)
  (pick.field, pick.filter)
}

test "no pair can buy a filter that the group doesn't use, or one that's at its goal" {
  expect pick_in(Group { name: "a" }) == (0, 0)
  expect pick_in(Group { name: "a", filters: ["z"] }) == (0, 1)

  (goal, expected) = each((24.5001, (0, 0)), (24.5, (1, 0)), (-100.0, (1, 0)))
  expect pick_in(Group { name: "a", filters: ["g"], depth_goals: goals([("g", goal)]) }) == expected
}

// Records one exposure, which leaves its group this many seconds of its first hour.
fn Coverage.spend_hour_but(edit self, left: Int, field: Size, filter: Size) {
  _ = @record(Exposure {
    field,
    filter,
    picked_at: left,
    start: 3300,
    end: 3600,
    effective_seconds: 1.0,
  })
}

test "a group takes what fits in its hours, to the second" {
  // Field 0 is 24 seconds away and field 1 is 9. Changing filters makes z the dearer.
  (left, field) = each((324, 0), (323, 1), (309, 1), (308, none))
  survey = Survey { ..small_survey(), groups: [Group { name: "a", max_hours: 1 }] }
  var coverage = untouched()
  coverage.spend_hour_but(left, field: 2, filter: 0)
  expect pick_for(Weights {}, midnight(), coverage, survey)?.field == field
}

test "the largest max_hours limits nothing" {
  expect pick_in(Group { name: "a", max_hours: Int.max_value() }) == (0, 0)
}

// Lists every exposure that the rules allow, by field and then by filter.
fn plain_candidates(scheduler: Scheduler, now: Situation, coverage: Coverage) -> List<Pick> {
  survey = scheduler.survey
  var allowed = List<Pick>()
  for field, target in scheduler.targets {
    number = coverage.group_of[field]
    group = if survey.groups is some(groups) { groups[number] } else { Group { name: "any" } }
    for index, filter in survey.filters {
      move = survey.telescope.move_seconds(now.pointing, target)
      change = if index == now.filter { 0 } else { survey.telescope.filter_change_seconds }
      seconds = move + change + filter.exposure_seconds
      if now.sky.time + seconds > now.deadline { continue }
      if not survey.telescope.may_follow(target, now.sky, seconds) { continue }
      charged = coverage.groups[number].charged_seconds
      if group.max_hours is some(hours) and charged + seconds > 3600 * hours { continue }

      own = coverage.fields[field].effective_seconds[index]
      if group.filters is some(names) and not names.has(filter.name) { continue }
      stacked = filter.depth + 1.25 * (own / F64(filter.exposure_seconds)).log10()
      if group.depth_goals.get(filter.name) is some(goal) and stacked >= goal { continue }

      allowed.push(Pick {
        field,
        filter: index,
        move_seconds: move,
        change_seconds: change,
        exposure_seconds: filter.exposure_seconds,
      })
    }
  }

  allowed
}

// Scores every candidate in full, as README.md describes it.
fn plain_choice(scheduler: Scheduler, now: Situation, coverage: Coverage) -> Pick? {
  Scheduler { survey, weights, targets, rising_counts } = scheduler
  groups: List<Group> = survey.groups else [Group { name: "any" }]
  candidates = plain_candidates(scheduler, now, coverage)
  counting = Set.of(candidates.map(pick => coverage.group_of[pick.field])).keys()
  group_shares = counting.sum(number => F64(groups[number].share))
  all_charged = F64(counting.sum(number => coverage.groups[number].charged_seconds))
  var filter_shares = 0.0, all_exposing = 0.0
  for index, filter in survey.filters {
    if counting.any(
      number => groups[number].filters.map(names => names.has(filter.name)) else true
    ) {
      filter_shares += filter.share
      all_exposing += F64(coverage.filters[index].exposing_seconds)
    }
  }

  var best: Pick? = none, best_score = -F64.infinity()
  for pick in candidates {
    record = coverage.fields[pick.field]
    number = coverage.group_of[pick.field]
    group = groups[number]
    filter = survey.filters[pick.filter]
    var pooled = 0.0
    for other, its in coverage.fields {
      if coverage.group_of[other] == number { pooled += its.effective_seconds[pick.filter] }
    }

    own = record.effective_seconds[pick.filter]
    average = pooled / F64(rising_counts[number])
    waited = record.nights.last().map(last => coverage.night - last) else 1_000_000
    start = now.sky.time + pick.move_seconds + pick.change_seconds
    is_due = record.tonight.is_due(now.sky.time) and record.tonight.is_due(start)
    filter_due = all_exposing * filter.share / filter_shares
    group_due = group.share / group_shares * all_charged
    total = weights.depth * filter.quality(targets[pick.field], now.sky, now.conditions)
      + weights.evenness * (average - own) / (average + own + F64(filter.exposure_seconds))
      + weights.revisit * min(
        F64(waited) / F64(group.revisit_nights else survey.revisit_nights),
        2.0,
      )
      + (if is_due { F64(weights.pair) } else { 0.0 })
      + weights.filter_share * (filter_due - F64(coverage.filters[pick.filter].exposing_seconds))
        / 3600.0
      + weights.group_share * (group_due - F64(coverage.groups[number].charged_seconds)) / 3600.0
      - weights.move * F64(pick.move_seconds) / 60.0
      - weights.filter_change * F64(pick.change_seconds) / 60.0

    // The two versions round differently, so a tie has some width.
    if total > best_score + 1e-12 { (best, best_score) = (pick, total) }
  }

  best
}

fn draw_weight(edit rng: random.Rng) -> F64 {
  if rng.chance(0.3) { 0.0 } else { 3.0 * rng.float() }
}

test "a group's last seconds buy just what fits in them, at any speed of slew" (
  seed: Int,
  is_on_a_field: Bool,
) {
  var rng = random.new(seed), survey = small_survey()
  survey.groups = [Group { name: "a", max_hours: 1 }]
  survey.telescope.slew_degrees_per_second = F64(10).pow(4.0 * rng.float() - 1.0)
  survey.telescope.min_altitude = 0.0
  targets = catalog.directions(scattered_fields(12))
  scheduler = Scheduler { survey, weights: fixtures.balanced, targets, rising_counts: [12] }
  pointing = if is_on_a_field { targets[rng.below(12)] } else { on_equator(360.0 * rng.float()) }
  now = Situation { ..midnight(), pointing, filter: rng.below(2) }
  for field in 0..12 {
    for filter in 0..2 {
      cost = scheduler.priced(field, filter, now).seconds()
      for left in cost - 1..=cost {
        var coverage = Coverage(List.filled(12, 0), 1, 2, survey.pair_window)
        coverage.spend_hour_but(left, field, filter)
        expect scheduler.choose(now, coverage) == plain_choice(scheduler, now, coverage)
      }
    }
  }
}

// Draws a survey, and passes `check` each of 80 situations in turn, taking the pick after each.
fn for_drawn_situations(seed: Int, field_count: Size, check: fn(Scheduler, Situation, Coverage)) {
  var rng = random.new(seed), survey = small_survey()
  survey.site.latitude = 160.0 * rng.float() - 80.0
  survey.revisit_nights = 1 + rng.below(5)
  survey.filters[1].share = 0.5 + rng.float()
  survey.groups = draw_groups(edit rng)
  group_count = survey.played_groups().size
  fields = scattered_fields(field_count, group_count)
  targets = catalog.directions(fields)
  weights = Weights {
    depth: draw_weight(edit rng),
    evenness: draw_weight(edit rng),
    revisit: draw_weight(edit rng),
    pair: draw_weight(edit rng),
    filter_share: draw_weight(edit rng),
    group_share: draw_weight(edit rng),
    move: draw_weight(edit rng),
    filter_change: draw_weight(edit rng),
  }

  rising_counts = List.filled_by(group_count, _ => Size(1 + rng.below(targets.size)))
  scheduler = Scheduler { survey, weights, targets, rising_counts }
  var coverage = Coverage(fields.map(field => field.group), group_count, 2, survey.pair_window)
  var time = rng.below(2_000_000_000)
  for step in 0..80 {
    if step % 10 == 0 { coverage.begin_night(step / 10) }
    time += 300 + rng.below(300)
    now = Situation {
      sky: survey.site.sky_at(time),
      conditions: Conditions { is_closed: false, cloud_loss: rng.float(), blur: 0.5 + rng.float() },
      pointing: targets[rng.below(targets.size)],
      filter: rng.below(2),
      deadline: time + 200 + rng.below(2000),
    }

    check(scheduler, now, coverage)
    if scheduler.choose(now, coverage) is some(pick) {
      _ = expose(edit coverage, pick.field, time, pick.filter)
    }
  }
}

// With the fewer fields, a group often has none that's high enough and clear of the moon.
test "skipping hopeless candidates never changes the choice" (seed: Int) {
  for field_count in [60, 14] {
    for_drawn_situations(seed, field_count, (scheduler, now, coverage) => {
      expect scheduler.choose(now, coverage) == plain_choice(scheduler, now, coverage)
    })
  }
}

test "the share of a group that can't be taken makes no difference to the pick" (seed: Int) {
  for_drawn_situations(seed, 14, (scheduler, now, coverage) => {
    takeable = plain_candidates(scheduler, now, coverage).map(pick => coverage.group_of[pick.field])
    groups = scheduler.survey.groups else return

    // The smallest shares would vanish if they were scaled to suit the largest.
    unit = if now.sky.time % 2 == 0 { 1.0 } else { 1e-300 }
    picks = [5e-324, 1.0, 1e308].map(other => {
      var survey = copy scheduler.survey
      survey.groups = List.filled_by(groups.size, at => Group {
        ..groups[at],
        share: Share(if takeable.has(at) { unit * groups[at].share } else { other }),
      })

      Scheduler { ..scheduler, survey }.choose(now, coverage)
    })

    expect picks[0] == picks[1] and picks[1] == picks[2]
  })
}
