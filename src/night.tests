import ./fixtures { goals, pachon, repeating, small_survey, utc }
import ./group { Group }
import ./survey { Weights }

// A night at new moon, with the telescope at the zenith and its first filter in place.
fn dusk() -> Second { utc("2027-01-08T02:00:00") }

table conditions_of(letter: u8) -> Conditions {
  'x'  => Conditions { is_closed: true, cloud_loss: 0.0, blur: 1.0 }
  'c'  => Conditions { is_closed: false, cloud_loss: 1.25, blur: 1.0 }
  'b'  => Conditions { is_closed: false, cloud_loss: 0.0, blur: 2.0 }
  else => Conditions { is_closed: false, cloud_loss: 0.0, blur: 1.0 }
}

// `dome` has a letter for each five minutes: o for open and clear, and x for closed. The letter c
// is cloud that leaves a tenth of an exposure effective, and b is blur that leaves a quarter.
fn play_among(
  targets: [Direction],
  seconds: Int,
  dome: Str,
  weights: Weights,
  survey: Survey = small_survey(),
) -> Logbook {
  var mount = Mount { pointing: overhead(), stopped_at: dusk(), filter: 0 }
  var coverage = Coverage(List.filled(targets.size, 0), 1, 2, survey.pair_window)
  play(
    Scheduler { survey, weights, targets, rising_counts: [targets.size] },
    Span { start: dusk(), end: dusk() + seconds },
    DayWeather { noon: dusk(), steps: dome.bytes.map(letter => conditions_of(letter)) },
    edit mount,
    edit coverage,
  )
}

fn play_with(target: Direction, seconds: Int, dome: Str, weights: Weights = Weights {}) -> Logbook {
  play_among([target], seconds, dome, weights)
}

fn overhead() -> Direction { pachon.zenith_at(dusk()) }

fn starts(log: Logbook) -> List<Int> { log.entries.map(entry => entry.exposure.start - dusk()) }

test "exposures follow one another, and what's too short for another is idle" {
  log = play_with(overhead(), 1000, "oooo")
  expect starts(log) == [4, 308, 612]
  expect log.tally == Tally { exposing: 900, moving: 12, idle: 88 }
  expect log.entries[0].exposure.effective_seconds.is_near(300.0, 0.1)
}

test "no exposure runs into a closing, and the sky turns while the telescope waits" {
  // From 304 to 1500 the field moves 4.3 degrees, which is 3 seconds of slewing.
  log = play_with(overhead(), 1900, "ooxxxoo")
  expect starts(log) == [4, 1507]
  expect log.tally == Tally { exposing: 600, moving: 11, idle: 296 + 93, closed: 900 }
  expect log.entries.map(entry => entry.partner) == [none, dusk() + 4]
}

test "a filter change is paid for, after the move" {
  log = play_with(overhead(), 832, "ooo", Weights { filter_share: 1.0 })
  expect log.entries.map(entry => entry.exposure.filter) == [0, 1, 1]
  expect log.tally == Tally { exposing: 700, moving: 12, changing_filters: 120 }
}

test "a night with nothing up is idle, and a cloudy one is closed" {
  expect play_with(Direction.of_degrees(0.0, 90.0), 1000, "oooo").tally == Tally { idle: 1000 }
  expect play_with(overhead(), 1000, "xxxx") == Logbook { tally: Tally { closed: 1000 } }
}

test "an exposure's depth is set by the weather at its middle" {
  // The exposures run from 305 to 605 and from 609 to 909, so each ends in other weather.
  (dome, expected) = each(("xcbo", [30.0, 75.0]), ("xboc", [75.0, 300.0]))
  log = play_with(pachon.zenith_at(dusk() + 600), 909, dome)
  expect starts(log) == [305, 609]
  for at, entry in log.entries {
    expect entry.exposure.effective_seconds.is_near(expected[at], 0.3)
  }
}

test "an exposure's depth is set by its own filter" {
  // At two airmasses, blur and the brighter sky leave 0.218 of each second. Extinction then leaves
  // 0.832 of that in g, and 0.938 in z.
  low = Direction.of_degrees(0.0, -90.0)
  log = play_with(low, 700, "ooo", Weights { filter_share: 1.0 })
  expect log.entries.map(entry => entry.exposure.filter) == [0, 1]
  expect log.entries[0].exposure.effective_seconds.is_near(300.0 * 0.218 * 0.832, 1.5)
  expect log.entries[1].exposure.effective_seconds.is_near(200.0 * 0.218 * 0.938, 1.5)
}

test "bad weather makes a better field less worth the move" {
  // The first field is past its best, and the second is at its best but 25 seconds further away.
  targets = [sky.after_turning(overhead(), -7200), Direction.of_degrees(0.0, -90.0)]
  (dome, field) = each(("oo", 1), ("co", 0), ("bo", 0))
  log = play_among(targets, 400, dome, Weights { depth: 1.0, move: 0.5 })
  expect log.entries[0].exposure.field == field
}

test "an idle telescope looks again after a minute" {
  // A field that rises above the limit during a wait is taken at the wait's end.
  (rises_after, picked_after) = each((1, 60), (59, 60), (61, 120), (290, 300))
  zenith = pachon.zenith_at(dusk() + rises_after)
  across = zenith.distance_from_axis()
  east = Direction { x: -zenith.y / across, y: zenith.x / across, z: 0.0 }
  slope = F64(3).sqrt()  // The tangent of 60 degrees from the zenith.
  rising = Direction.toward(zenith.x + slope * east.x, zenith.y + slope * east.y, zenith.z)

  log = play_with(rising, 900, "ooo")
  expect log.entries[0].exposure.picked_at == dusk() + picked_after
}

// Both fields are overhead, and the weights always want one that hasn't been seen tonight, or else
// the first, in g if there's time. A g takes 304 seconds and a z 204, with 120 more for a change.
fn play_sequences(group: Group, seconds: Int, dome: Str) -> Logbook {
  survey = Survey { ..small_survey(), groups: [group] }
  play_among([overhead(), overhead()], seconds, dome, Weights { revisit: 1.0 }, survey)
}

// Names each exposure by its field and its filter.
fn taken(log: Logbook) -> Text {
  names = ["g", "z"]
  log.entries.map(entry => "{entry.exposure.field}{names[entry.exposure.filter]}").join(" ")
}

test "a sequence stays on its field, and pays for settling and changes like any exposures" {
  log = play_sequences(repeating(2), 3000, "oooooooooo")
  expect taken(log) == "0g 0g 0z 0z 1g 1g 1z 1z 0g"
  expect starts(log)[..5] == [4, 308, 732, 936, 1260]
  expect log.tally == Tally { exposing: 2300, moving: 36, changing_filters: 480, idle: 184 }
}

test "a sequence ends where dawn would cut it short, and the weights pick again at once" {
  // The second z would end at 1136, and the second g at 608.
  expect taken(play_sequences(repeating(2), 1136, "oooo")) == "0g 0g 0z 0z"
  expect taken(play_sequences(repeating(2), 1135, "oooo")) == "0g 0g 0z"

  log = play_sequences(repeating(1), 627, "ooo")
  expect taken(log) == "0g 1g" and starts(log) == [4, 308]
}

test "what a closing drops isn't made up when the dome opens" {
  expect taken(play_sequences(repeating(2), 1520, "oooxoo")) == "0g 0g 1g"
}

test "a sequence doesn't outlast a closing that comes just as an exposure ends" {
  var survey = Survey { ..small_survey(), groups: [repeating(2)] }
  survey.telescope.settle_seconds = 0
  log = play_among([overhead(), overhead()], 1000, "oxoo", Weights { revisit: 1.0 }, survey)
  expect log.entries[0].exposure.end == dusk() + 300
  expect taken(log) == "0g 1g"
}

test "the longest sequence lasts until dawn" {
  expect taken(play_sequences(repeating(Int.max_value()), 1300, "ooooo")) == "0g 0g 0g 0g"
}

test "a sequence ends before it would pass its group's hours" {
  // A twelfth g would end at 3648. The weights then find nothing that's short enough.
  log = play_sequences(Group { ..repeating(20), max_hours: 1 }, 6000, "o".repeat(20))
  expect taken(log) == List.filled(11, "0g").join(" ")
  expect log.tally.idle == 6000 - 11 * 304
}

test "a sequence passes over a filter that reaches its goal" {
  group = Group { ..repeating(3), depth_goals: goals([("g", 24.8)]) }
  expect taken(play_sequences(group, 1800, "oooooo")) == "0g 0g 0z 0z 0z 1g"
}

test "a sequence ends before its field would be too low or too near the moon" {
  var survey = Survey { ..small_survey(), groups: [repeating(9)] }
  (target, other) = (overhead(), pachon.zenith_at(dusk() + 800))
  if each(true, false) {
    // The first field sinks 3.6 degrees in 1000 seconds, which is during its fourth exposure.
    survey.telescope.min_altitude = 86.4
  } else {
    // The moon is closing in. An exposure may be picked up to 760, which is during the third.
    nearest = target.degrees_from(pachon.sky_at(dusk() + 760).moon) - 304.0 * sky.max_moon_rate
    survey.telescope.min_moon_distance = nearest
  }

  log = play_among([target, other], 1300, "ooooo", Weights { revisit: 1.0 }, survey)
  expect taken(log) == "0g 0g 0g 1g"
}
