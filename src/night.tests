import ./fixtures { pachon, small_survey, utc }
import ./survey { Weights }

// A night at new moon, with the telescope at the zenith and its first filter in place.
fn dusk() -> Second { utc("2027-01-08T02:00:00") }

// `dome` has a letter for each five minutes: o for open, and x for closed.
fn play_with(target: Direction, seconds: Int, dome: Str, weights: Weights = Weights {}) -> Logbook {
  survey = small_survey()
  steps =
    dome.bytes.map(letter => Conditions { is_closed: letter == 'x', cloud_loss: 0.0, blur: 1.0 })
  var mount = Mount { pointing: overhead(), stopped_at: dusk(), filter: 0 }
  var coverage = Coverage(1, 2, survey.pair_window)
  play(
    Scheduler { survey, weights, targets: [target] },
    Span { start: dusk(), end: dusk() + seconds },
    DayWeather { noon: dusk(), steps },
    edit mount,
    edit coverage,
  )
}

fn overhead() -> Direction { pachon.zenith_at(dusk()) }

fn starts(log: Logbook) -> List<Int> { log.entries.map(entry => entry.exposure.start - dusk()) }

test "exposures follow one another, and what's too short for another is idle" {
  log = play_with(overhead(), 1000, "oooo")
  expect starts(log) == [4, 308, 612]
  expect log.tally == Tally { exposing: 900, moving: 12, idle: 88 }
  expect log.entries[0].exposure.effective_seconds.is_near(300.0, 0.1)
}

test "no exposure runs into a closing, and the sky turns while the telescope waits" {
  // From 304 to 1500 the field moves 4.3 degrees, which is 3 seconds of slewing.
  log = play_with(overhead(), 1900, "ooxxxoo")
  expect starts(log) == [4, 1507]
  expect log.tally == Tally { exposing: 600, moving: 11, idle: 296 + 93, closed: 900 }
  expect log.entries.map(entry => entry.partner) == [none, dusk() + 4]
}

test "a filter change is paid for, after the move" {
  log = play_with(overhead(), 832, "ooo", Weights { filter_share: 1.0 })
  expect log.entries.map(entry => entry.exposure.filter) == [0, 1, 1]
  expect log.tally == Tally { exposing: 700, moving: 12, changing_filters: 120 }
}

test "a night with nothing up is idle, and a cloudy one is closed" {
  expect play_with(Direction.of_degrees(0.0, 90.0), 1000, "oooo").tally == Tally { idle: 1000 }
  expect play_with(overhead(), 1000, "xxxx") == Logbook { tally: Tally { closed: 1000 } }
}
