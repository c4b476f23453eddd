import ./fixtures

fn play(climate: Climate, days: Int, month: Int = 1, seed: Int = 1) -> List<Conditions> {
  var weather = Weather(climate, seed), steps = List<Conditions>()
  for day in 0..days {
    steps.extend(weather.next_day(day * seconds_per_day, month).steps)
  }

  steps
}

fn share(steps: [Conditions], matches: fn(Conditions) -> Bool) -> F64 {
  F64(steps.count(matches)) / F64(steps.size)
}

test "years of weather have the statistics that were asked for" {
  steps = play(fixtures.climate(), 2000)
  expect share(steps, step => step.is_closed).is_near(0.25, 0.02)

  open = steps.filter(step => not step.is_closed)
  expect share(open, step => step.cloud_loss > 0.0).is_near(0.4, 0.02)
  expect share(open, step => step.cloud_loss > 0.5).is_near(0.2, 0.02)
  expect open.all(step => 0.0 <= step.cloud_loss <= 1.0)

  expect share(steps, step => step.blur > 1.0).is_near(0.5, 0.02)
  expect share(steps, step => step.blur.ln() > 0.3).is_near(0.159, 0.02)
}

test "blur forgets itself over the hours that were asked for" {
  logs = play(fixtures.climate(), 2000).map(step => step.blur.ln())
  var product = 0.0, square = 0.0
  for at in 24..logs.size {
    product += logs[at] * logs[at - 24]
    square += logs[at] * logs[at]
  }

  expect (product / square).is_near(0.368, 0.03)
}

test "clouds come in spells, unless they have no memory" {
  // Two normal values with correlation r differ in sign acos(r) / pi of the time.
  (cloud_hours, expected) = each((6.0, 0.0529), (0.0, 0.5))
  steps = play(Climate { ..fixtures.climate(), closed_fraction: [0.5], cloud_hours }, 500)
  var changes = 0
  for at in 1..steps.size {
    changes += Int(steps[at].is_closed != steps[at - 1].is_closed)
  }

  expect (F64(changes) / F64(steps.size)).is_near(expected, 0.005)
}

test "each month has its own closed fraction" {
  closed_fraction = List.filled_by(12, index => if index == 5 { 1.0 } else { 0.0 })
  climate = Climate { ..fixtures.climate(), closed_fraction: closed_fraction.map(f => Fraction(f)) }
  month = each(1..=12)
  expect play(climate, 5, month).all(step => step.is_closed == (month == 6))
}

test "a seed repeats its weather, and another seed doesn't" {
  expect play(fixtures.climate(), 3, seed: 7) == play(fixtures.climate(), 3, seed: 7)
  expect play(fixtures.climate(), 3, seed: 7) != play(fixtures.climate(), 3, seed: 8)
}

test "the dome stays as it is until its next change" {
  open = Conditions { is_closed: false, cloud_loss: 0.0, blur: 1.0 }
  closed = Conditions { ..open, is_closed: true }
  day = DayWeather { noon: 1000, steps: [open, open, closed, open] }
  expect day.next_dome_change(each(1000, 1599)) == 1600
  expect day.next_dome_change(1600) == 1900
  expect day.next_dome_change(1900) == 2200
}

// No number here is the fixtures' own, so a setting that's ignored will show.
fn other_climate() -> Climate {
  Climate {
    closed_fraction: [0.5],
    thin_cloud_fraction: 0.8,
    thin_cloud_max_loss: 3.0,
    cloud_hours: 1.0,
    median_seeing: 1.3,
    seeing_scatter: 0.6,
    seeing_hours: 0.5,
  }
}

test "another climate has its own statistics" {
  steps = play(other_climate(), 1000)
  open = steps.filter(step => not step.is_closed)
  expect share(steps, step => step.is_closed).is_near(0.5, 0.02)
  expect share(open, step => step.cloud_loss > 0.0).is_near(0.8, 0.02)
  expect share(open, step => step.cloud_loss > 2.25).is_near(0.2, 0.02)
  expect share(steps, step => step.blur.ln() > 0.6).is_near(0.159, 0.02)

  // Half an hour apart the correlation is 1/e, so the signs differ acos(1/e) / pi of the time.
  var changes = 0
  for at in 6..steps.size {
    changes += Int((steps[at].blur > 1.0) != (steps[at - 6].blur > 1.0))
  }

  expect (F64(changes) / F64(steps.size)).is_near(0.38, 0.01)
}

test "cloud and seeing are independent" {
  steps = play(other_climate(), 1000)
  expect share(steps, step => step.is_closed and step.blur > 1.0).is_near(0.25, 0.015)
}
