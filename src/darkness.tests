import ./fixtures { pachon, utc }

fn noon(site: Site, date: Str) -> Second {
  noon_of(site, time.Date.parse(date) else panic("a test has a bad date"))
}

test "London's midsummer night runs from the almanac's sunset to its sunrise" {
  london = Site { latitude: 51.507, longitude: -0.128 }
  spans = dark_spans(london, noon(london, "2027-06-21"), -0.833)
  expect spans.size == 1
  expect (spans[0].start - utc("2027-06-21T20:21:30")).abs() < 60
  expect (spans[0].end - utc("2027-06-22T03:43:20")).abs() < 60

  // It never gets astronomically dark.
  expect dark_spans(london, noon(london, "2027-06-21"), -18.0).is_empty()
}

test "noon follows the longitude" {
  expect noon(pachon, "2027-01-01") == utc("2027-01-01T16:43:00")
  expect noon(Site { latitude: 0.0, longitude: 180.0 }, "2027-01-01") == utc("2027-01-01T00:00:00")
}

test "the south pole is dark all day in June, and never in December" {
  pole = Site { latitude: -90.0, longitude: 0.0 }
  expect dark_spans(pole, noon(pole, "2027-06-21"), -18.0).map(span => span.seconds()) == [86_400]
  expect dark_spans(pole, noon(pole, "2027-12-21"), -18.0).is_empty()
}

test "a brief day that ends before mean noon splits the night in two" {
  // In early November, the sun is highest 16 minutes before mean noon.
  arctic = Site { latitude: 74.92, longitude: 0.0 }
  expect dark_spans(arctic, noon(arctic, "2027-11-02"), 0.0).size == 2
}

test "skipping ahead agrees with looking at each second" {
  site = Site { latitude: each(-90.0, -30.24, 0.0, 74.92, 89.9), longitude: 20.0 }
  start = noon(site, each("2027-03-20", "2027-11-02"))
  spans = dark_spans(site, start, 0.0)
  for now in start..start + seconds_per_day {
    is_dark = sky.sun_at(now).dot(site.zenith_at(now)) < 0.0
    expect spans.count(span => span.start <= now < span.end) == Int(is_dark)
  }
}
