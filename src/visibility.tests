import time
import ./fixtures { pachon, scattered_fields, scope, small_survey, utc }
import ./sky { Second }

// The rule as it's worded, a second at a time.
fn watched(site: Site, limit: F64, fields: [Field], nights: [Night]) -> List<Visibility> {
  var is_up = List.filled(fields.size, Visibility())
  for tonight in nights {
    var zeniths = List<Direction>()
    for span in tonight.dark {
      for second in span.start..span.end { zeniths.push(site.zenith_at(second)) }
    }

    for at, field in fields {
      target = sky.precessed([Direction.of_degrees(field.ra, field.dec)], tonight.noon)[0]
      nearest = zeniths.max_by(zenith => target.dot(zenith))
      is_up[at].push(nearest is some(zenith) and sky.altitude(target, zenith) + 1e-5 >= limit)
    }
  }

  is_up
}

type Latitude = Int where -90 <= it <= 90
type Limit = Int where 0 <= it <= 90

test "the nights up agree with watching every second of the darkness" (
  latitude: Latitude,
  longitude: i8,
  limit: Limit,
  day: u16,
) {
  set_time_limit(120s)
  site = Site { latitude: F64(latitude), longitude: 1.4 * F64(longitude) }
  first_night = time.Date.from_day_number(2 * Int(day) - 60_000)
  nights = season.calendar(Survey { ..small_survey(), site, first_night, nights: 2 })
  fields = scattered_fields(40)
  expect of_fields(site, Telescope { ..scope, min_altitude: F64(limit) }, fields, nights)
    == watched(site, F64(limit), fields, nights)
}

// On this night there's no precession, so a field can be put anywhere in the sky.
fn epoch() -> Second { utc("2000-01-01T12:00:00") }

// The spans and `overhead_at` are in seconds from noon. The limit is so near the zenith that the
// field is above it for just the one second that's nearest to `overhead_at`.
fn is_up_briefly(overhead_at: F64, spans: [(Int, Int)]) -> Bool {
  zenith = pachon.zenith_at(epoch())
  ra = (zenith.y.atan2(zenith.x).to_degrees() + sky.turn_rate * overhead_at).floor_mod(360.0)
  night = Night {
    date: time.Date { year: 2000, month: 1, day: 1 },
    noon: epoch(),
    dark: spans.map(((start, end)) => Span { start: epoch() + start, end: epoch() + end }),
  }

  fields = [Field { name: "brief", ra, dec: pachon.latitude }]
  of_fields(pachon, Telescope { ..scope, min_altitude: 89.9984 }, fields, [night])[0][0]
}

test "one second is enough, from the first of the darkness to the last" {
  second = each(998, 999, 1000, 1001, 1500, 1998, 1999, 2000, 2001)
  expect is_up_briefly(F64(second) + each(-0.4, 0.0, 0.4), [(1000, 2000)])
    == (1000 <= second < 2000)
}

test "a field that's high enough only between two seconds isn't up" {
  expect not is_up_briefly(1500.5, [(1000, 2000)])
}

test "either part of a split night counts, and the daylight between them doesn't" {
  expect [500.0, 1500.0, 2500.0].map(at => is_up_briefly(at, [(0, 1000), (2000, 3000)]))
    == [true, false, true]
  expect not is_up_briefly(1000.0, [])
  expect not is_up_briefly(1000.0, [(1000, 1000)])
}

test "a field gets a second chance in 24 hours of darkness" {
  // It's overhead again 86,164.09 seconds later.
  expect not is_up_briefly(100.5, [(0, 86_000)])
  expect is_up_briefly(100.5, [(0, 86_400)])
}

test "a field that's high enough for only part of the season isn't left out" {
  // The limit is at a declination of 29.76. Precession takes the first field below that during
  // 2028, and the second above it.
  survey = Survey { ..small_survey(), nights: 1096 }
  fields = [(180.0, 29.92), (0.0, 29.6), (180.0, 29.94)].map(((ra, dec)) => Field {
    name: "edge",
    ra,
    dec,
  })

  nights = season.calendar(survey)
  expect rising_fields(survey, fields, nights[..1]) == [1]
  expect rising_fields(survey, fields, nights[1095..]) == [0]
  expect rising_fields(survey, fields, nights) == [0, 1]
}

test "a field that's up only by day still counts in the average that evenness uses" {
  survey = Survey { ..small_survey(), nights: 2 }
  fields = [Field { name: "day", ra: 290.0, dec: -20.0 }]
  nights = season.calendar(survey)
  expect ever_up(of_fields(survey.site, survey.telescope, fields, nights)).is_empty()
  expect rising_fields(survey, fields, nights) == [0]
}
