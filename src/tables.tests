import ./coverage { Exposure }
import ./fixtures { small_survey, utc }
import ./weather { Conditions }

test "each of an exposure's values is under its own heading" {
  start = utc("2027-01-11T03:00:00")
  entry = Entry {
    exposure: Exposure {
      field: 1,
      filter: 1,
      picked_at: start - 7,
      start,
      end: start + 200,
      effective_seconds: 20.0,
    },
    altitude: 41.256,
    moon_distance: 97.5,
    conditions: Conditions { is_closed: false, cloud_loss: 0.3, blur: 1.5 },
    partner: start - 1800,
  }

  survey = small_survey()
  fields = [
    Field { name: "other", ra: 0.0, dec: 0.0 },
    Field { name: "M 83, east", ra: 204.3, dec: -29.9 },
  ]
  rows = csv.rows(exposures_header() + exposure_row(survey, fields, survey.first_night, entry), ',')
  expect rows.size == 2 and rows[0].size == rows[1].size
  expect List.filled_by(rows[0].size, at => "{rows[0][at]}: {rows[1][at]}") == [
    "night: 2027-01-10",
    "start: 2027-01-11T03:00:00.000Z",
    "field: M 83, east",
    "filter: z",
    "overhead_seconds: 7",
    "exposure_seconds: 200",
    "altitude: 41.26",
    "moon_distance: 97.50",
    "cloud_loss: 0.30",
    "zenith_seeing: 1.20",
    "depth: 21.750",
    "pairs_with: 2027-01-11T02:30:00.000Z",
  ]
}
