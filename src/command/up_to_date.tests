// The nights when a field is up and up to date, and which fields the percentiles rank.
import time
import server/scenarios { read_file, run_command, write_file }
import ../main { with_tool }
import ../pairs { PairWindow }
import ../sky { Site }
import ../survey { Survey }
import ../telescope { Telescope }
import ./surveys { cells_of, date, number, play, printed, quick, steady, table_rows }

fn ten_nights() -> Survey {
  Survey {
    ..steady(),
    first_night: date("2027-01-01"),
    nights: 10,
    telescope: Telescope { ..quick, slew_degrees_per_second: 2.0 },
    pair_window: PairWindow { min_gap_seconds: 1200, max_gap_seconds: 3600 },
  }
}

test "neglected fields count against being up to date, though every gap is on time" with scenarios {
  fields = "name,ra,dec\na,105,-50\nb,110,-45\nc,100,-40\nd,115,-35\n"
  with_tool(() => {
    expect play(ten_nights(), fields) == printed("""
      10 nights from 2027-01-01, with 68.5 dark hours and weather seed 1
      4 fields

                                       first  cadence
      Share of the dark time
        exposing                       94.9%    94.9%
        moving                          0.4%     0.5%
        changing filters                0.0%     0.0%
        idle                            4.7%     4.6%
        closed                          0.0%     0.0%

      Stacked depth, in magnitudes
        r, median field                    -    25.09
        r, 10th percentile                 -    24.97
        r, share of exposing          100.0%   100.0%

      Visits
        exposures                        130      130
        fields never visited               3        0
        nights seen, median field          0       10
        nights seen, 10th percentile       0       10
        up to date, all fields         25.0%   100.0%
        up to date, 10th percentile     0.0%   100.0%

      Gaps between visits, in nights
        median                             1        1
        90th percentile                    1        1
        longest                            1        1
        3 or fewer                    100.0%   100.0%

      Same-night pairs
        completed                         60       40
        exposures in a pair            92.3%    61.5%
        a field's nights with a pair  100.0%    25.0%

      """)
  })
}

fn forty_nights() -> Survey {
  Survey { ..ten_nights(), first_night: date("2027-01-10"), nights: 40, revisit_nights: 2 }
}

// One field sets during those 40 nights, one rises, and the moon passes the third.
const changing_fields = "name,ra,dec\nsetting,6,-30\nrising,263.25,-30\nmoonlit,120,27\n"

test "a field is judged on the nights when it's up, even if the moon is in the way" with scenarios {
  with_tool(() => {
    expect play(forty_nights(), changing_fields) == printed("""
      40 nights from 2027-01-10, with 300.4 dark hours and weather seed 1
      3 fields

                                       first  cadence
      Share of the dark time
        exposing                       32.5%    32.5%
        moving                          0.3%     0.3%
        changing filters                0.0%     0.0%
        idle                           67.3%    67.3%
        closed                          0.0%     0.0%

      Stacked depth, in magnitudes
        r, median field                24.77    24.77
        r, 10th percentile             24.49    24.49
        r, share of exposing          100.0%   100.0%

      Visits
        exposures                        195      195
        fields never visited               0        0
        nights seen, median field         11       11
        nights seen, 10th percentile      10       10
        up to date, all fields         75.3%    75.3%
        up to date, 10th percentile    55.0%    55.0%

      Gaps between visits, in nights
        median                             1        1
        90th percentile                    1        1
        longest                            4        4
        2 or fewer                     98.1%    98.1%

      Same-night pairs
        completed                         74       74
        exposures in a pair            75.9%    75.9%
        a field's nights with a pair   74.5%    74.5%

      """)
  })
}

test "the table of fields has the nights up and up to date, after the pairs" with scenarios {
  with_tool(() => {
    expect play(forty_nights(), changing_fields, "--out run").exit_code == 0
    for strategy in ["first", "cadence"] {
      path = "run/{strategy}-fields.csv"
      expect read_file(path) is some(text)
        and text.lines()[0].ends_with(",pairs,nights_up,nights_up_to_date,depth_r")
      expect table_rows(path).map(row => row[8..10].join(" ")) == ["20 11", "17 11", "40 36"]
    }
  })
}

test "the nights up don't depend on the strategy, the weather or the moon" (
  seed: Int,
  is_cloudy: Bool,
  is_moon_avoided: Bool,
) with scenarios {
  set_time_limit(120s)
  var survey = forty_nights()
  survey.weather.closed_fraction = if is_cloudy { [0.7] } else { [0.2] }
  survey.telescope.min_moon_distance = if is_moon_avoided { 120.0 } else { 0.0 }
  with_tool(() => {
    expect play(survey, changing_fields, "--seed={seed} --out run").exit_code == 0
    for strategy in ["first", "cadence"] {
      rows = table_rows("run/{strategy}-fields.csv")
      expect rows.map(row => row[8]) == ["20", "17", "40"]
      for row in rows { expect number(row[4]) <= number(row[9]) <= number(row[8]) }
    }
  })
}

test "a field that's always too low doesn't move the percentiles that leave it out" with scenarios {
  with_tool(() => {
    write_file("southern", "name,ra,dec\nCDFS,53.1,-28.1\nCOSMOS,150.1,2.2\n")
    percentiles = ["fields", "southern"].map(fields => {
      report = run_command("survey {fields} --nights 3").stdout
      Text(report.lines().filter(line => line.contains("percentile  ")).join("\n"))
    })

    expect percentiles[0].contains("g, 10th percentile")
    expect percentiles[0] == percentiles[1]
  })
}

test "a field that's high enough only by day is left out of the percentiles" with scenarios {
  fields = "name,ra,dec\na,105,-50\nb,60,-20\nday,285,-20\nnorth,100,70\n"
  with_tool(() => {
    expect play(ten_nights(), fields) == printed("""
      10 nights from 2027-01-01, with 68.5 dark hours and weather seed 1
      4 fields, with 2 never up and left out of the percentiles

                                       first  cadence
      Share of the dark time
        exposing                       94.9%    94.9%
        moving                          0.4%     0.6%
        changing filters                0.0%     0.0%
        idle                            4.7%     4.5%
        closed                          0.0%     0.0%

      Stacked depth, in magnitudes
        r, median field                    -    25.22
        r, 10th percentile                 -    25.22
        r, share of exposing          100.0%   100.0%

      Visits
        exposures                        130      130
        fields never visited               3        2
        nights seen, median field          0       10
        nights seen, 10th percentile       0       10
        up to date, all fields         50.0%   100.0%
        up to date, 10th percentile     0.0%   100.0%

      Gaps between visits, in nights
        median                             1        1
        90th percentile                    1        1
        longest                            1        1
        3 or fewer                    100.0%   100.0%

      Same-night pairs
        completed                         60       50
        exposures in a pair            92.3%    76.9%
        a field's nights with a pair  100.0%    50.0%

      """)
  })
}

test "the percentiles rank just the fields that are up on some night" (
  places: [(u8, i8); 12],
  month: time.Month,
  latitude: i8,
) with scenarios {
  set_time_limit(120s)
  listed = List.filled_by(12, at => "f{at},{1.4 * F64(places[at].0)},{0.7 * F64(places[at].1)}")
  var survey = ten_nights()
  survey.first_night = time.Date { year: 2027, month, day: 1 }
  survey.site.latitude = 0.7 * F64(latitude)
  with_tool(() => {
    report = play(survey, "name,ra,dec\n{listed.join("\n")}\n", "--out run").stdout
    for column, strategy in ["first", "cadence"] {
      up = table_rows("run/{strategy}-fields.csv").filter(row => number(row[8]) > 0)
      seen = up.map(row => number(row[4])).sorted()
      depths = up.map(row => row[10].to_float()).sorted_by(depth => depth else 0.0)
      for (label, rank) in [("median field", 50), ("10th percentile", 10)] {
        at = (up.size * rank).ceil_div(100) - 1
        expect cells_of(report, "nights seen, {label}")[column].to_int() == seen.get(at)
        cell = cells_of(report, "r, {label}")[column]
        if not up.is_empty() and depths[at] is some(depth) {
          // The report has two decimals, and the table three.
          expect cell.to_float() is some(shown) and shown.is_near(depth, 0.0056)
        } else {
          expect cell == "-"
        }
      }

      left_out = ", with {12 - up.size} never up and left out of the percentiles"
      expect report.lines()[1] == "12 fields{if up.size == 12 { "" } else { left_out }}"
    }
  })
}

test "a field that's up is ranked, even if the dome never opens" with scenarios {
  // These are the last three nights that may be played, with the highest sun that's allowed.
  var survey = Survey {
    ..ten_nights(),
    first_night: date("2200-12-29"),
    nights: 3,
    night_sun_altitude: -12.0,
  }

  survey.weather.closed_fraction = [1.0]
  with_tool(() => {
    expect play(survey, "name,ra,dec\na,100,-30\nday,285,-20\n") == printed("""
      3 nights from 2200-12-29, with 23.8 dark hours and weather seed 1
      2 fields, with 1 never up and left out of the percentiles

                                       first  cadence
      Share of the dark time
        exposing                        0.0%     0.0%
        moving                          0.0%     0.0%
        changing filters                0.0%     0.0%
        idle                            0.0%     0.0%
        closed                        100.0%   100.0%

      Stacked depth, in magnitudes
        r, median field                    -        -
        r, 10th percentile                 -        -
        r, share of exposing               -        -

      Visits
        exposures                          0        0
        fields never visited               2        2
        nights seen, median field          0        0
        nights seen, 10th percentile       0        0
        up to date, all fields          0.0%     0.0%
        up to date, 10th percentile     0.0%     0.0%

      Gaps between visits, in nights
        median                             -        -
        90th percentile                    -        -
        longest                            -        -
        3 or fewer                         -        -

      Same-night pairs
        completed                          0        0
        exposures in a pair                -        -
        a field's nights with a pair       -        -

      """)
  })
}

test "with no darkness no field is up, and there's nothing to rank" with scenarios {
  survey = Survey {
    ..ten_nights(),
    first_night: date("1800-01-01"),
    nights: 3,
    site: Site { latitude: -90.0, longitude: 0.0 },
  }

  with_tool(() => {
    expect play(survey, "name,ra,dec\na,100,-60\nb,200,-80\n") == printed("""
      3 nights from 1800-01-01, with 0.0 dark hours and weather seed 1
      2 fields, with 2 never up and left out of the percentiles

                                      first  cadence
      Share of the dark time
        exposing                          -        -
        moving                            -        -
        changing filters                  -        -
        idle                              -        -
        closed                            -        -

      Stacked depth, in magnitudes
        r, median field                   -        -
        r, 10th percentile                -        -
        r, share of exposing              -        -

      Visits
        exposures                         0        0
        fields never visited              2        2
        nights seen, median field         -        -
        nights seen, 10th percentile      -        -
        up to date, all fields            -        -
        up to date, 10th percentile       -        -

      Gaps between visits, in nights
        median                            -        -
        90th percentile                   -        -
        longest                           -        -
        3 or fewer                        -        -

      Same-night pairs
        completed                         0        0
        exposures in a pair               -        -
        a field's nights with a pair      -        -

      """)
  })
}
