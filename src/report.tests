import ./coverage { Coverage }
import ./fixtures { expose, small_survey }
import ./group { Group }
import ./timesheet { Span, Tally }

test "percentiles are by nearest rank" {
  tens = List.filled_by(10, at => (at + 1) * 10)
  expect [10, 11, 50, 90, 100].map(rank => percentile(tens, rank)) == [10, 20, 50, 90, 100]
  expect percentile([7], 10) == 7
  expect percentile(tens[..0], 50) is none
}

// Field 0 is seen on nights 0, 1 and 8, with a pair on the first. Field 1 is seen on nights 1
// and 4.
fn busy(group_of: [Size] = [0, 0, 0, 0], group_count: Size = 1) -> Outcome {
  var coverage = Coverage(group_of, group_count, 2, small_survey().pair_window)
  for (night, second, field) in [
    (0, 0, 0),
    (0, 1500, 0),
    (1, 0, 0),
    (1, 400, 1),
    (4, 0, 1),
    (8, 0, 0),
  ] {
    if night != coverage.night { coverage.begin_night(night) }
    _ = expose(edit coverage, field, night * 86_400 + second, effective_seconds: 1500.0)
  }

  tally = Tally { exposing: 1800, moving: 360, changing_filters: 72, idle: 1368, closed: 3600 }
  Outcome { strategy: "busy", tally, coverage }
}

test "the report's numbers match a season worked out by hand" {
  survey = small_survey()
  fields = [("a", -30.0), ("b", -40.0), ("neglected", -50.0), ("north", 60.0)].map(
    ((name, dec)) => Field { name, ra: 10.0, dec }
  )
  night = Night { date: survey.first_night, noon: 0, dark: [Span { start: 0, end: 7200 }] }
  lazy = Outcome {
    strategy: "lazy",
    tally: Tally { idle: 3600, closed: 3600 },
    coverage: Coverage([0, 0, 0, 0], 1, 2, survey.pair_window),
  }

  // The first field is up to date on nights 0 to 3 and 8, and the second on nights 1 to 5.
  visible = ["uuuuuuuuu", "uuuuuu---", "-------uu", "---------"].map(
    nights => nights.bytes.map(letter => letter == 'u')
  )

  expect render(survey, fields, [night], visible, [busy(), lazy]) == """
    1 night from 2027-01-10, with 2.0 dark hours and weather seed 1
    4 fields, with 1 never up and left out of the percentiles

                                      busy   lazy
    Share of the dark time
      exposing                       25.0%   0.0%
      moving                          5.0%   0.0%
      changing filters                1.0%   0.0%
      idle                           19.0%  50.0%
      closed                         50.0%  50.0%

    Stacked depth, in magnitudes
      g, median field                25.75      -
      g, 10th percentile                 -      -
      g, share of exposing          100.0%      -
      z, median field                    -      -
      z, 10th percentile                 -      -
      z, share of exposing            0.0%      -

    Visits
      exposures                          6      0
      fields never visited               2      4
      nights seen, median field          2      0
      nights seen, 10th percentile       0      0
      up to date, all fields         58.8%   0.0%
      up to date, 10th percentile     0.0%   0.0%

    Gaps between visits, in nights
      median                             3      -
      90th percentile                    7      -
      longest                            7      -
      3 or fewer                     66.7%      -

    Same-night pairs
      completed                          1      0
      exposures in a pair            33.3%      -
      a field's nights with a pair   20.0%      -

    """
}

test "fields are ranked by their share of nights up to date, and pooled by their nights" {
  // Of eleven fields that are up, the second worst is the 10th percentile.
  fields = List.filled(8, Upkeep { nights_up: 1, nights_up_to_date: 1 })
    + [(0, 0), (30, 10), (4, 2), (50, 5)].map(((nights_up, nights_up_to_date)) => Upkeep {
      nights_up,
      nights_up_to_date,
    })

  expect upkeep_cells(fields).map(((_, cell)) => cell) == ["27.2%", "33.3%"]
  expect upkeep_cells([Upkeep {}]).map(((_, cell)) => cell) == ["-", "-"]
}

test "a group's section covers its own fields, and has no values if none is ever up" {
  survey = Survey { ..small_survey(), groups: ["rest", "one", "north"].map(name => Group { name }) }
  coverage = busy([1, 0, 0, 2], 3).coverage
  kept = [(9, 5), (6, 5), (2, 0), (0, 0)].map(((nights_up, nights_up_to_date)) => Upkeep {
    nights_up,
    nights_up_to_date,
  })

  (number, expected) = each(
    (0, "0.2 33.3% - - - - 62.5% 0.0% 0 2027-01-14"),
    (1, "0.3 66.7% 26.13 26.13 - - 55.6% 55.6% 1 2027-01-18"),
    (2, "0.0 0.0% - - - - - - 0 -"),
  )

  cells = group_cells(survey, number, [0, 1, 2], kept, coverage)
  expect cells[2..].map(((_, cell)) => cell).join(" ") == expected
}
