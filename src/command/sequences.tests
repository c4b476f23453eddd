// Groups whose fields are taken in sequences of filters.
import server/scenarios
import ../depth { Filter }
import ../fixtures { goals }
import ../group { Group }
import ../main { with_tool }
import ../survey { Strategy, Survey, Weights }
import ../telescope { Telescope }
import ./surveys { even_and_shared, g, i, play, play_json, printed, quick, r, steady, with_setting }

const regular = Strategy { name: "regular", weights: Weights { revisit: 1.0 } }

fn deep_in_twos() -> Survey {
  Survey {
    ..steady(),
    telescope: Telescope { ..quick, filter_change_seconds: 150 },
    filters: [g(1800), r(1800)],
    groups: [Group { name: "wide" }, Group { name: "deep", exposures_per_filter: 2 }],
    strategies: [
      even_and_shared,
      Strategy { name: "lazy", weights: Weights { revisit: 1.0, filter_change: 10.0 } },
    ],
  }
}

const two_of_each = """
  name,ra,dec,group
  d1,109,-52,deep
  d2,106,-41,deep
  w1,99,-38,wide
  w2,116,-33,wide
  """

test "a sequence changes filters whatever the weights, and counts toward pairs" with scenarios {
  with_tool(() => {
    expect play(deep_in_twos(), two_of_each) == printed("""
      2 nights from 2027-01-06, with 13.7 dark hours and weather seed 1
      4 fields

                                          shared        lazy
      Share of the dark time
        exposing                           94.7%       94.7%
        moving                              0.3%        0.3%
        changing filters                    1.8%        1.8%
        idle                                3.2%        3.2%
        closed                              0.0%        0.0%

      Stacked depth, in magnitudes
        g, median field                    24.93       24.37
        g, 10th percentile                 24.91       24.32
        g, share of exposing               76.9%       50.0%
        r, median field                        -       23.97
        r, 10th percentile                     -       23.91
        r, share of exposing               23.1%       50.0%

      Visits
        exposures                             26          26
        fields never visited                   0           0
        nights seen, median field              2           2
        nights seen, 10th percentile           2           2
        up to date, all fields            100.0%      100.0%
        up to date, 10th percentile       100.0%      100.0%

      Gaps between visits, in nights
        median                                 1           1
        90th percentile                        1           1
        longest                                1           1
        3 or fewer                        100.0%      100.0%

      Same-night pairs
        completed                              9          10
        exposures in a pair                69.2%       76.9%
        a field's nights with a pair       75.0%       50.0%

      Group wide
        hours charged                        6.1         2.0
        share of charged time              45.9%       15.1%
        g, median field                    25.22       24.32
        g, 10th percentile                 25.22       24.32
        r, median field                        -       23.91
        r, 10th percentile                     -       23.91
        up to date, all fields            100.0%      100.0%
        up to date, 10th percentile       100.0%      100.0%
        pairs completed                        2           0
        last night exposed            2027-01-07  2027-01-07

      Group deep
        hours charged                        7.2        11.3
        share of charged time              54.1%       84.9%
        g, median field                    24.91       25.12
        g, 10th percentile                 24.91       25.12
        r, median field                    24.30       24.72
        r, 10th percentile                 24.30       24.72
        up to date, all fields            100.0%      100.0%
        up to date, 10th percentile       100.0%      100.0%
        pairs completed                        7          10
        last night exposed            2027-01-07  2027-01-07

      """)
  })
}

test "a bad exposures_per_filter is refused by name" with scenarios {
  survey = with_setting(deep_in_twos(), ["groups", "1", "exposures_per_filter"], each("0", "1.5"))
  with_tool(() => {
    result = play_json(survey, two_of_each)
    expect (result.exit_code, result.stdout) == (2, "")
    expect result.stderr.starts_with(`skysim: steady: "groups[1].exposures_per_filter": `)
  })
}

test "a sequence follows the survey's order of filters, and not the group's" with scenarios {
  survey = Survey {
    ..steady(),
    filters: [g(1500), Filter { ..r(1800), share: 4.0 }, Filter { ..i(2400), share: 2.0 }],
    groups: [Group { name: "deep", filters: ["i", "r", "g"], exposures_per_filter: 3 }],
    strategies: [Strategy { name: "banded", weights: Weights { filter_share: 1.0, revisit: 1.0 } }],
  }

  fields = "name,ra,dec,group\nd1,107,-46,deep\nd2,96,-41,deep\n"
  with_tool(() => {
    expect play(survey, fields) == printed("""
      2 nights from 2027-01-06, with 13.7 dark hours and weather seed 1
      2 fields

                                          banded
      Share of the dark time
        exposing                           97.1%
        moving                              0.3%
        changing filters                    2.2%
        idle                                0.4%
        closed                              0.0%

      Stacked depth, in magnitudes
        g, median field                    24.21
        g, 10th percentile                 24.21
        g, share of exposing               25.0%
        r, median field                    24.67
        r, 10th percentile                 24.67
        r, share of exposing               45.0%
        i, median field                        -
        i, 10th percentile                     -
        i, share of exposing               30.0%

      Visits
        exposures                             26
        fields never visited                   0
        nights seen, median field              2
        nights seen, 10th percentile           2
        up to date, all fields            100.0%
        up to date, 10th percentile       100.0%

      Gaps between visits, in nights
        median                                 1
        90th percentile                        1
        longest                                1
        3 or fewer                        100.0%

      Same-night pairs
        completed                             12
        exposures in a pair                92.3%
        a field's nights with a pair      100.0%

      Group deep
        hours charged                       13.7
        share of charged time             100.0%
        g, median field                    24.21
        g, 10th percentile                 24.21
        r, median field                    24.67
        r, 10th percentile                 24.67
        i, median field                        -
        i, 10th percentile                     -
        up to date, all fields            100.0%
        up to date, 10th percentile       100.0%
        pairs completed                       12
        last night exposed            2027-01-07

      """)
  })
}

test "a sequence may be longer than the night, and what dawn drops isn't made up" with scenarios {
  survey = Survey {
    ..steady(),
    nights: 3,
    filters: [g(3600), r(3600), i(600)],
    groups: [
      Group { name: "deep", exposures_per_filter: 4 },
      Group { name: "wide", filters: ["i"] },
    ],
    strategies: [regular],
  }

  fields = "name,ra,dec,group\nd1,107,-46,deep\nd2,96,-41,deep\nw1,111,-48,wide\n"
  with_tool(() => {
    expect play(survey, fields) == printed("""
      3 nights from 2027-01-06, with 20.6 dark hours and weather seed 1
      3 fields

                                         regular
      Share of the dark time
        exposing                           97.0%
        moving                              0.2%
        changing filters                    1.3%
        idle                                1.5%
        closed                              0.0%

      Stacked depth, in magnitudes
        g, median field                        -
        g, 10th percentile                     -
        g, share of exposing               60.0%
        r, median field                        -
        r, 10th percentile                     -
        r, share of exposing               30.0%
        i, median field                    23.10
        i, 10th percentile                     -
        i, share of exposing               10.0%

      Visits
        exposures                             30
        fields never visited                   0
        nights seen, median field              3
        nights seen, 10th percentile           1
        up to date, all fields             88.9%
        up to date, 10th percentile        66.7%

      Gaps between visits, in nights
        median                                 1
        90th percentile                        1
        longest                                1
        3 or fewer                        100.0%

      Same-night pairs
        completed                              5
        exposures in a pair                33.3%
        a field's nights with a pair       42.9%

      Group deep
        hours charged                       20.1
        share of charged time              99.2%
        g, median field                        -
        g, 10th percentile                     -
        r, median field                        -
        r, 10th percentile                     -
        i, median field                        -
        i, 10th percentile                     -
        up to date, all fields            100.0%
        up to date, 10th percentile       100.0%
        pairs completed                        5
        last night exposed            2027-01-08

      Group wide
        hours charged                        0.2
        share of charged time               0.8%
        i, median field                    23.10
        i, 10th percentile                 23.10
        up to date, all fields             66.7%
        up to date, 10th percentile        66.7%
        pairs completed                        0
        last night exposed            2027-01-07

      """)
  })
}

test "each group has sequences of its own length, in its own filters" with scenarios {
  weights = Weights { group_share: 1.0, revisit: 1.0, filter_change: 0.01 }
  survey = Survey {
    ..steady(),
    telescope: Telescope { ..quick, filter_change_seconds: 90 },
    filters: [g(1800), r(1800), i(1800)],
    groups: [
      Group { name: "colors", filters: ["g", "i"], exposures_per_filter: 1 },
      Group { name: "bursts", filters: ["r"], exposures_per_filter: 3 },
    ],
    strategies: [Strategy { name: "shared", weights }],
  }

  fields = """
    name,ra,dec,group
    c1,99,-51,colors
    c2,97,-41,colors
    b1,98,-48,bursts
    b2,109,-48,bursts
    """
  with_tool(() => {
    expect play(survey, fields) == printed("""
      2 nights from 2027-01-06, with 13.7 dark hours and weather seed 1
      4 fields

                                          shared
      Share of the dark time
        exposing                           94.7%
        moving                              0.3%
        changing filters                    2.9%
        idle                                2.1%
        closed                              0.0%

      Stacked depth, in magnitudes
        g, median field                    24.75
        g, 10th percentile                 24.75
        g, share of exposing               23.1%
        r, median field                    24.88
        r, 10th percentile                 24.88
        r, share of exposing               50.0%
        i, median field                    23.84
        i, 10th percentile                 23.84
        i, share of exposing               26.9%

      Visits
        exposures                             26
        fields never visited                   0
        nights seen, median field              2
        nights seen, 10th percentile           2
        up to date, all fields            100.0%
        up to date, 10th percentile       100.0%

      Gaps between visits, in nights
        median                                 1
        90th percentile                        1
        longest                                1
        3 or fewer                        100.0%

      Same-night pairs
        completed                             10
        exposures in a pair                76.9%
        a field's nights with a pair      100.0%

      Group colors
        hours charged                        6.8
        share of charged time              50.6%
        g, median field                    24.75
        g, 10th percentile                 24.75
        i, median field                    23.84
        i, 10th percentile                 23.84
        up to date, all fields            100.0%
        up to date, 10th percentile       100.0%
        pairs completed                        6
        last night exposed            2027-01-07

      Group bursts
        hours charged                        6.6
        share of charged time              49.4%
        r, median field                    24.88
        r, 10th percentile                 24.88
        up to date, all fields            100.0%
        up to date, 10th percentile       100.0%
        pairs completed                        4
        last night exposed            2027-01-07

      """)
  })
}

test "a sequence passes over a filter that has reached its goal" with scenarios {
  survey = Survey {
    ..steady(),
    telescope: Telescope { ..quick, filter_change_seconds: 180 },
    filters: [g(1680), r(1680), i(1680)],
    groups: [Group { name: "deep", depth_goals: goals([("g", 24.5)]), exposures_per_filter: 3 }],
    strategies: [regular],
  }

  fields = "name,ra,dec,group\nd1,99,-47,deep\nd2,114,-40,deep\n"
  with_tool(() => {
    expect play(survey, fields) == printed("""
      2 nights from 2027-01-06, with 13.7 dark hours and weather seed 1
      2 fields

                                         regular
      Share of the dark time
        exposing                           95.2%
        moving                              0.3%
        changing filters                    3.6%
        idle                                0.9%
        closed                              0.0%

      Stacked depth, in magnitudes
        g, median field                    24.56
        g, 10th percentile                 24.56
        g, share of exposing               14.3%
        r, median field                    24.91
        r, 10th percentile                 24.91
        r, share of exposing               50.0%
        i, median field                    24.14
        i, 10th percentile                 24.14
        i, share of exposing               35.7%

      Visits
        exposures                             28
        fields never visited                   0
        nights seen, median field              2
        nights seen, 10th percentile           2
        up to date, all fields            100.0%
        up to date, 10th percentile       100.0%

      Gaps between visits, in nights
        median                                 1
        90th percentile                        1
        longest                                1
        3 or fewer                        100.0%

      Same-night pairs
        completed                             14
        exposures in a pair               100.0%
        a field's nights with a pair      100.0%

      Group deep
        hours charged                       13.6
        share of charged time             100.0%
        g, median field                    24.56
        g, 10th percentile                 24.56
        g, at goal                        100.0%
        r, median field                    24.91
        r, 10th percentile                 24.91
        i, median field                    24.14
        i, 10th percentile                 24.14
        up to date, all fields            100.0%
        up to date, 10th percentile       100.0%
        pairs completed                       14
        last night exposed            2027-01-07

      """)
  })
}

test "a sequence ends at its group's hours, even if a later filter would fit" with scenarios {
  survey = Survey {
    ..steady(),
    telescope: Telescope { ..quick, filter_change_seconds: 180 },
    filters: [g(1500), r(2580), i(520)],
    groups: [
      Group { name: "deep", max_hours: 2, exposures_per_filter: 2 },
      Group { name: "wide", filters: ["r"] },
    ],
    strategies: [regular],
  }

  fields = "name,ra,dec,group\nd1,113,-51,deep\nd2,100,-53,deep\nw1,98,-43,wide\n"
  with_tool(() => {
    expect play(survey, fields) == printed("""
      2 nights from 2027-01-06, with 13.7 dark hours and weather seed 1
      3 fields

                                         regular
      Share of the dark time
        exposing                           91.7%
        moving                              0.2%
        changing filters                    1.1%
        idle                                7.0%
        closed                              0.0%

      Stacked depth, in magnitudes
        g, median field                        -
        g, 10th percentile                     -
        g, share of exposing                6.6%
        r, median field                    23.75
        r, 10th percentile                     -
        r, share of exposing               91.1%
        i, median field                        -
        i, 10th percentile                     -
        i, share of exposing                2.3%

      Visits
        exposures                             20
        fields never visited                   0
        nights seen, median field              1
        nights seen, 10th percentile           1
        up to date, all fields            100.0%
        up to date, 10th percentile       100.0%

      Gaps between visits, in nights
        median                                 1
        90th percentile                        1
        longest                                1
        3 or fewer                        100.0%

      Same-night pairs
        completed                              8
        exposures in a pair                80.0%
        a field's nights with a pair       75.0%

      Group deep
        hours charged                        1.9
        share of charged time              15.2%
        g, median field                        -
        g, 10th percentile                     -
        r, median field                        -
        r, 10th percentile                     -
        i, median field                        -
        i, 10th percentile                     -
        up to date, all fields            100.0%
        up to date, 10th percentile       100.0%
        pairs completed                        1
        last night exposed            2027-01-06

      Group wide
        hours charged                       10.8
        share of charged time              84.8%
        r, median field                    25.34
        r, 10th percentile                 25.34
        up to date, all fields            100.0%
        up to date, 10th percentile       100.0%
        pairs completed                        7
        last night exposed            2027-01-07

      """)
  })
}

test "a sequence ends as its field sets" with scenarios {
  survey = Survey {
    ..steady(),
    telescope: Telescope { ..quick, filter_change_seconds: 90 },
    filters: [g(1620), r(1620), i(1620)],
    groups: [Group { name: "deep", exposures_per_filter: 2 }],
    strategies: [regular],
  }

  fields = "name,ra,dec,group\nsetting,8,-31,deep\nhigh,100,-55,deep\n"
  with_tool(() => {
    expect play(survey, fields) == printed("""
      2 nights from 2027-01-06, with 13.7 dark hours and weather seed 1
      2 fields

                                         regular
      Share of the dark time
        exposing                           91.8%
        moving                              0.3%
        changing filters                    2.7%
        idle                                5.2%
        closed                              0.0%

      Stacked depth, in magnitudes
        g, median field                    24.64
        g, 10th percentile                 24.64
        g, share of exposing               42.9%
        r, median field                    23.63
        r, 10th percentile                 23.63
        r, share of exposing               35.7%
        i, median field                        -
        i, 10th percentile                     -
        i, share of exposing               21.4%

      Visits
        exposures                             28
        fields never visited                   0
        nights seen, median field              2
        nights seen, 10th percentile           2
        up to date, all fields            100.0%
        up to date, 10th percentile       100.0%

      Gaps between visits, in nights
        median                                 1
        90th percentile                        1
        longest                                1
        3 or fewer                        100.0%

      Same-night pairs
        completed                             12
        exposures in a pair                85.7%
        a field's nights with a pair      100.0%

      Group deep
        hours charged                       13.0
        share of charged time             100.0%
        g, median field                    24.64
        g, 10th percentile                 24.64
        r, median field                    23.63
        r, 10th percentile                 23.63
        i, median field                        -
        i, 10th percentile                     -
        up to date, all fields            100.0%
        up to date, 10th percentile       100.0%
        pairs completed                       12
        last night exposed            2027-01-07

      """)
  })
}
