// How the time is divided among groups and filters that have shares.
import server/scenarios
import ../depth { Filter }
import ../group { Group }
import ../main { with_tool }
import ../survey { Strategy, Survey, Weights }
import ../telescope { Telescope }
import ./groups { six_nights, wide_and_deep }
import ./surveys { even, even_and_shared, g, i, play, printed, quick, r, steady }

test "group_share gives each group its share, where evenness alone doesn't" with scenarios {
  survey = Survey {
    ..six_nights(),
    groups: [Group { name: "wide" }, Group { name: "deep", share: 3.0 }],
    strategies: [even, even_and_shared],
  }

  with_tool(() => {
    expect play(survey, wide_and_deep) == printed("""
      6 nights from 2027-01-04, with 41.2 dark hours and weather seed 1
      5 fields

                                            even      shared
      Share of the dark time
        exposing                           94.7%       94.7%
        moving                              0.3%        0.3%
        changing filters                    0.0%        0.0%
        idle                                5.0%        5.0%
        closed                              0.0%        0.0%

      Stacked depth, in magnitudes
        r, median field                    25.62       24.90
        r, 10th percentile                     -       24.88
        r, share of exposing              100.0%      100.0%

      Visits
        exposures                             78          78
        fields never visited                   2           0
        nights seen, median field              6           6
        nights seen, 10th percentile           0           6
        up to date, all fields             60.0%      100.0%
        up to date, 10th percentile         0.0%      100.0%

      Gaps between visits, in nights
        median                                 1           1
        90th percentile                        1           1
        longest                                1           1
        3 or fewer                        100.0%      100.0%

      Same-night pairs
        completed                              0           3
        exposures in a pair                 0.0%        7.7%
        a field's nights with a pair        0.0%       10.0%

      Group wide
        hours charged                       39.1        10.0
        share of charged time             100.0%       25.6%
        r, median field                    25.63       24.90
        r, 10th percentile                 25.62       24.88
        up to date, all fields            100.0%      100.0%
        up to date, 10th percentile       100.0%      100.0%
        pairs completed                        0           0
        last night exposed            2027-01-09  2027-01-09

      Group deep
        hours charged                        0.0        29.1
        share of charged time               0.0%       74.4%
        r, median field                        -       25.68
        r, 10th percentile                     -       25.68
        up to date, all fields              0.0%      100.0%
        up to date, 10th percentile         0.0%      100.0%
        pairs completed                        0           3
        last night exposed                     -  2027-01-09

      """)
  })
}

test "a group that has spent its hours doesn't distort the others' shares" with scenarios {
  survey = Survey {
    ..steady(),
    nights: 4,
    filters: [r(1260)],
    groups: [
      Group { name: "big", share: 9.0 },
      Group { name: "small", share: 1.0 },
      Group { name: "spent", share: 10.0, max_hours: 1 },
    ],
    strategies: [Strategy { name: "shared", weights: Weights { group_share: 1.0 } }],
  }

  fields = "name,ra,dec,group\nb1,111,-30,big\ns1,107,-44,small\nx1,107,-50,spent\n"
  with_tool(() => {
    expect play(survey, fields) == printed("""
      4 nights from 2027-01-06, with 27.5 dark hours and weather seed 1
      3 fields

                                          shared
      Share of the dark time
        exposing                           96.6%
        moving                              0.4%
        changing filters                    0.0%
        idle                                3.0%
        closed                              0.0%

      Stacked depth, in magnitudes
        r, median field                    24.99
        r, 10th percentile                 24.13
        r, share of exposing              100.0%

      Visits
        exposures                             76
        fields never visited                   0
        nights seen, median field              4
        nights seen, 10th percentile           1
        up to date, all fields             91.7%
        up to date, 10th percentile        75.0%

      Gaps between visits, in nights
        median                                 1
        90th percentile                        1
        longest                                1
        3 or fewer                        100.0%

      Same-night pairs
        completed                             32
        exposures in a pair                84.2%
        a field's nights with a pair       55.6%

      Group big
        hours charged                       23.2
        share of charged time              86.8%
        r, median field                    26.16
        r, 10th percentile                 26.16
        up to date, all fields            100.0%
        up to date, 10th percentile       100.0%
        pairs completed                       31
        last night exposed            2027-01-09

      Group small
        hours charged                        2.8
        share of charged time              10.5%
        r, median field                    24.99
        r, 10th percentile                 24.99
        up to date, all fields            100.0%
        up to date, 10th percentile       100.0%
        pairs completed                        0
        last night exposed            2027-01-09

      Group spent
        hours charged                        0.7
        share of charged time               2.6%
        r, median field                    24.13
        r, 10th percentile                 24.13
        up to date, all fields             75.0%
        up to date, 10th percentile        75.0%
        pairs completed                        1
        last night exposed            2027-01-06

      """)
  })
}

test "a group that has set takes its share with it, and those of its own filters" with scenarios {
  weights = Weights { group_share: 10.0, filter_share: 1.0, move: 1.0, filter_change: 0.01 }
  survey = Survey {
    ..steady(),
    nights: 3,
    telescope: Telescope { ..quick, filter_change_seconds: 180 },
    filters: [Filter { ..g(1240), share: 4.3 }, r(1240), Filter { ..i(1240), share: 5.0 }],
    groups: [
      Group { name: "big", filters: ["g", "r"], share: 4.0 },
      Group { name: "small", filters: ["g", "r"] },
      Group { name: "early", filters: ["i"], share: 5.0 },
    ],
    strategies: [Strategy { name: "shared", weights }],
  }

  fields = "name,ra,dec,group\nb1,112,-41,big\ns1,114,-37,small\ne1,3,-35,early\n"
  with_tool(() => {
    expect play(survey, fields) == printed("""
      3 nights from 2027-01-06, with 20.6 dark hours and weather seed 1
      3 fields

                                          shared
      Share of the dark time
        exposing                           90.2%
        moving                              0.4%
        changing filters                    5.1%
        idle                                4.3%
        closed                              0.0%

      Stacked depth, in magnitudes
        g, median field                    25.06
        g, 10th percentile                 25.06
        g, share of exposing               70.4%
        r, median field                    24.66
        r, 10th percentile                 24.66
        r, share of exposing               16.7%
        i, median field                    23.94
        i, 10th percentile                 23.94
        i, share of exposing               13.0%

      Visits
        exposures                             54
        fields never visited                   0
        nights seen, median field              3
        nights seen, 10th percentile           3
        up to date, all fields            100.0%
        up to date, 10th percentile       100.0%

      Gaps between visits, in nights
        median                                 1
        90th percentile                        1
        longest                                1
        3 or fewer                        100.0%

      Same-night pairs
        completed                             20
        exposures in a pair                74.1%
        a field's nights with a pair       55.6%

      Group big
        hours charged                       13.6
        share of charged time              68.9%
        g, median field                    26.21
        g, 10th percentile                 26.21
        r, median field                    24.66
        r, 10th percentile                 24.66
        up to date, all fields            100.0%
        up to date, 10th percentile       100.0%
        pairs completed                       18
        last night exposed            2027-01-08

      Group small
        hours charged                        3.6
        share of charged time              18.1%
        g, median field                    25.06
        g, 10th percentile                 25.06
        r, median field                    24.77
        r, 10th percentile                 24.77
        up to date, all fields            100.0%
        up to date, 10th percentile       100.0%
        pairs completed                        0
        last night exposed            2027-01-08

      Group early
        hours charged                        2.6
        share of charged time              13.0%
        i, median field                    23.94
        i, 10th percentile                 23.94
        up to date, all fields            100.0%
        up to date, 10th percentile       100.0%
        pairs completed                        2
        last night exposed            2027-01-08

      """)
  })
}

test "a group that rises late catches up on its share" with scenarios {
  survey = Survey {
    ..steady(),
    nights: 3,
    telescope: Telescope { ..quick, filter_change_seconds: 150 },
    filters: [r(1500)],
    groups: [Group { name: "always", share: 2.0 }, Group { name: "late", share: 1.0 }],
    strategies: [Strategy { name: "shared", weights: Weights { group_share: 1.0, move: 0.01 } }],
  }

  fields = "name,ra,dec,group\na1,107,-52,always\nl1,177,-25,late\n"
  with_tool(() => {
    expect play(survey, fields) == printed("""
      3 nights from 2027-01-06, with 20.6 dark hours and weather seed 1
      2 fields

                                          shared
      Share of the dark time
        exposing                           97.0%
        moving                              0.3%
        changing filters                    0.0%
        idle                                2.7%
        closed                              0.0%

      Stacked depth, in magnitudes
        r, median field                    25.16
        r, 10th percentile                 25.16
        r, share of exposing              100.0%

      Visits
        exposures                             48
        fields never visited                   0
        nights seen, median field              3
        nights seen, 10th percentile           3
        up to date, all fields            100.0%
        up to date, 10th percentile       100.0%

      Gaps between visits, in nights
        median                                 1
        90th percentile                        1
        longest                                1
        3 or fewer                        100.0%

      Same-night pairs
        completed                             19
        exposures in a pair                79.2%
        a field's nights with a pair      100.0%

      Group always
        hours charged                       13.4
        share of charged time              66.7%
        r, median field                    25.69
        r, 10th percentile                 25.69
        up to date, all fields            100.0%
        up to date, 10th percentile       100.0%
        pairs completed                       13
        last night exposed            2027-01-08

      Group late
        hours charged                        6.7
        share of charged time              33.3%
        r, median field                    25.16
        r, 10th percentile                 25.16
        up to date, all fields            100.0%
        up to date, 10th percentile       100.0%
        pairs completed                        6
        last night exposed            2027-01-08

      """)
  })
}
