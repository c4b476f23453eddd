// A group's own terms, and its part of the report and the tables.
import server/scenarios { read_file }
import ../depth { Filter }
import ../fixtures { goals }
import ../group { Group }
import ../main { with_tool }
import ../survey { Strategy, Survey, Weights }
import ./surveys {
  cadence, cells_of, date, even, first, g, i, number, play, printed, r, refusal, steady, table_rows,
}

pub fn six_nights() -> Survey {
  Survey {
    ..steady(),
    first_night: date("2027-01-04"),
    nights: 6,
    groups: [Group { name: "wide" }, Group { name: "deep" }],
    strategies: [even],
  }
}

pub const wide_and_deep = """
  name,ra,dec,group
  w1,114,-44,wide
  w2,103,-51,wide
  w3,100,-34,wide
  d1,95,-45,deep
  d2,111,-41,deep
  """

test "the table of fields has each one's group, after its name" with scenarios {
  survey = Survey { ..six_nights(), groups: [Group { name: "deep" }, Group { name: "wide" }] }
  with_tool(() => {
    expect play(survey, wide_and_deep, "--out run").exit_code == 0
    expect read_file("run/even-fields.csv") is some(text)
      and text.starts_with("field,group,ra,dec,")
    expect table_rows("run/even-fields.csv").map(row => row[..4].join(",")).join(" ")
      == "w1,wide,114,-44 w2,wide,103,-51 w3,wide,100,-34 d1,deep,95,-45 d2,deep,111,-41"
  })
}

test "a group is charged its exposures' seconds, and has a section of the report" with scenarios {
  with_tool(() => {
    report = play(Survey { ..six_nights(), strategies: [first] }, wide_and_deep, "--out run").stdout
    charged = ["w", "d"].map(
      letter => table_rows("run/first-exposures.csv")
        .filter(row => row[2].starts_with(letter))
        .sum(row => number(row[4]) + number(row[5]))
    )
    expect read_file("run/time.csv") is some(text)
      and text.lines()[0].ends_with(",closed,charged_wide,charged_deep")
      and text.lines()[1].ends_with(",{charged[0]},{charged[1]}")
    expect report.lines().filter(line => line.starts_with("Group")) == ["Group wide", "Group deep"]
    expect cells_of(report, "hours charged") == ["39.1"]
  })
}

test "a group has its own revisit_nights, and its own average for evenness" with scenarios {
  survey = Survey {
    ..steady(),
    first_night: date("2027-01-02"),
    nights: 8,
    filters: [r(7200)],
    groups: [
      Group { name: "slow", revisit_nights: 5 },
      Group { name: "usual" },
      Group { name: "nightly", revisit_nights: 1 },
    ],
    strategies: [
      cadence,
      Strategy { name: "mixed", weights: Weights { revisit: 1.0, evenness: 0.5 } },
    ],
  }

  fields = """
    name,ra,dec,group
    s1,108,-33,slow
    s2,108,-35,slow
    s3,104,-40,slow
    u1,121,-49,usual
    u2,120,-40,usual
    low,100,70,usual
    n1,120,-39,nightly
    n2,100,-39,nightly
    """
  with_tool(() => {
    expect play(survey, fields) == printed("""
      8 nights from 2027-01-02, with 54.8 dark hours and weather seed 1
      8 fields, with 1 never up and left out of the percentiles

                                         cadence       mixed
      Share of the dark time
        exposing                           87.6%       87.6%
        moving                              0.1%        0.1%
        changing filters                    0.0%        0.0%
        idle                               12.3%       12.3%
        closed                              0.0%        0.0%

      Stacked depth, in magnitudes
        r, median field                    24.44       24.46
        r, 10th percentile                 24.28       24.32
        r, share of exposing              100.0%      100.0%

      Visits
        exposures                             24          24
        fields never visited                   1           1
        nights seen, median field              3           3
        nights seen, 10th percentile           2           2
        up to date, all fields             87.5%       87.5%
        up to date, 10th percentile        50.0%       62.5%

      Gaps between visits, in nights
        median                                 2           2
        90th percentile                        5           5
        longest                                5           5
        3 or fewer                         82.4%       82.4%

      Same-night pairs
        completed                              0           0
        exposures in a pair                 0.0%        0.0%
        a field's nights with a pair        0.0%        0.0%

      Group slow
        hours charged                       14.0        14.0
        share of charged time              29.2%       29.2%
        r, median field                    24.32       24.32
        r, 10th percentile                 24.28       24.32
        up to date, all fields            100.0%      100.0%
        up to date, 10th percentile       100.0%      100.0%
        pairs completed                        0           0
        last night exposed            2027-01-09  2027-01-09

      Group usual
        hours charged                       12.0        12.0
        share of charged time              25.0%       25.0%
        r, median field                    24.42       24.42
        r, 10th percentile                 24.42       24.42
        up to date, all fields             87.5%       87.5%
        up to date, 10th percentile        87.5%       87.5%
        pairs completed                        0           0
        last night exposed            2027-01-09  2027-01-09

      Group nightly
        hours charged                       22.0        22.0
        share of charged time              45.8%       45.8%
        r, median field                    24.65       24.78
        r, 10th percentile                 24.65       24.78
        up to date, all fields             68.8%       68.8%
        up to date, 10th percentile        50.0%       62.5%
        pairs completed                        0           0
        last night exposed            2027-01-09  2027-01-09

      """)
  })
}

test "a group is taken only in its filters, and only until it reaches its goals" with scenarios {
  survey = Survey {
    ..steady(),
    first_night: date("2027-01-01"),
    nights: 4,
    filters: [Filter { ..g(1800), depth: 24.5 }, r(1800), i(1800)],
    groups: [
      Group { name: "deep", filters: ["r", "g"], depth_goals: goals([("r", 24.5), ("g", 25.2)]) },
      Group { name: "wide", filters: ["r"] },
    ],
    strategies: [first, Strategy { name: "paired", weights: Weights { pair: 2.0, evenness: 1.0 } }],
  }

  fields = """
    name,ra,dec,group
    d1,95,-47,deep
    d2,95,-38,deep
    d3,118,-54,deep
    day,290,-20,deep
    w1,116,-32,wide
    w2,102,-55,wide
    """
  with_tool(() => {
    expect play(survey, fields) == printed("""
      4 nights from 2027-01-01, with 27.2 dark hours and weather seed 1
      6 fields, with 1 never up and left out of the percentiles

                                           first      paired
      Share of the dark time
        exposing                           95.6%       95.6%
        moving                              0.3%        0.3%
        changing filters                    0.6%        0.6%
        idle                                3.5%        3.5%
        closed                              0.0%        0.0%

      Stacked depth, in magnitudes
        g, median field                    25.24       24.32
        g, 10th percentile                 25.23       24.24
        g, share of exposing               32.7%        5.8%
        r, median field                    24.55       23.91
        r, 10th percentile                     -       23.78
        r, share of exposing               67.3%       94.2%
        i, median field                        -           -
        i, 10th percentile                     -           -
        i, share of exposing                0.0%        0.0%

      Visits
        exposures                             52          52
        fields never visited                   2           1
        nights seen, median field              2           1
        nights seen, 10th percentile           0           1
        up to date, all fields             60.0%       85.0%
        up to date, 10th percentile         0.0%       75.0%

      Gaps between visits, in nights
        median                                 1           1
        90th percentile                        1           1
        longest                                1           1
        3 or fewer                        100.0%      100.0%

      Same-night pairs
        completed                             24          24
        exposures in a pair                92.3%       92.3%
        a field's nights with a pair      100.0%      100.0%

      Group deep
        hours charged                       14.2         3.1
        share of charged time              54.1%       12.0%
        g, median field                    25.24       24.32
        g, 10th percentile                 25.23       24.24
        g, at goal                        100.0%        0.0%
        r, median field                    24.55       23.82
        r, 10th percentile                 24.53       23.78
        r, at goal                        100.0%        0.0%
        up to date, all fields             83.3%       75.0%
        up to date, 10th percentile        75.0%       75.0%
        pairs completed                       13           3
        last night exposed            2027-01-03  2027-01-01

      Group wide
        hours charged                       12.0        23.1
        share of charged time              45.9%       88.0%
        r, median field                        -       25.52
        r, 10th percentile                     -       25.52
        up to date, all fields             25.0%      100.0%
        up to date, 10th percentile         0.0%      100.0%
        pairs completed                       11          21
        last night exposed            2027-01-04  2027-01-04

      """)
  })
}

test "a goal in a filter that the group doesn't use is refused" with scenarios {
  survey = Survey {
    ..steady(),
    filters: [g(1800), r(1800)],
    groups: [
      Group { name: "wide" },
      Group { name: "deep", filters: ["r"], depth_goals: goals([("g", 26.0)]) },
    ],
  }

  with_tool(() => {
    expect play(survey, wide_and_deep)
      == refusal("steady: group deep has a goal in the filter g, which it doesn't use")
  })
}

test "a group may reach its max_hours, but not pass them" with scenarios {
  survey = Survey {
    ..steady(),
    first_night: date("2027-01-04"),
    filters: [Filter { ..g(1794), depth: 24.5 }, r(1794)],
    groups: [
      Group { name: "exact", filters: ["g"], max_hours: 1 },
      Group { name: "short", filters: ["r"], max_hours: 1 },
      Group { name: "none", max_hours: 0 },
    ],
    strategies: [first, even],
  }

  fields = """
    name,ra,dec,group
    a,119,-42,exact
    b,96,-47,exact
    c,125,-39,short
    d,110,-43,short
    e,124,-30,none
    """
  with_tool(() => {
    expect play(survey, fields, "--out run") == printed("""
      2 nights from 2027-01-04, with 13.7 dark hours and weather seed 1
      5 fields

                                           first        even
      Share of the dark time
        exposing                           10.9%       10.9%
        moving                              0.0%        0.0%
        changing filters                    0.2%        0.2%
        idle                               88.8%       88.8%
        closed                              0.0%        0.0%

      Stacked depth, in magnitudes
        g, median field                        -       23.93
        g, 10th percentile                     -           -
        g, share of exposing               66.7%       66.7%
        r, median field                        -           -
        r, 10th percentile                     -           -
        r, share of exposing               33.3%       33.3%

      Visits
        exposures                              3           3
        fields never visited                   3           2
        nights seen, median field              0           1
        nights seen, 10th percentile           0           0
        up to date, all fields             40.0%       60.0%
        up to date, 10th percentile         0.0%        0.0%

      Gaps between visits, in nights
        median                                 -           -
        90th percentile                        -           -
        longest                                -           -
        3 or fewer                             -           -

      Same-night pairs
        completed                              1           0
        exposures in a pair                66.7%        0.0%
        a field's nights with a pair       50.0%        0.0%

      Group exact
        hours charged                        1.0         1.0
        share of charged time              65.2%       65.2%
        g, median field                        -       23.93
        g, 10th percentile                     -       23.93
        up to date, all fields             50.0%      100.0%
        up to date, 10th percentile         0.0%      100.0%
        pairs completed                        1           0
        last night exposed            2027-01-04  2027-01-04

      Group short
        hours charged                        0.5         0.5
        share of charged time              34.8%       34.8%
        r, median field                        -           -
        r, 10th percentile                     -           -
        up to date, all fields             50.0%       50.0%
        up to date, 10th percentile         0.0%        0.0%
        pairs completed                        0           0
        last night exposed            2027-01-04  2027-01-04

      Group none
        hours charged                        0.0         0.0
        share of charged time               0.0%        0.0%
        g, median field                        -           -
        g, 10th percentile                     -           -
        r, median field                        -           -
        r, 10th percentile                     -           -
        up to date, all fields              0.0%        0.0%
        up to date, 10th percentile         0.0%        0.0%
        pairs completed                        0           0
        last night exposed                     -           -

      """)

    expect table_rows("run/time.csv")[1][7..] == ["3600", "1920", "0"]
  })
}

test "an exposure that fits the hours exactly is taken" with scenarios {
  survey = Survey {
    ..steady(),
    filters: [r(54)],
    groups: [Group { name: "all", max_hours: 1 }],
    strategies: [Strategy { name: "plain", weights: Weights {} }],
  }

  with_tool(() => {
    expect play(survey, "name,ra,dec,group\na,72,-21,all\n") == printed("""
      2 nights from 2027-01-06, with 13.7 dark hours and weather seed 1
      1 field

                                           plain
      Share of the dark time
        exposing                            6.7%
        moving                              0.6%
        changing filters                    0.0%
        idle                               92.7%
        closed                              0.0%

      Stacked depth, in magnitudes
        r, median field                    26.20
        r, 10th percentile                 26.20
        r, share of exposing              100.0%

      Visits
        exposures                             61
        fields never visited                   0
        nights seen, median field              1
        nights seen, 10th percentile           1
        up to date, all fields            100.0%
        up to date, 10th percentile       100.0%

      Gaps between visits, in nights
        median                                 -
        90th percentile                        -
        longest                                -
        3 or fewer                             -

      Same-night pairs
        completed                             21
        exposures in a pair                68.9%
        a field's nights with a pair      100.0%

      Group all
        hours charged                        1.0
        share of charged time             100.0%
        r, median field                    26.20
        r, 10th percentile                 26.20
        up to date, all fields            100.0%
        up to date, 10th percentile       100.0%
        pairs completed                       21
        last night exposed            2027-01-06

      """)
  })
}

test "without groups, a group column is ignored and group_share does nothing" with scenarios {
  shared = Strategy { name: "shared", weights: Weights { evenness: 1.0, group_share: 5.0 } }
  survey = Survey {
    ..steady(),
    first_night: date("2027-01-02"),
    nights: 3,
    strategies: [even, shared],
  }

  fields = "name,ra,dec,group\na,113,-30,wide\nb,119,-53,Deep Field\nc,103,-52,\n"
  with_tool(() => {
    expect play(survey, fields, "--out run") == printed("""
      3 nights from 2027-01-02, with 20.4 dark hours and weather seed 1
      3 fields

                                        even  shared
      Share of the dark time
        exposing                       95.5%   95.5%
        moving                          0.3%    0.3%
        changing filters                0.0%    0.0%
        idle                            4.2%    4.2%
        closed                          0.0%    0.0%

      Stacked depth, in magnitudes
        r, median field                25.22   25.22
        r, 10th percentile             25.21   25.21
        r, share of exposing          100.0%  100.0%

      Visits
        exposures                         39      39
        fields never visited               0       0
        nights seen, median field          3       3
        nights seen, 10th percentile       3       3
        up to date, all fields        100.0%  100.0%
        up to date, 10th percentile   100.0%  100.0%

      Gaps between visits, in nights
        median                             1       1
        90th percentile                    1       1
        longest                            1       1
        3 or fewer                    100.0%  100.0%

      Same-night pairs
        completed                          0       0
        exposures in a pair             0.0%    0.0%
        a field's nights with a pair    0.0%    0.0%

      """)

    expect read_file("run/shared-exposures.csv") == read_file("run/even-exposures.csv")
    expect read_file("run/even-fields.csv") is some(text) and text.starts_with("field,ra,dec,")
    expect read_file("run/time.csv") is some(times) and times.lines()[0].ends_with(",closed")
  })
}
