// What the weights pick in a survey without groups.
import server/scenarios
import ../main { with_tool }
import ../sky { Site }
import ../survey { Strategy, Survey, Weights }
import ../telescope { Telescope }
import ./surveys { date, g, i, play, printed, quick, steady }

test "the depth weight follows the sky as the moon rises" with scenarios {
  survey = Survey {
    ..steady(),
    first_night: date("2027-10-21"),
    nights: 30,
    site: Site { latitude: 31.0, longitude: 79.0 },
    telescope: Telescope { ..quick, filter_change_seconds: 150 },
    filters: [g(2640), i(2640)],
    strategies: [Strategy { name: "dark", weights: Weights { depth: 1.0, filter_change: 0.03 } }],
  }

  fields = "name,ra,dec\na,338,40\nb,39,39\nc,70,65\n"
  with_tool(() => {
    expect play(survey, fields, "--nights 2 --seed 7") == printed("""
      2 nights from 2027-10-21, with 20.1 dark hours and weather seed 7
      3 fields

                                        dark
      Share of the dark time
        exposing                       94.7%
        moving                          0.2%
        changing filters                0.2%
        idle                            4.9%
        closed                          0.0%

      Stacked depth, in magnitudes
        g, median field                    -
        g, 10th percentile                 -
        g, share of exposing           19.2%
        i, median field                24.47
        i, 10th percentile             24.04
        i, share of exposing           80.8%

      Visits
        exposures                         26
        fields never visited               0
        nights seen, median field          2
        nights seen, 10th percentile       2
        up to date, all fields        100.0%
        up to date, 10th percentile   100.0%

      Gaps between visits, in nights
        median                             1
        90th percentile                    1
        longest                            1
        3 or fewer                    100.0%

      Same-night pairs
        completed                         12
        exposures in a pair            92.3%
        a field's nights with a pair  100.0%

      """)
  })
}
