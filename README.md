# skysim

Plays years of telescope nights, with changing weather and moonlight, once for each pointing
strategy. It compares the strategies by image depth, gaps between visits and same-night pairs.

    stet release -o out/skysim
    out/skysim example/survey.json example/fields.csv
    out/skysim example/survey.json example/fields.csv --nights 90 --seed 7 --out tmp/tables

The example is three years over 566 southern fields, and takes under ten seconds. These are some of
its rows:

                                       deep  cadence  balanced
    Share of the dark time
      exposing                        69.7%    65.5%     65.2%
      moving                           4.9%     9.1%      9.3%
    Stacked depth, in magnitudes
      g, median field                 25.89    25.46     25.79
    Gaps between visits, in nights
      90th percentile                    12        3         6
      3 or fewer                      56.4%    91.0%     65.6%
    Same-night pairs
      completed                      28,245    1,045   124,317

Ten years of 30-second exposures, over 2,600 fields in six filters, take about six minutes.

`--out` also writes each strategy's seconds to `time.csv`, each field's depths, gaps and pairs to
`STRATEGY-fields.csv`, and every exposure to `STRATEGY-exposures.csv`. The exit code is 2 for bad
input, and 3 if output couldn't be written.

## The input

The fields are a CSV file with the columns `name`, `ra` and `dec`, in J2000 degrees. The survey is
JSON, so start from [the example](example/survey.json). Angles are in degrees.

| Setting | Meaning |
|-|-|
| `first_night`, `nights` | The date of the first evening, and the length of the season. |
| `seed` | Chooses the weather, which every strategy shares. The default is 1. |
| `site` | `latitude` and `longitude`. North and east are positive. |
| `night_sun_altitude` | It's night while the sun is below this. The default is -18. |
| `telescope` | The two limits, `min_altitude` and `min_moon_distance`. A move takes its angle at `slew_degrees_per_second`, plus `settle_seconds`. A change of filter then takes `filter_change_seconds`. |
| `filters` | Each has a `name`, `exposure_seconds`, and the `depth` in magnitudes that one exposure reaches at the zenith, in a clear, dark sky with median seeing. `sky_brightness` is that sky's magnitude per square arcsecond, and `extinction` is magnitudes per airmass. `share` is the filter's relative share of the exposing time, 1 by default. |
| `weather` | The dome is shut for `closed_fraction` of the time, which is a list of one number, or twelve for the months. Of the rest, `thin_cloud_fraction` loses up to `thin_cloud_max_loss` magnitudes. `median_seeing` is in arcseconds, and `seeing_scatter` is the standard deviation of its natural logarithm. `cloud_hours` and `seeing_hours` are correlation times. |
| `pair_window` | `min_gap_seconds` and `max_gap_seconds` between the starts of a pair's exposures. |
| `revisit_nights` | How often each field should be seen. |
| `strategies` | Each has a `name` and `weights`. |

Of all the fields and filters that it may take, the scheduler picks the one with the highest weighted
sum. A weight that's left out is 0.

| Weight | What it multiplies |
|-|-|
| `depth` | What an exposure would add to the stack now, as a multiple of what it would add with the field at its highest, in a clear, dark sky with median seeing. |
| `evenness` | How shallow the field is in this filter, beside the average field, from -1 to 1. |
| `revisit` | The nights since the field was seen, divided by `revisit_nights`, up to 2. A field that's never been seen has 2. |
| `pair` | 1 if the field is due for a pair's second exposure, both now and when that would start. |
| `filter_share` | The hours by which the filter is behind its share. |
| `move` | The minutes of moving, which count against it. |
| `filter_change` | The minutes of changing filters, which count against it. |

[NOTES.md](NOTES.md) has the model's other rules.

## What's proved, and what's tested

**Proved**
- The seconds counted as exposing, moving, changing filters, idle and closed add up to exactly the
  season's dark seconds, and the exposing seconds are those of the exposures. Finding dusk and dawn,
  and the split among the other four, are only tested.
- Within a stretch of darkness, every exposure lies inside it, and ends before the next is picked.
- Among one field's exposures on one night, none belongs to two pairs, and each pair's gap is in the
  window. Filing each exposure under its field and night, and counting the pairs, are only tested.

**Checked on every pick:** the field stays above the altitude limit and away from the moon, from the
pick to the end of its exposure. It's proved that no exposure is taken without passing that check.
The astronomy in the check is only tested.

**Only tested**
- The positions of the sun, moon and stars, against published values. test/audit.py also checks every
  exposure of a run with formulas of its own, and slow/decade.py does that for ten years.
- That moves and filter changes are paid for, and that nothing is exposed with the dome closed.
- That the best-scoring field is picked, against a plain search.
- That the weather has the statistics that were given, and is the same for every strategy.
- Depths, the report, the tables and the reading of input.
