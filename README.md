# skysim

skysim helps the members of a sky survey decide how to point their telescope. Some of them want deep
images, while others need frequent repeat visits to catch things that change. You give it your fields,
site, filters and weather statistics, and a few *strategies*, each of which is a set of weights for the
scheduler. It plays years of nights under each strategy, with changing weather and moonlight, and
compares them by image depth, gaps between visits and same-night pairs.

## Running it

From the top of the project, build the program and play the example:

    stet release -o out/skysim
    out/skysim example/survey.json example/fields.csv

The example is three years over 566 southern fields, and takes under ten seconds. The report has a
column for each strategy, and these are some of its rows:

                                       deep  cadence  balanced
    Share of the dark time
      exposing                        69.7%    65.5%     65.2%
      moving                           4.9%     9.1%      9.3%
    Stacked depth, in magnitudes
      g, median field                 25.89    25.46     25.79
    Visits
      up to date, all fields          28.8%    89.1%     67.0%
    Gaps between visits, in nights
      90th percentile                    12        3         6
      3 or fewer                      56.4%    91.0%     65.6%
    Same-night pairs
      completed                      28,245    1,045   124,317

So `deep` gets the deepest images, `cadence` keeps the most fields under watch, and `balanced`
completes the most pairs. [Reading the report](#reading-the-report) says what to be careful of.

`--nights` and `--seed` replace the survey's own length and weather, and `--out` also writes
[tables](#the-tables) of the details to a folder:

    out/skysim example/survey.json example/fields.csv --nights 90 --seed 7 --out tmp/tables

The exit code is 2 for bad input, and 3 if output couldn't be written. A large survey takes longer: ten
years of 30-second exposures, over 2,600 fields in six filters, take about six minutes.

## The input

The fields are a CSV file with the columns `name`, `ra` and `dec`, in J2000 degrees:

    name,ra,dec
    S66-00,0.0,-66
    S66-01,15.0,-66

**Multiply right ascensions by 15 if yours are in hours.** The program takes them as degrees, with no
warning, so all your fields would be crowded below 24 degrees and the results would be wrong.

The survey is a JSON file, so start from a copy of [the example](example/survey.json). Angles are in
degrees, and seconds are whole numbers.

| Setting | Meaning |
|-|-|
| `first_night`, `nights` | The date of the first evening, and the length of the season. Every night has to be dated from 1800-01-01 to 2200-12-31, with `--nights` too. |
| `seed` | Chooses the weather, which every strategy shares. The default is 1. |
| `site` | `latitude` and `longitude`. North and east are positive. |
| `night_sun_altitude` | It's night while the sun is below this. The default is -18, and a setting above -12 is refused. Twilight's glow isn't modeled, so one above -18 overstates depth near dusk and dawn. |
| `telescope` | The two limits, `min_altitude` and `min_moon_distance`. A move takes its angle at `slew_degrees_per_second`, plus `settle_seconds`. A change of filter then takes `filter_change_seconds`. |
| `filters` | Each has a `name`, `exposure_seconds`, and the `depth` in magnitudes that one exposure reaches at the zenith, in a clear, dark sky with median seeing. `sky_brightness` is that sky's magnitude per square arcsecond, and `extinction` is magnitudes per airmass. `share` is the filter's relative share of the exposing time, 1 by default. |
| `weather` | The dome is shut for `closed_fraction` of the time, which is a list of one number, or twelve for the months. Of the rest, `thin_cloud_fraction` loses up to `thin_cloud_max_loss` magnitudes. `median_seeing` is in arcseconds, and `seeing_scatter` is the standard deviation of its natural logarithm. `cloud_hours` and `seeing_hours` are correlation times. |
| `pair_window` | `min_gap_seconds` and `max_gap_seconds` between the starts of a pair's exposures. |
| `revisit_nights` | How often each field should be seen. |
| `groups` | Optional. See [Groups](#groups). |
| `strategies` | Each has a `name` and `weights`. |

**Change each filter's `depth` along with its `exposure_seconds`, its `sky_brightness` and the
`median_seeing`.** The program takes `depth` as given, so otherwise a shorter exposure or a worse site
can look as good or better. Add these magnitudes to `depth`, and add them all if several change:

| When you change | Add to `depth` | For example |
|-|-|-|
| `exposure_seconds` | 1.25 × log10(new ÷ old) | From 90 to 30 seconds, -0.60 |
| `sky_brightness` | 0.5 × (new − old) | From 22.2 to 19, -1.60 |
| `median_seeing`, for every filter | -2.5 × log10(new ÷ old) | From 0.8 to 2.5 arcseconds, -1.24 |

These hold while the noise comes from the sky, as the program assumes. A camera's own noise makes
very short exposures shallower still.

### Weights

Of all the fields and filters that it may take, the scheduler picks the one with the highest weighted
sum, unless it's in the middle of a [sequence](#sequences). A weight that's left out is 0.

| Weight | What it multiplies |
|-|-|
| `depth` | What an exposure would add to the stack now, as a multiple of what it would add with the field at its highest, in a clear, dark sky with median seeing. |
| `evenness` | How shallow the field is in this filter, beside its group's average field, from -1 to 1. The average leaves out fields that are always too low, but not those that are high enough only by day. |
| `revisit` | The nights since the field was seen, divided by `revisit_nights`, up to 2. A field that's never been seen has 2. |
| `pair` | 1 if the field is due for a pair's second exposure, both now and when that would start. |
| `filter_share` | The hours of exposing that the filter is [due](#shares), less those it's had. That can be negative. |
| `group_share` | The hours that the field's group is [due](#shares), less those it's been charged. That can be negative. |
| `move` | The minutes of moving, which count against it. |
| `filter_change` | The minutes of changing filters, which count against it. |

[NOTES.md](NOTES.md) has the model's other rules.

## Reading the report

**A small difference between two strategies may be luck.** All the strategies in a run get the same
weather, but the report doesn't show how much depends on that one draw. In a year of the example, over
seeds 1 to 10, the median r of `deep` ran from 0.06 magnitudes deeper than that of `balanced` to 0.03
shallower. Try several values of `--seed` before you trust a small lead.

A neglected field has no gaps, so read the gaps beside the `up to date` rows, which say how much of
the sky is kept under watch. A field is *up* on a night if it's at or above the altitude limit at some
second of the darkness, whatever the weather and the moon. It's *up to date* if it's also been exposed
in the last `revisit_nights` nights, counting that one. `all fields` is the share of all the fields'
nights up that were up to date, and `10th percentile` ranks each field's own share. Fields that are
up on no night are left out of every percentile, and the report's second line counts them.

## The tables

`--out` writes three kinds of table. `time.csv` has each strategy's seconds. `STRATEGY-fields.csv` has
each field's depths, gaps and pairs, and its nights up and up to date. `STRATEGY-exposures.csv` has
every exposure. A run that fails or is stopped never leaves its tables mixed with those that it was
replacing.

An ordinary file in a table's place is replaced only if it's empty, or begins as that table does:

| Table | Begins with |
|-|-|
| `time.csv` | `strategy,dark,exposing,` |
| `STRATEGY-exposures.csv` | `night,start,field,filter,` |
| `STRATEGY-fields.csv` | `field,ra,dec,exposures,` or `field,group,ra,dec,exposures,` |

Otherwise the run is refused before it's played. It names the file, exits with 2, prints no report and
changes nothing in the folder.

## Groups

A survey may list `groups`, so that each team's fields have their own filters, goals and hours. The
fields then need one `group` column, which names each field's group, and every group needs a field.
Without `groups`, that column is ignored and `group_share` does nothing.

| Setting | Meaning |
|-|-|
| `name` | Lower-case letters, digits, `-` and `_`. The other settings may be left out. |
| `filters` | The names of those that its fields may be taken in. The default is all. |
| `revisit_nights` | Replaces the survey's in the `revisit` weight and the counts of being up to date. The rows of gaps keep the survey's. |
| `depth_goals` | Magnitudes by filter, such as `{"r": 26.5}`. Once a field's unrounded stacked depth reaches the goal, it's not taken in that filter again, even for a pair. |
| `max_hours` | A whole number, for the season. A group is *charged* the moving, filter-changing and exposing seconds of its exposures, and one that would take it past this is never picked. |
| `share` | Above 0, and 1 by default. It's the group's relative [share](#shares) of the charged time. |
| `exposures_per_filter` | A whole number, 1 or more. Its fields are then taken in [sequences](#sequences) of filters. |

A share counts only in a strategy that weights `group_share`, since `evenness` compares a field with
its own group. `filter_share` is survey-wide. [The second example](example/groups/survey.json) puts
four deep fields beside the wide area, and its two strategies differ only in `group_share`:

    out/skysim example/groups/survey.json example/groups/fields.csv

                                      unshared      shared
    Group wide
      share of charged time              99.2%       83.9%
      r, median field                    25.56       25.43
      up to date, all fields             66.7%       61.0%
    Group deep
      hours charged                       61.7      1200.0
      r, median field                    25.70       27.08
      r, at goal                          0.0%       25.0%
      last night exposed            2029-12-31  2029-05-28

The report ends with such a section for each group. `at goal` is a percentage of the group's fields
that are ever up. A field that may no longer be taken is still up, so a group that has finished falls
out of date. The survey-wide percentiles of depth leave out fields whose group doesn't use the filter.
`STRATEGY-fields.csv` gains a `group` column, and `time.csv` each group's seconds as `charged_NAME`.

### Shares

When the weights pick, a group *counts* only if the telescope may take one of its fields at that
moment, in some filter, by all the other rules. A filter counts if a counting group uses it, even if
its goals there are reached. Without `groups`, every filter counts.

- A counting group is *due* its share, as a fraction of the counting groups' shares, of the season's
  time charged so far to those groups.
- A counting filter is due its share, as a fraction of the counting filters' shares, of the exposing
  time so far in those filters.

So with shares of 9, 1 and 10, the first two groups go on at 9 to 1 once the third has spent its
hours, reached its goals or set. The report still gives shares of all the time.

### Sequences

To get a field's colors from one night, give its group `exposures_per_filter`. When the weights pick
one of its fields, that exposure begins a *sequence*. The telescope stays on the field, whatever the
weights, and takes it that many times in the picked filter, counting the first. It then takes it that
many times in each of the group's other filters, in the survey's order. With g, r and i, a setting of
2 and a pick in r, that's r, r, g, g, i, i. Then the weights pick again, perhaps the same field.

- Only the first exposure is scored, by itself, so a sequence may begin without time for all of it.
- Each exposure follows straight after the one before, and pays for settling and any change of filter.
  It counts toward depth, visits, pairs and the group's hours like any other, and has its own row in
  `STRATEGY-exposures.csv`.
- A sequence ends early if dawn or the dome's closing would cut its next exposure short, or if that
  would be too low, too near the moon or past the group's `max_hours`, even if a later filter's would
  fit. The weights pick again at once, and the rest is never made up.
- It passes over a filter as soon as the field has reached its goal there, and goes on to the next.
  So leave out `depth_goals` if you need every color all season.

In the second example, `shared` gets all three filters on 1% of the nights when it visits a deep field.
With `"exposures_per_filter": 1` in the deep group, it gets them on 97%. The filter changes come out
of the group's hours, so its stacks end up as much as 0.6 magnitudes shallower.

## What's proved, and what's tested

**Proved.** `stet prove` shows that these rules hold, whatever the survey.
- **Time.** The seconds counted as exposing, moving, changing filters, idle and closed add up to
  exactly the season's dark seconds, and no second is counted twice. The exposing seconds are those of
  the season's exposures, and each exposure lies in its own night's darkness.
- **From dusk to dawn,** each exposure ends before the next is picked, and the dome is open from the
  pick to the end. The closed seconds are exactly the weather's. The seconds from each pick to its
  exposure's start are those counted as moving or changing filters. Each idle wait follows a search
  that found nothing, and lasts a minute at most.
- **Pairs.** No exposure belongs to two pairs. Each pair is one field, twice in one night, with a gap
  that's within `pair_window`. The report's `completed` row counts exactly those pairs. A pair's second
  exposure has the first one's start as its `pairs_with` cell. That cell is empty for all other
  exposures, even a pair's first.
- **Up to date.** Given the nights when a field is up and those when it's exposed, its nights up and
  up to date are counted correctly. It's never up to date on more nights than it's up, and leaving out
  exposures can't raise either count.
- **Groups.** Each group is charged for exactly its own fields' exposures, and never more than its
  `max_hours`. The charges add up to the season's moving, changing and exposing seconds. No field is
  exposed in a filter that its group doesn't use, or in which its depth so far has reached the goal.
- **Shares.** Given which groups count, the shares of the others make no difference to what any group
  is due. Finding which ones count is only tested.
- **Sequences.** A sequence stays on its field, with no pause, and takes its filters in the order and
  the numbers [given above](#sequences), passing over any that's at its goal. It never goes on after a
  dawn or a closing. Otherwise it ends early only if the scheduler refuses its next exposure, and the
  rest is never made up. Without `exposures_per_filter`, the weights pick every exposure. The other
  rules here hold inside sequences too.
- **Dates.** A survey with a night before 1800 or after 2200 is never accepted.

**Proved on a condition:** from each pick to the end of its exposure, the field stays above the
altitude limit, to within 0.00001 degrees, and far enough from the moon. The scheduler forecasts how
low the field will get and how near the moon will come. It's proved that every exposure's forecast is
within the survey's limits, at the survey's site. The condition is that the sky is never worse than
the forecast. That's only tested, on generated sites, dates and fields, and by checking both limits at
every second of every exposure in the tests' seasons.

**Checked on every exposure:** it starts later than the one before, even across nights. The proof
about pairs relies on that, and the program would stop if it were false.

**Only tested.** The proofs take the input, the sky, the weather and the depths as the program has
worked them out, so a mistake there could give a wrong answer without breaking a proof. `stet test`
checks the following on chosen and generated cases.
- **Input.** Both files are read correctly, each field is put in its own group, and good surveys are
  accepted.
- **The sky.** The positions of the sun, the moon and the fields agree with published values, and
  dusk and dawn come at the right times.
- **The weather.** It has the statistics that were given, month by month, and is the same for every
  strategy.
- **Depths.** Those of exposures and of stacks agree with cases that were worked out by hand.
- **Choices.** The best-scoring field is picked, and one is found if there is one. No exposure that's
  allowed is refused, so no sequence ends needlessly. No pair is missed.
- **Costs.** Moves and filter changes are paid for in full, and the season's separate totals of moving,
  changing, idle and closed seconds are right. Whole seasons are compared, exposure by exposure, with
  a plain version.
- **Groups.** The right groups and filters count toward shares, and each is due the right time. The
  share of a group that can't be taken makes no difference to the pick. A group has its own
  `revisit_nights`, and its own average for `evenness`. In a survey without groups, `group_share` and a
  `group` column change nothing.
- **The nights when a field is up or exposed.** A field is up on each night when it's exposed, and on
  the same nights for every strategy and weather seed. The percentiles rank just the fields that are
  ever up, and fields that are always too low change nothing about the others.
- **Output.** The rest of the report and the tables are right, including percentages, printed times
  and the groups' rows and columns, and each exposure gets one row. Tables are replaced together,
  through kills, power cuts, disk failures and a second run. A file that doesn't begin like its table
  is left alone.

`stet test --scripts` also tries the built program. test/audit.py works out a real run's altitudes,
moon distances, depths, gaps, pairs, nights up and report again, with formulas of its own.
test/other_site.py does that for a survey with different settings, test/groups.py for one with groups,
and test/sequences.py for one with sequences. test/examples.py checks that both examples' output hasn't
changed, and test/spent.py checks that nights are quick once a group's hours have run out.
slow/decade.py audits ten years, and has to be run by hand.
