# Reviews

## 2027-01-08, at 9543319

### Bugs
**1. With groups, an empty spreadsheet row gets a good catalog refused, and the wrong thing blamed.**
A spreadsheet saves an empty row as `,,,`. Put one between the example's deep and wide fields:

    sed '5a,,,' example/groups/fields.csv > tmp/fields.csv
    tmp/main example/groups/survey.json tmp/fields.csv --nights 2

- **Right answer:** the report that the file gets without that row. Such a row is skipped if the
  survey has no groups, or if it's the last, and every field here names its group. If it's to be
  refused, the message should name line 6.
- **What it did:** it exited with 2 and `field S66-00 has a blank group`. That's false: the field is on
  line 7, and its group is `wide`.

It's a small bug. Each such file that I tried was refused, and none was played with the wrong groups.

### For the owner to decide
README.md or NOTES.md gives each of these rules, so they aren't bugs, but they could hurt a user.
The numbers are for `shared`, in the groups example's survey.
1. **A share that can't be used distorts the others.** I dealt example/fields.csv in turn to three
   groups with shares of 9, 1 and 10, and gave the third a `max_hours` of 10. In 365 nights the first
   two got 70% and 30%, where 9 to 1 is 90% and 10%. Filters do the same, which isn't written down:
   with shares of 9, 1, 5 and 5, and no group using i or z, g got 70% and r 30%. Should a share drop
   out once it can't be used?
2. **A goal takes a color out of every later sequence,** though the ticket is about colors. With
   `exposures_per_filter` at 1, a deep field gets all three on 97% of its nights. With
   `"depth_goals": {"g": 26}`, that's 19%. This is the open question in NOTES.md.
3. **Long sequences often lose a color, and the report doesn't show it.** One may begin without time
   to finish. At settings of 1, 5 and 20, a deep field gets all three on 97%, 77% and 58% of its nights.
4. **Old tables stay beside new ones** if a strategy is dropped or renamed. After both examples were
   run into one folder, `*-fields.csv` matched five strategies from two surveys, with no warning.
5. **Twilight counts as fully dark.** A `night_sun_altitude` of -12 gave 11% more hours than -18 and,
   in a year without groups, a median r that's 0.05 magnitudes deeper. Only README.md warns of that.

### What else I tried, and found nothing wrong with
- **600 random three-night surveys,** with 203,000 exposures, replayed by code of my own. They mixed
  the poles, the date line, 1800 to 2199, fast-changing cloud, goals, hours and sequences of up to the
  largest setting. I checked both limits, darkness, the dome, the sum of seconds, every pair and
  charge, each sequence's order, and that each of 8,800 early ends had its reason. Fifteen replays
  stopped partway, where a stack was too near its goal to judge from the table.
- **Input:** byte-order marks, line endings, quotes, odd names, repeated rows, columns and keys, files
  cut short or doubled, and the edges of each of a group's numbers.
- **Files:** pipes, a table as the next input (by name, by both kinds of link and on standard input),
  a link or a folder in a table's place, a kill, two runs at once, and a full standard output.
- **Size:** one field for all 146,462 nights in 30-minute exposures (18 s), 100,000 fields for 30
  nights (13 s), 566 groups for a year (1 s), and 712,000 one-second exposures of one field (1 s).

## 2027-01-09, at 5c33e84

This looked where the review above didn't. That review's bug is still there.

### Bugs
**1. A survey that has run out of hours can take minutes to play nights in which nothing happens.**
Give the example's survey 2,600 fields in one group, with shallow goals and 212 hours:

    awk 'BEGIN { print "name,ra,dec,group"
      for (i = 0; i < 2600; i++) print "f" i "," i * 137.5 % 360 "," (-i / 40) ",all" }' > tmp/fields.csv
    group='{"name": "all", "max_hours": 212, "depth_goals": {"g": 23, "r": 23, "i": 22, "z": 22}}'
    sed "s/\"strategies\"/\"groups\": [$group], &/" example/survey.json > tmp/survey.json
    out/skysim tmp/survey.json tmp/fields.csv --nights 3653

- **Right answer:** the report in about 7 seconds, as with a `max_hours` of 211. Either way, each
  strategy takes fewer than 7,700 exposures, and its last is in the first 33 nights.
- **What it did:** the release build took 154 seconds. For the example's own three years it took 49,
  against 2 with 211 hours. The report looked right.

It costs only time, and it's rare, but a user can't tell which numbers will do it. In `time.csv`,
`balanced` ends 95 seconds short of its hours, which is exactly one exposure and its settling. One of
200 values of `max_hours` ended that way with these goals, and none did with deeper goals or with none.
With slow/decade.py's settings and goals a magnitude short of one exposure's depth, 3 of 60 did. I
stopped one of those after 250 seconds, where an hour less took 7.

### For the owner to decide
README.md or NOTES.md gives or implies each of these, so they aren't bugs, but they could hurt a user.
The numbers are for a year of the first example, unless they say otherwise.
1. **`--out` replaces a user's own file that has a table's name.** The example has a strategy named
   `deep`, so `--out .` replaced a catalog named `deep-fields.csv`, with no warning. Only that run's
   two inputs are protected. Should it refuse a file that doesn't have a table's header?
2. **A worse site or a shorter exposure can look as good or better,** since a filter's `depth` doesn't
   follow the other settings. A `median_seeing` of 2.5 in place of 0.8 gave the very same report.
   Brightening g's sky from 22.2 to 19 made its median 0.05 to 0.09 magnitudes deeper, and 30-second
   exposures in place of 90 made it 0.24 to 0.5 deeper. README.md defines `depth`, but doesn't say to
   change it along with these.
3. **Finishing a goal looks like neglect.** Over three years in r alone, `cadence` is 89% up to date.
   With a goal of 25, which every field reaches in the first year, it's 13%.
4. **The report doesn't show how much is luck.** Over seeds 1 to 10, the median r of `deep` ran from
   0.06 magnitudes deeper than that of `balanced` to 0.03 shallower. Over 45 seeds, the dome was closed
   for 18% to 29% of the dark time.
5. **The dome opens and shuts very readily,** and each closing ends a sequence. With a `cloud_hours` of
   18, about 380 closings began and ended within a night, up to nine in one. A third lasted five minutes.
6. **Right ascensions in hours are taken as degrees,** with no warning. The example's fields then all
   lie below 24 degrees, and 39% of the dark time is idle.

### What else I tried, and found nothing wrong with
- **The choice itself.** I scored the candidates again from README.md's table of weights, with
  test/audit.py's sky, for 240,000 picks in about 400 random four-night surveys. None was beaten by
  more than 0.008. They had groups, hours and sequences, but steady weather and no goals, and I didn't
  judge picks with the moon at the horizon.
- **Changes that shouldn't matter:** one core, `--out`, reordering or dropping strategies, shuffling the
  fields, and scaling all the weights. A short season's exposures are the start of a longer one's.
- **Input:** 1,200 surveys with one setting made extreme or of the wrong type, and 5,000 catalogs with
  stray quotes, commas, spaces and line ends. None panicked, printed a NaN or put a field in the wrong
  group. Decimal commas, sexagesimal angles and other encodings are refused.
- **`--out`:** paths through `..` and links, a named pipe or a link to /dev/null in a table's place,
  the tables' permissions, a write that fails partway, and Ctrl-C. The old tables survived, and the
  next run cleared the hidden drafts.
- **Size:** 200 strategies for 30 nights (6 s), and 56 filters with 566 groups for 100 nights (9 s).
  Three years of 2,600 fields take 10 s, but 42 s with a moon limit of 120 degrees, and 89 s with 180.
