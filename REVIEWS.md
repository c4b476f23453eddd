# Reviews

## 2027-01-08, at 9543319

### Bugs
**1. With groups, an empty spreadsheet row gets a good catalog refused, and the wrong thing blamed.**
A spreadsheet saves an empty row as `,,,`. Put one between the example's deep and wide fields:

    sed '5a,,,' example/groups/fields.csv > tmp/fields.csv
    tmp/main example/groups/survey.json tmp/fields.csv --nights 2

- **Right answer:** the report that the file gets without that row. Such a row is skipped if the
  survey has no groups, or if it's the last, and every field here names its group. If it's to be
  refused, the message should name line 6.
- **What it did:** it exited with 2 and `field S66-00 has a blank group`. That's false: the field is on
  line 7, and its group is `wide`.

It's a small bug. Each such file that I tried was refused, and none was played with the wrong groups.

### For the owner to decide
README.md or NOTES.md gives each of these rules, so they aren't bugs, but they could hurt a user.
The numbers are for `shared`, in the groups example's survey.
1. **A share that can't be used distorts the others.** I dealt example/fields.csv in turn to three
   groups with shares of 9, 1 and 10, and gave the third a `max_hours` of 10. In 365 nights the first
   two got 70% and 30%, where 9 to 1 is 90% and 10%. Filters do the same, which isn't written down:
   with shares of 9, 1, 5 and 5, and no group using i or z, g got 70% and r 30%. Should a share drop
   out once it can't be used?
2. **A goal takes a color out of every later sequence,** though the ticket is about colors. With
   `exposures_per_filter` at 1, a deep field gets all three on 97% of its nights. With
   `"depth_goals": {"g": 26}`, that's 19%. This is the open question in NOTES.md.
3. **Long sequences often lose a color, and the report doesn't show it.** One may begin without time
   to finish. At settings of 1, 5 and 20, a deep field gets all three on 97%, 77% and 58% of its nights.
4. **Old tables stay beside new ones** if a strategy is dropped or renamed. After both examples were
   run into one folder, `*-fields.csv` matched five strategies from two surveys, with no warning.
5. **Twilight counts as fully dark.** A `night_sun_altitude` of -12 gave 11% more hours than -18 and,
   in a year without groups, a median r that's 0.05 magnitudes deeper. Only README.md warns of that.

### What else I tried, and found nothing wrong with
- **600 random three-night surveys,** with 203,000 exposures, replayed by code of my own. They mixed
  the poles, the date line, 1800 to 2199, fast-changing cloud, goals, hours and sequences of up to the
  largest setting. I checked both limits, darkness, the dome, the sum of seconds, every pair and
  charge, each sequence's order, and that each of 8,800 early ends had its reason. Fifteen replays
  stopped partway, where a stack was too near its goal to judge from the table.
- **Input:** byte-order marks, line endings, quotes, odd names, repeated rows, columns and keys, files
  cut short or doubled, and the edges of each of a group's numbers.
- **Files:** pipes, a table as the next input (by name, by both kinds of link and on standard input),
  a link or a folder in a table's place, a kill, two runs at once, and a full standard output.
- **Size:** one field for all 146,462 nights in 30-minute exposures (18 s), 100,000 fields for 30
  nights (13 s), 566 groups for a year (1 s), and 712,000 one-second exposures of one field (1 s).
