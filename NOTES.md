# Notes

## Open questions about the spec
None.

## Rules that must always hold
1. The telescope is never sent to a field that's below the altitude limit or too near the moon.
2. Every second of night is counted once: as exposing, moving, changing filters, idle or closed.
3. No exposure belongs to two pairs, and a pair is one field, twice in one night, a proper gap apart.
4. The telescope does one thing at a time, pays for every move and filter change, and never exposes
   in daylight or with the dome closed.
5. The comparison is fair: every strategy gets the same nights and the same weather, and the same
   input gives the same report. One run's tables replace another's together.
6. A field is up and up to date on every night when it's exposed, and is never up to date on more
   nights than it's up.
7. The nights when a field is up are the same for every strategy and every weather seed, so skipping
   a field can't raise either `up to date` row.
8. Judging the fields changes no exposure: the scheduler doesn't steer by the nights when they're up.
9. No group is ever charged more than its `max_hours`, and the groups' charges add up to exactly the
   seconds spent moving, changing filters and exposing.
10. No field is exposed in a filter that its group doesn't use, or in which it had already reached its
    goal.
11. A survey without `groups` has no trace of them in its report or tables. There, `group` columns are
    ignored and `group_share` does nothing.
12. No other field is exposed in the middle of a sequence, and no sequence goes on after a dawn or a
    closing of the dome.
13. A survey in which no group has `exposures_per_filter` has no sequences: the weights pick each of
    its exposures.
14. `--out` never replaces or removes a nonempty file that doesn't begin like the table of that name,
    apart from its own hidden drafts.
15. The share of a group that can't be taken makes no difference to that pick.

## Other rules
- A night is the darkness between one local mean noon and the next, and has the first noon's date.
  That holds in a polar winter too, so no pair or sequence spans a noon.
- Altitudes leave out refraction. In the years that a season may have, the moon's position is good to
  about 0.1 degrees.
- A field has to stay within both limits from when it's picked until its exposure ends. In a
  sequence, each later exposure counts as picked when the one before it ends.
- The moon's limit applies while the moon is down too. It allows for the moon moving a degree an
  hour, so it's a little wider than was asked.
- Cloud and seeing are the same all over the sky, are independent, and change every five minutes.
- The scheduler knows when the dome will close, and starts nothing that closing or dawn would cut
  short. The seconds left over are idle. It knows nothing else of the weather to come.
- With no field to take, the telescope is idle for a minute and then looks again. It's never idle by
  choice, however low the best score is.
- A tie goes to the field that's listed first, and then to the filter that's listed first.
- The telescope starts at the zenith with the first filter. Between exposures, and through the day,
  it stands still, and its next move starts from there.
- A slew follows a great circle at constant speed, and is rounded up to a second. Every exposure pays
  for settling, even on the same field, so a camera's readout belongs in `settle_seconds`.
- An exposure's depth, and its altitude, moon distance and weather in the table, are those at its
  middle. Noise comes only from the sky, which has no twilight, and moonlight is equally bright in
  every filter.
- A pair is two exposures of one field on one night, in any filters, whose starts are between the
  survey's shortest and longest gap apart, both included.
- An exposure pairs with the earliest unpaired one that fits, and pairs are never rearranged.
- A gap is the number of nights from one night on which a field was exposed to the next. Gaps are
  pooled over all fields, and include the months when a field is up only by day. The waits before a
  field's first visit and after its last aren't gaps, so a neglected field has none.
- A field is up on a night if it's at or above the altitude limit at some second of that night's
  darkness, whatever the weather and the moon, and even if that's too brief for an exposure. Rounding
  of 0.00001 degrees goes in the field's favor, so that one which is exactly at the limit is up.
- It's up to date on a night when it's up, and was exposed on that night or in the `revisit_nights` − 1
  nights before, whether or not it was up on those between. Nothing was exposed before the season.
  That's its group's `revisit_nights`, if the group has one.
- A field that may no longer be taken, for its goals or its group's hours, is still up on the same
  nights, so it falls out of date.
- A group that's nearly out of hours can still have any exposure that fits, such as one with a shorter
  move or no filter change.
- What a group is due is worked out afresh at each pick. So one that can be taken again, as when its
  fields come back into the night, is due its share of the time that the others had meanwhile.
- If a sequence's next exposure would be too low, too near the moon or past the group's `max_hours`,
  the sequence ends there, as it does at dawn, even if a later filter's would fit.
- A sequence passes over a filter in which the field has reached its goal, even partway through that
  filter's exposures, and goes on to the next. So a field that's at its goal in one filter no longer
  gets that color, and a group that always needs every color should set no goals.
- A field that was never exposed in a filter has reached no goal in it, however low the goal is.
- Percentiles are by nearest rank. Those of depth and of nights seen count a field that was never
  exposed as the worst. A field that's up on no night is left out, but still counts as never visited.
  With no value, the report has `-` and a table has an empty cell.
- A field that's always too low changes nothing about the others. One that's high enough only by day
  does count in its group's average, which `evenness` uses.
- An unknown name in the survey is an error, but extra columns in the fields are ignored. A second
  `name`, `ra` or `dec` column is an error, and so is a second `group` if the survey has groups.
  Spaces around a field's group are ignored, but capitals aren't.
- A blank line in the fields is skipped, with or without groups, and so is a row with an empty cell
  in every column, such as `,,,`.
- `--out` refuses to replace an input. It replaces tables of the same names only when all the new
  ones are written, so it needs room for both. A failure or a kill during that last moment can leave
  some missing, `time.csv` among them, but never old beside new. A second run waits for the folder.
- `--out` looks again at what it would replace once the season is played, and refuses then if the user
  has saved a file there meanwhile. It can't see one that's saved during that last moment.
- A table's beginning is compared byte for byte, so one that was saved again with a byte-order mark or
  quotes is refused. A link, a pipe, a folder or an unreadable file in a table's place is left alone,
  and the exit code is 3.
- `--out` leaves the tables of strategies that the survey no longer has, since it can't tell them
  from the user's own files. `time.csv` lists the latest run's strategies.
