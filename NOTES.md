# Notes

## Open questions about the spec
None.

## Rules that must always hold
1. The telescope is never sent to a field that's below the altitude limit or too near the moon.
2. Every second of night is counted once: as exposing, moving, changing filters, idle or closed. The
   groups' charges add up to exactly the first three.
3. No exposure belongs to two pairs, and a pair is one field, twice in one night, a proper gap apart.
4. The telescope does one thing at a time, pays for every move and filter change, and never exposes
   in daylight or with the dome closed.
5. The comparison is fair: every strategy gets the same nights and the same weather, and the same
   input gives the same report.
6. The nights when a field is up are the same for every strategy and weather seed, so skipping it
   can't raise either `up to date` row. It's up and up to date on every night when it's exposed, and
   never up to date on more nights than it's up.
7. No exposure breaks its group's terms. None is in a filter that the group doesn't use or in which the
   field had reached its goal, and none takes the group past its `max_hours`.
8. The share of a group that can't be taken makes no difference to that pick.
9. No other field is exposed in the middle of a sequence, and no sequence goes on after a dawn or a
   closing of the dome.
10. `--out` replaces one run's tables with another's together. Apart from its own hidden drafts, it
    never replaces or removes a nonempty file that doesn't begin like the table of that name.

## Other rules
These are the ones that neither SPEC.md nor README.md gives.

### The sky and the weather
- A night is the darkness between one local mean noon and the next, and has the first noon's date.
  That holds in a polar winter too, so no pair or sequence spans a noon.
- Altitudes leave out refraction. In the years that a season may have, the moon's position is good to
  about 0.1 degrees.
- The moon's limit applies while the moon is down too. It allows for the moon moving a degree an
  hour, so it's a little wider than was asked.
- Cloud and seeing are the same all over the sky, are independent, and change every five minutes.

### The telescope and the scheduler
- In a sequence, each later exposure counts as picked when the one before it ends, and the limits
  apply from then.
- The scheduler knows when the dome will close, and starts nothing that closing or dawn would cut
  short. The seconds left over are idle. It knows nothing else of the weather to come.
- With no field to take, the telescope is idle for a minute and then looks again. It's never idle by
  choice, however low the best score is.
- A tie goes to the field that's listed first, and then to the filter that's listed first.
- The telescope starts at the zenith with the first filter. Between exposures, and through the day,
  it stands still, and its next move starts from there.
- A slew follows a great circle at constant speed, and is rounded up to a second. Every exposure pays
  for settling, even on the same field, so a camera's readout belongs in `settle_seconds`.
- A group that's nearly out of hours can still have any exposure that fits, such as one with a shorter
  move or no filter change.
- What a group is due is worked out afresh at each pick. So one that can be taken again, as when its
  fields come back into the night, is due its share of the time that the others had meanwhile.
- A field that was never exposed in a filter has reached no goal in it, however low the goal is.

### The results
- An exposure's depth, and its altitude, moon distance and weather in the table, are those at its
  middle. Noise comes only from the sky, which has no twilight, and moonlight is equally bright in
  every filter.
- A pair may mix filters, and its gap may be exactly the shortest or the longest. An exposure pairs
  with the earliest unpaired one that fits, and pairs are never rearranged.
- A gap is the number of nights from one night on which a field was exposed to the next. Gaps are
  pooled over all fields, and include the months when a field is up only by day. The waits before a
  field's first visit and after its last aren't gaps.
- A field is up even if that's too brief for an exposure. Rounding of 0.00001 degrees goes in its
  favor, so that one which is exactly at the limit is up.
- `revisit_nights` counts the nights when a field isn't up too. Nothing was exposed before the season.
- Percentiles are by nearest rank. Those of depth and of nights seen count a field that was never
  exposed as the worst. A field that's up on no night still counts as never visited. With no value,
  the report has `-` and a table has an empty cell.

### The files
- An unknown name in the survey is an error, but extra columns in the fields are ignored. A second
  `name`, `ra` or `dec` column is an error, and so is a second `group` if the survey has groups.
  Spaces around a field's group are ignored, but capitals aren't.
- A blank line in the fields is skipped, with or without groups, and so is a row with an empty cell
  in every column, such as `,,,`.
- `--out` refuses to replace an input, and a second run waits for the folder. It leaves the tables of
  strategies that the survey no longer has, so see `time.csv` for the latest run's.
- The old tables stay until all the new ones are written, so `--out` needs room for both. It then looks
  at the old ones again, and refuses if the user has saved another file there meanwhile. It can't see
  one that's saved during the swap, and a failure or a kill then can leave some tables missing,
  `time.csv` among them.
- A table's beginning is compared byte for byte, so one that was saved again with a byte-order mark or
  quotes is refused. A link, a pipe, a folder or an unreadable file in a table's place is left alone,
  and the exit code is 3.
