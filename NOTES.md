# Notes

## Open questions about the spec
- **Does the moon's limit apply while the moon is down?** The spec says "never", so it does.
- **Is a field judged only at the moment it's picked?** It has to stay within both limits from then
  until its exposure ends, which is the stricter reading.
- **What is a pair?** Two exposures of one field on one night, in any filters, whose starts are
  between the survey's shortest and longest gap apart, both included.
- **What is a gap between visits?** The number of nights from one night on which a field was exposed
  to the next. Repeats within a night are measured by pairs instead.

## Rules that must always hold
1. The telescope is never sent to a field that's below the altitude limit or too near the moon.
2. Every second of night is counted once: as exposing, moving, changing filters, idle or closed.
3. No exposure belongs to two pairs, and a pair is one field, twice in one night, a proper gap apart.
4. The telescope does one thing at a time, pays for every move and filter change, and never exposes
   in daylight or with the dome closed.
5. The comparison is fair: every strategy gets the same nights and the same weather, and the same
   input gives the same report.
