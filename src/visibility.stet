// Finds when each field is at or above the altitude limit. Nothing here knows of the weather, the
// moon or a strategy. There are two questions:
// - A field is *up* on a night if it's that high at some second of the darkness. The report judges
//   fields on those nights, and the scheduler never sees them.
// - A field *rises* if it's ever that high during the season, even if only by day. `evenness`
//   averages over those fields.
import ./catalog { Field }
import ./direction { Direction }
import ./season { Night }
import ./sky { Site }
import ./survey { Survey }
import ./telescope { Telescope }
import ./timesheet { Span }

// Whether one field is up, for each night of the season.
pub type Visibility = List<Bool>

pub fn of_fields(
  site: Site,
  scope: Telescope,
  fields: [Field],
  nights: [Night],
) -> List<Visibility> {
  directions = catalog.directions(fields)
  var is_up = List.filled(fields.size, List.filled(nights.size, false))
  for number, tonight in nights {
    targets = sky.precessed(directions, tonight.noon)
    for span in tonight.dark {
      if span.seconds() == 0 { continue }
      sweep = Sweep(site, span, scope.lowest_sine())
      for at, target in targets {
        if sweep.reaches(target) { is_up[at][number] = true }
      }
    }
  }

  is_up
}

// Returns the positions of the fields that are up on some night.
pub fn ever_up(visible: [Visibility]) -> List<Size> {
  positions_where(visible.map(is_up => is_up.has(true)))
}

// Returns the positions of the fields that rise. Precession can carry a field across the limit
// during the season, so this looks at every night.
pub fn rising_fields(survey: Survey, fields: [Field], nights: [Night]) -> List<Size> {
  directions = catalog.directions(fields)
  limit = survey.telescope.min_altitude.to_radians().sin()
  var rises = List.filled(fields.size, false)
  for tonight in nights {
    zenith = survey.site.zenith_at(tonight.noon)
    for at, target in sky.precessed(directions, tonight.noon) {
      if sky.highest_sine(target, zenith) >= limit { rises[at] = true }
    }
  }

  positions_where(rises)
}

fn positions_where(flags: [Bool]) -> List<Size> {
  var positions = List<Size>()
  for at, flag in flags {
    if flag { positions.push(at) }
  }

  positions
}

// The sky that's high enough during a span. `first` and `last` are the zenith at its two ends.
data Sweep { site: Site, span: Span, lowest_sine: F64, first: Direction, last: Direction }

fn Sweep.new(site: Site, span: Span, lowest_sine: F64) -> Sweep {
  first = site.zenith_at(span.start)
  Sweep { site, span, lowest_sine, first, last: site.zenith_at(span.end - 1) }
}

// A target is highest at one end of the span, or in a second next to its crossing of the meridian.
fn Sweep.reaches(self, target: Direction) -> Bool {
  if max(target.dot(@first), target.dot(@last)) >= @lowest_sine { return true }
  if sky.highest_sine(target, @first) < @lowest_sine { return false }

  // The sky turns in less than 24 hours, so a polar night can have two crossings.
  var crossing = sky.seconds_to_meridian(target, @first)
  while crossing < F64(@span.seconds() - 1) {
    before = @span.start + (crossing.floor().to_int() else panic("it's within the span"))
    for second in before..=before + 1 {
      if target.dot(@site.zenith_at(second)) >= @lowest_sine { return true }
    }

    crossing += 360.0 / sky.turn_rate
  }

  false
}
