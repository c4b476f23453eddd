// Finds when it's night, to the second, at any latitude.
import time
import ./sky { Second, Site, seconds_per_day }
import ./timesheet { Span }

// A generous bound on how fast the sun moves against the stars, in degrees a second.
const max_sun_rate = 1.1 / 86_400.0

// Returns the site's mean noon on a date. A night takes its date from the noon before it.
pub fn noon_of(site: Site, date: time.Date) -> Second {
  offset = (site.longitude * 240.0).round().to_int() else panic("a longitude is finite")
  date.start_of_day().seconds() + seconds_per_day / 2 - offset
}

// The spans are in order, share no second, and lie in the 24 hours from `noon`.
pub spec fn are_in_one_day(spans: [Span], noon: Int) -> Bool {
  every at, span in spans {
    noon <= span.start
      and span.end <= noon + 86_400
      and every earlier in 0..at { spans[earlier].end <= span.start }
  }
}

// Returns the parts of the 24 hours from `noon` when the sun is below `sun_altitude`, in order.
// That's usually one span. Near a pole it can be none, all 24 hours, or two.
pub fn dark_spans(site: Site, noon: Second, sun_altitude: F64) -> List<Span> {
  claim are_in_one_day(result, noon)

  max_rate = sky.turn_rate * site.latitude.to_radians().cos() + max_sun_rate
  end = noon + seconds_per_day
  var spans = List<Span>(), dusk: Second? = none, now = noon
  while now < end {
    invariant every span in spans { span.end <= (dusk else now) }
    invariant if dusk is some(start) { noon <= start <= now and start < end }

    height = sky.altitude(sky.sun_at(now), site.zenith_at(now)) - sun_altitude
    if height < 0.0 {
      dusk = dusk else now
    } else if dusk.take() is some(start) {
      spans.push(Span { start, end: now })
    }

    // Skip the seconds in which the sun couldn't reach the limit.
    safe_seconds = (height.abs() / max_rate).floor().to_int() else panic("an altitude is finite")
    now += max(safe_seconds, 1)
  }

  if dusk is some(start) { spans.push(Span { start, end }) }
  spans
}
