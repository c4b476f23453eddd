// Where the telescope may point, and what it costs to get there.
import json { Json }
import math { pi }
import ./direction { Direction }
import ./numbers { Positive, Seconds }
import ./sky { Latitude, Longitude, Second, Site, Sky }

pub type Altitude = F64 where 0.0 <= it <= 90.0, "must be from 0 to 90 degrees"
pub type Separation = F64 where 0.0 <= it <= 180.0, "must be from 0 to 180 degrees"

pub data Telescope is Json {
  min_altitude: Altitude,
  min_moon_distance: Separation,
  slew_degrees_per_second: Positive,
  settle_seconds: Seconds,
  filter_change_seconds: Seconds,
}

// Two ways of working out one altitude can differ by this many degrees, near the zenith.
const rounding_degrees = 1e-5

// Returns the sine of the altitude limit, less what rounding might take from a target that's at it.
pub fn Telescope.lowest_sine(self) -> F64 { (@min_altitude - rounding_degrees).to_radians().sin() }

// The spec's rule, for one second: the target is high enough, and far enough from the moon.
pub fn Telescope.is_within_limits(self, target: Direction, seen: Sky) -> Bool {
  claim never panics  // A proof that calls this has to know that it returns.

  sky.altitude(target, seen.zenith) + rounding_degrees >= @min_altitude
    and target.degrees_from(seen.moon) >= @min_moon_distance
}

// Looking at each second would be too slow, so `may_follow` forecasts the worst of the next
// `seconds`. This says that a later sky is no worse than that. It's trigonometry that the prover
// can't follow, so proofs have it as a condition, and it's tested.
pub fn is_as_forecast(target: Direction, now: Sky, seconds: Int, later: Sky) -> Bool {
  claim never panics  // A proof that calls this has to know that it returns.

  sky.altitude(target, later.zenith) + rounding_degrees
      >= lowest_altitude(target, now.zenith, seconds)
    and target.degrees_from(later.moon) >= least_moon_distance(target, now.moon, seconds)
}

// The target is within the limits at each of the `seconds` from `start`, provided that the sky is
// no worse than its forecast.
pub spec fn Telescope.stays_within_limits(
  self,
  site: Site,
  target: Direction,
  start: Int,
  seconds: Int,
) -> Bool {
  opaque

  every second in start..=start + seconds {
    if site.sky_at(start) returns now
        and site.sky_at(second) returns seen
        and is_as_forecast(target, now, seconds, seen) {
      @is_within_limits(target, seen)
    }
  }
}

pub proof fn covers_each_second(
  telescope: Telescope,
  site: Site,
  target: Direction,
  start: Second,
  seconds: Int,
) {
  require start + seconds <= Int.max_value()

  claim if site.sky_at(start) returns now and telescope.may_follow(target, now, seconds) {
    telescope.stays_within_limits(site, target, start, seconds)
  }
}

// A second in the years 0 to 9999.
type SeasonSecond = Second where -62_167_219_200 <= it <= 253_402_300_800

// The condition holds at every site, for every target, and at each second of any exposure.
pub proof fn forecast_holds(
  site: Site,
  ra: Longitude,
  dec: Latitude,
  start: SeasonSecond,
  elapsed: Seconds,
  remaining: Seconds,
) {
  tested claim is_as_forecast(
    Direction.of_degrees(ra, dec),
    site.sky_at(start),
    elapsed + remaining,
    site.sky_at(start + elapsed),
  )
}

// Returns whether a target is within both limits now, and stays within them for `seconds`.
pub inline fn Telescope.may_follow(self, target: Direction, now: Sky, seconds: Int) -> Bool {
  claim every later: Sky {
    if result and is_as_forecast(target, now, seconds, later) { @is_within_limits(target, later) }
  }

  lowest_altitude(target, now.zenith, seconds) >= @min_altitude
    and least_moon_distance(target, now.moon, seconds) >= @min_moon_distance
}

// A target is lowest at one end of the time, unless it passes under the pole in between.
inline fn lowest_altitude(target: Direction, zenith: Direction, seconds: Int) -> F64 {
  along = target.x * zenith.x + target.y * zenith.y
  across = target.x * zenith.y - target.y * zenith.x
  first_hour_angle = across.atan2(along)
  last_hour_angle = first_hour_angle + (sky.turn_rate * F64(seconds)).to_radians()
  farthest = min(max(first_hour_angle.abs(), last_hour_angle), pi)
  sine = target.z * zenith.z + along.hypot(across) * farthest.cos()
  sine.clamp(-1.0, 1.0).asin().to_degrees()
}

// This is a lower bound: it supposes that the moon heads straight for the target at full speed.
fn least_moon_distance(target: Direction, moon: Direction, seconds: Int) -> F64 {
  max(target.degrees_from(moon) - sky.max_moon_rate * F64(seconds), 0.0)
}

// Every exposure pays for settling, even one of the same field, which stands for a small offset.
pub fn Telescope.move_seconds(self, from: Direction, to: Direction) -> Int {
  // Rounding in `degrees_from` mustn't turn no slew at all into a second of it.
  degrees = max(from.degrees_from(to) - 1e-5, 0.0)
  slew = (degrees / @slew_degrees_per_second).ceil().to_int() else panic("a slew is finite")
  @settle_seconds + slew
}

// Bounds `move_seconds` from below, by the chord in place of the arc.
pub fn Telescope.least_move_seconds(self, from: Direction, to: Direction) -> F64 {
  chord = max(2.0 - 2.0 * from.dot(to), 0.0).sqrt()
  F64(@settle_seconds) + max(chord.to_degrees() - 1e-4, 0.0) / @slew_degrees_per_second
}

// Returns a little less than the cosine of the longest slew that takes at most `seconds`.
pub fn Telescope.reach_cosine(self, seconds: Int) -> F64 {
  degrees = F64(seconds) * @slew_degrees_per_second + 1e-4
  if degrees >= 180.0 { -F64.infinity() } else { degrees.to_radians().cos() - 1e-9 }
}

pub fn Telescope.change_seconds(self, from_filter: Size, to_filter: Size) -> Seconds {
  if from_filter == to_filter { 0 } else { @filter_change_seconds }
}
