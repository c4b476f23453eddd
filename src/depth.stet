// How deep an exposure is. Noise is taken to come from the sky alone, so depth adds up as
// *effective seconds*: the time that would give the same signal to noise at the zenith, with a
// clear, moonless sky and median seeing.
import json { Json }
import ./direction { Direction }
import ./numbers { Magnitude, Positive, Seconds }
import ./sky { Sky }
import ./weather { Conditions }

pub type ExposureSeconds = Seconds where it >= 1, "must be at least 1"
pub type Extinction = F64 where 0.0 <= it <= 5.0, "must be from 0 to 5 magnitudes"

pub data Filter is Json {
  name: Text,
  exposure_seconds: ExposureSeconds,
  depth: Magnitude,           // What one exposure reaches if all of its seconds are effective.
  sky_brightness: Magnitude,  // For a square arcsecond of dark sky at the zenith.
  extinction: Extinction,     // For each airmass.
  share: Positive = 1.0,      // Of the exposing time, relative to the other filters' shares.
}

// Returns the limiting magnitude of a stack of exposures, or none if it has gathered no light.
pub fn Filter.stacked_depth(self, effective_seconds: F64) -> F64? {
  if effective_seconds <= 0.0 { return none }
  @depth + 1.25 * (effective_seconds / F64(@exposure_seconds)).log10()
}

// Returns effective seconds that are a little more than a stack needs to reach this magnitude.
pub fn Filter.ample_seconds(self, magnitude: F64) -> F64 {
  F64(@exposure_seconds) * F64(10).pow((magnitude - @depth) / 1.25) * (1.0 + 1e-9)
}

// Treats the air as a shell around the earth, so the result is finite at the horizon.
pub fn airmass(sine_of_altitude: F64) -> F64 {
  radius = 707.0  // The earth's, in heights of the shell.
  height = radius * sine_of_altitude
  (height * height + 2.0 * radius + 1.0).sqrt() - height
}

// Returns the effective seconds that each second of exposure gives.
pub fn Filter.efficiency(self, target: Direction, now: Sky, conditions: Conditions) -> F64 {
  air = airmass(target.dot(now.zenith))
  background = @dark_sky(air) + @moonlight(target, air, now)
  weather_efficiency(conditions) * @efficiency_through(air, background)
}

// Compares an exposure now with one of the same target at its highest, with no moon, no cloud and
// median seeing. A field that never gets high can then compete with one that passes overhead.
pub fn Filter.quality(self, target: Direction, now: Sky, conditions: Conditions) -> F64 {
  air = least_airmass(target, now.zenith)
  @efficiency(target, now, conditions) / @efficiency_through(air, @dark_sky(air))
}

pub fn least_airmass(target: Direction, zenith: Direction) -> F64 {
  airmass(sky.highest_sine(target, zenith))
}

fn weather_efficiency(conditions: Conditions) -> F64 {
  dimmed(2.0 * conditions.cloud_loss) / (conditions.blur * conditions.blur)
}

// Signal counts twice, and is set against the sky under a star's image, whose width grows as the
// airmass to the power 0.6.
fn Filter.efficiency_through(self, air: F64, background: F64) -> F64 {
  dimmed(2.0 * @extinction * (air - 1.0)) / (air.pow(1.2) * background)
}

// Returns the moonless sky's brightness, as a multiple of that at the zenith.
fn Filter.dark_sky(self, air: F64) -> F64 { air * dimmed(@extinction * (air - 1.0)) }

// Returns scattered moonlight in the same unit, by Krisciunas and Schaefer (1991).
fn Filter.moonlight(self, target: Direction, air: F64, now: Sky) -> F64 {
  by_dust = 1_412_538.0 * dimmed(target.degrees_from(now.moon) / 16.0)
  scattering = by_air(target.dot(now.moon)) + by_dust
  scattering * @moon_brightness(now) * (1.0 - dimmed(@extinction * air))
}

// Rayleigh scattering, by the cosine of the angle from the moon.
fn by_air(cosine: F64) -> F64 { 229_087.0 * (1.06 + cosine * cosine) }

// Returns the moonlight that reaches the site, divided by the dark sky's brightness in
// nanolamberts.
fn Filter.moon_brightness(self, now: Sky) -> F64 {
  height = now.moon.dot(now.zenith)
  if height <= 0.0 { return 0.0 }

  phase = now.moon_phase()
  magnitude = 3.84 + 0.026 * phase + 4e-9 * phase.powi(4) + @extinction * airmass(height)
  dimmed(magnitude) / (34.08 * dimmed(@sky_brightness - 22.5))
}

// Bounds `quality` from above for any target in one sky, with no logarithms or powers.
pub type QualityCeiling { weather: F64, glare: F64 }

pub fn Filter.quality_ceiling(self, now: Sky, conditions: Conditions) -> QualityCeiling {
  QualityCeiling {
    weather: weather_efficiency(conditions) * (1.0 + 1e-9),  // The margin covers rounding.
    // Against the dark sky, scattered light is weakest at one airmass.
    glare: @moon_brightness(now) * (1.0 - dimmed(@extinction)),
  }
}

// `airmass_ratio` is the target's least airmass over its present one. Quality falls at least as
// fast as its power 2.2.
pub fn QualityCeiling.at(self, airmass_ratio: F64, moon_cosine: F64) -> F64 {
  @weather * airmass_ratio * airmass_ratio / (1.0 + @glare * by_air(moon_cosine))
}

// Returns the fraction of light that's left after it's dimmed by this many magnitudes.
fn dimmed(magnitudes: F64) -> F64 { (-0.9210340371976183 * magnitudes).exp() }
