// Clouds and blur. Each follows a hidden, normally distributed value that drifts back toward zero,
// so that bad weather comes in spells while the long-run statistics are the ones that were given.
import json { Json }
import random
import ./numbers { Amount, Fraction, Magnitude, Positive }
import ./sky { Second, seconds_per_day }

// The weather is constant for this long.
const step_seconds = 300

pub type Monthly = List<Fraction>
  where it.size == 1 or it.size == 12, "must have one number for the year, or one for each month"

pub type Scatter = F64 where 0.0 <= it <= 5.0, "must be from 0 to 5"

pub data Climate is Json {
  closed_fraction: Monthly,
  thin_cloud_fraction: Fraction,  // Of the time when the dome is open.
  thin_cloud_max_loss: Magnitude,
  cloud_hours: Amount,      // How long it takes the correlation to fall to 1/e.
  median_seeing: Positive,  // In arcseconds, at the zenith.
  seeing_scatter: Scatter,  // The standard deviation of the seeing's natural logarithm.
  seeing_hours: Amount,
}

// `cloud_loss` is in magnitudes, and `blur` is the seeing as a multiple of the site's median.
pub data Conditions { is_closed: Bool, cloud_loss: F64, blur: F64 }

// The weather for 24 hours from `noon`.
pub data DayWeather { noon: Second, steps: List<Conditions> }

pub fn DayWeather.at(self, time: Second) -> Conditions { @steps[(time - @noon) / step_seconds] }

// A second outside the 24 hours counts as closed.
pub spec fn DayWeather.is_open(self, time: Int) -> Bool {
  time >= @noon and @steps.get((time - @noon) / step_seconds) is some(step) and not step.is_closed
}

// Returns when the dome next opens or closes after `time`, or else the end of the 24 hours.
pub fn DayWeather.next_dome_change(self, time: Second) -> Second {
  require time >= @noon

  claim result > time
  claim every second in time..result { @is_open(second) == @is_open(time) }

  is_closed = @at(time).is_closed
  var step = (time - @noon) / step_seconds + 1
  while step < @steps.size and @steps[step].is_closed == is_closed { step += 1 }

  @noon + step * step_seconds
}

// Nothing that a telescope does is an input here, so one seed gives every strategy the same
// weather.
pub type Weather { climate: Climate, rng: random.Rng, cloud: F64, seeing: F64 }

pub fn Weather.new(climate: Climate, seed: Int) -> Weather {
  var rng = random.new(seed)
  cloud = rng.normal()
  seeing = rng.normal()
  Weather { climate, rng, cloud, seeing }
}

pub fn Weather.next_day(edit self, noon: Second, month: Int) -> DayWeather {
  monthly = @climate.closed_fraction
  closed_fraction = monthly[if monthly.size == 1 { 0 } else { month - 1 }]
  var steps = List<Conditions>()
  for _ in 0..seconds_per_day / step_seconds {
    @cloud = drifted(@cloud, @climate.cloud_hours, @rng.normal())
    @seeing = drifted(@seeing, @climate.seeing_hours, @rng.normal())
    steps.push(@conditions(closed_fraction))
  }

  DayWeather { noon, steps }
}

fn drifted(value: F64, hours: F64, noise: F64) -> F64 {
  kept = if hours > 0.0 { (-F64(step_seconds) / (hours * 3600.0)).exp() } else { 0.0 }
  kept * value + (1.0 - kept * kept).sqrt() * noise
}

// The cloudiest share of the time closes the dome. The share just below it has thin cloud, which
// thickens evenly toward closing.
fn Weather.conditions(self, closed_fraction: F64) -> Conditions {
  percentile = 0.5 * (-@cloud / F64(2).sqrt()).erfc()
  closes_at = 1.0 - closed_fraction
  thin_at = closes_at * (1.0 - @climate.thin_cloud_fraction)
  thickness = if thin_at < percentile < closes_at {
    (percentile - thin_at) / (closes_at - thin_at)
  } else {
    0.0
  }

  Conditions {
    is_closed: percentile > closes_at,
    cloud_loss: thickness * @climate.thin_cloud_max_loss,
    blur: (@climate.seeing_scatter * @seeing).exp(),
  }
}
