// Values that several modules' tests share.
import time
import ./depth { Filter }
import ./sky { Second, Site }
import ./telescope { Telescope }
import ./weather { Climate }

pub const pachon = Site { latitude: -30.24, longitude: -70.75 }

pub const scope = Telescope {
  min_altitude: 30.0,
  min_moon_distance: 30.0,
  slew_degrees_per_second: 2.0,
  settle_seconds: 4,
  filter_change_seconds: 120,
}

pub fn utc(text: Str) -> Second {
  moment = time.parse("{text}Z") else panic("a test has a bad time")
  moment.seconds()
}

pub fn climate() -> Climate {
  Climate {
    closed_fraction: [0.25],
    thin_cloud_fraction: 0.4,
    thin_cloud_max_loss: 1.0,
    cloud_hours: 6.0,
    median_seeing: 0.8,
    seeing_scatter: 0.3,
    seeing_hours: 2.0,
  }
}

pub fn blue() -> Filter {
  Filter { name: "g", exposure_seconds: 300, depth: 24.5, sky_brightness: 22.2, extinction: 0.2 }
}

pub fn red() -> Filter {
  Filter { name: "z", exposure_seconds: 200, depth: 23.0, sky_brightness: 19.6, extinction: 0.07 }
}
