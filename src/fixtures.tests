// Values that several modules' tests share.
import time
import ./sky { Second, Site }
import ./weather { Climate }

pub const pachon = Site { latitude: -30.24, longitude: -70.75 }

pub fn utc(text: Str) -> Second {
  moment = time.parse("{text}Z") else panic("a test has a bad time")
  moment.seconds()
}

pub fn climate() -> Climate {
  Climate {
    closed_fraction: [0.25],
    thin_cloud_fraction: 0.4,
    thin_cloud_max_loss: 1.0,
    cloud_hours: 6.0,
    median_seeing: 0.8,
    seeing_scatter: 0.3,
    seeing_hours: 2.0,
  }
}
