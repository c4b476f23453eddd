// Values that several modules' tests share.
import time
import ./sky { Second, Site }

pub const pachon = Site { latitude: -30.24, longitude: -70.75 }

pub fn utc(text: Str) -> Second {
  moment = time.parse("{text}Z") else panic("a test has a bad time")
  moment.seconds()
}
