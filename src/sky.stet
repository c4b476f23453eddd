// Where the zenith, the sun and the moon are. The series are the leading terms of those in Meeus,
// Astronomical Algorithms. Directions use the equator and equinox of their own date.
import json { Json }
import ./direction { Direction, Turn }

// Seconds since 1970 began, in UTC.
pub type Second = Int

pub const seconds_per_day = 86_400

// The sky's rotation, in degrees a second.
pub const turn_rate = 360.98564736629 / 86_400.0

// The most that the moon moves against the stars, in degrees a second. Its orbit gives up to 0.65
// degrees an hour, and the site's own motion up to 0.27.
pub const max_moon_rate = 1.0 / 3600.0

const epoch_2000: Second = 946_728_000
const earth_radius_km = 6371.0
const obliquity = Turn.of_degrees(23.437)

pub type Latitude = F64 where -90.0 <= it <= 90.0, "must be from -90 to 90 degrees"
pub type Longitude = F64 where -180.0 <= it <= 180.0, "must be from -180 to 180 degrees"

// North and east are positive.
pub data Site is Json { latitude: Latitude, longitude: Longitude }

// The sky over a site during one second.
pub data Sky { time: Second, zenith: Direction, sun: Direction, moon: Direction }

pub fn Site.sky_at(self, time: Second) -> Sky {
  zenith = @zenith_at(time)
  Sky { time, zenith, sun: sun_at(time), moon: moon_at(time, zenith) }
}

pub fn Site.zenith_at(self, time: Second) -> Direction {
  sidereal_degrees = (280.46061837 + turn_rate * F64(time - epoch_2000)).floor_mod(360.0)
  Direction.of_degrees(sidereal_degrees + @longitude, @latitude)
}

// Returns degrees above the horizon, without refraction.
pub fn altitude(target: Direction, zenith: Direction) -> F64 { 90.0 - target.degrees_from(zenith) }

// Returns the sine of the altitude that a target has when it crosses the meridian.
pub fn highest_sine(target: Direction, zenith: Direction) -> F64 {
  target.z * zenith.z + target.distance_from_axis() * zenith.distance_from_axis()
}

// Returns how long it is until a target is next at its highest.
pub fn seconds_to_meridian(target: Direction, zenith: Direction) -> F64 {
  along = target.x * zenith.x + target.y * zenith.y
  ahead = target.y * zenith.x - target.x * zenith.y
  ahead.atan2(along).to_degrees().floor_mod(360.0) / turn_rate
}

// Returns the moon's phase angle, which is 0 degrees when it's full and 180 when it's new.
pub fn Sky.moon_phase(self) -> F64 { 180.0 - @moon.degrees_from(@sun) }

// Returns where a direction that's fixed to the ground points after the sky has turned for a while.
pub fn after_turning(fixed: Direction, seconds: Int) -> Direction {
  fixed.turned_about_z(Turn.of_degrees(turn_rate * F64(seconds)))
}

// Converts catalog (J2000) directions to those of a date, which drift by 1.4 degrees a century.
pub fn precessed(catalog: [Direction], time: Second) -> List<Direction> {
  drift = Turn.of_degrees(1.396971 * centuries(time))
  catalog.map(direction => {
    direction.turned_about_x(obliquity.reversed()).turned_about_z(drift).turned_about_x(obliquity)
  })
}

pub fn sun_at(time: Second) -> Direction {
  t = centuries(time)
  anomaly = sun_anomaly(t)
  longitude = 280.46077 + 36000.76983 * t + 1.9146 * sin(anomaly) + 0.02 * sin(2.0 * anomaly)
  from_ecliptic(longitude, 0.0)
}

// Returns the moon as it's seen from the site, which can be a degree from where it's seen from the
// earth's center.
fn moon_at(time: Second, zenith: Direction) -> Direction {
  (moon, km) = geocentric_moon(time)
  parallax = earth_radius_km / km
  Direction.toward(
    moon.x - parallax * zenith.x,
    moon.y - parallax * zenith.y,
    moon.z - parallax * zenith.z,
  )
}

// Returns the moon's direction, and its distance in kilometers.
fn geocentric_moon(time: Second) -> (Direction, F64) {
  t = centuries(time)
  d = 297.8501921 + 445267.1114034 * t  // The elongation from the sun.
  s = sun_anomaly(t)
  m = 134.9633964 + 477198.8675055 * t  // The moon's anomaly.
  f = 93.272095 + 483202.0175233 * t    // The angle from its ascending node.

  longitude = 218.3164477
    + 481267.88123421 * t
    + 6.288774 * sin(m)
    + 1.274027 * sin(2.0 * d - m)
    + 0.658314 * sin(2.0 * d)
    + 0.213618 * sin(2.0 * m)
    - 0.185116 * sin(s)
    - 0.114332 * sin(2.0 * f)
    + 0.058793 * sin(2.0 * d - 2.0 * m)
    + 0.057066 * sin(2.0 * d - s - m)
    + 0.053322 * sin(2.0 * d + m)
    + 0.045758 * sin(2.0 * d - s)
    - 0.040923 * sin(s - m)
    - 0.03472 * sin(d)
    - 0.030383 * sin(s + m)
  latitude = 5.128122 * sin(f)
    + 0.280602 * sin(m + f)
    + 0.277693 * sin(m - f)
    + 0.173237 * sin(2.0 * d - f)
    + 0.055413 * sin(2.0 * d - m + f)
    + 0.046271 * sin(2.0 * d - m - f)
    + 0.032573 * sin(2.0 * d + f)
  km = 385000.56 - 20905.355 * cos(m) - 3699.111 * cos(2.0 * d - m) - 2955.968 * cos(2.0 * d)

  (from_ecliptic(longitude, latitude), km)
}

fn sun_anomaly(t: F64) -> F64 { 357.52911 + 35999.05029 * t }

fn centuries(time: Second) -> F64 { F64(time - epoch_2000) / (36_525.0 * 86_400.0) }

fn from_ecliptic(longitude: F64, latitude: F64) -> Direction {
  Direction.of_degrees(longitude, latitude).turned_about_x(obliquity)
}

fn sin(degrees: F64) -> F64 { degrees.to_radians().sin() }

fn cos(degrees: F64) -> F64 { degrees.to_radians().cos() }
