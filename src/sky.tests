// The expected positions are the worked examples in Meeus, and published eclipse circumstances.
import ./fixtures { pachon, utc }

test "sidereal time matches Meeus 12.b" {
  zenith = Site { latitude: 0.0, longitude: 0.0 }.zenith_at(utc("1987-04-10T19:21:00"))
  expect zenith.degrees_from(Direction.of_degrees(128.7378734, 0.0)) < 0.001
}

test "Venus has the altitude over Washington that Meeus 13.b gives" {
  zenith = Site { latitude: 38.92139, longitude: -77.06556 }.zenith_at(utc("1987-04-10T19:21:00"))
  expect altitude(Direction.of_degrees(347.31934, -6.71989), zenith).is_near(15.1249, 0.005)
}

test "precession matches Meeus 21.b" {
  moved = precessed([Direction.of_degrees(41.054063, 49.22775)], utc("2028-11-13T04:33:36"))
  expect moved[0].degrees_from(Direction.of_degrees(41.547214, 49.348483)) < 0.005
}

test "the sun matches Meeus 25.a" {
  sun = sun_at(utc("1992-10-13T00:00:00"))
  expect sun.degrees_from(Direction.of_degrees(198.38083, -7.78507)) < 0.01
}

test "the moon matches Meeus 47.a" {
  (moon, km) = geocentric_moon(utc("1992-04-12T00:00:00"))
  expect moon.degrees_from(Direction.of_degrees(134.68847, 13.768368)) < 0.1
  expect km.is_near(368_409.7, 1000.0)
}

test "the moon covers the sun where total eclipses are seen" {
  for (when, latitude, longitude) in [
    ("2017-08-21T18:25:32", 36.97, -87.67),
    ("2021-12-04T07:33:28", -76.8, -46.2),
    ("2026-08-12T17:45:54", 65.2, -25.2),
    ("2027-08-02T10:06:38", 25.5, 33.2),
  ] {
    expect Site { latitude, longitude }.sky_at(utc(when)).moon_phase() > 179.9
  }
}

test "the moon is full during a lunar eclipse" {
  expect pachon.sky_at(utc("2025-03-14T06:59:00")).moon_phase() < 1.5
}

test "the moon never outruns its stated rate" (time: u32, latitude: i8) {
  site = Site { latitude: F64(latitude) * 0.7, longitude: 0.0 }
  moved = site.sky_at(time).moon.degrees_from(site.sky_at(Int(time) + 600).moon)
  expect moved < 600.0 * max_moon_rate
}

test "a direction that's fixed to the ground turns with the zenith" (time: u32, seconds: u16) {
  turned = after_turning(pachon.zenith_at(time), seconds)
  expect turned.degrees_from(pachon.zenith_at(Int(time) + seconds)) < 1e-5
}
