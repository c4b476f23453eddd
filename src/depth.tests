import ./fixtures { blue, red }

const fair = Conditions { is_closed: false, cloud_loss: 0.0, blur: 1.0 }

fn on_equator(degrees: F64) -> Direction { Direction.of_degrees(degrees, 0.0) }

// The zenith is at zero, and the sun is this far around from the moon.
fn sky_with_moon(moon: F64, elongation: F64) -> Sky {
  Sky {
    time: 0,
    zenith: on_equator(0.0),
    sun: on_equator(moon + elongation),
    moon: on_equator(moon),
  }
}

fn moonless() -> Sky { sky_with_moon(170.0, 10.0) }

fn one_exposure(filter: Filter, from_zenith: F64, now: Sky, conditions: Conditions) -> F64 {
  seconds =
    F64(filter.exposure_seconds) * filter.efficiency(on_equator(from_zenith), now, conditions)
  filter.stacked_depth(seconds) else panic("the exposure gathered light")
}

test "airmass is 1 overhead, 2 at 30 degrees and about 38 at the horizon" {
  expect airmass(1.0).is_near(1.0, 1e-9)
  expect airmass(0.5).is_near(2.0, 0.01)
  expect airmass(0.0).is_near(38.0, 1.0)
}

test "an ideal exposure reaches the filter's depth, and a hundred go 2.5 magnitudes deeper" {
  expect one_exposure(blue(), 0.0, moonless(), fair).is_near(24.5, 1e-9)
  expect blue().stacked_depth(30_000.0) == 27.0
  expect blue().stacked_depth(0.0) is none
}

test "cloud costs its own magnitudes, and twice the blur costs 0.75" {
  cloudy = Conditions { ..fair, cloud_loss: 0.4 }
  expect one_exposure(blue(), 0.0, moonless(), cloudy).is_near(24.1, 1e-9)
  expect one_exposure(blue(), 0.0, moonless(), Conditions { ..fair, blur: 2.0 })
    .is_near(23.747, 0.001)
}

test "two airmasses cost extinction, blur and a brighter sky" {
  // 0.2 of extinction, 1.5 log 2 of blur, and half of the sky's 2.5 log 2 - 0.2.
  expect one_exposure(blue(), 60.0, moonless(), fair).is_near(24.5 - 0.2 - 0.452 - 0.276, 0.005)
}

test "a full moon brightens the V sky to about 18 magnitudes" {
  // By hand, 60 degrees from a full moon at the zenith: 3.45e5 * 0.0248 * 0.271 = 2,320 nL.
  visual = Filter { ..blue(), sky_brightness: 21.587, extinction: 0.172 }
  times_dark_sky = visual.moonlight(on_equator(60.0), airmass(0.5), sky_with_moon(0.0, 180.0))
  expect (times_dark_sky * 79.0).is_near(2320.0, 20.0)
}

test "moonlight costs more when it's fuller, nearer, or seen through a bluer filter" {
  full = sky_with_moon(40.0, 180.0)
  expect one_exposure(blue(), 0.0, full, fair)
    < one_exposure(blue(), 0.0, sky_with_moon(40.0, 90.0), fair)
  expect one_exposure(blue(), 10.0, full, fair) < one_exposure(blue(), -10.0, full, fair)
  expect 24.5 - one_exposure(blue(), 0.0, full, fair) > 1.5
  expect 23.0 - one_exposure(red(), 0.0, full, fair) < 0.7
}

test "a moon that has set costs nothing" {
  expect one_exposure(blue(), 0.0, sky_with_moon(91.0, 180.0), fair).is_near(24.5, 1e-9)
}

test "quality is 1 for a target at its highest in a dark sky, however low that is" {
  expect blue()
    .quality(Direction.of_degrees(0.0, each(0.0, 55.0)), moonless(), fair)
    .is_near(1.0, 1e-9)
}

test "quality never passes its ceiling" (
  ra: i8,
  dec: i8,
  moon: i8,
  elongation: u8,
  extinction: Extinction,
) {
  target = Direction.of_degrees(F64(ra) * 0.7, F64(dec) * 0.7)
  now = sky_with_moon(F64(moon), F64(elongation))
  filter = Filter { ..blue(), extinction }
  hazy = Conditions { ..fair, cloud_loss: 0.1, blur: 0.7 }
  ratio = least_airmass(target, now.zenith) / airmass(target.dot(now.zenith))
  expect filter.quality(target, now, hazy)
    <= filter.quality_ceiling(now, hazy).at(ratio, target.dot(now.moon))
}

test "ample seconds reach a magnitude, and only just" (millimagnitudes: u16) {
  magnitude = F64(millimagnitudes) / 1000.0
  filter = each(fixtures.blue(), fixtures.red())
  expect filter.stacked_depth(filter.ample_seconds(magnitude)) is some(reached)
    and magnitude < reached < magnitude + 1e-8
}
