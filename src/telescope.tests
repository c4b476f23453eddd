import ./fixtures { pachon, scope }

// A sky on the equator, with the moon underfoot.
fn equator_sky() -> Sky {
  below = Direction.of_degrees(180.0, 0.0)
  Sky { time: 0, zenith: Direction.of_degrees(0.0, 0.0), sun: below, moon: below }
}

test "a setting target has to stay above the limit to the end" {
  // It's one degree above the limit, and sinks a degree in 239 seconds.
  setting = Direction.of_degrees(-59.0, 0.0)
  expect scope.may_follow(setting, equator_sky(), 239)
  expect not scope.may_follow(setting, equator_sky(), 240)
}

test "a rising target has to be above the limit already" {
  expect scope.may_follow(Direction.of_degrees(59.9, 0.0), equator_sky(), 600)
  expect not scope.may_follow(Direction.of_degrees(60.1, 0.0), equator_sky(), 600)
}

test "a target that dips under the pole is refused, though both ends are high enough" {
  now = Sky { ..equator_sky(), zenith: Direction.of_degrees(0.0, 39.0) }
  target = Direction.of_degrees(-120.0, 80.0)
  expect sky.altitude(target, now.zenith) > 30.0
  expect sky.altitude(target, sky.after_turning(now.zenith, 8 * 3600)) > 30.0
  expect not scope.may_follow(
    target,
    Sky { ..now, moon: Direction.of_degrees(0.0, -20.0) },
    8 * 3600,
  )
}

test "the moon is kept at a distance, with room for it to move" {
  now = Sky { ..equator_sky(), moon: Direction.of_degrees(0.0, 0.0) }
  expect not scope.may_follow(Direction.of_degrees(0.0, 29.9), now, 30)
  expect scope.may_follow(Direction.of_degrees(0.0, 30.1), now, 30)
  expect not scope.may_follow(Direction.of_degrees(0.0, 30.1), now, 3600)

  // The room is a degree an hour, and no more.
  expect not scope.may_follow(Direction.of_degrees(0.0, 30.99), now, 3600)
  expect scope.may_follow(Direction.of_degrees(0.0, 31.01), now, 3600)
}

test "a moon limit of zero allows the moon itself" {
  now = Sky { ..equator_sky(), moon: Direction.of_degrees(0.0, 0.0) }
  expect Telescope { ..scope, min_moon_distance: 0.0 }.may_follow(now.moon, now, 30)
}

test "the lowest altitude and the moon's distance agree with watching the sky turn" (
  ra: u16,
  dec: i8,
  latitude: i8,
  start: u32,
  minutes: u8,
) {
  site = Site { ..pachon, latitude: F64(latitude) * 0.7 }
  target = Direction.of_degrees(F64(ra), F64(dec) * 0.7)
  skies = List.filled_by(Int(minutes) * 5 + 1, minute => site.sky_at(Int(start) + minute * 60))
  seconds = Int(minutes) * 300

  lowest = lowest_altitude(target, skies[0].zenith, seconds)
  expect skies.all(seen => sky.altitude(target, seen.zenith) >= lowest - 1e-5)
  expect skies.any(seen => sky.altitude(target, seen.zenith) <= lowest + 0.13)

  nearest = least_moon_distance(target, skies[0].moon, seconds)
  expect skies.all(seen => target.degrees_from(seen.moon) >= nearest)
}

test "a move costs its slew, rounded up, and its settling" {
  from = Direction.of_degrees(10.0, -20.0)
  expect scope.move_seconds(from, from) == 4
  expect scope.move_seconds(from, Direction.of_degrees(10.0, -30.0)) == 9
  expect scope.move_seconds(from, Direction.of_degrees(10.0, each(-30.001, -30.1))) == 10
}

expect scope.change_seconds(1, 1) == 0 and scope.change_seconds(1, 2) == 120
