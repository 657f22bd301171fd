const december_solstice = Day { of_year: 354 }
const june_solstice = Day { of_year: 171 }

fn Sun.altitude(self) -> F64 { (F64(@direction.z) / 1e9).asin().to_degrees() }

// Clockwise from the plan's y axis.
fn Sun.bearing(self) -> F64 {
  F64(@direction.x).atan2(F64(@direction.y)).to_degrees().floor_mod(360.0)
}

fn sun_at(latitude: Latitude, orientation: Orientation, day: Day, hour: F64) -> Sun {
  Site.new(latitude, orientation).sun(day, hour) else panic("the sun is up")
}

fn daylight(latitude: Latitude, day: Day) -> F64 {
  sky = Site.new(latitude, 0.0).sky(Season { from: day, to: day }, 60)
  F64(sky.hours.sum(hour => hour.suns.size)) / 60.0
}

test "the sun's declination follows the seasons" {
  expect declination(december_solstice).is_near(-23.44, 0.05)
  expect declination(june_solstice).is_near(23.44, 0.05)
  expect declination(Day { of_year: 79 }).is_near(0.0, 0.4)   // 21 March
  expect declination(Day { of_year: 265 }).is_near(0.0, 0.4)  // 23 September
}

test "the midwinter sun at noon is low, and toward the equator" {
  london = sun_at(51.5, 0.0, december_solstice, 12.0)
  expect london.altitude().is_near(15.06, 0.05) and london.bearing().is_near(180.0, 0.001)
  sydney = sun_at(-33.9, 0.0, june_solstice, 12.0)
  expect sydney.altitude().is_near(32.66, 0.05) and sydney.bearing().is_near(0.0, 0.001)
}

// The usual sun path tables for 40 degrees north give 14.0 degrees up and 41.9 east of south.
test "the morning sun is in the east" {
  morning = sun_at(40.0, 0.0, december_solstice, 9.0)
  expect morning.altitude().is_near(14.0, 0.1) and morning.bearing().is_near(138.1, 0.1)
}

test "on a plan whose y axis points east, south is to the right" {
  expect sun_at(51.5, 90.0, december_solstice, 12.0).bearing().is_near(90.0, 0.001)
}

test "days have the right length, even at the poles" {
  expect daylight(51.5, december_solstice).is_near(7.6, 0.05)
  expect daylight(0.0, december_solstice) == 12.0
  expect daylight(each(70.0, 90.0), december_solstice) == 0.0
  expect daylight(each(-70.0, -90.0), december_solstice) == 24.0
}

test "the real library gives a unit direction at any place and time" (
  latitude: Latitude,
  orientation: Orientation,
  day: Day,
) {
  expect Site.new(latitude, orientation).sky(Season { from: day, to: day }, 2) succeeds
}

test "a sun on or below the horizon gives no light" {
  expect Sun.toward(1.0, 0.0, 0.0) is none and Sun.toward(0.6, 0.0, -0.8) is none
  expect Sun.toward(0.6, 0.0, 0.8) is not none
}

test "a direction of another length is refused, by day or night" {
  z = each(0.0, 0.800001, -0.800001, 5.0, F64.nan())
  expect Sun.toward(0.6, 0.0, z) fails NotUnitLength {}
}

// The model turns the sun about each axis in turn, with Stet's own sines and cosines. It returns
// x, y and z in the plan's axes.
fn model_sun(latitude: F64, orientation: F64, day: Day, minutes: F64) -> [F64; 3] {
  (equator, pole) = turned(1.0, 0.0, declination(day))
  (meridian, west) = turned(equator, 0.0, (minutes - 720.0) / 4.0)
  (up, north) = turned(meridian, pole, -latitude)
  (x, y) = turned(-west, north, orientation)
  [x, y, up]
}

// Counterclockwise.
fn turned(x: F64, y: F64, degrees: F64) -> (F64, F64) {
  (sin, cos) = (degrees.to_radians().sin(), degrees.to_radians().cos())
  (x * cos - y * sin, x * sin + y * cos)
}

test "the sky has a model's suns, in the model's hours" (
  latitude: Latitude,
  orientation: Orientation,
  from: Day,
) {
  to = Day { of_year: (from.of_year + 1) % 365 }
  var expected = List<(Day, Int, [F64; 3])>()
  for day in [from, to] {
    for minute in 0..24 * 60 by 30 {
      place = model_sun(latitude, orientation, day, F64(minute + 15))
      if place[2] >= 0.5e-9 { expected.push((day, minute / 60, place)) }
    }
  }

  sky = Site.new(latitude, orientation).sky(Season { from, to }, 2)
  found = sky.hours.flat_map(hour => hour.suns.map(sun => (hour.day, hour.start, sun.direction)))
  expect found.size == expected.size
  for at, (day, start, place) in expected {
    (found_day, found_start, Vector { x, y, z }) = found[at]
    expect found_day == day and found_start == start
    for axis, component in [x, y, z] { expect (F64(component) / 1e9).is_near(place[axis], 1e-9) }
  }
}
