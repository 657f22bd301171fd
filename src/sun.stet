// Where the sun is, hour by hour. Times are solar time, so it's highest at 12:00. The sun is a
// point, and the air doesn't bend its light.

import ./geometry { Component, Vector }
import ./season { Day, Season }
import ./trig { NotUnitLength, SinCos }

// In degrees north.
pub type Latitude = F64 where -90.0 <= it <= 90.0, "must be -90 to 90"

// The compass bearing of the plan's y axis, in degrees clockwise from true north.
pub type Orientation = F64 where -360.0 <= it <= 360.0, "must be -360 to 360"

pub type SamplesPerHour = Int where 1 <= it <= 60
pub type HourOfDay = Int where 0 <= it < 24

// A direction is in billionths, so this is the length of a unit vector.
pub const unit = 1_000_000_000

// Rounding to billionths can change the square of the length by almost two parts in a billion.
fn has_unit_length(vector: Vector) -> Bool {
  square = i128(vector.x) * vector.x + i128(vector.y) * vector.y + i128(vector.z) * vector.z
  (square - unit * unit).abs() <= 2 * unit
}

// The way to the sun, in the plan's axes. Rays are cast only toward one of these.
pub type Sun { pub readonly direction: Vector }
  // No light arrives from below the horizon, or along it.
  claim @direction.z > 0
  claim 999_999_998_000_000_000
    <= @direction.x * @direction.x + @direction.y * @direction.y + @direction.z * @direction.z
    <= 1_000_000_002_000_000_000

// Returns none if the sun isn't up.
pub fn Sun.toward(x: F64, y: F64, z: F64) -> Sun? {
  direction = Vector { x: billionths(x), y: billionths(y), z: billionths(z) }
  if not has_unit_length(direction) { fail NotUnitLength {} }
  if direction.z > 0 { Sun { direction } } else { none }
}

fn billionths(component: F64) -> Component {
  (component * F64(unit)).round().to_int(-unit, unit) else fail NotUnitLength {}
}

pub data Site { latitude: SinCos, orientation: SinCos }

pub fn Site.new(latitude: Latitude, orientation: Orientation) -> Site {
  Site { latitude: trig.of_degrees(latitude), orientation: trig.of_degrees(orientation) }
}

// `hour` is the solar time, such as 9.5 for half past nine.
pub fn Site.sun(self, day: Day, hour: F64) -> Sun? {
  tilt = trig.of_degrees(declination(day))
  turn = trig.of_degrees(15.0 * (hour - 12.0))
  east = -tilt.cos * turn.sin
  north = @latitude.cos * tilt.sin - @latitude.sin * tilt.cos * turn.cos
  up = @latitude.sin * tilt.sin + @latitude.cos * tilt.cos * turn.cos
  Sun.toward(
    east * @orientation.cos - north * @orientation.sin,
    east * @orientation.sin + north * @orientation.cos,
    up,
  )
}

// How many degrees north of the equator the sun is, by Spencer's Fourier series (1971).
fn declination(day: Day) -> F64 {
  year_angle = 360.0 * F64(day.of_year) / 365.0
  first = trig.of_degrees(year_angle)
  second = trig.of_degrees(2.0 * year_angle)
  third = trig.of_degrees(3.0 * year_angle)
  radians = 0.006918
    - 0.399912 * first.cos
    + 0.070257 * first.sin
    - 0.006758 * second.cos
    + 0.000907 * second.sin
    - 0.002697 * third.cos
    + 0.00148 * third.sin
  radians.to_degrees()
}

// One hour of one day, with those of its samples at which the sun is up.
pub data Hour { day: Day, start: HourOfDay, suns: List<Sun> }

// The hours of a season in which the sun is up, in order.
pub data Sky { hours: List<Hour>, samples_per_hour: SamplesPerHour }

// An hour is split into equal parts, and the sun is sampled in the middle of each.
pub fn sample_time(start: HourOfDay, sample: Int, samples: SamplesPerHour) -> F64 {
  F64(start) + (F64(sample) + 0.5) / F64(samples)
}

fn Site.hour(self, day: Day, start: HourOfDay, samples: SamplesPerHour) -> Hour {
  // Each sample is taken once, and every sun that's found is kept.
  claim before Site.sun(site, on, time) {
    identical(site, self)
      and on == day
      and identical(time, F64(start) + (F64(Site.sun.calls.size) + 0.5) / F64(samples))
  }

  claim if succeeds {
    result.day == day
      and result.start == start
      and Site.sun.calls.size == samples
      and result.suns == Site.sun.calls.filter_map(call => call.result else none)
  }

  var suns = List<Sun>()
  for sample in 0..samples {
    invariant Site.sun.calls.size == sample

    if @sun(day, sample_time(start, sample, samples)) is some(sun) { suns.push(sun) }
  }

  Hour { day, start, suns }
}

pub fn Site.sky(self, season: Season, samples_per_hour: SamplesPerHour) -> Sky {
  // Each hour of each day is sampled once, and is left out only if it has no sun.
  claim before Site.hour(site, day, start, samples) {
    identical(site, self)
      and season.days().get(Site.hour.calls.size / 24) == day
      and start == Site.hour.calls.size % 24
      and samples == samples_per_hour
  }

  claim if succeeds {
    Site.hour.calls.size == 24 * season.days().size
      and result.hours
        == Site.hour.calls.filter_map(call => call.result).filter(hour => not hour.suns.is_empty())
      and result.samples_per_hour == samples_per_hour
  }

  var hours = List<Hour>()
  for at, day in season.days() {
    invariant Site.hour.calls.size == 24 * at
    invariant hours == Site.hour.calls.filter_map(call => call.result)

    for start in 0..24 {
      invariant Site.hour.calls.size == 24 * at + start
      invariant hours == Site.hour.calls.filter_map(call => call.result)

      hours.push(@hour(day, start, samples_per_hour))
    }
  }

  hours.retain(hour => not hour.suns.is_empty())
  Sky { hours, samples_per_hour }
}
