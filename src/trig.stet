// Sines and cosines, from the GNU C library's sincos. trig.c answers the port.

pub data SinCos { sin: F64, cos: F64 }

pub port Libm {
  sincos(radians: F64) readonly -> SinCos
}

// A direction that was made from the C library's answers doesn't have unit length.
pub data NotUnitLength {}

// The sine and cosine of an angle, once they're confirmed to be a point on the unit circle.
pub fn of_degrees(degrees: F64) -> SinCos {
  claim if succeeds {
    (result.sin * result.sin + result.cos * result.cos - 1.0).abs() <= 1e-12
  }

  answer = Libm.sincos(degrees.to_radians())
  excess = answer.sin * answer.sin + answer.cos * answer.cos - 1.0

  // It's worded this way round so that a NaN is refused too.
  if not (excess.abs() <= 1e-12) { fail NotUnitLength {} }
  answer
}
