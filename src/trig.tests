test "the C library agrees with Stet's own sine and cosine" {
  for step in -720..=720 {
    degrees = F64(step) * 0.75
    angle = of_degrees(degrees)
    expect angle.sin.is_near(degrees.to_radians().sin(), 1e-14)
    expect angle.cos.is_near(degrees.to_radians().cos(), 1e-14)
  }
}

test "an answer that's off the unit circle is refused" {
  sin = each(0.0, 0.6001, 2.0, F64.nan(), F64.infinity())
  Libm.sincos.answer_next(SinCos { sin, cos: 0.8 })
  expect of_degrees(30.0) fails NotUnitLength {}
}
