// Lemmas for the claims in designs.stet.

part of designs

spec fn run(side: Side, axis: Int) -> Int {
  if axis == 0 {
    side.to[0].units - side.from[0].units
  } else {
    side.to[1].units - side.from[1].units
  }
}

spec fn cross(first: Side, second: Side) -> Int {
  run(first, 0) * run(second, 1) - run(first, 1) * run(second, 0)
}

// Where two moved walls meet, before it's rounded.
spec fn exact_corner(first: Side, second: Side) -> Fraction {
  scale = cross(first, second).abs() * parts_per_millimeter
  Fraction {
    x: first.to[0].units * scale + first.sweep * run(second, 0) - second.sweep * run(first, 0),
    y: first.to[1].units * scale + first.sweep * run(second, 1) - second.sweep * run(first, 1),
    scale,
  }
}

proof fn division_rounds(whole: Int, top: Int, scale: Int) {
  require scale > 0

  claim rounds_to(whole * scale + top, scale, whole + (2 * top + scale).floor_div(2 * scale))
}

// Two numbers that are `left` times `length` apart can't be rounded the way of `length` unless
// `left` is positive.
proof fn goes_forward(gap: Int, rounded_gap: Int, left: Int, length: Int) {
  require gap == parts_per_millimeter * left * length
  require if rounded_gap > 0 { gap > 0 }, if rounded_gap < 0 { gap < 0 }

  claim left > 0 or rounded_gap * length <= 0
}

// Rounding keeps two numbers in order, so a wall that has turned around still looks it.
proof fn rounding_keeps_order(p: Int, p_top: Int, p_scale: Int, q: Int, q_top: Int, q_scale: Int) {
  require p_scale > 0, q_scale > 0, rounds_to(p_top, p_scale, p), rounds_to(q_top, q_scale, q)

  claim if q > p { q_top * p_scale > p_top * q_scale }
  claim if q < p { q_top * p_scale < p_top * q_scale }
}

// If the middle one of three walls survives, each of its ends is on the inner side of all three.
// `way` is 1 if they turn left, and -1 if they turn right.
proof fn ends_stay_inside(before: Side, wall: Side, after: Side, start: Spot, end: Spot, way: Int) {
  require before.to == wall.from, wall.to == after.from
  require before.sweep >= 0, wall.sweep >= 0, after.sweep >= 0
  require way == 1 or way == -1, way * cross(before, wall) > 0, way * cross(wall, after) > 0
  require is_nearest(start, exact_corner(before, wall)), is_nearest(end, exact_corner(wall, after))
  require wall.runs_like(start, end)

  spec p = exact_corner(before, wall)
  spec q = exact_corner(wall, after)
  claim way * leftness(before.from, before.to, p) >= 0
  claim way * leftness(wall.from, wall.to, p) >= 0
  claim way * leftness(after.from, after.to, p) >= 0
  claim way * leftness(before.from, before.to, q) >= 0

  // The way from p to q is the wall's own, times a number that has the sign of `left`.
  (first, second) = (way * cross(before, wall), way * cross(wall, after))
  left = parts_per_millimeter * first * second
    - before.sweep * second
    - after.sweep * first
    + wall.sweep * way * cross(before, after)
  prove p.scale == parts_per_millimeter * first and q.scale == parts_per_millimeter * second

  rounding_keeps_order(start[0].units, p.x, p.scale, end[0].units, q.x, q.scale)
  rounding_keeps_order(start[1].units, p.y, p.scale, end[1].units, q.y, q.scale)
  goes_forward(q.x * p.scale - p.x * q.scale, end[0].units - start[0].units, left, run(wall, 0))
  goes_forward(q.y * p.scale - p.y * q.scale, end[1].units - start[1].units, left, run(wall, 1))
  prove left > 0
  prove way * leftness(before.from, before.to, p) == before.sweep * first
  prove way * leftness(wall.from, wall.to, p) == wall.sweep * first
  prove way * leftness(after.from, after.to, p) == left + after.sweep * first
  prove way * leftness(before.from, before.to, q) == left + before.sweep * second
}
