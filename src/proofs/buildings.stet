// Lemmas for the claims in buildings.stet.

part of buildings

proof fn orders_agree(a: Spot, b: Spot, c: Spot, d: Spot, roof: Roof) {
  require is_convex([a, b, c, d])

  spec standard = standard_order([a, b, c, d], roof)
  claim standard_order([b, a, d, c], roof) == standard
  claim roof is :shed(_) or standard_order([c, d, a, b], roof) == standard
  claim roof is :shed(_) or standard_order([d, c, b, a], roof) == standard
  claim if roof is :flat | :hip(_) { standard_order([b, c, d, a], roof) == standard }
  claim if roof is :flat | :hip(_) { standard_order([c, b, a, d], roof) == standard }
  claim if roof is :flat | :hip(_) { standard_order([d, a, b, c], roof) == standard }
  claim if roof is :flat | :hip(_) { standard_order([a, d, c, b], roof) == standard }

  turns_back(a, b, c)
  turns_back(b, c, d)
  turns_back(c, d, a)
  turns_back(d, a, b)

  // No two orders start from one corner, so it doesn't matter which is compared first.
  either_first([a, b, c, d], [c, d, a, b])
  either_first([b, c, d, a], [d, a, b, c])
  either_first([b, a, d, c], [d, c, b, a])
  either_first([a, d, c, b], [c, b, a, d])
  either_first(leftmost([a, b, c, d], [c, d, a, b]), leftmost([b, c, d, a], [d, a, b, c]))
  either_first(leftmost([b, a, d, c], [d, c, b, a]), leftmost([a, d, c, b], [c, b, a, d]))
}

proof fn either_first(first: [Spot; 4], second: [Spot; 4]) {
  require first[0] != second[0]

  claim leftmost(first, second) == leftmost(second, first)
}

proof fn turns_back(a: Spot, b: Spot, c: Spot) {
  claim turn(c, b, a) == -turn(a, b, c)
  claim if turn(a, b, c) != 0 { a != b and b != c and a != c }
}

proof fn ground_stops(from: Spot, to: Spot, base: Position, ray: Crossing) {
  require ray.direction.z > 0

  claim if passes_under(from, to, base, ray) {
    any face in ground_below(from, to, base) { face.blocks(ray.eye, ray.direction) }
  }

  if passes_under(from, to, base, ray) {
    Crossing { eye, direction, u, v, reach } = ray
    (lower, upper) = (ground_below(from, to, base)[0], ground_below(from, to, base)[1])
    depth = base.units - bedrock.units

    // Neither triangle is seen edge-on.
    area = (from[0].units - eye.x) * (to[1].units - eye.y)
      - (from[1].units - eye.y) * (to[0].units - eye.x)
    prove geometry.volume_from(lower, eye) == depth * area
    prove geometry.volume_from(upper, eye) == depth * area
    prove depth * area != 0

    // The ray crosses `lift / (u + v)` above bedrock, which is on one side of the diagonal.
    lift = reach * direction.z + (u + v) * (eye.z - bedrock.units)
    over = lift - v * depth
    if over <= 0 {
      geometry.no_light_slips_through(lower, eye, direction, u * depth, -over, lift, reach * depth)
    } else {
      rest = u * depth - over
      geometry.no_light_slips_through(upper, eye, direction, rest, v * depth, over, reach * depth)
    }
  }
}
