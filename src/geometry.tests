const origin = Point { x: 0, y: 0, z: 0 }

// It stands upright, ten units along y.
const upright = Triangle {
  a: Point { x: -4, y: 10, z: 0 },
  b: Point { x: 4, y: 10, z: 0 },
  c: Point { x: 0, y: 10, z: 8 },
}

test "a triangle blocks the rays that touch it, whichever way it's wound" {
  triangle = each(upright, Triangle { a: upright.b, b: upright.a, c: upright.c })
  expect triangle.blocks(origin, Vector { x: 0, y: 10, z: 3 })
  expect triangle.blocks(origin, Vector { x: 2, y: 10, z: 4 })  // On an edge.
  expect triangle.blocks(origin, Vector { x: 0, y: 10, z: 8 })  // At a corner.
  expect not triangle.blocks(origin, Vector { x: 0, y: 1_000_000_000, z: 800_000_001 })
  expect not triangle.blocks(origin, Vector { x: 0, y: -10, z: -3 })  // It's behind the ray.
}

test "a triangle that's edge-on or has no area blocks nothing" {
  expect upright.seen_from(Point { x: 20, y: 10, z: 1 }) is none
  expect Triangle { ..upright, c: upright.a }.seen_from(origin) is none
}

test "a ray at a corner is blocked, however far away" (triangle: Triangle, eye: Point) {
  if triangle.seen_from(eye) is not none {
    for corner in [triangle.a, triangle.b, triangle.c] {
      expect triangle.blocks(eye, eye.toward(corner))
    }
  }
}
