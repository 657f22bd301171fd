// What it means for faces to leave no gap, and the proof that no ray then gets through them.
// Nothing here is run.

part proofs/seams

import ./geometry { Point, Triangle, Vector }

// 1 if the edge from p to q is the one from `from` to `to`, and -1 if it's that edge backward.
pub spec fn along(p: Point, q: Point, from: Point, to: Point) -> Int {
  (if p == from and q == to { 1 } else { 0 }) - (if q == from and p == to { 1 } else { 0 })
}

// How many more of the faces' edges run from one point to the other than run back.
pub spec fn unmatched(faces: [Triangle], from: Point, to: Point) -> Int {
  faces.sum(face => {
    along(face.a, face.b, from, to)
      + along(face.b, face.c, from, to)
      + along(face.c, face.a, from, to)
  })
}

// Every edge is matched by one that runs back between exactly the same points.
pub spec fn is_closed(faces: [Triangle]) -> Bool {
  every from: Point, to: Point { unmatched(faces, from, to) == 0 }
}

// A place or a direction, in numbers that have no limit.
pub spec data Offset { x: Int, y: Int, z: Int }

// Its sign says which side of the plane through a and b that c is on.
spec fn triple(a: Offset, b: Offset, c: Offset) -> Int {
  (a.y * b.z - a.z * b.y) * c.x + (a.z * b.x - a.x * b.z) * c.y + (a.x * b.y - a.y * b.x) * c.z
}

// A line that branches off a ray toward `aside`, at `distance / scale` times the ray's direction
// from its eye.
pub spec data Probe { eye: Point, direction: Vector, distance: Int, scale: Int, aside: Offset }

// Where a point is from the start of the probe, times its scale.
spec fn offset(probe: Probe, point: Point) -> Offset {
  Offset {
    x: probe.scale * (point.x - probe.eye.x) - probe.distance * probe.direction.x,
    y: probe.scale * (point.y - probe.eye.y) - probe.distance * probe.direction.y,
    z: probe.scale * (point.z - probe.eye.z) - probe.distance * probe.direction.z,
  }
}

// As with a Cone, the probe touches the face if none of these differs in sign from another.
spec data Sides { volume: Int, first: Int, second: Int, third: Int }

spec fn sides(a: Offset, b: Offset, c: Offset, toward: Offset) -> Sides {
  Sides {
    volume: triple(a, b, c),
    first: triple(b, c, toward),
    second: triple(c, a, toward),
    third: triple(a, b, toward),
  }
}

spec fn sides_of(probe: Probe, face: Triangle) -> Sides {
  sides(offset(probe, face.a), offset(probe, face.b), offset(probe, face.c), probe.aside)
}

// It goes through the face, away from its edges.
spec fn pierces(s: Sides) -> Bool {
  (s.volume > 0 and s.first > 0 and s.second > 0 and s.third > 0)
    or (s.volume < 0 and s.first < 0 and s.second < 0 and s.third < 0)
}

// It doesn't touch the face at all.
spec fn misses(s: Sides) -> Bool {
  (s.volume > 0 or s.first > 0 or s.second > 0 or s.third > 0)
    and (s.volume < 0 or s.first < 0 or s.second < 0 or s.third < 0)
}

spec fn ahead(probe: Probe) -> Offset {
  Offset { x: probe.direction.x, y: probe.direction.y, z: probe.direction.z }
}

spec fn are_parallel(p: Offset, q: Offset) -> Bool {
  p.y * q.z == p.z * q.y and p.z * q.x == p.x * q.z and p.x * q.y == p.y * q.x
}

spec fn branches_off(probe: Probe) -> Bool {
  probe.distance >= 0 and probe.scale > 0 and not are_parallel(ahead(probe), probe.aside)
}

// The probe starts inside the faces, since it leaves through one of them and misses the rest.
pub spec fn starts_inside(probe: Probe, faces: [Triangle]) -> Bool {
  branches_off(probe)
    and faces.count(face => pierces(sides_of(probe, face))) == 1
    and every face in faces {
      pierces(sides_of(probe, face)) or misses(sides_of(probe, face))
    }
}

// Closed faces stop every ray that passes through a point inside them. It doesn't matter where the
// eye is, which seams the ray meets, or which faces it sees edge-on.
pub proof fn no_light_gets_through(faces: [Triangle], probe: Probe) {
  require is_closed(faces), starts_inside(probe, faces)

  claim any face in faces { face.blocks(probe.eye, probe.direction) }

  crossings_cancel(faces, probe)
  if every face in faces { not face.blocks(probe.eye, probe.direction) } {
    prove every face in faces {
      crossings(probe, face).abs() == if pierces(sides_of(probe, face)) { 1 } else { 0 }
    } by {
      crossings_of_a_face(probe, face)
    }

    one_is_left_over(faces, probe)
  }
}

// Shows that the claim above isn't empty. This ray enters a tetrahedron by one edge, and leaves it
// by another.
pub proof fn a_ray_through_two_seams_is_covered() {
  claim is_closed(tetrahedron())
    and starts_inside(
      Probe {
        eye: Point { x: 0, y: 0, z: -5 },
        direction: Vector { x: 0, y: 0, z: 2 },
        distance: 9,
        scale: 2,
        aside: Offset { x: 1, y: 0, z: 0 },
      },
      tetrahedron(),
    )
}

spec fn tetrahedron() -> [Triangle] {
  (a, b) = (Point { x: -4, y: 0, z: 0 }, Point { x: 4, y: 0, z: 0 })
  (c, d) = (Point { x: 0, y: -4, z: 8 }, Point { x: 0, y: 4, z: 8 })
  [
    Triangle { a, b, c },
    Triangle { a: b, b: a, c: d },
    Triangle { a: c, b, c: d },
    Triangle { a, b: c, c: d },
  ]
}
