// Why a ray can't get through closed faces. The ray and the probe bound a wedge of a plane. An edge
// that crosses the wedge counts as 1 or -1, by its direction, so matching edges cancel. A face that
// lets the ray pass has a count of 0 too, unless the probe pierces it. If every face let the ray
// pass, the one that's pierced would be left over.

part of seams

// `p_side` and `q_side` place an edge's ends by the wedge's plane, and `by_ray` and `by_probe`
// place the edge by the wedge's two borders.
spec fn crossing_by_signs(p_side: Int, q_side: Int, by_ray: Int, by_probe: Int) -> Int {
  if p_side > 0 and q_side <= 0 and by_ray < 0 and by_probe > 0 {
    1
  } else if q_side > 0 and p_side <= 0 and by_ray > 0 and by_probe < 0 {
    -1
  } else {
    0
  }
}

spec fn wedge_crossing(p: Offset, q: Offset, ray: Offset, aside: Offset) -> Int {
  crossing_by_signs(
    triple(ray, aside, p),
    triple(ray, aside, q),
    triple(p, q, ray),
    triple(p, q, aside),
  )
}

spec fn crossing(probe: Probe, edge: (Point, Point)) -> Int {
  opaque
  wedge_crossing(offset(probe, edge.0), offset(probe, edge.1), ahead(probe), probe.aside)
}

spec fn crossings(probe: Probe, face: Triangle) -> Int {
  crossing(probe, (face.a, face.b))
    + crossing(probe, (face.b, face.c))
    + crossing(probe, (face.c, face.a))
}

spec fn edges(faces: [Triangle]) -> [(Point, Point)] {
  last = faces.last() else return []
  edges(faces[..faces.size - 1]) + [(last.a, last.b), (last.b, last.c), (last.c, last.a)]
}

spec fn edges_back(faces: [Triangle]) -> [(Point, Point)] {
  last = faces.last() else return []
  edges_back(faces[..faces.size - 1]) + [(last.b, last.a), (last.c, last.b), (last.a, last.c)]
}

proof fn edges_are_counted(faces: [Triangle], edge: (Point, Point)) {
  claim edges(faces).count_of(edge) - edges_back(faces).count_of(edge)
    == unmatched(faces, edge.0, edge.1)

  if not faces.is_empty() { edges_are_counted(faces[..faces.size - 1], edge) }
}

proof fn crossing_reverses(probe: Probe, p: Point, q: Point) {
  claim crossing(probe, (q, p)) == -crossing(probe, (p, q))
}

proof fn crossings_by_edge(faces: [Triangle], probe: Probe) {
  spec total = faces.sum(face => crossings(probe, face))
  claim edges(faces).sum(edge => crossing(probe, edge)) == total
  claim edges_back(faces).sum(edge => crossing(probe, edge)) == -total

  if faces.last() is some(last) {
    crossings_by_edge(faces[..faces.size - 1], probe)
    crossing_reverses(probe, last.a, last.b)
    crossing_reverses(probe, last.b, last.c)
    crossing_reverses(probe, last.c, last.a)
  }
}

proof fn crossings_cancel(faces: [Triangle], probe: Probe) {
  require is_closed(faces)

  claim faces.sum(face => crossings(probe, face)) == 0

  prove every edge in edges(faces) + edges_back(faces) {
    edges(faces).count_of(edge) == edges_back(faces).count_of(edge)
  } by {
    edges_are_counted(faces, edge)
  }

  permutation_sum(edges(faces), edges_back(faces), edge => crossing(probe, edge))
  crossings_by_edge(faces, probe)
}

proof fn one_is_left_over(faces: [Triangle], probe: Probe) {
  require every face in faces {
    crossings(probe, face).abs() == if pierces(sides_of(probe, face)) { 1 } else { 0 }
  }

  spec pierced = faces.count(face => pierces(sides_of(probe, face)))
  claim if pierced <= 1 { faces.sum(face => crossings(probe, face)).abs() == pierced }

  if not faces.is_empty() { one_is_left_over(faces[..faces.size - 1], probe) }
}

// The face isn't edge-on, and the line touches it.
spec fn stops(s: Sides) -> Bool {
  (s.volume > 0 and s.first >= 0 and s.second >= 0 and s.third >= 0)
    or (s.volume < 0 and s.first <= 0 and s.second <= 0 and s.third <= 0)
}

proof fn crossings_of_a_face(probe: Probe, face: Triangle) {
  require branches_off(probe), not face.blocks(probe.eye, probe.direction)

  claim if pierces(sides_of(probe, face)) { crossings(probe, face).abs() == 1 }
  claim if misses(sides_of(probe, face)) { crossings(probe, face) == 0 }

  stopped_from_the_eye_too(probe, face)
  (a, b, c) = (offset(probe, face.a), offset(probe, face.b), offset(probe, face.c))
  crossings_of_a_triangle(a, b, c, ahead(probe), probe.aside)
}

// A face that stops the ray beyond the start of the probe also stops it as seen from the eye.
proof fn stopped_from_the_eye_too(probe: Probe, face: Triangle) {
  require probe.distance >= 0, probe.scale > 0

  spec near =
    sides(offset(probe, face.a), offset(probe, face.b), offset(probe, face.c), ahead(probe))
  claim if stops(near) { face.blocks(probe.eye, probe.direction) }

  (a, b, c) = (probe.eye.toward(face.a), probe.eye.toward(face.b), probe.eye.toward(face.c))
  far = Sides {
    volume: a.cross(b).dot(c),
    first: b.cross(c).dot(probe.direction),
    second: c.cross(a).dot(probe.direction),
    third: a.cross(b).dot(probe.direction),
  }

  prove if stops(far) { face.blocks(probe.eye, probe.direction) }
  stops_when_scaled(near, far, probe.distance, probe.scale)
}

proof fn stops_when_scaled(near: Sides, far: Sides, distance: Int, scale: Int) {
  require distance >= 0, scale > 0
  require near.first == scale * scale * far.first
  require near.second == scale * scale * far.second
  require near.third == scale * scale * far.third
  require near.volume
    == scale * scale * scale * far.volume - distance * (near.first + near.second + near.third)

  claim if stops(near) { stops(far) }
}

proof fn crossings_of_a_triangle(a: Offset, b: Offset, c: Offset, ray: Offset, aside: Offset) {
  require not are_parallel(ray, aside)
  require not stops(sides(a, b, c, ray))

  spec count = wedge_crossing(a, b, ray, aside)
    + wedge_crossing(b, c, ray, aside)
    + wedge_crossing(c, a, ray, aside)
  claim if pierces(sides(a, b, c, aside)) { count.abs() == 1 }
  claim if misses(sides(a, b, c, aside)) { count == 0 }

  (u, v, w) = (triple(ray, aside, a), triple(ray, aside, b), triple(ray, aside, c))
  flat_if_in_the_plane(a, b, c, ray, aside)
  crossings_by_signs(u, v, w, sides(a, b, c, ray), sides(a, b, c, aside))
}

proof fn flat_if_in_the_plane(a: Offset, b: Offset, c: Offset, ray: Offset, aside: Offset) {
  require not are_parallel(ray, aside)

  claim if triple(ray, aside, a) == 0
      and triple(ray, aside, b) == 0
      and triple(ray, aside, c) == 0 {
    triple(a, b, c) == 0
  }

  along_an_axis(a, b, c, ray, aside, Offset { x: 1, y: 0, z: 0 })
  along_an_axis(a, b, c, ray, aside, Offset { x: 0, y: 1, z: 0 })
  along_an_axis(a, b, c, ray, aside, Offset { x: 0, y: 0, z: 1 })
}

proof fn along_an_axis(a: Offset, b: Offset, c: Offset, ray: Offset, aside: Offset, axis: Offset) {
  claim if triple(ray, aside, a) == 0
      and triple(ray, aside, b) == 0
      and triple(ray, aside, c) == 0 {
    triple(a, b, c) == 0 or triple(ray, aside, axis) == 0
  }

  s = sides(a, b, c, axis)
  has_a_zero_factor(
    s.volume,
    triple(ray, aside, axis),
    Offset { x: triple(ray, aside, a), y: triple(ray, aside, b), z: triple(ray, aside, c) },
    Offset { x: s.first, y: s.second, z: s.third },
  )
}

proof fn has_a_zero_factor(first: Int, second: Int, p: Offset, q: Offset) {
  require first * second == p.x * q.x + p.y * q.y + p.z * q.z

  claim if p.x == 0 and p.y == 0 and p.z == 0 { first == 0 or second == 0 }
}

// All that's needed of the geometry. u, v and w place the corners by the wedge's plane.
proof fn crossings_by_signs(u: Int, v: Int, w: Int, ray: Sides, aside: Sides) {
  require ray.volume == aside.volume, not stops(ray)
  require ray.volume == 0 or u != 0 or v != 0 or w != 0
  require ray.first * u + ray.second * v + ray.third * w == 0
  require aside.first * u + aside.second * v + aside.third * w == 0
  require ray.second * aside.third - ray.third * aside.second == ray.volume * u
  require ray.third * aside.first - ray.first * aside.third == ray.volume * v
  require ray.first * aside.second - ray.second * aside.first == ray.volume * w

  spec count = crossing_by_signs(u, v, ray.third, aside.third)
    + crossing_by_signs(v, w, ray.first, aside.first)
    + crossing_by_signs(w, u, ray.second, aside.second)
  claim if pierces(aside) { count.abs() == 1 }
  claim if misses(aside) { count == 0 }
}
