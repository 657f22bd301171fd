// The faces of one building, inside a box. Most rays pass nowhere near most buildings, and one test
// of the box then stands in for all of its faces.

import ./geometry { Component, Cone, Point, Triangle, Vector }

// Its sides are along the axes.
data Bounds { low: Point, high: Point }

spec fn encloses(bounds: Bounds, face: Triangle) -> Bool {
  is_inside(face.a, bounds) and is_inside(face.b, bounds) and is_inside(face.c, bounds)
}

spec fn is_inside(point: Point, bounds: Bounds) -> Bool {
  bounds.low.x <= point.x <= bounds.high.x
    and bounds.low.y <= point.y <= bounds.high.y
    and bounds.low.z <= point.z <= bounds.high.z
}

fn Bounds.including(self, point: Point) -> Bounds {
  Bounds {
    low: Point { x: min(@low.x, point.x), y: min(@low.y, point.y), z: min(@low.z, point.z) },
    high: Point { x: max(@high.x, point.x), y: max(@high.y, point.y), z: max(@high.z, point.z) },
  }
}

pub type Solid { pub readonly faces: List<Triangle>, bounds: Bounds }
  claim every face in @faces { encloses(@bounds, face) }

pub fn Solid.new(take faces: List<Triangle>) -> Solid {
  require not faces.is_empty()

  claim result.faces == old faces

  var bounds = Bounds { low: faces[0].a, high: faces[0].a }
  for face in faces {
    bounds = bounds.including(face.a).including(face.b).including(face.c)
  }

  Solid { faces, bounds }
}

// A ray's passage between two opposite sides of a box. It's inside from `near / speed` until
// `far / speed`.
data Passage { near: Component, far: Component, speed: Component }

fn Passage.of(low: Component, high: Component, speed: Component) -> Passage {
  if speed >= 0 {
    Passage { near: low, far: high, speed }
  } else {
    Passage { near: -high, far: -low, speed: -speed }
  }
}

fn Passage.overlaps(self, other: Passage) -> Bool {
  @near * other.speed <= other.far * @speed and other.near * @speed <= @far * other.speed
}

// `low` and `high` are the box's corners from the eye. It's never false for a ray that touches it.
fn may_touch(low: Vector, high: Vector, direction: Vector) -> Bool {
  x = Passage.of(low.x, high.x, direction.x)
  y = Passage.of(low.y, high.y, direction.y)
  z = Passage.of(low.z, high.z, direction.z)
  y.far >= 0 and x.far >= 0 and z.far >= 0 and y.overlaps(z) and x.overlaps(y) and x.overlaps(z)
}

fn is_below(face: Triangle, eye: Point) -> Bool {
  face.a.z <= eye.z and face.b.z <= eye.z and face.c.z <= eye.z
}

// A solid as one point sees it. Rays only rise, so the faces below that point are left out.
pub type Silhouette { low: Vector, high: Vector, cones: List<Cone> }

pub fn Solid.seen_from(self, eye: Point) -> Silhouette {
  Silhouette {
    low: eye.toward(@bounds.low),
    high: eye.toward(@bounds.high),
    cones: @faces.filter_map(face => if is_below(face, eye) { none } else { face.seen_from(eye) }),
  }
}

pub fn Silhouette.contains(self, direction: Vector) -> Bool {
  may_touch(@low, @high, direction) and @cones.any(cone => cone.contains(direction))
}

// The box, and leaving out low faces, are only shortcuts, and never change the answer.
pub proof fn box_loses_nothing(solid: Solid, eye: Point, direction: Vector) {
  require direction.z > 0

  claim solid.seen_from(eye).contains(direction)
    == any face in solid.faces { face.blocks(eye, direction) }

  prove every face in solid.faces {
    if face.blocks(eye, direction) {
      not is_below(face, eye)
        and may_touch(eye.toward(solid.bounds.low), eye.toward(solid.bounds.high), direction)
    }
  } by {
    blocked_ray_touches_box(solid.bounds, face, eye, direction)
  }
}

// The ray meets the face at an average of its corners, and that's in the box along each axis.
// It's above the eye too, so one of the corners is.
proof fn blocked_ray_touches_box(bounds: Bounds, face: Triangle, eye: Point, direction: Vector) {
  require direction.z > 0, encloses(bounds, face)

  claim if face.blocks(eye, direction) {
    may_touch(eye.toward(bounds.low), eye.toward(bounds.high), direction)
  }

  claim if face.blocks(eye, direction) { not is_below(face, eye) }

  if face.blocks(eye, direction) and face.seen_from(eye) is some(cone) {
    geometry.no_shadow_without_a_face(face, eye, direction)
    u = cone.first.dot(direction)
    v = cone.second.dot(direction)
    w = cone.third.dot(direction)
    reach = geometry.volume_from(face, eye).abs()
    weighted_ray_touches_box(bounds, face, eye, direction, u, v, w, reach)
  }
}

proof fn weighted_ray_touches_box(
  bounds: Bounds,
  face: Triangle,
  eye: Point,
  direction: Vector,
  u: Int,
  v: Int,
  w: Int,
  reach: Int,
) {
  require direction.z > 0, encloses(bounds, face)
  require geometry.passes_through(face, eye, direction, u, v, w, reach)

  claim may_touch(eye.toward(bounds.low), eye.toward(bounds.high), direction)
  claim not is_below(face, eye)

  low = eye.toward(bounds.low)
  high = eye.toward(bounds.high)
  x = Passage.of(low.x, high.x, direction.x)
  y = Passage.of(low.y, high.y, direction.y)
  z = Passage.of(low.z, high.z, direction.z)

  // The moment at which the ray meets the face is in all three passages, so each pair overlaps.
  passages_overlap(y, z, reach, u + v + w)
  passages_overlap(x, y, reach, u + v + w)  // Kept for the reader, as the second pair.
  passages_overlap(x, z, reach, u + v + w)  // Kept for the reader, as the third pair.
}

// Both passages include the moment `reach / weight`.
proof fn passages_overlap(p: Passage, q: Passage, reach: Int, weight: Int) {
  require reach > 0, weight > 0, p.speed >= 0, q.speed >= 0
  require weight * p.near <= reach * p.speed <= weight * p.far
  require weight * q.near <= reach * q.speed <= weight * q.far

  claim p.overlaps(q) and p.far >= 0 and q.far >= 0
}
