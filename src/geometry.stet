// Whether a ray meets a triangle. Everything here is in whole numbers, so nothing is rounded, and
// two faces that share an edge agree exactly on where that edge is.

// In millimeters. The range is the widest round one in which a cross product fits in an Int.
pub type Coordinate = Int where -1_000_000_000 <= it <= 1_000_000_000
pub type Component = Int where -2_000_000_000 <= it <= 2_000_000_000

// x and y are the axes of the architect's plan, and z is up.
pub data Point { x: Coordinate, y: Coordinate, z: Coordinate }
pub data Vector { x: Component, y: Component, z: Component }
pub data Triangle { a: Point, b: Point, c: Point }

// A vector at right angles to a plane, of any length.
pub data Normal { x: Int, y: Int, z: Int }

pub fn Point.toward(self, other: Point) -> Vector {
  Vector { x: other.x - @x, y: other.y - @y, z: other.z - @z }
}

pub fn Vector.cross(self, other: Vector) -> Normal {
  Normal {
    x: @y * other.z - @z * other.y,
    y: @z * other.x - @x * other.z,
    z: @x * other.y - @y * other.x,
  }
}

pub fn Normal.dot(self, vector: Vector) -> i128 {
  i128(@x) * vector.x + i128(@y) * vector.y + i128(@z) * vector.z
}

// The directions in which a triangle hides the sky from one point. It's bounded by three planes,
// each through that point and one edge, and their normals point inward.
pub data Cone { first: Normal, second: Normal, third: Normal }

// The bounding planes count as inside. That's what closes the seams.
pub fn Cone.contains(self, direction: Vector) -> Bool {
  @first.dot(direction) >= 0 and @second.dot(direction) >= 0 and @third.dot(direction) >= 0
}

// Returns none if the triangle is seen exactly edge-on or has no area, since it then hides nothing.
pub fn Triangle.seen_from(self, eye: Point) -> Cone? {
  a = eye.toward(@a)
  b = eye.toward(@b)
  c = eye.toward(@c)
  volume = a.cross(b).dot(c)
  if volume > 0 {
    Cone { first: b.cross(c), second: c.cross(a), third: a.cross(b) }
  } else if volume < 0 {
    Cone { first: c.cross(b), second: a.cross(c), third: b.cross(a) }
  } else {
    none
  }
}

pub fn Triangle.blocks(self, eye: Point, direction: Vector) -> Bool {
  @seen_from(eye) is some(cone) and cone.contains(direction)
}

// Whether the ray from `eye` passes through the point of the triangle that's the average of its
// corners with the weights u, v and w. A weight of zero puts that point on an edge.
pub spec fn passes_through(
  triangle: Triangle,
  eye: Point,
  direction: Vector,
  u: Int,
  v: Int,
  w: Int,
  reach: Int,
) -> Bool {
  Triangle { a, b, c } = triangle
  u >= 0
    and v >= 0
    and w >= 0
    and reach > 0
    and reach * direction.x == u * (a.x - eye.x) + v * (b.x - eye.x) + w * (c.x - eye.x)
    and reach * direction.y == u * (a.y - eye.y) + v * (b.y - eye.y) + w * (c.y - eye.y)
    and reach * direction.z == u * (a.z - eye.z) + v * (b.z - eye.z) + w * (c.z - eye.z)
}

// This is zero just when the eye and the three corners lie in one plane.
pub spec fn volume_from(triangle: Triangle, eye: Point) -> Int {
  eye.toward(triangle.a).cross(eye.toward(triangle.b)).dot(eye.toward(triangle.c))
}

// A face stops every ray that touches it, even on an edge or at a corner, unless it's seen exactly
// edge-on. So a ray that's aimed at a seam is stopped by the faces on both sides.
pub proof fn no_light_slips_through(
  triangle: Triangle,
  eye: Point,
  direction: Vector,
  u: Int,
  v: Int,
  w: Int,
  reach: Int,
) {
  require passes_through(triangle, eye, direction, u, v, w, reach)
  require volume_from(triangle, eye) != 0

  claim triangle.blocks(eye, direction)

  // The side of each bounding plane that the ray is on follows the opposite corner's weight.
  a = eye.toward(triangle.a)
  b = eye.toward(triangle.b)
  c = eye.toward(triangle.c)
  volume = volume_from(triangle, eye)
  sign_follows(reach, b.cross(c).dot(direction), u, volume)
  sign_follows(reach, c.cross(a).dot(direction), v, volume)
  sign_follows(reach, a.cross(b).dot(direction), w, volume)
}

proof fn sign_follows(reach: Int, side: Int, weight: Int, volume: Int) {
  require reach > 0, weight >= 0, reach * side == weight * volume

  claim if volume > 0 { side >= 0 } else { side <= 0 }
}

// A face stops only the rays that touch it. Its cone gives the weights of the point that's touched.
pub proof fn no_shadow_without_a_face(triangle: Triangle, eye: Point, direction: Vector) {
  require triangle.blocks(eye, direction)

  claim triangle.seen_from(eye) is some(cone)
    and passes_through(
      triangle,
      eye,
      direction,
      cone.first.dot(direction),
      cone.second.dot(direction),
      cone.third.dot(direction),
      volume_from(triangle, eye).abs(),
    )
}
