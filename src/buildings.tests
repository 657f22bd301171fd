import ./geometry { Vector }
import ./sketches { Nudge, Shape }

// A house of about ten meters by six, with no two walls parallel.
fn crooked_house(nudges: [Nudge; 4], shape: Shape) -> Block {
  [a, b, c, d] = nudges.map(nudge => Meters.units(nudge)) else panic("there are four")
  roof = shape.roof(rise: 2.777)
  Block { corners: [[a, 0], [10, b], [c + 10, 6], [0, d + 6]], base: 0, eaves: 5, roof }
}

// The same house, with its corners clockwise.
fn Block.other_way_around(self) -> Block {
  [a, b, c, d] = @corners
  Block { ..self, corners: [b, a, d, c] }
}

fn Block.blocks(self, eye: Point, direction: Vector) -> Bool {
  @triangles().any(triangle => triangle.blocks(eye, direction))
}

fn Block.points(self) -> Set<Point> {
  Set.of(@triangles().flat_map(face => [face.a, face.b, face.c]))
}

fn rounded(millimeters: F64, precision: Int) -> Position {
  Meters.units(nearest_millimeter(millimeters / F64(precision)) * precision)
}

test "each roof has its ridge in the right place" {
  expect crooked_house([0; 4], :gable).ridge()
    == (Point { x: 0, y: 3000, z: 7777 }, Point { x: 10_000, y: 3000, z: 7777 })
  expect crooked_house([0; 4], :hip).ridge()
    == (Point { x: 3000, y: 3000, z: 7777 }, Point { x: 7000, y: 3000, z: 7777 })
  expect crooked_house([0; 4], :shed).ridge()
    == (Point { x: 0, y: 6000, z: 7777 }, Point { x: 10_000, y: 6000, z: 7777 })
}

test "a hip roof's ends are set back by half of its average width" {
  tapered = Block { ..crooked_house([0; 4], :hip), corners: [[0, -2], [20, -4], [20, 4], [0, 2]] }
  expect tapered.ridge() == (Point { x: 3000, y: 0, z: 7777 }, Point { x: 17_000, y: 0, z: 7777 })
}

test "a hip roof with no room for a ridge along wall 1 has it along wall 2" {
  deep = Block { ..crooked_house([0; 4], :hip), corners: [[0, 0], [4, 0], [4, 9], [0, 9]] }
  expect deep.ridge() == (Point { x: 2000, y: 7000, z: 7777 }, Point { x: 2000, y: 2000, z: 7777 })
}

// Its parallel sides are 2 m and 14 m, 8 m apart, and the other two are 10 m.
test "a hip roof with no room for a ridge either way is a pyramid" {
  wedge = Block { ..crooked_house([0; 4], :hip), corners: [[0, 0], [14, 0], [8, 8], [6, 8]] }
  apex = Point { x: 7000, y: 4000, z: 7777 }
  expect wedge.ridge() == (apex, apex)
}

test "a hip roof's ridge is at least 5 cm long" {
  house = crooked_house([0; 4], :hip)
  expect Block { ..house, corners: [[0, 0], [8.05, 0], [8.05, 8], [0, 8]] }.ridge()
    == (Point { x: 4000, y: 4000, z: 7777 }, Point { x: 4050, y: 4000, z: 7777 })

  apex = Point { x: 4024, y: 4000, z: 7777 }
  expect Block { ..house, corners: [[0, 0], [8.049, 0], [8.049, 8], [0, 8]] }.ridge()
    == (apex, apex)

  // The same two, with the longer side as wall 2.
  expect Block { ..house, corners: [[8.05, 8], [8.05, 0], [0, 0], [0, 8]] }.ridge()
    == (Point { x: 4000, y: 4000, z: 7777 }, Point { x: 4050, y: 4000, z: 7777 })
  expect Block { ..house, corners: [[8.049, 8], [8.049, 0], [0, 0], [0, 8]] }.ridge()
    == (apex, apex)
}

test "every edge of a block is shared, end for end, by another face" (
  nudges: [Nudge; 4],
  shape: Shape,
) {
  var edges = List<(Point, Point)>()
  house = crooked_house(nudges, shape)
  for face in each(house, house.other_way_around()).triangles() {
    edges.extend([(face.a, face.b), (face.b, face.c), (face.c, face.a)])
  }

  for (from, to) in edges {
    expect edges.count(edge => edge == (from, to)) == edges.count(edge => edge == (to, from))
  }
}

test "a block has the same faces from whichever corner it's described" (
  nudges: [Nudge; 4],
  shape: Shape,
) {
  house = crooked_house(nudges, shape)
  [a, b, c, d] = house.corners
  for (corners, is_same) in [
    ([a, b, c, d], true),
    ([c, d, a, b], shape != :shed),
    ([b, c, d, a], shape is :flat | :hip),
    ([d, a, b, c], shape is :flat | :hip),
  ] {
    turned = Block { ..house, corners }
    expect (turned.triangles() == house.triangles()) == is_same
    expect turned.other_way_around().triangles() == turned.triangles()
  }
}

test "a square's pyramid has the same apex from every corner" (x: Nudge, y: Nudge) {
  (run, rise) = (Meters.units(x) + 5, Meters.units(y))
  [a, b, c, d]: [Spot; 4] = [[0, 0], [run, rise], [run - rise, rise + run], [-rise, run]]
  house = Block { ..crooked_house([0; 4], :hip), corners: [a, b, c, d] }
  corners = each([b, c, d, a], [c, d, a, b], [d, c, b, a], [a, d, c, b])
  expect Block { ..house, corners }.ridge() == house.ridge()
}

type Side = Int where 1000 <= it <= 40_000
type Degrees = Int where 0 <= it < 360

// A block is convex, so two that have the same points cast the same shadow.
test "a square has one hip roof from every wall, however it's turned and its corners are rounded" (
  side: Side,
  degrees: Degrees,
  x: Nudge,
  y: Nudge,
) {
  precision = each(1, 10)  // To the millimeter, or the centimeter.
  angle = F64(degrees).to_radians()
  (run, rise) = (F64(side) * angle.cos(), F64(side) * angle.sin())
  [a, b, c, d] = [(0.0, 0.0), (run, rise), (run - rise, rise + run), (-rise, run)].map(
    ((across, up)) => [rounded(F64(x) + across, precision), rounded(F64(y) + up, precision)]
  ) else panic("there are four")
  house = Block { ..crooked_house([0; 4], :hip), corners: [a, b, c, d] }
  (start, end) = house.ridge()
  expect start == end
  for corners in [[b, c, d, a], [c, d, a, b], [d, a, b, c]] {
    turned = Block { ..house, corners }
    expect turned.points() == house.points()
    expect turned.other_way_around().points() == house.points()
  }
}

// The length of a ridge that runs the same way as wall 1, if its ends slope as its sides do.
fn room_for_ridge(corners: [Point; 4]) -> F64 {
  [a, b, c, d] = corners
  F64(b.x + c.x - a.x - d.x).hypot(F64(b.y + c.y - a.y - d.y)) / 2.0
    - (span(a, d) + span(b, c)) / 2.0
}

type Extent = Int where 5000 <= it <= 12_000

// Rounding may change a ridge's length by 3 mm, and so decide whether it reaches 5 cm.
test "a crooked hip has one roof from every corner, with a ridge whichever way has room" (
  width: Extent,
  depth: Extent,
  nudges: [Nudge; 4],
) {
  [p, q, r, s] = nudges.map(nudge => Meters.units(nudge)) else panic("there are four")
  (x, y) = (Meters.units(width), Meters.units(depth))
  [a, b, c, d]: [Spot; 4] = [[p, 0], [x, q], [x + r, y], [0, y + s]]
  house = Block { ..crooked_house([0; 4], :hip), corners: [a, b, c, d] }
  room = max(
    room_for_ridge(house.corners_at(0)),
    room_for_ridge(Block { ..house, corners: [b, c, d, a] }.corners_at(0)),
  )

  (start, end) = house.ridge()
  expect if start == end {
    room < 53.0
  } else {
    room > 47.0 and span(start, end).is_near(room, 3.0)
  }

  expect house.points().filter(point => point.z == 7777).all(top => top == start or top == end)
  for corners in [[a, b, c, d], [b, c, d, a], [c, d, a, b], [d, a, b, c]] {
    for block in [Block { ..house, corners }, Block { ..house, corners }.other_way_around()] {
      expect block.ridge() == house.ridge() and block.triangles() == house.triangles()
    }
  }
}

// The ridge may be rounded from another corner, and so be a millimeter or two away.
test "a block's faces run between its corners and the ends of its ridge" (
  nudges: [Nudge; 4],
  shape: Shape,
) {
  house = Block { ..crooked_house(nudges, shape), base: -1.5 }
  block = each(house, house.other_way_around())
  corners = block.points()
  of_walls = Set.of(house.corners.flat_map(spot => [point_at(spot, -1.5), point_at(spot, 5)]))
  expect corners.has_all(of_walls)
  if shape == :flat {
    expect corners.all(corner => corner.z == -1500 or corner.z == 5000)
    return
  }

  (start, end) = house.ridge()
  of_ridge = corners.difference(of_walls)
  expect of_ridge.all(
    corner => corner.z == 7777 and min(span(corner, start), span(corner, end)) < 3.0
  )
  expect [start, end].all(tip => of_ridge.any(corner => span(corner, tip) < 3.0))
}

// With even nudges, the ridge of a gable ends exactly above its wall, and isn't rounded off it.
test "a block is convex, however its roof is twisted" (nudges: [Nudge; 4], shape: Shape) {
  [a, b, c, d] = nudges
  house = crooked_house([a / 2 * 2, b / 2 * 2, c / 2 * 2, d / 2 * 2], shape)
  faces = each(house, house.other_way_around()).triangles()
  corners = faces.flat_map(face => [face.a, face.b, face.c])
  for face in faces {
    normal = face.a.toward(face.b).cross(face.a.toward(face.c))
    sides = corners.map(corner => normal.dot(face.a.toward(corner)))
    expect sides.all(side => side <= 0) or sides.all(side => side >= 0)
  }
}

test "no ray leaves a block through a seam, or beside one" (nudges: [Nudge; 4], shape: Shape) {
  house = each(crooked_house(nudges, shape), crooked_house(nudges, shape).other_way_around())
  inside = Point { x: 5001, y: 2999, z: 1234 }
  for face in house.triangles() {
    for (from, to) in [(face.a, face.b), (face.b, face.c), (face.c, face.a)] {
      p = inside.toward(from)
      q = inside.toward(to)
      for weight in [0, 1, 3333, 5000] {
        rest = 10_000 - weight
        for slip in [-1, 0, 1] {
          x = p.x * weight + q.x * rest + slip
          y = p.y * weight + q.y * rest - slip
          z = p.z * weight + q.z * rest + slip
          expect house.blocks(inside, Vector { x, y, z })
        }
      }
    }
  }
}

test "a ray that touches the ridge is stopped, and one just over it isn't" {
  house = crooked_house([0; 4], each(Shape.gable, :hip))
  eye = Point { x: 5000, y: 23_000, z: 1777 }
  expect house.blocks(eye, Vector { x: 0, y: -1_000_000_000, z: 300_000_000 })
  expect not house.blocks(eye, Vector { x: 0, y: -1_000_000_000, z: 300_000_001 })
}

test "a footprint has to be convex, and may go either way around" {
  expect is_convex([[0, 0], [4, 0], [4, 3], [0, 3]]) and is_convex([[0, 0], [0, 3], [4, 3], [4, 0]])
  expect not is_convex([[0, 0], [4, 0], [0, 3], [4, 3]])
  expect not is_convex([[0, 0], [4, 0], [1, 1], [0, 3]])
  expect not is_convex([[0, 0], [2, 0], [4, 0], [0, 3]])
}

test "a wall shades all of its rectangle, diagonal included" {
  wall = Wall { from: [-2, 0], to: [2, 0], top: 2 }
  eye = Point { x: 0, y: 5000, z: 0 }
  for (x, z, is_blocked) in [(0, 1000, true), (-2000, 2000, true), (0, 2001, false)] {
    ray = Vector { x, y: -5000, z }
    expect wall.triangles().any(triangle => triangle.blocks(eye, ray)) == is_blocked
  }
}
