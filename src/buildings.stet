// Buildings and free-standing walls as the architect describes them, and the triangles that they're
// made of. All heights are above one datum. The only ground is what's straight below them.

part proofs/buildings

import json { Json }
import ./geometry { Point, Triangle, Vector }
import ./seams { along, is_closed, unmatched }

// To the millimeter. The range keeps all that's built from these well inside geometry's.
pub type Meters = Decimal(3)
pub type Position = Meters where -100_000 <= it <= 100_000, "must be within 100 km of zero"
pub type Length = Meters where 0 < it <= 100_000, "must be above 0, and at most 100 km"

// x and y on the plan.
pub type Spot = [Position; 2]

// Wall 1 runs from the first corner to the second, wall 2 from the second to the third, and so on.
pub type Footprint = [Spot; 4]
  where is_convex(it), "must go around a convex shape, with no three corners in a line"

// How far the top of a roof is above its eaves.
pub data Pitch { rise: Length }

// A gable's ridge runs the same way as wall 1, and a hip's whichever way has room for one. A shed
// roof rises from wall 1 to wall 3.
pub type Roof = flat | gable(Pitch) | hip(Pitch) | shed(Pitch)

pub Roof is Json { tag = :member("shape") }

// A closed solid with four upright walls. Other shapes are made of several, which may overlap.
pub data Block { corners: Footprint, base: Position, eaves: Position, roof: Roof }

// A wall with no thickness, such as a garden wall. One that's `raised` has open air below it.
pub data Wall { from: Spot, to: Spot, base: Position = 0, top: Position, raised: Bool = false }
  where from != to, "must have two different ends", base < top, "must have its top above its base"

// Positive if the way from a through b to c turns left.
pub fn turn(a: Spot, b: Spot, c: Spot) -> Int {
  (b[0].units - a[0].units) * (c[1].units - b[1].units)
    - (b[1].units - a[1].units) * (c[0].units - b[0].units)
}

fn have_one_sign(turns: [Int; 4]) -> Bool {
  turns.all(amount => amount > 0) or turns.all(amount => amount < 0)
}

fn is_convex(corners: [Spot; 4]) -> Bool {
  [a, b, c, d] = corners
  have_one_sign([turn(a, b, c), turn(b, c, d), turn(c, d, a), turn(d, a, b)])
}

pub fn point_at(spot: Spot, height: Meters) -> Point {
  Point { x: spot[0].units, y: spot[1].units, z: height.units }
}

// The distance on the plan, in millimeters.
pub fn span(from: Point, to: Point) -> F64 { F64(to.x - from.x).hypot(F64(to.y - from.y)) }

pub fn nearest_millimeter(millimeters: F64) -> Int {
  millimeters.round().to_int() else panic("a position on the site is a finite number")
}

// The point that's `share` of the way from one point to another.
fn between(from: Point, to: Point, share: F64) -> Point {
  Point {
    x: from.x + nearest_millimeter(share * F64(to.x - from.x)),
    y: from.y + nearest_millimeter(share * F64(to.y - from.y)),
    z: from.z + nearest_millimeter(share * F64(to.z - from.z)),
  }
}

pub fn Block.top(self) -> Meters {
  match @roof {
    :flat => @eaves
    :gable(pitch) | :hip(pitch) | :shed(pitch) => @eaves + pitch.rise
  }
}

pub fn Block.corners_at(self, height: Meters) -> [Point; 4] {
  [a, b, c, d] = @corners
  [point_at(a, height), point_at(b, height), point_at(c, height), point_at(d, height)]
}

// In millimeters. A turned square's sides differ by up to 30 mm once its corners are rounded to the
// centimeter. That mustn't give it a ridge.
const shortest_ridge = 50.0

// The ridge of a hip roof, if it ran the same way as wall 1. The ends slope as the sides do, and
// it's none if that leaves no room. No footprint has room both ways.
fn Block.hip_ridge(self) -> (Point, Point)? {
  [a, b, c, d] = @corners_at(@top())
  start = between(a, d, 0.5)
  end = between(b, c, 0.5)
  half_width = (span(a, d) + span(b, c)) / 4.0
  if span(start, end) - 2.0 * half_width < shortest_ridge { return none }
  inset = half_width / span(start, end)
  (between(start, end, inset), between(start, end, 1.0 - inset))
}

// The ends of the roof's highest line, first the one by wall 4 and then the one by wall 2. For a
// hip, those are the walls of `in_standard_order`.
pub fn Block.ridge(self) -> (Point, Point) {
  [a, b, c, d] = @corners_at(@top())
  match @roof {
    :flat | :gable(_) => (between(a, d, 0.5), between(b, c, 0.5))
    :shed(_) => (d, c)
    :hip(_) => {
      apex = Point { x: (a.x + b.x + c.x + d.x) / 4, y: (a.y + b.y + c.y + d.y) / 4, z: a.z }
      @in_standard_order().hip_ridge() else (apex, apex)
    }
  }
}

// The faces' only unmatched edges go around from a to b, c, d and back to a.
spec fn has_outline(faces: [Triangle], a: Point, b: Point, c: Point, d: Point) -> Bool {
  every from: Point, to: Point {
    unmatched(faces, from, to)
      == along(a, b, from, to)
        + along(b, c, from, to)
        + along(c, d, from, to)
        + along(d, a, from, to)
  }
}

fn quad(a: Point, b: Point, c: Point, d: Point) -> List<Triangle> {
  claim has_outline(result, a, b, c, d)

  [Triangle { a, b, c }, Triangle { a, b: c, c: d }]
}

// One side of a roof, from the eaves at a and b up to the ridge at c and d. Unless those two lines
// are parallel it has to fold, and it folds upward, so that the block stays convex. A fixed
// diagonal would make the roof's shape depend on which corner was named first.
fn slope(a: Point, b: Point, c: Point, d: Point) -> List<Triangle> {
  claim has_outline(result, a, b, c, d)

  normal = a.toward(b).cross(a.toward(c))
  is_d_above = normal.dot(a.toward(d)) * normal.z.sign() > 0
  if is_d_above { quad(b, c, d, a) } else { quad(a, b, c, d) }
}

// Of two lists of the same corners, the one that starts farther left, or else lower on the plan.
fn leftmost(first: [Spot; 4], second: [Spot; 4]) -> [Spot; 4] {
  if (first[0][0], first[0][1]) < (second[0][0], second[0][1]) { first } else { second }
}

// Counterclockwise, from the leftmost corner that leaves the roof facing the same way.
fn standard_order(corners: [Spot; 4], roof: Roof) -> [Spot; 4] {
  [p, q, r, s] = corners
  [a, b, c, d] = if turn(p, q, r) > 0 { corners } else { [q, p, s, r] }
  match roof {
    :shed(_) => [a, b, c, d]
    :gable(_) => leftmost([a, b, c, d], [c, d, a, b])
    :flat | :hip(_) =>
      leftmost(leftmost([a, b, c, d], [c, d, a, b]), leftmost([b, c, d, a], [d, a, b, c]))
  }
}

// A block can be described from several corners, and either way around. This is the same for all of
// those orders, and has any ridge running the same way as its wall 1.
pub fn Block.in_standard_order(self) -> Block {
  Block { ..self, corners: standard_order(@corners, @roof) }.turned_to_its_ridge()
}

fn Block.turned_to_its_ridge(self) -> Block {
  [a, b, c, d] = @corners
  turned = Block { ..self, corners: leftmost([b, c, d, a], [d, a, b, c]) }
  if @roof is :hip(_) and turned.hip_ridge() is not none { turned } else { self }
}

// The faces are built from just one order of the corners, so that they're rounded alike for all.
pub fn Block.triangles(self) -> List<Triangle> {
  claim is_closed(result)

  @in_standard_order().faces_in_order()
}

// Every shape of roof is the same four faces around a ridge. Each of the ten points is rounded
// once and then shared, so that faces which meet have exactly the same edge.
fn Block.faces_in_order(self) -> List<Triangle> {
  claim is_closed(result)

  [floor_a, floor_b, floor_c, floor_d] = @corners_at(@base)
  [a, b, c, d] = @corners_at(@eaves)
  (start, end) = @ridge()
  var faces = quad(floor_d, floor_c, floor_b, floor_a)
  faces += quad(floor_a, floor_b, b, a)
  faces += quad(floor_b, floor_c, c, b)
  faces += quad(floor_c, floor_d, d, c)
  faces += quad(floor_d, floor_a, a, d)
  faces += slope(a, b, end, start)
  faces += slope(c, d, start, end)
  faces.push(Triangle { a: b, b: c, c: end })
  faces.push(Triangle { a: d, b: a, c: start })
  faces
}

// Whether a point is between the four walls and below the roof, however far down. One that's on a
// wall or on the roof isn't.
pub fn Block.is_over(self, point: Point) -> Bool {
  [p, q, r, s] = @corners_at(@base)
  (a, b, c, d) = (point.toward(p), point.toward(q), point.toward(r), point.toward(s))
  have_one_sign([a.cross(b).z, b.cross(c).z, c.cross(d).z, d.cross(a).z])
    and @triangles().any(face => face.blocks(point, Vector { x: 0, y: 0, z: 1 }))
}

pub fn Wall.triangles(self) -> List<Triangle> {
  quad(point_at(@from, @base), point_at(@to, @base), point_at(@to, @top), point_at(@from, @top))
}

// The lowest height that a Point can have, so no ray starts below it.
const bedrock: Meters = -1_000_000

// The ground that's straight below a line on the plan, up to `base`.
fn ground_below(from: Spot, to: Spot, base: Position) -> List<Triangle> {
  quad(point_at(from, bedrock), point_at(to, bedrock), point_at(to, base), point_at(from, base))
}

// The sides of the ground that a block stands on. Its top is the block's own floor, and it needs no
// bottom, since rays only rise.
pub fn Block.ground(self) -> List<Triangle> {
  [a, b, c, d] = @corners
  ground_below(a, b, @base)
    + ground_below(b, c, @base)
    + ground_below(c, d, @base)
    + ground_below(d, a, @base)
}

// All that stops light: the wall itself, and any ground that it stands on.
pub fn Wall.obstacle(self) -> List<Triangle> {
  claim every face in @triangles() { result.has(face) }

  if @raised { @triangles() } else { @triangles() + ground_below(@from, @to, @base) }
}

// Whether two descriptions are of one block. The corners may go either way around, and start
// anywhere that leaves the roof facing the same way.
pub spec fn is_copy(block: Block, original: Block) -> Bool {
  [a, b, c, d] = original.corners
  has_same_wall_1 = block.corners == [a, b, c, d] or block.corners == [b, a, d, c]
  starts_at_wall_3 = block.corners == [c, d, a, b] or block.corners == [d, c, b, a]
  starts_at_wall_2 = block.corners == [b, c, d, a] or block.corners == [c, b, a, d]
  starts_at_wall_4 = block.corners == [d, a, b, c] or block.corners == [a, d, c, b]
  block.base == original.base
    and block.eaves == original.eaves
    and block.roof == original.roof
    and match original.roof {
      :shed(_) => has_same_wall_1
      :gable(_) => has_same_wall_1 or starts_at_wall_3
      :flat | :hip(_) => has_same_wall_1 or starts_at_wall_3 or starts_at_wall_2 or starts_at_wall_4
    }
}

pub proof fn a_copy_has_the_same_faces(block: Block, original: Block) {
  require is_copy(block, original)

  claim block.triangles() == original.triangles()

  [a, b, c, d] = original.corners
  orders_agree(a, b, c, d, original.roof)
  prove standard_order(block.corners, block.roof) == standard_order([a, b, c, d], original.roof)
}

// Whether a ray crosses the line between two spots on the plan, at or below `height`. It crosses at
// the average of the two with the weights u and v. A ray that runs along the line doesn't cross it.
pub spec fn passes_under(from: Spot, to: Spot, height: Position, ray: Crossing) -> Bool {
  Crossing { eye, direction, u, v, reach } = ray
  (from_x, from_y) = (from[0].units - eye.x, from[1].units - eye.y)
  (to_x, to_y) = (to[0].units - eye.x, to[1].units - eye.y)
  u >= 0
    and v >= 0
    and reach > 0
    and reach * direction.x == u * from_x + v * to_x
    and reach * direction.y == u * from_y + v * to_y
    and reach * direction.z <= (u + v) * (height.units - eye.z)
    and from_x * to_y != from_y * to_x
}

pub spec data Crossing { eye: Point, direction: Vector, u: Int, v: Int, reach: Int }

// The same, for any of a block's four sides, at or below its base.
pub spec fn passes_under_a_side(block: Block, ray: Crossing) -> Bool {
  [a, b, c, d] = block.corners
  passes_under(a, b, block.base, ray)
    or passes_under(b, c, block.base, ray)
    or passes_under(c, d, block.base, ray)
    or passes_under(d, a, block.base, ray)
}

pub proof fn nothing_passes_under_a_block(block: Block, ray: Crossing) {
  require ray.direction.z > 0, passes_under_a_side(block, ray)

  claim any face in block.ground() { face.blocks(ray.eye, ray.direction) }

  // Each side is the same as the ground under a wall.
  [a, b, c, d] = block.corners
  ground_stops(a, b, block.base, ray)
  ground_stops(b, c, block.base, ray)  // Wall 2.
  ground_stops(c, d, block.base, ray)  // Wall 3.
  ground_stops(d, a, block.base, ray)  // Wall 4.
}

pub proof fn nothing_passes_under_a_wall(wall: Wall, ray: Crossing) {
  require ray.direction.z > 0, not wall.raised, passes_under(wall.from, wall.to, wall.base, ray)

  claim any face in wall.obstacle() { face.blocks(ray.eye, ray.direction) }

  ground_stops(wall.from, wall.to, wall.base, ray)
}
