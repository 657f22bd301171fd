// The forms that the addition may take: its corners, roof and floor once its walls are set back.

part proofs/designs

import ./buildings { Block, Footprint, Meters, Pitch, Position, Roof, Spot, point_at, span }
import ./facades { Offset }
import ./limit { Tenths }

// How far each wall is set back, from wall 1 to wall 4.
pub type Moves = [Offset; 4]

pub const unmoved: Moves = [0, 0, 0, 0]

// In square meters.
pub type Floor = Tenths where 0 <= it, "can't be negative"

// The addition at one height, with the corners and the roof that its `moves` give it.
pub data Design { corners: Footprint, base: Position, eaves: Position, roof: Roof, moves: Moves }

pub fn Design.block(self) -> Block {
  claim result.corners == @corners and result.roof == @roof
  claim result.base == @base and result.eaves == @eaves

  Block { corners: @corners, base: @base, eaves: @eaves, roof: @roof }
}

// In square millimeters, by the shoelace formula.
spec fn twice_the_area(corners: Footprint) -> Int {
  [a, b, c, d] = corners
  (
    a[0].units * b[1].units
      - b[0].units * a[1].units
      + b[0].units * c[1].units
      - c[0].units * b[1].units
      + c[0].units * d[1].units
      - d[0].units * c[1].units
      + d[0].units * a[1].units
      - a[0].units * d[1].units
  ).abs()
}

// A footprint's area to the nearest tenth, halves up. A tenth is 100,000 square millimeters.
pub fn floor_of(corners: Footprint) -> Floor {
  claim rounds_to(twice_the_area(corners), 200_000, result.units)

  [a, b, c, d] = corners
  twice_area = (buildings.turn(a, b, c) + buildings.turn(c, d, a)).abs()
  Tenths.units((twice_area + 100_000) / 200_000)
}

pub fn Design.floor(self) -> Floor { floor_of(@corners) }

// The place (x / scale, y / scale) on the plan, in millimeters.
spec data Fraction { x: Int, y: Int, scale: Int }

// Whether `whole` is the nearest whole number to top / scale, halves up.
spec fn rounds_to(top: Int, scale: Int, whole: Int) -> Bool {
  (2 * whole - 1) * scale <= 2 * top < (2 * whole + 1) * scale
}

spec fn is_nearest(spot: Spot, place: Fraction) -> Bool {
  place.scale > 0
    and rounds_to(place.x, place.scale, spot[0].units)
    and rounds_to(place.y, place.scale, spot[1].units)
}

// Positive if a place is to the left of the way from one spot to another.
spec fn leftness(from: Spot, to: Spot, place: Fraction) -> Int {
  (to[0].units - from[0].units) * (place.y - from[1].units * place.scale)
    - (to[1].units - from[1].units) * (place.x - from[0].units * place.scale)
}

spec fn is_inside(place: Fraction, corners: Footprint) -> Bool {
  [a, b, c, d] = corners
  way = buildings.turn(a, b, c).sign()
  way * leftness(a, b, place) >= 0
    and way * leftness(b, c, place) >= 0
    and way * leftness(c, d, place) >= 0
    and way * leftness(d, a, place) >= 0
}

// Whether a spot is a place in the footprint, rounded. It's then at most 0.71 mm outside.
spec fn is_rounded_from_inside(spot: Spot, corners: Footprint) -> Bool {
  any place: Fraction { is_inside(place, corners) and is_nearest(spot, place) }
}

// A wall's length is the one thing here that isn't a whole number of millimeters. It's counted in
// parts that are this small, so that the rest is exact, even where two walls are nearly in line.
const parts_per_millimeter = 1 << 24

// A wall on the plan. `sweep` is its length, in those parts, times how far it's set back.
data Side { from: Spot, to: Spot, sweep: i128 }

fn distance(from: Spot, to: Spot) -> F64 { span(point_at(from, 0), point_at(to, 0)) }

fn Side.new(from: Spot, to: Spot, move: Offset) -> Side {
  claim result.from == from and result.to == to and result.sweep >= 0

  length = (distance(from, to) * F64(parts_per_millimeter)).round().to_int(low: 0)
    else panic("a wall has a length")
  Side { from, to, sweep: i128(length) * move.units }
}

// How far it runs along x, which is axis 0, or along y.
fn Side.run(self, axis: Int) -> Int { @to[axis].units - @from[axis].units }

// Whether a wall between these two spots would run the same way as this one.
fn Side.runs_like(self, from: Spot, to: Spot) -> Bool {
  (to[0].units - from[0].units) * @run(0) + (to[1].units - from[1].units) * @run(1) > 0
}

// Where a wall and the next one meet along one axis, once they've moved. Each slides their corner
// along the other. It's none if that's off the site, which takes a wall that has vanished.
fn meeting(first: Side, second: Side, axis: Int) -> Position? {
  proved require first.to == second.from, axis == 0 or axis == 1

  spec exact = exact_corner(first, second)
  claim if result is some(position) {
    exact.scale > 0
      and rounds_to(if axis == 0 { exact.x } else { exact.y }, exact.scale, position.units)
  }

  bend = i128(buildings.turn(first.from, first.to, second.to).abs()) * parts_per_millimeter
  slide = first.sweep * second.run(axis) - second.sweep * first.run(axis)
  nearest = first.to[axis].units + (2 * slide + bend).floor_div(2 * bend)

  // What's rounded is the exact meeting point.
  prove first.to[axis].units * bend + slide == if axis == 0 { exact.x } else { exact.y }
  proof division_rounds(first.to[axis].units, slide, bend)
  Position.of(Meters.units(try Int.of(nearest)))
}

fn corner_of(first: Side, second: Side) -> Spot? {
  proved require first.to == second.from

  claim if result is some(spot) { is_nearest(spot, exact_corner(first, second)) }

  [try meeting(first, second, 0), try meeting(first, second, 1)]
}

// Returns none if a wall would vanish. Past that point its ends change places, and the corners may
// be convex again, so each wall has to run the way that it did.
fn moved_corners(corners: Footprint, moves: Moves) -> Footprint? {
  claim if result is some(moved) {
    every spot in moved { is_rounded_from_inside(spot, corners) }
  }

  [a, b, c, d] = corners
  (one, two) = (Side.new(a, b, moves[0]), Side.new(b, c, moves[1]))
  (three, four) = (Side.new(c, d, moves[2]), Side.new(d, a, moves[3]))
  (p, q) = (try corner_of(four, one), try corner_of(one, two))
  (r, s) = (try corner_of(two, three), try corner_of(three, four))
  if not (one.runs_like(p, q) and two.runs_like(q, r)) { return none }
  if not (three.runs_like(r, s) and four.runs_like(s, p)) { return none }

  spec way = buildings.turn(a, b, c).sign()
  proof ends_stay_inside(four, one, two, p, q, way)
  proof ends_stay_inside(one, two, three, q, r, way)
  proof ends_stay_inside(two, three, four, r, s, way)
  proof ends_stay_inside(three, four, one, s, p, way)
  prove is_inside(exact_corner(four, one), corners) and is_inside(exact_corner(one, two), corners)
  prove is_inside(exact_corner(two, three), corners)
    and is_inside(exact_corner(three, four), corners)
  Footprint.of([p, q, r, s])
}

// The width that a roof's rise keeps in proportion to, in millimeters.
fn roof_width(corners: Footprint, roof: Roof) -> F64 {
  [a, b, c, d] = corners
  across = (distance(b, c) + distance(d, a)) / 2.0
  if roof is :hip(_) { min(across, (distance(a, b) + distance(c, d)) / 2.0) } else { across }
}

// A crooked footprint can get wider as a wall moves in, but its roof mustn't get taller.
fn narrowed(pitch: Pitch, width: F64, new_width: F64) -> Pitch {
  rise = buildings.nearest_millimeter(F64(pitch.rise.units) * new_width / width)
  Pitch { rise: Meters.units(rise.clamp(1, pitch.rise.units)) }
}

// Whether a design is no taller than the proposal, and its corners are in the proposal's footprint.
pub spec fn stays_within(design: Design, proposal: Design) -> Bool {
  design.base == proposal.base
    and design.eaves <= proposal.eaves
    and design.block().top() <= proposal.block().top()
    and every spot in design.corners { is_rounded_from_inside(spot, proposal.corners) }
}

// The proposal with its walls moved inward, or none if one of them would vanish.
pub fn set_back(proposal: Design, moves: Moves) -> Design? {
  claim if result is some(design) {
    stays_within(design, proposal) and design.eaves == proposal.eaves
  }

  corners = try moved_corners(proposal.corners, moves)
  width = roof_width(proposal.corners, proposal.roof)
  new_width = roof_width(corners, proposal.roof)
  roof: Roof = match proposal.roof {
    :flat => :flat
    :gable(pitch) => :gable(narrowed(pitch, width, new_width))
    :hip(pitch) => :hip(narrowed(pitch, width, new_width))
    :shed(pitch) => :shed(narrowed(pitch, width, new_width))
  }

  Design { ..proposal, corners, roof, moves }
}
