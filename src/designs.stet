// The forms that the addition may take: its corners, roof and floor once its walls are set back.

import ./buildings { Block, Footprint, Meters, Pitch, Position, Roof, Spot, point_at, span }
import ./facades { Offset }
import ./limit { Tenths }

// How far each wall is set back, from wall 1 to wall 4.
pub type Moves = [Offset; 4]

pub const unmoved: Moves = [0, 0, 0, 0]

// In square meters.
pub type Floor = Tenths where 0 <= it, "can't be negative"

// The addition at one height, with the corners and the roof that its `moves` give it.
pub data Design { corners: Footprint, base: Position, eaves: Position, roof: Roof, moves: Moves }

pub fn Design.block(self) -> Block {
  claim result.corners == @corners and result.roof == @roof
  claim result.base == @base and result.eaves == @eaves

  Block { corners: @corners, base: @base, eaves: @eaves, roof: @roof }
}

// A footprint's area to the nearest tenth, halves up. A tenth is 100,000 square millimeters.
pub fn floor_of(corners: Footprint) -> Floor {
  [a, b, c, d] = corners
  twice_area = (buildings.turn(a, b, c) + buildings.turn(c, d, a)).abs()
  Tenths.units((twice_area + 100_000) / 200_000)
}

pub fn Design.floor(self) -> Floor { floor_of(@corners) }

// A wall's length is the one thing here that isn't a whole number of millimeters. It's counted in
// parts that are this small, so that the rest is exact, even where two walls are nearly in line.
const parts_per_millimeter = 1 << 24

// A wall on the plan. `sweep` is its length, in those parts, times how far it's set back.
data Side { from: Spot, to: Spot, sweep: i128 }

fn distance(from: Spot, to: Spot) -> F64 { span(point_at(from, 0), point_at(to, 0)) }

fn Side.new(from: Spot, to: Spot, move: Offset) -> Side {
  length = (distance(from, to) * F64(parts_per_millimeter)).round().to_int(low: 0)
    else panic("a wall has a length")
  Side { from, to, sweep: i128(length) * move.units }
}

// How far it runs along x, which is axis 0, or along y.
fn Side.run(self, axis: Int) -> Int { @to[axis].units - @from[axis].units }

// Whether a wall between these two spots would run the same way as this one.
fn Side.runs_like(self, from: Spot, to: Spot) -> Bool {
  (to[0].units - from[0].units) * @run(0) + (to[1].units - from[1].units) * @run(1) > 0
}

// Where a wall and the next one meet along one axis, once they've moved. Each slides their corner
// along the other. It's none if that's off the site, which takes a wall that has vanished.
fn meeting(first: Side, second: Side, axis: Int) -> Position? {
  bend = i128(buildings.turn(first.from, first.to, second.to).abs()) * parts_per_millimeter
  slide = first.sweep * second.run(axis) - second.sweep * first.run(axis)
  nearest = first.to[axis].units + (2 * slide + bend).floor_div(2 * bend)
  Position.of(Meters.units(try Int.of(nearest)))
}

fn corner_of(first: Side, second: Side) -> Spot? {
  [try meeting(first, second, 0), try meeting(first, second, 1)]
}

// Returns none if a wall would vanish. Past that point its ends change places, and the corners may
// be convex again, so each wall has to run the way that it did.
fn moved_corners(corners: Footprint, moves: Moves) -> Footprint? {
  [a, b, c, d] = corners
  (one, two) = (Side.new(a, b, moves[0]), Side.new(b, c, moves[1]))
  (three, four) = (Side.new(c, d, moves[2]), Side.new(d, a, moves[3]))
  (p, q) = (try corner_of(four, one), try corner_of(one, two))
  (r, s) = (try corner_of(two, three), try corner_of(three, four))
  if not (one.runs_like(p, q) and two.runs_like(q, r)) { return none }
  if not (three.runs_like(r, s) and four.runs_like(s, p)) { return none }
  Footprint.of([p, q, r, s])
}

// The width that a roof's rise keeps in proportion to, in millimeters.
fn roof_width(corners: Footprint, roof: Roof) -> F64 {
  [a, b, c, d] = corners
  across = (distance(b, c) + distance(d, a)) / 2.0
  if roof is :hip(_) { min(across, (distance(a, b) + distance(c, d)) / 2.0) } else { across }
}

// A crooked footprint can get wider as a wall moves in, but its roof mustn't get taller.
fn narrowed(pitch: Pitch, width: F64, new_width: F64) -> Pitch {
  rise = buildings.nearest_millimeter(F64(pitch.rise.units) * new_width / width)
  Pitch { rise: Meters.units(rise.clamp(1, pitch.rise.units)) }
}

// The proposal with its walls moved inward, or none if one of them would vanish.
pub fn set_back(proposal: Design, moves: Moves) -> Design? {
  corners = try moved_corners(proposal.corners, moves)
  width = roof_width(proposal.corners, proposal.roof)
  new_width = roof_width(corners, proposal.roof)
  roof: Roof = match proposal.roof {
    :flat => :flat
    :gable(pitch) => :gable(narrowed(pitch, width, new_width))
    :hip(pitch) => :hip(narrowed(pitch, width, new_width))
    :shed(pitch) => :shed(narrowed(pitch, width, new_width))
  }

  Design { ..proposal, corners, roof, moves }
}
