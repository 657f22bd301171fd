import ./buildings { Length }
import ./sketches { Nudge }

const oblong: Footprint = [[0, 0], [12, 0], [12, 8], [0, 8]]

fn proposal(corners: Footprint, roof: Roof = :flat) -> Design {
  Design { corners, base: 3, eaves: 6, roof, moves: unmoved }
}

fn corners_after(corners: Footprint, moves: Moves) -> Footprint? {
  set_back(proposal(corners), moves)?.corners
}

fn rising(rise: Length) -> Pitch { Pitch { rise } }

test "each wall moves inward, whichever way around the corners go" {
  expect corners_after(oblong, [1, 2, 3, 4]) == [[4, 1], [10, 1], [10, 5], [4, 5]]
  expect corners_after([[0, 0], [0, 8], [12, 8], [12, 0]], [1, 2, 3, 4])
    == [[1, 4], [1, 6], [9, 6], [9, 4]]
}

test "a crooked footprint's corners are where its walls now meet" {
  expect corners_after([[-1, -23], [0, -15], [12, -16.5], [13, -25]], [3.3, 2, 0, 0])
    == [[2.267, -23.467], [3.026, -17.394], [12.241, -18.546], [13, -25]]
}

test "a corner that's halfway between two millimeters goes to the greater" {
  expect corners_after([[0, 0], [9, 0], [7, 4], [2, 4]], [0.001, 0, 0, 0])
    == [[0.001, 0.001], [9, 0.001], [7, 4], [2, 4]]
}

test "there's no footprint once a wall vanishes" {
  expect corners_after(oblong, [4, 0, 3.999, 0]) == [[0, 4], [12, 4], [12, 4.001], [0, 4.001]]
  expect corners_after(oblong, [4, 0, 4, 0]) is none

  // These make a rectangle again, inside out or turned half around.
  expect corners_after(oblong, [6, 0, 6, 0]) is none
  expect corners_after(oblong, [6, 8, 6, 8]) is none

  // Wall 3 of a wedge goes first, and leaves a triangle.
  wedge: Footprint = [[0, 0], [14, 0], [8, 8], [6, 8]]
  expect corners_after(wedge, [0, 1.599, 0, 0]) is not none
  expect corners_after(wedge, [0, 1.6, 0, 0]) is none
}

test "walls that are nearly in line may move, even at the edges of the site" {
  sliver: Footprint = [[-100_000, -100_000], [0, -0.001], [100_000, 100_000], [-100_000, 100_000]]
  expect corners_after(sliver, unmoved) == sliver
  expect corners_after(sliver, [0, 0, 1, 0])?.get(3) == [-100_000, 99_999]
  expect corners_after(sliver, [1, 1, 0, 0])?.get(1) == [-0.707, 0.706]
  expect corners_after(sliver, each([100_000, 0, 0, 0], [100_000; 4])) is none
}

test "floor is to the nearest tenth, halves up" {
  expect proposal(oblong).floor() == 96
  expect proposal([[0, 0], [0, 1], [2.05, 1], [2.05, 0]]).floor() == 2.1
  expect proposal([[0, 0], [2.049, 0], [2.049, 1], [0, 1]]).floor() == 2
  expect proposal([[-1, -23], [0, -15], [12, -16.5], [13, -25]]).floor() == 107.3
}

fn roof_after(corners: Footprint, roof: Roof, moves: Moves) -> Roof? {
  set_back(proposal(corners, roof), moves)?.roof
}

test "a gable or a shed keeps its pitch across walls 2 and 4" {
  expect roof_after(oblong, :gable(rising(2)), [1, 9, 1, 0]) == :gable(rising(1.5))
  expect roof_after(oblong, :shed(rising(2.001)), [0, 0, 4, 9]) == :shed(rising(1.001))
  expect roof_after(oblong, :flat, [1, 1, 1, 1]) == :flat
}

test "a hip keeps its pitch across whichever way is narrower" {
  expect roof_after(oblong, :hip(rising(2)), [0, 0, 0, 4]) == :hip(rising(2))
  expect roof_after(oblong, :hip(rising(2)), [0, 0, 1, 6]) == :hip(rising(1.5))
  expect roof_after([[0, 0], [8, 0], [8, 12], [0, 12]], :hip(rising(2)), [1, 2, 0, 0])
    == :hip(rising(1.5))
}

test "a rise never grows, or falls below a millimeter" {
  tapered: Footprint = [[0, -4], [20, -2], [20, 2], [0, 4]]
  expect roof_after(tapered, :gable(rising(2)), [0, 10, 0, 0]) == :gable(rising(2))
  expect roof_after(oblong, :gable(rising(2)), [7.999, 0, 0, 0]) == :gable(rising(0.001))
}

// The model keeps each wall as the line a x + b y = c, in meters, with (a, b) of unit length and
// pointing to the middle of the footprint.
data Line { a: F64, b: F64, c: F64 }

fn place(spot: Spot) -> (F64, F64) { (F64(spot[0].units) / 1000.0, F64(spot[1].units) / 1000.0) }

fn Line.depth(self, point: (F64, F64)) -> F64 { @a * point.0 + @b * point.1 - @c }

fn moved_line(corners: Footprint, wall: Int, move: Offset) -> Line {
  ((x, y), (next_x, next_y)) = (place(corners[wall]), place(corners[(wall + 1) % 4]))
  length = (next_x - x).hypot(next_y - y)
  (a, b) = ((y - next_y) / length, (next_x - x) / length)
  inward = if Line { a, b, c: a * x + b * y }.depth(place(corners[(wall + 2) % 4])) > 0.0 {
    1.0
  } else {
    -1.0
  }

  Line { a: inward * a, b: inward * b, c: inward * (a * x + b * y) + F64(move.units) / 1000.0 }
}

fn Line.crossing(self, other: Line) -> (F64, F64) {
  determinant = @a * other.b - @b * other.a
  ((@c * other.b - @b * other.c) / determinant, (@a * other.c - @c * other.a) / determinant)
}

type Depth = Int where 0 <= it <= 6000

test "any crooked footprint's corners are a plain model's, and inside the proposal" (
  nudges: [Nudge; 4],
  depths: [Depth; 4],
) {
  [p, q, r, s] = nudges.map(nudge => Meters.units(nudge)) else panic("there are four")
  [a, b, c, d]: [Spot; 4] = [[p, 0], [10, q], [r + 10, 6], [0, s + 6]]
  corners: Footprint = each([a, b, c, d], [c, b, a, d])
  [one, two, three, four] = depths.map(depth => Meters.units(depth)) else panic("there are four")
  moves: Moves = [one, two, three, four]
  lines = List.filled_by(4, wall => moved_line(corners, wall, moves[wall]))
  exact = List.filled_by(4, wall => lines[(wall + 3) % 4].crossing(lines[wall]))

  // A wall survives if its start is short of the next wall. Rounding decides the last millimeters.
  room = List.filled_by(4, wall => lines[(wall + 1) % 4].depth(exact[wall]))
  expect set_back(proposal(corners, :hip(rising(2.777))), unmoved)
    == proposal(corners, :hip(rising(2.777)))
  moved = corners_after(corners, moves) else {
    expect room.any(length => length < 0.003)
    return
  }

  expect room.all(length => length > 0.0)
  for at, corner in moved {
    (x, y) = place(corner)
    expect x.is_near(exact[at].0, 0.000501) and y.is_near(exact[at].1, 0.000501)
    for wall in 0..4 { expect moved_line(corners, wall, 0).depth((x, y)) > -0.001 }
  }
}
