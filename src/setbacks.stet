// How far the architect offers to move each wall of her addition.

import ./buildings { Length, Meters }
import ./designs { Moves }
import ./facades { Offset, WallNumber }

// The wall may move inward by 0, by each multiple of `step` below `most`, and by `most`.
pub data Setback { wall: WallNumber, most: Length, step: Length = 0.5 }

pub type Setbacks = List<Setback>
  where lists_each_wall_once(it), "can't list a wall twice",
    count_combinations(it) <= 5000, "can't have over 5,000 combinations"

fn lists_each_wall_once(setbacks: [Setback]) -> Bool {
  [1, 2, 3, 4].all(wall => setbacks.count(setback => setback.wall == wall) <= 1)
}

fn count_distances(setbacks: [Setback], wall: WallNumber) -> Int {
  setback = setbacks.first_where(listed => listed.wall == wall) else return 1
  setback.most.units.ceil_div(setback.step.units) + 1
}

// They're counted without being listed, since a study can ask for 10^32 of them.
fn count_combinations(setbacks: [Setback]) -> i128 {
  var count: i128 = 1
  for wall in 1..=4 { count *= count_distances(setbacks, wall) }
  count
}

fn distances(setbacks: [Setback], wall: WallNumber) -> List<Offset> {
  setback = setbacks.first_where(listed => listed.wall == wall) else return [0]
  List.filled_by(count_distances(setbacks, wall), steps => {
    Offset(min(Meters.units(steps * setback.step.units), setback.most))
  })
}

pub fn combinations(setbacks: Setbacks) -> List<Moves> {
  var found = List<Moves>()
  for one in distances(setbacks, 1) {
    for two in distances(setbacks, 2) {
      for three in distances(setbacks, 3) {
        for four in distances(setbacks, 4) { found.push([one, two, three, four]) }
      }
    }
  }

  found
}

// The walls that may move, in order of number.
pub fn walls(setbacks: Setbacks) -> List<WallNumber> {
  setbacks.map(setback => setback.wall).sorted()
}
