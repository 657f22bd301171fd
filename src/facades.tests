import ./buildings { Pitch }
import ./geometry { Vector }
import ./sketches { Nudge }

const house = Block {
  corners: [[0, 0], [10, 0], [10, 6], [0, 6]],
  base: 0,
  eaves: 5,
  roof: :gable(Pitch { rise: 3 }),
}

const kitchen = Window { name: "Kitchen", wall: 1, left: 1, sill: 1, width: 2, height: 1 }

test "sample points are spread over the window, just outside its wall" {
  expect Facade.of(house, 1).sample_points(kitchen, 2) == [
    Point { x: 1500, y: -5, z: 1250 },
    Point { x: 2500, y: -5, z: 1250 },
    Point { x: 1500, y: -5, z: 1750 },
    Point { x: 2500, y: -5, z: 1750 },
  ]
}

test "a wall is the same from outside whichever way the corners go around" {
  clockwise = Block { ..house, corners: [[10, 0], [0, 0], [0, 6], [10, 6]] }
  expect Facade.of(clockwise, 1) == Facade.of(house, 1)
  expect Facade.of(clockwise, 2) == Facade.of(house, 4)
}

test "walls face away from the building, and turn with the plan" {
  expect [1, 2, 3, 4].map(wall => Facade.of(house, wall).compass_point(0.0)).join(" ") == "S E N W"
  expect Facade.of(house, 1).compass_point(-20.0) == "SSE"
  expect Facade.of(house, 4).compass_point(90.0) == "N"
}

test "a window has to be within its wall" {
  front = Facade.of(house, 1)
  expect front.holds(Window { ..kitchen, left: 8, sill: 4 })
  expect not front.holds(Window { ..kitchen, left: 8.001 })
  expect not front.holds(Window { ..kitchen, sill: 4.001 })
  expect not front.holds(Window { ..kitchen, sill: -0.001 })
}

test "a window may be up in a gable, or under a shed roof's high side" {
  attic = Window { ..kitchen, left: 2, sill: 6 }
  expect Facade.of(house, 2).holds(attic)
  expect not Facade.of(house, 2).holds(Window { ..attic, left: 1.9 })
  expect not Facade.of(Block { ..house, roof: :hip(Pitch { rise: 3 }) }, 2).holds(attic)

  shed = Block { ..house, roof: :shed(Pitch { rise: 3 }) }
  expect Facade.of(shed, 3).holds(attic) and not Facade.of(shed, 1).holds(attic)
  expect Facade.of(shed, 2).holds(Window { ..attic, left: 4 })
  expect Facade.of(shed, 4).holds(Window { ..attic, left: 0 })
  expect not Facade.of(shed, 4).holds(Window { ..attic, left: 4 })
}

test "a crooked wall never shades itself" (a: Nudge, b: Nudge, wall: WallNumber, along: Nudge) {
  block = Block { ..house, corners: [[Meters.units(a), 0], [10, Meters.units(b)], [10, 6], [0, 6]] }
  facade = Facade.of(block, wall)
  eye = facade.point(F64(along + 2000), 4000.0)

  // This ray is a ten-thousandth of a radian out from the wall.
  wall_run = facade.left.toward(facade.right)
  x = wall_run.x * 10_000 + facade.outward().x
  y = wall_run.y * 10_000 + facade.outward().y
  expect not block.triangles().any(face => face.blocks(eye, Vector { x, y, z: 1000 }))
}

test "a window can't be below its building's base" {
  raised = Facade.of(Block { ..house, base: 1 }, 1)
  expect raised.holds(kitchen) and not raised.holds(Window { ..kitchen, sill: 0.999 })
}

type SmallGrid = Int where 1 <= it <= 5

// Rounding a point to the millimeter moves it by up to 0.71 mm.
test "on any wall, each sample point is in the middle of its part of the window" (
  a: Nudge,
  b: Nudge,
  wall: WallNumber,
  grid: SmallGrid,
) {
  corners: [buildings.Spot; 4] = [[Meters.units(a), 0], [10, Meters.units(b)], [10, 6], [0, 6]]
  [p, q, r, s] = corners
  is_clockwise = each(false, true)
  block = Block { ..house, corners: if is_clockwise { [q, p, s, r] } else { corners } }
  left = buildings.point_at(block.corners[if is_clockwise { wall % 4 } else { wall - 1 }], 0)
  right = buildings.point_at(block.corners[if is_clockwise { wall - 1 } else { wall % 4 }], 0)
  run = left.toward(right)
  length = F64(run.x * run.x + run.y * run.y).sqrt()

  facade = Facade.of(block, wall)
  points = facade.sample_points(kitchen, grid)
  expect points.size == grid * grid
  for row in 0..grid {
    for column in 0..grid {
      point = points[row * grid + column]
      way = left.toward(point)
      along = F64(way.x * run.x + way.y * run.y) / length
      expect along.is_near(1000.0 + F64(2000 * column + 1000) / F64(grid), 0.71)
      expect facade.along(point).is_near(along, 1e-6)
      expect (F64(way.x * run.y - way.y * run.x) / length).is_near(5.0, 0.71)
      expect F64(point.z).is_near(1000.0 + F64(1000 * row + 500) / F64(grid), 0.5)
    }
  }
}
