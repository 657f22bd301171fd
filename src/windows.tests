import json
import ./buildings
import ./facades { Window }
import ./geometry { Point }
import ./samples { pole, street }
import ./sketches { Shape }
import ./study { Building, parse, reason_for, refusal }

test "a study with no windows is refused" {
  (start, _) = pole.cut_text(`"buildings"`)
  expect parse(start + `"buildings": [] }`) fails BadStudy { reason: "no building has a window" }
}

test "a window that doesn't fit is refused, wherever it comes in the study" {
  expect parse(street.replace(`"sill": 6.2`, `"sill": 8`)) fails BadStudy {
    reason: "4 Alder Street: the window Attic doesn't fit in wall 2",
  }
}

test "a wing that's 1 cm proud of a window buries it" {
  wing = `{ "name": "Wing", "corners": [[7, 18.99], [12, 18.99], [12, 28], [7, 28]], "eaves": 3 },`
  expect parse(street.replace(`"buildings": [`, `"buildings": [` + wing)) fails BadStudy {
    reason: "4 Alder Street: the window Living room is inside Wing, or the ground under it",
  }
}

test "a window that only the addition covers is accepted" {
  expect refusal("[1000, -10], [-1000, -10]", "[1000, 1], [-1000, 1]") == "accepted"
}

type Steps = Int where -4 <= it <= 4
type Extent = Int where 1 <= it <= 5
type Slant = Int where -1 <= it <= 1

// An oblong building by the hut's front. It's measured in the 250 mm steps that are between the
// points of the windows below, so that those often lie just on a wall, a floor or a roof. Its wall
// 1 goes `slant` steps up the plan for each step to the right.
data Oblong {
  x: Steps,
  y: Steps,
  slant: Slant,
  width: Extent,
  depth: Extent,
  base: Steps,
  height: Extent,
  rise: Extent,
  shape: Shape,
  raised: Bool,
  is_clockwise: Bool,
}

fn steps(count: Int) -> buildings.Meters { buildings.Meters.units(count * 250) }

fn Oblong.corner(self, along: Int, back: Int) -> buildings.Spot {
  [steps(@x + along - @slant * back), steps(@y + @slant * along + back) - 0.005]
}

fn Oblong.building(self, name: Str) -> Building {
  (a, b) = (@corner(-@width, -@depth), @corner(@width, -@depth))
  (c, d) = (@corner(@width, @depth), @corner(-@width, @depth))
  Building {
    name,
    corners: if @is_clockwise { [b, a, d, c] } else { [a, b, c, d] },
    base: steps(@base),
    eaves: steps(@base + @height - 1),
    roof: @shape.roof(rise: steps(@rise)),
    raised: @raised,
  }
}

// Whether a place, in steps, is inside. It goes by each roof's formula, and uses no triangles.
fn Oblong.has_inside(self, x: Int, y: Int, z: Int) -> Bool {
  scale = 1 + @slant * @slant
  (along, back) = (x - @x + @slant * (y - @y), y - @y - @slant * (x - @x))
  (from_end, from_side) = (@width * scale - along.abs(), @depth * scale - back.abs())
  over_eaves = (z - (@base + @height - 1)) * scale
  from_end > 0 and from_side > 0 and (z > @base or not @raised) and match @shape {
    :flat => over_eaves < 0
    :gable => over_eaves * @depth < @rise * from_side
    :hip => over_eaves * min(@width, @depth) < @rise * min(from_end, from_side)
    :shed => over_eaves * 2 * @depth < @rise * (@depth * scale + back)
  }
}

test "a building contains what's under its roof, but not its surface" (oblong: Oblong) {
  building = oblong.building("Wing")
  for x in oblong.x - 6..=oblong.x + 6 {
    for y in oblong.y - 6..=oblong.y + 6 {
      for z in oblong.base - 1..=oblong.base + oblong.height + oblong.rise {
        point = Point { x: x * 250, y: y * 250 - 5, z: z * 250 }
        expect building.contains(point) == oblong.has_inside(x, y, z)
      }
    }
  }
}

test "a study is refused just if a point is buried, for the first window and its first cover" (
  oblongs: [Oblong; 2],
) {
  level = parse(pole)

  // Each window has four points, and these are the steps to the one at its bottom left.
  places = [(2, 4), (-3, 2), (0, 1)]
  windows = places.map(((x, z)) => {
    (left, sill) = (steps(x) + 1.875, steps(z) - 0.125)
    Window { name: "at {x}", wall: 1, left, sill, width: 0.5, height: 0.5 }
  })

  hut = Building { ..level.buildings[0], windows }
  listed: List<Building> = [oblongs[0].building("Wing 0"), hut, oblongs[1].building("Wing 1")]
  source = json.encode(Study { ..level, window_grid: 2, buildings: listed })
  for (x, z) in places {
    for at, oblong in oblongs {
      if [x, x + 1].any(across => [z, z + 1].any(up => oblong.has_inside(across, 0, up))) {
        expect reason_for(source)
          == "Hut: the window at {x} is inside Wing {at}, or the ground under it"
        return
      }
    }
  }

  expect reason_for(source) == "accepted"
}

// The ends of this ridge are rounded off their walls, so the two gables lean by a long way.
test "a crooked building with hardly any rise contains all that's between its walls" {
  building = Building {
    name: "Wing",
    corners: [[0, 0], [10, 0], [10.001, 6], [0.001, 6]],
    eaves: 5,
    roof: :gable(buildings.Pitch { rise: 0.001 }),
  }

  expect building.contains(Point { x: each(1, 10_000), y: 3000, z: each(-100_000_000, 0, 4999) })
  expect not building.contains(Point { x: each(0, 10_001), y: 3000, z: 4999 })
}
