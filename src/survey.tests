import ./buildings { Position, Roof, Wall }
import ./model { Model }
import ./samples { pole, trial_at }
import ./sketches { Shape, meters }

// The slab rises `eaves` - 1 m above the window's middle, and is 9.995 m away. At an angle h from
// noon, the sun clears it if tan(23.44°) * 9.995 / cos(h) is more than that. For h = 7.5°, 22.5°
// and so on to 82.5°, that's 4.37, 4.69, 5.46, 7.12, 11.32 and 33.2 m, each once a morning and
// afternoon.
test "the hours lost at the pole are those worked out by hand" {
  survey = Survey.new(study.parse(pole))
  cases: [(Position, Int); 6] = [(5.3, 0), (5.4, 2), (6, 4), (8, 6), (12, 8), (12.4, 10)]
  for (eaves, lost) in cases {
    outcome = trial_at(survey, eaves).outcomes[0]
    expect outcome.total == Tally { now: 12, lost }
    expect outcome.is_allowed == (lost <= 6)
  }
}

test "a garden wall's shadow is taken off both counts" {
  wall = `"walls": [{ "from": [-1000, -5], "to": [1000, -5], "top": 3.5 }], "limit"`
  survey = Survey.new(study.parse(pole.replace(`"limit"`, wall)))
  expect trial_at(survey, 12).outcomes[0].total == Tally { now: 8, lost: 4 }
}

test "turning the plan moves the loss to other hours" {
  survey = Survey.new(study.parse(pole.replace(`"orientation": 0`, `"orientation": -90`)))
  hourly = trial_at(survey, 6).outcomes[0].hourly

  // The window now faces east.
  expect List.filled_by(24, hour => hour).filter(hour => hourly[hour].lost > 0) == [4, 5, 6, 7]
}

test "a polar night has nothing to lose" {
  survey = Survey.new(study.parse(pole.replace("06-21", "12-21")))
  expect trial_at(survey, 12).outcomes
    == [Outcome { hourly: [], total: Tally {}, is_allowed: true }]
}

// Walls 1 and 3 aren't parallel to the ridge, so both slopes of this roof are twisted.
test "a crooked building's copy takes nothing, with its corners the other way around" {
  source = """
    \{
      "latitude": 40, "orientation": 0, "limit": \{ "hours": 0 },
      "samples_per_hour": 2, "window_grid": 2,
      "addition": \{
        "corners": [[0, 0], [10, -1], [12, 9], [0, 7]], "base": 0, "eaves": 6, "lowest_eaves": 6,
        "roof": \{ "shape": "gable", "rise": 2 }
      },
      "buildings": [\{
        "name": "Original", "corners": [[10, -1], [0, 0], [0, 7], [12, 9]], "eaves": 6,
        "roof": \{ "shape": "gable", "rise": 2 }
      }, \{
        "name": "Neighbor", "corners": [[-1, 16], [7, 16], [7, 22], [-1, 22]], "eaves": 6,
        "windows": [\{ "name": "Front", "wall": 1, "left": 3, "sill": 1, "width": 2, "height": 1.5 }]
      }]
    }
    """
  total = trial_at(Survey.new(study.parse(source)), 6).outcomes[0].total
  expect total.now > 0 and total.lost == 0
}

test "a building that has windows casts its shadow like any other" {
  shed = """
    "buildings": [\{
      "name": "Shed", "corners": [[-1000, -6], [1000, -6], [1000, -5], [-1000, -5]], "eaves": 3.5,
      "windows": [\{ "name": "Back", "wall": 1, "left": 1, "sill": 0.5, "width": 2, "height": 1 }]
    },
    """
  survey = Survey.new(study.parse(pole.replace(`"buildings": [`, shed)))
  expect survey.openings.map(opening => opening.label()) == ["Shed, Back", "Hut, Front"]
  expect trial_at(survey, 12).outcomes[1].total == Tally { now: 8, lost: 4 }
}

test "light passes under a raised wall, a raised building or an addition" {
  wall = """
    "walls": [\{ "from": [-1000, -5], "to": [1000, -5], "base": 3.5, "top": 99, "raised": true }],
    "limit"
    """
  bridge = """
    "buildings": [\{
      "name": "Bridge", "corners": [[-1000, -5], [1000, -5], [1000, -4], [-1000, -4]],
      "base": 3.5, "eaves": 99, "raised": true
    },
    """
  source = each(pole.replace(`"limit"`, wall), pole.replace(`"buildings": [`, bridge))
  expect trial_at(Survey.new(study.parse(source)), 12).outcomes[0].total
    == Tally { now: 4, lost: 4 }

  // At the slab's far side the four lowest rays are 9.7 and 10.4 m up, and the next two are 11.9.
  raised =
    pole.replace(`"base": 0`, `"base": 11`).replace(`"lowest_eaves": 5`, `"lowest_eaves": 11`)
  expect trial_at(Survey.new(study.parse(raised)), 12).outcomes[0].total
    == Tally { now: 12, lost: 4 }
}

// This is an 8 m square that's turned by 15 degrees, with its corners rounded to the millimeter.
test "a turned pyramid's copy takes nothing, with its corners starting from wall 2" {
  source = """
    \{
      "latitude": 51.5, "orientation": 0, "limit": \{ "hours": 0 },
      "addition": \{
        "corners": [[7.851, 2.638], [5.78, 10.366], [-1.947, 8.295], [0.123, 0.568]],
        "base": 0, "eaves": 5, "lowest_eaves": 5, "roof": \{ "shape": "hip", "rise": 4 }
      },
      "buildings": [\{
        "name": "Original", "eaves": 5, "roof": \{ "shape": "hip", "rise": 4 },
        "corners": [[0.123, 0.568], [7.851, 2.638], [5.78, 10.366], [-1.947, 8.295]]
      }, \{
        "name": "Neighbor", "corners": [[-4, 25], [6, 25], [6, 32], [-4, 32]], "eaves": 6,
        "windows": [\{ "name": "Front", "wall": 1, "left": 3, "sill": 1, "width": 2, "height": 1.5 }]
      }]
    }
    """
  total = trial_at(Survey.new(study.parse(source)), 5).outcomes[0].total
  expect total.now > 0 and total.lost == 0
}

type Place = Int where -9 <= it <= 9
type Extent = Int where 1 <= it <= 9

// A crooked building or a wall near the pole's hut, in meters. It may be right above the window.
data Neighbor {
  x: Place,
  y: Place,
  width: Extent,
  depth: Extent,
  base: Place,
  height: Extent,
  raised: Bool,
}

fn Neighbor.building(self, roof: Roof) -> Building {
  (west, east) = (meters(@x), meters(@x + @width))
  (front, back) = (meters(@y), meters(@y + @depth))
  corners: buildings.Footprint = [
    [west, front],
    [east, front - 0.3],
    [east + 0.2, back],
    [west, back],
  ]
  (base, eaves) = (meters(@base), meters(@base + @height))
  Building { name: "Neighbor", corners, base, eaves, roof, raised: @raised }
}

fn Neighbor.wall(self) -> Wall {
  [from, _, to, _] = @building(:flat).corners
  Wall { from, to, base: meters(@base), top: meters(@base + @height), raised: @raised }
}

test "on any hillside, a window's sun and its loss are a plain tracer's" (
  house: Neighbor,
  fence: Neighbor,
  floor: Place,
) {
  roof = each(Shape.all).roof(rise: 2)
  level = study.parse(pole)
  window = Window { ..level.buildings[0].windows[0], sill: meters(floor) + 0.5 }
  hut = Building {
    ..level.buildings[0],
    base: meters(floor),
    eaves: meters(floor + 3),
    windows: [window],
  }

  hillside = Study {
    ..level,
    window_grid: 2,
    buildings: [hut, house.building(roof)],
    walls: [fence.wall()],
  }

  expect trial_at(Survey.new(hillside), 12).outcomes.map(outcome => outcome.total)
    == Model.new(hillside).tallies("Hut", hillside.addition.proposal())
}

test "the ground stops light however far down the window is" {
  wall = Wall { from: [-1000, -5], to: [1000, -5], base: 99_999, top: 100_000 }
  deep = pole
    .replace(`"eaves": 3`, `"base": -100000, "eaves": 3`)
    .replace(`"sill": 0.5`, `"sill": -100000`)
    .replace(`"height": 1`, `"height": 0.001`)
  open = study.parse(deep)
  expect trial_at(Survey.new(open), 12).outcomes[0].total == Tally { now: 12, lost: 0 }
  expect trial_at(Survey.new(Study { ..open, walls: [wall] }), 12).outcomes[0].total == Tally {}
}
