import ./buildings { Block, Pitch, Wall }
import ./season { Day, Season }
import ./sketches { meters }
import ./sun { Latitude, Orientation, Site }

const eye_level = Point { x: 0, y: 0, z: 1000 }
const south = Normal { x: 0, y: -1, z: 0 }
const midwinter = Season { from: Day { of_year: 354 }, to: Day { of_year: 354 } }

// A long wall, ten meters to the south.
fn screen(top: buildings.Position) -> Solid {
  Solid.new(Wall { from: [-1000, -10], to: [1000, -10], top }.triangles())
}

test "a shadow belongs to the addition only if nothing else casts it" {
  // This ray is 8.5 m up when it passes the screens.
  noon = Sun.toward(0.0, -0.8, 0.6) else panic("the sun is up")
  for (existing, addition, light) in [
    (screen(8), screen(8.499), Light.sunlit),
    (screen(8), screen(8.5), Light.lost),
    (screen(8.5), screen(12), Light.shaded),
    (screen(12), screen(8), Light.shaded),
  ] {
    expect View.new(Scene { existing: [existing], addition }, eye_level, south).light(noon) == light
  }
}

test "an existing building behind the addition still takes the blame" {
  noon = Sun.toward(0.0, -0.8, 0.6) else panic("the sun is up")
  tower = Wall { from: [-9, -40], to: [9, -40], top: 50 }.triangles()
  scene = Scene { existing: [Solid.new(tower)], addition: screen(12) }
  expect View.new(scene, eye_level, south).light(noon) == :shaded
}

test "sun from behind a window's wall isn't the window's to lose" {
  noon = Sun.toward(0.0, -0.8, 0.6) else panic("the sun is up")
  scene = Scene { existing: [], addition: screen(each(buildings.Meters(1), 12)) }
  expect View.new(scene, eye_level, Normal { x: 0, y: 1, z: 0 }).light(noon) == :shaded
}

test "a copy of an existing building takes nothing" (house: House, latitude: Latitude) {
  scene = Scene { existing: [house.solid()], addition: house.solid() }
  sky = Site.new(latitude, 0.0).sky(midwinter, 4)
  expect total(trace_window(scene, Glass { points: [eye_level], outward: south }, sky)).lost == 0
}

// The model knows nothing of triangles. To it a gabled house is the space behind seven planes, and
// it clips each ray against those in floating point.
type Across = Int where -12 <= it <= 12
type Extent = Int where 1 <= it <= 12
data House { x: Across, y: Across, width: Extent, depth: Extent, eaves: Extent, rise: Extent }

fn House.solid(self) -> Solid {
  (west, east) = (meters(@x), meters(@x + @width))
  (front, back) = (meters(@y), meters(@y + @depth))
  (eaves, rise) = (meters(@eaves), meters(@rise))
  corners: buildings.Footprint = [[west, front], [east, front], [east, back], [west, back]]
  Solid.new(Block { corners, base: 0, eaves, roof: :gable(Pitch { rise }) }.triangles())
}

fn House.stops(self, eye: Point, sun: Sun) -> Bool {
  slope = 2.0 * F64(@rise) / F64(@depth)
  planes = [
    (-1.0, 0.0, 0.0, F64(-@x)),
    (1.0, 0.0, 0.0, F64(@x + @width)),
    (0.0, -1.0, 0.0, F64(-@y)),
    (0.0, 1.0, 0.0, F64(@y + @depth)),
    (0.0, 0.0, -1.0, 0.0),
    (0.0, -slope, 1.0, F64(@eaves) - slope * F64(@y)),
    (0.0, slope, 1.0, F64(@eaves) + slope * F64(@y + @depth)),
  ]

  var enters = 0.0, leaves = F64.infinity()
  for (x, y, z, limit) in planes {
    room = limit - (x * F64(eye.x) + y * F64(eye.y) + z * F64(eye.z)) / 1000.0
    speed = x * F64(sun.direction.x) + y * F64(sun.direction.y) + z * F64(sun.direction.z)
    if speed > 0.0 { leaves = min(leaves, room / speed) }
    if speed < 0.0 { enters = max(enters, room / speed) }
    if speed == 0.0 and room < 0.0 { return false }
  }

  enters <= leaves
}

test "the tracer agrees with a model that clips rays against planes" (
  neighbors: [House; 2],
  addition: House,
  latitude: Latitude,
  orientation: Orientation,
) {
  points: List<Point> = [Point { x: 137, y: 411, z: 1013 }, Point { x: -2719, y: 411, z: 4177 }]
  sky = Site.new(latitude, orientation).sky(midwinter, 4)
  expected = sky.hours.map(hour => {
    var now = 0, lost = 0
    for eye in points {
      for sun in hour.suns {
        if sun.direction.y >= 0 or neighbors.any(house => house.stops(eye, sun)) { continue }
        now += 1
        if addition.stops(eye, sun) { lost += 1 }
      }
    }

    Tally { now, lost }
  })

  existing = neighbors.map(house => house.solid())
  scene = Scene { existing, addition: addition.solid() }
  expect trace_window(scene, Glass { points, outward: south }, sky) == expected
}
