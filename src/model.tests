// A slow, plain tracer, for the tests of what's shown to compare with. It starts from the study,
// and shares only the sun's position, the faces and the windows' points with the program.

import ./buildings { Block, Position, Wall }
import ./designs { Design }
import ./facades { Facade, Window }
import ./geometry { Point, Triangle }
import ./season { Day }
import ./study { Building, Study }
import ./sun { Site, Sun }
import ./tracing { Tally }

pub data Model { study: Study, existing: List<Triangle>, suns: List<(Day, Int, Sun)> }

pub fn Model.new(study: Study) -> Model {
  site = Site.new(study.latitude, study.orientation)
  var suns = List<(Day, Int, Sun)>()
  for day in study.period().days() {
    for sample in 0..24 * study.samples_per_hour {
      time = (F64(sample) + 0.5) / F64(study.samples_per_hour)
      if site.sun(day, time) is some(sun) { suns.push((day, sample / study.samples_per_hour, sun)) }
    }
  }

  // What stands on the ground is as if it began at the lowest height that a study can name.
  var existing = List<Triangle>()
  for building in study.buildings {
    base: Position = if building.raised { building.base } else { -100_000 }
    existing += Block { ..building.block(), base }.triangles()
  }

  for wall in study.walls {
    existing += Wall { ..wall, base: if wall.raised { wall.base } else { -100_000 } }.triangles()
  }

  Model { study, existing, suns }
}

pub fn is_blocked(faces: [Triangle], eye: Point, sun: Sun) -> Bool {
  faces.any(face => face.blocks(eye, sun.direction))
}

pub fn Model.is_sunny(self, facade: Facade, eye: Point, sun: Sun) -> Bool {
  facade.outward().dot(sun.direction) > 0 and not is_blocked(@existing, eye, sun)
}

pub data Ray { day: Day, hour: Int, is_sunny: Bool, is_lost: Bool }

// Every ray from one of a building's windows, with this design of the addition.
pub fn Model.rays(self, building: Building, window: Window, design: Design) -> List<Ray> {
  facade = Facade.of(building.block(), window.wall)
  addition = design.block().triangles()
  facade.sample_points(window, @study.window_grid).flat_map(eye => @suns.map(((day, hour, sun)) => {
    is_sunny = @is_sunny(facade, eye, sun)
    Ray { day, hour, is_sunny, is_lost: is_sunny and is_blocked(addition, eye, sun) }
  }))
}

pub fn tally_of(rays: [Ray]) -> Tally {
  Tally { now: rays.count(ray => ray.is_sunny), lost: rays.count(ray => ray.is_lost) }
}

// A tally for each window of the buildings that have this name, in the study's order.
pub fn Model.tallies(self, name: Str, design: Design) -> List<Tally> {
  @study.buildings.filter(building => building.name == name).flat_map(building => {
    building.windows.map(window => tally_of(@rays(building, window, design)))
  })
}

// Of the windows that lose over this many thousandths of their sun, the first that loses most.
pub fn worst_of(tallies: [Tally], permille: Int) -> Size? {
  var worst: Size? = none, most = 0
  for at, tally in tallies {
    if tally.lost * 1000 > tally.now * permille and tally.lost > most {
      (worst, most) = (at, tally.lost)
    }
  }

  worst
}

// A number of rays as it should be shown, such as "1.3 h".
pub fn Model.hours(self, rays: Int) -> Text {
  "{tenths_above(rays, @study.window_grid * @study.window_grid * @study.samples_per_hour)} h"
}

pub fn tenths_above(top: Int, bottom: Int) -> Text {
  var tenths = 0
  while tenths * bottom < top * 10 { tenths += 1 }
  "{tenths / 10}.{tenths % 10}"
}

// A window's figures in a table, from "Sun now" to "Before noon".
pub fn Model.figures(self, building: Building, window: Window, design: Design) -> List<Text> {
  rays = @rays(building, window, design)
  Tally { now, lost } = tally_of(rays)
  mornings = tally_of(rays.filter(ray => ray.hour is 0..=11)).lost
  [@hours(now), @hours(lost), "{tenths_above(lost * 100, now)}%", @hours(mornings)]
}
