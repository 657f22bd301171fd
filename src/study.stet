// The file in which the architect describes the street, her addition and her limit.

import json { Json }
import ./additions { Addition }
import ./buildings { Block, Footprint, Position, Roof, Wall }
import ./facades { Facade, GridSize, Window }
import ./geometry { Point, Triangle }
import ./limit { Limit }
import ./season { Season }
import ./sun { Latitude, Orientation, SamplesPerHour }

pub data Building {
  name: Text,
  corners: Footprint,
  base: Position = 0,
  eaves: Position,
  roof: Roof = :flat,
  raised: Bool = false,  // It has open air below it, and not solid ground.
  windows: List<Window> = [],
} where base <= eaves, "can't have its eaves below its base"

pub data Study {
  title: Text = "Lost winter sun",
  latitude: Latitude,
  orientation: Orientation,
  season: Season?,
  samples_per_hour: SamplesPerHour = 6,
  window_grid: GridSize = 4,
  limit: Limit,
  addition: Addition,
  buildings: List<Building>,
  walls: List<Wall> = [],
}

pub Study is Json

pub data BadStudy { reason: Text }

pub fn Building.block(self) -> Block {
  claim result.corners == @corners and result.roof == @roof
  claim result.base == @base and result.eaves == @eaves

  Block { corners: @corners, base: @base, eaves: @eaves, roof: @roof }
}

// All that stops light: the building itself, and any ground that it stands on.
pub fn Building.obstacle(self) -> List<Triangle> {
  claim every face in @block().triangles() { result.has(face) }
  claim if @raised {
    result == @block().triangles()
  } else {
    every face in @block().ground() { result.has(face) }
  }

  block = @block()
  if @raised { block.triangles() } else { block.triangles() + block.ground() }
}

// Whether a point is inside the building, or any ground that it stands on. The surface isn't
// inside, but a floor that rests on the ground is.
pub fn Building.contains(self, point: Point) -> Bool {
  (not @raised or point.z > @base.units) and @block().is_over(point)
}

// Whether every ray of every window starts outside all of the existing buildings.
pub spec fn has_no_buried_window(study: Study) -> Bool {
  every building in study.buildings {
    every window in building.windows {
      every point in Facade.of(building.block(), window.wall)
          .sample_points(window, study.window_grid) {
        every cover in study.buildings { not cover.contains(point) }
      }
    }
  }
}

pub fn Study.period(self) -> Season { @season else season.winter(@latitude) }

// A buried window has no sun to lose, and so would meet the limit under any roof.
fn refuse_buried_windows(study: Study) {
  claim succeeds == has_no_buried_window(study)

  for building in study.buildings {
    for window in building.windows {
      points = Facade.of(building.block(), window.wall).sample_points(window, study.window_grid)
      for cover in study.buildings {
        if points.any(point => cover.contains(point)) {
          fail BadStudy {
            reason: "{building.name}: the window {window.name} is inside {cover.name}, "
              + "or the ground under it",
          }
        }
      }
    }
  }
}

// A misspelled field is refused, since its default would quietly give a wrong answer.
pub fn parse(source: [u8]) -> Study {
  claim if succeeds {
    any building in result.buildings { not building.windows.is_empty() }
  }

  claim if succeeds {
    every building in result.buildings {
      every window in building.windows { Facade.of(building.block(), window.wall).holds(window) }
    }
  }

  claim if succeeds { has_no_buried_window(result) }

  study = json.decode_strict<Study>(source) catch e { fail BadStudy { reason: "{e}" } }
  if study.buildings.all(building => building.windows.is_empty()) {
    fail BadStudy { reason: "no building has a window" }
  }

  for building in study.buildings {
    for window in building.windows {
      if not Facade.of(building.block(), window.wall).holds(window) {
        fail BadStudy {
          reason: "{building.name}: the window {window.name} doesn't fit in wall {window.wall}",
        }
      }
    }
  }

  refuse_buried_windows(study)
  study
}
