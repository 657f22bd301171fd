// The file in which the architect describes the street, her addition and her limit.

import json { Json }
import ./additions { Addition }
import ./buildings { Block, Footprint, Position, Roof, Wall }
import ./facades { Facade, GridSize, Window }
import ./geometry { Point, Triangle }
import ./limit { Limit }
import ./season { Season }
import ./sun { Latitude, Orientation, SamplesPerHour }
import ./windows { check_windows, every_window_fits, has_a_window, has_no_buried_window }

pub data Building {
  name: Text,
  corners: Footprint,
  base: Position = 0,
  eaves: Position,
  roof: Roof = :flat,
  raised: Bool = false,  // It has open air below it, and not solid ground.
  windows: List<Window> = [],
} where base <= eaves, "can't have its eaves below its base"

pub data Study {
  title: Text = "Lost winter sun",
  latitude: Latitude,
  orientation: Orientation,
  season: Season?,
  samples_per_hour: SamplesPerHour = 6,
  window_grid: GridSize = 4,
  limit: Limit,
  addition: Addition,
  buildings: List<Building>,
  walls: List<Wall> = [],
}

pub Study is Json

pub data BadStudy { reason: Text }

pub fn Building.block(self) -> Block {
  claim result.corners == @corners and result.roof == @roof
  claim result.base == @base and result.eaves == @eaves

  Block { corners: @corners, base: @base, eaves: @eaves, roof: @roof }
}

// The wall that one of its windows is in.
pub fn Building.facade_of(self, window: Window) -> Facade { Facade.of(@block(), window.wall) }

// All that stops light: the building itself, and any ground that it stands on.
pub fn Building.obstacle(self) -> List<Triangle> {
  claim every face in @block().triangles() { result.has(face) }
  claim if @raised {
    result == @block().triangles()
  } else {
    every face in @block().ground() { result.has(face) }
  }

  block = @block()
  if @raised { block.triangles() } else { block.triangles() + block.ground() }
}

// Whether a point is inside the building, or any ground that it stands on. The surface isn't
// inside, but a floor that rests on the ground is.
pub fn Building.contains(self, point: Point) -> Bool {
  (not @raised or point.z > @base.units) and @block().is_over(point)
}

pub fn Study.period(self) -> Season { @season else season.winter(@latitude) }

// A misspelled field is refused, since its default would quietly give a wrong answer.
pub fn parse(source: [u8]) -> Study {
  claim if succeeds {
    has_a_window(result) and every_window_fits(result) and has_no_buried_window(result)
  }

  study = json.decode_strict<Study>(source) catch e { fail BadStudy { reason: "{e}" } }
  check_windows(study)
  study
}
