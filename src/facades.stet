// One wall of a block as it's seen from outside, the windows in it, and the points that rays start
// from. Places on a facade are in millimeters, along from its left end and up from the datum.

import ./buildings { Block, Length, Meters, Position, nearest_millimeter }
import ./geometry { Normal, Point }

pub type WallNumber = Int where 1 <= it <= 4
pub type Offset = Meters where 0 <= it <= 100_000, "must be 0 or more, and at most 100 km"
pub type GridSize = Int where 1 <= it <= 32

// `left` is the distance from the wall's left end to the window's, as seen from outside.
pub data Window {
  name: Text,
  wall: WallNumber,
  left: Offset,
  sill: Position,
  width: Length,
  height: Length,
}

// `left` and `right` are the top corners. The top edge runs straight from each to `middle_height`.
pub data Facade { left: Point, right: Point, middle_height: F64, base: F64 }

// Rays start this far out, so that rounding never puts them inside their own wall.
const clearance = 5.0

pub fn millimeters(meters: Meters) -> F64 { F64(meters.units) }

pub fn Facade.of(block: Block, wall: WallNumber) -> Facade {
  var tops = block.corners_at(block.eaves)
  if block.roof is :shed(_) { (tops[3], tops[2]) = block.ridge() }
  first = tops[wall - 1]
  second = tops[wall % 4]
  is_gable = block.roof is :gable(_) and (wall == 2 or wall == 4)
  middle_height = if is_gable { millimeters(block.top()) } else { F64(first.z + second.z) / 2.0 }
  is_counterclockwise = buildings.turn(block.corners[0], block.corners[1], block.corners[2]) > 0
  (left, right) = if is_counterclockwise { (first, second) } else { (second, first) }
  Facade { left, right, middle_height, base: millimeters(block.base) }
}

pub fn Facade.width(self) -> F64 { buildings.span(@left, @right) }

pub fn Facade.outward(self) -> Normal {
  Normal { x: @right.y - @left.y, y: @left.x - @right.x, z: 0 }
}

// The height of the wall's top edge.
pub fn Facade.top_at(self, along: F64) -> F64 {
  half = @width() / 2.0
  end_height = F64(if along < half { @left.z } else { @right.z })
  @middle_height + (end_height - @middle_height) * (along - half).abs() / half
}

// The top edge has no dips, so a window is under it if both of its top corners are.
pub fn Facade.holds(self, window: Window) -> Bool {
  left = millimeters(window.left)
  right = millimeters(window.left + window.width)
  head = millimeters(window.sill + window.height)
  right <= @width().round()
    and millimeters(window.sill) >= @base
    and head <= min(@top_at(left), @top_at(right)).round()
}

pub fn Facade.point(self, along: F64, height: F64) -> Point {
  x = F64(@right.x - @left.x) / @width()
  y = F64(@right.y - @left.y) / @width()
  Point {
    x: @left.x + nearest_millimeter(along * x + clearance * y),
    y: @left.y + nearest_millimeter(along * y - clearance * x),
    z: nearest_millimeter(height),
  }
}

// How far along the wall a point is, when it's seen from straight in front.
pub fn Facade.along(self, point: Point) -> F64 {
  (
    F64(point.x - @left.x) * F64(@right.x - @left.x)
      + F64(point.y - @left.y) * F64(@right.y - @left.y)
  ) / @width()
}

// Splits a window into `grid` by `grid` equal parts, and returns the middle of each.
pub fn Facade.sample_points(self, window: Window, grid: GridSize) -> List<Point> {
  List.filled_by(grid * grid, index => {
    across = (F64(index % grid) + 0.5) / F64(grid)
    up = (F64(index / grid) + 0.5) / F64(grid)
    @point(
      millimeters(window.left) + across * millimeters(window.width),
      millimeters(window.sill) + up * millimeters(window.height),
    )
  })
}

// The nearest of the 16 points of the compass to the way that the wall faces.
pub fn Facade.compass_point(self, orientation: F64) -> Text {
  names = "N NNE NE ENE E ESE SE SSE S SSW SW WSW W WNW NW NNW".words().list()
  bearing = F64(@outward().x).atan2(F64(@outward().y)).to_degrees() + orientation
  nearest = (bearing / 22.5).round().to_int() else panic("a bearing is a finite number")
  names[nearest.floor_mod(16)]
}
