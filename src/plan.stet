// The street from above, so that the architect can see that it was read as she meant it.

import markup
import ./additions { Addition }
import ./buildings { Block, Wall }
import ./designs { Design }
import ./drawing { ink, pixels }
import ./facades { Facade, WallNumber, millimeters }
import ./geometry { Point }
import ./labels { Label, Rectangle }
import ./study { Building, Study }
import ./survey { Opening, Survey }
import ./sun

const longer_side = 520.0
const margin = 60.0

const building_color = "#d5dae2"
const ridge_color = "#fff"

// The caption calls these two orange and blue.
const addition_color = "#f08a3c"
const window_color = "#1f6fd0"

// The north arrow and its N stay in here, whichever way they point.
const north_corner = Rectangle { left: 0, top: 0, right: 55, bottom: 55 }

// Maps the plan's millimeters to a picture, with y upward.
data Frame { left: Int, top: Int, scale: F64, width: F64, height: F64 }

fn Frame.around(points: [Point]) -> Frame {
  (xs, ys) = (points.map(point => point.x), points.map(point => point.y))
  (some(left), some(right), some(bottom), some(top)) =
    (xs.min(), xs.max(), ys.min(), ys.max()) else panic("a street has corners")
  scale = longer_side / F64(max(right - left, top - bottom))
  width = F64(right - left) * scale + 2.0 * margin
  Frame { left, top, scale, width, height: F64(top - bottom) * scale + 2.0 * margin }
}

// It takes in every wall and building, and the addition.
fn Frame.of_street(survey: Survey) -> Frame {
  scene = survey.scene(survey.addition.proposal())
  faces = scene.existing.flat_map(solid => solid.faces) + scene.addition.faces
  Frame.around(faces.flat_map(face => [face.a, face.b, face.c]))
}

fn Frame.x(self, point: Point) -> F64 { margin + F64(point.x - @left) * @scale }
fn Frame.y(self, point: Point) -> F64 { margin + F64(@top - point.y) * @scale }

fn Frame.places(self, points: [Point]) -> Text {
  points.map(point => "{pixels(@x(point))},{pixels(@y(point))}").join(" ")
}

fn Frame.line(self, points: [Point], color: Str, thickness: Int) -> Html {
  "<polyline points='{@places(points)}' fill='none' stroke='{color}' stroke-width='{thickness}'/>"
}

fn Frame.block(self, block: Block, color: Str) -> List<Html> {
  corners = block.corners_at(block.base)
  var shapes: List<Html> = ["<polygon points='{@places(corners)}' fill='{color}' stroke='{ink}'/>"]
  (start, end) = block.ridge()
  if block.roof is :gable(_) | :hip(_) { shapes.push(@line([start, end], ridge_color, 2)) }
  if block.roof is :hip(_) {
    [a, b, c, d] = block.in_standard_order().corners_at(block.base)
    shapes.push(@line([a, start, d], ridge_color, 2))
    shapes.push(@line([b, end, c], ridge_color, 2))
  }

  shapes
}

// The higher is painted over the lower, and those with equal tops stay in the study's order.
fn Frame.existing(self, listed: [Building]) -> List<Html> {
  lowest_first = listed.sorted_by(building => building.block().top())
  lowest_first.flat_map(building => @block(building.block(), building_color))
}

fn Frame.wall(self, wall: Wall) -> Html {
  @line([buildings.point_at(wall.from, wall.base), buildings.point_at(wall.to, wall.base)], ink, 3)
}

fn Frame.window(self, opening: Opening) -> Html {
  edges = [opening.window.left, opening.window.left + opening.window.width]
  @line(edges.map(edge => opening.facade.point(millimeters(edge), 0.0)), window_color, 6)
}

// The text is just above the block's middle, clear of a ridge that runs across the page.
fn Frame.label(self, block: Block, text: Str) -> Label {
  corners = block.corners_at(block.base)
  x = corners.sum(corner => corner.x) / 4
  middle = Point { x, y: corners.sum(corner => corner.y) / 4, z: 0 }
  Label(text, @x(middle), @y(middle) - 5.0)
}

// Returns the buildings' names, or letters and their key if any two names would overlap.
fn Frame.names(self, listed: [Building], numbers: [Label]) -> (List<Label>, Html) {
  named = listed.filter(building => not building.name.is_blank())
  names = named.map(building => @label(building.block(), building.name))
  if not labels.any_overlap(names) { return (names, "") }

  var lettered = List<(Block, Text)>(), items = List<Html>()
  for at, building in named {
    letter = labels.letter(at)
    items.push("<li><strong>{letter}</strong> {building.name}</li>")
    lettered.push((building.block(), letter))
  }

  // Of two letters that overlap, the one that stays is that of the building that shows there.
  highest_first = lettered.sorted_by(((block, _)) => block.top()).reversed()
  var letters = highest_first.map(((block, letter)) => @label(block, letter))
  labels.spread(edit letters, numbers.map(number => number.bounds()) + [north_corner])
  (letters, "<ul class='legend'>{items}</ul>")
}

// The number is just outside the middle of its wall.
fn Frame.number(self, block: Block, wall: WallNumber) -> Label {
  facade = Facade.of(block, wall)
  middle = facade.point(facade.width() / 2.0, 0.0)
  outward = facade.outward()
  x = @x(middle) + 9.0 * F64(outward.x) / facade.width()
  y = @y(middle) + 4.0 - 9.0 * F64(outward.y) / facade.width()
  Label("{wall}", x, y)
}

// The addition's walls are numbered only if any of them may move.
fn Frame.numbers(self, addition: Addition) -> List<Label> {
  if addition.setbacks.is_empty() { return [] }
  [1, 2, 3, 4].map(wall => @number(addition.proposal().block(), wall))
}

fn Frame.outline(self, block: Block) -> Html {
  """
    <polygon points='{@places(block.corners_at(block.base))}' fill='none' stroke='{ink}'
    stroke-width='2.5' stroke-dasharray='6 3'/>
    """
}

// A needle in the top left corner, from the plan's y axis back around to true north.
fn north_arrow(site: sun.Site) -> Html {
  (x, y) = (-site.orientation.sin, -site.orientation.cos)
  tip = "{pixels(30.0 + 12.0 * x)},{pixels(30.0 + 12.0 * y)}"
  left = "{pixels(30.0 - 16.0 * x + 6.0 * y)},{pixels(30.0 - 16.0 * y - 6.0 * x)}"
  right = "{pixels(30.0 - 16.0 * x - 6.0 * y)},{pixels(30.0 - 16.0 * y + 6.0 * x)}"
  """
    <polygon points="{tip} {left} {right}" fill="{ink}" stroke="{ink}"/>
    <text x="{pixels(30.0 + 21.0 * x)}" y="{pixels(34.0 + 21.0 * y)}" text-anchor="middle">N</text>
    """
}

fn caption(has_numbers: Bool, has_outline: Bool) -> Text {
  var text = "The addition is orange, and the windows are blue."
  if has_numbers { text += " The addition's walls are numbered." }
  if has_outline { text += " The dashed line is the recommended footprint." }
  text
}

// `choice` is the design that's recommended, if it came from setting walls back.
pub fn draw(study: Study, survey: Survey, choice: Design?) -> Html {
  frame = Frame.of_street(survey)
  numbers = frame.numbers(study.addition)
  (names, key) = frame.names(study.buildings, numbers)

  // Each is painted over those before it.
  var shapes = frame.existing(study.buildings)
  shapes += frame.block(study.addition.proposal().block(), addition_color)
  shapes += study.walls.map(wall => frame.wall(wall))
  shapes += survey.openings.map(opening => frame.window(opening))
  shapes += (names + numbers).map(label => label.svg())
  if choice is some(design) { shapes.push(frame.outline(design.block())) }

  words = caption(has_numbers: not numbers.is_empty(), has_outline: choice is not none)
  """
    <figure><svg class="plan" viewBox="0 0 {pixels(frame.width)} {pixels(frame.height)}">
    {shapes}{north_arrow(survey.site)}</svg>{key}
    <figcaption>{words}</figcaption></figure>
    """
}
