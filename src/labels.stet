// Text on the plan, and keeping one piece of it off another.

import markup

// Places are compared just as they're written, to a hundredth of a pixel.
pub type Pixels = Decimal(2)

const char_width: Pixels = 7
const line_height: Pixels = 12

// A moved letter keeps this far to the side of another, so that A and B don't read as AB.
const letter_gap: Pixels = 5

// A label moves by at most this many line heights along each axis. Any farther, and nobody could
// tell whose it is.
const reach = 3

// x is its middle, and y is its baseline.
pub data Label { text: Text, x: Pixels, y: Pixels }

pub data Rectangle { left: Pixels, top: Pixels, right: Pixels, bottom: Pixels }

// Two that only touch don't overlap.
fn Rectangle.overlaps(self, other: Rectangle) -> Bool {
  @left < other.right and other.left < @right and @top < other.bottom and other.top < @bottom
}

fn rounded(amount: F64) -> Pixels {
  Pixels.from_float(amount, :half_up) else panic("a place on the plan is a finite number")
}

pub fn Label.new(text: Str, x: F64, y: F64) -> Label {
  Label { text, x: rounded(x), y: rounded(y) }
}

pub fn Label.svg(self) -> Html {
  (x, y) = (@x.text().without_trailing_zeros(), @y.text().without_trailing_zeros())
  "<text x='{x}' y='{y}' text-anchor='middle'>{@text}</text>"
}

// The space that it takes, with `gap` more on each side.
pub fn Label.bounds(self, gap: Pixels = 0) -> Rectangle {
  half = (char_width * @text.char_count()).div(2, :half_up) + gap
  Rectangle { left: @x - half, top: @y - line_height, right: @x + half, bottom: @y }
}

fn is_clear(bounds: Rectangle, taken: [Rectangle]) -> Bool {
  not taken.any(other => other.overlaps(bounds))
}

pub fn any_overlap(labels: [Label]) -> Bool {
  taken = labels.map(label => label.bounds())
  for at, bounds in taken {
    if not is_clear(bounds, taken[..at]) { return true }
  }

  false
}

// A to Z, and then AA, AB and so on.
pub fn letter(at: Size) -> Text {
  last = Char(u8('A' + at % 26))
  if at < 26 { "{last}" } else { "{letter(at / 26 - 1)}{last}" }
}

// Where a label may move to, nearest first. Up or down comes before sideways, where the next house
// of a terrace would be.
fn Label.places_nearby(self) -> List<Label> {
  var steps = List<(Int, Int)>()
  for across in -reach..=reach {
    for up in -reach..=reach { steps.push((across, up)) }
  }

  steps.sort_by(((across, up)) => (across * across + up * up, across.abs()))
  steps.map(((across, up)) => Label {
    ..self,
    x: @x + line_height * across,
    y: @y - line_height * up,
  })
}

// Moves each label that would overlap an earlier one, or anything that's `reserved`, to the nearest
// clear place. One that has none within reach stays where it is.
pub fn spread(edit labels: [Label], reserved: [Rectangle]) {
  // Those that can stay are placed first, so that a moved one never takes their place.
  var taken = copy reserved, crowded = List<Size>()
  for at, label in labels {
    if is_clear(label.bounds(), taken) { taken.push(label.bounds()) } else { crowded.push(at) }
  }

  for at in crowded {
    places = labels[at].places_nearby()
    labels[at] =
      places.first_where(place => is_clear(place.bounds(letter_gap), taken)) else continue
    taken.push(labels[at].bounds())
  }
}
