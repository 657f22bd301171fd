import ./reading { pieces }
import ./samples { street, yard }
import ./setbacks
import ./sketches { meters }
import ./study { Building }
import ./sun

test "the plan has every building, the addition and every window" {
  described = study.parse(street)
  svg = draw(described, Survey.new(described), none).into_text()
  for building in described.buildings { expect svg.contains(">{building.name}</text>") }
  expect svg.count(addition_color) == 1 and svg.count(window_color) == 6
}

test "the plan's y axis points up the page" {
  corners = [Point { x: -1000, y: 0, z: 0 }, Point { x: 1000, y: 1000, z: 0 }]
  expect Frame.around(corners).places(corners) == "60,320 580,60"
}

test "if the y axis points east, north is to the left" {
  expect north_arrow(sun.Site.new(51.5, 90.0)).text().contains(`points="18,30 46,`)
}

test "if the y axis points south, north is down the page" {
  expect north_arrow(sun.Site.new(51.5, 180.0)).text().contains(`points="30,42 `)
}

// The yard runs from x = -3 to 24 and from y = 16 to -14, so a meter is 17.33 pixels.
test "each thing on the plan is where the study puts it" {
  described = study.parse(yard)
  svg = draw(described, Survey.new(described), none).into_text()
  for shape in [
    "points='112,337.33 458.67,337.33 458.67,60 112,60' fill='#d5dae2'",
    "points='268,580 528,562.67 510.67,458.67 268,476' fill='#f08a3c'",
    "points='60,406.67 198.67,389.33' fill='none' stroke='{ink}'",
    "points='164,337.42 198.67,337.42' fill='none' stroke='#1f6fd0'",
    "points='111.91,216 111.91,233.33' fill='none' stroke='#1f6fd0'",
  ] {
    expect svg.contains(shape)
  }
}

// The hip runs from x = 0 to 4 and from y = 0 to 9, and a meter is 10 pixels.
test "a hip's ridge is drawn the long way, and joined to the corners at each end" {
  frame = Frame { left: 0, top: 9000, scale: 0.01, width: 160.0, height: 210.0 }
  [a, b, c, d]: [buildings.Spot; 4] = [[0, 0], [4, 0], [4, 9], [0, 9]]
  corners = each([a, b, c, d], [b, c, d, a], [c, b, a, d], [d, c, b, a])
  block = Block { corners, base: 0, eaves: 5, roof: :hip(buildings.Pitch { rise: 2 }) }
  svg = Html.join(frame.block(block, "#000")).into_text()
  for line in ["80,80 80,130", "60,60 80,80 100,60", "60,150 80,130 100,150"] {
    expect svg.contains("<polyline points='{line}'")
  }
}

// The addition is 15 m by 6 m, and a meter is 17.33 pixels again.
test "with setbacks listed, each wall's number is outside it, and a choice is outlined" {
  (corners, order) = each(
    ("[[9, -14], [24, -14], [24, -8], [9, -8]]", [1, 2, 3, 4]),
    ("[[9, -8], [24, -8], [24, -14], [9, -14]]", [3, 2, 1, 4]),
  )
  source = yard.replace("[[9, -14], [24, -13], [23, -7], [9, -8]]", corners)
  fixed = study.parse(source)
  expect printed(plan_of(fixed)).map(seen => seen.text) == ["Barn", "N"]

  described =
    study.parse(source.replace(`"step"`, `"setbacks": [{ "wall": 2, "most": 3 }], "step"`))
  survey = Survey.new(described)
  numbered = draw(described, survey, none).into_text()
  for at, place in [
    "x='398' y='593.09'",
    "x='537.09' y='532'",
    "x='398' y='470.91'",
    "x='258.91' y='532'",
  ] {
    expect numbered.contains("<text {place} text-anchor='middle'>{order[at]}</text>")
  }

  expect not numbered.contains("dash")
  outlined = draw(described, survey, described.addition.footprints().last()).into_text()
  points = if order[0] == 1 {
    "268,580 476,580 476,476 268,476"
  } else {
    "268,476 476,476 476,580 268,580"
  }

  expect outlined.contains("<polygon points='{points}' fill='none'") and outlined.contains("dashed")
}

fn plan_of(described: Study) -> Text { draw(described, Survey.new(described), none).into_text() }

fn street_with(more: List<Building>) -> Study {
  described = study.parse(street)
  Study { ..described, buildings: described.buildings + more }
}

// It's under the three buildings on the north side, and sets the plan's left, top and right edges.
const bank = Building {
  name: "Bank",
  corners: [[-10, 18], [33, 18], [33, 30], [-10, 30]],
  eaves: 0.4,
}

test "a plot that's listed last is painted before the houses on it" {
  outlines = pieces(plan_of(street_with([bank])), "<polygon points='", "'")
  expect outlines[0] == "60,205.12 580,205.12 580,60 60,60"
}

type Place = Int where 0 <= it <= 9
type Level = Int where 0 <= it <= 3

// A square building, in meters. With so few heights, tops are often equal.
data Plot { x: Place, y: Place, size: Place, base: Level, walls: Level, rise: Level }

type Plots = List<Plot> where it.size <= 8

fn Plot.building(self, name: Str) -> Building {
  (west, east) = (meters(@x), meters(@x + @size + 1))
  (south, north) = (meters(@y), meters(@y + @size + 1))
  Building {
    name,
    corners: [[west, south], [east, south], [east, north], [west, north]],
    base: meters(@base),
    eaves: meters(@base + @walls),
    roof: if @rise == 0 { :flat } else { :gable(buildings.Pitch { rise: meters(@rise) }) },
  }
}

// A low addition among these buildings. A wall from corner to corner makes a meter 10 pixels, and
// puts the plan's zero at (160, 480).
fn field_with(listed: List<Building>) -> Study {
  described = study.parse(yard.replace("11-17", "12-17"))  // One day is quick to survey.
  Study {
    ..described,
    addition: Addition {
      corners: [[2, 2], [5, 2], [5, 6], [2, 6]],
      base: 0,
      eaves: 1,
      lowest_eaves: 1,
    },
    buildings: listed,
    walls: [buildings.Wall { from: [-10, -10], to: [42, 42], top: 1 }],
  }
}

// The last polygon that's painted at a pixel, with the ridge that follows it. All are upright
// oblongs.
fn shown_at(svg: Str, x: Int, y: Int) -> Text? {
  before_the_wall = svg.cut_text("<polyline points='60,580").0
  blocks = pieces(before_the_wall, "<polygon ", "<polygon ")
  shown = try blocks.last_where(block => {
    [left, bottom, right, _, _, top, _, _] = pieces(block, "points='", "'")[0]
        .split_in(ascii_set(", "))
        .filter_map(number => number.to_int())
      else panic("it has four corners")
    left < x < right and top < y < bottom
  })

  "<polygon {shown}"
}

test "each spot shows the addition, or else the last building there of those with the highest top" (
  plots: Plots,
) {
  described = field_with(plots.map(plot => plot.building("Plot")))
  svg = plan_of(described)
  frame = Frame { left: -10_000, top: 42_000, scale: 0.01, width: 640.0, height: 640.0 }
  for x in 0..19 {
    for y in 0..19 {
      var expected = List<Html>(), highest = 0
      for plot in plots {
        top = plot.base + plot.walls + plot.rise
        if 0 <= x - plot.x <= plot.size and 0 <= y - plot.y <= plot.size and top >= highest {
          (expected, highest) = (frame.block(plot.building("Plot").block(), building_color), top)
        }
      }

      if 2 <= x < 5 and 2 <= y < 6 {
        expected = frame.block(described.addition.proposal().block(), addition_color)
      }

      expect (shown_at(svg, 165 + 10 * x, 475 - 10 * y) else "") == Html.join(expected).into_text()
    }
  }
}

// A piece of the plan's text. x is its middle and y its baseline, in hundredths of a pixel.
data Printed { text: Text, x: Int, y: Int }

fn attribute(tag: Str, name: Str) -> Int {
  value = pieces(tag.replace(`"`, "'"), " {name}='", "'").first() else return 0
  number = value.to_float() else panic("it's a number")
  (number * 100.0).round().to_int() else panic("it's finite")
}

fn printed(svg: Str) -> List<Printed> {
  texts = pieces(svg, "<text", "</text>").map(element => {
    (tag, some(text)) = element.cut('>') else panic("the tag ends")
    y = attribute(tag, "y") + attribute(tag, "dy")
    Printed { text, x: attribute(tag, "x") + attribute(tag, "dx"), y }
  })

  texts.filter(seen => not seen.text.is_empty())
}

fn has_overprint(texts: [Printed]) -> Bool {
  for at, one in texts {
    for other in texts[..at] {
      width = 700 * (one.text.char_count() + other.text.char_count())
      if (one.x - other.x).abs() < width / 2 and (one.y - other.y).abs() < 1200 { return true }
    }
  }

  false
}

// The lines of the key under the picture, as in "A 3 Alder Street".
fn key_of(svg: Str) -> List<Text> {
  below = svg.cut_text("</svg>").1 else panic("the picture ends")
  pieces(below, "<li><strong>", "</li>").map(item => item.replace("</strong>", ""))
}

test "a terrace has letters and a key, since its names would overprint" {
  terrace = List.filled_by(8, at => {
    (west, east) = (meters(31 + 5 * at), meters(36 + 5 * at))
    Building {
      name: "{9 + 2 * at} Alder Street",
      corners: [[west, -8], [east, -8], [east, 0], [west, 0]],
      eaves: 6,
    }
  })

  svg = plan_of(street_with(terrace))
  expect not has_overprint(printed(svg))
  expect key_of(svg).size == 14 and key_of(svg)[7] == "H 11 Alder Street"
}

test "a plot's label doesn't lie on that of the house in its middle" {
  svg = plan_of(street_with([bank]))
  expect not has_overprint(printed(svg))
  expect key_of(svg)[4..] == ["E 4 Alder Street", "F The studio", "G Bank"]
}

type NameLength = Int where 0 <= it <= 6
type NamedPlots = List<(Plot, NameLength)> where it.size <= 8

fn Plot.labeled(self, text: Str) -> Printed {
  half = (@size + 1) * 500
  Printed { text, x: 16_000 + @x * 1000 + half, y: 47_500 - @y * 1000 - half }
}

test "names are kept if they fit, and otherwise each building has a clear letter and a key" (
  plots: NamedPlots,
  has_setbacks: Bool,
) {
  var listed = List<Building>(), names = List<Printed>(), letters = List<Printed>()
  for (plot, length) in plots {
    name = "é".repeat(length)  // Each character is two bytes.
    listed.push(plot.building(name))
    if length == 0 { continue }
    letters.push(plot.labeled("ABCDEFGH"[names.size..names.size + 1]))
    names.push(plot.labeled(name))
  }

  var described = field_with(listed)
  if has_setbacks {
    described.addition.setbacks = [setbacks.Setback { wall: 1, most: 1 }]
  }

  svg = plan_of(described)
  texts = printed(svg)
  others = printed(plan_of(Study { ..described, buildings: [] }))
  if not has_overprint(names) {
    expect texts == names + others and key_of(svg).is_empty()
    return
  }

  expect not has_overprint(texts) and texts[letters.size..] == others
  expect key_of(svg) == List.filled_by(names.size, at => "{letters[at].text} {names[at].text}")
  for home in letters {
    letter = texts.first_where(seen => seen.text == home.text) else panic("every letter is there")
    is_in_the_way = (letters + others).any(other => other != home and has_overprint([home, other]))
    distance = max((letter.x - home.x).abs(), (letter.y - home.y).abs())
    expect distance <= if is_in_the_way { 3600 } else { 0 }
  }
}

test "a house keeps its letter and the plot's moves, whichever is listed first" {
  house = Plot { x: 8, y: 8, size: 1, base: 0, walls: 3, rise: 0 }
  plot = Plot { ..house, x: 6, y: 6, size: 5, walls: 1 }
  (plots, letter) = each(([house, plot], "A"), ([plot, house], "B"))
  svg = plan_of(field_with(plots.map(one => one.building("<b>Hall"))))
  expect printed(svg).has(house.labeled(letter))
  expect key_of(svg) == ["A &lt;b&gt;Hall", "B &lt;b&gt;Hall"]
}

test "letters that crowd the top left corner stay in the picture, and off the north arrow" {
  hut = Building { name: "Hut", corners: [[-10, 41], [-9, 41], [-9, 42], [-10, 42]], eaves: 2 }
  texts = printed(plan_of(Study { ..field_with(List.filled(28, hut)), orientation: -135.0 }))
  expect not has_overprint(texts) and texts.any(seen => seen.text == "AB")
  expect texts[..28].all(seen => min(seen.x, seen.y) > 1200 and max(seen.x, seen.y) > 5500)
}
