// These tests read the finished page back, and compare what it shows with a plain tracer.

import ./additions { Addition }
import ./designs { Design }
import ./drawing { Paint }
import ./facades { Facade }
import ./geometry
import ./model { Model, is_blocked, tally_of }
import ./neighbors
import ./reading { pieces }
import ./samples { farm, pole, yard }
import ./search
import ./setbacks { Setback }
import ./sun { Site }

fn page_of(described: Study) -> Text {
  survey = Survey.new(described)
  page(described, survey, search.find(survey)).into_text()
}

data Patch { paint: Paint, x: F64, y: F64, width: F64, height: F64 }

// A picture's rectangles, in the order in which they're painted.
fn patches(svg: Str) -> List<Patch> {
  pieces(svg, "<path fill='", "'/>").flat_map(path => {
    paint = Paint.all.first_where(known => path.starts_with(known.color)) else panic("it's a paint")
    pieces(path, "M", "z").map(outline => {
      [x, y, width, height, _] = outline.split_in(ascii_set(" hv"))
          .map(number => number.to_float() else panic("it's a number"))
        else panic("it's a rectangle")
      Patch { paint, x, y, width, height }
    })
  })
}

fn paint_at(picture: [Patch], x: F64, y: F64) -> Paint? {
  picture.last_where(
    patch => patch.x < x < patch.x + patch.width and patch.y < y < patch.y + patch.height
  )?.paint
}

fn paint_of(is_sunny_now: Bool, is_lost_as_proposed: Bool, is_still_lost: Bool) -> Paint {
  if not is_sunny_now { return :shade }
  if is_still_lost { :lost } else if is_lost_as_proposed { :regained } else { :sun }
}

fn yard_with_setbacks() -> Text {
  yard.replace(`"step": 0.5`, `"step": 1, "setbacks": [{ "wall": 3, "most": 4, "step": 2 }]`)
}

// The yard's roof has to come down to 3 m. It may stay at 6 m with a limit of 70%, and no height
// will do if it can't go below 4 m. With wall 3 back 4 m, it may be at 4 m. The second item is the
// design that's shown as recommended.
fn each_verdict() -> (Study, Design) {
  (source, eaves): (Text, buildings.Position) = match each(0..4) {
    0 => (yard, 3)
    1 => (yard.replace(`"percent": 20`, `"percent": 70`), 6)
    2 => (yard.replace(`"lowest_eaves": 2`, `"lowest_eaves": 4`), 6)
    else => (yard_with_setbacks(), 4)
  }

  described = study.parse(source)
  smallest = described.addition.footprints().last() else panic("there's always a footprint")
  (described, Design { ..smallest, eaves })
}

test "the page's tables have a plain tracer's figures, and mark the windows that are over" {
  described = study.parse(yard)
  plain = Model.new(described)
  barn = described.buildings[0]
  html = page_of(described)
  tables = pieces(html, "<table>", "</table>")
  expect pieces(html, "<h3>", "</h3>")[..2]
    == ["As proposed, eaves at 6 m, top at 7 m", "Recommended, eaves at 3 m, top at 4 m"]
  expect tables.size == 2
  for index, eaves in [buildings.Meters(6), 3] {
    rows = pieces(tables[index], "<tr", "</tr>")
    for at, window in barn.windows {
      cells = pieces(rows[at + 1], "<td>", "</td>")
      is_over = eaves == 6 and window.name != "Side"
      expect cells[0] == "Barn, {window.name}"
        and cells[2..6] == plain.figures(barn, window, described.addition.at(eaves))
      expect rows[at + 1].starts_with(" class='over'") == is_over
        and (cells[6] == "OVER") == is_over
    }
  }
}

fn expect_plain_calendars(html: Str, described: Study, recommended: Design) {
  plain = Model.new(described)
  days = described.period().days()
  barn = described.buildings[0]
  for window in barn.windows {
    [svg] = pieces(html, "<h3>{window.name}</h3>", "</svg>") else panic("it has one calendar")
    picture = patches(svg)
    (proposed, after) = (
      plain.rays(barn, window, described.addition.proposal()),
      plain.rays(barn, window, recommended),
    )
    var expected = Map<(Day, Int, Paint), Int>()
    for at, ray in proposed {
      paint = paint_of(ray.is_sunny, ray.is_lost, after[at].is_lost)
      expected.increment((ray.day, ray.hour, paint))
    }

    // The rows begin at 07:00. An hour has 8 rays, so the bars are looked at in 8 slices.
    expect pieces(svg, "<text x='0' ", "</text>")[0] == "y='26'>07:00"
    for column, day in days {
      x = 44.0 + 900.0 / 31.0 * (F64(column) + 0.5)
      of_day = picture.filter(patch => patch.x < x < patch.x + patch.width)
      for hour in 0..24 {
        top = 23.0 + 18.0 * F64(hour - 7)
        slices =
          List.filled_by(8, slice => paint_at(of_day, x, top + (F64(slice) + 0.5) * 17.0 / 8.0))
        for paint in Paint.all {
          expect slices.count(seen => seen == paint) == (expected.get((day, hour, paint)) else 0)
        }
      }
    }

    expect pieces(svg, "<title>", "</title>") == days.map(day => {
      tally = tally_of(proposed.filter(ray => ray.day == day))
      "{day.label()}: {plain.hours(tally.now)} of sun now, {plain.hours(tally.lost)} lost as proposed"
    })
  }
}

test "each cell of each calendar shows the fates of that hour's rays" {
  (described, recommended) = each_verdict()
  expect_plain_calendars(page_of(described), described, recommended)
}

// Gives a study a wedge-shaped addition, and recommends a design whose roof sticks out of it.
// Moving wall 2 in makes the wedge wider on average, so its ridge stays as high when wall 1 pushes
// it north.
fn with_shifted_ridge(source: Str, rise: buildings.Length) -> (Study, Design, Text) {
  plain = study.parse(source)
  addition = Addition {
    corners: [[-5, -26], [15, -19], [15, -17], [-5, -10]],
    base: 0,
    eaves: 3,
    roof: :gable(buildings.Pitch { rise }),
    lowest_eaves: 3,
    setbacks: [Setback { wall: 1, most: 3, step: 3 }, Setback { wall: 2, most: 11, step: 11 }],
  }

  described = Study { ..plain, addition, walls: [] }
  survey = Survey.new(described)
  design = addition.footprints().last() else panic("there's always a footprint")
  findings = Findings {
    proposed: survey.trial(addition.proposal()),
    verdict: :tallest_choice(survey.trial(design), [design]),
  }

  (described, design, page(described, survey, findings).into_text())
}

test "a calendar shows sun that only the design takes, beside the sun that it gives back" {
  (described, design, html) = with_shifted_ridge(yard, rise: 4)
  plain = Model.new(described)
  barn = described.buildings[0]
  stall = barn.windows[0]
  (before, after) =
    (plain.rays(barn, stall, described.addition.proposal()), plain.rays(barn, stall, design))
  var taken = Set<(Day, Int)>(), given_back = Set<(Day, Int)>()
  for at, ray in before {
    if after[at].is_lost and not ray.is_lost { taken.add((ray.day, ray.hour)) }
    if ray.is_lost and not after[at].is_lost { given_back.add((ray.day, ray.hour)) }
  }

  // Some hour has rays of both kinds, which the two counts of lost rays can't show.
  expect taken.has_any(given_back)
  expect_plain_calendars(html, described, design)
}

// The rays on each side of noon clear the proposed ridge by 0.3 m, and are 0.3 m under the
// design's.
test "a wall that loses sun only to the design isn't said to lose nothing" {
  (_, _, html) = with_shifted_ridge(pole.replace(`"sill": 0.5`, `"sill": 1`), rise: 6)
  expect html.contains("12.0 h of sun now, 0.0 h lost as proposed")
  expect html.contains(
    "<p>These windows lose nothing as proposed. "
      + "This is the wall on 21 Jun, the day on which they lose most to the recommended design.</p>"
  )

  noon = pieces(html, "<figure>", "</figure>").first_where(figure => figure.contains(">12:30<"))
    else panic("the sun is in front of the wall")
  expect paint_at(patches(noon), 100.5, 75.5) == :lost
  calendar_patches = patches(pieces(html, "<h3>Front</h3>", "</svg>")[0])
  expect calendar_patches.count(patch => patch.paint == :lost) == 2
}

test "each wall has its own windows, and is drawn on the day on which they lose most" {
  described = study.parse(yard)
  plain = Model.new(described)
  barn = described.buildings[0]
  [stall, _, dairy] = barn.windows else panic("the barn has three windows")
  rays = plain.rays(barn, stall, described.addition.at(6))
    + plain.rays(barn, dairy, described.addition.at(6))
  worst = described.period().days().max_by(day => rays.count(ray => ray.day == day and ray.is_lost))
  expect worst?.label() == "1 Dec"

  [south, west] = pieces(page_of(described), "<h2>", "</html>") else panic("two walls have windows")
  expect south.starts_with("Barn, facing SSW</h2>\n<p>This is the wall on 1 Dec, the day on which")
  expect west.starts_with("Barn, facing WNW</h2>\n<p>These windows lose nothing.")
  expect west.contains("This is the wall on 2 Dec, in the middle of the season.")
  expect pieces(south, "<h3>", "</h3>") == ["Stall", "Dairy"]
    and pieces(west, "<h3>", "</h3>") == ["Side"]
  expect pieces(south, "<figcaption>", "<").join(" ")
    == "07:45 08:30 09:30 10:30 11:30 12:30 13:30 14:30 15:30 16:00"

  // A cell of the south wall is 10 cm, and its top is 2.5 m up.
  for figure in pieces(south, "<figure>", "</figure>") {
    expect pieces(figure, `<polygon points="`, `"`)
      == ["30,21 30,7 50,7 50,21", "140,18 140,2 170,2 170,18"]
  }
}

test "each cell of an elevation shows the fate of its ray, on that day and at that time" {
  (described, recommended) = each_verdict()
  plain = Model.new(described)
  facade = Facade.of(described.buildings[0].block(), 1)
  proposed = described.addition.at(6).block().triangles()
  after = recommended.block().triangles()
  south = pieces(page_of(described), "<h2>", "</html>")[0]
  var seen = Set<Paint>()
  for figure in pieces(south, "<figure>", "</figure>") {
    caption = pieces(figure, "<figcaption>", "<")[0]
    [hour, minute] =
      caption.split(':').filter_map(part => part.to_float()) else panic("it's a time")
    sun = Site.new(48.0, 20.0).sun(Day { of_year: 334 }, hour + minute / 60.0)
      else panic("the sun is up")
    picture = patches(figure)
    for row in 0..25 by 3 {
      of_row = picture.filter(patch => patch.y == F64(row))
      for column in 0..200 {
        eye = geometry.Point { x: column * 100 + 50, y: -5, z: 2450 - row * 100 }
        paint = paint_of(
          plain.is_sunny(facade, eye, sun),
          is_blocked(proposed, eye, sun),
          is_blocked(after, eye, sun),
        )
        expect paint_at(of_row, F64(column) + 0.5, F64(row) + 0.5) == paint
        seen.add(paint)
      }
    }
  }

  // All the paints were tried, and the legend explains just those.
  expect seen.size == if recommended.eaves == 6 { 3 } else { 4 }
  expect pieces(south, "<li>", "</li>").map(item => pieces(item, `fill="`, `"`)[0])
    == Paint.all.filter(paint => seen.has(paint)).map(paint => copy paint.color)
}

test "two buildings with one name have an elevation each" {
  described = study.parse(yard)
  barn = described.buildings[0]
  south_only = study.Building { ..barn, windows: [barn.windows[0]] }
  twin = study.Building { ..south_only, corners: [[30, 0], [50, 0], [50, 9], [30, 9]] }
  html = page_of(Study { ..described, buildings: [south_only, twin] })
  expect pieces(html, "<h2>", "</h2>") == ["Barn, facing SSW", "Barn, facing SSW"]
}

test "the legend says what each color means" {
  items = pieces(drawing.legend("the lower roof").text(), "<li>", "</li>")
  for at, (paint, meaning) in [
    (Paint.shade, "in shade already"),
    (Paint.sun, "still in sun"),
    (Paint.regained, "lost as proposed, and given back by the lower roof"),
    (Paint.lost, "lost to the addition"),
  ] {
    expect items[at].contains(paint.color) and items[at].ends_with("\n{meaning}")
  }
}

// The sun rises at about 08:10, and has gone behind this wall by 08:30.
test "a wall whose only sun is a few minutes at dawn is drawn with the shadow that takes it" {
  source = """
    \{
      "latitude": 51.5, "orientation": -139, "limit": \{ "hours": 1 },
      "season": \{ "from": "12-15", "to": "12-25" },
      "addition": \{
        "corners": [[-25, -6], [-15, -6], [-15, -0.01], [-25, -0.01]],
        "base": 0, "eaves": 9, "lowest_eaves": 9
      },
      "buildings": [\{
        "name": "House", "corners": [[0, 0], [10, 0], [10, 8], [0, 8]], "eaves": 3,
        "windows": [\{ "name": "Kitchen", "wall": 1, "left": 3, "sill": 1, "width": 2, "height": 1.5 }]
      }]
    }
    """
  [wall] = pieces(page_of(study.parse(source)), "<h2>", "</html>") else panic("one has windows")
  expect wall.contains("This is the wall on 15 Dec, the day on which its windows lose most.")
  expect pieces(wall, "<figcaption>", "<") == ["08:15"]
  expect paint_at(patches(pieces(wall, "<figure>", "</figure>")[0]), 80.5, 25.5) == :lost
}

test "with setbacks, the page has the printed tables and verdict, and names the design" {
  described = study.parse(yard_with_setbacks())
  survey = Survey.new(described)
  printed = summary.text(described, survey, search.find(survey)).split_text("\n\n").list()
  html = page_of(described)
  tables = pieces(html, "<table>", "</table>")
  expect printed.size == 5 and tables.size == 3
  for at, table in tables {
    lines = printed[at + 1].lines()
    expect pieces(html, "<h3>", "</h3>")[at] + ":" == lines[0]
    rows = pieces(table.replace("th>", "td>"), "<tr", "</tr>")
    expect rows.map(row => pieces(row, "<td>", "</td>").join(" "))
      == lines[1..].map(line => line.words().list().join(" "))
  }

  expect pieces(html, `"verdict">`, "</p>") == [printed[4].trim()]
  expect html.contains("given back by the recommended design") and not html.contains("lower roof")
  expect page_of(study.parse(yard)).contains("given back by the lower roof")
}

test "the plan outlines a footprint only if one is recommended" {
  (percent, outlines) = each(("20", 1), ("70", 0), ("0", 0))
  source = yard_with_setbacks().replace(`"lowest_eaves": 2`, `"lowest_eaves": 4`)
  html = page_of(study.parse(source.replace(`"percent": 20`, `"percent": ` + percent)))
  expect html.count("stroke-dasharray") == outlines and html.contains("walls are numbered")
}

// A neighbor's page, and what's printed with it.
fn copy_of(described: Study, name: Str) -> (Text, Text) {
  (own, findings) = neighbors.find(Survey.new(described), name) else panic("they have a window")
  (page(described, own, findings).into_text(), summary.text(described, own, findings))
}

// The roof has to come down, may stay, can't come down enough, or has a wall set back.
fn each_farm() -> Study {
  (from, to) = each(
    (`"percent": 20`, `"percent": 20`),
    (`"percent": 20`, `"percent": 80`),
    (`"lowest_eaves": 2`, `"lowest_eaves": 4`),
    (`"step": 0.5`, `"step": 1, "setbacks": [{ "wall": 3, "most": 4, "step": 2 }]`),
  )
  study.parse(farm.replace(from, to))
}

test "a neighbor's page has the street's rows and drawings for their windows, and no others" {
  set_time_limit(120s)
  described = each_farm()
  whole = page_of(described)
  for name, others in Map.of_pairs([("Barn", "Dairy Pantry"), ("Barn End", "Stall Manger Forge")]) {
    (html, printed) = copy_of(described, name)
    for window in others.words() {
      expect whole.contains(window) and not html.contains(window) and not printed.contains(window)
    }

    expect pieces(html, "<h2>", "</html>").map(wall => copy wall.trim())
      == pieces(whole, "<h2>", "</html>")
        .filter(wall => wall.starts_with("{name}, facing"))
        .map(wall => copy wall.trim())
    expect pieces(html, "<tr", "</tr>") == pieces(whole, "<tr", "</tr>")
      .filter(row => { row.contains("<td>{name}, ") or not row.contains("<td>Barn") })

    expect pieces(html, "12:00.</p><p>", "</p>") == [copy printed.lines()[2]]
    expect pieces(html, `"verdict">`, "</p>") == [copy printed.trim().cut_last('\n').1 else ""]
  }

  expect not whole.contains("Prepared for")
}

test "a neighbor's plan has every building, and marks only their windows" {
  described = study.parse(farm)
  whole = pieces(page_of(described), `class="plan"`, "</figure>")[0]
  marks = pieces(whole, "<polyline", "/>").filter(line => line.contains("#1f6fd0"))
  expect marks.size == 5
  expect pieces(copy_of(described, "Barn").0, `class="plan"`, "</figure>")
    == [whole.replace("<polyline{marks[2]}/><polyline{marks[3]}/>", "")]
}

// If a figure of another window were anywhere in the copy, moving that window would change it.
test "a neighbor's copy is the same if the windows next door move, and need the same design" {
  moved =
    farm.replace(`"left": 4, "sill": 0.7`, `"left": 4.5, "sill": 0.8`).replace("Pantry", "Hall")
  (before, after) = (study.parse(farm), study.parse(moved))
  expect copy_of(before, "Barn") == copy_of(after, "Barn")
  expect copy_of(before, "Barn End").1.lines()[6] != copy_of(after, "Barn End").1.lines()[6]
}
