// A wall as it's seen from outside, with the shadows on it. They come from the same tracer as the
// hours do, with a ray from each cell of a fine grid, so the pictures agree with the figures.

import markup
import parallel
import ./designs { Design }
import ./drawing { Area, Paint, ink, pixels }
import ./facades { Facade, millimeters }
import ./season { Day }
import ./sun { HourOfDay, SamplesPerHour, Sun, sample_time }
import ./survey { Opening, Survey }
import ./tracing { Light, Scene, View }

// The longer side of a picture has this many cells. A cell is one unit of its SVG.
const resolution = 200.0

// Maps a facade's millimeters to a picture, whose top is the top of the roof.
data Frame { top: F64, cell_size: F64, columns: Int, rows: Int }

fn Frame.of(opening: Opening) -> Frame {
  top = millimeters(opening.block.top())
  width = opening.facade.width()
  height = top - opening.facade.base
  cell_size = max(width, height) / resolution
  columns = (width / cell_size).ceil().to_int() else panic("a wall has a width")
  rows = (height / cell_size).ceil().to_int() else panic("a wall has a height")
  Frame { top, cell_size, columns, rows }
}

// A place as SVG's lists of points write it.
fn Frame.place(self, along: F64, height: F64) -> Text {
  "{pixels(along / @cell_size)},{pixels((@top - height) / @cell_size)}"
}

// `proposed` is a ray's fate with the addition as proposed, and `recommended` with the recommended
// design alone.
table paint_for(proposed: Light, recommended: Light) -> Paint {
  :shaded | _     => :shade
  _       | :lost => :lost
  :lost   | _     => :regained
  :sunlit | _     => :sun
}

// For each cell, row by row, its paint under each sun. A cell above the wall's top edge has none.
fn trace_cells(
  survey: Survey,
  facade: Facade,
  frame: Frame,
  suns: [Sun],
  recommended: Design,
) -> List<List<Paint>> {
  proposed = survey.scene(survey.addition.proposal())

  // What's in shade already is known from the first scene, so the second needn't trace it again.
  alone = Scene { ..survey.scene(recommended), existing: [] }
  parallel.filled_by(frame.columns * frame.rows, index => {
    along = (F64(index % frame.columns) + 0.5) * frame.cell_size
    height = frame.top - (F64(index / frame.columns) + 0.5) * frame.cell_size
    if height > facade.top_at(along) { return List<Paint>() }
    eye = facade.point(along, height)
    before = View.new(proposed, eye, facade.outward())
    after = View.new(alone, eye, facade.outward())
    suns.map(sun => paint_for(before.light(sun), after.light(sun)))
  })
}

// Joins the cells of a row that have the same paint into one rectangle.
fn shadows(cells: [List<Paint>], frame: Frame, moment: Int) -> List<Html> {
  var areas = Paint.all.map(paint => Area.new(paint))
  for row in 0..frame.rows {
    paints =
      List.filled_by(frame.columns, column => cells[row * frame.columns + column].get(moment))
    var start = 0
    for end in 1..=frame.columns {
      if end < frame.columns and paints[end] == paints[start] { continue }
      if paints[start] is some(paint) {
        areas[Int(paint)].add(F64(start), F64(row), F64(end - start), 1.0)
      }

      start = end
    }
  }

  areas.map(area => area.svg())
}

// The roof is drawn only so that the house can be recognized, and has no shadows on it.
fn roof(opening: Opening, frame: Frame) -> Html {
  facade = opening.facade
  (start, end) = opening.block.ridge()
  points = [
    frame.place(0.0, F64(facade.left.z)),
    frame.place(min(facade.along(start), facade.along(end)), frame.top),
    frame.place(max(facade.along(start), facade.along(end)), frame.top),
    frame.place(facade.width(), F64(facade.right.z)),
  ]
  "<polygon points='{points.join(" ")}' fill='#eef0f4' stroke='{ink}' stroke-width='0.6'/>"
}

fn outlines(openings: [Opening], frame: Frame) -> List<Html> {
  facade = openings[0].facade
  edge = [
    frame.place(0.0, facade.base),
    frame.place(0.0, F64(facade.left.z)),
    frame.place(facade.width() / 2.0, facade.middle_height),
    frame.place(facade.width(), F64(facade.right.z)),
    frame.place(facade.width(), facade.base),
  ]
  var shapes: List<Html> = [
    "<polygon points='{edge.join(" ")}' fill='none' stroke='{ink}' stroke-width='2'/>",
  ]
  for opening in openings {
    window = opening.window
    (left, right) = (millimeters(window.left), millimeters(window.left + window.width))
    (sill, head) = (millimeters(window.sill), millimeters(window.sill + window.height))
    corners = [(left, sill), (left, head), (right, head), (right, sill)]
    points = corners.map(((along, height)) => frame.place(along, height)).join(" ")
    shapes.push("""
      <polygon points="{points}" fill="#fff" fill-opacity="0.15" stroke="{ink}" stroke-width="1.5">
      <title>{window.name}</title></polygon>
      """)
  }

  shapes
}

// The solar times at which an hour may be drawn, best first: half past, on the hour, and then those
// that were traced, since a wall's sun may come and go between the first two.
fn times_to_draw(hour: HourOfDay, samples: SamplesPerHour) -> List<F64> {
  round_times: List<F64> = [F64(hour) + 0.5, F64(hour)]
  round_times + List.filled_by(samples, sample => sample_time(hour, sample, samples))
}

// As in "08:15". Seconds are dropped, as a clock drops them.
fn clock_label(time: F64) -> Text {
  seconds = (time * 3600.0).round().to_int() else panic("a time of day is a finite number")
  "{(seconds / 3600).zero_pad(2)}:{(seconds / 60 % 60).zero_pad(2)}"
}

// Draws the wall that these openings share once an hour while the sun is in front of it. If it
// never is, there's one picture, of the bare wall. `recommended` is the proposal if nothing is
// recommended in its place.
pub fn through_day(
  survey: Survey,
  openings: [Opening],
  day: Day,
  recommended: Design,
) -> List<Html> {
  facade = openings[0].facade
  var captions = List<Text>(), suns = List<Sun>()
  for hour in 0..24 {
    for time in times_to_draw(hour, survey.sky.samples_per_hour) {
      sun = survey.site.sun(day, time) else continue
      if facade.outward().dot(sun.direction) <= 0 { continue }
      captions.push(clock_label(time))
      suns.push(sun)
      break
    }
  }

  frame = Frame.of(openings[0])
  if suns.is_empty() {
    return [figure(openings, frame, [], "No sun on this wall that day")]
  }

  cells = trace_cells(survey, facade, frame, suns, recommended)
  var figures = List<Html>()
  for moment, caption in captions {
    figures.push(figure(openings, frame, shadows(cells, frame, moment), caption))
  }

  figures
}

fn figure(openings: [Opening], frame: Frame, paint: List<Html>, caption: Str) -> Html {
  """
    <figure><svg viewBox="-2 -2 {frame.columns + 4} {frame.rows + 4}">
    {roof(openings[0], frame)}{paint}{outlines(openings, frame)}</svg>
    <figcaption>{caption}</figcaption></figure>
    """
}
