// A window's calendar, with a column for each day and a row for each hour. A cell is a small
// stacked bar, which shows what share of the window's rays in that hour had each fate.

import markup
import ./designs
import ./drawing { Area, Paint, pixels }
import ./findings { Findings }
import ./limit { hours_of }
import ./season { Day }
import ./survey { Survey }
import ./tracing { Tally }

// One hour at one window, in rays. `daylight` is how many are cast while the sun is up.
// `still_lost` is with the recommended design, or as proposed if there's none. `lost_to_either` is
// what that design or the proposal takes.
pub data Cell {
  day: Day,
  start: Int,
  daylight: Int,
  proposed: Tally,
  lost_to_either: Int,
  still_lost: Int,
}

// A cell for each of the sky's hours, for the window at this position in the survey's list.
pub fn cells_of(survey: Survey, findings: Findings, at: Int) -> List<Cell> {
  either = hourly_with_both(survey, findings, at)
  var cells = List<Cell>()
  for index, hour in survey.sky.hours {
    cells.push(Cell {
      day: hour.day,
      start: hour.start,
      daylight: hour.suns.size * survey.openings[at].glass.points.size,
      proposed: findings.proposed.outcomes[at].hourly[index],
      lost_to_either: either[index].lost,
      still_lost: findings.shown().outcomes[at].hourly[index].lost,
    })
  }

  cells
}

// Lower eaves alone stay inside the proposal. But once a wall moves, the roof may stick out of it
// and take other rays in the same hour, so the two are traced together.
fn hourly_with_both(survey: Survey, findings: Findings, at: Int) -> List<Tally> {
  design = findings.shown().design
  if design.moves == designs.unmoved { return findings.proposed.outcomes[at].hourly }
  scene = survey.scene_with_both(findings.proposed.design, design)
  survey.outcome(scene, survey.openings[at]).hourly
}

// A cell's bars, in the order in which they're painted. Each hides part of the one before.
const layers: [Paint; 4] = [:shade, :sun, :regained, :lost]

// The rays in a paint's bar, which include those of the bars that are painted over it.
fn Cell.rays_in_bar(self, paint: Paint) -> Int {
  match paint {
    :shade => @daylight
    :sun => @proposed.now
    :regained => @lost_to_either
    :lost => @still_lost
  }
}

const left_margin = 44.0
const top_margin = 22.0
const full_width = 900.0
const widest_column = 60.0
const row_height = 18.0

pub fn draw(days: [Day], cells: [Cell], rays_per_hour: Int) -> Html {
  starts = cells.map(cell => cell.start)
  (some(first_hour), some(last_hour)) =
    (starts.min(), starts.max()) else return "<p>The sun doesn't rise in this season.</p>"

  column_width = min(full_width / F64(days.size), widest_column)
  height = row_height * F64(last_hour + 1 - first_hour)
  var areas = layers.map(paint => Area.new(paint)), notes = List<Html>()
  for column, day in days {
    x = left_margin + column_width * F64(column)
    of_day = cells.filter(cell => cell.day == day)
    for cell in of_day {
      top = top_margin + row_height * F64(cell.start - first_hour)

      // The bars grow from the side that's nearer noon, so that sunrise and sunset show as curves.
      for layer, paint in layers {
        bar = (row_height - 1.0) * F64(cell.rays_in_bar(paint)) / F64(rays_per_hour)
        y = if cell.start < 12 { top + row_height - bar } else { top + 1.0 }
        areas[layer].add(x, y, column_width * 0.9, bar)
      }
    }

    notes.push("""
      <rect class="day" x="{pixels(x)}" y="{pixels(top_margin)}" width="{pixels(column_width)}"
      height="{pixels(height)}"><title>{day_note(day, of_day, rays_per_hour)}</title></rect>
      """)
    if is_labeled(day, column_width, days.size) {
      notes.push("<text x='{pixels(x)}' y='15'>{day.label()}</text>")
    }
  }

  for hour in first_hour..=last_hour + 1 {
    y = top_margin + row_height * F64(hour - first_hour) + 4.0
    notes.push("<text x='0' y='{pixels(y)}'>{hour.zero_pad(2)}:00</text>")
  }

  """
    <svg class="calendar" viewBox="0 0 980 {pixels(top_margin + height + 8.0)}">
    {areas.map(area => area.svg())}{notes}</svg>
    """
}

// As many dates are written as there's room for.
fn is_labeled(day: Day, column_width: F64, day_count: Int) -> Bool {
  if column_width >= widest_column { return true }
  if day_count <= 183 { day.date().day is 1 | 11 | 21 } else { day.date().day == 1 }
}

fn day_note(day: Day, cells: [Cell], rays_per_hour: Int) -> Text {
  total = tracing.total(cells.map(cell => cell.proposed))
  "{day.label()}: {hours_of(total.now, rays_per_hour)} h of sun now, "
    + "{hours_of(total.lost, rays_per_hour)} h lost as proposed"
}
