// These tests read the finished page back, and compare what it shows with a plain tracer.

import ./drawing { Paint }
import ./model { Model }
import ./samples { yard }

fn page_of(described: Study) -> Text {
  survey = Survey.new(described)
  page(described, survey, search.find_tallest(survey)).into_text()
}

// Each piece of text that's between `start` and the next `end`.
fn pieces(text: Str, start: Str, end: Str) -> List<Text> {
  text.split_text(start).list()[1..].map(rest => copy rest.cut_text(end).0)
}

data Patch { paint: Paint, x: F64, y: F64, width: F64, height: F64 }

// A picture's rectangles, in the order in which they're painted.
fn patches(svg: Str) -> List<Patch> {
  pieces(svg, "<path fill='", "'/>").flat_map(path => {
    paint = Paint.all.first_where(known => path.starts_with(known.color)) else panic("it's a paint")
    pieces(path, "M", "z").map(outline => {
      [x, y, width, height, _] = outline.split_in(ascii_set(" hv"))
          .map(number => number.to_float() else panic("it's a number"))
        else panic("it's a rectangle")
      Patch { paint, x, y, width, height }
    })
  })
}

fn paint_at(picture: [Patch], x: F64, y: F64) -> Paint? {
  picture.last_where(
    patch => patch.x < x < patch.x + patch.width and patch.y < y < patch.y + patch.height
  )?.paint
}

// The yard's roof has to come down to 3 m. It may stay at 6 m with a limit of 70%, and no height
// will do if it can't go below 4 m. The second item is the height that's shown as the lower roof.
fn each_verdict() -> (Study, buildings.Position) {
  match each(0..3) {
    0 => (study.parse(yard), 3)
    1 => (study.parse(yard.replace(`"percent": 20`, `"percent": 70`)), 6)
    else => (study.parse(yard.replace(`"lowest_eaves": 2`, `"lowest_eaves": 4`)), 6)
  }
}

test "the page's tables have a plain tracer's figures, and mark the windows that are over" {
  described = study.parse(yard)
  plain = Model.new(described)
  html = page_of(described)
  tables = pieces(html, "<table>", "</table>")
  expect pieces(html, "<h3>", "</h3>")[..2]
    == ["As proposed, eaves at 6 m, top at 7 m", "Recommended, eaves at 3 m, top at 4 m"]
  expect tables.size == 2
  for index, eaves in [buildings.Meters(6), 3] {
    rows = pieces(tables[index], "<tr", "</tr>")
    for at, window in described.buildings[0].windows {
      cells = pieces(rows[at + 1], "<td>", "</td>")
      is_over = eaves == 6 and window.name != "Side"
      expect cells[0] == "Barn, {window.name}" and cells[2..6] == plain.figures(window, eaves)
      expect rows[at + 1].starts_with(" class='over'") == is_over
        and (cells[6] == "OVER") == is_over
    }
  }
}

test "each cell of each calendar shows the fates of that hour's rays" {
  (described, lower_eaves) = each_verdict()
  plain = Model.new(described)
  html = page_of(described)
  days = described.period().days()
  for window in described.buildings[0].windows {
    [svg] = pieces(html, "<h3>{window.name}</h3>", "</svg>") else panic("it has one calendar")
    picture = patches(svg)
    (proposed, lowered) = (plain.rays(window, 6), plain.rays(window, lower_eaves))
    var expected = Map<(Day, Int, Paint), Int>()
    for at, ray in proposed {
      paint: Paint = if not ray.is_sunny {
        :shade
      } else if lowered[at].is_lost {
        :lost
      } else if ray.is_lost {
        :regained
      } else {
        :sun
      }

      expected.increment((ray.day, ray.hour, paint))
    }

    // The rows begin at 07:00. An hour has 8 rays, so the bars are looked at in 8 slices.
    expect pieces(svg, "<text x='0' ", "</text>")[0] == "y='26'>07:00"
    for column, day in days {
      x = 44.0 + 900.0 / 31.0 * (F64(column) + 0.5)
      of_day = picture.filter(patch => patch.x < x < patch.x + patch.width)
      for hour in 0..24 {
        top = 23.0 + 18.0 * F64(hour - 7)
        slices =
          List.filled_by(8, slice => paint_at(of_day, x, top + (F64(slice) + 0.5) * 17.0 / 8.0))
        for paint in Paint.all {
          expect slices.count(seen => seen == paint) == (expected.get((day, hour, paint)) else 0)
        }
      }
    }

    expect pieces(svg, "<title>", "</title>") == days.map(day => {
      now = plain.hours(proposed.count(ray => ray.day == day and ray.is_sunny))
      lost = plain.hours(proposed.count(ray => ray.day == day and ray.is_lost))
      "{day.label()}: {now} of sun now, {lost} lost as proposed"
    })
  }
}
