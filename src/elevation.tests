import ./samples { pole }
import ./study

// The paints down the middle of the hut's wall, from the top, with how many cells each has.
fn bands(source: Str, lower_eaves: Position) -> List<(Paint, Int)> {
  survey = Survey.new(study.parse(source))
  frame = Frame { ..Frame.of(survey.openings[0]), columns: 1 }

  // This sun's rays rise 3 m in every 4.
  sun = Sun.toward(0.0, -0.8, 0.6) else panic("the sun is up")
  cells = trace_cells(survey, survey.openings[0].facade, frame, [sun], lower_eaves)
  cells.map(paints => paints[0]).group_by(paint => paint).map((paint, same) => (paint, same.size))
}

// The wall is 3 m high, in cells of 2 cm. The slab's shadow reaches 7.5 m less than its height.
test "a shadow's edges are at the heights worked out by hand" {
  lower_slab = pole.replace(`"eaves": 12`, `"eaves": 10`)
  expect bands(lower_slab, 10) == [(:sun, 25), (:lost, 125)]
  expect bands(lower_slab, 9) == [(:sun, 25), (:regained, 50), (:lost, 75)]

  wall = `"walls": [{ "from": [-9, -4], "to": [9, -4], "top": 4 }], "limit"`
  expect bands(lower_slab.replace(`"limit"`, wall), 9)
    == [(:sun, 25), (:regained, 50), (:lost, 25), (:shade, 50)]
}

test "neighboring cells with one paint become one rectangle" {
  frame = Frame { top: 0.0, cell_size: 1.0, columns: 4, rows: 1 }
  svg = Html.join(shadows([[], [:sun], [:sun], [:lost]], frame, 0)).into_text()
  expect svg.contains("'{Paint.sun.color}' d='M1 0h2v1h-2z'")
  expect svg.contains("'{Paint.lost.color}' d='M3 0h1v1h-1z'")
}

test "a wall that the sun never reaches is still drawn" {
  survey = Survey.new(study.parse(pole))
  figures = through_day(survey, survey.openings, Day { of_year: 354 }, 12)
  expect figures.size == 1 and figures[0].text().contains("<title>Front</title>")
}
