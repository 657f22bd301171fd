import ./buildings { Position }
import ./samples { pole, trial_at }
import ./season { Season }
import ./study
import ./sun { Latitude, SamplesPerHour }

// The paints down the middle of the hut's wall, from the top, with how many cells each has.
fn bands(source: Str, lower_eaves: Position) -> List<(Paint, Int)> {
  survey = Survey.new(study.parse(source))
  frame = Frame { ..Frame.of(survey.openings[0]), columns: 1 }

  // This sun's rays rise 3 m in every 4.
  sun = Sun.toward(0.0, -0.8, 0.6) else panic("the sun is up")
  cells =
    trace_cells(survey, survey.openings[0].facade, frame, [sun], survey.addition.at(lower_eaves))
  cells.map(paints => paints[0]).group_by(paint => paint).map((paint, same) => (paint, same.size))
}

// The wall is 3 m high, in cells of 2 cm. The slab's shadow reaches 7.5 m less than its height.
test "a shadow's edges are at the heights worked out by hand" {
  lower_slab = pole.replace(`"eaves": 12`, `"eaves": 10`)
  expect bands(lower_slab, 10) == [(:sun, 25), (:lost, 125)]
  expect bands(lower_slab, 9) == [(:sun, 25), (:regained, 50), (:lost, 75)]

  wall = `"walls": [{ "from": [-9, -4], "to": [9, -4], "top": 4 }], "limit"`
  expect bands(lower_slab.replace(`"limit"`, wall), 9)
    == [(:sun, 25), (:regained, 50), (:lost, 25), (:shade, 50)]
}

test "neighboring cells with one paint become one rectangle" {
  frame = Frame { top: 0.0, cell_size: 1.0, columns: 4, rows: 1 }
  svg = Html.join(shadows([[], [:sun], [:sun], [:lost]], frame, 0)).into_text()
  expect svg.contains("'{Paint.sun.color}' d='M1 0h2v1h-2z'")
  expect svg.contains("'{Paint.lost.color}' d='M3 0h1v1h-1z'")
}

test "a wall that the sun never reaches is still drawn" {
  survey = Survey.new(study.parse(pole))
  figures = through_day(survey, survey.openings, Day { of_year: 354 }, survey.addition.proposal())
  expect figures.size == 1 and figures[0].text().contains("<title>Front</title>")
  expect figures[0].text().contains("<figcaption>No sun on this wall that day<")
}

test "a sample's caption is the minute in which it's taken" {
  expect times_to_draw(8, 6).map(time => clock_label(time)).join(" ")
    == "08:30 08:00 08:05 08:15 08:25 08:35 08:45 08:55"
  expect clock_label(sample_time(23, 59, 60)) == "23:59"
}

type Bearing = Int where 0 <= it < 360

test "each hour in which a window is counted as having sun has one picture" (
  latitude: Latitude,
  bearing: Bearing,
  day: Day,
  samples_per_hour: SamplesPerHour,
) {
  set_time_limit(120s)  // Each run calls the C library thousands of times.

  // A long, low wall is quick to draw.
  long_hut = pole.replace("[2, 0], [2, 3]", "[600, 0], [600, 3]")
  survey = Survey.new(study.Study {
    ..study.parse(long_hut),
    latitude,
    orientation: F64(bearing),
    season: Season { from: day, to: day },
    samples_per_hour,
  })

  hourly = trial_at(survey, 12).outcomes[0].hourly
  figures = through_day(survey, survey.openings, day, survey.addition.proposal())
  for at, hour in survey.sky.hours {
    if hourly[at].now == 0 { continue }
    caption = "<figcaption>{hour.start.zero_pad(2)}:"
    expect figures.count(picture => picture.text().contains(caption)) == 1
  }
}

// The wall is 3 m wide, and runs from 1 m up to eaves at 3 m and a ridge at 5 m. A cell is 2 cm.
test "a gable end is drawn from its base to its ridge, with no paint above its slopes" {
  gabled = pole
    .replace(`"eaves": 3`, `"base": 1, "eaves": 3, "roof": { "shape": "gable", "rise": 2 }`)
    .replace(`"wall": 1, "left": 1, "sill": 0.5`, `"wall": 2, "left": 0.4, "sill": 1.5`)
  survey = Survey.new(study.parse(gabled))
  opening = survey.openings[0]
  frame = Frame.of(opening)
  svg = figure([opening], frame, [], "").into_text()
  expect svg.contains(`viewBox="-2 -2 154 204"`)
  expect svg.contains("points='0,100 75,0 75,0 150,100'")           // The roof.
  expect svg.contains("points='0,200 0,100 75,0 150,100 150,200'")  // The wall.
  expect svg.contains(`points="20,175 20,125 120,125 120,175"`)     // The window.

  sun = Sun.toward(0.8, 0.0, 0.6) else panic("the sun is up")
  cells = trace_cells(survey, opening.facade, frame, [sun], survey.addition.proposal())
  for (row, first, end) in [(0, 0, 0), (50, 37, 113), (100, 0, 150), (199, 0, 150)] {
    for column in 0..150 {
      expect cells[row * 150 + column].is_empty() != (first <= column < end)
    }
  }
}

// The hut is 4 m by 3 m, with eaves at 3 m and a ridge 1 m long at 4 m. A cell is 2 cm.
test "a hip is drawn with its ridge over the long wall, when a short wall is first" {
  hipped = pole
    .replace(`"eaves": 3`, `"eaves": 3, "roof": { "shape": "hip", "rise": 1 }`)
    .replace("[[-2, 0], [2, 0], [2, 3], [-2, 3]]", "[[-2, 3], [-2, 0], [2, 0], [2, 3]]")
  (wall, outline) = each((1, "0,50 75,0 75,0 150,50"), (2, "0,50 75,0 125,0 200,50"))
  source = hipped.replace(`"wall": 1`, `"wall": ` + "{wall}")
  opening = Survey.new(study.parse(source)).openings[0]
  expect roof(opening, Frame.of(opening)).text().contains("points='{outline}'")
}
