const solstice = Day { of_year: 354 }

test "a cell's bars are in proportion to its rays" {
  cell = Cell {
    day: solstice,
    start: 9,
    daylight: 17,
    proposed: Tally { now: 12, lost: 5 },
    lost_to_either: 5,
    still_lost: 2,
  }

  svg = draw([Day { of_year: 353 }, solstice], [cell], 17).into_text()

  // The cell is in the second column, and its bars stand on the line at y = 40.
  expect svg.contains("'{Paint.shade.color}' d='M104 23h54v17h-54z'")
  expect svg.contains("'{Paint.sun.color}' d='M104 28h54v12h-54z'")
  expect svg.contains("'{Paint.regained.color}' d='M104 35h54v5h-54z'")
  expect svg.contains("'{Paint.lost.color}' d='M104 38h54v2h-54z'")
  expect svg.contains(">09:00<") and svg.contains(">10:00<") and svg.contains(">20 Dec<")
  expect svg.contains("21 Dec: 0.8 h of sun now, 0.3 h lost as proposed")
}

test "an hour that's in shade already is painted as nothing else" {
  svg = draw(
    [solstice],
    [
      Cell {
        day: solstice,
        start: 9,
        daylight: 17,
        proposed: Tally {},
        lost_to_either: 0,
        still_lost: 0,
      },
    ],
    17,
  ).into_text()
  expect Paint.all.filter(paint => svg.contains(paint.color)) == [:shade]
}

test "the part of an hour that's after sunset is left blank" {
  cell = Cell {
    day: solstice,
    start: 15,
    daylight: 10,
    proposed: Tally {},
    lost_to_either: 0,
    still_lost: 0,
  }

  expect draw([solstice], [cell], 17).text().contains("d='M44 23h54v10h-54z'")
}

test "a polar night has no calendar" {
  expect draw([solstice], [], 17).text().contains("doesn't rise")
}
