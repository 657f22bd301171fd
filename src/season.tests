test "winter depends on the hemisphere" {
  expect winter(51.5).label() == "1 Dec to 28 Feb" and winter(51.5).days().size == 90
  expect winter(-33.9).label() == "1 Jun to 31 Aug" and winter(-33.9).days().size == 92
}

test "a season has each day from its first to its last, once" (season: Season) {
  days = season.days()
  expect days.first() == season.from and days.last() == season.to
  expect Set.of(days.map(day => day.of_year)).size == days.size
}

test "a day reads back from its text" (day: Day) { expect Day.read("{day}") == day }

test "a day that doesn't come every year is refused" {
  expect Day.read(each("02-29", "13-01", "04-31", "1-1", "", "2026-12-21")) is none
}
