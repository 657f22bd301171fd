// The days that a study covers. They belong to no year, and there's no 29 February.

import time

// 0 is 1 January.
pub data Day { of_year: Int where 0 <= it < 365 }

// Both ends are included, and a season may run over the new year.
pub data Season { from: Day, to: Day }

const new_year = time.Date { year: 2001, month: 1, day: 1 }  // Any year of 365 days would do.

pub fn Day.date(self) -> time.Date {
  new_year.plus_days(@of_year) else panic("the day is in the same year")
}

pub fn Day.month_name(self) -> Str { time.month_names[@date().month - 1] }

// As in "21 Dec".
pub fn Day.label(self) -> Text { "{@date().day} {@month_name().first_bytes(3)}" }

pub Day is Shown {
  fn text(self) -> Text { "{@date().month.zero_pad(2)}-{@date().day.zero_pad(2)}" }
}

pub Day is FromText {
  misfit = "must be a month and a day such as 12-21, and not 02-29"

  fn read(text: Str) -> Day? {
    date = try time.Date.parse("{new_year.year}-{text}")
    Day { of_year: time.days_between(new_year, date) }
  }
}

// December to February, or June to August south of the equator.
pub fn winter(latitude: F64) -> Season {
  if latitude >= 0.0 {
    Season { from: Day { of_year: 334 }, to: Day { of_year: 58 } }
  } else {
    Season { from: Day { of_year: 151 }, to: Day { of_year: 242 } }
  }
}

pub fn Season.days(self) -> List<Day> {
  // It has each day from the first to the last, in order, and never comes around to one again.
  claim result.first() == @from and result.last() == @to and result.size <= 365
  claim every at in 1..result.size { result[at].of_year == (result[at - 1].of_year + 1) % 365 }

  count = (@to.of_year - @from.of_year).floor_mod(365) + 1
  List.filled_by(count, offset => Day { of_year: (@from.of_year + offset) % 365 })
}

pub fn Season.label(self) -> Text { "{@from.label()} to {@to.label()}" }
