import json
import ./choices { Choices }

fn august(days: Days) -> Row { Row { season: :summer, party: 4, pace: :busy, days } }

test "a new row copies the morning on show, with one day, until there are six" {
  on_show = Field { season: :autumn, party: 6, pace: :rush }
  var year = Year {}
  for _ in 0..3 {
    year = year.with_new_row(on_show) else panic("a row was refused")
  }

  expect year.rows[3..] == List.filled(3, Row { season: :autumn, party: 6, pace: :rush, days: 1 })
  expect year.with_new_row(on_show) is none
}

test "the rows can fill 365 days, and no more" {
  expect Year {}.most_days_for(1) == 325 and Year {}.with_row(1, august(326)) is none
  full = Year {}.with_row(1, august(325)) else panic("365 days were refused")
  expect full.rows.map(row => Int(row.days)) == [20, 325, 20]
  expect full.with_new_row(Field {}) is none
}

test "of two rows that are alike just one is removed, and the last one stays" {
  twice = Year { rows: [august(7), august(7)], years_kept: 9 }
  once = twice.without_row(each(0, 1)) else panic("the row stayed")
  expect once == Year { rows: [august(7)], years_kept: 9 } and once.without_row(0) is none
}

test "any year reads back as it was saved" (year: Year) {
  expect json.decode<Choices>(json.encode(Choices { year })).year == year
}

test "a design with no year has the starting one" {
  expect json.decode<Choices>(`{"shed":{"cubicles":3}}`).year == Year {}
}

fn saved_with(days: [Int], years_kept: Int) -> Choices? {
  rows = days.map(count => json.fill(`{"season":"easter","party":1,"pace":"lazy","days":?}`, count))
  json.try_decode<Choices>(`{"year":{"rows":[` + rows.join(",") + "],\"years_kept\":{years_kept}}}")
}

test "a year that's outside the limits can't be read from a link" {
  expect saved_with([360, 1, 1, 1, 1, 1], 20) is not none and saved_with([1], 1) is not none
  expect saved_with([], 5) is none and saved_with([1, 1, 1, 1, 1, 1, 1], 5) is none
  expect saved_with([0], 5) is none and saved_with([300, 66], 5) is none
  expect saved_with([1], 0) is none and saved_with([1], 21) is none
}
