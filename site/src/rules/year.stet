// Her year: the kinds of morning that she gets, and how long she'll keep the shed.
import ./choices { Field, Pace, Party, Season }

pub const most_rows = 6
pub const most_days = 365

pub type Days = Int where 1 <= it <= most_days
pub type Years = Int where 1 <= it <= 20

// A kind of morning, and how many days a year are like it.
pub data Row { season: Season, party: Party, pace: Pace, days: Days }

// The field on this row's mornings.
pub fn Row.applied_to(self, field: Field) -> Field {
  claim result.season == @season and result.party == @party and result.pace == @pace
  claim result.pipe_flow == field.pipe_flow and result.cable == field.cable
  claim result.hookups == field.hookups and result.hookup == field.hookup

  Field { ..field, season: @season, party: @party, pace: @pace }
}

pub type Rows = List<Row> where 1 <= it.size <= most_rows and it.sum(row => row.days) <= most_days

pub data Year {
  rows: Rows = [
    Row { season: :easter, party: 3, pace: :busy, days: 20 },
    Row { season: :summer, party: 4, pace: :busy, days: 60 },
    Row { season: :autumn, party: 2, pace: :lazy, days: 20 },
  ],
  years_kept: Years = 5,
}

// Each of these edits gives none if the year would be outside its limits.

pub fn Year.with_new_row(self, on_show: Field) -> Year? {
  claim (result is none) == (@rows.size == 6 or @rows.sum(row => row.days) == 365)
  claim if result is some(next) {
    next.years_kept == @years_kept
      and next.rows.size == @rows.size + 1
      and next.rows[..@rows.size] == @rows
      and next.rows[@rows.size].days == 1
      and next.rows[@rows.size].applied_to(on_show) == on_show
  }

  added = Row { season: on_show.season, party: on_show.party, pace: on_show.pace, days: 1 }
  Year { ..self, rows: try Rows.of(@rows + [added]) }
}

pub fn Year.with_row(self, at: Int, changed: Row) -> Year? {
  require 0 <= at < @rows.size
  claim (result is none) == (changed.days > @most_days_for(at))
  claim if result is some(next) {
    next.years_kept == @years_kept
      and next.rows.size == @rows.size
      and every other, row in next.rows {
        row == (if other == at { changed } else { @rows[other] })
      }
  }

  var rows: List<Row> = @rows
  rows[at] = changed
  Year { ..self, rows: try Rows.of(rows) }
}

pub fn Year.without_row(self, at: Int) -> Year? {
  require 0 <= at < @rows.size
  claim (result is none) == (@rows.size == 1)
  claim if result is some(next) {
    next.years_kept == @years_kept and next.rows == @rows[..at] + @rows[at + 1..]
  }

  var rows: List<Row> = @rows
  rows.remove(at)
  Year { ..self, rows: try Rows.of(rows) }
}

// The days that the other rows leave for this one.
pub fn Year.most_days_for(self, at: Int) -> Int {
  require 0 <= at < @rows.size

  most_days - @rows.sum(row => row.days) + @rows[at].days
}
