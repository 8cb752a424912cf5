// How a shed does over her whole year, and what it costs to own.
import ./choices { Choices, pitches }
import ./morning { run_to_ten }
import ./outcome { Outcome, outcome, try_out }
import ./plan { Plan }
import ./running_cost { daily_charges, total_pence, why_understated }
import ./shopping { total_price }
import ./year { Row }

// How one day of a row goes, and what it costs.
pub data Day { row: Row, verdict: Outcome, pence: Int }

pub fn Day.campers(self) -> Int { pitches * @row.party }

pub fn Day.falls_short(self) -> Bool { @verdict.happy < @campers() }

pub fn Day.is_understated(self) -> Bool { why_understated(@verdict) is not none }

fn try_day(row: Row, design: Choices) -> Day {
  // These are the figures for that morning alone, in her shed and at her rates.
  spec alone = Plan(design.shed, row.applied_to(design.field))
  claim result.row == row and result.verdict == try_out(alone)
  claim result.pence == total_pence(daily_charges(run_to_ten(alone), design.tariff))
  claim 0 <= result.verdict.happy <= 5 * row.party

  end = run_to_ten(Plan(design.shed, row.applied_to(design.field)))
  Day { row, verdict: outcome(end), pence: total_pence(daily_charges(end, design.tariff)) }
}

// She runs the room heater that she bought on each Easter and October row, and on no other,
// whatever season is on show.
pub proof fn each_row_goes_by_its_own_season(row: Row, design: Choices) {
  spec bought = Plan(design.shed, design.field).shed.room_heater
  spec alone = Plan(design.shed, row.applied_to(design.field))
  claim alone.shed.room_heater == bought
  claim if run_to_ten(alone) returns end {
    if daily_charges(end, design.tariff) returns charges {
      charges.count(line => line.purpose == :room_heater)
        == (if bought != :unheated and row.season is :easter | :autumn { 1 } else { 0 })
    }
  }
}

// `price` is the equipment's, in pounds. The other totals are for one year, but for `pence_to_own`.
pub data Appraisal {
  days: List<Day>,
  good_showers: Int,
  showers_wanted: Int,
  grumbling: Int,
  pence_a_year: Int,
  price: Int,
  pence_to_own: Int,
}

pub fn Appraisal.is_understated(self) -> Bool { @days.any(day => day.is_understated()) }

pub fn appraise(design: Choices) -> Appraisal {
  claim result.days.size == design.year.rows.size
  claim every at, row in design.year.rows { result.days[at] == try_day(row, design) }

  // Every listed day is counted exactly once.
  claim result.good_showers == result.days.sum(day => day.row.days * day.verdict.happy)
  claim result.showers_wanted == design.year.rows.sum(row => row.days * row.party * 5)
  claim result.grumbling == result.days.sum(day => day.row.days * day.verdict.grumbling())
  claim result.pence_a_year == result.days.sum(day => day.row.days * day.pence)

  // The equipment is bought once, and run for every year that she keeps it.
  claim result.price == total_price(Plan(design.shed, design.field))
  claim result.pence_to_own == result.price * 100 + design.year.years_kept * result.pence_a_year

  // The harm: the totals never hide a camper who's let down, or promise more than a shower each.
  claim 0 <= result.good_showers <= result.showers_wanted
  claim (result.good_showers < result.showers_wanted) == result.days.any(day => day.falls_short())

  var days = List<Day>()
  var good_showers = 0, showers_wanted = 0, grumbling = 0, pence_a_year = 0
  for row in design.year.rows {
    day = try_day(row, design)
    good_showers += row.days * day.verdict.happy
    showers_wanted += row.days * day.campers()
    grumbling += row.days * day.verdict.grumbling()
    pence_a_year += row.days * day.pence
    days.push(day)
  }

  price = total_price(Plan(design.shed, design.field))
  pence_to_own = price * 100 + design.year.years_kept * pence_a_year
  Appraisal { days, good_showers, showers_wanted, grumbling, pence_a_year, price, pence_to_own }
}
