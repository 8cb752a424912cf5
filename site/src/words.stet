// How amounts are written on the page.
import ./rules/cable { volts }
import ./rules/campers { Wait }
import ./rules/clock { ticks_a_minute, time_of_day }
import ./rules/outcome { Outcome }
import ./rules/year { Row }

pub fn pounds(amount: Int) -> Text { "£{amount.with_commas()}" }

pub fn pounds_and_pence(pence: Int) -> Text { "{pounds(pence / 100)}.{(pence % 100).zero_pad(2)}" }

pub fn amps(watts: Int) -> Text { "{(F64(watts) / F64(volts)).to_fixed(1)} A" }

pub fn bar(hundredths: Int) -> Text { "{hundredths / 100}.{(hundredths % 100).zero_pad(2)} bar" }

// This rounds down, so that a lukewarm shower is never shown as a warm enough 37.
pub fn degrees(tenths: Int) -> Text { "{tenths / 10} °C" }

// This rounds up, so that a wait that's too long is never shown as a bearable 10.
pub fn minutes(wait: Wait) -> Text {
  so_far = "{wait.ticks.ceil_div(ticks_a_minute)} min"
  if wait.is_over { so_far } else { "at least {so_far}" }
}

pub fn out_of(part: Int, whole: Int) -> Text { "{part.with_commas()} of {whole.with_commas()}" }

pub fn lukewarm_time(verdict: Outcome) -> Text {
  verdict.first_lukewarm.map(first => time_of_day(first.tick)) else "Never"
}

pub fn kind_of_morning(row: Row) -> Text {
  "{row.season.label}, {row.party} a pitch, {row.pace.label}"
}

pub fn headline(verdict: Outcome) -> Text {
  everyone = verdict.headcount.served + verdict.headcount.still_waiting()
  match verdict.happy {
    0 => "None of the {everyone} campers gets a good shower"
    1 => "1 of {everyone} campers gets a good shower"
    happy if happy == everyone => "All {everyone} campers get a good shower"
    happy => "{happy} of {everyone} campers get a good shower"
  }
}

expect pounds_and_pence(123_405) == "£1,234.05"
expect amps(3000) == "13.0 A"
expect bar(7) == "0.07 bar"
expect degrees(369) == "36 °C"
expect minutes(Wait { ticks: 60, is_over: true }) == "10 min"
expect minutes(Wait { ticks: 61, is_over: true }) == "11 min"
expect minutes(Wait { ticks: 60, is_over: false }) == "at least 10 min"
