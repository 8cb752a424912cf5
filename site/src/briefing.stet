// The words of the plumber's sheet, which go both on the page and in the file that's downloaded.
import ./rules/appraisal { Appraisal, Day }
import ./rules/choices { pitches }
import ./rules/clock { time_of_day }
import ./rules/faults { Fault }
import ./rules/outcome { Outcome }
import ./rules/plan { Plan }
import ./rules/running_cost { Charge, why_understated }
import ./rules/year { Years }
import ./words { amps, headline, kind_of_morning, lukewarm_time, minutes, out_of, pounds_and_pence }

pub fn site_summary(built: Plan) -> Text {
  field = built.field
  hookups = if field.hookups == 0 {
    "no hookups"
  } else {
    "{field.hookups.with_noun("hookup", "hookups")} of {field.hookup.amps} A"
  }

  "Tried with {pitches * field.party} campers on {pitches} pitches, with the mains at {field.season.mains_degrees} °C. "
    + "The pipe gives {field.pipe_flow} litres a minute. "
    + "The {field.cable.amps} A cable also feeds {hookups}, and carries {amps(built.load())} with everything on."
}

pub fn morning_summary(verdict: Outcome) -> Text {
  warmth = if verdict.first_lukewarm is some(first) {
    "The first lukewarm one is at {time_of_day(first.tick)}"
  } else {
    "None is lukewarm"
  }

  "{headline(verdict)}. {warmth}, and the longest wait is {minutes(verdict.longest_wait)}."
}

pub fn fault_warning(fault: Fault, built: Plan) -> Text {
  match fault {
    :overloaded(watts) => "The {built.field.cable.amps} A cable is overloaded by {amps(watts)}, with just the hookups and lights."
    :heater_ruled_out(heater) =>
      "The {heater.label} that I chose is ruled out, since the cable can't carry it."
    :tank_ruled_out(tank) => "The {tank.litres} L cold tank that I chose is ruled out, since the cable can't carry its pump."
    :room_heater_ruled_out(room_heater) => "The {room_heater.label} room heater that I chose is ruled out, since the cable can't carry it as well."
    :hot_tap_runs_cold => if built.shed.sink.bowls == 1 {
      "With no heater, the hot tap runs cold."
    } else {
      "With no heater, each hot tap runs cold."
    }
  }
}

pub fn amount_used(charge: Charge) -> Text {
  kilowatt_hours = (F64(charge.used) / 1000.0).to_fixed(1)
  match charge.meter {
    :water => "{charge.used.with_commas()} L"
    :electricity => "{kilowatt_hours} kWh"
    :lpg => "{kilowatt_hours} kWh LPG"
  }
}

pub fn cost_warning(verdict: Outcome) -> Text? {
  match try why_understated(verdict) {
    :missed_showers =>
      "This is understated, since it leaves out the showers that hadn't been had by ten."
    :cool_water => "This is understated, since some of the water never gets properly hot."
    :weak_showers => "This is understated, since the weak showers use less water."
  }
}

pub fn day_cost(day: Day) -> Text {
  pounds_and_pence(day.pence) + (if day.is_understated() { " (understated)" } else { "" })
}

// Each total's label, and then its figure.
pub fn year_totals(appraisal: Appraisal, years_kept: Years) -> List<(Text, Text)> {
  [
    ("Good showers in the year", out_of(appraisal.good_showers, appraisal.showers_wanted)),
    ("The year's running cost", pounds_and_pence(appraisal.pence_a_year)),
    (
      "Cost to own for {years_kept.with_noun("year", "years")}",
      pounds_and_pence(appraisal.pence_to_own),
    ),
  ]
}

pub fn year_warning(appraisal: Appraisal) -> Text? {
  if not appraisal.is_understated() { return none }
  "Both costs are understated, since showers that are missed, lukewarm or weak use less."
}

pub fn day_summary(day: Day) -> Text {
  "{kind_of_morning(day.row)}, {day.row.days.with_noun("day", "days")}: "
    + "{out_of(day.verdict.happy, day.campers())} good showers, "
    + "first lukewarm {lukewarm_time(day.verdict).lower_ascii()}, "
    + "longest wait {minutes(day.verdict.longest_wait)}, day's cost {day_cost(day)}"
}

// An LPG heater by itself takes too little to ask about.
fn load_to_pass(built: Plan) -> Text? {
  if built.shed.has_room_heater() { return "{amps(built.budget().heating())} of heating" }
  heater = try built.heater
  if heater.burns_gas() { none } else { "a {amps(heater.load)} heater" }
}

pub fn questions(built: Plan) -> List<Text> {
  var asked: List<Text> = [
    "Does the pipe really give {built.field.pipe_flow} litres a minute, and stand at 3 bar, while the farm is using water too?",
  ]
  if built.heater is none {
    asked.push("The heater that I wanted is ruled out. What would a bigger cable cost?")
  }

  if load_to_pass(built) is some(load) {
    asked.push("Will an electrician pass {load} over this length of cable?")
  }

  if built.heater is some(heater) {
    if heater.burns_gas() {
      asked.push("Where can the flue and the bottles go, and are you Gas Safe registered for LPG?")
    }

    if heater.is_instant() {
      asked.push("Will the heater still start when the pressure is at its lowest?")
    }
  }

  if built.hot_tank is not none {
    asked.push("Does the hot tank need G3 sign-off, and how do we keep it clear of legionella?")
  }

  if built.shed.has_pump() {
    asked.push(
      "Will the roof bear {built.shed.cold_tank.litres} kg of water, and will the pump stop if it runs dry?"
    )
  }

  asked.push("Where does the waste water go, and how do I drain it all down for winter?")

  asked
}
