// What the two searches tell her when they end.
import ./rules/choices { Shed }
import ./rules/search { Finding }
import ./rules/year_search { YearFinding }
import ./words { kind_of_morning, out_of }

pub const year_has_stopped = "The design has changed, so the search for your year has stopped."

const no_heater_fits = "No heater fits this cable, so there's nothing to try."

pub fn for_cheapest(finding: Finding?) -> Text {
  found = finding else return no_heater_fits
  if found.verdict.is_perfect() {
    "This is the cheapest shed to buy that pleases everyone, with your {parts_left_alone(found.shed)}."
  } else {
    "No shed pleases everyone with this field, {parts_left_alone(found.shed)}. This one comes closest."
  }
}

pub fn for_year(finding: YearFinding?) -> Text {
  found = finding else return no_heater_fits
  rows_falling_short = found.appraisal.days
    .filter(day => day.falls_short())
    .map(day => "{kind_of_morning(day.row)} ({out_of(day.verdict.happy, day.campers())})")
  if rows_falling_short.is_empty() {
    "This shed pleases everyone all year, and is the cheapest to own that does, with your {parts_left_alone(found.shed)}."
  } else {
    "No shed pleases everyone all year, with this field, {parts_left_alone(found.shed)}. This one comes closest, and falls short on {rows_falling_short.join("; ")}."
  }
}

fn parts_left_alone(shed: Shed) -> Str {
  if shed.room_heater == :unheated {
    "timers and sink"
  } else {
    "timers, sink and choice of room heater"
  }
}
