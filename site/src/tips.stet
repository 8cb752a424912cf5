// Looks for better sheds, a little at a time so that the page stays quick.
import widgets/toasts
import ./design
import ./rules/advice { Tip, changes, weigh }
import ./rules/choices { Field, Shed }
import ./rules/search { Finding, Search }
import ./rules/year_search { YearFinding, YearSearch }
import ./words { kind_of_morning, out_of }

const most_tips = 3
const mornings_between_frames = 15
const no_heater_fits = "No heater fits this cable, so there's nothing to try."

pub var best: List<Tip> = []
var tried_for: (Shed, Field)? = none

// The plan isn't enough to go by, since a change may bring back a heater that it has ruled out.
live asked = (design.shed, design.field)

// The old tips stay on show until the new ones are ready, but mustn't be taken.
pub live are_stale = @tried_for != @asked

task try_changes {
  restart on @asked

  await sleep(200ms)
  var found = List<Tip>()
  for alternatives in changes() {
    tips =
      alternatives.filter_map(change => weigh(change, design.shed, design.field, design.verdict))
    if tips.min_by(tip => tip.rank()) is some(tip) { found.push(tip) }
    await sleep(1ms)
  }

  found.sort_by(tip => tip.rank())
  found.truncate(most_tips)
  @best = found
  @tried_for = @asked
}

pub action find_cheapest() {
  skip if running

  began_with = copy @asked
  var search = Search(design.shed, design.field)
  while not search.is_over() {
    for _ in 0..mornings_between_frames { search.try_next() }
    await sleep(1ms)

    // She has chosen something else meanwhile, which the search mustn't undo.
    if @asked != began_with { return }
  }

  toasts.show(announcement(search.best), duration: 8s)
  if search.best is some(found) { design.set_shed(found.shed) }
}

// What a search leaves as she chose it.
fn kept(shed: Shed) -> Str {
  if shed.room_heater == :unheated {
    "timers and sink"
  } else {
    "timers, sink and choice of room heater"
  }
}

fn announcement(finding: Finding?) -> Text {
  found = finding else return no_heater_fits
  if found.verdict.is_perfect() {
    "This is the cheapest shed to buy that pleases everyone, with your {kept(found.shed)}."
  } else {
    "No shed pleases everyone with this field, {kept(found.shed)}. This one comes closest."
  }
}

pub action find_best_for_year() {
  skip if running

  var search = YearSearch(design.chosen)
  sheds_between_frames = mornings_between_frames / design.year.rows.size
  while not search.is_over() {
    for _ in 0..sheds_between_frames { search.try_next() }
    await sleep(1ms)

    // Even a rate can change which shed is best.
    if design.chosen != search.design {
      return toasts.show("The design has changed, so the search for your year has stopped.")
    }
  }

  toasts.show(year_announcement(search.best), duration: 15s)
  if search.best is some(found) { design.set_shed(found.shed) }
}

fn year_announcement(finding: YearFinding?) -> Text {
  found = finding else return no_heater_fits
  var shortfalls = List<Text>()
  for day in found.appraisal.days {
    if not day.falls_short() { continue }
    good_showers = out_of(day.verdict.happy, day.campers())
    shortfalls.push("{kind_of_morning(day.row)} ({good_showers})")
  }

  if shortfalls.is_empty() {
    "This shed pleases everyone all year, and is the cheapest to own that does, with your {kept(found.shed)}."
  } else {
    "No shed pleases everyone all year, with this field, {kept(found.shed)}. This one comes closest, and falls short on {shortfalls.join("; ")}."
  }
}
