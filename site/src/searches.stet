// Runs the two searches, a little at a time so that the page stays quick. Each stops if what it
// began from changes, since its answer would undo her newer choice.
import widgets/toasts
import ./announcements
import ./design
import ./rules/search { Search }
import ./rules/stepwise { Stepwise }
import ./rules/year_search { YearSearch }

const mornings_between_frames = 15

// Only a change to the shed or the field stops this one, and it says nothing.
pub action find_cheapest() {
  skip if running

  began_with = copy design.shed_and_field
  var search = Search(design.shed, design.field)
  has_finished = await run(edit search, () => design.shed_and_field != began_with)
  if not has_finished { return }

  toasts.show(announcements.for_cheapest(search.best), duration: 8s)
  if search.best is some(found) { design.set_shed(found.shed) }
}

// Any change stops this one, since even a rate can change which shed is best, and it says so.
pub action find_best_for_year() {
  skip if running

  began_with = copy design.chosen
  var search = YearSearch(design.chosen)
  has_finished = await run(
    edit search,
    () => design.chosen != began_with,
    mornings_a_shed: design.year.rows.size,
  )
  if not has_finished { return toasts.show(announcements.year_has_stopped) }

  toasts.show(announcements.for_year(search.best), duration: 15s)
  if search.best is some(found) { design.set_shed(found.shed) }
}

// Returns false if it had to stop before the search was over.
fn run<S: Stepwise>(edit search: S, must_stop: fn() -> Bool, mornings_a_shed: Int = 1) -> Bool {
  while not search.is_over() {
    for _ in 0..mornings_between_frames / mornings_a_shed { search.try_next() }
    await sleep(1ms)
    if must_stop() { return false }
  }

  true
}
