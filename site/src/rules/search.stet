// The search for the cheapest shed that pleases everyone. It tries the cheapest first.
import ./candidates { fits_whole, sheds_to_try }
import ./choices { Field, Shed }
import ./outcome { Outcome, try_out }
import ./plan { Plan }
import ./shopping { total_price }
import ./stepwise { Stepwise }

pub data Finding { shed: Shed, verdict: Outcome }

// If nothing pleases everyone, `best` ends as the cheapest of those that come closest.
pub type Search {
  pub readonly field: Field,
  dearest_first: List<Shed>,
  pub readonly best: Finding? = none,
}
  // It never tries or finds a shed whose heater or cold tank is ruled out, or that takes the power
  // which her room heater needs.
  claim every shed in @dearest_first { fits_whole(shed, @field) }
  claim if @best is some(found) { fits_whole(found.shed, @field) }

pub fn Search.new(current: Shed, field: Field) -> Search {
  claim result.field == field and result.best is none

  sheds = sheds_to_try(current, field)
  Search {
    field,
    dearest_first: sheds.sorted_by(shed => total_price(Plan(shed, field))).reversed(),
  }
}

pub Search is Stepwise {
  fn is_over(self) -> Bool {
    @dearest_first.is_empty() or @best?.verdict.is_perfect() == true
  }

  fn try_next(edit self) {
    claim @field == old @field

    if @is_over() { return }
    next = @dearest_first.pop() else return
    verdict = try_out(Plan(next, @field))
    if @best is some(best) and not verdict.beats(best.verdict) { return }
    @best = Finding { shed: next, verdict }
  }
}
