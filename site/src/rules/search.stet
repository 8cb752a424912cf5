// The search for the cheapest shed that pleases everyone. It goes a shed at a time, cheapest first,
// so that the page can draw in between.
import ./cable { Budget }
import ./choices { Field, Shed, cubicle_counts }
import ./equipment { ColdTank, Head, Heater, HotTank }
import ./outcome { Outcome, try_out }
import ./plan { Plan, overloads, pump_overloads, room_heater_overloads }
import ./shopping { total_price }

pub data Finding { shed: Shed, verdict: Outcome }

// If nothing pleases everyone, `best` ends as the cheapest of those that come closest.
pub type Search {
  pub readonly field: Field,
  dearest_first: List<Shed>,
  pub readonly best: Finding? = none,
}
  // It never tries or finds a shed whose heater or cold tank is ruled out, or that takes the power
  // which her room heater needs.
  claim every shed in @dearest_first { fits_whole(shed, @field) }
  claim if @best is some(found) { fits_whole(found.shed, @field) }

spec fn fits_whole(shed: Shed, field: Field) -> Bool {
  not overloads(shed.heater, shed.cold_tank, field)
    and (shed.cold_tank == :no_tank or not pump_overloads(field))
    and not crowds_out_its_room_heater(shed, field)
}

// One that the hookups and the lights leave no power for is ruled out whatever is built.
spec fn crowds_out_its_room_heater(shed: Shed, field: Field) -> Bool {
  room_heater_overloads(shed.room_heater, shed.heater, shed.cold_tank, field)
    and not room_heater_overloads(shed.room_heater, none, :no_tank, field)
}

// The timers, the sink and the room heater stay as they are, since those are for the farmer to
// decide.
pub fn Search.new(current: Shed, field: Field) -> Search {
  claim result.field == field and result.best is none

  sheds = sheds_to_try(current, field)
  Search {
    field,
    dearest_first: sheds.sorted_by(shed => total_price(Plan(shed, field))).reversed(),
  }
}

// Both searches choose among these.
pub fn sheds_to_try(current: Shed, field: Field) -> List<Shed> {
  claim every shed: Shed { result.has(shed) == could_choose(shed, current, field) }

  sheds_like(current).filter(shed => fits(shed, field))
}

fn fits(shed: Shed, field: Field) -> Bool {
  claim result == fits_whole(shed, field)

  built = Plan(shed, field)
  fits_by_itself = Budget(field).room_heater.allows(shed.room_heater.load)
  built.shed.cold_tank == shed.cold_tank
    and built.heater is not none
    and (built.shed.room_heater == shed.room_heater or not fits_by_itself)
}

pub spec fn could_choose(shed: Shed, current: Shed, field: Field) -> Bool {
  fits_whole(shed, field) and is_like(shed, current)
}

// The harms: a search never loses a room heater that she has, and wanting one never leaves it with
// nothing to try where some heater would fit.
pub proof fn the_room_heater_is_left_alone(shed: Shed, current: Shed, field: Field) {
  claim if could_choose(shed, current, field)
      and Plan(current, field).shed.room_heater != :unheated {
    Plan(shed, field).shed.room_heater == current.room_heater
  }

  claim if Plan(shed, field).heater is not none {
    could_choose(Shed { ..current, heater: :gas_instant, cold_tank: :no_tank }, current, field)
  }
}

// An instant heater is built with no hot tank, so there the one that she asked for is left alone.
spec fn is_like(shed: Shed, current: Shed) -> Bool {
  shed.timer == current.timer
    and shed.sink == current.sink
    and shed.room_heater == current.room_heater
    and (not shed.heater.is_instant() or shed.hot_tank == current.hot_tank)
}

fn sheds_like(shed: Shed) -> List<Shed> {
  claim every other: Shed { result.has(other) == is_like(other, shed) }

  Heater.all.flat_map(
    heater => HotTank.all
      .filter(hot_tank => not heater.is_instant() or hot_tank == shed.hot_tank)
      .flat_map(hot_tank => sheds_with_heat(Shed { ..shed, heater, hot_tank }))
  )
}

fn sheds_with_heat(shed: Shed) -> List<Shed> {
  claim every other: Shed {
    result.has(other)
      == (other.heater == shed.heater and other.hot_tank == shed.hot_tank and is_like(other, shed))
  }

  ColdTank.all.flat_map(cold_tank => cubicle_counts.flat_map(cubicles => Head.all.map(head => Shed {
    ..shed,
    cubicles,
    head,
    cold_tank,
  })))
}

pub fn Search.is_over(self) -> Bool {
  @dearest_first.is_empty() or @best?.verdict.is_perfect() == true
}

pub fn Search.try_next(edit self) {
  claim @field == old @field

  if @is_over() { return }
  next = @dearest_first.pop() else return
  verdict = try_out(Plan(next, @field))
  if @best is some(best) and not verdict.beats(best.verdict) { return }
  @best = Finding { shed: next, verdict }
}
