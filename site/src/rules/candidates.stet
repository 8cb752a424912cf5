// Which sheds either search may try. They all fit the cable, and have her own timers, sink and room
// heater, since those are for the farmer to decide.
import ./cable { Budget }
import ./choices { Field, Shed, cubicle_counts }
import ./equipment { ColdTank, Head, Heater, HotTank }
import ./plan { Plan, overloads, pump_overloads, room_heater_overloads }

pub fn sheds_to_try(current: Shed, field: Field) -> List<Shed> {
  claim every shed: Shed { result.has(shed) == could_choose(shed, current, field) }

  sheds_like(current).filter(shed => fits(shed, field))
}

pub spec fn could_choose(shed: Shed, current: Shed, field: Field) -> Bool {
  fits_whole(shed, field) and is_like(shed, current)
}

pub spec fn fits_whole(shed: Shed, field: Field) -> Bool {
  not overloads(shed.heater, shed.cold_tank, field)
    and (shed.cold_tank == :no_tank or not pump_overloads(field))
    and not crowds_out_its_room_heater(shed, field)
}

// One that the hookups and the lights leave no power for is ruled out whatever is built.
spec fn crowds_out_its_room_heater(shed: Shed, field: Field) -> Bool {
  room_heater_overloads(shed.room_heater, shed.heater, shed.cold_tank, field)
    and not room_heater_overloads(shed.room_heater, none, :no_tank, field)
}

// An instant heater is built with no hot tank, so there the one that she asked for is left alone.
spec fn is_like(shed: Shed, current: Shed) -> Bool {
  shed.timer == current.timer
    and shed.sink == current.sink
    and shed.room_heater == current.room_heater
    and (not shed.heater.is_instant() or shed.hot_tank == current.hot_tank)
}

// The harms: a search never loses a room heater that she has, and wanting one never leaves it with
// nothing to try where some heater would fit.
pub proof fn the_room_heater_is_left_alone(shed: Shed, current: Shed, field: Field) {
  claim if could_choose(shed, current, field)
      and Plan(current, field).shed.room_heater != :unheated {
    Plan(shed, field).shed.room_heater == current.room_heater
  }

  claim if Plan(shed, field).heater is not none {
    could_choose(Shed { ..current, heater: :gas_instant, cold_tank: :no_tank }, current, field)
  }
}

fn fits(shed: Shed, field: Field) -> Bool {
  claim result == fits_whole(shed, field)

  built = Plan(shed, field)
  fits_by_itself = Budget(field).room_heater.allows(shed.room_heater.load)
  built.shed.cold_tank == shed.cold_tank
    and built.heater is not none
    and (built.shed.room_heater == shed.room_heater or not fits_by_itself)
}

pub fn sheds_like(shed: Shed) -> List<Shed> {
  claim every other: Shed { result.has(other) == is_like(other, shed) }

  Heater.all.flat_map(
    heater => HotTank.all
      .filter(hot_tank => not heater.is_instant() or hot_tank == shed.hot_tank)
      .flat_map(hot_tank => sheds_with_heat(Shed { ..shed, heater, hot_tank }))
  )
}

fn sheds_with_heat(shed: Shed) -> List<Shed> {
  claim every other: Shed {
    result.has(other)
      == (other.heater == shed.heater and other.hot_tank == shed.hot_tank and is_like(other, shed))
  }

  ColdTank.all.flat_map(cold_tank => cubicle_counts.flat_map(cubicles => Head.all.map(head => Shed {
    ..shed,
    cubicles,
    head,
    cold_tank,
  })))
}
