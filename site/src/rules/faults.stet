// What's wrong with a shed as it's built, which her plumber has to be told.
import ./choices { Field, Shed }
import ./equipment { ColdTank, Heater, RoomHeater, lights_load }
import ./plan { Plan, loses_its_heater, loses_its_room_heater, pump_overloads }

pub type Fault =
  | overloaded(watts: Int)
  | heater_ruled_out(Heater)
  | tank_ruled_out(ColdTank)
  | room_heater_ruled_out(RoomHeater)
  | hot_tap_runs_cold

pub fn find_faults(asked: Shed, field: Field) -> List<Fault> {
  spec excess = field.hookups * field.hookup.amps * 230 + lights_load - field.cable.amps * 230
  claim every watts: Int {
    result.has(:overloaded(watts)) == (excess > 0 and watts == excess)
  }

  claim every heater: Heater {
    result.has(:heater_ruled_out(heater))
      == (heater == asked.heater and loses_its_heater(asked, field))
  }

  claim every tank: ColdTank {
    result.has(:tank_ruled_out(tank))
      == (tank == asked.cold_tank and tank != :no_tank and pump_overloads(field))
  }

  claim every room_heater: RoomHeater {
    result.has(:room_heater_ruled_out(room_heater))
      == (room_heater == asked.room_heater and loses_its_room_heater(asked, field))
  }

  claim result.has(:hot_tap_runs_cold) == (asked.sink.is_hot and loses_its_heater(asked, field))

  // She's never left to find out for herself that the shed trips the supply.
  claim Plan(asked, field).load() <= field.cable.amps * 230
    or result.any(fault => fault is :overloaded(_))

  built = Plan(asked, field)
  var found = List<Fault>()
  if built.is_overloaded() { found.push(:overloaded(built.budget().excess())) }
  if built.heater is none { found.push(:heater_ruled_out(asked.heater)) }
  if built.shed.cold_tank != asked.cold_tank { found.push(:tank_ruled_out(asked.cold_tank)) }
  if built.shed.room_heater != asked.room_heater {
    found.push(:room_heater_ruled_out(asked.room_heater))
  }

  if built.heater is none and built.shed.sink.is_hot { found.push(:hot_tap_runs_cold) }

  found
}
