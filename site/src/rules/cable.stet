// What fits on the cable. The hookups and the lights always take their power. One rule then judges
// the pump, the heater and the room heater in turn, each beside those that stay.
import ./choices { Field }
import ./equipment { ColdTank, Heater, RoomHeater, lights_load }

pub const volts = 230

// A part's share of the cable, in watts. `left` is what there is for it, which is negative if the
// cable is overloaded. `taken` is 0 if the shed has no such part, or it's ruled out.
pub data Share { left: Int, taken: Int }

// The rule. A choice of "None" needs no watts, and so is never ruled out.
fn fits(watts: Int, left: Int) -> Bool { watts == 0 or watts <= left }

fn share(watts: Int, left: Int) -> Share {
  Share { left, taken: if fits(watts, left) { watts } else { 0 } }
}

pub fn Share.allows(self, watts: Int) -> Bool { fits(watts, @left) }

// How the cable is shared out with everything on, in watts.
pub data Budget { cable: Int, hookups: Int, pump: Share, heater: Share, room_heater: Share }

pub fn Budget.new(
  field: Field,
  cold_tank: ColdTank = :no_tank,
  heater: Heater? = none,
  room_heater: RoomHeater = :unheated,
) -> Budget {
  cable = field.cable.amps * volts
  hookups = field.hookups * field.hookup.amps * volts
  for_pump = share(cold_tank.load(), cable - hookups - lights_load)
  for_heater = share(heater?.load else 0, for_pump.left - for_pump.taken)
  for_room_heater = share(room_heater.load, for_heater.left - for_heater.taken)
  Budget { cable, hookups, pump: for_pump, heater: for_heater, room_heater: for_room_heater }
}

pub fn Budget.lights_and_pump(self) -> Int { lights_load + @pump.taken }

pub fn Budget.heating(self) -> Int { @heater.taken + @room_heater.taken }

pub fn Budget.load(self) -> Int { @hookups + @lights_and_pump() + @heating() }

// This is positive just when the cable is overloaded.
pub fn Budget.excess(self) -> Int { @load() - @cable }
