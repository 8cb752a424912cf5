// What gets built from the farmer's choices. The morning, the drawing and the equipment list all
// take a Plan, and a Plan can't hold a heater that would overload the cable.
import ./choices { Field, Shed }
import ./equipment { Heater, HotTank, lights_load, pump_load }

pub const volts = 230

// `shed.heater` is the one that she asked for, and `heater` is the one that's fitted.
pub type Plan { pub readonly shed: Shed, pub readonly field: Field, pub readonly heater: Heater? }
  claim if @heater is some(fitted) { not overloads(fitted, @shed, @field) }

// The rule, with every hookup at its full rating and all of the shed switched on.
spec fn overloads(heater: Heater, shed: Shed, field: Field) -> Bool {
  pump = if shed.cold_tank == :no_tank { 0 } else { pump_load }
  field.hookups * field.hookup.amps * 230 + lights_load + pump + heater.load
    > field.cable.amps * 230
}

pub fn Plan.new(shed: Shed, field: Field) -> Plan {
  claim result.shed == shed and result.field == field
  claim (result.heater is none) == overloads(shed.heater, shed, field)
  claim result.heater is none or result.heater == shed.heater

  Plan {
    shed,
    field,
    heater: if budget(shed, field).allows(shed.heater) { shed.heater } else { none },
  }
}

// How the cable is shared out before any heater is added, in watts.
pub data Budget { cable: Int, hookups: Int, lights_and_pump: Int }

pub fn budget(shed: Shed, field: Field) -> Budget {
  Budget {
    cable: field.cable.amps * volts,
    hookups: field.hookups * field.hookup.amps * volts,
    lights_and_pump: lights_load + (if shed.has_pump() { pump_load } else { 0 }),
  }
}

// This is negative if the cable is overloaded even without a heater.
pub fn Budget.spare(self) -> Int { @cable - @hookups - @lights_and_pump }

pub fn Budget.allows(self, heater: Heater) -> Bool { heater.load <= @spare() }

pub fn Plan.budget(self) -> Budget { budget(@shed, @field) }

// The watts on the cable with everything on.
pub fn Plan.load(self) -> Int {
  claim @heater is none or result <= @field.cable.amps * 230

  shares = @budget()
  shares.hookups + shares.lights_and_pump + (@heater?.load else 0)
}

// The hookups, the lights and the pump can be too much by themselves.
pub fn Plan.is_overloaded(self) -> Bool { @budget().spare() < 0 }

// This is none where there's no heater, or an instant one.
pub fn Plan.hot_tank(self) -> HotTank? {
  heater = try @heater
  if heater.is_instant() { none } else { @shed.hot_tank }
}

// The list of heaters greys out just those that a Plan would refuse.
pub proof fn only_overloads_are_ruled_out(heater: Heater, shed: Shed, field: Field) {
  claim budget(shed, field).allows(heater) == not overloads(heater, shed, field)
}

// The harm, put without the `load` column in case that's wrong: an electric heater never gives more
// heat than it could make from the amps that the pitches leave.
pub proof fn heat_never_needs_the_pitches_amps(plan: Plan) {
  spec amps_left = plan.field.cable.amps - plan.field.hookups * plan.field.hookup.amps
  claim if plan.heater is some(heater) {
    amps_left > 0
      and (heater.burns_gas() or heater.output * 100 <= amps_left * 230 * heater.efficiency)
  }
}
