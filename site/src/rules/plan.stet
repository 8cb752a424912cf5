// What gets built from the farmer's choices. The morning, the drawing and the equipment list all
// take a Plan, and a Plan can't hold a heater, a pump or a room heater that would overload the
// cable.
import ./cable { Budget }
import ./choices { Cubicles, Field, Shed }
import ./equipment {
  ColdTank, Head, Heater, HotTank, RoomHeater, Sink, Timer, lights_load, pump_load,
}

// These are built as she chose them, but for a cold tank or a room heater that's ruled out.
pub data Fittings {
  cubicles: Cubicles,
  head: Head,
  timer: Timer,
  cold_tank: ColdTank,
  sink: Sink,
  room_heater: RoomHeater,
}

pub fn Fittings.has_pump(self) -> Bool { @cold_tank != :no_tank }

pub fn Fittings.has_room_heater(self) -> Bool { @room_heater != :unheated }

// `heater` and `hot_tank` are the ones that are fitted. Those that she asked for aren't kept, so
// that nothing which is made from a Plan can use them by mistake.
pub type Plan {
  pub readonly shed: Fittings,
  pub readonly field: Field,
  pub readonly heater: Heater?,
  pub readonly hot_tank: HotTank?,
}
  claim if @heater is some(fitted) { not overloads(fitted, @shed.cold_tank, @field) }
  claim if @shed.has_pump() { not pump_overloads(@field) }
  claim not room_heater_overloads(@shed.room_heater, @heater, @shed.cold_tank, @field)
  // There's a hot tank just when there's a heater that needs one.
  claim (@hot_tank is not none) == (@heater is some(fitted) and not fitted.is_instant())

// The spec functions say what's ruled out without cable.stet, so as to check it. This is the
// brief's rule. It counts every hookup at its full rating, the lights and any pump, but not the
// room heater, which is judged afterwards.
pub spec fn overloads(heater: Heater, cold_tank: ColdTank, field: Field) -> Bool {
  pump = if cold_tank == :no_tank { 0 } else { pump_load }
  field.hookups * field.hookup.amps * 230 + lights_load + pump + heater.load
    > field.cable.amps * 230
}

pub spec fn pump_overloads(field: Field) -> Bool {
  field.hookups * field.hookup.amps * 230 + lights_load + pump_load > field.cable.amps * 230
}

// The pump is judged first, and the heater beside it only if it stays.
pub spec fn loses_its_heater(asked: Shed, field: Field) -> Bool {
  overloads(asked.heater, if pump_overloads(field) { :no_tank } else { asked.cold_tank }, field)
}

// The season has no part in this, since one shed has to do for the whole year.
pub spec fn room_heater_overloads(
  room_heater: RoomHeater,
  heater: Heater?,
  cold_tank: ColdTank,
  field: Field,
) -> Bool {
  pump = if cold_tank == :no_tank { 0 } else { pump_load }
  others = field.hookups * field.hookup.amps * 230 + lights_load + pump + (heater?.load else 0)
  room_heater != :unheated and others + room_heater.load > field.cable.amps * 230
}

// The room heater is judged last, so that it never costs her the hot water.
pub spec fn loses_its_room_heater(asked: Shed, field: Field) -> Bool {
  heater: Heater? = if loses_its_heater(asked, field) { none } else { asked.heater }
  cold_tank: ColdTank = if pump_overloads(field) { :no_tank } else { asked.cold_tank }
  room_heater_overloads(asked.room_heater, heater, cold_tank, field)
}

pub fn Plan.new(asked: Shed, field: Field) -> Plan {
  claim result.shed.cold_tank == (if pump_overloads(field) { :no_tank } else { asked.cold_tank })
  claim (result.heater is none) == loses_its_heater(asked, field)
  claim result.heater is none or result.heater == asked.heater
  claim result.hot_tank is none or result.hot_tank == asked.hot_tank
  claim result.shed.room_heater
    == (if loses_its_room_heater(asked, field) { :unheated } else { asked.room_heater })

  // All the rest is as she asked.
  claim result.field == field and result.shed.cubicles == asked.cubicles
  claim result.shed.head == asked.head and result.shed.timer == asked.timer
  claim result.shed.sink == asked.sink

  Shed { cubicles, head, timer, heater, hot_tank, cold_tank, sink, room_heater } = asked
  budget = Budget(field, cold_tank: cold_tank, heater: heater, room_heater: room_heater)
  shed = Fittings {
    cubicles,
    head,
    timer,
    cold_tank: if budget.pump.allows(cold_tank.load()) { cold_tank } else { :no_tank },
    sink,
    room_heater: if budget.room_heater.allows(room_heater.load) { room_heater } else { :unheated },
  }

  if not budget.heater.allows(heater.load) {
    return Plan { shed, field, heater: none, hot_tank: none }
  }

  Plan { shed, field, heater, hot_tank: if heater.is_instant() { none } else { hot_tank } }
}

// This is the budget that her choices were judged by, since a part that's ruled out took nothing.
pub fn Plan.budget(self) -> Budget {
  Budget(@field, cold_tank: @shed.cold_tank, heater: @heater, room_heater: @shed.room_heater)
}

// These three say whether a part would be built, if she chose it next.

pub fn Plan.allows_tank(self, tank: ColdTank) -> Bool {
  claim result == (tank == :no_tank or not pump_overloads(@field))

  @budget().pump.allows(tank.load())
}

pub fn Plan.allows_heater(self, heater: Heater) -> Bool { @budget().heater.allows(heater.load) }

pub fn Plan.allows_room_heater(self, room_heater: RoomHeater) -> Bool {
  claim result == not room_heater_overloads(room_heater, @heater, @shed.cold_tank, @field)

  @budget().room_heater.allows(room_heater.load)
}

// The watts on the cable with everything on.
pub fn Plan.load(self) -> Int {
  // Every part that's fitted is counted, so the budget can't hide an overload by leaving one out.
  spec pump = if @shed.cold_tank == :no_tank { 0 } else { pump_load }
  spec fitted = pump + (@heater?.load else 0) + @shed.room_heater.load
  claim result == @field.hookups * @field.hookup.amps * 230 + lights_load + fitted

  // If that's too much, it's nothing but the hookups and the lights.
  claim result <= @field.cable.amps * 230
    or result == @field.hookups * @field.hookup.amps * 230 + lights_load

  @budget().load()
}

pub fn Plan.runs_room_heater(self) -> Bool {
  @shed.has_room_heater() and @field.season is :easter | :autumn
}

// The hookups and the lights can be too much by themselves.
pub fn Plan.is_overloaded(self) -> Bool {
  claim result == (@load() > @field.cable.amps * 230)

  @budget().excess() > 0
}

// The list of heaters greys out just those that a Plan would refuse.
pub proof fn only_overloads_are_ruled_out(heater: Heater, plan: Plan) {
  claim plan.allows_heater(heater) == not overloads(heater, plan.shed.cold_tank, plan.field)
}

// The harm, put without the `load` column in case that's wrong: an electric heater never gives more
// heat than it could make from the amps that the pitches leave.
pub proof fn heat_never_needs_the_pitches_amps(plan: Plan) {
  spec amps_left = plan.field.cable.amps - plan.field.hookups * plan.field.hookup.amps
  claim if plan.heater is some(heater) {
    amps_left > 0
      and (heater.burns_gas() or heater.output * 100 <= amps_left * 230 * heater.efficiency)
  }
}
