// Better sheds for the same field, found by running the morning through each of them.
import ./choices { Cubicles, Field, Shed, cubicle_counts }
import ./equipment { ColdTank, Head, Heater, HotTank, Timer }
import ./outcome { Outcome, try_out }
import ./plan { Plan, loses_its_heater, loses_its_room_heater, pump_overloads }
import ./shopping { total_price }

pub type Change =
  | cubicles(Cubicles)
  | head(Head)
  | timer(Timer)
  | heater(Heater)
  | hot_tank(HotTank)
  | cold_tank(ColdTank)

pub fn Change.applied_to(self, shed: Shed) -> Shed {
  // It changes the part that it names, and no other.
  claim result.cubicles == (if self is :cubicles(count) { count } else { shed.cubicles })
  claim result.head == (if self is :head(head) { head } else { shed.head })
  claim result.timer == (if self is :timer(timer) { timer } else { shed.timer })
  claim result.heater == (if self is :heater(heater) { heater } else { shed.heater })
  claim result.hot_tank == (if self is :hot_tank(tank) { tank } else { shed.hot_tank })
  claim result.cold_tank == (if self is :cold_tank(tank) { tank } else { shed.cold_tank })
  claim result.sink == shed.sink and result.room_heater == shed.room_heater

  match self {
    :cubicles(cubicles) => Shed { ..shed, cubicles }
    :head(head) => Shed { ..shed, head }
    :timer(timer) => Shed { ..shed, timer }
    :heater(heater) => Shed { ..shed, heater }
    :hot_tank(hot_tank) => Shed { ..shed, hot_tank }
    :cold_tank(cold_tank) => Shed { ..shed, cold_tank }
  }
}

// There's a list for each part of the shed. The sink and the room heater are left alone, since
// doing without would always look like good advice.
pub fn changes() -> List<List<Change>> {
  [
    cubicle_counts.map(count => Change.cubicles(count)),
    Head.all.map(head => Change.head(head)),
    Timer.all.map(timer => Change.timer(timer)),
    Heater.all.map(heater => Change.heater(heater)),
    HotTank.all.map(tank => Change.hot_tank(tank)),
    ColdTank.all.map(tank => Change.cold_tank(tank)),
  ]
}

pub data Tip { change: Change, verdict: Outcome, extra_price: Int }

// The lowest is best.
pub fn Tip.rank(self) -> (Int, Int, Int) { (-@verdict.happy, @verdict.grumbling(), @extra_price) }

// A change is worth a tip if it pleases the campers more, or keeps them all pleased for less money.
pub fn weigh(change: Change, shed: Shed, field: Field, so_far: Outcome) -> Tip? {
  // Taking a tip never leaves her with a heater that's ruled out.
  spec taken = change.applied_to(shed)
  claim if result is some(tip) { tip.change == change and not loses_its_heater(taken, field) }

  // No tip is for a cold tank that's ruled out. One that she chose stays remembered, and unbuilt.
  spec is_tank_ruled_out = change is :cold_tank(tank) and tank != :no_tank and pump_overloads(field)
  claim if is_tank_ruled_out { result is none }

  // Nor does taking a tip lose her a room heater that's fitted.
  spec costs_the_room_heater =
    loses_its_room_heater(taken, field) and not loses_its_room_heater(shed, field)
  claim if costs_the_room_heater { result is none }

  // What a tip promises is what she gets by taking it.
  claim if result is some(tip) {
    tip.verdict == try_out(Plan(taken, field))
      and tip.extra_price == total_price(Plan(taken, field)) - total_price(Plan(shed, field))
  }

  // A change that fits isn't passed over if it pleases more campers, or all of them for less.
  claim if result is none
      and taken != shed
      and not is_tank_ruled_out
      and not costs_the_room_heater
      and not loses_its_heater(taken, field) {
    try_out(Plan(taken, field)).happy <= so_far.happy
      and (not try_out(Plan(taken, field)).is_perfect()
        or total_price(Plan(taken, field)) >= total_price(Plan(shed, field)))
  }

  asked = change.applied_to(shed)
  (built, changed) = (Plan(shed, field), Plan(asked, field))
  if change is :cold_tank(tank) and not built.allows_tank(tank) { return none }
  if changed.heater is none or asked == shed { return none }
  if built.shed.has_room_heater() and not changed.shed.has_room_heater() { return none }

  verdict = try_out(changed)
  extra_price = total_price(changed) - total_price(built)
  if verdict.beats(so_far) or (verdict.is_perfect() and extra_price < 0) {
    Tip { change, verdict, extra_price }
  } else {
    none
  }
}
