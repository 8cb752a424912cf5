// The verdict's alerts, which say why a part is ruled out. The plumber's sheet gives the same
// faults in its own words and order, which are in briefing.stet and rules/faults.stet.
import ../design
import ../rules/cable { Budget, Share }
import ../rules/faults { Fault }
import ../words { amps }

pub view Alerts() {
  budget = design.built.budget()

  for fault in design.faults.sorted_by(place) key place(fault) {
    reason = why_ruled_out(fault, budget) else continue
    <p class="alert danger" role="alert">{reason}</p>
  }
}

// The parts come in the order that they're judged.
table place(fault: Fault) -> Int {
  :overloaded(_)            => 0
  :tank_ruled_out(_)        => 1
  :heater_ruled_out(_)      => 2
  :room_heater_ruled_out(_) => 3
  :hot_tap_runs_cold        => 4
}

// The cable is over even without the part, or else the part needs more than is left.
type Miss = over(excess: Text) | short(needed: Text, left: Text)

// The two figures are in watts if they'd read the same in amps.
fn miss(watts: Int, share: Share) -> Miss {
  if share.left < 0 { return :over(amps(-share.left)) }
  if amps(watts) != amps(share.left) { return :short(amps(watts), amps(share.left)) }
  :short("{watts.with_commas()} W", "{share.left.with_commas()} W")
}

fn why_ruled_out(fault: Fault, budget: Budget) -> Text? {
  match fault {
    :tank_ruled_out(tank) => match miss(tank.load(), budget.pump) {
      :over(excess) => "The {tank.litres} L cold tank is ruled out, since the cable is {excess} over without its pump."
      :short(needed, left) => "The {tank.litres} L cold tank is ruled out. Its pump needs {needed}, and the hookups and lights leave {left}."
    }
    :heater_ruled_out(heater) => match miss(heater.load, budget.heater) {
      :over(excess) => "Every heater is ruled out, since the cable is {excess} over without one. It needs fewer or smaller hookups, or a bigger cable."
      :short(needed, left) => "The {heater.label} is ruled out. It needs {needed}, and the cable has {left} left. The showers run cold until you pick another heater or free some power."
    }
    :room_heater_ruled_out(room_heater) => match miss(room_heater.load, budget.room_heater) {
      :over(excess) => "The {room_heater.label} room heater is ruled out, since the cable is {excess} over without it."
      :short(needed, left) => "The {room_heater.label} room heater is ruled out. It needs {needed}, and the hookups and the rest of the shed leave {left}."
    }
    // Both of these come with a heater that's ruled out, whose alert is enough.
    :overloaded(_) | :hot_tap_runs_cold => none
  }
}
