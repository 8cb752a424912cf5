// The timeline's charts, as outlines in which x is the tick and y is the amount itself.
import ../rules/campers { lukewarm_below, weak_below }
import ../rules/morning { Morning }
import ../rules/pressure { standing_pressure }
import ../words { bar, degrees }

pub table Lane | title: Str {
  queue        | "Queue"
  pressure     | "Pressure"
  shower       | "Showers"
  cold_tank    | "Cold tank"
}

// This is none for the showers while nobody's under one.
fn Lane.amount(self, moment: Morning) -> Int? {
  match self {
    :queue => moment.headcount().queueing
    :pressure => moment.pressure
    :shower => if moment.campers.any(camper => camper.stage == :showering) {
      moment.temperature
    } else {
      none
    }
    :cold_tank => moment.water.stored_litres()
  }
}

pub fn Lane.reading(self, moment: Morning) -> Text {
  amount = @amount(moment) else return "off"
  match self {
    :queue => if amount == 0 { "nobody" } else { amount.with_noun("person", "people") }
    :pressure => bar(amount)
    :shower => degrees(amount)
    :cold_tank => "{amount} L"
  }
}

// Anything under this is drawn as trouble.
pub fn Lane.least(self) -> Int {
  match self {
    :pressure => weak_below
    :shower => lukewarm_below
    :queue | :cold_tank => 0
  }
}

pub data Chart { top: Int, fine: Text, trouble: Text }

pub fn Lane.chart(self, moments: [Morning]) -> Chart {
  amounts = moments.map(moment => @amount(moment) else 0)
  least_top = match self {
    :queue => 5
    :pressure => standing_pressure
    :shower => 420
    :cold_tank => 1
  }

  Chart {
    top: max(least_top, amounts.max() else 0),
    fine: outline(amounts.map(amount => if amount >= @least() { amount } else { 0 })),
    trouble: outline(amounts.map(amount => if amount < @least() { amount } else { 0 })),
  }
}

fn outline(amounts: [Int]) -> Text {
  var path = "M0 0", level = 0
  for tick, amount in amounts {
    if amount != level { path.add("H{tick}V{amount}") }
    level = amount
  }

  "{path}H{amounts.size}V0z"
}

expect outline([0, 2, 2, 1]) == "M0 0H1V2H3V1H4V0z"
