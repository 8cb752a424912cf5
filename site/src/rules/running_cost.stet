// What a day with a full site costs to run.
import fields { Fields }
import ./choices { Tariff }
import ./equipment { Heater, lights_load, pump_load }
import ./morning { Morning }
import ./outcome { Outcome }

const lit_hours = 6

// Its time switch is on from six until ten.
const room_heater_hours = 4

// The pump runs for as long as it would take to move the day's water at this many litres a minute.
const usual_pump_flow = 15

pub table Purpose | label: Str {
  water           | "Water"
  heating         | "Heating the water"
  tank_leak       | "Keeping the tank hot"
  pump            | "Pump"
  room_heater     | "Room heater"
  lights          | "Lights and fan"
}

pub type Meter = water | electricity | lpg

// `used` is in litres or watt-hours, each of which is a thousandth of the unit that's priced.
pub data Charge { purpose: Purpose, meter: Meter, used: Int, pence: Int }
pub Charge is Fields

// `end` is the site at ten o'clock. Heat is charged as it's used, since all of it has to be put
// back in the tank before the next morning.
pub fn daily_charges(end: Morning, tariff: Tariff) -> List<Charge> {
  spec day = 100 + tariff.evening

  // The heat is paid for once, through the heater that's fitted, and so is what its tank leaks.
  claim result.count(line => line.purpose == :heating)
    == (if end.plan.heater is none { 0 } else { 1 })
  claim result.count(line => line.purpose == :tank_leak)
    == (if end.plan.hot_tank is none { 0 } else { 1 })
  claim every line in result {
    match line.purpose {
      :heating => pays_for(line, end.plan.heater, end.hot_water.delivered * day / 100)
      :tank_leak =>
        end.plan.hot_tank is some(tank) and pays_for(line, end.plan.heater, tank.daily_loss * 3600)
      :water =>
        line.meter == :water and (line.used * 100_000 - end.water.drawn * day).abs() <= 50_000
      :room_heater =>
        line.meter == :electricity and line.used == end.plan.shed.room_heater.load * (10 - 6)
      :pump | :lights => line.meter == :electricity
    }
  }

  // A room heater is paid for once on each Easter and October day, and never in August.
  claim result.count(line => line.purpose == :room_heater)
    == (if end.plan.shed.room_heater == :unheated or end.plan.field.season == :summer {
      0
    } else {
      1
    })

  // The water is paid for once, and every line is at her own rate, to the nearest penny. A half
  // goes up.
  claim result.count(line => line.purpose == :water) == 1
  claim every line in result {
    rate = match line.meter {
      :water => tariff.water
      :electricity => tariff.electricity
      :lpg => tariff.lpg
    }

    -50_000 < line.pence * 100_000 - line.used * rate.units <= 50_000
  }

  // She never pays for gas without a gas heater, and nothing that she uses earns her money.
  claim every line in result {
    line.pence >= 0 and (line.meter != :lpg or end.plan.heater?.burns_gas() == true)
  }

  litres = rounded(end.water.drawn * (100 + tariff.evening), 100 * 1000)
  heat = rounded(end.hot_water.delivered * (100 + tariff.evening), 100 * 3600)

  var charges: List<Charge> = [charge(:water, :water, litres, tariff)]
  if end.plan.heater is some(heater) {
    charges.push(heating(:heating, heater, heat, tariff))
    if end.plan.hot_tank is some(tank) {
      charges.push(heating(:tank_leak, heater, tank.daily_loss, tariff))
    }
  }

  if end.plan.shed.has_pump() {
    charges.push(
      charge(:pump, :electricity, rounded(litres * pump_load, usual_pump_flow * 60), tariff)
    )
  }

  if end.plan.runs_room_heater() {
    watt_hours = end.plan.shed.room_heater.load * room_heater_hours
    charges.push(charge(:room_heater, :electricity, watt_hours, tariff))
  }

  charges.push(charge(:lights, :electricity, lights_load * lit_hours, tariff))

  charges
}

// The line buys the heater's own fuel, and enough to make those joules. Both the heat and the fuel
// are rounded to a watt-hour, which is 3,600 joules.
spec fn pays_for(line: Charge, fitted: Heater?, joules: Int) -> Bool {
  heater = fitted else return false
  line.meter == (if heater.kind is :gas_boiler | :gas_instant { :lpg } else { :electricity })
    and (line.used * heater.efficiency * 36 - joules).abs() <= 1801 + heater.efficiency * 18
}

pub fn total_pence(charges: [Charge]) -> Int { charges.sum(line => line.pence) }

pub type Understatement = missed_showers | cool_water | weak_showers

// A shed that fails its campers uses less, and shouldn't look like a bargain for it. If there are
// several reasons, this is the worst.
pub fn why_understated(verdict: Outcome) -> Understatement? {
  if verdict.count(:unserved) > 0 { return :missed_showers }
  if verdict.first_lukewarm is not none { return :cool_water }
  if verdict.count(:weak) > 0 { return :weak_showers }
  none
}

fn heating(purpose: Purpose, heater: Heater, watt_hours: Int, tariff: Tariff) -> Charge {
  meter: Meter = if heater.burns_gas() { :lpg } else { :electricity }
  charge(purpose, meter, rounded(watt_hours * 100, heater.efficiency), tariff)
}

fn charge(purpose: Purpose, meter: Meter, used: Int, tariff: Tariff) -> Charge {
  rate = match meter {
    :water => tariff.water
    :electricity => tariff.electricity
    :lpg => tariff.lpg
  }

  Charge { purpose, meter, used, pence: rounded(used * rate.units, 1000 * 100) }
}

fn rounded(amount: Int, divisor: Int) -> Int { (amount + divisor / 2) / divisor }
