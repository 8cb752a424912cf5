// The things that can go in the shed. Prices are rough guides in pounds, without fitting.

// A head gives its `flow`, in litres a minute, once it has enough pressure.
pub table Head | label: Str | flow: Int | price: Int {
  eco          | "Eco"      | 6         | 45
  standard     | "Standard" | 8         | 30
  drench       | "Drench"   | 12        | 70
}

pub table Timer | label: Str | minutes: Int? | price: Int {
  untimed       | "None"     | none          | 0
  seven         | "7 min"    | 7             | 95
  five          | "5 min"    | 5             | 95
  three         | "3 min"    | 3             | 95
}

// An instant heater warms the water as it passes, and the others warm a hot tank.
pub type HeaterKind = immersion | heat_pump | gas_boiler | electric_instant | gas_instant

// `load` is the watts that a heater takes from the cable, and `output` is the watts of heat that it
// gives. `efficiency` is that heat as a percentage of the electricity or gas that's paid for.
pub table Heater | label: Str | kind: HeaterKind | load: Int | output: Int | efficiency: Int
    | price: Int {
  immersion_3 | "3 kW immersion"   | :immersion        | 3000   | 3000   | 100 | 60
  immersion_6 | "6 kW immersion"   | :immersion        | 6000   | 6000   | 100 | 190
  immersion_9 | "9 kW immersion"   | :immersion        | 9000   | 9000   | 100 | 340
  heat_pump   | "2.8 kW heat pump" | :heat_pump        | 1000   | 2800   | 280 | 1900
  instant_7   | "7.2 kW instant"   | :electric_instant | 7200   | 7200   | 100 | 220
  instant_11  | "10.8 kW instant"  | :electric_instant | 10_800 | 10_800 | 100 | 280
  gas_boiler  | "LPG boiler"       | :gas_boiler       | 120    | 12_000 | 88  | 1600
  gas_instant | "LPG instant"      | :gas_instant      | 80     | 20_000 | 82  | 1250
}

pub fn Heater.is_instant(self) -> Bool { @kind is :electric_instant | :gas_instant }

pub fn Heater.burns_gas(self) -> Bool { @kind is :gas_boiler | :gas_instant }

// `daily_loss` is the heat that leaks through the lagging, in watt-hours.
pub table HotTank | litres: Int | daily_loss: Int | price: Int {
  small           | 120         | 1100            | 430
  medium          | 210         | 1500            | 590
  large           | 300         | 1900            | 780
  huge            | 500         | 2600            | 1450
}

// A cold tank fills from the pipe, and comes with a pump that feeds the whole shed.
pub table ColdTank | litres: Int | price: Int {
  no_tank          | 0           | 0
  small            | 100         | 90
  medium           | 250         | 160
  large            | 500         | 260
}

// The watts that it takes from the cable, which are its pump's.
pub fn ColdTank.load(self) -> Int {
  if self == :no_tank { 0 } else { pump_load }
}

// `price` is for each bowl.
pub table Sink | label: Str | bowls: Int | is_hot: Bool | price: Int {
  no_sink      | "None"     | 0          | false        | 0
  cold         | "Cold tap" | 1          | false        | 140
  single       | "Hot tap"  | 1          | true         | 190
  double       | "Two, hot" | 2          | true         | 190
}

// It warms the room and not the water. `load` is the watts that it takes from the cable.
pub table RoomHeater | label: Str | load: Int | price: Int {
  unheated           | "None"     | 0         | 0
  one_kw             | "1 kW"     | 1000      | 45
  two_kw             | "2 kW"     | 2000      | 70
}

// This is each tap's flow, in litres a minute.
pub const tap_flow = 6

// These are in watts.
pub const pump_load = 450
pub const lights_load = 150
