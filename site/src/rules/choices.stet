// All that the farmer can choose or tell us. Any mix is allowed here, and plan.stet decides what
// can be built from it.
import json { Json }
import ./equipment { ColdTank, Head, Heater, HotTank, RoomHeater, Sink, Timer }
import ./year { Year }

pub const pitches = 5

pub type Cubicles = Int where 1 <= it <= 4
pub type Hookups = Int where 0 <= it <= pitches
pub type Party = Int where 1 <= it <= 6

pub const cubicle_counts: List<Cubicles> = [1, 2, 3, 4]
pub const party_sizes: List<Party> = [1, 2, 3, 4, 5, 6]

// This is the litres a minute that the pipe gives with its end wide open.
pub type PipeFlow = Int where 4 <= it <= 30

pub table Cable | amps: Int {
  amps_32       | 32
  amps_40       | 40
  amps_50       | 50
  amps_63       | 63
  amps_80       | 80
  amps_100      | 100
}

pub table Hookup | amps: Int {
  amps_6         | 6
  amps_10        | 10
  amps_16        | 16
}

// `mains_degrees` is how warm the water is as it comes out of the ground.
pub table Season | label: Str | mains_degrees: Int {
  easter         | "Easter"   | 8
  summer         | "August"   | 15
  autumn         | "October"  | 11
}

// Campers come for their showers over `minutes`, beginning `start` minutes after seven o'clock.
pub table Pace | label: Str | start: Int | minutes: Int {
  lazy         | "Lazy"     | 5          | 135
  busy         | "Busy"     | 10         | 95
  rush         | "Rush"     | 20         | 45
}

pub data Shed {
  cubicles: Cubicles = 2,
  head: Head = :standard,
  timer: Timer = :untimed,
  heater: Heater = :immersion_3,
  hot_tank: HotTank = :medium,
  cold_tank: ColdTank = :no_tank,
  sink: Sink = :single,
  room_heater: RoomHeater = :unheated,
}

pub data Field {
  pipe_flow: PipeFlow = 14,
  cable: Cable = :amps_63,
  hookups: Hookups = 5,
  hookup: Hookup = :amps_6,
  party: Party = 4,
  season: Season = :summer,
  pace: Pace = :busy,
}

pub type Hundredths = Decimal(2)
pub type Rate = Hundredths where 0 <= it <= 9999
pub type Percent = Int where 0 <= it <= 200

// Rates are in pence, by the kWh for electricity and LPG, and by the cubic metre for water.
// `evening` is the water that's used in the rest of the day, as a percentage of the morning's.
pub data Tariff { electricity: Rate = 27, lpg: Rate = 15, water: Rate = 210, evening: Percent = 50 }

pub Tariff is Json {
  version = 2
  fn upgrade(take old: TariffV1) -> Tariff {
    Tariff {
      electricity: Hundredths(old.electricity),
      lpg: Hundredths(old.lpg),
      water: Hundredths(old.water),
      evening: old.evening,
    }
  }
}

// Designs that were saved or linked with rates in whole pence still open.
type Pence = Int where 0 <= it <= 9999

data TariffV1 {
  electricity: Pence = 27,
  lpg: Pence = 15,
  water: Pence = 210,
  evening: Percent = 50,
}

pub TariffV1 is Json

pub data Choices {
  shed: Shed = Shed {},
  field: Field = Field {},
  tariff: Tariff = Tariff {},
  year: Year = Year {},
}

pub Choices is Json { is_saved = true }
