// The hot water. Heat is in joules above the temperature of the mains, and temperatures are in
// tenths of a degree.
import ./clock { tick_seconds }
import ./plan { Plan }

// A mixing valve blends the hot water down to this.
pub const blended_temperature = 400
pub const thermostat = 600

const layer_count = 10

pub fn joules(millilitres: Int, rise: Int) -> Int { millilitres * rise * 4186 / 10_000 }

// This rounds to the nearest tenth, so that a joule that's lost to division doesn't show.
fn rise(millilitres: Int, heat: Int) -> Int { (heat * 20_000 / (millilitres * 4186) + 1) / 2 }

// The hot tank is a stack of layers, from the bottom up. Hot water floats, so the top stays hot
// while the cold climbs from below. There are no layers where there's no tank.
pub type HotWater {
  mains: Int,
  heat_a_tick: Int,
  layer_size: Int,
  layers: List<Int>,
  // The heat that has left through the mixing valve since the morning began.
  pub readonly delivered: Int = 0,
  pub readonly is_heating: Bool = false,
}

// The tank has heated right through overnight.
pub fn HotWater.new(plan: Plan) -> HotWater {
  mains = plan.field.season.mains_degrees * 10
  layer_size = (plan.hot_tank?.litres else 0) * 1000 / layer_count
  full = joules(layer_size, thermostat - mains)
  HotWater {
    mains,
    heat_a_tick: (plan.heater?.output else 0) * tick_seconds,
    layer_size,
    layers: if layer_size > 0 { List.filled(layer_count, full) } else { [] },
  }
}

// Runs one tick, in which the mixing valve gives `millilitres`, and returns how warm they were.
pub fn HotWater.run(edit self, millilitres: Int) -> Int? {
  wanted = joules(millilitres, blended_temperature - @mains)
  var given = 0
  if @layers.is_empty() {
    given = min(wanted, @heat_a_tick)
    @is_heating = given > 0
  } else {
    (part, whole) = @part_of_a_layer(millilitres, wanted)
    given = draw_off(edit @layers, part, whole)
    @is_heating = warm(edit @layers, @heat_a_tick, joules(@layer_size, thermostat - @mains)) > 0
  }

  @delivered += given
  if millilitres > 0 { @mains + rise(millilitres, given) } else { none }
}

// The fraction of a layer that leaves the tank. While the top is hot, that's just enough to carry
// the heat that's wanted. Once it has cooled, the valve takes all its water from the tank.
fn HotWater.part_of_a_layer(self, millilitres: Int, wanted: Int) -> (Int, Int) {
  top = @layers[layer_count - 1]
  if top * millilitres > wanted * @layer_size { (wanted, top) } else { (millilitres, @layer_size) }
}

// Cold comes in at the bottom and pushes each layer up. Returns the heat that left at the top.
fn draw_off(edit layers: List<Int>, part: Int, whole: Int) -> Int {
  require 0 <= part <= whole
  claim layers.sum() == old layers.sum() - result

  var from_below = 0
  for at in 0..layers.size {
    leaving = layers[at] * part / whole
    layers[at] += from_below - leaving
    from_below = leaving
  }

  from_below
}

// The heater is at the bottom. What it warms rises until it meets water that's as hot, so the
// coldest layers come up together. Returns the heat that went in before the thermostat clicked off.
fn warm(edit layers: List<Int>, heat: Int, full: Int) -> Int {
  var left = heat
  for count in 1..=layers.size {
    ceiling = layers.get(count) else full
    each_gets = min(left / count, max(ceiling - layers[count - 1], 0))
    for at in 0..count { layers[at] += each_gets }
    left -= each_gets * count
  }

  heat - left
}

// From the bottom of the tank to the top.
pub fn HotWater.temperatures(self) -> List<Int> {
  @layers.map(heat => @mains + rise(@layer_size, heat))
}
