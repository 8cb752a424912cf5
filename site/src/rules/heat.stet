// The hot water. Heat is in joules above the temperature of the mains, and temperatures are in
// tenths of a degree.
import ./choices { Cubicles }
import ./clock { per_tick, tick_seconds }
import ./equipment { Head, HotTank, Sink, tap_flow }
import ./plan { Plan }

part proofs/heat

// A mixing valve blends the hot water down to this.
pub const blended_temperature = 400
pub const thermostat = 600

const layer_count = 10

// `draw_off` moves at most one layer a tick, so every tank's layer has to feed every outlet at
// once.
pub proof fn a_layer_lasts_a_tick(tank: HotTank, cubicles: Cubicles, head: Head, sink: Sink) {
  claim per_tick(cubicles * head.flow + sink.bowls * tap_flow) <= tank.litres * 1000 / layer_count
}

pub fn joules(millilitres: Int, rise: Int) -> Int { millilitres * rise * 4186 / 10_000 }

// This rounds to the nearest tenth, so that a joule that's lost to division doesn't show.
fn rise(millilitres: Int, heat: Int) -> Int { (heat * 20_000 / (millilitres * 4186) + 1) / 2 }

// The hot tank is a stack of layers, from the bottom up. Hot water floats, so the top stays hot
// while the cold climbs from below. There are no layers where there's no tank.
pub type HotWater {
  pub readonly mains: Int,
  pub readonly heat_a_tick: Int,
  layer_size: Int,
  layers: List<Int>,
  // The heat that has left through the mixing valve since the morning began.
  pub readonly delivered: Int = 0,
  pub readonly is_heating: Bool = false,
}
  claim 0 <= @mains < blended_temperature and @heat_a_tick >= 0 and @delivered >= 0
  claim @layer_size >= 0 and @layers.size == (if @layer_size > 0 { layer_count } else { 0 })
  claim are_layered(@layers, @layer_size * (thermostat - @mains) * 4186 / 10_000)

// No layer is colder than the mains, hotter than the thermostat or hotter than one above it.
spec fn are_layered(layers: [Int], full: Int) -> Bool {
  (every layer in layers { 0 <= layer <= full }) and every upper in 0..layers.size {
    every lower in 0..upper { layers[lower] <= layers[upper] }
  }
}

// The heat that's in the tank.
pub spec fn HotWater.stored(self) -> Int {
  claim result >= 0

  @layers.sum()
}

// The heat in a plan's tank at 60 degrees. It takes 4,186 joules to warm a litre by one.
pub spec fn overnight_heat(plan: Plan) -> Int {
  tank = plan.hot_tank else return 0
  tank.litres * (60 - plan.field.season.mains_degrees) * 4186
}

// The most heat that a plan's heater can give in a tick of ten seconds.
pub spec fn fitted_heat(plan: Plan) -> Int {
  heater = plan.heater else return 0
  heater.output * 10
}

// The tank has heated right through overnight.
pub fn HotWater.new(plan: Plan) -> HotWater {
  claim result.mains == plan.field.season.mains_degrees * 10
  claim result.heat_a_tick == fitted_heat(plan)
  claim result.stored() == overnight_heat(plan) and result.delivered == 0

  mains = plan.field.season.mains_degrees * 10
  layer_size = (plan.hot_tank?.litres else 0) * 1000 / layer_count
  full = joules(layer_size, thermostat - mains)
  HotWater {
    mains,
    heat_a_tick: (plan.heater?.output else 0) * tick_seconds,
    layer_size,
    layers: if layer_size > 0 { List.filled(layer_count, full) } else { [] },
  }
}

// Runs one tick, in which the mixing valve gives `millilitres`, and returns how warm they were.
pub fn HotWater.run(edit self, millilitres: Int) -> Int? {
  proved require millilitres >= 0
  claim @mains == old @mains and @heat_a_tick == old @heat_a_tick

  // No heat is lost, and none is made but by the heater.
  claim 0 <= @delivered + @stored() - (old @delivered + (old self).stored()) <= @heat_a_tick

  // The water is between the mains and 40 degrees, and never takes more heat than 40 needs.
  claim (result is none) == (millilitres == 0)
  claim if result is some(temperature) { @mains <= temperature <= 400 }
  claim 0 <= (@delivered - old @delivered) * 10_000 <= millilitres * (400 - @mains) * 4186

  // It's as warm as the heat that it took would make it, to the nearest tenth of a degree.
  claim if result is some(temperature) {
    ((@delivered - old @delivered) * 10_000 - millilitres * (temperature - @mains) * 4186).abs()
      <= millilitres * 2093
  }

  claim has_done_its_best(self, old self, millilitres)

  wanted = joules(millilitres, blended_temperature - @mains)
  var given = 0
  if @layers.is_empty() {
    given = min(wanted, @heat_a_tick)
    @is_heating = given > 0
  } else {
    (part, whole) = @part_of_a_layer(millilitres, wanted)
    given = draw_off(edit @layers, part, whole)
    @is_heating = warm(edit @layers, @heat_a_tick, joules(@layer_size, thermostat - @mains)) > 0
  }

  @delivered += given
  if millilitres > 0 { @mains + rise(millilitres, given) } else { none }
}

pub spec fn has_done_its_best(now: HotWater, was: HotWater, millilitres: Int) -> Bool {
  // It falls short of 40 only if the top of the tank does, or with no tank, if the heater is flat
  // out.
  gave_all_it_could = now.delivered - was.delivered == min(
    millilitres * (400 - now.mains) * 4186 / 10_000,
    if was.layers.last() is some(top) {
      top * millilitres / now.layer_size
    } else {
      now.heat_a_tick
    },
  )

  // A tank's heater is flat out until all of the tank is back at 60 degrees.
  was_flat_out =
    now.delivered + now.stored() > was.delivered + was.stored() + now.heat_a_tick - layer_count
  is_hot_through = every layer in now.layers {
    layer == now.layer_size * (600 - now.mains) * 4186 / 10_000
  }

  gave_all_it_could and (now.layers.is_empty() or was_flat_out or is_hot_through)
}

// The fraction of a layer that leaves the tank. While the top is hot, that's just enough to carry
// the heat that's wanted. Once it has cooled, the valve takes all its water from the tank.
fn HotWater.part_of_a_layer(self, millilitres: Int, wanted: Int) -> (Int, Int) {
  top = @layers[layer_count - 1]
  if top * millilitres > wanted * @layer_size { (wanted, top) } else { (millilitres, @layer_size) }
}

// Cold comes in at the bottom and pushes each layer up. Returns the heat that left at the top.
fn draw_off(edit layers: List<Int>, part: Int, whole: Int) -> Int {
  require 0 <= part <= whole
  proved require layers.size > 0 and whole > 0
  claim layers.sum() == old layers.sum() - result
  claim layers.size == old layers.size and result == (old layers)[layers.size - 1] * part / whole
  claim every full: Int {
    if are_layered(old layers, full) { are_layered(layers, full) }
  }

  var from_below = 0
  for at in 0..layers.size {
    invariant from_below == rising_into(at, old layers, part, whole)

    leaving = layers[at] * part / whole
    layers[at] += from_below - leaving
    from_below = leaving
  }

  prove every full: Int {
    if are_layered(old layers, full) { are_layered(layers, full) }
  } by {
    stays_layered(old layers, layers, part, whole, full)
  }

  from_below
}

// The heater is at the bottom. What it warms rises until it meets water that's as hot, so the
// coldest layers come up together. Returns the heat that went in before the thermostat clicked off.
fn warm(edit layers: List<Int>, heat: Int, full: Int) -> Int {
  proved require heat >= 0 and layers.size > 0 and are_layered(layers, full)
  claim layers.size == old layers.size and are_layered(layers, full)
  claim layers.sum() == old layers.sum() + result and 0 <= result <= heat

  // It goes on until the tank is hot right through, but for the odd joules that can't be shared.
  claim heat - result < layers.size or every layer in layers { layer == full }

  var left = heat
  for count in 1..=layers.size {
    invariant layers.sum() == old layers.sum() + heat - left and 0 <= left <= heat
    invariant are_layered(layers, full)

    // While there's heat to share, the layers that have been warmed so far are level.
    invariant left < count or layers[0] == layers[count - 1]

    ceiling = layers.get(count) else full
    each_gets = min(left / count, max(ceiling - layers[count - 1], 0))
    spec before = layers
    for at in 0..count {
      invariant layers.sum() == before.sum() + each_gets * at

      layers[at] += each_gets
    }

    left -= each_gets * count
  }

  heat - left
}

// From the bottom of the tank to the top.
pub fn HotWater.temperatures(self) -> List<Int> {
  claim every temperature in result { @mains <= temperature <= 600 }

  @layers.map(heat => @mains + rise(@layer_size, heat))
}
