// The site at one moment of the morning, and the step to the next.
import ./campers {
  Camper, Headcount, Stage, are_carried_over, has_felt, have_had_their_due, headcount,
}
import ./choices { pitches }
import ./clock { last_tick, per_tick }
import ./equipment { tap_flow }
import ./heat { HotWater, fitted_heat, has_done_its_best, overnight_heat }
import ./plan { Plan }
import ./pressure
import ./queues {
  are_in_turn, are_placed, is_bowl_used, is_cubicle_used, let_in, move_on, take_the_sink_in_turn,
}
import ./water { Water }

pub type Morning {
  pub readonly plan: Plan,
  pub readonly campers: List<Camper>,
  pub readonly water: Water,
  pub readonly hot_water: HotWater,
  pub readonly tick: Int = 0,
  pub readonly pressure: Int = pressure.standing_pressure,
  // What's coming out of the mixing valve, if anything is.
  pub readonly temperature: Int? = none,
}
  // Everybody on a full site is here, and just once.
  claim @campers.size == pitches * @plan.field.party
  claim every at, camper in @campers { camper.id == at }
  // Nobody is counted as served until they've had water, and all the minutes that they were due.
  claim every camper in @campers {
    if camper.is_served() {
      camper.water > 0
        and camper.shower is some(shower)
        and shower.began + camper.shower_minutes(@plan.shed.timer) * 6 <= @tick
    }
  }
  claim have_had_their_due(@campers, @tick, @tick, @plan.shed.timer)
  // Nobody shares a cubicle or a bowl, or queues while one stands empty.
  claim are_placed(@campers, @plan)
  claim every cubicle in 0..@plan.shed.cubicles { is_cubicle_used(@campers, cubicle) }
  claim every bowl in 0..@plan.shed.sink.bowls { is_bowl_used(@campers, bowl) }
  // The showers are first come, first served.
  claim are_in_turn(@campers, @tick, @plan)
  // What the campers have had between them is what the pipe gave, plus the fall in the tank.
  claim @campers.sum(camper => camper.water) == @water.supplied + @water.capacity - @water.stored
  claim @water.capacity == @plan.shed.cold_tank.litres * 1000
  // The books aren't balanced by making up water that the pipe could never have carried.
  claim @water.supplied * 6 <= @tick * @plan.field.pipe_flow * 1000
  // The water is heated by the heater that's fitted, from the season's mains.
  claim @hot_water.heat_a_tick == fitted_heat(@plan)
  claim @hot_water.mains == @plan.field.season.mains_degrees * 10
  // The taps get no more heat than the tank began with, plus what that heater could give since.
  claim @hot_water.delivered + @hot_water.stored()
    <= overnight_heat(@plan) + @tick * fitted_heat(@plan)
  // Nor do they get more than would warm all the water that was drawn to 40 degrees.
  claim @hot_water.delivered * 10_000 <= @water.drawn * (400 - @hot_water.mains) * 4186
  claim if @temperature is some(temperature) { @hot_water.mains <= temperature <= 400 }
  claim every camper in @campers {
    if camper.shower is some(shower) {
      @hot_water.mains <= shower.coldest <= 400
        and (shower.lukewarm_at is not none) == (shower.coldest < 370)
    }
  }

pub fn Morning.new(plan: Plan) -> Morning {
  claim identical(result.plan, plan) and result.tick == 0
  claim result.hot_water.stored() == overnight_heat(plan)

  Morning {
    plan,
    campers: List.filled_by(pitches * plan.field.party, id => Camper { id }),
    water: Water(plan.shed.cold_tank.litres * 1000),
    hot_water: HotWater(plan),
  }
}

pub fn Morning.headcount(self) -> Headcount {
  claim result.served + result.still_waiting() == pitches * @plan.field.party

  headcount(@campers)
}

pub fn Morning.is_over(self) -> Bool { @tick >= last_tick }

// Runs a morning without keeping its moments.
pub fn run_to_ten(plan: Plan) -> Morning {
  claim result.tick == last_tick and identical(result.plan, plan)

  // It ends just where the morning that's drawn on the page does.
  claim if record(plan) returns moments { identical(result, moments[last_tick]) }

  var morning = Morning(plan)
  while not morning.is_over() {
    invariant if record(plan) returns moments { identical(morning, moments[morning.tick]) }

    morning.advance()
  }

  morning
}

// A claim can't call a method that edits.
fn advanced(take morning: Morning) -> Morning {
  morning.advance()
  morning
}

// Every moment from seven o'clock to ten, so that a moment's position is its tick.
pub fn record(plan: Plan) -> List<Morning> {
  claim result.size == last_tick + 1
  claim every tick, moment in result { moment.tick == tick and identical(moment.plan, plan) }
  claim has_noted_each_first_lukewarm(result[last_tick], result)
  claim identical(result[0], Morning(plan))
  claim every tick in 0..last_tick { identical(result[tick + 1], advanced(result[tick])) }

  var morning = Morning(plan)
  var moments: List<Morning> = [morning]
  while not morning.is_over() {
    invariant moments.size == morning.tick + 1 and morning.tick <= last_tick
    invariant identical(moments[morning.tick], morning)
    invariant has_noted_each_first_lukewarm(morning, moments)

    morning.advance()
    moments.push(morning)
  }

  moments
}

// Each camper's `lukewarm_at` is the first moment at which their shower ran under 37 degrees, and
// is none just if it never did.
spec fn has_noted_each_first_lukewarm(end: Morning, moments: [Morning]) -> Bool {
  every at, camper in end.campers {
    if camper.shower?.lukewarm_at is some(first) {
      0 <= first < moments.size
        and is_lukewarm_for(moments[first], at)
        and every earlier in 0..first { not is_lukewarm_for(moments[earlier], at) }
    } else {
      every moment in moments { not is_lukewarm_for(moment, at) }
    }
  }
}

spec fn is_lukewarm_for(moment: Morning, at: Int) -> Bool {
  0 <= at < moment.campers.size
    and moment.campers[at].stage == :showering
    and moment.temperature is some(temperature)
    and temperature < 370
}

pub fn Morning.advance(edit self) {
  claim @tick == old @tick + 1 and identical(@plan, old @plan)

  // Nobody who has been served is put back to wait, and counted again.
  claim every at, before in old @campers {
    if before.is_served() { @campers[at].is_served() }
  }

  claim take_the_sink_in_turn(@campers, old @campers, @tick)

  // Every open shower and tap gives some water in every tick, and nobody else gets any.
  claim every at, before in old @campers {
    now = @campers[at]
    if now.has_tap_open() { now.water > before.water } else { now.water == before.water }
  }

  // The water is as warm as this tick's heat makes all that the showers and hot taps were given.
  claim if @temperature is some(temperature) {
    mixed = blended_between(@campers, old @campers, @plan)
    heat = @hot_water.delivered - old @hot_water.delivered
    (heat * 10_000 - mixed * (temperature - @hot_water.mains) * 4186).abs() <= mixed * 2093
  } else {
    @hot_water.delivered == old @hot_water.delivered
  }

  // No heat is held back from the taps, and the tank is reheated even while they're all shut.
  claim has_done_its_best(
    @hot_water,
    old @hot_water,
    blended_between(@campers, old @campers, @plan),
  )

  // Just those who are under a shower feel it, at the temperature and pressure that are shown.
  claim every at, before in old @campers {
    now = @campers[at]
    if now.stage == :showering {
      @temperature is some(temperature)
        and has_felt(now.shower, before.shower, @tick, temperature, @pressure)
    } else {
      now.shower == before.shower
    }
  }

  @tick += 1
  move_on(edit @campers, @tick, @plan)
  let_in(edit @campers, @tick, @plan)
  spec dry = @campers

  pipe = per_tick(@plan.field.pipe_flow)
  @water.begin_tick(pipe)
  wide_open = if @plan.shed.has_pump() { per_tick(pressure.pump_flow) } else { pipe }
  wanted = @campers.sum(camper => rated_flow(camper.stage, @plan))
  flow = pressure.flow(wanted, wide_open, @water.available())
  blended = pour(edit @campers, edit @water, flow.share, @plan)
  spec wet = @campers
  @water.end_tick()

  // The pipe gave at most a tick's worth.
  prove (@water.supplied - old @water.supplied) * 6 <= @plan.field.pipe_flow * 1000

  @pressure = flow.pressure
  @temperature = @hot_water.run(blended)
  if @temperature is some(temperature) { feel(edit @campers, @tick, temperature, @pressure) }

  // Only `pour` gave anyone water, and nobody has moved since.
  proof sum_same(
    range_list(0, wet.size),
    at => blended_for(wet[at], dry[at], @plan),
    at => blended_for(@campers[at], (old @campers)[at], @plan),
  )
}

// The millilitres that came through the mixing valve between two moments.
spec fn blended_between(now: [Camper], before: [Camper], plan: Plan) -> Int {
  require now.size == before.size

  range_list(0, now.size).sum(at => blended_for(now[at], before[at], plan))
}

spec fn blended_for(now: Camper, before: Camper, plan: Plan) -> Int {
  is_blended = now.stage == :showering or (now.stage == :washing_up and plan.shed.sink.is_hot)
  if is_blended { now.water - before.water } else { 0 }
}

// The millilitres a tick that someone would draw at full pressure.
fn rated_flow(stage: Stage, plan: Plan) -> Int {
  match stage {
    :showering => per_tick(plan.shed.head.flow)
    :washing_up => per_tick(tap_flow)
    else => 0
  }
}

// Gives each open outlet its share, and returns how much of that came through the mixing valve.
fn pour(edit campers: List<Camper>, edit water: Water, share: Int, plan: Plan) -> Int {
  proved require share >= 1
  proved require campers.sum(camper => rated_flow(camper.stage, plan)) * share
    <= water.available() * 1000
  claim campers.size == old campers.size
  claim every at, was in old campers {
    campers[at] == Camper { ..was, water: campers[at].water }
      and campers[at].water == was.water + rated_flow(was.stage, plan) * share / 1000
  }

  claim campers.sum(camper => camper.water) - water.drawn
    == old campers.sum(camper => camper.water) - old water.drawn
  claim water.capacity == old water.capacity
  claim if any camper in campers { camper.stage == :showering } { result > 0 }
  claim water.supplied + water.in_pipe == old water.supplied + old water.in_pipe
  claim 0 <= result <= water.drawn - old water.drawn
  claim result == blended_between(campers, old campers, plan)

  var blended = 0
  for at, edit camper in campers {
    // There's enough left for all who are still to come, so the last gets as much as the first.
    invariant (old campers)[at..].sum(rest => rated_flow(rest.stage, plan)) * share
      <= water.available() * 1000
    invariant blended
      == range_list(0, at).sum(done => blended_for(campers[done], (old campers)[done], plan))

    if not camper.has_tap_open() { continue }
    poured = water.draw(rated_flow(camper.stage, plan) * share / 1000)
    camper.water += poured
    if camper.stage == :showering or plan.shed.sink.is_hot { blended += poured }
  }

  blended
}

fn feel(edit campers: List<Camper>, tick: Int, temperature: Int, bar: Int) {
  claim are_carried_over(campers, old campers)
  claim every at, was in old campers {
    if was.stage == :showering {
      campers[at] == Camper { ..was, shower: campers[at].shower }
        and has_felt(campers[at].shower, was.shower, tick, temperature, bar)
    } else {
      campers[at] == was
    }
  }

  for edit camper in campers {
    if camper.stage == :showering { camper.feel_shower(tick, temperature, bar) }
  }
}
