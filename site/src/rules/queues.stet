// How the campers move through the queues, the cubicles and the bowls.
import ./campers { Camper, Stage, are_carried_over, have_had_their_due }
import ./plan { Plan }

// Each is at a cubicle or a bowl that the shed really has, and has it to themselves.
pub spec fn are_placed(campers: [Camper], plan: Plan) -> Bool {
  every at, camper in campers {
    (not camper.is_in_cubicle() or 0 <= camper.place < plan.shed.cubicles)
      and (camper.stage != :washing_up or 0 <= camper.place < plan.shed.sink.bowls)
      and every other_at, other in campers { other_at == at or not share_a_place(camper, other) }
  }
}

spec fn share_a_place(one: Camper, other: Camper) -> Bool {
  in_cubicles = one.is_in_cubicle() and other.is_in_cubicle()
  at_bowls = one.stage == :washing_up and other.stage == :washing_up
  one.place == other.place and (in_cubicles or at_bowls)
}

// Somebody is in it, unless nobody wants it.
pub spec fn is_cubicle_used(campers: [Camper], cubicle: Int) -> Bool {
  (any camper in campers { camper.is_in_cubicle() and camper.place == cubicle })
    or every camper in campers { camper.stage != :queueing }
}

pub spec fn is_bowl_used(campers: [Camper], bowl: Int) -> Bool {
  (any camper in campers { camper.stage == :washing_up and camper.place == bowl })
    or every camper in campers { camper.stage != :queueing_for_sink }
}

// Each joins the queue when they come, and nobody has gone in ahead of someone who came earlier.
pub spec fn are_in_turn(campers: [Camper], tick: Int, plan: Plan) -> Bool {
  every camper in campers {
    came = camper.arrival(plan.field)
    match camper.stage {
      :in_tent => came > tick
      :queueing => came == camper.since and came <= tick
      else => came <= tick
        and every other in campers { other.stage != :queueing or came <= other.since }
    }
  }
}

// The only way to a bowl is by its queue, and nobody has left that ahead of someone who joined it
// earlier.
spec fn keeps_the_sinks_order(now: [Camper], before: [Camper]) -> Bool {
  now.size == before.size and every at, was in before {
    if now[at].stage == :queueing_for_sink {
      now[at] == was
    } else if was.stage == :queueing_for_sink {
      now[at].stage == :washing_up and every other in now {
        other.stage != :queueing_for_sink or was.since <= other.since
      }
    } else {
      now[at].stage != :washing_up or was.stage == :washing_up
    }
  }
}

// Over a whole tick, each keeps the time at which they joined the queue for the sink, and nobody
// reaches a bowl ahead of someone who joined it earlier.
pub spec fn take_the_sink_in_turn(now: [Camper], before: [Camper], tick: Int) -> Bool {
  now.size == before.size and every at, was in before {
    joined = if was.stage == :queueing_for_sink { was.since } else { tick }
    match now[at].stage {
      :queueing_for_sink => now[at].since == joined
      :washing_up => was.stage == :washing_up
        or every other in now { other.stage != :queueing_for_sink or joined <= other.since }
      else => was.stage != :queueing_for_sink
    }
  }
}

spec fn keep_their_showers(now: [Camper], before: [Camper]) -> Bool {
  now.size == before.size and every at, was in before { now[at].shower == was.shower }
}

pub fn move_on(edit campers: List<Camper>, tick: Int, plan: Plan) {
  proved require are_placed(campers, plan) and are_in_turn(campers, tick - 1, plan)
  proved require have_had_their_due(campers, tick - 1, tick - 1, plan.shed.timer)
  claim have_had_their_due(campers, tick, tick - 1, plan.shed.timer)
    and keep_their_showers(campers, old campers)
  claim are_carried_over(campers, old campers)
  claim are_placed(campers, plan) and are_in_turn(campers, tick, plan)
  claim every at, was in old campers {
    now = campers[at]
    if was.stage == :queueing_for_sink {
      now == was
    } else {
      (now.stage != :queueing_for_sink or now.since == tick)
        and (now.stage != :washing_up or was.stage == :washing_up)
    }
  }

  for edit camper in campers {
    if camper.stage == :queueing { camper.waited += 1 }
    stage = camper.next_stage(tick, plan.field, plan.shed.timer, plan.shed.sink.bowls > 0)
    if stage != camper.stage { (camper.stage, camper.since) = (stage, tick) }
  }
}

// Gives each free cubicle and bowl to whoever has queued longest for it.
pub fn let_in(edit campers: List<Camper>, tick: Int, plan: Plan) {
  proved require are_placed(campers, plan) and are_in_turn(campers, tick, plan)
  proved require have_had_their_due(campers, tick, tick - 1, plan.shed.timer)
  claim have_had_their_due(campers, tick, tick - 1, plan.shed.timer)
    and keep_their_showers(campers, old campers)
  claim are_carried_over(campers, old campers)
  claim are_placed(campers, plan) and are_in_turn(campers, tick, plan)
  claim every cubicle in 0..plan.shed.cubicles { is_cubicle_used(campers, cubicle) }
  claim every bowl in 0..plan.shed.sink.bowls { is_bowl_used(campers, bowl) }
  claim keeps_the_sinks_order(campers, old campers)

  for cubicle in 0..plan.shed.cubicles {
    invariant are_carried_over(campers, old campers)
    invariant are_placed(campers, plan) and are_in_turn(campers, tick, plan)
    invariant have_had_their_due(campers, tick, tick - 1, plan.shed.timer)
      and keep_their_showers(campers, old campers)
    invariant keeps_the_sinks_order(campers, old campers)
    invariant every filled in 0..cubicle { is_cubicle_used(campers, filled) }

    fill_cubicle(edit campers, cubicle, tick)
  }

  for bowl in 0..plan.shed.sink.bowls {
    invariant are_carried_over(campers, old campers)
    invariant are_placed(campers, plan) and are_in_turn(campers, tick, plan)
    invariant every filled in 0..plan.shed.cubicles { is_cubicle_used(campers, filled) }
    invariant have_had_their_due(campers, tick, tick - 1, plan.shed.timer)
      and keep_their_showers(campers, old campers)
    invariant keeps_the_sinks_order(campers, old campers)
    invariant every filled in 0..bowl { is_bowl_used(campers, filled) }

    fill_sink(edit campers, bowl, tick)
  }
}

fn fill_cubicle(edit campers: List<Camper>, cubicle: Int, tick: Int) {
  claim are_carried_over(campers, old campers)

  if campers.any(camper => camper.is_in_cubicle() and camper.place == cubicle) { return }
  at = first_in_line(campers, :queueing) else return
  campers[at] = Camper { ..campers[at], stage: :undressing, since: tick, place: cubicle }
}

fn fill_sink(edit campers: List<Camper>, bowl: Int, tick: Int) {
  claim are_carried_over(campers, old campers)

  if campers.any(camper => camper.stage == :washing_up and camper.place == bowl) { return }
  at = first_in_line(campers, :queueing_for_sink) else return
  campers[at] = Camper { ..campers[at], stage: :washing_up, since: tick, place: bowl }
}

fn first_in_line(campers: [Camper], queue: Stage) -> Int? {
  claim if result is some(at) { 0 <= at < campers.size and campers[at].stage == queue }
  claim every camper in campers {
    camper.stage != queue or (result is some(at) and campers[at].since <= camper.since)
  }

  var first: Int? = none
  for at, camper in campers {
    if camper.stage != queue { continue }
    if first is some(ahead) and campers[ahead].since <= camper.since { continue }
    first = at
  }

  first
}
