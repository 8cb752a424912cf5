// The people on the site, and the round that each of them makes.
import ./choices { Field, pitches }
import ./clock { ticks_a_minute }
import ./equipment { Timer }

// `rises` is how far through the morning's arrivals they come, in percent, and `minutes` is how
// long they'd like under the shower.
data Person { name: Text, rises: Int, minutes: Int } where 0 <= rises <= 100 and 4 <= minutes <= 10

fn person(name: Str, rises: Int, minutes: Int) -> Person { Person { name, rises, minutes } }

// Each row adds one person to every pitch. They're the same people every time, so that only the
// farmer's choices change the morning.
const people: List<Person> = [
  person("Alun", 0, 5), person("Bethan", 28, 7), person("Carys", 50, 6), person("Dai", 38, 4),
  person("Elin", 72, 8), person("Ffion", 22, 8), person("Gethin", 44, 5), person("Huw", 62, 6),
  person("Imran", 10, 6), person("Jo", 100, 5), person("Kit", 34, 4), person("Lowri", 56, 9),
  person("Mali", 80, 7), person("Nia", 47, 6), person("Owen", 66, 5), person("Priya", 53, 7),
  person("Rhys", 16, 5), person("Seren", 41, 10), person("Tom", 31, 4), person("Una", 90, 7),
  person("Vic", 59, 6), person("Wyn", 36, 5), person("Yasmin", 69, 8), person("Zac", 25, 4),
  person("Anwen", 85, 7), person("Bryn", 76, 5), person("Cai", 49, 6), person("Dilys", 6, 7),
  person("Efa", 43, 9), person("Fred", 64, 4),
]

// Everybody showers. The first person from each pitch then has breakfast, and washes up after it.
pub type Stage =
  | in_tent
  | queueing
  | undressing
  | showering
  | dressing
  | at_breakfast
  | queueing_for_sink
  | washing_up
  | finished

// Their position in `people`.
pub type CamperId = Int where 0 <= it < pitches * 6

pub data Camper {
  id: CamperId,
  stage: Stage = :in_tent,
  // The tick at which that stage began.
  since: Int = 0,
  // Which cubicle or sink they're at, if they're at one.
  place: Int = 0,
  // The ticks that they've spent in the queue for a shower.
  waited: Int = 0,
  // The millilitres that they've drawn, in the shower and at the sink.
  water: Int = 0,
  shower: Shower? = none,
}

// A shower is judged by its worst moment.
pub data Shower { began: Int, coldest: Int, lowest_pressure: Int, lukewarm_at: Int? = none }

pub const lukewarm_below = 370
pub const cold_below = 280
pub const weak_below = 50
pub const patience_minutes = 10

pub fn Camper.name(self) -> Text { people[@id].name }

// Pitches are numbered from 1.
pub fn Camper.pitch(self) -> Int { @id % pitches + 1 }

pub fn Camper.is_in_cubicle(self) -> Bool { @stage is :undressing | :showering | :dressing }

pub fn Camper.has_tap_open(self) -> Bool { @stage is :showering | :washing_up }

// A camper is served once they've had their shower and left the cubicle.
pub fn Camper.is_served(self) -> Bool {
  @stage is :at_breakfast | :queueing_for_sink | :washing_up | :finished
}

// Time in the queue for a shower. Until it's over, `ticks` is only the least that it will come to.
pub data Wait { ticks: Int, is_over: Bool }

pub fn Camper.wait(self) -> Wait { Wait { ticks: @waited, is_over: @stage != :queueing } }

pub fn Camper.has_waited_too_long(self) -> Bool { @waited > patience_minutes * ticks_a_minute }

pub fn Camper.is_cut_short(self, timer: Timer) -> Bool {
  @shower_minutes(timer) < people[@id].minutes
}

// The timer gives them less than half of what they'd like.
pub fn Camper.is_rushed(self, timer: Timer) -> Bool {
  @shower_minutes(timer) * 2 < people[@id].minutes
}

pub fn Camper.shower_minutes(self, timer: Timer) -> Int {
  claim never panics
  claim result >= 3

  wished = people[@id].minutes
  min(wished, timer.minutes else wished)
}

// The tick at which they come for their shower.
pub fn Camper.arrival(self, field: Field) -> Int {
  claim never panics

  (field.pace.start * 100 + field.pace.minutes * people[@id].rises) * ticks_a_minute / 100
}

// The stage that the clock has brought them to. Only a free place gets anyone out of a queue.
pub fn Camper.next_stage(self, tick: Int, field: Field, timer: Timer, has_sink: Bool) -> Stage {
  minutes = (tick - @since) / ticks_a_minute
  match @stage {
    :in_tent if tick >= @arrival(field) => :queueing
    :undressing if minutes >= 1 => :showering
    :showering if minutes >= @shower_minutes(timer) => :dressing
    :dressing if minutes >= 3 => if has_sink and @id < pitches { :at_breakfast } else { :finished }
    :at_breakfast if minutes >= 20 => :queueing_for_sink
    :washing_up if minutes >= 4 => :finished
    else => @stage
  }
}

pub fn Camper.feel_shower(edit self, tick: Int, temperature: Int, pressure: Int) {
  claim self == Camper { ..old self, shower: @shower }
  claim has_felt(@shower, old @shower, tick, temperature, pressure)

  so_far = @shower else Shower { began: tick, coldest: temperature, lowest_pressure: pressure }
  @shower = Shower {
    began: so_far.began,
    coldest: min(so_far.coldest, temperature),
    lowest_pressure: min(so_far.lowest_pressure, pressure),
    lukewarm_at: if so_far.lukewarm_at is none and temperature < lukewarm_below {
      tick
    } else {
      so_far.lukewarm_at
    },
  }
}

// The shower's record takes in one more tick.
pub spec fn has_felt(
  now: Shower?,
  was: Shower?,
  tick: Int,
  temperature: Int,
  pressure: Int,
) -> Bool {
  shower = now else return false
  lukewarm_now = if temperature < 370 { some(tick) } else { none }
  if was is some(so_far) {
    shower.began == so_far.began
      and shower.coldest == min(so_far.coldest, temperature)
      and shower.lowest_pressure == min(so_far.lowest_pressure, pressure)
      and shower.lukewarm_at
        == (if so_far.lukewarm_at is none { lukewarm_now } else { so_far.lukewarm_at })
  } else {
    shower == Shower {
      began: tick,
      coldest: temperature,
      lowest_pressure: pressure,
      lukewarm_at: lukewarm_now,
    }
  }
}

// What each has had fits the stage that they're at, once the water has run for `ran_until` ticks.
pub spec fn have_had_their_due(campers: [Camper], tick: Int, ran_until: Int, timer: Timer) -> Bool {
  every camper in campers {
    camper.since <= tick and has_had_their_due(camper, ran_until, timer)
  }
}

spec fn has_had_their_due(camper: Camper, ran_until: Int, timer: Timer) -> Bool {
  is_dry = camper.shower is none and camper.water == 0
  if camper.stage is :in_tent | :queueing | :undressing { return is_dry }
  if camper.stage == :showering and camper.since > ran_until { return is_dry }

  shower = camper.shower else return false
  if camper.stage == :showering { return camper.water > 0 and shower.began == camper.since }
  camper.water > 0 and shower.began + camper.shower_minutes(timer) * 6 <= camper.since
}

// These are the same people, with the same water to their names, and none has lost their shower.
pub spec fn are_carried_over(now: [Camper], before: [Camper]) -> Bool {
  now.size == before.size
    and now.sum(camper => camper.water) == before.sum(camper => camper.water)
    and every at, was in before {
      now[at].id == was.id
        and now[at].water == was.water
        and (now[at].is_served() or not was.is_served())
    }
}

pub data Headcount { served: Int, in_cubicles: Int, queueing: Int, in_tents: Int }

pub fn Headcount.still_waiting(self) -> Int { @in_cubicles + @queueing + @in_tents }

pub fn headcount(campers: [Camper]) -> Headcount {
  // Every camper is counted once, as served or still waiting.
  claim result.served + result.in_cubicles + result.queueing + result.in_tents == campers.size
  claim result.served == campers.count(camper => camper.is_served())
  claim result.queueing == campers.count(camper => camper.stage == :queueing)
  claim result.in_tents == campers.count(camper => camper.stage == :in_tent)

  var count = Headcount { served: 0, in_cubicles: 0, queueing: 0, in_tents: 0 }
  for camper in campers {
    match camper.stage {
      :in_tent => count.in_tents += 1
      :queueing => count.queueing += 1
      :undressing | :showering | :dressing => count.in_cubicles += 1
      :at_breakfast | :queueing_for_sink | :washing_up | :finished => count.served += 1
    }
  }

  count
}
