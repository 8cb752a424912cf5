// How a morning went, as the campers would tell it.
import ./campers { Camper, Headcount, Wait, cold_below, lukewarm_below, weak_below }
import ./clock { last_tick }
import ./equipment { Timer }
import ./morning { Morning, record, run_to_ten }
import ./plan { Plan }

// `weight` is how much a complaint counts when two sheds are compared.
pub table Complaint | label: Str             | weight: Int {
  unserved          | "still waiting at ten" | 6
  cold              | "cold"                 | 3
  lukewarm          | "lukewarm"             | 2
  weak              | "weak"                 | 1
  long_wait         | "long wait"            | 1
  rushed            | "rushed"               | 1
}

// What a camper would have to say at the end of the morning.
pub fn complaints(camper: Camper, timer: Timer) -> List<Complaint> {
  claim result.has(:unserved) == not camper.is_served()

  // Nobody is passed off as happy after a lukewarm or weak shower, or over ten minutes in the
  // queue.
  claim if result.is_empty() {
    camper.waited <= 60
      and if camper.shower is some(shower) {
        shower.coldest >= 370 and shower.lowest_pressure >= 50
      }
  }

  var found = List<Complaint>()
  if not camper.is_served() { found.push(:unserved) }
  if camper.shower is some(shower) {
    if shower.coldest < cold_below {
      found.push(:cold)
    } else if shower.coldest < lukewarm_below {
      found.push(:lukewarm)
    }

    if shower.lowest_pressure < weak_below { found.push(:weak) }
    if camper.is_rushed(timer) { found.push(:rushed) }
  }

  if camper.has_waited_too_long() { found.push(:long_wait) }

  found
}

pub data Lukewarm { tick: Int, name: Text }

pub data Outcome {
  headcount: Headcount,
  // The campers who have no complaint at all.
  happy: Int,
  complaints: List<Complaint>,
  first_lukewarm: Lukewarm?,
  // Anyone who's still queueing might yet wait longest, so it isn't over until every wait is.
  longest_wait: Wait,
  // This is the lowest that anyone met in a shower.
  lowest_pressure: Int?,
  cut_short: Int,
}

pub fn outcome(end: Morning) -> Outcome {
  claim result.headcount == end.headcount()
  claim result.happy
    == end.campers.count(camper => complaints(camper, end.plan.shed.timer).is_empty())

  // The longest wait is somebody's, and is final just if nobody is left in the shower queue.
  claim any camper in end.campers { camper.waited == result.longest_wait.ticks }
  claim every camper in end.campers { camper.waited <= result.longest_wait.ticks }
  claim result.longest_wait.is_over == every camper in end.campers { camper.stage != :queueing }

  // The first lukewarm shower is somebody's, and nobody had one earlier.
  claim if result.first_lukewarm is some(first) {
    any camper in end.campers {
      camper.shower?.lukewarm_at == first.tick and camper.name() == first.name
    }
  }

  claim every camper in end.campers {
    if camper.shower?.lukewarm_at is some(tick) {
      result.first_lukewarm is some(first) and first.tick <= tick
    }
  }

  timer = end.plan.shed.timer
  Outcome {
    headcount: end.headcount(),
    happy: end.campers.count(camper => complaints(camper, timer).is_empty()),
    complaints: end.campers.flat_map(camper => complaints(camper, timer)),
    first_lukewarm: first_lukewarm(end.campers),
    longest_wait: Wait {
      ticks: end.campers.map(camper => camper.waited).max() else 0,
      is_over: end.campers.all(camper => camper.wait().is_over),
    },
    lowest_pressure: end.campers.filter_map(camper => camper.shower?.lowest_pressure).min(),
    cut_short: end.campers.count(
      camper => camper.shower is not none and camper.is_cut_short(timer)
    ),
  }
}

pub fn try_out(plan: Plan) -> Outcome {
  // It's the verdict that the page would give for that shed.
  claim if record(plan) returns moments { result == outcome(moments[last_tick]) }

  outcome(run_to_ten(plan))
}

fn first_lukewarm(campers: [Camper]) -> Lukewarm? {
  tick = try campers.filter_map(camper => camper.shower?.lukewarm_at).min()
  unlucky = try campers.first_where(camper => camper.shower?.lukewarm_at == tick)
  Lukewarm { tick, name: unlucky.name() }
}

pub fn Outcome.count(self, complaint: Complaint) -> Int {
  @complaints.count(made => made == complaint)
}

pub fn Outcome.grumbling(self) -> Int { @complaints.sum(complaint => complaint.weight) }

pub fn Outcome.is_perfect(self) -> Bool { @complaints.is_empty() }

// More happy campers is better, and then less grumbling among the others.
pub fn Outcome.beats(self, other: Outcome) -> Bool {
  (@happy, -@grumbling()) > (other.happy, -other.grumbling())
}
