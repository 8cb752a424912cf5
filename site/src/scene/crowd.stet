// The campers, each wherever their morning has taken them.
import ../rules/campers { Camper, cold_below, lukewarm_below, weak_below }
import ../rules/choices { pitches }
import ../rules/morning { Morning }
import ./colours { pitch_colours }
import ./layout { floor }

const skins: List<Literal> = [
  "#f2c9a5", "#d9a47a", "#f6d5bb", "#9c6a47", "#ebbb94", "#c58c62", "#f3cdb0",
]

const hairs: List<Literal> = ["#3a2a20", "#b5602c", "#d9b45b", "#1f1b1a", "#6b4a2f", "#a9a59e"]

// Where a camper's feet are. Those who are further up the field are drawn smaller.
data Stance { x: Int, y: Int, scale: F64 = 1.0 }

fn stance(camper: Camper, now: Morning) -> Stance {
  shed = now.plan.shed
  tent = layout.tent_spot(shed, camper.pitch())
  match camper.stage {
    :in_tent => Stance { x: tent.x - 13, y: tent.y, scale: 0.0 }
    :queueing => in_shower_queue(camper, now)
    :undressing | :showering | :dressing => Stance {
      x: layout.cubicle_middle(shed, camper.place),
      y: floor - 4,
      scale: 1.35,
    }
    :queueing_for_sink => Stance {
      x: layout.porch_left(shed) - 16 - ahead_of(camper, now) * 20,
      y: floor - 42,
      scale: 0.75,
    }
    :washing_up => Stance {
      x: layout.bowl_middle(shed, camper.place) - 4,
      y: floor - 2,
      scale: 1.15,
    }
    :at_breakfast | :finished => Stance {
      x: tent.x - 26 + camper.id / pitches * 12,
      y: tent.y + 21,
      scale: 0.42,
    }
  }
}

// A long queue bunches up, so that its end stays in the picture.
fn in_shower_queue(camper: Camper, now: Morning) -> Stance {
  head = layout.porch_left(now.plan.shed) - 26
  length = min(now.headcount().queueing * 30, head - 10)
  Stance { x: head - ahead_of(camper, now) * length / now.headcount().queueing, y: floor + 3 }
}

fn ahead_of(camper: Camper, now: Morning) -> Int {
  now.campers.count(
    other => other.stage == camper.stage and (other.since, other.id) < (camper.since, camper.id)
  )
}

fn is_fed_up(camper: Camper) -> Bool { camper.stage == :queueing and camper.has_waited_too_long() }

// What someone under the shower has to say about it.
fn remark(camper: Camper, now: Morning) -> Str? {
  if camper.stage != :showering { return none }
  temperature = try now.temperature
  if temperature < cold_below { return "Ych a fi!" }
  if temperature < lukewarm_below { return "Brr!" }
  if now.pressure < weak_below { "A dribble!" } else { none }
}

pub view Crowd(now: Morning) {
  for camper in now.campers key camper.id {
    at = stance(camper, now)
    said = remark(camper, now)
    <g
      class="camper {camper.stage.name}"
      style.transform="translate({at.x}px, {at.y}px) scale({at.scale})"
    >
      <title>"{camper.name()}, from pitch {camper.pitch()}"</title>
      <Figure camper={camper} is_glum={said is not none or is_fed_up(camper)}/>
      if said is some(words) { <Bubble words={words}/> }
    </g>
  }
}

view Figure(camper: Camper, is_glum: Bool) {
  skin = skins[camper.id % skins.size]
  hair = hairs[camper.id % hairs.size]
  is_dressed = camper.stage != :showering

  <path
    d="M-4-2v-20M4-2v-20"
    stroke={if is_dressed { "#3c4a5e" } else { skin }}
    stroke-width="6"
    stroke-linecap="round"
  />
  if camper.id % 3 == 1 {
    <rect x="-9.5" y="-60" width="19" height="20" rx="6" fill={hair}/>
  }
  <rect
    x="-10"
    y="-47"
    width="20"
    height="29"
    rx="7"
    fill={if is_dressed { pitch_colours[camper.pitch() - 1] } else { skin }}
  />
  if camper.stage == :queueing {
    <path d="M3-48h6l2 20H4z" fill="#fbfaf4"/>
    <path d="M4-32h6.6" stroke="#3d7fc1" stroke-width="1.5"/>
  }
  <circle cy="-55" r="8.5" fill={skin}/>
  <path d="M-9-55a9 9.5 0 0 1 18 0q-5-2-7-6q-4 5-11 6z" fill={hair}/>
  <path d="M-3-54.5h.1M3.5-54.5h.1" stroke="#2b2320" stroke-width="1.9" stroke-linecap="round"/>
  <path
    d={if is_glum { "M-2.5-49.5q3-3 6 0" } else { "M-2.5-51q3 3 6 0" }}
    fill="none"
    stroke="#7a3b2e"
    stroke-linecap="round"
  />
}

view Bubble(words: Str) {
  <g class="bubble">
    <path
      d="M-20-83h40a6 6 0 0 1 0 13H10l-4 5v-5h-26a6 6 0 0 1 0-13z"
      fill="#fff"
      stroke="#59616d"
      stroke-width="0.8"
    />
    <text y="-73.5" font-size="8.5" font-weight="700" text-anchor="middle" fill="#1d4f7c">
      {words}
    </text>
  </g>
}
