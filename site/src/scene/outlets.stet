// The showers and the sinks, and the water that comes out of them.
import ../rules/campers { Camper, Stage, lukewarm_below }
import ../rules/equipment { Head, Timer }
import ../rules/morning { Morning }
import ../rules/pressure { full_flow_pressure }
import ../words { degrees }
import ./colours { water_colour }
import ./layout { floor, rail }
import ./pipes { Pipe }

table head_radius(head: Head) -> Int {
  :eco      => 7
  :standard => 11
  :drench   => 18
}

fn user_of(now: Morning, stage: Stage, place: Int) -> Camper? {
  now.campers.first_where(camper => camper.stage == stage and camper.place == place)
}

pub view Showers(now: Morning) {
  shed = now.plan.shed
  temperature = now.temperature else now.plan.field.season.mains_degrees * 10
  radius = head_radius(shed.head)

  for cubicle in 0..shed.cubicles {
    is_running = user_of(now, :showering, cubicle) is not none
    <g class="shower" transform="translate({layout.cubicle_middle(shed, cubicle)} {rail})">
      <Pipe path="M0 0v24" temperature={temperature} is_flowing={is_running}/>
      if is_running {
        <Spray radius={radius} temperature={temperature} pressure={now.pressure}/>
        <text
          class="temperature"
          x="6"
          y="17"
          font-size="11"
          font-weight="700"
          fill={if temperature < lukewarm_below { "#1d64a0" } else { "#b5432f" }}
        >
          {degrees(temperature)}
        </text>
      }
      <path d="M{-radius} 31q0-8 {radius}-8t{radius} 8z" fill="#77808c"/>
      <Dial timer={shed.timer}/>
      <rect x="-40" y={floor - rail - 4} width="80" height="4" fill="#c6d2d3"/>
    </g>
  }
}

// The jets fan out at full pressure, and close up to a dribble as it falls.
view Spray(radius: Int, temperature: Int, pressure: Int) {
  force = F64(min(pressure, full_flow_pressure)) / F64(full_flow_pressure)
  colour = water_colour(temperature)

  if temperature >= lukewarm_below {
    <g class="steam" fill="#dbe5e6">
      <circle cx="-24" cy="72" r="12"/>
      <circle cx="25" cy="62" r="13"/>
      <circle cx="-19" cy="50" r="9"/>
    </g>
  }
  <g
    class="spray"
    stroke="rgb({colour.red} {colour.green} {colour.blue})"
    stroke-width={1.1 + force}
    stroke-linecap="round"
    stroke-dasharray="{2.0 + force * 9.0} {14.0 - force * 9.0}"
  >
    for jet in -3..=3 {
      <path d="M{F64(jet * radius) / 3.5} {33 + jet.abs() % 2 * 3}L{F64(jet) * (F64(radius) / 3.5 + force * 7.0)} 150"/>
    }
  </g>
}

view Dial(timer: Timer) {
  minutes = timer.minutes else return

  <g class="timer" transform="translate(-26 20)">
    <rect x="-2" y="-12" width="4" height="4" fill="#59616d"/>
    <circle r="9" fill="#fff" stroke="#59616d" stroke-width="1.8"/>
    <text y="4" font-size="11" font-weight="700" text-anchor="middle" fill="#39414b">
      "{minutes}"
    </text>
  </g>
}

// The sinks are drawn after the campers, who stand behind them.
pub view Sinks(now: Morning) {
  shed = now.plan.shed
  cold = now.plan.field.season.mains_degrees * 10
  temperature = if shed.sink.is_hot { now.temperature else cold } else { cold }
  colour = water_colour(temperature)

  for bowl in 0..shed.sink.bowls {
    <g class="sink" transform="translate({layout.bowl_middle(shed, bowl)} {floor})">
      if user_of(now, :washing_up, bowl) is not none {
        <path
          class="spray"
          d="M10-48v14"
          stroke="rgb({colour.red} {colour.green} {colour.blue})"
          stroke-width="3"
          stroke-dasharray="6 2"
        />
        <circle cx="-9" cy="-38" r="7" fill="#fff" stroke="#3d7fc1" stroke-width="1.5"/>
        <path d="M-2-35a4 4 0 0 1 7-3a4 4 0 0 1 8 3z" fill="#fff"/>
      }
      <path d="M19-34v-15a4.5 4.5 0 0 0-9 0" fill="none" stroke="#77808c" stroke-width="2.5"/>
      <circle cx="19" cy="-40" r="3" fill={if shed.sink.is_hot { "#d83a28" } else { "#4694dc" }}/>
      <path d="M-17 0v-20M17 0v-20" stroke="#7a5636" stroke-width="4"/>
      <rect
        x="-22"
        y="-35"
        width="44"
        height="18"
        rx="3"
        fill="#fbfaf4"
        stroke="#9aa1ab"
        stroke-width="1.5"
      />
    </g>
  }
}
