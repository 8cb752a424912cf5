// The pipework and the cable, from the farm to the mixing valve.
import ../rules/morning { Morning }
import ../rules/plan { Plan }
import ../words { amps, bar }
import ./colours { water_colour }
import ./layout { rail }
import ./plant

const main_depth = 369
const cable_depth = 390
const cold_column = 897
const valve_x = 768

// `temperature` colours the pipe, and dashes run along it from its start while water is moving.
pub view Pipe(path: Str, temperature: Int, is_flowing: Bool, bore: F64 = 4.5) {
  colour = water_colour(temperature)

  <g fill="none" stroke-linejoin="round" stroke-linecap="round">
    <path d={path} stroke="rgb({colour.red} {colour.green} {colour.blue})" stroke-width={bore}/>
    if is_flowing {
      <path class="flowing" d={path} stroke="#fff" stroke-width="1.6" opacity="0.8"/>
    }
  </g>
}

pub view Pipework(now: Morning) {
  plan = now.plan
  cold = plan.field.season.mains_degrees * 10
  is_drawing = now.campers.any(camper => camper.has_tap_open())
  is_blending = now.temperature is not none
  bore = 2.5 + F64(plan.field.pipe_flow) / 5.0

  if plan.shed.sink.bowls > 0 { <SinkBranch now={now} cold={cold}/> }
  if plan.shed.has_pump() {
    pump = plant.pump_x(plan.shed.cold_tank)
    <Pipe
      path="M0 {main_depth}H909V100H886v8"
      temperature={cold}
      is_flowing={is_drawing or now.water.fall() > 0}
      bore={bore}
    />
    <Pipe
      path="M{pump + 24} 147H{pump}V{rail}H{valve_x}"
      temperature={cold}
      is_flowing={is_drawing}
    />
    if plan.heater is not none {
      <Pipe
        path="M{pump} {rail}H{cold_column}V324H{plant.middle}V290"
        temperature={cold}
        is_flowing={is_blending}
      />
    }
  } else {
    <Pipe
      path="M0 {main_depth}H{cold_column}V{rail}H{valve_x}"
      temperature={cold}
      is_flowing={is_drawing}
      bore={bore}
    />
    if plan.heater is not none {
      <Pipe
        path="M{cold_column} 324H{plant.middle}V290"
        temperature={cold}
        is_flowing={is_blending}
      />
    }
  }
  if plan.heater is not none {
    hot = now.hot_water.temperatures().last() else (now.temperature else cold)
    <Pipe
      path="M{plant.middle} 290V193H{valve_x}V{rail}"
      temperature={hot}
      is_flowing={is_blending}
    />
  }
  <Pipe
    path="M{valve_x} {rail}H{layout.cubicle_middle(plan.shed, 0)}"
    temperature={now.temperature else cold}
    is_flowing={is_blending}
  />
  if plan.heater is not none {
    <circle cx={valve_x} cy={rail} r="7" fill="#d5a843" stroke="#8d6c1f" stroke-width="2"/>
  }
  <text x="12" y={main_depth - 7} font-size="11" fill="#d6e8f7">
    "Pipe from the farm, {plan.field.pipe_flow} L/min"
  </text>
  <Gauge pressure={now.pressure}/>
  <Cable plan={plan}/>
}

// A hot tap carries on from the showers' pipe, and a cold one branches off before the mixing valve.
view SinkBranch(now: Morning, cold: Int) {
  shed = now.plan.shed
  start = if shed.sink.is_hot {
    "M{layout.cubicle_middle(shed, 0)} {rail}"
  } else {
    "M{valve_x + 6} {rail}v-10"
  }

  <Pipe
    path="{start}H{layout.wall_left(shed) + 9}V202h-17V308H{layout.bowl_middle(shed, shed.sink.bowls - 1)}"
    temperature={if shed.sink.is_hot { now.temperature else cold } else { cold }}
    is_flowing={now.campers.any(camper => camper.stage == :washing_up)}
    bore={3.5}
  />
}

// The needle sweeps 240 degrees for three bar, and the red is where a shower turns weak.
view Gauge(pressure: Int) {
  <g transform="translate({valve_x} 232)">
    <circle r="21" fill="#fff" stroke="#59616d" stroke-width="3"/>
    <path d="M-13 7.5A15 15 0 1 1 13 7.5" fill="none" stroke="#9cc9a8" stroke-width="4"/>
    <path d="M-13 7.5A15 15 0 0 1-14.8-2.6" fill="none" stroke="#d83a28" stroke-width="4"/>
    <path
      class="needle"
      d="M-2 2L0-17 2 2z"
      fill="#222"
      style.transform="rotate({pressure * 4 / 5 - 120}deg)"
    />
    <circle r="3" fill="#222"/>
    <text
      class="pressure"
      y="37"
      font-size="12"
      font-weight="700"
      text-anchor="middle"
      fill="#3b3226"
    >
      {bar(pressure)}
    </text>
  </g>
}

view Cable(plan: Plan) {
  <path
    d="M0 {cable_depth}H{valve_x}V316"
    fill="none"
    stroke="#e0a526"
    stroke-width="2.5"
    stroke-linejoin="round"
  />
  <text class="load" x="12" y={cable_depth - 5} font-size="11" fill="#f4d98f">
    "{plan.field.cable.amps} A cable, carrying {amps(plan.load())} with everything on"
  </text>
  <g transform="translate({valve_x} 302)">
    <rect
      x="-14"
      y="-15"
      width="28"
      height="30"
      rx="3"
      fill={if plan.is_overloaded() { "#d83a28" } else { "#77808c" }}
    />
    <path d="M2-10l-8 12h5l-1 8 8-12h-5z" fill="#f4c542"/>
  </g>
}
