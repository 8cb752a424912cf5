// The heater and the tanks.
import ../rules/equipment { ColdTank, Heater, HotTank }
import ../rules/morning { Morning }
import ../rules/water { Water }
import ../words { degrees }
import ./colours { water_colour }
import ./layout { floor }

// The hot tank or the instant heater is centred here.
pub const middle = 843

table tank_size(tank: HotTank) -> (Int, Int) {
  :small  => (46, 70)
  :medium => (54, 96)
  :large  => (62, 112)
  :huge   => (80, 128)
}

fn cold_tank_width(tank: ColdTank) -> Int { 36 + tank.litres / 7 }

pub fn pump_x(tank: ColdTank) -> Int { 898 - cold_tank_width(tank) - 17 }

pub view Plant(now: Morning) {
  if now.plan.shed.has_pump() {
    <LoftTank tank={now.plan.shed.cold_tank} water={now.water}/>
  }
  if now.plan.hot_tank is some(tank) {
    <Cylinder tank={tank} layers={now.hot_water.temperatures()}/>
  }
  if now.plan.heater is some(heater) {
    <g class="heater heater-{heater.name}" class.is-on={now.hot_water.is_heating}>
      <Heating heater={heater}/>
    </g>
  } else {
    <g
      class="no-heater"
      transform="translate({middle} 268)"
      font-size="12"
      font-weight="700"
      text-anchor="middle"
      fill="#b5432f"
    >
      <rect
        x="-34"
        y="-46"
        width="68"
        height="100"
        rx="10"
        fill="none"
        stroke="#b5432f"
        stroke-width="2"
        stroke-dasharray="6 5"
      />
      <text>"Heater"</text>
      <text y="15">"ruled out"</text>
    </g>
  }
}

view LoftTank(tank: ColdTank, water: Water) {
  wide = cold_tank_width(tank)
  depth = 42.0 * F64(water.stored) / F64(water.capacity)

  <g class="cold-tank" transform="translate({898 - wide} 155)">
    <rect y="-48" width={wide} height="48" fill="#eef3f5"/>
    <rect y={-depth} width={wide} height={depth} fill="#7db6e8"/>
    <path
      d="M0-48V0h{wide}v-48"
      fill="none"
      stroke="#39414b"
      stroke-width="3"
      stroke-linejoin="round"
    />
    <text x={wide / 2} y="-16" font-size="12" font-weight="700" text-anchor="middle" fill="#16324a">
      "{water.stored_litres()} L"
    </text>
  </g>
  <g transform="translate({pump_x(tank)} 145)">
    <circle r="10" fill="#2f6b4f"/>
    <path d="M-6-4H6L0 7z" fill="#fff"/>
  </g>
}

// `layers` are temperatures, from the bottom up.
view Cylinder(tank: HotTank, layers: List<Int>) {
  (wide, tall) = tank_size(tank)

  <linearGradient id="layers" x2="0" y1="1" y2="0">
    for at, layer in layers key at {
      colour = water_colour(layer)
      <stop
        offset={(F64(at) + 0.5) / F64(layers.size)}
        stop-color="rgb({colour.red} {colour.green} {colour.blue})"
      />
    }
  </linearGradient>
  <g
    class="hot-tank"
    transform="translate({middle} {floor - 3 - tall})"
    text-anchor="middle"
    fill="#fff"
  >
    <rect
      x={-wide / 2}
      width={wide}
      height={tall}
      rx="13"
      fill="url(#layers)"
      stroke="#fbfaf4"
      stroke-width="5"
    />
    <rect
      x={-wide / 2 - 3}
      y="-3"
      width={wide + 6}
      height={tall + 6}
      rx="16"
      fill="none"
      stroke="#77808c"
      stroke-width="1.5"
    />
    <g
      stroke="#3b3226"
      stroke-opacity="0.55"
      stroke-width="2.5"
      paint-order="stroke"
      stroke-linejoin="round"
    >
      <text y="21" font-size="13" font-weight="700">{degrees(layers.last() else 0)}</text>
      <text y="36" font-size="11">"{tank.litres} L"</text>
    </g>
  </g>
}

view Heating(heater: Heater) {
  match heater.kind {
    :immersion => for element in 0..heater.output / 3000 {
      <path class="element" d="M{middle + 17} {322 - element * 7}h-31a1.8 1.8 0 0 1 0-3.6h31"/>
    }
    :heat_pump => {
      <Coil/>
      <HeatPump/>
    }
    :gas_boiler => {
      <Coil/>
      <path d="M934 317v-39M943 232v-24h10" fill="none" stroke="#77808c" stroke-width="4"/>
      <WallBox x={945} heater={heater}/>
      <Bottles/>
    }
    :electric_instant => <WallBox x={middle} heater={heater}/>
    :gas_instant => {
      <path d="M{middle + 12} 236v-22H934" fill="none" stroke="#9aa1ab" stroke-width="7"/>
      <WallBox x={middle} heater={heater}/>
      <Bottles/>
    }
  }
}

view Coil() {
  <path class="element" d="M934 298H{middle - 14}l28 6-28 6 28 6H934"/>
}

view HeatPump() {
  <g transform="translate(961 308)">
    <rect
      x="-30"
      y="-27"
      width="60"
      height="53"
      rx="4"
      fill="#eef0ee"
      stroke="#77808c"
      stroke-width="1.5"
    />
    <circle r="20" fill="#4b5563"/>
    <path
      class="fan"
      d="M0 0q-12-18 4-17zM0 0q21-2 13 12zM0 0q-9 19-17 5z"
      fill="#dfe4e8"
      stroke="#dfe4e8"
      stroke-width="2"
    />
  </g>
}

view WallBox(x: Int, heater: Heater) {
  <g transform="translate({x} 256)">
    <rect
      x="-20"
      y="-27"
      width="40"
      height="56"
      rx="5"
      fill="#fbfaf4"
      stroke="#77808c"
      stroke-width="1.5"
    />
    <rect x="-11" y="-18" width="22" height="24" rx="4" fill="#39414b"/>
    if heater.burns_gas() {
      <path class="flame" d="M0-15q9 10 6 15a7 6 0 0 1-12 0q-2-4 2-8q1 3 2 2q2-3 2-9z"/>
    } else {
      <path class="flame" d="M2-16l-8 12h5l-1 8 8-12h-5z"/>
    }
    <text y="21" font-size="9.5" font-weight="700" text-anchor="middle" fill="#39414b">
      "{F64(heater.output) / 1000.0} kW"
    </text>
  </g>
}

view Bottles() {
  for x in [960, 982] {
    <g transform="translate({x} {floor})" fill="#d9482b">
      <rect x="-10" y="-40" width="20" height="40" rx="7"/>
      <path d="M-5-38v-8H5v8" fill="none" stroke="#d9482b" stroke-width="2.5"/>
      <text y="-16" font-size="8" font-weight="700" text-anchor="middle" fill="#fff">"LPG"</text>
    </g>
  }
}
