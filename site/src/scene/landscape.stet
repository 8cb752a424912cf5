// The hills, the field and the tents.
import ../rules/choices { pitches }
import ../rules/clock { last_tick }
import ../rules/plan { Fittings }
import ./colours { pitch_colours }
import ./layout { ground, height, width }

pub view Sky(tick: Int) {
  risen = F64(tick) / F64(last_tick)

  <defs>
    <linearGradient id="day" x2="0" y2="1">
      <stop offset="0" stop-color="#8fc3e6"/>
      <stop offset="1" stop-color="#e4f1f2"/>
    </linearGradient>
    <linearGradient id="dawn" x2="0" y2="1">
      <stop offset="0" stop-color="#8d9fd0"/>
      <stop offset="0.7" stop-color="#fbd3a8"/>
    </linearGradient>
  </defs>
  <rect width={width} height="200" fill="url(#day)"/>
  <rect width={width} height="200" fill="url(#dawn)" opacity={max(1.0 - risen * 1.7, 0.0)}/>
  <g transform="translate({235.0 + risen * 150.0} {104.0 - risen.sqrt() * 74.0})" fill="#fff3c2">
    <circle r="34" opacity="0.35"/>
    <circle r="20"/>
  </g>
  <Cloud x={20.0 + risen * 90.0} y={36}/>
  <Cloud x={520.0 + risen * 130.0} y={28}/>
  <Cloud x={800.0 + risen * 70.0} y={46}/>
}

view Cloud(x: F64, y: Int) {
  <path
    transform="translate({x} {y})"
    d="M0 12a10 10 0 0 1 12-12a17 17 0 0 1 32-3a12 12 0 0 1 20 6a7 7 0 0 1 4 9z"
    fill="#fff"
    opacity="0.75"
  />
}

pub view Hills() {
  <path
    d="M0 104l62-34 34 16 48-30 58 44 44 14 70-26 46 12 76-42 40 24 30-8 92 40 110-26 90 10 84-34 60 30 56-12V200H0z"
    fill="#93a3b8"
  />
  <path d="M144 56l-8 30 22 20-6 22 50-28zM438 58l-10 32 18 18-4 24 36-50z" fill="#8091aa"/>
  <path d="M0 138q90-38 210-10t250-8 290 4 250-12V220H0z" fill="#86a877"/>
  <path
    d="M70 124q30 22 10 50M250 136q-16 18 8 36M440 123q30 20 24 50"
    fill="none"
    stroke="#648a5c"
    stroke-width="3"
    stroke-dasharray="1 4"
    stroke-linecap="round"
  />
  <Farmhouse/>
  <Sheep x={296} y={150}/>
  <Sheep x={322} y={144}/>
  <Sheep x={372} y={152}/>
  <Sheep x={30} y={148}/>
  <Sheep x={968} y={142}/>
  <path d="M0 168q200-14 460-2t540-6V{ground}H0z" fill="#a3c478"/>
  <path
    d="M0 168q200-14 460-2t540-6"
    fill="none"
    stroke="#8b8d85"
    stroke-width="7"
    stroke-dasharray="9 1.5 5 1.5"
  />
  <path d="M0 272q240-18 520 0t480-8V{ground}H0z" fill="#93b96a"/>
  <path d="M0 326q300-8 760 0v19H0z" fill="#d8cba6"/>
  <rect y={ground} width={width} height={height - ground} fill="#5d4636"/>
  <rect y={ground - 5} width={width} height="8" fill="#6c9a4c"/>
}

view Farmhouse() {
  <g transform="translate(132 140)">
    <circle cx="-10" cy="-10" r="11" fill="#587f52"/>
    <path d="M0 0v-15h36v6h16V0z" fill="#f8f5ec"/>
    <path d="M-2-15l4-8h1v-4h4v4h22v-4h4v4h1l4 8zM36-9v-5h14l4 5z" fill="#59616d"/>
    <path d="M5-11h5v5H5zM26-11h5v5h-5z" fill="#59616d"/>
    <path d="M15 0v-9h6v9z" fill="#b5432f"/>
  </g>
}

view Sheep(x: Int, y: Int) {
  <g transform="translate({x} {y})">
    <path d="M-4 2v5M4 2v5" stroke="#3d3a36" stroke-width="1.4"/>
    <ellipse rx="7.5" ry="4.8" fill="#fbfaf4"/>
    <ellipse cx="-8" cy="1" rx="2.4" ry="3" fill="#3d3a36"/>
  </g>
}

pub view Tents(shed: Fittings, hookups: Int) {
  for pitch in 1..=pitches {
    spot = layout.tent_spot(shed, pitch)
    <g class="tent" transform="translate({spot.x} {spot.y})">
      <ellipse rx="38" ry="4" fill="#000" opacity="0.1"/>
      <path d="M-32 0l19-34h26L33 0z" fill={pitch_colours[pitch - 1]}/>
      <path d="M-13-34h26L33 0H5z" fill="#fff" opacity="0.22"/>
      <path d="M-21 0l8-24 8 24z" fill="#000" opacity="0.45"/>
      <text x="10" y="-12" font-size="12" font-weight="700" text-anchor="middle" fill="#fff">
        "{pitch}"
      </text>
      if pitch <= hookups {
        <g class="hookup">
          <path d="M-37 0v-12" stroke="#666" stroke-width="2"/>
          <rect x="-40.5" y="-19" width="7" height="8" rx="1.5" fill="#f4c542" stroke="#666"/>
        </g>
      }
    </g>
  }
}
