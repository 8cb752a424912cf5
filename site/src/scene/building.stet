// The shed itself, with its front wall cut away.
import ../rules/plan { Fittings }
import ./layout { ceiling, cubicle_width, floor, plant_left, plant_right, ridge }

pub view Building(shed: Fittings) {
  left = layout.wall_left(shed)
  inside = floor - ceiling

  <defs>
    <pattern
      id="tiles"
      width="11"
      height="11"
      x={plant_left}
      y={floor}
      patternUnits="userSpaceOnUse"
    >
      <rect width="11" height="11" fill="#f2f7f6"/>
      <path d="M0 11V0h11" fill="none" stroke="#d3e0df"/>
    </pattern>
    <pattern id="boards" width="16" height="16" patternUnits="userSpaceOnUse">
      <rect width="16" height="16" fill="#ecdcbd"/>
      <path d="M0 0v16" stroke="#d9c49d" stroke-width="2"/>
    </pattern>
  </defs>
  if shed.sink.bowls > 0 { <Porch left={layout.porch_left(shed)} right={left}/> }
  <path
    d="M{left - 6} {ceiling}L{left + 30} {ridge}H{plant_right - 6}L{plant_right + 6} {ceiling}z"
    fill="#cdb58c"
  />
  <rect x={left} y={ceiling} width={plant_left - left} height={inside} fill="url(#tiles)"/>
  <rect
    x={plant_left}
    y={ceiling}
    width={plant_right - plant_left}
    height={inside}
    fill="url(#boards)"
  />
  <Sign x={(left + plant_left) / 2 + 24}/>
  for cubicle in 1..=shed.cubicles {
    <rect
      x={left + cubicle * cubicle_width - 2}
      y={ceiling}
      width="4"
      height={inside}
      fill="#a98c63"
    />
  }
  <path
    d="M{left} {floor}V{ceiling}H{plant_right}V{floor}"
    fill="none"
    stroke="#7a5636"
    stroke-width="8"
  />
  <path
    d="M{left - 14} {ceiling + 6}L{left + 28} {ridge}H{plant_right - 4}L{plant_right + 12} {ceiling + 6}"
    fill="none"
    stroke="#4b5563"
    stroke-width="11"
    stroke-linejoin="round"
  />
  <Slab left={layout.porch_left(shed) - 8}/>
}

view Slab(left: Int) {
  <rect x={left} y={floor} width={plant_right + 76 - left} height="13" rx="2" fill="#aaa9a1"/>
}

view Sign(x: Int) {
  <g transform="translate({x} 124)" text-anchor="middle" fill="#fdf8e9">
    <rect x="-36" y="-17" width="72" height="36" rx="4" fill="#2f6b4f"/>
    <text y="-2" font-size="12" font-weight="700">"Cawodydd"</text>
    <text y="12" font-size="11">"Showers"</text>
  </g>
}

view Porch(left: Int, right: Int) {
  <path d="M{left} {floor}V204L{right} 186V{floor}z" fill="#e3d0ab" opacity="0.85"/>
  <path d="M{left} {floor}V204" stroke="#7a5636" stroke-width="5"/>
  <path d="M{left - 10} 206L{right} 186" stroke="#4b5563" stroke-width="7" stroke-linecap="round"/>
}

// The doors are drawn after the campers, who stand behind them.
pub view Doors(shed: Fittings) {
  for cubicle in 0..shed.cubicles {
    <g class="door" transform="translate({layout.cubicle_middle(shed, cubicle)} {floor})">
      <rect x="-40" y="-54" width="80" height="40" rx="3" fill="#4f8a70"/>
      <path d="M-24-54v40M-8-54v40M8-54v40M24-54v40" stroke="#43785f"/>
      <circle cy="-34" r="9" fill="#fdf8e9"/>
      <text y="-30" font-size="12" font-weight="700" text-anchor="middle" fill="#2f6b4f">
        "{cubicle + 1}"
      </text>
    </g>
  }
}
