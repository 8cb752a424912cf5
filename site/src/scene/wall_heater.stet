// The room heater, on its own stretch of wall between the cubicles and the plant room.
import ../rules/morning { Morning }
import ./layout { ceiling, dry_wall_width, floor, plant_left }

pub view WallHeater(now: Morning) {
  if not now.plan.shed.has_room_heater() { return }

  // The time switch goes off at ten, which is the morning's last moment.
  is_on = now.plan.runs_room_heater() and not now.is_over()
  size = now.plan.shed.room_heater.label

  <path d="M{plant_left} {ceiling + 4}V{floor}" stroke="#a98c63" stroke-width="4"/>
  <g
    class="room-heater"
    class.is-on={is_on}
    transform="translate({plant_left - dry_wall_width / 2} 226)"
  >
    <title>"{size} room heater, {if is_on { "on" } else { "off" }}"</title>
    <rect
      class="case"
      x="-15"
      y="-28"
      width="30"
      height="56"
      rx="4"
      fill="#fbfaf4"
      stroke="#77808c"
      stroke-width="1.5"
    />
    <rect class="reflector" x="-11" y="-24" width="22" height="36" rx="2"/>
    <path class="bars" d="M-6-20v28M0-20v28M6-20v28" stroke-width="2.5" stroke-linecap="round"/>
    <text y="23" font-size="9.5" font-weight="700" text-anchor="middle" fill="#39414b">{size}</text>
  </g>
}
