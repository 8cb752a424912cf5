// The drawing of one moment, from the back to the front.
import ../rules/clock { time_of_day }
import ../rules/morning { Morning }
import ./building { Building, Doors }
import ./crowd { Crowd }
import ./landscape { Hills, Sky, Tents }
import ./layout
import ./outlets { Showers, Sinks }
import ./pipes { Pipework }
import ./plant { Plant }
import ./wall_heater { WallHeater }

pub view Scene(now: Morning) {
  shed = now.plan.shed

  <svg
    class="scene"
    viewBox="0 0 {layout.width} {layout.height}"
    role="img"
    aria-label="The field and a cutaway of the shed at {time_of_day(now.tick)}"
  >
    <Sky tick={now.tick}/>
    <Hills/>
    <Tents shed={shed} hookups={now.plan.field.hookups}/>
    <Building shed={shed}/>
    <Pipework now={now}/>
    <Plant now={now}/>
    <WallHeater now={now}/>
    <Showers now={now}/>
    <Crowd now={now}/>
    <Doors shed={shed}/>
    <Sinks now={now}/>
  </svg>
}
