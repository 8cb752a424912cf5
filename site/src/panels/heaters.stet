// The choice of heater, and the cable that limits it.
import ../design
import ../rules/cable { Budget }
import ../rules/choices { Shed }
import ../rules/equipment { Heater }
import ../words { amps, pounds }

pub view Heaters() {
  <fieldset class="picker">
    <legend>"Heater"</legend>
    <CableMeter/>
    <div class="tiles heaters">
      for heater in Heater.all { <HeaterTile heater={heater}/> }
    </div>
  </fieldset>
}

view HeaterTile(heater: Heater) {
  is_allowed = design.built.allows_heater(heater)

  <label class="tile" class.ruled-out={not is_allowed}>
    <input
      type="radio"
      name="heater"
      aria-label="Heater: {heater.label}"
      aria-describedby="about-{heater.name}"
      disabled={not is_allowed}
      checked={design.built.heater == heater}
      on.change={design.set_shed(Shed { ..design.shed, heater })}
    />
    <span>{heater.label}</span>
    <small id="about-{heater.name}">
      "{amps(heater.load)} · {if is_allowed { pounds(heater.price) } else { "ruled out" }}"
    </small>
  </label>
}

pub view CableMeter() {
  budget = design.built.budget()
  Budget { cable, hookups, heater, room_heater, .. } = budget
  percent_a_watt = 100.0 / F64(max(cable, budget.load()))

  <div class="cable-meter" class.overloaded={design.built.is_overloaded()}>
    <div class="cable-bar" aria-hidden="true">
      <span class="hookups" style.width="{F64(hookups) * percent_a_watt}%">"Hookups"</span>
      <span class="extras" style.width="{F64(budget.lights_and_pump()) * percent_a_watt}%"></span>
      <span class="heater" style.width="{F64(heater.taken) * percent_a_watt}%">
        if heater.taken * 6 > cable { "Heater" }
      </span>
      <span class="room" style.width="{F64(room_heater.taken) * percent_a_watt}%">
        if room_heater.taken * 8 > cable { "Room" }
      </span>
    </div>
    <small>
      if design.built.is_overloaded() {
        "The {design.field.cable.amps} A cable is {amps(budget.excess())} over, even with no heater."
      } else {
        "The {design.field.cable.amps} A cable has {amps(heater.left)} left for a heater."
      }
      if room_heater.taken > 0 { " The room heater takes {amps(room_heater.taken)} of that." }
    </small>
  </div>
}
