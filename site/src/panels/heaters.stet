// The choice of heater, and the cable that limits it.
import ../design
import ../rules/choices { Shed }
import ../rules/equipment { Heater }
import ../words { amps, pounds }

pub view Heaters() {
  <fieldset class="picker">
    <legend>"Heater"</legend>
    <CableMeter/>
    <div class="tiles heaters">
      for heater in Heater.all { <HeaterTile heater={heater}/> }
    </div>
  </fieldset>
}

view HeaterTile(heater: Heater) {
  is_allowed = design.built.budget().allows(heater)

  <label class="tile" class.ruled-out={not is_allowed}>
    <input
      type="radio"
      name="heater"
      aria-label="Heater: {heater.label}"
      aria-describedby="about-{heater.name}"
      disabled={not is_allowed}
      checked={design.built.heater == heater}
      on.change={design.set_shed(Shed { ..design.shed, heater })}
    />
    <span>{heater.label}</span>
    <small id="about-{heater.name}">
      "{amps(heater.load)} · {if is_allowed { pounds(heater.price) } else { "ruled out" }}"
    </small>
  </label>
}

pub view CableMeter() {
  budget = design.built.budget()
  heater_load = design.built.heater?.load else 0
  room_heater = design.built.shed.room_heater
  percent_a_watt = 100.0 / F64(max(budget.cable, budget.hookups + budget.lights_and_pump))

  <div class="cable-meter" class.overloaded={budget.spare() < 0}>
    <div class="cable-bar" aria-hidden="true">
      <span class="hookups" style.width="{F64(budget.hookups) * percent_a_watt}%">"Hookups"</span>
      <span class="extras" style.width="{F64(budget.lights_and_pump) * percent_a_watt}%"></span>
      <span class="heater" style.width="{F64(heater_load) * percent_a_watt}%">
        if heater_load * 6 > budget.cable { "Heater" }
      </span>
      <span class="room" style.width="{F64(room_heater.load) * percent_a_watt}%">
        if room_heater.load * 8 > budget.cable { "Room" }
      </span>
    </div>
    <small>
      if budget.spare() < 0 {
        "The {design.field.cable.amps} A cable is {amps(-budget.spare())} over, even with no heater."
      } else {
        "The {design.field.cable.amps} A cable has {amps(budget.spare())} left for a heater."
      }
      if room_heater != :unheated { " The room heater takes {amps(room_heater.load)} of that." }
    </small>
  </div>
}
