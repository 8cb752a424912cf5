// The choices of heater and room heater, and the cable that limits them.
import ../design
import ../rules/cable { Budget }
import ../rules/choices { Shed }
import ../rules/equipment { Heater, RoomHeater }
import ../rules/plan { Plan }
import ../words { amps, pounds }
import ./picker { Option, Picker, Tile }

pub view Heaters() {
  <fieldset class="picker">
    <legend>"Heater"</legend>
    <CableMeter/>
    <div class="tiles heaters">
      for heater in Heater.all {
        <Tile
          name="heater"
          title="Heater"
          option={heater_option(heater, design.built)}
          chosen={design.shed.heater}
          hint_id="about-{heater.name}"
          on.pick={design.set_shed(Shed { ..design.shed, heater: value })}
        />
      }
    </div>
  </fieldset>
}

pub view RoomHeaters() {
  <Picker
    name="room-heater"
    title="Room heater"
    note="For Easter and October"
    options={RoomHeater.all.map(value => room_heater_option(value, design.built))}
    chosen={design.shed.room_heater}
    on.pick={design.set_shed(Shed { ..design.shed, room_heater: value })}
  />
}

fn heater_option(value: Heater, built: Plan) -> Option<Heater> {
  rated_option(value, value.label, value.load, value.price, built.allows_heater(value))
}

fn room_heater_option(value: RoomHeater, built: Plan) -> Option<RoomHeater> {
  if value == :unheated { return Option { value, label: value.label } }
  rated_option(value, value.label, value.load, value.price, built.allows_room_heater(value))
}

fn rated_option<T>(take value: T, label: Str, watts: Int, price: Int, fits: Bool) -> Option<T> {
  hint = "{amps(watts)} · {if fits { pounds(price) } else { "ruled out" }}"
  Option { value, label, hint, is_ruled_out: not fits }
}

pub view CableMeter() {
  budget = design.built.budget()
  Budget { cable, hookups, heater, room_heater, .. } = budget
  percent_a_watt = 100.0 / F64(max(cable, budget.load()))

  <div class="cable-meter" class.overloaded={design.built.is_overloaded()}>
    <div class="cable-bar" aria-hidden="true">
      <span class="hookups" style.width="{F64(hookups) * percent_a_watt}%">"Hookups"</span>
      <span class="extras" style.width="{F64(budget.lights_and_pump()) * percent_a_watt}%"></span>
      <span class="heater" style.width="{F64(heater.taken) * percent_a_watt}%">
        if heater.taken * 6 > cable { "Heater" }
      </span>
      <span class="room" style.width="{F64(room_heater.taken) * percent_a_watt}%">
        if room_heater.taken * 8 > cable { "Room" }
      </span>
    </div>
    <small>
      if design.built.is_overloaded() {
        "The {design.field.cable.amps} A cable is {amps(budget.excess())} over, even with no heater."
      } else {
        "The {design.field.cable.amps} A cable has {amps(heater.left)} left for a heater."
      }
      if room_heater.taken > 0 { " The room heater takes {amps(room_heater.taken)} of that." }
    </small>
  </div>
}
