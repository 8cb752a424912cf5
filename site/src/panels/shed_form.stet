// What goes in the shed.
import ../design
import ../rules/choices { Cubicles, Shed, cubicle_counts }
import ../rules/equipment { ColdTank, Head, HotTank, Sink, Timer }
import ./heaters { Heaters, RoomHeaters }
import ./picker { Option, Picker }

pub view ShedForm() {
  shed = design.shed
  has_hot_tank = not shed.heater.is_instant()
  does_pump_fit = ColdTank.all.all(tank => design.built.allows_tank(tank))

  <Picker
    name="cubicles"
    title="Cubicles"
    options={cubicle_counts.map(value => Option<Cubicles> { value, label: "{value}" })}
    chosen={shed.cubicles}
    on.pick={design.set_shed(Shed { ..design.shed, cubicles: value })}
  />
  <Picker
    name="head"
    title="Shower heads"
    options={Head.all.map(value => Option {
      value,
      label: value.label,
      hint: "{value.flow} L/min",
    })}
    chosen={shed.head}
    on.pick={design.set_shed(Shed { ..design.shed, head: value })}
  />
  <Picker
    name="timer"
    title="Timers"
    options={Timer.all.map(value => Option { value, label: value.label })}
    chosen={shed.timer}
    on.pick={design.set_shed(Shed { ..design.shed, timer: value })}
  />
  <Heaters/>
  <Picker
    name="hot-tank"
    title="Hot tank"
    note={if has_hot_tank { "" } else { "An instant heater has none" }}
    is_disabled={not has_hot_tank}
    options={HotTank.all.map(value => Option { value, label: "{value.litres} L" })}
    chosen={shed.hot_tank}
    on.pick={design.set_shed(Shed { ..design.shed, hot_tank: value })}
  />
  <Picker
    name="cold-tank"
    title="Cold tank"
    note={
      if does_pump_fit {
        "With a pump, to help a thin pipe"
      } else {
        "Its pump would overload the cable"
      }
    }
    options={ColdTank.all.map(value => Option {
      value,
      label: if value == :no_tank { "None" } else { "{value.litres} L" },
      is_ruled_out: not design.built.allows_tank(value),
    })}
    chosen={shed.cold_tank}
    on.pick={design.set_shed(Shed { ..design.shed, cold_tank: value })}
  />
  <Picker
    name="sink"
    title="Washing-up sink"
    options={Sink.all.map(value => Option { value, label: value.label })}
    chosen={shed.sink}
    on.pick={design.set_shed(Shed { ..design.shed, sink: value })}
  />
  <RoomHeaters/>
}
