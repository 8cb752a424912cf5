// How the whole morning goes, in a sentence and five figures.
import ../design
import ../rules/clock { time_of_day }
import ../rules/equipment { pump_load }
import ../rules/outcome { Complaint, Outcome }
import ../rules/running_cost { total_pence }
import ../rules/shopping { total_price }
import ../words { amps, bar, headline, minutes, pounds, pounds_and_pence, shortfall }

pub view Verdict() {
  verdict = design.verdict

  <div class="verdict">
    <header role="status">
      <h2>{headline(verdict)}</h2>
      for complaint in Complaint.all {
        if verdict.count(complaint) > 0 {
          <span class="badge complaint-{complaint.name}">
            "{complaint.label} × {verdict.count(complaint)}"
          </span>
        }
      }
      if verdict.cut_short > 0 {
        <span class="badge">"stopped by the timer × {verdict.cut_short}"</span>
      }
    </header>
    <Figures verdict={verdict}/>
    <TankRuledOut/>
    <HeaterRuledOut/>
    <RoomHeaterRuledOut/>
  </div>
}

view Figures(verdict: Outcome) {
  <dl>
    <Figure label="First lukewarm" is_bad={verdict.first_lukewarm is not none}>
      if verdict.first_lukewarm is some(first) {
        "{time_of_day(first.tick)}, {first.name}"
      } else {
        "Never"
      }
    </Figure>
    <Figure label="Longest wait" is_bad={verdict.count(:long_wait) > 0}>
      {minutes(verdict.longest_wait)}
    </Figure>
    <Figure label="Weakest shower" is_bad={verdict.count(:weak) > 0}>
      {verdict.lowest_pressure.map(lowest => bar(lowest)) else "None"}
    </Figure>
    <Figure label="Equipment">{pounds(total_price(design.built))}</Figure>
    <Figure label="Running cost">"{pounds_and_pence(total_pence(design.charges))} a day"</Figure>
  </dl>
}

view Figure(label: Str, children: view(), is_bad: Bool = false) {
  <div><dt>{label}</dt><dd class.is-bad={is_bad}>children()</dd></div>
}

view TankRuledOut() {
  wanted = design.shed.cold_tank

  if design.built.shed.cold_tank == wanted { return }

  spare = design.built.budget().pump.left

  <p class="alert danger" role="alert">
    if spare < 0 {
      "The {wanted.litres} L cold tank is ruled out, since the cable is {amps(-spare)} over without its pump."
    } else {
      (needed, left) = shortfall(pump_load, spare)
      "The {wanted.litres} L cold tank is ruled out. Its pump needs {needed}, and the hookups and lights leave {left}."
    }
  </p>
}

view HeaterRuledOut() {
  if design.built.heater is not none { return }

  wanted = design.shed.heater
  spare = design.built.budget().heater.left

  <p class="alert danger" role="alert">
    if spare < 0 {
      "Every heater is ruled out, since the cable is {amps(-spare)} over without one. It needs fewer or smaller hookups, or a bigger cable."
    } else {
      (needed, left) = shortfall(wanted.load, spare)
      "The {wanted.label} is ruled out. It needs {needed}, and the cable has {left} left. The showers run cold until you pick another heater or free some power."
    }
  </p>
}

view RoomHeaterRuledOut() {
  wanted = design.shed.room_heater

  if design.built.shed.room_heater == wanted { return }

  spare = design.built.budget().room_heater.left

  <p class="alert danger" role="alert">
    if spare < 0 {
      "The {wanted.label} room heater is ruled out, since the cable is {amps(-spare)} over without it."
    } else {
      (needed, left) = shortfall(wanted.load, spare)
      "The {wanted.label} room heater is ruled out. It needs {needed}, and the hookups and the rest of the shed leave {left}."
    }
  </p>
}
