// How the whole morning goes, in a sentence and five figures.
import ../design
import ../rules/clock { time_of_day }
import ../rules/outcome { Complaint, Outcome }
import ../rules/running_cost { total_pence }
import ../rules/shopping { total_price }
import ../words { bar, headline, minutes, pounds, pounds_and_pence }
import ./alerts { Alerts }

pub view Verdict() {
  verdict = design.verdict

  <div class="verdict">
    <header role="status">
      <h2>{headline(verdict)}</h2>
      for complaint in Complaint.all {
        if verdict.count(complaint) > 0 {
          <span class="badge complaint-{complaint.name}">
            "{complaint.label} × {verdict.count(complaint)}"
          </span>
        }
      }
      if verdict.cut_short > 0 {
        <span class="badge">"stopped by the timer × {verdict.cut_short}"</span>
      }
    </header>
    <Figures verdict={verdict}/>
    <Alerts/>
  </div>
}

view Figures(verdict: Outcome) {
  <dl>
    <Figure label="First lukewarm" is_bad={verdict.first_lukewarm is not none}>
      if verdict.first_lukewarm is some(first) {
        "{time_of_day(first.tick)}, {first.name}"
      } else {
        "Never"
      }
    </Figure>
    <Figure label="Longest wait" is_bad={verdict.count(:long_wait) > 0}>
      {minutes(verdict.longest_wait)}
    </Figure>
    <Figure label="Weakest shower" is_bad={verdict.count(:weak) > 0}>
      {verdict.lowest_pressure.map(lowest => bar(lowest)) else "None"}
    </Figure>
    <Figure label="Equipment">{pounds(total_price(design.built))}</Figure>
    <Figure label="Running cost">"{pounds_and_pence(total_pence(design.charges))} a day"</Figure>
  </dl>
}

view Figure(label: Str, children: view(), is_bad: Bool = false) {
  <div><dt>{label}</dt><dd class.is-bad={is_bad}>children()</dd></div>
}
