// The year's figures, which are both in its own panel and on the plumber's sheet.
import fields { Fields }
import icons { Icon }
import extra/data_table { Column, column }
import ../briefing
import ../design
import ../rules/appraisal { Day }
import ../words { lukewarm_time, minutes, out_of }

// Rows may repeat, so each is known by its position.
pub data Line { at: Int, day: Day }
pub Line is Fields

pub fn year_lines() -> List<Line> {
  days = design.appraisal.days
  List.filled_by(days.size, at => Line { at, day: days[at] })
}

pub fn figure_columns() -> List<Column> {
  [
    column("good", "Good showers", has_data: false),
    column("lukewarm", "First lukewarm", has_data: false),
    column("wait", "Longest wait", has_data: false),
    column("cost", "Day's cost", cell_class: "wrap", has_data: false),
  ]
}

pub view DayFigure(day: Day, field: Str) {
  match field {
    "good" => <span class="badge {if day.falls_short() { "danger" } else { "success" }}">
      <Icon name={if day.falls_short() { icons.triangle_alert } else { icons.check }}/>
      {out_of(day.verdict.happy, day.campers())}
    </span>
    "lukewarm" => "{lukewarm_time(day.verdict)}"
    "wait" => "{minutes(day.verdict.longest_wait)}"
    else => "{briefing.day_cost(day)}"
  }
}

pub view YearTotals() {
  <dl class="year-totals">
    for at, (label, figure) in briefing.year_totals(design.appraisal, design.year.years_kept)
        key at {
      <div><dt>{label}</dt><dd>{figure}</dd></div>
    }
  </dl>
  if briefing.year_warning(design.appraisal) is some(warning) {
    <p class="year-caveat">{warning}</p>
  }
}
