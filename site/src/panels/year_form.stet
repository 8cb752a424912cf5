// Her year, to edit a row at a time and to judge the shed by.
import icons { Icon }
import extra/data_table { column }
import ../design
import ../rules/choices { Pace, Season, party_sizes }
import ../rules/entries { allowed_years, read_days, read_years }
import ../rules/year { Row, Year, most_days, most_rows }
import ../searches
import ./refusal { refuse }
import ./year_figures { DayFigure, YearTotals, figure_columns, year_lines }

const years_label = "Years I'll keep the shed"

fn add_row() {
  next = design.year.with_new_row(design.field) else return refuse(
    "Add a row",
    "A year has at most {most_rows} rows, and {most_days} days in all.",
  )

  design.set_year(next)
}

fn remove_row(at: Int) {
  next = design.year.without_row(at) else return refuse("Remove", "A year needs at least one row.")
  design.set_year(next)
}

fn change_row(at: Int, changed: Row) {
  design.set_year(design.year.with_row(at, changed) else return refuse_days(at))
}

fn enter_days(at: Int, typed: Str) {
  days = read_days(typed) else return refuse_days(at)
  change_row(at, Row { ..design.year.rows[at], days })
}

fn refuse_days(at: Int) {
  most = design.year.most_days_for(at)
  refuse("Days", "Give a whole number from 1 to {most}, for at most {most_days} days in all.")
}

fn enter_years(typed: Str) {
  years_kept = read_years(typed) else return refuse(years_label, allowed_years)
  design.set_year(Year { ..design.year, years_kept })
}

pub view YearForm() {
  <section class="panel year screen-only" id="year" tabindex="-1">
    <header>
      <h2>"My year"</h2>
      <button
        class="small"
        disabled={searches.find_best_for_year.running}
        on.click={searches.find_best_for_year()}
      >
        if searches.find_best_for_year.running {
          <span class="spinner"></span> "Trying every shed…"
        } else {
          <Icon name={icons.sparkles}/> "Find the best for my year"
        }
      </button>
    </header>
    <YearRows/>
    <div class="under-rows">
      <button class="small" on.click={add_row()}><Icon name={icons.plus}/>"Add a row"</button>
      <label>
        {years_label}
        <input inputmode="numeric" value="{design.year.years_kept}" on.change={enter_years(value)}/>
      </label>
    </div>
    <div><YearTotals/></div>
  </section>
}

view YearRows() {
  live columns = [column("morning", "Morning", has_data: false)] + figure_columns()
  live lines = data_table.table(year_lines(), line => "{line.at}", @columns)

  <data_table.Table table={@lines} label="My year" class="in-pane">
    view cell(line, field) {
      if field == "morning" {
        <div class="morning">
          <KindOfMorning at={line.at} row={line.day.row}/>
          <DaysAndButtons at={line.at} row={line.day.row}/>
        </div>
      } else {
        <DayFigure day={line.day} field={field}/>
      }
    }
  </data_table.Table>
}

view KindOfMorning(at: Int, row: Row) {
  <div class="controls">
    <select
      aria-label="Season, row {at + 1}"
      value={row.season}
      on.change={change_row(at, Row { ..design.year.rows[at], season: value })}
    >
      for season in Season.all { <option value={season.name}>{season.label}</option> }
    </select>
    <select
      aria-label="People on each pitch, row {at + 1}"
      value={row.party}
      on.change={change_row(at, Row { ..design.year.rows[at], party: value })}
    >
      for party in party_sizes { <option value="{party}">"{party} a pitch"</option> }
    </select>
    <select
      aria-label="Pace, row {at + 1}"
      value={row.pace}
      on.change={change_row(at, Row { ..design.year.rows[at], pace: value })}
    >
      for pace in Pace.all { <option value={pace.name}>{pace.label}</option> }
    </select>
  </div>
}

view DaysAndButtons(at: Int, row: Row) {
  <div class="controls">
    <label>
      <input
        inputmode="numeric"
        aria-label="Days, row {at + 1}"
        value="{row.days}"
        on.change={enter_days(at, value)}
      />
      "days"
    </label>
    <button
      class="small"
      aria-label="Show this morning, row {at + 1}"
      aria-current={row.applied_to(design.field) == design.field}
      on.click={design.set_field(row.applied_to(design.field))}
    >
      "Show this morning"
    </button>
    <button class="ghost small icon" aria-label="Remove row {at + 1}" on.click={remove_row(at)}>
      <Icon name={icons.x}/>
    </button>
  </div>
}
