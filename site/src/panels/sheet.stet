// What the farmer takes to her plumber.
import browser
import icons { Icon }
import extra/data_table { column }
import ../briefing
import ../design
import ../rules/choices { Rate, Tariff }
import ../rules/entries { allowed_rate, allowed_percent, read_rate, read_percent }
import ../rules/running_cost { total_pence }
import ../rules/shopping { equipment_list, total_price }
import ../words { kind_of_morning, pounds, pounds_and_pence }
import ./download { download_sheet }
import ./refusal { refuse }
import ./year_figures { DayFigure, YearTotals, figure_columns, year_lines }

const evening_label = "Evening, % of morning"

pub view Sheet() {
  <section class="panel sheet">
    <header>
      <h2>"For the plumber"</h2>
      <button class="small" on.click={Window.print()}><Icon name={icons.printer}/>"Print"</button>
      <button class="small" on.click={download_sheet()}>
        <Icon name={icons.download}/>"Download"
      </button>
    </header>
    <p id="site-summary">{briefing.site_summary(design.built)}</p>
    <p id="morning-summary">{briefing.morning_summary(design.verdict)}</p>
    <Faults/>
    <div class="halves">
      <Equipment/>
      <RunningCost/>
    </div>
    <WholeYear/>
    <div>
      <h3>"Things to ask"</h3>
      <ul id="questions">
        for question in briefing.questions(design.built) { <li>{question}</li> }
      </ul>
    </div>
  </section>
}

view Faults() {
  if design.faults.is_empty() { return }

  <div id="faults">
    <h3>"What's wrong"</h3>
    <ul>
      for at, fault in design.faults key at {
        <li>{briefing.fault_warning(fault, design.built)}</li>
      }
    </ul>
  </div>
}

view Equipment() {
  live columns = [
    column("name", "Item", sortable: false, cell_class: "wrap"),
    column("quantity", "Qty", sortable: false),
    column("price", "Guide price", numeric: true, has_data: false),
  ]
  live items = data_table.table(equipment_list(design.built), item => item.name, @columns)

  <div id="equipment">
    <h3>"Equipment"</h3>
    <data_table.Table table={@items} label="Equipment" cards={false}>
      view cell(item, field) {
        match field {
          "name" => <span class="item">{item.name}<small>{item.detail}</small></span>
          "quantity" => "{item.quantity}"
          else => "{pounds(item.price())}"
        }
      }
    </data_table.Table>
    <p class="total">
      "Total, without the shed or fitting" <strong>{pounds(total_price(design.built))}</strong>
    </p>
  </div>
}

view RunningCost() {
  live columns = [
    column("purpose", "For", sortable: false, cell_class: "wrap"),
    column("used", "Used", sortable: false),
    column("pence", "Cost", sortable: false),
  ]
  live charges = data_table.table(design.charges, charge => charge.purpose.name, @columns)

  <div id="running-cost">
    <h3>"Daily running cost"</h3>
    <data_table.Table table={@charges} label="Daily running cost" cards={false}>
      view cell(charge, field) {
        match field {
          "purpose" => "{charge.purpose.label}"
          "used" => "{briefing.amount_used(charge)}"
          else => "{pounds_and_pence(charge.pence)}"
        }
      }
    </data_table.Table>
    <p class="total">
      "A day with the site full" <strong>{pounds_and_pence(total_pence(design.charges))}</strong>
    </p>
    if briefing.cost_warning(design.verdict) is some(warning) { <p class="caveat">{warning}</p> }
    <Rates/>
  </div>
}

view WholeYear() {
  live columns = [
    column("morning", "Morning", cell_class: "wrap", has_data: false),
    column("days", "Days", numeric: true, has_data: false),
  ] + figure_columns()
  live lines = data_table.table(year_lines(), line => "{line.at}", @columns)

  <div id="sheet-year">
    <h3>"My year"</h3>
    <data_table.Table table={@lines} label="My year, for the plumber">
      view cell(line, field) {
        match field {
          "morning" => "{kind_of_morning(line.day.row)}"
          "days" => "{line.day.row.days}"
          else => <DayFigure day={line.day} field={field}/>
        }
      }
    </data_table.Table>
    <YearTotals/>
  </div>
}

view Rates() {
  tariff = design.tariff

  <div class="rates">
    <RateBox
      label="Electricity, pence a kWh"
      rate={tariff.electricity}
      on.enter={design.set_tariff(Tariff { ..design.tariff, electricity: value })}
    />
    <RateBox
      label="LPG, pence a kWh"
      rate={tariff.lpg}
      on.enter={design.set_tariff(Tariff { ..design.tariff, lpg: value })}
    />
    <RateBox
      label="Water, pence a m³"
      rate={tariff.water}
      on.enter={design.set_tariff(Tariff { ..design.tariff, water: value })}
    />
    <EveningShare/>
  </div>
}

// These boxes hold text, since a field that holds a number only says that a wrong one "isn't
// valid".
view RateBox(label: Str, rate: Rate, on.enter: Rate) {
  fn enter(typed: Str) {
    entered = read_rate(typed) else return refuse(label, allowed_rate)
    on.enter(entered)
  }

  <label>
    {label}
    <input
      inputmode="decimal"
      value={rate.text().without_trailing_zeros()}
      on.change={enter(value)}
    />
  </label>
}

view EveningShare() {
  fn enter(typed: Str) {
    evening = read_percent(typed) else return refuse(evening_label, allowed_percent)
    design.set_tariff(Tariff { ..design.tariff, evening })
  }

  <label>
    {evening_label}
    <input inputmode="numeric" value="{design.tariff.evening}" on.change={enter(value)}/>
  </label>
}
