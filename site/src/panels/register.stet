// Each camper's morning, a row apiece.
import fields { Fields }
import extra/data_table { column }
import ../design
import ../rules/campers { Camper, Wait }
import ../rules/clock { last_tick, time_of_day }
import ../rules/outcome { complaints }
import ../words { bar, degrees, minutes }

// The shower's figures are none for someone who never got under one. The table sorts by
// `waited`, and shows `wait`.
data Entry {
  name: Text,
  began: Int?,
  waited: Int,
  wait: Wait,
  coldest: Int?,
  pressure: Int?,
  verdict: Text,
}

Entry is Fields

fn entry_for(camper: Camper) -> Entry {
  said = complaints(camper, design.shed.timer).map(complaint => complaint.label).join(", ")
  Entry {
    name: camper.name(),
    began: camper.shower?.began,
    waited: camper.waited,
    wait: camper.wait(),
    coldest: camper.shower?.coldest,
    pressure: camper.shower?.lowest_pressure,
    verdict: if said.is_empty() { "good" } else { said },
  }
}

fn Entry.cell(self, field: Str) -> Text? {
  match field {
    "name" => @name
    "began" => time_of_day(try @began)
    "waited" => minutes(@wait)
    "coldest" => degrees(try @coldest)
    "pressure" => bar(try @pressure)
    else => @verdict
  }
}

pub view Register() {
  // One page is long enough for the fullest site.
  var query = data_table.Query { page_size: 50 }
  live columns = [
    column("name", "Camper"),
    column("began", "Shower at"),
    column("waited", "Queued"),
    column("coldest", "Coldest"),
    column("pressure", "Weakest"),
    column("verdict", "Verdict"),
  ]
  live rows = design.moments[last_tick].campers.map(camper => entry_for(camper))
  live entries = data_table.table(
    @rows,
    entry => entry.name,
    @columns,
    @query,
    default_sort: "began",
    on.query: @query = value,
  )

  <data_table.Table
    table={@entries}
    label="Each camper's morning"
    cards={false}
    id="register"
    class="pin-first"
  >
    view cell(entry, field) { "{entry.cell(field) else "–"}" }
  </data_table.Table>
}
