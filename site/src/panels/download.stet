// The plumber's sheet as a text file, for the design that's on show.
import browser
import ../briefing
import ../design
import ../rules/running_cost { total_pence }
import ../rules/shopping { equipment_list, total_price }
import ../words { pounds, pounds_and_pence }

pub fn download_sheet() { Files.download(File([as_text()], "shower-block.txt")) }

fn as_text() -> Text {
  (built, verdict, appraisal) = (design.built, design.verdict, design.appraisal)
  var lines: List<Text> = [
    "SHOWER BLOCK",
    briefing.site_summary(built),
    briefing.morning_summary(verdict),
  ]
  if not design.faults.is_empty() { lines.extend(["", "WHAT'S WRONG"]) }
  for fault in design.faults { lines.push("- {briefing.fault_warning(fault, built)}") }

  lines.extend(["", "EQUIPMENT (guide prices, without fitting)"])
  for item in equipment_list(built) {
    lines.push("{item.quantity} × {item.name} ({item.detail}): {pounds(item.price())}")
  }

  lines.extend(["Total: {pounds(total_price(built))}", "", "DAILY RUNNING COST"])
  for charge in design.charges {
    used = briefing.amount_used(charge)
    lines.push("{charge.purpose.label}, {used}: {pounds_and_pence(charge.pence)}")
  }

  lines.push("Total: {pounds_and_pence(total_pence(design.charges))}")
  if briefing.cost_warning(verdict) is some(warning) { lines.push(warning) }

  lines.extend(["", "MY YEAR"])
  for day in appraisal.days { lines.push("- {briefing.day_summary(day)}") }
  for (label, figure) in briefing.year_totals(appraisal, design.year.years_kept) {
    lines.push("{label}: {figure}")
  }

  if briefing.year_warning(appraisal) is some(warning) { lines.push(warning) }

  lines.extend(["", "TO ASK"])
  for question in briefing.questions(built) { lines.push("- {question}") }

  lines.join("\n") + "\n"
}
