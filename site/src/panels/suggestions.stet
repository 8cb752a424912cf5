// The single changes that would do the most good.
import icons { Icon }
import ../design
import ../rules/advice { Change, Tip }
import ../searches
import ../tips
import ../words { pounds }

fn describe(change: Change) -> Text {
  match change {
    :cubicles(count) => "Build {count.with_noun("cubicle", "cubicles")}"
    :head(head) => "Fit {head.label.lower_ascii()} heads"
    :timer(timer) => if timer.minutes is some(minutes) {
      "Fit {minutes} minute timers"
    } else {
      "Do without timers"
    }
    :heater(heater) => "Switch to the {heater.label}"
    :hot_tank(tank) => "Use a {tank.litres} L hot tank"
    :cold_tank(tank) => if tank == :no_tank {
      "Do without a cold tank"
    } else {
      "Use a {tank.litres} L cold tank"
    }
  }
}

fn price_change(extra: Int) -> Text {
  if extra == 0 { return "same price" }
  if extra > 0 { "{pounds(extra)} more" } else { "{pounds(-extra)} less" }
}

pub view Suggestions() {
  proviso = if design.built.shed.has_room_heater() {
    "Leaving the sink aside and keeping the room heater"
  } else {
    "Leaving the sink aside"
  }

  <section class="panel suggestions screen-only" aria-busy={tips.are_stale}>
    <header>
      <h2>
        if design.verdict.is_perfect() { "Could it be cheaper?" } else { "What would help most?" }
      </h2>
      <button
        class="small"
        disabled={searches.find_cheapest.running}
        on.click={searches.find_cheapest()}
      >
        <Icon name={icons.sparkles}/>
        if searches.find_cheapest.running {
          "Trying sheds…"
        } else {
          "Find the cheapest that works"
        }
      </button>
    </header>
    <div class="tips">
      for at, tip in tips.best key at { <TipButton tip={tip}/> }
      if tips.best.is_empty() {
        <p class="muted">
          if tips.are_stale {
            "Trying each change…"
          } else if design.verdict.is_perfect() {
            "{proviso}, no one change saves money and still pleases everyone."
          } else {
            "{proviso}, no one change gives more good showers."
          }
        </p>
      }
    </div>
  </section>
}

view TipButton(tip: Tip) {
  <button
    class="plain tip"
    aria-label={describe(tip.change)}
    disabled={tips.are_stale}
    on.click={design.set_shed(tip.change.applied_to(design.shed))}
  >
    <strong>{describe(tip.change)}</strong>
    <small>
      "{tip.verdict.happy.with_noun("good shower", "good showers")}, {price_change(tip.extra_price)}"
    </small>
  </button>
}
