// The farmer's choices as they stand, and all that follows from them.
import storage
import extra/undo
import ./rules/choices { Choices, Field, PipeFlow, Shed, Tariff }
import ./rules/clock { last_tick }
import ./rules/morning { record }
import ./rules/outcome { outcome }
import ./rules/plan { Plan }
import ./rules/running_cost { daily_charges }

live saved = storage.slot("shower-block", Choices {}, on.outside_change: follow_other_tab())

// This is a copy of what's saved, so that the page goes on working in a browser that won't save.
pub var chosen = @saved.value
var history = undo.History<Choices>.new()
var was_sliding = false

pub live shed = @chosen.shed
pub live field = @chosen.field
pub live tariff = @chosen.tariff

pub live built = Plan(@shed, @field)
pub live moments = record(@built)
pub live verdict = outcome(@moments[last_tick])
pub live charges = daily_charges(@moments[last_tick], @tariff)

pub live can_undo = @history.can_undo()
pub live can_redo = @history.can_redo()

pub fn set_shed(next: Shed) { choose(Choices { ..@chosen, shed: next }) }

pub fn set_field(next: Field) { choose(Choices { ..@chosen, field: next }) }

pub fn set_tariff(next: Tariff) { choose(Choices { ..@chosen, tariff: next }) }

pub fn choose(next: Choices) {
  if next == @chosen { return }
  @history.record(@chosen)
  show(next)
}

// However far the slider is moved, that's one step to undo.
pub fn set_pipe_flow(pipe_flow: PipeFlow) {
  if pipe_flow == @field.pipe_flow { return }
  next = Choices { ..@chosen, field: Field { ..@field, pipe_flow } }
  if @was_sliding { show(next) } else { choose(next) }
  @was_sliding = true
}

pub fn step_back() {
  var earlier = copy @chosen
  if @history.undo(edit earlier) { show(earlier) }
}

pub fn step_forward() {
  var later = copy @chosen
  if @history.redo(edit later) { show(later) }
}

fn show(next: Choices) {
  @was_sliding = false
  @chosen = next
  @saved.set(next)
}

// Another tab has saved. The history goes, or Undo would erase that tab's work.
fn follow_other_tab() {
  @chosen = @saved.value
  @was_sliding = false
  @history.clear()
}
