// The farmer's choices as they stand, and all that follows from them.
import storage
import extra/undo
import ./rules/appraisal { appraise }
import ./rules/choices { Choices, Field, PipeFlow, Shed, Tariff }
import ./rules/clock { last_tick }
import ./rules/faults { find_faults }
import ./rules/morning { record }
import ./rules/outcome { outcome }
import ./rules/plan { Plan }
import ./rules/running_cost { daily_charges }
import ./rules/year { Year }
import ./tab_memory { tab_memory }

// A link's design is open beside her own. While it is, it's the one that's shown and changed.
data Designs { own: Choices, linked: Choices? }

fn Designs.showing(self, next: Choices) -> Designs {
  if @linked is none { Designs { ..self, own: next } } else { Designs { ..self, linked: next } }
}

live saved = storage.slot("shower-block", Choices {}, on.outside_change: follow_other_tab())
live link_slot = storage.slot<Choices?>("shower-block-link", none, area: :tab)
live link = tab_memory(@link_slot)

// This is a copy of what's saved, so that the page goes on working in a browser that won't save.
var own = @saved.value
var history = undo.History<Designs>.new()
var was_sliding = false

live designs = Designs { own: @own, linked: @link.value }
pub live chosen = @designs.linked else @designs.own
pub live is_linked = @designs.linked is not none

pub live shed = @chosen.shed
pub live field = @chosen.field
pub live tariff = @chosen.tariff
pub live year = @chosen.year

// The tips and the cheapest shed depend on just these. The plan isn't enough to go by, since a
// change may bring back a heater that it has ruled out.
pub live shed_and_field = (@shed, @field)

pub live built = Plan(@shed, @field)
pub live faults = find_faults(@shed, @field)
pub live moments = record(@built)
pub live verdict = outcome(@moments[last_tick])
pub live charges = daily_charges(@moments[last_tick], @tariff)
pub live appraisal = appraise(@chosen)

pub live can_undo = @history.can_undo()
pub live can_redo = @history.can_redo()

pub fn set_shed(next: Shed) { choose(Choices { ..@chosen, shed: next }) }

pub fn set_field(next: Field) { choose(Choices { ..@chosen, field: next }) }

pub fn set_tariff(next: Tariff) { choose(Choices { ..@chosen, tariff: next }) }

pub fn set_year(next: Year) { choose(Choices { ..@chosen, year: next }) }

pub fn choose(next: Choices) { step_to(@designs.showing(next)) }

// Someone with no design has nothing to lose, so the link's becomes theirs.
pub fn open_link(linked: Choices) {
  if @saved.found is none { choose(linked) } else { step_to(Designs { ..@designs, linked }) }
}

pub fn keep_link() { step_to(Designs { own: @chosen, linked: none }) }

pub fn close_link() { step_to(Designs { ..@designs, linked: none }) }

// However far the slider is moved before `end_slide`, that's one step to undo.
pub fn set_pipe_flow(pipe_flow: PipeFlow) {
  if pipe_flow == @field.pipe_flow { return }
  next = @designs.showing(Choices { ..@chosen, field: Field { ..@field, pipe_flow } })
  if @was_sliding { show(next) } else { step_to(next) }
  @was_sliding = true
}

pub fn end_slide() { @was_sliding = false }

pub fn step_back() {
  var earlier = copy @designs
  if @history.undo(edit earlier) { show(earlier) }
}

pub fn step_forward() {
  var later = copy @designs
  if @history.redo(edit later) { show(later) }
}

fn step_to(next: Designs) {
  if next == @designs { return }
  @history.record(@designs)
  show(next)
}

fn show(next: Designs) {
  if next.own != @own { @saved.set(next.own) }
  if next.linked != @link.value { @link.set(next.linked) }
  @was_sliding = false
  @own = next.own
}

// Another tab has saved. The history goes, or Undo would erase that tab's work.
fn follow_other_tab() {
  @own = @saved.value
  @was_sliding = false
  @history.clear()
}
