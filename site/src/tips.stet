// The suggestions, which are tried a part of the shed at a time so that the page stays quick.
import ./design
import ./rules/advice { Tip, changes, weigh }
import ./rules/choices { Field, Shed }

const most_tips = 3

pub var best: List<Tip> = []
var tried_for: (Shed, Field)? = none

// The old tips stay on show until the new ones are ready, but mustn't be taken.
pub live are_stale = @tried_for != design.shed_and_field

task try_changes {
  restart on design.shed_and_field

  await sleep(200ms)
  var found = List<Tip>()
  for alternatives in changes() {
    tips =
      alternatives.filter_map(change => weigh(change, design.shed, design.field, design.verdict))
    if tips.min_by(tip => tip.rank()) is some(tip) { found.push(tip) }
    await sleep(1ms)
  }

  found.sort_by(tip => tip.rank())
  found.truncate(most_tips)
  @best = found
  @tried_for = design.shed_and_field
}
