// The search for the best shed for her year. A dearer shed may be cheaper to own, so it tries them
// all.
import ./appraisal { Appraisal, appraise }
import ./candidates { could_choose, sheds_to_try }
import ./choices { Choices, Shed }
import ./stepwise { Stepwise }

pub data YearFinding { shed: Shed, appraisal: Appraisal }

pub type YearSearch {
  pub readonly design: Choices,
  untried: List<Shed>,
  pub readonly best: YearFinding? = none,
}
  // It never tries or finds a shed that doesn't fit, or with other timers, sink or room heater.
  claim every shed in @untried { could_choose(shed, @design.shed, @design.field) }
  claim if @best is some(found) {
    could_choose(found.shed, @design.shed, @design.field)
      and found.appraisal == appraise_with(found.shed, @design)
  }
  // Any shed that it could choose is still to be tried, or does no better than the best so far.
  claim every shed: Shed {
    if could_choose(shed, @design.shed, @design.field) and not @untried.has(shed) {
      @best is some(found) and not does_better(appraise_with(shed, @design), found.appraisal)
    }
  }

// The order, as she gave it.
spec fn does_better(one: Appraisal, other: Appraisal) -> Bool {
  if one.good_showers != other.good_showers { return one.good_showers > other.good_showers }
  if one.grumbling != other.grumbling { return one.grumbling < other.grumbling }
  if one.pence_to_own != other.pence_to_own { return one.pence_to_own < other.pence_to_own }
  one.price < other.price
}

// The lowest is best.
fn rank(appraisal: Appraisal) -> (Int, Int, Int, Int) {
  (-appraisal.good_showers, appraisal.grumbling, appraisal.pence_to_own, appraisal.price)
}

fn appraise_with(shed: Shed, design: Choices) -> Appraisal { appraise(Choices { ..design, shed }) }

pub fn YearSearch.new(design: Choices) -> YearSearch {
  claim result.design == design

  YearSearch { design, untried: sheds_to_try(design.shed, design.field) }
}

pub YearSearch is Stepwise {
  fn is_over(self) -> Bool {
    // By then no shed does better than the one that's found, and there's one unless none fits.
    claim if result {
      every shed: Shed {
        if could_choose(shed, @design.shed, @design.field) {
          @best is some(found) and not does_better(appraise_with(shed, @design), found.appraisal)
        }
      }
    }

    @untried.is_empty()
  }

  fn try_next(edit self) {
    claim @design == old @design
    claim @untried.size == max(old @untried.size - 1, 0)

    shed = @untried.pop() else return
    appraisal = appraise_with(shed, @design)
    if @best is some(best) and rank(best.appraisal) <= rank(appraisal) { return }
    @best = YearFinding { shed, appraisal }
  }
}
