// A day's sheet is all that a planner enters about it, and it decides every charge.
import ../share/money { Cost, Money }
import ../share/sharing { Split }
import ../share/work { has_run, Step }

// `stand_alone` is by brand id. A figure for a brand that didn't run would lower the others'
// shares, so there can't be one.
pub data Sheet { steps: List<Step> = [], stand_alone: Map<Text, Cost> = Map() }
  where stand_alone.all((brand_id, _) => has_run(steps, brand_id))

// The brands that ran, in an order that doesn't depend on when they did.
pub fn Sheet.brand_ids(self) -> List<Text> {
  claim every id: Text { result.has(id) == has_run(@steps, id) }

  var ids = List<Text>()
  for step in @steps {
    if step.run() is some(run) and not ids.has(run.brand_id) { ids.push(run.brand_id) }
  }

  ids.sorted()
}

pub fn Sheet.lacks_figures(self) -> Bool {
  claim if not result {
    every id: Text { @stand_alone.has(id) or not has_run(@steps, id) }
  }

  @brand_ids().any(id => not @stand_alone.has(id))
}

pub fn Sheet.cleaning_cost(self) -> Money { Money.units(@steps.sum(cents_of)) }

fn cents_of(step: Step) -> Int {
  match step.work {
    :cleaning(cleaning) => cleaning.cost.units
    :run(_) => 0
  }
}

pub fn Sheet.split(self) -> Split { sharing.split(@cleaning_cost(), @stand_alone.values()) }

// Returns none if the brand has no stand-alone cost.
pub fn Sheet.charge(self, brand_id: Str) -> Money? {
  claim if @stand_alone.get(brand_id) is some(alone) {
    result is some(charge) and 0 <= charge <= alone
  } else {
    result is none
  }

  @split().pool.charge(try @stand_alone.get(brand_id))
}

// Drops the figure of any brand that no longer has a run.
pub fn Sheet.with_steps(self, take steps: List<Step>) -> Sheet {
  var stand_alone = @stand_alone
  stand_alone.retain((brand_id, _) => has_run(steps, brand_id))
  Sheet { steps, stand_alone }
}

// Moves the step at `from`, so that it's then at `to`.
pub fn Sheet.with_move(self, from: Int, to: Int) -> Sheet {
  require 0 <= from < @steps.size and 0 <= to < @steps.size

  claim is_permutation(result.steps, @steps) and result.steps[to] == @steps[from]
  claim every brand_id: Text { result.charge(brand_id) == @charge(brand_id) }

  var steps = @steps
  moved = steps.remove(from)
  steps.insert(to, moved)
  Sheet { ..self, steps }
}

// A new order may need other cleanings. So long as those come to the same total, no charge changes.
pub proof fn only_the_total_matters(first: Sheet, second: Sheet, brand_id: Text) {
  require first.stand_alone == second.stand_alone
  require first.cleaning_cost() == second.cleaning_cost()

  claim first.charge(brand_id) == second.charge(brand_id)

  // The figures may have been entered in another order.
  permutation_of_equal_maps(first.stand_alone, second.stand_alone)
}
