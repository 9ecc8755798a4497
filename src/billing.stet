// What one brand is told about one day. This is the only way from a day's sheet to a buyer.
import ../share/day { Heading }
import ../share/money { Cost, Money }
import ../share/work { CleaningKind, Step }
import ./sharing { Pool }
import ./sheet { Sheet }

// The pool and the counts are the whole day's, so that a buyer can check the arithmetic.
pub data Bill {
  heading: Heading,
  recipes: List<Text> = [],
  stand_alone: Cost = 0,
  charge: Money = 0,
  pool: Pool = Pool { cleaning: 0, combined: 0 },
  rinses: Int = 0,
  full_washes: Int = 0,
} where 0 <= charge <= stand_alone

// A brand that isn't on the sheet gets an empty bill, which tells it nothing of the day.
pub fn bill_for(heading: Heading, entered: Sheet, brand_id: Str) -> Bill {
  claim result.charge == (entered.charge(brand_id) else 0)
  claim result.stand_alone == (entered.stand_alone.get(brand_id) else 0)

  // No other brand's recipe is ever on a bill.
  claim every recipe in result.recipes { is_recipe_of(entered.steps, brand_id, recipe) }

  stand_alone = entered.stand_alone.get(brand_id) else return Bill { heading }
  pool = entered.split().pool
  Bill {
    heading,
    recipes: recipes_of(entered.steps, brand_id),
    stand_alone,
    charge: pool.charge(stand_alone),
    pool,
    rinses: count_of(entered.steps, :rinse),
    full_washes: count_of(entered.steps, :full_wash),
  }
}

spec fn is_recipe_of(steps: [Step], brand_id: Str, recipe: Str) -> Bool {
  any step in steps {
    step.work is :run(run) and run.brand_id == brand_id and run.recipe == recipe
  }
}

// They're sorted, so that reordering the runs doesn't change a bill.
pub fn recipes_of(steps: [Step], brand_id: Str) -> List<Text> {
  var recipes = List<Text>()
  for step in steps {
    if step.work is :run(run) and run.brand_id == brand_id { recipes.push(run.recipe) }
  }

  recipes.sorted()
}

fn count_of(steps: [Step], kind: CleaningKind) -> Int {
  steps.count(step => step.cleaning()?.kind == kind)
}
