// What one brand is told about one day. This is the only way from a day's sheet to a buyer.
import ../share/day { Amendment, Heading }
import ../share/money { Cost, Money }
import ../share/work { CleaningKind, Step }
import ./sharing { Pool, Split }
import ./sheet { Sheet }

// The pool and the counts are the whole day's, so that a buyer can check the arithmetic.
pub data Bill {
  heading: Heading,
  recipes: List<Text> = [],
  stand_alone: Cost = 0,
  charge: Money = 0,
  pool: Pool = Pool { cleaning: 0, combined: 0 },
  rinses: Int = 0,
  full_washes: Int = 0,
  adjustment: Adjustment? = none,
} where 0 <= charge <= stand_alone

// An adjustment's bill has the amended figures in full, and these are the ones that they replace.
pub data Adjustment { amendment: Amendment, stand_alone_so_far: Cost, charge_so_far: Money }

// What's invoiced. For an adjustment that's the difference, and a credit is negative.
pub fn Bill.amount(self) -> Money { @charge - (@adjustment?.charge_so_far else 0) }

// What a message calls the thing that the bill came from.
pub fn Bill.source(self) -> Literal {
  if @adjustment is none { "day" } else { "amendment" }
}

// Of the earlier figures, an adjustment tells a brand only its own.
pub fn Bill.adjusting(self, earlier: Bill, amendment: Amendment) -> Bill {
  adjustment = Adjustment { amendment, stand_alone_so_far: earlier.stand_alone, charge_so_far: earlier.charge }
  Bill { ..self, adjustment }
}

// A brand that isn't on the sheet gets an empty bill, which tells it nothing of the day.
pub fn bill_for(heading: Heading, entered: Sheet, brand_id: Str) -> Bill {
  claim result.charge == (entered.charge(brand_id) else 0)
  claim result.stand_alone == (entered.stand_alone.get(brand_id) else 0)
  claim result.heading == heading

  // A bill's totals are its day's real ones, and its charge is the brand's proportion of those.
  spec cleaning = cleaning_done(entered)
  spec combined = entered.stand_alone.values().sum(cost => cost.units)
  claim if entered.stand_alone.get(brand_id) is some(alone) {
    result.pool.cleaning.units == cleaning
      and result.pool.combined.units == combined
      and is_proportion(result.charge.units, alone.units, cleaning, combined)
  }

  // No other brand's recipe is ever on a bill.
  claim every recipe in result.recipes { is_recipe_of(entered.steps, brand_id, recipe) }

  stand_alone = entered.stand_alone.get(brand_id) else return Bill { heading }
  pool = entered.split().pool
  Bill {
    heading,
    recipes: recipes_of(entered.steps, brand_id),
    stand_alone,
    charge: pool.charge(stand_alone),
    pool,
    rinses: count_of(entered.steps, :rinse),
    full_washes: count_of(entered.steps, :full_wash),
  }
}

// This doesn't use `Sheet.cleaning_cost`, so that a slip there would break the proof. It's in
// cents.
pub spec fn cleaning_done(entered: Sheet) -> Int {
  entered.steps.sum(step => if step.work is :cleaning(done) { done.cost.units } else { 0 })
}

spec fn is_proportion(charge: Int, alone: Int, cleaning: Int, combined: Int) -> Bool {
  if cleaning >= combined { return charge == alone }
  charge * combined <= alone * cleaning < (charge + 1) * combined
}

// The bills that a sheet gives and the factory's own part add up to the cleaning that was done.
// `brand_ids` may also have brands that were taken off the day.
pub proof fn bills_add_up(
  heading: Heading,
  entered: Sheet,
  split: Split,
  brand_ids: [Text],
  charged: fn(Text) -> Int,
) {
  require split == entered.split()
  require brand_ids.all_distinct(id => id)
  require every id, _ in entered.stand_alone { brand_ids.has(id) }
  require every id in brand_ids { charged(id) == bill_for(heading, entered, id).charge.units }

  claim brand_ids.sum(charged) + split.excess.units + split.rounding.units == cleaning_done(entered)

  figures = entered.stand_alone
  prove every id in brand_ids {
    charged(id) == if figures.get(id) is some(cost) { split.pool.charge(cost).units } else { 0 }
  }

  zeros_add_nothing(brand_ids, figures.keys(), charged)
  prove figures.keys().sum(charged) == figures.values().sum(cost => split.pool.charge(cost).units)
}

proof fn zeros_add_nothing(ids: [Text], paying: [Text], amount: fn(Text) -> Int) {
  require ids.all_distinct(id => id) and paying.all_distinct(id => id)
  require every id in paying { ids.has(id) }
  require every id in ids { paying.has(id) or amount(id) == 0 }

  claim ids.sum(amount) == paying.sum(amount)

  if ids.last() is some(last) {
    if paying.find(last) is some(at) {
      zeros_add_nothing(ids[..ids.size - 1], paying.without(at), amount)
    } else {
      zeros_add_nothing(ids[..ids.size - 1], paying, amount)
    }
  }
}

spec fn is_recipe_of(steps: [Step], brand_id: Str, recipe: Str) -> Bool {
  any step in steps {
    step.work is :run(run) and run.brand_id == brand_id and run.recipe == recipe
  }
}

// They're sorted, so that reordering the runs doesn't change a bill.
pub fn recipes_of(steps: [Step], brand_id: Str) -> List<Text> {
  var recipes = List<Text>()
  for step in steps {
    if step.work is :run(run) and run.brand_id == brand_id { recipes.push(run.recipe) }
  }

  recipes.sorted()
}

fn count_of(steps: [Step], kind: CleaningKind) -> Int {
  steps.count(step => step.cleaning()?.kind == kind)
}
