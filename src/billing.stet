// What one brand is told about one day. This is the only way from a day's sheet to a buyer.
import text_search
import ../share/day { Amendment, Heading }
import ../share/money { Cost, Money }
import ../share/names { Note }
import ../share/sharing { Pool, Split }
import ../share/work { Cleaning, CleaningKind, has_run, Step, Work }
import ./sheet { Sheet }

// The pool and the counts are the whole day's, so that a buyer can check the arithmetic.
pub data Bill {
  heading: Heading,
  recipes: List<Text> = [],
  stand_alone: Cost = 0,
  charge: Money = 0,
  pool: Pool = Pool { cleaning: 0, combined: 0 },
  rinses: Int = 0,
  full_washes: Int = 0,
  adjustment: Adjustment? = none,
  notes: List<NotedCleaning> = [],
} where 0 <= charge <= stand_alone

pub data NotedCleaning { kind: CleaningKind, cost: Cost, note: Note }

// An adjustment's bill has the amended figures in full, and these are the ones that they replace.
pub data Adjustment { amendment: Amendment, stand_alone_so_far: Cost, charge_so_far: Money }

// What's invoiced. For an adjustment that's the difference, and a credit is negative.
pub fn Bill.amount(self) -> Money { @charge - (@adjustment?.charge_so_far else 0) }

// A brand that isn't on the sheet gets an empty bill, which tells it nothing of the day.
pub fn bill_for(heading: Heading, entered: Sheet, brand_id: Str) -> Bill {
  claim result.charge == (entered.charge(brand_id) else 0)
  claim result.stand_alone == (entered.stand_alone.get(brand_id) else 0)
  claim identical(result.heading, heading) and result.adjustment is none
  claim result.charge.units == cents_due(entered, brand_id)

  // A bill's totals are its day's real ones, and its charge is the brand's proportion of those.
  spec cleaning = cleaning_done(entered)
  spec combined = entered.stand_alone.values().sum(cost => cost.units)
  claim if entered.stand_alone.get(brand_id) is some(alone) {
    result.pool.cleaning.units == cleaning
      and result.pool.combined.units == combined
      and is_proportion(result.charge.units, alone.units, cleaning, combined)
  }

  claim if not entered.stand_alone.has(brand_id) { result == Bill { heading } }

  // No other brand's recipe is ever on a bill.
  claim every recipe in result.recipes { is_recipe_of(entered.steps, brand_id, recipe) }

  stand_alone = entered.stand_alone.get(brand_id) else return Bill { heading }
  pool = entered.split().pool
  Bill {
    heading,
    recipes: recipes_of(entered.steps, brand_id),
    stand_alone,
    charge: pool.charge(stand_alone),
    pool,
    rinses: count_of(entered.steps, :rinse),
    full_washes: count_of(entered.steps, :full_wash),
    notes: notes_of(entered.steps),
  }
}

// This doesn't use `Sheet.cleaning_cost`, so that a slip there would break the proof. It's in
// cents.
pub spec fn cleaning_done(entered: Sheet) -> Int {
  entered.steps.sum(step => if step.work is :cleaning(done) { done.cost.units } else { 0 })
}

spec fn is_proportion(charge: Int, alone: Int, cleaning: Int, combined: Int) -> Bool {
  if cleaning >= combined { return charge == alone }
  charge * combined <= alone * cleaning < (charge + 1) * combined
}

// `earlier` is a copy of the standing figures that the amendment began with. They're those of the
// row `earlier_id`, which is the day itself or else its previous amendment.
pub data Amends { amendment: Amendment, earlier_id: Text, earlier: Sheet }

// A day's bill, or an amendment's adjustment. Of the earlier figures, that has only the brand's
// own.
pub fn bill_to_send(heading: Heading, entered: Sheet, amends: Amends?, brand_id: Str) -> Bill {
  claim identical(result.heading, heading) and (result.adjustment is none) == (amends is none)
  claim Bill { ..result, adjustment: none } == bill_for(heading, entered, brand_id)
  claim has_right_amounts(result, entered, amends, brand_id)

  bill = bill_for(heading, entered, brand_id)
  Amends { amendment, earlier, .. } = amends else return bill
  Bill { stand_alone, charge, .. } = bill_for(heading, earlier, brand_id)
  Bill {
    ..bill,
    adjustment: Adjustment { amendment, stand_alone_so_far: stand_alone, charge_so_far: charge },
  }
}

// A day goes to every brand that ran, and an amendment to those whose bills it changes.
pub fn is_owed_bill(heading: Heading, entered: Sheet, amends: Amends?, brand_id: Str) -> Bool {
  // No brand is left out if there's anything to charge it or to credit it.
  claim result or cents_due(entered, brand_id) == cents_so_far(amends, brand_id)

  earlier = amends?.earlier else return has_run(entered.steps, brand_id)
  bill_for(heading, entered, brand_id) != bill_for(heading, earlier, brand_id)
}

// A brand's share of a sheet's cleaning, worked out with none of the code that bills it.
pub spec fn cents_due(entered: Sheet, brand_id: Str) -> Int {
  opaque

  claim 0 <= result <= (entered.stand_alone.get(brand_id)?.units else 0)

  alone = entered.stand_alone.get(brand_id)?.units else return 0
  cleaning = cleaning_done(entered)
  combined = entered.stand_alone.values().sum(cost => cost.units)
  if cleaning >= combined { alone } else { alone * cleaning / combined }
}

pub spec fn cents_so_far(amends: Amends?, brand_id: Str) -> Int {
  if amends is some(it) { cents_due(it.earlier, brand_id) } else { 0 }
}

pub spec fn has_right_amounts(bill: Bill, entered: Sheet, amends: Amends?, brand_id: Str) -> Bool {
  bill.charge.units == cents_due(entered, brand_id)
    and (bill.adjustment?.charge_so_far.units else 0) == cents_so_far(amends, brand_id)
}

// The bills that a sheet gives and the factory's own part add up to the cleaning that was done.
// `brand_ids` may also have brands that were taken off the day.
pub proof fn bills_add_up(
  entered: Sheet,
  split: Split,
  brand_ids: [Text],
  charged: fn(Text) -> Int,
) {
  require split == entered.split()
  require brand_ids.all_distinct(id => id)
  require every id, _ in entered.stand_alone { brand_ids.has(id) }
  require every id in brand_ids { charged(id) == cents_due(entered, id) }

  claim brand_ids.sum(charged) + split.excess.units + split.rounding.units == cleaning_done(entered)

  figures = entered.stand_alone
  prove every id in brand_ids {
    charged(id) == if figures.get(id) is some(cost) { split.pool.charge(cost).units } else { 0 }
  }

  zeros_add_nothing(brand_ids, figures.keys(), charged)
  prove figures.keys().sum(charged) == figures.values().sum(cost => split.pool.charge(cost).units)
}

proof fn zeros_add_nothing(ids: [Text], paying: [Text], amount: fn(Text) -> Int) {
  require ids.all_distinct(id => id) and paying.all_distinct(id => id)
  require every id in paying { ids.has(id) }
  require every id in ids { paying.has(id) or amount(id) == 0 }

  claim ids.sum(amount) == paying.sum(amount)

  if ids.last() is some(last) {
    if paying.find(last) is some(at) {
      zeros_add_nothing(ids[..ids.size - 1], paying.without(at), amount)
    } else {
      zeros_add_nothing(ids[..ids.size - 1], paying, amount)
    }
  }
}

spec fn is_recipe_of(steps: [Step], brand_id: Str, recipe: Str) -> Bool {
  any step in steps {
    step.work is :run(run) and run.brand_id == brand_id and run.recipe == recipe
  }
}

// They're sorted, so that reordering the runs doesn't change a bill.
pub fn recipes_of(steps: [Step], brand_id: Str) -> List<Text> {
  var recipes = List<Text>()
  for step in steps {
    if step.work is :run(run) and run.brand_id == brand_id { recipes.push(run.recipe) }
  }

  recipes.sorted()
}

// The costliest comes first, and then they're alphabetical. No two that differ can tie, so that
// moving a cleaning doesn't change a bill.
pub fn notes_of(steps: [Step]) -> List<NotedCleaning> {
  claim is_permutation(result, steps.filter_map(noted))
  claim every at in 1..result.size { rank(result[at - 1]) <= rank(result[at]) }

  steps.filter_map(noted).sorted_by(rank)
}

fn noted(step: Step) -> NotedCleaning? {
  Cleaning { kind, cost, note } = try step.cleaning()
  NotedCleaning { kind, cost, note: try note }
}

fn rank(listed: NotedCleaning) -> (Int, Text, Text, Int) {
  (-listed.cost.units, text_search.fold(listed.note), listed.note, Int(listed.kind))
}

fn count_of(steps: [Step], kind: CleaningKind) -> Int {
  steps.count(step => step.cleaning()?.kind == kind)
}

// ## What's proved of notes

// A bill lists each cleaning that has a note, with its own kind and cost, and lists nothing else.
pub proof fn lists_just_the_notes(heading: Heading, entered: Sheet, brand_id: Text) {
  require entered.stand_alone.has(brand_id)

  spec listed = bill_for(heading, entered, brand_id).notes
  claim every it: NotedCleaning {
    listed.count_of(it) == entered.steps.count(step => is_listed_as(step, it))
  }

  claim every at in 1..listed.size { listed[at - 1].cost >= listed[at].cost }

  prove identical(listed, notes_of(entered.steps))
  prove every it: NotedCleaning {
    listed.count_of(it) == entered.steps.count(step => is_listed_as(step, it))
  } by {
    each_is_listed(entered.steps, it)
  }
}

proof fn each_is_listed(steps: [Step], it: NotedCleaning) {
  claim steps.filter_map(noted).count_of(it) == steps.count(step => is_listed_as(step, it))

  if steps.size > 0 { each_is_listed(steps[..steps.size - 1], it) }
}

spec fn is_listed_as(step: Step, listed: NotedCleaning) -> Bool {
  step.work is :cleaning(done)
    and done.kind == listed.kind
    and done.cost == listed.cost
    and done.note == listed.note
}

// So moving a run or a cleaning never makes the notes need a correction.
pub proof fn order_changes_no_notes(first: [Step], second: [Step]) {
  require is_permutation(first, second)

  claim notes_of(first) == notes_of(second)

  prove every it: NotedCleaning {
    notes_of(first).count_of(it) == notes_of(second).count_of(it)
  } by {
    each_is_listed(first, it)
    each_is_listed(second, it)
  }

  permutation_sorted(notes_of(first), notes_of(second), (a, b) => rank(a) < rank(b))
}

// Whatever notes are added, changed or taken away, every amount on every bill stays the same, and
// so does the factory's own part.
pub proof fn notes_change_no_amount(heading: Heading, first: Sheet, second: Sheet, brand_id: Text) {
  require identical(first.stand_alone, second.stand_alone) and first.steps.size == second.steps.size
  require every at, step in first.steps { differs_only_in_note(step.work, second.steps[at].work) }

  spec was = bill_for(heading, first, brand_id)
  spec now = bill_for(heading, second, brand_id)
  claim (now.charge, now.stand_alone, now.pool) == (was.charge, was.stand_alone, was.pool)
  claim first.split() == second.split()
}

spec fn differs_only_in_note(first: Work, second: Work) -> Bool {
  (:cleaning(was), :cleaning(now)) = (first, second) else return first == second
  was.kind == now.kind and was.cost == now.cost
}
