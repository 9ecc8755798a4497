// The rules on the bills that buyers are sent.
part of state

fn keep_bill_rules(before: State, after: State, edit tx: saved_state.Tx) {
  tx.guard_rule("a line has one day for each date", takes_free_slots(before, after))

  kept_once = tx.keeps_rule("a line and date are billed by just one day", bills_once(before, after))
  proved require kept_once

  kept_bills = tx.keeps_rule(
    "what's sent or closed is what the day's figures give",
    bills_follow_sheets(before, after),
  )
  proved require kept_bills

  kept_total = tx.keeps_rule(
    "a day's bills and the factory's own part add up to its cleaning",
    totals_add_up(before, after),
  )
  proved require kept_total
}

// ## Nobody is charged twice

fn takes_free_slots(before: State, after: State) -> Bool {
  after.days.all_new_values(
    before.days,
    row => if inside(row).amends is none { some(slot_of(inside(row).heading)) } else { none },
    taken => taken is not some(slot) or after.days.count_by(it => it.slot, slot) == 1,
  )
}

// This looks at what buyers were sent, since a day may have been moved since then. An adjustment
// doesn't bill its day again, as it's only for the difference.
fn bills_once(before: State, after: State) -> Bool {
  after.statements.all_changes(before.statements, (key, old_row, new_row) => {
    now = inside(new_row else return true)
    if has_bill(old_row, now.bill) or now.bill.adjustment is not none { return true }
    is_only_billed_by(after.statements, key.1, now.bill.heading)
  })
}

fn is_only_billed_by(sent: Statements, day_id: Str, heading: Heading) -> Bool {
  claim if no_other_day_bills(sent, day_id, heading) { result }

  sent.all_with_key(it => it.slot, slot_of(heading)).keys().all(key => key.1 == day_id)
}

pub spec fn no_other_day_bills(sent: Statements, day_id: Str, heading: Heading) -> Bool {
  opaque

  every key: (Text, Text) {
    if key.1 != day_id and sent.row(key) is some(row) and inside(row).bill.adjustment is none {
      slot_of(inside(row).bill.heading) != slot_of(heading)
    }
  }
}

fn has_bill(row: Private<Statement>?, bill: Bill) -> Bool {
  row is some(stored) and inside(stored).bill == bill
}

// ## Bills are right, and add up

// Tests each statement that was sent a bill or closed, by its key, its bill and its day. A sheet
// may be edited in between, so those are the only times when the two have to agree.
fn all_sent_or_closed(
  before: State,
  after: State,
  rule: fn((Text, Text), Bill, Day) -> Bool,
) -> Bool {
  after.statements.all_changes(before.statements, (key, old_row, new_row) => {
    now = inside(new_row else return true)
    if has_bill(old_row, now.bill) and not now.is_closed { return true }
    row = after.days.get(key.1) else return false
    rule(key, now.bill, inside(row))
  })
}

fn bills_follow_sheets(before: State, after: State) -> Bool {
  all_sent_or_closed(before, after, (key, bill, saved) => {
    // A brand with no figure would pay nothing, and the others would pay its share.
    not saved.sheet.lacks_figures()
      and not saved.lacks_reason()
      and bill == billing.bill_to_send(saved.heading, saved.sheet, saved.amends, key.0)
  })
}

fn totals_add_up(before: State, after: State) -> Bool {
  all_sent_or_closed(before, after, (key, _, saved) => {
    is_accounted_for(after.statements, key.1, saved.sheet, saved.amends)
  })
}

fn is_accounted_for(sent: Statements, day_id: Str, entered: Sheet, amends: Amends?) -> Bool {
  claim if is_fully_billed(sent, day_id, entered, amends) { result }

  (split, kept) = (entered.split(), earlier_charges(amends))
  brand_ids = with_others(brands_billed(sent, day_id), entered.stand_alone.keys() + kept.keys())
  charged = brand_ids.sum(id => cents_charged(sent, id, day_id, kept))
  proof if is_fully_billed(sent, day_id, entered, amends) {
    billing.bills_add_up(entered, split, brand_ids, id => cents_charged(sent, id, day_id, kept))
  }

  charged + split.excess.units + split.rounding.units == entered.cleaning_cost().units
}

fn earlier_charges(amends: Amends?) -> Map<Text, Int> {
  claim every id: Text { (result.get(id) else 0) == billing.cents_so_far(amends, id) }

  var charges = Map<Text, Int>()
  earlier = amends?.earlier else return charges
  pool = earlier.split().pool
  for id, alone in earlier.stand_alone {
    invariant every other: Text {
      (charges.get(other) else 0)
        == if _rest.has(other) { 0 } else { billing.cents_due(earlier, other) }
    }

    charges[id] = pool.charge(alone).units
  }

  charges
}

fn with_others(take ids: List<Text>, others: [Text]) -> List<Text> {
  claim if (old ids).all_distinct(id => id) { result.all_distinct(id => id) }
  claim every id in others { result.has(id) }

  for id in others {
    if not ids.has(id) { ids.push(id) }
  }

  ids
}

fn brands_billed(sent: Statements, day_id: Str) -> List<Text> {
  claim result.all_distinct(id => id)
  claim every id: Text { result.has(id) == (sent.row((id, day_id)) is not none) }

  sent.all_with_key(it => it.day, day_id).keys().map(key => copy key.0)
}

// A brand that an amendment sends nothing keeps its earlier charge.
fn cents_charged(sent: Statements, brand_id: Str, day_id: Str, kept: Map<Text, Int>) -> Int {
  sent.read((brand_id, day_id), row => inside(row).bill.charge.units) else kept.get(brand_id) else 0
}

// Whether each of a day's statements has the amounts that this sheet gives, and no brand that has
// something to be charged or credited lacks one.
pub spec fn is_fully_billed(
  sent: Statements,
  day_id: Str,
  entered: Sheet,
  amends: Amends?,
) -> Bool {
  opaque

  every brand_id: Text {
    if sent.row((brand_id, day_id)) is some(row) {
      billing.has_right_amounts(inside(row).bill, entered, amends, brand_id)
    } else {
      billing.cents_due(entered, brand_id) == billing.cents_so_far(amends, brand_id)
    }
  }
}
