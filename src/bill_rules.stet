// What the rules in rules.stet ask of the bills that buyers are sent.
part of state

fn bills_follow_sheets(before: State, after: State) -> Bool {
  after.statements.all_changes(before.statements, (key, old_row, new_row) => {
    now = inside(new_row else return true)
    if has_bill(old_row, now.bill) and not now.is_closed { return true }
    row = after.days.get(key.1) else return false

    // A brand with no figure would pay nothing, and the others would pay its share.
    not inside(row).sheet.lacks_figures()
      and now.bill == billing.bill_for(inside(row).heading, inside(row).sheet, key.0)
  })
}

fn has_bill(row: Private<Statement>?, bill: Bill) -> Bool {
  row is some(stored) and inside(stored).bill == bill
}

// A sheet may be edited after it's sent, so its total is only tested when it's sent or closed.
fn totals_add_up(before: State, after: State) -> Bool {
  after.statements.all_changes(before.statements, (key, old_row, new_row) => {
    now = inside(new_row else return true)
    if has_bill(old_row, now.bill) and not now.is_closed { return true }
    row = after.days.get(key.1) else return false
    is_accounted_for(after.statements, key.1, inside(row).heading, inside(row).sheet)
  })
}

fn is_accounted_for(sent: Statements, day_id: Str, heading: Heading, entered: Sheet) -> Bool {
  claim if is_fully_billed(sent, day_id, heading, entered) { result }

  split = entered.split()
  brand_ids = brands_billed(sent, day_id)
  charged = brand_ids.sum(id => cents_charged(sent, id, day_id))
  proof if is_fully_billed(sent, day_id, heading, entered) {
    billing.bills_add_up(heading, entered, split, brand_ids, id => cents_charged(sent, id, day_id))
  }

  charged + split.excess.units + split.rounding.units == entered.cleaning_cost().units
}

fn brands_billed(sent: Statements, day_id: Str) -> List<Text> {
  claim result.all_distinct(id => id)
  claim every id: Text { result.has(id) == (sent.row((id, day_id)) is not none) }

  sent.all_with_key(it => it.day, day_id).keys().map(key => copy key.0)
}

fn cents_charged(sent: Statements, brand_id: Str, day_id: Str) -> Int {
  sent.read((brand_id, day_id), row => inside(row).bill.charge.units) else 0
}

// Whether each of a day's statements has the bill that this sheet gives, and no brand lacks one.
pub spec fn is_fully_billed(
  sent: Statements,
  day_id: Str,
  heading: Heading,
  entered: Sheet,
) -> Bool {
  opaque

  every brand_id: Text {
    if sent.row((brand_id, day_id)) is some(row) {
      inside(row).bill == billing.bill_for(heading, entered, brand_id)
    } else {
      not entered.stand_alone.has(brand_id)
    }
  }
}

// This looks at what buyers were sent, since a day may have been moved since then.
fn bills_once(before: State, after: State) -> Bool {
  after.statements.all_changes(before.statements, (key, old_row, new_row) => {
    now = inside(new_row else return true)
    if has_bill(old_row, now.bill) { return true }
    is_only_billed_by(after.statements, key.1, now.bill.heading)
  })
}

fn is_only_billed_by(sent: Statements, day_id: Str, heading: Heading) -> Bool {
  claim if no_other_day_bills(sent, day_id, heading) { result }

  sent.all_with_key(it => it.slot, slot_of(heading)).keys().all(key => key.1 == day_id)
}

pub spec fn no_other_day_bills(sent: Statements, day_id: Str, heading: Heading) -> Bool {
  opaque

  every key: (Text, Text) {
    if key.1 != day_id and sent.row(key) is some(row) {
      slot_of(inside(row).bill.heading) != slot_of(heading)
    }
  }
}
