// The rules on amendments.
part of state

fn keep_amendment_rules(before: State, after: State, edit tx: saved_state.Tx) {
  kept_order = tx.keeps_rule(
    "an amendment follows on from its closed day's standing figures",
    amendments_follow_on(before, after),
  )
  proved require kept_order
}

// No two amendments have the same day and number, so this also lets only one of a day's be open.
fn amendments_follow_on(before: State, after: State) -> Bool {
  after.days.all_changes(before.days, (_, old_row, new_row) => {
    now = inside(new_row else return true)
    if old_row is some(was) { return amends_the_same(inside(was), now) }
    amends = now.amends else return true
    earlier = before.days.get(amends.earlier_id) else return false
    now.sheet == amends.earlier and follows(now.heading, amends, inside(earlier))
  })
}

fn follows(heading: Heading, amends: Amends, earlier: Day) -> Bool {
  previous = earlier.amends?.amendment else Amendment { day_id: amends.earlier_id, number: 0 }
  earlier.stage is :closed
    and heading == earlier.heading
    and amends.earlier == earlier.sheet
    and amends.amendment.day_id == previous.day_id
    and amends.amendment.number - 1 == previous.number
}

// A day stays a day. Of an amendment, only the sheet, the stage and the reason change.
fn amends_the_same(was: Day, now: Day) -> Bool {
  (some(began), some(amends)) =
    (was.amends, now.amends) else return was.amends is none and now.amends is none
  now.heading == was.heading
    and amends.earlier_id == began.earlier_id
    and amends.earlier == began.earlier
    and amends.amendment.day_id == began.amendment.day_id
    and amends.amendment.number == began.amendment.number
}

// ## What a brand has paid for a day

// Each closed day or amendment has invoiced every brand the difference between its figures and the
// earlier ones, and each amendment's earlier figures are those of the closed row before it.
spec fn State.is_soundly_amended(self) -> Bool {
  differences_were_invoiced = every key: (Text, Text) {
    if @days.row(key.1) is some(row) and inside(row).stage is :closed {
      @cents_invoiced(key)
        == billing.cents_due(inside(row).sheet, key.0)
          - billing.cents_so_far(inside(row).amends, key.0)
    }
  }

  figures_follow_on = every id: Text {
    if @days.row(id) is some(row) and inside(row).amends is some(amends) {
      @days.row(amends.earlier_id) is some(earlier)
        and inside(earlier).stage is :closed
        and identical(inside(earlier).sheet, amends.earlier)
        and inside(earlier).number() == amends.amendment.number - 1
        and amends.amendment.number >= 1
    }
  }

  differences_were_invoiced and figures_follow_on
}

pub proof fn new_state_is_soundly_amended() { claim State {}.is_soundly_amended() }

// Closing is the one change that invoices anything, so its proof needs this step. `after` is
// `before` with `saved` closed, and no other day or its statements changed.
pub proof fn closing_keeps_amendments_sound(before: State, after: State, id: Text, saved: Day) {
  require before.days.row(id) is some(row) and identical(inside(row), saved)
  require saved.stage is not :closed
  require after.days.differs_only_at(before.days, id)
  require after.days.row(id) is some(row)
    and identical(inside(row), Day { ..saved, stage: :closed })
  require every key: (Text, Text) {
    key.1 == id or identical(after.statements.row(key), before.statements.row(key))
  }

  require is_fully_billed(after.statements, id, saved.sheet, saved.amends)

  claim if before.is_soundly_amended() { after.is_soundly_amended() }
}

spec fn Day.number(self) -> Int { @amends?.amendment.number else 0 }

spec fn State.cents_invoiced(self, key: (Text, Text)) -> Int {
  bill = @saved_statement(key)?.bill else return 0
  bill.charge.units - (bill.adjustment?.charge_so_far.units else 0)
}

// What a brand was invoiced by this row, and by the `count` rows before it.
spec fn State.cents_paid(self, brand_id: Text, id: Text, count: Int) -> Int {
  own = @cents_invoiced((brand_id, id))
  if count <= 0 { return own }
  row = @days.row(id) else return own
  amends = inside(row).amends else return own
  own + @cents_paid(brand_id, amends.earlier_id, count - 1)
}

// A brand's closed charge and closed adjustments add up to its share of the standing figures, and
// so never to more than its stand-alone cost there. `id` is the row that has those figures.
pub proof fn closed_amounts_add_up(db: State, brand_id: Text, id: Text, standing: Day) {
  require db.is_soundly_amended()
  require db.days.row(id) is some(row) and identical(inside(row), standing)
  require standing.stage is :closed
  decreases standing.number()

  spec paid = db.cents_paid(brand_id, id, standing.number())
  claim paid == billing.cents_due(standing.sheet, brand_id)
  claim 0 <= paid <= (standing.sheet.stand_alone.get(brand_id)?.units else 0)

  if standing.amends is some(amends) and db.days.row(amends.earlier_id) is some(earlier) {
    closed_amounts_add_up(db, brand_id, amends.earlier_id, inside(earlier))
  }
}
