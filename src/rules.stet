// The rules that every change has to follow, whichever mutation or job made it. If one is broken,
// nothing is saved. A `proved require` after a rule has it proved that no change can break it.
part of state

pub State is saved_state.Stored {
  keeps_members = true
  keeps_jobs = true
  staff_role = Role.planner.rank()  // The lowest rank for an export that takes `Staff`.

  fn rules(before: State, after: State, edit tx: saved_state.Tx) {
    is_planner = tx.role >= Role.planner.rank()

    only_own_name = after.names.all_changes(before.names, (id, _, _) => id == tx.user_id)
    tx.guard_rule("only a planner sets someone else's name", only_own_name or is_planner)

    kept_records = tx.keeps_rule(
      "only a planner changes the factory's records",
      is_planner or leaves_records_alone(before, after),
    )
    proved require kept_records

    kept_voice = tx.keeps_rule(
      "only a brand's own buyer accepts or questions its charge",
      speaks_for_self(before, after, tx.user_id, is_planner),
    )
    proved require kept_voice

    kept_closed = tx.keeps_rule("a closed day never changes", leaves_closed_alone(before, after))
    proved require kept_closed

    kept_sent = tx.keeps_rule(
      "a day that has been sent isn't deleted or taken back",
      days_stay_sent(before, after),
    )
    proved require kept_sent

    kept_owners = tx.keeps_rule("a statement stays with its brand", owners_stay(before, after))
    proved require kept_owners

    kept_history = tx.keeps_rule(
      "nothing that was said is changed or removed",
      history_only_grows(before, after),
    )
    proved require kept_history

    kept_names = tx.keeps_rule(
      "nothing is recorded in someone else's name, or at another time",
      signs_as_self(before, after, Stamp { user_id: tx.user_id, at: tx.now }, is_planner),
    )
    proved require kept_names

    kept_review = tx.keeps_rule(
      "a new or corrected bill is reviewed afresh",
      reviews_restart(before, after, tx.now),
    )
    proved require kept_review

    kept_say = tx.keeps_rule(
      "a statement isn't closed until its brand has had its say",
      closes_only_settled(before, after, tx.now),
    )
    proved require kept_say

    tx.guard_rule("a line has one day for each date", takes_free_slots(before, after))

    kept_once =
      tx.keeps_rule("a line and date are billed by just one day", bills_once(before, after))
    proved require kept_once

    tx.guard_rule("a day and its statements are closed together", close_together(before, after))
    if not tx.skips_proof {
      proved require if before.days_match_statements() { after.days_match_statements() }
    }

    kept_bills = tx.keeps_rule(
      "what's sent or closed is what the day's figures give",
      bills_follow_sheets(before, after),
    )
    proved require kept_bills

    kept_total = tx.keeps_rule(
      "a day's bills and the factory's own part add up to its cleaning",
      totals_add_up(before, after),
    )
    proved require kept_total

    kept_questions = tx.keeps_rule(
      "an unanswered question keeps its statement marked and open",
      questions_stay_open(before, after),
    )
    proved require kept_questions

    kept_record = tx.keeps_rule(
      "a statement changes only as its history says",
      changes_are_recorded(before, after),
    )
    proved require kept_record

    kept_askers = tx.keeps_rule(
      "a question is only withdrawn by the account that asked it",
      only_askers_withdraw(before, after),
    )
    proved require kept_askers

    kept_order = tx.keeps_rule(
      "an amendment follows on from its closed day's standing figures",
      amendments_follow_on(before, after),
    )
    proved require kept_order
    if not tx.skips_proof {
      proved require if before.is_soundly_amended() { after.is_soundly_amended() }
    }
  }

  // Who can read a row rests on these, so a new release tests them on the rows that it starts with.
  fn invariants(before: State, after: State, edit checks: saved_state.Checks) {
    is_rightly_owned = after.days.all_new_values(
      before.days,
      row => row.owner,
      owner => owner == factory,
    ) and after.brands.all_changes(before.brands, (id, _, row) => row?.owner == id)
    kept_owners =
      checks.keeps_rule("the factory owns the days, and each brand its name", is_rightly_owned)
    proved require kept_owners

    has_real_brand =
      after.buyers.all_new_values(before.buyers, id => copy id, id => after.brands.has(id))
    kept_brands = checks.keeps_rule("a buyer works for a real brand", has_real_brand)
    proved require kept_brands
  }
}

fn leaves_records_alone(before: State, after: State) -> Bool {
  // A new table won't compile until it's listed here.
  State { names: _, brands, buyers, days, statements } = after

  brands.all_changes(before.brands, (_, _, _) => false)
    and buyers.all_changes(before.buyers, (_, _, _) => false)
    and days.all_changes(before.days, (_, _, _) => false)
    and statements.all_new_values(before.statements, row => inside(row).bill, _ => false)
    and statements.all_new_values(before.statements, row => inside(row).sent_at, _ => false)
    and statements.all_new_values(before.statements, row => inside(row).is_closed, _ => false)
}

// Accepting and questioning are for a brand's own buyers, and any other standing is for planners to
// give.
fn speaks_for_self(before: State, after: State, user_id: Str, is_planner: Bool) -> Bool {
  after.statements.all_changes(before.statements, (key, old_row, new_row) => {
    now = inside(new_row else return true)
    is_response = now.standing is :accepted | :questioned
    if is_planner {
      not is_response or (old_row is some(was) and inside(was).standing == now.standing)
    } else {
      is_response and before.buyers.get(user_id) == key.0
    }
  })
}

fn leaves_closed_alone(before: State, after: State) -> Bool {
  after.days.all_old_rows(before.days, row => inside(row).stage is not :closed)
    and after.statements.all_old_rows(before.statements, row => not inside(row).is_closed)
}

fn days_stay_sent(before: State, after: State) -> Bool {
  after.days.all_changes(
    before.days,
    (_, old_row, new_row) => is_sent(new_row) or not is_sent(old_row),
  )
}

fn is_sent(row: Private<Day>?) -> Bool {
  row is some(stored) and inside(stored).stage is not :draft
}

fn takes_free_slots(before: State, after: State) -> Bool {
  after.days.all_new_values(
    before.days,
    row => if inside(row).amends is none { some(slot_of(inside(row).heading)) } else { none },
    taken => taken is not some(slot) or after.days.count_by(it => it.slot, slot) == 1,
  )
}

fn owners_stay(before: State, after: State) -> Bool {
  after.statements.all_changes(before.statements, (key, _, row) => row?.owner == key.0)
}

fn history_only_grows(before: State, after: State) -> Bool {
  after.statements.all_changes(before.statements, (_, old_row, new_row) => {
    (some(was), some(now)) = (old_row, new_row) else return true
    inside(now).continues(inside(was))
  })
}

// `changes_are_recorded` lets a change add just one event, so this covers them all. A planner can't
// add a question or an acceptance, and a buyer can't add anything else.
fn signs_as_self(before: State, after: State, stamp: Stamp, is_planner: Bool) -> Bool {
  after.statements.all_changes(before.statements, (_, old_row, new_row) => {
    now = inside(new_row else return true)
    if old_row is some(was) and inside(was).history.size == now.history.size { return true }
    added = now.history.last() else return false
    added.stamp == stamp and (added.act is :asked(_) | :accepted(_)) != is_planner
  })
}

fn changes_are_recorded(before: State, after: State) -> Bool {
  after.statements.all_changes(before.statements, (_, old_row, new_row) => {
    now = inside(new_row else return true)
    act = now.history.last()?.act else return false
    if old_row is some(was) {
      now.history.size == inside(was).history.size + 1 and explains(act, inside(was), now)
    } else {
      now.history.size == 1 and act == :sent(now.bill.charge) and now.standing is :waiting
    }
  })
}

// Whether `act` is a true account of how a statement changed.
fn explains(act: Act, was: Statement, now: Statement) -> Bool {
  is_as_sent = now.bill == was.bill and now.sent_at == was.sent_at
  if not is_as_sent and act is not :corrected(_) { return false }
  if now.is_closed != (act is :closed) { return false }

  match act {
    :sent(_) => false
    :corrected(charge) => {
      restarted: Standing = if was.standing is :questioned { :questioned } else { :waiting }
      charge == now.bill.charge and now.standing == restarted
    }
    :asked(_) => now.standing is :questioned
    :answered(_) => was.standing is :questioned and now.standing is :answered
    :accepted(charge) => charge == now.bill.charge and now.standing is :accepted
    :closed => now.standing == was.standing
  }
}

fn reviews_restart(before: State, after: State, at: Moment) -> Bool {
  after.statements.all_changes(before.statements, (_, old_row, new_row) => {
    now = inside(new_row else return true)
    is_as_sent =
      old_row is some(was) and inside(was).bill == now.bill and inside(was).sent_at == now.sent_at
    is_as_sent or (now.sent_at == at and now.standing is not :accepted)
  })
}

// This doesn't use `is_settled`, so that a slip there would break the proof.
fn closes_only_settled(before: State, after: State, at: Moment) -> Bool {
  after.statements.all_changes(before.statements, (_, old_row, new_row) => {
    now = inside(new_row else return true)
    if not now.is_closed { return true }
    was = inside(old_row else return false)
    was.bill == now.bill
      and was.standing is not :questioned
      and (was.standing is :accepted or (at >= was.sent_at + 72h and could_reply(was, at)))
  })
}

// Whether the latest bill's first answer, if it has had one, is 24 hours old.
fn could_reply(saved: Statement, at: Moment) -> Bool {
  billed_at = saved.history.find_last_where(event => event.act is :sent(_) | :corrected(_)) else 0
  first =
    saved.history[billed_at..].first_where(event => event.act is :answered(_)) else return true
  at >= first.stamp.at + 24h
}

// A proof starts from any rows at all, so this lets off one that was wrong already. Every new row
// has to be right, and none that's right can go wrong.
fn questions_stay_open(before: State, after: State) -> Bool {
  after.statements.all_changes(before.statements, (_, old_row, new_row) => {
    heeds_questions(inside(new_row else return true))
      or (old_row is some(was) and not heeds_questions(inside(was)))
  })
}

fn heeds_questions(saved: Statement) -> Bool {
  last_word =
    saved.history.last_where(event => event.act is :asked(_) | :answered(_) | :accepted(_))
  if last_word?.act is some(:asked(_)) {
    saved.standing is :questioned and not saved.is_closed
  } else {
    saved.standing is not :questioned
  }
}

// Looking back from an acceptance, an answer or an earlier acceptance has to come before any
// question of another account's.
fn only_askers_withdraw(before: State, after: State) -> Bool {
  after.statements.all_changes(before.statements, (_, old_row, new_row) => {
    (some(was), some(now)) = (old_row, new_row) else return true
    added = inside(now).history.last() else return false
    if added.act is not :accepted(_) { return true }
    last_word = inside(was).history.last_where(event => {
      event.act is :answered(_) | :accepted(_)
        or (event.act is :asked(_) and event.stamp.user_id != added.stamp.user_id)
    })

    last_word?.act is not some(:asked(_))
  })
}

// Each day is tested once, however many of its statements changed, since that reads all its bills.
fn close_together(before: State, after: State) -> Bool {
  var day_ids = Set<Text>()
  _ = after.days.all_changes(before.days, (id, _, _) => {
    day_ids.add(id)
    true
  })

  _ = after.statements.all_changes(before.statements, (key, _, _) => {
    day_ids.add(key.1)
    true
  })

  day_ids.keys().all(id => is_in_step(after, id))
}

// A day's statements are closed just when it is, and by then every brand that it concerns has one.
fn is_in_step(db: State, day_id: Str) -> Bool {
  sent = db.statements.all_with_key(it => it.day, day_id).values()
  row = db.days.get(day_id) else return sent.is_empty()
  if inside(row).stage is not :closed { return sent.all(it => not inside(it).is_closed) }
  sent.all(it => inside(it).is_closed)
    and inside(row).brands_concerned().all(id => db.statements.has((id, day_id)))
}

// What `close_together` guards, said of all the rows. A draft has no statements, so deleting one
// leaves none behind.
spec fn State.days_match_statements(self) -> Bool {
  statements_match = every key: (Text, Text) {
    if @statements.row(key) is some(sent) {
      @days.row(key.1) is some(row)
        and inside(row).stage == if inside(sent).is_closed { Stage.closed } else { Stage.in_review }
    }
  }

  none_are_missing = every key: (Text, Text) {
    if @days.row(key.1) is some(row)
        and inside(row).stage is :closed
        and inside(row).amends is none
        and has_run(inside(row).sheet.steps, key.0) {
      @statements.row(key) is not none
    }
  }

  statements_match and none_are_missing
}

pub proof fn new_state_matches() { claim State {}.days_match_statements() }

// The rules read every owner's rows. A claim in main.stet keeps any other code from using this.
fn inside<T>(stored: Private<T>) -> read T {
  from stored

  stored.read(private_rows.read_as(stored.owner)) else never
}
