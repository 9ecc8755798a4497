// The rules on a brand's say in its charge, and on closing.
part of state

fn keep_closing_rules(before: State, after: State, edit tx: saved_state.Tx) {
  kept_closed = tx.keeps_rule("a closed day never changes", leaves_closed_alone(before, after))
  proved require kept_closed

  kept_sent = tx.keeps_rule(
    "a day that has been sent isn't deleted or taken back",
    days_stay_sent(before, after),
  )
  proved require kept_sent

  kept_review = tx.keeps_rule(
    "a new or corrected bill is reviewed afresh",
    reviews_restart(before, after, tx.now),
  )
  proved require kept_review

  kept_say = tx.keeps_rule(
    "a statement isn't closed until its brand has had its say",
    closes_only_settled(before, after, tx.now),
  )
  proved require kept_say

  tx.guard_rule("a day and its statements are closed together", close_together(before, after))

  kept_questions = tx.keeps_rule(
    "an unanswered question keeps its statement marked and open",
    questions_stay_open(before, after),
  )
  proved require kept_questions

  kept_askers = tx.keeps_rule(
    "a question is only withdrawn by the account that asked it",
    only_askers_withdraw(before, after),
  )
  proved require kept_askers
}

fn leaves_closed_alone(before: State, after: State) -> Bool {
  after.days.all_old_rows(before.days, row => inside(row).stage is not :closed)
    and after.statements.all_old_rows(before.statements, row => not inside(row).is_closed)
}

fn days_stay_sent(before: State, after: State) -> Bool {
  after.days.all_changes(
    before.days,
    (_, old_row, new_row) => is_sent(new_row) or not is_sent(old_row),
  )
}

fn is_sent(row: Private<Day>?) -> Bool {
  row is some(stored) and inside(stored).stage is not :draft
}

fn reviews_restart(before: State, after: State, at: Moment) -> Bool {
  after.statements.all_changes(before.statements, (_, old_row, new_row) => {
    now = inside(new_row else return true)
    is_as_sent =
      old_row is some(was) and inside(was).bill == now.bill and inside(was).sent_at == now.sent_at
    is_as_sent or (now.sent_at == at and now.standing is not :accepted)
  })
}

// This doesn't use `is_settled`, so that a slip there would break the proof.
fn closes_only_settled(before: State, after: State, at: Moment) -> Bool {
  after.statements.all_changes(before.statements, (_, old_row, new_row) => {
    now = inside(new_row else return true)
    if not now.is_closed { return true }
    was = inside(old_row else return false)
    was.bill == now.bill
      and was.standing is not :questioned
      and (was.standing is :accepted or (at >= was.sent_at + 72h and could_reply(was, at)))
  })
}

// Whether the latest bill's first answer, if it has had one, is 24 hours old.
fn could_reply(saved: Statement, at: Moment) -> Bool {
  billed_at = saved.history.find_last_where(event => event.act is :sent(_) | :corrected(_)) else 0
  first =
    saved.history[billed_at..].first_where(event => event.act is :answered(_)) else return true
  at >= first.stamp.at + 24h
}

// Each day is tested once, however many of its statements changed, since that reads all its bills.
fn close_together(before: State, after: State) -> Bool {
  changed_day_ids(before, after).all(id => is_in_step(after, id))
}

// The days whose own rows or statements changed. A table only shows its changes to `all_changes`,
// which stops at the first false, so these closures note each key and return true.
fn changed_day_ids(before: State, after: State) -> List<Text> {
  var day_ids = Set<Text>()
  _ = after.days.all_changes(before.days, (id, _, _) => {
    day_ids.add(id)
    true
  })

  _ = after.statements.all_changes(before.statements, (key, _, _) => {
    day_ids.add(key.1)
    true
  })

  day_ids.keys()
}

// A day's statements are closed just when it is, and by then every brand that it concerns has one.
fn is_in_step(db: State, day_id: Str) -> Bool {
  sent = db.statements.all_with_key(it => it.day, day_id).values()
  row = db.days.get(day_id) else return sent.is_empty()
  if inside(row).stage is not :closed { return sent.all(it => not inside(it).is_closed) }
  sent.all(it => inside(it).is_closed)
    and inside(row).brands_concerned().all(id => db.statements.has((id, day_id)))
}

// What `close_together` guards, said of all the rows. A draft has no statements, so deleting one
// leaves none behind.
spec fn State.days_match_statements(self) -> Bool {
  statements_match = every key: (Text, Text) {
    if @statements.row(key) is some(sent) {
      @days.row(key.1) is some(row)
        and inside(row).stage == if inside(sent).is_closed { Stage.closed } else { Stage.in_review }
    }
  }

  none_are_missing = every key: (Text, Text) {
    if @days.row(key.1) is some(row)
        and inside(row).stage is :closed
        and inside(row).amends is none
        and has_run(inside(row).sheet.steps, key.0) {
      @statements.row(key) is not none
    }
  }

  statements_match and none_are_missing
}

pub proof fn new_state_matches() { claim State {}.days_match_statements() }

// A proof starts from any rows at all, so this lets off one that was wrong already. Every new row
// has to be right, and none that's right can go wrong.
fn questions_stay_open(before: State, after: State) -> Bool {
  after.statements.all_changes(before.statements, (_, old_row, new_row) => {
    heeds_questions(inside(new_row else return true))
      or (old_row is some(was) and not heeds_questions(inside(was)))
  })
}

fn heeds_questions(saved: Statement) -> Bool {
  last_word =
    saved.history.last_where(event => event.act is :asked(_) | :answered(_) | :accepted(_))
  if last_word?.act is some(:asked(_)) {
    saved.standing is :questioned and not saved.is_closed
  } else {
    saved.standing is not :questioned
  }
}

// Looking back from an acceptance, an answer or an earlier acceptance has to come before any
// question of another account's.
fn only_askers_withdraw(before: State, after: State) -> Bool {
  after.statements.all_changes(before.statements, (_, old_row, new_row) => {
    (some(was), some(now)) = (old_row, new_row) else return true
    added = inside(now).history.last() else return false
    if added.act is not :accepted(_) { return true }
    last_word = inside(was).history.last_where(event => {
      event.act is :answered(_) | :accepted(_)
        or (event.act is :asked(_) and event.stamp.user_id != added.stamp.user_id)
    })

    last_word?.act is not some(:asked(_))
  })
}
