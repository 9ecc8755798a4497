// The rules on a statement's history.
part of state

fn keep_history_rules(before: State, after: State, edit tx: saved_state.Tx) {
  is_planner = tx.role >= Role.planner.rank()

  kept_history =
    tx.keeps_rule("nothing that was said is changed or removed", history_only_grows(before, after))
  proved require kept_history

  kept_names = tx.keeps_rule(
    "nothing is recorded in someone else's name, or at another time",
    signs_as_self(before, after, Stamp { user_id: tx.user_id, at: tx.now }, is_planner),
  )
  proved require kept_names

  kept_record = tx.keeps_rule(
    "a statement changes only as its history says",
    changes_are_recorded(before, after),
  )
  proved require kept_record
}

fn history_only_grows(before: State, after: State) -> Bool {
  after.statements.all_changes(before.statements, (_, old_row, new_row) => {
    (some(was), some(now)) = (old_row, new_row) else return true
    inside(now).continues(inside(was))
  })
}

// `changes_are_recorded` lets a change add just one event, so this covers them all. A planner can't
// add a question or an acceptance, and a buyer can't add anything else.
fn signs_as_self(before: State, after: State, stamp: Stamp, is_planner: Bool) -> Bool {
  after.statements.all_changes(before.statements, (_, old_row, new_row) => {
    now = inside(new_row else return true)
    if old_row is some(was) and inside(was).history.size == now.history.size { return true }
    added = now.history.last() else return false
    added.stamp == stamp and (added.act is :asked(_) | :accepted(_)) != is_planner
  })
}

fn changes_are_recorded(before: State, after: State) -> Bool {
  after.statements.all_changes(before.statements, (_, old_row, new_row) => {
    now = inside(new_row else return true)
    act = now.history.last()?.act else return false
    if old_row is some(was) {
      now.history.size == inside(was).history.size + 1 and explains(act, inside(was), now)
    } else {
      now.history.size == 1 and act == :sent(now.bill.charge) and now.standing is :waiting
    }
  })
}

// Whether `act` is a true account of how a statement changed.
fn explains(act: Act, was: Statement, now: Statement) -> Bool {
  is_as_sent = now.bill == was.bill and now.sent_at == was.sent_at
  if not is_as_sent and act is not :corrected(_) { return false }
  if now.is_closed != (act is :closed) { return false }

  match act {
    :sent(_) => false
    :corrected(charge) => {
      restarted: Standing = if was.standing is :questioned { :questioned } else { :waiting }
      charge == now.bill.charge and now.standing == restarted
    }
    :asked(_) => now.standing is :questioned
    :answered(_) => was.standing is :questioned and now.standing is :answered
    :accepted(charge) => charge == now.bill.charge and now.standing is :accepted
    :closed => now.standing == was.standing
  }
}
