// The rules on who may change what.
part of state

fn keep_access_rules(before: State, after: State, edit tx: saved_state.Tx) {
  is_planner = tx.role >= Role.planner.rank()

  only_own_name = after.names.all_changes(before.names, (id, _, _) => id == tx.user_id)
  tx.guard_rule("only a planner sets someone else's name", only_own_name or is_planner)

  kept_records = tx.keeps_rule(
    "only a planner changes the factory's records",
    is_planner or leaves_records_alone(before, after),
  )
  proved require kept_records

  kept_voice = tx.keeps_rule(
    "only a brand's own buyer accepts or questions its charge",
    speaks_for_self(before, after, tx.user_id, is_planner),
  )
  proved require kept_voice

  kept_owners = tx.keeps_rule("a statement stays with its brand", owners_stay(before, after))
  proved require kept_owners
}

fn leaves_records_alone(before: State, after: State) -> Bool {
  // A new table won't compile until it's listed here.
  State { names: _, brands, buyers, days, statements } = after

  brands.all_changes(before.brands, (_, _, _) => false)
    and buyers.all_changes(before.buyers, (_, _, _) => false)
    and days.all_changes(before.days, (_, _, _) => false)
    and statements.all_new_values(before.statements, row => inside(row).bill, _ => false)
    and statements.all_new_values(before.statements, row => inside(row).sent_at, _ => false)
    and statements.all_new_values(before.statements, row => inside(row).is_closed, _ => false)
}

// Accepting and questioning are for a brand's own buyers, and any other standing is for planners to
// give.
fn speaks_for_self(before: State, after: State, user_id: Str, is_planner: Bool) -> Bool {
  after.statements.all_changes(before.statements, (key, old_row, new_row) => {
    now = inside(new_row else return true)
    is_response = now.standing is :accepted | :questioned
    if is_planner {
      not is_response or (old_row is some(was) and inside(was).standing == now.standing)
    } else {
      is_response and before.buyers.get(user_id) == key.0
    }
  })
}

fn owners_stay(before: State, after: State) -> Bool {
  after.statements.all_changes(before.statements, (key, _, row) => row?.owner == key.0)
}
