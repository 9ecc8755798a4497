// The rules that every change has to follow, whichever mutation or job made it. If one is broken,
// nothing is saved. Each group has a file, such as access_rules.stet, which lists its rules and
// then defines them in that order.
//
// A `proved require` after a rule has it proved that no change can break it.
part of state

pub State is saved_state.Stored {
  keeps_members = true
  keeps_jobs = true
  staff_role = Role.planner.rank()  // The lowest rank for an export that takes `Staff`.

  // A change that breaks several rules is logged under the first.
  fn rules(before: State, after: State, edit tx: saved_state.Tx) {
    keep_access_rules(before, after, edit tx)
    keep_closing_rules(before, after, edit tx)
    keep_bill_rules(before, after, edit tx)
    keep_amendment_rules(before, after, edit tx)
    keep_history_rules(before, after, edit tx)

    // These two facts are about all the rows, and it's proved that every change keeps them true.
    // The `if` leaves out the changes that state.tests makes to break the rules on purpose, as
    // `keeps_rule` does by itself. No mutation or job skips its proof.
    //
    // Keep at least one such line here. Without it, `rules` would have to prove the groups' lines
    // for any two states, and not pass them on to the changes that are really made.
    if not tx.skips_proof {
      proved require if before.days_match_statements() { after.days_match_statements() }
      proved require if before.is_soundly_amended() { after.is_soundly_amended() }
    }
  }

  // Who can read a row rests on these, so a new release tests them on the rows that it starts with.
  fn invariants(before: State, after: State, edit checks: saved_state.Checks) {
    is_rightly_owned = after.days.all_new_values(
      before.days,
      row => row.owner,
      owner => owner == factory,
    ) and after.brands.all_changes(before.brands, (id, _, row) => row?.owner == id)
    kept_owners =
      checks.keeps_rule("the factory owns the days, and each brand its name", is_rightly_owned)
    proved require kept_owners

    has_real_brand =
      after.buyers.all_new_values(before.buyers, id => copy id, id => after.brands.has(id))
    kept_brands = checks.keeps_rule("a buyer works for a real brand", has_real_brand)
    proved require kept_brands
  }
}

// The rules read every owner's rows. A claim in main.stet keeps any other code from using this.
fn inside<T>(stored: Private<T>) -> read T {
  from stored

  stored.read(private_rows.read_as(stored.owner)) else never
}
