// Starting a day, changing its date or line, and deleting it. All of this is only for planners.
import calls { Edit, Seen }
import server/backend { Staff, Tx }
import server/private_rows { Private }
import ../share/day { Amendment, Heading, Stage }
import ../share/terms
import ./access
import ./sheet { Sheet }
import ./state { Day, State }

// All that has been entered about a day. A planner who decides something about the day passes this
// back, and is refused if a colleague has changed it meanwhile.
pub data Entry { key id: Text, heading: Heading, sheet: Sheet, stage: Stage, amendment: Amendment? }

pub fn Entry.new(id: Str, saved: Day) -> Entry {
  Entry {
    id,
    heading: saved.heading,
    sheet: saved.sheet,
    stage: saved.stage,
    amendment: saved.amends?.amendment,
  }
}

export mutation start(planner: Staff, edit db: State, edit tx: Tx, heading: Heading) -> Text {
  id = tx.new_id()
  check_slot_is_free(db, planner, id, heading)
  db.days.insert(id, Private(state.factory, Day { heading }))
  id
}

export mutation set_heading(
  planner: Staff,
  edit db: State,
  id: Text,
  change: Edit<Heading>,
) -> Heading {
  saved = access.open_day(db, planner, id)
  if saved.amends is not none {
    fail calls.invalid("An amendment keeps its day's date and line.")
  }

  heading = change.over(saved.heading)
  check_slot_is_free(db, planner, id, heading)
  db.put_day(id, Day { ..saved, heading })
  heading
}

export mutation delete(planner: Staff, edit db: State, seen: Seen<Entry>) {
  id = seen.value.id
  saved = access.open_day(db, planner, id)
  if saved.stage is not :draft {
    noun = terms.of(saved.amends).noun
    fail calls.invalid("This {noun} has been sent to its buyers, so it can't be deleted.")
  }

  seen.check_unchanged(Entry(id, saved))
  db.days.remove(id)
}

// A day that's moved after it was sent also holds its old slot, until its buyers have been told.
pub fn check_slot_is_free(db: State, planner: Staff, id: Str, heading: Heading) {
  claim if succeeds { state.no_other_day_bills(db.statements, id, heading) }

  slot = state.slot_of(heading)
  if db.days.all_with_key(it => it.slot, slot).keys().any(other_id => other_id != id) {
    fail calls.invalid("{heading.line} already has a day for that date.")
  }

  billed = db.statements.all_with_key(it => it.slot, slot).keys()

  // The index misses no statement. Saying so makes the proof steadier.
  prove every key: (Text, Text) {
    if db.saved_statement(key) is some(sent)
        and sent.bill.adjustment is none
        and state.slot_of(sent.bill.heading) == slot {
      billed.has(key)
    }
  }

  if billed.first_where(key => key.1 != id) is some((_, other_id)) {
    moved = access.any_day(db, planner, other_id).heading
    fail calls.invalid(
      "Buyers still have statements for {heading.line} on that date, from the day that's now "
        + "{moved.line} on {moved.date}. Send its corrections first."
    )
  }
}
