// Starting an amendment to a closed day, and giving its reason. From then on it's edited, sent,
// closed or deleted as a day is. All of this is only for planners.
import calls { Edit }
import server/backend { Staff, Tx }
import server/private_rows { Private }
import ../share/day { Amendment }
import ../share/names { Message }
import ./access
import ./billing { Amends }
import ./state { Day, State }

export mutation start(planner: Staff, edit db: State, edit tx: Tx, day_id: Text) -> Text {
  if access.any_day(db, planner, day_id).amends is not none {
    fail calls.invalid("Start an amendment from the day itself.")
  }

  earlier_id = copy (access.amendment_ids(db, planner, day_id).last() else day_id)
  earlier = access.any_day(db, planner, earlier_id)
  if earlier.stage is not :closed {
    if earlier.amends is none {
      fail calls.invalid("This day is still open, so correct it instead.")
    }

    fail calls.invalid("This day already has an open amendment.")
  }

  amendment = match earlier.amends?.amendment {
    some(previous) => Amendment { day_id: previous.day_id, number: previous.number + 1 }
    none => Amendment { day_id: earlier_id, number: 1 }
  }

  id = tx.new_id()
  amends = Amends { amendment, earlier_id, earlier: earlier.sheet }
  db.days.insert(id, Private(state.factory, Day { ..earlier, stage: :draft, amends }))
  id
}

// A blank takes the reason away.
export mutation set_reason(
  planner: Staff,
  edit db: State,
  id: Text,
  change: Edit<Message?>,
) -> Message? {
  saved = access.open_day(db, planner, id)
  var amends = saved.amends else fail calls.invalid("Only an amendment has a reason.")
  reason = change.over(amends.amendment.reason)
  amends.amendment.reason = reason
  db.put_day(id, Day { ..saved, amends })
  reason
}
