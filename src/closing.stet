// Closing a day or an amendment, which makes its charges final. This is only for planners.
import calls { Seen }
import server/backend { Staff, Tx }
import server/private_rows { Private }
import ../share/day { reply_hours, review_hours }
import ../share/terms
import ./access
import ./days { Entry }
import ./readiness { Missing }
import ./review
import ./state { Day, State }
import ./statement { Event, Stamp, Statement }

// What has to happen next to a day.
pub type Next =
  | enter_runs
  | enter_figures
  | change_figures
  | enter_reason
  | send
  | send_corrections
  | answer(brands: Int)
  | wait(until: Moment)
  | close
  | nothing

// The page offers Close, and the server allows it, by this one answer.
pub fn next_for(saved: Day, sent: Map<Text, Statement>, now: Moment) -> Next {
  // A day isn't closed while there's anything to send, whether that's judged by bills or by cents.
  claim if result is :close { review.leaves_no_bill_unsent(saved, sent, Map()) }
  claim if result is :close { review.leaves_no_cent_unbilled(saved, sent, Map()) }

  // Nor is an amendment closed without its reason.
  claim if result is :close { not saved.lacks_reason() }

  if saved.stage is :closed { return :nothing }
  if readiness.missing_from(saved) is some(missing) { return next_to_enter(missing) }
  if saved.stage is :draft { return :send }
  if review.unsent_bills(saved, sent).size > 0 { return :send_corrections }

  questions = sent.count((_, it) => it.standing is :questioned)
  if questions > 0 { return :answer(questions) }

  unsettled = sent.values().filter(it => not it.is_settled(now))
  if unsettled.map(it => it.deadline()).max() is some(until) { :wait(until) } else { :close }
}

table next_to_enter(missing: Missing) -> Next {
  :figures => :enter_figures
  :runs    => :enter_runs
  :changes => :change_figures
  :reason  => :enter_reason
}

export mutation close(planner: Staff, edit db: State, edit tx: Tx, seen: Seen<Entry>) {
  id = seen.value.id
  saved = access.open_day(db, planner, id)
  seen.check_unchanged(Entry(id, saved))
  sent = access.statements_of_day(db, planner, id)
  words = terms.of(saved.amends)
  match next_for(saved, sent, tx.now) {
    :close => {}
    :answer(_) => fail calls.invalid(
      "A buyer has asked a question. Answer it before you close the {words.noun}."
    )
    :wait(_) => fail calls.invalid(
      "Each brand has to accept its {words.paper} first, or have had it for {review_hours} hours, and any first answer for {reply_hours}."
    )
    else => fail calls.invalid("The buyers haven't been sent these figures yet.")
  }

  close_statements(planner, edit db, id, sent.keys(), Stamp { user_id: tx.user_id, at: tx.now })
  prove state.is_fully_billed(db.statements, id, saved.sheet, saved.amends)
  prove every brand_id: Text {
    if db.statements.row((brand_id, id)) is some(row) {
      access.read_as_planner(planner, row).is_closed
    }
  }

  spec was_open = saved
  db.put_day(id, Day { ..saved, stage: :closed })
  proof state.closing_keeps_amendments_sound(old db, db, id, was_open)
}

fn close_statements(planner: Staff, edit db: State, day_id: Str, brand_ids: [Text], stamp: Stamp) {
  // These statements were settled and have only been closed. Every other is as it was.
  claim every key: (Text, Text) {
    if key.1 == day_id and brand_ids.has(key.0) {
      is_closing(planner, key.0, (old db).statements.row(key), db.statements.row(key), stamp)
    } else {
      identical(db.statements.row(key), (old db).statements.row(key))
    }
  }

  for brand_id in brand_ids {
    stored = db.statements.get((brand_id, day_id)) else panic("it has just been listed")
    var saved = copy access.read_as_planner(planner, stored)
    if saved.is_closed or not saved.is_settled(stamp.at) { panic("next_for found it settled") }
    saved.close(stamp)
    db.put_statement(brand_id, day_id, saved)
  }
}

spec fn is_closing(
  planner: Staff,
  brand_id: Str,
  old_row: Private<Statement>?,
  new_row: Private<Statement>?,
  stamp: Stamp,
) -> Bool {
  earlier = old_row else return false
  closed = new_row else return false
  was = access.read_as_planner(planner, earlier)
  now = access.read_as_planner(planner, closed)
  closed.owner == brand_id
    and not was.is_closed
    and was.is_settled(stamp.at)
    and now.is_closed
    and (now.bill, now.sent_at, now.standing) == (was.bill, was.sent_at, was.standing)
    and now.history == was.history + [Event { stamp, act: :closed }]
}
