// Sending a day's statements, or an amendment's adjustments, to its buyers. This is only for
// planners.
import calls { Seen }
import time
import server/backend { Staff, Tx }
import server/private_rows { Private }
import ./access
import ./billing { Bill, bill_to_send }
import ./days { Entry }
import ./readiness { Missing }
import ./screening
import ./state { Day, State }
import ./statement { Event, Stamp, Statement }
import ./statement_mail { News, Notice }

// The first call sends every brand its statement. A later one corrects those that have changed.
export mutation send(planner: Staff, edit db: State, edit tx: Tx, seen: Seen<Entry>) {
  id = seen.value.id
  saved = access.open_day(db, planner, id)
  seen.check_unchanged(Entry(id, saved))
  if readiness.missing_from(saved) is some(missing) { fail calls.invalid(refusal(missing)) }
  check_has_happened(saved.heading.date, tx.now)

  // An earlier release let a day be started in a slot that another day's statements still had.
  if saved.amends is none { days.check_slot_is_free(db, planner, id, saved.heading) }

  bills = unsent_bills(saved, access.statements_of_day(db, planner, id))
  screening.check_sending(db, planner, saved, bills)
  mail_buyers(db, edit tx, id, bills)
  deliver_all(planner, edit db, id, bills, Stamp { user_id: tx.user_id, at: tx.now })
  prove saved.amends is not none or state.no_other_day_bills(db.statements, id, saved.heading)
  prove state.is_fully_billed(db.statements, id, saved.sheet, saved.amends)
  db.put_day(id, Day { ..saved, stage: :in_review })
}

table refusal(missing: Missing) -> Literal {
  :figures => "Enter every brand's stand-alone cost first."
  :runs    => "Enter the day's runs first."
  :changes => "This amendment changes no bill, so there's nothing to send."
  :reason  => "Give the reason for this amendment first."
}

// Only sending looks at the date, so a day that's entered ahead of time is shown as ready.
fn check_has_happened(date: time.Date, now: Moment) {
  // The server doesn't know the factory's time zone, but none is over 14 hours ahead of UTC.
  if date > time.date(now + 14h) {
    fail calls.invalid("This day hasn't happened yet. Check its date.")
  }
}

fn mail_buyers(db: State, edit tx: Tx, day_id: Str, bills: Map<Text, Bill>) {
  for brand_id, bill in bills {
    news: News = if db.statements.has((brand_id, day_id)) { :corrected } else { :sent }
    statement_mail.tell_buyers(db, edit tx, Notice(news, brand_id, day_id, bill))
  }
}

fn deliver_all(planner: Staff, edit db: State, day_id: Str, bills: Map<Text, Bill>, stamp: Stamp) {
  claim every key: (Text, Text) {
    due = if key.1 == day_id { bills.get(key.0) } else { none }
    is_delivery(planner, key.0, (old db).statements.row(key), db.statements.row(key), due, stamp)
  }

  for brand_id, bill in bills {
    invariant every key: (Text, Text) {
      due = if key.1 == day_id and not _rest.has(key.0) { bills.get(key.0) } else { none }
      is_delivery(planner, key.0, (old db).statements.row(key), db.statements.row(key), due, stamp)
    }

    deliver(planner, edit db, day_id, brand_id, bill, stamp)
  }
}

// A statement that's due a bill is up for a fresh review, with its history kept. Any other is as it
// was.
spec fn is_delivery(
  planner: Staff,
  brand_id: Str,
  old_row: Private<Statement>?,
  new_row: Private<Statement>?,
  bill: Bill?,
  stamp: Stamp,
) -> Bool {
  due = bill else return identical(new_row, old_row)
  delivered = new_row else return false
  if delivered.owner != brand_id { return false }
  now = access.read_as_planner(planner, delivered)
  if now.bill != due or now.is_closed or now.sent_at != stamp.at { return false }

  earlier = old_row
    else return now.standing is :waiting
      and now.history == [Event { stamp, act: :sent(now.bill.charge) }]
  was = access.read_as_planner(planner, earlier)
  not was.is_closed
    and now.standing == (if was.standing is :questioned { was.standing } else { :waiting })
    and now.history == was.history + [Event { stamp, act: :corrected(now.bill.charge) }]
}

fn deliver(planner: Staff, edit db: State, day_id: Str, brand_id: Str, bill: Bill, stamp: Stamp) {
  if db.statements.get((brand_id, day_id)) is some(stored) {
    var earlier = copy access.read_as_planner(planner, stored)
    if earlier.is_closed { panic("a statement is only closed along with its day") }
    earlier.correct(bill, stamp)
    db.put_statement(brand_id, day_id, earlier)
  } else {
    db.put_statement(brand_id, day_id, Statement(bill, stamp))
  }
}

// The bills that differ from what was last sent, by brand id. A brand that has been taken off the
// day since then is due an empty one.
pub fn unsent_bills(saved: Day, sent: Map<Text, Statement>) -> Map<Text, Bill> {
  // Each is the bill that the day's figures give, which the rules ask of every bill that's sent.
  claim every id, bill in result {
    bill == bill_to_send(saved.heading, saved.sheet, saved.amends, id)
  }

  // These two follow from that, but the proof that a line and date are billed once needs them said.
  claim every _, bill in result { identical(bill.heading, saved.heading) }
  claim every _, bill in result { (bill.adjustment is none) == (saved.amends is none) }

  // No other bill is needed, whether that's judged by bills or by cents.
  claim leaves_no_bill_unsent(saved, sent, result)
  claim leaves_no_cent_unbilled(saved, sent, result)

  var bills = Map<Text, Bill>()
  brand_ids = saved.brands_concerned() + sent.keys()
  for done, brand_id in brand_ids {
    invariant every id in brand_ids[..done] {
      bills.has(id)
        or sent.get(id)?.bill == bill_to_send(saved.heading, saved.sheet, saved.amends, id)
    }

    invariant every id, due in bills {
      billing.has_right_amounts(due, saved.sheet, saved.amends, id)
    }

    invariant every id in brand_ids[..done] {
      bills.has(id)
        or (sent.get(id) is some(it)
          and billing.has_right_amounts(it.bill, saved.sheet, saved.amends, id))
    }

    bill = bill_to_send(saved.heading, saved.sheet, saved.amends, brand_id)
    if sent.get(brand_id)?.bill != bill { bills[brand_id] = bill }
  }

  bills
}

// Whether no brand is left out, or left with a bill that's out of date, once `bills` are sent.
pub spec fn leaves_no_bill_unsent(
  saved: Day,
  sent: Map<Text, Statement>,
  bills: Map<Text, Bill>,
) -> Bool {
  none_left_out = every id: Text { bills.has(id) or sent.has(id) or not saved.concerns(id) }

  // This says the same of a day without `concerns`, so that a slip there would break the proof.
  all_figures_billed = every id, _ in saved.sheet.stand_alone {
    bills.has(id) or sent.has(id) or saved.amends is not none
  }

  none_out_of_date = every id, earlier in sent {
    bills.has(id) or earlier.bill == bill_to_send(saved.heading, saved.sheet, saved.amends, id)
  }

  none_left_out and all_figures_billed and none_out_of_date
}

// Whether every brand has been charged just what's due, once `bills` are sent. This uses none of
// the code that makes a bill, and the proof that a day's bills add up to its cleaning rests on it.
pub spec fn leaves_no_cent_unbilled(
  saved: Day,
  sent: Map<Text, Statement>,
  bills: Map<Text, Bill>,
) -> Bool {
  every id: Text {
    match bills.get(id) else sent.get(id)?.bill {
      some(bill) => billing.has_right_amounts(bill, saved.sheet, saved.amends, id)
      none => billing.cents_due(saved.sheet, id) == billing.cents_so_far(saved.amends, id)
    }
  }
}
