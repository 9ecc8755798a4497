// One brand's statement for one day. Its buyers and the planners all see the same thing. For an
// adjustment, `day_id` is its amendment's id.
import calls { Seen }
import server/backend { Now, Staff, Tx, User }
import ../share/day { Status }
import ../share/names { Message }
import ../share/terms
import ./access
import ./account
import ./billing { Bill }
import ./screening
import ./state { State }
import ./statement { Act, Stamp, Standing, Statement }
import ./statement_mail { Notice }

// This keeps one buyer from making a statement grow without end. A correction starts the count
// again.
const max_questions = 50

// A statement as someone saw it. They pass this back to accept or answer it, so that they can't do
// so past a correction or a question that they haven't read.
pub data Version { brand_id: Text, day_id: Text, bill: Bill, event_count: Int }

fn Version.new(brand_id: Str, day_id: Str, saved: Statement) -> Version {
  Version { brand_id, day_id, bill: saved.bill, event_count: saved.history.size }
}

pub data ShownEvent { at: Moment, author: Text, act: Act }

pub data ShownStatement {
  version: Version,
  brand_name: Text,
  status: Status,
  deadline: Moment,
  history: List<ShownEvent>,
  may_ask: Bool,
  may_answer: Bool,
  awaits_colleague: Bool,
}

export query one(user: User, db: State, now: Now, brand_id: Text, day_id: Text) -> ShownStatement {
  claim if succeeds {
    db.saved_statement((brand_id, day_id))?.bill == result.version.bill
  }

  saved = access.visible_statement(db, user, brand_id, day_id)
  ShownStatement {
    version: Version(brand_id, day_id, saved),
    brand_name: access.brand_name(db, user, brand_id),
    status: saved.status(now),
    deadline: saved.deadline(),
    history: saved.history.map(event => ShownEvent {
      at: event.stamp.at,
      author: account.name_of(db, event.stamp.user_id),
      act: event.act,
    }),
    may_ask: access.buys_for(db, user, brand_id) and not saved.is_closed,
    may_answer: access.is_planner(user) and saved.standing is :questioned,
    awaits_colleague: access.awaits_colleague(user, saved),
  }
}

export mutation ask(
  user: User,
  edit db: State,
  edit tx: Tx,
  brand_id: Text,
  day_id: Text,
  question: Message,
) {
  // Until its day is closed, a bill that nobody has questioned can be, whatever came before it.
  claim if (old db).statements.row((brand_id, day_id))?.owner == brand_id
      and (old db).saved_statement((brand_id, day_id)) is some(sent)
      and access.buys_for(old db, user, brand_id)
      and not sent.is_closed
      and has_unquestioned_bill(sent) {
    succeeds and db.saved_statement((brand_id, day_id))?.standing == Standing.questioned
  }

  // No question is taken without a mail being queued, whatever else is waiting.
  claim if succeeds { statement_mail.tell called }

  var saved = access.own_statement(db, user, brand_id, day_id)
  check_is_open(saved)
  if saved.questions_on_bill() >= max_questions {
    fail calls.invalid(
      "A charge can't take more than {max_questions} questions. Please call the factory."
    )
  }

  statement_mail.tell(edit tx, saved.sender_id(), Notice(:questioned, brand_id, day_id, saved.bill))
  saved.ask(question, Stamp { user_id: tx.user_id, at: tx.now })
  db.put_statement(brand_id, day_id, saved)
}

spec fn has_unquestioned_bill(sent: Statement) -> Bool {
  any at, billed in sent.history {
    billed.act is :sent(_) | :corrected(_)
      and every later in sent.history[at..] { later.act is not :asked(_) }
  }
}

export mutation accept(user: User, edit db: State, edit tx: Tx, seen: Seen<Version>) {
  Version { brand_id, day_id, .. } = seen.value
  var saved = access.own_statement(db, user, brand_id, day_id)
  check_is_open(saved)
  seen.check_unchanged(Version(brand_id, day_id, saved))
  if saved.standing is :accepted { return }
  if access.awaits_colleague(user, saved) {
    fail calls.invalid("A colleague's question is waiting. You can accept once it's been answered.")
  }

  saved.accept(Stamp { user_id: tx.user_id, at: tx.now })
  db.put_statement(brand_id, day_id, saved)
}

export mutation answer(
  planner: Staff,
  edit db: State,
  edit tx: Tx,
  seen: Seen<Version>,
  reply: Message,
) {
  Version { brand_id, day_id, .. } = seen.value
  var saved = access.visible_statement(db, User.of_staff(planner), brand_id, day_id)
  check_is_open(saved)
  if saved.standing is not :questioned {
    fail calls.invalid("No question is waiting for an answer now.")
  }

  seen.check_unchanged(Version(brand_id, day_id, saved))
  screening.check_answer(db, planner, access.any_day(db, planner, day_id), brand_id, reply)
  statement_mail.tell_buyers(db, edit tx, Notice(:answered, brand_id, day_id, saved.bill))
  saved.answer(reply, Stamp { user_id: tx.user_id, at: tx.now })
  db.put_statement(brand_id, day_id, saved)
}

fn check_is_open(saved: Statement) {
  if saved.is_closed {
    noun = terms.of(saved.bill.adjustment).noun
    fail calls.invalid("This {noun} has been closed, so its charges are final.")
  }
}
