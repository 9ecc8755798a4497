// A statement is the bill that a brand was last sent for a day, and all that's been said about it.
import time
import ../share/day { reply_hours, review_hours, Status }
import ../share/money { Money }
import ../share/names { Message }
import ./billing { Bill }

pub type Standing = waiting | questioned | answered | accepted

// Each amount is the charge as it then stood.
pub type Act =
  | sent(Money)
  | corrected(Money)
  | asked(Message)
  | answered(Message)
  | accepted(Money)
  | closed

// Who did something, and when.
pub data Stamp { user_id: Text, at: Moment }

pub data Event { stamp: Stamp, act: Act }

pub data Statement {
  bill: Bill,
  sent_at: Moment,
  standing: Standing = :waiting,
  is_closed: Bool = false,
  history: List<Event> = [],
}

pub fn Statement.new(bill: Bill, stamp: Stamp) -> Statement {
  Statement { bill, sent_at: stamp.at, history: [Event { stamp, act: :sent(bill.charge) }] }
}

// Only a bill's first answer adds time, so that one buyer can't hold up everyone's invoices.
pub fn Statement.deadline(self) -> Moment {
  review_end = @sent_at + 1h * review_hours
  answer = @since_bill().first_where(event => event.act is :answered(_)) else return review_end
  max(review_end, answer.stamp.at + 1h * reply_hours)
}

// The deadline, if the day can't be closed on this brand before then.
pub fn Statement.safe_until(self, now: Moment) -> Moment? {
  if @is_closed or @standing is :accepted or now >= @deadline() { none } else { @deadline() }
}

// This decides its month. An adjustment goes by when it was first sent, so that it never disturbs a
// month that has been invoiced.
pub fn Statement.listed_on(self) -> time.Date {
  if @bill.adjustment is none { return @bill.heading.date }
  first = @history.first() else panic("a history begins with a bill")
  time.date(first.stamp.at)
}

// The planner who sent the latest bill.
pub fn Statement.sender_id(self) -> Text { @since_bill()[0].stamp.user_id }

// How many questions have been asked since the latest bill was sent.
pub fn Statement.questions_on_bill(self) -> Int {
  @since_bill().count(event => event.act is :asked(_))
}

// The history from the latest bill on.
fn Statement.since_bill(self) -> [Event] {
  billed_at = @history.find_last_where(event => event.act is :sent(_) | :corrected(_))
    else panic("a history begins with a bill")
  @history[billed_at..]
}

// Whether a question from anyone but this user is waiting for an answer.
pub fn Statement.awaits_other_than(self, user_id: Str) -> Bool {
  ended_at = @history.find_last_where(event => event.act is :answered(_) | :accepted(_)) else 0
  @history[ended_at..].any(event => event.act is :asked(_) and event.stamp.user_id != user_id)
}

// Whether this brand no longer holds its day open.
pub fn Statement.is_settled(self, now: Moment) -> Bool {
  match @standing {
    :accepted => true
    :questioned => false
    :waiting | :answered => now >= @deadline()
  }
}

// Whether this has all of an earlier statement's history, unchanged.
pub fn Statement.continues(self, earlier: Statement) -> Bool {
  earlier.history.size <= @history.size and @history[..earlier.history.size] == earlier.history
}

pub fn Statement.status(self, now: Moment) -> Status {
  if @is_closed { return :closed }
  match @standing {
    :accepted => :accepted
    :questioned => :questioned
    :answered => :answered
    :waiting => if now >= @deadline() { :lapsed } else { :waiting }
  }
}

// An acceptance was for the old bill, so it lapses. A question still needs its answer.
pub fn Statement.correct(edit self, bill: Bill, stamp: Stamp) {
  @bill = bill
  @sent_at = stamp.at
  if @standing is not :questioned { @standing = :waiting }
  @history.push(Event { stamp, act: :corrected(bill.charge) })
}

pub fn Statement.ask(edit self, question: Message, stamp: Stamp) {
  @standing = :questioned
  @history.push(Event { stamp, act: :asked(question) })
}

pub fn Statement.answer(edit self, reply: Message, stamp: Stamp) {
  @standing = :answered
  @history.push(Event { stamp, act: :answered(reply) })
}

pub fn Statement.accept(edit self, stamp: Stamp) {
  @standing = :accepted
  @history.push(Event { stamp, act: :accepted(@bill.charge) })
}

pub fn Statement.close(edit self, stamp: Stamp) {
  @is_closed = true
  @history.push(Event { stamp, act: :closed })
}
