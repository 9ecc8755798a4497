// Mail that tells someone when a statement needs them. It has only dates and a link, so the
// figures and the messages stay behind the sign-in.
import json { Json }
import time
import server/backend { Tx }
import server/jobs
import server/members { Member }
import ../share/day { review_hours }
import ../share/terms { Terms }
import ./access
import ./billing { Bill }
import ./mail_settings { Mailer }
import ./mailing
import ./state { database, State }

pub type News = sent | corrected | questioned | answered

pub data Notice {
  news: News,
  brand_id: Text,
  day_id: Text,
  date: time.Date,
  is_adjustment: Bool = false,
}

pub fn Notice.new(news: News, brand_id: Str, day_id: Str, bill: Bill) -> Notice {
  Notice {
    news,
    brand_id,
    day_id,
    date: bill.heading.date,
    is_adjustment: bill.adjustment is not none,
  }
}

fn Notice.terms(self) -> Terms {
  if @is_adjustment { :amendment } else { :day }
}

// A notice that's waiting to be sent to one reader.
data QueuedNotice { user_id: Text, notice: Notice }

QueuedNotice is Json { is_saved = true }

data NoticeQueue {}

NoticeQueue is jobs.Queue {
  name = "notices"  // Waiting mail is saved under this name, so it can't change.
  Value = QueuedNotice
}

// The mail is queued in the change that it's about, so a crash can't save one without the other.
pub fn tell(edit tx: Tx, user_id: Str, notice: Notice) {
  NoticeQueue {}.add(edit tx, notice.brand_id, QueuedNotice { user_id, notice })
}

pub fn tell_buyers(db: State, edit tx: Tx, notice: Notice) {
  for user_id in db.buyers.all_with_key(it => it.brand, notice.brand_id).keys() {
    tell(edit tx, user_id, notice)
  }
}

// Sends the notices until the server stops. `send_links` logs what's wrong with the settings.
pub fn send_all() {
  mailer = mail_settings.mailer() catch _ { return }
  site_url = mail_settings.site_url() catch _ { return }
  NoticeQueue {}.run(database, :one_peer, job => deliver(mailer, site_url, job), pass_on)
}

// The reader is checked at each try, since they may have left or moved while the mail waited.
// Returns the ids of those who should get it in their place.
fn deliver(mailer: Mailer, site_url: Href, job: jobs.Job<QueuedNotice>) -> List<Text> {
  QueuedNotice { user_id, notice } = job.value
  if database.members().get(user_id) is some(member) and is_reader(member, notice) {
    send(mailer, site_url, member, job)
    return []
  }

  if notice.news is not :questioned { return [] }
  database.members().list().items.filter(access.may_answer).map(planner => copy planner.id)
}

fn is_reader(member: Member, notice: Notice) -> Bool {
  if notice.news is :questioned { return access.may_answer(member) }
  access.may_review(database.state(), member, notice.brand_id)
}

fn pass_on(edit _db: State, edit tx: Tx, queued: QueuedNotice, user_ids: List<Text>) {
  for user_id in user_ids { tell(edit tx, user_id, queued.notice) }
}

fn send(mailer: Mailer, site_url: Href, member: Member, job: jobs.Job<QueuedNotice>) {
  notice = job.value.notice
  link: Href = "{site_url}/charges/{notice.brand_id}/{notice.day_id}"
  text: Text = "{link}\n\n{advice(member, notice, job.added_at)}\n"
  mailing.send(mailer, member, job.idempotency_key, subject(notice), text)
}

fn subject(notice: Notice) -> Text {
  (words, date) = (notice.terms(), notice.date)
  match notice.news {
    :sent if notice.is_adjustment => "An {words.paper} to your cleaning charge for {date}"
    :sent => "Your cleaning charge for {date}"
    :corrected => "Your {words.paper} for {date} has been corrected"
    :questioned => "A buyer has questioned the {words.charge} for {date}"
    :answered if notice.is_adjustment =>
      "The factory has answered your question about the {words.paper} for {date}"
    :answered => "The factory has answered your question about {date}"
  }
}

// A mail may be days late, so it names the deadline and not the time that's left.
fn advice(member: Member, notice: Notice, queued_at: Moment) -> Text {
  (words, deadline) = (notice.terms(), time.format_http(queued_at + 1h * review_hours))
  match notice.news {
    :sent | :corrected if notice.is_adjustment =>
      "You can accept or question the {words.charge} until at least {deadline}."
    :sent | :corrected => "You can accept or question it until at least {deadline}."
    :questioned => "The {words.in_mail} can't be closed until that's answered."
    :answered => advice_on_answer(member, notice)
  }
}

// The deadline is read at each try, since it may have passed or moved while the mail waited.
// Tries share a key all the same, as a mailbox only hides a later one if it already has the
// answer's mail.
fn advice_on_answer(member: Member, notice: Notice) -> Text {
  words = notice.terms()
  match access.safe_until(database.state(), member, notice.brand_id, notice.day_id, Clock.now()) {
    some(deadline) =>
      "You can accept the {words.charge}, or ask again until at least {time.format_http(deadline)}."
    none =>
      "The {words.in_mail} may be closed at any time now. If it's still open, you can ask again."
  }
}
