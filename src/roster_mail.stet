// A brand's roster is who buys for it, and this mail tells them when it gains or loses someone. It
// names no brand and no buyer, so it's still sent to a reader who has left or moved while it
// waited.
import json { Json }
import time
import unicode
import server/backend { Staff, Tx }
import server/jobs
import ./access
import ./account
import ./mail_settings { Mailer }
import ./mailing
import ./name_search { Name, words_of }
import ./state { database, State }

type RosterChange = added | removed | removed_reader

// Word of a change, which is waiting to be sent to one reader.
data QueuedChange { user_id: Text, change: RosterChange, planner_name: Text }

QueuedChange is Json {
  is_saved = true
  change as "news"
}

data RosterQueue {}

RosterQueue is jobs.Queue {
  name = "buyer_mail"  // Waiting mail is saved under this name, so it can't change.
  Value = QueuedChange
}

// The brand that an account counts as a buyer for. An invited one counts before it can sign in, and
// a disabled one doesn't count.
pub type Seat { user_id: Text, brand_id: Text?, can_sign_in: Bool }

pub fn Seat.new(db: State, tx: Tx, user_id: Str) -> Seat {
  member = tx.members.get(user_id) else return Seat { user_id, brand_id: none, can_sign_in: false }
  brand_id = if member.disabled { none } else { db.buyers.get(user_id) }
  Seat { user_id, brand_id, can_sign_in: access.can_sign_in(member) }
}

// Call this after changing an account, with the seat that it had before.
pub fn announce(db: State, planner: Staff, edit tx: Tx, was: Seat) {
  now = Seat(db, tx, was.user_id)
  if now.brand_id == was.brand_id { return }

  planner_name = name_without_brands(db, planner) else "A planner"
  if was.brand_id is some(brand_id) {
    tell_colleagues(db, edit tx, brand_id, was.user_id, :removed, planner_name)
    if was.can_sign_in {
      RosterQueue {}.add(edit tx, brand_id, QueuedChange {
        user_id: was.user_id,
        change: :removed_reader,
        planner_name,
      })
    }
  }

  if now.brand_id is some(brand_id) {
    tell_colleagues(db, edit tx, brand_id, was.user_id, :added, planner_name)
  }
}

// Cuts the planner's name short of the first brand in it, so "Pat (Alder account)" gives "Pat".
// Returns none if that leaves nothing.
fn name_without_brands(db: State, planner: Staff) -> Text? {
  name = account.name_of(db, planner.id)
  words = words_of(name)
  brands = access.brands(db, planner).values()
  first = brands.filter_map(brand => Name(brand.name).position_in(words)).min() else return name

  var kept = unicode.words(name)
  while words_of(kept.join(" ")).size > first { _ = kept.pop() }
  if first == 0 or kept.is_empty() { none } else { kept.join(" ") }
}

fn tell_colleagues(
  db: State,
  edit tx: Tx,
  brand_id: Str,
  changed_id: Str,
  change: RosterChange,
  planner_name: Str,
) {
  for user_id in db.buyers.all_with_key(it => it.brand, brand_id).keys() {
    if user_id != changed_id and Seat(db, tx, user_id).can_sign_in {
      RosterQueue {}.add(edit tx, brand_id, QueuedChange { user_id, change, planner_name })
    }
  }
}

// Sends this mail until the server stops. `send_links` logs what's wrong with the settings.
pub fn send_all() {
  mailer = mail_settings.mailer() catch _ { return }
  RosterQueue {}.run_calls(database, :one_peer, job => deliver(mailer, job))
}

fn deliver(mailer: Mailer, job: jobs.Job<QueuedChange>) {
  QueuedChange { user_id, change, planner_name } = job.value
  reader = database.members().get(user_id) else panic("an account that has joined is never removed")
  done: Text = "{planner_name} {deed(change)} for your brand on {time.format_http(job.added_at)}."
  text: Text = "{done}\n\nIf you didn't expect that, please call the factory.\n"
  mailing.send(mailer, reader, job.idempotency_key, subject(change), text)
}

table subject(change: RosterChange) -> Str {
  :added          => "A buyer was added for your brand"
  :removed        => "A buyer was removed for your brand"
  :removed_reader => "You were removed as a buyer"
}

table deed(change: RosterChange) -> Str {
  :added          => "added a buyer"
  :removed        => "removed a buyer"
  :removed_reader => "removed you as a buyer"
}
