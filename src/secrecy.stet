// Proofs that what a buyer is shown doesn't depend on other brands' names or statements, or on the
// days' sheets. Nothing calls these functions, and `stet prove` checks them. Add one for each new
// query that buyers can call.
import time { YearMonth }
import server/backend { Now, User }
import server/private_rows { Private }
import ./access
import ./account
import ./charges
import ./state { Brand, Day, State }
import ./statement { Statement }
import ./statements

// ## Names and sheets

// Any other name for one brand, and any other sheet for one day.
pub data Secrets { brand_id: Text, brand: Brand, day_id: Text, day: Day }

fn Secrets.are_kept_from(self, db: State, user: User) -> Bool {
  not access.is_planner(user)
    and db.buyers.get(user.id) != @brand_id
    and db.brands.get(@brand_id)?.owner == @brand_id
}

fn Secrets.save(self, edit db: State) {
  db.brands.put(@brand_id, Private(@brand_id, @brand))
  db.put_day(@day_id, @day)
}

pub fn statement_keeps_secrets(
  edit db: State,
  secrets: Secrets,
  user: User,
  now: Now,
  brand_id: Text,
  day_id: Text,
) -> ProofOnly<Bool> fails nothing {
  claim result

  if not secrets.are_kept_from(db, user) { return proof_only(true) }
  before = outcome(() => statements.one(user, db, now, brand_id, day_id))
  secrets.save(edit db)
  after = outcome(() => statements.one(user, db, now, brand_id, day_id))
  proof_only(identical(before, after))
}

pub fn month_keeps_secrets(
  edit db: State,
  secrets: Secrets,
  user: User,
  now: Now,
  month: YearMonth?,
) -> ProofOnly<Bool> fails nothing {
  claim result

  if not secrets.are_kept_from(db, user) { return proof_only(true) }
  before = outcome(() => charges.of_month(user, db, now, month))
  secrets.save(edit db)

  // This step makes the proof much quicker.
  prove identical(
    access.latest_statement_date(db, user),
    access.latest_statement_date(old db, user),
  )
  after = outcome(() => charges.of_month(user, db, now, month))
  proof_only(identical(before, after))
}

pub fn to_do_keeps_secrets(
  edit db: State,
  secrets: Secrets,
  user: User,
  now: Now,
) -> ProofOnly<Bool> fails nothing {
  claim result

  if not secrets.are_kept_from(db, user) { return proof_only(true) }
  before = outcome(() => charges.to_do(user, db, now))
  secrets.save(edit db)
  after = outcome(() => charges.to_do(user, db, now))
  proof_only(identical(before, after))
}

pub fn adjustments_keep_secrets(
  edit db: State,
  secrets: Secrets,
  user: User,
  now: Now,
  brand_id: Text,
  day_id: Text,
) -> ProofOnly<Bool> fails nothing {
  claim result

  if not secrets.are_kept_from(db, user) { return proof_only(true) }
  before = outcome(() => charges.adjustments(user, db, now, brand_id, day_id))
  secrets.save(edit db)
  prove identical(
    access.adjustment_keys(db, user, brand_id, day_id),
    access.adjustment_keys(old db, user, brand_id, day_id),
  )
  after = outcome(() => charges.adjustments(user, db, now, brand_id, day_id))
  proof_only(identical(before, after))
}

pub fn account_keeps_secrets(edit db: State, secrets: Secrets, user: User) -> ProofOnly<Bool>
    fails nothing {
  claim result

  if not secrets.are_kept_from(db, user) { return proof_only(true) }
  before = outcome(() => account.me(user, db))
  secrets.save(edit db)
  after = outcome(() => account.me(user, db))
  proof_only(identical(before, after))
}

// ## Rivals' statements
// These have copies of their recipes, and their questions. A proof can't compare two walks of an
// index that has changed, so for the lists, access.stet claims that no walk finds a rival's.

// A new statement for a brand, or any change to one that it has.
pub data RivalStatement { brand_id: Text, day_id: Text, sent: Statement }

fn RivalStatement.is_kept_from(self, db: State, user: User) -> Bool {
  not access.is_planner(user)
    and db.buyers.get(user.id) != @brand_id
    and (db.statements.get((@brand_id, @day_id))?.owner else @brand_id) == @brand_id
}

fn RivalStatement.save(self, edit db: State) { db.put_statement(@brand_id, @day_id, @sent) }

pub fn statement_ignores_rivals(
  edit db: State,
  rival: RivalStatement,
  user: User,
  now: Now,
  brand_id: Text,
  day_id: Text,
) -> ProofOnly<Bool> fails nothing {
  claim result

  if not rival.is_kept_from(db, user) { return proof_only(true) }
  before = outcome(() => statements.one(user, db, now, brand_id, day_id))
  rival.save(edit db)
  after = outcome(() => statements.one(user, db, now, brand_id, day_id))
  proof_only(identical(before, after))
}

// A refusal could give a secret away too, so refusals are compared as well as replies.
type Outcome<T, E> = replied(T) | refused(E)

fn outcome<T, E>(call: fn() -> T fails E) -> Outcome<T, E> {
  :replied(call() catch failure { return :refused(failure) })
}
