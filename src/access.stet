// Who may see and do what. Queries and mutations get their rows from these functions, and don't
// test the user themselves. An export that takes `Staff` is only for planners and admins.
import calls
import time { YearMonth }
import server/backend { Staff, User }
import server/members { Member }
import server/private_rows { Private }
import ../share/terms
import ./roles { Role }
import ./state { Brand, Day, State }
import ./statement { Statement }

pub fn is_planner(user: User) -> Bool { user.role >= Role.planner.rank() }
pub fn is_admin(user: User) -> Bool { user.role >= Role.admin.rank() }

// ## For buyers and planners alike

// Returns none if the user may not see this row.
pub fn read_as_user<T>(db: State, user: User, stored: Private<T>) -> read T? {
  from stored

  // A buyer can read their own brand's rows, and no others.
  claim (result is not none)
    == (user.role >= Role.planner.rank() or db.buyers.row(user.id) == some(stored.owner))

  owner = if is_planner(user) { stored.owner } else { try db.buyers.get(user.id) }
  stored.read(private_rows.read_as(owner))
}

// The brand that the user buys for, if they've been given one.
pub fn own_brand(db: State, user: User) -> Brand? {
  find_brand(db, user, try db.buyers.get(user.id))
}

pub fn find_brand(db: State, user: User, id: Str) -> Brand? {
  stored = try db.brands.get(id)
  read_as_user(db, user, stored)
}

pub fn brand_name(db: State, user: User, id: Str) -> Text {
  find_brand(db, user, id)?.name else fail calls.not_found()
}

pub fn find_statement(db: State, user: User, brand_id: Str, day_id: Str) -> Statement? {
  stored = try db.statements.get((brand_id, day_id))
  read_as_user(db, user, stored)
}

// Another brand's statement is refused in the same words as one that doesn't exist.
pub fn visible_statement(db: State, user: User, brand_id: Str, day_id: Str) -> Statement {
  find_statement(db, user, brand_id, day_id)
    else fail calls.not_found("You have no such statement.")
}

// What the user's lists of statements are indexed under.
fn scope(db: State, user: User) -> Text? {
  if is_planner(user) { state.factory } else { db.buyers.get(user.id) }
}

// No buyer has the factory's id, since each works for a real brand.
spec fn is_in_scope(db: State, user: User, brand_id: Str) -> Bool {
  user.role >= Role.planner.rank()
    or (db.buyers.row(user.id) is some(own_id) and (own_id == brand_id or own_id == state.factory))
}

pub fn statement_keys_in(db: State, user: User, month: YearMonth) -> List<(Text, Text)> {
  claim every key in result { is_in_scope(db, user, key.0) }

  owner = scope(db, user) else return []
  db.statements
    .all_by(it => it.dated)
    .under(owner)
    .from((owner, month.first_day()))
    .through((owner, month.last_day()))
    .keys()
}

pub fn open_statement_keys(db: State, user: User) -> List<(Text, Text)> {
  claim every key in result { is_in_scope(db, user, key.0) }

  owner = scope(db, user) else return []
  db.statements.all_by(it => it.open).under(owner).keys()
}

// A brand's adjustments to one day, oldest first.
pub fn adjustment_keys(db: State, user: User, brand_id: Str, day_id: Str) -> List<(Text, Text)> {
  claim every key in result { is_in_scope(db, user, key.0) }

  if not is_planner(user) and not buys_for(db, user, brand_id) { return [] }
  db.statements.all_with_key(it => it.adjusts, (brand_id, day_id)).keys()
}

pub fn latest_statement_date(db: State, user: User) -> time.Date? {
  newest =
    db.statements.all_by(it => it.dated).under(try scope(db, user)).reversed().limit(1).values()
  read_as_user(db, user, try newest.first())?.listed_on()
}

// ## For buyers

pub fn buys_for(db: State, user: User, brand_id: Str) -> Bool {
  not is_planner(user) and db.buyers.get(user.id) == brand_id
}

// Returns a statement that the user may accept or question.
pub fn own_statement(db: State, user: User, brand_id: Str, day_id: Str) -> Statement {
  found = visible_statement(db, user, brand_id, day_id)
  if not buys_for(db, user, brand_id) {
    fail calls.forbidden("Only the brand's own buyer can accept or question its charge.")
  }

  found
}

// Whether a question that isn't theirs to withdraw keeps this buyer from accepting. That goes by
// the account that asked, whatever has become of it.
pub fn awaits_colleague(user: User, saved: Statement) -> Bool {
  not is_planner(user) and saved.awaits_other_than(user.id)
}

// ## For mail

pub fn can_sign_in(member: Member) -> Bool { not member.disabled and not member.invited }

pub fn may_answer(member: Member) -> Bool {
  not member.disabled and member.role >= Role.planner.rank()
}

pub fn may_review(db: State, member: Member, brand_id: Str) -> Bool {
  not member.disabled and db.buyers.get(member.id) == brand_id
}

// Gives `Statement.safe_until`, which is all that a mail may learn of a statement.
pub fn safe_until(db: State, member: Member, brand_id: Str, day_id: Str, now: Moment) -> Moment? {
  claim if result is not none {
    db.statements.row((brand_id, day_id)) is some(row)
      and db.buyers.row(member.id) == some(row.owner)
  }

  stored = try db.statements.get((brand_id, day_id))
  saved = try stored.read(private_rows.read_as(try db.buyers.get(member.id)))
  saved.safe_until(now)
}

// ## For planners

// Planners may read every row. Only the server can make a Staff, so no buyer gets here.
pub fn read_as_planner<T>(_planner: Staff, stored: Private<T>) -> read T {
  from stored

  stored.read(private_rows.read_as(stored.owner)) else never
}

pub fn brand(db: State, planner: Staff, id: Str) -> Brand {
  stored = db.brands.get(id) else fail calls.not_found("There's no such brand.")
  read_as_planner(planner, stored)
}

// Every brand, by id.
pub fn brands(db: State, planner: Staff) -> Map<Text, Brand> {
  var found = Map<Text, Brand>()
  for row in db.brands.all() { found[row.key()] = read_as_planner(planner, row.value()) }
  found
}

pub fn any_day(db: State, planner: Staff, id: Str) -> Day {
  stored =
    db.days.get(id) else fail calls.not_found("There's no such day. It may have been deleted.")
  read_as_planner(planner, stored)
}

// The ids of a day's amendments, from the first to the latest.
pub fn amendment_ids(db: State, _planner: Staff, day_id: Str) -> List<Text> {
  db.days.all_by(it => it.amendments).under(day_id).keys()
}

// Returns a day or an amendment that may still be changed.
pub fn open_day(db: State, planner: Staff, id: Str) -> Day {
  saved = any_day(db, planner, id)
  if saved.stage is :closed {
    noun = terms.of(saved.amends).noun
    fail calls.invalid("This {noun} has been closed, so it can't be changed.")
  }

  saved
}

// The statements that have been sent for a day, by brand id.
pub fn statements_of_day(db: State, planner: Staff, day_id: Str) -> Map<Text, Statement> {
  claim every brand_id: Text {
    if db.statements.row((brand_id, day_id)) is some(stored) {
      result.get(brand_id) == read_as_planner(planner, stored)
    } else {
      not result.has(brand_id)
    }
  }

  var found = Map<Text, Statement>()
  rows = db.statements.all_with_key(it => it.day, day_id).to_list()
  for done, (key, stored) in rows {
    invariant every row in rows[..done] { found.has(row.0.0) }
    invariant every brand_id, sent in found {
      db.statements.row((brand_id, day_id)) is some(row) and sent == read_as_planner(planner, row)
    }

    found[key.0] = read_as_planner(planner, stored)
  }

  found
}
