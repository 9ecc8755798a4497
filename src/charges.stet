// Lists of statements and adjustments. A buyer gets their own brand's, and a planner gets every
// brand's.
import calls
import fields
import time { YearMonth }
import server/backend { Now, User }
import ../share/day { Status }
import ../share/money { Money }
import ../share/terms
import ./access
import ./state { State }

// An adjustment has a `mark`, such as "Adjustment 1", and its three amounts are differences.
pub data Charge {
  brand_id: Text,
  day_id: Text,
  brand_name: Text,
  date: time.Date,
  line: Text,
  recipes: Text,
  mark: Text?,
  stand_alone: Money,
  charge: Money,
  saving: Money,
  status: Status,
  is_past_deadline: Bool,
}

pub Charge is fields.Fields

pub data MonthOfCharges { month: YearMonth, charges: List<Charge> }

// With no month, this gives the latest one that has a charge.
export query of_month(user: User, db: State, now: Now, month: YearMonth?) -> MonthOfCharges {
  claim if succeeds {
    every row in result.charges { shows_saved_bill(db, row) }
  }

  latest = access.latest_statement_date(db, user) else time.date(now)
  chosen = month else latest.year_month()
  keys = access.statement_keys_in(db, user, chosen)
  MonthOfCharges { month: chosen, charges: describe_all(db, user, keys, now) }
}

// Gives the charges that this user should look at, from any month.
export query to_do(user: User, db: State, now: Now) -> List<Charge> {
  claim if succeeds {
    every row in result { shows_saved_bill(db, row) }
  }

  describe_all(db, user, access.open_statement_keys(db, user), now)
    .filter(charge => needs_attention(charge.status, is_planner: access.is_planner(user)))
}

// Gives a brand's adjustments to one day.
export query adjustments(
  user: User,
  db: State,
  now: Now,
  brand_id: Text,
  day_id: Text,
) -> List<Charge> {
  claim if succeeds {
    every row in result { shows_saved_bill(db, row) }
  }

  describe_all(db, user, access.adjustment_keys(db, user, brand_id, day_id), now)
}

spec fn shows_saved_bill(db: State, row: Charge) -> Bool {
  saved = db.saved_statement((row.brand_id, row.day_id)) else return false
  bill = saved.bill
  alone_so_far = bill.adjustment?.stand_alone_so_far else 0
  charge_so_far = bill.adjustment?.charge_so_far else 0
  row.date == bill.heading.date
    and row.line == bill.heading.line
    and (row.mark is none) == (bill.adjustment is none)
    and row.stand_alone == bill.stand_alone - alone_so_far
    and row.charge == bill.charge - charge_so_far
    and row.saving == (bill.stand_alone - bill.charge) - (alone_so_far - charge_so_far)
}

table needs_attention(status: Status, is_planner: Bool) -> Bool {
  :questioned                      | true  => true
  :waiting or :answered or :lapsed | false => true
  _                                | _     => false
}

// The rows are fetched by a `map` that can't fail, since secrecy.stet's proofs can follow that.
fn describe_all(db: State, user: User, keys: [(Text, Text)], now: Moment) -> List<Charge> {
  all_found(keys.map(key => describe(db, user, key.0, key.1, now)))
}

fn all_found(take rows: List<Charge?>) -> List<Charge> {
  claim if succeeds {
    every row in result { (old rows).has(row) }
  }

  var found = List<Charge>()
  for row in take rows { found.push(row else fail calls.not_found()) }
  found
}

fn describe(db: State, user: User, brand_id: Str, day_id: Str, now: Moment) -> Charge? {
  claim if result is some(row) { shows_saved_bill(db, row) }

  saved = try access.find_statement(db, user, brand_id, day_id)
  bill = saved.bill
  stand_alone = bill.stand_alone - (bill.adjustment?.stand_alone_so_far else 0)
  Charge {
    brand_id,
    day_id,
    brand_name: (try access.find_brand(db, user, brand_id)).name,
    date: bill.heading.date,
    line: bill.heading.line,
    recipes: bill.recipes.join(", "),
    mark: bill.adjustment.map(it => terms.adjustment_name(it.amendment.number)),
    stand_alone,
    charge: bill.amount(),
    saving: stand_alone - bill.amount(),
    status: saved.status(now),
    is_past_deadline: now >= saved.deadline(),
  }
}
