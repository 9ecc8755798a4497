// What planners are shown of the days and their amendments.
import fields
import time { YearMonth }
import unicode
import server/backend { Now, Staff }
import ../share/day { Stage, Status }
import ../share/money { Cost, Money }
import ../share/sharing { Split }
import ./access
import ./brands { Brand }
import ./closing { Next }
import ./days { Entry }
import ./readiness
import ./state { Day, State }
import ./statement { Statement }

pub data Share { brand: Brand, stand_alone: Cost?, charge: Money? = none, saving: Money? = none }

pub Share is fields.Fields

// `charge` is the amount that the brand was last sent, which may be behind the sheet.
pub data SentStatement { brand: Brand, charge: Money, status: Status }

// What an amendment does to one brand's charge, or with no brand, to the factory's own part.
pub data Change {
  brand: Brand?,
  so_far: Money,
  amended: Money?,
  difference: Money?,
  is_adjusted: Bool,
}

pub Change is fields.Fields

pub data AmendmentLink { key id: Text, number: Int, stage: Stage }

// Until enough has been entered there's no `split`, and no share or change has a new charge.
pub data Report {
  entry: Entry,
  cleaning: Money,
  split: Split?,
  shares: List<Share>,
  statements: List<SentStatement>,
  next: Next,
  changes: List<Change>,
  amendments: List<AmendmentLink>,
}

export query one(planner: Staff, db: State, now: Now, id: Text) -> Report {
  report(db, planner, id, now)
}

// Gives the days and amendments that haven't been closed, newest first.
export query open(planner: Staff, db: State, now: Now) -> List<Report> {
  db.days.all_by(it => it.open).reversed().keys().map(id => report(db, planner, id, now))
}

fn report(db: State, planner: Staff, id: Str, now: Moment) -> Report {
  // Whenever a day could be sent or closed, its report says who pays for all of its cleaning.
  claim if succeeds and result.next is :send | :send_corrections | :answer(_) | :wait(_) | :close {
    result.split is some(paid) and paid.charged + paid.excess + paid.rounding == result.cleaning
  }

  saved = access.any_day(db, planner, id)
  sent = access.statements_of_day(db, planner, id)
  split = readiness.known_split(saved)
  shares = saved.sheet.brand_ids().map(brand_id => {
    share_of(brands.get(db, planner, brand_id), saved.sheet.stand_alone.get(brand_id), split)
  })

  statements = sent.map((brand_id, it) => SentStatement {
    brand: brands.get(db, planner, brand_id),
    charge: it.bill.amount(),
    status: it.status(now),
  })

  Report {
    entry: Entry(id, saved),
    cleaning: saved.sheet.cleaning_cost(),
    split,
    shares: shares.sorted_by(it => unicode.name_key(it.brand.name)),
    statements: statements.sorted_by(it => unicode.name_key(it.brand.name)),
    next: closing.next_for(saved, sent, now),
    changes: changes_of(db, planner, saved, sent, split),
    amendments: access.amendment_ids(db, planner, id).map(it => link_to(db, planner, it)),
  }
}

fn link_to(db: State, planner: Staff, id: Str) -> AmendmentLink {
  saved = access.any_day(db, planner, id)
  number = saved.amends?.amendment.number else panic("only amendments are in that index")
  AmendmentLink { id, number, stage: saved.stage }
}

// The brands come in the order of their names, and then the factory. A day has no changes.
fn changes_of(
  db: State,
  planner: Staff,
  saved: Day,
  sent: Map<Text, Statement>,
  split: Split?,
) -> List<Change> {
  earlier = saved.amends?.earlier else return []
  earlier_split = earlier.split()
  var changes = List<Change>()
  for id in Set.of(saved.brand_ids() + sent.keys()) {
    so_far = earlier_split.pool.charge(earlier.stand_alone.get(id) else 0)
    amended = split.map(it => it.pool.charge(saved.sheet.stand_alone.get(id) else 0))
    is_adjusted = saved.concerns(id) or sent.has(id)
    changes.push(Change(brands.get(db, planner, id), so_far, amended, is_adjusted: is_adjusted))
  }

  changes.sort_by(it => it.brand.map(brand => unicode.name_key(brand.name)) else "")
  changes + [Change(none, earlier_split.factorys_own(), split.map(it => it.factorys_own()))]
}

fn Change.new(brand: Brand?, so_far: Money, amended: Money?, is_adjusted: Bool = false) -> Change {
  Change { brand, so_far, amended, difference: amended.map(it => it - so_far), is_adjusted }
}

fn share_of(brand: Brand, stand_alone: Cost?, split: Split?) -> Share {
  (some(alone), some(known)) = (stand_alone, split) else return Share { brand, stand_alone }
  charge = known.pool.charge(alone)
  Share { brand, stand_alone, charge, saving: alone - charge }
}

// These are the day's standing figures.
pub data ClosedDay {
  id: Text,
  date: time.Date,
  line: Text,
  cleaning: Money,
  charged: Money,
  factorys_own: Money,
  is_amended: Bool,
}

pub ClosedDay is fields.Fields

pub data ClosedMonth { month: YearMonth, days: List<ClosedDay> }

// With no month, this gives the latest one that has a closed day.
export query closed(planner: Staff, db: State, now: Now, month: YearMonth?) -> ClosedMonth {
  latest = db.days.all_by(it => it.closed).reversed().limit(1).keys()
  chosen = month else match latest.first() {
    some(id) => closed_day(db, planner, id).date.year_month()
    none => time.date(now).year_month()
  }

  ids = db.days.all_by(it => it.closed).from(chosen.first_day()).through(chosen.last_day()).keys()
  ClosedMonth { month: chosen, days: ids.map(id => closed_day(db, planner, id)) }
}

fn closed_day(db: State, planner: Staff, id: Str) -> ClosedDay {
  saved = access.any_day(db, planner, id)
  amendments = access.amendment_ids(db, planner, id)
    .map(it => access.any_day(db, planner, it))
    .filter(it => it.stage is :closed)
  split = (amendments.last() else saved).sheet.split()
  ClosedDay {
    id,
    date: saved.heading.date,
    line: saved.heading.line,
    cleaning: split.pool.cleaning,
    charged: split.charged,
    factorys_own: split.factorys_own(),
    is_amended: amendments.any(changes_figures),
  }
}

// An amendment that was sent may have been corrected back to the figures that it began with.
fn changes_figures(saved: Day) -> Bool {
  saved.amends?.earlier.cleaning_cost() != saved.sheet.cleaning_cost()
    or saved.brand_ids().any(id => saved.concerns(id))
}
