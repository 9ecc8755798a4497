// What the server saves. Rows are held in memory, and each change is synced to a log on disk before
// the reply is sent. rules.stet has the rules that every change has to follow.
part rules
part access_rules
part closing_rules
part bill_rules
part amendment_rules
part history_rules

import time
import server/members
import server/private_rows { Private }
import server/saved_state
import server/store
import ../share/day { Amendment, Heading, Stage }
import ../share/names { BrandName, UserName }
import ../share/work { has_run }
import ./billing { Amends, Bill }
import ./lookalikes
import ./roles { Role }
import ./sheet { Sheet }
import ./statement { Act, Stamp, Standing, Statement }

// `hue` is the brand's color on the planners' screens, in degrees.
pub data Brand { name: BrandName, hue: Int }

pub data BuyerIndexes { brand: store.Index<Text> }

pub BuyerIndexes is store.Indexes<Text, Text> {
  fn add_keys(edit self, _user_id: Text, brand_id: Text) { @brand.add(brand_id) }
}

// An amendment is saved as a Day too, under an id of its own, and its adjustments are saved as
// statements. So they're entered, reviewed and closed by the same code, and under the same rules.
pub data Day {
  heading: Heading,
  sheet: Sheet = Sheet {},
  stage: Stage = :draft,
  amends: Amends? = none,
}

pub fn Day.lacks_reason(self) -> Bool { @amends is some(it) and it.amendment.reason is none }

pub fn Day.concerns(self, brand_id: Str) -> Bool {
  billing.is_owed_bill(@heading, @sheet, @amends, brand_id)
}

// The brands that ran, and then those that an amendment takes off.
pub fn Day.brand_ids(self) -> List<Text> {
  ran = @sheet.brand_ids()
  amends = @amends else return ran
  ran + amends.earlier.brand_ids().filter(id => not ran.has(id))
}

pub fn Day.brands_concerned(self) -> List<Text> {
  claim every id: Text { result.has(id) == @concerns(id) }
  claim every id: Text {
    result.has(id) or billing.cents_due(@sheet, id) == billing.cents_so_far(@amends, id)
  }

  if @amends is none { @sheet.brand_ids() } else { @brand_ids().filter(id => @concerns(id)) }
}

pub data DayIndexes {
  slot: store.Index<(time.Date, Text)>,
  open: store.Index<time.Date>,
  closed: store.Index<time.Date>,
  amendments: store.Index<(Text, Int)>,
}

pub DayIndexes is store.Indexes<Text, Private<Day>> {
  fn add_keys(edit self, _id: Text, stored: Private<Day>) {
    Day { heading, stage, amends, .. } = stored.read_for_index(@slot)
    if stage is not :closed { @open.add(heading.date) }
    if amends is some(it) {
      @amendments.add_unique((it.amendment.day_id, it.amendment.number))
      return
    }

    // A rule keeps slots apart, and not `add_unique`, since an earlier release let days share one.
    @slot.add(slot_of(heading))
    if stage is :closed { @closed.add(heading.date) }
  }
}

// No day is given another's slot, and nor are its statements. So nobody is charged twice for one
// line and date.
pub fn slot_of(heading: Heading) -> (time.Date, Text) {
  (heading.date, lookalikes.key(heading.line))
}

// The owner of the rows that no buyer may read. No brand has this id.
pub const factory = "factory"

// A statement is in `dated` and `open` twice, under its brand and under the factory. So a buyer's
// lists never have to skip another brand's rows.
pub data StatementIndexes {
  day: store.Index<Text>,
  slot: store.Index<(time.Date, Text)>,
  dated: store.Index<(Text, time.Date)>,
  open: store.Index<(Text, time.Date)>,
  adjusts: store.Index<(Text, Text)>,
}

pub StatementIndexes is store.Indexes<(Text, Text), Private<Statement>> {
  fn add_keys(edit self, key: (Text, Text), stored: Private<Statement>) {
    (brand_id, day_id) = key
    saved = stored.read_for_index(@dated)
    Statement { bill, is_closed, .. } = saved
    @day.add(day_id)
    match bill.adjustment {
      none => @slot.add(slot_of(bill.heading))
      some(it) => @adjusts.add((brand_id, it.amendment.day_id))
    }

    @dated.add((brand_id, saved.listed_on()))
    @dated.add((factory, saved.listed_on()))
    if is_closed { return }
    @open.add((brand_id, bill.heading.date))
    @open.add((factory, bill.heading.date))
  }
}

pub type Statements =
  store.Table<(Text, Text), Private<Statement>, store.InMemory, StatementIndexes>

pub type State {
  // By user id. Show these to others, and not email addresses.
  pub names: store.Table<Text, UserName> = store.Table(),

  // By brand id. Each brand owns its own row.
  pub brands: store.Table<Text, Private<Brand>> = store.Table(),

  // The id of the brand that each buyer works for, by user id.
  pub buyers: store.Table<Text, Text, store.InMemory, BuyerIndexes> = store.Table(),

  // Days and amendments, by id. These have every brand's recipes in them, so the factory owns them.
  pub days: store.Table<Text, Private<Day>, store.InMemory, DayIndexes> = store.Table(),

  // By brand id and the id of a day or an amendment. Each brand owns its statements.
  pub statements: Statements = store.Table(),
}

pub State is store.Tables

pub fn State.put_day(edit self, id: Str, take saved: Day) { @days.put(id, Private(factory, saved)) }

pub fn State.put_statement(edit self, brand_id: Str, day_id: Str, take saved: Statement) {
  claim @statements.differs_only_at(old @statements, (brand_id, day_id))
  claim @statements.row((brand_id, day_id)) is some(row)
    and row.owner == brand_id
    and identical(inside(row), old saved)

  @statements.put((brand_id, day_id), Private(brand_id, saved))
}

// A statement as it's saved, whoever owns it. Only proofs can call this.
pub spec fn State.saved_statement(self, key: (Text, Text)) -> Statement? {
  row = try @statements.row(key)
  inside(row)
}

pub const database = saved_state.Database<State>.new()

// Users sign in with an email address that they've shown is theirs. Their session is in a cookie.
pub const store_options: saved_state.Options = saved_state.Options {
  members: members.Options {
    token_transport: :cookie,
    names: :confirmed_emails,
    // This lets an admin who leaves be removed by another.
    top_role: Role.admin.rank(),
  },
}
