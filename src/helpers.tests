// What the tests share: plain values, people, and the factory that most scenes begin with.
//
// `Server.FILE.NAME(…)` makes the call that the page would. A client's `send` sends it and returns
// the result, or fails as it would on the page. `post_call` returns the whole reply.
import calls { Edit, Seen }
import test_tabs { BrowserTab }
import time
import server/scenarios {
  Checkpoint, TestClient, anonymous, as_user, becomes_true, checkpoint, last_as_reply, wait,
}
import ../share/day { Heading }
import ../share/money { Cost }
import ../share/names { Note }
import ../share/work { Cleaning, CleaningKind, Run, Step, Work }
import ./account
import ./brands
import ./closing
import ./day_reports { Report }
import ./days { Entry }
import ./people
import ./reset
import ./review
import ./roles { Role }
import ./sheet { Sheet }
import ./sheets
import ./statements { ShownStatement, Version }

// ## Plain values

pub fn heading(date: Str, line: Str = "Line 1") -> Heading {
  Heading { date: time.Date.parse(date) else panic("that's a date"), line }
}

pub fn run(brand_id: Str, recipe: Str) -> Work { :run(Run { brand_id, recipe }) }

pub fn cleaning(kind: CleaningKind, cost: Cost, note: Note? = none) -> Work {
  :cleaning(Cleaning { kind, cost, note })
}

// $600 of cleaning, against stand-alone costs of $800.
pub fn sample_sheet() -> Sheet {
  var steps = List<Step>(), stand_alone = Map<Text, Cost>()
  for i, done in [
    run("tiffin", "Korma"),
    cleaning(:rinse, 100),
    run("tiffin", "Dal"),
    run("alder", "Fish pie"),
    cleaning(:full_wash, 500),
  ] {
    steps.push(Step { id: "{i}", work: done })
  }

  stand_alone["tiffin"] = 500
  stand_alone["alder"] = 300
  Sheet { steps, stand_alone }
}

// ## People

// Returns someone whom the admin has invited, and their account's id. Their address is made from
// `name`, which is also what others see unless they're `called` something else.
pub fn invited(
  name: Str,
  role: Role = :buyer,
  brand_id: Text? = none,
  called: Str? = none,
) -> (TestClient, Text) {
  (admin, since) = (signed_in("admin"), checkpoint())
  admin.send(Server.people.invite(called else name, "{name}@example.com", role, brand_id))
  anonymous().send(Server.reset.set_password(mailed_code(name, since), "a-password"))
  (signed_in(name), id_of(admin, name))
}

pub fn id_of(staff: TestClient, name: Str) -> Text {
  everyone = staff.send(Server.people.list())
  copy (everyone.first_where(it => it.email == "{name}@example.com") else panic("not listed")).id
}

pub fn joined(name: Str) -> TestClient { invited(name).0 }

pub fn buyer(name: Str, brand_id: Str) -> TestClient { invited(name, :buyer, Text(brand_id)).0 }

// Returns the code in the newest mail to them, which starts with a link that ends in it.
pub fn mailed_code(name: Str, since: Checkpoint) -> Text {
  to_them: Text = "MAIL {name.lower_ascii()}@example.com"
  expect becomes_true(20s, () => not since.outgoing_calls(to_them).is_empty())
  line = copy last_as_reply(since.outgoing_calls(to_them)).body.lines()[0]
  Text(line.cut('#').1 else line)
}

// The settings in `play` add an admin, who is `signed_in("admin")`.
pub fn signed_in(name: Str) -> TestClient {
  signing_in = Server.account.sign_in("{name}@example.com", "a-password")
  as_user(name).with_login(anonymous().post_call(signing_in))
}

pub fn sign_in_by_form(tab: BrowserTab, name: Str, password: Str) {
  tab.type("Email", "{name}@example.com")
  tab.type("Password", password)
  tab.click("Sign in")
}

// ## The factory

// Pat is the planner. The rest are ids.
pub data Factory { pat: TestClient, alder: Text, tiffin: Text, verde: Text, friday: Text }

// On Friday three brands ran, and the cleaning cost $600.
pub fn with_runs() -> Factory {
  (pat, _) = invited("pat", :planner)
  tiffin = pat.send(Server.brands.add("Tiffin"))
  alder = pat.send(Server.brands.add("Alder"))
  verde = pat.send(Server.brands.add("Casa Verde"))
  friday = pat.send(Server.days.start(heading("2027-02-26")))
  enter_steps(pat, friday, [
    run(tiffin, "Korma"),
    cleaning(:rinse, 70),
    run(tiffin, "Dal"),
    cleaning(:rinse, 80),
    run(verde, "Bean chili"),
    run(alder, "Fish pie"),
    cleaning(:full_wash, 450),
  ])

  Factory { pat, alder, tiffin, verde, friday }
}

// The stand-alone costs come to $1,000, so each brand pays 60% of its own.
pub fn with_figures() -> Factory {
  factory = with_runs()
  factory.set_figure(factory.tiffin, 500)
  factory.set_figure(factory.alder, 300)
  factory.set_figure(factory.verde, 200)
  factory
}

// Tiffin has been charged $300, Alder $180 and Casa Verde $120.
pub fn with_statements() -> Factory {
  factory = with_figures()
  factory.send()
  factory
}

// February 26 and 28 are closed, and January 31 and February 1 are still with the buyers.
pub fn with_history() -> Factory {
  factory = with_statements()
  Factory { pat, alder, tiffin, .. } = factory
  _ = send_day(pat, heading("2027-02-01"), [(tiffin, "Dal", 60), (alder, "Stew", 140)], 150)
  _ = send_day(pat, heading("2027-01-31"), [(tiffin, "Dal", 50)], 20)
  costly = send_day(pat, heading("2027-02-28"), [(tiffin, "Saag", 100), (alder, "Stew", 150)], 290)
  wait(73h)
  factory.close()
  pat.send(Server.closing.close(Seen.of(pat.send(Server.day_reports.one(costly)).entry)))
  factory
}

// Enters and sends a day with one wash, and returns its id. Each of `runs` has a brand's id, its
// recipe and its stand-alone cost.
pub fn send_day(
  planner: TestClient,
  named: Heading,
  runs: [(Text, Text, Cost)],
  wash: Cost,
) -> Text {
  id = planner.send(Server.days.start(named))
  for (brand_id, recipe, cost) in runs {
    enter_steps(planner, id, [run(brand_id, recipe)])
    _ = planner.send(Server.sheets.set_stand_alone(id, brand_id, Edit.of(none, some(cost))))
  }

  enter_steps(planner, id, [cleaning(:full_wash, wash)])
  planner.send(Server.review.send(Seen.of(planner.send(Server.day_reports.one(id)).entry)))
  id
}

pub fn enter_steps(planner: TestClient, day_id: Str, steps: [Work]) {
  for step in steps {
    match step {
      :run(entered) => planner.send(Server.sheets.add_run(day_id, entered))
      :cleaning(entered) => planner.send(Server.sheets.add_cleaning(day_id, entered))
    }
  }
}

pub fn Factory.report(self) -> Report { @pat.send(Server.day_reports.one(@friday)) }
pub fn Factory.entry(self) -> Entry { @report().entry }

pub fn Factory.set_figure(self, brand_id: Str, cost: Cost) {
  change = Edit.of(@entry().sheet.stand_alone.get(brand_id), some(cost))
  _ = @pat.send(Server.sheets.set_stand_alone(@friday, brand_id, change))
}

pub fn Factory.send(self) { @pat.send(Server.review.send(Seen.of(@entry()))) }
pub fn Factory.close(self) { @pat.send(Server.closing.close(Seen.of(@entry()))) }

pub fn Factory.statement(self, brand_id: Str) -> ShownStatement {
  @pat.send(Server.statements.one(brand_id, @friday))
}

pub fn Factory.seen(self, brand_id: Str) -> Seen<Version> { Seen.of(@statement(brand_id).version) }

pub fn Factory.answer(self, brand_id: Str, reply: Str) {
  @pat.send(Server.statements.answer(@seen(brand_id), reply))
}
