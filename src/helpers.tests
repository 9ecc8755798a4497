// What the tests share: plain values, people, the steps that they take, and the factory.
//
// `Server.FILE.NAME(…)` makes the call that the page would. A client's `send` sends it and returns
// the result, or fails as it would on the page. `post_call` returns the whole reply.
import calls { Edit, ExportCall, Seen }
import test_tabs { BrowserTab, css }
import time
import server/scenarios {
  Checkpoint, TestClient, anonymous, as_user, becomes_true, checkpoint, last_as_reply, wait,
}
import ../share/day { Heading }
import ../share/money { Cost }
import ../share/names { Message, Note }
import ../share/work { Cleaning, CleaningKind, Run, Step, Work }
import ./account
import ./amendments
import ./brands
import ./closing
import ./day_reports { Report }
import ./days { Entry }
import ./people { Person }
import ./reset
import ./review
import ./roles { Role }
import ./sheet { Sheet }
import ./sheets
import ./statements { ShownStatement, Version }

// ## Plain values

pub fn heading(date: Str, line: Str = "Line 1") -> Heading {
  Heading { date: time.Date.parse(date) else panic("that's a date"), line }
}

pub fn run(brand_id: Str, recipe: Str) -> Work { :run(Run { brand_id, recipe }) }

pub fn cleaning(kind: CleaningKind, cost: Cost, note: Note? = none) -> Work {
  :cleaning(Cleaning { kind, cost, note })
}

// $600 of cleaning, against stand-alone costs of $800.
pub fn sample_sheet() -> Sheet {
  var steps = List<Step>(), stand_alone = Map<Text, Cost>()
  for i, done in [
    run("tiffin", "Korma"),
    cleaning(:rinse, 100),
    run("tiffin", "Dal"),
    run("alder", "Fish pie"),
    cleaning(:full_wash, 500),
  ] {
    steps.push(Step { id: "{i}", work: done })
  }

  stand_alone["tiffin"] = 500
  stand_alone["alder"] = 300
  Sheet { steps, stand_alone }
}

// ## People

// Returns someone whom the admin has invited, and their account's id. Their address is made from
// `name`, which is also what others see unless they're `called` something else.
pub fn invited(
  name: Str,
  role: Role = :buyer,
  brand_id: Text? = none,
  called: Str? = none,
) -> (TestClient, Text) {
  (admin, since) = (signed_in("admin"), checkpoint())
  admin.send(Server.people.invite(called else name, "{name}@example.com", role, brand_id))
  anonymous().send(Server.reset.set_password(mailed_code(name, since), "a-password"))
  (signed_in(name), id_of(admin, name))
}

pub fn person(staff: TestClient, name: Str) -> Person {
  staff.send(Server.people.list()).first_where(it => it.email == "{name}@example.com")
    else panic("not listed")
}

pub fn id_of(staff: TestClient, name: Str) -> Text { person(staff, name).id }

pub fn set_disabled(staff: TestClient, name: Str, is_disabled: Bool = true) {
  staff.send(Server.people.set_disabled(id_of(staff, name), is_disabled))
}

// With no brand, the buyer is left without one.
pub fn move_buyer(staff: TestClient, name: Str, brand_id: Text?) {
  found = person(staff, name)
  _ = staff.send(Server.people.set_brand(found.id, Edit.of(found.brand_id, brand_id)))
}

pub fn joined(name: Str) -> TestClient { invited(name).0 }

// Returns the code in the newest mail to them, which starts with a link that ends in it.
pub fn mailed_code(name: Str, since: Checkpoint) -> Text {
  to_them: Text = "MAIL {name.lower_ascii()}@example.com"
  expect becomes_true(20s, () => not since.outgoing_calls(to_them).is_empty())
  line = copy last_as_reply(since.outgoing_calls(to_them)).body.lines()[0]
  Text(line.cut('#').1 else line)
}

// The settings in `play` add an admin, who is `signed_in("admin")`.
pub fn signed_in(name: Str) -> TestClient {
  signing_in = Server.account.sign_in("{name}@example.com", "a-password")
  as_user(name).with_login(anonymous().post_call(signing_in))
}

pub fn sign_in_by_form(tab: BrowserTab, name: Str, password: Str) {
  tab.type("Email", "{name}@example.com")
  tab.type("Password", password)
  tab.click("Sign in")
}

// ## Time and screens

pub fn server_time() -> Moment { Moment.epoch() + Duration.from_ms(checkpoint().at) }

pub fn wait_until(moment: Str) {
  wait((time.parse(moment) else panic("that's a time")) - server_time())
}

// What a day's screen or a statement says comes next.
pub fn next_step(tab: BrowserTab) -> Text { tab.texts(css(".next-step p")).join(" ") }

// ## A planner's steps

// A day or an amendment, and the planner who takes its steps.
pub data TestDay { planner: TestClient, id: Text }

// A brand's id, its recipe and its stand-alone cost.
pub type PricedRun = (Text, Text, Cost)

pub fn start_day(planner: TestClient, named: Heading) -> TestDay {
  TestDay { planner, id: planner.send(Server.days.start(named)) }
}

// Enters and sends a day that has one wash.
pub fn send_day(planner: TestClient, named: Heading, runs: [PricedRun], wash: Cost) -> TestDay {
  started = start_day(planner, named)
  for (brand_id, recipe, alone) in runs { started.add_run(brand_id, recipe, alone) }
  started.add([cleaning(:full_wash, wash)])
  started.send()
  started
}

// The same day in another planner's hands.
pub fn TestDay.by(self, planner: TestClient) -> TestDay { TestDay { planner, id: @id } }

pub fn TestDay.open_tab(self) -> BrowserTab { @planner.open_tab("/days/{@id}") }
pub fn TestDay.report(self) -> Report { @planner.send(Server.day_reports.one(@id)) }
pub fn TestDay.entry(self) -> Entry { @report().entry }
pub fn TestDay.steps(self) -> List<Step> { @entry().sheet.steps }

pub fn TestDay.set_heading(self, named: Heading) {
  _ = @planner.send(Server.days.set_heading(@id, Edit.of(@entry().heading, named)))
}

pub fn TestDay.add(self, steps: [Work]) {
  for step in steps {
    match step {
      :run(entered) => @planner.send(Server.sheets.add_run(@id, entered))
      :cleaning(entered) => @planner.send(Server.sheets.add_cleaning(@id, entered))
    }
  }
}

// For a brand with no figure yet. It doesn't read the day first, as `set_figure` does, because each
// call in a simulation's setup takes faults from the call that it's about.
pub fn TestDay.add_run(self, brand_id: Str, recipe: Str, alone: Cost) {
  @add([run(brand_id, recipe)])
  pricing = Server.sheets.set_stand_alone(@id, brand_id, Edit.of(none, some(alone)))
  expect @planner.send(pricing) == alone
}

pub fn TestDay.change(self, step: Step, changed: Work) {
  _ = @planner.send(Server.sheets.change_step(@id, step.id, Edit.of(step.work, changed)))
}

pub fn TestDay.set_wash(self, cost: Cost, note: Note? = none) {
  wash = @steps().first_where(it => it.cleaning()?.kind == CleaningKind.full_wash)
  @change(wash else panic("there's a wash"), cleaning(:full_wash, cost, note))
}

pub fn TestDay.remove(self, step: Step) {
  @planner.send(Server.sheets.remove_step(@id, Seen.of(step)))
}

pub fn TestDay.take_off(self, brand_id: Str) {
  for step in @steps().filter(it => it.run()?.brand_id == brand_id) { @remove(step) }
}

// With no `before`, this puts the step last.
pub fn TestDay.move(self, step: Step, before: Step? = none) {
  @planner.send(Server.sheets.move_step(@id, step.id, before?.id))
}

pub fn TestDay.set_figure(self, brand_id: Str, alone: Cost?) {
  change = Edit.of(@entry().sheet.stand_alone.get(brand_id), alone)
  _ = @planner.send(Server.sheets.set_stand_alone(@id, brand_id, change))
}

pub fn TestDay.send(self) { @planner.send(Server.review.send(Seen.of(@entry()))) }
pub fn TestDay.close(self) { @planner.send(Server.closing.close(Seen.of(@entry()))) }
pub fn TestDay.delete(self) { @planner.send(Server.days.delete(Seen.of(@entry()))) }

pub fn TestDay.statement(self, brand_id: Str) -> ShownStatement {
  @planner.send(Server.statements.one(brand_id, @id))
}

pub fn TestDay.seen(self, brand_id: Str) -> Seen<Version> { Seen.of(@statement(brand_id).version) }

pub fn TestDay.answer(self, brand_id: Str, reply: Str) {
  @planner.send(Server.statements.answer(@seen(brand_id), reply))
}

// What each brand has been sent, in the order of their names.
pub fn TestDay.amounts(self) -> List<Text> {
  @report().statements.map(it => Text("{it.brand.name} {it.charge}"))
}

pub fn TestDay.amend(self) -> TestDay {
  TestDay { planner: @planner, id: @planner.send(Server.amendments.start(@id)) }
}

pub fn TestDay.give_reason(self, reason: Message?) {
  change = Edit.of(@entry().amendment?.reason, reason)
  _ = @planner.send(Server.amendments.set_reason(@id, change))
}

// Starts and sends an amendment that only changes the wash.
pub fn TestDay.amend_wash(self, cost: Cost) -> TestDay {
  amendment = @amend()
  amendment.set_wash(cost)
  amendment.give_reason("The wash was overpriced")
  amendment.send()
  amendment
}

// ## A buyer's steps

pub data TestBuyer { client: TestClient, brand_id: Text }

pub fn buyer(name: Str, brand_id: Str, called: Str? = none) -> TestBuyer {
  TestBuyer { client: invited(name, :buyer, Text(brand_id), called).0, brand_id }
}

pub fn TestBuyer.send<T: Owned>(self, call: ExportCall<T>) -> T { @client.send(call) }
pub fn TestBuyer.open_tab(self, address: Str) -> BrowserTab { @client.open_tab(address) }

pub fn TestBuyer.open_statement(self, sent: TestDay) -> BrowserTab {
  @open_tab("/charges/{@brand_id}/{sent.id}")
}

pub fn TestBuyer.statement(self, sent: TestDay) -> ShownStatement {
  @send(Server.statements.one(@brand_id, sent.id))
}

pub fn TestBuyer.ask(self, sent: TestDay, question: Message = "Why?") {
  @send(Server.statements.ask(@brand_id, sent.id, question))
}

pub fn TestBuyer.accept(self, sent: TestDay) {
  @send(Server.statements.accept(Seen.of(@statement(sent).version)))
}

// ## The factory

// Pat is the planner. Al buys for Alder, Tess for Tiffin and Vera for Casa Verde.
pub data Factory {
  pat: TestClient,
  al: TestBuyer,
  tess: TestBuyer,
  vera: TestBuyer,
  alder: Text,
  tiffin: Text,
  verde: Text,
}

pub fn Factory.new(planners_name: Str = "pat", role: Role = :planner) -> Factory {
  (pat, _) = invited("pat", role, called: planners_name)
  alder = pat.send(Server.brands.add("Alder"))
  tiffin = pat.send(Server.brands.add("Tiffin"))
  verde = pat.send(Server.brands.add("Casa Verde"))
  (al, tess, vera) = (buyer("al", alder), buyer("tess", tiffin), buyer("vera", verde))
  Factory { pat, al, tess, vera, alder, tiffin, verde }
}

// A session lasts 30 days. A TestDay keeps the old one until it's given to Pat again with `by`.
pub fn Factory.sign_in_again(edit self) {
  (@pat, @al.client) = (signed_in("pat"), signed_in("al"))
  (@tess.client, @vera.client) = (signed_in("tess"), signed_in("vera"))
}

pub fn Factory.buyer_for(self, brand_id: Str) -> TestBuyer {
  [@al, @tess, @vera].first_where(it => it.brand_id == brand_id) else panic("it has a buyer")
}

pub fn Factory.accept_all(self, sent: TestDay) {
  for it in sent.report().statements { @buyer_for(it.brand.id).accept(sent) }
}

// Has every brand accept, and then closes.
pub fn Factory.settle(self, sent: TestDay) {
  @accept_all(sent)
  sent.close()
}

// ## The usual day, with two brands

// Alder's share is $225 and Tiffin's is $375. It hasn't been sent.
pub fn Factory.enter_usual_day(
  self,
  line: Str = "Line 1",
  alders: Str = "Fish pie",
  tiffins: Str = "Chicken korma",
  cleanings: List<Work> = [cleaning(:full_wash, 600)],
) -> TestDay {
  friday = start_day(@pat, heading("2027-02-26", line))
  friday.add_run(@alder, alders, 300)
  friday.add_run(@tiffin, tiffins, 500)
  friday.add(cleanings)
  friday
}

// The usual day has been closed, and it's now March 10.
pub fn with_closed_day(line: Str = "Line 1") -> (Factory, TestDay) {
  factory = Factory()
  friday = factory.enter_usual_day(line)
  friday.send()
  wait(24h * 9)
  friday.close()
  (factory, friday)
}

// ## A Friday with three brands

// The cleaning cost $600, and no stand-alone cost has been entered.
pub fn with_runs() -> (Factory, TestDay) {
  factory = Factory()
  friday = start_day(factory.pat, heading("2027-02-26"))
  friday.add([
    run(factory.tiffin, "Korma"),
    cleaning(:rinse, 70),
    run(factory.tiffin, "Dal"),
    cleaning(:rinse, 80),
    run(factory.verde, "Bean chili"),
    run(factory.alder, "Fish pie"),
    cleaning(:full_wash, 450),
  ])

  (factory, friday)
}

// The stand-alone costs come to $1,000, so each brand pays 60% of its own.
pub fn with_figures() -> (Factory, TestDay) {
  (factory, friday) = with_runs()
  friday.set_figure(factory.tiffin, 500)
  friday.set_figure(factory.alder, 300)
  friday.set_figure(factory.verde, 200)
  (factory, friday)
}

// Tiffin has been charged $300, Alder $180 and Casa Verde $120.
pub fn with_statements() -> (Factory, TestDay) {
  (factory, friday) = with_figures()
  friday.send()
  (factory, friday)
}

// February 26 and 28 are closed, and January 31 and February 1 are still with the buyers.
pub fn with_history() -> Factory {
  (factory, friday) = with_statements()
  Factory { pat, alder, tiffin, .. } = factory
  _ = send_day(pat, heading("2027-02-01"), [(tiffin, "Dal", 60), (alder, "Stew", 140)], 150)
  _ = send_day(pat, heading("2027-01-31"), [(tiffin, "Dal", 50)], 20)
  costly = send_day(pat, heading("2027-02-28"), [(tiffin, "Saag", 100), (alder, "Stew", 150)], 290)
  wait(73h)
  friday.close()
  costly.close()
  factory
}
