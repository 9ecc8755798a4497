// The factory that most scenes begin with.
import calls { Edit, Seen }
import server/scenarios { TestClient, wait }
import ../share/day { Heading }
import ../share/money { Cost }
import ../share/work { Work }
import ./brands
import ./closing
import ./day_reports { Report }
import ./days { Entry, heading }
import ./people { invited }
import ./review
import ./sheet { cleaning, run }
import ./sheets
import ./statements { ShownStatement, Version }

// Pat is the planner. The rest are ids.
pub data Factory { pat: TestClient, alder: Text, tiffin: Text, verde: Text, friday: Text }

// On Friday three brands ran, and the cleaning cost $600.
pub fn with_runs() -> Factory {
  (pat, _) = invited("pat", :planner)
  tiffin = pat.send(Server.brands.add("Tiffin"))
  alder = pat.send(Server.brands.add("Alder"))
  verde = pat.send(Server.brands.add("Casa Verde"))
  friday = pat.send(Server.days.start(heading("2027-02-26")))
  enter_steps(pat, friday, [
    run(tiffin, "Korma"),
    cleaning(:rinse, 70),
    run(tiffin, "Dal"),
    cleaning(:rinse, 80),
    run(verde, "Bean chili"),
    run(alder, "Fish pie"),
    cleaning(:full_wash, 450),
  ])

  Factory { pat, alder, tiffin, verde, friday }
}

// The stand-alone costs come to $1,000, so each brand pays 60% of its own.
pub fn with_figures() -> Factory {
  factory = with_runs()
  factory.set_figure(factory.tiffin, 500)
  factory.set_figure(factory.alder, 300)
  factory.set_figure(factory.verde, 200)
  factory
}

// Tiffin has been charged $300, Alder $180 and Casa Verde $120.
pub fn with_statements() -> Factory {
  factory = with_figures()
  factory.send()
  factory
}

// February 26 and 28 are closed, and January 31 and February 1 are still with the buyers.
pub fn with_history() -> Factory {
  factory = with_statements()
  Factory { pat, alder, tiffin, .. } = factory
  _ = send_day(pat, heading("2027-02-01"), [(tiffin, "Dal", 60), (alder, "Stew", 140)], 150)
  _ = send_day(pat, heading("2027-01-31"), [(tiffin, "Dal", 50)], 20)
  costly = send_day(pat, heading("2027-02-28"), [(tiffin, "Saag", 100), (alder, "Stew", 150)], 290)
  wait(73h)
  factory.close()
  pat.send(Server.closing.close(Seen.of(pat.send(Server.day_reports.one(costly)).entry)))
  factory
}

// Enters and sends a day with one wash, and returns its id. Each of `runs` has a brand's id, its
// recipe and its stand-alone cost.
pub fn send_day(
  planner: TestClient,
  named: Heading,
  runs: [(Text, Text, Cost)],
  wash: Cost,
) -> Text {
  id = planner.send(Server.days.start(named))
  for (brand_id, recipe, cost) in runs {
    enter_steps(planner, id, [run(brand_id, recipe)])
    _ = planner.send(Server.sheets.set_stand_alone(id, brand_id, Edit.of(none, some(cost))))
  }

  enter_steps(planner, id, [cleaning(:full_wash, wash)])
  planner.send(Server.review.send(Seen.of(planner.send(Server.day_reports.one(id)).entry)))
  id
}

pub fn buyer(name: Str, brand_id: Str) -> TestClient { invited(name, :buyer, Text(brand_id)).0 }

pub fn enter_steps(planner: TestClient, day_id: Str, steps: [Work]) {
  for step in steps {
    match step {
      :run(entered) => planner.send(Server.sheets.add_run(day_id, entered))
      :cleaning(entered) => planner.send(Server.sheets.add_cleaning(day_id, entered))
    }
  }
}

pub fn Factory.report(self) -> Report { @pat.send(Server.day_reports.one(@friday)) }
pub fn Factory.entry(self) -> Entry { @report().entry }

pub fn Factory.set_figure(self, brand_id: Str, cost: Cost) {
  change = Edit.of(@entry().sheet.stand_alone.get(brand_id), some(cost))
  _ = @pat.send(Server.sheets.set_stand_alone(@friday, brand_id, change))
}

pub fn Factory.send(self) { @pat.send(Server.review.send(Seen.of(@entry()))) }
pub fn Factory.close(self) { @pat.send(Server.closing.close(Seen.of(@entry()))) }

pub fn Factory.statement(self, brand_id: Str) -> ShownStatement {
  @pat.send(Server.statements.one(brand_id, @friday))
}

pub fn Factory.seen(self, brand_id: Str) -> Seen<Version> { Seen.of(@statement(brand_id).version) }

pub fn Factory.answer(self, brand_id: Str, reply: Str) {
  @pat.send(Server.statements.answer(@seen(brand_id), reply))
}
