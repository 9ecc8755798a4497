// The factory that most scenes begin with.
import server/scenarios { TestClient }
import ../share/work { Work }
import ./brands
import ./day_reports
import ./days { Entry, heading }
import ./people { invited }
import ./sheet { cleaning, run }
import ./sheets

// Pat is the planner. The rest are ids.
pub data Factory { pat: TestClient, alder: Text, tiffin: Text, verde: Text, friday: Text }

// On Friday three brands ran, and the cleaning cost $600.
pub fn with_runs() -> Factory {
  (pat, _) = invited("pat", :planner)
  tiffin = pat.send(Server.brands.add("Tiffin"))
  alder = pat.send(Server.brands.add("Alder"))
  verde = pat.send(Server.brands.add("Casa Verde"))
  friday = pat.send(Server.days.start(heading("2027-02-26")))
  enter_steps(pat, friday, [
    run(tiffin, "Korma"),
    cleaning(:rinse, 70),
    run(tiffin, "Dal"),
    cleaning(:rinse, 80),
    run(verde, "Bean chili"),
    run(alder, "Fish pie"),
    cleaning(:full_wash, 450),
  ])

  Factory { pat, alder, tiffin, verde, friday }
}

pub fn enter_steps(planner: TestClient, day_id: Str, steps: [Work]) {
  for step in steps {
    match step {
      :run(entered) => planner.send(Server.sheets.add_run(day_id, entered))
      :cleaning(entered) => planner.send(Server.sheets.add_cleaning(day_id, entered))
    }
  }
}

pub fn Factory.entry(self) -> Entry { @pat.send(Server.day_reports.one(@friday)).entry }
