// Amending a closed day, from the draft to the invoice.
import calls { Seen }
import tasks
import server/scenarios { TestClient, checkpoint, wait }
import ../share/money { Cost }
import ../share/work { Step, Work }
import ./brands
import ./charges
import ./closing
import ./day_reports { Report }
import ./days { heading }
import ./helpers { buyer, enter_steps, send_day }
import ./main { play }
import ./people { invited }
import ./sheet { cleaning, run }
import ./sheets
import ./statements
import ./suggestions

with scenarios

// Al buys for Alder, Tess for Tiffin and Vera for Casa Verde. `id` is the latest amendment's.
pub data Scene {
  pat: TestClient,
  al: TestClient,
  tess: TestClient,
  vera: TestClient,
  alder: Text,
  tiffin: Text,
  verde: Text,
  day_id: Text,
  id: Text = "",
}

// February 26 was closed with Alder charged $225 and Tiffin $375. It's now March 10.
pub fn Scene.new(line: Str = "Line 1") -> Scene {
  (pat, _) = invited("pat", :planner)
  (alder, tiffin) = (pat.send(Server.brands.add("Alder")), pat.send(Server.brands.add("Tiffin")))
  verde = pat.send(Server.brands.add("Casa Verde"))
  (al, tess, vera) = (buyer("al", alder), buyer("tess", tiffin), buyer("vera", verde))
  runs: List<(Text, Text, Cost)> = [(alder, "Fish pie", 300), (tiffin, "Chicken korma", 500)]
  day_id = send_day(pat, heading("2027-02-26", line), runs, 600)
  wait(24h * 9)
  pat.send(Server.closing.close(Seen.of(pat.send(Server.day_reports.one(day_id)).entry)))
  Scene { pat, al, tess, vera, alder, tiffin, verde, day_id }
}

pub fn Scene.start(edit self) { @id = @pat.send(Server.amendments.start(@day_id)) }
pub fn Scene.report(self) -> Report { @pat.send(Server.day_reports.one(@id)) }
pub fn Scene.delete(self) { @pat.send(Server.days.delete(Seen.of(@report().entry))) }

pub fn Scene.give_reason(self, reason: Message?) {
  change = Edit.of(@report().entry.amendment?.reason, reason)
  _ = @pat.send(Server.amendments.set_reason(@id, change))
}

pub fn Scene.set_wash(self, cost: Cost) {
  steps = @report().entry.sheet.steps
  wash = steps.first_where(it => it.cleaning() is not none) else panic("there's a wash")
  change = Edit.of(wash.work, cleaning(:full_wash, cost))
  _ = @pat.send(Server.sheets.change_step(@id, wash.id, change))
}

// ## A draft

test "a draft begins with its day's figures, and changes neither the day nor what buyers see" {
  play(() => {
    var scene = Scene()
    (reading, listing) = (Server.day_reports.one(scene.day_id), Server.charges.of_month(none))
    (closed, month) = (scene.pat.send(reading).entry, scene.tess.send(listing))
    scene.start()
    entry = scene.report().entry
    expect (entry.heading, entry.sheet, entry.stage) == (closed.heading, closed.sheet, :draft)
    expect entry.amendment == Amendment { day_id: scene.day_id, number: 1 }

    scene.set_wash(400)
    scene.give_reason("The wash was overpriced")
    expect scene.pat.send(Server.day_reports.open()) == [scene.report()]
    expect scene.pat.send(reading).entry == closed
    expect scene.tess.send(listing) == month and scene.tess.send(Server.charges.to_do()).is_empty()
    expect scene.pat.send(Server.suggestions.recent()).cleanings.map(it => it.cost) == [600]
  })
}

test "only one amendment is open at a time, and a deleted draft's number is used again" {
  play(() => {
    var scene = Scene()
    scene.start()
    expect scene.start() fails e and e.message == "This day already has an open amendment."
    expect scene.pat.send(Server.amendments.start(scene.id)) fails e and e.kind is :invalid
    scene.delete()
    scene.start()
    expect scene.report().entry.amendment?.number == 1
  })
}

test "of three calls that amend a day at once, one succeeds" {
  play(() => {
    scene = Scene()
    simulate(only: [], () => {
      replies = tasks.map_index(3, _ => scene.pat.post_call(Server.amendments.start(scene.day_id)))
      expect replies.count(reply => reply.status() == 200) == 1
      expect scene.pat.send(Server.day_reports.open()).size == 1
    })
  })
}

test "an open day can't be amended, and a buyer can't start an amendment or open one" {
  play(() => {
    var scene = Scene()
    open_id = send_day(scene.pat, heading("2027-03-05"), [(scene.tiffin, "Dal", 90)], 60)
    expect scene.pat.send(Server.amendments.start(open_id)) fails e
      and e.message == "This day is still open, so correct it instead."
    expect scene.tess.send(Server.amendments.start(scene.day_id)) fails e and e.kind is :forbidden
    scene.start()
    expect scene.tess.send(Server.day_reports.one(scene.id)) fails e and e.kind is :forbidden
  })
}

test "an amendment keeps its day's date and line, and has a day's limit on steps" {
  play(() => {
    var scene = Scene()
    scene.start()
    moving = Edit.of(heading("2027-02-26"), heading("2027-02-25"))
    expect scene.pat.send(Server.days.set_heading(scene.id, moving)) fails e
      and e.message == "An amendment keeps its day's date and line."

    enter_steps(scene.pat, scene.id, List.filled(197, cleaning(:rinse, 1)))
    expect enter_steps(scene.pat, scene.id, [cleaning(:rinse, 1)]) fails e
      and e.message.contains("more than 200")
  })
}

test "a recipe that's only in a draft amendment is kept from other brands" {
  play(() => {
    var scene = Scene()
    other_id = send_day(scene.pat, heading("2027-03-05"), [(scene.alder, "Stew", 90)], 60)
    scene.start()
    enter_steps(scene.pat, scene.id, [run(scene.tiffin, "Saag paneer")])
    scene.al.send(Server.statements.ask(scene.alder, other_id, "Why?"))
    seen = Seen.of(scene.pat.send(Server.statements.one(scene.alder, other_id)).version)
    expect scene.pat.send(Server.statements.answer(seen, "It followed the saag paneer")) fails e
      and e.message.contains("“Saag paneer”")
  })
}
