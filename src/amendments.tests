// Amending a closed day, from its draft to its closing.
import calls { Seen }
import tasks
import server/scenarios { TestClient, checkpoint, wait }
import ../share/money { Cost, Money }
import ./billing { Bill }
import ./brands
import ./charges
import ./closing
import ./day_reports { Report }
import ./days
import ./helpers { buyer, cleaning, enter_steps, heading, invited, run, send_day, signed_in }
import ./main { play }
import ./review
import ./sheets
import ./statements { ShownStatement }
import ./suggestions

with scenarios

// Al buys for Alder, Tess for Tiffin and Vera for Casa Verde. `id` is the latest amendment's.
pub data Scene {
  pat: TestClient,
  al: TestClient,
  tess: TestClient,
  vera: TestClient,
  alder: Text,
  tiffin: Text,
  verde: Text,
  day_id: Text,
  id: Text = "",
}

// February 26 was closed with Alder charged $225 and Tiffin $375. It's now March 10.
pub fn Scene.new(line: Str = "Line 1") -> Scene {
  (pat, _) = invited("pat", :planner)
  (alder, tiffin) = (pat.send(Server.brands.add("Alder")), pat.send(Server.brands.add("Tiffin")))
  verde = pat.send(Server.brands.add("Casa Verde"))
  (al, tess, vera) =
    (buyer("al", alder).client, buyer("tess", tiffin).client, buyer("vera", verde).client)
  runs: List<(Text, Text, Cost)> = [(alder, "Fish pie", 300), (tiffin, "Chicken korma", 500)]
  day_id = send_day(pat, heading("2027-02-26", line), runs, 600).id
  wait(24h * 9)
  pat.send(Server.closing.close(Seen.of(pat.send(Server.day_reports.one(day_id)).entry)))
  Scene { pat, al, tess, vera, alder, tiffin, verde, day_id }
}

// A session lasts 30 days.
pub fn Scene.sign_in_again(edit self) {
  (@pat, @al) = (signed_in("pat"), signed_in("al"))
  (@tess, @vera) = (signed_in("tess"), signed_in("vera"))
}

pub fn Scene.start(edit self) { @id = @pat.send(Server.amendments.start(@day_id)) }
pub fn Scene.report(self) -> Report { @pat.send(Server.day_reports.one(@id)) }
pub fn Scene.delete(self) { @pat.send(Server.days.delete(Seen.of(@report().entry))) }

pub fn Scene.give_reason(self, reason: Message?) {
  change = Edit.of(@report().entry.amendment?.reason, reason)
  _ = @pat.send(Server.amendments.set_reason(@id, change))
}

pub fn Scene.set_wash(self, cost: Cost) {
  steps = @report().entry.sheet.steps
  wash = steps.first_where(it => it.cleaning() is not none) else panic("there's a wash")
  change = Edit.of(wash.work, cleaning(:full_wash, cost))
  _ = @pat.send(Server.sheets.change_step(@id, wash.id, change))
}

pub fn Scene.set_figure(self, brand_id: Str, cost: Cost) {
  change = Edit.of(@report().entry.sheet.stand_alone.get(brand_id), some(cost))
  _ = @pat.send(Server.sheets.set_stand_alone(@id, brand_id, change))
}

pub fn Scene.add_chili(self, alone: Cost) {
  enter_steps(@pat, @id, [run(@verde, "Bean chili")])
  @set_figure(@verde, alone)
}

pub fn Scene.take_off(self, brand_id: Str) {
  for step in @report().entry.sheet.steps.filter(it => it.run()?.brand_id == brand_id) {
    @pat.send(Server.sheets.remove_step(@id, Seen.of(step)))
  }
}

pub fn Scene.send(self) { @pat.send(Server.review.send(Seen.of(@report().entry))) }
pub fn Scene.close(self) { @pat.send(Server.closing.close(Seen.of(@report().entry))) }

// Starts and sends an amendment that only changes the wash.
pub fn Scene.amend_wash(edit self, cost: Cost) {
  @start()
  @set_wash(cost)
  @give_reason("The wash was overpriced")
  @send()
}

fn Scene.buyer_for(self, brand_id: Str) -> TestClient {
  if brand_id == @alder { @al } else if brand_id == @tiffin { @tess } else { @vera }
}

pub fn Scene.adjustment(self, brand_id: Str) -> ShownStatement {
  @buyer_for(brand_id).send(Server.statements.one(brand_id, @id))
}

pub fn Scene.accept(self, brand_id: Str) {
  @buyer_for(brand_id).send(Server.statements.accept(Seen.of(@adjustment(brand_id).version)))
}

pub fn Scene.settle(self) {
  for sent in @report().statements { @accept(sent.brand.id) }
  @close()
}

// What each brand has been sent, in the order of their names.
pub fn Scene.amounts(self) -> List<Text> {
  @report().statements.map(it => Text("{it.brand.name} {it.charge}"))
}

fn Scene.factorys_own(self) -> Money? { @report().split.map(it => it.excess + it.rounding) }

// ## A draft

test "a draft begins with its day's figures, and changes neither the day nor what buyers see" {
  play(() => {
    var scene = Scene()
    (reading, listing) = (Server.day_reports.one(scene.day_id), Server.charges.of_month(none))
    (closed, month) = (scene.pat.send(reading).entry, scene.tess.send(listing))
    scene.start()
    entry = scene.report().entry
    expect (entry.heading, entry.sheet, entry.stage) == (closed.heading, closed.sheet, :draft)
    expect entry.amendment == Amendment { day_id: scene.day_id, number: 1 }

    scene.set_wash(400)
    scene.give_reason("The wash was overpriced")
    expect scene.pat.send(Server.day_reports.open()) == [scene.report()]
    expect scene.pat.send(reading).entry == closed
    expect scene.tess.send(listing) == month and scene.tess.send(Server.charges.to_do()).is_empty()
    expect scene.pat.send(Server.suggestions.recent()).cleanings.map(it => it.cost) == [600]
  })
}

test "only one amendment is open at a time, and a deleted draft's number is used again" {
  play(() => {
    var scene = Scene()
    scene.start()
    expect scene.start() fails e and e.message == "This day already has an open amendment."
    expect scene.pat.send(Server.amendments.start(scene.id)) fails e and e.kind is :invalid
    scene.delete()
    scene.start()
    expect scene.report().entry.amendment?.number == 1
  })
}

test "of three calls that amend a day at once, one succeeds" {
  play(() => {
    scene = Scene()
    simulate(only: [], () => {
      replies = tasks.map_index(3, _ => scene.pat.post_call(Server.amendments.start(scene.day_id)))
      expect replies.count(reply => reply.status() == 200) == 1
      expect scene.pat.send(Server.day_reports.open()).size == 1
    })
  })
}

test "an open day can't be amended, and a buyer can't start an amendment or open one" {
  play(() => {
    var scene = Scene()
    open_id = send_day(scene.pat, heading("2027-03-05"), [(scene.tiffin, "Dal", 90)], 60).id
    expect scene.pat.send(Server.amendments.start(open_id)) fails e
      and e.message == "This day is still open, so correct it instead."
    expect scene.tess.send(Server.amendments.start(scene.day_id)) fails e and e.kind is :forbidden
    scene.start()
    expect scene.tess.send(Server.day_reports.one(scene.id)) fails e and e.kind is :forbidden
  })
}

test "an amendment keeps its day's date and line, and has a day's limit on steps" {
  play(() => {
    var scene = Scene()
    scene.start()
    moving = Edit.of(heading("2027-02-26"), heading("2027-02-25"))
    expect scene.pat.send(Server.days.set_heading(scene.id, moving)) fails e
      and e.message == "An amendment keeps its day's date and line."

    enter_steps(scene.pat, scene.id, List.filled(197, cleaning(:rinse, 1)))
    expect enter_steps(scene.pat, scene.id, [cleaning(:rinse, 1)]) fails e
      and e.message.contains("more than 200")
  })
}

test "a recipe that's only in a draft amendment is kept from other brands" {
  play(() => {
    var scene = Scene()
    other_id = send_day(scene.pat, heading("2027-03-05"), [(scene.alder, "Stew", 90)], 60).id
    scene.start()
    enter_steps(scene.pat, scene.id, [run(scene.tiffin, "Saag paneer")])
    scene.al.send(Server.statements.ask(scene.alder, other_id, "Why?"))
    seen = Seen.of(scene.pat.send(Server.statements.one(scene.alder, other_id)).version)
    expect scene.pat.send(Server.statements.answer(seen, "It followed the saag paneer")) fails e
      and e.message.contains("“Saag paneer”")
  })
}

// ## Sending

test "an amendment needs its reason, and then sends each brand the difference" {
  play(() => {
    var scene = Scene()
    scene.start()
    scene.set_wash(400)
    expect scene.send() fails e and e.message == "Give the reason for this amendment first."
    scene.give_reason("The wash was overpriced")
    expect scene.adjustment(scene.tiffin) fails e and e.kind is :not_found

    scene.send()
    bill = scene.adjustment(scene.tiffin).version.bill
    expect (bill.adjustment?.charge_so_far, bill.charge, bill.amount()) == (some(375), 250, -125)
    expect scene.amounts() == ["Alder -75.00", "Tiffin -125.00"]
    expect scene.tess.send(Server.statements.one(scene.alder, scene.id)) fails e
      and e.kind is :not_found
    expect scene.delete() fails e and e.message.contains("so it can't be deleted")

    scene.settle()
    expect scene.set_wash(1) fails e and e.message.starts_with("This amendment has been closed")
    expect scene.give_reason("Oops") fails e and e.message.contains("has been closed")
    expect scene.tess.send(Server.statements.ask(scene.tiffin, scene.id, "Why?")) fails e
      and e.message.contains("has been closed")
  })
}

test "a second amendment begins with the first one's figures" {
  play(() => {
    var scene = Scene()
    scene.amend_wash(400)
    expect scene.start() fails e and e.message == "This day already has an open amendment."
    scene.settle()
    scene.start()
    expect scene.report().cleaning == 400
    expect scene.report().entry.amendment == Amendment { day_id: scene.day_id, number: 2 }

    scene.set_figure(scene.tiffin, 60)
    scene.give_reason("A figure was wrong")
    scene.send()
    expect scene.amounts() == ["Alder 150.00", "Tiffin -190.00"]
      and scene.factorys_own() == some(40)
  })
}

test "an added brand pays its whole charge, and one that's taken off learns nothing more" {
  play(() => {
    var scene = Scene()
    scene.start()
    scene.take_off(scene.tiffin)
    enter_steps(scene.pat, scene.id, [run(scene.verde, "Bean chili")])
    scene.give_reason("Bean chili ran instead")
    expect scene.send() fails e and e.message == "Enter every brand's stand-alone cost first."
    scene.set_figure(scene.verde, 400)
    expect scene.send() fails e and e.message.starts_with("The reason mentions “Bean chili”")
    expect scene.amounts().is_empty()

    scene.give_reason("A run was entered wrongly")
    scene.send()
    expect scene.amounts() == ["Alder 32.14", "Casa Verde 342.85", "Tiffin -375.00"]
    expect scene.factorys_own() == some(0.01)
    credit = scene.adjustment(scene.tiffin).version.bill
    expect Bill { ..credit, adjustment: none } == Bill { heading: heading("2027-02-26") }

    scene.settle()
    month = scene.tess.send(Server.charges.of_month(none))
    scene.amend_wash(350)
    expect scene.amounts() == ["Alder -107.14", "Casa Verde -142.85"]
    expect scene.tess.send(Server.charges.of_month(none)) == month
    expect scene.adjustment(scene.tiffin) fails e and e.kind is :not_found
    scene.settle()
  })
}

test "a draft that only swaps the runs can't be sent or closed" {
  play(() => {
    var scene = Scene()
    scene.start()
    steps = scene.report().entry.sheet.steps
    scene.pat.send(Server.sheets.move_step(scene.id, steps[1].id, steps[0].id))
    scene.give_reason("They ran the other way round")
    expect scene.send() fails e and e.message.starts_with("This amendment changes no bill")
    expect scene.close() fails e and e.kind is :invalid
  })
}

test "a bill that differs only in its totals is sent an adjustment of nothing" {
  play(() => {
    var scene = Scene()
    scene.amend_wash(900)
    expect scene.amounts() == ["Alder 75.00", "Tiffin 125.00"] and scene.factorys_own() == some(100)
    scene.settle()
    scene.amend_wash(1_000)
    expect scene.amounts() == ["Alder 0.00", "Tiffin 0.00"] and scene.factorys_own() == some(200)
  })
}

test "a brand whose bill stays the same is sent nothing, and the reason isn't screened for it" {
  play(() => {
    var scene = Scene()
    scene.start()
    enter_steps(scene.pat, scene.id, [run(scene.tiffin, "Dal")])
    scene.give_reason("Tiffin's dal was left out")
    scene.send()
    scene.give_reason("Tiffin's dal was missed")
    scene.send()
    expect scene.amounts() == ["Tiffin 0.00"]

    scene.set_wash(400)
    expect scene.send() fails e and e.message.contains("“Tiffin”, which Alder mustn't see")
    scene.set_wash(600)
    scene.settle()
  })
}

test "a day that never ran is credited in full" {
  play(() => {
    var scene = Scene()
    scene.start()
    for brand_id in [scene.alder, scene.tiffin] { scene.take_off(brand_id) }
    scene.give_reason("That day was entered twice")
    expect scene.report().next is :send and scene.factorys_own() == some(600)
    scene.send()
    expect scene.amounts() == ["Alder -225.00", "Tiffin -375.00"]
    scene.settle()
  })
}

test "a line's name that has come to give away a rival only stops a brand from being added" {
  play(() => {
    var scene = Scene(line: "Pizza line")
    _ = send_day(scene.pat, heading("2027-03-05"), [(scene.alder, "Pizza", 90)], 60)
    scene.amend_wash(400)
    scene.add_chili(200)
    expect scene.send() fails e
      and e.message.starts_with("The line's name mentions “Pizza”, which Casa Verde mustn't see.")
    expect scene.amounts() == ["Alder -75.00", "Tiffin -125.00"]
  })
}

// ## Reviewing

test "a new reason is a correction for every brand" {
  play(() => {
    var scene = Scene()
    scene.amend_wash(400)
    for brand_id in [scene.alder, scene.tiffin] { scene.accept(brand_id) }
    seen = Seen.of(scene.report().entry)
    scene.give_reason(each(none, some("The wash was shorter")))
    expect scene.close() fails e and e.message == "The buyers haven't been sent these figures yet."
    expect scene.pat.send(Server.review.send(seen)) fails e and e.code == "changed_elsewhere"

    scene.give_reason("The wash was shorter")
    expect scene.adjustment(scene.tiffin).version.bill.adjustment?.amendment.reason
      == "The wash was overpriced"
    scene.send()
    expect scene.report().statements.map(it => it.status) == [:waiting, :waiting]
  })
}

test "a question holds an amendment open, and its answer leaves 24 hours" {
  play(() => {
    var scene = Scene()
    original = scene.tess.send(Server.statements.one(scene.tiffin, scene.day_id))
    scene.amend_wash(400)
    scene.accept(scene.alder)
    wait(70h)
    since = checkpoint()
    scene.tess.send(Server.statements.ask(scene.tiffin, scene.id, "Why?"))
    expect scene.pat.send(Server.charges.to_do()).map(it => it.day_id) == [scene.id]
    wait(5h)
    expect since.outgoing_calls("MAIL pat@example.com").size == 1
    expect scene.close() fails e and e.message.starts_with("A buyer has asked a question.")

    wait(5h)
    scene.pat.send(Server.statements.answer(Seen.of(scene.adjustment(scene.tiffin).version), "So."))
    wait(24h - 1m)
    expect scene.close() fails e and e.message.starts_with("Each brand has to accept")
    wait(1m)
    scene.close()
    expect scene.tess.send(Server.statements.one(scene.tiffin, scene.day_id)) == original
  })
}

test "an amendment is sent whole or not at all, even if the server crashes or its disk fails" {
  play(() => {
    var scene = Scene()
    scene.start()
    scene.set_wash(400)
    scene.give_reason("The wash was overpriced")
    sending = Server.review.send(Seen.of(scene.report().entry))
    _ = simulate(() => scene.pat.post_call(sending))
    expect scene.amounts().size == if scene.report().entry.stage is :draft { 0 } else { 2 }
  })
}
