// Amending a closed day, from its draft to its closing.
import calls { Seen }
import tasks
import server/scenarios { checkpoint, wait }
import ../share/money { Money }
import ./billing { Bill }
import ./charges
import ./day_reports
import ./helpers { cleaning, heading, run, send_day, TestDay, with_closed_day }
import ./main { play }
import ./review
import ./statements
import ./suggestions

with scenarios

fn factorys_own(amendment: TestDay) -> Money? {
  amendment.report().split.map(it => it.factorys_own())
}

// ## A draft

test "a draft begins with its day's figures, and changes neither the day nor what buyers see" {
  play(() => {
    (factory, friday) = with_closed_day()
    listing = Server.charges.of_month(none)
    (closed, month) = (friday.entry(), factory.tess.send(listing))
    amendment = friday.amend()
    entry = amendment.entry()
    expect (entry.heading, entry.sheet, entry.stage) == (closed.heading, closed.sheet, :draft)
    expect entry.amendment == Amendment { day_id: friday.id, number: 1 }

    amendment.set_wash(400)
    amendment.give_reason("The wash was overpriced")
    expect factory.pat.send(Server.day_reports.open()) == [amendment.report()]
    expect friday.entry() == closed
    expect factory.tess.send(listing) == month
      and factory.tess.send(Server.charges.to_do()).is_empty()
    expect factory.pat.send(Server.suggestions.recent()).cleanings.map(it => it.cost) == [600]
  })
}

test "only one amendment is open at a time, and a deleted draft's number is used again" {
  play(() => {
    (_, friday) = with_closed_day()
    first = friday.amend()
    expect friday.amend() fails e and e.message == "This day already has an open amendment."
    expect first.amend() fails e and e.kind is :invalid
    first.delete()
    second = friday.amend()
    expect second.entry().amendment?.number == 1
  })
}

test "of three calls that amend a day at once, one succeeds" {
  play(() => {
    (factory, friday) = with_closed_day()
    simulate(only: [], () => {
      replies = tasks.map_index(3, _ => factory.pat.post_call(Server.amendments.start(friday.id)))
      expect replies.count(reply => reply.status() == 200) == 1
      expect factory.pat.send(Server.day_reports.open()).size == 1
    })
  })
}

test "an open day can't be amended, and a buyer can't start an amendment or open one" {
  play(() => {
    (factory, friday) = with_closed_day()
    still_open = send_day(factory.pat, heading("2027-03-05"), [(factory.tiffin, "Dal", 90)], 60)
    expect still_open.amend() fails e
      and e.message == "This day is still open, so correct it instead."
    expect factory.tess.send(Server.amendments.start(friday.id)) fails e and e.kind is :forbidden
    amendment = friday.amend()
    expect factory.tess.send(Server.day_reports.one(amendment.id)) fails e and e.kind is :forbidden
  })
}

test "an amendment keeps its day's date and line, and has a day's limit on steps" {
  play(() => {
    (_, friday) = with_closed_day()
    amendment = friday.amend()
    expect amendment.set_heading(heading("2027-02-25")) fails e
      and e.message == "An amendment keeps its day's date and line."

    amendment.add(List.filled(197, cleaning(:rinse, 1)))
    expect amendment.add([cleaning(:rinse, 1)]) fails e and e.message.contains("more than 200")
  })
}

// ## Sending

test "an amendment needs its reason, and then sends each brand the difference" {
  play(() => {
    (factory, friday) = with_closed_day()
    amendment = friday.amend()
    amendment.set_wash(400)
    expect amendment.send() fails e and e.message == "Give the reason for this amendment first."
    amendment.give_reason("The wash was overpriced")
    expect factory.tess.statement(amendment) fails e and e.kind is :not_found

    amendment.send()
    bill = factory.tess.statement(amendment).version.bill
    expect (bill.adjustment?.charge_so_far, bill.charge, bill.amount()) == (some(375), 250, -125)
    expect amendment.amounts() == ["Alder -75.00", "Tiffin -125.00"]
    expect factory.tess.send(Server.statements.one(factory.alder, amendment.id)) fails e
      and e.kind is :not_found
    expect amendment.delete() fails e and e.message.contains("so it can't be deleted")

    factory.settle(amendment)
    expect amendment.set_wash(1) fails e and e.message.starts_with("This amendment has been closed")
    expect amendment.give_reason("Oops") fails e and e.message.contains("has been closed")
    expect factory.tess.ask(amendment) fails e and e.message.contains("has been closed")
  })
}

test "a second amendment begins with the first one's figures" {
  play(() => {
    (factory, friday) = with_closed_day()
    first = friday.amend_wash(400)
    expect friday.amend() fails e and e.message == "This day already has an open amendment."
    factory.settle(first)
    second = friday.amend()
    expect second.report().cleaning == 400
    expect second.entry().amendment == Amendment { day_id: friday.id, number: 2 }

    second.set_figure(factory.tiffin, 60)
    second.give_reason("A figure was wrong")
    second.send()
    expect second.amounts() == ["Alder 150.00", "Tiffin -190.00"]
      and factorys_own(second) == some(40)
  })
}

test "an added brand pays its whole charge, and one that's taken off learns nothing more" {
  play(() => {
    (factory, friday) = with_closed_day()
    first = friday.amend()
    first.take_off(factory.tiffin)
    first.add([run(factory.verde, "Bean chili")])
    first.give_reason("Bean chili ran instead")
    expect first.send() fails e and e.message == "Enter every brand's stand-alone cost first."
    first.set_figure(factory.verde, 400)
    expect first.send() fails e and e.message.starts_with("The reason mentions “Bean chili”")
    expect first.amounts().is_empty()

    first.give_reason("A run was entered wrongly")
    first.send()
    expect first.amounts() == ["Alder 32.14", "Casa Verde 342.85", "Tiffin -375.00"]
    expect factorys_own(first) == some(0.01)
    credit = factory.tess.statement(first).version.bill
    expect Bill { ..credit, adjustment: none } == Bill { heading: heading("2027-02-26") }

    factory.settle(first)
    month = factory.tess.send(Server.charges.of_month(none))
    second = friday.amend_wash(350)
    expect second.amounts() == ["Alder -107.14", "Casa Verde -142.85"]
    expect factory.tess.send(Server.charges.of_month(none)) == month
    expect factory.tess.statement(second) fails e and e.kind is :not_found
    factory.settle(second)
  })
}

test "a draft that only swaps the runs can't be sent or closed" {
  play(() => {
    (_, friday) = with_closed_day()
    amendment = friday.amend()
    steps = amendment.steps()
    amendment.move(steps[1], before: steps[0])
    amendment.give_reason("They ran the other way round")
    expect amendment.send() fails e and e.message.starts_with("This amendment changes no bill")
    expect amendment.close() fails e and e.kind is :invalid
  })
}

test "a bill that differs only in its totals is sent an adjustment of nothing" {
  play(() => {
    (factory, friday) = with_closed_day()
    first = friday.amend_wash(900)
    expect first.amounts() == ["Alder 75.00", "Tiffin 125.00"] and factorys_own(first) == some(100)
    factory.settle(first)
    second = friday.amend_wash(1_000)
    expect second.amounts() == ["Alder 0.00", "Tiffin 0.00"] and factorys_own(second) == some(200)
  })
}

test "a brand whose bill stays the same is sent nothing, and the reason isn't screened for it" {
  play(() => {
    (factory, friday) = with_closed_day()
    amendment = friday.amend()
    amendment.add([run(factory.tiffin, "Dal")])
    amendment.give_reason("Tiffin's dal was left out")
    amendment.send()
    amendment.give_reason("Tiffin's dal was missed")
    amendment.send()
    expect amendment.amounts() == ["Tiffin 0.00"]

    amendment.set_wash(400)
    expect amendment.send() fails e and e.message.contains("“Tiffin”, which Alder mustn't see")
    amendment.set_wash(600)
    factory.settle(amendment)
  })
}

test "a day that never ran is credited in full" {
  play(() => {
    (factory, friday) = with_closed_day()
    amendment = friday.amend()
    for brand_id in [factory.alder, factory.tiffin] { amendment.take_off(brand_id) }
    amendment.give_reason("That day was entered twice")
    expect amendment.report().next is :send and factorys_own(amendment) == some(600)
    amendment.send()
    expect amendment.amounts() == ["Alder -225.00", "Tiffin -375.00"]
    factory.settle(amendment)
  })
}

// ## Reviewing

test "a new reason is a correction for every brand" {
  play(() => {
    (factory, friday) = with_closed_day()
    amendment = friday.amend_wash(400)
    factory.accept_all(amendment)
    seen = Seen.of(amendment.entry())
    amendment.give_reason(each(none, some("The wash was shorter")))
    expect amendment.close() fails e
      and e.message == "The buyers haven't been sent these figures yet."
    expect factory.pat.send(Server.review.send(seen)) fails e and e.code == "changed_elsewhere"

    amendment.give_reason("The wash was shorter")
    expect factory.tess.statement(amendment).version.bill.adjustment?.amendment.reason
      == "The wash was overpriced"
    amendment.send()
    expect amendment.report().statements.map(it => it.status) == [:waiting, :waiting]
  })
}

test "a question holds an amendment open, and its answer leaves 24 hours" {
  play(() => {
    (factory, friday) = with_closed_day()
    original = factory.tess.statement(friday)
    amendment = friday.amend_wash(400)
    factory.al.accept(amendment)
    wait(70h)
    since = checkpoint()
    factory.tess.ask(amendment)
    expect factory.pat.send(Server.charges.to_do()).map(it => it.day_id) == [amendment.id]
    wait(5h)
    expect since.outgoing_calls("MAIL pat@example.com").size == 1
    expect amendment.close() fails e and e.message.starts_with("A buyer has asked a question.")

    wait(5h)
    amendment.answer(factory.tiffin, "So.")
    wait(24h - 1m)
    expect amendment.close() fails e and e.message.starts_with("Each brand has to accept")
    wait(1m)
    amendment.close()
    expect factory.tess.statement(friday) == original
  })
}

test "an amendment is sent whole or not at all, even if the server crashes or its disk fails" {
  play(() => {
    (factory, friday) = with_closed_day()
    amendment = friday.amend()
    amendment.set_wash(400)
    amendment.give_reason("The wash was overpriced")
    sending = Server.review.send(Seen.of(amendment.entry()))
    _ = simulate(() => factory.pat.post_call(sending))
    expect amendment.amounts().size == if amendment.entry().stage is :draft { 0 } else { 2 }
  })
}
