// What planners and buyers are shown of an amendment.
import test_tabs { css }
import server/scenarios { checkpoint, last_as_reply, wait }
import ../share/money { Cost }
import ./day_reports
import ./helpers { next_step, run, set_disabled, TestBuyer, TestDay, with_closed_day }
import ./main { play }

with scenarios, test_tabs

// ## For planners

test "a planner amends a day's wash, and the closed days then show its standing figures" {
  play(() => {
    (factory, friday) = with_closed_day()
    tab = friday.open_tab()
    tab.click("Start an amendment")
    expect tab.has_text(css("hgroup"), "Line 1, Amendment 1")
    expect not tab.is_visible("Change date or line") and tab.count(css(".next-step button")) == 0

    tab.click("Edit Full wash")
    tab.type("Cost in dollars", "400")
    tab.click(css("dialog button", text: "Save"))
    expect tab.texts(css(".changes td")) == [
      "Alder", "$225.00", "$150.00", "-$75.00",
      "Tiffin", "$375.00", "$250.00", "-$125.00",
      "Factory's own", "$0.00", "$0.00", "$0.00",
    ]
    expect tab.texts(css(".next-step")) == ["Give the reason for this amendment."]
    tab.type("Reason", "The wash was overpriced")
    tab.click("Save reason")
    tab.click("Send adjustments")
    expect tab.texts(css(".sent .number")) == ["-$75.00", "-$125.00"]
    expect not tab.is_visible("Delete")

    tab.click("Days")
    expect tab.texts(css(".day-cards .badge")) == ["With buyers", "Amendment 1"]
    expect tab.texts(css("tbody td"))[1..] == ["Line 1", "$600.00", "$600.00", "$0.00"]

    amendment = TestDay { ..friday, id: factory.pat.send(Server.day_reports.open())[0].entry.id }
    factory.accept_all(amendment)
    tab.click(css(".day-cards a"))
    tab.click("Close the amendment")
    tab.click("Close it for good")
    expect tab.count(css("main form")) == 0 and tab.is_visible("The wash was overpriced")

    tab.click("Days")
    expect tab.texts(css("tbody .mark")) == ["Amended"]
    expect tab.texts(css("tbody td"))[2..] == ["$400.00", "$400.00", "$0.00"]
    tab.click("Feb 26, 2027")
    expect tab.texts(css(".charge")) == ["$225.00", "$375.00"]
    expect tab.is_visible("Start an amendment")
    tab.click("Amendment 1")
    expect tab.address() == "/days/{amendment.id}"
  })
}

test "a draft shows the brands that it adds and takes off, and the factory's own part" {
  play(() => {
    (factory, friday) = with_closed_day()
    set_disabled(factory.pat, "tess")
    amendment = friday.amend()
    amendment.take_off(factory.tiffin)
    amendment.add([run(factory.verde, "Bean chili")])
    tab = amendment.open_tab()
    expect tab.texts(css(".changes strong")) == ["—", "—", "—", "—"]

    tab.type("Stand-alone cost for Casa Verde", "400")
    tab.click("Save cost for Casa Verde")
    expect tab.texts(css(".changes td")) == [
      "Alder", "$225.00", "$257.14", "$32.14",
      "Casa Verde", "$0.00", "$342.85", "$342.85",
      "Tiffin", "$375.00", "$0.00", "-$375.00",
      "Factory's own", "$0.00", "$0.01", "$0.01",
    ]
    expect tab.has_text(css(".alert"), "no buyer to review the charge for Tiffin.")

    tab.click("Open the original day")
    expect not tab.is_visible("Start an amendment")
    tab.click("Amendment 1")
    tab.click("Delete")
    tab.click("Delete it")
    expect tab.count(css(".day-cards li")) == 0
  })
}

test "a later amendment is compared with the standing figures" {
  play(() => {
    (factory, friday) = with_closed_day()
    first = friday.amend_wash(900)
    factory.settle(first)
    second = friday.amend_wash(1_000)
    expect second.open_tab().texts(css(".changes tr:last-child td"))
      == ["Factory's own", "$100.00", "$200.00", "$100.00"]
    expect factory.pat.send(Server.day_reports.closed(none)).days.map(it => it.cleaning) == [900]
  })
}

test "an amendment isn't sent or closed while its screen has a reason that hasn't been saved" {
  play(() => {
    (factory, friday) = with_closed_day()
    amendment = friday.amend_wash(400)
    factory.accept_all(amendment)
    tab = amendment.open_tab()
    tab.type("Reason", "é".repeat(2_001))
    expect tab.texts(css(".next-step")) == ["Save the reason."]
    tab.click("Save reason")
    expect tab.is_visible("Write a message of up to 2,000 characters.")
    tab.type("Reason", "é".repeat(2_000))
    tab.click("Save reason")
    expect tab.texts(css(".next-step button")) == ["Send corrections"]
  })
}

test "a new amendment asks for a change first, and for unsaved costs before an unsaved reason" {
  play(() => {
    (_, friday) = with_closed_day()
    amendment = friday.amend()
    tab = amendment.open_tab()
    expect next_step(tab) == "Change what was wrong. So far, no brand's bill would differ."
    expect amendment.send() fails e
      and e.message == "This amendment changes no bill, so there's nothing to send."

    tab.type("Reason", "The figures were wrong")
    expect next_step(tab) == "Save the reason."
    tab.type("Stand-alone cost for Alder", "310")
    tab.type("Stand-alone cost for Tiffin", "510")
    expect next_step(tab) == "Save the stand-alone cost for Alder and Tiffin."
  })
}

test "a closed amendment's screen says that its charges are final, even after a later one" {
  play(() => {
    (factory, friday) = with_closed_day()
    first = friday.amend_wash(400)
    factory.settle(first)
    second = friday.amend_wash(500)
    factory.settle(second)
    expect second.amounts() == ["Alder 37.50", "Tiffin 62.50"]
    expect next_step(first.open_tab())
      == "This amendment has been closed, and its charges are final."
  })
}

test "a day isn't marked by an amendment that was corrected back to nothing" {
  play(() => {
    (factory, friday) = with_closed_day()
    amendment = friday.amend_wash(400)
    amendment.set_wash(600)
    amendment.send()
    factory.settle(amendment)
    expect factory.pat.send(Server.day_reports.closed(none)).days.map(it => it.is_amended)
      == [false]
  })
}

const final: List<Text> = ["This day has been closed, and its charges are final."]
const amended: List<Text> = ["The day was closed, and has since been amended."]

fn said_of(closed: TestDay) -> List<Text> { closed.open_tab().texts(css(".next-step")) }

test "a day's screen says that its charges are final only until an amendment is sent" {
  play(() => {
    (factory, friday) = with_closed_day()
    expect said_of(friday) == final
    amendment = friday.amend()
    amendment.set_wash(400)
    amendment.give_reason("The wash was overpriced")
    expect said_of(friday) == final
    amendment.send()
    expect said_of(friday) == amended
    factory.settle(amendment)
    expect said_of(friday) == amended
  })
}

// How far an amendment gets. One that's undone is corrected back to the figures that it began with.
type Ending = deleted | draft | sent | closed | undone

test "a day's screen says that it was amended just when a buyer's statement does" {
  endings = [each(Ending.deleted, :closed, :undone), each(Ending.all)]
  play(() => {
    (factory, friday) = with_closed_day()
    for ending in endings {
      amendment = friday.amend()
      standing = Cost.of(amendment.report().cleaning) else never
      amendment.set_wash(standing - 100)
      amendment.give_reason("The wash was overpriced")
      if ending is :deleted { amendment.delete() }
      if ending is :sent | :closed | :undone { amendment.send() }
      if ending is :undone {
        amendment.set_wash(standing)
        amendment.send()
      }

      if ending is :closed | :undone { factory.settle(amendment) }
    }

    told = factory.tess.open_statement(friday).texts(css(".next-step"))
    expect said_of(friday) == if told == amended { amended } else { final }
  })
}

// ## For buyers

test "a buyer follows their statement to its credit, sees why, and accepts it" {
  play(() => {
    (factory, friday) = with_closed_day()
    amendment = friday.amend_wash(400)
    tab = factory.tess.open_statement(friday)
    expect tab.texts(css(".stats dd")) == ["$375.00", "$125.00", "$500.00"]
    expect tab.texts(css(".adjustments small")) == ["It's a credit of $125.00."]

    tab.click("Adjustment 1")
    expect tab.has_text(css("hgroup"), "Adjustment 1 for Tiffin, Line 1")
    expect tab.texts(css(".stats dt")) == ["Charge so far", "New charge", "Credit"]
    expect tab.texts(css(".stats dd")) == ["$375.00", "$250.00", "$125.00"]
    expect tab.is_visible("The wash was overpriced")
    expect tab.is_visible("$400.00 × $500.00 ÷ $800.00, rounded down")
    tab.click("Accept a credit of $125.00")

    amendment.set_wash(900)
    amendment.send()
    tab.reload()
    expect tab.texts(css(".stats dt"))[2] == "Further charge"
    expect tab.texts(css(".stats dd")) == ["$375.00", "$500.00", "$125.00"]

    amendment.set_wash(600)
    amendment.send()
    factory.settle(amendment)
    tab.reload()
    expect tab.is_visible("No credit or further charge") and tab.count(css("main button")) == 0
    expect tab.texts(css(".act")) == [
      "pat sent a credit of $125.00",
      "tess accepted a credit of $125.00",
      "pat corrected it, with a further charge of $125.00",
      "pat corrected it, with an adjustment of $0.00",
      "tess accepted an adjustment of $0.00",
      "pat closed the amendment",
    ]

    for address in ["/charges/{factory.alder}/{amendment.id}", "/days/{amendment.id}"] {
      tab.visit(address)
      expect tab.is_visible("Back to Washdown")
    }
  })
}

// What a buyer's statement says comes next. The tab is closed, so that it's idle while time passes.
fn said_to(reader: TestBuyer, sent: TestDay) -> Text {
  tab = reader.open_statement(sent)
  said = next_step(tab)
  tab.close()
  said
}

test "an adjustment, its mail and its refusals speak of the amendment at each step of its review" {
  play(() => {
    (factory, friday) = with_closed_day()
    (tess, deadline) = (factory.tess, "Mar 13, 2027, 9:00 AM")
    amendment = friday.amend_wash(400)
    expect said_to(tess, amendment)
      == "This adjustment can be questioned until at least {deadline}."
    expect amendment.close() fails e
      and e.message
        == "Each brand has to accept its adjustment first, or have had it for 72 hours, and any first answer for 24."

    since = checkpoint()
    tess.ask(amendment)
    expect said_to(tess, amendment)
      == "The amendment can't be closed until the factory has answered."
    expect amendment.close() fails e
      and e.message == "A buyer has asked a question. Answer it before you close the amendment."
    wait(10s)
    expect last_as_reply(since.outgoing_calls("MAIL pat@example.com")).body.lines().last()
      == "The adjustment can't be closed until that's answered."

    amendment.answer(factory.tiffin, "It was shorter.")
    expect said_to(tess, amendment)
      == "The factory has answered. Without another question, the amendment can be closed from {deadline}."
    tess.accept(amendment)
    expect said_to(tess, amendment)
      == "This adjustment has been accepted. It can still be questioned until the amendment is closed."

    wait(73h)
    expect said_to(factory.al, amendment)
      == "The amendment may be closed at any time now. Until it is, this adjustment can be questioned."
  })
}

test "a brand that's taken off sees its credit, and none of the new totals or later amendments" {
  play(() => {
    (factory, friday) = with_closed_day()
    first = friday.amend()
    first.take_off(factory.tiffin)
    first.add_run(factory.verde, "Bean chili", 400)
    first.give_reason("A run was entered wrongly")
    first.send()
    factory.settle(first)
    _ = friday.amend_wash(350)

    tab = factory.tess.open_statement(friday)
    expect tab.texts(css(".adjustments a")) == ["Adjustment 1"]
    tab.click("Adjustment 1")
    expect tab.texts(css(".stats dd")) == ["$375.00", "$0.00", "$375.00"]
    expect tab.count(css(".workings")) == 0
  })
}

test "a statement says that its day was amended only if its own brand has an adjustment" {
  play(() => {
    (factory, friday) = with_closed_day()
    amendment = friday.amend()
    amendment.add([run(factory.tiffin, "Dal")])
    amendment.give_reason("A run was left out")
    amendment.send()
    factory.settle(amendment)

    verdict = css(".next-step")
    expect factory.al.open_statement(friday).texts(verdict)
      == ["The day has been closed, so this charge is final."]
    tab = factory.tess.open_statement(friday)
    expect tab.texts(verdict) == ["The day was closed, and has since been amended."]
    tab.click("Adjustment 1")
    expect tab.texts(verdict) == ["The amendment has been closed, so this adjustment is final."]
  })
}
