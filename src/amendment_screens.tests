// What planners and buyers are shown of an amendment.
import test_tabs { BrowserTab, css }
import server/scenarios
import ../share/money { Cost }
import ./amendments { Scene }
import ./day_reports
import ./helpers { enter_steps, id_of, run }
import ./main { play }
import ./people

with scenarios, test_tabs

// ## For planners

test "a planner amends a day's wash, and the closed days then show its standing figures" {
  play(() => {
    var scene = Scene()
    tab = scene.pat.open_tab("/days/{scene.day_id}")
    tab.click("Start an amendment")
    expect tab.has_text(css("hgroup"), "Line 1, Amendment 1")
    expect not tab.is_visible("Change date or line") and tab.count(css(".next-step button")) == 0

    tab.click("Edit Full wash")
    tab.type("Cost in dollars", "400")
    tab.click(css("dialog button", text: "Save"))
    expect tab.texts(css(".changes td")) == [
      "Alder", "$225.00", "$150.00", "-$75.00",
      "Tiffin", "$375.00", "$250.00", "-$125.00",
      "Factory's own", "$0.00", "$0.00", "$0.00",
    ]
    expect tab.texts(css(".next-step")) == ["Give the reason for this amendment."]
    tab.type("Reason", "The wash was overpriced")
    tab.click("Save reason")
    tab.click("Send adjustments")
    expect tab.texts(css(".sent .number")) == ["-$75.00", "-$125.00"]
    expect not tab.is_visible("Delete")

    tab.click("Days")
    expect tab.texts(css(".day-cards .badge")) == ["With buyers", "Amendment 1"]
    expect tab.texts(css("tbody td"))[1..] == ["Line 1", "$600.00", "$600.00", "$0.00"]

    scene.id = scene.pat.send(Server.day_reports.open())[0].entry.id
    for brand_id in [scene.alder, scene.tiffin] { scene.accept(brand_id) }
    tab.click(css(".day-cards a"))
    tab.click("Close the amendment")
    tab.click("Close it for good")
    expect tab.count(css("main form")) == 0 and tab.is_visible("The wash was overpriced")

    tab.click("Days")
    expect tab.texts(css("tbody .mark")) == ["Amended"]
    expect tab.texts(css("tbody td"))[2..] == ["$400.00", "$400.00", "$0.00"]
    tab.click("Feb 26, 2027")
    expect tab.texts(css(".charge")) == ["$225.00", "$375.00"]
    expect tab.is_visible("Start an amendment")
    tab.click("Amendment 1")
    expect tab.address() == "/days/{scene.id}"
  })
}

test "a draft shows the brands that it adds and takes off, and the factory's own part" {
  play(() => {
    var scene = Scene()
    scene.pat.send(Server.people.set_disabled(id_of(scene.pat, "tess"), true))
    scene.start()
    scene.take_off(scene.tiffin)
    enter_steps(scene.pat, scene.id, [run(scene.verde, "Bean chili")])
    tab = scene.pat.open_tab("/days/{scene.id}")
    expect tab.texts(css(".changes strong")) == ["—", "—", "—", "—"]

    tab.type("Stand-alone cost for Casa Verde", "400")
    tab.click("Save cost for Casa Verde")
    expect tab.texts(css(".changes td")) == [
      "Alder", "$225.00", "$257.14", "$32.14",
      "Casa Verde", "$0.00", "$342.85", "$342.85",
      "Tiffin", "$375.00", "$0.00", "-$375.00",
      "Factory's own", "$0.00", "$0.01", "$0.01",
    ]
    expect tab.has_text(css(".alert"), "no buyer to review the charge for Tiffin.")

    tab.click("Open the original day")
    expect not tab.is_visible("Start an amendment")
    tab.click("Amendment 1")
    tab.click("Delete")
    tab.click("Delete it")
    expect tab.count(css(".day-cards li")) == 0
  })
}

test "a later amendment is compared with the standing figures" {
  play(() => {
    var scene = Scene()
    scene.amend_wash(900)
    scene.settle()
    scene.amend_wash(1_000)
    expect scene.pat.open_tab("/days/{scene.id}").texts(css(".changes tr:last-child td"))
      == ["Factory's own", "$100.00", "$200.00", "$100.00"]
    expect scene.pat.send(Server.day_reports.closed(none)).days.map(it => it.cleaning) == [900]
  })
}

test "an amendment isn't sent or closed while its screen has a reason that hasn't been saved" {
  play(() => {
    var scene = Scene()
    scene.amend_wash(400)
    for brand_id in [scene.alder, scene.tiffin] { scene.accept(brand_id) }
    tab = scene.pat.open_tab("/days/{scene.id}")
    tab.type("Reason", "é".repeat(2_001))
    expect tab.texts(css(".next-step")) == ["Save the reason."]
    tab.click("Save reason")
    expect tab.is_visible("Write a message of up to 2,000 characters.")
    tab.type("Reason", "é".repeat(2_000))
    tab.click("Save reason")
    expect tab.texts(css(".next-step button")) == ["Send corrections"]
  })
}

test "a day isn't marked by an amendment that was corrected back to nothing" {
  play(() => {
    var scene = Scene()
    scene.amend_wash(400)
    scene.set_wash(600)
    scene.send()
    scene.settle()
    expect scene.pat.send(Server.day_reports.closed(none)).days.map(it => it.is_amended) == [false]
  })
}

const final: List<Text> = ["This day has been closed, and its charges are final."]
const amended: List<Text> = ["The day was closed, and has since been amended."]

fn Scene.said_of_day(self) -> List<Text> {
  @pat.open_tab("/days/{@day_id}").texts(css(".next-step"))
}

test "a day's screen says that its charges are final only until an amendment is sent" {
  play(() => {
    var scene = Scene()
    expect scene.said_of_day() == final
    scene.start()
    scene.set_wash(400)
    scene.give_reason("The wash was overpriced")
    expect scene.said_of_day() == final
    scene.send()
    expect scene.said_of_day() == amended
    scene.settle()
    expect scene.said_of_day() == amended
  })
}

// How far an amendment gets. One that's undone is corrected back to the figures that it began with.
type Ending = deleted | draft | sent | closed | undone

test "a day's screen says that it was amended just when a buyer's statement does" {
  endings = [each(Ending.deleted, :closed, :undone), each(Ending.all)]
  play(() => {
    var scene = Scene()
    for ending in endings {
      scene.start()
      standing = Cost.of(scene.report().cleaning) else never
      scene.set_wash(standing - 100)
      scene.give_reason("The wash was overpriced")
      if ending is :deleted { scene.delete() }
      if ending is :sent | :closed | :undone { scene.send() }
      if ending is :undone {
        scene.set_wash(standing)
        scene.send()
      }

      if ending is :closed | :undone { scene.settle() }
    }

    told = scene.tess.open_tab("/charges/{scene.tiffin}/{scene.day_id}").texts(css(".next-step"))
    expect scene.said_of_day() == if told == amended { amended } else { final }
  })
}

// ## For buyers

test "a buyer follows their statement to its credit, sees why, and accepts it" {
  play(() => {
    var scene = Scene()
    scene.amend_wash(400)
    tab = scene.tess.open_tab("/charges/{scene.tiffin}/{scene.day_id}")
    expect tab.texts(css(".stats dd")) == ["$375.00", "$125.00", "$500.00"]
    expect tab.texts(css(".adjustments small")) == ["It's a credit of $125.00."]

    tab.click("Adjustment 1")
    expect tab.has_text(css("hgroup"), "Adjustment 1 for Tiffin, Line 1")
    expect tab.texts(css(".stats dt")) == ["Charge so far", "New charge", "Credit"]
    expect tab.texts(css(".stats dd")) == ["$375.00", "$250.00", "$125.00"]
    expect tab.is_visible("The wash was overpriced")
    expect tab.is_visible("$400.00 × $500.00 ÷ $800.00, rounded down")
    tab.click("Accept a credit of $125.00")

    scene.set_wash(900)
    scene.send()
    tab.reload()
    expect tab.texts(css(".stats dt"))[2] == "Further charge"
    expect tab.texts(css(".stats dd")) == ["$375.00", "$500.00", "$125.00"]

    scene.set_wash(600)
    scene.send()
    scene.settle()
    tab.reload()
    expect tab.is_visible("No credit or further charge") and tab.count(css("main button")) == 0
    expect tab.texts(css(".act")) == [
      "pat sent a credit of $125.00",
      "tess accepted a credit of $125.00",
      "pat corrected it, with a further charge of $125.00",
      "pat corrected it, with an adjustment of $0.00",
      "tess accepted an adjustment of $0.00",
      "pat closed the amendment",
    ]

    for address in ["/charges/{scene.alder}/{scene.id}", "/days/{scene.id}"] {
      tab.visit(address)
      expect tab.is_visible("Back to Washdown")
    }
  })
}

test "a brand that's taken off sees its credit, and none of the new totals or later amendments" {
  play(() => {
    var scene = Scene()
    scene.start()
    scene.take_off(scene.tiffin)
    scene.add_chili(400)
    scene.give_reason("A run was entered wrongly")
    scene.send()
    scene.settle()
    scene.amend_wash(350)

    tab = scene.tess.open_tab("/charges/{scene.tiffin}/{scene.day_id}")
    expect tab.texts(css(".adjustments a")) == ["Adjustment 1"]
    tab.click("Adjustment 1")
    expect tab.texts(css(".stats dd")) == ["$375.00", "$0.00", "$375.00"]
    expect tab.count(css(".workings")) == 0
  })
}

test "a statement says that its day was amended only if its own brand has an adjustment" {
  play(() => {
    var scene = Scene()
    scene.start()
    enter_steps(scene.pat, scene.id, [run(scene.tiffin, "Dal")])
    scene.give_reason("A run was left out")
    scene.send()
    scene.settle()

    verdict = css(".next-step")
    expect scene.al.open_tab("/charges/{scene.alder}/{scene.day_id}").texts(verdict)
      == ["The day has been closed, so this charge is final."]
    tab = scene.tess.open_tab("/charges/{scene.tiffin}/{scene.day_id}")
    expect tab.texts(verdict) == ["The day was closed, and has since been amended."]
    tab.click("Adjustment 1")
    expect tab.texts(verdict) == ["The amendment has been closed, so this adjustment is final."]
  })
}
