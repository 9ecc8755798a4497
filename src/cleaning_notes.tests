// The notes that say why a cleaning was needed, from a planner's typing to a buyer's statement.
import calls { Edit, Seen }
import test_tabs { BrowserTab, css }
import server/scenarios { TestClient }
import ../share/money { Cost }
import ../share/names { Note }
import ../share/work { Cleaning, CleaningKind }
import ./amendments
import ./billing { Bill }
import ./brands
import ./charges
import ./closing
import ./day_reports { Report }
import ./days
import ./helpers { buyer, cleaning, enter_steps, heading, invited, run }
import ./main { play }
import ./review
import ./sheets
import ./statements

with scenarios, test_tabs

// Al buys for Alder and Tess for Tiffin. `id` is the day's, or else its latest amendment's.
data Scene {
  pat: TestClient,
  al: TestClient,
  tess: TestClient,
  alder: Text,
  tiffin: Text,
  id: Text,
}

// Where the cleanings are among the day's steps.
const first_rinse = 1
const later_rinse = 3
const wash = 4

fn Scene.new() -> Scene {
  (pat, _) = invited("pat", :planner)
  (alder, tiffin) = (pat.send(Server.brands.add("Alder")), pat.send(Server.brands.add("Tiffin")))
  id = pat.send(Server.days.start(heading("2027-02-26")))
  enter_steps(pat, id, [
    run(alder, "Fish pie"),
    cleaning(:rinse, 80),
    run(tiffin, "Chicken korma"),
    cleaning(:rinse, 70),
    cleaning(:full_wash, 450),
  ])

  _ = pat.send(Server.sheets.set_stand_alone(id, alder, Edit.of(none, some(300))))
  _ = pat.send(Server.sheets.set_stand_alone(id, tiffin, Edit.of(none, some(500))))
  Scene {
    pat,
    al: buyer("al", alder).client,
    tess: buyer("tess", tiffin).client,
    alder,
    tiffin,
    id,
  }
}

fn Scene.report(self) -> Report { @pat.send(Server.day_reports.one(@id)) }

fn Scene.correct(self, at: Int, kind: CleaningKind, cost: Cost, note: Note?) {
  step = @report().entry.sheet.steps[at]
  change = Edit.of(step.work, cleaning(kind, cost, note))
  _ = @pat.send(Server.sheets.change_step(@id, step.id, change))
}

fn Scene.saved_notes(self) -> List<Text> {
  @report().entry.sheet.steps.filter_map(step => step.cleaning()?.note.map(it => Text(it)))
}

fn Scene.send(self) { @pat.send(Server.review.send(Seen.of(@report().entry))) }
fn Scene.close(self) { @pat.send(Server.closing.close(Seen.of(@report().entry))) }

fn Scene.bill(self, brand_id: Str) -> Bill {
  @pat.send(Server.statements.one(brand_id, @id)).version.bill
}

fn Scene.buyers(self) -> List<(TestClient, Text)> { [(@al, @alder), (@tess, @tiffin)] }

fn Scene.accept_all(self) {
  for (client, brand_id) in @buyers() {
    seen = Seen.of(client.send(Server.statements.one(brand_id, @id)).version)
    client.send(Server.statements.accept(seen))
  }
}

// Closes the day, and starts an amendment that has a reason.
fn Scene.amend(edit self) {
  @accept_all()
  @close()
  @id = @pat.send(Server.amendments.start(@id))
  _ = @pat.send(Server.amendments.set_reason(@id, Edit.of(none, some("A note was wrong"))))
}

// ## Entering a note

test "a new cleaning's note is trimmed and limited, and the next form begins with none" {
  play(() => {
    scene = Scene()
    tab = scene.pat.open_tab("/days/{scene.id}")
    (field, longest) = ("Note on the new cleaning", "é".repeat(120))
    tab.type(field, longest + "é")
    tab.click("Add cleaning")
    expect tab.is_visible("Write one line of up to 120 characters.")
    expect tab.count(css(".step .cleaning")) == 3

    for note in [longest, "  Drain blocked ", "   ", " {longest} "] {
      tab.type("Cost of the new cleaning", "60")
      tab.type(field, note)
      tab.click("Add cleaning")
      expect tab.value(field) == ""
    }

    expect scene.saved_notes() == [longest, "Drain blocked", longest]
    expect tab.texts(css(".step .note")) == scene.saved_notes()
    expect tab.count(css(".step .cleaning")) == 7

    tab.type(field, "Never added")
    tab.reload()
    expect tab.value(field) == "" and tab.value("Cost of the new cleaning") == "60.00"
  })
}

test "correcting a cleaning gives it a note, keeps it or takes it away" {
  play(() => {
    scene = Scene()
    tab = scene.pat.open_tab("/days/{scene.id}")
    save = css("dialog button", text: "Save")
    tab.click("Edit Full wash")
    tab.type("Note (optional)", "x".repeat(121))
    tab.click(save)
    expect tab.is_visible("Write one line of up to 120 characters.")
    tab.type("Note (optional)", "  Allergen changeover ")
    tab.click(save)
    expect scene.saved_notes() == ["Allergen changeover"]

    tab.click("Edit Full wash")
    expect tab.value("Note (optional)") == "Allergen changeover"
    tab.type("Cost in dollars", "400")
    tab.click(save)
    expect tab.texts(css(".cleaning:has(.note) > :is(span, small)"))
      == ["Full wash", "$400.00", "Allergen changeover"]

    tab.click("Edit Full wash")
    tab.type("Note (optional)", each("", "   "))
    tab.click(save)
    expect scene.saved_notes().is_empty() and tab.count(css(".step .note")) == 0
  })
}

test "the server tidies a note whoever sends it" {
  play(() => {
    scene = Scene()
    scene.correct(first_rinse, :rinse, 80, "\u{a0}Drain  blocked\t\n")
    scene.correct(later_rinse, :rinse, 70, each("", "   ", "\u{200b}"))
    enter_steps(scene.pat, scene.id, [cleaning(:rinse, 1, " A "), cleaning(:rinse, 1, "   ")])
    expect scene.saved_notes() == ["Drain  blocked", "A"]
  })
}

test "the server refuses a note of 121 characters from a caller that skips the form" {
  play(() => {
    scene = Scene()
    call = Server.sheets.add_cleaning(scene.id, Cleaning { kind: :rinse, cost: 60, note: "NOTE" })
    statuses = [120, 121].map(size => {
      scene.pat.post(call.path, call.body.replace("NOTE", "x".repeat(size))).status()
    })

    expect statuses == [200, 400] and scene.saved_notes() == ["x".repeat(120)]
  })
}

test "a note is one line" {
  expect Note.of("Swab{each("\n", "\r", "\u{c}", "\u{85}", "\u{2028}")}failed") is none
}

// ## Statements

fn Scene.sent_with_notes() -> Scene {
  scene = Scene()
  scene.correct(later_rinse, :rinse, 70, "Swab test failed")
  scene.correct(wash, :full_wash, 450, "Allergen changeover")
  scene.send()
  scene
}

// Al's statement, and then Tess's.
fn Scene.open_statements(self) -> List<BrowserTab> {
  @buyers().map(((client, brand_id)) => client.open_tab("/charges/{brand_id}/{@id}"))
}

fn listed_on(tab: BrowserTab) -> List<Text> { tab.texts(css(".notes li > *")) }

const wash_row: List<Text> = ["Full wash", "$450.00", "Allergen changeover"]
const rinse_row: List<Text> = ["Rinse", "$70.00", "Swab test failed"]

test "under its cleaning total, a statement lists the cleanings that have notes" {
  play(() => {
    tabs = Scene.sent_with_notes().open_statements()
    for tab in tabs {
      expect tab.texts(css(".workings > li:has(+ .notes) :is(small, .number)"))
        == ["2 rinses and 1 full wash", "$600.00"]
      expect listed_on(tab) == wash_row + rinse_row
    }

    expect tabs.map(tab => tab.texts(css(".stats dd"))[0]) == ["$225.00", "$375.00"]
  })
}

test "cleanings of the same cost go in their notes' order" {
  play(() => {
    scene = Scene()
    scene.correct(first_rinse, :rinse, 70, "Swab test failed")
    scene.correct(later_rinse, :rinse, 70, "Drain blocked")
    scene.send()
    tabs = scene.open_statements()
    for tab in tabs {
      expect tab.texts(css(".workings .number"))[0] == "$590.00"
      expect listed_on(tab)
        == ["Rinse", "$70.00", "Drain blocked", "Rinse", "$70.00", "Swab test failed"]
    }

    expect tabs.map(tab => tab.texts(css(".stats dd"))[0]) == ["$221.25", "$368.75"]
  })
}

test "moving a cleaning that has a note isn't a correction" {
  play(() => {
    scene = Scene.sent_with_notes()
    scene.accept_all()
    steps = scene.report().entry.sheet.steps
    scene.pat.send(Server.sheets.move_step(scene.id, steps[wash].id, steps[0].id))
    expect scene.report().next is :close
    scene.close()
    expect scene.pat.open_tab("/days/{scene.id}").texts(css(".step .note"))
      == ["Allergen changeover", "Swab test failed"]
  })
}

test "changing a note is a correction, which buyers don't see until it's sent" {
  play(() => {
    scene = Scene.sent_with_notes()
    scene.accept_all()
    scene.correct(later_rinse, :rinse, 70, "Swab test failed twice")
    for tab in scene.open_statements() { expect listed_on(tab) == wash_row + rinse_row }
    expect scene.close() fails e and e.message == "The buyers haven't been sent these figures yet."

    scene.pat.open_tab("/days/{scene.id}").click("Send corrections")
    tabs = scene.open_statements()
    for tab in tabs {
      expect listed_on(tab) == wash_row + ["Rinse", "$70.00", "Swab test failed twice"]
    }

    expect scene.close() fails e and e.message.starts_with("Each brand has to accept")
    tabs[0].click("Accept $225.00")
    tabs[1].click("Accept $375.00")
    scene.close()
  })
}

test "a note that's added later leaves a statement and the month's list as they were" {
  play(() => {
    scene = Scene()
    scene.send()
    month = scene.tess.send(Server.charges.of_month(none))
    scene.correct(wash, :full_wash, 450, "Allergen changeover")
    for tab in scene.open_statements() { expect tab.count(css(".notes")) == 0 }
    scene.send()
    expect scene.tess.send(Server.charges.of_month(none)) == month
  })
}

test "nobody sends or accepts past a note that they haven't seen" {
  play(() => {
    scene = Scene.sent_with_notes()
    entry = Seen.of(scene.report().entry)
    version = Seen.of(scene.tess.send(Server.statements.one(scene.tiffin, scene.id)).version)
    scene.correct(later_rinse, :rinse, 70, "Swab test failed twice")
    expect scene.pat.send(Server.review.send(entry)) fails e and e.code == "changed_elsewhere"
    scene.send()
    expect scene.tess.send(Server.statements.accept(version)) fails e
      and e.code == "changed_elsewhere"
  })
}

// ## Amendments

test "an amendment that only takes a note away sends adjustments of nothing" {
  play(() => {
    original = Scene.sent_with_notes()
    var scene = copy original
    scene.amend()
    expect scene.saved_notes() == ["Swab test failed", "Allergen changeover"]
    expect scene.report().next is :change_figures
    scene.correct(later_rinse, :rinse, 70, none)
    for tab in original.open_statements() {
      expect tab.texts(css(".next-step")) == ["The day has been closed, so this charge is final."]
    }

    scene.send()
    for tab in scene.open_statements() {
      expect tab.is_visible("Accept an adjustment of $0.00") and listed_on(tab) == wash_row
    }

    for tab in original.open_statements() {
      expect listed_on(tab) == wash_row + rinse_row
      expect tab.texts(css(".next-step")) == ["The day was closed, and has since been amended."]
    }

    scene.accept_all()
    scene.close()
    scene.id = scene.pat.send(Server.amendments.start(original.id))
    expect scene.saved_notes() == ["Allergen changeover"]
  })
}

// ## Keeping brands apart

test "a note that names one of the day's brands or recipes stops it from being sent to any" {
  play(() => {
    scene = Scene()
    (note, slip) = each(("After Alder's run", "Alder"), ("Fish-pie residue", "Fish pie"))
    scene.correct(wash, :full_wash, 450, note)
    expect scene.send() fails e
      and e.message
        == "The note “{note}” mentions “{slip}”, which Tiffin mustn't see. Please reword it."
    expect scene.report().statements.is_empty()
  })
}

test "a note isn't sent to a brand that was taken off, and is screened again if it's put back" {
  play(() => {
    var scene = Scene()
    scene.send()
    scene.pat.send(
      Server.sheets.remove_step(scene.id, Seen.of(scene.report().entry.sheet.steps[0]))
    )
    enter_steps(scene.pat, scene.id, [cleaning(:rinse, 5, "After Tiffin's chicken korma")])
    scene.send()
    expect scene.bill(scene.tiffin).notes.map(it => it.note) == ["After Tiffin's chicken korma"]
    expect scene.bill(scene.alder) == Bill { heading: heading("2027-02-26") }

    scene.amend()
    enter_steps(scene.pat, scene.id, [run(scene.alder, "Fish pie")])
    _ = scene.pat.send(
      Server.sheets.set_stand_alone(scene.id, scene.alder, Edit.of(none, some(300)))
    )
    expect scene.send() fails e and e.message.contains("“Tiffin”, which Alder mustn't see")
    expect scene.report().statements.is_empty()
  })
}
