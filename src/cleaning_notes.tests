// The notes that say why a cleaning was needed, from a planner's typing to a buyer's statement.
// screening.tests has the notes that are refused.
import calls { Seen }
import test_tabs { BrowserTab, css }
import server/scenarios
import ../share/money { Cost }
import ../share/names { Note }
import ../share/work { Cleaning }
import ./charges
import ./helpers { cleaning, Factory, TestDay }
import ./main { play }
import ./review
import ./sheets
import ./statements

with scenarios, test_tabs

// The usual day, but its $600 of cleaning is two rinses and a wash. None has a note yet.
fn with_three_cleanings() -> (Factory, TestDay) {
  factory = Factory()
  friday = factory.enter_usual_day(cleanings: [
    cleaning(:rinse, 80), cleaning(:rinse, 70), cleaning(:full_wash, 450),
  ])
  (factory, friday)
}

// Where the cleanings are among that day's steps.
const first_rinse = 2
const later_rinse = 3
const wash = 4

fn set_rinse(entered: TestDay, at: Int, cost: Cost, note: Note?) {
  entered.change(entered.steps()[at], cleaning(:rinse, cost, note))
}

fn saved_notes(entered: TestDay) -> List<Text> {
  entered.steps().filter_map(step => step.cleaning()?.note.map(it => Text(it)))
}

// ## Entering a note

test "a new cleaning's note is trimmed and limited, and the next form begins with none" {
  play(() => {
    (factory, friday) = with_three_cleanings()
    tab = friday.open_tab()
    (field, longest) = ("Note on the new cleaning", "é".repeat(120))
    tab.type(field, longest + "é")
    tab.click("Add cleaning")
    expect tab.is_visible("Write one line of up to 120 characters.")
    expect tab.count(css(".step .cleaning")) == 3

    for note in [longest, "  Drain blocked ", "   ", " {longest} "] {
      tab.type("Cost of the new cleaning", "60")
      tab.type(field, note)
      tab.click("Add cleaning")
      expect tab.value(field) == ""
    }

    expect saved_notes(friday) == [longest, "Drain blocked", longest]
    expect tab.texts(css(".step .note")) == saved_notes(friday)
    expect tab.count(css(".step .cleaning")) == 7

    tab.type(field, "Never added")
    tab.reload()
    expect tab.value(field) == "" and tab.value("Cost of the new cleaning") == "60.00"
  })
}

test "correcting a cleaning gives it a note, keeps it or takes it away" {
  play(() => {
    (factory, friday) = with_three_cleanings()
    tab = friday.open_tab()
    save = css("dialog button", text: "Save")
    tab.click("Edit Full wash")
    tab.type("Note (optional)", "x".repeat(121))
    tab.click(save)
    expect tab.is_visible("Write one line of up to 120 characters.")
    tab.type("Note (optional)", "  Allergen changeover ")
    tab.click(save)
    expect saved_notes(friday) == ["Allergen changeover"]

    tab.click("Edit Full wash")
    expect tab.value("Note (optional)") == "Allergen changeover"
    tab.type("Cost in dollars", "400")
    tab.click(save)
    expect tab.texts(css(".cleaning:has(.note) > :is(span, small)"))
      == ["Full wash", "$400.00", "Allergen changeover"]

    tab.click("Edit Full wash")
    tab.type("Note (optional)", each("", "   "))
    tab.click(save)
    expect saved_notes(friday).is_empty() and tab.count(css(".step .note")) == 0
  })
}

test "the server tidies a note whoever sends it" {
  play(() => {
    (factory, friday) = with_three_cleanings()
    set_rinse(friday, first_rinse, 80, "\u{a0}Drain  blocked\t\n")
    set_rinse(friday, later_rinse, 70, each("", "   ", "\u{200b}"))
    friday.add([cleaning(:rinse, 1, " A "), cleaning(:rinse, 1, "   ")])
    expect saved_notes(friday) == ["Drain  blocked", "A"]
  })
}

test "the server refuses a note of 121 characters from a caller that skips the form" {
  play(() => {
    (factory, friday) = with_three_cleanings()
    call = Server.sheets.add_cleaning(friday.id, Cleaning { kind: :rinse, cost: 60, note: "NOTE" })
    statuses = [120, 121].map(size => {
      factory.pat.post(call.path, call.body.replace("NOTE", "x".repeat(size))).status()
    })

    expect statuses == [200, 400] and saved_notes(friday) == ["x".repeat(120)]
  })
}

test "a note is one line" {
  expect Note.of("Swab{each("\n", "\r", "\u{c}", "\u{85}", "\u{2028}")}failed") is none
}

// ## Statements

fn with_notes_sent() -> (Factory, TestDay) {
  (factory, friday) = with_three_cleanings()
  set_rinse(friday, later_rinse, 70, "Swab test failed")
  friday.set_wash(450, "Allergen changeover")
  friday.send()
  (factory, friday)
}

// Al's statement, and then Tess's.
fn open_both(factory: Factory, sent: TestDay) -> List<BrowserTab> {
  [factory.al, factory.tess].map(reader => reader.open_statement(sent))
}

fn listed_on(tab: BrowserTab) -> List<Text> { tab.texts(css(".notes li > *")) }

const wash_row: List<Text> = ["Full wash", "$450.00", "Allergen changeover"]
const rinse_row: List<Text> = ["Rinse", "$70.00", "Swab test failed"]

test "under its cleaning total, a statement lists the cleanings that have notes" {
  play(() => {
    (factory, friday) = with_notes_sent()
    tabs = open_both(factory, friday)
    for tab in tabs {
      expect tab.texts(css(".workings > li:has(+ .notes) :is(small, .number)"))
        == ["2 rinses and 1 full wash", "$600.00"]
      expect listed_on(tab) == wash_row + rinse_row
    }

    expect tabs.map(tab => tab.texts(css(".stats dd"))[0]) == ["$225.00", "$375.00"]
  })
}

test "cleanings of the same cost go in their notes' order" {
  play(() => {
    (factory, friday) = with_three_cleanings()
    set_rinse(friday, first_rinse, 70, "Swab test failed")
    set_rinse(friday, later_rinse, 70, "Drain blocked")
    friday.send()
    tabs = open_both(factory, friday)
    for tab in tabs {
      expect tab.texts(css(".workings .number"))[0] == "$590.00"
      expect listed_on(tab)
        == ["Rinse", "$70.00", "Drain blocked", "Rinse", "$70.00", "Swab test failed"]
    }

    expect tabs.map(tab => tab.texts(css(".stats dd"))[0]) == ["$221.25", "$368.75"]
  })
}

test "moving a cleaning that has a note isn't a correction" {
  play(() => {
    (factory, friday) = with_notes_sent()
    factory.accept_all(friday)
    steps = friday.steps()
    friday.move(steps[wash], before: steps[0])
    expect friday.report().next is :close
    friday.close()
    expect friday.open_tab().texts(css(".step .note"))
      == ["Allergen changeover", "Swab test failed"]
  })
}

test "changing a note is a correction, which buyers don't see until it's sent" {
  play(() => {
    (factory, friday) = with_notes_sent()
    factory.accept_all(friday)
    set_rinse(friday, later_rinse, 70, "Swab test failed twice")
    for tab in open_both(factory, friday) { expect listed_on(tab) == wash_row + rinse_row }
    expect friday.close() fails e and e.message == "The buyers haven't been sent these figures yet."

    friday.open_tab().click("Send corrections")
    tabs = open_both(factory, friday)
    for tab in tabs {
      expect listed_on(tab) == wash_row + ["Rinse", "$70.00", "Swab test failed twice"]
    }

    expect friday.close() fails e and e.message.starts_with("Each brand has to accept")
    tabs[0].click("Accept $225.00")
    tabs[1].click("Accept $375.00")
    friday.close()
  })
}

test "a note that's added later leaves a statement and the month's list as they were" {
  play(() => {
    (factory, friday) = with_three_cleanings()
    friday.send()
    month = factory.tess.send(Server.charges.of_month(none))
    friday.set_wash(450, "Allergen changeover")
    for tab in open_both(factory, friday) { expect tab.count(css(".notes")) == 0 }
    friday.send()
    expect factory.tess.send(Server.charges.of_month(none)) == month
  })
}

test "nobody sends or accepts past a note that they haven't seen" {
  play(() => {
    (factory, friday) = with_notes_sent()
    entry = Seen.of(friday.entry())
    version = Seen.of(factory.tess.statement(friday).version)
    set_rinse(friday, later_rinse, 70, "Swab test failed twice")
    expect factory.pat.send(Server.review.send(entry)) fails e and e.code == "changed_elsewhere"
    friday.send()
    expect factory.tess.send(Server.statements.accept(version)) fails e
      and e.code == "changed_elsewhere"
  })
}

// ## Amendments

test "an amendment that only takes a note away sends adjustments of nothing" {
  play(() => {
    (factory, friday) = with_notes_sent()
    factory.settle(friday)
    amendment = friday.amend()
    amendment.give_reason("A note was wrong")
    expect saved_notes(amendment) == ["Swab test failed", "Allergen changeover"]
    expect amendment.report().next is :change_figures
    set_rinse(amendment, later_rinse, 70, none)
    for tab in open_both(factory, friday) {
      expect tab.texts(css(".next-step")) == ["The day has been closed, so this charge is final."]
    }

    amendment.send()
    for tab in open_both(factory, amendment) {
      expect tab.is_visible("Accept an adjustment of $0.00") and listed_on(tab) == wash_row
    }

    for tab in open_both(factory, friday) {
      expect listed_on(tab) == wash_row + rinse_row
      expect tab.texts(css(".next-step")) == ["The day was closed, and has since been amended."]
    }

    factory.settle(amendment)
    expect saved_notes(friday.amend()) == ["Allergen changeover"]
  })
}
