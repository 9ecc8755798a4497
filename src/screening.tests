// Which of a planner's texts reach a buyer, and which are refused for giving a rival away.
// name_search.tests tries many more ways to write a name, with no server.
import calls { Edit }
import server/scenarios { wait }
import ./brands
import ./charges
import ./helpers {
  cleaning, Factory, heading, run, send_day, start_day, TestBuyer, TestDay, with_closed_day,
  with_figures, with_statements,
}
import ./main { play }
import ./spellings { Beside, Emoji, Joint, Part, Setting, with_word_ends, written }

with scenarios

fn refusal(what: Str, slip: Str) -> Text {
  "{what} mentions “{slip}”, which Tiffin mustn't see. Please reword it."
}

fn expect_refusal(factory: Factory, unsent: TestDay, what: Str, slip: Str) {
  expect unsent.send() fails e and e.message == refusal(what, slip)
  for reader in [factory.al, factory.tess] {
    expect reader.send(Server.charges.of_month(none)).charges.is_empty()
  }
}

fn rename(factory: Factory, brand_id: Str, name: Str) {
  brand = factory.pat.send(Server.brands.list()).first_where(it => it.id == brand_id) else never
  _ = factory.pat.send(Server.brands.rename(brand_id, Edit.of(brand.name, name)))
}

// ## Each text that a buyer reads

test "an answer that names another brand or its recipe isn't sent" {
  play(() => {
    (factory, friday) = with_statements()
    factory.tess.ask(friday, "Was it Alder?")
    expect friday.answer(factory.tiffin, "Yes, alder.") fails e
      and e.message == "Your answer mentions “Alder”, which Tiffin mustn't see. Please reword it."
    expect friday.answer(factory.tiffin, "A fish pie ran last.") fails e
      and e.message.contains("“Fish pie”")
    friday.answer(factory.tiffin, "Tiffin's korma has nuts.")
  })
}

test "an answer doesn't name what a rival ran the day before" {
  play(() => {
    (factory, friday) = with_statements()
    _ = send_day(factory.pat, heading("2027-02-25"), [(factory.alder, "Lamb tagine", 90)], 60)
    factory.tess.ask(friday)
    expect friday.answer(factory.tiffin, "The line still had lamb tagine on it.") fails e
      and e.message.contains("“Lamb tagine”")
  })
}

test "a recipe that's only in a draft amendment is kept from other brands" {
  play(() => {
    (factory, friday) = with_closed_day()
    other = send_day(factory.pat, heading("2027-03-05"), [(factory.alder, "Stew", 90)], 60)
    amendment = friday.amend()
    amendment.add([run(factory.tiffin, "Saag paneer")])
    factory.al.ask(other)
    expect other.answer(factory.alder, "It followed the saag paneer") fails e
      and e.message.contains("“Saag paneer”")
  })
}

test "a day isn't sent if its line is named after a brand" {
  play(() => {
    (_, friday) = with_figures()
    friday.set_heading(heading("2027-02-26", "Alder line"))
    expect friday.send() fails e and e.message.starts_with("The line's name mentions “Alder”")
  })
}

test "a line's name that has come to give away a rival only stops a brand from being added" {
  play(() => {
    (factory, friday) = with_closed_day(line: "Pizza line")
    _ = send_day(factory.pat, heading("2027-03-05"), [(factory.alder, "Pizza", 90)], 60)
    amendment = friday.amend_wash(400)
    amendment.add_run(factory.verde, "Bean chili", 200)
    expect amendment.send() fails e
      and e.message.starts_with("The line's name mentions “Pizza”, which Casa Verde mustn't see.")
    expect amendment.amounts() == ["Alder -75.00", "Tiffin -125.00"]
  })
}

test "a day isn't sent if a brand's recipe names a rival" {
  play(() => {
    (factory, friday) = with_figures()
    friday.add([run(factory.tiffin, "Alder stew")])
    expect friday.send() fails e
      and e.message
        == "The recipe “Alder stew” mentions “Alder”, which Tiffin mustn't see. Please reword it."
  })
}

test "a note that names one of the day's brands or recipes stops it from being sent to any" {
  play(() => {
    friday = Factory().enter_usual_day()
    (note, slip) = each(("After Alder's run", "Alder"), ("Fish-pie residue", "Fish pie"))
    friday.set_wash(600, note)
    expect friday.send() fails e
      and e.message
        == "The note “{note}” mentions “{slip}”, which Tiffin mustn't see. Please reword it."
    expect friday.report().statements.is_empty()
  })
}

test "a note isn't sent to a brand that was taken off, and is screened again if it's put back" {
  play(() => {
    factory = Factory()
    friday = factory.enter_usual_day()
    friday.send()
    friday.take_off(factory.alder)
    friday.add([cleaning(:rinse, 5, "After Tiffin's chicken korma")])
    friday.send()
    expect friday.statement(factory.tiffin).version.bill.notes.map(it => it.note)
      == ["After Tiffin's chicken korma"]
    expect friday.statement(factory.alder).version.bill == Bill { heading: heading("2027-02-26") }

    factory.settle(friday)
    amendment = friday.amend()
    amendment.give_reason("A note was wrong")
    amendment.add_run(factory.alder, "Fish pie", 300)
    expect amendment.send() fails e and e.message.contains("“Tiffin”, which Alder mustn't see")
    expect amendment.report().statements.is_empty()
  })
}

test "a recipe is no longer a secret once the only draft that had it is deleted" {
  play(() => {
    factory = Factory()
    friday = factory.enter_usual_day()
    friday.send()
    factory.tess.ask(friday)
    draft = start_day(factory.pat, heading("2027-02-26", "Line 2"))
    draft.add([run(factory.alder, "Lamb tagine")])

    reply = "It followed the lamb tagines"
    expect friday.answer(factory.tiffin, reply) fails e
      and e.message == refusal("Your answer", "Lamb tagine")
    draft.delete()
    friday.answer(factory.tiffin, reply)
    expect factory.tess.statement(friday).history.last()?.act == :answered(reply)
  })
}

test "a brand may be told its own names, but not a rival's longer one" {
  var watchlist = Watchlist { brands: Map(), recipes: [] }
  watchlist.brands["own"] = Name("Tiffin")
  for recipe in ["Lasagna", "Beef lasagna"] {
    watchlist.recipes.push(Recipe { brand_id: "rival", name: Name(recipe) })
  }

  expect watchlist.recipe_in(words_of("Your beef lasagna"), "own", ["Beef lasagna"]) is none
  expect watchlist.recipe_in(words_of("Their beef lasagna"), "own", ["Lasagna"]) == "Beef lasagna"
}

// ## Several slips in one sending

test "a day is refused for its notes, the costliest first, then its line, and then its recipes" {
  play(() => {
    factory = Factory()
    friday = factory.enter_usual_day("Alder line", tiffins: "Alder korma", cleanings: [
      cleaning(:rinse, 70, "After Alder"),
      cleaning(:full_wash, 530, "Fish pie residue"),
    ])

    [_, korma, rinse, wash] = friday.steps() else panic("it has four steps")
    expect_refusal(factory, friday, "The note “Fish pie residue”", "Fish pie")
    friday.change(wash, cleaning(:full_wash, 530, "Allergen changeover"))
    expect_refusal(factory, friday, "The note “After Alder”", "Alder")
    friday.change(rinse, cleaning(:rinse, 70))
    expect_refusal(factory, friday, "The line's name", "Alder")
    friday.set_heading(heading("2027-02-26"))
    expect_refusal(factory, friday, "The recipe “Alder korma”", "Alder")
    friday.change(korma, run(factory.tiffin, "Chicken korma"))
    friday.send()
    expect friday.amounts() == ["Alder 225.00", "Tiffin 375.00"]
  })
}

test "an amendment is refused for its reason, and then for a line's name that can't be changed" {
  play(() => {
    factory = Factory()
    friday = send_day(
      factory.pat,
      heading("2027-02-26", "Alder line"),
      [(factory.alder, "Fish pie", 300)],
      600,
    )
    factory.settle(friday)
    amendment = friday.amend()
    amendment.add_run(factory.tiffin, "Chicken korma", 500)
    amendment.give_reason("Alder's figure was wrong")
    expect amendment.send() fails e and e.message == refusal("The reason", "Alder")
    amendment.give_reason("A run was left out")
    expect amendment.send() fails e
      and e.message
        == "The line's name mentions “Alder”, which Tiffin mustn't see. It can't be changed, so that brand can't be added."
  })
}

// ## Spacing and plurals

test "a rival's name isn't let through for its spacing, a plural, or being part of the reader's" {
  play(() => {
    (factory, friday) = with_statements()
    _ = factory.pat.send(Server.brands.add("Verde"))
    factory.vera.ask(friday)
    (reply, slip) = each(
      ("The fish pies ran next.", "Fish pie"),
      ("See fishpie.pdf.", "Fish pie"),
      ("That was batch Alder2.", "Alder"),
      ("Verde had the line before Casa Verde.", "Verde"),
    )
    expect friday.answer(factory.verde, reply) fails e and e.message.contains("“{slip}”")
    friday.answer(factory.verde, "Casa Verde's chili stains.")
  })
}

// The usual day, but its wash costs $450 and has this note.
fn with_note(
  note: Text?,
  alders: Str = "Fish cakes",
  tiffins: Str = "Chicken korma",
) -> (Factory, TestDay) {
  factory = Factory()
  friday = factory.enter_usual_day(alders: alders, tiffins: tiffins, cleanings: [
    cleaning(:full_wash, 450, note),
  ])
  (factory, friday)
}

// Al's, and then Tess's.
fn bills_read(factory: Factory, sent: TestDay) -> List<Bill> {
  [factory.al, factory.tess].map(reader => reader.statement(sent).version.bill)
}

fn notes_read(factory: Factory, sent: TestDay) -> List<Text> {
  bills_read(factory, sent).flat_map(bill => bill.notes.map(it => Text(it.note)))
}

test "a note isn't sent with the singular or the plural of a rival's recipe" {
  (recipe, note) = each(
    ("Fish cakes", "Fish cake residue"),
    ("Sausage and mash", "Sausages and mash burnt on"),
    ("Sausages and mash", "Sausage and mash burnt on"),
    ("Stuffed tomatoes", "Stuffed tomato residue"),
    ("Beef curry", "After the beef curries"),
    ("Beef curries", "After the beef curry"),
    ("Shepherd's pie", "Shepherd pie residue"),
  )

  play(() => {
    (factory, friday) = with_note(note, alders: recipe)
    expect_refusal(factory, friday, "The note “{note}”", recipe)
  })
}

test "a line's name or an answer isn't sent with the singular of a rival's recipe" {
  play(() => {
    (factory, friday) = with_note(none)
    friday.set_heading(heading("2027-02-26", "Fish cake line"))
    expect_refusal(factory, friday, "The line's name", "Fish cakes")
    friday.set_heading(heading("2027-02-26", "Line 1"))
    friday.send()
    expect bills_read(factory, friday).map(bill => bill.charge) == [168.75, 281.25]

    factory.tess.ask(friday)
    expect friday.answer(factory.tiffin, "The fish cake run left residue") fails e
      and e.message == refusal("Your answer", "Fish cakes")
    friday.answer(factory.tiffin, "An allergen changeover")
    expect factory.tess.statement(friday).history[2..].map(it => copy it.act)
      == [:answered("An allergen changeover")]
  })
}

test "a note is sent if it only has a word that a rival's name could be mistaken for" {
  (rival, note) = each(
    ("Casa Verde", "Fish allergen"),
    ("Andes", "Rinsed and swabbed"),
    ("M&S", "Hose 3 m from the drain"),
    ("Hot Pot", "Hot spot in the kettle"),
  )

  play(() => {
    (factory, friday) = with_note(note)
    rename(factory, factory.verde, rival)
    friday.send()
    expect notes_read(factory, friday) == [note, note]
  })
}

test "two brands whose recipes differ by a plural may each read either" {
  note = each("Fish cake residue", "Fish cakes residue")
  play(() => {
    (factory, friday) = with_note(note, tiffins: "Fish cake")
    friday.send()
    expect notes_read(factory, friday) == [note, note]
  })
}

// ## Emoji

const warning = "\u{26a0}\u{fe0f}"

test "a note isn't sent with an emoji beside a rival's name or recipe" {
  (recipe, note, slip) = each(
    ("Fish cakes", "{warning}Alder run", "Alder"),
    ("Fish cakes", "\u{2139}\u{fe0f}Alder run", "Alder"),
    ("Fish cakes", "{warning}Fish cakes residue", "Fish cakes"),
    ("Beef chili \u{1f336}\u{fe0f}", "Beef chili residue", "Beef chili \u{1f336}\u{fe0f}"),
  )

  play(() => {
    (factory, friday) = with_note(note, alders: recipe)
    expect_refusal(factory, friday, "The note “{note}”", slip)
  })
}

test "a recipe isn't sent with an emoji beside a rival's name" {
  recipe = "\u{2b50}\u{fe0f}Alder korma"
  play(() => {
    (factory, friday) = with_note(none, tiffins: recipe)
    expect_refusal(factory, friday, "The recipe “{recipe}”", "Alder")
  })
}

test "an innocent note is sent with its emoji, and an answer that names a rival isn't" {
  play(() => {
    note: Text = "{warning}Swab test failed"
    (factory, friday) = with_note(note)
    friday.send()
    expect notes_read(factory, friday) == [note, note]

    factory.tess.ask(friday)
    expect friday.answer(factory.tiffin, "{warning}Alder ran first") fails e
      and e.message == refusal("Your answer", "Alder")
    expect factory.tess.statement(friday).status is :questioned
  })
}

// ## Any name, in any text

type Owner = tiffin | alder | nobody
type Source = brand_name | this_day | other_line | closed_day | draft | amendment

// Each text that a planner types and a buyer reads.
type Place = answer | line_name | recipe | reason | note

// Only Tiffin ran on Friday, and Tess has questioned its charge.
fn with_question() -> (Factory, TestDay) {
  factory = Factory()
  friday = send_day(factory.pat, heading("2027-02-26"), [(factory.tiffin, "Dal", 90)], 60)
  factory.tess.ask(friday)
  (factory, friday)
}

// Sends any corrections, and closes the day once its time is up.
fn close_as_it_stands(sent: TestDay) {
  sent.send()
  wait(73h)
  sent.close()
}

fn give_name(factory: Factory, friday: TestDay, brand_id: Str, source: Source, name: Str) {
  pat = factory.pat
  match source {
    :brand_name => rename(factory, brand_id, name)
    :this_day => {
      friday.add([run(brand_id, name)])
      friday.set_figure(brand_id, 90)
    }
    :other_line => _ = send_day(pat, heading("2027-02-26", "Line 2"), [(brand_id, name, 90)], 60)
    :closed_day =>
      close_as_it_stands(send_day(pat, heading("2025-06-01"), [(brand_id, name, 90)], 60))
    :draft => start_day(pat, heading("2027-03-09")).add([run(brand_id, name)])
    :amendment => {
      original = send_day(pat, heading("2025-06-01"), [(brand_id, "Stew", 90)], 60)
      close_as_it_stands(original)
      original.amend().add([run(brand_id, name)])
    }
  }
}

fn type_for_tiffin(factory: Factory, friday: TestDay, place: Place, text: Str) {
  match place {
    :answer => friday.answer(factory.tiffin, text)
    :line_name => friday.set_heading(heading("2027-02-26", text))
    :recipe => friday.add([run(factory.tiffin, text)])
    :note => friday.add([cleaning(:rinse, 5, text)])
    :reason => {
      friday.answer(factory.tiffin, "Because.")
      close_as_it_stands(friday)
      amendment = friday.amend()
      amendment.add([cleaning(:rinse, 5)])
      amendment.give_reason(Text(text))
      amendment.send()
    }
  }

  if place is :line_name | :recipe | :note { friday.send() }
}

fn can_read(reader: TestBuyer, friday: TestDay, text: Str) -> Bool {
  shown = reader.statement(friday)
  shown.version.bill.heading.line == text
    or shown.version.bill.recipes.has(text)
    or shown.version.bill.notes.any(it => it.note == text)
    or shown.history.any(it => it.act == :answered(text))
    or reader.send(Server.charges.adjustments(reader.brand_id, friday.id)).any(row => {
      bill = reader.statement(TestDay { ..friday, id: row.day_id }).version.bill
      bill.adjustment?.amendment.reason == text
    })
}

// `name` is entered for its owner, and then `text`, which mentions it, is typed for Tiffin to read.
fn expect_screening(name: Str, text: Str, owner: Owner, source: Source, place: Place) {
  play(() => {
    (factory, friday) = with_question()
    match owner {
      :tiffin => give_name(factory, friday, factory.tiffin, source, name)
      :alder => give_name(factory, friday, factory.alder, source, name)
      :nobody => {}
    }

    is_refused =
      type_for_tiffin(factory, friday, place, text) fails e and e.message.contains("“{name}”")

    // Two brands may well cook the same dish.
    is_shared_dish = place is :recipe and source is not :brand_name
    expect is_refused == (owner is :alder and not is_shared_dish)
    expect can_read(factory.tess, friday, text) != is_refused
  })
}

test "what a planner types reaches a buyer unless it has a rival's name or recipe" (
  owner: Owner,
  source: Source,
  place: Place,
) {
  expect_screening("Lamb tagine", "After Lamb tagine ran", owner, source, place)
}

// The reader is called Tiffin, or else has the rival's name inside its own.
test "a rival's name is found however it's joined, and only the reader's whole name excuses it" (
  entered: Joint,
  typed: Joint,
  setting: Setting,
  has_longer_name: Bool,
) {
  play(() => {
    (factory, friday) = with_question()
    rival: Text = "Casa{entered.text}Verde"
    reader: Text = if has_longer_name { "Nueva Casa Verde" } else { "Tiffin" }
    rename(factory, factory.verde, rival)
    rename(factory, factory.tiffin, reader)

    slip: Text = "For {reader}: {setting.before}casa{typed.text}verde{setting.after}"
    expect friday.answer(factory.tiffin, slip) fails e and e.message.contains("“{rival}”")
    harmless: Text = "For {reader}: {setting.before}casa{typed.text}verdence{setting.after}"
    friday.answer(factory.tiffin, harmless)
    expect can_read(factory.tess, friday, harmless) and not can_read(factory.tess, friday, slip)
  })
}

test "a plural makes no difference to what reaches a buyer, wherever it's typed" (
  first: Part,
  second: Part,
  source: Source,
  place: Place,
) {
  parts = with_word_ends([first, second])
  (entered, typed) = (written(parts, it => it.entered), written(parts, it => it.typed))
  expect_screening(entered, "After {typed} ran", each(:alder, :tiffin), source, place)
}

test "an emoji makes no difference to what reaches a buyer, wherever it's typed" (
  emoji: Emoji,
  entered: Beside,
  typed: Beside,
  source: Source,
  place: Place,
) {
  (name, text) = (entered.pattern.replace("*", emoji.text), typed.pattern.replace("*", emoji.text))
  expect_screening(name, "{text} ran", each(:alder, :tiffin), source, place)
}
