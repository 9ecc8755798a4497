// A planner types a name into something that Tiffin's buyer reads. She may see it just if it isn't
// a rival's.
import calls { Edit, Seen }
import unicode
import server/scenarios { TestClient, wait }
import ./amendments
import ./brands
import ./charges
import ./closing
import ./day_reports
import ./days { Entry }
import ./discretion { names_rival }
import ./helpers { buyer, cleaning, enter_steps, heading, invited, run, send_day }
import ./main { play }
import ./review
import ./statements { ShownStatement }
import ./sheets

type Owner = tiffin | alder | nobody
type Source = brand_name | this_day | other_line | closed_day | draft | amendment
type Place = answer | line_name | recipe | reason | note

// Only Tiffin ran on Friday, and Tess has questioned its charge.
data Scene { pat: TestClient, tess: TestClient, tiffin: Text, friday: Text }

fn Scene.new() -> Scene {
  (pat, _) = invited("pat", :planner)
  tiffin = pat.send(Server.brands.add("Tiffin"))
  friday = send_day(pat, heading("2027-02-26"), [(tiffin, "Dal", 90)], 60).id
  tess = buyer("tess", tiffin).client
  tess.send(Server.statements.ask(tiffin, friday, "Why?"))
  Scene { pat, tess, tiffin, friday }
}

fn Scene.entry(self, id: Str) -> Entry { @pat.send(Server.day_reports.one(id)).entry }
fn Scene.statement(self) -> ShownStatement { @tess.send(Server.statements.one(@tiffin, @friday)) }

// Closes a day as it stands, and returns the id of a new amendment to it.
fn Scene.amend(self, id: Str) -> Text {
  @pat.send(Server.review.send(Seen.of(@entry(id))))
  wait(73h)
  @pat.send(Server.closing.close(Seen.of(@entry(id))))
  @pat.send(Server.amendments.start(id))
}

fn Scene.give_name(self, brand_id: Str, source: Source, name: Str) {
  match source {
    :brand_name => {
      was = if brand_id == @tiffin { "Tiffin" } else { "Alder" }
      _ = @pat.send(Server.brands.rename(brand_id, Edit.of(was, name)))
    }
    :this_day => {
      enter_steps(@pat, @friday, [run(brand_id, name)])
      change = Edit.of(@entry(@friday).sheet.stand_alone.get(brand_id), some(90))
      _ = @pat.send(Server.sheets.set_stand_alone(@friday, brand_id, change))
    }
    :other_line => _ = send_day(@pat, heading("2027-02-26", "Line 2"), [(brand_id, name, 90)], 60)
    :closed_day => {
      id = send_day(@pat, heading("2025-06-01"), [(brand_id, name, 90)], 60).id
      wait(73h)
      @pat.send(Server.closing.close(Seen.of(@entry(id))))
    }
    :draft =>
      enter_steps(@pat, @pat.send(Server.days.start(heading("2027-03-09"))), [run(brand_id, name)])
    :amendment => {
      id = send_day(@pat, heading("2025-06-01"), [(brand_id, "Stew", 90)], 60).id
      enter_steps(@pat, @amend(id), [run(brand_id, name)])
    }
  }
}

fn Scene.type_into(self, place: Place, text: Str) {
  match place {
    :answer => @pat.send(Server.statements.answer(Seen.of(@statement().version), text))
    :line_name => {
      change = Edit.of(heading("2027-02-26"), heading("2027-02-26", text))
      _ = @pat.send(Server.days.set_heading(@friday, change))
    }
    :recipe => enter_steps(@pat, @friday, [run(@tiffin, text)])
    :note => enter_steps(@pat, @friday, [cleaning(:rinse, 5, text)])
    :reason => {
      @type_into(:answer, "Because.")
      id = @amend(@friday)
      enter_steps(@pat, id, [cleaning(:rinse, 5)])
      _ = @pat.send(Server.amendments.set_reason(id, Edit.of(none, some(text))))
      @pat.send(Server.review.send(Seen.of(@entry(id))))
    }
  }

  if place is :line_name | :recipe | :note {
    @pat.send(Server.review.send(Seen.of(@entry(@friday))))
  }
}

fn Scene.shows(self, text: Str) -> Bool {
  shown = @statement()
  shown.version.bill.heading.line == text
    or shown.version.bill.recipes.has(text)
    or shown.version.bill.notes.any(it => it.note == text)
    or shown.history.any(it => it.act == :answered(text))
    or @tess.send(Server.charges.adjustments(@tiffin, @friday)).any(row => {
      bill = @tess.send(Server.statements.one(@tiffin, row.day_id)).version.bill
      bill.adjustment?.amendment.reason == text
    })
}

// `name` is entered for its owner, and then `text`, which mentions it, is typed for Tiffin to read.
fn expect_screening(name: Str, text: Str, owner: Owner, source: Source, place: Place) {
  play(() => {
    scene = Scene()
    alder = scene.pat.send(Server.brands.add("Alder"))
    match owner {
      :tiffin => scene.give_name(scene.tiffin, source, name)
      :alder => scene.give_name(alder, source, name)
      :nobody => {}
    }

    is_refused = scene.type_into(place, text) fails e and e.message.contains("“{name}”")

    // Two brands may well cook the same dish.
    is_shared_dish = place is :recipe and source is not :brand_name
    expect is_refused == (owner is :alder and not is_shared_dish)
    expect scene.shows(text) != is_refused
  })
}

test "what a planner types reaches a buyer unless it has a rival's name or recipe" (
  owner: Owner,
  source: Source,
  place: Place,
) with scenarios {
  expect_screening("Lamb tagine", "After Lamb tagine ran", owner, source, place)
}

// ## However it's written

table Joint   | text: Str {
  space       | " "
  nothing     | ""
  hyphen      | "-"
  apostrophe  | "’"
  soft_hyphen | "\u{ad}"
}

table Setting | before: Str | after: Str {
  alone       | ""          | ""
  in_words    | "After "    | " ran."
  owning      | "It was "   | "'s turn"
  plural      | "The "      | "s ran"
  numbered    | "Batch 7"   | "2"
  in_address  | "jo@"       | ".com"
  in_japanese | "昨日は"    | "でした"
}

// The reader is called Tiffin, or else has the rival's name inside its own.
test "a rival's name is found however it's joined, and only the reader's whole name excuses it" (
  entered: Joint,
  typed: Joint,
  setting: Setting,
  has_longer_name: Bool,
) with scenarios {
  play(() => {
    scene = Scene()
    rival: Text = "Casa{entered.text}Verde"
    reader: Text = if has_longer_name { "Nueva Casa Verde" } else { "Tiffin" }
    _ = scene.pat.send(Server.brands.add(rival))
    _ = scene.pat.send(Server.brands.rename(scene.tiffin, Edit.of("Tiffin", reader)))

    slip: Text = "For {reader}: {setting.before}casa{typed.text}verde{setting.after}"
    expect scene.type_into(:answer, slip) fails e and e.message.contains("“{rival}”")
    harmless: Text = "For {reader}: {setting.before}casa{typed.text}verdence{setting.after}"
    scene.type_into(:answer, harmless)
    expect scene.shows(harmless) and not scene.shows(slip)
  })
}

// ## Singular or plural

// There's a row for each way of making a plural.
table Noun | singular: Str | plural: Str {
  cake     | "cake"        | "cakes"
  pie      | "pie"         | "pies"
  cookie   | "cookie"      | "cookies"
  tray     | "tray"        | "trays"
  taco     | "taco"        | "tacos"
  crepe    | "crêpe"       | "crêpes"
  curry    | "curry"       | "curries"
  fry      | "fry"         | "fries"
  bass     | "bass"        | "basses"
  mix      | "mix"         | "mixes"
  fizz     | "fizz"        | "fizzes"
  peach    | "peach"       | "peaches"
  dish     | "dish"        | "dishes"
  tomato   | "tomato"      | "tomatoes"
}

// How a word is written, and what follows it if it isn't the last.
data Spelling { is_plural: Bool, joint: Joint }

// One word of a name, as it was entered and as it's typed later.
data Part { noun: Noun, entered: Spelling, typed: Spelling }

type Parts = List<Part> where 1 <= it.size <= 4

fn written(parts: [Part], spelling: fn(Part) -> Spelling) -> Text {
  var text = ""
  for at, part in parts {
    text.add(if spelling(part).is_plural { part.noun.plural } else { part.noun.singular })
    if at < parts.size - 1 { text.add(spelling(part).joint.text) }
  }

  text
}

// Words that are run together both times have no end to put a plural on, so this parts them once.
fn with_word_ends(take parts: List<Part>) -> List<Part> {
  for edit part in parts {
    is_one_word = [part.entered, part.typed].all(it => it.joint is :nothing | :soft_hyphen)
    if is_one_word { part.typed.joint = :space }
  }

  parts
}

test "a plural makes no difference to what reaches a buyer, wherever it's typed" (
  first: Part,
  second: Part,
  source: Source,
  place: Place,
) with scenarios {
  parts = with_word_ends([first, second])
  (entered, typed) = (written(parts, it => it.entered), written(parts, it => it.typed))
  expect_screening(entered, "After {typed} ran", each(:alder, :tiffin), source, place)
}

test "a name is found with any of its words in the singular or the plural, and no other is" (
  drawn: Parts,
  setting: Setting,
) {
  parts = with_word_ends(drawn)
  (entered, typed) = (written(parts, it => it.entered), written(parts, it => it.typed))
  text: Text = "{setting.before}{typed}{if setting is :plural { " ran" } else { setting.after }}"
  expect names_rival(text, entered)
  expect not names_rival("After Nueva {entered} ran", typed, reader: "Nueva {entered}")
  expect not names_rival(text, "{entered} bake") and not names_rival("{typed}ry", entered)
}

// ## Emoji

// What may follow an emoji's first character.
table Tail   | text: Str {
  nothing    | ""
  as_picture | "\u{fe0f}"
  as_text    | "\u{fe0e}"
  skin_tone  | "\u{1f3fd}"
  joined     | "\u{fe0f}\u{200d}\u{2642}\u{fe0f}"
  tagged     | "\u{e0067}\u{e0062}\u{e007f}"
}

// Every character that Unicode calls an emoji, with each tail. A digit, # or * is only one as a
// keycap.
fn every_emoji() -> List<Text> {
  ranges = unicode.property_ranges("Emoji") else never
  var found = List<Text>()
  for range in ranges.chunks(2) {
    for code in range[0]..=range[1] {
      tails: List<Text> = if code < 128 {
        ["\u{fe0f}\u{20e3}", "\u{20e3}"]
      } else {
        Tail.all.map(it => Text(it.text))
      }

      for tail in tails { found.push("{Char.of(code) else never}{tail}") }
    }
  }

  found
}

// The emoji goes in place of the star.
table Beside  | pattern: Str {
  before      | "*Casa Verde"
  apart       | "* Casa * Verde *"
  between     | "Casa*Verde"
  after       | "Casa Verde*"
  on_a_plural | "*Casas**Verdes*"
}

test "no emoji hides a name, or makes one of another text, whichever of them it's in" {
  beside = each(Beside.all)
  for emoji in every_emoji() {
    (plain, marked) = (beside.pattern.replace("*", " "), beside.pattern.replace("*", emoji))
    expect names_rival("After{emoji}{marked}{emoji}ran", "Casa Verde")
    expect names_rival("After Casa Verde ran", marked)
    expect not names_rival("Nueva {marked}", "Verde", reader: "Nueva {plain}")
    expect not names_rival("Nueva {plain}", "Verde", reader: "Nueva {marked}")
    expect not names_rival("Casa {emoji} Roja", marked)
  }
}

table Emoji | text: Str {
  warning   | "\u{26a0}\u{fe0f}"
  letter    | "\u{2139}\u{fe0f}"
  keycap    | "7\u{fe0f}\u{20e3}"
  cook      | "\u{1f9d1}\u{1f3fd}\u{200d}\u{1f373}"
}

test "an emoji makes no difference to what reaches a buyer, wherever it's typed" (
  emoji: Emoji,
  entered: Beside,
  typed: Beside,
  source: Source,
  place: Place,
) with scenarios {
  (name, text) = (entered.pattern.replace("*", emoji.text), typed.pattern.replace("*", emoji.text))
  expect_screening(name, "{text} ran", each(:alder, :tiffin), source, place)
}
