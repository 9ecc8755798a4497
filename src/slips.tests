// A planner types a name into something that Tiffin's buyer reads. She may see it just if it isn't
// a rival's.
import calls { Edit, Seen }
import server/scenarios { TestClient, wait }
import ./amendments
import ./brands
import ./charges
import ./closing
import ./day_reports
import ./days { Entry, heading }
import ./helpers { buyer, enter_steps, send_day }
import ./main { play }
import ./people { invited }
import ./review
import ./sheet { cleaning, run }
import ./statements { ShownStatement }
import ./sheets

type Owner = tiffin | alder | nobody
type Source = brand_name | this_day | other_line | closed_day | draft | amendment
type Place = answer | line_name | recipe | reason | note

const name = "Lamb tagine"

// Only Tiffin ran on Friday, and Tess has questioned its charge.
data Scene { pat: TestClient, tess: TestClient, tiffin: Text, friday: Text }

fn Scene.new() -> Scene {
  (pat, _) = invited("pat", :planner)
  tiffin = pat.send(Server.brands.add("Tiffin"))
  friday = send_day(pat, heading("2027-02-26"), [(tiffin, "Dal", 90)], 60)
  tess = buyer("tess", tiffin)
  tess.send(Server.statements.ask(tiffin, friday, "Why?"))
  Scene { pat, tess, tiffin, friday }
}

fn Scene.entry(self, id: Str) -> Entry { @pat.send(Server.day_reports.one(id)).entry }
fn Scene.statement(self) -> ShownStatement { @tess.send(Server.statements.one(@tiffin, @friday)) }

// Closes a day as it stands, and returns the id of a new amendment to it.
fn Scene.amend(self, id: Str) -> Text {
  @pat.send(Server.review.send(Seen.of(@entry(id))))
  wait(73h)
  @pat.send(Server.closing.close(Seen.of(@entry(id))))
  @pat.send(Server.amendments.start(id))
}

fn Scene.give_name(self, brand_id: Str, source: Source) {
  match source {
    :brand_name => {
      was = if brand_id == @tiffin { "Tiffin" } else { "Alder" }
      _ = @pat.send(Server.brands.rename(brand_id, Edit.of(was, name)))
    }
    :this_day => {
      enter_steps(@pat, @friday, [run(brand_id, name)])
      change = Edit.of(@entry(@friday).sheet.stand_alone.get(brand_id), some(90))
      _ = @pat.send(Server.sheets.set_stand_alone(@friday, brand_id, change))
    }
    :other_line => _ = send_day(@pat, heading("2027-02-26", "Line 2"), [(brand_id, name, 90)], 60)
    :closed_day => {
      id = send_day(@pat, heading("2025-06-01"), [(brand_id, name, 90)], 60)
      wait(73h)
      @pat.send(Server.closing.close(Seen.of(@entry(id))))
    }
    :draft =>
      enter_steps(@pat, @pat.send(Server.days.start(heading("2027-03-09"))), [run(brand_id, name)])
    :amendment => {
      id = send_day(@pat, heading("2025-06-01"), [(brand_id, "Stew", 90)], 60)
      enter_steps(@pat, @amend(id), [run(brand_id, name)])
    }
  }
}

fn Scene.type_into(self, place: Place, text: Str) {
  match place {
    :answer => @pat.send(Server.statements.answer(Seen.of(@statement().version), text))
    :line_name => {
      change = Edit.of(heading("2027-02-26"), heading("2027-02-26", text))
      _ = @pat.send(Server.days.set_heading(@friday, change))
    }
    :recipe => enter_steps(@pat, @friday, [run(@tiffin, text)])
    :note => enter_steps(@pat, @friday, [cleaning(:rinse, 5, text)])
    :reason => {
      @type_into(:answer, "Because.")
      id = @amend(@friday)
      enter_steps(@pat, id, [cleaning(:rinse, 5)])
      _ = @pat.send(Server.amendments.set_reason(id, Edit.of(none, some(text))))
      @pat.send(Server.review.send(Seen.of(@entry(id))))
    }
  }

  if place is :line_name | :recipe | :note {
    @pat.send(Server.review.send(Seen.of(@entry(@friday))))
  }
}

fn Scene.shows(self, text: Str) -> Bool {
  shown = @statement()
  shown.version.bill.heading.line == text
    or shown.version.bill.recipes.has(text)
    or shown.version.bill.notes.any(it => it.note == text)
    or shown.history.any(it => it.act == :answered(text))
    or @tess.send(Server.charges.adjustments(@tiffin, @friday)).any(row => {
      bill = @tess.send(Server.statements.one(@tiffin, row.day_id)).version.bill
      bill.adjustment?.amendment.reason == text
    })
}

test "what a planner types reaches a buyer unless it has a rival's name or recipe" (
  owner: Owner,
  source: Source,
  place: Place,
) with scenarios {
  play(() => {
    scene = Scene()
    alder = scene.pat.send(Server.brands.add("Alder"))
    match owner {
      :tiffin => scene.give_name(scene.tiffin, source)
      :alder => scene.give_name(alder, source)
      :nobody => {}
    }

    text: Text = "After {name} ran"
    is_refused = scene.type_into(place, text) fails e and e.message.contains("“{name}”")

    // Two brands may well cook the same dish.
    is_shared_dish = place is :recipe and source is not :brand_name
    expect is_refused == (owner is :alder and not is_shared_dish)
    expect scene.shows(text) != is_refused
  })
}

// ## However it's written

table Joint   | text: Str {
  space       | " "
  nothing     | ""
  hyphen      | "-"
  apostrophe  | "’"
  soft_hyphen | "\u{ad}"
}

table Setting | before: Str | after: Str {
  alone       | ""          | ""
  in_words    | "After "    | " ran."
  owning      | "It was "   | "'s turn"
  plural      | "The "      | "s ran"
  numbered    | "Batch 7"   | "2"
  in_address  | "jo@"       | ".com"
  in_japanese | "昨日は"    | "でした"
}

// The reader is called Tiffin, or else has the rival's name inside its own.
test "a rival's name is found however it's joined, and only the reader's whole name excuses it" (
  entered: Joint,
  typed: Joint,
  setting: Setting,
  has_longer_name: Bool,
) with scenarios {
  play(() => {
    scene = Scene()
    rival: Text = "Casa{entered.text}Verde"
    reader: Text = if has_longer_name { "Nueva Casa Verde" } else { "Tiffin" }
    _ = scene.pat.send(Server.brands.add(rival))
    _ = scene.pat.send(Server.brands.rename(scene.tiffin, Edit.of("Tiffin", reader)))

    slip: Text = "For {reader}: {setting.before}casa{typed.text}verde{setting.after}"
    expect scene.type_into(:answer, slip) fails e and e.message.contains("“{rival}”")
    harmless: Text = "For {reader}: {setting.before}casa{typed.text}verdence{setting.after}"
    scene.type_into(:answer, harmless)
    expect scene.shows(harmless) and not scene.shows(slip)
  })
}
