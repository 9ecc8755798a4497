// A day whose texts have a rival's name or recipe in another form than it was entered in.
import calls { Edit, Seen }
import server/scenarios { TestClient }
import ./brands
import ./charges
import ./day_reports
import ./days { Entry }
import ./helpers { buyer, cleaning, enter_steps, heading, invited, run }
import ./main { play }
import ./review
import ./sheets
import ./statements { ShownStatement }

with scenarios

// Al buys for Alder and Tess for Tiffin. The day has one wash, which `note` is on.
data Scene {
  pat: TestClient,
  al: TestClient,
  tess: TestClient,
  alder: Text,
  tiffin: Text,
  id: Text,
}

fn Scene.new(note: Text?, alders: Str = "Fish cakes", tiffins: Str = "Chicken korma") -> Scene {
  (pat, _) = invited("pat", :planner)
  (alder, tiffin) = (pat.send(Server.brands.add("Alder")), pat.send(Server.brands.add("Tiffin")))
  id = pat.send(Server.days.start(heading("2027-02-26")))
  enter_steps(pat, id, [run(alder, alders), run(tiffin, tiffins), cleaning(:full_wash, 450, note)])
  _ = pat.send(Server.sheets.set_stand_alone(id, alder, Edit.of(none, some(300))))
  _ = pat.send(Server.sheets.set_stand_alone(id, tiffin, Edit.of(none, some(500))))
  Scene {
    pat,
    al: buyer("al", alder).client,
    tess: buyer("tess", tiffin).client,
    alder,
    tiffin,
    id,
  }
}

fn Scene.entry(self) -> Entry { @pat.send(Server.day_reports.one(@id)).entry }
fn Scene.send(self) { @pat.send(Server.review.send(Seen.of(@entry()))) }

fn Scene.name_line(self, line: Str) {
  change = Edit.of(@entry().heading, heading("2027-02-26", line))
  _ = @pat.send(Server.days.set_heading(@id, change))
}

// Al's, and then Tess's.
fn Scene.statements(self) -> List<ShownStatement> {
  [@al.send(Server.statements.one(@alder, @id)), @tess.send(Server.statements.one(@tiffin, @id))]
}

fn Scene.notes_read(self) -> List<Text> {
  @statements().flat_map(shown => shown.version.bill.notes.map(it => Text(it.note)))
}

fn Scene.ask(self) { @tess.send(Server.statements.ask(@tiffin, @id, "Why?")) }

fn Scene.answer(self, reply: Str) {
  @pat.send(Server.statements.answer(Seen.of(@statements()[1].version), reply))
}

fn refusal(what: Str, slip: Str) -> Text {
  "{what} mentions “{slip}”, which Tiffin mustn't see. Please reword it."
}

fn Scene.expect_refusal(self, what: Str, slip: Str) {
  expect @send() fails e and e.message == refusal(what, slip)
  expect [@al, @tess].all(it => it.send(Server.charges.of_month(none)).charges.is_empty())
}

// ## Plurals

test "a note isn't sent with the singular or the plural of a rival's recipe" {
  (recipe, note) = each(
    ("Fish cakes", "Fish cake residue"),
    ("Sausage and mash", "Sausages and mash burnt on"),
    ("Sausages and mash", "Sausage and mash burnt on"),
    ("Stuffed tomatoes", "Stuffed tomato residue"),
    ("Beef curry", "After the beef curries"),
    ("Beef curries", "After the beef curry"),
    ("Shepherd's pie", "Shepherd pie residue"),
  )

  play(() => Scene(note, alders: recipe).expect_refusal("The note “{note}”", recipe))
}

test "nor is a line's name or an answer" {
  play(() => {
    scene = Scene(none)
    scene.name_line("Fish cake line")
    scene.expect_refusal("The line's name", "Fish cakes")
    scene.name_line("Line 1")
    scene.send()
    expect scene.statements().map(it => it.version.bill.charge) == [168.75, 281.25]

    scene.ask()
    expect scene.answer("The fish cake run left residue") fails e
      and e.message == refusal("Your answer", "Fish cakes")
    scene.answer("An allergen changeover")
    expect scene.statements()[1].history[2..].map(it => copy it.act)
      == [:answered("An allergen changeover")]
  })
}

test "a note is sent if it only has a word that a rival's name could be mistaken for" {
  (rival, note) = each(
    ("Casa Verde", "Fish allergen"),
    ("Andes", "Rinsed and swabbed"),
    ("M&S", "Hose 3 m from the drain"),
    ("Hot Pot", "Hot spot in the kettle"),
  )

  play(() => {
    scene = Scene(note)
    _ = scene.pat.send(Server.brands.add(rival))
    scene.send()
    expect scene.notes_read() == [note, note]
  })
}

test "two brands whose recipes differ by a plural may each read either" {
  note = each("Fish cake residue", "Fish cakes residue")
  play(() => {
    scene = Scene(note, tiffins: "Fish cake")
    scene.send()
    expect scene.notes_read() == [note, note]
  })
}

// ## Emoji

const warning = "\u{26a0}\u{fe0f}"

test "a note isn't sent with an emoji beside a rival's name or recipe" {
  (recipe, note, slip) = each(
    ("Fish cakes", "{warning}Alder run", "Alder"),
    ("Fish cakes", "\u{2139}\u{fe0f}Alder run", "Alder"),
    ("Fish cakes", "{warning}Fish cakes residue", "Fish cakes"),
    ("Beef chili \u{1f336}\u{fe0f}", "Beef chili residue", "Beef chili \u{1f336}\u{fe0f}"),
  )

  play(() => Scene(note, alders: recipe).expect_refusal("The note “{note}”", slip))
}

test "nor is a recipe" {
  recipe = "\u{2b50}\u{fe0f}Alder korma"
  play(() => Scene(none, tiffins: recipe).expect_refusal("The recipe “{recipe}”", "Alder"))
}

test "an innocent note is sent with its emoji, and an answer that names a rival isn't" {
  play(() => {
    note: Text = "{warning}Swab test failed"
    scene = Scene(note)
    scene.send()
    expect scene.notes_read() == [note, note]

    scene.ask()
    expect scene.answer("{warning}Alder ran first") fails e
      and e.message == refusal("Your answer", "Alder")
    expect scene.statements()[1].status is :questioned
  })
}
