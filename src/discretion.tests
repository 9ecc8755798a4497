import calls { Edit }
import server/scenarios
import ./helpers { heading, run, send_day, with_figures, with_statements }
import ./main { play }
import ./brands

fn mentions(text: Str, name: Str) -> Bool { Name("rival", name).is_in(words_of(text)) }

// Whether `text` is kept from a brand called `reader`, which has one rival.
pub fn names_rival(text: Str, rival: Str, reader: Str = "Tiffin") -> Bool {
  brands = Map.of([Name("own", reader), Name("rival", rival)], name => (name.brand_id, name))
  Screen { brands, recipes: [] }.rival_in(text, "own") is not none
}

test "a name is found however it's written, but not inside another word" {
  expect mentions(each("It was ALDER's run.", "Alder’s", "(alder)"), "Alder")
  expect mentions("after the creme-brulee", "Crème  brûlée")
  expect not mentions("Ask Calderon.", "Alder")
  expect not mentions("?", "!")
}

test "a plural is found at an apostrophe, in words that are run together, and on a short name" {
  (one, other) = each(
    ("Shepherd's pie", "shepherdpie"),
    ("Shepherd's pie", "shepherds' pies"),
    ("Wendy's", "wendies"),
    ("Meatballs marinara", "meat ball marinara"),
    ("Mangos in syrup", "mangoes in syrup"),
  )

  expect mentions(one, other) and mentions(other, one)
  expect mentions("Two BJs", "BJ") and not mentions("BJ", "BJs") and not mentions("Al", "Al's")
}

test "only a brand's name as it's entered excuses a rival's that differs by a plural" {
  expect not names_rival("Alder ran", "Alders", reader: "Alder")
  expect names_rival(each("Alders ran", "Alder's ran"), each("Alders", "Alder's"), reader: "Alder")
  expect not names_rival("Alders ran", "Alder", reader: "Alders")
  expect names_rival("Alder ran", "Alder", reader: "Alders")
  expect not names_rival("Casa Verde's run", each("Verde", "Casas Verde"), reader: "Casa Verde")
}

test "the longest name, with a plural on every word, isn't searched for in every combination" {
  expect not mentions("pies ".repeat(400), "{"pie ".repeat(19)}tin")
}

test "a brand may be told its own names, but not a rival's longer one" {
  screen = Screen {
    brands: Map.of([Name("own", "Tiffin")], name => (name.brand_id, name)),
    recipes: [Name("rival", "Lasagna"), Name("rival", "Beef lasagna")],
  }

  expect screen.recipe_in("Your beef lasagna", "own", ["Beef lasagna"]) is none
  expect screen.recipe_in("Their beef lasagna", "own", ["Lasagna"]) == "Beef lasagna"
}

test "an answer that names another brand or its recipe isn't sent" with scenarios {
  play(() => {
    (factory, friday) = with_statements()
    factory.tess.ask(friday, "Was it Alder?")
    expect friday.answer(factory.tiffin, "Yes, alder.") fails e
      and e.message == "Your answer mentions “Alder”, which Tiffin mustn't see. Please reword it."
    expect friday.answer(factory.tiffin, "A fish pie ran last.") fails e
      and e.message.contains("“Fish pie”")
    friday.answer(factory.tiffin, "Tiffin's korma has nuts.")
  })
}

test "a day isn't sent if its line is named after a brand" with scenarios {
  play(() => {
    (_, friday) = with_figures()
    friday.set_heading(heading("2027-02-26", "Alder line"))
    expect friday.send() fails e and e.message.starts_with("The line's name mentions “Alder”")
  })
}

test "an answer doesn't name what a rival ran the day before" with scenarios {
  play(() => {
    (factory, friday) = with_statements()
    _ = send_day(factory.pat, heading("2027-02-25"), [(factory.alder, "Lamb tagine", 90)], 60)
    factory.tess.ask(friday)
    expect friday.answer(factory.tiffin, "The line still had lamb tagine on it.") fails e
      and e.message.contains("“Lamb tagine”")
  })
}

test "a day isn't sent if a brand's recipe names a rival" with scenarios {
  play(() => {
    (factory, friday) = with_figures()
    friday.add([run(factory.tiffin, "Alder stew")])
    expect friday.send() fails e
      and e.message
        == "The recipe “Alder stew” mentions “Alder”, which Tiffin mustn't see. Please reword it."
  })
}

test "a rival's name isn't let through for its spacing, a plural, or being part of the reader's"
    with scenarios {
  play(() => {
    (factory, friday) = with_statements()
    _ = factory.pat.send(Server.brands.add("Verde"))
    factory.vera.ask(friday)
    (reply, slip) = each(
      ("The fish pies ran next.", "Fish pie"),
      ("See fishpie.pdf.", "Fish pie"),
      ("That was batch Alder2.", "Alder"),
      ("Verde had the line before Casa Verde.", "Verde"),
    )
    expect friday.answer(factory.verde, reply) fails e and e.message.contains("“{slip}”")
    friday.answer(factory.verde, "Casa Verde's chili stains.")
  })
}
