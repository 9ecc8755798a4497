// How a name may be written and still be found. screening.tests has who may read which.
import ./spellings { Beside, every_emoji, Parts, Setting, with_word_ends, written }

fn mentions(text: Str, name: Str) -> Bool { Name(name).is_in(words_of(text)) }

// Whether `text` is kept from a brand called `reader`, which has one rival.
fn names_rival(text: Str, rival: Str, reader: Str = "Tiffin") -> Bool {
  Name(rival).is_in_apart_from(Name(reader), words_of(text))
}

test "a name is found however it's written, but not inside another word" {
  expect mentions(each("It was ALDER's run.", "Alder’s", "(alder)"), "Alder")
  expect mentions("after the creme-brulee", "Crème  brûlée")
  expect not mentions("Ask Calderon.", "Alder")
  expect not mentions("?", "!")
}

test "a plural is found at an apostrophe, in words that are run together, and on a short name" {
  (one, other) = each(
    ("Shepherd's pie", "shepherdpie"),
    ("Shepherd's pie", "shepherds' pies"),
    ("Wendy's", "wendies"),
    ("Meatballs marinara", "meat ball marinara"),
    ("Mangos in syrup", "mangoes in syrup"),
  )

  expect mentions(one, other) and mentions(other, one)
  expect mentions("Two BJs", "BJ") and not mentions("BJ", "BJs") and not mentions("Al", "Al's")
}

test "only a brand's name as it's entered excuses a rival's that differs by a plural" {
  expect not names_rival("Alder ran", "Alders", reader: "Alder")
  expect names_rival(each("Alders ran", "Alder's ran"), each("Alders", "Alder's"), reader: "Alder")
  expect not names_rival("Alders ran", "Alder", reader: "Alders")
  expect names_rival("Alder ran", "Alder", reader: "Alders")
  expect not names_rival("Casa Verde's run", each("Verde", "Casas Verde"), reader: "Casa Verde")
}

test "the longest name, with a plural on every word, isn't searched for in every combination" {
  expect not mentions("pies ".repeat(400), "{"pie ".repeat(19)}tin")
}

test "a name is found with any of its words in the singular or the plural, and no other is" (
  drawn: Parts,
  setting: Setting,
) {
  parts = with_word_ends(drawn)
  (entered, typed) = (written(parts, it => it.entered), written(parts, it => it.typed))
  text: Text = "{setting.before}{typed}{if setting is :plural { " ran" } else { setting.after }}"
  expect names_rival(text, entered)
  expect not names_rival("After Nueva {entered} ran", typed, reader: "Nueva {entered}")
  expect not names_rival(text, "{entered} bake") and not names_rival("{typed}ry", entered)
}

test "no emoji hides a name, or makes one of another text, whichever of them it's in" {
  beside = each(Beside.all)
  for emoji in every_emoji() {
    (plain, marked) = (beside.pattern.replace("*", " "), beside.pattern.replace("*", emoji))
    expect names_rival("After{emoji}{marked}{emoji}ran", "Villa Rosa")
    expect names_rival("After Villa Rosa ran", marked)
    expect not names_rival("Nueva {marked}", "Rosa", reader: "Nueva {plain}")
    expect not names_rival("Nueva {plain}", "Rosa", reader: "Nueva {marked}")
    expect not names_rival("Villa {emoji} Roja", marked)
  }
}
