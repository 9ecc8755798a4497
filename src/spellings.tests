// The ways to write a name, which name_search.tests and screening.tests both draw from.
import unicode

// ## Spacing and punctuation

pub table Joint | text: Str {
  space         | " "
  nothing       | ""
  hyphen        | "-"
  apostrophe    | "’"
  soft_hyphen   | "\u{ad}"
}

pub table Setting | before: Str | after: Str {
  alone           | ""          | ""
  in_words        | "After "    | " ran."
  owning          | "It was "   | "'s turn"
  plural          | "The "      | "s ran"
  numbered        | "Batch 7"   | "2"
  in_address      | "jo@"       | ".com"
  in_japanese     | "昨日は"    | "でした"
}

// ## Singular or plural

// There's a row for each way of making a plural.
pub table Noun | singular: Str | plural: Str {
  cake         | "cake"        | "cakes"
  pie          | "pie"         | "pies"
  cookie       | "cookie"      | "cookies"
  tray         | "tray"        | "trays"
  taco         | "taco"        | "tacos"
  crepe        | "crêpe"       | "crêpes"
  curry        | "curry"       | "curries"
  fry          | "fry"         | "fries"
  bass         | "bass"        | "basses"
  mix          | "mix"         | "mixes"
  fizz         | "fizz"        | "fizzes"
  peach        | "peach"       | "peaches"
  dish         | "dish"        | "dishes"
  tomato       | "tomato"      | "tomatoes"
}

// How a word is written, and what follows it if it isn't the last.
pub data Spelling { is_plural: Bool, joint: Joint }

// One word of a name, as it was entered and as it's typed later.
pub data Part { noun: Noun, entered: Spelling, typed: Spelling }

pub type Parts = List<Part> where 1 <= it.size <= 4

pub fn written(parts: [Part], spelling: fn(Part) -> Spelling) -> Text {
  var text = ""
  for at, part in parts {
    text.add(if spelling(part).is_plural { part.noun.plural } else { part.noun.singular })
    if at < parts.size - 1 { text.add(spelling(part).joint.text) }
  }

  text
}

// Words that are run together both times have no end to put a plural on, so this parts them once.
pub fn with_word_ends(take parts: List<Part>) -> List<Part> {
  for edit part in parts {
    is_one_word = [part.entered, part.typed].all(it => it.joint is :nothing | :soft_hyphen)
    if is_one_word { part.typed.joint = :space }
  }

  parts
}

// ## Emoji

// What may follow an emoji's first character.
table Tail   | text: Str {
  nothing    | ""
  as_picture | "\u{fe0f}"
  as_text    | "\u{fe0e}"
  skin_tone  | "\u{1f3fd}"
  joined     | "\u{fe0f}\u{200d}\u{2642}\u{fe0f}"
  tagged     | "\u{e0067}\u{e0062}\u{e007f}"
}

// Every character that Unicode calls an emoji, with each tail. A digit, # or * is only one as a
// keycap.
pub fn every_emoji() -> List<Text> {
  ranges = unicode.property_ranges("Emoji") else never
  var found = List<Text>()
  for range in ranges.chunks(2) {
    for code in range[0]..=range[1] {
      tails: List<Text> = if code < 128 {
        ["\u{fe0f}\u{20e3}", "\u{20e3}"]
      } else {
        Tail.all.map(it => Text(it.text))
      }

      for tail in tails { found.push("{Char.of(code) else never}{tail}") }
    }
  }

  found
}

// The emoji goes in place of the star.
pub table Beside | pattern: Str {
  before         | "*Villa Rosa"
  apart          | "* Villa * Rosa *"
  between        | "Villa*Rosa"
  after          | "Villa Rosa*"
  on_a_plural    | "*Villas**Rosas*"
}

pub table Emoji | text: Str {
  warning       | "\u{26a0}\u{fe0f}"
  letter        | "\u{2139}\u{fe0f}"
  keycap        | "7\u{fe0f}\u{20e3}"
  cook          | "\u{1f9d1}\u{1f3fd}\u{200d}\u{1f373}"
}
