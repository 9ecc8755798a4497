// Splits text into the words that a name is looked for in.
import text_search
import unicode

// Leaves out case, accents, punctuation and emoji. No word is empty.
pub fn split(text: Str) -> List<Text> {
  var words = List<Text>(), previous: Char = ' '
  for next in without_keycaps(text_search.fold(text)).chars {
    if is_in_word(next) {
      if is_break(previous, next) { words.push("") }
      words[words.size - 1].push_char(next)
    }

    previous = next
  }

  words
}

const keycap = '\u{20e3}'

// An emoji such as 7️⃣ begins with an ordinary digit.
fn without_keycaps(take text: Text) -> Text {
  if not text.contains("{keycap}") { return text }
  var kept = ""
  for drawn in unicode.graphemes(text) {
    kept.add(if drawn[0].is_digit() and drawn.contains("{keycap}") { " " } else { drawn })
  }

  kept
}

// Unicode counts the emoji ℹ as a letter. It also counts a keycap as an accent, and likewise the
// selector that ends many emoji, which isn't drawn.
fn is_in_word(next: Char) -> Bool {
  unicode.is_word_char(next)
    and not unicode.is_default_ignorable(next)
    and next != 'ℹ'
    and next != keycap
}

// A number is a word of its own. So is each wide character, as Chinese and Japanese have no spaces.
fn is_break(previous: Char, next: Char) -> Bool {
  not is_in_word(previous)
    or unicode.is_digit(previous) != unicode.is_digit(next)
    or max(unicode.char_width(previous), unicode.char_width(next)) > 1
}

expect split("Crème-brûlée's 2nd run") == ["creme", "brulee", "s", "2", "nd", "run"]
expect split("\u{26a0}\u{fe0f}Alder 7\u{fe0f}\u{20e3} 昨日") == ["alder", "昨", "日"]
