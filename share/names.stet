// The names that people type. A form shows the message that follows each `where`.
import unicode

pub type UserName = Text
  where not it.is_blank() and it.char_count() <= 100, "Enter a name of up to 100 characters."

pub type BrandName = Text
  where not it.is_blank() and it.char_count() <= 60, "Enter a name of up to 60 characters."

pub type Recipe = Text
  where not it.is_blank() and it.char_count() <= 80, "Enter a recipe of up to 80 characters."

pub type LineName = Text
  where not it.is_blank() and it.char_count() <= 40, "Name the line, in up to 40 characters."

pub type Message = Text
  where not it.is_blank() and it.char_count() <= 2_000, "Write a message of up to 2,000 characters."

// Why a cleaning was needed. The spaces around it don't count, since they're dropped as it's saved.
pub type Note = Text where fits_note(unicode.trim(it)), "Write one line of up to 120 characters."

fn fits_note(text: Str) -> Bool {
  for next in text.chars {
    if next is '\n'..='\r' | '\u{85}' | '\u{2028}' | '\u{2029}' { return false }
  }

  text.char_count() <= 120
}
