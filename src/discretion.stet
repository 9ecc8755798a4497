// Buyers read a planner's answers and the line's name, so a slip there could give away another
// brand. This catches a name that's spelled out. It can't catch a hint or a misspelling.
import calls
import text_search
import unicode
import server/backend { Staff }
import ./access
import ./billing
import ./state { Day, State }

// Refuses `text` if it names another brand, or a recipe that one ran on this day. `what` says what
// the text is, as in "Your answer".
pub fn check_text(db: State, planner: Staff, saved: Day, brand_id: Str, what: Str, text: Str) {
  reader = access.brand(db, planner, brand_id).name
  own_names = billing.recipes_of(saved.sheet.steps, brand_id) + [Text(reader)]
  all_names = access.brands(db, planner).map((_, brand) => Text(brand.name))
    + saved.sheet.steps.filter_map(step => step.run().map(run => Text(run.recipe)))

  if first_slip(text, all_names, own_names) is some(name) {
    fail calls.invalid("{what} mentions “{name}”, which {reader} mustn't see. Please reword it.")
  }
}

// A name that's part of one of the brand's own is no secret from it.
fn first_slip(text: Str, all_names: [Text], own_names: [Text]) -> Text? {
  all_names.first_where(
    name => mentions(text, name) and not own_names.any(own => mentions(own, name))
  )
}

// Compares whole words, without regard to case, accents or punctuation.
fn mentions(text: Str, name: Str) -> Bool {
  wanted = spaced_words(name)
  not wanted.is_blank() and spaced_words(text).contains(wanted)
}

fn spaced_words(text: Str) -> Text {
  folded = text_search.fold(text)
  words = unicode
    .split_where(folded, c => not unicode.is_word_char(c))
    .filter(word => not word.is_empty())
  " {words.join(" ")} "
}
