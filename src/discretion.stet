// Buyers read a planner's answers, the line's name and their own recipes, so a slip there could
// give away another brand. This catches a name that's spelled out, but not a hint or a misspelling.
import calls
import text_search
import unicode
import server/backend { Staff }
import ../share/work { Run }
import ./access
import ./billing
import ./state { Day, State }

// `words` is what's looked for, and `text` is how it was entered.
data Name { brand_id: Text, text: Text, words: Text }

fn Name.new(brand_id: Str, text: Str) -> Name { Name { brand_id, text, words: spaced_words(text) } }

// Every brand's name, and every recipe on any day.
pub type Screen { brands: Map<Text, Name>, recipes: List<Name> }

// This reads all the days, so make just one for a call.
pub fn Screen.new(db: State, planner: Staff) -> Screen {
  var brands = Map<Text, Name>(), runs = Set<Run>()
  for id, brand in access.brands(db, planner) { brands[id] = Name(id, brand.name) }
  for row in db.days.all() {
    for step in access.read_as_planner(planner, row.value()).sheet.steps {
      if step.work is :run(run) { runs.add(run) }
    }
  }

  var recipes = List<Name>()
  for run in runs { recipes.push(Name(run.brand_id, run.recipe)) }
  Screen { brands, recipes }
}

// Refuses `text` if it names another brand, or one of their recipes. `what` says what the text is,
// as in "Your answer".
pub fn Screen.check_text(self, saved: Day, brand_id: Str, what: Str, text: Str) {
  @check_for_brands(brand_id, what, text)
  own_names = billing.recipes_of(saved.sheet.steps, brand_id) + [@brands[brand_id].text]
  if first_slip(text, @recipes, brand_id, own_names) is some(slip) { @refuse(brand_id, what, slip) }
}

// Two brands may cook the same dish, so a recipe is only refused if it names another brand.
pub fn Screen.check_recipe(self, brand_id: Str, recipe: Str) {
  @check_for_brands(brand_id, "The recipe “{recipe}”", recipe)
}

fn Screen.check_for_brands(self, brand_id: Str, what: Str, text: Str) {
  if first_slip(text, @brands.values(), brand_id, [@brands[brand_id].text]) is some(slip) {
    @refuse(brand_id, what, slip)
  }
}

fn Screen.refuse(self, brand_id: Str, what: Str, slip: Str) {
  reader = @brands[brand_id].text
  fail calls.invalid("{what} mentions “{slip}”, which {reader} mustn't see. Please reword it.")
}

// A name that's part of one of the brand's own is no secret from it.
fn first_slip(text: Str, names: [Name], brand_id: Str, own_names: [Text]) -> Text? {
  words = spaced_words(text)
  names.first_where(name => {
    name.brand_id != brand_id
      and name.is_in(words)
      and not own_names.any(own => name.is_in(spaced_words(own)))
  })?.text
}

// Compares whole words, without regard to case, accents or punctuation.
fn Name.is_in(self, words: Str) -> Bool { not @words.is_blank() and words.contains(@words) }

fn spaced_words(text: Str) -> Text {
  folded = text_search.fold(text)
  words = unicode
    .split_where(folded, c => not unicode.is_word_char(c))
    .filter(word => not word.is_empty())
  " {words.join(" ")} "
}
