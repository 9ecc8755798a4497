// Buyers read a planner's answers, notes and reasons, the line's name and their own recipes, so a
// slip there could give away another brand. This catches a name that's spelled out, but not a hint
// or a misspelling.
import calls
import text_search
import unicode
import server/backend { Staff }
import ../share/work { Run }
import ./access
import ./billing
import ./state { Day, State }

// Every brand's name, and every recipe on any day or amendment.
pub type Screen { brands: Map<Text, Name>, recipes: List<Name> }

// This reads all the days, so make just one for a call.
pub fn Screen.new(db: State, planner: Staff) -> Screen {
  var brands = Map<Text, Name>(), runs = Set<Run>()
  for id, brand in access.brands(db, planner) { brands[id] = Name(id, brand.name) }
  for row in db.days.all() {
    for step in access.read_as_planner(planner, row.value()).sheet.steps {
      if step.work is :run(run) { runs.add(run) }
    }
  }

  var recipes = List<Name>()
  for run in runs { recipes.push(Name(run.brand_id, run.recipe)) }
  Screen { brands, recipes }
}

// Refuses `text` if it names another brand, or one of their recipes. `what` says what the text is,
// as in "Your answer".
pub fn Screen.check_text(self, saved: Day, brand_id: Str, what: Str, text: Str) {
  if @slip_in(saved, brand_id, text) is some(slip) { @refuse(brand_id, what, slip) }
}

// Does `check_text` for each brand, but looks just once for the names that aren't there.
pub fn Screen.check_for_all(self, saved: Day, brand_ids: [Text], what: Str, text: Str) {
  words = words_of(text)
  recipes = @recipes.filter(recipe => recipe.is_in(words))
  if recipes.is_empty() and not @brands.any((_, name) => name.is_in(words)) { return }
  narrowed = Screen { brands: @brands, recipes }
  for brand_id in brand_ids { narrowed.check_text(saved, brand_id, what, text) }
}

pub fn Screen.check_line(self, saved: Day, brand_id: Str) {
  slip = @slip_in(saved, brand_id, saved.heading.line) else return
  advice = if saved.amends is none {
    reword
  } else {
    "It can't be changed, so that brand can't be added."
  }

  @refuse(brand_id, "The line's name", slip, advice)
}

// Two brands may cook the same dish, so a recipe is only refused if it names another brand.
pub fn Screen.check_recipe(self, brand_id: Str, recipe: Str) {
  if @rival_in(recipe, brand_id) is some(slip) { @refuse(brand_id, "The recipe “{recipe}”", slip) }
}

const reword = "Please reword it."

fn Screen.refuse(self, brand_id: Str, what: Str, slip: Str, advice: Str = reword) {
  reader = @brands[brand_id].text
  fail calls.invalid("{what} mentions “{slip}”, which {reader} mustn't see. {advice}")
}

fn Screen.slip_in(self, saved: Day, brand_id: Str, text: Str) -> Text? {
  if @rival_in(text, brand_id) is some(name) { return name }
  @recipe_in(text, brand_id, billing.recipes_of(saved.sheet.steps, brand_id))
}

// Casa Verde may read its own name, even if it has a rival called Verde.
fn Screen.rival_in(self, text: Str, brand_id: Str) -> Text? {
  words = words_of(text)
  own_spans = @brands[brand_id].spans_in(words, endings: [""])
  for id, rival in @brands {
    if id == brand_id { continue }
    for span in rival.spans_in(words) {
      if not own_spans.any(own => own.from <= span.from and span.to <= own.to) { return rival.text }
    }
  }

  none
}

// A recipe that's part of one of the brand's own, or of its name, is no secret from it.
fn Screen.recipe_in(self, text: Str, brand_id: Str, own_recipes: [Text]) -> Text? {
  words = words_of(text)
  own_names = (own_recipes + [@brands[brand_id].text]).map(name => words_of(name))
  @recipes.first_where(recipe => {
    recipe.brand_id != brand_id
      and recipe.is_in(words)
      and not own_names.any(it => recipe.is_in(it))
  })?.text
}

// Cuts `text` short of the first brand that it names, so "Pat (Alder account)" gives "Pat". Returns
// none if that leaves nothing.
pub fn before_any_brand(db: State, planner: Staff, text: Str) -> Text? {
  words = words_of(text)
  spans = access.brands(db, planner)
    .map((id, brand) => Name(id, brand.name))
    .flat_map(name => name.spans_in(words))
  first = spans.map(span => span.from).min() else return text

  var kept = unicode.words(text)
  while words_of(kept.join(" ")).size > first { _ = kept.pop() }
  if first == 0 or kept.is_empty() { none } else { kept.join(" ") }
}

// ## Finding a name

// `text` is how it was entered, and `letters` is what's looked for.
data Name { brand_id: Text, text: Text, letters: Text }

fn Name.new(brand_id: Str, text: Str) -> Name {
  Name { brand_id, text, letters: words_of(text).join("") }
}

// The words from one position up to another.
data Span { from: Int, to: Int }

const plural_endings: List<Text> = ["", "s", "es"]

fn Name.is_in(self, words: [Text]) -> Bool { not @spans_in(words).is_empty() }

// Finds each row of whole words that spells the name, however it's broken up.
fn Name.spans_in(self, words: [Text], endings: [Text] = plural_endings) -> List<Span> {
  var spans = List<Span>()
  if @letters.is_empty() { return spans }
  for from in 0..words.size {
    var rest: Str = @letters
    for at in from..words.size {
      if words[at].strip_prefix(rest) is some(ending) and endings.has(ending) {
        spans.push(Span { from, to: at + 1 })
        break
      }

      rest = rest.strip_prefix(words[at]) else break
    }
  }

  spans
}

// Leaves out case, accents and punctuation.
fn words_of(text: Str) -> List<Text> {
  var words = List<Text>(), previous: Char = ' '
  for next in text_search.fold(text).chars {
    if unicode.is_word_char(next) {
      if is_break(previous, next) { words.push("") }
      words[words.size - 1].push_char(next)
    }

    previous = next
  }

  words
}

// A number is a word of its own. So is each wide character, as Chinese and Japanese have no spaces.
fn is_break(previous: Char, next: Char) -> Bool {
  not unicode.is_word_char(previous)
    or unicode.is_digit(previous) != unicode.is_digit(next)
    or max(unicode.char_width(previous), unicode.char_width(next)) > 1
}
