// Buyers read a planner's answers, notes and reasons, the line's name and their own recipes, so a
// slip there could give away another brand. This catches a name that's spelled out, but not a hint
// or a misspelling.
import calls
import text_search
import unicode
import server/backend { Staff }
import ../share/work { Run }
import ./access
import ./billing
import ./plurals
import ./state { Day, State }

// Every brand's name, and every recipe on any day or amendment.
pub type Screen { brands: Map<Text, Name>, recipes: List<Name> }

// This reads all the days, so make just one for a call.
pub fn Screen.new(db: State, planner: Staff) -> Screen {
  var brands = Map<Text, Name>(), runs = Set<Run>()
  for id, brand in access.brands(db, planner) { brands[id] = Name(id, brand.name) }
  for row in db.days.all() {
    for step in access.read_as_planner(planner, row.value()).sheet.steps {
      if step.work is :run(run) { runs.add(run) }
    }
  }

  var recipes = List<Name>()
  for run in runs { recipes.push(Name(run.brand_id, run.recipe)) }
  Screen { brands, recipes }
}

// Refuses `text` if it names another brand, or one of their recipes. `what` says what the text is,
// as in "Your answer".
pub fn Screen.check_text(self, saved: Day, brand_id: Str, what: Str, text: Str) {
  if @slip_in(saved, brand_id, text) is some(slip) { @refuse(brand_id, what, slip) }
}

// Does `check_text` for each brand, but looks just once for the names that aren't there.
pub fn Screen.check_for_all(self, saved: Day, brand_ids: [Text], what: Str, text: Str) {
  words = words_of(text)
  recipes = @recipes.filter(recipe => recipe.is_in(words))
  if recipes.is_empty() and not @brands.any((_, name) => name.is_in(words)) { return }
  narrowed = Screen { brands: @brands, recipes }
  for brand_id in brand_ids { narrowed.check_text(saved, brand_id, what, text) }
}

pub fn Screen.check_line(self, saved: Day, brand_id: Str) {
  slip = @slip_in(saved, brand_id, saved.heading.line) else return
  advice = if saved.amends is none {
    reword
  } else {
    "It can't be changed, so that brand can't be added."
  }

  @refuse(brand_id, "The line's name", slip, advice)
}

// Two brands may cook the same dish, so a recipe is only refused if it names another brand.
pub fn Screen.check_recipe(self, brand_id: Str, recipe: Str) {
  if @rival_in(recipe, brand_id) is some(slip) { @refuse(brand_id, "The recipe “{recipe}”", slip) }
}

const reword = "Please reword it."

fn Screen.refuse(self, brand_id: Str, what: Str, slip: Str, advice: Str = reword) {
  reader = @brands[brand_id].text
  fail calls.invalid("{what} mentions “{slip}”, which {reader} mustn't see. {advice}")
}

fn Screen.slip_in(self, saved: Day, brand_id: Str, text: Str) -> Text? {
  if @rival_in(text, brand_id) is some(name) { return name }
  @recipe_in(text, brand_id, billing.recipes_of(saved.sheet.steps, brand_id))
}

// Casa Verde may read its own name, even if it has a rival called Verde. A plural of its name
// excuses nothing, since that could be just what a rival is called.
fn Screen.rival_in(self, text: Str, brand_id: Str) -> Text? {
  words = words_of(text)
  own_spans = @brands[brand_id].exact_spans_in(words)
  for id, rival in @brands {
    if id == brand_id { continue }
    for span in rival.spans_in(words) {
      if not own_spans.any(own => own.from <= span.from and span.to <= own.to) { return rival.text }
    }
  }

  none
}

// A recipe that's part of one of the brand's own, or of its name, is no secret from it.
fn Screen.recipe_in(self, text: Str, brand_id: Str, own_recipes: [Text]) -> Text? {
  words = words_of(text)
  own_names = (own_recipes + [@brands[brand_id].text]).map(name => words_of(name))
  @recipes.first_where(recipe => {
    recipe.brand_id != brand_id
      and recipe.is_in(words)
      and not own_names.any(it => recipe.is_in(it))
  })?.text
}

// Cuts `text` short of the first brand that it names, so "Pat (Alder account)" gives "Pat". Returns
// none if that leaves nothing.
pub fn before_any_brand(db: State, planner: Staff, text: Str) -> Text? {
  words = words_of(text)
  spans = access.brands(db, planner)
    .map((id, brand) => Name(id, brand.name))
    .flat_map(name => name.spans_in(words))
  first = spans.map(span => span.from).min() else return text

  var kept = unicode.words(text)
  while words_of(kept.join(" ")).size > first { _ = kept.pop() }
  if first == 0 or kept.is_empty() { none } else { kept.join(" ") }
}

// ## Finding a name

// `text` is how it was entered, `words` is what's looked for, and `letters` is those run together.
data Name { brand_id: Text, text: Text, words: List<Word>, letters: Text }

fn Name.new(brand_id: Str, text: Str) -> Name {
  var words = words_of(text)

  // These count on a name's last word even where they aren't regular, as in "BJs".
  if not words.is_empty() {
    edit last = words[words.size - 1]
    last.forms.append(["{last.letters()}s", "{last.letters()}es"])
  }

  Name { brand_id, text, letters: words.map(word => Text(word.letters())).join(""), words }
}

// The first of its forms is how it was written, and the rest are its singulars and plurals.
data Word { forms: List<Text> }

fn Word.letters(self) -> Str { @forms[0] }

// The words from one position up to another.
data Span { from: Int, to: Int }

// A place among some words: the position of a word, and how many of its bytes have been read.
data Place { word: Int, read: Int = 0 }

Place is Ordered

fn Name.is_in(self, words: [Word]) -> Bool { not @spans_in(words).is_empty() }

// Finds each row of whole words that spells the name, however it's broken up, and with any word in
// the singular or the plural.
fn Name.spans_in(self, words: [Word]) -> List<Span> {
  var spans = List<Span>()
  if @letters.is_empty() { return spans }

  // No plural changes the first two letters, so those rule out most rows quickly.
  opening = @letters.bytes[..min(2, @letters.size)]
  for from, word in words {
    if word.letters()[0] != opening[0]
        or place_after(words, Place { word: from }, opening) is none {
      continue
    }

    if (@exact_end(words, from) else @end_with_plurals(words, from)) is some(to) {
      spans.push(Span { from, to })
    }
  }

  spans
}

fn Name.exact_spans_in(self, words: [Word]) -> List<Span> {
  var spans = List<Span>()
  for from in 0..words.size {
    if @exact_end(words, from) is some(to) { spans.push(Span { from, to }) }
  }

  spans
}

fn Name.exact_end(self, words: [Word], from: Int) -> Int? {
  end = try place_after(words, Place { word: from }, @letters)
  if end.read == 0 { end.word } else { none }
}

// Reads the text and the name side by side. Either may have two words run together, so each has its
// words tried against the other's letters. The earliest places go first, so that none is tried
// twice and the row is the shortest.
fn Name.end_with_plurals(self, words: [Word], from: Int) -> Int? {
  var pending: List<(Place, Place)> = [(Place { word: from }, Place { word: 0 })]
  while pending.min() is some(earliest) {
    pending.retain(places => places != earliest)
    (in_text, in_name) = earliest
    if in_name.word == @words.size and in_text.read == 0 { return in_text.word }
    match_word(words, in_text, @words, in_name, (text, name) => pending.push((text, name)))
    match_word(@words, in_name, words, in_text, (name, text) => pending.push((text, name)))
  }

  none
}

// For each way that `others` go on with the rest of the word at `at`, gives the places after that
// in `words` and in `others`.
fn match_word(words: [Word], at: Place, others: [Word], other_at: Place, found: fn(Place, Place)) {
  word = words.get(at.word) else return
  for form in word.forms {
    rest = form.bytes.strip_prefix(word.letters().bytes[..at.read]) else continue
    other_end = place_after(others, other_at, rest) else continue

    // A plural's "s" isn't taken from the start of a word, so "hot spot" doesn't spell "Hot Pot".
    if other_end.read == 1 and form != word.letters() { continue }
    found(Place { word: at.word + 1 }, other_end)
    if has_detached_s(words, at.word) { found(Place { word: at.word + 2 }, other_end) }
  }
}

// "Shepherd's" is two words, and counts as a plural of the first.
fn has_detached_s(words: [Word], at: Int) -> Bool {
  words.get(at + 1)?.letters() == "s"
    and words[at].letters().char_count() >= plurals.shortest_singular
}

// Returns none unless the words go on with `letters`.
fn place_after(words: [Word], from: Place, letters: [u8]) -> Place? {
  var at = from, rest = letters
  while not rest.is_empty() {
    unread = (try words.get(at.word)).letters().bytes[at.read..]
    if unread.size > rest.size and unread.starts_with(rest) {
      return Place { word: at.word, read: at.read + rest.size }
    }

    rest = try rest.strip_prefix(unread)
    at = Place { word: at.word + 1 }
  }

  at
}

// Leaves out case, accents, punctuation and emoji.
fn words_of(text: Str) -> List<Word> {
  var words = List<Text>(), previous: Char = ' '
  for next in without_keycaps(text_search.fold(text)).chars {
    if is_in_word(next) {
      if is_break(previous, next) { words.push("") }
      words[words.size - 1].push_char(next)
    }

    previous = next
  }

  words.map(letters => Word { forms: plurals.forms_of(letters) })
}

const keycap = '\u{20e3}'

// An emoji such as 7️⃣ begins with an ordinary digit.
fn without_keycaps(take text: Text) -> Text {
  if not text.contains("{keycap}") { return text }
  var kept = ""
  for drawn in unicode.graphemes(text) {
    kept.add(if drawn[0].is_digit() and drawn.contains("{keycap}") { " " } else { drawn })
  }

  kept
}

// Unicode counts the emoji ℹ as a letter. It also counts a keycap as an accent, and likewise the
// selector that ends many emoji, which isn't drawn.
fn is_in_word(next: Char) -> Bool {
  unicode.is_word_char(next)
    and not unicode.is_default_ignorable(next)
    and next != 'ℹ'
    and next != keycap
}

// A number is a word of its own. So is each wide character, as Chinese and Japanese have no spaces.
fn is_break(previous: Char, next: Char) -> Bool {
  not is_in_word(previous)
    or unicode.is_digit(previous) != unicode.is_digit(next)
    or max(unicode.char_width(previous), unicode.char_width(next)) > 1
}
