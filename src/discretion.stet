// Buyers read a planner's answers, notes and reasons, the line's name and their own recipes, so a
// slip there could give away another brand. This catches a name that's spelled out, but not a hint
// or a misspelling.
import calls
import unicode
import server/backend { Staff }
import ../share/work { Run }
import ./access
import ./billing
import ./name_search { Name, words_of }
import ./state { Day, State }

// Every brand's name, and every recipe on any day or amendment.
pub type Screen { brands: Map<Text, Name>, recipes: List<Recipe> }

data Recipe { brand_id: Text, name: Name }

// This reads all the days, so make just one for a call.
pub fn Screen.new(db: State, planner: Staff) -> Screen {
  var brands = Map<Text, Name>(), runs = Set<Run>()
  for id, brand in access.brands(db, planner) { brands[id] = Name(brand.name) }
  for row in db.days.all() {
    for step in access.read_as_planner(planner, row.value()).sheet.steps {
      if step.work is :run(run) { runs.add(run) }
    }
  }

  var recipes = List<Recipe>()
  for run in runs {
    recipes.push(Recipe { brand_id: run.brand_id, name: Name(run.recipe) })
  }

  Screen { brands, recipes }
}

// Refuses `text` if it names another brand, or one of their recipes. `what` says what the text is,
// as in "Your answer".
pub fn Screen.check_text(self, saved: Day, brand_id: Str, what: Str, text: Str) {
  if @slip_in(saved, brand_id, text) is some(slip) { @refuse(brand_id, what, slip) }
}

// Does `check_text` for each brand, but looks just once for the names that aren't there.
pub fn Screen.check_for_all(self, saved: Day, brand_ids: [Text], what: Str, text: Str) {
  words = words_of(text)
  recipes = @recipes.filter(recipe => recipe.name.is_in(words))
  if recipes.is_empty() and not @brands.any((_, name) => name.is_in(words)) { return }
  narrowed = Screen { brands: @brands, recipes }
  for brand_id in brand_ids { narrowed.check_text(saved, brand_id, what, text) }
}

pub fn Screen.check_line(self, saved: Day, brand_id: Str) {
  slip = @slip_in(saved, brand_id, saved.heading.line) else return
  advice = if saved.amends is none {
    reword
  } else {
    "It can't be changed, so that brand can't be added."
  }

  @refuse(brand_id, "The line's name", slip, advice)
}

// Two brands may cook the same dish, so a recipe is only refused if it names another brand.
pub fn Screen.check_recipe(self, brand_id: Str, recipe: Str) {
  if @rival_in(recipe, brand_id) is some(slip) { @refuse(brand_id, "The recipe “{recipe}”", slip) }
}

const reword = "Please reword it."

fn Screen.refuse(self, brand_id: Str, what: Str, slip: Str, advice: Str = reword) {
  reader = @brands[brand_id].as_entered
  fail calls.invalid("{what} mentions “{slip}”, which {reader} mustn't see. {advice}")
}

fn Screen.slip_in(self, saved: Day, brand_id: Str, text: Str) -> Text? {
  if @rival_in(text, brand_id) is some(name) { return name }
  @recipe_in(text, brand_id, billing.recipes_of(saved.sheet.steps, brand_id))
}

// Casa Verde may read its own name, even if it has a rival called Verde. A plural of its name
// excuses nothing, since that could be just what a rival is called.
fn Screen.rival_in(self, text: Str, brand_id: Str) -> Text? {
  words = words_of(text)
  own = @brands[brand_id]
  for id, rival in @brands {
    if id != brand_id and rival.is_in_apart_from(own, words) { return rival.as_entered }
  }

  none
}

// A recipe that's part of one of the brand's own, or of its name, is no secret from it.
fn Screen.recipe_in(self, text: Str, brand_id: Str, own_recipes: [Text]) -> Text? {
  words = words_of(text)
  own_names = (own_recipes + [@brands[brand_id].as_entered]).map(name => words_of(name))
  @recipes.first_where(recipe => {
    recipe.brand_id != brand_id
      and recipe.name.is_in(words)
      and not own_names.any(it => recipe.name.is_in(it))
  })?.name.as_entered
}

// Cuts `text` short of the first brand that it names, so "Pat (Alder account)" gives "Pat". Returns
// none if that leaves nothing.
pub fn before_any_brand(db: State, planner: Staff, text: Str) -> Text? {
  words = words_of(text)
  positions = access.brands(db, planner)
    .map((_, brand) => Name(brand.name))
    .filter_map(name => name.position_in(words))
  first = positions.min() else return text

  var kept = unicode.words(text)
  while words_of(kept.join(" ")).size > first { _ = kept.pop() }
  if first == 0 or kept.is_empty() { none } else { kept.join(" ") }
}

test "a brand may be told its own names, but not a rival's longer one" {
  var screen = Screen { brands: Map(), recipes: [] }
  screen.brands["own"] = Name("Tiffin")
  for recipe in ["Lasagna", "Beef lasagna"] {
    screen.recipes.push(Recipe { brand_id: "rival", name: Name(recipe) })
  }

  expect screen.recipe_in("Your beef lasagna", "own", ["Beef lasagna"]) is none
  expect screen.recipe_in("Their beef lasagna", "own", ["Lasagna"]) == "Beef lasagna"
}
