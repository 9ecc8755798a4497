// Buyers read a planner's answers, notes and reasons, the line's name and their own recipes, so a
// slip there could give away another brand. Each is screened here as it's sent, and refused if it
// spells out a rival's name or recipe. A hint or a misspelling gets through.
import calls
import server/backend { Staff }
import ../share/work { Run }
import ./access
import ./billing { Bill }
import ./name_search { Name, Word, words_of }
import ./state { Day, State }

// Refuses a whole sending if any of `bills`, which are by brand id, would give a rival away.
pub fn check_sending(db: State, planner: Staff, saved: Day, bills: Map<Text, Bill>) {
  watchlist = Watchlist(db, planner)
  if saved.amends?.amendment.reason is some(reason) {
    watchlist.check_for_all(saved, bills.keys(), "The reason", reason)
  }

  // A brand that has been taken off the day is sent none of its notes.
  readers = bills.keys().filter(id => not bills[id].notes.is_empty())
  for listed in billing.notes_of(saved.sheet.steps) {
    watchlist.check_for_all(saved, readers, "The note “{listed.note}”", listed.note)
  }

  line = words_of(saved.heading.line)
  advice = if saved.amends is none {
    reword
  } else {
    "It can't be changed, so that brand can't be added."
  }

  for brand_id, _ in bills {
    if not has_final_line(db, saved, brand_id) {
      watchlist.check(saved, brand_id, "The line's name", line, advice)
    }

    // Two brands may cook the same dish, so a recipe is only refused if it names another brand.
    for recipe in billing.recipes_of(saved.sheet.steps, brand_id) {
      slip = watchlist.rival_in(words_of(recipe), brand_id) else continue
      watchlist.refuse(brand_id, "The recipe “{recipe}”", slip, reword)
    }
  }
}

pub fn check_answer(db: State, planner: Staff, saved: Day, brand_id: Str, reply: Str) {
  Watchlist(db, planner).check(saved, brand_id, "Your answer", words_of(reply), reword)
}

const reword = "Please reword it."

// Whether this is an amendment, and the brand has already been sent its line's name for the day.
// That can't be reworded, so screening it again could only keep the brand from its adjustment.
fn has_final_line(db: State, saved: Day, brand_id: Str) -> Bool {
  day_id = saved.amends?.amendment.day_id else return false
  db.statements.has((brand_id, day_id))
    or db.statements.count_by(it => it.adjusts, (brand_id, day_id)) > 0
}

// ## What a brand may read

// Every brand's name, by its id, and every recipe on any day or amendment.
data Watchlist { brands: Map<Text, Name>, recipes: List<Recipe> }

data Recipe { brand_id: Text, name: Name }

// This reads all the days, so make just one for a call.
fn Watchlist.new(db: State, planner: Staff) -> Watchlist {
  var brands = Map<Text, Name>(), runs = Set<Run>()
  for id, brand in access.brands(db, planner) { brands[id] = Name(brand.name) }
  for row in db.days.all() {
    for step in access.read_as_planner(planner, row.value()).sheet.steps {
      if step.work is :run(run) { runs.add(run) }
    }
  }

  var recipes = List<Recipe>()
  for run in runs {
    recipes.push(Recipe { brand_id: run.brand_id, name: Name(run.recipe) })
  }

  Watchlist { brands, recipes }
}

// Refuses `text` if it names another brand, or one of their recipes. `what` says what the text is,
// as in "Your answer".
fn Watchlist.check(self, saved: Day, brand_id: Str, what: Str, text: [Word], advice: Str) {
  if @rival_in(text, brand_id) is some(name) { @refuse(brand_id, what, name, advice) }
  own_recipes = billing.recipes_of(saved.sheet.steps, brand_id)
  if @recipe_in(text, brand_id, own_recipes) is some(name) { @refuse(brand_id, what, name, advice) }
}

// Does `check` for each brand, but looks just once for the names that aren't there.
fn Watchlist.check_for_all(self, saved: Day, brand_ids: [Text], what: Str, typed: Str) {
  text = words_of(typed)
  recipes = @recipes.filter(recipe => recipe.name.is_in(text))
  if recipes.is_empty() and not @brands.any((_, name) => name.is_in(text)) { return }
  narrowed = Watchlist { brands: @brands, recipes }
  for brand_id in brand_ids { narrowed.check(saved, brand_id, what, text, reword) }
}

// Casa Verde may read its own name, even if it has a rival called Verde.
fn Watchlist.rival_in(self, text: [Word], brand_id: Str) -> Text? {
  own = @brands[brand_id]
  for id, rival in @brands {
    if id != brand_id and rival.is_in_apart_from(own, text) { return rival.as_entered }
  }

  none
}

// A recipe that's part of one of the brand's own, or of its name, is no secret from it.
fn Watchlist.recipe_in(self, text: [Word], brand_id: Str, own_recipes: [Text]) -> Text? {
  own_names = (own_recipes + [@brands[brand_id].as_entered]).map(name => words_of(name))
  @recipes.first_where(recipe => {
    recipe.brand_id != brand_id
      and recipe.name.is_in(text)
      and not own_names.any(it => recipe.name.is_in(it))
  })?.name.as_entered
}

fn Watchlist.refuse(self, brand_id: Str, what: Str, slip: Str, advice: Str) {
  reader = @brands[brand_id].as_entered
  fail calls.invalid("{what} mentions “{slip}”, which {reader} mustn't see. {advice}")
}
