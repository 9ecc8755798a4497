import ../share/names { Note }
import ../share/work { Cleaning, CleaningKind, Run, Work }

pub fn run(brand_id: Str, recipe: Str) -> Work { :run(Run { brand_id, recipe }) }

pub fn cleaning(kind: CleaningKind, cost: Cost, note: Note? = none) -> Work {
  :cleaning(Cleaning { kind, cost, note })
}

// $600 of cleaning, against stand-alone costs of $800.
pub fn sample_sheet() -> Sheet {
  var steps = List<Step>(), stand_alone = Map<Text, Cost>()
  for i, done in [
    run("tiffin", "Korma"),
    cleaning(:rinse, 100),
    run("tiffin", "Dal"),
    run("alder", "Fish pie"),
    cleaning(:full_wash, 500),
  ] {
    steps.push(Step { id: "{i}", work: done })
  }

  stand_alone["tiffin"] = 500
  stand_alone["alder"] = 300
  Sheet { steps, stand_alone }
}

test "a brand with two runs is charged once" {
  expect sample_sheet().brand_ids() == ["alder", "tiffin"]
  expect sample_sheet().charge("tiffin") == some(375)
    and sample_sheet().charge("alder") == some(225)
  expect sample_sheet().charge("verde") is none
}

test "a brand's figure goes with its last run, and not before" {
  whole = sample_sheet()
  expect whole.with_steps(whole.steps[1..]).charge("tiffin") == some(375)
  expect whole.with_steps(whole.steps[3..]).charge("tiffin") is none
  expect whole.with_steps(whole.steps[3..]).charge("alder") == some(300)
}

test "a sheet is complete once it has a run, and a figure for each brand" {
  expect sample_sheet().is_complete()
  expect not Sheet {}.is_complete()
  var stand_alone = Map<Text, Cost>()
  stand_alone["alder"] = 300
  expect not Sheet { ..sample_sheet(), stand_alone }.is_complete()
}
