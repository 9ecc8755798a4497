import ./helpers { sample_sheet }

test "a brand with two runs is charged once" {
  expect sample_sheet().brand_ids() == ["alder", "tiffin"]
  expect sample_sheet().charge("tiffin") == some(375)
    and sample_sheet().charge("alder") == some(225)
  expect sample_sheet().charge("verde") is none
}

test "a brand's figure goes with its last run, and not before" {
  whole = sample_sheet()
  expect whole.with_steps(whole.steps[1..]).charge("tiffin") == some(375)
  expect whole.with_steps(whole.steps[3..]).charge("tiffin") is none
  expect whole.with_steps(whole.steps[3..]).charge("alder") == some(300)
}

test "a sheet is complete once it has a run, and a figure for each brand" {
  expect sample_sheet().is_complete()
  expect not Sheet {}.is_complete()
  var stand_alone = Map<Text, Cost>()
  stand_alone["alder"] = 300
  expect not Sheet { ..sample_sheet(), stand_alone }.is_complete()
}
