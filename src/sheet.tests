import ./helpers { sample_sheet }

test "a brand with two runs is charged once" {
  expect sample_sheet().brand_ids() == ["alder", "tiffin"]
  expect sample_sheet().charge("tiffin") == some(375)
    and sample_sheet().charge("alder") == some(225)
  expect sample_sheet().charge("verde") is none
}

test "a brand's figure goes with its last run, and not before" {
  whole = sample_sheet()
  expect whole.with_steps(whole.steps[1..]).charge("tiffin") == some(375)
  expect whole.with_steps(whole.steps[3..]).charge("tiffin") is none
  expect whole.with_steps(whole.steps[3..]).charge("alder") == some(300)
}
