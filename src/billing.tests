import ./days { heading }
import ./sheet { sample_sheet }

test "a bill has the brand's own recipes and figures, and the day's totals" {
  friday = heading("2027-02-26")
  expect bill_for(friday, sample_sheet(), "tiffin") == Bill {
    heading: friday,
    recipes: ["Dal", "Korma"],
    stand_alone: 500,
    charge: 375,
    pool: Pool { cleaning: 600, combined: 800 },
    rinses: 1,
    full_washes: 1,
  }

  expect bill_for(friday, sample_sheet(), "verde") == Bill { heading: friday }
}

test "no move changes anything on a bill" {
  (friday, moved) = (heading("2027-02-26"), sample_sheet().with_move(each(0..5), each(0..5)))
  expect bill_for(friday, moved, "tiffin") == bill_for(friday, sample_sheet(), "tiffin")
}
