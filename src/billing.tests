import ./helpers { cleaning, heading, sample_sheet }

test "a bill has the brand's own recipes and figures, and the day's totals" {
  friday = heading("2027-02-26")
  expect bill_for(friday, sample_sheet(), "tiffin") == Bill {
    heading: friday,
    recipes: ["Dal", "Korma"],
    stand_alone: 500,
    charge: 375,
    pool: Pool { cleaning: 600, combined: 800 },
    rinses: 1,
    full_washes: 1,
  }

  expect bill_for(friday, sample_sheet(), "verde") == Bill { heading: friday }
}

test "no move changes anything on a bill" {
  (friday, moved) = (heading("2027-02-26"), sample_sheet().with_move(each(0..5), each(0..5)))
  expect bill_for(friday, moved, "tiffin") == bill_for(friday, sample_sheet(), "tiffin")
}

// Adds these to the sample's cleanings, which have no notes.
fn with_notes(added: [NotedCleaning]) -> Sheet {
  var steps = sample_sheet().steps
  for it in added {
    steps.push(Step { id: "{steps.size}", work: cleaning(it.kind, it.cost, it.note) })
  }

  sample_sheet().with_steps(steps)
}

test "notes go by cost and then alphabetically, wherever their cleanings are" {
  in_order = [
    NotedCleaning { kind: :rinse, cost: 100, note: "Zinc found" },
    NotedCleaning { kind: :full_wash, cost: 70, note: "allergen" },
    NotedCleaning { kind: :rinse, cost: 70, note: "Drain blocked" },
    NotedCleaning { kind: :rinse, cost: 70, note: "Drain blocked" },
    NotedCleaning { kind: :full_wash, cost: 70, note: "Drain blocked" },
    NotedCleaning { kind: :rinse, cost: 70, note: "drain blocked" },
    NotedCleaning { kind: :rinse, cost: 70, note: "Écouvillon" },
    NotedCleaning { kind: :rinse, cost: 70, note: "Filter" },
    NotedCleaning { kind: :rinse, cost: 0, note: "A free one" },
  ]
  moved = with_notes(in_order.reversed()).with_move(each(5..14), each(0..14))
  expect bill_for(heading("2027-02-26"), moved, "tiffin").notes == in_order
  expect bill_for(heading("2027-02-26"), moved, "verde").notes.is_empty()
}
