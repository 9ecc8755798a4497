import ../share/day { Amendment, Stage }
import ./billing { Amends }
import ./helpers { heading, sample_sheet }
import ./sheet { Sheet }

fn day_with(entered: Sheet, stage: Stage = :draft) -> Day {
  Day { heading: heading("2027-02-26"), sheet: entered, stage }
}

test "a day is ready once it has a run, and a figure for each brand" {
  var partial = sample_sheet()
  _ = partial.stand_alone.swap_remove("tiffin")
  for (entered, missing) in [(Sheet {}, Missing.runs), (partial, Missing.figures)] {
    expect missing_from(day_with(entered)) == missing and known_split(day_with(entered)) is none
  }

  expect missing_from(day_with(sample_sheet())) is none
  expect known_split(day_with(sample_sheet())) == sample_sheet().split()
}

test "a day that has been sent is ready with no runs" {
  emptied = day_with(Sheet {}, :in_review)
  expect missing_from(emptied) is none and known_split(emptied) is not none
}

test "an amendment needs a change and then a reason, but its split is known without them" {
  amendment = Amendment { day_id: "friday", number: 1 }
  amends = Amends { amendment, earlier_id: "friday", earlier: sample_sheet() }
  for (entered, missing) in [(sample_sheet(), Missing.changes), (Sheet {}, Missing.reason)] {
    draft = Day { ..day_with(entered), amends }
    expect missing_from(draft) == missing and known_split(draft) == entered.split()
  }
}
