// What happens on a line in a day is a list of steps, each of which is a run or a cleaning.
import ./money { Cost }
import ./names { Note, Recipe }

pub data Run { brand_id: Text, recipe: Recipe }

pub table CleaningKind | label: Str {
  rinse                | "Rinse"
  full_wash            | "Full wash"
}

pub data Cleaning { kind: CleaningKind, cost: Cost, note: Note? = none }

pub type Work = run(Run) | cleaning(Cleaning)

pub data Step { key id: Text, work: Work }

pub fn Step.run(self) -> Run? {
  if @work is :run(run) { run } else { none }
}

pub fn Step.cleaning(self) -> Cleaning? {
  if @work is :cleaning(cleaning) { cleaning } else { none }
}

pub fn has_run(steps: [Step], brand_id: Str) -> Bool {
  steps.any(step => step.work is :run(run) and run.brand_id == brand_id)
}
