// What a planner still has to enter before a day or an amendment can be sent. Its screen, its
// report and the refusal to send it all go by this.
import ../share/sharing { Split }
import ./state { Day }

pub type Missing = figures | runs | changes | reason

// The first thing that's missing, or none if the day is ready.
pub fn missing_from(saved: Day) -> Missing? {
  if missing_for_split(saved) is some(missing) { return missing }
  is_new_amendment = saved.stage is :draft and saved.amends is not none
  if is_new_amendment and saved.brands_concerned().is_empty() { return :changes }
  if saved.lacks_reason() { :reason } else { none }
}

// Who pays for the cleaning, once enough has been entered to say.
pub fn known_split(saved: Day) -> Split? {
  if missing_for_split(saved) is none { saved.sheet.split() } else { none }
}

// One missing figure would make every charge wrong. An amendment or a sent day may be left with no
// runs, so as to correct every charge to nothing, and then the factory pays for it all.
fn missing_for_split(saved: Day) -> Missing? {
  if saved.sheet.lacks_figures() { return :figures }
  is_new_day = saved.stage is :draft and saved.amends is none
  if is_new_day and saved.sheet.brand_ids().is_empty() { :runs } else { none }
}
