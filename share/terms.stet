// What screens, refusals and mail call a day or an amendment, and the things that come of it.

// `noun` is what a planner enters and closes. `paper` is what each brand is sent, and `title` is
// that in a heading. `charge` is what a buyer accepts, and `in_mail` is what a mail says is closed.
pub table Terms | noun: Str   | paper: Str   | title: Str   | charge: Str  | in_mail: Str {
  day           | "day"       | "statement"  | "Statement"  | "charge"     | "day"
  amendment     | "amendment" | "adjustment" | "Adjustment" | "adjustment" | "adjustment"
}

// Pass a day's `amends`, an entry's `amendment` or a bill's `adjustment`, which a day doesn't have.
pub fn of<T>(amending: T?) -> Terms {
  if amending is none { :day } else { :amendment }
}

pub fn amendment_name(number: Int) -> Text { "Amendment {number}" }

// An adjustment has its amendment's number.
pub fn adjustment_name(number: Int) -> Text { "{Terms.amendment.title} {number}" }

// Planners and buyers are both told this, in place of being told that a day's charges are final.
pub const since_amended = "The day was closed, and has since been amended."
