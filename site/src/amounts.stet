// Showing and entering money.
import locale
import ../../share/money { currency, Money }

pub fn dollars(amount: Money) -> Text { locale.money(amount, currency) }

pub fn dollars_or_dash(amount: Money?) -> Text {
  if amount is some(known) { dollars(known) } else { "—" }
}

// An adjustment's amount, as in "a credit of $5.00".
pub fn difference_in_words(amount: Money) -> Text {
  if amount < 0 { return "a credit of {dollars(-amount)}" }
  if amount > 0 {
    "a further charge of {dollars(amount)}"
  } else {
    "an adjustment of {dollars(amount)}"
  }
}

pub fn percent_of(part: Money, whole: Money) -> F64 {
  if whole == 0 { 0.0 } else { 100.0 * F64(part.units) / F64(whole.units) }
}

// The box is a label, so that a message about the field goes below it and not inside it.
pub view CostInput(...input) {
  <label class="input cost">
    <span>"$"</span><input inputmode="decimal" autocomplete="off" .../>
  </label>
}
