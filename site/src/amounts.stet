// Showing and entering money.
import locale
import ../../share/money { currency, Money }

pub fn dollars(amount: Money) -> Text { locale.money(amount, currency) }

pub view CostInput(...input) {
  <span class="input cost">"$" <input inputmode="decimal" autocomplete="off" .../></span>
}
