// The arithmetic behind a charge, laid out so that a buyer can check it with a calculator.
import locale
import ../../share/money { Money }
import ../../src/billing { Bill, NotedCleaning }
import ./amounts { dollars }

pub view Workings(bill: Bill, brand_name: Str) {
  live pool = bill.pool

  <ul class="list workings">
    <Line label="Cleaning done that day" amount={@pool.cleaning}>
      "{bill.rinses.with_noun("rinse", "rinses")} and {bill.full_washes.with_noun("full wash", "full washes")}"
    </Line>
    if not bill.notes.is_empty() { <Notes notes={bill.notes}/> }
    <Line label="All stand-alone costs together" amount={@pool.combined}>
      "If every brand on the line had run alone"
    </Line>
    <Line label="Stand-alone cost for {brand_name}" amount={bill.stand_alone}>
      "To clean up after {locale.list(bill.recipes)}"
    </Line>
    if @pool.excess() > 0 {
      <Line label="The factory's own" amount={@pool.excess()}>
        "The cleaning cost this much beyond all the stand-alone costs"
      </Line>
    }
    <Line label="Charge" amount={bill.charge}>
      if @pool.cleaning < @pool.combined {
        "{dollars(@pool.cleaning)} × {dollars(bill.stand_alone)} ÷ {dollars(@pool.combined)}, rounded down"
      } else {
        "No brand pays more than its stand-alone cost"
      }
    </Line>
  </ul>
  <p class="muted">"A brand's place in the day's order plays no part in its charge."</p>
}

view Notes(notes: List<NotedCleaning>) {
  <li class="notes">
    <ul aria-label="Cleanings with notes">
      for i, listed in notes key i {
        <li>
          <span>{listed.kind.label}</span>
          <span class="number">{dollars(listed.cost)}</span>
          <small>{listed.note}</small>
        </li>
      }
    </ul>
  </li>
}

view Line(label: Str, amount: Money, children: view()) {
  <li><div>{label} <small>children()</small></div><span class="number">{dollars(amount)}</span></li>
}
