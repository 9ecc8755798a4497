// A buyer's first screen, which lists their brand's charges. Planners see every brand's here.
import locale
import time { YearMonth }
import ../../src/account
import ../../src/charges { Charge }
import ./amounts { dollars }
import ./badges { StatusBadge }
import ./charges_table { ChargesTable }
import ./layout { Shell }
import ./month_picker { MonthPicker }

view ChargesScreen(month: YearMonth? = none) at "/charges" in Shell {
  live me = await Server.account.me()
  live to_do = await Server.charges.to_do()
  live found = await Server.charges.of_month(month)

  <title>"Charges"</title>
  <header>
    <hgroup>
      <h1>"Cleaning charges"</h1>
      if @me.is_planner {
        <p>"What each brand has been sent."</p>
      } else if @me.brand_name is some(name) {
        <p>"What {name} pays toward each day's cleaning, and what sharing the line saved."</p>
      }
    </hgroup>
  </header>
  if not @me.is_planner and @me.brand_name is none {
    <p class="empty">"You haven't been given a brand yet. Ask the factory's planner."</p>
  } else {
    if not @to_do.is_empty() {
      <div class="card">
        <h2>
          if @me.is_planner { "Questions to answer" } else { "For you to review" }
        </h2>
        <ul class="list to-do">
          for charge in @to_do key (charge.brand_id, charge.day_id) {
            <ToDoRow charge={charge} shows_brand={@me.is_planner}/>
          }
        </ul>
      </div>
    }
    <MonthPicker month={@found.month}/>
    <ChargesTable
      rows={@found.charges}
      file_name="charges-{@found.month}.csv"
      shows_brand={@me.is_planner}
    />
  }
}

view ToDoRow(charge: Charge, shows_brand: Bool) {
  <li>
    <div>
      <a href="/charges/{charge.brand_id}/{charge.day_id}">
        "{locale.date(charge.date)}, {charge.line}"
        if charge.mark is some(mark) { ", {mark}" }
      </a>
      <small>
        if shows_brand { {charge.brand_name} } else { {charge.recipes} }
      </small>
    </div>
    <span class="statuses">
      <StatusBadge status={charge.status}/>
      if charge.status is :answered and charge.is_past_deadline { <StatusBadge status={:lapsed}/> }
    </span>
    <strong class="number">{dollars(charge.charge)}</strong>
  </li>
}
