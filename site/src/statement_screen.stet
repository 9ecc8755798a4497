// One brand's statement for one day, as its buyers and the planners both see it.
import locale
import ../../src/billing { Bill }
import ../../src/statements
import ./amounts { dollars, percent_of }
import ./badges { StatusBadge }
import ./conversation { Conversation, Verdict }
import ./layout { Shell }
import ./workings { Workings }
import ../../src/account

view StatementScreen(brand_id: Text, day_id: Text) at "/charges/{brand_id}/{day_id}" in Shell {
  live shown = await Server.statements.one(brand_id, day_id)
  live me = await Server.account.me()
  live bill = @shown.version.bill

  <title>"{@shown.brand_name}, {locale.date(@bill.heading.date)}"</title>
  <header>
    <hgroup>
      <h1>{locale.date(@bill.heading.date, :full)}</h1>
      <p>
        "Statement for {@shown.brand_name}, {@bill.heading.line} "
        <StatusBadge status={@shown.status}/>
      </p>
    </hgroup>
    if @me.is_planner {
      <a class="button" href="/days/{day_id}">"Open the whole day"</a>
    }
  </header>
  <Verdict shown={@shown}/>
  <Figures bill={@bill}/>
  <div class="day-columns even">
    <section class="stack">
      <h2>"How it was worked out"</h2>
      if @bill.recipes.is_empty() {
        <p class="empty">"This brand's runs were taken off the day, so there's nothing to pay."</p>
      } else {
        <Workings bill={@bill} brand_name={@shown.brand_name}/>
      }
    </section>
    <section class="stack">
      <h2>"History and questions"</h2>
      <Conversation shown={@shown}/>
    </section>
  </div>
}

view Figures(bill: Bill) {
  live saving = bill.stand_alone - bill.charge

  <dl class="stats">
    <div><dt>"Charge"</dt><dd>{dollars(bill.charge)}</dd></div>
    <div><dt>"Saved by sharing"</dt><dd class.success={@saving > 0}>{dollars(@saving)}</dd></div>
    <div><dt>"Cost if run alone"</dt><dd>{dollars(bill.stand_alone)}</dd></div>
  </dl>
  if bill.stand_alone > 0 {
    saved_percent = percent_of(@saving, bill.stand_alone)
    <div class="bar" aria-hidden="true">
      <div class="paid" style.width="{100.0 - saved_percent}%"><span>"Charged"</span></div>
      <div class="saved" style.width="{saved_percent}%">
        <span>"{saved_percent.to_fixed(0)}% saved"</span>
      </div>
    </div>
  }
}
