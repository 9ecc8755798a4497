// One brand's statement or adjustment for one day, as its buyers and the planners both see it.
import locale
import ../../share/money { Money }
import ../../share/terms { Terms }
import ../../src/billing { Adjustment, Bill }
import ../../src/charges { Charge }
import ../../src/statements
import ./amounts { difference_in_words, dollars, percent_of }
import ./badges { StatusBadge }
import ./conversation { Conversation, Verdict }
import ./layout { Shell }
import ./workings { Workings }
import ../../src/account

view StatementScreen(brand_id: Text, day_id: Text) at "/charges/{brand_id}/{day_id}" in Shell {
  live shown = await Server.statements.one(brand_id, day_id)
  live me = await Server.account.me()
  live adjustments = await Server.charges.adjustments(brand_id, day_id)
  live bill = @shown.version.bill
  live words = terms.of(@bill.adjustment)
  live name =
    @bill.adjustment.map(it => terms.adjustment_name(it.amendment.number)) else @words.title

  <title>"{@shown.brand_name}, {locale.date(@bill.heading.date)}"</title>
  <header>
    <hgroup>
      <h1>{locale.date(@bill.heading.date, :full)}</h1>
      <p>
        "{@name} for {@shown.brand_name}, {@bill.heading.line} "
        <StatusBadge status={@shown.status}/>
      </p>
    </hgroup>
    if @me.is_planner {
      <a class="button" href="/days/{day_id}">"Open the whole {@words.noun}"</a>
    }
  </header>
  <Verdict shown={@shown} has_adjustments={not @adjustments.is_empty()}/>
  if not @adjustments.is_empty() { <Adjustments rows={@adjustments}/> }
  if @bill.adjustment is some(adjustment) {
    <Difference charge={@bill.charge} adjustment={adjustment}/>
  } else {
    <Figures bill={@bill}/>
  }
  <div class="day-columns even">
    <section class="stack">
      <h2>
        if @bill.adjustment is none {
          "How it was worked out"
        } else {
          "How the new charge was worked out"
        }
      </h2>
      if @bill.recipes.is_empty() {
        <p class="empty">"This brand's runs were taken off the day, so there's nothing to pay."</p>
      } else {
        <Workings bill={@bill} brand_name={@shown.brand_name}/>
      }
    </section>
    <section class="stack">
      <h2>"History and questions"</h2>
      <Conversation shown={@shown}/>
    </section>
  </div>
}

view Adjustments(rows: List<Charge>) {
  <div class="card adjustments">
    <h2>"Adjustments to this day"</h2>
    <ul class="list">
      for row in rows key row.day_id {
        <li>
          <div>
            <a href="/charges/{row.brand_id}/{row.day_id}">{row.mark else Terms.amendment.title}</a>
            <small>"It's {difference_in_words(row.charge)}."</small>
          </div>
          <StatusBadge status={row.status}/>
        </li>
      }
    </ul>
  </div>
}

view Difference(charge: Money, adjustment: Adjustment) {
  live amount = charge - adjustment.charge_so_far

  <dl class="stats">
    <div><dt>"Charge so far"</dt><dd>{dollars(adjustment.charge_so_far)}</dd></div>
    <div><dt>"New charge"</dt><dd>{dollars(charge)}</dd></div>
    if @amount < 0 {
      <div><dt>"Credit"</dt><dd class="success">{dollars(-@amount)}</dd></div>
    } else if @amount > 0 {
      <div><dt>"Further charge"</dt><dd>{dollars(@amount)}</dd></div>
    } else {
      <div>
        <dt>"Difference"</dt><dd>{dollars(@amount)}</dd><dd>"No credit or further charge"</dd>
      </div>
    }
  </dl>
  if adjustment.amendment.reason is some(reason) {
    <h2>"Why this day was amended"</h2>
    <p class="message">{reason}</p>
  }
}

view Figures(bill: Bill) {
  live saving = bill.stand_alone - bill.charge

  <dl class="stats">
    <div><dt>"Charge"</dt><dd>{dollars(bill.charge)}</dd></div>
    <div><dt>"Saved by sharing"</dt><dd class.success={@saving > 0}>{dollars(@saving)}</dd></div>
    <div><dt>"Cost if run alone"</dt><dd>{dollars(bill.stand_alone)}</dd></div>
  </dl>
  if bill.stand_alone > 0 {
    saved_percent = percent_of(@saving, bill.stand_alone)
    <div class="bar" aria-hidden="true">
      <div class="paid" style.width="{100.0 - saved_percent}%"><span>"Charged"</span></div>
      <div class="saved" style.width="{saved_percent}%">
        <span>"{saved_percent.to_fixed(0)}% saved"</span>
      </div>
    </div>
  }
}
