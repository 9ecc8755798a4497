// What a planner does next with a day or an amendment, and where each of its statements has got to.
import calls
import locale
import widgets/dialog
import widgets/toasts
import ../../share/day { review_hours }
import ../../share/terms
import ../../src/closing
import ../../src/day_reports { Report }
import ../../src/people { Person }
import ../../src/review
import ./amounts { dollars }
import ./badges { StatusBadge }
import ./brand_label { BrandLabel }

pub fn next_in_words(report: Report) -> Text {
  match report.next {
    :enter_runs => "Enter the day's runs and cleanings."
    :enter_figures => "Enter each brand's stand-alone cost."
    :change_figures => "Change what was wrong. So far, no brand's bill would differ."
    :enter_reason => "Give the reason for this amendment."
    :send => "Ready to send to the buyers."
    :send_corrections => "The buyers haven't been sent your changes."
    :answer(count) => "{count.with_noun("brand is", "brands are")} waiting for an answer."
    :wait(until) => "Buyers have until {locale.date_time(until)} to review it."
    :close => "The review is over. Ready to close."
    :nothing if report.amendments.any(it => it.stage is not :draft) => terms.since_amended
    :nothing =>
      "This {terms.of(report.entry.amendment).noun} has been closed, and its charges are final."
  }
}

pub view NextStep(report: Report) {
  live decision = calls.deciding_on(report.entry)
  live words = terms.of(report.entry.amendment)

  fn send() {
    await Server.review.send(@decision.seen)
    toasts.show("Sent. The buyers have {review_hours} hours to review it.", kind: :success)
  }

  fn close() {
    if await dialog.confirm(
      "Close this {@words.noun}?",
      detail: "Its charges become final. Nobody can change or question them afterward.",
      accept: "Close it for good",
    ) {
      await Server.closing.close(@decision.seen)
    }
  }

  <div class="next-step" class.urgent={report.next is :answer(_)}>
    <p>{next_in_words(report)}</p>
    match report.next {
      :send => <button class="primary" on.click={await send()}>"Send {@words.paper}s"</button>
      :send_corrections => <button class="primary" on.click={await send()}>
        "Send corrections"
      </button>
      :answer(_) => if report.statements.first_where(it => it.status is :questioned) is some(sent) {
        <a class="button primary" href="/charges/{sent.brand.id}/{report.entry.id}">
          "Answer {sent.brand.name}"
        </a>
      }
      :close => <button class="primary" on.click={await close()}>"Close the {@words.noun}"</button>
      else => {}
    }
  </div>
}

// An invitation doesn't count, since it may have gone astray or expired.
pub fn can_be_reviewed(brand_id: Str, people: [Person]) -> Bool {
  people.any(it => it.brand_id == brand_id and not it.is_disabled and not it.is_invited)
}

// The review time runs even for a brand that has nobody to read its statement.
pub view MissingBuyers(report: Report, everyone: List<Person>) {
  live billed = if report.entry.amendment is none {
    report.shares.map(share => copy share.brand)
  } else {
    report.changes.filter(it => it.is_adjusted).filter_map(it => copy it.brand)
  }

  live unheard =
    @billed.filter(brand => not can_be_reviewed(brand.id, everyone)).map(brand => Text(brand.name))

  if report.entry.stage is not :closed and not @unheard.is_empty() {
    <p class="alert warning">
      <span>
        "There's no buyer to review the charge for {locale.list(@unheard)}. "
        <a href="/brands">"Invite one"</a>
      </span>
    </p>
  }
}

pub view SentStatements(report: Report) {
  live title = terms.of(report.entry.amendment).title

  <h2 class="later">"{@title}s sent"</h2>
  <ul class="list sent">
    for sent in report.statements key sent.brand.id {
      <li>
        <div>
          <a
            href="/charges/{sent.brand.id}/{report.entry.id}"
            aria-label="{@title} for {sent.brand.name}"
          >
            <BrandLabel brand={sent.brand}/>
          </a>
        </div>
        <StatusBadge status={sent.status}/>
        <span class="number">{dollars(sent.charge)}</span>
      </li>
    }
  </ul>
}
