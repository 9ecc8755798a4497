// All that has been said about a statement, and the forms that add to it.
import calls
import locale
import ../../share/money { Money }
import ../../share/terms
import ../../src/billing { Bill }
import ../../src/statement { Act }
import ../../src/statements { ShownEvent, ShownStatement, Version }
import ./amounts { difference_in_words, dollars }

// Says where the statement stands, with a button for a buyer who can accept it.
pub view Verdict(shown: ShownStatement, has_adjustments: Bool) {
  live decision = calls.deciding_on(shown.version)

  <div class="next-step" class.urgent={shown.status is :questioned}>
    <p>{status_in_words(shown, has_adjustments)}</p>
    if shown.may_ask and shown.status is not :accepted and not shown.awaits_colleague {
      <button
        class.primary={shown.status is not :questioned}
        on.click={await Server.statements.accept(@decision.seen)}
      >
        "Accept {amount_in_words(shown.version.bill, shown.version.bill.charge)}"
        if shown.status is :questioned { " and withdraw the question" }
      </button>
    }
  </div>
}

// What it meant for this bill's brand when its charge stood at `charge`.
fn amount_in_words(bill: Bill, charge: Money) -> Text {
  adjustment = bill.adjustment else return dollars(charge)
  difference_in_words(charge - adjustment.charge_so_far)
}

fn status_in_words(shown: ShownStatement, has_adjustments: Bool) -> Text {
  words = terms.of(shown.version.bill.adjustment)
  (noun, charge) = (words.noun, words.charge)
  match shown.status {
    :waiting => "This {charge} can be questioned until at least {locale.date_time(shown.deadline)}."
    :questioned if shown.awaits_colleague =>
      "A colleague's question is waiting. You can accept once the factory has answered."
    :questioned => "The {noun} can't be closed until the factory has answered."
    :answered => "The factory has answered. Without another question, the {noun} can be closed from {locale.date_time(shown.deadline)}."
    :accepted =>
      "This {charge} has been accepted. It can still be questioned until the {noun} is closed."
    :lapsed =>
      "The {noun} may be closed at any time now. Until it is, this {charge} can be questioned."
    :closed if has_adjustments => terms.since_amended
    :closed => "The {noun} has been closed, so this {charge} is final."
  }
}

pub view Conversation(shown: ShownStatement) {
  <ol class="history">
    for i, happened in shown.history key i {
      <EventRow happened={happened} bill={shown.version.bill}/>
    }
  </ol>
  if shown.may_ask { <QuestionForm version={shown.version}/> }
  if shown.may_answer { <AnswerForm version={shown.version}/> }
}

view EventRow(happened: ShownEvent, bill: Bill) {
  <li>
    <p class="act"><strong>{happened.author}</strong> " {act_in_words(happened.act, bill)}"</p>
    <small class="muted">{locale.date_time(happened.at)}</small>
    match happened.act {
      :asked(text) => <p class="message">{text}</p>
      :answered(text) => <p class="message reply">{text}</p>
      else => {}
    }
  </li>
}

fn act_in_words(act: Act, bill: Bill) -> Text {
  (words, is_adjustment) = (terms.of(bill.adjustment), bill.adjustment is not none)
  match act {
    :sent(charge) if is_adjustment => "sent {amount_in_words(bill, charge)}"
    :corrected(charge) if is_adjustment => "corrected it, with {amount_in_words(bill, charge)}"
    :sent(charge) => "sent a charge of {dollars(charge)}"
    :corrected(charge) => "corrected the {words.paper}, with a charge of {dollars(charge)}"
    :asked(_) => "asked"
    :answered(_) => "answered"
    :accepted(charge) => "accepted {amount_in_words(bill, charge)}"
    :closed => "closed the {words.noun}"
  }
}

view QuestionForm(version: Version) {
  <form
    on.submit={
      await Server.statements.ask(version.brand_id, version.day_id, form)
      form.reset()
    }
  >
    <div>
      <label>"Your question" <textarea name="question" rows="3" required></textarea></label>
    </div>
    <footer><button>"Question this {terms.of(version.bill.adjustment).charge}"</button></footer>
  </form>
}

view AnswerForm(version: Version) {
  live decision = calls.deciding_on(version)

  <form
    on.submit={
      await Server.statements.answer(@decision.seen, form)
      form.reset()
    }
  >
    <div>
      <label>"Your answer" <textarea name="reply" rows="3" required></textarea></label>
      <small class="muted">
        "The buyer will read this, so don't name other brands or their recipes."
      </small>
    </div>
    <footer><button class="primary">"Send answer"</button></footer>
  </form>
}
