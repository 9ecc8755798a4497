// The words that differ between a day and an amendment, wherever a screen or a mail has them.
import test_tabs { css }
import time
import server/scenarios { checkpoint, last_as_reply, wait }
import ./helpers { Factory, next_step, TestDay, with_closed_day }
import ./main { play }

with scenarios, test_tabs

// A day or an amendment that's ready to send.
fn with_draft(is_amendment: Bool) -> (Factory, TestDay) {
  if not is_amendment {
    factory = Factory()
    friday = factory.enter_usual_day()
    return (factory, friday)
  }

  (factory, friday) = with_closed_day()
  amendment = friday.amend()
  amendment.set_wash(400)
  amendment.give_reason("The wash was overpriced")
  (factory, amendment)
}

test "buttons, headings and refusals call a day and an amendment by their own names" {
  set_time_limit(2m)
  (is_amendment, noun, papers, paper, charge) = each(
    (false, "day", "statements", "Statement", "charge"),
    (true, "amendment", "adjustments", "Adjustment", "adjustment"),
  )

  play(() => {
    (factory, draft) = with_draft(is_amendment)
    tab = draft.open_tab()
    tab.click("Delete")
    expect tab.is_visible("Delete this {noun}?")
    tab.click("Cancel")
    tab.click("Send {papers}")
    expect tab.is_visible("{paper}s sent")
    expect draft.delete() fails e
      and e.message == "This {noun} has been sent to its buyers, so it can't be deleted."
    expect draft.close() fails e
      and e.message.starts_with("Each brand has to accept its {paper.lower_ascii()} first,")
    expect factory.tess.open_statement(draft).is_visible("Question this {charge}")

    factory.accept_all(draft)
    tab.click("{paper} for Tiffin")
    expect tab.has_text(css("hgroup"), "{paper}{if is_amendment { " 1" } else { "" }} for Tiffin,")
    expect next_step(tab)
      == "This {charge} has been accepted. It can still be questioned until the {noun} is closed."
    tab.click("Open the whole {noun}")
    tab.click("Close the {noun}")
    expect tab.is_visible("Close this {noun}?")
    tab.click("Close it for good")
    expect factory.tess.open_statement(draft).texts(css(".act")).last() == "pat closed the {noun}"
    expect draft.send() fails e
      and e.message == "This {noun} has been closed, so it can't be changed."
    expect factory.tess.ask(draft) fails e
      and e.message == "This {noun} has been closed, so its charges are final."
  })
}

// The subject and the last line of the one mail that someone gets for `step`, with Tiffin's
// deadline as "DEADLINE".
fn mail_for(name: Str, factory: Factory, sent: TestDay, step: fn()) -> List<Text> {
  wait(30s)
  since = checkpoint()
  step()
  wait(30s)
  [mail] = since.outgoing_calls("MAIL {name}@example.com") else panic("there's one mail")
  deadline = time.format_http(sent.statement(factory.tiffin).deadline)
  [mail.header("subject"), last_as_reply([mail]).body.lines()[2].replace(deadline, "DEADLINE")]
}

const about_day: List<Text> = [
  "Your cleaning charge for 2027-02-26",
  "You can accept or question it until at least DEADLINE.",
  "Your statement for 2027-02-26 has been corrected",
  "You can accept or question it until at least DEADLINE.",
  "A buyer has questioned the charge for 2027-02-26",
  "The day can't be closed until that's answered.",
  "The factory has answered your question about 2027-02-26",
  "You can accept the charge, or ask again until at least DEADLINE.",
  "The factory has answered your question about 2027-02-26",
  "The day may be closed at any time now. If it's still open, you can ask again.",
]

const about_amendment: List<Text> = [
  "An adjustment to your cleaning charge for 2027-02-26",
  "You can accept or question the adjustment until at least DEADLINE.",
  "Your adjustment for 2027-02-26 has been corrected",
  "You can accept or question the adjustment until at least DEADLINE.",
  "A buyer has questioned the adjustment for 2027-02-26",
  "The adjustment can't be closed until that's answered.",
  "The factory has answered your question about the adjustment for 2027-02-26",
  "You can accept the adjustment, or ask again until at least DEADLINE.",
  "The factory has answered your question about the adjustment for 2027-02-26",
  "The adjustment may be closed at any time now. If it's still open, you can ask again.",
]

test "each mail about a statement or an adjustment has its own subject and advice" {
  is_amendment = each(false, true)
  play(() => {
    (factory, sent) = with_draft(is_amendment)
    var said = mail_for("tess", factory, sent, () => sent.send())
    sent.set_wash(500)
    said += mail_for("tess", factory, sent, () => sent.send())
    said += mail_for("pat", factory, sent, () => factory.tess.ask(sent))
    said += mail_for("tess", factory, sent, () => sent.answer(factory.tiffin, "Nuts."))
    wait(73h)
    factory.tess.ask(sent)
    said += mail_for("tess", factory, sent, () => sent.answer(factory.tiffin, "Still nuts."))
    expect said == if is_amendment { about_amendment } else { about_day }
  })
}
