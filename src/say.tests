// A brand's say in its charge: whose questions hold a day open, and for how long.
import tasks
import test_tabs { css }
import time
import server/scenarios { checkpoint, last_as_reply, set_peer, wait }
import ../share/money { Cost }
import ./helpers { buyer, Factory, server_time, set_disabled, signed_in, TestBuyer, TestDay }
import ./main { play }
import ./statements

with scenarios

// Tiffin has been charged $375, and Al has accepted Alder's $225. The buyer is Tess's colleague
// Tom.
fn with_colleague(toms_name: Str = "Tom") -> (Factory, TestDay, TestBuyer) {
  factory = Factory()
  tom = buyer("tom", factory.tiffin, called: toms_name)
  friday = factory.enter_usual_day()
  friday.send()
  factory.al.accept(friday)
  (factory, friday, tom)
}

// ## Whose question it is

fn expect_held_back(accepter: TestBuyer, friday: TestDay) {
  before = friday.statement(accepter.brand_id)
  expect accepter.accept(friday) fails e
    and e.message.starts_with("A colleague's question is waiting")
  expect friday.statement(accepter.brand_id) == before and before.status is :questioned
}

test "a colleague can't accept over a question, even under its asker's name or once she has gone" {
  play(() => {
    (factory, friday, tom) = with_colleague(toms_name: "tess")
    wait(1h)
    factory.tess.ask(friday)
    expect_held_back(tom, friday)
    set_disabled(factory.pat, "tess")
    expect_held_back(tom, friday)

    wait(1h)
    friday.answer(factory.tiffin, "No.")
    tom.accept(friday)
    friday.close()
    expect friday.report().statements.map(it => it.charge) == [225, 375]
  })
}

test "a buyer who accepts withdraws their own questions" {
  play(() => {
    (factory, friday, _) = with_colleague()
    for _ in 0..2 { factory.tess.ask(friday) }
    factory.tess.accept(friday)
    friday.close()
  })
}

test "when two buyers have asked, neither can accept until one answer has covered both" {
  play(() => {
    (factory, friday, tom) = with_colleague()
    for asker in [factory.tess, tom, factory.tess] { asker.ask(friday) }
    for accepter in [factory.tess, tom] { expect_held_back(accepter, friday) }
    friday.answer(factory.tiffin, "No.")
    factory.tess.accept(friday)
    friday.close()
  })
}

test "a question that races a colleague's acceptance is left waiting" {
  play(() => {
    (factory, friday, tom) = with_colleague()
    racers = [
      (copy factory.tess.client, Server.statements.ask(factory.tiffin, friday.id, "Why $500?")),
      (copy tom.client, Server.statements.accept(friday.seen(factory.tiffin))),
    ]

    simulate(only: [], () => {
      _ = tasks.map_index(2, i => racers[i].0.post_call(racers[i].1))
      expect_held_back(tom, friday)
    })
  })
}

test "a buyer is told that a colleague's question is waiting, and isn't offered Accept"
    with test_tabs {
  play(() => {
    (factory, friday, tom) = with_colleague()
    factory.tess.ask(friday)
    (hers, his) = (factory.tess.open_statement(friday), tom.open_statement(friday))
    expect hers.texts(css(".next-step button")) == ["Accept $375.00 and withdraw the question"]
    expect his.has_text(css(".next-step"), "A colleague's question is waiting")
    expect his.count(css(".next-step button")) == 0 and his.is_visible("Question this charge")

    friday.answer(factory.tiffin, "No.")
    his.reload()
    expect his.texts(css(".next-step button")) == ["Accept $375.00"]
  })
}

// ## Time to reply

// Tiffin's dispute over its statement, whose hours count from `sent_at`.
data Dispute { factory: Factory, friday: TestDay, tom: TestBuyer, sent_at: Moment }

fn Dispute.new() -> Dispute {
  (factory, friday, tom) = with_colleague()
  Dispute { sent_at: friday.statement(factory.tiffin).history[0].at, factory, friday, tom }
}

fn Dispute.hour(self, hour: Int) -> Moment { @sent_at + 1h * hour }
fn Dispute.wait_until(self, hour: Int) { wait(@hour(hour) - server_time()) }
fn Dispute.deadline(self) -> Moment { @friday.statement(@factory.tiffin).deadline }

// Al accepts again, so that only Tiffin holds the day open.
fn Dispute.correct_wash(self, cost: Cost) {
  @friday.set_wash(cost)
  @friday.send()
  @factory.al.accept(@friday)
}

const any_time = "The day may be closed at any time"

// Tess asks at one hour and Pat answers at another. Returns the mail that she gets for that.
fn Dispute.exchange(self, asked: Int, answered: Int) -> Text {
  @wait_until(asked)
  @factory.tess.ask(@friday)
  @wait_until(answered)
  since = checkpoint()
  @friday.answer(@factory.tiffin, "No.")
  wait(10s)
  last_as_reply(since.outgoing_calls("MAIL tess@example.com")).body
}

// Each call takes a few milliseconds, so a deadline falls just after its hour.
fn Dispute.expect_deadline(self, hour: Int) {
  deadline = @deadline()
  expect @hour(hour) <= deadline < @hour(hour) + 1s
  expect @friday.report().next == :wait(deadline)
}

fn Dispute.expect_closing_from(self, hour: Int) {
  @expect_deadline(hour)
  wait(@deadline() - server_time() - 1m)
  expect @friday.close() fails e and e.message.starts_with("Each brand has to accept")
  wait(1m)
  @friday.close()
}

test "a late answer leaves 24 hours to reply, and a second one adds none" {
  play(() => {
    dispute = Dispute()
    first = dispute.exchange(70, 80)
    dispute.expect_deadline(104)
    expect first.contains(time.format_http(dispute.deadline()))
    expect dispute.exchange(90, 103) == first
    dispute.expect_closing_from(104)
  })
}

test "an early answer leaves the 72 hours as they were, and is still the first" {
  play(() => {
    dispute = Dispute()
    expect dispute.exchange(1, 2).contains(time.format_http(dispute.hour(72)))
    dispute.expect_deadline(72)
    expect dispute.exchange(71, 80).contains(any_time)
    dispute.friday.close()
  })
}

test "the first answer after a correction leaves 24 hours too" {
  play(() => {
    dispute = Dispute()
    _ = dispute.exchange(1, 2)
    dispute.wait_until(10)
    dispute.correct_wash(400)
    expect dispute.friday.report().statements.map(it => it.charge) == [150, 250]
    dispute.expect_deadline(82)
    _ = dispute.exchange(81, 90)
    dispute.expect_closing_from(114)
  })
}

test "the statement, the to-do list and the day's screen follow a late answer" with test_tabs {
  play(() => {
    dispute = Dispute()
    _ = dispute.exchange(70, 80)
    (tess, pat) = (dispute.factory.tess.open_statement(dispute.friday), dispute.friday.open_tab())
    for tab in [tess, pat] { expect tab.has_text(css(".next-step"), "Mar 5, 2027, 5:00") }
    tess.visit("/charges")
    expect tess.texts(css(".to-do .badge")) == ["Answered"]

    for tab in [tess, pat] { tab.close() }
    dispute.wait_until(105)
    expect dispute.factory.tess.open_tab("/charges").texts(css(".to-do .badge"))
      == ["Answered", "Closing soon"]
  })
}

// What happens while an answer's mail waits for the relay.
type Meanwhile = nothing | asked_again | accepted | corrected
type Hours = Int where 1 <= it <= 70

test "an answer's mail gives the deadline as it stands when the mail goes" (
  asked: Hours,
  delay: Hours,
  outage: Hours,
  meanwhile: Meanwhile,
) {
  set_time_limit(5m)
  play(() => {
    dispute = Dispute()
    dispute.wait_until(asked)
    dispute.factory.tess.ask(dispute.friday)
    dispute.wait_until(asked + delay)
    set_peer("smtp", :down)
    dispute.friday.answer(dispute.factory.tiffin, "No.")
    match meanwhile {
      :nothing => {}
      :asked_again => dispute.tom.ask(dispute.friday)
      :accepted => dispute.tom.accept(dispute.friday)
      :corrected => dispute.correct_wash(400)
    }

    wait(1h * outage)
    since = checkpoint()
    set_peer("smtp", :ok)
    wait(30m)
    [mail] = since.outgoing_calls("MAIL tess@example.com").filter(it => it.contains("has answered"))
      else panic("one answer makes one mail")

    answered = asked + delay
    deadline = if meanwhile is :corrected { answered + 72 } else { max(72, answered + 24) }
    is_over = meanwhile is :accepted or answered + outage >= deadline
    expect mail.body.contains(any_time) == is_over
    expect mail.body.contains(time.format_http(dispute.deadline())) != is_over
  })
}

// ## Any conversation

type Buyer = tess | tom
type Pause = Int where 0 <= it <= 80
type Move = answer | accept(Buyer) | ask(Buyer) | correct

// A plain model of Tiffin's statement, which uses none of the server's code. Times are in hours.
data Model {
  hour: Int = 0,
  deadline: Int = 72,
  askers: List<Buyer> = [],
  was_answered: Bool = false,
  has_accepted: Bool = false,
}

fn Model.allows(self, move: Move) -> Bool {
  match move {
    :ask(_) | :correct => true
    :accept(who) => @askers.all(asker => asker == who)
    :answer => not @askers.is_empty()
  }
}

fn Model.apply(edit self, move: Move) {
  @has_accepted = move is :accept(_)
  match move {
    :ask(who) => @askers.push(who)
    :accept(_) => @askers.clear()
    :answer => {
      if not @was_answered { @deadline = max(@deadline, @hour + 24) }
      @was_answered = true
      @askers.clear()
    }
    :correct => {
      @deadline = @hour + 72
      @was_answered = false
    }
  }
}

fn Model.may_close(self) -> Bool { @askers.is_empty() and (@has_accepted or @hour >= @deadline) }

fn Dispute.buyer(self, who: Buyer) -> TestBuyer {
  if who is :tess { @factory.tess } else { @tom }
}

fn Dispute.perform(self, move: Move) {
  match move {
    :ask(who) => @buyer(who).ask(@friday)
    :accept(who) => @buyer(who).accept(@friday)
    :answer => @friday.answer(@factory.tiffin, "No.")
    :correct => @correct_wash(@friday.report().cleaning - 10)
  }
}

fn Dispute.check(self, expected: Model) {
  expect (@friday.report().next is :close) == expected.may_close()
  for who in Buyer.all {
    shown = @buyer(who).statement(@friday)
    expect @hour(expected.deadline) <= shown.deadline < @hour(expected.deadline) + 1m
    expect (shown.status is :questioned) != expected.askers.is_empty()
    expect shown.awaits_colleague != expected.allows(:accept(who))
  }
}

// Most turns begin with a question, since a late answer would be rare if each move were drawn
// alone.
table Opening | askers: [Buyer] {
  by_tess     | [:tess]
  by_tom      | [:tom]
  by_both     | [:tess, :tom]
  silent      | []
}

data Turn { opening: Opening, delay: Pause, move: Move, pause: Pause }

type Conversation = List<Turn> where 3 <= it.size <= 10

fn Dispute.take_step(edit self, edit expected: Model, move: Move, pause: Pause) {
  is_refused = @perform(move) fails e and e.kind is :invalid
  expect is_refused != expected.allows(move)
  if not is_refused { expected.apply(move) }
  wait(1h * pause)

  // A session lasts 30 days, and a conversation can be longer.
  if (expected.hour + pause) / 600 > expected.hour / 600 {
    @factory.sign_in_again()
    (@friday, @tom.client) = (@friday.by(@factory.pat), signed_in("tom"))
  }

  expected.hour += pause
  @check(expected)
}

fn converse(conversation: [Turn]) {
  play(() => {
    var dispute = Dispute()
    var expected = Model {}
    for turn in conversation {
      for who in turn.opening.askers { dispute.take_step(edit expected, :ask(who), turn.delay) }
      dispute.take_step(edit expected, turn.move, turn.pause)
    }

    expect (dispute.friday.close() fails e and e.kind is :invalid) != expected.may_close()
  })
}

test "two buyers may accept, and their day may be closed, just when the model says" (
  conversation: Conversation,
) {
  set_time_limit(5m)
  converse(conversation)
}

test "the longest conversation outlasts its sessions" {
  converse(List.filled(10, Turn { opening: :by_both, delay: 80, move: :answer, pause: 80 }))
}
