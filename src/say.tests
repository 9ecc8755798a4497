// A brand's say in its charge: whose questions hold a day open, and for how long.
import calls { Edit, Seen }
import tasks
import test_tabs { css }
import time
import server/scenarios { TestClient, checkpoint, last_as_reply, set_peer, wait }
import ./brands
import ./closing
import ./day_reports { Report }
import ./helpers { buyer, cleaning, heading, id_of, invited, send_day, signed_in }
import ./main { play }
import ./people
import ./review
import ./sheets
import ./statements { ShownStatement }
import ../share/money { Cost }

with scenarios

// Al buys for Alder, and Tess and Tom for Tiffin. Hours count from `sent_at`.
data Scene {
  pat: TestClient,
  al: TestClient,
  tess: TestClient,
  tom: TestClient,
  alder: Text,
  tiffin: Text,
  day_id: Text,
  sent_at: Moment,
}

// Tiffin has been charged $375, and Al has accepted Alder's $225.
fn Scene.new(toms_name: Str = "Tom") -> Scene {
  (pat, _) = invited("pat", :planner)
  (alder, tiffin) = (pat.send(Server.brands.add("Alder")), pat.send(Server.brands.add("Tiffin")))
  (al, tess) = (buyer("al", alder).client, buyer("tess", tiffin).client)
  (tom, _) = invited("tom", :buyer, tiffin, called: toms_name)
  day_id = send_day(
    pat,
    heading("2027-02-26"),
    [(alder, "Fish pie", 300), (tiffin, "Chicken korma", 500)],
    600,
  ).id

  sent_at = pat.send(Server.statements.one(tiffin, day_id)).history[0].at
  scene = Scene { pat, al, tess, tom, alder, tiffin, day_id, sent_at }
  scene.accept_for_alder()
  scene
}

fn server_time() -> Moment { Moment.epoch() + Duration.from_ms(checkpoint().at) }

fn Scene.hour(self, hour: Int) -> Moment { @sent_at + 1h * hour }
fn Scene.wait_until(self, hour: Int) { wait(@hour(hour) - server_time()) }
fn Scene.address(self) -> Text { "/charges/{@tiffin}/{@day_id}" }
fn Scene.report(self) -> Report { @pat.send(Server.day_reports.one(@day_id)) }
fn Scene.statement(self) -> ShownStatement { @pat.send(Server.statements.one(@tiffin, @day_id)) }
fn Scene.close(self) { @pat.send(Server.closing.close(Seen.of(@report().entry))) }

fn Scene.ask(self, asker: TestClient) {
  asker.send(Server.statements.ask(@tiffin, @day_id, "Why $500?"))
}

fn Scene.answer(self) {
  @pat.send(Server.statements.answer(Seen.of(@statement().version), "No."))
}

fn Scene.accept(self, accepter: TestClient) {
  accepter.send(Server.statements.accept(Seen.of(@statement().version)))
}

fn Scene.accept_for_alder(self) {
  shown = @al.send(Server.statements.one(@alder, @day_id))
  @al.send(Server.statements.accept(Seen.of(shown.version)))
}

fn Scene.correct_wash(self, cost: Cost) {
  wash = copy (@report().entry.sheet.steps.last() else panic("the day has steps"))
  change = Edit.of(wash.work, cleaning(:full_wash, cost))
  _ = @pat.send(Server.sheets.change_step(@day_id, wash.id, change))
  @pat.send(Server.review.send(Seen.of(@report().entry)))
  @accept_for_alder()
}

// ## Whose question it is

fn Scene.expect_held_back(self, accepter: TestClient) {
  before = @statement()
  expect @accept(accepter) fails e and e.message.starts_with("A colleague's question is waiting")
  expect @statement() == before and before.status is :questioned
}

test "a colleague can't accept over a question, even under its asker's name or once she has gone" {
  play(() => {
    scene = Scene(toms_name: "tess")
    scene.wait_until(1)
    scene.ask(scene.tess)
    scene.expect_held_back(scene.tom)
    scene.pat.send(Server.people.set_disabled(id_of(scene.pat, "tess"), true))
    scene.expect_held_back(scene.tom)

    scene.wait_until(2)
    scene.answer()
    scene.accept(scene.tom)
    scene.close()
    expect scene.report().statements.map(it => it.charge) == [225, 375]
  })
}

test "a buyer who accepts withdraws their own questions" {
  play(() => {
    scene = Scene()
    for _ in 0..2 { scene.ask(scene.tess) }
    scene.accept(scene.tess)
    scene.close()
  })
}

test "when two buyers have asked, neither can accept until one answer has covered both" {
  play(() => {
    scene = Scene()
    for asker in [scene.tess, scene.tom, scene.tess] { scene.ask(asker) }
    for accepter in [scene.tess, scene.tom] { scene.expect_held_back(accepter) }
    scene.answer()
    scene.accept(scene.tess)
    scene.close()
  })
}

test "a question that races a colleague's acceptance is left waiting" {
  play(() => {
    scene = Scene()
    racers = [
      (copy scene.tess, Server.statements.ask(scene.tiffin, scene.day_id, "Why $500?")),
      (copy scene.tom, Server.statements.accept(Seen.of(scene.statement().version))),
    ]

    simulate(only: [], () => {
      _ = tasks.map_index(2, i => racers[i].0.post_call(racers[i].1))
      scene.expect_held_back(scene.tom)
    })
  })
}

test "a buyer is told that a colleague's question is waiting, and isn't offered Accept"
    with test_tabs {
  play(() => {
    scene = Scene()
    scene.ask(scene.tess)
    (tess, tom) = (scene.tess.open_tab(scene.address()), scene.tom.open_tab(scene.address()))
    expect tess.texts(css(".next-step button")) == ["Accept $375.00 and withdraw the question"]
    expect tom.has_text(css(".next-step"), "A colleague's question is waiting")
    expect tom.count(css(".next-step button")) == 0 and tom.is_visible("Question this charge")

    scene.answer()
    tom.reload()
    expect tom.texts(css(".next-step button")) == ["Accept $375.00"]
  })
}

// ## Time to reply

const any_time = "The day may be closed at any time"

// Tess asks at one hour and Pat answers at another. Returns the mail that she gets for that.
fn Scene.exchange(self, asked: Int, answered: Int) -> Text {
  @wait_until(asked)
  @ask(@tess)
  @wait_until(answered)
  since = checkpoint()
  @answer()
  wait(10s)
  last_as_reply(since.outgoing_calls("MAIL tess@example.com")).body
}

// Each call takes a few milliseconds, so a deadline falls just after its hour.
fn Scene.expect_deadline(self, hour: Int) {
  deadline = @statement().deadline
  expect @hour(hour) <= deadline < @hour(hour) + 1s
  expect @report().next == :wait(deadline)
}

fn Scene.expect_closing_from(self, hour: Int) {
  @expect_deadline(hour)
  wait(@statement().deadline - server_time() - 1m)
  expect @close() fails e and e.message.starts_with("Each brand has to accept")
  wait(1m)
  @close()
}

test "a late answer leaves 24 hours to reply, and a second one adds none" {
  play(() => {
    scene = Scene()
    first = scene.exchange(70, 80)
    scene.expect_deadline(104)
    expect first.contains(time.format_http(scene.statement().deadline))
    expect scene.exchange(90, 103) == first
    scene.expect_closing_from(104)
  })
}

test "an early answer leaves the 72 hours as they were, and is still the first" {
  play(() => {
    scene = Scene()
    expect scene.exchange(1, 2).contains(time.format_http(scene.hour(72)))
    scene.expect_deadline(72)
    expect scene.exchange(71, 80).contains(any_time)
    scene.close()
  })
}

test "the first answer after a correction leaves 24 hours too" {
  play(() => {
    scene = Scene()
    _ = scene.exchange(1, 2)
    scene.wait_until(10)
    scene.correct_wash(400)
    expect scene.report().statements.map(it => it.charge) == [150, 250]
    scene.expect_deadline(82)
    _ = scene.exchange(81, 90)
    scene.expect_closing_from(114)
  })
}

test "the statement, the to-do list and the day's screen follow a late answer" with test_tabs {
  play(() => {
    scene = Scene()
    _ = scene.exchange(70, 80)
    (tess, pat) = (scene.tess.open_tab(scene.address()), scene.pat.open_tab("/days/{scene.day_id}"))
    for tab in [tess, pat] { expect tab.has_text(css(".next-step"), "Mar 5, 2027, 5:00") }
    tess.visit("/charges")
    expect tess.texts(css(".to-do .badge")) == ["Answered"]

    for tab in [tess, pat] { tab.close() }
    scene.wait_until(105)
    expect scene.tess.open_tab("/charges").texts(css(".to-do .badge"))
      == ["Answered", "Closing soon"]
  })
}

// What happens while an answer's mail waits for the relay.
type Meanwhile = nothing | asked_again | accepted | corrected
type Hours = Int where 1 <= it <= 70

test "an answer's mail gives the deadline as it stands when the mail goes" (
  asked: Hours,
  delay: Hours,
  outage: Hours,
  meanwhile: Meanwhile,
) {
  set_time_limit(5m)
  play(() => {
    scene = Scene()
    scene.wait_until(asked)
    scene.ask(scene.tess)
    scene.wait_until(asked + delay)
    set_peer("smtp", :down)
    scene.answer()
    match meanwhile {
      :nothing => {}
      :asked_again => scene.ask(scene.tom)
      :accepted => scene.accept(scene.tom)
      :corrected => scene.correct_wash(400)
    }

    wait(1h * outage)
    since = checkpoint()
    set_peer("smtp", :ok)
    wait(30m)
    [mail] = since.outgoing_calls("MAIL tess@example.com").filter(it => it.contains("has answered"))
      else panic("one answer makes one mail")

    answered = asked + delay
    deadline = if meanwhile is :corrected { answered + 72 } else { max(72, answered + 24) }
    is_over = meanwhile is :accepted or answered + outage >= deadline
    expect mail.body.contains(any_time) == is_over
    expect mail.body.contains(time.format_http(scene.statement().deadline)) != is_over
  })
}

// ## Any conversation

type Buyer = tess | tom
type Pause = Int where 0 <= it <= 80
type Move = answer | accept(Buyer) | ask(Buyer) | correct

// A plain model of Tiffin's statement, which uses none of the server's code. Times are in hours.
data Model {
  hour: Int = 0,
  deadline: Int = 72,
  askers: List<Buyer> = [],
  was_answered: Bool = false,
  has_accepted: Bool = false,
}

fn Model.allows(self, move: Move) -> Bool {
  match move {
    :ask(_) | :correct => true
    :accept(who) => @askers.all(asker => asker == who)
    :answer => not @askers.is_empty()
  }
}

fn Model.apply(edit self, move: Move) {
  @has_accepted = move is :accept(_)
  match move {
    :ask(who) => @askers.push(who)
    :accept(_) => @askers.clear()
    :answer => {
      if not @was_answered { @deadline = max(@deadline, @hour + 24) }
      @was_answered = true
      @askers.clear()
    }
    :correct => {
      @deadline = @hour + 72
      @was_answered = false
    }
  }
}

fn Model.may_close(self) -> Bool { @askers.is_empty() and (@has_accepted or @hour >= @deadline) }

fn Scene.client(self, who: Buyer) -> TestClient {
  if who is :tess { @tess } else { @tom }
}

fn Scene.perform(self, move: Move) {
  match move {
    :ask(who) => @ask(@client(who))
    :accept(who) => @accept(@client(who))
    :answer => @answer()
    :correct => @correct_wash(@report().cleaning - 10)
  }
}

fn Scene.check(self, expected: Model) {
  expect (@report().next is :close) == expected.may_close()
  for who in Buyer.all {
    shown = @client(who).send(Server.statements.one(@tiffin, @day_id))
    expect @hour(expected.deadline) <= shown.deadline < @hour(expected.deadline) + 1m
    expect (shown.status is :questioned) != expected.askers.is_empty()
    expect shown.awaits_colleague != expected.allows(:accept(who))
  }
}

// Most turns begin with a question, since a late answer would be rare if each move were drawn
// alone.
table Opening | askers: [Buyer] {
  by_tess     | [:tess]
  by_tom      | [:tom]
  by_both     | [:tess, :tom]
  silent      | []
}

data Turn { opening: Opening, delay: Pause, move: Move, pause: Pause }

type Conversation = List<Turn> where 3 <= it.size <= 10

fn Scene.take_step(edit self, edit expected: Model, move: Move, pause: Pause) {
  is_refused = @perform(move) fails e and e.kind is :invalid
  expect is_refused != expected.allows(move)
  if not is_refused { expected.apply(move) }
  wait(1h * pause)

  // A session lasts 30 days, and a conversation can be longer.
  if (expected.hour + pause) / 600 > expected.hour / 600 {
    (@pat, @al, @tess, @tom) =
      (signed_in("pat"), signed_in("al"), signed_in("tess"), signed_in("tom"))
  }

  expected.hour += pause
  @check(expected)
}

fn converse(conversation: [Turn]) {
  play(() => {
    var scene = Scene()
    var expected = Model {}
    for turn in conversation {
      for who in turn.opening.askers { scene.take_step(edit expected, :ask(who), turn.delay) }
      scene.take_step(edit expected, turn.move, turn.pause)
    }

    expect (scene.close() fails e and e.kind is :invalid) != expected.may_close()
  })
}

test "two buyers may accept, and their day may be closed, just when the model says" (
  conversation: Conversation,
) {
  set_time_limit(5m)
  converse(conversation)
}

test "the longest conversation outlasts its sessions" {
  converse(List.filled(10, Turn { opening: :by_both, delay: 80, move: :answer, pause: 80 }))
}
