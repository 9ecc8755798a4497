// Plays stories of two days against the server, and against the plain model in model.tests.
import calls { Edit, Seen }
import time { YearMonth }
import server/scenarios { TestClient, wait }
import ../share/day { Amendment, Heading }
import ../share/money { Cost, Money }
import ../share/names { Message, Note }
import ../share/work { Work }
import ./amendments
import ./billing { Adjustment, Bill, NotedCleaning }
import ./brands
import ./charges { Charge }
import ./closing
import ./day_reports { Report }
import ./days { Entry }
import ./helpers { buyer, cleaning, enter_steps, heading, invited, run, signed_in }
import ./main { play }
import ./model { Job, Model, Move, Place, Which, Who }
import ./review
import ./sharing { Pool }
import ./sheets
import ./statements { ShownEvent }

with scenarios

// `brand_ids` and `buyers` are in the order of `Who`, and each buyer has their brand's name. A
// day's `ids` are its own and then its amendments', and a move is made on the last of them.
data Scene {
  pat: TestClient,
  brand_ids: List<Text>,
  buyers: List<TestClient>,
  ids: Map<Which, List<Text>> = Map(),
  expected: Model = Model {},
}

// The first day has been sent, and the second is ready to be.
fn Scene.new() -> Scene {
  (pat, _) = invited("pat", :planner)
  brand_ids = Who.all.map(who => pat.send(Server.brands.add(who.name)))
  buyers = Who.all.map(who => buyer(who.name, brand_ids[Int(who)]).client)
  var scene = Scene { pat, brand_ids, buyers }
  opening: List<(Which, Move)> = [
    (:first, :start(:friday)),
    (:first, :add(:run(:tiffin, :curry))),
    (:first, :add(:clean(:rinse, 15_001, none))),
    (:first, :add(:run(:tiffin, :stew))),
    (:first, :add(:run(:verde, :stew))),
    (:first, :add(:run(:alder, :pie))),
    (:first, :add(:clean(:full_wash, 45_000, :swab))),
    (:first, :set_figure(:tiffin, 50_000)),
    (:first, :set_figure(:alder, 30_000)),
    (:first, :set_figure(:verde, 20_000)),
    (:first, :send),
    (:second, :start(:other_line)),
    (:second, :add(:run(:tiffin, :pie))),
    (:second, :add(:clean(:full_wash, 29_000, none))),
    (:second, :set_figure(:tiffin, 10_000)),
  ]
  for (which, move) in opening { scene.make(which, move) }
  scene
}

fn heading_of(place: Place) -> Heading { heading(place.date, place.line) }
fn Scene.id_of(self, who: Who) -> Text { @brand_ids[Int(who)] }
fn Scene.latest_id(self, which: Which) -> Text { @ids[which].last() else panic("it was started") }
fn Scene.report(self, id: Str) -> Report { @pat.send(Server.day_reports.one(id)) }

fn Scene.work_of(self, job: Job) -> Work {
  match job {
    :run(who, dish) => run(@id_of(who), dish.name)
    :clean(kind, cents, remark) =>
      cleaning(kind, Money.units(cents), remark.map(it => Note(it.text)))
  }
}

// ## Making a move

fn Scene.play(edit self, which: Which, moves: [Move]) {
  for move in moves {
    @make(which, move)
    @check()
  }
}

// A move is skipped if there's no day or step for its call to name.
fn Scene.make(edit self, which: Which, move: Move) {
  if not @can_call(which, move) { return }
  is_refused = @perform(which, move) fails e and e.kind == @refusal_of(which, move)
  expect is_refused != @expected.allows(which, move)
  if not is_refused { @expected.apply(which, move) }
}

fn Scene.can_call(self, which: Which, move: Move) -> Bool {
  planned = @expected.days.get(which) else return move is :start(_) | :wait_40_hours
  match move {
    :start(_) => false
    :change(_, _) | :set_note(_, _) | :remove(_) | :put_last(_) => not planned.jobs.is_empty()
    :take_off(who) => planned.has_run(who)
    else => true
  }
}

fn Scene.refusal_of(self, which: Which, move: Move) -> calls.CallErrorKind {
  lacks_statement =
    move is :ask(who) | :answer(who) | :accept(who) and not @expected.days[which].reviews.has(who)
  if lacks_statement { :not_found } else { :invalid }
}

fn Scene.perform(edit self, which: Which, move: Move) {
  match move {
    :start(place) => @ids[which] = [@pat.send(Server.days.start(heading_of(place)))]
    :amend => {
      id = @pat.send(Server.amendments.start(@ids[which][0]))
      @ids[which].push(id)
    }
    :delete => {
      @pat.send(Server.days.delete(Seen.of(@report(@latest_id(which)).entry)))
      _ = @ids[which].pop()
    }
    :wait_40_hours => {
      wait(40h)

      // A session lasts 30 days, and a story can be longer.
      if @expected.hours % 600 == 560 {
        (@pat, @buyers) = (signed_in("pat"), Who.all.map(who => signed_in(who.name)))
      }
    }
    :set_note(at, remark) => {
      jobs = @expected.days[which].jobs
      @perform_on(
        @report(@latest_id(which)).entry,
        :change(at, jobs[at % jobs.size].with_note(remark)),
      )
    }
    else => @perform_on(@report(@latest_id(which)).entry, move)
  }
}

fn Scene.perform_on(self, entry: Entry, move: Move) {
  (id, steps) = (entry.id, entry.sheet.steps)
  match move {
    :start(_) | :amend | :delete | :wait_40_hours | :set_note(_, _) => panic("`perform` does those")
    :move_to(place) =>
      _ = @pat.send(Server.days.set_heading(id, Edit.of(entry.heading, heading_of(place))))
    :give_reason(reason) => {
      change = Edit.of(entry.amendment?.reason, reason.map(it => Message(it.name)))
      _ = @pat.send(Server.amendments.set_reason(id, change))
    }
    :add(job) => enter_steps(@pat, id, [@work_of(job)])
    :change(at, job) => {
      step = steps[at % steps.size]
      _ = @pat.send(Server.sheets.change_step(id, step.id, Edit.of(step.work, @work_of(job))))
    }
    :remove(at) => @pat.send(Server.sheets.remove_step(id, Seen.of(steps[at % steps.size])))
    :put_last(at) => @pat.send(Server.sheets.move_step(id, steps[at % steps.size].id, none))
    :take_off(who) => for step in steps.filter(it => it.run()?.brand_id == @id_of(who)) {
      @pat.send(Server.sheets.remove_step(id, Seen.of(step)))
    }
    :set_figure(who, cents) => @set_figure(entry, who, Money.units(cents))
    :clear_figure(who) => @set_figure(entry, who, none)
    :send => @pat.send(Server.review.send(Seen.of(entry)))
    :ask(who) => @buyers[Int(who)].send(Server.statements.ask(@id_of(who), id, "Why?"))
    :answer(who) => @pat.send(Server.statements.answer(@seen(who, id), "Because."))
    :accept(who) => @buyers[Int(who)].send(Server.statements.accept(@seen(who, id)))
    :close => @pat.send(Server.closing.close(Seen.of(entry)))
  }
}

fn Scene.set_figure(self, entry: Entry, who: Who, cost: Cost?) {
  change = Edit.of(entry.sheet.stand_alone.get(@id_of(who)), cost)
  _ = @pat.send(Server.sheets.set_stand_alone(entry.id, @id_of(who), change))
}

fn Scene.seen(self, who: Who, day_id: Str) -> Seen<statements.Version> {
  Seen.of(@pat.send(Server.statements.one(@id_of(who), day_id)).version)
}

// ## Reading everything back

fn Scene.check(self) {
  for which, planned in @expected.days {
    @check_report(which, planned)
    for round in planned.rounds() {
      for who, _ in round.reviews { @check_statement(which, round, who) }
    }
  }

  for who in Who.all { @check_lists(who) }
}

fn Scene.check_report(self, which: Which, planned: model.Day) {
  report = @report(@latest_id(which))
  Entry { heading: named, sheet: entered, .. } = report.entry
  expect named == heading_of(planned.place)
  expect entered.steps.map(step => step.work) == planned.jobs.map(job => @work_of(job))
  for who in Who.all {
    expect entered.stand_alone.get(@id_of(who))?.units == planned.alone.get(who)
  }

  expect (report.next is :close) == @expected.allows(which, :close)

  // Whatever the model says that each brand owes, no cent of a closed day may be lost or made.
  standing = planned.rounds().last_where(it => it.is_closed) else return
  listed = @pat.send(Server.day_reports.closed(named.date.year_month())).days
  own = listed.filter(it => it.id == @ids[which][0]).sum(it => it.factorys_own.units)
  closed = @ids[which].flat_map(id => @report(id).statements).filter(it => it.status is :closed)
  expect closed.sum(it => it.charge.units) + own == standing.cleaning()
  for who in Who.all {
    paid = closed.filter(it => it.brand.id == @id_of(who)).sum(it => it.charge.units)
    expect paid == standing.bill(who).charge() and paid <= (standing.alone.get(who) else 0)
  }
}

fn Scene.check_statement(self, which: Which, planned: model.Day, who: Who) {
  number = planned.past.size
  shown = @buyers[Int(who)].send(Server.statements.one(@id_of(who), @ids[which][number]))
  wanted = planned.reviews[who]
  adjustment = planned.past.last().map(standing => Adjustment {
    amendment: Amendment {
      day_id: @ids[which][0],
      number,
      reason: wanted.reason.map(it => Message(it.name)),
    },
    stand_alone_so_far: Money.units(standing.bill(who).alone),
    charge_so_far: Money.units(wanted.so_far),
  })

  expect shown.status == planned.status(wanted)
  expect shown.history.map(in_words) == wanted.history
  expect shown.version.bill == Bill {
    heading: heading_of(wanted.bill.place),
    recipes: wanted.bill.dishes,
    stand_alone: Money.units(wanted.bill.alone),
    charge: Money.units(wanted.bill.charge()),
    pool: Pool {
      cleaning: Money.units(wanted.bill.cleaning),
      combined: Money.units(wanted.bill.combined),
    },
    rinses: wanted.bill.rinses,
    full_washes: wanted.bill.washes,
    adjustment,
    notes: wanted.bill.notes.map(((kind, cents, remark)) => {
      NotedCleaning { kind, cost: Money.units(cents), note: remark.text }
    }),
  }
}

fn in_words(event: ShownEvent) -> Text {
  match event.act {
    :sent(charge) => "{event.author} sent {charge.units}"
    :corrected(charge) => "{event.author} corrected {charge.units}"
    :asked(question) => "{event.author} asked {question}"
    :answered(reply) => "{event.author} answered {reply}"
    :accepted(charge) => "{event.author} accepted {charge.units}"
    :closed => "{event.author} closed"
  }
}

fn Scene.check_lists(self, who: Who) {
  var wanted = List<Text>(), to_review = List<Text>()
  for planned in @expected.days.values().flat_map(it => it.rounds()) {
    sent = planned.reviews.get(who) else continue
    (place, status, number) = (sent.bill.place, planned.status(sent), planned.past.size)
    kind: Text = if number == 0 { "Statement" } else { "Adjustment {number}" }
    row: Text = "{place.date} {place.line} {kind} {sent.amount()} {status.name}"
    if status is :waiting | :answered | :lapsed { to_review.push(row) }
    month: Text = if number == 0 { place.date.first_bytes(7) } else { sent.first_sent_in }
    wanted.push("{month} {row}")
  }

  // Nothing is listed after February until a day has been amended.
  var months: List<Text> = ["2027-01", "2027-02"]
  if @expected.days.any((_, it) => not it.past.is_empty()) { months.extend(["2027-03", "2027-04"]) }

  client = @buyers[Int(who)]
  var listed = List<Text>(), billed = Set<Text>()
  for month in months {
    for it in client.send(Server.charges.of_month(YearMonth.parse(month))).charges {
      listed.push("{month} {row_of(it)}")
      billed.add("{it.date} {it.line.lower_ascii()} {it.mark else ""}")
    }
  }

  // Nobody is charged twice, whatever the model allows.
  expect billed.size == listed.size
  expect listed.sorted() == wanted.sorted()
  expect client.send(Server.charges.to_do()).map(row_of).sorted() == to_review.sorted()
}

fn row_of(listed: Charge) -> Text {
  "{listed.date} {listed.line} {listed.mark else "Statement"} {listed.charge.units} {listed.status.name}"
}

// ## The stories

// Tries to close both days as the story left them, and again once all that's due has been sent.
fn Scene.finish(edit self) {
  @try_closing()
  for which in Which.all {
    for who in Who.all {
      if @expected.days.get(which)?.lacks_figure(who) == true {
        @make(which, :set_figure(who, 7_000))
      }
    }

    @make(which, :send)
  }

  @try_closing()
}

fn Scene.try_closing(edit self) {
  for round in 0..3 {
    if round > 0 { @make(:first, :wait_40_hours) }
    for which in Which.all { @make(which, :close) }
  }

  @check()
}

// `then_sends` gets about half of the edits to the buyers at once, where `:send` alone would be
// rare.
data Turn { which: Which, move: Move, then_sends: Bool }

type Story = List<Turn> where it.size <= 20

test "the server allows and charges what the model does" (story: Story) {
  set_time_limit(10m)
  play(() => {
    var scene = Scene()
    for turn in story {
      scene.play(turn.which, [turn.move])
      if turn.then_sends { scene.play(turn.which, [:send]) }
    }

    scene.finish()
  })
}

test "a brand with an open question is taken off a day, and later put back" {
  play(() => {
    var scene = Scene()
    scene.play(:first, [:ask(:alder), :accept(:verde), :take_off(:alder), :send])
    scene.try_closing()
    scene.play(:first, [:change(3, :run(:alder, :curry)), :send, :answer(:alder), :remove(0)])
    scene.finish()
    expect scene.expected.days.all((_, it) => it.is_closed)
  })
}

test "a late answer holds its day open for longer" {
  play(() => {
    var scene = Scene()
    scene.play(:first, [:ask(:alder), :wait_40_hours, :wait_40_hours, :answer(:alder), :close])
    expect not scene.expected.days[:first].is_closed
    scene.play(:first, [:wait_40_hours, :ask(:alder), :answer(:alder), :close])
    expect scene.expected.days[:first].is_closed
  })
}

test "two sent days trade places, by way of a third" {
  play(() => {
    var scene = Scene()
    scene.play(:second, [:send, :move_to(:in_capitals)])
    scene.play(:first, [:move_to(:january)])
    scene.play(:second, [:move_to(:in_capitals), :send])
    scene.play(:first, [:send])
    scene.play(:second, [:move_to(:friday), :send])
    scene.play(:first, [:move_to(:other_line)])
    scene.finish()
    expect Which.all.map(which => scene.expected.days[which].place) == [:other_line, :friday]
    expect scene.expected.days.all((_, it) => it.is_closed)
  })
}

test "a draft is deleted and begun again, and a brand joins it after it's sent" {
  play(() => {
    var scene = Scene()
    scene.play(:second, [:delete, :start(:in_capitals), :start(:other_line), :send])
    scene.play(:second, [:add(:run(:verde, :pie)), :set_figure(:verde, 0), :send, :delete])
    scene.play(:second, [:accept(:verde), :add(:run(:alder, :pie)), :close])

    // Alder's figure changes nothing on Casa Verde's bill, but Alder hasn't been sent its own.
    scene.play(:second, [:set_figure(:alder, 0), :close, :send, :accept(:alder), :close])
    expect scene.expected.days[:second].is_closed
  })
}

test "cleanings of one cost trade notes and places, and one's kind is corrected" {
  play(() => {
    var scene = Scene()
    scene.play(:first, [:add(:clean(:rinse, 45_000, :swab)), :add(:clean(:rinse, 45_000, :drain))])
    scene.play(:first, [:send, :accept(:alder), :put_last(5), :send])
    scene.play(:first, [:set_note(5, :drain), :set_note(6, :swab), :send])
    expect scene.expected.days[:first].reviews[:alder].has_accepted
    scene.play(:first, [:change(7, :clean(:rinse, 45_000, :swab)), :set_note(1, :drain)])
    scene.finish()
  })
}

// ## Amendments

// The first day has been closed, and it's 55 hours before April.
fn Scene.near_april() -> Scene {
  var scene = Scene()
  for _ in 0..17 { scene.make(:first, :wait_40_hours) }
  scene.make(:first, :close)
  scene
}

// Does all that the first day's amendment still needs, and closes it, or else deletes it.
fn Scene.settle(edit self) {
  for who in Who.all {
    if @expected.days[:first].lacks_figure(who) { @make(:first, :set_figure(who, 7_000)) }
  }

  @play(:first, [:give_reason(:overpriced), :send])
  for who in Who.all { @make(:first, :accept(who)) }
  @play(:first, [:close, :delete])
}

type Round = List<(Move, Bool)> where 1 <= it.size <= 6
type Rounds = List<Round> where 2 <= it.size <= 3

// Each round is one amendment, since a story would seldom get as far as closing one.
test "the server adjusts what the model does, however often a day is amended" (rounds: Rounds) {
  set_time_limit(10m)
  play(() => {
    var scene = Scene.near_april()
    for round in rounds {
      for move in [Move.amend, :give_reason(:mistyped)] { scene.make(:first, move) }
      for (move, then_sends) in round {
        scene.make(:first, move)
        if then_sends { scene.play(:first, [:send]) }
      }

      scene.settle()
    }
  })
}

test "a brand is amended off a day, left off and put back, as March turns to April" {
  play(() => {
    var scene = Scene.near_april()
    scene.play(:first, [:amend, :take_off(:alder), :send, :move_to(:january)])
    scene.settle()
    scene.play(:first, [:amend, :add(:clean(:rinse, 999, none)), :give_reason(:mistyped), :send])
    scene.play(:first, [:ask(:verde), :ask(:alder), :wait_40_hours, :wait_40_hours, :close])
    scene.settle()
    scene.play(:first, [:amend, :add(:run(:alder, :stew))])
    scene.settle()
    expect scene.expected.days[:first].rounds().map(it => it.reviews.size) == [3, 3, 2, 3]
    expect scene.expected.days[:first].is_closed
  })
}
