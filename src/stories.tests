// Plays stories of two days against the server, and against the plain model in model.tests.
import calls
import time { YearMonth }
import server/scenarios { wait }
import ../share/day { Amendment, Heading }
import ../share/money { Money }
import ../share/names { Message, Note }
import ../share/sharing { Pool }
import ../share/work { Step, Work }
import ./billing { Adjustment, Bill, NotedCleaning }
import ./charges { Charge }
import ./day_reports
import ./days { Entry }
import ./helpers { cleaning, Factory, heading, run, start_day, TestBuyer, TestDay }
import ./main { play }
import ./model { Job, Model, Move, Place, Position, Which, Who }
import ./statements { ShownEvent }

with scenarios

// A story as it's played. A day's `ids` are its own and then its amendments', and a move is made on
// the last of them.
data Playing { factory: Factory, ids: Map<Which, List<Text>> = Map(), expected: Model = Model {} }

// The first day has been sent, and the second is ready to be.
fn Playing.new() -> Playing {
  var playing = Playing { factory: Factory() }
  opening: List<(Which, Move)> = [
    (:first, :start(:friday)),
    (:first, :add(:run(:tiffin, :curry))),
    (:first, :add(:clean(:rinse, 15_001, none))),
    (:first, :add(:run(:tiffin, :stew))),
    (:first, :add(:run(:verde, :stew))),
    (:first, :add(:run(:alder, :pie))),
    (:first, :add(:clean(:full_wash, 45_000, :swab))),
    (:first, :set_figure(:tiffin, 50_000)),
    (:first, :set_figure(:alder, 30_000)),
    (:first, :set_figure(:verde, 20_000)),
    (:first, :send),
    (:second, :start(:other_line)),
    (:second, :add(:run(:tiffin, :pie))),
    (:second, :add(:clean(:full_wash, 29_000, none))),
    (:second, :set_figure(:tiffin, 10_000)),
  ]
  for (which, move) in opening { playing.make(which, move) }
  playing
}

fn heading_of(place: Place) -> Heading { heading(place.date, place.line) }

fn Playing.buyer(self, who: Who) -> TestBuyer {
  match who {
    :tiffin => @factory.tess
    :alder => @factory.al
    :verde => @factory.vera
  }
}

fn Playing.id_of(self, who: Who) -> Text { @buyer(who).brand_id }
fn Playing.day(self, id: Str) -> TestDay { TestDay { planner: @factory.pat, id } }

fn Playing.latest(self, which: Which) -> TestDay {
  @day(@ids[which].last() else panic("it was started"))
}

fn Playing.work_of(self, job: Job) -> Work {
  match job {
    :run(who, dish) => run(@id_of(who), dish.name)
    :clean(kind, cents, remark) =>
      cleaning(kind, Money.units(cents), remark.map(it => Note(it.text)))
  }
}

// ## Making a move

fn Playing.play(edit self, which: Which, moves: [Move]) {
  for move in moves {
    @make(which, move)
    @check()
  }
}

// A move is skipped if there's no day or step for its call to name.
fn Playing.make(edit self, which: Which, move: Move) {
  if not @can_call(which, move) { return }
  is_refused = @perform(which, move) fails e and e.kind == @refusal_of(which, move)
  expect is_refused != @expected.allows(which, move)
  if not is_refused { @expected.apply(which, move) }
}

fn Playing.can_call(self, which: Which, move: Move) -> Bool {
  planned = @expected.days.get(which) else return move is :start(_) | :wait_40_hours
  match move {
    :start(_) => false
    :change(_, _) | :set_note(_, _) | :remove(_) | :put_last(_) => not planned.jobs.is_empty()
    :take_off(who) => planned.has_run(who)
    else => true
  }
}

fn Playing.refusal_of(self, which: Which, move: Move) -> calls.CallErrorKind {
  lacks_statement =
    move is :ask(who) | :answer(who) | :accept(who) and not @expected.days[which].reviews.has(who)
  if lacks_statement { :not_found } else { :invalid }
}

fn Playing.perform(edit self, which: Which, move: Move) {
  match move {
    :start(place) => @ids[which] = [start_day(@factory.pat, heading_of(place)).id]
    :amend => {
      amendment = @day(@ids[which][0]).amend()
      @ids[which].push(amendment.id)
    }
    :delete => {
      @latest(which).delete()
      _ = @ids[which].pop()
    }
    :wait_40_hours => {
      wait(40h)

      // A session lasts 30 days, and a story can be longer.
      if @expected.hours % 600 == 560 { @factory.sign_in_again() }
    }
    :set_note(at, remark) => {
      jobs = @expected.days[which].jobs
      @perform_on(@latest(which), :change(at, jobs[at % jobs.size].with_note(remark)))
    }
    else => @perform_on(@latest(which), move)
  }
}

fn Playing.perform_on(self, latest: TestDay, move: Move) {
  match move {
    :start(_) | :amend | :delete | :wait_40_hours | :set_note(_, _) => panic("`perform` does those")
    :move_to(place) => latest.set_heading(heading_of(place))
    :give_reason(reason) => latest.give_reason(reason.map(it => Message(it.name)))
    :add(job) => latest.add([@work_of(job)])
    :change(at, job) => latest.change(step_at(latest, at), @work_of(job))
    :remove(at) => latest.remove(step_at(latest, at))
    :put_last(at) => latest.move(step_at(latest, at))
    :take_off(who) => latest.take_off(@id_of(who))
    :set_figure(who, cents) => latest.set_figure(@id_of(who), Money.units(cents))
    :clear_figure(who) => latest.set_figure(@id_of(who), none)
    :send => latest.send()
    :ask(who) => @buyer(who).ask(latest)
    :answer(who) => latest.answer(@id_of(who), "Because.")
    :accept(who) => @buyer(who).accept(latest)
    :close => latest.close()
  }
}

fn step_at(entered: TestDay, at: Position) -> Step {
  steps = entered.steps()
  steps[at % steps.size]
}

// ## Reading everything back

fn Playing.check(self) {
  for which, planned in @expected.days {
    @check_report(which, planned)
    for round in planned.rounds() {
      for who, _ in round.reviews { @check_statement(which, round, who) }
    }
  }

  for who in Who.all { @check_lists(who) }
}

fn Playing.check_report(self, which: Which, planned: model.Day) {
  report = @latest(which).report()
  Entry { heading: named, sheet: entered, .. } = report.entry
  expect named == heading_of(planned.place)
  expect entered.steps.map(step => step.work) == planned.jobs.map(job => @work_of(job))
  for who in Who.all {
    expect entered.stand_alone.get(@id_of(who))?.units == planned.alone.get(who)
  }

  expect (report.next is :close) == @expected.allows(which, :close)

  // Whatever the model says that each brand owes, no cent of a closed day may be lost or made.
  standing = planned.rounds().last_where(it => it.is_closed) else return
  listed = @factory.pat.send(Server.day_reports.closed(named.date.year_month())).days
  own = listed.filter(it => it.id == @ids[which][0]).sum(it => it.factorys_own.units)
  closed =
    @ids[which].flat_map(id => @day(id).report().statements).filter(it => it.status is :closed)
  expect closed.sum(it => it.charge.units) + own == standing.cleaning()
  for who in Who.all {
    paid = closed.filter(it => it.brand.id == @id_of(who)).sum(it => it.charge.units)
    expect paid == standing.bill(who).charge() and paid <= (standing.alone.get(who) else 0)
  }
}

fn Playing.check_statement(self, which: Which, planned: model.Day, who: Who) {
  number = planned.past.size
  shown = @buyer(who).statement(@day(@ids[which][number]))
  wanted = planned.reviews[who]
  adjustment = planned.past.last().map(standing => Adjustment {
    amendment: Amendment {
      day_id: @ids[which][0],
      number,
      reason: wanted.reason.map(it => Message(it.name)),
    },
    stand_alone_so_far: Money.units(standing.bill(who).alone),
    charge_so_far: Money.units(wanted.so_far),
  })

  expect shown.status == planned.status(wanted)
  expect shown.history.map(in_words) == wanted.history
  expect shown.version.bill == Bill {
    heading: heading_of(wanted.bill.place),
    recipes: wanted.bill.dishes,
    stand_alone: Money.units(wanted.bill.alone),
    charge: Money.units(wanted.bill.charge()),
    pool: Pool {
      cleaning: Money.units(wanted.bill.cleaning),
      combined: Money.units(wanted.bill.combined),
    },
    rinses: wanted.bill.rinses,
    full_washes: wanted.bill.washes,
    adjustment,
    notes: wanted.bill.notes.map(((kind, cents, remark)) => {
      NotedCleaning { kind, cost: Money.units(cents), note: remark.text }
    }),
  }
}

fn in_words(event: ShownEvent) -> Text {
  match event.act {
    :sent(charge) => "{event.author} sent {charge.units}"
    :corrected(charge) => "{event.author} corrected {charge.units}"
    :asked(question) => "{event.author} asked {question}"
    :answered(reply) => "{event.author} answered {reply}"
    :accepted(charge) => "{event.author} accepted {charge.units}"
    :closed => "{event.author} closed"
  }
}

fn Playing.check_lists(self, who: Who) {
  var wanted = List<Text>(), to_review = List<Text>()
  for planned in @expected.days.values().flat_map(it => it.rounds()) {
    sent = planned.reviews.get(who) else continue
    (place, status, number) = (sent.bill.place, planned.status(sent), planned.past.size)
    kind: Text = if number == 0 { "Statement" } else { "Adjustment {number}" }
    row: Text = "{place.date} {place.line} {kind} {sent.amount()} {status.name}"
    if status is :waiting | :answered | :lapsed { to_review.push(row) }
    month: Text = if number == 0 { place.date.first_bytes(7) } else { sent.first_sent_in }
    wanted.push("{month} {row}")
  }

  // Nothing is listed after February until a day has been amended.
  var months: List<Text> = ["2027-01", "2027-02"]
  if @expected.days.any((_, it) => not it.past.is_empty()) { months.extend(["2027-03", "2027-04"]) }

  client = @buyer(who)
  var listed = List<Text>(), billed = Set<Text>()
  for month in months {
    for it in client.send(Server.charges.of_month(YearMonth.parse(month))).charges {
      listed.push("{month} {row_of(it)}")
      billed.add("{it.date} {it.line.lower_ascii()} {it.mark else ""}")
    }
  }

  // Nobody is charged twice, whatever the model allows.
  expect billed.size == listed.size
  expect listed.sorted() == wanted.sorted()
  expect client.send(Server.charges.to_do()).map(row_of).sorted() == to_review.sorted()
}

fn row_of(listed: Charge) -> Text {
  "{listed.date} {listed.line} {listed.mark else "Statement"} {listed.charge.units} {listed.status.name}"
}

// ## The stories

// Tries to close both days as the story left them, and again once all that's due has been sent.
fn Playing.finish(edit self) {
  @try_closing()
  for which in Which.all {
    for who in Who.all {
      if @expected.days.get(which)?.lacks_figure(who) == true {
        @make(which, :set_figure(who, 7_000))
      }
    }

    @make(which, :send)
  }

  @try_closing()
}

fn Playing.try_closing(edit self) {
  for round in 0..3 {
    if round > 0 { @make(:first, :wait_40_hours) }
    for which in Which.all { @make(which, :close) }
  }

  @check()
}

// `then_sends` gets about half of the edits to the buyers at once, where `:send` alone would be
// rare.
data Turn { which: Which, move: Move, then_sends: Bool }

type Story = List<Turn> where it.size <= 20

test "the server allows and charges what the model does" (story: Story) {
  set_time_limit(10m)
  play(() => {
    var playing = Playing()
    for turn in story {
      playing.play(turn.which, [turn.move])
      if turn.then_sends { playing.play(turn.which, [:send]) }
    }

    playing.finish()
  })
}

test "a brand with an open question is taken off a day, and later put back" {
  play(() => {
    var playing = Playing()
    playing.play(:first, [:ask(:alder), :accept(:verde), :take_off(:alder), :send])
    playing.try_closing()
    playing.play(:first, [:change(3, :run(:alder, :curry)), :send, :answer(:alder), :remove(0)])
    playing.finish()
    expect playing.expected.days.all((_, it) => it.is_closed)
  })
}

test "a late answer holds its day open for longer" {
  play(() => {
    var playing = Playing()
    playing.play(:first, [:ask(:alder), :wait_40_hours, :wait_40_hours, :answer(:alder), :close])
    expect not playing.expected.days[:first].is_closed
    playing.play(:first, [:wait_40_hours, :ask(:alder), :answer(:alder), :close])
    expect playing.expected.days[:first].is_closed
  })
}

test "two sent days trade places, by way of a third" {
  play(() => {
    var playing = Playing()
    playing.play(:second, [:send, :move_to(:in_capitals)])
    playing.play(:first, [:move_to(:january)])
    playing.play(:second, [:move_to(:in_capitals), :send])
    playing.play(:first, [:send])
    playing.play(:second, [:move_to(:friday), :send])
    playing.play(:first, [:move_to(:other_line)])
    playing.finish()
    expect Which.all.map(which => playing.expected.days[which].place) == [:other_line, :friday]
    expect playing.expected.days.all((_, it) => it.is_closed)
  })
}

test "a draft is deleted and begun again, and a brand joins it after it's sent" {
  play(() => {
    var playing = Playing()
    playing.play(:second, [:delete, :start(:in_capitals), :start(:other_line), :send])
    playing.play(:second, [:add(:run(:verde, :pie)), :set_figure(:verde, 0), :send, :delete])
    playing.play(:second, [:accept(:verde), :add(:run(:alder, :pie)), :close])

    // Alder's figure changes nothing on Casa Verde's bill, but Alder hasn't been sent its own.
    playing.play(:second, [:set_figure(:alder, 0), :close, :send, :accept(:alder), :close])
    expect playing.expected.days[:second].is_closed
  })
}

test "cleanings of one cost trade notes and places, and one's kind is corrected" {
  play(() => {
    var playing = Playing()
    playing.play(:first, [
      :add(:clean(:rinse, 45_000, :swab)), :add(:clean(:rinse, 45_000, :drain)),
    ])
    playing.play(:first, [:send, :accept(:alder), :put_last(5), :send])
    playing.play(:first, [:set_note(5, :drain), :set_note(6, :swab), :send])
    expect playing.expected.days[:first].reviews[:alder].has_accepted
    playing.play(:first, [:change(7, :clean(:rinse, 45_000, :swab)), :set_note(1, :drain)])
    playing.finish()
  })
}

// ## Amendments

// The first day has been closed, and it's 55 hours before April.
fn Playing.near_april() -> Playing {
  var playing = Playing()
  for _ in 0..17 { playing.make(:first, :wait_40_hours) }
  playing.make(:first, :close)
  playing
}

// Does all that the first day's amendment still needs, and closes it, or else deletes it.
fn Playing.settle(edit self) {
  for who in Who.all {
    if @expected.days[:first].lacks_figure(who) { @make(:first, :set_figure(who, 7_000)) }
  }

  @play(:first, [:give_reason(:overpriced), :send])
  for who in Who.all { @make(:first, :accept(who)) }
  @play(:first, [:close, :delete])
}

type Round = List<(Move, Bool)> where 1 <= it.size <= 6
type Rounds = List<Round> where 2 <= it.size <= 3

// Each round is one amendment, since a story would seldom get as far as closing one.
test "the server adjusts what the model does, however often a day is amended" (rounds: Rounds) {
  set_time_limit(10m)
  play(() => {
    var playing = Playing.near_april()
    for round in rounds {
      for move in [Move.amend, :give_reason(:mistyped)] { playing.make(:first, move) }
      for (move, then_sends) in round {
        playing.make(:first, move)
        if then_sends { playing.play(:first, [:send]) }
      }

      playing.settle()
    }
  })
}

test "a brand is amended off a day, left off and put back, as March turns to April" {
  play(() => {
    var playing = Playing.near_april()
    playing.play(:first, [:amend, :take_off(:alder), :send, :move_to(:january)])
    playing.settle()
    playing.play(:first, [:amend, :add(:clean(:rinse, 999, none)), :give_reason(:mistyped), :send])
    playing.play(:first, [:ask(:verde), :ask(:alder), :wait_40_hours, :wait_40_hours, :close])
    playing.settle()
    playing.play(:first, [:amend, :add(:run(:alder, :stew))])
    playing.settle()
    expect playing.expected.days[:first].rounds().map(it => it.reviews.size) == [3, 3, 2, 3]
    expect playing.expected.days[:first].is_closed
  })
}
