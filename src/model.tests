// A plain model of NOTES.md, for two days and three brands. stories.tests compares the server with
// it, so it uses none of the server's code. Amounts are in cents.
import ../share/day { Status }
import ../share/work { CleaningKind }

pub table Who | buyer: Str {
  tiffin      | "tess"
  alder       | "al"
  verde       | "vera"
}

pub type Which = first | second
pub type Cents = Int where 0 <= it <= 90_000

// This wraps around, so that it names a step of any day that has one.
pub type Position = Int where 0 <= it <= 7

pub type Dish = curry | pie | stew
pub type Reason = mistyped | overpriced

// These are in alphabetical order.
pub table Remark | text: Str {
  drain          | "drain blocked"
  swab           | "Swab test failed"
}

// Places that have the same `slot` are the same line and date.
pub table Place | date: Str    | line: Str | slot: Int {
  friday        | "2027-02-26" | "Line 1"  | 0
  in_capitals   | "2027-02-26" | "LINE 1"  | 0
  other_line    | "2027-02-26" | "Line 2"  | 1
  january       | "2027-01-31" | "Line 1"  | 2
}

pub type Job = run(Who, Dish) | clean(CleaningKind, Cents, Remark?)

// A run stays as it is.
pub fn Job.with_note(self, remark: Remark?) -> Job {
  if self is :clean(kind, cents, _) { :clean(kind, cents, remark) } else { self }
}

pub type Move =
  | start(Place)
  | move_to(Place)
  | delete
  | add(Job)
  | change(Position, Job)
  | set_note(Position, Remark?)
  | remove(Position)
  | put_last(Position)
  | take_off(Who)
  | set_figure(Who, Cents)
  | clear_figure(Who)
  | send
  | ask(Who)
  | answer(Who)
  | accept(Who)
  | wait_40_hours
  | close
  | amend
  | give_reason(Reason?)

pub data Bill {
  place: Place,
  dishes: List<Text> = [],
  alone: Int = 0,
  cleaning: Int = 0,
  combined: Int = 0,
  rinses: Int = 0,
  washes: Int = 0,
  notes: List<(CleaningKind, Int, Remark)> = [],
}

pub fn Bill.charge(self) -> Int {
  if @alone == 0 { 0 } else { min(@alone, @cleaning * @alone / @combined) }
}

pub data Review {
  bill: Bill,
  history: List<Text>,
  first_sent_in: Text,
  reason: Reason? = none,
  so_far: Int = 0,
  hours: Int = 0,
  first_answer_hour: Int? = none,
  has_asked: Bool = false,
  has_fresh_answer: Bool = false,
  has_accepted: Bool = false,
}

// In hours since the bill was sent.
pub fn Review.deadline(self) -> Int {
  if @first_answer_hour is some(hour) { max(72, hour + 24) } else { 72 }
}

pub fn Review.amount(self) -> Int { @bill.charge() - @so_far }

// If it has a `past`, this is an amendment. That has the day itself and its earlier amendments.
pub data Day {
  place: Place,
  jobs: List<Job> = [],
  alone: Map<Who, Int> = Map(),
  reviews: Map<Who, Review> = Map(),
  is_closed: Bool = false,
  reason: Reason? = none,
  past: List<Day> = [],
}

// The day itself, and then each of its amendments.
pub fn Day.rounds(self) -> List<Day> { @past + [self] }

fn Day.is_amendment(self) -> Bool { not @past.is_empty() }
fn Day.lacks_reason(self) -> Bool { @is_amendment() and @reason is none }

fn Day.is_due(self, who: Who) -> Bool {
  standing = @past.last() else return @has_run(who)
  standing.bill(who) != @bill(who)
}

fn Day.dishes(self, who: Who) -> List<Text> {
  var names = List<Text>()
  for job in @jobs {
    if job is :run(brand, dish) and brand == who { names.push(dish.name) }
  }

  names.sorted()
}

pub fn Day.has_run(self, who: Who) -> Bool { not @dishes(who).is_empty() }
pub fn Day.lacks_figure(self, who: Who) -> Bool { @has_run(who) and not @alone.has(who) }
fn Day.is_sent(self) -> Bool { @reviews.size > 0 }

pub fn Day.cleaning(self) -> Int {
  @jobs.sum(job => if job is :clean(_, cents, _) { cents } else { 0 })
}

fn Day.notes(self) -> List<(CleaningKind, Int, Remark)> {
  costs = Set.of(@jobs.map(job => if job is :clean(_, cents, _) { cents } else { 0 }))
  var listed = List<(CleaningKind, Int, Remark)>()
  for cents in costs.keys().sorted().reversed() {
    for remark in Remark.all {
      for kind in CleaningKind.all {
        for job in @jobs {
          if job == :clean(kind, cents, remark) { listed.push((kind, cents, remark)) }
        }
      }
    }
  }

  listed
}

pub fn Day.bill(self, who: Who) -> Bill {
  alone = @alone.get(who) else return Bill { place: @place }
  Bill {
    place: @place,
    dishes: @dishes(who),
    alone,
    cleaning: @cleaning(),
    combined: @alone.values().sum(),
    rinses: @jobs.count(job => job is :clean(:rinse, _, _)),
    washes: @jobs.count(job => job is :clean(:full_wash, _, _)),
    notes: @notes(),
  }
}

pub fn Day.status(self, review: Review) -> Status {
  if @is_closed { return :closed }
  if review.has_asked { return :questioned }
  if review.has_accepted { return :accepted }
  if review.has_fresh_answer { return :answered }
  if review.hours >= review.deadline() { :lapsed } else { :waiting }
}

// `hours` count from 09:00 on March 1.
pub data Model { days: Map<Which, Day> = Map(), hours: Int = 0 }

fn Model.month(self) -> Text {
  if 9 + @hours < 31 * 24 { "2027-03" } else { "2027-04" }
}

fn Model.is_free(self, place: Place, which: Which) -> Bool {
  @days.all((other, day) => {
    other == which
      or (day.place.slot != place.slot
        and day.reviews.all((_, it) => it.bill.place.slot != place.slot))
  })
}

pub fn Model.allows(self, which: Which, move: Move) -> Bool {
  if move is :wait_40_hours { return true }
  day = @days.get(which) else return move is :start(place) and @is_free(place, which)
  if day.is_closed { return move is :amend }

  has_figures = not Who.all.any(who => day.lacks_figure(who))
  match move {
    :start(_) | :amend => false
    :move_to(place) => not day.is_amendment() and @is_free(place, which)
    :give_reason(_) => day.is_amendment()
    :delete => not day.is_sent()
    :add(_) | :wait_40_hours => true
    :change(_, _) | :set_note(_, _) | :remove(_) | :put_last(_) => not day.jobs.is_empty()
    :take_off(who) | :set_figure(who, _) | :clear_figure(who) => day.has_run(who)
    :send => has_figures
      and not day.lacks_reason()
      and (day.is_sent() or Who.all.any(who => day.is_due(who)))
    :ask(who) | :accept(who) => day.reviews.has(who)
    :answer(who) => day.reviews.get(who)?.has_asked == true
    :close => has_figures and day.is_sent() and Who.all.all(who => day.has_had_say(who))
  }
}

fn Day.has_had_say(self, who: Who) -> Bool {
  review = @reviews.get(who) else return not @is_due(who)
  review.bill == @bill(who)
    and review.reason == @reason
    and not review.has_asked
    and (review.has_accepted or review.hours >= review.deadline())
}

pub fn Model.apply(edit self, which: Which, move: Move) {
  match move {
    :start(place) => @days[which] = Day { place }
    :amend => {
      Day { place, jobs, alone, .. } = @days[which]
      @days[which] = Day { place, jobs, alone, past: @days[which].rounds() }
    }
    :delete => match @days[which].past.last() {
      some(standing) => @days[which] = standing
      none => _ = @days.swap_remove(which)
    }
    :wait_40_hours => {
      @hours += 40
      for _, edit day in @days {
        for _, edit review in day.reviews { review.hours += 40 }
      }
    }
    else => {
      month = @month()
      @days[which].apply(move, month)
    }
  }
}

fn Day.apply(edit self, move: Move, month: Str) {
  match move {
    :start(_) | :amend | :delete | :wait_40_hours => panic("Model.apply does those")
    :give_reason(reason) => @reason = reason
    :move_to(place) => @place = place
    :add(job) => @jobs.push(job)
    :change(at, job) => @jobs[at % @jobs.size] = job
    :set_note(at, remark) => @jobs[at % @jobs.size] = @jobs[at % @jobs.size].with_note(remark)
    :remove(at) => _ = @jobs.remove(at % @jobs.size)
    :put_last(at) => {
      job = @jobs.remove(at % @jobs.size)
      @jobs.push(job)
    }
    :take_off(who) => @jobs.retain(job => not (job is :run(brand, _) and brand == who))
    :set_figure(who, cents) => @alone[who] = cents
    :clear_figure(who) => _ = @alone.swap_remove(who)
    :send => for who in Who.all { @send_to(who, month) }
    :ask(who) | :answer(who) | :accept(who) => {
      edit review = @reviews[who]
      if move is :accept(_) and review.has_accepted { return }
      review.has_asked = move is :ask(_)
      review.has_fresh_answer = move is :answer(_)
      review.has_accepted = move is :accept(_)
      if move is :answer(_) {
        review.first_answer_hour = review.first_answer_hour else review.hours
      }

      review.history.push(match move {
        :ask(_) => "{who.buyer} asked Why?"
        :answer(_) => "pat answered Because."
        else => "{who.buyer} accepted {review.bill.charge()}"
      })
    }
    :close => {
      @is_closed = true
      for _, edit review in @reviews { review.history.push("pat closed") }
    }
  }

  for who in Who.all {
    if not @has_run(who) { _ = @alone.swap_remove(who) }
  }
}

fn Day.send_to(edit self, who: Who, month: Str) {
  (bill, reason) = (@bill(who), @reason)
  so_far = @past.sum(it => it.reviews.get(who)?.amount() else 0)
  if @reviews.get(who) is some(earlier) {
    if earlier.bill == bill and earlier.reason == reason { return }
    history = earlier.history + [Text("pat corrected {bill.charge()}")]
    @reviews[who] = Review {
      bill,
      history,
      first_sent_in: earlier.first_sent_in,
      reason,
      so_far,
      has_asked: earlier.has_asked,
    }
  } else if @is_due(who) {
    @reviews[who] = Review {
      bill,
      history: ["pat sent {bill.charge()}"],
      first_sent_in: month,
      reason,
      so_far,
    }
  }
}
