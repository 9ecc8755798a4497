// Plays generated stories of one day against the server, and against a plain model of NOTES.md.
import server/scenarios { TestClient, wait }
import ../share/money { Money }
import ./helpers { Factory, buyer, enter_steps, with_statements }
import ./main { play }
import ./sheet { cleaning }
import ./sheets
import ./statements

type Who = Int where 0 <= it <= 2
type Position = Int where 0 <= it <= 6
type Cents = Int where 0 <= it <= 90_000

type Move =
  | set_figure(Who, Cents)
  | rinse(Cents)
  | reorder(Position)
  | send
  | ask(Who)
  | answer(Who)
  | accept(Who)
  | wait_40_hours
  | close

// Amounts are in cents, and each list has Tiffin, Alder and Casa Verde in that order.
data Figures {
  cleaning: Int = 60_000,
  rinses: Int = 2,
  alone: List<Int> = [50_000, 30_000, 20_000],
}

// All that can differ between two bills for one brand.
fn Figures.bill(self, who: Who) -> (Int, Int, Int, Int) {
  (@cleaning, @rinses, @alone[who], @alone.sum())
}

fn Figures.charge(self, who: Who) -> Int {
  if @alone[who] == 0 { 0 } else { min(@alone[who], @cleaning * @alone[who] / @alone.sum()) }
}

data Review { hours: Int = 0, has_asked: Bool = false, has_accepted: Bool = false }

data Model {
  entered: Figures = Figures {},
  sent: Figures = Figures {},
  reviews: List<Review> = List.filled(3, Review {}),
  is_closed: Bool = false,
}

fn Model.allows(self, move: Move) -> Bool {
  match move {
    :wait_40_hours => true
    :answer(who) => @reviews[who].has_asked
    :close => not @is_closed
      and @entered == @sent
      and @reviews.all(it => not it.has_asked and (it.has_accepted or it.hours >= 72))
    else => not @is_closed
  }
}

fn Model.apply(edit self, move: Move) {
  match move {
    :set_figure(who, cents) => @entered.alone[who] = cents
    :rinse(cents) => {
      @entered.cleaning += cents
      @entered.rinses += 1
    }
    :reorder(_) => {}
    :send => {
      for who in 0..3 {
        if @entered.bill(who) != @sent.bill(who) {
          @reviews[who] = Review { has_asked: @reviews[who].has_asked }
        }
      }

      @sent = @entered
    }
    :ask(who) => @reviews[who] = Review { hours: @reviews[who].hours, has_asked: true }
    :answer(who) => @reviews[who].has_asked = false
    :accept(who) => @reviews[who] = Review { hours: @reviews[who].hours, has_accepted: true }
    :wait_40_hours => for edit it in @reviews { it.hours += 40 }
    :close => @is_closed = true
  }
}

fn perform(factory: Factory, ids: [Text], buyers: [TestClient], move: Move) {
  match move {
    :set_figure(who, cents) => factory.set_figure(ids[who], Money.units(cents))
    :rinse(cents) =>
      enter_steps(factory.pat, factory.friday, [cleaning(:rinse, Money.units(cents))])
    :reorder(at) => factory.pat.send(
      Server.sheets.move_step(factory.friday, factory.entry().sheet.steps[at].id, none)
    )
    :send => factory.send()
    :ask(who) => buyers[who].send(Server.statements.ask(ids[who], factory.friday, "Why?"))
    :answer(who) => factory.answer(ids[who], "Because.")
    :accept(who) => buyers[who].send(Server.statements.accept(factory.seen(ids[who])))
    :wait_40_hours => wait(40h)
    :close => factory.close()
  }
}

type Story = List<Move> where it.size <= 16

test "the server allows and charges what the model does" (story: Story) with scenarios {
  set_time_limit(5m)
  play(() => {
    factory = with_statements()
    ids = [copy factory.tiffin, copy factory.alder, copy factory.verde]
    buyers = List.filled_by(3, who => buyer("buyer{who}", ids[who]))
    var model = Model {}
    ending: List<Move> = [:close, :wait_40_hours, :close, :wait_40_hours, :close]
    for move in story + ending {
      is_refused = perform(factory, ids, buyers, move) fails e and e.kind is :invalid
      expect is_refused != model.allows(move)
      if not is_refused { model.apply(move) }
      for who in 0..3 {
        shown = factory.statement(ids[who])
        expect shown.version.bill.charge.units == model.sent.charge(who)
        expect (shown.status is :closed) == model.is_closed
      }
    }
  })
}
