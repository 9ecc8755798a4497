import test_tabs { BrowserTab, css }
import server/scenarios { TestClient, kill, start, wait }
import ../share/money { Cost, Money }
import ../share/work { CleaningKind, Step }
import ./helpers {
  cleaning, Factory, heading, invited, set_disabled, sign_in_by_form, signed_in, start_day, TestDay,
  with_runs,
}
import ./main { play }

test "the forms offer a brand's own recipes, and each cleaning's last cost"
    with scenarios, test_tabs {
  play(() => {
    (_, friday) = with_runs()
    tab = friday.open_tab()
    tab.type("Brand of the new run", "Tiffin")
    tab.type("Recipe of the new run", "a")
    expect tab.texts(css("[role=option]")) == ["Dal", "Korma"]
    tab.click(css("[role=option]", text: "Korma"))
    tab.click("Add run")
    expect tab.texts(css(".step-name")).last() == "Korma"
      and tab.value("Recipe of the new run") == ""

    expect tab.value("Cost of the new cleaning") == "80.00"
    tab.type("Kind of the new cleaning", "Full wash")
    tab.click("Add cleaning")
    expect tab.texts(css(".step .number")).last() == "$450.00"
    expect tab.value("Cost of the new cleaning") == "80.00"
  })
}

const cost_field = "Cost of the new cleaning"

// Returns Pat's Line 1, which has a $450 wash, and Line 2, which Sam has since started. The day
// before had a $70 rinse.
fn with_two_planners() -> (TestDay, TestDay) {
  (factory, (sam, _)) = (Factory(), invited("sam", :planner))
  start_day(factory.pat, heading("2027-02-25")).add([cleaning(:rinse, 70)])
  pats = factory.enter_usual_day(cleanings: [cleaning(:full_wash, 450)])
  (pats, start_day(sam, heading("2027-02-26", "Line 2")))
}

test "a colleague's cleaning doesn't change the cost that a planner was offered"
    with scenarios, test_tabs {
  play(() => {
    (pats, sams) = with_two_planners()
    tab = pats.open_tab()
    expect tab.value(cost_field) == "70.00"
    sams.add([cleaning(:rinse, 190)])
    wait(10s)
    expect tab.value(cost_field) == "70.00"

    tab.type("Note on the new cleaning", "Swab test failed")
    tab.click("Add cleaning")
    tab.click("Send statements")
    expect pats.report().cleaning == 520
    expect pats.report().statements.map(it => it.charge) == [195, 325]

    tab.click("Days")
    tab.visit("/days/{pats.id}")
    expect tab.value(cost_field) == "190.00"
  })
}

type Break = offline | restart | signed_out | other_save

test "the cost on offer outlasts a break in the page's work" with scenarios, test_tabs {
  break_off = each(Break.all)
  play(() => {
    (pats, sams) = with_two_planners()
    tab = pats.open_tab()
    tab.type("Note on the new cleaning", "Swab test failed")
    sams.add([cleaning(:rinse, 190)])
    match break_off {
      :offline => {
        tab.set_network(:offline)
        wait(3m)
        tab.set_network(:ok)
      }
      :restart => {
        kill()
        wait(3m)
        start([])
      }
      :signed_out => {
        admin = signed_in("admin")
        for is_disabled in [true, false] {
          set_disabled(admin, "pat", is_disabled)
          wait(1m)
        }

        sign_in_by_form(tab, "pat", "a-password")
      }
      :other_save => tab.click("Remove Full wash")
    }

    wait(1m)
    tab.click("Add cleaning")
    expect tab.texts(css(".step .number")).last() == "$70.00"
  })
}

test "coming back to a day brings a fresh suggestion" with scenarios, test_tabs {
  (elsewhere, is_by_link) = each(("Days", true), ("Days", false), ("Brands", false))
  play(() => {
    (pats, sams) = with_two_planners()
    tab = pats.open_tab()
    tab.click(elsewhere)
    sams.add([cleaning(:rinse, 190)])
    if is_by_link { tab.click(css("a[href='/days/{pats.id}']")) } else { tab.back() }
    expect tab.value(cost_field) == "190.00"
  })
}

test "the suggestions come from the last 60 days that were started" with scenarios, test_tabs {
  play(() => {
    (pat, _) = invited("pat", :planner)
    first = start_day(pat, heading("2027-02-26"))
    first.add([cleaning(:rinse, 70)])
    for year in 1..=59 { _ = start_day(pat, heading("{1900 + year}-01-01", "Line 2")) }
    tab = first.open_tab()
    expect tab.value(cost_field) == "70.00"

    _ = start_day(pat, heading("1960-01-01", "Line 2"))
    tab.reload()
    expect tab.value(cost_field) == ""
    expect pat.send(Server.suggestions.recent()).lines == ["Line 2"]
  })
}

// ## Two planners at once

type Line = pats | sams | new

// Pat works in the form, and Sam changes the cleanings that it takes its suggestions from.
type PatsMove = reload | choose(CleaningKind) | type_cost | type_note | add
type SamsMove = add(Line, CleaningKind) | correct_last(Line) | remove_last(Line)

data Turn { sams: SamsMove, pats: PatsMove }

type Turns = List<Turn> where 3 <= it.size <= 8

// What Pat's form should show.
data Form {
  kind: CleaningKind = :rinse,
  offered: Cost?,
  typed: Cost? = none,
  is_begun: Bool = false,
}

fn Form.cost(self) -> Cost? {
  if @typed is some(cost) { cost } else { @offered }
}

fn suggestion(planner: TestClient, kind: CleaningKind) -> Cost? {
  planner.send(Server.suggestions.recent()).cleanings.first_where(it => it.kind == kind)?.cost
}

fn cleanings_of(entered: TestDay) -> List<Step> {
  entered.steps().filter(it => it.work is :cleaning(_))
}

// Each turn has a number of its own, so that no two costs or new lines are the same.
fn play_sam(pats: TestDay, sams: TestDay, move: SamsMove, number: Int) {
  cost = Cost.of(Money.units(10_000 + number)) else never
  (:add(line, _) | :correct_last(line) | :remove_last(line)) = move
  chosen = match line {
    :pats => pats.by(sams.planner)
    :sams => sams
    :new => start_day(sams.planner, heading("2027-02-27", "Line {number}"))
  }

  if move is :add(_, kind) { return chosen.add([cleaning(kind, cost)]) }
  last = cleanings_of(chosen).last() else return
  if move is :remove_last(_) {
    chosen.remove(last)
  } else {
    chosen.change(last, cleaning(:rinse, cost))
  }
}

fn play_pat(pats: TestDay, tab: BrowserTab, edit form: Form, move: PatsMove) {
  match move {
    // A reload may put back what was entered, so Pat only does it before beginning.
    :reload => if not form.is_begun {
      tab.reload()
      form.offered = suggestion(pats.planner, :rinse)
    }
    :choose(kind) => if kind != form.kind {
      tab.type("Kind of the new cleaning", kind.label)
      form = Form { ..form, kind, offered: suggestion(pats.planner, kind) }
    }
    :type_cost => {
      tab.type(cost_field, "12.34")
      form.typed = 12.34
    }
    :type_note => tab.type("Note on the new cleaning", "Swab test failed")
    :add => if form.cost() is some(cost) {
      earlier = cleanings_of(pats)
      tab.click("Add cleaning")
      expect cleanings_of(pats)[earlier.size..]
          .filter_map(it => it.cleaning())
          .map(it => (it.kind, it.cost))
        == [(form.kind, cost)]
      form = Form { offered: suggestion(pats.planner, :rinse) }
    }
  }

  if move is :choose(_) | :type_cost | :type_note { form.is_begun = true }
}

test "a cleaning is saved at the cost that was typed or offered, whatever a colleague does" (
  turns: Turns,
) with scenarios, test_tabs {
  set_time_limit(5m)
  play(() => {
    (pats, sams) = with_two_planners()
    tab = pats.open_tab()
    var form = Form { offered: 70 }
    for number, turn in turns + [Turn { sams: :add(:new, :rinse), pats: :add }] {
      play_sam(pats, sams, turn.sams, number)
      wait(10s)
      expect Money.read(tab.value(cost_field)) == form.cost()
      play_pat(pats, tab, edit form, turn.pats)
      expect Money.read(tab.value(cost_field)) == form.cost()
    }
  })
}
