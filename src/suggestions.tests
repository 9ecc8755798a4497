import calls { Edit, Seen }
import test_tabs { BrowserTab, css }
import server/scenarios { TestClient, kill, start, wait }
import ../share/money { Cost, Money }
import ../share/work { CleaningKind, Step }
import ./brands
import ./day_reports { Report }
import ./days
import ./helpers {
  cleaning, enter_steps, heading, id_of, invited, run, sign_in_by_form, signed_in, with_runs,
}
import ./main { play }
import ./people
import ./sheets

test "the forms offer a brand's own recipes, and each cleaning's last cost"
    with scenarios, test_tabs {
  play(() => {
    (_, friday) = with_runs()
    tab = friday.open_tab()
    tab.type("Brand of the new run", "Tiffin")
    tab.type("Recipe of the new run", "a")
    expect tab.texts(css("[role=option]")) == ["Dal", "Korma"]
    tab.click(css("[role=option]", text: "Korma"))
    tab.click("Add run")
    expect tab.texts(css(".step-name")).last() == "Korma"
      and tab.value("Recipe of the new run") == ""

    expect tab.value("Cost of the new cleaning") == "80.00"
    tab.type("Kind of the new cleaning", "Full wash")
    tab.click("Add cleaning")
    expect tab.texts(css(".step .number")).last() == "$450.00"
    expect tab.value("Cost of the new cleaning") == "80.00"
  })
}

const cost_field = "Cost of the new cleaning"

// Pat's Line 1 has a $450 wash, and the day before had a $70 rinse. Sam has since started Line 2.
data Scene { pat: TestClient, sam: TestClient, line_1: Text, line_2: Text }

fn Scene.new() -> Scene {
  (pat, sam) = (invited("pat", :planner).0, invited("sam", :planner).0)
  (alder, tiffin) = (pat.send(Server.brands.add("Alder")), pat.send(Server.brands.add("Tiffin")))
  enter_steps(pat, pat.send(Server.days.start(heading("2027-02-25"))), [cleaning(:rinse, 70)])
  line_1 = pat.send(Server.days.start(heading("2027-02-26")))
  enter_steps(pat, line_1, [
    run(alder, "Fish cakes"),
    run(tiffin, "Chicken korma"),
    cleaning(:full_wash, 450),
  ])

  _ = pat.send(Server.sheets.set_stand_alone(line_1, alder, Edit.of(none, some(300))))
  _ = pat.send(Server.sheets.set_stand_alone(line_1, tiffin, Edit.of(none, some(500))))
  Scene { pat, sam, line_1, line_2: sam.send(Server.days.start(heading("2027-02-26", "Line 2"))) }
}

fn Scene.report(self) -> Report { @pat.send(Server.day_reports.one(@line_1)) }

test "a colleague's cleaning doesn't change the cost that a planner was offered"
    with scenarios, test_tabs {
  play(() => {
    scene = Scene()
    tab = scene.pat.open_tab("/days/{scene.line_1}")
    expect tab.value(cost_field) == "70.00"
    enter_steps(scene.sam, scene.line_2, [cleaning(:rinse, 190)])
    wait(10s)
    expect tab.value(cost_field) == "70.00"

    tab.type("Note on the new cleaning", "Swab test failed")
    tab.click("Add cleaning")
    tab.click("Send statements")
    expect scene.report().cleaning == 520
    expect scene.report().statements.map(it => it.charge) == [195, 325]

    tab.click("Days")
    tab.visit("/days/{scene.line_1}")
    expect tab.value(cost_field) == "190.00"
  })
}

type Break = offline | restart | signed_out | other_save

test "the cost on offer outlasts a break in the page's work" with scenarios, test_tabs {
  break_off = each(Break.all)
  play(() => {
    scene = Scene()
    tab = scene.pat.open_tab("/days/{scene.line_1}")
    tab.type("Note on the new cleaning", "Swab test failed")
    enter_steps(scene.sam, scene.line_2, [cleaning(:rinse, 190)])
    match break_off {
      :offline => {
        tab.set_network(:offline)
        wait(3m)
        tab.set_network(:ok)
      }
      :restart => {
        kill()
        wait(3m)
        start([])
      }
      :signed_out => {
        admin = signed_in("admin")
        for is_disabled in [true, false] {
          admin.send(Server.people.set_disabled(id_of(admin, "pat"), is_disabled))
          wait(1m)
        }

        sign_in_by_form(tab, "pat", "a-password")
      }
      :other_save => tab.click("Remove Full wash")
    }

    wait(1m)
    tab.click("Add cleaning")
    expect tab.texts(css(".step .number")).last() == "$70.00"
  })
}

test "coming back to a day brings a fresh suggestion" with scenarios, test_tabs {
  (elsewhere, is_by_link) = each(("Days", true), ("Days", false), ("Brands", false))
  play(() => {
    scene = Scene()
    tab = scene.pat.open_tab("/days/{scene.line_1}")
    tab.click(elsewhere)
    enter_steps(scene.sam, scene.line_2, [cleaning(:rinse, 190)])
    if is_by_link { tab.click(css("a[href='/days/{scene.line_1}']")) } else { tab.back() }
    expect tab.value(cost_field) == "190.00"
  })
}

// ## Two planners at once

type Line = pats | sams | new

// Pat works in the form, and Sam changes the cleanings that it takes its suggestions from.
type PatsMove = reload | choose(CleaningKind) | type_cost | type_note | add
type SamsMove = add(Line, CleaningKind) | correct_last(Line) | remove_last(Line)

data Turn { sams: SamsMove, pats: PatsMove }

type Turns = List<Turn> where 3 <= it.size <= 8

// What Pat's form should show.
data Form {
  kind: CleaningKind = :rinse,
  offered: Cost?,
  typed: Cost? = none,
  is_begun: Bool = false,
}

fn Form.cost(self) -> Cost? {
  if @typed is some(cost) { cost } else { @offered }
}

fn Scene.suggestion(self, kind: CleaningKind) -> Cost? {
  @pat.send(Server.suggestions.recent()).cleanings.first_where(it => it.kind == kind)?.cost
}

fn Scene.cleanings(self, day_id: Str) -> List<Step> {
  @pat.send(Server.day_reports.one(day_id)).entry.sheet.steps.filter(it => it.work is :cleaning(_))
}

// Each turn has a number of its own, so that no two costs or new lines are the same.
fn Scene.play_sam(self, move: SamsMove, number: Int) {
  cost = Cost.of(Money.units(10_000 + number)) else never
  (:add(line, _) | :correct_last(line) | :remove_last(line)) = move
  id = match line {
    :pats => @line_1
    :sams => @line_2
    :new => @sam.send(Server.days.start(heading("2027-02-27", "Line {number}")))
  }

  if move is :add(_, kind) { return enter_steps(@sam, id, [cleaning(kind, cost)]) }
  last = @cleanings(id).last() else return
  if move is :remove_last(_) {
    return @sam.send(Server.sheets.remove_step(id, Seen.of(last)))
  }

  _ = @sam.send(Server.sheets.change_step(id, last.id, Edit.of(last.work, cleaning(:rinse, cost))))
}

fn Scene.play_pat(self, tab: BrowserTab, edit form: Form, move: PatsMove) {
  match move {
    // A reload may put back what was entered, so Pat only does it before beginning.
    :reload => if not form.is_begun {
      tab.reload()
      form.offered = @suggestion(:rinse)
    }
    :choose(kind) => if kind != form.kind {
      tab.type("Kind of the new cleaning", kind.label)
      form = Form { ..form, kind, offered: @suggestion(kind) }
    }
    :type_cost => {
      tab.type(cost_field, "12.34")
      form.typed = 12.34
    }
    :type_note => tab.type("Note on the new cleaning", "Swab test failed")
    :add => if form.cost() is some(cost) {
      earlier = @cleanings(@line_1)
      tab.click("Add cleaning")
      expect @cleanings(@line_1)[earlier.size..]
          .filter_map(it => it.cleaning())
          .map(it => (it.kind, it.cost))
        == [(form.kind, cost)]
      form = Form { offered: @suggestion(:rinse) }
    }
  }

  if move is :choose(_) | :type_cost | :type_note { form.is_begun = true }
}

test "a cleaning is saved at the cost that was typed or offered, whatever a colleague does" (
  turns: Turns,
) with scenarios, test_tabs {
  set_time_limit(5m)
  play(() => {
    scene = Scene()
    tab = scene.pat.open_tab("/days/{scene.line_1}")
    var form = Form { offered: 70 }
    for number, turn in turns + [Turn { sams: :add(:new, :rinse), pats: :add }] {
      scene.play_sam(turn.sams, number)
      wait(10s)
      expect Money.read(tab.value(cost_field)) == form.cost()
      scene.play_pat(tab, edit form, turn.pats)
      expect Money.read(tab.value(cost_field)) == form.cost()
    }
  })
}
