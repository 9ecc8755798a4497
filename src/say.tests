// A brand's say in its charge: whose questions hold a day open, and for how long.
import calls { Seen }
import test_tabs { css }
import server/scenarios { TestClient, checkpoint, wait }
import ./brands
import ./closing
import ./day_reports { Report }
import ./days { heading }
import ./helpers { buyer, send_day }
import ./main { play }
import ./people { id_of, invited }
import ./statements { ShownStatement }

with scenarios

// Al buys for Alder, and Tess and Tom for Tiffin. Hours count from `sent_at`.
data Scene {
  pat: TestClient,
  al: TestClient,
  tess: TestClient,
  tom: TestClient,
  alder: Text,
  tiffin: Text,
  day_id: Text,
  sent_at: Moment,
}

// Tiffin has been charged $375, and Al has accepted Alder's $225.
fn Scene.new(toms_name: Str = "Tom") -> Scene {
  (pat, _) = invited("pat", :planner)
  (alder, tiffin) = (pat.send(Server.brands.add("Alder")), pat.send(Server.brands.add("Tiffin")))
  (al, tess) = (buyer("al", alder), buyer("tess", tiffin))
  (tom, _) = invited("tom", :buyer, tiffin, called: toms_name)
  day_id = send_day(
    pat,
    heading("2027-02-26"),
    [(alder, "Fish pie", 300), (tiffin, "Chicken korma", 500)],
    600,
  )

  sent_at = pat.send(Server.statements.one(tiffin, day_id)).history[0].at
  scene = Scene { pat, al, tess, tom, alder, tiffin, day_id, sent_at }
  scene.accept_for_alder()
  scene
}

fn Scene.hour(self, hour: Int) -> Moment { @sent_at + 1h * hour }
fn Scene.wait_until(self, hour: Int) { wait(Duration.from_ms(@hour(hour).ms() - checkpoint().at)) }
fn Scene.address(self) -> Text { "/charges/{@tiffin}/{@day_id}" }
fn Scene.report(self) -> Report { @pat.send(Server.day_reports.one(@day_id)) }
fn Scene.statement(self) -> ShownStatement { @pat.send(Server.statements.one(@tiffin, @day_id)) }
fn Scene.close(self) { @pat.send(Server.closing.close(Seen.of(@report().entry))) }

fn Scene.ask(self, asker: TestClient) {
  asker.send(Server.statements.ask(@tiffin, @day_id, "Why $500?"))
}

fn Scene.answer(self) {
  @pat.send(Server.statements.answer(Seen.of(@statement().version), "No."))
}

fn Scene.accept(self, accepter: TestClient) {
  accepter.send(Server.statements.accept(Seen.of(@statement().version)))
}

fn Scene.accept_for_alder(self) {
  shown = @al.send(Server.statements.one(@alder, @day_id))
  @al.send(Server.statements.accept(Seen.of(shown.version)))
}

// ## Whose question it is

fn Scene.expect_held_back(self, accepter: TestClient) {
  before = @statement()
  expect @accept(accepter) fails e and e.message.starts_with("A colleague's question is waiting")
  expect @statement() == before and before.status is :questioned
}

test "a colleague can't accept over a question, even under its asker's name or once she has gone" {
  play(() => {
    scene = Scene(toms_name: "tess")
    scene.wait_until(1)
    scene.ask(scene.tess)
    scene.expect_held_back(scene.tom)
    scene.pat.send(Server.people.set_disabled(id_of(scene.pat, "tess"), true))
    scene.expect_held_back(scene.tom)

    scene.wait_until(2)
    scene.answer()
    scene.accept(scene.tom)
    scene.close()
    expect scene.report().statements.map(it => it.charge) == [225, 375]
  })
}

test "a buyer who accepts withdraws their own questions" {
  play(() => {
    scene = Scene()
    for _ in 0..2 { scene.ask(scene.tess) }
    scene.accept(scene.tess)
    scene.close()
  })
}

test "when two buyers have asked, neither can accept until one answer has covered both" {
  play(() => {
    scene = Scene()
    for asker in [scene.tess, scene.tom, scene.tess] { scene.ask(asker) }
    for accepter in [scene.tess, scene.tom] { scene.expect_held_back(accepter) }
    scene.answer()
    scene.accept(scene.tess)
    scene.close()
  })
}

test "a buyer is told that a colleague's question is waiting, and isn't offered Accept"
    with test_tabs {
  play(() => {
    scene = Scene()
    scene.ask(scene.tess)
    (tess, tom) = (scene.tess.open_tab(scene.address()), scene.tom.open_tab(scene.address()))
    expect tess.texts(css(".next-step button")) == ["Accept $375.00 and withdraw the question"]
    expect tom.has_text(css(".next-step"), "A colleague's question is waiting")
    expect tom.count(css(".next-step button")) == 0 and tom.is_visible("Question this charge")

    scene.answer()
    tom.reload()
    expect tom.texts(css(".next-step button")) == ["Accept $375.00"]
  })
}
