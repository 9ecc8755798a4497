import calls { Edit }
import server/scenarios { Checkpoint, TestClient, checkpoint, set_peer, wait }
import ./brands
import ./helpers { buyer }
import ./main { play }
import ./people { id_of, invited }
import ./roles { Role }

with scenarios

const added = "Pat added a buyer"
const removed = "Pat removed a buyer"
const removed_you = "Pat removed you"
const invitation = "invitation"

// Al buys for Alder, and Tess and Tom for Tiffin. No mail is waiting.
data Scene { pat: TestClient, alder: Text, tiffin: Text }

fn Scene.new(planners_name: Str = "Pat", role: Role = :planner) -> Scene {
  (pat, _) = invited("pat", role, called: planners_name)
  (alder, tiffin) = (pat.send(Server.brands.add("Alder")), pat.send(Server.brands.add("Tiffin")))
  _ = (buyer("al", alder), buyer("tess", tiffin), buyer("tom", tiffin))
  wait(30s)
  Scene { pat, alder, tiffin }
}

fn Scene.invite_tia(self) {
  @pat.send(Server.people.invite("Tia", "tia@example.com", :buyer, @tiffin))
}

// What each of these people has been mailed, in a few words and in alphabetical order.
fn news(since: Checkpoint, names: [Str]) -> List<List<Text>> {
  wait(30s)
  names.map(name => since.outgoing_calls("MAIL {name}@example.com").map(gist).sorted())
}

fn gist(mail: scenarios.OutgoingCall) -> Text {
  subject = mail.header("subject")
  if subject == "You're invited" { return invitation }
  for secret in ["tiffin", "alder", "tess", "tom", "tia", "@"] {
    expect not "{subject} {mail.body}".lower_ascii().contains(secret)
  }

  Text(mail.body.cut_text(" for your brand").0)
}

test "a brand's buyers are told of an invitation, but not when it's sent again" {
  play(() => {
    scene = Scene()
    first = checkpoint()
    scene.invite_tia()
    expect news(first, ["tess", "tom", "tia", "al"]) == [[added], [added], [invitation], []]

    second = checkpoint()
    scene.invite_tia()
    expect news(second, ["tess", "tom", "tia", "al"]) == [[], [], [invitation], []]
  })
}

test "both brands are told when a buyer is moved, and neither learns a name" {
  play(() => {
    scene = Scene()
    (since, moving) = (checkpoint(), Edit.of(some(scene.tiffin), some(scene.alder)))
    _ = scene.pat.send(Server.people.set_brand(id_of(scene.pat, "tom"), moving))
    expect news(since, ["tess", "tom", "al"]) == [[removed], [removed_you], [added]]
  })
}

test "mail that's waiting still reaches a buyer who is disabled, and says when it happened" {
  play(() => {
    scene = Scene()
    set_peer("smtp", :down)
    scene.invite_tia()
    scene.pat.send(Server.people.set_disabled(id_of(scene.pat, "tess"), true))
    wait(2h)
    since = checkpoint()
    set_peer("smtp", :ok)
    wait(30m)
    expect news(since, ["tess", "tom"]) == [[added, removed_you], [added, removed]]
    for mail in since.outgoing_calls("MAIL tess@example.com") {
      expect mail.body.contains("on Mon, 01 Mar 2027 09:00:")
    }
  })
}
