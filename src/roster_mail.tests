import calls { Edit }
import tasks
import server/scenarios { Checkpoint, anonymous, checkpoint, set_peer, wait }
import ./helpers { buyer, Factory, id_of, invited, mailed_code, move_buyer, set_disabled }
import ./main { play }
import ./people { Person }
import ./reset
import ./roles { Role }

with scenarios

const added = "Pat added a buyer"
const removed = "Pat removed a buyer"
const removed_you = "Pat removed you as a buyer"
const invitation = "invitation"

// Tom has joined Tess as a buyer for Tiffin, and no mail is waiting.
fn with_tom(planners_name: Str = "Pat", role: Role = :planner) -> Factory {
  factory = Factory(planners_name, role)
  _ = buyer("tom", factory.tiffin)
  wait(30s)
  factory
}

fn invite_tia(factory: Factory) {
  factory.pat.send(Server.people.invite("Tia", "tia@example.com", :buyer, factory.tiffin))
}

// What each of these people has been mailed, in a few words and in alphabetical order.
fn news(since: Checkpoint, names: [Str]) -> List<List<Text>> {
  wait(30s)
  names.map(name => since.outgoing_calls("MAIL {name}@example.com").map(gist).sorted())
}

fn gist(mail: scenarios.OutgoingCall) -> Text {
  subject = mail.header("subject")
  if subject == "You're invited" { return invitation }
  for secret in ["tiffin", "alder", "tess", "tom", "tia", "@"] {
    expect not "{subject} {mail.body}".lower_ascii().contains(secret)
  }

  Text(mail.body.cut_text(" for your brand").0)
}

test "a brand's buyers are told of an invitation, but not when it's sent again" {
  play(() => {
    factory = with_tom()
    first = checkpoint()
    invite_tia(factory)
    expect news(first, ["tess", "tom", "tia", "al"]) == [[added], [added], [invitation], []]

    second = checkpoint()
    invite_tia(factory)
    expect news(second, ["tess", "tom", "tia", "al"]) == [[], [], [invitation], []]
  })
}

test "both brands are told when a buyer is moved, and neither learns a name" {
  play(() => {
    factory = with_tom()
    since = checkpoint()
    move_buyer(factory.pat, "tom", factory.alder)
    expect news(since, ["tess", "tom", "al"]) == [[removed], [removed_you], [added]]
  })
}

test "mail that's waiting still reaches a buyer who is disabled, and says when it happened" {
  play(() => {
    factory = with_tom()
    set_peer("smtp", :down)
    invite_tia(factory)
    set_disabled(factory.pat, "tess")
    wait(2h)
    since = checkpoint()
    set_peer("smtp", :ok)
    wait(30m)
    expect news(since, ["tess", "tom"]) == [[added, removed_you], [added, removed]]
    for mail in since.outgoing_calls("MAIL tess@example.com") {
      expect mail.body.contains("on Mon, 01 Mar 2027 09:00:")
    }
  })
}

test "when two planners disable a brand's two buyers at once, just the later one hears of both" {
  play(() => {
    factory = with_tom()
    planners = [copy factory.pat, invited("quinn", :planner, called: "Pat").0]
    ids = ["tess", "tom"].map(name => id_of(factory.pat, name))
    simulate(only: [], () => {
      since = checkpoint()
      _ = tasks.map_index(2, i => planners[i].post_call(Server.people.set_disabled(ids[i], true)))
      expect news(since, ["tess", "tom"]).sorted() == [[removed, removed_you], [removed_you]]
    })
  })
}

table Naming  | typed: Str                  | shown: Str {
  plain       | "Pat Tiffany"               | "Pat Tiffany"
  with_rival  | "Pat Lee (Alder account)"   | "Pat Lee"
  with_own    | "Pat, for TIFFIN"           | "Pat, for"
  spaced_out  | "Pat Al der"                | "Pat"
  plural      | "Pat (Alders' account)"     | "Pat"
  with_emoji  | "Pat \u{2b50}\u{fe0f}Alder" | "Pat"
  rival_first | "Alder's planner"           | "A planner"
}

test "a planner's name doesn't carry a brand's into the mail" {
  naming = each(Naming.all)
  play(() => {
    factory = with_tom(planners_name: naming.typed)
    since = checkpoint()
    invite_tia(factory)
    expect news(since, ["tess"]) == [["{naming.shown} added a buyer"]]
  })
}

// ## Every change, to every kind of account

type Place = tiffin | alder | nowhere | factory
type Change = invite(Place) | move_to(Place) | make(Role) | disable | enable | withdraw

const changes: List<Change> = [
  :invite(:tiffin), :invite(:alder), :invite(:nowhere), :invite(:factory),
  :move_to(:tiffin), :move_to(:alder), :move_to(:nowhere),
  :make(:buyer), :make(:planner), :disable, :enable, :withdraw,
]

fn brand_at(factory: Factory, place: Place) -> Text? {
  match place {
    :tiffin => factory.tiffin
    :alder => factory.alder
    :nowhere | :factory => none
  }
}

fn people_of(factory: Factory) -> List<Person> { factory.pat.send(Server.people.list()) }

fn make_change(factory: Factory, name: Str, change: Change) {
  email: Text = "{name}@example.com"
  found = people_of(factory).first_where(it => it.email == email)
  (pat, id) = (factory.pat, found?.id else "nobody")
  match change {
    :invite(place) => {
      role: Role = if place is :factory { :planner } else { :buyer }
      pat.send(Server.people.invite(name, email, role, brand_at(factory, place)))
    }
    :move_to(place) =>
      _ = pat.send(Server.people.set_brand(id, Edit.of(found?.brand_id, brand_at(factory, place))))
    :make(role) => pat.send(Server.people.set_role(id, role))
    :disable | :enable => pat.send(Server.people.set_disabled(id, change is :disable))
    :withdraw => pat.send(Server.people.withdraw(id))
  }
}

fn buyers_of(brand_id: Text?, everyone: [Person]) -> List<Text> {
  everyone.filter(it => it.brand_id == brand_id and not it.is_disabled).map(it => copy it.id)
}

// What a reader should hear, going only by the planners' list before and after a change.
fn news_for(reader: Person, before: [Person], after: [Person]) -> List<Text> {
  if reader.brand_id is none or reader.is_invited or reader.is_disabled { return [] }
  (was, now) = (buyers_of(reader.brand_id, before), buyers_of(reader.brand_id, after))
  if not now.has(reader.id) { return [removed_you] }
  if now.size > was.size { return [added] }
  if now.size < was.size { [removed] } else { [] }
}

type Progress = unknown | invited | joined

// Each change is made to an account of its own, which then stays as a bystander.
test "a change is mailed to just those who could sign in for a brand that gains or loses by it" {
  set_time_limit(5m)
  progress = each(Progress.all)
  place = each(Place.tiffin, Place.nowhere, Place.factory)
  is_disabled = each(false, true)
  if progress is :unknown and (is_disabled or place is not :nowhere) { return }

  play(() => {
    factory = with_tom(role: :admin)
    for i, change in changes {
      name: Text = "tia{i}"
      if progress is not :unknown {
        start = checkpoint()
        make_change(factory, name, :invite(place))
        if progress is :joined {
          anonymous().send(Server.reset.set_password(mailed_code(name, start), "a-password"))
        }

        if is_disabled { make_change(factory, name, :disable) }
      }

      wait(30s)
      (before, since) = (people_of(factory), checkpoint())
      make_change(factory, name, change) catch e { expect e.kind is :not_found | :invalid }
      after = if change is :withdraw { copy before } else { people_of(factory) }
      heard = news(since, before.map(it => it.email.cut('@').0))
      expect heard.map(mails => mails.filter(it => it != invitation))
        == before.map(reader => news_for(reader, before, after))
    }
  })
}
