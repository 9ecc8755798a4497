import server/scenarios { Checkpoint, checkpoint, last_as_reply, set_peer, wait }
import ./helpers {
  buyer, cleaning, Factory, id_of, invited, move_buyer, set_disabled, signed_in, TestDay,
  with_closed_day, with_figures, with_statements,
}
import ./main { play }
import ./people

// This leaves out the mail about who a brand's buyers are, which roster_mail.tests counts.
fn mail_count(since: Checkpoint, name: Str) -> Int {
  wait(30s)
  since.outgoing_calls("MAIL {name}@example.com")
    .count(it => not it.body.contains("a buyer for your brand"))
}

test "each person is mailed once each time that a statement needs them" with scenarios {
  play(() => {
    (factory, friday) = with_figures()
    factory.pat.send(Server.people.set_disabled(invited("gone", :buyer, factory.tiffin).1, true))
    since = checkpoint()
    friday.send()
    friday.send()
    expect mail_count(since, "tess") == 1
    expect last_as_reply(since.outgoing_calls("MAIL tess@example.com")).body.lines()[0]
      == "https://app.example/charges/{factory.tiffin}/{friday.id}"

    for _ in 0..2 { factory.tess.ask(friday) }
    friday.answer(factory.tiffin, "Nuts.")
    friday.set_figure(factory.tiffin, 450)
    friday.send()
    expect ["pat", "tess", "al", "gone"].map(name => mail_count(since, name)) == [2, 3, 2, 0]
  })
}

test "a question goes to the factory, and not to a planner who now buys for a rival"
    with scenarios {
  play(() => {
    (factory, friday) = with_statements()
    befall(:moves, "pat", factory)
    since = checkpoint()
    factory.tess.ask(friday)
    expect ["pat", "admin"].map(name => mail_count(since, name)) == [0, 1]
  })
}

test "a question is mailed while another is waiting, even if the sender has left" with scenarios {
  play(() => {
    (factory, friday) = with_figures()
    (admin, (sam, _)) = (signed_in("admin"), invited("sam", :planner))
    (tess, tom) = (factory.tess, buyer("tom", factory.tiffin))
    friday.by(sam).send()
    wait(30s)
    everyone = ["sam", "pat", "admin", "tess", "tom", "al"]

    var since = checkpoint()
    tess.ask(friday)
    tom.ask(friday)
    expect everyone.map(name => mail_count(since, name)) == [2, 0, 0, 0, 0, 0]

    set_disabled(admin, "sam")
    since = checkpoint()
    tom.ask(friday)
    expect everyone.map(name => mail_count(since, name)) == [0, 1, 1, 0, 0, 0]
  })
}

// What can happen to someone's account. Moving makes them a buyer for Alder.
type Fate = stays | disabled | loses_access | moves

fn befall(fate: Fate, name: Str, factory: Factory) {
  admin = signed_in("admin")
  match fate {
    :stays => {}
    :disabled => set_disabled(admin, name)
    :loses_access | :moves => {
      admin.send(Server.people.set_role(id_of(admin, name), :buyer))
      move_buyer(admin, name, if fate is :moves { some(factory.alder) } else { none })
    }
  }
}

// The relay is down at first, so that each kind of mail is waiting when its reader's account
// changes.
test "mail reaches just those who can open its link, and a question always reaches the factory" (
  tess_fate: Fate,
  pat_fate: Fate,
  quinn_fate: Fate,
) with scenarios {
  play(() => {
    (factory, friday) = with_figures()
    (tess, _) = (factory.tess, buyer("tom", factory.tiffin))
    _ = invited("quinn", :planner)
    wait(30s)
    set_peer("smtp", :down)
    friday.send()
    tess.ask(friday)
    friday.answer(factory.tiffin, "Nuts.")
    friday.set_figure(factory.tiffin, 450)
    friday.send()
    for (fate, name) in [(tess_fate, "tess"), (pat_fate, "pat"), (quinn_fate, "quinn")] {
      befall(fate, name, factory)
    }

    since = checkpoint()
    set_peer("smtp", :ok)
    wait(30m)
    expect mail_count(since, "tom") == 3
    expect mail_count(since, "tess") == if tess_fate is :stays { 3 } else { 0 }

    is_sender_here = pat_fate is :stays
    expect ["pat", "quinn", "admin"].map(name => mail_count(since, name))
      == [is_sender_here, not is_sender_here and quinn_fate is :stays, not is_sender_here].map(
        is_told => if is_told { 1 } else { 0 }
      )
  })
}

type Planner = pat | sam

// What happens to a statement or a planner before the next question.
type Interlude = nothing | answer | accept | correct(Planner) | leave(Planner) | come_back(Planner)

type Interludes = List<Interlude> where 2 <= it.size <= 6

test "every question is mailed to its bill's sender, or else to every planner who's left" (
  interludes: Interludes,
) with scenarios {
  set_time_limit(5m)
  play(() => {
    ((factory, friday), admin) = (with_statements(), signed_in("admin"))
    (tess, _) = (factory.tess, invited("sam", :planner))
    by_admin = friday.by(admin)
    var sender = Planner.pat, gone = Set<Planner>()
    for interlude in [Interlude.nothing] + interludes {
      match interlude {
        :nothing => {}
        :answer => by_admin.answer(factory.tiffin, "Nuts.")
        :accept => tess.accept(friday)
        :correct(who) => if not gone.has(who) {
          by_admin.add([cleaning(:rinse, 5)])
          friday.by(signed_in(who.name)).send()
          sender = who
        }
        :leave(who) | :come_back(who) => {
          set_disabled(admin, who.name, interlude is :leave(_))
          if interlude is :leave(_) { gone.add(who) } else { gone.swap_remove(who) }
        }
      }

      wait(30s)
      since = checkpoint()
      tess.ask(friday)
      for who in Planner.all {
        is_told = not gone.has(who) and (who == sender or gone.has(sender))
        expect mail_count(since, who.name) == if is_told { 1 } else { 0 }
      }

      expect mail_count(since, "admin") == if gone.has(sender) { 1 } else { 0 }
      expect mail_count(since, "tess") == 0
    }
  })
}

// Returns the last line of the mail that Tess gets for a bill, once the relay is back.
fn advice_after(outage: Duration, friday: TestDay) -> Text {
  wait(30s)
  set_peer("smtp", :down)
  friday.send()
  wait(outage)
  since = checkpoint()
  set_peer("smtp", :ok)
  wait(30m)
  last_as_reply(since.outgoing_calls("MAIL tess@example.com")).body.lines()[2]
}

test "a mail that's two days late doesn't promise three more" with scenarios {
  play(() => {
    (_, friday) = with_figures()
    expect advice_after(48h, friday)
      .starts_with("You can accept or question it until at least Thu, 04 Mar 2027 09:0")
  })
}

type Outage = Int where 1 <= it <= 70

test "a bill's mail names its statement's own deadline" (hours: Outage, is_correction: Bool)
    with scenarios {
  set_time_limit(5m)
  play(() => {
    (factory, friday) = with_figures()
    if is_correction {
      friday.send()
      wait(5h)
      friday.set_figure(factory.tiffin, 450)
    }

    said = advice_after(1h * hours, friday)
    expect said.contains(time.format_http(friday.statement(factory.tiffin).deadline))
  })
}

test "each mail about an adjustment says that it is one, and links to it" with scenarios {
  play(() => {
    (factory, friday) = with_closed_day()
    since = checkpoint()
    amendment = friday.amend_wash(400)
    factory.tess.ask(amendment)
    amendment.answer(factory.tiffin, "It was shorter.")
    amendment.give_reason("The wash was shorter")
    amendment.send()
    expect ["pat", "tess", "al", "vera"].map(name => mail_count(since, name)) == [1, 3, 2, 0]

    mails = ["pat", "tess"].flat_map(name => since.outgoing_calls("MAIL {name}@example.com"))
    for mail in mails {
      lines = last_as_reply([mail]).body.lines()
      expect lines[0] == "https://app.example/charges/{factory.tiffin}/{amendment.id}"
      expect lines[2].contains("adjustment")
    }

    for title in [
      "An adjustment to your cleaning charge for 2027-02-26",
      "A buyer has questioned the adjustment for 2027-02-26",
      "The factory has answered your question about the adjustment",
      "Your adjustment for 2027-02-26 has been corrected",
    ] {
      expect mails.count(it => it.contains(title)) == 1
    }
  })
}
