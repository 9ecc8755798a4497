import test_tabs { css }
import server/scenarios { anonymous, checkpoint }
import ./account
import ./helpers { id_of, invited, mailed_code, signed_in }
import ./main { play }
import ./people
import ./reset
import ./brands

test "an admin invites someone as a planner, demotes them, and disables them"
    with scenarios, test_tabs {
  play(() => {
    (office, since) = (signed_in("admin").open_tab("/account"), checkpoint())
    office.click("People")
    office.click("Invite someone")
    office.type("Their name", "ann")
    office.type("Their email", "ann@example.com")
    office.type("Their role", "planner")
    office.click("Send invitation")
    anonymous().send(Server.reset.set_password(mailed_code("ann", since), "a-password"))

    ann = signed_in("ann")
    expect ann.send(Server.people.list()).size == 2
    office.click("Change ann@example.com")
    office.click("Make buyer")
    expect ann.send(Server.people.list()) fails e and e.kind is :forbidden
    office.click("Change ann@example.com")
    office.click("Disable")
    expect ann.send(Server.people.list()) fails e and e.kind is :signed_out
  })
}

test "planners can't give a role, or change their equals or an admin" with scenarios {
  play(() => {
    ((ann, _), _) = (invited("ann", :planner), invited("bo", :planner))
    inviting = Server.people.invite("cy", "cy@example.com", :planner)
    expect ann.send(inviting) fails e and e.kind is :forbidden
    for person in ann.send(Server.people.list()) {
      expect ann.send(Server.people.set_disabled(person.id, true)) fails e and e.kind is :forbidden
    }
  })
}

test "an admin can disable another, even the first, but not themselves" with scenarios {
  play(() => {
    ((ann, ann_id), first) = (invited("ann", :admin), signed_in("admin"))
    ann.send(Server.people.set_disabled(id_of(ann, "admin"), true))
    expect first.send(Server.people.list()) fails e and e.kind is :signed_out
    expect ann.send(Server.people.set_disabled(ann_id, true)) fails e and e.kind is :forbidden
  })
}

test "a planner invites a brand's buyer, and later moves them to another"
    with scenarios, test_tabs {
  play(() => {
    (pat, _) = invited("pat", :planner)
    for name in ["Alder", "Tiffin"] { _ = pat.send(Server.brands.add(name)) }
    (tab, since) = (pat.open_tab("/brands"), checkpoint())
    tab.click("Invite a buyer for Tiffin")
    tab.type("Their name", "tess")
    tab.type("Their email", "tess@example.com")
    tab.click("Send invitation")
    unseen = "Nobody can see this brand's charges yet."
    expect tab.texts(css("li small")) == [unseen, unseen, "tess (invited)"]

    anonymous().send(Server.reset.set_password(mailed_code("tess", since), "a-password"))
    tess = signed_in("tess")
    expect tess.send(Server.account.me()).brand_name == "Tiffin"
    tab.reload()
    expect tab.texts(css("li small")) == [unseen, "tess"]

    tab.click("People")
    tab.click("Change tess@example.com")
    tab.click("Change brand")
    tab.type("Their brand", "Alder")
    tab.click("Save")
    expect tess.send(Server.account.me()).brand_name == "Alder"
  })
}

test "only a planner gives out a brand, only a real one, and only to a buyer" with scenarios {
  play(() => {
    ((pat, pat_id), (bo, bo_id)) = (invited("pat", :planner), invited("bo"))
    to_alder = Edit.of(none, some(pat.send(Server.brands.add("Alder"))))
    expect bo.send(Server.people.set_brand(bo_id, to_alder)) fails e and e.kind is :forbidden
    expect pat.send(Server.people.set_brand(pat_id, to_alder)) fails e
      and e.message == "Only a buyer works for a brand."
    expect pat.send(Server.people.set_brand(bo_id, Edit.of(none, some("factory")))) fails e
      and e.message == "There's no such brand."

    _ = pat.send(Server.people.set_brand(bo_id, to_alder))
    signed_in("admin").send(Server.people.set_role(bo_id, :planner))
    expect bo.send(Server.account.me()).brand_name is none
  })
}
