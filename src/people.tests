import test_tabs { open_tab }
import server/scenarios { TestClient, anonymous, checkpoint }
import ./account { joined, mailed_code, signed_in }
import ./actions
import ./main { play }
import ./people
import ./reset
import ./results
import ./roles { Role }
import ./village

// Returns someone whom the admin has invited, and their account's id.
pub fn invited(name: Str, role: Role = :parent) -> (TestClient, Text) {
  (admin, since) = (signed_in("admin"), checkpoint())
  admin.send(Server.people.invite(name, "{name}@example.com", role))
  anonymous().send(Server.reset.set_password(mailed_code(name, since), "a-password"))
  (signed_in(name), id_of(admin, name))
}

fn id_of(staff: TestClient, name: Str) -> Text {
  everyone = staff.send(Server.people.list())
  copy (everyone.first_where(it => it.email == "{name}@example.com") else panic("not listed")).id
}

test "an admin invites an officer, moves them to the committee, and disables them"
    with scenarios, test_tabs {
  play(() => {
    (office, since) = (signed_in("admin").open_tab("/account"), checkpoint())
    office.click("People")
    office.type("Their name", "ann")
    office.type("Their email", "ann@example.com")
    office.type("Their role", "officer")
    office.click("Invite")
    anonymous().send(Server.reset.set_password(mailed_code("ann", since), "a-password"))

    ann = signed_in("ann")
    expect ann.send(Server.account.me()).powers == [:review, :keep_records]
    office.type("Role of ann@example.com", "committee")
    office.click("Save the role of ann@example.com")
    expect ann.send(Server.account.me()).powers == [:review, :rule]
    office.click("Disable ann@example.com")
    expect ann.send(Server.account.me()) fails e and e.kind is :signed_out
  })
}

test "only an admin lists, invites, promotes or disables people" with scenarios {
  play(() => {
    ((ann, ann_id), (_, bo_id)) =
      (invited("ann", each(:parent, :committee, :officer)), invited("bo"))
    inviting = Server.people.invite("cy", "cy@example.com", :committee)
    expect ann.send(Server.people.list()) fails e and e.kind is :forbidden
    expect ann.send(inviting) fails e and e.kind is :forbidden
    expect ann.send(Server.people.set_role(ann_id, :admin)) fails e and e.kind is :forbidden
    expect ann.send(Server.people.set_disabled(bo_id, true)) fails e and e.kind is :forbidden
  })
}

test "an admin can disable another, even the first, but not themselves" with scenarios {
  play(() => {
    ((ann, ann_id), first) = (invited("ann", :admin), signed_in("admin"))
    ann.send(Server.people.set_disabled(id_of(ann, "admin"), true))
    expect first.send(Server.people.list()) fails e and e.kind is :signed_out
    expect ann.send(Server.people.set_disabled(ann_id, true)) fails e and e.kind is :forbidden
  })
}

test "a withdrawn invitation leaves its address, and its child, to whoever shows that it's theirs"
    with scenarios {
  play(() => {
    (admin, since) = (village.build().office, checkpoint())
    _ = actions.add_pupil(admin, "Ada", 7, "Farm", parent: "ann")
    admin.send(Server.people.invite("Ann", "ann@example.com", :parent))
    admin.send(Server.people.invite("Ann Again", "ANN@example.com", :parent))
    scenarios.wait(1m)
    code = mailed_code("ann", since)
    admin.send(Server.people.withdraw(id_of(admin, "ann")))
    expect anonymous().send(Server.reset.set_password(code, "a-password")) fails _
    expect joined("ann").send(Server.results.my_children()).map(it => it.name) == ["Ada"]
    expect admin.send(Server.people.withdraw(id_of(admin, "ann"))) fails e and e.code == "in_use"
  })
}
