import test_tabs { open_tab }
import server/scenarios { TestClient, anonymous, checkpoint }
import ./account { mailed_code, signed_in }
import ./main { play }
import ./people
import ./reset
import ./roles { Role }

// Returns someone whom the owner has invited, and their account's id.
pub fn invited(name: Str, role: Role = :preparator) -> (TestClient, Text) {
  (owner, since) = (signed_in("owner"), checkpoint())
  owner.send(Server.people.invite(name, address_of(name), role))
  anonymous().send(Server.reset.set_password(mailed_code(name, since), "a-password"))
  (signed_in(name), id_of(owner, name))
}

pub fn address_of(name: Str) -> Text { "{name.lower_ascii()}@example.com" }

pub fn id_of(staff: TestClient, name: Str) -> Text {
  everyone = staff.send(Server.people.list())
  copy (everyone.first_where(it => it.email == address_of(name)) else panic("not listed")).id
}

test "an owner invites someone as a foreman, and demotes, disables and enables them"
    with scenarios, test_tabs {
  play(() => {
    (office, since) = (signed_in("owner").open_tab("/account"), checkpoint())
    office.click("People")
    office.type("Their name", "ann")
    office.type("Their email", "ann@example.com")
    office.type("Their role", "foreman")
    office.click("Invite")
    anonymous().send(Server.reset.set_password(mailed_code("ann", since), "a-password"))

    ann = signed_in("ann")
    expect ann.send(Server.people.list()).size == 2
    office.click("Manage ann@example.com")
    office.click("Make preparator")
    expect ann.send(Server.people.list()) fails e and e.kind is :forbidden
    office.click("Manage ann@example.com")
    office.click("Disable")
    office.click("Disable them")
    expect ann.send(Server.people.list()) fails e and e.kind is :signed_out
    office.click("Manage ann@example.com")
    office.click("Enable")
    expect signed_in("ann").send(Server.account.viewer()).name == "ann"
  })
}

test "a foreman invites a preparator, and disables one" with scenarios {
  play(() => {
    ((ann, _), (bo, bo_id)) = (invited("ann", :foreman), invited("bo"))
    ann.send(Server.people.invite("cy", "cy@example.com", :preparator))
    expect ann.send(Server.people.list()).filter(it => it.is_invited).map(it => it.name) == ["cy"]
    expect ann.send(Server.people.set_role(bo_id, :foreman)) fails e and e.kind is :forbidden
    ann.send(Server.people.set_disabled(bo_id, true))
    expect bo.send(Server.people.list()) fails e and e.kind is :signed_out
  })
}

test "a foreman can't give a role, or change their equals or an owner" with scenarios {
  play(() => {
    ((ann, _), _) = (invited("ann", :foreman), invited("bo", :foreman))
    inviting = Server.people.invite("cy", "cy@example.com", :foreman)
    expect ann.send(inviting) fails e and e.kind is :forbidden
    for person in ann.send(Server.people.list()) {
      expect ann.send(Server.people.set_disabled(person.id, true)) fails e and e.kind is :forbidden
    }
  })
}

test "an owner can disable another, even the first, but not themselves" with scenarios {
  play(() => {
    ((ann, ann_id), first) = (invited("ann", :owner), signed_in("owner"))
    ann.send(Server.people.set_disabled(id_of(ann, "owner"), true))
    expect first.send(Server.people.list()) fails e and e.kind is :signed_out
    expect ann.send(Server.people.set_disabled(ann_id, true)) fails e and e.kind is :forbidden
  })
}
