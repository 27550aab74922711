import test_tabs { css }
import server/scenarios { TestClient, anonymous, checkpoint }
import ./account { mailed_code, signed_in }
import ./main { play }
import ./people
import ./reset
import ./roles { Role }

// Has the curator invite someone, who chooses a password by the mailed link and signs in.
pub fn invited(name: Str, role: Role = :geologist) -> TestClient {
  (curator, since) = (signed_in("curator"), checkpoint())
  curator.send(Server.people.invite(name, "{name.lower_ascii()}@example.com", role))
  anonymous().send(Server.reset.set_password(mailed_code(name, since), "a-password"))
  signed_in(name.lower_ascii())
}

pub fn id_of(curator: TestClient, name: Str) -> Text {
  everyone = curator.send(Server.people.list())
  copy (everyone.first_where(it => it.email == "{name.lower_ascii()}@example.com")
    else panic("not listed")).id
}

test "a curator invites someone as a curator, demotes them, and disables them"
    with scenarios, test_tabs {
  play(() => {
    (office, since) = (signed_in("curator").open_tab("/account"), checkpoint())
    office.click("People")
    office.type("Their name", "ann")
    office.type("Their email", "ann@example.com")
    office.type("Their role", "curator")
    office.click("Invite")
    anonymous().send(Server.reset.set_password(mailed_code("ann", since), "a-password"))

    ann = signed_in("ann")
    expect ann.send(Server.people.list()).size == 2
    office.click("Make ann@example.com geologist")
    expect ann.send(Server.people.list()) fails e and e.kind is :forbidden
    office.click("Disable ann@example.com")
    expect ann.send(Server.people.list()) fails e and e.kind is :signed_out
    office.click("Enable ann@example.com")
    expect signed_in("ann").send(Server.account.my_name()) == "ann"
  })
}

test "a deleted invitation's link is refused, and its address can be invited again"
    with scenarios, test_tabs {
  play(() => {
    (curator, since) = (signed_in("curator"), checkpoint())
    curator.send(Server.people.invite("Bo", "bo@example.com", :geologist))
    old_code = mailed_code("bo", since)
    office = curator.open_tab("/people")
    office.click("Delete bo@example.com")
    expect office.texts(css(".list small")) == ["curator · curator@example.com"]
    expect anonymous().send(Server.reset.set_password(old_code, "a-password")) fails e
      and e.message == "This link has been used or has expired."

    expect invited("Bo").send(Server.account.my_name()) == "Bo"
  })
}

test "a geologist can't invite anyone, give a role or disable anyone" with scenarios {
  play(() => {
    (curator, ann, _) = (signed_in("curator"), invited("ann"), invited("bo"))
    (ann_id, bo_id) = (id_of(curator, "ann"), id_of(curator, "bo"))
    inviting = Server.people.invite("cy", "cy@example.com", :geologist)
    expect ann.send(inviting) fails e and e.kind is :forbidden
    expect ann.send(Server.people.set_role(ann_id, :curator)) fails e and e.kind is :forbidden
    expect ann.send(Server.people.set_disabled(bo_id, true)) fails e and e.kind is :forbidden
  })
}

test "a curator can disable another, even the first, but not themselves" with scenarios {
  play(() => {
    (ann, first) = (invited("ann", :curator), signed_in("curator"))
    ann_id = id_of(first, "ann")
    ann.send(Server.people.set_disabled(id_of(ann, "curator"), true))
    expect first.send(Server.people.list()) fails e and e.kind is :signed_out
    expect ann.send(Server.people.set_disabled(ann_id, true)) fails e and e.kind is :forbidden
  })
}
