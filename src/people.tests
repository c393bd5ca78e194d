import test_tabs { css, open_tab }
import server/scenarios { TestClient, anonymous, checkpoint, wait }
import ./account { mailed_code, signed_in }
import ./main { play }
import ./people
import ./reset
import ./roles { Role }

// Returns someone whom the admin has invited, and their account's id.
pub fn invited(name: Str, role: Role = :adviser) -> (TestClient, Text) {
  (admin, since) = (signed_in("admin"), checkpoint())
  admin.send(Server.people.invite(name, "{name}@example.com", role))
  anonymous().send(Server.reset.set_password(mailed_code(name, since), "a-password"))
  (signed_in(name), id_of(admin, name))
}

// Their open pages then ask them to sign in again, and their old TestClient no longer works.
pub fn end_session(name: Str) {
  admin = signed_in("admin")
  for is_disabled in [true, false] {
    admin.send(Server.people.set_disabled(id_of(admin, name), is_disabled))
    wait(2s)
  }
}

fn id_of(staff: TestClient, name: Str) -> Text {
  everyone = staff.send(Server.people.list())
  copy (everyone.first_where(it => it.email == "{name}@example.com") else panic("not listed")).id
}

test "an admin invites a designer, demotes them, and disables them" with scenarios, test_tabs {
  play(() => {
    (office, since) = (signed_in("admin").open_tab("/account"), checkpoint())
    office.click("People")
    office.type("Their name", "ann")
    office.type("Their email", "ann@example.com")
    office.type("Their role", "designer")
    office.click("Invite")
    anonymous().send(Server.reset.set_password(mailed_code("ann", since), "a-password"))

    ann = signed_in("ann")
    expect ann.send(Server.people.list()).size == 2
    office.click("Manage ann@example.com")
    office.click("Make adviser")
    expect ann.send(Server.people.list()) fails e and e.kind is :forbidden
    office.click("Manage ann@example.com")
    office.click("Disable")
    expect ann.send(Server.people.list()) fails e and e.kind is :signed_out
  })
}

test "a designer can't give a role, or change their equals or an admin" with scenarios {
  play(() => {
    ((ann, _), _) = (invited("ann", :designer), invited("bo", :designer))
    inviting = Server.people.invite("cy", "cy@example.com", :designer)
    expect ann.send(inviting) fails e and e.kind is :forbidden
    for person in ann.send(Server.people.list()) {
      expect ann.send(Server.people.set_disabled(person.id, true)) fails e and e.kind is :forbidden
    }
  })
}

test "an admin can disable another, even the first, but not themselves" with scenarios {
  play(() => {
    ((ann, ann_id), first) = (invited("ann", :admin), signed_in("admin"))
    ann.send(Server.people.set_disabled(id_of(ann, "admin"), true))
    expect first.send(Server.people.list()) fails e and e.kind is :signed_out
    expect ann.send(Server.people.set_disabled(ann_id, true)) fails e and e.kind is :forbidden
  })
}

test "a withdrawn invitation is off the list, and its link lets nobody in"
    with scenarios, test_tabs {
  play(() => {
    (office, since) = (invited("dee", :designer).0.open_tab("/people"), checkpoint())
    office.type("Their name", "Cy")
    office.type("Their email", "cy@example.com")
    office.click("Invite")
    code = mailed_code("cy", since)
    expect office.has_text(css(".list"), "cy@example.com")
    office.click("Manage cy@example.com")
    office.click("Withdraw invitation")
    expect office.texts(css(".list small")).sorted() == ["admin@example.com", "dee@example.com"]

    visitor = open_tab("/reset#{code}", browser: "cy")
    visitor.type("Password", "a-password")
    visitor.click("Set password")
    expect visitor.texts(css("[role=alert]")) == ["This link has been used or has expired."]
    expect anonymous().send(Server.account.sign_in("cy@example.com", "a-password")) fails _

    visitor.visit("/")
    expect visitor.texts(css("a, button")) == ["Sign in", "Forgot your password?"]
  })
}
