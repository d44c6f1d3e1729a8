import test_tabs { css, open_tab }
import server/scenarios { TestClient, anonymous, checkpoint, wait }
import ./account { mailed_code, signed_in }
import ./main { play }
import ./people
import ./reset
import ./roles { Role }
import ./samples { subjects_to }

// Returns someone whom the admin has invited, and their account's id.
pub fn invited(name: Str, role: Role = :customer) -> (TestClient, Text) {
  (admin, since) = (signed_in("admin"), checkpoint())
  admin.send(Server.people.invite(name, "{name}@example.com", role))
  anonymous().send(Server.reset.set_password(mailed_code(name, since), "a-password"))
  (signed_in(name), id_of(admin, name))
}

fn id_of(staff: TestClient, name: Str) -> Text {
  everyone = staff.send(Server.people.list())
  copy (everyone.first_where(it => it.email == "{name}@example.com") else panic("not listed")).id
}

test "an admin invites someone as a baker, demotes them, and disables them"
    with scenarios, test_tabs {
  play(() => {
    (office, since) = (signed_in("admin").open_tab("/account"), checkpoint())
    office.click("Account menu")
    office.click("People")
    office.type("Their name", "ann")
    office.type("Their email", "ann@example.com")
    office.type("Their role", "baker")
    office.click("Invite")
    anonymous().send(Server.reset.set_password(mailed_code("ann", since), "a-password"))

    ann = signed_in("ann")
    expect ann.send(Server.people.list()).size == 2
    office.click("Make ann@example.com customer")
    expect ann.send(Server.people.list()) fails e and e.kind is :forbidden
    office.click("Disable ann@example.com")
    expect ann.send(Server.people.list()) fails e and e.kind is :signed_out
  })
}

test "an invitation that has expired gets no link, until they're invited again"
    with scenarios, test_tabs {
  play(() => {
    (baker, inviting) =
      (signed_in("admin"), Server.people.invite("Di", "di@example.com", :customer))
    baker.send(inviting)
    wait(24h * 8)
    (tab, since) = (open_tab("/sign-in"), checkpoint())
    tab.click("Forgot your password?")
    tab.type("Email", "di@example.com")
    tab.click("Send a link")
    wait(1m)
    expect tab.has_text(css("main"), "ask to be invited again")
    expect since.outgoing_calls("MAIL").is_empty()

    baker.send(inviting)
    tab.visit("/reset#{mailed_code("di", since)}")
    expect subjects_to("di", since) == ["You're invited"]
    tab.type("Password", "a-password")
    tab.click("Set password")
    expect signed_in("di").send(Server.account.me())?.name == "Di"
  })
}

test "a baker can't give a role, or change her equals or an admin" with scenarios {
  play(() => {
    ((ann, _), _) = (invited("ann", :baker), invited("bo", :baker))
    inviting = Server.people.invite("cy", "cy@example.com", :baker)
    expect ann.send(inviting) fails e and e.kind is :forbidden
    for person in ann.send(Server.people.list()) {
      expect ann.send(Server.people.set_disabled(person.id, true)) fails e and e.kind is :forbidden
    }
  })
}

test "an admin can disable another, even the first, but not themselves" with scenarios {
  play(() => {
    ((ann, ann_id), first) = (invited("ann", :admin), signed_in("admin"))
    ann.send(Server.people.set_disabled(id_of(ann, "admin"), true))
    expect first.send(Server.people.list()) fails e and e.kind is :signed_out
    expect ann.send(Server.people.set_disabled(ann_id, true)) fails e and e.kind is :forbidden
  })
}
