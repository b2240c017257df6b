import test_tabs { open_tab }
import server/scenarios { TestClient, anonymous, checkpoint }
import ./account { mailed_code, signed_in }
import ./main { play }
import ./people
import ./reset
import ../share/roles { Role }

// Returns someone whom the admin has invited, and their account's id. Their address is their first
// name, in lower case.
pub fn invited(name: Str, role: Role = :fitter) -> (TestClient, Text) {
  (admin, since, login) = (signed_in("admin"), checkpoint(), name.cut(' ').0.lower_ascii())
  admin.send(Server.people.invite(name, "{login}@example.com", role))
  anonymous().send(Server.reset.set_password(mailed_code(login, since), "a-password"))
  (signed_in(login), id_of(admin, login))
}

pub fn id_of(staff: TestClient, name: Str) -> Text {
  everyone = staff.send(Server.people.list())
  copy (everyone.first_where(it => it.email == "{name}@example.com") else panic("not listed")).id
}

test "an admin invites a designer, makes them a fitter, and disables them"
    with scenarios, test_tabs {
  play(() => {
    (admins_tab, since) = (signed_in("admin").open_tab("/"), checkpoint())
    admins_tab.click("People")
    admins_tab.type("Their name", "ann")
    admins_tab.type("Their email", "ann@example.com")
    admins_tab.type("Their role", "Ventilation designer")
    admins_tab.click("Invite")
    anonymous().send(Server.reset.set_password(mailed_code("ann", since), "a-password"))

    ann = signed_in("ann")
    expect ann.send(Server.account.me()).role is :designer
    admins_tab.click("Change ann@example.com")
    admins_tab.click("Make fitter")
    expect ann.send(Server.account.me()).role is :fitter
    admins_tab.click("Change ann@example.com")
    admins_tab.click("Disable")
    expect ann.send(Server.account.me()) fails e and e.kind is :signed_out
  })
}

test "only an admin lists people, invites them, gives a role or disables them" with scenarios {
  play(() => {
    ((ann, _), (_, bo_id)) = (invited("ann", each(:fitter, :designer, :coordinator)), invited("bo"))
    inviting = Server.people.invite("cy", "cy@example.com", :fitter)
    expect ann.send(inviting) fails e and e.kind is :forbidden
    expect ann.send(Server.people.list()) fails e and e.kind is :forbidden
    expect ann.send(Server.people.set_role(bo_id, :designer)) fails e and e.kind is :forbidden
    expect ann.send(Server.people.set_disabled(bo_id, true)) fails e and e.kind is :forbidden
  })
}

test "an admin can disable another, even the first, but not themselves" with scenarios {
  play(() => {
    ((ann, ann_id), first) = (invited("ann", :admin), signed_in("admin"))
    ann.send(Server.people.set_disabled(id_of(ann, "admin"), true))
    expect first.send(Server.people.list()) fails e and e.kind is :signed_out
    expect ann.send(Server.people.set_disabled(ann_id, true)) fails e and e.kind is :forbidden
  })
}
