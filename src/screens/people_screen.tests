// Invitations and roles.
import test_tabs
import server/scenarios { anonymous, checkpoint }
import ../main { play }
import ../people
import ../reset
import ../helpers/users { mailed_code, signed_in }

with scenarios, test_tabs

test "an admin invites someone as staff, demotes them, and disables them" {
  play(() => {
    (office, since) = (signed_in("admin").open_tab("/berths"), checkpoint())
    office.click("People")
    office.type("Their name", "ann")
    office.type("Their email", "ann@example.com")
    office.type("Their role", "Harbormaster")
    office.click("Invite")
    anonymous().send(Server.reset.set_password(mailed_code("ann", since), "a-password"))

    ann = signed_in("ann")
    expect ann.send(Server.people.list()).size == 2
    office.click("Change ann@example.com")
    office.click("Make boat owner")
    expect ann.send(Server.people.list()) fails e and e.kind is :forbidden
    office.click("Change ann@example.com")
    office.click("Disable")
    expect ann.send(Server.people.list()) fails e and e.kind is :signed_out
  })
}
