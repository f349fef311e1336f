// A user's own account.
import test_tabs
import server/scenarios
import ../account
import ../main { play }
import ../helpers/users { signed_in }

with scenarios, test_tabs

test "the first admin gives their own name" {
  play(() => {
    office = signed_in("admin")
    tab = office.open_tab("/account")
    tab.type("Your name", "Hal")
    tab.click("Change name")
    expect office.send(Server.account.my_name()) == "Hal"
  })
}
