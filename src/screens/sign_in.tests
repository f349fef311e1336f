// Joining and signing in.
import test_tabs { open_tab }
import server/scenarios { checkpoint }
import ../account
import ../main { play }
import ../helpers/users { email_of, joined, mailed_code, sign_in_by_form, signed_in }

with scenarios, test_tabs

test "someone joins by the form, with the code that's mailed to them" {
  play(() => {
    (tab, since) = (open_tab("/"), checkpoint())
    tab.click("Create an account")
    tab.type("Email", email_of("Ann"))
    tab.type("Name", "Ann")
    tab.type("Password", "a-password")
    tab.click("Join")
    tab.type("Code", mailed_code("Ann", since))
    tab.click("Join")
    expect tab.is_visible("Sign out") and signed_in("Ann").send(Server.account.my_name()) == "Ann"
  })
}

test "signing in takes the right password, which its owner can change" {
  play(() => {
    (_, tab) = (joined("ann"), open_tab("/"))
    sign_in_by_form(tab, "ann", "a-wrong-one")
    expect tab.is_visible("Those details don't match an account.")
    sign_in_by_form(tab, "ann", "a-password")
    tab.visit("/account")
    tab.type("Current password", "a-password")
    tab.type("New password", "another-password")
    tab.click("Change password")
    expect tab.is_visible("Your password has been changed.")
  })
}
