// The example in README.md, step by step.
import test_tabs { BrowserTab, css, open_tab }
import server/scenarios { becomes_true, checkpoint }
import ../berths { Berth }
import ../main { play }
import ../helpers/calendar { wait_until }
import ../helpers/users { mailed_code, signed_in }

with scenarios, test_tabs

fn choose_zone(office: BrowserTab, zone: Str) {
  office.click("Settings")
  office.type("Time zone", zone)
  office.click(zone)
  office.click("Save settings")
}

test "the example goes from a notice to a credit, at any hour" {
  set_time_limit(2m)
  play(() => {
    // In Pago Pago that's the first hour of a day, its morning, its evening and its last hour.
    wait_until(2, each(11, 20, 5, 10))
    office = signed_in("admin").open_tab("/")
    choose_zone(office, "Pacific/Pago_Pago")

    (ann, since) = (open_tab("/", browser: "private"), checkpoint())
    ann.click("Create an account")
    ann.type("Email", "ann@example.com")
    ann.type("Name", "Ann")
    ann.type("Password", "a-password")
    ann.click("Join")
    ann.type("Code", mailed_code("Ann", since))
    ann.click("Join")

    office.click("Berths")
    office.click("Give Ann a berth")
    office.type("Berth", "A1")
    office.type("Boat", "Petrel")
    office.click("Save")

    expect becomes_true(15s, () => ann.is_visible("Petrel"))
    ann.click(css(".day.free[aria-current]"))
    ann.click("Hand in 1 night")
    office.click("Desk")
    office.click(css(".waiting button", text: "Accept"))

    choose_zone(office, "Pacific/Kiritimati")
    office.click("Desk")
    office.click(css(".alert.warning a"))
    office.type("Visiting boats", "7")
    office.click("Record the night")

    ann.click("My credit")
    expect ann.texts(css(".stats .earned"))[0] == "$20.00"
    office.click("Payouts")
    expect office.is_visible("Pay $20.00 to 1 owner")
  })
}
