// The harbor's settings, and its list of terms.
import test_tabs { css, open_blank_tab }
import server/scenarios
import ../../share/currency { Currency }
import ../../share/rebate { Boats, Terms }
import ../harbor { Details }
import ../main { play }
import ../helpers/calendar { wait_until }
import ../helpers/harbors { busy_week, open_office }
import ../helpers/readings { table_rows }
import ../helpers/steps { set_fee, set_terms, usual_terms }
import ../helpers/users { invited, joined, sign_in_by_form, signed_in }

with scenarios, test_tabs

test "the harbormaster sets the terms, and sees what they come to" {
  play(() => {
    office = signed_in("admin")
    tab = office.open_tab("/settings")
    tab.type("Harbor name", "Gull Cove")
    tab.type("Currency", "eur")
    tab.type("Boats that fit at the guest dock", "4")
    tab.type("A visitor's fee for one night", "35.55")
    tab.type("The owners' percentage", "130")
    tab.click("Save settings")
    expect tab.is_visible("Enter a whole number from 0 to 100.")
    expect office.send(Server.harbor.about()).terms is none

    tab.type("The owners' percentage", "30")
    expect tab.has_text(css("output"), "the owners who are away share €10.66")
    tab.click("Save settings")
    expect tab.texts(css(".brand")) == ["Gull Cove"]
    expect office.send(Server.harbor.about()).terms
      == Terms { capacity: 4, fee: 35.55, owners_percent: 30 }
  })
}

test "the harbormaster finds their time zone by typing" {
  play(() => {
    office = open_office()
    tab = office.open_tab("/settings")
    tab.type("Time zone", "new york")
    tab.click("America/New_York")
    tab.click("Save settings")
    expect office.send(Server.harbor.settings()).time_zone == "America/New_York"
  })
}

test "the suggested terms can be saved as they are, with the device's time zone" {
  play(() => {
    office = signed_in("admin")
    tab = open_blank_tab()
    tab.set_time_zone("Europe/Oslo")
    tab.visit("/")
    sign_in_by_form(tab, "admin", "a-password")
    tab.click("Set up the harbor")
    tab.click("Save settings")
    expect office.send(Server.harbor.settings()) == Details {
      name: "Nights Away",
      time_zone: "Europe/Oslo",
      currency: :usd,
      terms: usual_terms,
    }

    expect office.send(Server.harbor.about()).terms == usual_terms
  })
}

test "the settings list each change of terms, newest first, for harbormasters alone" {
  play(() => {
    office = signed_in("admin")
    tab = office.open_tab("/settings")
    expect not tab.is_visible("Changes of terms")
    tab.click("Save settings")
    tab.close()
    (hal, ann) = (invited("Hal", :staff).0, joined("Ann"))
    wait_until(2, 10)
    set_fee(office, 60.00)
    wait_until(2, 20)
    set_fee(hal, 50.00)
    wait_until(4, 9)
    set_fee(office, 80.00)

    // This leaves the terms as they are.
    set_terms(hal, Terms { ..usual_terms, fee: 80.00 }, time_zone: "Europe/Oslo")
    expect table_rows(hal.open_tab("/settings"), columns: 5) == [
      "Mar 4, 2027, 9:00 AM | Admin | 6 | $80.00 | 50%",
      "Mar 2, 2027, 8:00 PM | Hal | 6 | $50.00 | 50%",
      "Mar 2, 2027, 10:00 AM | Admin | 6 | $60.00 | 50%",
      "Mar 1, 2027, 9:00 AM | Admin | 6 | $40.00 | 50%",
    ]
    expect ann.send(Server.harbor.terms_history()) fails e and e.kind is :forbidden
  })
}

test "the page says why the currency stays, and then saves the other settings" {
  play(() => {
    office = busy_week().office
    tab = office.open_tab("/settings")
    tab.type("Harbor name", "Tern Bay")
    tab.type("Currency", "sek")
    tab.click("Save settings")
    expect tab.is_visible("The currency can't be changed, since owners have earned credit in USD.")
    expect office.send(Server.harbor.about()).name == "Gull Cove"

    tab.type("Currency", "usd")
    tab.click("Save settings")
    expect office.send(Server.harbor.about()).name == "Tern Bay"
  })
}
