import tasks
import test_tabs { css, open_blank_tab }
import server/scenarios { TestClient, kill, start, wait }
import ../share/rebate { Boats, Fee }
import ./credits
import ./main { play }
import ./nights
import ./helpers/calendar { march, wait_until }
import ./helpers/harbors { busy_week, open_office }
import ./helpers/readings { listed, table_rows }
import ./helpers/steps {
  accept_all, away, correct_visitors, owner, record_visitors, set_currency, set_fee, set_terms,
  usual_terms,
}
import ./helpers/users { invited, joined, sign_in_by_form, signed_in }

with scenarios

test "the date changes at the harbor's midnight" {
  play(() => {
    office = signed_in("admin")
    set_terms(office, usual_terms, time_zone: "Pacific/Honolulu")
    expect "{office.send(Server.harbor.about()).today}" == "2027-02-28"
    wait(1h)
    expect office.send(Server.harbor.about()).today == march(1)
  })
}

test "the settings are refused from an owner, from an old screen, or with an unknown zone" {
  play(() => {
    (office, ann) = (open_office(), joined("Ann"))
    seen = office.send(Server.harbor.settings())
    expect ann.send(Server.harbor.configure(Edit.of(seen, seen))) fails e and e.kind is :forbidden
    expect office.send(Server.harbor.configure(Edit.of(suggestion, seen))) fails e
      and e.code == "changed_elsewhere"
    expect set_terms(office, usual_terms, time_zone: "Atlantis") fails e
      and e.message == "Choose the harbor's time zone."
  })
}

test "the harbormaster sets the terms, and sees what they come to" with test_tabs {
  play(() => {
    office = signed_in("admin")
    tab = office.open_tab("/settings")
    tab.type("Harbor name", "Gull Cove")
    tab.type("Currency", "eur")
    tab.type("Boats that fit at the guest dock", "4")
    tab.type("A visitor's fee for one night", "35.55")
    tab.type("The owners' percentage", "130")
    tab.click("Save settings")
    expect tab.is_visible("Enter a whole number from 0 to 100.")
    expect office.send(Server.harbor.about()).terms is none

    tab.type("The owners' percentage", "30")
    expect tab.has_text(css("output"), "the owners who are away share €10.66")
    tab.click("Save settings")
    expect tab.texts(css(".brand")) == ["Gull Cove"]
    expect office.send(Server.harbor.about()).terms
      == Terms { capacity: 4, fee: 35.55, owners_percent: 30 }
  })
}

test "the harbormaster finds their time zone by typing" with test_tabs {
  play(() => {
    office = open_office()
    tab = office.open_tab("/settings")
    tab.type("Time zone", "new york")
    tab.click("America/New_York")
    tab.click("Save settings")
    expect office.send(Server.harbor.settings()).time_zone == "America/New_York"
  })
}

test "the suggested terms can be saved as they are, with the device's time zone" with test_tabs {
  play(() => {
    office = signed_in("admin")
    tab = open_blank_tab()
    tab.set_time_zone("Europe/Oslo")
    tab.visit("/")
    sign_in_by_form(tab, "admin", "a-password")
    tab.click("Set up the harbor")
    tab.click("Save settings")
    expect office.send(Server.harbor.settings())
      == Details { ..suggestion, time_zone: "Europe/Oslo" }
    expect office.send(Server.harbor.about()).terms == suggestion.terms
  })
}

test "the settings list each change of terms, newest first, for harbormasters alone"
    with test_tabs {
  play(() => {
    office = signed_in("admin")
    tab = office.open_tab("/settings")
    expect not tab.is_visible("Changes of terms")
    tab.click("Save settings")
    tab.close()
    (hal, ann) = (invited("Hal", :staff).0, joined("Ann"))
    wait_until(2, 10)
    set_fee(office, 60.00)
    wait_until(2, 20)
    set_fee(hal, 50.00)
    wait_until(4, 9)
    set_fee(office, 80.00)

    // This leaves the terms as they are.
    set_terms(hal, Terms { ..usual_terms, fee: 80.00 }, time_zone: "Europe/Oslo")
    expect table_rows(hal.open_tab("/settings"), columns: 5) == [
      "Mar 4, 2027, 9:00 AM | Admin | 6 | $80.00 | 50%",
      "Mar 2, 2027, 8:00 PM | Hal | 6 | $50.00 | 50%",
      "Mar 2, 2027, 10:00 AM | Admin | 6 | $60.00 | 50%",
      "Mar 1, 2027, 9:00 AM | Admin | 6 | $40.00 | 50%",
    ]
    expect ann.send(Server.harbor.terms_history()) fails e and e.kind is :forbidden
  })
}

test "when two harbormasters change the terms at once, the one that's saved is listed" {
  play(() => {
    simulate(only: [], () => {
      staff = [open_office(), invited("Hal", :staff).0]
      seen = staff[0].send(Server.harbor.settings())
      fees: [Fee] = [50.00, 60.00]
      replies = tasks.map_index(2, i => {
        changed = Details { ..seen, terms: Terms { ..usual_terms, fee: fees[i] } }
        staff[i].post_call(Server.harbor.configure(Edit.of(seen, changed)))
      })

      expect replies.count(it => it.status() == 200) == 1
      listed = staff[0].send(Server.harbor.terms_history())
      expect listed.map(it => "{it.signed?.by else ""} {it.terms.fee}")
        == [if replies[0].status() == 200 { "Admin 50.00" } else { "Hal 60.00" }, "Admin 40.00"]
    })
  })
}

test "new terms begin on the date in the time zone that's saved with them" {
  play(() => {
    office = open_office()
    wait_until(3, 9)
    set_fee(office, 50.00)

    // It's still March 2 in Honolulu, but a new zone by itself moves no terms.
    set_terms(office, Terms { ..usual_terms, fee: 50.00 }, time_zone: "Pacific/Honolulu")
    expect first_four_fees(office) == "40.00 40.00 50.00 50.00"
    set_terms(office, Terms { ..usual_terms, fee: 60.00 }, time_zone: "Pacific/Honolulu")
    expect first_four_fees(office) == "40.00 60.00 60.00 60.00"

    // It's already March 4 in Auckland.
    wait_until(3, 12)
    set_terms(office, Terms { ..usual_terms, fee: 70.00 }, time_zone: "Pacific/Auckland")
    expect first_four_fees(office) == "40.00 60.00 60.00 70.00"
  })
}

fn first_four_fees(office: TestClient) -> Text {
  [1, 2, 3, 4]
    .map(day => "{office.send(Server.nights.sheet(march(day))).terms?.fee else 0}")
    .join(" ")
}

// access.tests can't try these, since its users have earned something.
test "a harbormaster can choose any currency at first, and an owner none" {
  play(() => {
    (office, ann) = (open_office(), joined("Ann"))
    for currency in Currency.all.reversed() {
      seen = office.send(Server.harbor.settings())
      change = Edit.of(seen, Details { ..seen, currency })
      expect ann.send(Server.harbor.configure(change)) fails e and e.kind is :forbidden
      expect office.send(Server.harbor.configure(change)).currency == currency
    }
  })
}

const currency_is_fixed = "The currency can't be changed, since owners have earned credit in EUR."

test "the currency can be changed until a night has a rebate, and not in any season after that" {
  play(() => {
    office = open_office()
    ann = owner(office, "Ann", "A1")
    _ = away(ann, 1, 1)
    accept_all(office)
    wait_until(1, 17)
    record_visitors(office, 1, 6)
    set_currency(office, :eur)
    correct_visitors(office, 1, 7)
    expect ann.send(Server.credits.mine(2027)).credit == 20.00

    expect set_currency(office, :sek, Terms { ..usual_terms, fee: 50.00 }) fails e
      and e.message == currency_is_fixed
    harbor = ann.send(Server.harbor.about())
    expect harbor.currency is :eur and harbor.terms == usual_terms
    expect office.send(Server.harbor.terms_history()).size == 1
    set_fee(office, 50.00)
    expect ann.send(Server.harbor.about()).terms?.fee == 50.00

    kill()
    wait(24h * 320)
    start([])
    later_office = signed_in("admin")
    expect "{later_office.send(Server.harbor.about()).today}" == "2028-01-15"
    expect set_currency(later_office, :sek) fails e and e.message == currency_is_fixed
  })
}

test "the page says why the currency stays, and then saves the other settings" with test_tabs {
  play(() => {
    office = busy_week().office
    tab = office.open_tab("/settings")
    tab.type("Harbor name", "Tern Bay")
    tab.type("Currency", "sek")
    tab.click("Save settings")
    expect tab.is_visible("The currency can't be changed, since owners have earned credit in USD.")
    expect office.send(Server.harbor.about()).name == "Gull Cove"

    tab.type("Currency", "usd")
    tab.click("Save settings")
    expect office.send(Server.harbor.about()).name == "Tern Bay"
  })
}
