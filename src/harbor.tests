import tasks
import server/scenarios { TestClient, kill, start, wait }
import ../share/rebate { Fee }
import ./credits
import ./main { play }
import ./nights
import ./helpers/calendar { march, wait_until }
import ./helpers/harbors { open_office }
import ./helpers/steps {
  accept_all, away, correct_visitors, owner, record_visitors, set_currency, set_fee, set_terms,
  usual_terms,
}
import ./helpers/users { invited, joined, signed_in }

with scenarios

test "the date changes at the harbor's midnight" {
  play(() => {
    office = signed_in("admin")
    set_terms(office, usual_terms, time_zone: "Pacific/Honolulu")
    expect "{office.send(Server.harbor.about()).today}" == "2027-02-28"
    wait(1h)
    expect office.send(Server.harbor.about()).today == march(1)
  })
}

test "the settings are refused from an owner, from an old screen, or with an unknown zone" {
  play(() => {
    (office, ann) = (open_office(), joined("Ann"))
    seen = office.send(Server.harbor.settings())
    expect ann.send(Server.harbor.configure(Edit.of(seen, seen))) fails e and e.kind is :forbidden
    expect office.send(Server.harbor.configure(Edit.of(suggestion, seen))) fails e
      and e.code == "changed_elsewhere"
    expect set_terms(office, usual_terms, time_zone: "Atlantis") fails e
      and e.message == "Choose the harbor's time zone."
  })
}

test "when two harbormasters change the terms at once, the one that's saved is listed" {
  play(() => {
    simulate(only: [], () => {
      staff = [open_office(), invited("Hal", :staff).0]
      seen = staff[0].send(Server.harbor.settings())
      fees: [Fee] = [50.00, 60.00]
      replies = tasks.map_index(2, i => {
        changed = Details { ..seen, terms: Terms { ..usual_terms, fee: fees[i] } }
        staff[i].post_call(Server.harbor.configure(Edit.of(seen, changed)))
      })

      expect replies.count(it => it.status() == 200) == 1
      listed = staff[0].send(Server.harbor.terms_history())
      expect listed.map(it => "{it.signed?.by else ""} {it.terms.fee}")
        == [if replies[0].status() == 200 { "Admin 50.00" } else { "Hal 60.00" }, "Admin 40.00"]
    })
  })
}

test "new terms begin on the date in the time zone that's saved with them" {
  play(() => {
    office = open_office()
    wait_until(3, 9)
    set_fee(office, 50.00)

    // It's still March 2 in Honolulu, but a new zone by itself moves no terms.
    set_terms(office, Terms { ..usual_terms, fee: 50.00 }, time_zone: "Pacific/Honolulu")
    expect first_four_fees(office) == "40.00 40.00 50.00 50.00"
    set_terms(office, Terms { ..usual_terms, fee: 60.00 }, time_zone: "Pacific/Honolulu")
    expect first_four_fees(office) == "40.00 60.00 60.00 60.00"

    // It's already March 4 in Auckland.
    wait_until(3, 12)
    set_terms(office, Terms { ..usual_terms, fee: 70.00 }, time_zone: "Pacific/Auckland")
    expect first_four_fees(office) == "40.00 60.00 60.00 70.00"
  })
}

fn first_four_fees(office: TestClient) -> Text {
  [1, 2, 3, 4]
    .map(day => "{office.send(Server.nights.sheet(march(day))).terms?.fee else 0}")
    .join(" ")
}

// access.tests can't try these, since its users have earned something.
test "a harbormaster can choose any currency at first, and an owner none" {
  play(() => {
    (office, ann) = (open_office(), joined("Ann"))
    for currency in Currency.all.reversed() {
      seen = office.send(Server.harbor.settings())
      change = Edit.of(seen, Details { ..seen, currency })
      expect ann.send(Server.harbor.configure(change)) fails e and e.kind is :forbidden
      expect office.send(Server.harbor.configure(change)).currency == currency
    }
  })
}

const currency_is_fixed = "The currency can't be changed, since owners have earned credit in EUR."

test "the currency can be changed until a night has a rebate, and not in any season after that" {
  play(() => {
    office = open_office()
    ann = owner(office, "Ann", "A1")
    _ = away(ann, 1, 1)
    accept_all(office)
    wait_until(1, 17)
    record_visitors(office, 1, 6)
    set_currency(office, :eur)
    correct_visitors(office, 1, 7)
    expect ann.send(Server.credits.mine(2027)).credit == 20.00

    expect set_currency(office, :sek, Terms { ..usual_terms, fee: 50.00 }) fails e
      and e.message == currency_is_fixed
    harbor = ann.send(Server.harbor.about())
    expect harbor.currency is :eur and harbor.terms == usual_terms
    expect office.send(Server.harbor.terms_history()).size == 1
    set_fee(office, 50.00)
    expect ann.send(Server.harbor.about()).terms?.fee == 50.00

    kill()
    wait(24h * 320)
    start([])
    later_office = signed_in("admin")
    expect "{later_office.send(Server.harbor.about()).today}" == "2028-01-15"
    expect set_currency(later_office, :sek) fails e and e.message == currency_is_fixed
  })
}
