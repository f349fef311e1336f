// A user's own account. `busy_week` has the figures.
import test_tabs { css }
import server/scenarios
import ../account
import ../decisions
import ../main { play }
import ../helpers/calendar { march }
import ../helpers/harbors { Cast, busy_week }
import ../helpers/readings { list_texts }
import ../helpers/steps { accept_all, away, pay, record_visitors, release_berth }
import ../helpers/users { invited, signed_in }

with scenarios, test_tabs

test "the first admin gives their own name" {
  play(() => {
    office = signed_in("admin")
    tab = office.open_tab("/account")
    tab.type("Your name", "Hal")
    tab.click("Change name")
    expect office.send(Server.account.my_name()) == "Hal"
  })
}

test "a new name shows on a strike, a release and an entry, but not on a payout" {
  play(() => {
    (Cast { office, ann, .. }, (hal, _)) = (busy_week(), invited("Hal", :staff))
    id = away(ann, 10, 12)
    accept_all(office)
    hal.send(Server.decisions.strike(id, march(10)))
    record_visitors(hal, 4, 7)
    _ = pay(hal, march(4))
    release_berth(hal, "Ann")
    tab = hal.open_tab("/account")
    tab.type("Your name", "Harold")
    tab.click("Change name")

    when = "on Mar 5, 2027, 9:00 AM"
    expect list_texts(ann.open_tab("/")).filter(it => it.ends_with(when)) == [
      "You lost Mar 5 – Mar 6 when Harold released your berth {when}",
      "Harold struck Mar 10 {when}",
      "You lost Mar 11 – Mar 12 when Harold released your berth {when}",
    ]
    tab.visit("/logbook/2027-03-04")
    expect tab.texts(css(".entries p")) == ["7 visiting boats, recorded by Harold {when}"]
    tab.visit("/payouts")
    expect tab.texts(css(".payout hgroup > *"))
      == ["Payout 1: $80.00", "Through Mar 4, 2027. Made by Hal {when}."]
  })
}
