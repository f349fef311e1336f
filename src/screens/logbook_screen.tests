// A month of nights. `busy_week` has the figures.
import test_tabs { css }
import server/scenarios
import ../../share/rebate { Terms }
import ../main { play }
import ../helpers/calendar { wait_until }
import ../helpers/harbors { Cast, busy_week }
import ../helpers/steps { accept_all, away, owner, record_visitors, set_currency }
import ../helpers/users { signed_in }

with scenarios, test_tabs

test "the logbook shows each night of the month, and what they add up to" {
  play(() => {
    Cast { office, bo, .. } = busy_week()
    _ = away(bo, 6, 7)
    tab = office.open_tab("/logbook")
    expect tab.texts(css(".stats dd")) == ["25", "2", "$60.00"]
    expect tab.texts(css(".night > *"))[..24].join(", ")
      == "1, 7 visitors, 3 away, $20.00, 2, 12 visitors, 2 away, $40.00, 3, 6 visitors, 1 away, "
        + "4, To record, 1 away, 5, 1 away, 6, 1 away, 1 waiting, 7, 1 waiting, 8, 9, 10"

    tab.click("Next month")
    expect tab.is_visible("April 2027") and tab.texts(css(".stats dd")) == ["0", "0", "$0.00"]
  })
}

test "a day leaves out an amount that it has no room for, and the month's total stays whole" {
  play(() => {
    office = signed_in("admin")
    set_currency(office, :nok, Terms { capacity: 0, fee: 10_000.00, owners_percent: 100 })
    for i in 0..11 { _ = away(owner(office, "Owner{i}", "B{i}"), 1, 1) }
    accept_all(office)
    wait_until(1, 17)
    record_visitors(office, 1, 11)
    tab = office.open_tab("/logbook")
    for (width, amount) in [(1280, "NOK 110,000.00"), (390, "")] {
      tab.resize(width, 800)
      expect tab.texts(css(".night .amount")) == [amount]
      expect tab.texts(css(".stats .earned")) == ["NOK 110,000.00"]
      expect not tab.overflows_horizontally(css("html, .stats dd"))
    }
  })
}
