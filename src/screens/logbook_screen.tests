// A month of nights. `busy_week` has the figures.
import test_tabs { css }
import server/scenarios
import ../main { play }
import ../helpers/harbors { Cast, busy_week }
import ../helpers/steps { away }

with scenarios, test_tabs

test "the logbook shows each night of the month, and what they add up to" {
  play(() => {
    Cast { office, bo, .. } = busy_week()
    _ = away(bo, 6, 7)
    tab = office.open_tab("/logbook")
    expect tab.texts(css(".stats dd")) == ["25", "2", "$60.00"]
    expect tab.texts(css(".night > *"))[..24].join(", ")
      == "1, 7 visitors, 3 away, $20.00, 2, 12 visitors, 2 away, $40.00, 3, 6 visitors, 1 away, "
        + "4, To record, 1 away, 5, 1 away, 6, 1 away, 1 waiting, 7, 1 waiting, 8, 9, 10"

    tab.click("Next month")
    expect tab.is_visible("April 2027") and tab.texts(css(".stats dd")) == ["0", "0", "$0.00"]
  })
}
