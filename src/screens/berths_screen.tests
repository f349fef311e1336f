// Who has which berth.
import test_tabs { css }
import server/scenarios
import ../berths { Berth }
import ../main { play }
import ../helpers/users { joined, signed_in }

with scenarios, test_tabs

test "the harbormaster gives a newcomer a berth, changes it and releases it" {
  play(() => {
    _ = joined("Ann")
    tab = signed_in("admin").open_tab("/berths")
    expect tab.is_visible("No berths have been given out yet.")
    tab.click("Give Ann a berth")
    tab.type("Berth", "A1")
    tab.type("Boat", "Petrel")
    tab.click("Save")
    expect tab.texts(css("tbody td"))[..4] == ["A1", "Petrel", "Ann", "ann@example.com"]

    tab.click("Change berth A1")
    tab.type("Berth", "B2")
    tab.click("Save")
    tab.click("Release berth B2")
    tab.click("Release it")
    expect tab.is_visible("No berths have been given out yet.")
  })
}
