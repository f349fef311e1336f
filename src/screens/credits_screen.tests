// The harbormaster's table of credits. `busy_week` has the figures.
import test_tabs { css }
import server/scenarios
import ../main { play }
import ../helpers/harbors { busy_week }
import ../helpers/readings { table_rows }

with scenarios, test_tabs

test "the credits are listed largest first, and each leads to its owner's nights" {
  play(() => {
    tab = busy_week().office.open_tab("/credits")
    expect tab.texts(css(".stats dd")) == ["$60.00", "25", "3"]
    expect table_rows(tab, columns: 5) == [
      "Ann | A1 | 3 | 2 | $26.67",
      "Bo | A2 | 2 | 2 | $26.66",
      "Cy | B1 | 1 | 1 | $6.67",
      "Di | B2 | 0 | 0 | $0.00",
    ]
    expect tab.attribute("Download CSV", "href") == "/downloads/credits/2027"

    tab.click("Cy")
    expect tab.texts(css("h1, .stats .earned, tbody button"))
      == ["Cy's credit", "$6.67", "Mon, Mar 1"]
  })
}
