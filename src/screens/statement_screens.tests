// An owner's credit and payments, as they and a harbormaster see them. `busy_week` has the figures.
import test_tabs { BrowserTab, css }
import server/scenarios { wait }
import ../main { play }
import ../helpers/calendar { march }
import ../helpers/harbors { Cast, busy_week, paid_week }
import ../helpers/readings { drawn_boats, table_rows }
import ../helpers/steps { cancel_payment, correct_visitors, pay }
import ../helpers/users { id_of }

with scenarios, test_tabs

// ## The season's nights

test "an owner's credit lists the nights that earned it, and how each was worked out" {
  play(() => {
    tab = busy_week().bo.open_tab("/")
    expect tab.texts(css(".stats dd")) == ["$26.66", "2 of 2", "0 nights"]
    tab.click("My credit")
    expect table_rows(tab, columns: 6)
      == ["Tue, Mar 2 | 12 | 6 | 2 | $40.00 | $20.00", "Mon, Mar 1 | 7 | 1 | 3 | $20.00 | $6.66"]

    tab.click("Mon, Mar 1")
    expect tab.texts(css("dialog p")) == [
      "1 visitor in vacated berths × $20.00 = $20.00. That's $6.66 each for 3 owners, and a leftover cent for each of the 2 earliest notices.",
      "The notice for berth A2 was number 3 of 3, and earned $6.66.",
    ]
    expect drawn_boats(tab) == ["6 of 6", "1 of 3", "0 of 0"]
    tab.click("Close")
    tab.click("Tue, Mar 2")
    expect drawn_boats(tab) == ["6 of 6", "2 of 2", "4 of 4"]
  })
}

test "nights that earned nothing are shown on request, and other seasons by a link" {
  play(() => {
    tab = busy_week().ann.open_tab("/credit")
    all_seasons: List<Text> = ["$26.67", "$0.00", "$26.67"]
    expect tab.texts(css(".stats dd")) == ["$26.67", "2 of 3", "3 nights"] + all_seasons
    expect tab.texts(css("tbody button")) == ["Tue, Mar 2", "Mon, Mar 1"]
    tab.click("Also show 1 night that earned nothing")
    tab.click("Wed, Mar 3")
    expect tab.is_visible("No rebate, since the guest dock has room for every visitor.")
    tab.click("Close")

    tab.click("2026")
    expect tab.texts(css(".stats dd")) == ["$0.00", "0 of 0", "0 nights"] + all_seasons
    expect tab.has_text(css("main"), "No night has earned anything this season.")
  })
}

// ## Payments

fn shown_totals(tab: BrowserTab) -> List<Text> { tab.texts(css(".history dd")) }

fn shown_payments(tab: BrowserTab) -> List<Text> { table_rows(tab, columns: 5, part: ".history") }

test "an owner sees their own payment and its note, in any season" {
  play(() => {
    Cast { ann, cy, .. } = paid_week()
    (anns, cys) = (ann.open_tab(each("/credit", "/credit?season=2026")), cy.open_tab("/credit"))
    expect shown_totals(anns) == ["$26.67", "$26.67", "$0.00"]
    expect shown_payments(anns) == ["Mar 5, 2027, 9:00 AM | Mar 4, 2027 | Spring | Paid | $26.67"]
    expect shown_totals(cys) == ["$6.67", "$0.00", "$6.67"]
    expect cys.is_visible("Nothing has been paid yet.")
  })
}

test "an owner sees that they're overpaid, and so does a harbormaster" {
  play(() => {
    Cast { office, ann, bo, .. } = paid_week()
    correct_visitors(office, 2, 7)
    expect shown_totals(bo.open_tab("/credit")) == ["$16.66", "$26.66", "$10.00 overpaid"]
    for tab in [ann.open_tab("/credit"), office.open_tab("/credits/{id_of(office, "Ann")}")] {
      expect shown_totals(tab) == ["$16.67", "$26.67", "$10.00 overpaid"]
      expect tab.has_text(css(".history"), "never asked back")
    }
  })
}

test "an owner sees who canceled their payment, when and why" {
  play(() => {
    Cast { office, bo, .. } = paid_week()
    wait(1h)
    cancel_payment(office, 1, "Bo")
    expect shown_totals(bo.open_tab("/credit")) == ["$26.66", "$0.00", "$26.66"]
    _ = pay(office, march(4))
    for tab in [bo.open_tab("/credit"), office.open_tab("/credits/{id_of(office, "Bo")}")] {
      expect shown_payments(tab) == [
        "Mar 5, 2027, 10:00 AM | Mar 4, 2027 |  | Paid | $26.66",
        "Mar 5, 2027, 9:00 AM | Mar 4, 2027 | Spring | Canceled by Admin on Mar 5, 2027, 10:00 AM: Wrong account | $26.66",
      ]
    }
  })
}
