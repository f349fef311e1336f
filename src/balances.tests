import test_tabs { BrowserTab, css }
import server/scenarios { wait }
import ./main { play }
import ./helpers/calendar { march }
import ./helpers/harbors { Cast, paid_week }
import ./helpers/readings { asked, listed_balances, table_rows }
import ./helpers/steps { cancel_payment, correct_visitors, pay }
import ./helpers/users { id_of, joined }

with scenarios

fn shown_totals(tab: BrowserTab) -> List<Text> { tab.texts(css(".history dd")) }

fn shown_payments(tab: BrowserTab) -> List<Text> { table_rows(tab, columns: 5, part: ".history") }

test "the office has a balance for each owner, and not for someone who has only joined" {
  play(() => {
    Cast { office, ann, .. } = paid_week()
    _ = joined("Mal")
    expect listed_balances(office) == ["Ann 0.00", "Bo 0.00", "Cy 6.67", "Di 0.00"]
    for day in [1, 2] { correct_visitors(office, day, 6) }
    expect listed_balances(office) == ["Ann -26.67", "Bo -26.66", "Cy 0.00", "Di 0.00"]

    expect listed_balances(ann) fails e and e.kind is :forbidden
    expect ann.send(Server.balances.of_owner(id_of(office, "Bo"))) fails e and e.kind is :forbidden
  })
}

test "an owner sees their own payment and its note, in any season" with test_tabs {
  play(() => {
    Cast { ann, cy, .. } = paid_week()
    (anns, cys) = (ann.open_tab(each("/credit", "/credit?season=2026")), cy.open_tab("/credit"))
    expect shown_totals(anns) == ["$26.67", "$26.67", "$0.00"]
    expect shown_payments(anns) == ["Mar 5, 2027, 9:00 AM | Mar 4, 2027 | Spring | Paid | $26.67"]
    expect shown_totals(cys) == ["$6.67", "$0.00", "$6.67"]
    expect cys.is_visible("Nothing has been paid yet.")
  })
}

test "an owner sees that they're overpaid, and so does a harbormaster" with test_tabs {
  play(() => {
    Cast { office, ann, bo, .. } = paid_week()
    correct_visitors(office, 2, 7)
    expect shown_totals(bo.open_tab("/credit")) == ["$16.66", "$26.66", "$10.00 overpaid"]
    for tab in [ann.open_tab("/credit"), office.open_tab("/credits/{id_of(office, "Ann")}")] {
      expect shown_totals(tab) == ["$16.67", "$26.67", "$10.00 overpaid"]
      expect tab.has_text(css(".history"), "never asked back")
    }
  })
}

test "an owner sees who canceled their payment, when and why" with test_tabs {
  play(() => {
    Cast { office, bo, .. } = paid_week()
    wait(1h)
    cancel_payment(office, 1, "Bo")
    expect shown_totals(bo.open_tab("/credit")) == ["$26.66", "$0.00", "$26.66"]
    _ = pay(office, march(4))
    for tab in [bo.open_tab("/credit"), office.open_tab("/credits/{id_of(office, "Bo")}")] {
      expect shown_payments(tab) == [
        "Mar 5, 2027, 10:00 AM | Mar 4, 2027 |  | Paid | $26.66",
        "Mar 5, 2027, 9:00 AM | Mar 4, 2027 | Spring | Canceled by Admin on Mar 5, 2027, 10:00 AM: Wrong account | $26.66",
      ]
    }
  })
}
