// What a harbormaster sees and does on the Payouts screen. `busy_week` has the figures.
import test_tabs { BrowserTab, css }
import server/scenarios { becomes_true, start, wait }
import ./balances
import ./main { play }
import ./people
import ./helpers/calendar { march }
import ./helpers/harbors { Cast, busy_week, paid_week }
import ./helpers/readings { table_rows, totals }
import ./helpers/steps { away, cancel_payment, correct_visitors, owner, pay, record_visitors }
import ./helpers/users { id_of, invited, signed_in }

with scenarios, test_tabs

fn shown_balances(tab: BrowserTab) -> List<Text> { table_rows(tab, columns: 4, part: ".balances") }

fn shown_dues(tab: BrowserTab) -> Text { tab.texts(css(".dues strong, .dues .number")).join(" ") }

test "a new harbor has nobody to pay" {
  play(() => {
    tab = signed_in("admin").open_tab("/desk")
    tab.click("Payouts")
    expect tab.is_visible("No owner has a berth yet.") and tab.is_visible("Nobody is due anything.")
    expect tab.is_visible("No payout has been made yet.")
  })
}

test "the harbormaster picks a night, leaves an owner out, adds a note and confirms" {
  play(() => {
    Cast { office, ann, .. } = busy_week()
    tab = office.open_tab("/payouts")
    expect tab.value("Last night to pay for") == "2027-03-04"
    tab.type("Last night to pay for", "2027-03-01")
    expect shown_dues(tab) == "Ann $6.67 Bo $6.66 Cy $6.67 $20.00" and tab.count(css(".alert")) == 0
    tab.type("Last night to pay for", "2027-03-05")
    expect tab.texts(css(".alert")) == ["The last night to pay for has to have passed."]
    expect tab.count(css(".new-payout button")) == 0

    tab.type("Last night to pay for", "2027-03-04")
    expect shown_dues(tab) == "Ann $26.67 Bo $26.66 Cy $6.67 $60.00"
    expect tab.has_text(css(".alert"), "away on 1 night that you haven't recorded: Mar 4.")
    tab.click("Pay Cy, cy@example.com")
    tab.type("Note for the owners (optional)", "x".repeat(301))
    tab.click("Pay $53.33 to 2 owners")
    expect tab.is_visible("Keep it to 300 characters.")
    tab.type("Note for the owners (optional)", "Spring")
    tab.click("Pay $53.33 to 2 owners")
    expect totals(office) == ["1: 53.33"]
    expect ann.send(Server.balances.mine()).payments[0].note == "Spring"
    expect shown_balances(tab) == [
      "Ann | $26.67 | $26.67 | $0.00",
      "Bo | $26.66 | $26.66 | $0.00",
      "Cy | $6.67 | $0.00 | $6.67",
      "Di | $0.00 | $0.00 | $0.00",
    ]

    expect tab.is_disabled("Pay $0.00 to 0 owners")
    expect tab.value("Note for the owners (optional)") == ""
    tab.type("Last night to pay for", "2027-03-03")
    expect tab.has_text(css(".alert"), "can't be before the previous payout's")
  })
}

test "an owner who is left out stays out when the date changes" {
  play(() => {
    tab = busy_week().office.open_tab("/payouts")
    for name in ["Ann, ann", "Bo, bo", "Cy, cy"] { tab.click("Pay {name}@example.com") }
    expect tab.is_disabled("Pay $0.00 to 0 owners")
    tab.click("Pay Bo, bo@example.com")
    tab.type("Last night to pay for", "2027-03-01")
    tab.click("Pay $6.66 to 1 owner")
    expect shown_balances(tab)[1] == "Bo | $26.66 | $6.66 | $20.00"
  })
}

test "a balance below zero is shown as overpaid" {
  play(() => {
    office = paid_week().office
    correct_visitors(office, 2, 7)
    expect shown_balances(office.open_tab("/payouts")) == [
      "Ann | $16.67 | $26.67 | $10.00 overpaid",
      "Bo | $16.66 | $26.66 | $10.00 overpaid",
      "Cy | $6.67 | $0.00 | $6.67",
      "Di | $0.00 | $0.00 | $0.00",
    ]
  })
}

test "an amount that changes under an open preview stops it once, and is shown" {
  play(() => {
    office = busy_week().office
    tab = office.open_tab("/payouts")
    if each(true, false) {
      tab.set_network(:late_request(5s))
      tab.click("Pay $60.00 to 3 owners")
      record_visitors(office, 4, 7)
      wait(20s)
      tab.set_network(:ok)
    } else {
      record_visitors(office, 4, 7)
      expect becomes_true(15s, () => tab.is_visible("Pay $80.00 to 3 owners"))
      tab.click("Pay $80.00 to 3 owners")
    }

    expect totals(office).is_empty() and tab.has_text(css("body"), "changed")
    expect shown_dues(tab) == "Ann $46.67 Bo $26.66 Cy $6.67 $80.00"
    tab.click("Pay $80.00 to 3 owners")
    expect totals(office) == ["1: 80.00"] and tab.is_visible("Nobody is due anything.")
    expect tab.is_visible("Payout 1 is saved.")
  })
}

test "a harbormaster who is overtaken by another is told that they've paid nothing" {
  play(() => {
    office = busy_week().office
    tab = invited("Hal", :staff).0.open_tab("/payouts")
    tab.set_network(:late_request(2s))
    tab.click("Pay $60.00 to 3 owners")
    tab.set_network(:ok)
    _ = pay(office, march(4))
    wait(4s)
    expect tab.is_visible("Nobody is due anything.") and totals(office) == ["1: 60.00"]
    expect tab.has_text(css("body"), "These amounts have changed, so nothing was paid.")
  })
}

test "a payout whose reply is lost is made once" {
  play(() => {
    office = busy_week().office
    tab = office.open_tab("/payouts")
    tab.set_network(:lost_reply(1))
    tab.click("Pay $60.00 to 3 owners")
    expect becomes_true(30s, () => tab.is_visible("Payout 1 is saved."))
    expect totals(office) == ["1: 60.00"]
  })
}

test "a harbormaster's own line is left out, and an owner is turned away" {
  play(() => {
    Cast { office, ann, bo, .. } = busy_week()
    office.send(Server.people.set_role(id_of(office, "Bo"), :staff))
    tab = bo.open_tab("/payouts")
    expect tab.texts(css(".dues small"))
      == ["ann@example.com", "Another harbormaster has to pay you.", "cy@example.com"]
    expect tab.is_disabled("Pay Bo, bo@example.com")
      and not tab.is_checked("Pay Bo, bo@example.com")
    tab.click("Pay $33.34 to 2 owners")
    expect totals(office) == ["1: 33.34"]
    _ = pay(office, march(4))
    tab.reload()
    expect tab.count(css(".payout td button")) == 2
    expect not tab.is_visible("Cancel payment to bo@example.com in payout 2")

    expect ann.open_tab("/payouts").is_visible("Go to the start")
    expect not ann.open_tab("/credit").is_visible("Payouts")
  })
}

test "the record has the newest payout first, and a payment is canceled there with a reason" {
  play(() => {
    office = paid_week().office
    wait(1h)
    tab = office.open_tab("/payouts")
    tab.click("Cancel payment to bo@example.com in payout 1")
    tab.type("Tell them why", " ")
    tab.click("Cancel the payment")
    expect tab.is_visible("Give a reason of up to 300 characters.")
    tab.type("Tell them why", "Wrong account")
    tab.click("Cancel the payment")
    expect tab.count(css("dialog")) == 0
      and shown_balances(tab)[1] == "Bo | $26.66 | $0.00 | $26.66"

    tab.click("Pay $33.33 to 2 owners")
    expect tab.texts(css(".payout hgroup > *")) == [
      "Payout 2: $33.33",
      "Through Mar 4, 2027. Made by Admin on Mar 5, 2027, 10:00 AM.",
      "Payout 1: $26.67",
      "Through Mar 4, 2027. Made by Admin on Mar 5, 2027, 9:00 AM.",
      "Note: Spring",
    ]
    expect table_rows(tab, columns: 5, part: ".payout") == [
      "Bo | bo@example.com | Paid | $26.66 | Cancel payment",
      "Cy | cy@example.com | Paid | $6.67 | Cancel payment",
      "Ann | ann@example.com | Paid | $26.67 | Cancel payment",
      "Bo | bo@example.com | Canceled by Admin on Mar 5, 2027, 10:00 AM: Wrong account | $26.66 | ",
    ]
    expect tab.attribute("Download CSV of payout 1", "href") == "/downloads/payouts/1"
  })
}

test "older payouts are on later pages" {
  play(() => {
    office = busy_week().office
    for _ in 0..11 { cancel_payment(office, pay(office, march(4)), "Cy") }
    tab = office.open_tab("/payouts")
    expect tab.count(css(".payout")) == 10
    tab.click("Next page")
    expect tab.texts(css(".payout h3")) == ["Payout 1: $53.33"]
  })
}
