// Whom the payout form pays, and when. `unpaid_week` has the figures.
import test_tabs { css }
import server/scenarios { checkpoint, wait }
import ./main { play }
import ./payment_mail { mail_counts }
import ./payout_record { totals }
import ./payouts { unpaid_week }

with scenarios, test_tabs

const cys_box = "Pay Cy, cy@example.com"

test "Enter on an owner's checkbox pays nobody" {
  play(() => {
    office = unpaid_week().office
    tab = office.open_tab("/payouts")
    wait(1m)
    since = checkpoint()
    tab.press_in(cys_box, "enter")
    wait(1m)
    expect totals(office).is_empty() and mail_counts(since) == [0, 0, 0]
  })
}

test "a second press of Pay doesn't pay the owner who was left out" {
  play(() => {
    office = unpaid_week().office
    tab = office.open_tab("/payouts")
    tab.click(cys_box)
    tab.press_in("Pay $53.33 to 2 owners", "enter")
    wait(500ms)
    tab.press("enter")
    wait(1s)
    expect totals(office) == ["1: 53.33"] and not tab.is_checked(cys_box)

    tab.click(cys_box)
    tab.click("Pay $6.67 to 1 owner")
    expect totals(office) == ["2: 6.67", "1: 53.33"]
  })
}
