// The balances, the form that pays them, and the record. `busy_week` has the figures.
import random
import test_tabs { BrowserTab, css }
import server/scenarios { TestClient, becomes_true, checkpoint, wait }
import ../balances
import ../main { play }
import ../payout_record
import ../payouts
import ../people
import ../helpers/calendar { march }
import ../helpers/harbors { Cast, busy_week, paid_week }
import ../helpers/readings { mail_counts, table_rows, totals }
import ../helpers/steps { cancel_payment, correct_visitors, pay, record_visitors }
import ../helpers/users { email_of, id_of, invited, sign_in_by_form, signed_in }

with scenarios, test_tabs

const cys_box = "Pay Cy, cy@example.com"
const date_field = "Last night to pay for"

fn shown_balances(tab: BrowserTab) -> List<Text> { table_rows(tab, columns: 4, part: ".balances") }

fn shown_dues(tab: BrowserTab) -> Text { tab.texts(css(".dues strong, .dues .number")).join(" ") }

// ## Balances and the record

test "a new harbor has nobody to pay" {
  play(() => {
    tab = signed_in("admin").open_tab("/desk")
    tab.click("Payouts")
    expect tab.is_visible("No owner has a berth yet.") and tab.is_visible("Nobody is due anything.")
    expect tab.is_visible("No payout has been made yet.")
  })
}

test "a balance below zero is shown as overpaid" {
  play(() => {
    office = paid_week().office
    correct_visitors(office, 2, 7)
    expect shown_balances(office.open_tab("/payouts")) == [
      "Ann | $16.67 | $26.67 | $10.00 overpaid",
      "Bo | $16.66 | $26.66 | $10.00 overpaid",
      "Cy | $6.67 | $0.00 | $6.67",
      "Di | $0.00 | $0.00 | $0.00",
    ]
  })
}

test "the record has the newest payout first, and a payment is canceled there with a reason" {
  play(() => {
    office = paid_week().office
    wait(1h)
    tab = office.open_tab("/payouts")
    tab.click("Cancel payment to bo@example.com in payout 1")
    tab.type("Tell them why", " ")
    tab.click("Cancel the payment")
    expect tab.is_visible("Give a reason of up to 300 characters.")
    tab.type("Tell them why", "Wrong account")
    tab.click("Cancel the payment")
    expect tab.count(css("dialog")) == 0
      and shown_balances(tab)[1] == "Bo | $26.66 | $0.00 | $26.66"

    tab.click("Pay $33.33 to 2 owners")
    expect tab.texts(css(".payout hgroup > *")) == [
      "Payout 2: $33.33",
      "Through Mar 4, 2027. Made by Admin on Mar 5, 2027, 10:00 AM.",
      "Payout 1: $26.67",
      "Through Mar 4, 2027. Made by Admin on Mar 5, 2027, 9:00 AM.",
      "Note: Spring",
    ]
    expect table_rows(tab, columns: 5, part: ".payout") == [
      "Bo | bo@example.com | Paid | $26.66 | Cancel payment",
      "Cy | cy@example.com | Paid | $6.67 | Cancel payment",
      "Ann | ann@example.com | Paid | $26.67 | Cancel payment",
      "Bo | bo@example.com | Canceled by Admin on Mar 5, 2027, 10:00 AM: Wrong account | $26.66 | ",
    ]
    expect tab.attribute("Download CSV of payout 1", "href") == "/downloads/payouts/1"
  })
}

test "older payouts are on later pages" {
  play(() => {
    office = busy_week().office
    for _ in 0..11 { cancel_payment(office, pay(office, march(4)), "Cy") }
    tab = office.open_tab("/payouts")
    expect tab.count(css(".payout")) == 10
    tab.click("Next page")
    expect tab.texts(css(".payout h3")) == ["Payout 1: $53.33"]
  })
}

// ## Making a payout

test "the harbormaster picks a night, leaves an owner out, adds a note and confirms" {
  play(() => {
    Cast { office, ann, .. } = busy_week()
    tab = office.open_tab("/payouts")
    expect tab.value(date_field) == "2027-03-04"
    tab.type(date_field, "2027-03-01")
    expect shown_dues(tab) == "Ann $6.67 Bo $6.66 Cy $6.67 $20.00" and tab.count(css(".alert")) == 0
    tab.type(date_field, "2027-03-05")
    expect tab.texts(css(".alert")) == ["The last night to pay for has to have passed."]
    expect tab.count(css(".new-payout button")) == 0

    tab.type(date_field, "2027-03-04")
    expect shown_dues(tab) == "Ann $26.67 Bo $26.66 Cy $6.67 $60.00"
    expect tab.has_text(css(".alert"), "away on 1 night that you haven't recorded: Mar 4.")
    tab.click(cys_box)
    tab.type("Note for the owners (optional)", "x".repeat(301))
    tab.click("Pay $53.33 to 2 owners")
    expect tab.is_visible("Keep it to 300 characters.")
    tab.type("Note for the owners (optional)", "Spring")
    tab.click("Pay $53.33 to 2 owners")
    expect totals(office) == ["1: 53.33"]
    expect ann.send(Server.balances.mine()).payments[0].note == "Spring"
    expect shown_balances(tab) == [
      "Ann | $26.67 | $26.67 | $0.00",
      "Bo | $26.66 | $26.66 | $0.00",
      "Cy | $6.67 | $0.00 | $6.67",
      "Di | $0.00 | $0.00 | $0.00",
    ]

    expect tab.is_disabled("Pay $0.00 to 0 owners")
    expect tab.value("Note for the owners (optional)") == ""
    tab.type(date_field, "2027-03-03")
    expect tab.has_text(css(".alert"), "can't be before the previous payout's")
  })
}

test "an amount that changes under an open preview stops it once, and is shown" {
  play(() => {
    office = busy_week().office
    tab = office.open_tab("/payouts")
    if each(true, false) {
      tab.set_network(:late_request(5s))
      tab.click("Pay $60.00 to 3 owners")
      record_visitors(office, 4, 7)
      wait(20s)
      tab.set_network(:ok)
    } else {
      record_visitors(office, 4, 7)
      expect becomes_true(15s, () => tab.is_visible("Pay $80.00 to 3 owners"))
      tab.click("Pay $80.00 to 3 owners")
    }

    expect totals(office).is_empty() and tab.has_text(css("body"), "changed")
    expect shown_dues(tab) == "Ann $46.67 Bo $26.66 Cy $6.67 $80.00"
    tab.click("Pay $80.00 to 3 owners")
    expect totals(office) == ["1: 80.00"] and tab.is_visible("Nobody is due anything.")
    expect tab.is_visible("Payout 1 is saved.")
  })
}

test "a harbormaster who is overtaken by another is told that they've paid nothing" {
  play(() => {
    office = busy_week().office
    tab = invited("Hal", :staff).0.open_tab("/payouts")
    tab.set_network(:late_request(2s))
    tab.click("Pay $60.00 to 3 owners")
    tab.set_network(:ok)
    _ = pay(office, march(4))
    wait(4s)
    expect tab.is_visible("Nobody is due anything.") and totals(office) == ["1: 60.00"]
    expect tab.has_text(css("body"), "These amounts have changed, so nothing was paid.")
  })
}

test "a payout whose reply is lost is made once" {
  play(() => {
    office = busy_week().office
    tab = office.open_tab("/payouts")
    tab.set_network(:lost_reply(1))
    tab.click("Pay $60.00 to 3 owners")
    expect becomes_true(30s, () => tab.is_visible("Payout 1 is saved."))
    expect totals(office) == ["1: 60.00"]
  })
}

test "a harbormaster's own line is left out, and an owner is turned away" {
  play(() => {
    Cast { office, ann, bo, .. } = busy_week()
    office.send(Server.people.set_role(id_of(office, "Bo"), :staff))
    tab = bo.open_tab("/payouts")
    expect tab.texts(css(".dues small"))
      == ["ann@example.com", "Another harbormaster has to pay you.", "cy@example.com"]
    expect tab.is_disabled("Pay Bo, bo@example.com")
      and not tab.is_checked("Pay Bo, bo@example.com")
    tab.click("Pay $33.34 to 2 owners")
    expect totals(office) == ["1: 33.34"]
    _ = pay(office, march(4))
    tab.reload()
    expect tab.count(css(".payout td button")) == 2
    expect not tab.is_visible("Cancel payment to bo@example.com in payout 2")

    expect ann.open_tab("/payouts").is_visible("Go to the start")
    expect not ann.open_tab("/credit").is_visible("Payouts")
  })
}

test "Enter on an owner's checkbox pays nobody" {
  play(() => {
    office = busy_week().office
    tab = office.open_tab("/payouts")
    wait(1m)
    since = checkpoint()
    tab.press_in(cys_box, "enter")
    wait(1m)
    expect totals(office).is_empty() and mail_counts(since) == [0, 0, 0]
  })
}

// ## Who is left out, and the last night

test "an owner who is left out stays out when the date changes" {
  play(() => {
    tab = busy_week().office.open_tab("/payouts")
    for name in ["Ann, ann", "Bo, bo", "Cy, cy"] { tab.click("Pay {name}@example.com") }
    expect tab.is_disabled("Pay $0.00 to 0 owners")
    tab.click("Pay Bo, bo@example.com")
    tab.type(date_field, "2027-03-01")
    tab.click("Pay $6.66 to 1 owner")
    expect shown_balances(tab)[1] == "Bo | $26.66 | $6.66 | $20.00"
  })
}

test "a second press of Pay doesn't pay the owner who was left out" {
  play(() => {
    office = busy_week().office
    tab = office.open_tab("/payouts")
    tab.click(cys_box)
    tab.press_in("Pay $53.33 to 2 owners", "enter")
    wait(500ms)
    tab.press("enter")
    wait(1s)
    expect totals(office) == ["1: 53.33"] and not tab.is_checked(cys_box)

    tab.click(cys_box)
    tab.click("Pay $6.67 to 1 owner")
    expect totals(office) == ["2: 6.67", "1: 53.33"]
  })
}

test "an owner stays out while a night is recorded by the preview's link" {
  play(() => {
    office = busy_week().office
    tab = office.open_tab("/payouts")
    tab.click(cys_box)
    tab.click("Record Thu, Mar 4")
    tab.type("Visiting boats", "7")
    tab.click("Record the night")
    tab.back()
    expect not tab.is_checked(cys_box)
    tab.click("Pay $73.33 to 2 owners")
    expect totals(office) == ["1: 73.33"]
  })
}

test "the choices outlast a visit to another screen, but not a reload" {
  play(() => {
    tab = busy_week().office.open_tab("/payouts")
    tab.type(date_field, "2027-03-01")
    tab.click(cys_box)
    tab.click(css(".balances a", text: "Cy"))
    tab.click("Payouts")
    expect tab.value(date_field) == "2027-03-01" and tab.is_visible("Pay $13.33 to 2 owners")
    tab.reload()
    expect tab.value(date_field) == "2027-03-04" and tab.is_visible("Pay $60.00 to 3 owners")
  })
}

test "going Back to an earlier visit doesn't bring back its choices" {
  play(() => {
    tab = busy_week().office.open_tab("/payouts")
    for night in ["2027-03-02", "2027-03-01"] {
      tab.click(cys_box)
      tab.click("Desk")
      tab.click("Payouts")
      tab.type(date_field, night)
    }

    tab.type("Note for the owners (optional)", each("", "Spring"))
    tab.click("Desk")
    tab.click("Payouts")
    tab.type(date_field, "2027-03-03")
    tab.click(cys_box)
    for _ in 0..3 {
      tab.back()
      tab.back()
      expect tab.value(date_field) == "2027-03-03" and not tab.is_checked(cys_box)
    }
  })
}

test "a last night that wasn't chosen is last night whenever the screen is opened" {
  play(() => {
    tab = busy_week().office.open_tab("/payouts")
    tab.click(cys_box)
    tab.click("Desk")
    wait(16h)
    tab.click("Payouts")
    expect tab.value(date_field) == "2027-03-05" and not tab.is_checked(cys_box)
  })
}

test "the choices outlast a payout" {
  play(() => {
    tab = busy_week().office.open_tab("/payouts")
    tab.type(date_field, "2027-03-01")
    tab.click(cys_box)
    tab.click("Pay $13.33 to 2 owners")
    expect tab.value(date_field) == "2027-03-01"
    tab.type(date_field, "2027-03-04")
    expect tab.is_visible("Pay $40.00 to 2 owners")
    tab.reload()
    expect tab.is_visible("Pay $46.67 to 3 owners")
  })
}

test "a last night that's cleared has no preview, until the screen is opened again" {
  play(() => {
    tab = busy_week().office.open_tab("/payouts")
    if each(false, true) { tab.type(date_field, "2027-03-01") }
    tab.type(date_field, "")
    expect tab.value(date_field) == "" and tab.count(css(".dues")) == 0
    tab.click("Desk")
    tab.click("Payouts")
    expect tab.value(date_field) == "2027-03-04"
  })
}

test "midnight doesn't move the last night under an open screen, but a new sign-in then does" {
  play(() => {
    (office, (hal, hals_id)) = (busy_week().office, invited("Hal", :staff))
    wait(14h + 50m)
    tab = hal.open_tab("/payouts")
    tab.type("Note for the owners (optional)", "Spring")
    wait(20m)
    expect tab.value(date_field) == "2027-03-04"
    if each(false, true) { tab.type(date_field, "") }
    sign_in_again(tab, office, hals_id)
    expect tab.value(date_field) == "2027-03-05"
    expect tab.value("Note for the owners (optional)") == "Spring"
  })
}

// Ends Hal's session under his open screen, and has him sign in there.
fn sign_in_again(tab: BrowserTab, office: TestClient, hals_id: Text) {
  for is_disabled in [true, false] {
    office.send(Server.people.set_disabled(hals_id, is_disabled))
  }

  expect becomes_true(1m, () => tab.is_visible("Your session has ended."))
  sign_in_by_form(tab, "Hal", "a-password")
}

test "a new sign-in starts afresh, even with no reload" {
  play(() => {
    (office, (hal, hals_id)) = (busy_week().office, invited("Hal", :staff))
    tab = hal.open_tab("/payouts")
    tab.type(date_field, "2027-03-01")
    tab.click(cys_box)
    is_elsewhere = each(false, true)
    if is_elsewhere { tab.click("Desk") }
    sign_in_again(tab, office, hals_id)
    if is_elsewhere { tab.click("Payouts") }
    expect tab.value(date_field) == "2027-03-04" and tab.is_visible("Pay $60.00 to 3 owners")
  })
}

// ## Random sittings

// What the harbormaster has chosen on this tab, and each payout that he meant, as its last night
// and its owners. The tab's history has so many other visits to Payouts `behind` and `ahead`, with
// one other screen between each two.
data Sitting {
  office: TestClient,
  tab: BrowserTab,
  left_out: Set<Text> = Set(),
  last_day: Int = 4,
  meant: List<(Int, List<Text>)> = [],
  behind: Int = 0,
  ahead: Int = 0,
}

fn box_of(name: Str) -> Text { "Pay {name}, {email_of(name)}" }

fn any_of(edit rng: random.Rng, choices: [Text]) -> Text { choices[rng.below(choices.size)] }

fn Sitting.due(self) -> List<Text> {
  @office.send(Server.payouts.preview(march(@last_day))).dues.map(it => it.owner)
}

fn Sitting.toggle(edit self, name: Text, by_key: Bool) {
  if by_key { @tab.press_in(box_of(name), "space") } else { @tab.click(box_of(name)) }
  if @left_out.has(name) { _ = @left_out.swap_remove(name) } else { @left_out.add(name) }
}

fn Sitting.choose_night(edit self, day: Int) {
  @last_day = max(day, @meant.last()?.0 else 1)
  @tab.type(date_field, "{march(@last_day)}")
}

fn Sitting.press_pay(edit self, how: Str) {
  ticked = @due().filter(name => not @left_out.has(name))
  if ticked.is_empty() { return }
  button = css(".new-payout button")
  if how == "click" { @tab.click(button) } else { @tab.press_in(button, how) }
  @meant.push((@last_day, ticked))
}

// This makes the owners due again, so that the sitting can go on.
fn Sitting.cancel_last_payout(self) {
  for payment in @office.send(Server.payout_record.list(1)).payouts.first()?.payments else [] {
    if payment.cancellation is not none { continue }
    @tab.click("Cancel payment to {payment.email} in payout {@meant.size}")
    @tab.type("Tell them why", "Wrong account")
    @tab.press("enter")
    wait(1s)
  }
}

fn Sitting.visit(edit self, link: Str, goes_back: Bool) {
  @tab.click(link)
  wait(1s)
  if goes_back { @tab.back() } else { @tab.click("Payouts") }
  (@behind, @ahead) = (@behind + if goes_back { 0 } else { 1 }, 0)
}

// Goes to an earlier or a later visit, which may have been left with other choices.
fn Sitting.travel(edit self, by: Int) {
  for _ in 0..2 {
    if by < 0 { @tab.back() } else { @tab.forward() }
  }

  (@behind, @ahead) = (@behind + by, @ahead - by)
}

fn Sitting.reload(edit self) {
  @tab.reload()
  (@left_out, @last_day) = (Set(), 4)
}

fn Sitting.take_step(edit self, edit rng: random.Rng) {
  due = @due()
  match rng.below(18) {
    0..=2 if not due.is_empty() => @toggle(any_of(edit rng, due), by_key: rng.chance(0.5))
    3..=5 if not due.is_empty() => {
      fields = due.map(box_of) + [date_field, "Note for the owners (optional)"]
      @tab.press_in(
        any_of(edit rng, fields),
        any_of(edit rng, ["enter", "shift+enter", "ctrl+enter"]),
      )
    }
    6 => @choose_night(rng.between(1, 4))
    7..=8 if not due.is_empty() => @press_pay(any_of(edit rng, ["click", "enter", "space"]))
    9..=11 => {
      links = [css(".brand"), css(".balances a", text: "Cy"), "Logbook", "Your account"]
      @visit(any_of(edit rng, links), goes_back: rng.chance(0.3))
    }
    12..=13 if @behind > 0 => @travel(-1)
    14 if @ahead > 0 => @travel(1)
    15 => @reload()
    else => @cancel_last_payout()
  }
}

fn Sitting.compare(self) {
  made = @office.send(Server.payout_record.list(1)).payouts
  expect made.map(it => (Int(it.last_night.day), it.payments.map(payment => payment.owner)))
    == @meant.reversed()[..min(10, @meant.size)]
  expect @tab.value(date_field) == "{march(@last_day)}"
  for name in @due() {
    expect @tab.is_checked(box_of(name)) == not @left_out.has(name)
  }
}

test "only Pay makes a payout, and only the harbormaster changes who is in it" {
  set_time_limit(3m)
  seed = each(0..4)
  play(() => {
    office = busy_week().office
    var rng = random.new(u64(seed)), sitting = Sitting { office, tab: office.open_tab("/payouts") }
    for _ in 0..70 {
      sitting.take_step(edit rng)
      wait(1s)
      sitting.compare()
    }

    expect sitting.meant.any(it => it.1.size < 3)
  })
}
