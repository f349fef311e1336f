// Whom the payout form pays, and when. `busy_week` has the figures.
import random
import test_tabs { BrowserTab, css }
import server/scenarios { TestClient, becomes_true, checkpoint, wait }
import ./main { play }
import ./payout_record
import ./payouts
import ./people
import ./helpers/calendar { march }
import ./helpers/harbors { busy_week }
import ./helpers/readings { mail_counts, totals }
import ./helpers/users { email_of, invited, sign_in_by_form }

with scenarios, test_tabs

const cys_box = "Pay Cy, cy@example.com"
const date_field = "Last night to pay for"

test "Enter on an owner's checkbox pays nobody" {
  play(() => {
    office = busy_week().office
    tab = office.open_tab("/payouts")
    wait(1m)
    since = checkpoint()
    tab.press_in(cys_box, "enter")
    wait(1m)
    expect totals(office).is_empty() and mail_counts(since) == [0, 0, 0]
  })
}

test "a second press of Pay doesn't pay the owner who was left out" {
  play(() => {
    office = busy_week().office
    tab = office.open_tab("/payouts")
    tab.click(cys_box)
    tab.press_in("Pay $53.33 to 2 owners", "enter")
    wait(500ms)
    tab.press("enter")
    wait(1s)
    expect totals(office) == ["1: 53.33"] and not tab.is_checked(cys_box)

    tab.click(cys_box)
    tab.click("Pay $6.67 to 1 owner")
    expect totals(office) == ["2: 6.67", "1: 53.33"]
  })
}

test "an owner stays out while a night is recorded by the preview's link" {
  play(() => {
    office = busy_week().office
    tab = office.open_tab("/payouts")
    tab.click(cys_box)
    tab.click("Record Thu, Mar 4")
    tab.type("Visiting boats", "7")
    tab.click("Record the night")
    tab.back()
    expect not tab.is_checked(cys_box)
    tab.click("Pay $73.33 to 2 owners")
    expect totals(office) == ["1: 73.33"]
  })
}

test "the choices outlast a visit to another screen, but not a reload" {
  play(() => {
    tab = busy_week().office.open_tab("/payouts")
    tab.type(date_field, "2027-03-01")
    tab.click(cys_box)
    tab.click(css(".balances a", text: "Cy"))
    tab.click("Payouts")
    expect tab.value(date_field) == "2027-03-01" and tab.is_visible("Pay $13.33 to 2 owners")
    tab.reload()
    expect tab.value(date_field) == "2027-03-04" and tab.is_visible("Pay $60.00 to 3 owners")
  })
}

test "going Back to an earlier visit doesn't bring back its choices" {
  play(() => {
    tab = busy_week().office.open_tab("/payouts")
    for night in ["2027-03-02", "2027-03-01"] {
      tab.click(cys_box)
      tab.click("Desk")
      tab.click("Payouts")
      tab.type(date_field, night)
    }

    tab.type("Note for the owners (optional)", each("", "Spring"))
    tab.click("Desk")
    tab.click("Payouts")
    tab.type(date_field, "2027-03-03")
    tab.click(cys_box)
    for _ in 0..3 {
      tab.back()
      tab.back()
      expect tab.value(date_field) == "2027-03-03" and not tab.is_checked(cys_box)
    }
  })
}

test "a last night that wasn't chosen is last night whenever the screen is opened" {
  play(() => {
    tab = busy_week().office.open_tab("/payouts")
    tab.click(cys_box)
    tab.click("Desk")
    wait(16h)
    tab.click("Payouts")
    expect tab.value(date_field) == "2027-03-05" and not tab.is_checked(cys_box)
  })
}

test "a new sign-in starts afresh, even with no reload" {
  play(() => {
    (office, (hal, hals_id)) = (busy_week().office, invited("Hal", :staff))
    tab = hal.open_tab("/payouts")
    tab.type(date_field, "2027-03-01")
    tab.click(cys_box)
    is_elsewhere = each(false, true)
    if is_elsewhere { tab.click("Desk") }
    for is_disabled in [true, false] {
      office.send(Server.people.set_disabled(hals_id, is_disabled))
    }

    expect becomes_true(1m, () => tab.is_visible("Your session has ended."))
    sign_in_by_form(tab, "Hal", "a-password")
    if is_elsewhere { tab.click("Payouts") }
    expect tab.value(date_field) == "2027-03-04" and tab.is_visible("Pay $60.00 to 3 owners")
  })
}

// ## Random sittings

// What the harbormaster has chosen on this tab, and each payout that he meant, as its last night
// and its owners. The tab's history has so many other visits to Payouts `behind` and `ahead`, with
// one other screen between each two.
data Sitting {
  office: TestClient,
  tab: BrowserTab,
  left_out: Set<Text> = Set(),
  last_day: Int = 4,
  meant: List<(Int, List<Text>)> = [],
  behind: Int = 0,
  ahead: Int = 0,
}

fn box_of(name: Str) -> Text { "Pay {name}, {email_of(name)}" }

fn any_of(edit rng: random.Rng, choices: [Text]) -> Text { choices[rng.below(choices.size)] }

fn Sitting.due(self) -> List<Text> {
  @office.send(Server.payouts.preview(march(@last_day))).dues.map(it => it.owner)
}

fn Sitting.toggle(edit self, name: Text, by_key: Bool) {
  if by_key { @tab.press_in(box_of(name), "space") } else { @tab.click(box_of(name)) }
  if @left_out.has(name) { _ = @left_out.swap_remove(name) } else { @left_out.add(name) }
}

fn Sitting.choose_night(edit self, day: Int) {
  @last_day = max(day, @meant.last()?.0 else 1)
  @tab.type(date_field, "{march(@last_day)}")
}

fn Sitting.press_pay(edit self, how: Str) {
  ticked = @due().filter(name => not @left_out.has(name))
  if ticked.is_empty() { return }
  button = css(".new-payout button")
  if how == "click" { @tab.click(button) } else { @tab.press_in(button, how) }
  @meant.push((@last_day, ticked))
}

// This makes the owners due again, so that the sitting can go on.
fn Sitting.cancel_last_payout(self) {
  for payment in @office.send(Server.payout_record.list(1)).payouts.first()?.payments else [] {
    if payment.cancellation is not none { continue }
    @tab.click("Cancel payment to {payment.email} in payout {@meant.size}")
    @tab.type("Tell them why", "Wrong account")
    @tab.press("enter")
    wait(1s)
  }
}

fn Sitting.visit(edit self, link: Str, goes_back: Bool) {
  @tab.click(link)
  wait(1s)
  if goes_back { @tab.back() } else { @tab.click("Payouts") }
  (@behind, @ahead) = (@behind + if goes_back { 0 } else { 1 }, 0)
}

// Goes to an earlier or a later visit, which may have been left with other choices.
fn Sitting.travel(edit self, by: Int) {
  for _ in 0..2 {
    if by < 0 { @tab.back() } else { @tab.forward() }
  }

  (@behind, @ahead) = (@behind + by, @ahead - by)
}

fn Sitting.reload(edit self) {
  @tab.reload()
  (@left_out, @last_day) = (Set(), 4)
}

fn Sitting.take_step(edit self, edit rng: random.Rng) {
  due = @due()
  match rng.below(18) {
    0..=2 if not due.is_empty() => @toggle(any_of(edit rng, due), by_key: rng.chance(0.5))
    3..=5 if not due.is_empty() => {
      fields = due.map(box_of) + [date_field, "Note for the owners (optional)"]
      @tab.press_in(
        any_of(edit rng, fields),
        any_of(edit rng, ["enter", "shift+enter", "ctrl+enter"]),
      )
    }
    6 => @choose_night(rng.between(1, 4))
    7..=8 if not due.is_empty() => @press_pay(any_of(edit rng, ["click", "enter", "space"]))
    9..=11 => {
      links = [css(".brand"), css(".balances a", text: "Cy"), "Logbook", "Your account"]
      @visit(any_of(edit rng, links), goes_back: rng.chance(0.3))
    }
    12..=13 if @behind > 0 => @travel(-1)
    14 if @ahead > 0 => @travel(1)
    15 => @reload()
    else => @cancel_last_payout()
  }
}

fn Sitting.compare(self) {
  made = @office.send(Server.payout_record.list(1)).payouts
  expect made.map(it => (Int(it.last_night.day), it.payments.map(payment => payment.owner)))
    == @meant.reversed()[..min(10, @meant.size)]
  expect @tab.value(date_field) == "{march(@last_day)}"
  for name in @due() {
    expect @tab.is_checked(box_of(name)) == not @left_out.has(name)
  }
}

test "only Pay makes a payout, and only the harbormaster changes who is in it" {
  set_time_limit(3m)
  seed = each(0..4)
  play(() => {
    office = busy_week().office
    var rng = random.new(u64(seed)), sitting = Sitting { office, tab: office.open_tab("/payouts") }
    for _ in 0..70 {
      sitting.take_step(edit rng)
      wait(1s)
      sitting.compare()
    }

    expect sitting.meant.any(it => it.1.size < 3)
  })
}
