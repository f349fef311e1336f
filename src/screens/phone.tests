// Whether amounts can be read on a screen that's 390 pixels wide.
import calls { Edit }
import test_tabs { BrowserTab, css, open_blank_tab }
import server/scenarios { TestClient, move_clock }
import ../../share/currency { Currency }
import ../../share/rebate { Fee, Terms }
import ../account { UserName }
import ../main { play }
import ../nights
import ../notices
import ../helpers/calendar { in_march, march }
import ../helpers/steps {
  accept_all, away, change_to, correct_visitors, owner, pay, record_visitors, set_currency,
  set_terms,
}
import ../helpers/users { id_of, sign_in_by_form, signed_in }

with scenarios, test_tabs

fn phone_of(name: Str, language: Str = "en-US") -> BrowserTab {
  tab = open_blank_tab(browser: name)
  tab.set_language(language)
  tab.resize(390, 800)
  tab.visit("/")
  sign_in_by_form(tab, name, "a-password")
  tab
}

test "a month's amounts in kroner can be read" {
  set_time_limit(2m)
  play(() => {
    office = signed_in("admin")
    set_currency(office, :nok, Terms { capacity: 2, fee: 650.00, owners_percent: 75 })
    owners = ["Ann", "Bo", "Cy"].map(name => owner(office, name, name))
    for client in owners { _ = away(client, 1, 25) }
    accept_all(office)
    move_clock(24h * 25)
    for day in 1..=25 { record_visitors(office, day, 9) }

    (admins, anns) = (phone_of("admin"), phone_of("Ann"))
    for (tab, address, total, daily) in [
      (admins, "/logbook", "NOK 36,562.50", "1,462.50"),
      (admins, "/credits", "NOK 36,562.50", ""),
      (anns, "/nights", "NOK 12,187.50", "487.50"),
    ] {
      tab.visit(address)
      expect tab.texts(css(".stats .earned")) == [total]
      expect not tab.overflows_horizontally(css("html, .stats dd"))
      if daily == "" { continue }
      expect tab.count(css(".month > *", showing: daily)) == 25
      expect not tab.overflows_horizontally(css(".month > *, .month > * *:not(.word)"))
    }
  })
}

// ## Every screen, in every currency

const highest_terms = Terms { capacity: 0, fee: 10_000.00, owners_percent: 100 }

// It ends on March 15. Eleven owners were away, on nights whose rebates run from 0.11 to
// 110,000.00. Ann, who has a long name and a trip with gaps, is overpaid, and the others are due
// something.
fn rich_harbor(currency: Currency) -> TestClient {
  office = signed_in("admin")
  set_currency(office, currency)
  ann = owner(office, "Ann", "A1")
  long_name = Edit<UserName>.of("Ann", "Annabella Featherstonehaugh-Cholmondeley")
  _ = ann.send(Server.account.rename(long_name))
  id = away(ann, 1, 16)
  for i in 0..10 { _ = away(owner(office, "Owner{i}", "B{i}"), 1, 16) }
  accept_all(office)
  change_to(ann, id, in_march(1, 31))
  ann.send(Server.notices.withdraw(id, [19, 22, 25, 28].map(march)))

  fees: [Fee] = [0.01, 4.00, 40.00, 650.00, 4_000.00]
  for day in 1..=14 {
    set_terms(office, Terms { ..highest_terms, fee: fees.get(day - 1) else highest_terms.fee })
    move_clock(24h)
    record_visitors(office, day, 999)
  }

  _ = pay(office, march(14), without: List.filled_by(10, i => "Owner{i}"))
  correct_visitors(office, 14, 0)
  office
}

// None of these holds an amount itself. Words for screen readers and a field's text are cut off on
// purpose, and a table reaches a little past whatever it's in.
const unmeasured = ".word, .sr-only, thead, thead *, input, select, option, :has(.data-table)"

fn has_amount(text: Str) -> Bool {
  bytes = text.bytes
  for i in 2..bytes.size {
    if bytes[i - 2].is_digit() and bytes[i - 1] is '.' | ',' and bytes[i].is_digit() { return true }
  }

  false
}

// Nothing is wider than its place, and no amount lies over other text.
fn expect_readable(tab: BrowserTab, part: Str = "main") {
  expect not tab.overflows_horizontally(css("html, dialog, {part} :not({unmeasured})"))
  pieces = css("{part} :not(:empty, :has(*), {unmeasured})")
  (texts, boxes) = (tab.texts(pieces), tab.bounding_boxes(pieces))
  for i, text in texts {
    if has_amount(text) {
      expect (text, boxes.count(it => it.overlaps(boxes[i]))) == (text, 1)
    }
  }
}

test "no amount is cut off or overprinted, on any screen and in any currency" {
  set_time_limit(5m)
  cases = Currency.all.map(it => (it, "en-US")) + [(Currency.usd, "fr"), (Currency.nok, "de-CH")]
  (currency, language) = cases[each(0..12)]
  play(() => {
    anns_id = id_of(rich_harbor(currency), "Ann")
    office = phone_of("admin", language)
    for screen in ["desk", "logbook", "credits", "credits/{anns_id}", "settings", "payouts"] {
      office.visit("/{screen}")
      expect_readable(office)
    }

    office.click("Cancel payment to ann@example.com in payout 1")
    expect_readable(office, "dialog")
    office.visit("/logbook/2027-03-13")
    expect_readable(office)
    office.click("Correct")
    office.type("Visiting boats", "1")
    expect_readable(office, "dialog")

    ann = phone_of("Ann", language)
    expect_readable(ann)
    expect ann.texts(css(".day.earned small"))[..4].all(it => has_amount(it))
    ann.click("My credit")
    expect_readable(ann)
    ann.click(css("tbody tr:first-child button"))
    expect_readable(ann, "dialog")
  })
}

test "amounts in the millions can be read too" {
  set_time_limit(5m)
  play(() => {
    office = signed_in("admin")
    set_currency(office, :nok, highest_terms)
    nights = march(1).through(march(1).plus_days(100) else never)
    for i in 0..100 {
      _ = owner(office, "Owner{i}", "B{i}").send(Server.notices.hand_in(nights[0], nights[100], ""))
    }

    accept_all(office)
    move_clock(24h * 101)
    office_later = signed_in("admin")
    for night in nights { office_later.send(Server.nights.record(night, 999)) }
    _ = pay(office_later, nights[100], without: List.filled_by(98, i => "Owner{i + 2}"))

    tab = phone_of("admin")
    for screen in ["logbook", "logbook/{nights[0]}", "credits", "payouts"] {
      tab.visit("/{screen}")
      expect_readable(tab)
    }

    tab.click(css(".balances a", text: "Owner0"))
    expect_readable(tab)

    // A cell has room for its heading and one line, so no amount is broken over two.
    expect tab.bounding_boxes(css("td", showing: "NOK")).all(it => it.height < 50)
  })
}
