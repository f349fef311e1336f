// What a scene reads back, in a form that's short to compare.
import test_tabs { BrowserTab, css }
import time { Date }
import server/scenarios { Checkpoint, TestClient }
import ../balances
import ../decisions
import ../nights
import ../notices
import ../payout_record
import ../payouts
import ./calendar { march }
import ./users { email_of }

// ## From the server

// The days of the month that are still on each of someone's notices.
pub fn days_away(client: TestClient) -> List<List<Int>> {
  client.send(Server.notices.mine()).map(notice => notice.nights.map(night => Int(night.day)))
}

// As in "10 11 12".
pub fn days(nights: [Date]) -> Text { nights.map(it => "{it.day}").join(" ") }

// As in "12 to 15: accepted 12 13, waiting 14 15".
pub fn listed(client: TestClient) -> List<Text> {
  client.send(Server.notices.mine()).map(trip => {
    accepted = trip.nights.filter(night => not trip.waiting.has(night))
    parts = [("accepted", days(accepted)), ("waiting", days(trip.waiting))]
      .filter(it => it.1 != "")
      .map(it => "{it.0} {it.1}")
    "{trip.dates.first.day} to {trip.dates.last.day}: {parts.join(", ")}"
  })
}

// The nights that the desk asks about, as in "Ann 15 16".
pub fn asked(office: TestClient) -> List<Text> {
  office.send(Server.decisions.waiting()).map(it => "{it.owner} {days(it.notice.nights)}")
}

// Each owner's share of a night in March, as in "Ann 6.67".
pub fn shares_on(office: TestClient, day: Int) -> List<Text> {
  recorded = office.send(Server.nights.sheet(march(day)))
  shares = recorded.tally?.shares() else []
  List.filled_by(shares.size, place => "{recorded.away[place].owner} {shares[place]}")
}

// Each owner's balance, as in "Ann 26.67".
pub fn listed_balances(office: TestClient) -> List<Text> {
  office.send(Server.balances.all()).map(it => "{it.owner} {it.balance}").sorted()
}

// Each line of a preview, as in "Ann 6.67".
pub fn dues(office: TestClient, last_night: Date) -> List<Text> {
  office.send(Server.payouts.preview(last_night)).dues.map(it => "{it.owner} {it.amount}")
}

// Each payout on the first page, as in "1: 53.33".
pub fn totals(office: TestClient) -> List<Text> {
  office.send(Server.payout_record.list(1)).payouts.map(it => "{it.number}: {it.total}")
}

// ## From the downloads and the mail

fn sheet_rows(office: TestClient, path: Str) -> List<Text> {
  office.get("/downloads/{path}").body.replace("\"", "").lines().map(it => Text(it))
}

pub fn credit_rows(office: TestClient) -> List<Text> { sheet_rows(office, "credits/2027") }

pub fn payout_rows(office: TestClient, number: Int) -> List<Text> {
  sheet_rows(office, "payouts/{number}")
}

// How many mails Ann, Bo and Cy have each been sent.
pub fn mail_counts(since: Checkpoint) -> List<Int> {
  ["Ann", "Bo", "Cy"].map(name => Int(since.outgoing_calls("MAIL {email_of(name)}").size))
}

// The subject of each mail that they've been sent.
pub fn mail_subjects(since: Checkpoint, name: Str) -> List<Text> {
  since.outgoing_calls("MAIL {email_of(name)}").map(it => it.header("subject"))
}

// ## From the page

// The rows of the tables in that part of the page, as in "Ann | A1 | $6.67".
pub fn table_rows(tab: BrowserTab, columns: Int, part: Str = "main") -> List<Text> {
  tab.texts(css("{part} tbody td")).chunks(columns).map(row => row.join(" | "))
}

// All that an owner's list says of their current trips.
pub fn list_texts(tab: BrowserTab) -> List<Text> {
  tab.texts(css(".current strong, .current .badge, .current small, .current .earned"))
}

// How many boats the picture has in how many slips: at the guest dock, in vacated berths, and
// without a berth.
pub fn drawn_boats(tab: BrowserTab) -> List<Text> {
  rows = [
    (css(".guest svg"), css(".guest .slip")),
    (css(".vacated svg"), css(".vacated .slip")),
    (css(".adrift svg"), css(".adrift .slip")),
  ]
  rows.map(((boats, slips)) => "{tab.count(boats)} of {tab.count(slips)}")
}
