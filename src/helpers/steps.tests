// What people do in a scene. `Server.FILE.NAME(…)` makes the call that the page would. A client's
// `send` sends it and returns the result, or fails as it would on the page. `post_call` returns the
// whole reply.
import calls { Edit, Seen }
import time { Date }
import server/scenarios { TestClient }
import ../../share/currency { Currency }
import ../../share/dates { Dates }
import ../../share/rebate { Boats, Fee, Terms }
import ../berths { Berth, Tenancy }
import ../decisions { Notice, Offer }
import ../harbor { Details }
import ../nights { Version }
import ../notices
import ../payouts { Proposal }
import ../state { Reason, Remark }
import ../trips { Trip }
import ./calendar { march }
import ./users { id_of, joined }

// ## Settings

// The guest dock takes six boats, and the owners get $20 of each overflow visitor's $40.
pub const usual_terms = Terms { capacity: 6, fee: 40.00, owners_percent: 50 }

pub fn set_terms(office: TestClient, terms: Terms, time_zone: Text = "UTC") {
  seen = office.send(Server.harbor.settings())
  changed = Details { ..seen, name: "Gull Cove", time_zone, terms }
  _ = office.send(Server.harbor.configure(Edit.of(seen, changed)))
}

pub fn set_fee(office: TestClient, fee: Fee) { set_terms(office, Terms { ..usual_terms, fee }) }

pub fn set_currency(office: TestClient, currency: Currency, terms: Terms = usual_terms) {
  seen = office.send(Server.harbor.settings())
  _ = office.send(Server.harbor.configure(Edit.of(seen, Details { ..seen, currency, terms })))
}

// ## Berths

// Has someone join, and gives them a berth. Their boat is named after them, as in "Ann's Boat".
pub fn owner(office: TestClient, name: Str, berth_name: Str) -> TestClient {
  client = joined(name)
  give_berth(office, name, berth_name)
  client
}

pub fn give_berth(office: TestClient, name: Str, berth_name: Str) {
  berth = Berth { name: berth_name, boat: "{name}'s Boat" }
  _ = office.send(Server.berths.assign(id_of(office, name), Edit.of(none, berth)))
}

pub fn move_berth(office: TestClient, name: Str, from: Str, to: Str) {
  boat: Text = "{name}'s Boat"
  change = Edit<Berth?>.of(Berth { name: from, boat }, Berth { name: to, boat })
  _ = office.send(Server.berths.assign(id_of(office, name), change))
}

// Someone's berth as the Berths screen shows it now.
pub fn tenancy_of(office: TestClient, name: Str) -> Seen<Tenancy> {
  owner_id = id_of(office, name)
  berth = office.send(Server.berths.residents()).first_where(it => it.id == owner_id)?.berth
  Seen.of(Tenancy { owner_id, berth })
}

pub fn release_berth(office: TestClient, name: Str) {
  office.send(Server.berths.release(tenancy_of(office, name)))
}

// ## Notices

// Hands in some nights in March, and returns the notice's id.
pub fn away(client: TestClient, first: Int, last: Int) -> Text {
  client.send(Server.notices.hand_in(march(first), march(last), ""))
}

pub fn trip_of(client: TestClient, id: Str) -> Trip {
  client.send(Server.notices.mine()).first_where(it => it.id == id) else panic("it's their trip")
}

// Gives a trip these dates, from a form that's up to date.
pub fn change_to(client: TestClient, id: Text, wanted: Dates) {
  _ = client.send(Server.notices.change_dates(id, Edit.of(trip_of(client, id).dates, wanted)))
}

pub fn as_seen(notice: Notice) -> Seen<Offer> {
  Seen.of(Offer { notice_id: notice.id, nights: notice.nights })
}

pub fn oldest_waiting(office: TestClient) -> Seen<Offer> {
  as_seen(office.send(Server.decisions.waiting())[0].notice)
}

pub fn accept_all(office: TestClient) {
  for waiting in office.send(Server.decisions.waiting()) {
    office.send(Server.decisions.accept(as_seen(waiting.notice)))
  }
}

pub fn return_oldest(office: TestClient, reason: Reason) {
  office.send(Server.decisions.send_back(oldest_waiting(office), reason))
}

// ## Nights

pub fn record_visitors(office: TestClient, day: Int, visitors: Boats) {
  office.send(Server.nights.record(march(day), visitors))
}

// A night as its sheet shows it now.
pub fn version_of(office: TestClient, date: Date) -> Seen<Version> {
  entry_count = office.send(Server.nights.sheet(date)).entries.size
  Seen.of(Version { date, entry_count, current_terms: office.send(Server.harbor.about()).terms })
}

// Corrects a night from a form that's up to date.
pub fn correct_visitors(
  office: TestClient,
  day: Int,
  visitors: Boats,
  uses_current_terms: Bool = false,
) {
  seen = version_of(office, march(day))
  warned_of = office.send(Server.nights.overpaid(march(day), visitors, uses_current_terms))
  office.send(Server.nights.correct(seen, visitors, uses_current_terms, warned_of))
}

// ## Payouts

pub fn proposal(office: TestClient, last_night: Date, without: [Text] = []) -> Seen<Proposal> {
  lines = office.send(Server.payouts.preview(last_night)).dues
  included = lines.filter(it => not without.has(it.owner))
  Seen.of(Proposal { last_night, amounts: Map.of(included, it => (it.owner_id, it.amount)) })
}

pub fn pay(office: TestClient, last_night: Date, without: [Text] = [], note: Remark = "") -> Int {
  office.send(Server.payouts.make(proposal(office, last_night, without), note))
}

pub fn cancel_payment(office: TestClient, number: Int, name: Str) {
  office.send(Server.payouts.cancel(number, id_of(office, name), "Wrong account"))
}
