// These tests break each rule in rules.stet and invariants.stet on purpose. The mutations never do,
// so nothing else would notice if a rule were weakened or removed.
import ./helpers/calendar { march }

const terms = Terms { capacity: 6, fee: 40.00, owners_percent: 50 }
const earlier_terms = Terms { ..terms, fee: 30.00 }

const gull_cove = Settings {
  name: "Gull Cove",
  time_zone: "UTC",
  currency: :usd,
  first_terms: terms,
}

const petrel = Berth { name: "A1", boat: "Petrel" }

fn day(of_march: Int) -> DayNumber { march(of_march).day_number() }

// It's March 3.
fn now() -> Moment { march(3).start_of_day() + 9h }

// Ann has berth A1, and has handed in March 3. Her earlier notice, for March 1, was accepted, and
// that night is recorded. The fee has gone up since.
fn sample_state() -> State {
  var sample = State { settings: gull_cove }
  sample.berths.insert("ann", petrel)
  sample.notices.insert("1", notice_by("ann", now() - 24h))
  sample.absences.insert((day(3), "1"), absence_of("ann"))
  sample.notices.insert("0", notice_by("ann", now() - 72h))
  decide(edit sample, "0", "hal", :accepted)
  sample.absences.insert((day(1), "0"), Absence { ..absence_of("ann"), is_accepted: true })
  sample.nights.insert(day(1), Night { entry: first_entry() })
  sample
}

fn first_entry() -> Entry {
  Entry { ..entry_by("hal", 9, at: now() - 30h), terms: earlier_terms }
}

fn notice_by(owner_id: Str, handed_in_at: Moment = now()) -> Private<Notice> {
  request = Request { first: march(1), last: march(9), remark: "", handed_in_at }
  Private(owner_id, Notice { request })
}

fn entry_by(by: Str, visitors: Boats, at: Moment = now()) -> Entry {
  Entry { visitors, terms, signature: Signature { by, at } }
}

fn by_hal() -> Signature { Signature { by: "hal", at: now() } }

fn absence_of(owner_id: Str) -> Absence { Absence { owner_id, berth: "A1" } }

// Adds a notice for one night, without any of the mutation's checks.
fn force_notice(edit db: State, owner_id: Str, night: Int) {
  db.notices.insert("2", notice_by(owner_id))
  db.absences.insert((day(night), "2"), absence_of(owner_id))
}

// Returns the rule that this edit breaks, or "" if it's allowed. Hal is the harbormaster.
fn broken_rule(user_id: Str, make_edit: fn(edit State)) -> Text {
  broken_rule_in(sample_state(), user_id, make_edit)
}

fn broken_rule_in(before: State, user_id: Str, make_edit: fn(edit State)) -> Text {
  broken_rule_at(now(), before, user_id, make_edit)
}

fn broken_rule_at(at: Moment, before: State, user_id: Str, make_edit: fn(edit State)) -> Text {
  role = if user_id == "hal" { Role.staff } else { Role.member }
  var after = copy before, tx = saved_state.fake_tx(user_id, at, role.rank())
  make_edit(edit after)
  saved_state.run_rules(before, after, edit tx)
  if tx.broken_rule is some(rule) { "{rule.text()}" } else { "" }
}

test "only a harbormaster can set someone else's name" {
  expect broken_rule(each("ann", "hal"), db => db.names.put("ann", "Ann")) == ""
  expect broken_rule("bo", db => db.names.put("ann", "Ann")).contains("someone else's name")
}

test "only a harbormaster gives out berths" {
  expect broken_rule("hal", db => db.berths.remove("ann")) == ""
  expect broken_rule("ann", db => db.berths.remove("ann")).contains("gives out berths")
  tern = Berth { name: "A2", boat: "Tern" }
  expect broken_rule("bo", db => db.berths.put("bo", tern)).contains("gives out berths")
}

test "only a harbormaster changes the settings" {
  settings = Settings { ..gull_cove, name: "Tern Bay" }
  expect broken_rule("hal", db => db.settings = settings) == ""
  expect broken_rule("ann", db => db.settings = settings).contains("changes the settings")
}

test "credit that has been earned keeps its currency" {
  in_kronor = Settings { ..gull_cove, currency: :sek }
  expect broken_rule("hal", db => db.settings = in_kronor)
    == "credit that has been earned keeps its currency"

  // Only a night's latest entry counts.
  var before = sample_state()
  record_with(edit before, 1, terms)
  expect broken_rule_in(before, "hal", db => db.settings = in_kronor) == ""
}

const history_rule = "a harbormaster signs each change of terms, and none is lost"

fn new_terms(signature: Signature = by_hal()) -> TermsChange {
  TermsChange { terms: earlier_terms, first_night: day(3), signature }
}

test "a harbormaster signs each change of terms" {
  expect broken_rule("hal", db => db.terms_changes.put(0, new_terms())) == ""
  for signature in [Signature { ..by_hal(), by: "ann" }, Signature { ..by_hal(), at: now() - 1s }] {
    expect broken_rule(each("ann", "hal"), db => db.terms_changes.put(0, new_terms(signature)))
      == history_rule
  }

  signed = Settings { ..gull_cove, first_signature: by_hal() }
  expect broken_rule_in(State {}, "hal", db => db.settings = signed) == ""
  expect broken_rule_in(State {}, "hal", db => db.settings = gull_cove) == history_rule
}

test "new terms apply from the night of the date on which they're saved" {
  rule = "new terms apply from the night of the date on which they're saved"
  expect change_terms_from(3, "UTC") == "" and change_terms_from(each(2, 4), "UTC") == rule
  expect change_terms_from(2, "Pacific/Honolulu") == ""
  expect change_terms_from(3, "Pacific/Honolulu") == rule
}

fn change_terms_from(night: Int, time_zone: Text) -> Text {
  broken_rule("hal", db => {
    db.settings = Settings { ..gull_cove, time_zone }
    db.terms_changes.put(0, TermsChange { ..new_terms(), first_night: day(night) })
  })
}

test "no terms are rewritten, removed or put out of order" {
  var before = sample_state()
  before.terms_changes.insert(0, new_terms(Signature { by: "ida", at: now() - 1h }))
  expect broken_rule_in(before, "hal", db => db.terms_changes.put(1, new_terms())) == ""
  expect broken_rule_in(before, "hal", db => db.terms_changes.put(each(-1, 0, 2), new_terms()))
    == history_rule
  expect broken_rule_in(before, "hal", db => db.terms_changes.remove(0)) == history_rule
  for settings in [
    none,
    some(Settings { ..gull_cove, first_terms: earlier_terms }),
    some(Settings { ..gull_cove, first_signature: by_hal() }),
  ] {
    expect broken_rule("hal", db => db.settings = settings) == history_rule
  }
}

test "a notice isn't forged, backdated, changed or deleted" {
  rule = "a notice stays as its owner handed it in"
  expect broken_rule("ann", db => db.notices.put("2", notice_by("ann"))) == ""
  expect broken_rule("hal", db => db.notices.put("2", notice_by("ann"))) == rule
  expect broken_rule("ann", db => db.notices.put("2", notice_by("ann", now() - 1s))) == rule
  expect broken_rule(each("ann", "hal"), db => db.notices.put("1", notice_by("ann"))) == rule
  expect broken_rule("hal", db => db.notices.put("1", notice_by("hal", now() - 24h))) == rule
  expect broken_rule(each("ann", "hal"), db => db.notices.remove("1")) == rule
}

// Adds a notice that changes a trip from March 3 to 5, to March 1 to 9.
fn add_change(edit db: State, id: Text, owner_id: Str, trip_id: Text) {
  change = DateChange { trip_id, earlier: Dates { first: march(3), last: march(5) } }
  request = Request { ..contents(notice_by(owner_id)).request, change }
  db.notices.insert(id, Private(owner_id, Notice { request }))
}

test "only its owner adds to a trip" {
  rule = "only its owner adds to a trip"
  var before = sample_state()
  add_change(edit before, "2", "ann", "1")
  expect broken_rule_in(before, "ann", db => add_change(edit db, "3", "ann", "1")) == ""
  expect broken_rule_in(before, "ann", db => add_change(edit db, "3", "ann", each("2", "3", "9")))
    == rule
  other = each("bo", "hal")
  expect broken_rule_in(before, other, db => add_change(edit db, "3", other, "1")) == rule
}

test "a new notice goes to the back of the queue" {
  expect broken_rule("ann", db => db.notices.put(each("10", "2"), notice_by("ann"))) == ""
  expect broken_rule("ann", db => db.notices.put(each("", "05"), notice_by("ann")))
    == "a new notice goes to the back of the queue"
}

test "an owner's notices in a year are limited" {
  rule = "an owner's notices in a year are limited"
  expect add_one_more("bo", 1999, now()) == "" and add_one_more("bo", 2000, now()) == rule
  expect add_one_more("bo", 2000, now() - 24h * 365 + 1s) == rule
  expect add_one_more("bo", 2000, now() - 24h * 365) == ""
  expect add_one_more("cy", 2000, now()) == ""
}

// Bo already has `count` notices.
fn add_one_more(owner_id: Str, count: Int, handed_in_at: Moment) -> Text {
  var before = sample_state()
  for number in 0..count {
    before.notices.insert("1-{number}", notice_by("bo", handed_in_at))
  }

  broken_rule_in(before, owner_id, db => db.notices.insert("2", notice_by(owner_id)))
}

test "no owner adds or withdraws another's nights" {
  rule = "no owner adds or withdraws another's nights"
  expect broken_rule("ann", db => db.absences.remove((day(3), "1"))) == ""
  expect broken_rule("bo", db => db.absences.remove((day(3), "1"))) == rule
  expect broken_rule("bo", db => db.absences.put((day(4), "1"), absence_of("ann"))) == rule
  expect broken_rule("hal", db => db.absences.put((day(3), "1"), absence_of("bo"))) == rule
}

test "no night is lost without a reason" {
  expect lose_anns_night(_ => {}) == "no night is lost without a reason"
  expect lose_anns_night(db => mark_struck(edit db, "1", 4)) == "no night is lost without a reason"
  expect lose_anns_night(db => mark_struck(edit db, "1", 3)) == ""
  expect lose_anns_night(db => decide(edit db, "1", "hal", :returned("No.")))
    == "no night is lost without a reason"
  expect lose_anns_night(mark_returned) == ""
  expect lose_anns_night(db => db.berths.remove("ann")) == "no night is lost without a reason"
  expect lose_anns_night(db => mark_released(edit db, 3)) == ""
}

fn mark_returned(edit db: State) {
  decide(edit db, "1", "hal", :returned("No."))
  db.losses.put((day(3), "1"), :returned)
}

fn mark_released(edit db: State, night: Int, signature: Signature = by_hal()) {
  db.berths.remove("ann")
  db.losses.put((day(night), "1"), :released(signature))
}

const loss_rule = "a loss is saved as it happens, and for good"

test "a night is only saved as returned by the return that takes it" {
  expect lose_anns_night(db => db.losses.put((day(3), "1"), :returned)) == loss_rule
  expect broken_rule("hal", mark_returned) == loss_rule

  // The notice asked for March 4, but no longer has it.
  expect lose_anns_night(db => {
    mark_returned(edit db)
    db.losses.put((day(4), "1"), :returned)
  }) == loss_rule

  var before = sample_state()
  mark_returned(edit before)
  before.absences.remove((day(3), "1"))
  expect broken_rule_in(before, each("ann", "hal"), db => db.losses.remove((day(3), "1")))
    == loss_rule
}

test "a night is only saved as released by whoever releases its berth" {
  expect lose_anns_night(db => db.losses.put((day(3), "1"), :released(by_hal()))) == loss_rule
  for forged in [Signature { ..by_hal(), by: "ida" }, Signature { ..by_hal(), at: now() - 1s }] {
    expect lose_anns_night(db => mark_released(edit db, 3, forged)) == loss_rule
  }
}

test "releasing a berth takes no night that has passed" {
  var before = sample_state()
  before.absences.insert((day(2), "1"), absence_of("ann"))
  expect broken_rule_in(before, "hal", db => {
    mark_released(edit db, 2)
    db.absences.remove((day(2), "1"))
  }) == loss_rule
}

fn lose_anns_night(give_reason: fn(edit State)) -> Text {
  broken_rule("hal", db => {
    give_reason(edit db)
    db.absences.remove((day(3), "1"))
  })
}

test "a night only comes with a new notice" {
  expect broken_rule("ann", db => db.absences.put((day(4), each("1", "2")), absence_of("ann")))
    == "a night only comes with a new notice"
}

test "a night is handed in before it has passed, for its owner's berth" {
  expect broken_rule("ann", db => force_notice(edit db, "ann", 4)) == ""
  expect broken_rule("ann", db => force_notice(edit db, "ann", 2)).contains("before it has passed")
  expect broken_rule("bo", db => force_notice(edit db, "bo", 4)).contains("its owner's berth")
}

fn decide(edit db: State, id: Str, by: Str, verdict: Verdict, at: Moment = now()) {
  stored = db.notices.get(id) else panic("the sample has that notice")
  decision = Decision { verdict, signature: Signature { by, at } }
  db.notices.put(id, Private(stored.owner, Notice { ..contents(stored), decision }))
}

fn accept_anns(edit db: State) {
  decide(edit db, "1", "hal", :accepted)
  db.absences.put((day(3), "1"), Absence { ..absence_of("ann"), is_accepted: true })
}

test "a harbormaster decides a notice, once" {
  rule = "a harbormaster decides a notice, once"
  expect broken_rule("hal", accept_anns) == ""
  expect broken_rule("hal", db => decide(edit db, "1", "bo", :accepted)) == rule
  expect broken_rule("hal", db => decide(edit db, "1", "hal", :accepted, at: now() - 1s)) == rule
  expect broken_rule("ann", db => decide(edit db, "1", "ann", :accepted))
    == "a notice stays as its owner handed it in"
  expect broken_rule("hal", db => decide(edit db, "0", "hal", :returned("No."))) == rule
}

test "a harbormaster accepts nights, but not their own" {
  rule = "a harbormaster accepts nights, but not their own"
  anns = Absence { ..absence_of("ann"), is_accepted: true }
  hals = Absence { owner_id: "hal", berth: "A9", is_accepted: true }
  expect broken_rule("hal", accept_anns) == ""
  expect broken_rule("ann", db => db.absences.put((day(3), "1"), anns)) == rule
  expect broken_rule("hal", db => db.absences.put((day(3), "2"), hals)) == rule
}

test "who was away can't change once a night is recorded" {
  rule = "who was away can't change once a night is recorded"
  expect broken_rule("ann", db => db.absences.remove((day(1), "0"))) == rule
  expect broken_rule("hal", db => {
    mark_struck(edit db, "0", 1)
    db.absences.remove((day(1), "0"))
  }) == rule

  expect broken_rule("hal", db => db.absences.put((day(1), "0"), absence_of("ann"))) == rule
}

test "a night isn't recorded early, or while a notice waits" {
  rule = "a night isn't recorded early, or while a notice waits"
  expect record_at(2, now()) == ""
  expect record_at(each(3, 4), now() + 14h) == rule

  // Nobody is waiting for March 4.
  five_pm = march(4).start_of_day() + 17h
  expect record_at(4, five_pm - 1ms) == rule and record_at(4, five_pm) == ""
  expect record_at(4, five_pm - 1h - 1ms, "Europe/Oslo") == rule
  expect record_at(4, five_pm - 1h, "Europe/Oslo") == ""
}

fn record_at(night: Int, at: Moment, time_zone: Text = "UTC") -> Text {
  before = State { ..sample_state(), settings: Settings { ..gull_cove, time_zone } }
  entry = entry_by("hal", 9, at)
  broken_rule_at(at, before, "hal", db => db.nights.put(day(night), Night { entry }))
}

test "a harbormaster signs each entry, and none is lost" {
  rule = "a harbormaster signs each entry, and none is lost"
  corrected = Night { entry: entry_by("hal", 2), replaced: [first_entry()] }
  expect broken_rule("hal", db => db.nights.put(day(1), corrected)) == ""
  expect broken_rule("hal", db => db.nights.put(day(1), Night { entry: corrected.entry })) == rule
  expect broken_rule("hal", db => db.nights.remove(day(1))) == rule
  anns = Night { entry: entry_by("ann", 99) }
  expect broken_rule(each("ann", "hal"), db => db.nights.put(day(2), anns)) == rule
  backdated = Night { entry: entry_by("hal", 9, at: now() - 1s) }
  expect broken_rule("hal", db => db.nights.put(day(2), backdated)) == rule
}

fn record_with(edit db: State, night: Int, its_terms: Terms) {
  entry = Entry { ..entry_by("hal", 2), terms: its_terms }
  replaced = db.nights.get(day(night))?.entries() else []
  db.nights.put(day(night), Night { entry, replaced })
}

const terms_rule =
  "a night is recorded with its date's terms, and corrected with its own or today's"

test "terms that were saved after a night are only for correcting it" {
  var before = sample_state()
  (dearer, dearest) = (Terms { ..terms, fee: 60.00 }, Terms { ..terms, fee: 80.00 })
  before.terms_changes.insert(0, TermsChange { ..new_terms(), terms: dearer, first_night: day(2) })
  before.terms_changes.insert(1, TermsChange { ..new_terms(), terms: dearest })
  expect broken_rule_in(before, "hal", db => record_with(edit db, 2, dearer)) == ""
  expect broken_rule_in(before, "hal", db => record_with(edit db, 2, each(terms, dearest)))
    == terms_rule
  expect broken_rule_in(before, "hal", db => record_with(edit db, 1, dearest)) == ""
  expect broken_rule_in(before, "hal", db => record_with(edit db, 1, dearer)) == terms_rule
}

test "no entry has made-up terms, or another night's" {
  rule = terms_rule
  expect broken_rule("hal", db => record_with(edit db, each(1, 2), terms)) == ""
  expect broken_rule("hal", db => record_with(edit db, 1, earlier_terms)) == ""
  expect broken_rule("hal", db => record_with(edit db, 2, earlier_terms)) == rule
  for made_up in [
    Terms { ..terms, capacity: 0 },
    Terms { ..terms, fee: 40.01 },
    Terms { ..earlier_terms, owners_percent: 100 },
  ] {
    expect broken_rule("hal", db => record_with(edit db, 1, made_up)) == rule
    expect broken_rule("hal", db => record_with(edit db, 2, made_up)) == rule
  }

  // A harbor that hasn't been set up has no terms.
  expect broken_rule_in(State {}, "hal", db => record_with(edit db, 2, terms)) == rule
}

// ## A harbormaster's own nights

// Hal has a notice of his own too, for one night.
fn with_hal_away(night: Int, is_accepted: Bool) -> State {
  var sample = sample_state()
  sample.notices.insert("2", notice_by("hal"))
  if is_accepted { decide(edit sample, "2", "ida", :accepted) }
  sample.absences.insert((day(night), "2"), Absence { owner_id: "hal", berth: "H1", is_accepted })
  sample
}

test "nobody records or corrects a night that they share in" {
  rule = "nobody records or corrects a night that they share in"
  for (night, other_night) in [(1, 2), (2, 1)] {
    before = with_hal_away(night, is_accepted: true)
    expect broken_rule_in(before, "hal", db => record_with(edit db, night, terms)) == rule
    expect broken_rule_in(before, "hal", db => record_with(edit db, other_night, terms)) == ""
  }
}

test "nobody strikes another owner from a night that they share in" {
  rule = "nobody strikes another owner from a night that they share in"
  is_accepted = each(true, false)
  expect strike_march_3(with_hal_away(3, is_accepted), "1") == rule
  expect strike_march_3(with_hal_away(3, is_accepted), "2") == ""
  expect strike_march_3(with_hal_away(4, is_accepted), "1") == ""
}

fn strike_march_3(before: State, id: Str) -> Text {
  broken_rule_in(before, "hal", db => {
    mark_struck(edit db, id, 3)
    db.absences.remove((day(3), id))
  })
}

// ## Payouts
// Ann earned $15.00 on March 1.

const payout_rule = "a harbormaster signs each payout, and none is changed or lost"
const dues_rule = "a payout pays someone, and each just what's due"

fn payout_of(amount: Amount, last_night: Int = 1, owner_id: Text = "ann") -> Payout {
  var payments = Map<Text, Payment>()
  payments[owner_id] = Payment { name: "Ann", email: "ann@example.com", amount }
  Payout { last_night: day(last_night), note: "", author: "Hal", signature: by_hal(), payments }
}

fn with_payout(payout: Payout) -> State {
  var sample = sample_state()
  sample.payouts.insert(1, payout)
  sample
}

test "a harbormaster signs each payout, and gives it the next number" {
  payout = payout_of(15.00)
  expect broken_rule("hal", db => db.payouts.put(1, payout)) == ""
  expect broken_rule("hal", db => db.payouts.put(each(0, 2), payout)) == payout_rule
  for signature in [Signature { ..by_hal(), by: "bo" }, Signature { ..by_hal(), at: now() - 1s }] {
    expect broken_rule(each("bo", "hal"), db => db.payouts.put(1, Payout { ..payout, signature }))
      == payout_rule
  }
}

test "a payout isn't changed or removed" {
  payout = payout_of(10.00)
  before = with_payout(payout)
  expect broken_rule_in(before, "hal", db => db.payouts.remove(1)) == payout_rule
  for changed in [
    payout_of(5.00),
    payout_of(10.00, last_night: 2),
    payout_of(10.00, owner_id: "bo"),
    Payout { ..payout, payments: Map() },
    Payout { ..payout, note: "Spring" },
    Payout { ..payout, author: "Ida" },
    Payout { ..payout, signature: Signature { ..by_hal(), by: "ida" } },
  ] {
    expect broken_rule_in(before, "hal", db => db.payouts.put(1, changed)) == payout_rule
  }
}

test "a payout's last night has passed, and isn't before the previous one's" {
  rule = "a payout's last night has passed, and isn't before the previous one's"
  before = with_payout(payout_of(10.00, last_night: 2))
  for (night, broken) in [(1, rule), (2, ""), (3, rule)] {
    expect broken_rule_in(before, "hal", db => db.payouts.put(2, payout_of(5.00, night))) == broken
  }
}

test "a payout pays someone, and each just what's due" {
  for payout in [
    payout_of(14.99),
    payout_of(15.01),
    payout_of(15.00, owner_id: "bo"),
    Payout { ..payout_of(15.00), last_night: day(1) - 1 },
    Payout { ..payout_of(15.00), payments: Map() },
  ] {
    expect broken_rule("hal", db => db.payouts.put(1, payout)) == dues_rule
  }

  paid = with_payout(payout_of(15.00))
  expect broken_rule_in(paid, "hal", db => db.payouts.put(2, payout_of(15.00))) == dues_rule
}

test "a payout keeps its currency, even once no night has a rebate" {
  var before = with_payout(payout_of(15.00))
  record_with(edit before, 1, terms)
  expect broken_rule_in(before, "hal", db => db.settings = Settings { ..gull_cove, currency: :sek })
    == "a payout keeps its currency"
}

fn bounced() -> Cancellation {
  Cancellation { reason: "Wrong account", author: "Hal", signature: by_hal() }
}

fn canceled(payout: Payout, cancellation: Cancellation? = bounced()) -> Payout {
  var changed = copy payout
  for id in payout.payments.keys() { changed.payments[id].cancellation = cancellation }
  changed
}

test "a harbormaster cancels a payment, once" {
  rule = "a harbormaster cancels a payment, once"
  payout = payout_of(15.00)
  before = with_payout(payout)
  expect broken_rule_in(before, "hal", db => db.payouts.put(1, canceled(payout))) == ""
  expect broken_rule("hal", db => db.payouts.put(1, canceled(payout))) == rule
  for signature in [Signature { ..by_hal(), by: "bo" }, Signature { ..by_hal(), at: now() - 1s }] {
    forged = canceled(payout, Cancellation { ..bounced(), signature })
    expect broken_rule_in(before, each("bo", "hal"), db => db.payouts.put(1, forged)) == rule
  }

  // It's final, and the amount is then due again.
  after = with_payout(canceled(payout))
  for other in [none, some(Cancellation { ..bounced(), reason: "No such bank" })] {
    expect broken_rule_in(after, "hal", db => db.payouts.put(1, canceled(payout, other))) == rule
  }

  expect broken_rule_in(after, "hal", db => db.payouts.put(2, payout)) == ""
}

test "nobody makes or cancels a payment to themselves" {
  rule = "nobody makes or cancels a payment to themselves"
  hals = payout_of(15.00, owner_id: "hal")
  before = with_hal_away(1, is_accepted: true)
  expect broken_rule_in(before, "hal", db => db.payouts.put(1, payout_of(15.00))) == ""
  expect broken_rule_in(before, "hal", db => db.payouts.put(1, hals)) == rule
  expect broken_rule_in(with_payout(hals), "hal", db => db.payouts.put(1, canceled(hals))) == rule
}

// ## How the rows agree

const night_rule = "a night agrees with its notice"
const notice_rule = "a notice agrees with its nights"

test "a notice and its nights are accepted together" {
  accepted = Absence { ..absence_of("ann"), is_accepted: true }
  expect broken_rule("hal", db => db.absences.put((day(3), "1"), accepted)) == night_rule
  expect broken_rule("hal", db => decide(edit db, "1", "hal", :accepted)) == notice_rule

  // Nor does a night go back to waiting.
  var before = sample_state()
  accept_anns(edit before)
  expect broken_rule_in(before, "hal", db => db.absences.put((day(3), "1"), absence_of("ann")))
    == night_rule
}

test "a returned notice keeps none of its nights" {
  returned = Verdict.returned("No.")
  expect broken_rule("hal", db => decide(edit db, "1", "hal", returned)) == notice_rule
  expect broken_rule("hal", db => {
    decide(edit db, "1", "hal", returned)
    db.absences.put((day(3), "1"), Absence { ..absence_of("ann"), is_accepted: true })
  }) == night_rule

  expect broken_rule("hal", db => {
    mark_returned(edit db)
    db.absences.remove((day(3), "1"))
  }) == ""
}

test "a night lies within its notice's dates" {
  for (night, rule) in [(4, night_rule), (5, ""), (6, ""), (7, night_rule)] {
    request = Request { first: march(5), last: march(6), remark: "", handed_in_at: now() }
    expect broken_rule("ann", db => {
      db.notices.insert("2", Private("ann", Notice { request }))
      db.absences.insert((day(night), "2"), absence_of("ann"))
    }) == rule
  }
}

test "a change of dates gains no night that was within the old ones" {
  for (night, rule) in [(4, night_rule), (5, night_rule), (6, "")] {
    expect broken_rule("ann", db => {
      add_change(edit db, "2", "ann", "1")
      db.absences.insert((day(night), "2"), absence_of("ann"))
    }) == rule
  }
}

fn mark_struck(edit db: State, id: Str, night: Int, signature: Signature? = by_hal()) {
  stored = db.notices.get(id) else panic("the sample has that notice")
  struck: List<Strike> = [Strike { night: march(night), signature }]
  db.notices.put(id, Private(stored.owner, Notice { ..contents(stored), struck }))
}

test "a harbormaster signs each strike, and none is lost" {
  rule = "a harbormaster signs each strike, and none is lost"
  expect broken_rule("hal", db => mark_struck(edit db, "0", 2)) == ""
  for forged in [
    none,
    some(Signature { ..by_hal(), by: "ida" }),
    some(Signature { ..by_hal(), at: now() - 1s }),
  ] {
    expect broken_rule("hal", db => mark_struck(edit db, "0", 2, forged)) == rule
  }

  var before = sample_state()
  mark_struck(edit before, "0", 2, Signature { by: "ida", at: now() - 1h })
  expect broken_rule_in(before, "hal", db => mark_struck(edit db, "0", each(2, 4))) == rule
}

test "a night that's struck is no longer on its notice" {
  expect broken_rule("hal", db => mark_struck(edit db, "0", 2)) == ""
  expect broken_rule("hal", db => mark_struck(edit db, "0", 1)) == notice_rule
}

test "no notice is accepted by its owner, even one with no nights" {
  var before = sample_state()
  before.notices.insert("2", notice_by("hal"))
  expect broken_rule_in(before, "hal", db => decide(edit db, "2", "hal", :returned("No."))) == ""
  expect broken_rule_in(before, "hal", db => decide(edit db, "2", "hal", :accepted))
    == "no notice is accepted by its owner"
}

test "the harbor's time zone is known" {
  in_oslo = Settings { ..gull_cove, time_zone: "Europe/Oslo" }
  in_atlantis = Settings { ..gull_cove, time_zone: "Atlantis" }
  expect broken_rule("hal", db => db.settings = in_oslo) == ""
  expect broken_rule("hal", db => db.settings = in_atlantis) == "the harbor's time zone is known"
  expect not is_fit_to_start(db => db.settings = in_atlantis)
}

// No change gets past rules.stet to these, but a backup or an upgrade could have such rows. A start
// checks them as if they were all new.
test "a start refuses rows that don't agree" {
  expect is_fit_to_start(_ => {})
  expect not is_fit_to_start(db => db.notices.remove("1"))
  expect not is_fit_to_start(db => db.absences.put((day(3), "1"), absence_of("bo")))
  expect not is_fit_to_start(db => db.nights.put(day(3), Night { entry: first_entry() }))
  expect not is_fit_to_start(db => decide(edit db, "0", "ann", :accepted))
}

fn is_fit_to_start(make_edit: fn(edit State)) -> Bool {
  var found = sample_state()
  make_edit(edit found)
  nights_fit_notices(State {}, found)
    and none_self_accepted(State {}, found)
    and recorded_are_accepted(State {}, found)
    and has_known_zone(State {}, found)
}
