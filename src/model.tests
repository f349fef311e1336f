// Plays random fortnights against the server and against a paper ledger, which is written from
// SPEC.md and NOTES.md and shares no code with it. They have to refuse the same steps, and at the
// end of each day agree on every trip, every night, every line of every credit and every payment.
import calls { Edit, Seen }
import random
import time
import server/scenarios { TestClient, kill, start, wait }
import ../share/currency { Currency }
import ../share/dates { Dates }
import ../share/rebate { Boats, Fee, Money, Percent, Terms }
import ./account
import ./balances
import ./berths { Berth, Tenancy }
import ./credits
import ./decisions { Offer }
import ./harbor
import ./main { play }
import ./nights { Version }
import ./notices
import ./payout_record { PageNumber }
import ./payouts { Proposal }
import ./trips
import ./helpers/calendar { in_march, march }
import ./helpers/harbors { open_office }
import ./helpers/readings { credit_rows, payout_rows }
import ./helpers/steps { away, pay, set_currency, set_terms }
import ./helpers/users { email_of, id_of, invited, joined }

// ## The ledger
// Days are days of March, owners are places in `names`, and money is in cents.

const names: List<Text> = ["Ann", "Bo", "Cy", "Di", "Ed", "Fay", "Hal"]
const hal = 6  // He's a harbormaster too.

type Answer = waiting | accepted | returned
data Rates { capacity: Int, fee: Int, percent: Int }
data Count { visitors: Int, rates: Rates }

const usual_rates = Rates { capacity: 6, fee: 4000, percent: 50 }

// Who did something, and in which hour of March by UTC.
data Stamp { by: Text, hour: Int }

// How a day came off a slip. It's written down by the step that takes it off.
type Fate = withdrawn | returned | struck | released(Stamp)

// `trip` is the id of its trip's first slip, and `span` the days that were typed for that. `asked`
// has the days that it came with, and `days` the berth that's empty on each that it still has.
data Slip {
  id: Text,
  trip: Text,
  owner: Int,
  span: (Int, Int),
  asked: List<Int>,
  days: Map<Int, Text>,
  answer: Answer = :waiting,
  struck: List<(Int, Stamp)> = [],
  fates: Map<Int, Fate> = Map(),
}

fn Slip.lose(edit self, day: Int, fate: Fate) {
  if @days.has(day) { @fates[day] = fate }
  @days.retain((other, _) => other != day)
}

// `bounced` is who canceled it, and when.
data Transfer { owner: Int, cents: Int, bounced: Stamp? = none }
data Batch { last_day: Int, stamp: Stamp, transfers: List<Transfer> }

// `slips` are in the order that they came. A day's last count is the one that holds.
data Ledger {
  today: Int = 1,
  hour: Int = 9,
  is_behind: Bool = false,  // whether the harbor's clock is Honolulu's, ten hours behind UTC
  currency: Currency = :usd,
  rates: Rates = usual_rates,
  rates_by_day: List<Rates> = List.filled(32, usual_rates),  // what a first count would have
  saved_rates: List<(Rates, Stamp)> = [(usual_rates, Stamp { by: "Admin", hour: 24 + 9 })],
  berths: Map<Int, Text> = Map(),
  slips: List<Slip> = [],
  counts: Map<Int, List<Count>> = Map(),
  batches: List<Batch> = [],
}

fn Ledger.turn_clock(edit self, hours: Int) {
  @today += (@hour + hours).floor_div(24)
  @hour = (@hour + hours).floor_mod(24)
}

fn Ledger.stamp(self, by_hal: Bool) -> Stamp {
  Stamp {
    by: if by_hal { "Hal" } else { "Admin" },
    hour: @today * 24 + @hour + if @is_behind { 10 } else { 0 },
  }
}

fn Ledger.save_rates(edit self, rates: Rates, by_hal: Bool) {
  if rates == @rates { return }
  @rates = rates
  @rates_by_day[@today..].fill(rates)
  @saved_rates.push((rates, @stamp(by_hal)))
}

fn Ledger.slips_on(self, day: Int) -> List<Slip> { @slips.filter(slip => slip.days.has(day)) }

fn Ledger.days_of(self, trip: Text) -> List<Int> {
  @slips.filter(slip => slip.trip == trip).flat_map(slip => slip.days.keys()).sorted()
}

fn Ledger.take_off(edit self, trip: Text, days: [Int]) {
  for edit slip in @slips {
    if slip.trip != trip { continue }
    for day in days { slip.lose(day, :withdrawn) }
  }
}

fn Ledger.is_away(self, owner: Int, day: Int) -> Bool {
  @slips_on(day).any(slip => slip.owner == owner)
}

fn Ledger.is_changeable(self, day: Int) -> Bool { day >= @today and not @counts.has(day) }

fn Ledger.is_taken(self, berth: Text, day: Int, but_for: Int) -> Bool {
  @slips.any(slip => slip.owner != but_for and slip.days.get(day) == berth)
}

// What one slip earned on a recorded day.
data Earned { day: Int, slip: Slip, count: Count, place: Int, sharers: Int, cents: Int }

// Deals each day's rebate out a cent at a time, starting with the earliest slip.
fn Ledger.earned(self) -> List<Earned> {
  var all = List<Earned>()
  for day in @counts.keys().sorted() {
    count = @counts[day].last() else panic("a recorded day has a count")
    sharers = @slips_on(day).filter(slip => slip.answer is :accepted)
    boats = (count.visitors - count.rates.capacity).clamp(0, sharers.size)
    var piles = List.filled(sharers.size, 0)
    for cent in 0..(boats * (count.rates.fee * count.rates.percent / 100)) {
      piles[cent % sharers.size] += 1
    }

    for place, slip in sharers {
      all.push(Earned { day, slip, count, place, sharers: sharers.size, cents: piles[place] })
    }
  }

  all
}

fn Ledger.paid(self, owner: Int) -> Int {
  @batches
    .flat_map(it => it.transfers)
    .filter(it => it.owner == owner and it.bounced is none)
    .sum(it => it.cents)
}

// What each owner has earned up to and including that day, less all that they've been paid.
fn Ledger.owed(self, last_day: Int = 31) -> List<Int> {
  var owed = List.filled_by(names.size, owner => -@paid(owner))
  for it in @earned() {
    if it.day <= last_day { owed[it.slip.owner] += it.cents }
  }

  owed
}

// ## The steps

// `worked` has the name of each step that did what it's there for.
data World {
  office: TestClient,
  owners: List<TestClient>,
  ids: List<Text>,
  ledger: Ledger = Ledger {},
  worked: Set<Text> = Set(),
}

// Makes the call, which has to be refused just if the ledger doesn't allow it. The app's own
// refusals have the status 400. One that's left to the store has 409, and means nothing to a
// person.
fn tried(is_allowed: Bool, call: fn() fails calls.CallError) -> Bool {
  if is_allowed {
    call()
  } else {
    expect call() fails e and e.kind is :invalid and e.status == 400
  }

  is_allowed
}

fn World.staff(self, is_hal: Bool) -> TestClient {
  if is_hal { @owners[hal] } else { @office }
}

// Hal has to be refused if he's away that day, whatever else is so.
fn World.is_hal_stopped(edit self, day: Int, call: fn(TestClient) fails calls.CallError) -> Bool {
  if not @ledger.is_away(hal, day) { return false }
  expect call(@owners[hal]) fails e and e.kind is :forbidden
  @worked.add("stop Hal")
  true
}

fn World.hand_in(edit self, owner: Int, first: Int, last: Int) {
  berth = @ledger.berths.get(owner) else {
    expect away(@owners[owner], first, last) fails e and e.kind is :forbidden
    return
  }

  var days = Map<Int, Text>()
  for day in first..=last { days[day] = berth }
  is_allowed = days.keys().all(day => {
    @ledger.is_changeable(day) and not @ledger.is_away(owner, day)
  })

  clashes = days.keys().any(day => @ledger.is_taken(berth, day, owner))
  var id = ""
  if not tried(is_allowed and not clashes, () => { id = away(@owners[owner], first, last) }) {
    return
  }

  @ledger.slips.push(Slip { id, trip: id, owner, span: (first, last), asked: days.keys(), days })
  @worked.add("hand in")
}

fn World.withdraw(edit self, index: Int, days: [Int]) {
  slip = copy @ledger.slips[index]
  lost = @ledger.days_of(slip.trip).filter(day => days.has(day))
  is_allowed = not lost.any(day => @ledger.counts.has(day))
  call = Server.notices.withdraw(slip.trip, days.map(march))
  if not tried(is_allowed, () => @owners[slip.owner].send(call)) { return }
  @ledger.take_off(slip.trip, lost)
  if not lost.is_empty() { @worked.add("withdraw") }
}

// Moves the first and the last night of this slip's trip by so many days each.
fn World.change_dates(edit self, index: Int, first_by: Int, last_by: Int) {
  Slip { trip, owner, .. } = copy @ledger.slips[index]
  had = @ledger.days_of(trip)
  (old_first, old_last) = (had.first() else @ledger.today, had.last() else @ledger.today)
  (first, last) = ((old_first + first_by).clamp(1, 31), (old_last + last_by).clamp(1, 31))
  lost = had.filter(day => day < first or day > last)
  berth = copy (@ledger.berths.get(owner) else "")
  var gained = Map<Int, Text>()
  for day in first..=last {
    if day < old_first or day > old_last { gained[day] = berth }
  }

  client = copy @owners[owner]
  change = Edit.of(in_march(old_first, old_last), in_march(first, last))
  call = Server.notices.change_dates(trip, change)
  may_lose = not had.is_empty() and first <= last and not lost.any(day => @ledger.counts.has(day))
  if may_lose and berth == "" and not gained.is_empty() {
    expect client.send(call) fails e and e.kind is :forbidden
    return
  }

  may_gain = gained.keys().all(day => {
    @ledger.is_changeable(day)
      and not @ledger.is_away(owner, day)
      and not @ledger.is_taken(berth, day, owner)
  })

  if not tried(may_lose and may_gain, () => { _ = client.send(call) }) { return }
  @ledger.take_off(trip, lost)
  if not lost.is_empty() { @worked.add("drop nights") }
  if gained.is_empty() { return }
  id = @office.send(Server.decisions.waiting()).last()?.notice.id else panic("they're waiting")
  @ledger.slips.push(Slip {
    id,
    trip,
    owner,
    span: (first, last),
    asked: gained.keys(),
    days: gained,
  })

  @worked.add("gain nights")
}

fn World.answer(edit self, index: Int, accepts: Bool, by_hal: Bool = false) {
  slip = copy @ledger.slips[index]
  seen = Seen.of(Offer { notice_id: slip.id, nights: slip.days.keys().sorted().map(march) })
  call = if accepts {
    Server.decisions.accept(seen)
  } else {
    Server.decisions.send_back(seen, "No.")
  }

  staff = @staff(by_hal)
  is_allowed = slip.answer is :waiting and not slip.days.is_empty()
  if is_allowed and accepts and by_hal and slip.owner == hal {
    expect staff.send(call) fails e and e.kind is :forbidden
  } else if tried(is_allowed, () => staff.send(call)) {
    @ledger.slips[index].answer = if accepts { :accepted } else { :returned }
    @worked.add(if accepts { "accept" } else { "return" })
    if accepts { return }
    for day in slip.days.keys() { @ledger.slips[index].lose(day, :returned) }
  }
}

fn World.strike(edit self, index: Int, day: Int, by_hal: Bool) {
  slip = copy @ledger.slips[index]
  call = Server.decisions.strike(slip.id, march(day))
  if by_hal and slip.owner != hal and @is_hal_stopped(day, it => it.send(call)) { return }
  is_allowed = slip.answer is :accepted and slip.days.has(day) and not @ledger.counts.has(day)
  if not tried(is_allowed, () => @staff(by_hal).send(call)) { return }
  @ledger.slips[index].lose(day, :struck)
  @ledger.slips[index].struck.push((day, @ledger.stamp(by_hal)))
  @worked.add("strike")
}

fn World.record(edit self, day: Int, visitors: Int, by_hal: Bool) {
  call = Server.nights.record(march(day), Boats(visitors))
  if by_hal and @is_hal_stopped(day, it => it.send(call)) { return }
  is_waiting = @ledger.slips_on(day).any(slip => slip.answer is :waiting)
  is_early = @ledger.today * 24 + @ledger.hour < day * 24 + 17
  is_allowed = not is_early and not @ledger.counts.has(day) and not is_waiting
  if not tried(is_allowed, () => @staff(by_hal).send(call)) { return }
  @ledger.counts[day] = [Count { visitors, rates: @ledger.rates_by_day[day] }]
  @worked.add(
    if @ledger.rates_by_day[day] == @ledger.rates { "record" } else { "record on old terms" }
  )
}

fn World.correct(edit self, day: Int, visitors: Int, uses_todays: Bool, by_hal: Bool) {
  counts = copy (@ledger.counts.get(day) else [])
  seen = Seen.of(Version {
    date: march(day),
    entry_count: counts.size,
    current_terms: terms_of(@ledger.rates),
  })

  warned_of = @office.send(Server.nights.overpaid(march(day), Boats(visitors), uses_todays))
  call = Server.nights.correct(seen, Boats(visitors), uses_todays, warned_of)
  if by_hal and @is_hal_stopped(day, it => it.send(call)) { return }
  _ = tried(not counts.is_empty(), () => @staff(by_hal).send(call))
  last = counts.last() else return
  count = Count { visitors, rates: if uses_todays { @ledger.rates } else { last.rates } }
  if count == last { return }
  @ledger.counts[day] = counts + [count]

  owed = @ledger.owed()
  overpaid = @ledger.slips_on(day).map(it => it.owner).filter(owner => owed[owner] < 0)
  expect warned_of.map(it => (it.owner, it.amount.units))
    == overpaid.map(owner => (names[owner], -owed[owner]))
  if not overpaid.is_empty() { @worked.add("overpay") }
  if last.rates != @ledger.rates {
    @worked.add(if uses_todays { "correct to new terms" } else { "correct on old terms" })
  }
}

fn terms_of(rates: Rates) -> Terms {
  fee = Fee(Money.units(rates.fee))
  Terms { capacity: Boats(rates.capacity), fee, owners_percent: Percent(rates.percent) }
}

fn World.change_terms(edit self, rates: Rates, by_hal: Bool = false) {
  set_terms(
    @staff(by_hal),
    terms_of(rates),
    if @ledger.is_behind { "Pacific/Honolulu" } else { "UTC" },
  )
  @ledger.save_rates(rates, by_hal)
}

// The new rates are in the same save, so they're refused along with it.
fn World.change_currency(edit self, currency: Currency, rates: Rates) {
  is_free = @ledger.batches.is_empty() and @ledger.earned().all(it => it.cents == 0)
  is_allowed = currency == @ledger.currency or is_free
  if not tried(is_allowed, () => set_currency(@office, currency, terms_of(rates))) { return }
  @ledger.currency = currency
  @ledger.save_rates(rates, by_hal: false)
}

fn World.let_pass(edit self, hours: Int) {
  wait(1h * hours)
  @ledger.turn_clock(hours)
}

// At 09:00 UTC it's still the day before in Honolulu.
fn World.change_zone(edit self, rates: Rates) {
  @ledger.turn_clock(if @ledger.is_behind { 10 } else { -10 })
  @ledger.is_behind = not @ledger.is_behind
  @change_terms(rates)
  @worked.add("change zone")

  // Last night may be open again, though some of its berths may have changed hands.
  if @ledger.is_behind {
    for owner in 0..names.size { @hand_in(owner, @ledger.today, @ledger.today) }
  }
}

fn World.berth_of(self, owner: Int) -> Berth? {
  @ledger.berths.get(owner).map(name => Berth { name, boat: "Tern" })
}

fn World.give_berth(edit self, owner: Int, name: Text) {
  is_free = not @ledger.berths.any((other, taken) => other != owner and taken == name)
  change = Edit<Berth?>.of(@berth_of(owner), Berth { name, boat: "Tern" })
  call = Server.berths.assign(id_of(@office, names[owner]), change)
  clashes = @coming_days(owner).any(((_, day)) => @ledger.is_taken(name, day, owner))
  if not tried(is_free and not clashes, () => { _ = @office.send(call) }) { return }
  @ledger.berths[owner] = name
  for (index, day) in @coming_days(owner) {
    if @ledger.slips[index].days[day] != name { @worked.add("move nights") }
    @ledger.slips[index].days[day] = name
  }
}

fn World.release_berth(edit self, owner: Int, by_hal: Bool) {
  tenancy = Tenancy { owner_id: id_of(@office, names[owner]), berth: @berth_of(owner) }
  @staff(by_hal).send(Server.berths.release(Seen.of(tenancy)))
  @ledger.berths.retain((other, _) => other != owner)
  for (index, day) in @coming_days(owner) {
    @ledger.slips[index].lose(day, :released(@ledger.stamp(by_hal)))
    @worked.add("release nights")
  }
}

// One owner moves to a new berth, and another takes their old one.
fn World.hand_over(edit self, from: Int, to: Int) {
  name = copy (@ledger.berths.get(from) else return)
  @give_berth(from, "C{@ledger.slips.size}")
  @give_berth(to, name)
}

// The owner's open days from tonight on, each after the index of its slip.
fn World.coming_days(self, owner: Int) -> List<(Int, Int)> {
  var found = List<(Int, Int)>()
  for index, slip in @ledger.slips {
    for day, _ in slip.days {
      if slip.owner == owner and @ledger.is_changeable(day) { found.push((index, day)) }
    }
  }

  found
}

fn World.take_step(edit self, edit rng: random.Rng) {
  (owner, day) = (rng.below(names.size), max(1, @ledger.today + rng.between(-1, 1)))
  slip_count = @ledger.slips.size
  recent = max(0, slip_count - 1 - rng.below(5))
  by_hal = rng.chance(0.4)
  match rng.below(34) {
    0..=9 => @hand_in(owner, day, day + rng.below(4))
    10..=11 if slip_count > 0 => @withdraw(recent, [day, day + rng.below(3)])
    12..=15 if slip_count > 0 => @answer(recent, rng.below(3) > 0, by_hal)
    16 if slip_count > 0 => @strike(recent, day, by_hal)
    17 if @ledger.slips.find_where(slip => slip.days.has(day)) is some(index) => {
      @strike(index, day, by_hal)
    }
    18 => @record(day, rng.below(7), by_hal)
    19..=22 => @correct(rng.between(1, @ledger.today), rng.between(1, 4), rng.chance(0.5), by_hal)
    23..=24 => @change_terms(random_rates(edit rng), by_hal)
    25..=28 => @give_berth(owner, "B{rng.below(10)}")
    29 => @release_berth(owner, by_hal)
    30..=31 => @hand_over(owner, rng.below(names.size))
    32 if @ledger.today > 1 => @change_zone(copy @ledger.rates)
    33 if @ledger.today > 1 => @change_zone(random_rates(edit rng))
    else => {}
  }
}

fn World.change_plans(edit self, edit rng: random.Rng) {
  if @ledger.slips.is_empty() { return }
  recent = max(0, @ledger.slips.size - 1 - rng.below(8))
  @change_dates(recent, rng.between(-1, 2), rng.between(-1, 3))
}

// Previews a payout, and confirms it for those of `wanted` who are due something.
fn World.pay(edit self, last_day: Int, wanted: [Int], by_hal: Bool) {
  (staff, last_night, owed) = (@staff(by_hal), march(last_day), @ledger.owed(last_day))
  is_in_time = (@ledger.batches.last()?.last_day else 0) <= last_day < @ledger.today
  due = List
    .filled_by(names.size, owner => Transfer { owner, cents: owed[owner] })
    .filter(it => it.cents > 0)
  _ = tried(is_in_time, () => {
    preview = staff.send(Server.payouts.preview(last_night))
    expect preview.dues.map(it => (it.owner, it.amount.units, it.may_pay))
      == due.map(it => (names[it.owner], it.cents, not (by_hal and it.owner == hal)))
    expect preview.unrecorded == march(1).through(last_night).filter(it => {
      not @ledger.counts.has(it.day) and not @ledger.slips_on(it.day).is_empty()
    })
  })

  transfers = due.filter(it => wanted.has(it.owner))
  amounts = Map.of(transfers, it => (@ids[it.owner], Money.units(it.cents)))
  call = Server.payouts.make(Seen.of(Proposal { last_night, amounts }), "")
  if by_hal and transfers.any(it => it.owner == hal) {
    expect staff.send(call) fails e and e.kind is :forbidden
  } else if tried(is_in_time and not transfers.is_empty(), () => {
    number = staff.send(call)
    expect number == @ledger.batches.size + 1
  }) {
    @ledger.batches.push(Batch { last_day, stamp: @ledger.stamp(by_hal), transfers })
    @worked.add("pay")
  }
}

fn World.cancel(edit self, batch: Int, index: Int, by_hal: Bool) {
  transfer = copy @ledger.batches[batch].transfers[index]
  call = Server.payouts.cancel(batch + 1, @ids[transfer.owner], "It bounced.")
  if by_hal and transfer.owner == hal {
    expect @owners[hal].send(call) fails e and e.kind is :forbidden
  } else if tried(transfer.bounced is none, () => @staff(by_hal).send(call)) {
    @ledger.batches[batch].transfers[index].bounced = @ledger.stamp(by_hal)
    @worked.add("cancel")
  }
}

fn World.do_the_books(edit self, edit rng: random.Rng) {
  by_hal = rng.chance(0.4)
  if @ledger.batches.is_empty() or rng.chance(0.7) {
    wanted = List.filled_by(6, _ => rng.below(names.size))
    @pay(max(1, @ledger.today - rng.below(4)), wanted, by_hal)
  } else {
    batch = rng.below(@ledger.batches.size)
    @cancel(batch, rng.below(@ledger.batches[batch].transfers.size), by_hal)
  }
}

fn random_rates(edit rng: random.Rng) -> Rates {
  Rates { capacity: rng.below(2), fee: rng.between(1, 5000), percent: rng.between(1, 100) }
}

// A few more owners sail, and the harbormaster catches up on the notices, so that most nights get
// recorded and have several to share them. Every fourth day the office is shut, so notices are
// still waiting when their nights have passed.
fn World.end_day(edit self, edit rng: random.Rng) {
  for _ in 0..5 {
    @hand_in(rng.below(names.size), @ledger.today, @ledger.today)
  }

  @change_currency(Currency.all[rng.below(Currency.all.size)], random_rates(edit rng))
  if @ledger.today % 4 != 0 { @catch_up(edit rng) }
  @let_pass(16)
}

fn World.catch_up(edit self, edit rng: random.Rng) {
  for index in reverse 0..@ledger.slips.size {
    if @ledger.slips[index].answer is :waiting and rng.chance(0.9) { @answer(index, accepts: true) }
  }

  for day in max(1, @ledger.today - 1)..=@ledger.today {
    visitors = @ledger.rates_by_day[day].capacity + rng.between(1, 3)
    if rng.chance(0.8) { @record(day, visitors, by_hal: rng.chance(0.2)) }
  }
}

// ## Comparing them

fn count_of(visitors: Int, terms: Terms) -> Count {
  Terms { capacity, fee, owners_percent } = terms
  Count { visitors, rates: Rates { capacity, fee: fee.units, percent: owners_percent } }
}

fn stamp_of(signed: account.Signed?) -> Stamp? {
  signed.map(it => Stamp {
    by: it.by,
    hour: time.date(it.at).day * 24 + time.time_of_day(it.at).hour,
  })
}

// The days that are off a trip, each with how it came off the last slip that asked for it.
fn days_lost(slips: [Slip]) -> List<(Int, Fate)> {
  var lost = List<(Int, Fate)>()
  for day in 1..=31 {
    lost.push((day, slips.last_where(it => it.asked.has(day))?.fates.get(day) else continue))
  }

  lost
}

// A trip's mark, and the first and the last day that it's shown for.
fn heading_of(slips: [Slip]) -> (trips.Standing, Dates) {
  answers = slips.filter(slip => not slip.days.is_empty()).map(slip => slip.answer)
  if ends_of(slips.flat_map(slip => slip.days.keys())) is some(dates) {
    return (if answers.has(:accepted) { :accepted } else { :waiting }, dates)
  }

  (first, last) = slips[slips.size - 1].span
  lost = days_lost(slips).filter(it => first <= it.0 <= last)
  if ends_of(lost.filter(it => it.1 is :released(_)).map(it => it.0)) is some(dates) {
    return (:released, dates)
  }

  if ends_of(lost.filter(it => it.1 is :returned).map(it => it.0)) is some(dates) {
    return (:returned, dates)
  }

  is_struck = slips.any(slip => not slip.struck.is_empty())
  (if is_struck { :accepted } else { :withdrawn }, in_march(first, last))
}

fn ends_of(days: [Int]) -> Dates? { in_march(try days.min(), try days.max()) }

fn World.compare_trips(self, owner: Int, earned: [Earned]) {
  ids = @ledger.slips.filter(slip => slip.owner == owner and slip.id == slip.trip).map(it => it.id)
  shown = @owners[owner].send(Server.notices.mine())
  expect shown.map(it => it.id).sorted() == ids.sorted()
  for trip in shown {
    (slips, days) = (@ledger.slips.filter(slip => slip.trip == trip.id), @ledger.days_of(trip.id))
    expect (trip.standing, trip.dates) == heading_of(slips)
    expect trip.nights == days.map(march)
    expect trip.waiting
      == slips
        .filter(it => it.answer is :waiting)
        .flat_map(it => it.days.keys())
        .sorted()
        .map(march)
    expect trip.struck.map(it => (it.night, stamp_of(it.signed)))
      == slips
        .flat_map(it => it.struck)
        .sorted_by(it => it.0)
        .map(((day, stamp)) => (march(day), some(copy stamp)))
    expect trip.shares.map(it => (it.date, it.amount.units))
      == earned.filter(it => it.slip.trip == trip.id).map(it => (march(it.day), it.cents))

    // A trip that's marked as withdrawn lists no days, unless some went in another way.
    var lost = days_lost(slips)
    if trip.standing is :withdrawn and lost.all(it => it.1 is :withdrawn) { lost = [] }
    expect trip.returns.flat_map(it => it.nights).sorted()
      == lost.filter(it => it.1 is :returned).map(it => march(it.0))
    expect trip.releases
        .flat_map(it => it.nights.map(night => (night, stamp_of(it.signed))))
        .sorted_by(it => it.0)
      == lost.filter_map(((day, fate)) => {
        if fate is :released(stamp) { (march(day), some(copy stamp)) } else { none }
      })

    expect trip.withdrawn == lost.filter(it => it.1 is :withdrawn).map(it => march(it.0))
  }
}

fn World.compare_statement(self, owner: Int, earned: [Earned]) {
  statement = @owners[owner].send(Server.credits.mine(2027))
  expect statement == @office.send(Server.credits.of_owner(id_of(@office, names[owner]), 2027))
  expect statement.credit.units == earned.sum(it => it.cents)
  expect statement.lines.map(it => it.date) == earned.reversed().map(it => march(it.day))
  for index, line in statement.lines.reversed() {
    Earned { day, slip, count, place, sharers, cents } = earned[index]
    expect (line.share.units, Int(line.place), Int(line.tally.vacated)) == (cents, place, sharers)
    expect count_of(line.tally.visitors, line.tally.terms) == count
    expect line.berth == slip.days[day] and line.is_corrected == (@ledger.counts[day].size > 1)
  }

  accepted = @ledger.slips.filter(slip => slip.owner == owner and slip.answer is :accepted)
  expect statement.open_nights == accepted.sum(slip => slip.days.size) - earned.size
}

fn World.compare_night(self, day: Int) {
  sheet = @office.send(Server.nights.sheet(march(day)))
  expect sheet.away.map(it => (it.notice_id, it.owner, it.berth, it.is_accepted))
    == @ledger.slips_on(day)
      .map(it => (it.id, names[it.owner], it.days[day], it.answer is :accepted))
  expect sheet.terms == terms_of(@ledger.rates_by_day[day])
  expect sheet.entries.map(it => count_of(it.visitors, it.terms))
    == (@ledger.counts.get(day) else [])
}

fn World.compare_season(self, earned: [Earned]) {
  var rows = List<(Text, Int, Int, Int)>()
  var lines: List<Text> = [
    "Owner,Email,Berth,Nights away,Nights that earned,Credit ({@ledger.currency.code})",
  ]
  for owner, name in names {
    own = earned.filter(it => it.slip.owner == owner)
    if own.is_empty() and not @ledger.berths.has(owner) { continue }
    (earning, cents) = (own.count(it => it.cents > 0), own.sum(it => it.cents))
    rows.push((name, own.size, earning, cents))
    berth = @ledger.berths.get(owner) else ""
    lines.push("{name},{email_of(name)},{berth},{own.size},{earning},{Money.units(cents)}")
  }

  table = @office.send(Server.credits.season(2027))
  expect table.owners.map(it => (it.owner, it.nights_away, it.earning_nights, it.credit.units))
    == rows
  expect table.rebates.units == earned.sum(it => it.cents)
  expect credit_rows(@office) == lines
}

fn World.compare_waiting(self) {
  slips = @ledger.slips.filter(slip => slip.answer is :waiting and not slip.days.is_empty())
  shown = @office.send(Server.decisions.waiting())
  expect shown.map(it => it.notice.id) == slips.map(it => it.id)
  for index, slip in slips {
    expect shown[index].owner == names[slip.owner] and shown[index].may_accept
    expect shown[index].notice.nights == slip.days.keys().sorted().map(march)
    expect shown[index].notice.withdrawn
      == slip.asked.filter(day => slip.fates.get(day) is some(:withdrawn)).map(march)
    expect shown[index].notice.released
      == slip.asked.filter(day => slip.fates.get(day) is some(:released(_))).map(march)
    expect shown[index].berths.sorted() == Set.of(slip.days.values()).keys().sorted()
  }
}

fn World.compare_terms(self) {
  expect @office.send(Server.harbor.about()).currency == @ledger.currency
  listed = @office.send(Server.harbor.terms_history())
  expect listed.map(it => (it.terms, stamp_of(it.signed)))
    == @ledger.saved_rates.reversed().map(((rates, stamp)) => (terms_of(rates), some(copy stamp)))
}

fn World.compare_payments(self, owner: Int, earned: [Earned]) {
  history = @owners[owner].send(Server.balances.mine())
  expect history == @office.send(Server.balances.of_owner(@ids[owner]))
  (cents, paid) = (earned.sum(it => it.cents), @ledger.paid(owner))
  totals = history.totals
  expect (totals.earned.units, totals.paid.units, totals.balance.units)
    == (cents, paid, cents - paid)
  expect history.payments.map(
    it => (it.last_night, it.amount.units, stamp_of(it.cancellation?.signed))
  )
    == @ledger.batches.reversed().flat_map(batch => {
      batch.transfers
        .filter(it => it.owner == owner)
        .map(it => (march(batch.last_day), it.cents, it.bounced))
    })
}

fn World.compare_record(self, earned: [Earned]) {
  var balances = List<(Text, Int)>()
  for owner, cents in @ledger.owed() {
    if @ledger.berths.has(owner) or earned.any(it => it.slip.owner == owner) {
      balances.push((names[owner], cents))
    }
  }

  expect @office.send(Server.balances.all()).map(it => (it.owner, it.balance.units)).sorted()
    == balances

  var listed = List<payout_record.Payout>()
  for page in 1..=4 {
    listed += @office.send(Server.payout_record.list(PageNumber(page))).payouts
  }

  expect listed.size == @ledger.batches.size
  for index, payout in listed.reversed() {
    Batch { last_day, stamp, transfers } = @ledger.batches[index]
    expect (payout.number, payout.last_night, stamp_of(payout.signed))
      == (index + 1, march(last_day), some(stamp))
    expect payout.payments.map(it => (it.owner, it.amount.units, stamp_of(it.cancellation?.signed)))
      == transfers.map(it => (names[it.owner], it.cents, it.bounced))
    expect payout.total.units == transfers.filter(it => it.bounced is none).sum(it => it.cents)
  }
}

fn World.compare_downloads(self) {
  for index, batch in @ledger.batches {
    expect payout_rows(@office, index + 1)[1..] == batch.transfers.map(it => {
      (name, status) = (names[it.owner], if it.bounced is none { "paid" } else { "canceled" })
      "{index + 1},{name},{email_of(name)},{Money.units(it.cents)},{status}"
    })
  }
}

fn World.compare(self) {
  earned = @ledger.earned()
  for owner in 0..names.size {
    own = earned.filter(it => it.slip.owner == owner)
    @compare_trips(owner, own)
    @compare_statement(owner, own)
    @compare_payments(owner, own)
  }

  for day in 1..=(@ledger.today + 3) { @compare_night(day) }
  @compare_season(earned)
  @compare_record(earned)
  @compare_waiting()
  @compare_terms()
}

test "the server agrees with a paper ledger" with scenarios {
  set_time_limit(3m)
  seed = each(0..10)
  play(() => {
    var rng = random.new(u64(seed)), books_rng = random.new(u64(seed + 100))
    var plans_rng = random.new(u64(seed + 200))
    office = open_office()
    owners =
      names.map(name => if name == names[hal] { invited(name, :staff).0 } else { joined(name) })
    var world = World { office, owners, ids: names.map(name => id_of(office, name)) }

    // 35% of $33.33 is $11.6655, so a boat earns $11.66.
    world.change_terms(Rates { capacity: 1, fee: 3333, percent: 35 })
    for owner in 0..names.size { world.give_berth(owner, "B{owner}") }
    for _ in 0..14 {
      // The steps are taken just after 09:00, 16:00 and 17:00 UTC.
      for (hours, steps) in [(0, 26), (7, 10), (1, 10)] {
        world.let_pass(hours)
        for step in 0..steps {
          world.take_step(edit rng)
          if step % 4 == 3 { world.change_plans(edit plans_rng) }
        }

        world.do_the_books(edit books_rng)
      }

      world.compare_waiting()  // Few are left by the end of the day.
      world.end_day(edit rng)
      world.compare()
    }

    kill()
    start([])
    world.compare()
    world.compare_downloads()

    // A run with no leftover cent, or in which some step never worked, would show less.
    earned = world.ledger.earned()
    expect earned.any(it => earned.any(other => other.day == it.day and other.cents < it.cents))
    expect world.worked.keys().sorted() == [
      "accept",
      "cancel",
      "change zone",
      "correct on old terms",
      "correct to new terms",
      "drop nights",
      "gain nights",
      "hand in",
      "move nights",
      "overpay",
      "pay",
      "record",
      "record on old terms",
      "release nights",
      "return",
      "stop Hal",
      "strike",
      "withdraw",
    ]
  })
}
