// Who may see what. Queries and mutations get their rows from these functions, and don't test the
// user themselves. One that takes `Staff` can only be called for a harbormaster.
part of state

// ## Berths

pub fn State.own_berth(self, user: User) -> Berth? { @berths.get(user.id) }

pub fn State.berth_of(self, _staff: Staff, owner_id: Str) -> Berth? { @berths.get(owner_id) }

pub fn State.berth_holders(self, _staff: Staff) -> List<Text> { @berths.all().keys() }

// Returns the id of the berth's owner. "a1" is the same berth as "A1".
pub fn State.holder_of(self, _staff: Staff, berth_name: Str) -> Text? {
  @berths.find(it => it.name, unicode.name_key(berth_name))?.0
}

// ## Terms

// All the terms that the harbor has had, oldest first, each with who saved it.
pub fn State.signed_terms(self, _staff: Staff) -> List<(Terms, Signature?)> {
  settings = @settings else return []
  [(settings.first_terms, settings.first_signature)]
    + @terms_changes.all().values().map(it => (it.terms, some(it.signature)))
}

// ## Notices

// A notice that the user has been allowed to read. Only this module can make one.
pub check OpenedNotice {
  pub readonly id: Text,
  pub readonly owner_id: Text,
  pub readonly notice: Notice,
}

// Returns none if the notice is someone else's.
fn open_own(user: User, id: Str, stored: Private<Notice>) -> OpenedNotice? {
  claim (result is not none) == (stored.owner == user.id)

  notice = try stored.read(private_rows.read_as(user.id))
  OpenedNotice { id, owner_id: stored.owner, notice }
}

// Opens anyone's notice, for a harbormaster or for the rules. A claim in main.stet holds it to
// those.
fn contents(stored: Private<Notice>) -> read Notice {
  from stored

  stored.read(private_rows.read_as(stored.owner)) else panic("that's its owner")
}

pub fn State.own_notice(self, user: User, id: Str) -> OpenedNotice {
  if @notices.get(id) is some(stored) and open_own(user, id, stored) is some(opened) {
    return opened
  }

  fail calls.not_found("There's no such notice.")
}

pub fn State.own_notices(self, user: User) -> List<OpenedNotice> {
  @notices.all_with_key(it => it.owner, user.id).keys().map(id => @own_notice(user, id))
}

pub fn State.any_notice(self, _staff: Staff, id: Str) -> OpenedNotice {
  claim if succeeds { result.id == id and @is_current(result) }

  stored = @notices.get(id) else fail calls.not_found("There's no such notice.")
  OpenedNotice { id, owner_id: stored.owner, notice: contents(stored) }
}

pub fn State.notices_of(self, staff: Staff, owner_id: Str) -> List<OpenedNotice> {
  @notices.all_with_key(it => it.owner, owner_id).keys().map(id => @any_notice(staff, id))
}

// The notices that have a night still to be decided, oldest first.
pub fn State.waiting_notices(self, staff: Staff) -> List<OpenedNotice> {
  var ids = Set<Text>()
  for row in @absences.all_by(it => it.waiting) { ids.add(row.key().1) }
  ids.keys().sorted().map(id => @any_notice(staff, id))
}

pub fn may_accept(staff_id: Str, opened: OpenedNotice) -> Bool { staff_id != opened.owner_id }

// ## Trips

fn OpenedNotice.trip_id(self) -> Text { @notice.request.change?.trip_id else @id }

// Whether this is a night that the owner's trip still has, waiting or accepted.
pub spec fn State.is_on_trip(self, key: AbsenceKey, owner_id: Text, trip_id: Text) -> Bool {
  @absences.row(key)?.owner_id == owner_id and @is_trips_notice(key.1, owner_id, trip_id)
}

pub spec fn State.is_trips_notice(self, id: Text, owner_id: Text, trip_id: Text) -> Bool {
  opaque
  @notices.row(id) is some(stored)
    and stored.owner == owner_id
    and (contents(stored).request.change?.trip_id else id) == trip_id
}

pub spec fn State.absence_at(self, key: AbsenceKey) -> Absence? { @absences.row(key) }

// Returns the notice that the trip began with.
pub fn State.own_trip(self, user: User, id: Str) -> OpenedNotice {
  claim if succeeds {
    @notices.row(id) is some(stored)
      and stored.owner == user.id
      and contents(stored).request.change is none
  }

  original = @own_notice(user, id)
  if original.notice.request.change is not none { fail calls.not_found("There's no such trip.") }
  original
}

// Gives each trip's notices, oldest first.
pub fn State.own_trips(self, user: User) -> List<List<OpenedNotice>> {
  var trips = Map<Text, List<OpenedNotice>>()
  for opened in take @own_notices(user) { trips.get_or_insert(opened.trip_id(), []).push(opened) }
  trips.values()
}

pub fn State.own_trip_absences(self, user: User, trip_id: Text) -> List<AbsenceKey> {
  claim every key: AbsenceKey { result.has(key) == @is_on_trip(key, user.id, trip_id) }

  keys = @absences.all_by(it => it.owner).under(user.id).keys()
  prove every key in keys { @absences.row(key)?.owner_id == user.id }
  keys.filter(key => @is_on_own_trip(user, key.1, trip_id))
}

// The first and the last night that the trip still has.
pub fn State.own_trip_dates(self, user: User, trip_id: Text) -> Dates? {
  claim every key: AbsenceKey {
    if @is_on_trip(key, user.id, trip_id) { result is some(dates) and dates.spans(key.0) }
  }

  claim if result is some(dates) {
    (any key: AbsenceKey {
      key.0 == dates.first.day_number() and @is_on_trip(key, user.id, trip_id)
    })
      and any key: AbsenceKey {
        key.0 == dates.last.day_number() and @is_on_trip(key, user.id, trip_id)
      }
  }

  keys = @own_trip_absences(user, trip_id)
  (first, last) = (try keys.min_by(key => key.0), try keys.max_by(key => key.0))
  Dates { first: Date.from_day_number(first.0), last: Date.from_day_number(last.0) }
}

// Returns the id of the notice by which the trip has this night, if it does.
pub fn State.own_notice_for(self, user: User, trip_id: Str, night: Date) -> Text? {
  ((_, notice_id), _) = try @absences.find(it => it.owner, (user.id, night.day_number()))
  if @is_on_own_trip(user, notice_id, trip_id) { notice_id } else { none }
}

fn State.is_on_own_trip(self, user: User, notice_id: Str, trip_id: Str) -> Bool {
  claim result == @is_trips_notice(notice_id, user.id, trip_id)

  stored = @notices.get(notice_id) else return false
  open_own(user, notice_id, stored) is some(opened) and opened.trip_id() == trip_id
}

// ## Absences

// The nights that are still on a notice, in order.
pub fn State.nights_of(self, opened: OpenedNotice) -> List<Date> {
  @absences.all_with_key(it => it.notice, opened.id).keys().map(key => Date.from_day_number(key.0))
}

// The nights that a harbormaster has taken off it, other than by a strike, in order.
pub fn State.losses_of(self, opened: OpenedNotice) -> List<(DayNumber, Loss)> {
  @losses.all_with_key(it => it.notice, opened.id).map(row => (row.key().0, row.value()))
}

pub fn State.has_losses(self, opened: OpenedNotice) -> Bool {
  @losses.all_with_key(it => it.notice, opened.id).limit(1).count() > 0
}

// The berths that a notice's nights are for, each once.
pub fn State.berths_of(self, opened: OpenedNotice) -> List<Text> {
  absences = @absences.all_with_key(it => it.notice, opened.id).values()
  Set.of(absences.map(it => Text(it.berth))).keys()
}

pub fn State.is_away(self, user: User, night: Date) -> Bool {
  @shares_in(user.id, night.day_number())
}

// Whether the night is on one of this owner's notices, waiting or accepted.
fn State.shares_in(self, owner_id: Text, night: DayNumber) -> Bool {
  claim result
    == any key: AbsenceKey { key.0 == night and @absences.row(key)?.owner_id == owner_id }

  @absences.find(it => it.owner, (owner_id, night)) is not none
}

// A night stays with the berth that it was for once it has passed. If the harbor's date then goes
// back, as it can with a new time zone, a berth that has changed hands may still have such a night.
pub fn State.was_anothers_berth(self, user: User, night: Date) -> Bool {
  berth = @own_berth(user) else return false
  @other_owner_in(berth.name, night.day_number(), user.id) is not none
}

// The first such night that would keep an owner from moving to this berth, and whose it is.
pub fn State.first_clash(
  self,
  _staff: Staff,
  owner_id: Text,
  berth_name: Str,
  now: Moment,
) -> (Date, Text)? {
  for (night, _) in @coming_absences(owner_id, now) {
    if not @nights.has(night) and @other_owner_in(berth_name, night, owner_id) is some(other_id) {
      return (Date.from_day_number(night), other_id)
    }
  }

  none
}

fn State.other_owner_in(self, berth_name: Str, night: DayNumber, owner_id: Str) -> Text? {
  (_, absence) = try @absences.find(it => it.berth, (unicode.name_key(berth_name), night))
  if absence.owner_id == owner_id { none } else { absence.owner_id }
}

// Gives each absence with its notice's id, and the earliest notice first.
pub fn State.absences_on(self, _staff: Staff, night: Date) -> List<(Text, Absence)> {
  @queued_absences(night)
}

fn State.queued_absences(self, night: Date) -> List<(Text, Absence)> {
  spec day = night.day_number()
  claim result.size == @absences.count_under(day)
  claim every i, (notice_id, absence) in result {
    @absences.row((day, notice_id)) == absence and @place((day, notice_id)) == i
  }

  @queue(night.day_number()).map(key => (key.1, @absences.get(key) else panic("it's in the queue")))
}

pub fn State.absence_count(self, _staff: Staff, night: Date) -> Int {
  @absences.count_under(night.day_number())
}

pub fn State.first_night_away(self, _staff: Staff) -> Date? {
  @absences.all().limit(1).keys().first().map(key => Date.from_day_number(key.0))
}

pub fn State.waiting_count(self, _staff: Staff, night: Date) -> Int {
  @absences.count_by(it => it.waiting, night.day_number())
}

// ## Nights

// A harbormaster may keep a berth, but can't record or correct a night that's on one of their own
// notices, even one that's still waiting.
pub fn State.may_record(self, _staff: Staff, staff_id: Str, night: Date) -> Bool {
  not @shares_in(staff_id, night.day_number())
}

// Nor can they make their share of it larger by striking someone else.
pub fn State.may_strike(self, staff: Staff, staff_id: Str, owner_id: Str, night: Date) -> Bool {
  staff_id == owner_id or @may_record(staff, staff_id, night)
}

// Any owner can find out that a night is closed.
pub fn State.is_recorded(self, date: Date) -> Bool { @nights.has(date.day_number()) }

pub fn State.night(self, _staff: Staff, date: Date) -> Night? { @nights.get(date.day_number()) }

// Returns none if the night isn't recorded.
pub fn State.tally(self, _staff: Staff, date: Date) -> Tally? { @tally_of(date.day_number()) }

// All of a recorded night's absences are accepted, since none may be waiting when it's recorded.
fn State.tally_of(self, night: DayNumber) -> Tally? {
  entry = (try @nights.get(night)).entry
  Tally { terms: entry.terms, visitors: entry.visitors, vacated: @absences.count_under(night) }
}

// Amounts are saved without their currency, so a new one would relabel what has been earned or
// paid.
pub fn State.may_change_currency(self, _staff: Staff) -> Bool {
  @payouts.size() == 0 and not @has_any_rebate()
}

// Whether anyone has earned anything, in any season.
fn State.has_any_rebate(self) -> Bool {
  claim result == any night: DayNumber { @tally_of(night) is some(tally) and tally.rebate() > 0 }

  @nights.all().keys().any(night => @tally_of(night) is some(tally) and tally.rebate() > 0)
}

// What an owner may know of a recorded night that they were away: how many others were, and how
// many of those handed in first, but not who they are.
pub data Earning { date: Date, berth: Text, tally: Tally, place: Size, is_corrected: Bool }

pub fn Earning.share(self) -> Money { @tally.share(@place) }

// Has one for each of the notice's nights that is recorded.
pub fn State.earnings_of(self, opened: OpenedNotice) -> List<Earning> {
  claim every it in result { @stands_at(it.date, opened.id, it.tally, it.place) }
  claim result.all_distinct(it => it.date)
  claim @has_every_night(result, opened.id)

  keys = @absences.all_with_key(it => it.notice, opened.id).keys()
  var earnings = List<Earning>()
  for done, key in keys {
    invariant every it in earnings { @stands_at(it.date, opened.id, it.tally, it.place) }
    invariant earnings.all_distinct(it => it.date)
    invariant every night: DayNumber {
      earnings.any(it => it.date.day_number() == night)
        == (keys[..done].has((night, opened.id)) and @nights.row(night) is not none)
    }

    earnings.push(@earning_at(key) else continue)
  }

  prove every date: Date { Date.from_day_number(date.day_number()) == date }
  earnings
}

fn State.earning_at(self, key: AbsenceKey) -> Earning? {
  claim (result is none) == (@absences.row(key) is none or @nights.row(key.0) is none)
  claim if result is some(it) {
    it.date.day_number() == key.0 and @stands_at(it.date, key.1, it.tally, it.place)
  }

  tally = try @tally_of(key.0)
  Earning {
    date: Date.from_day_number(key.0),
    berth: (try @absences.get(key)).berth,
    tally,
    place: @place_of(key),
    is_corrected: @nights.get(key.0)?.replaced.is_empty() == false,
  }
}

// One owner's part of a night's rebate.
pub data Portion { notice_id: Text, owner_id: Text, share: Money }

pub spec fn credited_to(owner_id: Text, portions: [Portion]) -> Int {
  portions.sum(it => if it.owner_id == owner_id { it.share.units } else { 0 })
}

// Has one for each owner who was away, or none at all if the night isn't recorded.
pub fn State.portions(self, _staff: Staff, date: Date) -> List<Portion> { @portions_on(date) }

fn State.portions_on(self, date: Date) -> List<Portion> {
  claim if @tally_of(date.day_number()) is some(tally) {
    result.size == tally.vacated
      and result.sum(it => it.share.units) == tally.rebate().units
      and every place, it in result {
        @stands_at(date, it.notice_id, tally, place)
          and it.share == tally.share(place)
          and @absences.row((date.day_number(), it.notice_id))?.owner_id == it.owner_id
      }
  } else {
    result.is_empty()
  }

  shares = @tally_of(date.day_number())?.shares() else return []
  var portions = List<Portion>()
  for place, (notice_id, absence) in @queued_absences(date) {
    portions.push(Portion { notice_id, owner_id: absence.owner_id, share: shares[place] })
  }

  portions
}

// ## Payouts

// An owner's totals over all seasons.
pub data Books { earned: Money, paid: Money }

// This is below zero for an owner who is overpaid.
pub fn Books.balance(self) -> Money { @earned - @paid }

// Has those of everyone who has a berth now, or has been away on a recorded night.
pub fn State.all_books(self, _staff: Staff) -> Map<Text, Books> {
  claim every id, books in result {
    books.earned.units == @cents_earned(id, none) and books.paid.units == @cents_paid(id)
  }

  claim every id: Text { @cents_earned(id, none) == 0 or result.has(id) }

  earnings = @earnings()
  var found = Map<Text, Books>()
  for id in @berths.all().keys() + earnings.keys() { found[id] = @books(earnings, id) }
  found
}

fn State.books(self, earnings: Map<Text, Money>, owner_id: Text) -> Books {
  Books { earned: earnings.get(owner_id) else 0, paid: @paid(owner_id) }
}

// What an owner may know of a payout that they're in, which is nothing about anyone else.
pub data Receipt { at: Moment, last_night: Date, note: Text, payment: Payment }

pub fn State.own_history(self, user: User) -> (Books, List<Receipt>) { @history(user.id) }

pub fn State.history_of(self, _staff: Staff, owner_id: Text) -> (Books, List<Receipt>) {
  @history(owner_id)
}

// Gives the newest payment first.
fn State.history(self, owner_id: Text) -> (Books, List<Receipt>) {
  receipts = @payouts.all().reversed().map(row => row.read(payout => receipt(payout, owner_id)))
  (@books(@earnings(), owner_id), receipts.filter_map(it => it))
}

fn receipt(payout: Payout, owner_id: Text) -> Receipt? {
  Receipt {
    at: payout.signature.at,
    last_night: Date.from_day_number(payout.last_night),
    note: payout.note,
    payment: try payout.payments.get(owner_id),
  }
}

pub fn State.dues_through(self, _staff: Staff, last_night: Date) -> Map<Text, Amount> {
  @dues(last_night.day_number())
}

pub fn State.last_night_paid(self, _staff: Staff) -> Date? {
  @paid_through().map(night => Date.from_day_number(night))
}

pub fn State.payout(self, _staff: Staff, number: Int) -> Payout? { @payouts.get(number) }

pub fn State.payout_count(self, _staff: Staff) -> Size { @payouts.size() }

// The same goes for canceling a payment.
pub fn may_pay(staff_id: Str, owner_id: Str) -> Bool { staff_id != owner_id }
