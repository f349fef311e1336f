// Who may see and do what. Queries and mutations get their rows from these functions, and don't
// test the user themselves. The other parts of this module work out what they return.
part of state

// ## What a harbormaster may not do

// Nobody accepts their own notice.
pub fn may_accept(staff_id: Str, opened: OpenedNotice) -> Bool { staff_id != opened.owner_id }

// A harbormaster may keep a berth, but can't record or correct a night that's on one of their own
// notices, even one that's still waiting.
pub fn State.may_record(self, _staff: Staff, staff_id: Str, night: Date) -> Bool {
  not @shares_in(staff_id, night.day_number())
}

// Nor can they make their share of it larger by striking someone else.
pub fn State.may_strike(self, staff: Staff, staff_id: Str, owner_id: Str, night: Date) -> Bool {
  staff_id == owner_id or @may_record(staff, staff_id, night)
}

// Nobody makes or cancels a payment to themselves.
pub fn may_pay(staff_id: Str, owner_id: Str) -> Bool { staff_id != owner_id }

// Amounts are saved without their currency, so a new one would relabel what has been earned or
// paid.
pub fn State.may_change_currency(self, _staff: Staff) -> Bool {
  @payouts.size() == 0 and not @has_any_rebate()
}

// ## Opening a notice

// A notice that the user has been allowed to read. Only this module can make one.
pub check OpenedNotice {
  pub readonly id: Text,
  pub readonly owner_id: Text,
  pub readonly notice: Notice,
}

pub fn OpenedNotice.trip_id(self) -> Text { @notice.request.change?.trip_id else @id }

// Returns none if the notice is someone else's.
fn open_own(user: User, id: Str, stored: Private<Notice>) -> OpenedNotice? {
  claim (result is not none) == (stored.owner == user.id)

  notice = try stored.read(private_rows.read_as(user.id))
  OpenedNotice { id, owner_id: stored.owner, notice }
}

// Opens anyone's notice, for a harbormaster or for the rules. A claim in main.stet holds it to
// those.
fn contents(stored: Private<Notice>) -> read Notice {
  from stored

  stored.read(private_rows.read_as(stored.owner)) else panic("that's its owner")
}

pub fn State.own_notice(self, user: User, id: Str) -> OpenedNotice {
  if @notices.get(id) is some(stored) and open_own(user, id, stored) is some(opened) {
    return opened
  }

  fail calls.not_found("There's no such notice.")
}

// Returns the notice that the trip began with.
pub fn State.own_trip(self, user: User, id: Str) -> OpenedNotice {
  claim if succeeds {
    @notices.row(id) is some(stored)
      and stored.owner == user.id
      and contents(stored).request.change is none
  }

  original = @own_notice(user, id)
  if original.notice.request.change is not none { fail calls.not_found("There's no such trip.") }
  original
}

pub fn State.any_notice(self, _staff: Staff, id: Str) -> OpenedNotice {
  claim if succeeds { result.id == id and @is_current(result) }

  stored = @notices.get(id) else fail calls.not_found("There's no such notice.")
  OpenedNotice { id, owner_id: stored.owner, notice: contents(stored) }
}

// ## What whoever has opened a notice may see of it

// The nights that are still on a notice, in order.
pub fn State.nights_of(self, opened: OpenedNotice) -> List<Date> {
  @absences.all_with_key(it => it.notice, opened.id).keys().map(key => Date.from_day_number(key.0))
}

// The nights that a harbormaster has taken off it, other than by a strike, in order.
pub fn State.losses_of(self, opened: OpenedNotice) -> List<(DayNumber, Loss)> {
  @losses.all_with_key(it => it.notice, opened.id).map(row => (row.key().0, row.value()))
}

pub fn State.has_losses(self, opened: OpenedNotice) -> Bool {
  @losses.all_with_key(it => it.notice, opened.id).limit(1).count() > 0
}

// The berths that a notice's nights are for, each once.
pub fn State.berths_of(self, opened: OpenedNotice) -> List<Text> {
  absences = @absences.all_with_key(it => it.notice, opened.id).values()
  Set.of(absences.map(it => Text(it.berth))).keys()
}

pub fn State.lines_of(self, opened: OpenedNotice) -> List<StatementLine> { @lines_on(opened.id) }

// ## What an owner may see

pub fn State.own_berth(self, user: User) -> Berth? { @berths.get(user.id) }

pub fn State.own_notices(self, user: User) -> List<OpenedNotice> {
  @notices.all_with_key(it => it.owner, user.id).keys().map(id => @own_notice(user, id))
}

pub fn State.own_trip_absences(self, user: User, trip_id: Text) -> List<AbsenceKey> {
  claim every key: AbsenceKey { result.has(key) == @is_on_trip(key, user.id, trip_id) }

  keys = @absences.all_by(it => it.owner).under(user.id).keys()
  prove every key in keys { @absences.row(key)?.owner_id == user.id }
  keys.filter(key => @is_on_own_trip(user, key.1, trip_id))
}

// Returns the id of the notice by which the trip has this night, if it does.
pub fn State.own_notice_for(self, user: User, trip_id: Str, night: Date) -> Text? {
  ((_, notice_id), _) = try @absences.find(it => it.owner, (user.id, night.day_number()))
  if @is_on_own_trip(user, notice_id, trip_id) { notice_id } else { none }
}

fn State.is_on_own_trip(self, user: User, notice_id: Str, trip_id: Str) -> Bool {
  claim result == @is_trips_notice(notice_id, user.id, trip_id)

  stored = @notices.get(notice_id) else return false
  open_own(user, notice_id, stored) is some(opened) and opened.trip_id() == trip_id
}

pub fn State.is_away(self, user: User, night: Date) -> Bool {
  @shares_in(user.id, night.day_number())
}

// A night stays with the berth that it was for once it has passed. If the harbor's date then goes
// back, as it can with a new time zone, a berth that has changed hands may still have such a night.
pub fn State.was_anothers_berth(self, user: User, night: Date) -> Bool {
  berth = @own_berth(user) else return false
  @other_owner_in(berth.name, night.day_number(), user.id) is not none
}

// Any owner can find out that a night is closed.
pub fn State.is_recorded(self, date: Date) -> Bool { @nights.has(date.day_number()) }

pub fn State.own_history(self, user: User) -> (Books, List<Receipt>) { @history(user.id) }

// ## What a harbormaster may see
// Only a harbormaster's call is given a `Staff`.

pub fn State.berth_of(self, _staff: Staff, owner_id: Str) -> Berth? { @berths.get(owner_id) }

pub fn State.berth_holders(self, _staff: Staff) -> List<Text> { @berths.all().keys() }

// Returns the id of the berth's owner. "a1" is the same berth as "A1".
pub fn State.holder_of(self, _staff: Staff, berth_name: Str) -> Text? {
  @berths.find(it => it.name, unicode.name_key(berth_name))?.0
}

// The first of an owner's coming nights on which this berth was someone else's, and whose it was.
pub fn State.first_clash(
  self,
  _staff: Staff,
  owner_id: Text,
  berth_name: Str,
  now: Moment,
) -> (Date, Text)? {
  @clash_in(berth_name, owner_id, now)
}

// All the terms that the harbor has had, oldest first, each with who saved it.
pub fn State.signed_terms(self, _staff: Staff) -> List<(Terms, Signature?)> {
  settings = @settings else return []
  [(settings.first_terms, settings.first_signature)]
    + @terms_changes.all().values().map(it => (it.terms, some(it.signature)))
}

pub fn State.notices_of(self, staff: Staff, owner_id: Str) -> List<OpenedNotice> {
  @notices.all_with_key(it => it.owner, owner_id).keys().map(id => @any_notice(staff, id))
}

// The notices that have a night still to be decided, oldest first.
pub fn State.waiting_notices(self, staff: Staff) -> List<OpenedNotice> {
  var ids = Set<Text>()
  for row in @absences.all_by(it => it.waiting) { ids.add(row.key().1) }
  ids.keys().sorted().map(id => @any_notice(staff, id))
}

// Gives each absence with its notice's id, and the earliest notice first.
pub fn State.absences_on(self, _staff: Staff, night: Date) -> List<(Text, Absence)> {
  @queued_absences(night)
}

pub fn State.absence_count(self, _staff: Staff, night: Date) -> Int {
  @absences.count_under(night.day_number())
}

pub fn State.waiting_count(self, _staff: Staff, night: Date) -> Int {
  @absences.count_by(it => it.waiting, night.day_number())
}

pub fn State.first_night_away(self, _staff: Staff) -> Date? {
  @absences.all().limit(1).keys().first().map(key => Date.from_day_number(key.0))
}

pub fn State.night(self, _staff: Staff, date: Date) -> Night? { @nights.get(date.day_number()) }

// Returns none if the night isn't recorded.
pub fn State.tally(self, _staff: Staff, date: Date) -> Tally? { @tally_of(date.day_number()) }

pub fn State.portions(self, _staff: Staff, date: Date) -> List<Portion> { @portions_on(date) }

pub fn State.all_books(self, _staff: Staff) -> Map<Text, Books> { @books_by_owner() }

pub fn State.history_of(self, _staff: Staff, owner_id: Text) -> (Books, List<Receipt>) {
  @history(owner_id)
}

pub fn State.dues_through(self, _staff: Staff, last_night: Date) -> Map<Text, Amount> {
  @dues(last_night.day_number())
}

pub fn State.last_night_paid(self, _staff: Staff) -> Date? {
  @paid_through().map(night => Date.from_day_number(night))
}

pub fn State.payout(self, _staff: Staff, number: Int) -> Payout? { @payouts.get(number) }

pub fn State.payout_count(self, _staff: Staff) -> Size { @payouts.size() }
