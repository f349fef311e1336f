// An owner hands in the nights that they'll be away, withdraws those that they won't be, and
// changes the dates of a trip.
import calls { Edit }
import time { Date }
import server/backend { Tx, User }
import ../share/dates { Dates }
import ../share/horizon { max_days_ahead }
import ../share/wording
import ./berths { Berth }
import ./state { BerthName, DateChange, max_yearly_notices, Remark, Request, State }
import ./trips { Trip }

export query my_berth(user: User, db: State) -> Berth? { berths.shown(db.own_berth(user)) }

// Gives the user's trips in the order of their first nights.
export query mine(user: User, db: State) -> List<Trip> {
  db.own_trips(user).map(notices => trips.shown(db, notices)).sorted_by(it => it.dates.first)
}

// Returns the notice's id, which is also its trip's. If any of its nights is refused, so is the
// whole notice.
export mutation hand_in(
  user: User,
  edit db: State,
  edit tx: Tx,
  first: Date,
  last: Date,
  remark: Remark,
) -> Text {
  berth_name = own_berth_name(db, user)
  check_order(first, last)
  check_is_in_reach(last, db.today(tx.now))
  add_notice(edit db, edit tx, user, berth_name, Request {
    first,
    last,
    remark,
    handed_in_at: tx.now,
  })
}

// Withdraws the nights that are only within the trip's old dates, and hands in those that are only
// within the new. If any of them is refused, so is the whole change.
export mutation change_dates(
  user: User,
  edit db: State,
  edit tx: Tx,
  trip_id: Text,
  change: Edit<Dates>,
) -> Dates {
  remark = db.own_trip(user, trip_id).notice.request.remark
  earlier =
    present_dates(db, user, trip_id) else fail calls.invalid("This trip has no nights left.")
  wanted = change.over(earlier)
  Dates { first, last } = wanted
  check_order(first, last)

  for (day, notice_id) in db.own_trip_absences(user, trip_id) {
    if wanted.spans(day) { continue }
    check_is_open(db, Date.from_day_number(day))
    db.remove_absence(Date.from_day_number(day), notice_id)
  }

  if not (earlier.spans(first.day_number()) and earlier.spans(last.day_number())) {
    request = Request {
      first,
      last,
      remark,
      handed_in_at: tx.now,
      change: DateChange { trip_id, earlier },
    }

    _ = add_notice(edit db, edit tx, user, own_berth_name(db, user), request)
  }

  present_dates(db, user, trip_id) else wanted
}

fn present_dates(db: State, user: User, trip_id: Str) -> Dates? {
  nights = db.own_trip_absences(user, trip_id).map(key => Date.from_day_number(key.0))
  Dates { first: try nights.first(), last: try nights.last() }
}

// Returns its id.
fn add_notice(
  edit db: State,
  edit tx: Tx,
  user: User,
  berth_name: BerthName,
  request: Request,
) -> Text {
  check_limit(db, user, tx.now)
  today = db.today(tx.now)
  opened = db.add_notice(tx.new_id(), user.id, request)

  // This doesn't list the nights first, since the dates may be centuries apart.
  for day in request.first.day_number()..=request.last.day_number() {
    invariant if (old db).is_valid() { db.is_valid() }

    if not request.asks_for(day) { continue }
    proof time.date_round_trip_from_day(day)
    check_is_free(
      db,
      user,
      berth_name,
      Date.from_day_number(day),
      today,
      request.change is not none,
    )
    db.add_absence(opened, day, berth_name)
  }

  opened.id
}

fn own_berth_name(db: State, user: User) -> BerthName {
  db.own_berth(user)?.name else fail calls.forbidden("The harbormaster hasn't given you a berth.")
}

fn check_order(first: Date, last: Date) {
  if last < first {
    fail calls.invalid("The last night can't be before the first.", field: "last")
  }
}

fn check_is_in_reach(night: Date, today: Date) {
  if time.days_between(today, night) > max_days_ahead {
    fail calls.invalid("You can hand in nights up to a year ahead.", field: "last")
  }
}

fn check_limit(db: State, user: User, now: Moment) {
  if db.own_notices(user).count(it => it.notice.is_within_a_year_of(now)) >= max_yearly_notices {
    most = max_yearly_notices.with_commas()
    fail calls.invalid("You've handed in {most} notices within a year, which is the most allowed.")
  }
}

fn check_is_free(
  db: State,
  user: User,
  berth_name: Str,
  night: Date,
  today: Date,
  is_gained: Bool,
) {
  if night.day_number() < today.day_number() {
    fail calls.invalid("{wording.day(night)} has already passed.", field: "first")
  }

  check_is_in_reach(night, today)
  check_is_open(db, night)
  if db.is_away(user, night) {
    if is_gained {
      fail calls.invalid("{wording.day(night)} is on another of your trips.")
    }

    fail calls.invalid("You've already handed in {wording.day(night)}.")
  }

  if db.was_anothers_berth(user, night) {
    fail calls.invalid("Berth {berth_name} wasn't yours yet on {wording.day(night)}.")
  }
}

pub fn check_is_open(db: State, night: Date) {
  if db.is_recorded(night) {
    fail calls.invalid("{wording.day(night)} is closed, since its visitors have been recorded.")
  }
}

// A night that's no longer on the trip is passed over, since that's what the owner wanted.
export mutation withdraw(user: User, edit db: State, id: Text, nights: List<Date>) {
  _ = db.own_trip(user, id)
  if nights.is_empty() { fail calls.invalid("Choose the nights to withdraw.") }
  for night in nights {
    invariant db.has_only_lost(old db, user.id)

    notice_id = db.own_notice_for(user, id, night) else continue
    check_is_open(db, night)
    db.remove_absence(night, notice_id)
  }
}
