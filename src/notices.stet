// An owner hands in the nights that they'll be away, withdraws those that they won't be, and
// changes the dates of a trip.
import calls { Edit }
import time { Date, DayNumber }
import server/backend { Tx, User }
import ../share/dates { Dates, max_days_ahead }
import ../share/wording
import ./berths { Berth }
import ./state {
  Absence, AbsenceKey, BerthName, DateChange, max_yearly_notices, Remark, Request, State,
}
import ./trips { Trip }

export query my_berth(user: User, db: State) -> Berth? { berths.shown(db.own_berth(user)) }

export query mine(user: User, db: State) -> List<Trip> { trips.list(db, db.own_notices(user)) }

// Returns the notice's id, which is also its trip's. If any of its nights is refused, so is the
// whole notice.
export mutation hand_in(
  user: User,
  edit db: State,
  edit tx: Tx,
  first: Date,
  last: Date,
  remark: Remark,
) -> Text {
  berth_name = own_berth_name(db, user)
  check_order(first, last)
  check_is_in_reach(last, db.today(tx.now))
  add_notice(edit db, edit tx, user, berth_name, Request {
    first,
    last,
    remark,
    handed_in_at: tx.now,
  })
}

// If any night is refused, so is the whole change.
export mutation change_dates(
  user: User,
  edit db: State,
  edit tx: Tx,
  trip_id: Text,
  change: Edit<Dates>,
) -> Dates {
  spec was = old db
  claim if succeeds {
    trip_dates(was, user, trip_id) is some(earlier)
      and change.over(earlier) returns wanted
      and has_moved(was, db, user.id, trip_id, earlier, wanted)
  }

  // Nobody gets an accepted night by it, and nobody else's nights are touched.
  claim if succeeds {
    every key: AbsenceKey {
      db.absence_at(key) == was.absence_at(key)
        or (db.absence_at(key)?.is_accepted != true
          and (was.absence_at(key)?.owner_id else user.id) == user.id)
    }
  }

  remark = db.own_trip(user, trip_id).notice.request.remark
  earlier = trip_dates(db, user, trip_id) else fail calls.invalid("This trip has no nights left.")
  wanted = change.over(earlier)
  Dates { first, last } = wanted
  check_order(first, last)
  withdraw_outside(edit db, user, trip_id, wanted)
  if not earlier.spans(first.day_number()) or not earlier.spans(last.day_number()) {
    request = Request {
      first,
      last,
      remark,
      handed_in_at: tx.now,
      change: DateChange { trip_id, earlier },
    }

    _ = add_notice(edit db, edit tx, user, own_berth_name(db, user), request)
  }

  trip_dates(db, user, trip_id) else wanted
}

// The first and the last night that the trip still has.
fn trip_dates(db: State, user: User, trip_id: Text) -> Dates? {
  claim every key: AbsenceKey {
    if db.is_on_trip(key, user.id, trip_id) { result is some(dates) and dates.spans(key.0) }
  }

  claim if result is some(dates) {
    (any key: AbsenceKey {
      key.0 == dates.first.day_number() and db.is_on_trip(key, user.id, trip_id)
    })
      and any key: AbsenceKey {
        key.0 == dates.last.day_number() and db.is_on_trip(key, user.id, trip_id)
      }
  }

  keys = db.own_trip_absences(user, trip_id)
  (first, last) = (try keys.min_by(key => key.0), try keys.max_by(key => key.0))
  Dates { first: Date.from_day_number(first.0), last: Date.from_day_number(last.0) }
}

// The trip has lost its nights that are outside the new dates, and gained every night that's only
// within those. All other nights are as they were.
spec fn has_moved(
  was: State,
  db: State,
  owner_id: Text,
  trip_id: Text,
  earlier: Dates,
  wanted: Dates,
) -> Bool {
  opaque
  (every key: AbsenceKey {
    if was.is_on_trip(key, owner_id, trip_id) and not is_within(key.0, wanted) {
      db.absence_at(key) is none
    } else if is_within(key.0, wanted)
        and not is_within(key.0, earlier)
        and was.absence_at(key) is none {
      db.absence_at(key) is none or db.is_on_trip(key, owner_id, trip_id)
    } else {
      db.absence_at(key) == was.absence_at(key)
    }
  })
    and every night: DayNumber {
      if is_within(night, wanted) and not is_within(night, earlier) {
        any id: Text { db.is_on_trip((night, id), owner_id, trip_id) }
      }
    }
}

// This doesn't call `Dates.spans`, so that a slip there can't make a wrong change look right.
spec fn is_within(night: Int, dates: Dates) -> Bool {
  not (night < dates.first.day_number() or night > dates.last.day_number())
}

fn withdraw_outside(edit db: State, user: User, trip_id: Text, wanted: Dates) {
  spec was = old db
  claim if succeeds {
    every key: AbsenceKey {
      db.absence_at(key)
        == if was.is_on_trip(key, user.id, trip_id) and not wanted.spans(key.0) {
          none
        } else {
          was.absence_at(key)
        }
    }
  }

  keys = db.own_trip_absences(user, trip_id)
  for done, (day, notice_id) in keys {
    invariant db.has_only_dropped(was, user.id)
    invariant every key: AbsenceKey {
      db.absence_at(key)
        == if keys[..done].has(key) and not wanted.spans(key.0) {
          none
        } else {
          was.absence_at(key)
        }
    }

    if wanted.spans(day) { continue }
    proof time.date_round_trip_from_day(day)
    check_is_open(db, Date.from_day_number(day))
    db.remove_absence(Date.from_day_number(day), notice_id)
  }
}

// Returns its id.
fn add_notice(
  edit db: State,
  edit tx: Tx,
  user: User,
  berth_name: BerthName,
  request: Request,
) -> Text {
  spec was = old db
  claim if succeeds {
    every key: AbsenceKey {
      db.absence_at(key)
        == if key.1 == result and request.asks_for(key.0) {
          Absence { owner_id: user.id, berth: berth_name }
        } else {
          was.absence_at(key)
        }
    }
  }

  claim if succeeds {
    db.is_trips_notice(result, user.id, request.change?.trip_id else result)
      and every night: DayNumber {
        not request.asks_for(night) or was.absence_at((night, result)) is none
      }
  }

  check_limit(db, user, tx.now)
  today = db.today(tx.now)
  opened = db.add_notice(tx.new_id(), user.id, request)

  // This doesn't list the nights first, since the dates may be centuries apart.
  for day in request.first.day_number()..=request.last.day_number() {
    invariant if (old db).is_valid() { db.is_valid() }
    invariant every key: AbsenceKey {
      db.absence_at(key)
        == if key.1 == opened.id and key.0 < day and request.asks_for(key.0) {
          Absence { owner_id: user.id, berth: berth_name }
        } else {
          was.absence_at(key)
        }
    }

    invariant every done: DayNumber {
      if done < day and request.asks_for(done) { was.absence_at((done, opened.id)) is none }
    }

    if not request.asks_for(day) { continue }
    proof time.date_round_trip_from_day(day)
    night = Date.from_day_number(day)
    check_is_free(db, user, berth_name, night, today, is_gained: request.change is not none)
    db.add_absence(opened, day, berth_name)
  }

  opened.id
}

fn own_berth_name(db: State, user: User) -> BerthName {
  db.own_berth(user)?.name else fail calls.forbidden("The harbormaster hasn't given you a berth.")
}

fn check_order(first: Date, last: Date) {
  if last < first {
    fail calls.invalid("The last night can't be before the first.", field: "last")
  }
}

fn check_is_in_reach(night: Date, today: Date) {
  if time.days_between(today, night) > max_days_ahead {
    fail calls.invalid("You can hand in nights up to a year ahead.", field: "last")
  }
}

fn check_limit(db: State, user: User, now: Moment) {
  if db.own_notices(user).count(it => it.notice.is_within_a_year_of(now)) >= max_yearly_notices {
    most = max_yearly_notices.with_commas()
    fail calls.invalid("You've handed in {most} notices within a year, which is the most allowed.")
  }
}

fn check_is_free(
  db: State,
  user: User,
  berth_name: Str,
  night: Date,
  today: Date,
  is_gained: Bool,
) {
  if night.day_number() < today.day_number() {
    fail calls.invalid("{wording.day(night)} has already passed.", field: "first")
  }

  check_is_in_reach(night, today)
  check_is_open(db, night)
  if db.is_away(user, night) {
    if is_gained {
      fail calls.invalid("{wording.day(night)} is on another of your trips.")
    }

    fail calls.invalid("You've already handed in {wording.day(night)}.")
  }

  if db.was_anothers_berth(user, night) {
    fail calls.invalid("Berth {berth_name} wasn't yours yet on {wording.day(night)}.")
  }
}

pub fn check_is_open(db: State, night: Date) {
  if db.is_recorded(night) {
    fail calls.invalid("{wording.day(night)} is closed, since its visitors have been recorded.")
  }
}

// A night that's no longer on the trip is passed over, since that's what the owner wanted.
export mutation withdraw(user: User, edit db: State, id: Text, nights: List<Date>) {
  _ = db.own_trip(user, id)
  if nights.is_empty() { fail calls.invalid("Choose the nights to withdraw.") }
  for night in nights {
    invariant db.has_only_dropped(old db, user.id)

    notice_id = db.own_notice_for(user, id, night) else continue
    check_is_open(db, night)
    db.remove_absence(night, notice_id)
  }
}
