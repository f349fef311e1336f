// An owner hands in the nights that they'll be away, and withdraws those that they won't be.
import calls
import time { Date }
import server/backend { Tx, User }
import ../share/horizon { max_days_ahead }
import ../share/wording
import ./berths { Berth }
import ./state { max_yearly_notices, Remark, Request, State }
import ./trips { Trip }

export query my_berth(user: User, db: State) -> Berth? { berths.shown(db.own_berth(user)) }

// Gives the user's trips in the order of their first nights.
export query mine(user: User, db: State) -> List<Trip> {
  db.own_notices(user).map(opened => trips.shown(db, [opened])).sorted_by(it => it.dates.first)
}

// Returns the notice's id. If any of its nights is refused, so is the whole notice.
export mutation hand_in(
  user: User,
  edit db: State,
  edit tx: Tx,
  first: Date,
  last: Date,
  remark: Remark,
) -> Text {
  berth = db.own_berth(user) else fail calls.forbidden("The harbormaster hasn't given you a berth.")
  today = db.today(tx.now)
  check_length(first, last, today)
  check_limit(db, user, tx.now)

  opened =
    db.add_notice(tx.new_id(), user.id, Request { first, last, remark, handed_in_at: tx.now })

  // This doesn't list the nights first, since `first` may be centuries ago.
  for day in first.day_number()..=last.day_number() {
    invariant if (old db).is_valid() { db.is_valid() }

    proof time.date_round_trip_from_day(day)
    check_is_free(db, user, berth.name, Date.from_day_number(day), today)
    db.add_absence(opened, day, berth.name)
  }

  opened.id
}

fn check_length(first: Date, last: Date, today: Date) {
  if last < first {
    fail calls.invalid("The last night can't be before the first.", field: "last")
  }

  if time.days_between(today, last) > max_days_ahead {
    fail calls.invalid("You can hand in nights up to a year ahead.", field: "last")
  }
}

fn check_limit(db: State, user: User, now: Moment) {
  if db.own_notices(user).count(it => it.notice.is_within_a_year_of(now)) >= max_yearly_notices {
    most = max_yearly_notices.with_commas()
    fail calls.invalid("You've handed in {most} notices within a year, which is the most allowed.")
  }
}

fn check_is_free(db: State, user: User, berth_name: Str, night: Date, today: Date) {
  if night.day_number() < today.day_number() {
    fail calls.invalid("{wording.day(night)} has already passed.", field: "first")
  }

  check_is_open(db, night)
  if db.is_away(user, night) {
    fail calls.invalid("You've already handed in {wording.day(night)}.")
  }

  if db.was_anothers_berth(user, night) {
    fail calls.invalid("Berth {berth_name} wasn't yours yet on {wording.day(night)}.")
  }
}

pub fn check_is_open(db: State, night: Date) {
  if db.is_recorded(night) {
    fail calls.invalid("{wording.day(night)} is closed, since its visitors have been recorded.")
  }
}

// A night that's no longer on the notice is passed over, since that's what the owner wanted.
export mutation withdraw(user: User, edit db: State, id: Text, nights: List<Date>) {
  _ = db.own_notice(user, id)
  if nights.is_empty() { fail calls.invalid("Choose the nights to withdraw.") }
  for night in nights {
    invariant db.has_only_lost(old db, user.id)

    if not db.has_own_absence(user, night, id) { continue }
    check_is_open(db, night)
    db.remove_absence(night, id)
  }
}
