// The harbormaster's overview of many nights.
import time { Date, YearMonth }
import server/backend { Now, Staff }
import ../share/rebate { Tally }
import ./state { State }

// `accepted` and `waiting` count the berths that have been handed in. `tally` is none until the
// night is recorded.
pub data Day { date: Date, accepted: Int, waiting: Int, tally: Tally? }

pub data Month { month: YearMonth, days: List<Day> }

// Gives the current month unless it's asked for another.
export query month(staff: Staff, db: State, now: Now, wanted: YearMonth?) -> Month {
  shown = wanted else db.today(now).year_month()
  days = shown.first_day().through(shown.last_day()).map(date => {
    waiting = db.waiting_count(staff, date)
    accepted = db.absence_count(staff, date) - waiting
    Day { date, accepted, waiting, tally: db.tally(staff, date) }
  })

  Month { month: shown, days }
}

// The nights before tonight on which someone was away, and whose visitors aren't recorded. Those
// owners are still waiting to hear what they've earned.
export query overdue(staff: Staff, db: State, now: Now) -> List<Date> {
  today = db.today(now)
  first = db.first_night_away(staff) else today
  first.through(today).filter(date => {
    date < today and not db.is_recorded(date) and db.absence_count(staff, date) > 0
  })
}
