// What an owner is shown of a trip, which is put together from its notices.
import time { Date }
import ../share/dates { Dates }
import ../share/rebate { Money }
import ./account
import ./account { Signed }
import ./state { OpenedNotice, State }

// A trip is accepted if any of its nights is.
pub type Standing = waiting | accepted | returned | withdrawn

pub data Share { date: Date, amount: Money }

// `signed` is none if it isn't known who struck the night.
pub data Strike { night: Date, signed: Signed? }

pub data Return { nights: List<Date>, reason: Text }

// `nights` has those that are still on the trip, `waiting` those of them that have no answer yet,
// and `shares` one for each that is recorded. If it has no nights, `dates` are the last that were
// handed in for it.
pub data Trip {
  key id: Text,
  dates: Dates,
  remark: Text,
  standing: Standing,
  nights: List<Date>,
  waiting: List<Date>,
  shares: List<Share>,
  withdrawn: List<Date>,  // empty if the whole trip was
  struck: List<Strike>,
  returns: List<Return>,
}

// Takes the trip's notices, oldest first.
pub fn shown(db: State, notices: [OpenedNotice]) -> Trip {
  (original, latest) = (notices[0], notices[notices.size - 1].notice.request)
  nights = notices.flat_map(it => db.nights_of(it)).sorted()
  waiting = notices.flat_map(it => if it.notice.decision is none { db.nights_of(it) } else { [] })
  struck = notices
    .flat_map(it => it.notice.struck)
    .map(it => Strike { night: it.night, signed: account.signed(db, it.signature) })

  // This saves listing the nights of what may be thousands of trips that were simply withdrawn.
  was_refused = not struck.is_empty() or notices.any(it => reason(it) is not none)
  (withdrawn, returns) = if nights.is_empty() and not was_refused {
    ([], [])
  } else {
    losses(notices, nights)
  }

  standing: Standing = match (nights.is_empty(), returns.is_empty()) {
    (false, _) => if waiting.size == nights.size { :waiting } else { :accepted }
    (true, false) => :returned
    (true, true) => if struck.is_empty() { :withdrawn } else { :accepted }
  }

  earnings = notices.flat_map(it => db.earnings_of(it)).sorted_by(it => it.date)
  Trip {
    id: original.id,
    dates: Dates { first: nights.first() else latest.first, last: nights.last() else latest.last },
    remark: original.notice.request.remark,
    standing,
    nights,
    waiting: waiting.sorted(),
    shares: earnings.map(it => Share { date: it.date, amount: it.share() }),
    withdrawn: if standing is :withdrawn { [] } else { withdrawn },
    struck: struck.sorted_by(it => it.night),
    returns,
  }
}

// Why the notice was returned, if it was.
fn reason(opened: OpenedNotice) -> Text? {
  if opened.notice.decision?.verdict is some(:returned(why)) { why } else { none }
}

// The nights that have been withdrawn from the trip, and those that were returned. Where several
// notices asked for a night, the latest says what became of it.
fn losses(notices: [OpenedNotice], nights: [Date]) -> (List<Date>, List<Return>) {
  var settled = Set.of(nights), withdrawn = List<Date>(), returns = List<Return>()
  for opened in reverse notices {
    lost = opened.notice.request.nights().filter(night => not settled.has(night))
    for night in lost { settled.add(night) }
    match reason(opened) {
      none => withdrawn += lost.filter(night => not opened.notice.has_struck(night))
      some(why) => if not lost.is_empty() { returns.push(Return { nights: lost, reason: why }) }
    }
  }

  (withdrawn.sorted(), returns.reversed())
}
