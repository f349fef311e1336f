// What an owner is shown of a trip, which is put together from its notices.
import time { Date }
import ../share/dates { Dates }
import ../share/rebate { Money }
import ./account
import ./account { Signed }
import ./state { Decision, Loss, OpenedNotice, Request, State }

// A trip is accepted if any of its nights is.
pub type Standing = waiting | accepted | returned | released | withdrawn

pub data Share { date: Date, amount: Money }

// `signed` is none if it isn't known who struck the night.
pub data Strike { night: Date, signed: Signed? }

pub data Return { nights: List<Date>, reason: Text }

// `nights` has those that are still on the trip, `waiting` those of them that have no answer yet,
// and `shares` one for each that is recorded.
pub data Trip {
  key id: Text,
  dates: Dates,
  remark: Text,
  standing: Standing,
  nights: List<Date>,
  waiting: List<Date>,
  shares: List<Share>,
  withdrawn: List<Date>,  // empty if the whole trip was
  struck: List<Strike>,
  returns: List<Return>,
}

// Takes the trip's notices, oldest first.
pub fn shown(db: State, notices: [OpenedNotice]) -> Trip {
  (original, latest) = (notices[0], notices[notices.size - 1].notice.request)
  nights = notices.flat_map(it => db.nights_of(it)).sorted()
  waiting = notices.flat_map(it => if it.notice.decision is none { db.nights_of(it) } else { [] })
  struck = notices
    .flat_map(it => it.notice.struck)
    .map(it => Strike { night: it.night, signed: account.signed(db, it.signature) })

  // This saves listing the nights of what may be thousands of trips that were simply withdrawn.
  was_refused = not struck.is_empty() or notices.any(it => reason(it) is not none)
  Losses { withdrawn, returns } = if nights.is_empty() and not was_refused {
    Losses {}
  } else {
    losses(db, notices, nights)
  }

  (standing, dates) = if ends_of(nights) is some(kept) {
    (if waiting.size == nights.size { Standing.waiting } else { Standing.accepted }, kept)
  } else {
    ending(latest, returns, was_struck: not struck.is_empty())
  }

  earnings = notices.flat_map(it => db.earnings_of(it)).sorted_by(it => it.date)
  Trip {
    id: original.id,
    dates,
    remark: original.notice.request.remark,
    standing,
    nights,
    waiting: waiting.sorted(),
    shares: earnings.map(it => Share { date: it.date, amount: it.share() }),
    withdrawn: if standing is :withdrawn and returns.is_empty() { [] } else { withdrawn },
    struck: struck.sorted_by(it => it.night),
    returns,
  }
}

fn ends_of(nights: [Date]) -> Dates? { Dates { first: try nights.min(), last: try nights.max() } }

// A trip with no nights left goes by what became of the dates that were last handed in for it.
fn ending(latest: Request, returns: [Return], was_struck: Bool) -> (Standing, Dates) {
  last_dates = Dates { first: latest.first, last: latest.last }
  returned = returns.flat_map(it => it.nights).filter(it => last_dates.spans(it.day_number()))
  if ends_of(returned) is some(dates) { return (:returned, dates) }
  (if was_struck { :accepted } else { :withdrawn }, last_dates)
}

// Why the notice was returned, if it was.
fn reason(opened: OpenedNotice) -> Text? {
  if opened.notice.decision?.verdict is some(:returned(why)) { why } else { none }
}

data Losses { withdrawn: List<Date> = [], returns: List<Return> = [] }

// What became of the nights that are off the trip, unless they were struck. Where several notices
// asked for a night, the latest says.
fn losses(db: State, notices: [OpenedNotice], nights: [Date]) -> Losses {
  var settled = Set.of(nights), withdrawn = List<Date>(), returns = List<Return>()
  for i, opened in reverse notices {
    var taken = db.losses_of(opened), returned = List<Date>()
    if taken.is_empty() { taken = old_return(opened, later: notices[i + 1..]) }
    for night in opened.notice.request.nights() {
      if settled.has(night) { continue }
      settled.add(night)
      match taken.get(night) {
        some(:returned) => returned.push(night)
        none => if not opened.notice.has_struck(night) { withdrawn.push(night) }
      }
    }

    if reason(opened) is some(why) and not returned.is_empty() {
      returns.push(Return { nights: returned, reason: why })
    }
  }

  Losses { withdrawn: withdrawn.sorted(), returns: returns.reversed() }
}

// A return from before losses were saved is taken to cover all that its notice asked for, except
// what a later notice had already left out of the trip's dates.
fn old_return(opened: OpenedNotice, later: [OpenedNotice]) -> Map<Date, Loss> {
  some(Decision { verdict: :returned(_), at, .. }) = opened.notice.decision else return Map()
  var first = opened.notice.request.first, last = opened.notice.request.last
  for it in later {
    change = it.notice.request
    if change.handed_in_at < at {
      (first, last) = (max(first, change.first), min(last, change.last))
    }
  }

  Map.of(first.through(last), night => (night, Loss.returned))
}
