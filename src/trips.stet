// What an owner is shown of a trip, which is put together from its notices.
import time { Date }
import ../share/dates { Dates }
import ../share/rebate { Money }
import ./account
import ./account { Signed }
import ./state { Decision, Loss, OpenedNotice, Request, Signature, State }

// A trip is accepted if any of its nights is.
pub type Standing = waiting | accepted | returned | released | withdrawn

pub data Share { date: Date, amount: Money }

// `signed` is none if it isn't known who struck the night.
pub data Strike { night: Date, signed: Signed? }

pub data Return { nights: List<Date>, reason: Text }

// The nights that a release of the berth took.
pub data Release { nights: List<Date>, signed: Signed }

// `nights` has those that are still on the trip, `waiting` those of them that have no answer yet,
// and `shares` one for each that is recorded.
pub data Trip {
  key id: Text,
  dates: Dates,
  remark: Text,
  standing: Standing,
  nights: List<Date>,
  waiting: List<Date>,
  shares: List<Share>,
  withdrawn: List<Date>,  // empty if the whole trip was
  struck: List<Strike>,
  returns: List<Return>,
  releases: List<Release>,
}

// Takes the trip's notices, oldest first.
pub fn shown(db: State, notices: [OpenedNotice]) -> Trip {
  (original, latest) = (notices[0], notices[notices.size - 1].notice.request)
  nights = notices.flat_map(it => db.nights_of(it)).sorted()
  waiting = notices.flat_map(it => if it.notice.decision is none { db.nights_of(it) } else { [] })
  struck = notices
    .flat_map(it => it.notice.struck)
    .map(it => Strike { night: it.night, signed: account.signed(db, it.signature) })

  // This saves listing the nights of what may be thousands of trips that were simply withdrawn.
  was_withdrawn = nights.is_empty()
    and struck.is_empty()
    and notices.all(it => reason(it) is none and not db.has_losses(it))
  lost = if was_withdrawn { Losses {} } else { losses(db, notices, nights) }

  (standing, dates) = if ends_of(nights) is some(kept) {
    (if waiting.size == nights.size { Standing.waiting } else { Standing.accepted }, kept)
  } else {
    ending(latest, lost, was_struck: not struck.is_empty())
  }

  Losses { withdrawn, returns, releases } = take lost
  is_all_withdrawn = standing is :withdrawn and returns.is_empty() and releases.is_empty()
  earnings = notices.flat_map(it => db.earnings_of(it)).sorted_by(it => it.date)
  Trip {
    id: original.id,
    dates,
    remark: original.notice.request.remark,
    standing,
    nights,
    waiting: waiting.sorted(),
    shares: earnings.map(it => Share { date: it.date, amount: it.share() }),
    withdrawn: if is_all_withdrawn { [] } else { withdrawn },
    struck: struck.sorted_by(it => it.night),
    returns,
    releases,
  }
}

fn ends_of(nights: [Date]) -> Dates? { Dates { first: try nights.min(), last: try nights.max() } }

// A trip with no nights left goes by what became of the dates that were last handed in for it.
fn ending(latest: Request, lost: Losses, was_struck: Bool) -> (Standing, Dates) {
  last_dates = Dates { first: latest.first, last: latest.last }
  for (standing, taken) in [
    (Standing.released, lost.releases.flat_map(it => it.nights)),
    (Standing.returned, lost.returns.flat_map(it => it.nights)),
  ] {
    dates = ends_of(taken.filter(it => last_dates.spans(it.day_number()))) else continue
    return (standing, dates)
  }

  (if was_struck { :accepted } else { :withdrawn }, last_dates)
}

// Why the notice was returned, if it was.
fn reason(opened: OpenedNotice) -> Text? {
  if opened.notice.decision?.verdict is some(:returned(why)) { why } else { none }
}

data Losses { withdrawn: List<Date> = [], returns: List<Return> = [], releases: List<Release> = [] }

// What became of the nights that are off the trip, unless they were struck. Where several notices
// asked for a night, the latest says.
fn losses(db: State, notices: [OpenedNotice], nights: [Date]) -> Losses {
  var settled = Set.of(nights), withdrawn = List<Date>(), returns = List<Return>()
  var released = Map<Signature, List<Date>>()
  for i, opened in reverse notices {
    var taken = db.losses_of(opened), returned = List<Date>()
    if taken.is_empty() { taken = old_return(opened, later: notices[i + 1..]) }
    for night in opened.notice.request.nights() {
      if settled.has(night) { continue }
      settled.add(night)
      match taken.get(night) {
        some(:returned) => returned.push(night)
        some(:released(signature)) => released.get_or_insert(signature, []).push(night)
        none => if not opened.notice.has_struck(night) { withdrawn.push(night) }
      }
    }

    if reason(opened) is some(why) and not returned.is_empty() {
      returns.push(Return { nights: returned, reason: why })
    }
  }

  releases = released.map((signature, days) => Release {
    nights: days.sorted(),
    signed: Signed { by: account.name_of(db, signature.by), at: signature.at },
  })

  Losses {
    withdrawn: withdrawn.sorted(),
    returns: returns.reversed(),
    releases: releases.sorted_by(it => it.signed.at),
  }
}

// A return from before losses were saved is taken to cover all that its notice asked for, except
// what a later notice had already left out of the trip's dates.
fn old_return(opened: OpenedNotice, later: [OpenedNotice]) -> Map<Date, Loss> {
  some(Decision { verdict: :returned(_), at, .. }) = opened.notice.decision else return Map()
  var first = opened.notice.request.first, last = opened.notice.request.last
  for it in later {
    change = it.notice.request
    if change.handed_in_at < at {
      (first, last) = (max(first, change.first), min(last, change.last))
    }
  }

  Map.of(first.through(last), night => (night, Loss.returned))
}
