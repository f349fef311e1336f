// What an owner is shown of a trip, which is put together from its notices.
import time { Date }
import ../share/dates { Dates }
import ../share/rebate { Money }
import ./account
import ./account { Signed }
import ./fates
import ./fates { Losses, Release, Return }
import ./state { OpenedNotice, Request, State }

// A trip is accepted if any of its nights is.
pub type Standing = waiting | accepted | returned | released | withdrawn

pub data Share { date: Date, amount: Money }

// `signed` is none if it isn't known who struck the night.
pub data Strike { night: Date, signed: Signed? }

// `nights` has those that are still on the trip, `waiting` those of them that have no answer yet,
// and `shares` one for each that is recorded.
pub data Trip {
  key id: Text,
  dates: Dates,
  remark: Text,
  standing: Standing,
  nights: List<Date>,
  waiting: List<Date>,
  shares: List<Share>,
  withdrawn: List<Date>,  // empty if the whole trip was
  struck: List<Strike>,
  returns: List<Return>,
  releases: List<Release>,
}

// Takes all of an owner's notices, oldest first. Gives their trips in the order of their first
// nights.
pub fn list(db: State, take notices: List<OpenedNotice>) -> List<Trip> {
  var by_trip = Map<Text, List<OpenedNotice>>()
  for opened in take notices { by_trip.get_or_insert(opened.trip_id(), []).push(opened) }
  by_trip.map((_, its_notices) => shown(db, its_notices)).sorted_by(it => it.dates.first)
}

fn shown(db: State, notices: [OpenedNotice]) -> Trip {
  (original, latest) = (notices[0], notices[notices.size - 1].notice.request)
  nights = notices.flat_map(it => db.nights_of(it)).sorted()
  waiting = notices.flat_map(it => if it.notice.decision is none { db.nights_of(it) } else { [] })
  struck = notices.flat_map(it => it.notice.struck).map(strike => Strike {
    night: strike.night,
    signed: strike.signature.map(it => account.signed(db, it)),
  })

  losses = fates.losses(db, notices)

  (standing, dates) = if ends_of(nights) is some(kept) {
    (if waiting.size == nights.size { Standing.waiting } else { Standing.accepted }, kept)
  } else {
    ending(latest, losses, was_struck: not struck.is_empty())
  }

  // Its mark then says it all. An owner may have thousands of these, so they aren't gone through.
  is_all_withdrawn = standing is :withdrawn and losses.is_empty()
  withdrawn = if is_all_withdrawn { [] } else { fates.withdrawn(notices, nights, losses) }

  lines = notices.flat_map(it => db.lines_of(it)).sorted_by(it => it.date)
  Losses { returns, releases } = take losses
  Trip {
    id: original.id,
    dates,
    remark: original.notice.request.remark,
    standing,
    nights,
    waiting: waiting.sorted(),
    shares: lines.map(it => Share { date: it.date, amount: it.share }),
    withdrawn,
    struck: struck.sorted_by(it => it.night),
    returns,
    releases,
  }
}

fn ends_of(nights: [Date]) -> Dates? { Dates { first: try nights.min(), last: try nights.max() } }

// A trip with no nights left goes by what became of the dates that were last handed in for it.
fn ending(latest: Request, losses: Losses, was_struck: Bool) -> (Standing, Dates) {
  last_dates = Dates { first: latest.first, last: latest.last }
  for (standing, lost) in [
    (Standing.released, losses.released()),
    (Standing.returned, losses.returned()),
  ] {
    dates = ends_of(lost.filter(it => last_dates.spans(it.day_number()))) else continue
    return (standing, dates)
  }

  (if was_struck { :accepted } else { :withdrawn }, last_dates)
}
