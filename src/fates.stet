// What became of the nights that are off a trip, for its owner's list and for the desk. Each was
// struck, which its notice says, or is a loss to a return or a release, or else was withdrawn.
//
// The functions take notices of one trip, oldest first. Where several of those asked for a night,
// the latest says what became of it.
import time { Date, DayNumber }
import ./account
import ./account { Signed }
import ./state { Decision, Loss, OpenedNotice, Request, Signature, State }

pub data Return { nights: List<Date>, reason: Text }

// The nights that a release of the berth took.
pub data Release { nights: List<Date>, signed: Signed }

// Each list has the oldest first.
pub data Losses { returns: List<Return> = [], releases: List<Release> = [] }

pub fn Losses.is_empty(self) -> Bool { @returns.is_empty() and @releases.is_empty() }
pub fn Losses.returned(self) -> List<Date> { @returns.flat_map(it => it.nights) }
pub fn Losses.released(self) -> List<Date> { @releases.flat_map(it => it.nights) }

pub fn losses(db: State, notices: [OpenedNotice]) -> Losses {
  // Most trips have lost nothing, and then none of their nights is gone through.
  earliest = notices.find_where(it => is_returned(it) or db.has_losses(it)) else return Losses {}
  var returns = List<Return>(), released = Map<Signature, List<Date>>()
  var asked_again = Set<DayNumber>()
  for i in reverse earliest..notices.size {
    (opened, later) = (notices[i], notices[i + 1..])
    if later.first() is some(next) {
      for day in next.notice.request.days() { asked_again.add(day) }
    }

    lost = if is_old_return(db, opened) { old_return(opened, later) } else { db.losses_of(opened) }
    var returned = List<Date>()
    for (day, loss) in lost {
      if asked_again.has(day) { continue }
      night = Date.from_day_number(day)
      match loss {
        :returned => returned.push(night)
        :released(signature) => released.get_or_insert(signature, []).push(night)
      }
    }

    if opened.notice.decision?.verdict is some(:returned(reason)) and not returned.is_empty() {
      returns.push(Return { nights: returned, reason })
    }
  }

  releases = released.map((signature, nights) => Release {
    nights: nights.sorted(),
    signed: account.signed(db, signature),
  })

  Losses { returns: returns.reversed(), releases: releases.sorted_by(it => it.signed.at) }
}

// A withdrawal isn't saved, so this goes through all that the notices asked for. `kept` has the
// nights that are still on them.
pub fn withdrawn(notices: [OpenedNotice], kept: [Date], lost: Losses) -> List<Date> {
  var settled = Set.of(kept.map(it => it.day_number())), found = List<Date>()
  for night in lost.returned() + lost.released() { settled.add(night.day_number()) }
  for opened in reverse notices {
    for day in opened.notice.request.days() {
      if settled.has(day) { continue }
      settled.add(day)
      night = Date.from_day_number(day)
      if not opened.notice.has_struck(night) { found.push(night) }
    }
  }

  found.sorted()
}

fn is_returned(opened: OpenedNotice) -> Bool {
  opened.notice.decision?.verdict is some(:returned(_))
}

// ## Data from before losses were saved
// A release from then left no trace, so its nights read as withdrawn.

// A return always takes a night, so one that has no losses is from then.
fn is_old_return(db: State, opened: OpenedNotice) -> Bool {
  is_returned(opened) and not db.has_losses(opened)
}

// It's taken to cover all that its notice asked for, except what a later notice had already left
// out of the trip's dates.
fn old_return(opened: OpenedNotice, later: [OpenedNotice]) -> List<(DayNumber, Loss)> {
  returned_at = opened.notice.decision?.signature.at else panic("it was returned")
  var first = opened.notice.request.first, last = opened.notice.request.last
  for it in later {
    change = it.notice.request
    if change.handed_in_at < returned_at {
      (first, last) = (max(first, change.first), min(last, change.last))
    }
  }

  Request { ..opened.notice.request, first, last }.days().map(day => (day, Loss.returned))
}
