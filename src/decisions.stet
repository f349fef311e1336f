// The harbormaster accepts a notice, or returns it with a reason.
import calls { Seen }
import time { Date }
import server/backend { Staff, Tx }
import ../share/dates { Dates }
import ../share/wording
import ./account
import ./fates
import ./notices
import ./owner_mail
import ./state { Decision, OpenedNotice, Reason, Request, Signature, State, Verdict }

// `nights` has those that are waiting. The rest of those that were handed in are `withdrawn`, or
// were `released` with the berth. If a trip gained them by a change, `earlier` is the dates that it
// had until then.
pub data Notice {
  key id: Text,
  first: Date,
  last: Date,
  remark: Text,
  handed_in_at: Moment,
  nights: List<Date>,
  withdrawn: List<Date>,
  released: List<Date>,
  earlier: Dates?,
}

// `berths` has those that its nights are for, which is more than one if the owner moved partway.
pub data WaitingNotice { notice: Notice, owner: Text, berths: List<Text>, may_accept: Bool }

// A waiting notice as the harbormaster saw it when they answered. Only its nights can change.
pub data Offer { notice_id: Text, nights: List<Date> }

// Gives the oldest first.
export query waiting(staff: Staff, db: State) -> List<WaitingNotice> {
  db.waiting_notices(staff).map(opened => WaitingNotice {
    notice: shown(db, opened),
    owner: account.name_of(db, opened.owner_id),
    berths: db.berths_of(opened),
    may_accept: state.may_accept(staff.id, opened),
  })
}

fn shown(db: State, opened: OpenedNotice) -> Notice {
  Request { first, last, remark, handed_in_at, change } = opened.notice.request
  (alone, nights) = ([opened], db.nights_of(opened))
  losses = fates.losses(db, alone)
  withdrawn = fates.withdrawn(alone, nights, losses)
  Notice {
    id: opened.id,
    first,
    last,
    remark,
    handed_in_at,
    nights,
    withdrawn,
    released: losses.released().sorted(),
    earlier: change?.earlier,
  }
}

export mutation accept(staff: Staff, edit db: State, edit tx: Tx, seen: Seen<Offer>) {
  opened = undecided(db, staff, seen)
  if not state.may_accept(tx.user_id, opened) {
    fail calls.forbidden("Another harbormaster has to accept your own notice.")
  }

  decide(edit db, edit tx, opened, :accepted)
}

export mutation send_back(
  staff: Staff,
  edit db: State,
  edit tx: Tx,
  seen: Seen<Offer>,
  reason: Reason,
) {
  opened = undecided(db, staff, seen)
  decide(edit db, edit tx, opened, :returned(reason))
}

// Takes one night off an accepted notice, for a boat that's found in its berth.
export mutation strike(staff: Staff, edit db: State, edit tx: Tx, notice_id: Text, night: Date) {
  opened = db.any_notice(staff, notice_id)
  if not db.may_strike(staff, tx.user_id, opened.owner_id, night) {
    fail calls.forbidden(wording.own_night(db.is_recorded(night)))
  }

  notices.check_is_open(db, night)
  if not db.nights_of(opened).has(night) {
    fail calls.invalid("That night is no longer on the notice.")
  }

  if opened.notice.decision is none { fail calls.invalid("First accept or return the notice.") }

  db.strike(opened, night, Signature { by: tx.user_id, at: tx.now })
}

// Returns the notice if it's still waiting, and is as the harbormaster saw it.
fn undecided(db: State, staff: Staff, seen: Seen<Offer>) -> OpenedNotice {
  claim if succeeds { db.is_current(result) and result.notice.decision is none }

  opened = db.any_notice(staff, seen.value.notice_id)
  if opened.notice.decision is some(decision) {
    who = account.name_of(db, decision.signature.by)
    fail calls.invalid("{who} has already answered this notice.")
  }

  current = Offer { notice_id: opened.id, nights: db.nights_of(opened) }
  gone = if db.has_losses(opened) { "lost with the berth" } else { "withdrawn" }
  if current.nights.is_empty() { fail calls.invalid("This notice has been {gone}.") }
  seen.check_unchanged(current, "Some of these nights have just been {gone}. Have another look.")
  opened
}

fn decide(edit db: State, edit tx: Tx, opened: OpenedNotice, verdict: Verdict) {
  nights = db.nights_of(opened)
  db.decide(opened, Decision { verdict, signature: Signature { by: tx.user_id, at: tx.now } })
  owner_mail.tell_answer(edit tx, opened, nights, verdict)
}
