// The harbormaster records how many visitors stayed each night, which closes that night.
import calls { Seen }
import time { Date }
import server/backend { Now, Staff, Tx }
import ../share/rebate { Boats, Tally, Terms }
import ../share/wording
import ./account
import ./state { Entry, Night, State }

// An owner who has handed in the night.
pub data Away { key notice_id: Text, owner_id: Text, owner: Text, berth: Text, is_accepted: Bool }

pub data ShownEntry { visitors: Int, terms: Terms, by: Text, at: Moment }

// All that's known of one night. `away` has the earliest notice first, as `Tally.shares` does.
// Until the night is recorded, `tally` is none and `entries` is empty. The last entry is the one
// that counts.
pub data Sheet { date: Date, away: List<Away>, tally: Tally?, entries: List<ShownEntry> }

// A recorded night as the harbormaster saw it when they chose to correct it, and the terms that
// they were offered as today's.
pub data Version { date: Date, entry_count: Int, current_terms: Terms? }

// Gives tonight's unless it's asked for another.
export query sheet(staff: Staff, db: State, now: Now, night: Date?) -> Sheet {
  date = night else db.today(now)
  tally = db.tally(staff, date)
  away = db.absences_on(staff, date).map(((notice_id, absence)) => Away {
    notice_id,
    owner_id: absence.owner_id,
    owner: account.name_of(db, absence.owner_id),
    berth: absence.berth,
    is_accepted: absence.is_accepted,
  })

  entries = (db.night(staff, date)?.entries() else []).map(entry => shown(db, entry))
  Sheet { date, away, tally, entries }
}

fn shown(db: State, entry: Entry) -> ShownEntry {
  Entry { visitors, terms, by, at } = entry
  ShownEntry { visitors, terms, by: account.name_of(db, by), at }
}

export mutation record(staff: Staff, edit db: State, edit tx: Tx, date: Date, visitors: Boats) {
  claim if succeeds { db.night(staff, date)?.entry.visitors == visitors }

  if db.night(staff, date) is some(night) {
    who = account.name_of(db, night.entry.by)
    fail calls.invalid("{who} has already recorded {wording.day(date)}.")
  }

  if date.day_number() > db.today(tx.now).day_number() {
    fail calls.invalid("{wording.day(date)} hasn't come yet.")
  }

  // Recording closes the night, so an owner who was still waiting would lose their share.
  if db.waiting_count(staff, date) > 0 {
    fail calls.invalid("First accept or return each notice that's waiting for {wording.day(date)}.")
  }

  entry = Entry { visitors, terms: current_terms(db), by: tx.user_id, at: tx.now }
  db.put_night(date, Night { entry })
}

// The night keeps the terms that it was recorded with, unless those were the mistake.
export mutation correct(
  staff: Staff,
  edit db: State,
  edit tx: Tx,
  seen: Seen<Version>,
  visitors: Boats,
  uses_current_terms: Bool = false,
) {
  spec earlier = (old db).night(staff, seen.value.date)?.entry
  spec wanted_terms = if uses_current_terms { seen.value.current_terms } else { earlier?.terms }
  claim if succeeds {
    db.night(staff, seen.value.date) is some(saved)
      and saved.entry.visitors == visitors
      and saved.entry.terms == wanted_terms
  }

  date = seen.value.date
  night = db.night(staff, date) else fail calls.invalid("{wording.day(date)} isn't recorded yet.")
  seen.check_unchanged(Version {
    date,
    entry_count: night.entries().size,
    current_terms: db.settings?.terms,
  })

  terms = if uses_current_terms { current_terms(db) } else { night.entry.terms }
  if visitors == night.entry.visitors and terms == night.entry.terms { return }
  entry = Entry { visitors, terms, by: tx.user_id, at: tx.now }
  db.put_night(date, Night { entry, replaced: night.entries() })
}

fn current_terms(db: State) -> Terms {
  db.settings?.terms
    else fail calls.invalid("First set the harbor's capacity and fee, in Settings.")
}
