// The harbormaster records how many visitors stayed each night, which closes that night.
import calls { Seen }
import time { Date }
import server/backend { Now, Staff, Tx }
import ../share/dates { evening_hour }
import ../share/rebate { Boats, Money, Tally, Terms }
import ../share/wording
import ./account
import ./account { Signed }
import ./state { Entry, Night, Portion, Signature, State }

// An owner who has handed in the night.
pub data Away {
  key notice_id: Text,
  owner_id: Text,
  owner: Text,
  berth: Text,
  is_accepted: Bool,
  may_strike: Bool,
}

pub data ShownEntry { visitors: Int, terms: Terms, by: Text, at: Moment }

// It's the night's date, but not yet its evening.
pub data Daytime { time_left: time.Milliseconds, is_last_night_recorded: Bool }

// All that's known of one night. `away` has the earliest notice first, as `Tally.shares` does.
// Until the night is recorded, `tally` is none and `entries` is empty. The last entry is the one
// that counts.
pub data Sheet {
  date: Date,
  away: List<Away>,
  terms: Terms?,  // those of its date, which its first entry gets
  tally: Tally?,
  entries: List<ShownEntry>,
  daytime: Daytime?,
  may_record: Bool,  // or correct it, as far as who is asking goes
}

// A recorded night as the harbormaster saw it when they chose to correct it, and the terms that
// they were offered as today's.
pub data Version { date: Date, entry_count: Int, current_terms: Terms? }

// Gives tonight's unless it's asked for another.
export query sheet(staff: Staff, db: State, now: Now, night: Date?) -> Sheet {
  date = night else db.today(now)
  tally = db.tally(staff, date)
  away = db.absences_on(staff, date).map(((notice_id, absence)) => Away {
    notice_id,
    owner_id: absence.owner_id,
    owner: account.name_of(db, absence.owner_id),
    berth: absence.berth,
    is_accepted: absence.is_accepted,
    may_strike: db.may_strike(staff, staff.id, absence.owner_id, date),
  })

  entries = (db.night(staff, date)?.entries() else []).map(entry => shown(db, entry))
  may_record = db.may_record(staff, staff.id, date)
  Sheet {
    date,
    away,
    terms: db.terms_on(date.day_number()),
    tally,
    entries,
    daytime: daytime(db, date, now),
    may_record,
  }
}

fn daytime(db: State, date: Date, now: Moment) -> Daytime? {
  clock = db.clock(now)
  if date.day_number() != clock.date.day_number() or clock.time.hour >= evening_hour { return none }
  Daytime {
    time_left: 1h * evening_hour - Duration.from_ms(clock.time.ms_since_midnight()),
    is_last_night_recorded: date.plus_days(-1) is some(last_night) and db.is_recorded(last_night),
  }
}

fn shown(db: State, entry: Entry) -> ShownEntry {
  Signed { by, at } = account.signed(db, entry.signature)
  ShownEntry { visitors: entry.visitors, terms: entry.terms, by, at }
}

export mutation record(staff: Staff, edit db: State, edit tx: Tx, date: Date, visitors: Boats) {
  claim if succeeds { db.night(staff, date)?.entry.visitors == visitors }

  check_may_record(db, staff, tx.user_id, date)
  if db.night(staff, date) is some(night) {
    who = account.name_of(db, night.entry.signature.by)
    fail calls.invalid("{who} has already recorded {wording.day(date)}.")
  }

  if date.day_number() > db.today(tx.now).day_number() {
    fail calls.invalid("{wording.day(date)} hasn't come yet.")
  }

  if daytime(db, date, tx.now) is not none {
    fail calls.invalid("{wording.day(date)} can't be recorded before {evening_hour}:00.")
  }

  // Recording closes the night, so an owner who was still waiting would lose their share.
  if db.waiting_count(staff, date) > 0 {
    fail calls.invalid("First accept or return each notice that's waiting for {wording.day(date)}.")
  }

  terms = required(db.terms_on(date.day_number()))
  entry = Entry { visitors, terms, signature: Signature { by: tx.user_id, at: tx.now } }
  db.put_night(date, Night { entry })
}

// `amount` is all that the owner would be overpaid, and not just this night's part of it.
pub data Overpayment { key owner_id: Text, owner: Text, amount: Money }

// Those of the night's owners whom this correction would leave overpaid.
export query overpaid(
  staff: Staff,
  db: State,
  date: Date,
  visitors: Boats,
  uses_current_terms: Bool,
) -> List<Overpayment> {
  tally = db.tally(staff, date) else return []
  terms = if uses_current_terms { required(db.current_terms()) } else { tally.terms }
  shares = Tally { ..tally, terms, visitors }.shares()
  books = db.all_books(staff)
  var found = List<Overpayment>()
  for place, portion in db.portions(staff, date) {
    Portion { owner_id, share, .. } = portion
    balance = books[owner_id].balance() - share + shares[place]
    if balance < 0 {
      found.push(Overpayment { owner_id, owner: account.name_of(db, owner_id), amount: -balance })
    }
  }

  found
}

// The night keeps the terms that it was recorded with, unless those were the mistake. `warned_of`
// is whom the form showed that it would leave overpaid.
export mutation correct(
  staff: Staff,
  edit db: State,
  edit tx: Tx,
  seen: Seen<Version>,
  visitors: Boats,
  uses_current_terms: Bool = false,
  warned_of: List<Overpayment> = [],
) {
  spec earlier = (old db).night(staff, seen.value.date)?.entry
  spec wanted_terms = if uses_current_terms { seen.value.current_terms } else { earlier?.terms }
  claim if succeeds {
    db.night(staff, seen.value.date) is some(saved)
      and saved.entry.visitors == visitors
      and saved.entry.terms == wanted_terms
  }

  date = seen.value.date
  check_may_record(db, staff, tx.user_id, date)
  night = db.night(staff, date) else fail calls.invalid("{wording.day(date)} isn't recorded yet.")
  seen.check_unchanged(Version {
    date,
    entry_count: night.entries().size,
    current_terms: db.current_terms(),
  })

  terms = if uses_current_terms { required(db.current_terms()) } else { night.entry.terms }
  if visitors == night.entry.visitors and terms == night.entry.terms { return }
  Seen.of(warned_of).check_unchanged(
    overpaid(staff, db, date, visitors, uses_current_terms),
    "Nothing was saved yet. First look at whom this would leave overpaid.",
  )

  entry = Entry { visitors, terms, signature: Signature { by: tx.user_id, at: tx.now } }
  db.put_night(date, Night { entry, replaced: night.entries() })
}

fn check_may_record(db: State, staff: Staff, staff_id: Str, date: Date) {
  if not db.may_record(staff, staff_id, date) {
    fail calls.forbidden(wording.own_night(db.is_recorded(date)))
  }
}

fn required(terms: Terms?) -> Terms {
  terms else fail calls.invalid("First set the harbor's capacity and fee, in Settings.")
}
