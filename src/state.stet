// What the server saves.
part absences    // who is away when
part access      // who may see and do what
part changes     // the edits that mutations make
part dues        // what's left to pay
part invariants  // how the saved rows have to agree
part queue       // who comes first
part rules       // what every change has to follow
part shares      // what each night has earned
part terms       // which terms apply
part upgrades    // how older rows are read

import calls
import time { Date, DayNumber }
import tzdata
import unicode
import zone { LocalTime }
import server/backend { Staff, User }
import server/members
import server/private_rows { Private }
import server/saved_state
import server/store
import ../share/currency { Currency }
import ../share/dates { Dates }
import ../share/rebate { Boats, Money, Tally, Terms }
import ./roles { Role }

// A form shows the message that follows each `where`.
pub type UserName = Text
  where not it.is_blank() and it.char_count() <= 100, "Enter a name of up to 100 characters."

pub type BerthName = Text
  where not it.is_blank() and it.char_count() <= 12, "Name the berth in up to 12 characters."

pub type BoatName = Text
  where not it.is_blank() and it.char_count() <= 60, "Name the boat in up to 60 characters."

pub type HarborName = Text
  where not it.is_blank() and it.char_count() <= 40, "Name the harbor in up to 40 characters."

// Who did something, by their id, and when.
pub data Signature { by: Text, at: Moment }

// The first terms never change, and each later change is a row of its own. They have no signature
// in a harbor that was set up before changes were kept.
pub data Settings {
  name: HarborName,
  time_zone: Text,
  currency: Currency,
  first_terms: Terms,
  first_signature: Signature? = none,
}

pub Settings is store.Row { first_terms as "terms" }

// `first_night` is the date on which it was saved, in the time zone that was saved with it.
pub data TermsChange { terms: Terms, first_night: DayNumber, signature: Signature }

pub data Berth { name: BerthName, boat: BoatName }

pub data BerthIndexes { name: store.Index<Text> }

pub BerthIndexes is store.Indexes<Text, Berth> {
  fn add_keys(edit self, _owner_id: Text, berth: Berth) {
    @name.add_unique(unicode.name_key(berth.name))
  }
}

pub type Remark = Text where it.char_count() <= 300, "Keep it to 300 characters."

// A trip goes by the id of its first notice. `earlier` is the dates that it had until this change.
pub data DateChange { trip_id: Text, earlier: Dates }

// What an owner handed in. It never changes, even if some of its nights are withdrawn. One that has
// a `change` gives a trip new dates, and asks for just the nights that it gains by them.
pub data Request {
  first: Date,
  last: Date,
  remark: Remark,
  handed_in_at: Moment,
  change: DateChange? = none,
}

pub fn Request.asks_for(self, night: DayNumber) -> Bool {
  @first.day_number() <= night <= @last.day_number() and @change?.earlier.spans(night) != true
}

// The nights that it asks for, in order.
pub fn Request.days(self) -> List<DayNumber> {
  var days = List<DayNumber>()
  for day in @first.day_number()..=@last.day_number() {
    if @asks_for(day) { days.push(day) }
  }

  days
}

pub type Reason = Text
  where not it.is_blank() and it.char_count() <= 300, "Give a reason of up to 300 characters."

pub type Verdict = accepted | returned(Reason)
pub data Decision { verdict: Verdict, signature: Signature }

// `signature` is none for a strike that was saved before they were signed.
pub data Strike { night: Date, signature: Signature? }

// `decision` is none while the notice is waiting. `struck` has the nights that the harbormaster
// has taken off it since, because the berth wasn't empty after all.
pub data Notice { request: Request, decision: Decision? = none, struck: List<Strike> = [] }

pub fn Notice.has_struck(self, night: Date) -> Bool { @struck.any(it => it.night == night) }

// A notice is never deleted, so without a limit one owner could fill the server. Someone who hands
// in every night by itself, a year ahead, needs 731 in their first year and half that after.
pub const max_yearly_notices = 2000

pub fn Notice.is_within_a_year_of(self, now: Moment) -> Bool {
  now - @request.handed_in_at < 24h * 365
}

pub data NoticeIndexes { owner: store.Index<Text> }

pub NoticeIndexes is store.Indexes<Text, Private<Notice>> {
  fn add_keys(edit self, _id: Text, stored: Private<Notice>) { @owner.add(stored.owner) }
}

// A night and a notice's id. Later ids sort after earlier ones, so a night's absences are in the
// order that their notices were handed in. Keys hold day numbers and not dates, since the prover
// can follow those through a loop.
pub type AbsenceKey = (DayNumber, Text)

// One night of a notice.
pub data Absence { owner_id: Text, berth: BerthName, is_accepted: Bool = false }

pub data AbsenceIndexes {
  notice: store.Index<Text>,
  waiting: store.Index<DayNumber>,
  owner: store.Index<(Text, DayNumber)>,
  berth: store.Index<(Text, DayNumber)>,
}

pub AbsenceIndexes is store.Indexes<AbsenceKey, Absence> {
  fn add_keys(edit self, key: AbsenceKey, absence: Absence) {
    (night, notice_id) = key
    @notice.add(notice_id)
    if not absence.is_accepted { @waiting.add(night) }

    // Neither an owner nor a berth counts twice in one night.
    @owner.add_unique((absence.owner_id, night))
    @berth.add_unique((unicode.name_key(absence.berth), night))
  }
}

// How a harbormaster took a night off its notice, other than by a strike. A night that's gone with
// neither was withdrawn by its owner.
pub type Loss = returned | released(Signature)

pub data LossIndexes { notice: store.Index<Text> }

pub LossIndexes is store.Indexes<AbsenceKey, Loss> {
  fn add_keys(edit self, key: AbsenceKey, _loss: Loss) { @notice.add(key.1) }
}

// An entry keeps the terms of its day, so that new ones don't change what has been earned.
pub data Entry { visitors: Boats, terms: Terms, signature: Signature }

// A night whose visitors have been recorded. `replaced` has the entries that were corrected. Shares
// aren't saved, but worked out from this and the night's absences, so they can't disagree.
pub data Night { entry: Entry, replaced: List<Entry> = [] }

pub fn Night.entries(self) -> List<Entry> { @replaced + [@entry] }

pub type Amount = Money where it > 0

// Here and in a payout, `author` is the name that its signer had then.
pub data Cancellation { reason: Reason, author: Text, signature: Signature }

// `name` and `email` are the owner's, as they were when it was made.
pub data Payment { name: Text, email: Text, amount: Amount, cancellation: Cancellation? = none }

pub data Payout {
  last_night: DayNumber,
  note: Remark,
  author: Text,
  signature: Signature,
  payments: Map<Text, Payment>,  // by owner, so nobody is in it twice
}

pub type State {
  pub settings: Settings? = none,  // none until a harbormaster has set the harbor up
  pub names: store.Table<Text, UserName> = store.Table(),  // by user id
  pub berths: store.Table<Text, Berth, store.InMemory, BerthIndexes> = store.Table(),  // by owner

  // Who is away when would interest a burglar. `Private` doesn't hide a row's key or its owner, so
  // these fields are private, and other modules read them through access.stet.
  notices: store.Table<Text, Private<Notice>, store.InMemory, NoticeIndexes> = store.Table(),
  absences: store.Table<AbsenceKey, Absence, store.InMemory, AbsenceIndexes> = store.Table(),
  losses: store.Table<AbsenceKey, Loss, store.InMemory, LossIndexes> = store.Table(),
  nights: store.Table<DayNumber, Night> = store.Table(),

  // These are numbered from 0 as they're saved, since the clock and the date can both go back.
  terms_changes: store.Table<Int, TermsChange> = store.Table(),

  // These are numbered from 1. Balances aren't saved, but worked out from these and the shares.
  payouts: store.Table<Int, Payout> = store.Table(),
}

pub State is store.Tables

pub const database = saved_state.Database<State>.new()

// Users sign in with an email address that they've shown is theirs. Their session is in a cookie.
pub const store_options: saved_state.Options = saved_state.Options {
  members: members.Options {
    token_transport: :cookie,
    names: :confirmed_emails,
    // So that an admin who leaves can be removed by another. Any admin can then demote or disable
    // the rest, so say that in your README.
    top_role: Role.admin.rank(),
  },
}

// What the harbor's clock shows. It's on UTC until a zone is chosen.
pub fn State.clock(self, now: Moment) -> LocalTime {
  zone = tzdata.load(@settings?.time_zone else "UTC") else panic("only a known zone is saved")
  zone.to_local(now)
}

// The date at the harbor, which is also the date of tonight.
pub fn State.today(self, now: Moment) -> Date { @clock(now).date }
