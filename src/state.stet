// What the server saves. rules.stet has the rules that every change has to follow, and access.stet
// says who may see what.
part access
part rules

import time { Date }
import tzdata
import unicode
import server/backend { Staff, User }
import server/members
import server/saved_state
import server/store
import ../share/currency { Currency }
import ../share/rebate { Terms }
import ./roles { Role }

// A form shows the message that follows each `where`.
pub type UserName = Text
  where not it.is_blank() and it.char_count() <= 100, "Enter a name of up to 100 characters."

pub type BerthName = Text
  where not it.is_blank() and it.char_count() <= 12, "Name the berth in up to 12 characters."

pub type BoatName = Text
  where not it.is_blank() and it.char_count() <= 60, "Name the boat in up to 60 characters."

pub type HarborName = Text
  where not it.is_blank() and it.char_count() <= 40, "Name the harbor in up to 40 characters."

pub data Settings { name: HarborName, time_zone: Text, currency: Currency, terms: Terms }

pub data Berth { name: BerthName, boat: BoatName }

pub data BerthIndexes { name: store.Index<Text> }

pub BerthIndexes is store.Indexes<Text, Berth> {
  fn add_keys(edit self, _owner_id: Text, berth: Berth) {
    @name.add_unique(unicode.name_key(berth.name))
  }
}

pub type State {
  pub settings: Settings? = none,  // none until a harbormaster has set the harbor up
  pub names: store.Table<Text, UserName> = store.Table(),  // by user id
  pub berths: store.Table<Text, Berth, store.InMemory, BerthIndexes> = store.Table(),  // by owner
}

pub State is store.Tables

pub const database = saved_state.Database<State>.new()

// Users sign in with an email address that they've shown is theirs. Their session is in a cookie.
pub const store_options: saved_state.Options = saved_state.Options {
  members: members.Options {
    token_transport: :cookie,
    names: :confirmed_emails,
    // So that an admin who leaves can be removed by another. Any admin can then demote or disable
    // the rest, so say that in your README.
    top_role: Role.admin.rank(),
  },
}

// The date at the harbor, which is also the date of tonight. It's by UTC until a zone is chosen.
pub fn State.today(self, now: Moment) -> Date {
  tzdata.load(@settings?.time_zone else "UTC")?.to_local(now).date else time.date(now)
}
