// The harbor's settings.
import calls { Edit }
import text_search
import time { Date }
import tzdata
import server/backend { Now, Staff, Tx, User }
import ../share/currency { Currency }
import ../share/rebate { Terms }
import ./account
import ./account { Signed }
import ./state { HarborName, Settings, Signature, State }

// What every screen needs to know. `terms` is none until the harbormaster has set them, and `today`
// is by the harbor's clock, wherever the reader has sailed to.
pub data Harbor {
  name: Text,
  currency: Currency,
  terms: Terms?,
  today: Date,
  is_tonight_recorded: Bool,
}

pub data Details { name: HarborName, time_zone: Text?, currency: Currency, terms: Terms }

// What the form shows until it's first saved.
const suggestion = Details {
  name: "Nights Away",
  time_zone: "UTC",
  currency: :usd,
  terms: Terms { capacity: 6, fee: 40.00, owners_percent: 50 },
}

fn details(db: State) -> Details {
  Settings { name, time_zone, currency, .. } = db.settings else return suggestion
  terms = db.current_terms() else panic("a harbor that's set up has terms")
  Details { name, time_zone, currency, terms }
}

export query about(_user: User, db: State, now: Now) -> Harbor {
  Details { name, currency, .. } = details(db)
  today = db.today(now)
  Harbor {
    name,
    currency,
    terms: db.current_terms(),
    today,
    is_tonight_recorded: db.is_recorded(today),
  }
}

export query settings(_staff: Staff, db: State) -> Details { details(db) }

// `signed` is none if it isn't known who saved them.
pub data SavedTerms { terms: Terms, signed: Signed? }

// Gives the newest first.
export query terms_history(staff: Staff, db: State) -> List<SavedTerms> {
  db.signed_terms(staff).reversed().map(((terms, signature)) => SavedTerms {
    terms,
    signed: signature.map(it => account.signed(db, it)),
  })
}

export query time_zones(_staff: Staff, search: Text) -> List<Text> {
  var found = tzdata.names().filter(name => {
    text_search.contains(name.replace("_", " "), search.replace("_", " "))
  })

  found.truncate(30)
  found
}

export mutation configure(
  staff: Staff,
  edit db: State,
  edit tx: Tx,
  change: Edit<Details>,
) -> Details {
  // If the currency changes, nobody had a share of any night to be relabeled.
  claim if succeeds and db.settings?.currency != (old db).settings?.currency {
    every date: Date { (old db).portions(staff, date).all(it => it.share == 0) }
  }

  Details { name, time_zone, currency, terms } = change.over(details(db))
  zone_name = time_zone else ""
  if tzdata.load(zone_name) is none { fail calls.invalid("Choose the harbor's time zone.") }
  if db.settings?.currency != currency and not db.may_change_currency(staff) {
    code = details(db).currency.code
    reason = if db.last_night_paid(staff) is none { "earned credit" } else { "been paid" }
    fail calls.invalid("The currency can't be changed, since owners have {reason} in {code}.")
  }

  signature = Signature { by: tx.user_id, at: tx.now }
  db.settings = match db.settings {
    some(saved) => Settings { ..saved, name, time_zone: zone_name, currency }
    none => Settings {
      name,
      time_zone: zone_name,
      currency,
      first_terms: terms,
      first_signature: signature,
    }
  }

  // This comes last, so that it goes by the date in the new time zone.
  if db.current_terms() != terms { db.change_terms(terms, signature) }
  details(db)
}
