// The harbor's settings.
import calls { Edit }
import text_search
import time { Date }
import tzdata
import server/backend { Now, Staff, User }
import ../share/currency { Currency }
import ../share/rebate { Terms }
import ./state { HarborName, Settings, State }

// What every screen needs to know. `terms` is none until the harbormaster has set them, and `today`
// is by the harbor's clock, wherever the reader has sailed to.
pub data Harbor {
  name: Text,
  currency: Currency,
  terms: Terms?,
  today: Date,
  is_tonight_recorded: Bool,
}

pub data Details { name: HarborName, time_zone: Text?, currency: Currency, terms: Terms }

// What the form shows until it's first saved.
const suggestion = Details {
  name: "Nights Away",
  time_zone: "UTC",
  currency: :usd,
  terms: Terms { capacity: 6, fee: 40.00, owners_percent: 50 },
}

fn details(db: State) -> Details {
  Settings { name, time_zone, currency, terms } = db.settings else return suggestion
  Details { name, time_zone, currency, terms }
}

export query about(_user: User, db: State, now: Now) -> Harbor {
  Details { name, currency, .. } = details(db)
  today = db.today(now)
  Harbor {
    name,
    currency,
    terms: db.settings?.terms,
    today,
    is_tonight_recorded: db.is_recorded(today),
  }
}

export query settings(_staff: Staff, db: State) -> Details { details(db) }

export query time_zones(_staff: Staff, search: Text) -> List<Text> {
  var found = tzdata.names().filter(name => {
    text_search.contains(name.replace("_", " "), search.replace("_", " "))
  })

  found.truncate(30)
  found
}

export mutation configure(_staff: Staff, edit db: State, change: Edit<Details>) -> Details {
  Details { name, time_zone, currency, terms } = change.over(details(db))
  zone_name = time_zone else ""
  if tzdata.load(zone_name) is none { fail calls.invalid("Choose the harbor's time zone.") }
  db.settings = Settings { name, time_zone: zone_name, currency, terms }
  details(db)
}
