// What each owner has earned and been paid over all seasons.
import calls
import fields
import time { Date }
import server/backend { Staff, User }
import ../share/rebate { Money }
import ./account
import ./payout_record { Cancellation }
import ./state { Books, Receipt, State }

// `balance` is below zero if the owner is overpaid.
pub data Balance { owner_id: Text, owner: Text, earned: Money, paid: Money, balance: Money }

pub Balance is fields.Fields

pub data Payment {
  at: Moment,
  last_night: Date,
  note: Text,
  amount: Money,
  cancellation: Cancellation?,
}

// `payments` has the newest first.
pub data History { totals: Balance, payments: List<Payment> }

export query mine(user: User, db: State) -> History {
  claim if succeeds {
    result.totals.owner_id == user.id and adds_up(db, result.totals)
  }

  history(db, user.id, db.own_history(user))
}

export query of_owner(staff: Staff, db: State, owner_id: Text) -> History {
  claim if succeeds {
    result.totals.owner_id == owner_id and adds_up(db, result.totals)
  }

  if not db.names.has(owner_id) { fail calls.not_found("There's no such owner.") }
  history(db, owner_id, db.history_of(staff, owner_id))
}

export query all(staff: Staff, db: State) -> List<Balance> {
  claim if succeeds {
    every it in result { adds_up(db, it) }
  }

  claim if succeeds {
    every id: Text {
      db.cents_earned(id, none) == 0 or any it in result { it.owner_id == id }
    }
  }

  db.all_books(staff).map((owner_id, books) => totals(db, owner_id, books))
}

spec fn adds_up(db: State, shown: Balance) -> Bool {
  shown.earned.units == db.cents_earned(shown.owner_id, none)
    and shown.paid.units == db.cents_paid(shown.owner_id)
    and shown.balance.units == shown.earned.units - shown.paid.units
}

fn totals(db: State, owner_id: Str, books: Books) -> Balance {
  Books { earned, paid } = books
  Balance { owner_id, owner: account.name_of(db, owner_id), earned, paid, balance: books.balance() }
}

fn history(db: State, owner_id: Str, found: (Books, List<Receipt>)) -> History {
  (books, receipts) = found
  payments = receipts.map(it => Payment {
    at: it.at,
    last_night: it.last_night,
    note: it.note,
    amount: it.payment.amount,
    cancellation: payout_record.cancellation_of(it.payment),
  })

  History { totals: totals(db, owner_id, books), payments }
}
