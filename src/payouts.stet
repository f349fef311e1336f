// The harbormaster pays owners what they're due. The money moves outside the app.
import calls { Seen }
import time { Date }
import extra/text_order
import server/backend { Now, Staff, Tx }
import server/http { Request }
import ../share/rebate { Money }
import ../share/wording
import ./account
import ./logbook
import ./owner_mail
import ./state { Amount, Cancellation, database, Payment, Payout, Reason, Remark, Signature, State }

pub data Due { key owner_id: Text, owner: Text, email: Text, amount: Money, may_pay: Bool }

// `unrecorded` has the nights that this payout would miss, though someone is away.
pub data Preview { dues: List<Due>, unrecorded: List<Date> }

// A payout as the harbormaster saw it when they confirmed, without the owners who are left out.
pub data Proposal { last_night: Date, amounts: Map<Text, Money> }

export query preview(staff: Staff, request: Request, now: Now, last_night: Date) -> Preview {
  accounts = database.members()
  database.read(request, db => {
    check_last_night(db, staff, last_night, now)
    dues = db.dues_through(staff, last_night).map((owner_id, amount) => Due {
      owner_id,
      owner: account.name_of(db, owner_id),
      email: accounts.get(owner_id)?.name else panic("every owner has an account"),
      amount,
      may_pay: state.may_pay(staff.id, owner_id),
    })

    Preview {
      dues: dues.sorted_by(it => sort_key(it.owner, it.email)),
      unrecorded: logbook.overdue(staff, db, now).filter(night => night <= last_night),
    }
  })
}

// Owners are listed by name, and then by address.
pub fn sort_key(name: Str, email: Text) -> (Text, Text) { (text_order.sort_key(name), email) }

// Returns the payout's number.
export mutation make(
  staff: Staff,
  edit db: State,
  edit tx: Tx,
  seen: Seen<Proposal>,
  note: Remark,
) -> Int {
  // Each owner is paid just what was confirmed, and anyone who was left out nothing.
  claim if succeeds {
    every id: Text {
      db.cents_paid(id) == (old db).cents_paid(id) + (seen.value.amounts.get(id)?.units else 0)
    }
  }

  // Nobody is paid more than they've earned.
  claim if succeeds {
    every id: Text {
      db.cents_paid(id) == (old db).cents_paid(id)
        or db.cents_paid(id) <= (old db).cents_earned(id, none)
    }
  }

  Proposal { last_night, amounts } = seen.value
  if amounts.any((owner_id, _) => not state.may_pay(tx.user_id, owner_id)) {
    fail calls.forbidden(wording.own_payment)
  }

  check_last_night(db, staff, last_night, tx.now)
  if amounts.is_empty() { fail calls.invalid("There's nobody in this payout.") }

  dues = db.dues_through(staff, last_night)
  seen.check_unchanged(
    Proposal { last_night, amounts: still_due(amounts, dues) },
    "These amounts have changed, so nothing was paid. Have another look.",
  )

  var payments = Map<Text, Payment>()
  for owner_id, _ in amounts {
    invariant every id: Text { payments.has(id) == (amounts.has(id) and not _rest.has(id)) }
    invariant every id, it in payments { dues.get(id) == it.amount and it.cancellation is none }

    email = tx.members.get(owner_id)?.name else panic("every owner has an account")
    amount = dues[owner_id]
    payments[owner_id] = Payment { name: account.name_of(db, owner_id), email, amount }
    owner_mail.tell_payment(db, edit tx, owner_id, amount, :made)
  }

  prove payments.has(amounts.keys()[0])
  prove every id in amounts.keys() {
    db.cents_earned(id, last_night.day_number()) <= db.cents_earned(id, none)
  } by {
    db.earnings_grow(id, last_night.day_number())
  }

  db.add_payout(Payout {
    last_night: last_night.day_number(),
    note,
    author: account.name_of(db, tx.user_id),
    signature: Signature { by: tx.user_id, at: tx.now },
    payments,
  })
}

// What a new preview would have for these owners.
fn still_due(amounts: Map<Text, Money>, dues: Map<Text, Amount>) -> Map<Text, Money> {
  claim every id: Text {
    result.get(id)?.units == if amounts.has(id) { dues.get(id)?.units } else { none }
  }

  var current = Map<Text, Money>()
  for owner_id, _ in amounts { current[owner_id] = dues.get(owner_id) else continue }
  current
}

fn check_last_night(db: State, staff: Staff, last_night: Date, now: Moment) {
  if last_night.day_number() >= db.today(now).day_number() {
    fail calls.invalid("The last night to pay for has to have passed.")
  }

  if db.last_night_paid(staff) is some(previous)
      and last_night.day_number() < previous.day_number() {
    fail calls.invalid(
      "The last night can't be before the previous payout's, which was {wording.day(previous)}, {previous.year}."
    )
  }
}

// For a transfer that has bounced. The payment stays in the record, and no longer counts as paid.
export mutation cancel(
  staff: Staff,
  edit db: State,
  edit tx: Tx,
  number: Int,
  owner_id: Text,
  reason: Reason,
) {
  // That one payment comes off that one owner's total. rules.stet allows no other numbers.
  spec canceled = (old db).payout(staff, number)?.payments.get(owner_id)?.amount.units else 0
  claim if succeeds and 1 <= number <= (old db).payout_count(staff) {
    every id: Text {
      db.cents_paid(id) == (old db).cents_paid(id) - if id == owner_id { canceled } else { 0 }
    }
  }

  if not state.may_pay(tx.user_id, owner_id) {
    fail calls.forbidden("Another harbormaster has to cancel a payment to you.")
  }

  payout = db.payout(staff, number) else fail calls.not_found("There's no such payout.")
  payment = payout.payments.get(owner_id) else fail calls.not_found("There's no such payment.")
  if payment.cancellation is some(earlier) {
    fail calls.invalid("{earlier.author} has already canceled this payment.")
  }

  owner_mail.tell_payment(db, edit tx, owner_id, payment.amount, :canceled)
  db.cancel_payment(number, owner_id, Cancellation {
    reason,
    author: account.name_of(db, tx.user_id),
    signature: Signature { by: tx.user_id, at: tx.now },
  })
}
