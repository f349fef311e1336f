// What an owner has earned over all seasons, what they've been paid, and what's left to pay.
part of state

// The owner's shares of the recorded nights up to and including `last_night`, or of them all.
fn State.earned(self, owner_id: Text, last_night: DayNumber? = none) -> Money {
  keys = @absences.all_by(it => it.owner).under(owner_id).keys()
  keys.sum(key => if key.0 <= (last_night else key.0) { @share_at(key) } else { 0 })
}

// A night earns nothing until it's recorded.
fn State.share_at(self, key: AbsenceKey) -> Money { @tally_of(key.0)?.share(@place_of(key)) else 0 }

fn State.paid(self, owner_id: Text) -> Money {
  @payouts.all().map(row => row.read(payout => payout.paid_to(owner_id))).sum()
}

fn Payout.paid_to(self, owner_id: Text) -> Money { @payments.get(owner_id)?.paid() else 0 }

pub fn Payment.paid(self) -> Money {
  if @cancellation is none { @amount } else { 0 }
}

// This is below zero for an owner who is overpaid.
fn State.due(self, owner_id: Text, last_night: DayNumber) -> Money {
  @earned(owner_id, last_night) - @paid(owner_id)
}

// The latest payout's last night.
fn State.paid_through(self) -> DayNumber? { @payouts.read(@payouts.size(), it => it.last_night) }

// Returns its number.
pub fn State.add_payout(edit self, take payout: Payout) -> Int {
  number = @payouts.size() + 1
  @payouts.insert(number, payout)
  number
}

pub fn State.cancel_payment(edit self, number: Int, owner_id: Text, cancellation: Cancellation) {
  var payout = @payouts.get(number) else panic("the payment has been looked up")
  payout.payments[owner_id].cancellation = cancellation
  @payouts.put(number, payout)
}
