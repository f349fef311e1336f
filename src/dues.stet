// What an owner has earned over all seasons, what they've been paid, and what's left to pay.
part of state

// Each owner's shares of the recorded nights up to and including `last_night`, or of them all. It
// has everyone who was away on one. One walk of the harbor's nights is many times quicker than
// looking up each owner's place in each of theirs.
fn State.earnings(self, last_night: DayNumber? = none) -> Map<Text, Money> {
  var earned = Map<Text, Money>()
  for night in @recorded_through(last_night) {
    for portion in @portions_on(Date.from_day_number(night)) {
      earned.get_or_insert(portion.owner_id, 0) += portion.share
    }
  }

  earned
}

fn State.recorded_through(self, last_night: DayNumber?) -> List<DayNumber> {
  @nights.all().keys().filter(night => night <= (last_night else night))
}

fn State.paid(self, owner_id: Text) -> Money {
  @payouts.all().map(row => row.read(payout => payout.paid_to(owner_id))).sum()
}

fn Payout.paid_to(self, owner_id: Text) -> Money { @payments.get(owner_id)?.paid() else 0 }

pub fn Payment.paid(self) -> Money {
  if @cancellation is none { @amount } else { 0 }
}

// It has everyone who is due more than zero.
fn State.dues(self, last_night: DayNumber) -> Map<Text, Amount> {
  var dues = Map<Text, Amount>()
  for owner_id, earned in @earnings(last_night) {
    dues[owner_id] = Amount.of(earned - @paid(owner_id)) else continue
  }

  dues
}

// The latest payout's last night.
fn State.paid_through(self) -> DayNumber? { @payouts.read(@payouts.size(), it => it.last_night) }

// Returns its number.
pub fn State.add_payout(edit self, take payout: Payout) -> Int {
  number = @payouts.size() + 1
  @payouts.insert(number, payout)
  number
}

pub fn State.cancel_payment(edit self, number: Int, owner_id: Text, cancellation: Cancellation) {
  var payout = @payouts.get(number) else panic("the payment has been looked up")
  payout.payments[owner_id].cancellation = cancellation
  @payouts.put(number, payout)
}
