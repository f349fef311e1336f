// What an owner has earned over all seasons, what they've been paid, and what's left to pay.
part of state

// An owner's shares of the recorded nights up to and including `last_night`, or of them all.
pub spec fn State.cents_earned(self, owner_id: Text, last_night: DayNumber?) -> Int {
  @nights.entries().map(it => it.0).sum(night => @cents_on(owner_id, night, last_night))
}

spec fn State.cents_on(self, owner_id: Text, night: DayNumber, last_night: DayNumber?) -> Int {
  if night > (last_night else night) { return 0 }
  credited_to(owner_id, @portions_on(Date.from_day_number(night)))
}

// An owner's payments that aren't canceled.
pub spec fn State.cents_paid(self, owner_id: Text) -> Int {
  range_list(1, @payouts.size() + 1).sum(number => @cents_in(number, owner_id))
}

spec fn State.cents_in(self, number: Int, owner_id: Text) -> Int {
  if not (0 <= number <= Int.max_value()) { return 0 }
  payment = @payouts.row(number)?.payments.get(owner_id) else return 0
  if payment.cancellation is none { payment.amount.units } else { 0 }
}

// Nobody has earned more by some night than they have in all.
pub proof fn State.earnings_grow(self, owner_id: Text, last_night: DayNumber) {
  claim @cents_earned(owner_id, last_night) <= @cents_earned(owner_id, none)
}

// This has everyone who was away on one of those nights. One walk of the harbor's nights is many
// times quicker than looking up each owner's place in each of theirs.
fn State.earned_by_owner(self, last_night: DayNumber? = none) -> Map<Text, Money> {
  claim every id: Text {
    (result.get(id)?.units else 0) == @cents_earned(id, last_night)
  }

  var earned = Map<Text, Money>()
  nights = @nights.all().keys()
  for walked, night in nights {
    invariant every id: Text {
      (earned.get(id)?.units else 0) == nights[..walked].sum(it => @cents_on(id, it, last_night))
    }

    if night > (last_night else night) { continue }
    portions = @portions_on(Date.from_day_number(night))
    for done, portion in portions {
      invariant every id: Text {
        (earned.get(id)?.units else 0)
          == nights[..walked].sum(it => @cents_on(id, it, last_night))
            + credited_to(id, portions[..done])
      }

      earned.get_or_insert(portion.owner_id, 0) += portion.share
    }
  }

  earned
}

fn State.paid(self, owner_id: Text) -> Money {
  claim result.units == @cents_paid(owner_id)

  var paid: Money = 0
  for number in 1..(@payouts.size() + 1) {
    invariant paid.units == range_list(1, number).sum(it => @cents_in(it, owner_id))

    paid += @payouts.read(number, it => it.paid_to(owner_id))
      else panic("payouts are numbered without a gap")
  }

  paid
}

fn Payout.paid_to(self, owner_id: Text) -> Money { @payments.get(owner_id)?.paid() else 0 }

pub fn Payment.paid(self) -> Money {
  if @cancellation is none { @amount } else { 0 }
}

// It has everyone who is due more than zero.
fn State.dues(self, last_night: DayNumber) -> Map<Text, Amount> {
  claim every id: Text {
    (result.get(id)?.units else 0) == max(0, @cents_earned(id, last_night) - @cents_paid(id))
  }

  var dues = Map<Text, Amount>()
  for owner_id, earned in @earned_by_owner(last_night) {
    dues[owner_id] = Amount.of(earned - @paid(owner_id)) else continue
  }

  dues
}

// The latest payout's last night.
fn State.paid_through(self) -> DayNumber? { @payouts.read(@payouts.size(), it => it.last_night) }

// Returns its number.
pub fn State.add_payout(edit self, take payout: Payout) -> Int {
  claim every id: Text {
    @cents_paid(id) == (old self).cents_paid(id) + (payout.payments.get(id)?.paid().units else 0)
  }

  number = @payouts.size() + 1
  @payouts.insert(number, payout)
  number
}

pub fn State.cancel_payment(edit self, number: Int, owner_id: Text, cancellation: Cancellation) {
  claim if 1 <= number <= (old @payouts).size() {
    every id: Text {
      @cents_paid(id)
        == (old self).cents_paid(id)
          - if id == owner_id { (old self).cents_in(number, id) } else { 0 }
    }
  }

  spec earlier = self
  var payout = @payouts.get(number) else panic("the payment has been looked up")
  payout.payments[owner_id].cancellation = cancellation
  @payouts.put(number, payout)
  proof @one_payment_differs(earlier, number, owner_id)
}

proof fn State.one_payment_differs(self, earlier: State, number: Int, owner_id: Text) {
  require @payouts.size() == earlier.payouts.size()
  require every other: Int {
    other == number or @cents_in(other, owner_id) == earlier.cents_in(other, owner_id)
  }

  claim if 1 <= number <= @payouts.size() {
    @cents_paid(owner_id) - @cents_in(number, owner_id)
      == earlier.cents_paid(owner_id) - earlier.cents_in(number, owner_id)
  }

  if 1 <= number <= @payouts.size() {
    sum_differs_at(
      range_list(1, @payouts.size() + 1),
      number - 1,
      it => @cents_in(it, owner_id),
      it => earlier.cents_in(it, owner_id),
    )
  }
}

// ## Balances

// An owner's totals over all seasons.
pub data Books { earned: Money, paid: Money }

// This is below zero for an owner who is overpaid.
pub fn Books.balance(self) -> Money { @earned - @paid }

// Has those of everyone who has a berth now, or has been away on a recorded night.
fn State.books_by_owner(self) -> Map<Text, Books> {
  claim every id, books in result {
    books.earned.units == @cents_earned(id, none) and books.paid.units == @cents_paid(id)
  }

  claim every id: Text { @cents_earned(id, none) == 0 or result.has(id) }

  earned = @earned_by_owner()
  var found = Map<Text, Books>()
  for id in @berths.all().keys() + earned.keys() { found[id] = @books(earned, id) }
  found
}

fn State.books(self, earned: Map<Text, Money>, owner_id: Text) -> Books {
  Books { earned: earned.get(owner_id) else 0, paid: @paid(owner_id) }
}

// What an owner may know of a payout that they're in, which is nothing about anyone else.
pub data Receipt { at: Moment, last_night: Date, note: Text, payment: Payment }

// Gives the newest payment first.
fn State.history(self, owner_id: Text) -> (Books, List<Receipt>) {
  receipts = @payouts.all().reversed().map(row => row.read(payout => receipt(payout, owner_id)))
  (@books(@earned_by_owner(), owner_id), receipts.filter_map(it => it))
}

fn receipt(payout: Payout, owner_id: Text) -> Receipt? {
  Receipt {
    at: payout.signature.at,
    last_night: Date.from_day_number(payout.last_night),
    note: payout.note,
    payment: try payout.payments.get(owner_id),
  }
}
