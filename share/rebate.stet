// How a night's rebate is worked out and split. The server uses this for every credit, and the page
// for its preview of a night that's being recorded.

import json { Json }

pub type Money = Decimal(2)

// A form shows the message that follows each `where`. The upper limits only catch slips of the
// finger, and are far beyond any small harbor.
pub type Boats = Int where 0 <= it <= 999, "Enter a number of boats from 0 to 999."
pub type Fee = Money where 0 <= it <= 10_000, "Enter a fee from 0 to 10,000."
pub type Percent = Int where 0 <= it <= 100, "Enter a whole number from 0 to 100."

// `capacity` is how many boats fit at the guest dock, and `fee` is what a visitor pays for a night.
pub data Terms { capacity: Boats, fee: Fee, owners_percent: Percent }

// Terms are saved and also sent whole, since none of them is a secret.
pub Terms is Json

// The owners' part of one visitor's fee, rounded down to a cent.
pub fn Terms.rebate_per_boat(self) -> Fee {
  claim result.units * 100 <= @fee.units * @owners_percent < (result.units + 1) * 100

  Fee(Money.units(@fee.units * @owners_percent / 100))
}

// All that a night's rebate depends on. `vacated` is the number of owners who share it.
pub data Tally { terms: Terms, visitors: Boats, vacated: Size }

// The visitors who didn't fit at the guest dock.
pub fn Tally.overflow(self) -> Boats { max(0, @visitors - @terms.capacity) }

// The overflow visitors for whom there was a vacated berth.
pub fn Tally.covered(self) -> Boats {
  claim if @visitors <= @terms.capacity {
    result == 0
  } else {
    result == min(@visitors - @terms.capacity, @vacated)
  }

  min(@overflow(), @vacated)
}

pub fn Tally.rebate(self) -> Money {
  claim result.units == @covered() * @terms.rebate_per_boat().units

  // The harbor never pays out more than its overflow visitors paid in.
  claim 0 <= result.units <= max(0, @visitors - @terms.capacity) * @terms.fee.units

  Money.units(@covered() * @terms.rebate_per_boat().units)
}

// How many of the owners get a cent more than the rest.
pub fn Tally.leftover_cents(self) -> Int {
  if @vacated == 0 { 0 } else { @rebate().units % @vacated }
}

// One owner's share. `place` is how many of that night's notices were handed in before theirs.
pub fn Tally.share(self, place: Size) -> Money {
  require place < @vacated

  // Nobody is charged for being away, or earns more from a night than one visitor pays for it.
  claim 0 <= result <= @terms.fee

  extra_cent = if place < @leftover_cents() { 1 } else { 0 }
  Money.units(@rebate().units / @vacated + extra_cent)
}

// Every owner's share, with the earliest notice's first.
pub fn Tally.shares(self) -> List<Money> {
  claim result.size == @vacated
  claim every place in 0..@vacated { result[place] == @share(place) }

  // No cent is lost or made up.
  claim result.sum(share => share.units) == @rebate().units

  var shares = List<Money>()
  for place in 0..@vacated {
    invariant shares.sum(share => share.units)
      == place * (@rebate().units / max(1, @vacated)) + min(place, @leftover_cents())

    shares.push(@share(place))
  }

  shares
}

// An earlier notice never gets less than a later one, and gets at most a cent more.
pub proof fn shares_are_even(tally: Tally, earlier: Size, later: Size) {
  require earlier < later < tally.vacated
  claim 0 <= tally.share(earlier).units - tally.share(later).units <= 1
}
