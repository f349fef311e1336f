// The guest dock takes six boats, and the owners get $20 of each overflow visitor's $40.
const usual_terms = Terms { capacity: 6, fee: 40.00, owners_percent: 50 }

fn night(visitors: Boats, vacated: Size) -> Tally {
  Tally { terms: usual_terms, visitors, vacated }
}

test "there's no rebate until the guest dock overflows" {
  expect night(each(0, 5, 6), 2).shares() == [0.00, 0.00]
  expect night(7, 2).shares() == [10.00, 10.00]
}

test "visitors beyond the vacated berths earn nothing more" {
  expect night(each(8, 9, 999), 2).shares() == [20.00, 20.00]
  expect night(9, 0).rebate() == 0.00 and night(9, 0).shares().is_empty()
}

test "leftover cents go to the earliest notices" {
  expect night(7, 3).shares() == [6.67, 6.67, 6.66]
  expect night(8, 3).shares() == [13.34, 13.33, 13.33]
}

test "a boat's rebate is rounded down, and may be too small for everyone to get a cent" {
  terms = Terms { capacity: 0, fee: 0.05, owners_percent: 50 }
  expect Tally { terms, visitors: 1, vacated: 3 }.shares() == [0.01, 0.01, 0.00]
}

test "the shares are what you'd get by mooring each boat and dealing out cents like cards" (
  capacity: u8,
  fee_cents: u8,
  owners_percent: Percent,
  visitors: u8,
  vacated: u8,
) {
  var pot = 0, free_berths = Int(vacated)
  for boat in 1..=Int(visitors) {
    if boat > capacity and free_berths > 0 {
      free_berths -= 1
      pot += Int(fee_cents) * owners_percent / 100
    }
  }

  var dealt = List.filled(vacated, 0)
  for cent in 0..pot { dealt[cent % vacated] += 1 }

  terms = Terms { capacity, fee: Fee(Money.units(fee_cents)), owners_percent }
  expect Tally { terms, visitors, vacated }.shares().map(share => share.units) == dealt
}
