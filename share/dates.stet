import time { Date, DayNumber }

// The first and the last night of a trip.
pub data Dates { first: Date, last: Date }

pub fn Dates.spans(self, night: DayNumber) -> Bool {
  @first.day_number() <= night <= @last.day_number()
}
