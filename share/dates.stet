// When a night can be handed in and recorded, and which nights a trip spans.
import time { Date, DayNumber }

// How far ahead a night can be handed in. It also limits how long a notice can be.
pub const max_days_ahead = 365

// The hour of the harbor's clock from which tonight can be recorded. Recording closes a night, and
// until then an owner may still sail or come home.
pub const evening_hour = 17

// The first and the last night of a trip.
pub data Dates { first: Date, last: Date }

pub fn Dates.spans(self, night: DayNumber) -> Bool {
  @first.day_number() <= night <= @last.day_number()
}
