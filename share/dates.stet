import time { Date }

// The first and the last night of a trip.
pub data Dates { first: Date, last: Date }
