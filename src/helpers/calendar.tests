// Dates and times for scenes.
import clock { Clock }
import time { Date }
import server/scenarios { wait }
import ../../share/dates { Dates }

// A scene starts on March 1, 2027, just after 09:00 UTC.
pub fn march(day: Int) -> Date { Date.of(2027, 3, day) else panic("March has no such day") }

pub const february_28 = Date { year: 2027, month: 2, day: 28 }

pub fn in_march(first: Int, last: Int) -> Dates { Dates { first: march(first), last: march(last) } }

// Waits for that hour of a day in March, by UTC.
pub fn wait_until(day: Int, hour: Int) { wait(march(day).start_of_day() + 1h * hour - Clock.now()) }
