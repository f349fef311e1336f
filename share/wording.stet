// Words that the server's refusals and the page both use.
import time { Date }

// As in "March 4".
pub fn day(date: Date) -> Text { "{time.month_names[date.month - 1]} {date.day}" }
