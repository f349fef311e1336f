// Words that the server's refusals and the page both use.
import time { Date }

// As in "March 4".
pub fn day(date: Date) -> Text { "{time.month_names[date.month - 1]} {date.day}" }

// What a harbormaster is told about their own line in a payout.
pub const own_payment = "Another harbormaster has to pay you."

// What a harbormaster is told about a night that's on one of their own notices.
pub table own_night(is_recorded: Bool) -> Str {
  true  => "You share in this night, so another harbormaster has to correct it."
  false => "You've handed in this night yourself, so another harbormaster has to record it or strike anyone else from it. Or you can withdraw your own night."
}
