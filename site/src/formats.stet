// How the page writes amounts and nights.
import locale
import time { Date }
import ../../share/currency { Currency }
import ../../share/rebate { Money, Terms }

pub fn money(amount: Money, currency: Currency) -> Text { locale.money(amount, currency.code) }

// As in "room for 6, and 50% of $40.00".
pub fn terms(given: Terms, currency: Currency) -> Text {
  "room for {given.capacity}, and {given.owners_percent}% of {money(given.fee, currency)}"
}

// As in "Mar 4".
pub fn short_day(date: Date) -> Text { locale.date(date, :month_and_day) }

// As in "Thu, Mar 4".
pub fn day(date: Date) -> Text { "{locale.date(date, :short_weekday)}, {short_day(date)}" }

pub fn night_count(count: Int) -> Text { count.with_noun("night", "nights") }

// As in "Mar 4 – Mar 9". A notice can be up to a year ahead, so one for another year says which.
pub fn span(first: Date, last: Date, today: Date) -> Text {
  ending = if last.year == today.year { short_day(last) } else { locale.date(last) }
  if first == last { ending } else { "{short_day(first)} – {ending}" }
}

// Lists nights that are in order, and joins each run of them, as in "Mar 1 – Mar 3, Mar 6".
pub fn runs(nights: [Date], today: Date) -> Text {
  var spans = List<Text>(), start = 0
  for i, night in nights {
    if nights.get(i + 1) == night.plus_days(1) { continue }
    spans.push(span(nights[start], night, today))
    start = i + 1
  }

  spans.join(", ")
}

// As in "$6.67", or "$10.00 overpaid" for one that's below zero.
pub fn balance(amount: Money, currency: Currency) -> Text {
  if amount < 0 { "{money(-amount, currency)} overpaid" } else { money(amount, currency) }
}
