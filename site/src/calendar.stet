// A month of days, whose cells the caller draws.
import icons { Icon }
import locale
import time { Date, YearMonth }

pub view MonthGrid(month: YearMonth, cell: view(Date)) {
  live first_weekday = locale.first_weekday()
  live blanks = (month.first_day().weekday() - @first_weekday).floor_mod(7)

  <div class="month" role="group" aria-label={month_name(month)}>
    for column in 0..7 {
      <span class="weekday" aria-hidden="true">
        {locale.weekday_name((@first_weekday + column - 1) % 7 + 1, short: true)}
      </span>
    }
    for _ in 0..@blanks { <span></span> }
    for date in month.first_day().through(month.last_day()) key date { cell(date) }
  </div>
}

// The month's name, with buttons for the one before and the one after.
pub view MonthHeading(month: YearMonth, on.change: YearMonth) {
  <div class="heading">
    <h2 aria-live="polite">{month_name(month)}</h2>
    <button
      type="button"
      class="ghost icon"
      aria-label="Previous month"
      on.click={on.change(month.plus_months(-1) else month)}
    >
      <Icon name={icons.chevron_left}/>
    </button>
    <button
      type="button"
      class="ghost icon"
      aria-label="Next month"
      on.click={on.change(month.plus_months(1) else month)}
    >
      <Icon name={icons.chevron_right}/>
    </button>
  </div>
}

fn month_name(month: YearMonth) -> Text { locale.date(month.first_day(), :month_and_year) }
