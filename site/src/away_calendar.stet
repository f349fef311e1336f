// An owner's calendar. It shows what became of each night that they've handed in, and lets them
// pick more.
import time { Date }
import ../../share/currency { Currency }
import ../../share/dates { max_days_ahead }
import ../../share/rebate { Money }
import ../../src/harbor { Harbor }
import ../../src/trips { Trip }
import ./calendar { MonthGrid, MonthHeading }
import ./day_amount { DayAmount }
import ./formats

type Mark = free | out_of_reach | waiting | accepted | no_rebate | earned(Money)

fn mark_for(date: Date, trips: [Trip], harbor: Harbor) -> Mark {
  if trips.first_where(it => it.nights.has(date)) is some(trip) {
    return match trip.shares.first_where(it => it.date == date)?.amount {
      some(amount) => if amount > 0 { :earned(amount) } else { :no_rebate }
      none => if trip.waiting.has(date) { :waiting } else { :accepted }
    }
  }

  first_open_day = if harbor.is_tonight_recorded { 1 } else { 0 }
  days_ahead = time.days_between(harbor.today, date)
  if first_open_day <= days_ahead <= max_days_ahead { :free } else { :out_of_reach }
}

fn Mark.caption(self, currency: Currency) -> Text {
  match self {
    :free | :out_of_reach => ""
    :waiting => "Waiting"
    :accepted => "Away"
    :no_rebate => "No rebate"
    :earned(amount) => formats.money(amount, currency)
  }
}

table Mark.class_name(self) -> Literal {
  :free         => "free"
  :out_of_reach => "out-of-reach"
  :waiting      => "waiting"
  :accepted     => "accepted"
  :no_rebate    => "no-rebate"
  :earned(_)    => "earned"
}

// `first` and `last` are the nights that have been picked so far.
pub view AwayCalendar(trips: List<Trip>, harbor: Harbor, first: Date?, last: Date?, on.pick: Date) {
  var month = harbor.today.year_month()

  <div class="card stack calendar">
    <MonthHeading month={@month} on.change={@month = value}/>
    <MonthGrid month={@month}>
      view cell(date) {
        <DayButton
          date={date}
          mark={mark_for(date, trips, harbor)}
          harbor={harbor}
          is_picked={first is some(from) and last is some(to) and from <= date <= to}
          on.pick={on.pick(date)}
        />
      }
    </MonthGrid>
  </div>
}

view DayButton(date: Date, mark: Mark, harbor: Harbor, is_picked: Bool, on.pick) {
  live caption = mark.caption(harbor.currency)

  <button
    type="button"
    class="plain day {mark.class_name()}"
    aria-label={if @caption == "" { formats.day(date) } else { "{formats.day(date)}: {@caption}" }}
    aria-current={if date == harbor.today { "date" }}
    aria-pressed={is_picked and mark is :free}
    disabled={mark is not :free}
    on.click={on.pick()}
  >
    <span class="date">"{date.day}"</span>
    if mark is :earned(amount) {
      <DayAmount amount={amount} currency={harbor.currency}/>
    } else {
      <small>{@caption}</small>
    }
  </button>
}
