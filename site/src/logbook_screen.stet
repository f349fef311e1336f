// A month of the harbor's nights at a glance. Each leads to its own screen.
import icons { Icon }
import router
import time { YearMonth }
import ../../src/harbor { Harbor }
import ../../src/logbook { Day }
import ./calendar { MonthGrid, MonthHeading }
import ./day_amount { DayAmount }
import ./formats
import ./layout { Shell }

view LogbookScreen(month: YearMonth? = none) at "/logbook" in Shell {
  live about = await Server.harbor.about()
  live book = await Server.logbook.month(month)
  live tallies = @book.days.filter_map(day => day.tally)

  <title>"Logbook"</title>
  <header>
    <hgroup><h1>"Logbook"</h1><p>"Open a night to record it, or to see who is away."</p></hgroup>
  </header>
  <dl class="stats">
    <div><dt>"Visitor nights"</dt><dd>"{@tallies.sum(it => Int(it.visitors))}"</dd></div>
    <div><dt>"Overflow nights"</dt><dd>"{@tallies.count(it => it.overflow() > 0)}"</dd></div>
    <div>
      <dt>"Rebates"</dt>
      <dd class="earned">{formats.money(@tallies.sum(it => it.rebate()), @about.currency)}</dd>
    </div>
  </dl>
  <div class="card stack calendar">
    <MonthHeading month={@book.month} on.change={router.replace("/logbook?month={value}")}/>
    <MonthGrid month={@book.month}>
      view cell(date) {
        day = @book.days.first_where(it => it.date == date) else return
        <DayLink day={day} harbor={@about}/>
      }
    </MonthGrid>
    <Legend/>
  </div>
}

view DayLink(day: Day, harbor: Harbor) {
  live rebate = day.tally?.rebate() else 0
  live is_overdue = day.tally is none and day.date < harbor.today and day.accepted + day.waiting > 0

  <a
    class="night"
    class.recorded={day.tally is not none}
    class.has-rebate={@rebate > 0}
    class.overdue={@is_overdue}
    href="/logbook/{day.date}"
    aria-current={if day.date == harbor.today { "date" }}
  >
    <span class="date">"{day.date.day}"</span>
    if day.tally is some(tally) {
      noun = if tally.visitors == 1 { "visitor" } else { "visitors" }
      <small>
        <Icon name={icons.sailboat}/>"{tally.visitors}"<span class="word">" {noun}"</span>
      </small>
    }
    if @is_overdue {
      <small class="warning">
        <Icon name={icons.pencil}/><span class="word">"To record"</span>
      </small>
    }
    if day.accepted > 0 {
      <small class="vacated">
        <Icon name={icons.moon}/>"{day.accepted}"<span class="word">" away"</span>
      </small>
    }
    if day.waiting > 0 {
      <small class="warning">
        <Icon name={icons.hourglass}/>"{day.waiting}"<span class="word">" waiting"</span>
      </small>
    }
    if @rebate > 0 {
      <DayAmount amount={@rebate} currency={harbor.currency}/>
    }
  </a>
}

// A phone's cells only have room for the icons.
view Legend() {
  <p class="row narrow-only" aria-hidden="true">
    <small><Icon name={icons.sailboat}/>"Visitors"</small>
    <small class="vacated"><Icon name={icons.moon}/>"Away"</small>
    <small class="warning"><Icon name={icons.hourglass}/>"Waiting"</small>
    <small class="warning"><Icon name={icons.pencil}/>"To record"</small>
  </p>
}
