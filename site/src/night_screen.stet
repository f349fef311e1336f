// One night of the logbook, with any notices that are waiting for it.
import icons { Icon }
import locale
import time { Date }
import ../../src/decisions
import ../../src/harbor
import ../../src/nights
import ./layout { Shell }
import ./night_sheet { NightSheet }
import ./waiting_notices { WaitingNotices }

view NightScreen(date: Date) at "/logbook/{date}" in Shell {
  live about = await Server.harbor.about()
  live sheet = await Server.nights.sheet(date)
  live waiting = await Server.decisions.waiting()
  live waiting_for_it = @waiting.filter(it => it.notice.nights.has(date))

  <title>{locale.date(date)}</title>
  <header>
    <h1>{locale.date(date, :full)}</h1>
    <nav class="row" aria-label="Nights">
      <a
        class="button ghost icon"
        aria-label="The night before"
        href="/logbook/{date.plus_days(-1) else date}"
      >
        <Icon name={icons.chevron_left}/>
      </a>
      <a
        class="button ghost icon"
        aria-label="The night after"
        href="/logbook/{date.plus_days(1) else date}"
      >
        <Icon name={icons.chevron_right}/>
      </a>
    </nav>
  </header>
  <div class.with-aside={not @waiting_for_it.is_empty()}>
    <NightSheet title="Visitors" sheet={@sheet} harbor={@about}/>
    if not @waiting_for_it.is_empty() {
      <WaitingNotices waiting={@waiting_for_it} today={@about.today}/>
    }
  </div>
}
