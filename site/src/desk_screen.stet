// The harbormaster's first screen, with all that needs doing today.
import locale
import ../../src/berths
import ../../src/decisions
import ../../src/harbor
import ../../src/logbook
import ../../src/nights
import ./formats
import ./layout { Shell }
import ./night_sheet { NightSheet }
import ./waiting_notices { WaitingNotices }

view DeskScreen() at "/desk" in Shell {
  live about = await Server.harbor.about()
  live waiting = await Server.decisions.waiting()
  live tonight = await Server.nights.sheet(none)
  live overdue = await Server.logbook.overdue()
  live residents = await Server.berths.residents()
  live newcomers = @residents.filter(it => it.berth is none and not it.is_staff)

  <title>"Desk"</title>
  <header>
    <hgroup><h1>"Harbormaster's desk"</h1><p>{locale.date(@about.today, :full)}</p></hgroup>
  </header>
  if @about.terms is none {
    <p class="alert warning">
      <span>
        <a href="/settings">"Set up the harbor"</a>
        " before you record a night. It takes a time zone, the guest dock's capacity and a visitor's fee."
      </span>
    </p>
  }
  if not @newcomers.is_empty() {
    <p class="alert">
      <span>
        "{@newcomers.size.with_noun("person has", "people have")} an account but no berth. "
        <a href="/berths">"Give out berths"</a>
      </span>
    </p>
  } else if @residents.all(it => it.berth is none) {
    <p class="alert">
      <span>
        "No owner has joined yet. Send them this site's address, or "
        <a href="/people">"invite them by email"</a>
        "."
      </span>
    </p>
  }
  if @overdue.first() is some(oldest) {
    <p class="alert warning">
      <span>
        "Owners were away on {formats.night_count(@overdue.size)} that you haven't recorded. "
        <a href="/logbook/{oldest}">"Record {formats.day(oldest)}"</a>
      </span>
    </p>
  }
  <div class="with-aside">
    <NightSheet key={@tonight.date} title="Tonight" sheet={@tonight} harbor={@about}/>
    <WaitingNotices waiting={@waiting} today={@about.today}/>
  </div>
}
