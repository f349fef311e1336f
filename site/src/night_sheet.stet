// One night as the harbormaster sees it: its visitors, who was away, and what each of them gets.
import locale
import time { Date }
import widgets/dialog
import widgets/toasts
import ../../share/dates { evening_hour }
import ../../share/rebate { Boats, Money, Tally }
import ../../share/wording
import ../../src/decisions
import ../../src/harbor { Harbor }
import ../../src/nights { Away, Daytime, Sheet }
import ./correction { Corrections }
import ./formats
import ./night_picture { NightPicture, RebateSum }

pub view NightSheet(title: Str, sheet: Sheet, harbor: Harbor) {
  var visitors: Boats? = none
  live accepted = sheet.away.filter(it => it.is_accepted)

  // Until the night is recorded, this follows what's typed.
  live tally = sheet.tally else sheet.terms.map(terms => {
    Tally { terms, visitors: @visitors else 0, vacated: @accepted.size }
  })

  live has_count = sheet.tally is not none or @visitors is not none
  live shares: List<Money> = if @has_count { @tally?.shares() else [] } else { [] }

  <article class="card stack">
    <h2>
      {title}
      if sheet.tally is not none { " " <span class="badge success">"Recorded"</span> }
    </h2>
    if @tally is some(tally) {
      <NightPicture tally={tally}/>
      if sheet.tally is none {
        <p class="muted terms">"This night has {formats.terms(tally.terms, harbor.currency)}."</p>
      }
      if sheet.tally is not none {
        <Corrections sheet={sheet} harbor={harbor}/>
      } else if sheet.date > harbor.today {
        <p class="muted">"You can record this night's visitors once it has come."</p>
      } else if sheet.daytime is some(daytime) {
        <UntilEvening date={sheet.date} daytime={daytime}/>
      } else if sheet.may_record {
        <RecordForm sheet={sheet} visitors={edit @visitors}/>
      }
      if @has_count { <RebateSum tally={tally} currency={harbor.currency}/> }
    }
    if not sheet.may_record {
      <p class="alert own-night">
        <span>
          {wording.own_night(sheet.tally is not none)}
          if sheet.tally is none { " " <a href="/nights">"Go to your notices"</a> }
        </span>
      </p>
    }
    <h3>"Away, in the order that their notices came"</h3>
    if sheet.away.is_empty() { <p class="muted">"Nobody has handed in this night."</p> }
    <ol class="list away" tabindex="-1">
      for away in sheet.away {
        <AwayRow
          away={away}
          share={share_of(away, @accepted, @shares)}
          sheet={sheet}
          harbor={harbor}
        />
      }
    </ol>
  </article>
}

fn share_of(away: Away, accepted: [Away], shares: [Money]) -> Money? {
  shares.get(try accepted.find(away))
}

view UntilEvening(date: Date, daytime: Daytime) {
  // No change is saved when the evening comes, so nothing else would bring the form. This goes by
  // the time that's left, since the device's clock may be wrong.
  task ask_again_in_the_evening {
    restart on daytime.time_left

    await sleep(daytime.time_left)
    Server.refresh()
  }

  <p class="muted daytime">
    "Tonight can't be recorded before {evening_hour}:00, by the harbor's clock."
    if not daytime.is_last_night_recorded and date.plus_days(-1) is some(last_night) {
      " Last night isn't recorded yet. "
      <a href="/logbook/{last_night}">"Go to {formats.day(last_night)}"</a>
    }
  </p>
}

view RecordForm(sheet: Sheet, edit visitors: Boats?) {
  live has_waiting = sheet.away.any(it => not it.is_accepted)

  // A count that was typed yesterday mustn't be put back for tonight.
  <form
    class="record"
    data-never-store=""
    on.submit={
      date = sheet.date
      await Server.nights.record(date, form)
      toasts.show("{locale.date(date, :month_and_day)} is recorded.", kind: :success)
    }
  >
    <label for="visitors">"Visiting boats"</label>
    <div class="row">
      <div>
        <input
          id="visitors"
          name="visitors"
          inputmode="numeric"
          autocomplete="off"
          value={edit @visitors}
          required
        />
      </div>
      <button class="primary" disabled={@has_waiting}>"Record the night"</button>
    </div>
    if @has_waiting {
      <small class="warning">
        "First answer each notice that's waiting for this night, so that nobody misses their share."
      </small>
    } else {
      <small class="muted">
        "Count every visitor, wherever they lie. Once it's recorded, nobody can add or withdraw this night."
      </small>
    }
  </form>
}

view AwayRow(away: Away, share: Money?, sheet: Sheet, harbor: Harbor) {
  action strike() {
    skip if running

    is_sure = await dialog.confirm(
      "Is berth {away.berth} in use on {formats.short_day(sheet.date)}?",
      detail: "{away.owner} gets no share of this night. The rest of their notice stands.",
      accept: "Strike this night",
      is_destructive: true,
    )
    if is_sure { await Server.decisions.strike(away.notice_id, sheet.date) }
  }

  <li>
    <div>
      <span class="plate">{away.berth}</span>
      " "
      <a href="/credits/{away.owner_id}?season={sheet.date.year}">{away.owner}</a>
    </div>
    if share is some(amount) {
      <span class="share" class.earned={amount > 0}>{formats.money(amount, harbor.currency)}</span>
    }
    if not away.is_accepted {
      <span class="badge warning">"Waiting"</span>
    } else if sheet.tally is none and away.may_strike {
      <button class="small" aria-label="{away.owner}'s boat is in" on.click={strike()}>
        "Boat is in"
      </button>
    }
  </li>
}
