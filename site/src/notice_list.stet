// An owner's notices, and the dialog in which they withdraw nights.
import locale
import time { Date }
import widgets/dialog
import widgets/toasts
import ../../src/harbor { Harbor }
import ../../src/notices { Notice, Standing }
import ./formats

pub view NoticeList(notices: List<Notice>, harbor: Harbor) {
  live current = notices.filter(notice => is_current(notice, harbor.today))
  live earlier = notices.filter(notice => not is_current(notice, harbor.today)).reversed()

  <section>
    <h2>"Your notices"</h2>
    if @current.is_empty() {
      <p class="empty">"You have no nights coming up."</p>
    } else {
      <ul class="list current">
        for notice in @current { <NoticeRow notice={notice} harbor={harbor}/> }
      </ul>
    }
    if not @earlier.is_empty() {
      <details>
        <summary>"Past and withdrawn notices ({@earlier.size})"</summary>
        <ul class="list earlier">
          for notice in @earlier { <NoticeRow notice={notice} harbor={harbor}/> }
        </ul>
      </details>
    }
  </section>
}

// A notice stays in view while it can be withdrawn, or its answer still matters.
fn is_current(notice: Notice, today: Date) -> Bool {
  is_refused = notice.standing is :returned or not notice.struck.is_empty()
  not open_nights(notice).is_empty() or (is_refused and notice.last >= today)
}

fn open_nights(notice: Notice) -> List<Date> {
  notice.nights.filter(night => not notice.shares.any(share => share.date == night))
}

fn withdrawn_nights(notice: Notice) -> List<Date> {
  if notice.standing is :returned | :withdrawn { return [] }
  notice.first.through(notice.last).filter(
    night => not notice.nights.has(night) and not notice.struck.any(it => it.night == night)
  )
}

table badge_for(standing: Standing) -> (Str, Literal) {
  :waiting   => ("Waiting", "warning")
  :accepted  => ("Accepted", "success")
  :returned  => ("Returned", "danger")
  :withdrawn => ("Withdrawn", "muted")
}

view NoticeRow(notice: Notice, harbor: Harbor) {
  live title = formats.span(notice.first, notice.last, harbor.today)
  live earned = notice.shares.sum(share => share.amount)
  var is_withdrawing = false

  <li tabindex="-1">
    <div>
      (label, tone) = badge_for(notice.standing)
      <p class="row"><strong>{@title}</strong><span class="badge {tone}">{label}</span></p>
      <NoticeFacts notice={notice} today={harbor.today}/>
    </div>
    if @earned > 0 {
      <span class="earned">{formats.money(@earned, harbor.currency)}</span>
    }
    if not open_nights(notice).is_empty() {
      <button aria-label="Withdraw from {@title}" on.click={@is_withdrawing = true}>
        "Withdraw"
      </button>
    }
    if @is_withdrawing {
      <WithdrawDialog notice={notice} on.close={@is_withdrawing = false}/>
    }
  </li>
}

pub view NoticeFacts(notice: Notice, today: Date) {
  live withdrawn = withdrawn_nights(notice)

  if not notice.nights.is_empty() { <small>{formats.night_count(notice.nights.size)}</small> }
  if not notice.remark.is_blank() { <small>"“{notice.remark}”"</small> }
  if not @withdrawn.is_empty() {
    <small>"Withdrawn: {formats.runs(@withdrawn, today)}"</small>
  }
  if not notice.struck.is_empty() {
    nights = notice.struck.map(it => it.night)
    <small>"The harbormaster found your berth in use: {formats.runs(nights, today)}"</small>
  }
  for strike in notice.struck key strike.night {
    signed = strike.signed else continue
    <small>
      "{signed.by} struck {formats.short_day(strike.night)} on {locale.date_time(signed.at)}"
    </small>
  }
  if notice.standing is :returned { <small>"The harbormaster says: {notice.reason}"</small> }
}

view WithdrawDialog(notice: Notice, on.close) {
  live choices = open_nights(notice)

  // A night that's recorded while this is open drops out of the choices, and so out of these.
  var ticked = List<Date>()
  live chosen = @choices.filter(night => @ticked.has(night))

  fn tick(night: Date, is_ticked: Bool) {
    @ticked.retain(other => other != night)
    if is_ticked { @ticked.push(night) }
  }

  <dialog.Dialog aria-label="Withdraw nights" on.close={on.close()}>
    <hgroup>
      <h2>"Which nights will you be in your berth?"</h2>
      <p>"A night can be withdrawn until the harbormaster has recorded its visitors."</p>
    </hgroup>
    <form
      on.submit={
        nights = @chosen
        await Server.notices.withdraw(notice.id, nights)
        toasts.show("You've withdrawn {formats.night_count(nights.size)}.")
        on.close()
      }
    >
      <div class="choices">
        for night in @choices key night {
          <label>
            <input type="checkbox" checked={@ticked.has(night)} on.change={tick(night, checked)}/>
            {formats.day(night)}
          </label>
        }
      </div>
      <footer>
        <button type="button" class="ghost" on.click={@ticked = @choices}>"Tick all"</button>
        <button type="button" on.click={on.close()}>"Cancel"</button>
        <button class="danger" disabled={@chosen.is_empty()}>
          if @chosen.is_empty() {
            "Withdraw"
          } else {
            "Withdraw {formats.night_count(@chosen.size)}"
          }
        </button>
      </footer>
    </form>
  </dialog.Dialog>
}
