// An owner's trips, and the dialogs in which they change their dates or withdraw nights.
import editing { Draft }
import locale
import time { Date }
import widgets/dialog
import widgets/toasts
import ../../src/harbor { Harbor }
import ../../src/trips { Standing, Trip }
import ./formats
import ./layout { Field }
import ../../src/notices

pub view TripList(trips: List<Trip>, harbor: Harbor) {
  live current = trips.filter(trip => is_current(trip, harbor.today))
  live earlier = trips.filter(trip => not is_current(trip, harbor.today)).reversed()

  <section>
    <h2>"Your notices"</h2>
    if @current.is_empty() {
      <p class="empty">"You have no nights coming up."</p>
    } else {
      <ul class="list current">
        for trip in @current { <TripRow trip={trip} harbor={harbor}/> }
      </ul>
    }
    if not @earlier.is_empty() {
      <details>
        <summary>"Past and withdrawn notices ({@earlier.size})"</summary>
        <ul class="list earlier">
          for trip in @earlier { <TripRow trip={trip} harbor={harbor}/> }
        </ul>
      </details>
    }
  </section>
}

// A trip stays in view while it can be withdrawn, or what a harbormaster took from it still
// matters.
fn is_current(trip: Trip, today: Date) -> Bool {
  taken = trip.returns.flat_map(it => it.nights)
    + trip.releases.flat_map(it => it.nights)
    + trip.struck.map(it => it.night)
  is_over = (trip.nights + trip.withdrawn + taken).all(night => night < today)
  not open_nights(trip).is_empty() or (not taken.is_empty() and not is_over)
}

fn open_nights(trip: Trip) -> List<Date> {
  trip.nights.filter(night => not trip.shares.any(share => share.date == night))
}

table badge_for(standing: Standing) -> (Str, Literal) {
  :waiting   => ("Waiting", "warning")
  :accepted  => ("Accepted", "success")
  :returned  => ("Returned", "danger")
  :released  => ("Berth released", "danger")
  :withdrawn => ("Withdrawn", "muted")
}

view TripRow(trip: Trip, harbor: Harbor) {
  live title = formats.span(trip.dates.first, trip.dates.last, harbor.today)
  live earned = trip.shares.sum(share => share.amount)
  var is_changing = false
  var is_withdrawing = false

  <li tabindex="-1">
    <div>
      (label, tone) = badge_for(trip.standing)
      <p class="row">
        <strong>{@title}</strong>
        <span class="badge {tone}">{label}</span>
        if trip.standing is :accepted and not trip.waiting.is_empty() {
          <span class="badge warning">"Waiting: {formats.runs(trip.waiting, harbor.today)}"</span>
        }
      </p>
      <NightFacts
        nights={trip.nights}
        remark={trip.remark}
        withdrawn={trip.withdrawn}
        today={harbor.today}
      />
      <TakenNights trip={trip} today={harbor.today}/>
    </div>
    if @earned > 0 {
      <span class="earned">{formats.money(@earned, harbor.currency)}</span>
    }
    if not trip.nights.is_empty() {
      <div class="row actions">
        <button aria-label="Change dates of {@title}" on.click={@is_changing = true}>
          "Change dates"
        </button>
        if not open_nights(trip).is_empty() {
          <button aria-label="Withdraw from {@title}" on.click={@is_withdrawing = true}>
            "Withdraw"
          </button>
        }
      </div>
    }
    if @is_changing {
      <DatesDialog trip={trip} title={@title} on.close={@is_changing = false}/>
    }
    if @is_withdrawing {
      <WithdrawDialog trip={trip} on.close={@is_withdrawing = false}/>
    }
  </li>
}

pub view NightFacts(nights: List<Date>, remark: Str, withdrawn: List<Date>, today: Date) {
  if not nights.is_empty() { <small>{formats.night_count(nights.size)}</small> }
  if not remark.is_blank() { <small>"“{remark}”"</small> }
  if not withdrawn.is_empty() { <small>"Withdrawn: {formats.runs(withdrawn, today)}"</small> }
}

// The nights that a harbormaster took, by a strike, a return or a release.
view TakenNights(trip: Trip, today: Date) {
  // A night that was gained again can have been struck twice.
  if not trip.struck.is_empty() {
    nights = Set.of(trip.struck.map(it => it.night)).keys()
    <small>"The harbormaster found your berth in use: {formats.runs(nights, today)}"</small>
  }
  for i, strike in trip.struck key i {
    signed = strike.signed else continue
    <small>
      "{signed.by} struck {formats.short_day(strike.night)} on {locale.date_time(signed.at)}"
    </small>
  }
  for i, returned in trip.returns key i {
    if returned.nights != trip.dates.first.through(trip.dates.last) {
      <small>"Returned: {formats.runs(returned.nights, today)}"</small>
    }
    <small>"The harbormaster says: {returned.reason}"</small>
  }
  for i, release in trip.releases key i {
    <small>
      "You lost {formats.runs(release.nights, today)} "
      "when {release.signed.by} released your berth on {locale.date_time(release.signed.at)}"
    </small>
  }
}

view DatesDialog(trip: Trip, title: Str, on.close) {
  var draft = Draft.of(trip.dates)

  <dialog.Dialog aria-label="Change dates" on.close={on.close()}>
    <hgroup>
      <h2>"Change the dates of {title}"</h2>
      <p>
        "Nights within both the old dates and the new stay as they are. "
        "Those that you leave out are withdrawn, and those that you add wait for the harbormaster."
      </p>
    </hgroup>
    <form
      edits={edit @draft}
      key={trip.id}
      on.submit={
        await Server.notices.change_dates(trip.id, form)
        on.close()
      }
    >
      <div class="pair">
        <Field label="New first night" type="date" value={edit @draft.first} required/>
        <Field label="New last night" type="date" value={edit @draft.last} required/>
      </div>
      <footer>
        <button type="button" on.click={on.close()}>"Cancel"</button>
        <button class="primary">"Save"</button>
      </footer>
    </form>
  </dialog.Dialog>
}

view WithdrawDialog(trip: Trip, on.close) {
  live choices = open_nights(trip)

  // A night that's recorded while this is open drops out of the choices, and so out of these.
  var ticked = List<Date>()
  live chosen = @choices.filter(night => @ticked.has(night))

  fn tick(night: Date, is_ticked: Bool) {
    @ticked.retain(other => other != night)
    if is_ticked { @ticked.push(night) }
  }

  <dialog.Dialog aria-label="Withdraw nights" on.close={on.close()}>
    <hgroup>
      <h2>"Which nights will you be in your berth?"</h2>
      <p>"A night can be withdrawn until the harbormaster has recorded its visitors."</p>
    </hgroup>
    // These are outside the form, where Enter on one would withdraw the nights for good.
    <div class="choices">
      for night in @choices key night {
        <label>
          <input type="checkbox" checked={@ticked.has(night)} on.change={tick(night, checked)}/>
          {formats.day(night)}
        </label>
      }
    </div>
    <form
      on.submit={
        nights = @chosen
        await Server.notices.withdraw(trip.id, nights)
        toasts.show("You've withdrawn {formats.night_count(nights.size)}.")
        on.close()
      }
    >
      <footer>
        <button type="button" class="ghost" on.click={@ticked = @choices}>"Tick all"</button>
        <button type="button" on.click={on.close()}>"Cancel"</button>
        <button class="danger" disabled={@chosen.is_empty()}>
          if @chosen.is_empty() {
            "Withdraw"
          } else {
            "Withdraw {formats.night_count(@chosen.size)}"
          }
        </button>
      </footer>
    </form>
  </dialog.Dialog>
}
