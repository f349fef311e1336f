// The preview of a payout, and the form that confirms it.
import calls
import time { Date }
import widgets/toasts
import ../../share/currency { Currency }
import ../../share/wording
import ../../src/harbor { Harbor }
import ../../src/payouts { Due, Preview, Proposal }
import ./formats
import ./layout { Field }

// These belong to no view, so they outlast a new date, a payout and a visit to another screen.
var left_out = Set<Text>()
var chosen_night: Date? = none

// Signing in again under an open screen doesn't reload the page.
task forget_the_choices {
  run while Server.session_ended

  (@left_out, @chosen_night) = (Set(), none)
}

pub view NewPayout(harbor: Harbor) {
  var note = ""

  <aside class="card stack new-payout" aria-label="New payout" data-never-store="">
    <h2>"New payout"</h2>

    // The key has a new sign-in start over with last night.
    <LastNight key={Server.session_ended} harbor={harbor} note={edit @note}/>
  </aside>
}

view LastNight(harbor: Harbor, edit note: Text) {
  // This stands until the field is changed. It's a var, so that midnight doesn't move it.
  var suggestion = harbor.today.plus_days(-1)
  live last_night = @chosen_night else @suggestion

  <Field
    label="Last night to pay for"
    type="date"
    value={@last_night}
    on.input={(@chosen_night, @suggestion) = (value, none)}
  />
  if @last_night is some(night) {
    <PayoutPreview key={night} last_night={night} harbor={harbor} note={edit @note}/>
  }
}

view PayoutPreview(last_night: Date, harbor: Harbor, edit note: Text) {
  live preview = Server.payouts.preview(last_night)

  if @preview.failure is some(error) {
    <p class="alert warning" role="status">{error.message}</p>
  } else if @preview is some(preview) {
    if preview.unrecorded.first() is some(oldest) {
      <p class="alert warning">
        <span>
          "Someone is away on {formats.night_count(preview.unrecorded.size)} that you haven't recorded: "
          "{formats.runs(preview.unrecorded, harbor.today)}. "
          "Once a night is recorded, it goes into a later payout. "
          <a href="/logbook/{oldest}">"Record {formats.day(oldest)}"</a>
        </span>
      </p>
    }
    if preview.dues.is_empty() {
      <p class="muted">"Nobody is due anything."</p>
    } else {
      <PayoutForm
        last_night={last_night}
        dues={preview.dues}
        currency={harbor.currency}
        note={edit @note}
      />
    }
  }
}

view PayoutForm(last_night: Date, dues: List<Due>, currency: Currency, edit note: Text) {
  live included = dues.filter(it => it.may_pay and not @left_out.has(it.owner_id))
  live total = @included.sum(it => it.amount)
  live decision = calls.deciding_on(Proposal {
    last_night,
    amounts: Map.of(@included, it => (it.owner_id, it.amount)),
  })

  <ul class="list dues">
    for due in dues {
      <li>
        <label>
          <input
            type="checkbox"
            aria-label="Pay {due.owner}, {due.email}"
            checked={@included.has(due)}
            disabled={not due.may_pay}
            on.change={
              if checked {
                _ = @left_out.swap_remove(due.owner_id)
              } else {
                @left_out.add(due.owner_id)
              }
            }
          />
          <span class="prose">
            <strong>{due.owner}</strong>
            <small>
              if due.may_pay { {due.email} } else { {wording.own_payment} }
            </small>
          </span>
        </label>
        <span class="number">{formats.money(due.amount, currency)}</span>
      </li>
    }
    <li class="total">
      <div>"Due in all"</div>
      <strong class="number">{formats.money(dues.sum(it => it.amount), currency)}</strong>
    </li>
  </ul>

  // Keep every <input> out of this form. Enter in one would make the payout, which can't be undone.
  <form
    on.submit={
      number = await Server.payouts.make(@decision.seen, form)
      @note = ""
      toasts.show("Payout {number} is saved.", kind: :success)
    }
  >
    <div>
      <label>
        "Note for the owners (optional)" <textarea name="note" rows="2" value={edit @note}/>
      </label>
    </div>
    <button class="primary" disabled={@included.is_empty()}>
      "Pay {formats.money(@total, currency)} to {@included.size.with_noun("owner", "owners")}"
    </button>
    <small class="muted">
      "Each owner is mailed their amount. The money moves outside this app."
    </small>
  </form>
}
