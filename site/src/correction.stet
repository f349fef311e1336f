// Who recorded a night, and the dialog that puts a wrong entry right.
import calls { Seen }
import locale
import widgets/dialog
import ../../share/rebate { Boats }
import ../../src/harbor { Harbor }
import ../../src/nights { Overpayment, Sheet, ShownEntry, Version }
import ./formats
import ./layout { Field }

pub view Corrections(sheet: Sheet, harbor: Harbor) {
  live decision = calls.deciding_on(Version {
    date: sheet.date,
    entry_count: sheet.entries.size,
    current_terms: harbor.terms,
  })

  var is_correcting = false

  latest = sheet.entries.last() else return

  <div class="row">
    <div class="entries">
      for i, entry in reverse sheet.entries key i {
        <p class.muted={i < sheet.entries.size - 1}>
          <strong>{entry.visitors.with_noun("visiting boat", "visiting boats")}</strong>
          if i == 0 { ", recorded by " } else { ", corrected by " }
          "{entry.by} on {locale.date_time(entry.at)}"
          if entry.terms != latest.terms { " ({formats.terms(entry.terms, harbor.currency)})" }
        </p>
      }
    </div>
    if sheet.may_record {
      <button class="end" on.click={@is_correcting = true}>"Correct"</button>
    }
  </div>
  if @is_correcting {
    <dialog.Dialog aria-label="Correct this night" on.close={@is_correcting = false}>
      <hgroup>
        <h2>"Correct {formats.day(sheet.date)}"</h2>
        <p>"The same owners share the new rebate, and can see that the night was corrected."</p>
      </hgroup>
      <CorrectionForm
        seen={@decision.seen}
        latest={latest}
        harbor={harbor}
        on.close={@is_correcting = false}
      />
    </dialog.Dialog>
  }
}

view CorrectionForm(seen: Seen<Version>, latest: ShownEntry, harbor: Harbor, on.close) {
  var visitors = Boats.of(latest.visitors)
  var uses_current_terms = false
  live overpaid = Server.nights.overpaid(seen.value.date, @visitors else 0, @uses_current_terms)
  live warned_of: List<Overpayment> = if @visitors is none { [] } else { @overpaid else [] }

  <form
    on.submit={
      await Server.nights.correct(seen, form, warned_of: @warned_of)
      await on.close()
    }
  >
    <Field
      label="Visiting boats"
      name="visitors"
      inputmode="numeric"
      value={edit @visitors}
      required
      autofocus
    />
    if harbor.terms is some(current) and current != latest.terms {
      <label>
        <input type="checkbox" name="uses_current_terms" checked={edit @uses_current_terms}/>
        "Use today's terms"
      </label>
      <small class="muted">
        "This night has {formats.terms(latest.terms, harbor.currency)}. "
        "Today's are {formats.terms(current, harbor.currency)}."
      </small>
    }
    if not @warned_of.is_empty() {
      <div class="alert warning overpaid" role="status">
        <div>
          for it in @warned_of {
            <p>"{it.owner} will be overpaid by {formats.money(it.amount, harbor.currency)}."</p>
          }
          <small>"That's never asked back, but comes off later credit."</small>
        </div>
      </div>
    }
    <footer>
      <button type="button" on.click={on.close()}>"Cancel"</button>
      <button class="primary">"Save the correction"</button>
    </footer>
  </form>
}
