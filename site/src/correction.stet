// Who recorded a night, and the dialog that puts a wrong entry right.
import calls
import locale
import widgets/dialog
import ../../src/harbor { Harbor }
import ../../src/nights { Sheet, Version }
import ./formats
import ./layout { Field }

pub view Corrections(sheet: Sheet, harbor: Harbor) {
  live decision = calls.deciding_on(Version {
    date: sheet.date,
    entry_count: sheet.entries.size,
    current_terms: harbor.terms,
  })

  var is_correcting = false

  latest = sheet.entries.last() else return

  <div class="row">
    <div class="entries">
      for i, entry in reverse sheet.entries key i {
        <p class.muted={i < sheet.entries.size - 1}>
          <strong>{entry.visitors.with_noun("visiting boat", "visiting boats")}</strong>
          if i == 0 { ", recorded by " } else { ", corrected by " }
          "{entry.by} on {locale.date_time(entry.at)}"
          if entry.terms != latest.terms { " ({formats.terms(entry.terms, harbor.currency)})" }
        </p>
      }
    </div>
    if sheet.may_record {
      <button class="end" on.click={@is_correcting = true}>"Correct"</button>
    }
  </div>
  if @is_correcting {
    <dialog.Dialog aria-label="Correct this night" on.close={@is_correcting = false}>
      <hgroup>
        <h2>"Correct {formats.day(sheet.date)}"</h2>
        <p>"The same owners share the new rebate, and can see that the night was corrected."</p>
      </hgroup>
      <form
        on.submit={
          await Server.nights.correct(@decision.seen, form)
          @is_correcting = false
        }
      >
        <Field
          label="Visiting boats"
          name="visitors"
          inputmode="numeric"
          value="{latest.visitors}"
          required
          autofocus
        />
        if harbor.terms is some(current) and current != latest.terms {
          <label>
            <input type="checkbox" name="uses_current_terms"/>
            "Use today's terms"
          </label>
          <small class="muted">
            "This night has {formats.terms(latest.terms, harbor.currency)}. "
            "Today's are {formats.terms(current, harbor.currency)}."
          </small>
        }
        <footer>
          <button type="button" on.click={@is_correcting = false}>"Cancel"</button>
          <button class="primary">"Save the correction"</button>
        </footer>
      </form>
    </dialog.Dialog>
  }
}
