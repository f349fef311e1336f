// The notices that the harbormaster has yet to accept or return.
import calls
import time { Date }
import widgets/dialog
import widgets/relative_time { RelativeTime }
import widgets/toasts
import ../../src/decisions { Offer, WaitingNotice }
import ./formats
import ./layout { Field }
import ./trip_list { NightFacts }

pub view WaitingNotices(waiting: List<WaitingNotice>, today: Date) {
  <aside class="card stack" aria-label="Notices to answer">
    <h2>
      "Notices to answer"
      if not waiting.is_empty() { " " <span class="badge warning">"{waiting.size}"</span> }
    </h2>
    if waiting.is_empty() { <p class="muted">"None is waiting."</p> }
    <ul class="list waiting" tabindex="-1">
      for entry in waiting key entry.notice.id { <WaitingRow entry={entry} today={today}/> }
    </ul>
  </aside>
}

view WaitingRow(entry: WaitingNotice, today: Date) {
  live notice = entry.notice
  live dates = if @notice.earlier is none {
    formats.span(@notice.first, @notice.last, today)
  } else {
    formats.runs(@notice.nights, today)
  }

  live decision = calls.deciding_on(Offer { notice_id: @notice.id, nights: @notice.nights })
  var is_returning = false

  <li>
    <div>
      <p>
        for berth in entry.berths { <span class="plate">{berth}</span> " " }
        <strong>{entry.owner}</strong>
      </p>
      <p>{@dates}</p>
      if @notice.earlier is some(earlier) {
        <small>
          "New nights for a trip that was {formats.span(earlier.first, earlier.last, today)}"
        </small>
      }
      <NightFacts
        nights={@notice.nights}
        remark={@notice.remark}
        withdrawn={@notice.withdrawn}
        today={today}
      />
      if not @notice.released.is_empty() {
        <small>"Berth released: {formats.runs(@notice.released, today)}"</small>
      }
      <small>"Handed in " <RelativeTime at={@notice.handed_in_at} is_past={true}/></small>
      if not entry.may_accept {
        <small>"Another harbormaster has to accept your own notice."</small>
      }
    </div>
    <div class="row">
      if entry.may_accept {
        <button
          aria-label="Accept {entry.owner}, {@dates}"
          on.click={
            owner = entry.owner
            await Server.decisions.accept(@decision.seen)
            toasts.show("You've accepted {owner}'s notice.", kind: :success)
          }
        >
          "Accept"
        </button>
      }
      <button
        class="ghost"
        aria-label="Return {entry.owner}, {@dates}"
        on.click={@is_returning = true}
      >
        "Return"
      </button>
    </div>
    if @is_returning {
      <dialog.Dialog aria-label="Return this notice" on.close={@is_returning = false}>
        <h2>"Return {entry.owner}'s notice for {@dates}?"</h2>
        if @notice.earlier is not none { <p>"Any other nights of their trip stay as they are."</p> }
        <form on.submit={await Server.decisions.send_back(@decision.seen, form)}>
          <Field label="Tell them why" name="reason" required autofocus autocomplete="off"/>
          <footer>
            <button type="button" on.click={@is_returning = false}>"Cancel"</button>
            <button class="danger">"Return it"</button>
          </footer>
        </form>
      </dialog.Dialog>
    }
  </li>
}
