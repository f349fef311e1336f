// A payout in the record, and the dialog that cancels one of its payments.
import fields
import icons { Icon }
import locale
import extra/data_table
import widgets/dialog
import ../../share/currency { Currency }
import ../../share/rebate { Money }
import ../../src/payout_record { Payment, Payout }
import ../../src/payouts
import ./formats
import ./layout { Field }
import ./payment_history { PaymentStatus }

pub view PayoutCard(payout: Payout, currency: Currency) {
  var canceling: Text? = none

  <article class="card stack payout">
    <div class="row">
      <hgroup>
        <h3>"Payout {payout.number}: {formats.money(payout.total, currency)}"</h3>
        <p>
          "Through {locale.date(payout.last_night)}. "
          "Made by {payout.signed.by} on {locale.date_time(payout.signed.at)}."
        </p>
        if payout.note != "" { <p class="prose">"Note: {payout.note}"</p> }
      </hgroup>
      <a
        class="button end"
        href="/downloads/payouts/{payout.number}"
        download=""
        aria-label="Download CSV of payout {payout.number}"
      >
        <Icon name={icons.download}/>
        "Download CSV"
      </a>
    </div>
    <PaymentTable payout={payout} currency={currency} on.cancel={@canceling = value}/>
    if payout.payments.first_where(it => it.owner_id == @canceling) is some(payment) {
      <CancelDialog
        number={payout.number}
        payment={payment}
        currency={currency}
        on.close={@canceling = none}
      />
    }
  </article>
}

// `index` is the payment's place in the payout.
data PaymentRow { index: Int, owner: Text, email: Text, amount: Money }

PaymentRow is fields.Fields

view PaymentTable(payout: Payout, currency: Currency, on.cancel: Text) {
  live rows = List.filled_by(payout.payments.size, index => {
    Payment { owner, email, amount, .. } = payout.payments[index]
    PaymentRow { index, owner, email, amount }
  })

  live columns = [
    data_table.column("owner", "Owner", sortable: false),
    data_table.column("email", "Email", sortable: false),
    data_table.column("status", "Status", has_data: false),
    data_table.column("amount", "Amount", sortable: false, cell_class: "card-top"),
    data_table.actions_column("Actions", width: 150),
  ]
  live table = data_table.table(@rows, row => "{row.index}", @columns)

  <data_table.Table table={@table} label="Payments in payout {payout.number}">
    view cell(row, field) {
      payment = payout.payments.get(row.index) else return
      match field {
        "owner" | "email" => "{@table.cell_text(row, field)}"
        "status" => <PaymentStatus cancellation={payment.cancellation}/>
        "amount" => "{formats.money(row.amount, currency)}"
        else => if payment.cancellation is none and payment.may_cancel {
          <button
            class="ghost small"
            aria-label="Cancel payment to {row.email} in payout {payout.number}"
            on.click={on.cancel(payment.owner_id)}
          >
            "Cancel payment"
          </button>
        }
      }
    }
  </data_table.Table>
  if @table.page_count > 1 { <data_table.Footer table={@table}/> }
}

view CancelDialog(number: Int, payment: Payment, currency: Currency, on.close) {
  <dialog.Dialog aria-label="Cancel this payment" on.close={on.close()}>
    <hgroup>
      <h2>"Cancel {formats.money(payment.amount, currency)} to {payment.owner}?"</h2>
      <p>"This is final. It stays in payout {number}, and no longer counts as paid."</p>
    </hgroup>
    <form
      on.submit={
        await Server.payouts.cancel(number, payment.owner_id, form)
        await on.close()
      }
    >
      <Field label="Tell them why" name="reason" required autofocus autocomplete="off"/>
      <footer>
        <button type="button" on.click={on.close()}>"Keep it"</button>
        <button class="danger">"Cancel the payment"</button>
      </footer>
    </form>
  </dialog.Dialog>
}
