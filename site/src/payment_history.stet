// An owner's balance over all seasons, and each of their payments.
import fields
import locale
import time { Date }
import extra/data_table
import ../../share/currency { Currency }
import ../../share/rebate { Money }
import ../../src/balances { History, Payment }
import ../../src/payout_record { Cancellation }
import ./formats

pub view PaymentHistory(history: History, currency: Currency) {
  live totals = history.totals

  <section class="history">
    <h2>"All seasons"</h2>
    <dl class="stats">
      <div><dt>"Earned"</dt><dd>{formats.money(@totals.earned, currency)}</dd></div>
      <div><dt>"Paid"</dt><dd>{formats.money(@totals.paid, currency)}</dd></div>
      <div><dt>"Balance"</dt><dd>{formats.balance(@totals.balance, currency)}</dd></div>
    </dl>
    if @totals.balance < 0 {
      <p class="alert">"What was overpaid is never asked back, but comes off later credit."</p>
    }
    if history.payments.is_empty() {
      <p class="muted">"Nothing has been paid yet."</p>
    } else {
      <PaymentTable payments={history.payments} currency={currency}/>
    }
  </section>
}

// `index` is the payment's place in the list.
data PaymentRow { index: Int, at: Moment, last_night: Date, note: Text, amount: Money }

PaymentRow is fields.Fields

view PaymentTable(payments: List<Payment>, currency: Currency) {
  live rows = List.filled_by(payments.size, index => {
    Payment { at, last_night, note, amount, .. } = payments[index]
    PaymentRow { index, at, last_night, note, amount }
  })

  live columns = [
    data_table.column("at", "Date", sortable: false),
    data_table.column("last_night", "Last night paid for", sortable: false),
    data_table.column("note", "Note", sortable: false),
    data_table.column("status", "Status", has_data: false),
    data_table.column("amount", "Amount", sortable: false, cell_class: "card-top"),
  ]
  live table = data_table.table(@rows, row => "{row.index}", @columns)

  <data_table.Table table={@table} label="Payments">
    view cell(row, field) {
      match field {
        "at" => "{locale.date_time(row.at)}"
        "last_night" => "{locale.date(row.last_night)}"
        "note" => <div class="prose">{row.note}</div>
        "status" => <PaymentStatus cancellation={payments.get(row.index)?.cancellation}/>
        else => "{formats.money(row.amount, currency)}"
      }
    }
  </data_table.Table>
  if @table.page_count > 1 { <data_table.Footer table={@table}/> }
}

pub view PaymentStatus(cancellation: Cancellation?) {
  <div class="prose">
    if cancellation is some(Cancellation { reason, signed }) {
      <span class="badge danger">"Canceled"</span>
      " by {signed.by} on {locale.date_time(signed.at)}: {reason}"
    } else {
      <span class="badge success">"Paid"</span>
    }
  </div>
}
