// Every owner's balance, the form that pays them, and the record of payouts.
import extra/data_table
import extra/data_table/pagination
import ../../share/currency { Currency }
import ../../src/balances { Balance }
import ../../src/harbor
import ../../src/payout_record { PageNumber }
import ./formats
import ./layout { Shell }
import ./new_payout { NewPayout }
import ./payout_card { PayoutCard }

view PayoutsScreen(edit page: PageNumber = 1) at "/payouts" in Shell {
  live about = await Server.harbor.about()
  live owners = await Server.balances.all()
  live record = await Server.payout_record.list(@page)

  <title>"Payouts"</title>
  <header>
    <hgroup>
      <h1>"Payouts"</h1>
      <p>"What each owner has earned and been paid, over all seasons"</p>
    </hgroup>
  </header>
  <div class="with-aside">
    <BalanceTable owners={@owners} currency={@about.currency}/>
    <NewPayout harbor={@about}/>
  </div>
  <section class="stack">
    <h2>"The record"</h2>
    if @record.page_count == 0 { <p class="muted">"No payout has been made yet."</p> }
    for payout in @record.payouts { <PayoutCard payout={payout} currency={@about.currency}/> }
    if @record.page_count > 1 {
      <pagination.Pagination
        page={@page}
        page_count={@record.page_count}
        label="Pages of payouts"
        on.change={@page = value}
      />
    }
  </section>
}

view BalanceTable(owners: List<Balance>, currency: Currency) {
  live columns = [
    data_table.column("owner", "Owner"),
    data_table.column("earned", "Earned", cell_class: "unbroken"),
    data_table.column("paid", "Paid", cell_class: "unbroken"),
    data_table.column("balance", "Balance", cell_class: "card-top"),
  ]
  live table = data_table.table(owners, row => row.owner_id, @columns, default_sort: "owner")

  <div class="stack balances">
    <data_table.Table table={@table} label="Balances" empty="No owner has a berth yet.">
      view cell(row, field) {
        match field {
          "owner" => <a class="row-link" href="/credits/{row.owner_id}">{row.owner}</a>
          "earned" => "{formats.money(row.earned, currency)}"
          "paid" => "{formats.money(row.paid, currency)}"
          else => <span class.earned={row.balance > 0} class.danger={row.balance < 0}>
            {formats.balance(row.balance, currency)}
          </span>
        }
      }
    </data_table.Table>
    if @table.page_count > 1 { <data_table.Footer table={@table}/> }
  </div>
}
