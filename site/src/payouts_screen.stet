// Every owner's balance, and the form that pays them.
import extra/data_table
import ../../share/currency { Currency }
import ../../src/balances { Balance }
import ../../src/harbor
import ./formats
import ./layout { Shell }
import ./new_payout { NewPayout }

view PayoutsScreen() at "/payouts" in Shell {
  live about = await Server.harbor.about()
  live owners = await Server.balances.all()

  <title>"Payouts"</title>
  <header>
    <hgroup>
      <h1>"Payouts"</h1>
      <p>"What each owner has earned and been paid, over all seasons"</p>
    </hgroup>
  </header>
  <div class="with-aside">
    <BalanceTable owners={@owners} currency={@about.currency}/>
    <NewPayout harbor={@about}/>
  </div>
}

view BalanceTable(owners: List<Balance>, currency: Currency) {
  live columns = [
    data_table.column("owner", "Owner"),
    data_table.column("earned", "Earned"),
    data_table.column("paid", "Paid"),
    data_table.column("balance", "Balance", cell_class: "card-top"),
  ]
  live table = data_table.table(owners, row => row.owner_id, @columns, default_sort: "owner")

  <div class="stack balances">
    <data_table.Table table={@table} label="Balances" empty="No owner has a berth yet.">
      view cell(row, field) {
        match field {
          "owner" => <a class="row-link" href="/credits/{row.owner_id}">{row.owner}</a>
          "earned" => "{formats.money(row.earned, currency)}"
          "paid" => "{formats.money(row.paid, currency)}"
          else => <span class.earned={row.balance > 0} class.danger={row.balance < 0}>
            {formats.balance(row.balance, currency)}
          </span>
        }
      }
    </data_table.Table>
    if @table.page_count > 1 { <data_table.Footer table={@table}/> }
  </div>
}
