// Every owner's credit for a season.
import icons { Icon }
import time { Year }
import extra/data_table
import ../../share/currency { Currency }
import ../../src/credits { OwnerCredit }
import ../../src/harbor
import ./formats
import ./layout { Shell }
import ./season_picker { SeasonPicker }

view CreditsScreen(season: Year? = none) at "/credits" in Shell {
  live about = await Server.harbor.about()
  live totals = await Server.credits.season(season)

  <title>"Credits"</title>
  <header>
    <hgroup><h1>"Credits"</h1><p>"The {@totals.year} season at {@about.name}"</p></hgroup>
    <SeasonPicker season={@totals.year} today={@about.today}/>
  </header>
  <dl class="stats">
    <div>
      <dt>"Total credit"</dt>
      <dd class="earned">{formats.money(@totals.rebates, @about.currency)}</dd>
    </div>
    <div><dt>"Visitor nights"</dt><dd>"{@totals.visitors}"</dd></div>
    <div><dt>"In vacated berths"</dt><dd>"{@totals.covered}"</dd></div>
  </dl>
  <OwnerTable owners={@totals.owners} season={@totals.year} currency={@about.currency}/>
}

view OwnerTable(owners: List<OwnerCredit>, season: Year, currency: Currency) {
  live columns = [
    data_table.column("owner", "Owner"),
    data_table.column("berth", "Berth"),
    data_table.column("nights_away", "Nights away"),
    data_table.column("earning_nights", "Nights that earned"),
    data_table.column("credit", "Credit", cell_class: "card-top"),
  ]
  live table = data_table.table(owners, row => row.owner_id, @columns, default_sort: "-credit")

  <div class="row">
    <data_table.Search table={@table}/>
    <a class="button end" href="/downloads/credits/{season}" download="">
      <Icon name={icons.download}/>
      "Download CSV"
    </a>
  </div>
  <data_table.Table table={@table} label="Credits" empty="No owner has a berth yet.">
    view cell(row, field) {
      match field {
        "owner" => <a class="row-link" href="/credits/{row.owner_id}?season={season}">
          {row.owner}
        </a>
        "berth" => if row.berth == "" {
          <span class="muted">"None now"</span>
        } else {
          <span class="plate">{row.berth}</span>
        }
        "credit" => <span class.earned={row.credit > 0}>{formats.money(row.credit, currency)}</span>
        else => "{@table.cell_text(row, field)}"
      }
    }
  </data_table.Table>
  if @table.page_count > 1 { <data_table.Footer table={@table}/> }
}
