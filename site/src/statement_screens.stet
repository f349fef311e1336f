// An owner's credit for a season, the nights that earned it, and what they've been paid.
import fields
import locale
import time { Date, Year }
import extra/data_table
import widgets/dialog
import ../../share/currency { Currency }
import ../../share/rebate { Money }
import ../../src/balances
import ../../src/credits { Statement }
import ../../src/harbor { Harbor }
import ../../src/state { StatementLine }
import ./formats
import ./layout { Shell }
import ./night_picture { NightPicture, RebateSum }
import ./payment_history { PaymentHistory }
import ./season_picker { SeasonPicker }

view MyCreditScreen(season: Year? = none) at "/credit" in Shell {
  live about = await Server.harbor.about()
  live statement = await Server.credits.mine(season)
  live history = await Server.balances.mine()

  <StatementPage title="My credit" statement={@statement} harbor={@about}/>
  <PaymentHistory history={@history} currency={@about.currency}/>
}

view OwnerCreditScreen(owner_id: Text, season: Year? = none) at "/credits/{owner_id}" in Shell {
  live about = await Server.harbor.about()
  live statement = await Server.credits.of_owner(owner_id, season)
  live history = await Server.balances.of_owner(owner_id)

  <StatementPage title="{@statement.owner}'s credit" statement={@statement} harbor={@about}/>
  <PaymentHistory history={@history} currency={@about.currency}/>
}

view StatementPage(title: Str, statement: Statement, harbor: Harbor) {
  var shows_all = false
  var opened: Date? = none
  live earning = statement.lines.filter(line => line.share > 0)
  live quiet_count = statement.lines.size - @earning.size

  <title>{title}</title>
  <header>
    <hgroup><h1>{title}</h1><p>"The {statement.season} season at {harbor.name}"</p></hgroup>
    <SeasonPicker season={statement.season} today={harbor.today}/>
  </header>
  <CreditStats statement={statement} currency={harbor.currency}/>
  <LineTable
    lines={if @shows_all { statement.lines } else { @earning }}
    currency={harbor.currency}
    on.open={@opened = value}
  />
  if @quiet_count > 0 {
    <label>
      <input type="checkbox" checked={edit @shows_all}/>
      "Also show {formats.night_count(@quiet_count)} that earned nothing"
    </label>
  }
  if statement.lines.first_where(line => line.date == @opened) is some(line) {
    <LineDialog line={line} currency={harbor.currency} on.close={@opened = none}/>
  }
}

pub view CreditStats(statement: Statement, currency: Currency) {
  <dl class="stats">
    <div>
      <dt>"Credit for {statement.season}"</dt>
      <dd class="earned">{formats.money(statement.credit, currency)}</dd>
    </div>
    <div>
      <dt>"Earning nights"</dt>
      <dd>"{statement.lines.count(line => line.share > 0)} of {statement.lines.size}"</dd>
    </div>
    <div><dt>"Yet to record"</dt><dd>{formats.night_count(statement.open_nights)}</dd></div>
  </dl>
}

data LineRow {
  date: Date,
  visitors: Int,
  overflow: Int,
  vacated: Int,
  rebate: Money,
  share: Money,
  is_corrected: Bool,
}

LineRow is fields.Fields

fn line_row(line: StatementLine) -> LineRow {
  StatementLine { date, tally, share, is_corrected, .. } = line
  (visitors, vacated) = (tally.visitors, tally.vacated)
  LineRow {
    date,
    visitors,
    overflow: tally.overflow(),
    vacated,
    rebate: tally.rebate(),
    share,
    is_corrected,
  }
}

view LineTable(lines: List<StatementLine>, currency: Currency, on.open: Date) {
  live columns = [
    data_table.column("date", "Night"),
    data_table.column("visitors", "Visitors"),
    data_table.column("overflow", "Overflow", cell_class: "wide-only"),
    data_table.column("vacated", "Berths vacated"),
    data_table.column("rebate", "Night's rebate", cell_class: "unbroken"),
    data_table.column("share", "Share", cell_class: "card-top"),
  ]
  live rows = lines.map(line_row)
  live table = data_table.table(@rows, row => "{row.date}", @columns, default_sort: "-date")

  <data_table.Table
    table={@table}
    label="Nights"
    empty="No night has earned anything this season. One does when the guest dock overflows."
  >
    view cell(row, field) {
      match field {
        "date" => {
          <button class="link" on.click={on.open(row.date)}>{formats.day(row.date)}</button>
          if row.is_corrected { " " <span class="badge">"Corrected"</span> }
        }
        "rebate" => "{formats.money(row.rebate, currency)}"
        "share" => <span class.earned={row.share > 0}>{formats.money(row.share, currency)}</span>
        else => "{@table.cell_text(row, field)}"
      }
    }
  </data_table.Table>
  if @table.page_count > 1 { <data_table.Footer table={@table}/> }
}

view LineDialog(line: StatementLine, currency: Currency, on.close) {
  <dialog.Dialog aria-label="How this share was worked out" on.close={on.close()}>
    <div class="stack">
      <h2>{locale.date(line.date, :full)}</h2>
      <NightPicture tally={line.tally}/>
      <RebateSum tally={line.tally} currency={currency}/>
      if line.share > 0 {
        <p>
          "The notice for berth {line.berth} was number {line.place + 1} of {line.tally.vacated}, and earned "
          <span class="earned">{formats.money(line.share, currency)}</span>
          "."
        </p>
      }
      if line.is_corrected {
        <p class="muted">"The harbormaster corrected this night after first recording it."</p>
      }
      <button class="end" on.click={on.close()}>"Close"</button>
    </div>
  </dialog.Dialog>
}
