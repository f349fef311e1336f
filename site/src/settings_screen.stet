// The harbor's name, its clock, and the terms on which rebates are paid.
import editing { Draft }
import fields
import locale
import extra/data_table
import widgets/combobox
import widgets/toasts
import ../../share/currency { Currency }
import ../../share/rebate { Money, Terms }
import ../../src/harbor { Details, SavedTerms }
import ./formats
import ./layout { Field, Shell }

view SettingsScreen() at "/settings" in Shell {
  live saved = await Server.harbor.settings()
  live about = await Server.harbor.about()
  live history = await Server.harbor.terms_history()

  // Whoever sets a harbor up is probably sitting in it.
  var draft = Draft.of(@saved).preset((edit new) => {
    if @about.terms is none { new.time_zone.set(locale.zone_name()) }
  })

  <title>"Settings"</title>
  <header>
    <hgroup>
      <h1>"Settings"</h1>
      <p>"New terms apply from tonight on. Earlier nights keep theirs, recorded or not."</p>
    </hgroup>
  </header>
  <form
    edits={edit @draft}
    key={1}
    on.submit={
      await Server.harbor.configure(form)
      toasts.show("The settings are saved.", kind: :success)
    }
  >
    <div class="columns">
      <HarborFields details={edit @draft}/>
      <TermsFields terms={edit @draft.terms} currency={@draft.currency.value() else :usd}/>
    </div>
    <footer><button class="primary">"Save settings"</button></footer>
  </form>
  if not @history.is_empty() {
    <TermsHistory history={@history} currency={@about.currency}/>
  }
}

view HarborFields(edit details: Draft<Details>) {
  var search = ""
  live zones = Server.harbor.time_zones(@search)

  <div class="card stack">
    <h2>"The harbor"</h2>
    <Field label="Harbor name" value={edit @details.name} required/>
    <div>
      <label>
        "Time zone"
        <combobox.SelectField
          value={edit @details.time_zone}
          saved={@details.time_zone.value().map(zone_option)}
          options={@zones?.map(zone_option)}
          on.search={@search = value}
          required
        />
      </label>
    </div>
    <label>
      "Currency"
      <select value={edit @details.currency}>
        for currency in Currency.all { <option value={currency.name}>{currency.label}</option> }
      </select>
    </label>
  </div>
}

fn zone_option(name: Text) -> combobox.Option { combobox.Option { value: name, label: name } }

view TermsFields(edit terms: Draft<Terms>, currency: Currency) {
  <div class="card stack">
    <h2>"Rebates"</h2>
    <Field
      label="Boats that fit at the guest dock"
      inputmode="numeric"
      value={edit @terms.capacity}
      required
    />
    <Field
      label="A visitor's fee for one night"
      inputmode="decimal"
      value={edit @terms.fee}
      required
    />
    <Field
      label="The owners' percentage"
      inputmode="numeric"
      value={edit @terms.owners_percent}
      required
    />
    if @terms.value() is some(typed) {
      <output class="muted">
        "For each overflow visitor who finds a vacated berth, the owners who are away share "
        <strong>{locale.money(typed.rebate_per_boat(), currency.code)}</strong>
        "."
      </output>
    }
  </div>
}

// `number` counts from the harbor's first terms.
data TermsRow { number: Int, at: Moment?, by: Text?, capacity: Int, fee: Money, percent: Int }

TermsRow is fields.Fields

view TermsHistory(history: List<SavedTerms>, currency: Currency) {
  live rows = List.filled_by(history.size, i => {
    SavedTerms { terms, signed } = history[i]
    Terms { capacity, fee, owners_percent } = terms
    TermsRow {
      number: history.size - i,
      at: signed?.at,
      by: signed?.by,
      capacity,
      fee,
      percent: owners_percent,
    }
  })

  live columns = [
    data_table.column("at", "Saved", sortable: false),
    data_table.column("by", "By", sortable: false),
    data_table.column("capacity", "Guest dock", sortable: false),
    data_table.column("fee", "Fee", sortable: false),
    data_table.column("percent", "Owners' part", sortable: false),
  ]
  live table = data_table.table(@rows, row => "{row.number}", @columns)

  <section>
    <h2>"Changes of terms"</h2>
    <data_table.Table table={@table} label="Changes of terms">
      view cell(row, field) {
        match field {
          "at" => if row.at is some(at) {
            {locale.date_time(at)}
          } else {
            <span class="muted">"Before this list began"</span>
          }
          "fee" => "{formats.money(row.fee, currency)}"
          "percent" => "{row.percent}%"
          else => "{@table.cell_text(row, field)}"
        }
      }
    </data_table.Table>
    if @table.page_count > 1 { <data_table.Footer table={@table}/> }
  </section>
}
