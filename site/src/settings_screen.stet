// The harbor's name, its clock, and the terms on which rebates are paid.
import editing { Draft }
import locale
import widgets/combobox
import widgets/toasts
import ../../share/currency { Currency }
import ../../share/rebate { Terms }
import ../../src/harbor { Details }
import ./layout { Field, Shell }

view SettingsScreen() at "/settings" in Shell {
  live saved = await Server.harbor.settings()
  live about = await Server.harbor.about()

  // Whoever sets a harbor up is probably sitting in it.
  var draft = Draft.of(@saved).preset((edit new) => {
    if @about.terms is none { new.time_zone.set(locale.zone_name()) }
  })

  <title>"Settings"</title>
  <header>
    <hgroup>
      <h1>"Settings"</h1>
      <p>"New terms apply to the nights that you record from now on."</p>
    </hgroup>
  </header>
  <form
    edits={edit @draft}
    key={1}
    on.submit={
      await Server.harbor.configure(form)
      toasts.show("The settings are saved.", kind: :success)
    }
  >
    <div class="columns">
      <HarborFields details={edit @draft}/>
      <TermsFields terms={edit @draft.terms} currency={@draft.currency.value() else :usd}/>
    </div>
    <footer><button class="primary">"Save settings"</button></footer>
  </form>
}

view HarborFields(edit details: Draft<Details>) {
  var search = ""
  live zones = Server.harbor.time_zones(@search)

  <div class="card stack">
    <h2>"The harbor"</h2>
    <Field label="Harbor name" value={edit @details.name} required/>
    <div>
      <label>
        "Time zone"
        <combobox.SelectField
          value={edit @details.time_zone}
          saved={@details.time_zone.value().map(zone_option)}
          options={@zones?.map(zone_option)}
          on.search={@search = value}
          required
        />
      </label>
    </div>
    <label>
      "Currency"
      <select value={edit @details.currency}>
        for currency in Currency.all { <option value={currency.name}>{currency.label}</option> }
      </select>
    </label>
  </div>
}

fn zone_option(name: Text) -> combobox.Option { combobox.Option { value: name, label: name } }

view TermsFields(edit terms: Draft<Terms>, currency: Currency) {
  <div class="card stack">
    <h2>"Rebates"</h2>
    <Field
      label="Boats that fit at the guest dock"
      inputmode="numeric"
      value={edit @terms.capacity}
      required
    />
    <Field
      label="A visitor's fee for one night"
      inputmode="decimal"
      value={edit @terms.fee}
      required
    />
    <Field
      label="The owners' percentage"
      inputmode="numeric"
      value={edit @terms.owners_percent}
      required
    />
    if @terms.value() is some(typed) {
      <output class="muted">
        "For each overflow visitor who finds a vacated berth, the owners who are away share "
        <strong>{locale.money(typed.rebate_per_boat(), currency.code)}</strong>
        "."
      </output>
    }
  </div>
}
