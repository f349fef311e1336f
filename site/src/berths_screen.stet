// The harbormaster's list of berths, and of the people who don't have one yet.
import calls
import editing { Draft }
import fields
import icons { Icon }
import extra/data_table
import widgets/dialog
import ../../src/berths { Resident, Tenancy }
import ./layout { Field, Shell }

data BerthRow { owner_id: Text, berth: Text, boat: Text, owner: Text, email: Text }
BerthRow is fields.Fields

fn berth_row(resident: Resident) -> BerthRow? {
  berth = try resident.berth
  BerthRow {
    owner_id: resident.id,
    berth: berth.name,
    boat: berth.boat,
    owner: resident.name,
    email: resident.email,
  }
}

view BerthsScreen() at "/berths" in Shell {
  live residents = await Server.berths.residents()
  live newcomers = @residents.filter(resident => resident.berth is none)
  var edited_id: Text? = none

  <title>"Berths"</title>
  <header>
    <hgroup>
      <h1>"Berths"</h1>
      <p>"An owner can hand in nights once you've given them a berth."</p>
    </hgroup>
    <a class="button" href="/people"><Icon name={icons.users}/>"People"</a>
  </header>
  <BerthTable residents={@residents} on.change={@edited_id = value}/>
  if not @newcomers.is_empty() {
    <section>
      <h2>"Without a berth"</h2>
      <ul class="list">
        for newcomer in @newcomers {
          <li>
            <div>{newcomer.name}<small>{newcomer.email}</small></div>
            <button aria-label="Give {newcomer.name} a berth" on.click={@edited_id = newcomer.id}>
              "Give a berth"
            </button>
          </li>
        }
      </ul>
    </section>
  }
  if @residents.first_where(resident => resident.id == @edited_id) is some(resident) {
    <BerthEditor resident={resident} on.close={@edited_id = none}/>
  }
}

view BerthTable(residents: List<Resident>, on.change: Text) {
  live columns = [
    data_table.column("berth", "Berth"),
    data_table.column("boat", "Boat"),
    data_table.column("owner", "Owner"),
    data_table.column("email", "Email", cell_class: "wide-only"),
    data_table.actions_column("Actions", width: 170),
  ]
  live rows = residents.filter_map(berth_row)
  live table = data_table.table(@rows, row => row.owner_id, @columns, default_sort: "berth")

  if @rows.size > 10 { <data_table.Search table={@table}/> }
  <data_table.Table table={@table} label="Berths" empty="No berths have been given out yet.">
    view cell(row, field) {
      match field {
        "berth" => <span class="plate">{row.berth}</span>
        "actions" => <BerthButtons row={row} on.change={on.change(row.owner_id)}/>
        else => "{@table.cell_text(row, field)}"
      }
    }
  </data_table.Table>
  if @table.page_count > 1 { <data_table.Footer table={@table}/> }
}

view BerthButtons(row: BerthRow, on.change) {
  live berth = berths.Berth { name: row.berth, boat: row.boat }
  live decision = calls.deciding_on(Tenancy { owner_id: row.owner_id, berth: @berth })

  action release() {
    skip if running

    is_sure = await dialog.confirm(
      "Release berth {row.berth}?",
      detail: "{row.owner} keeps the credit they've earned, but loses their nights from tonight on, and will see that you released it.",
      accept: "Release it",
      is_destructive: true,
    )
    if is_sure { await Server.berths.release(@decision.seen) }
  }

  <button class="ghost small" aria-label="Change berth {row.berth}" on.click={on.change()}>
    "Change"
  </button>
  <button class="ghost small" aria-label="Release berth {row.berth}" on.click={release()}>
    "Release"
  </button>
}

view BerthEditor(resident: Resident, on.close) {
  var draft = Draft.of(resident.berth)

  <dialog.Dialog aria-label="{resident.name}'s berth" on.close={on.close()}>
    <h2>"{resident.name}'s berth"</h2>
    <form
      edits={edit @draft}
      key={resident.id}
      on.submit={
        await Server.berths.assign(resident.id, form)
        on.close()
      }
    >
      <Field label="Berth" value={edit @draft.name} placeholder="A1" required autofocus/>
      <Field label="Boat" value={edit @draft.boat} required/>
      <footer>
        <button type="button" on.click={on.close()}>"Cancel"</button>
        <button class="primary">"Save"</button>
      </footer>
    </form>
  </dialog.Dialog>
}
