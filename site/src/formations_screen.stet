// Every formation, with how many of its cores there are now and would be after the proposed list.
import editing { Draft }
import icons { Icon }
import extra/data_table { Column, DataTable, column }
import widgets/dialog
import ../../share/geology { Period, Rock }
import ../../src/account
import ../../src/formations { Coverage, ShownRecord }
import ./layout { Field, Shell }
import ./rocks { PeriodLabel, Swatch }

view FormationsScreen() at "/formations" in Shell {
  live rows = await Server.formations.list()
  live records = await Server.formations.records()
  live allowed = await Server.account.allowed()
  live columns = formation_columns(@allowed.has(:edit_catalog))
  live table = data_table.table(@rows, row => row.id, @columns, default_sort: "about.period")
  var editing_id = ""

  <title>"Formations"</title>
  <header>
    <hgroup>
      <h1>"Formations"</h1>
      <p>
        "Each keeps at least one core. After the proposed list, {@rows.count(row => row.left == 1)} of {@rows.size} would have just one."
      </p>
    </hgroup>
  </header>
  <DataTable
    table={@table}
    label="Formations"
    empty="A formation appears here once a core names it."
  >
    view cell(row, field) {
      <FormationCell row={row} field={field} on.edit={@editing_id = row.id}/>
    }
  </DataTable>
  <RecordList records={@records}/>
  if @rows.first_where(row => row.id == @editing_id) is some(row) {
    <FormationEditor formation={row} on.close={@editing_id = ""}/>
  }
}

fn formation_columns(may_edit: Bool) -> List<Column> {
  var columns: List<Column> = [
    column("about.name", "Formation", cell_class: "wrap"),
    column("about.period", "Period"),
    column("held", "Cores held"),
    column("left", "After the list"),
    column("cover", "Cover", has_data: false),
  ]
  if may_edit { columns.push(data_table.actions_column("Edit")) }
  columns
}

view FormationCell(row: Coverage, field: Text, on.edit) {
  match field {
    "about.name" => <div class="pictured">
      <Swatch rock={row.about.rock}/>
      <div class="titled">
        <a href="/?filter=layers:{row.id}">{row.about.name}</a><small>{row.about.rock.label}</small>
      </div>
    </div>
    "about.period" => <PeriodLabel period={row.about.period}/>
    "held" => "{row.held.with_commas()}"
    "left" => "{row.left.with_commas()}"
    "cover" => <Cover held={row.held} left={row.left}/>
    else => <button class="ghost icon" aria-label="Edit {row.about.name}" on.click={on.edit()}>
      <Icon name={icons.pencil}/>
    </button>
  }
}

view RecordList(records: List<ShownRecord>) {
  live columns = [
    column("made_at", "Date", sortable: false),
    column("curator", "Curator", sortable: false),
    column("change", "Change", cell_class: "wrap", has_data: false),
  ]
  live table = data_table.table(records, record => record.id, @columns)

  <section class="records">
    <h2>"Formations that have left or been renamed"</h2>
    <data_table.Table table={@table} label="Changes to formations" empty="None has so far.">
      view cell(record, field) {
        if field == "change" { "{in_words(record)}" } else { "{@table.cell_text(record, field)}" }
      }
    </data_table.Table>
    if @table.page_count > 1 { <data_table.Footer table={@table}/> }
  </section>
}

fn in_words(record: ShownRecord) -> Text {
  match record.fate {
    :taken_off(core) => "{record.formation} left the catalog when it was taken off {core}."
    :removed_with(core) => "{record.formation} left the catalog when {core} was removed."
    :renamed(name) => "{record.formation} was renamed {name}."
  }
}

const max_pips = 20

// A solid pip for each core that stays, and a hollow one for each that goes.
view Cover(held: Int, left: Int) {
  <div class="cover">
    for i in 0..min(held, max_pips) { <span class="pip" class.going={i >= left}></span> }
    if held > max_pips { "…" }
    if left == 1 { <span class="badge warning">"Last example"</span> }
  </div>
}

view FormationEditor(formation: Coverage, on.close) {
  var draft = Draft.of(formation.about)

  <dialog.Dialog aria-label="Edit formation" on.close={on.close()}>
    <form
      edits={edit @draft}
      key={formation.id}
      on.submit={
        await Server.formations.describe(formation.id, form)
        on.close()
      }
    >
      <h2>"Edit formation"</h2>
      <Field label="Name" value={edit @draft.name} required/>
      <label>
        "Rock"
        <select value={edit @draft.rock}>
          for rock in Rock.all { <option value={rock.name}>{rock.label}</option> }
        </select>
      </label>
      <label>
        "Geologic period"
        <select value={edit @draft.period}>
          for period in Period.all { <option value={period.name}>{period.label}</option> }
        </select>
      </label>
      <footer>
        <button type="button" on.click={on.close()}>"Cancel"</button>
        <button class="primary">"Save"</button>
      </footer>
    </form>
  </dialog.Dialog>
}
