// The first screen lists the cores on the shelves.
import icons { Icon }
import extra/data_table { DataTable, Query, column }
import ../../src/account
import ../../src/cores { CoreRow }
import ./layout { Shell }
import ./rocks { CoreStrip }

view CoresScreen(
  edit search: Text = "",
  edit filter: Text = "",
  edit sort: Text = "",
  edit page: Int = 1,
  edit page_size: Int = 25,
) at "/" in Shell {
  live found = await Server.cores.list(Query {
    search: @search,
    filter: @filter,
    sort: @sort,
    page: @page,
    page_size: @page_size,
  })

  live allowed = await Server.account.allowed()
  live query = Query {
    search: @search,
    filter: @filter,
    sort: @sort,
    page: @page,
    page_size: @page_size,
  }

  live columns = [
    column("name", "Core", cell_class: "wrap"),
    column("layers", "Formations", cell_class: "wrap", has_data: false),
    column("boxes", "Boxes"),
  ]
  live table = data_table.table(
    @found.rows,
    core => core.id,
    @columns,
    @query,
    default_sort: "name",
    server_total: @found.total,
    is_loading: @found.query != @query,
    on.query: (@search, @filter, @sort, @page, @page_size) = value.parts(),
  )

  <title>"Cores"</title>
  <header>
    <h1>"Cores"</h1>
    if @allowed.has(:edit_catalog) {
      <a class="button primary" href="/cores/new"><Icon name={icons.plus}/>"List a core"</a>
    }
  </header>
  <DataTable table={@table} label="Cores" empty="No cores are listed yet." cell={CoreCell}/>
}

view CoreCell(core: CoreRow, field: Text) {
  match field {
    "name" => <div class="titled">
      <a href="/cores/{core.id}">{core.name}</a><small>{core.locality}</small>
    </div>
    "layers" => <div class="pictured">
      <CoreStrip layers={core.layers}/>
      <small>{core.layers.map(layer => layer.name).join(", ")}</small>
    </div>
    else => "{core.boxes.with_commas()}"
  }
}
