// The first screen lists the cores on the shelves.
import extra/data_table { DataTable, column }
import ../../src/cores
import ./layout { Shell }

view CoresScreen() at "/" in Shell {
  live rows = await Server.cores.list()
  live columns = [column("name", "Core"), column("locality", "Locality"), column("boxes", "Boxes")]
  live table = data_table.table(@rows, core => core.id, @columns)

  <title>"Cores"</title>
  <h1>"Cores"</h1>
  <DataTable table={@table} label="Cores" empty="No cores are listed yet."/>
}
