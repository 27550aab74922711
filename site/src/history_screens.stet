// Past disposals, and the record of each, which is also the list to take to the shelves.
import csv
import icons { Icon }
import locale
import extra/data_table { column }
import ../../src/history { Record }
import ./disposal_list { SparedList, TakenTable }
import ./layout { Shell }
import ./wording

view HistoryScreen() at "/disposals" in Shell {
  live approvals = await Server.history.list()
  live columns = [
    column("number", "Disposal"),
    column("approved_at", "Approved"),
    column("curator", "By"),
    column("cores", "Cores"),
    column("target", "Target"),
    column("boxes", "Boxes freed"),
  ]
  live table = data_table.table(@approvals, it => "{it.number}", @columns, default_sort: "-number")

  <title>"Disposals"</title>
  <header>
    <hgroup>
      <h1>"Disposals"</h1>
      <p>"{wording.boxes(@approvals.sum(it => it.boxes))} freed so far"</p>
    </hgroup>
  </header>
  <data_table.Table table={@table} label="Disposals" empty="No disposal has been approved yet.">
    view cell(approval, field) {
      match field {
        "number" => <a class="row-link" href="/disposals/{approval.number}">
          "Disposal {approval.number}"
        </a>
        else => "{@table.cell_text(approval, field)}"
      }
    }
  </data_table.Table>
  if @table.page_count > 1 { <data_table.Footer table={@table}/> }
}

view RecordScreen(number: Int) at "/disposals/{number}" in Shell {
  live record = await Server.history.one(number)
  live approval = @record.approval

  <title>"Disposal {number}"</title>
  <header>
    <hgroup>
      <h1>"Disposal {number}"</h1>
      <p>"Approved by {@approval.curator} on {locale.date_time(@approval.approved_at)}"</p>
      if @record.round is some(round) { <p>"Round: " <a href="/rounds">{round}</a></p> }
    </hgroup>
    <div class="row screen-only">
      <button on.click={Window.print()}><Icon name={icons.printer}/>"Print"</button>
      <button on.click={download(@record)}><Icon name={icons.download}/>"Download CSV"</button>
    </div>
  </header>
  <div class="card">
    <dl class="stats">
      <div><dt>"Boxes that had to go"</dt><dd>{@approval.target.with_commas()}</dd></div>
      <div><dt>"Boxes freed"</dt><dd>{@approval.boxes.with_commas()}</dd></div>
      <div><dt>"Cores disposed of"</dt><dd>{@approval.cores.with_commas()}</dd></div>
      <div><dt>"Cores spared"</dt><dd>{@record.spared.size.with_commas()}</dd></div>
    </dl>
  </div>
  <div class="columns with-aside">
    <section class="wide"><h2>"Disposed of"</h2><TakenTable cores={@record.taken}/></section>
    if not @record.spared.is_empty() {
      <section><h2>"Spared as a last example"</h2><SparedList cores={@record.spared}/></section>
    }
  </div>
}

fn download(record: Record) {
  name = "disposal-{record.approval.number}.csv"
  Files.download(Files.from_bytes(name, "text/csv", as_csv(record)))
}

fn as_csv(record: Record) -> Text {
  var sheet = csv.Writer.for_people(',', [:words, :words])
  sheet.write_row(["Core", "Locality", "Boxes", "Formations", "Keep", "Release"])
  for core in record.taken {
    formations = core.layers.map(layer => layer.name).join("; ")
    (keep, release) = (core.tally.keep, core.tally.release)
    sheet.write_row([core.name, core.locality, "{core.boxes}", formations, "{keep}", "{release}"])
  }

  "\u{feff}{sheet.take_text()}"  // Excel needs this mark to read UTF-8.
}
