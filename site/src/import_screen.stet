// Listing many cores at once, from a spreadsheet.
import calls { Seen }
import locale
import router
import uploads
import widgets/dialog
import widgets/toasts
import ../../src/account
import ../../src/catalog
import ../../src/imports { LatestImport, Losses }
import ./layout { Shell }
import ./wording

const example = """
  Name,Boxes,Formations,Locality,Notes
  Hollow Farm 1,42,White Chalk; Gault Clay,Wiltshire,Slabbed in 1984
  """

view ImportScreen() at "/cores/import" in Shell {
  live allowed = await Server.account.allowed()

  <title>"Import cores"</title>
  <h1>"Import cores"</h1>
  if @allowed.has(:edit_catalog) {
    <ImportForm/>
    <LatestImportCard/>
  } else {
    <p>"Only the curator can import cores."</p>
  }
}

view ImportForm() {
  var rows = ""

  action load(files: List<File>) {
    restart if running

    file = files.first() else return
    @rows = await Files.read_text(file)
      else fail calls.invalid("That file can't be read. Save it as CSV UTF-8, or paste its cells.")
  }

  <form
    class="card reading-width"
    on.submit={
      count = await Server.catalog.import_cores(@rows)
      @rows = ""
      toasts.show("Imported {wording.cores(count)}.", kind: :success)
      router.push("/")
    }
  >
    <p>
      "Paste cells from a spreadsheet, or choose a CSV file. The first row has the headings "
      <strong>"Name, Boxes and Formations"</strong>
      ", and may add Locality and Notes. Any other column has to be empty. Put semicolons between a core's formations, from the top down."
    </p>
    <div>
      <label>
        "Rows"
        <textarea class="sheet-rows" value={edit @rows} placeholder={example} required></textarea>
      </label>
    </div>
    <footer>
      <uploads.FileButton accept=".csv,.tsv,.txt" multiple={false} on.files={load(value)}>
        "Choose a file"
      </uploads.FileButton>
      <button class="primary">"Import cores"</button>
    </footer>
  </form>
}

view LatestImportCard() {
  live reply = Server.imports.latest()

  action undo(asked: LatestImport) {
    skip if running

    losses = await Server.imports.preview_undo(asked.number)
    is_sure = await dialog.confirm(
      "Undo the import of {locale.date_time(asked.imported_at)}?",
      detail: undo_warning(losses),
      accept: "Undo the import",
      is_destructive: true,
    )
    if not is_sure { return }

    // allow(unchecked-edit): this is the import that the question named, whatever the card now shows.
    await Server.imports.undo(Seen.of(asked.number))
    toasts.show("The import has been undone.", kind: :success)
  }

  if @reply is some(some(latest)) {
    <div class="card stack reading-width latest-import">
      <h2>"Latest import"</h2>
      <p>
        "Imported on {locale.date_time(latest.imported_at)}, with {wording.cores(latest.cores)} still listed."
      </p>
      <div><button on.click={undo(latest)}>"Undo this import"</button></div>
    </div>
  }
}

fn undo_warning(losses: Losses) -> Text {
  going = wording.and_list([
    wording.cores(losses.cores),
    losses.votes.with_noun("vote", "votes"),
    losses.remarks.with_noun("remark", "remarks"),
  ])
  "{going} will go, with any formation that no other core passes through. They can't be brought back."
}
