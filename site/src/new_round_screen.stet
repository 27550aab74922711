// Opening a round: picking its shortlist, and setting its terms.
import calls
import router
import extra/data_table { DataTable, column }
import ../../share/round_terms { max_shortlist, shortlist_is_full }
import ../../src/account
import ../../src/cores
import ../../src/rounds
import ./core_table { CoreCell, core_columns, core_table, query_of }
import ./layout { Field, Shell }
import ./wording

// The table's own selection can't be given the rows of pages that it hasn't shown. This is outside
// the screen so that the picks outlast a look at a core's page.
var picked: List<Text> = []

view NewRoundScreen(
  edit search: Text = "",
  edit filter: Text = "",
  edit sort: Text = "",
  edit page: Int = 1,
  edit page_size: Int = 25,
) at "/rounds/new" in Shell {
  live found = await Server.cores.list(query_of(@search, @filter, @sort, @page, @page_size))
  live summary = await Server.cores.summary()
  live allowed = await Server.account.allowed()
  live phase = await Server.rounds.phase()
  live query = query_of(@search, @filter, @sort, @page, @page_size)
  live columns = [column("pick", "Pick", sortable: false)] + core_columns(@summary.formations)
  live listing = core_table(
    @found,
    @columns,
    @query,
    on.query: (@search, @filter, @sort, @page, @page_size) = value.parts(),
  )

  fn pick_all() {
    matching = await Server.rounds.matching_ids(@query)
    earlier = Set.of(@picked)
    together = @picked + matching.filter(id => not earlier.has(id))
    if together.size > max_shortlist { fail calls.invalid(shortlist_is_full) }
    @picked = together
  }

  fn pick(id: Text, is_picked: Bool) {
    @picked.retain(other => other != id)
    if is_picked { @picked.push(id) }
  }

  <title>"Open a round"</title>
  <h1>"Open a round"</h1>
  if not @allowed.has(:run_rounds) {
    <p>"Only the curator can open a round."</p>
  } else if @phase is :in_round(round) {
    <p><a href="/rounds">{round.name}</a> " hasn't ended, so no other round can open yet."</p>
  } else {
    <RoundForm/>
    <section>
      <header>
        <h2>"Pick the shortlist"</h2>
        <div class="row">
          <button class="ghost" disabled={@picked.is_empty()} on.click={@picked.clear()}>
            "Unpick all"
          </button>
          <button
            disabled={@listing.table.is_busy or @found.total == 0}
            on.click={await pick_all()}
          >
            "Pick all {@found.total.with_commas()} that match"
          </button>
        </div>
      </header>
      <DataTable table={@listing.table} label="Cores" empty="No cores are listed yet.">
        view cell(core, field) {
          if field == "pick" {
            <input
              type="checkbox"
              aria-label="Pick {core.name}"
              checked={@picked.has(core.id)}
              on.change={pick(core.id, checked)}
            />
          } else {
            <CoreCell core={core} field={field} phase={@phase}/>
          }
        }
      </DataTable>
    </section>
  }
}

view RoundForm() {
  live count = Server.rounds.count_picks(@picked)

  fn unpick(ids: [Text]) { @picked.retain(id => not ids.has(id)) }

  <form
    class="card round-form"
    on.submit={
      _ = await Server.rounds.open(@picked, form)
      @picked.clear()
      router.push("/rounds")
    }
  >
    <div class="columns">
      <Field label="Name" name="name" required/>
      <Field label="Quorum" name="quorum" inputmode="numeric" required/>
      <Field label="Closing time" name="closes_at" type="datetime-local" required/>
    </div>
    <p class="muted">
      "The quorum is the fewest release votes that a core needs. Once the round opens, the quorum can't change and the shortlist can't grow."
    </p>
    if @count is some(count) and not count.missing.is_empty() {
      <p class="alert warning">
        "No longer on the shelves: {wording.cores(count.missing.size)} that you picked. "
        <button type="button" class="link" on.click={unpick(count.missing)}>
          "Unpick what has left"
        </button>
      </p>
    }
    <footer>
      <strong class="picked" role="status">
        if @count is some(count) {
          "Picked: {wording.cores(count.cores)} in {wording.boxes(count.boxes)}"
        } else {
          "Counting…"
        }
      </strong>
      <button class="primary">"Open the round"</button>
    </footer>
  </form>
}
