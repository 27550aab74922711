// The first screen lists the cores on the shelves.
import icons { Icon }
import extra/data_table { DataTable }
import ../../src/account
import ../../src/cores { Summary }
import ../../src/rounds
import ./core_table { CoreCell, core_columns, core_table, query_of }
import ./layout { Shell }
import ./round_banner { RoundBanner }
import ./wording

view CoresScreen(
  edit search: Text = "",
  edit filter: Text = "",
  edit sort: Text = "",
  edit page: Int = 1,
  edit page_size: Int = 25,
) at "/" in Shell {
  live found = await Server.cores.list(query_of(@search, @filter, @sort, @page, @page_size))
  live summary = await Server.cores.summary()
  live allowed = await Server.account.allowed()
  live phase = await Server.rounds.phase()
  live has_shortlist = @phase is :in_round(_)
  live query = query_of(@search, @filter, @sort, @page, @page_size)
  live columns =
    core_columns(@summary.formations, has_shortlist: @has_shortlist, may_vote: @allowed.has(:vote))
  live listing = core_table(
    @found,
    @columns,
    @query,
    on.query: (@search, @filter, @sort, @page, @page_size) = value.parts(),
  )

  <title>"Cores"</title>
  <header>
    <hgroup>
      <h1>"Cores"</h1>
      <p>
        "{wording.cores(@summary.cores)} in {wording.boxes(@summary.boxes)}, "
        "through {@summary.formations.size.with_noun("formation", "formations")}"
      </p>
    </hgroup>
    if @allowed.has(:edit_catalog) {
      <div class="row">
        <a class="button" href="/cores/import"><Icon name={icons.upload}/>"Import"</a>
        <a class="button primary" href="/cores/new"><Icon name={icons.plus}/>"List a core"</a>
      </div>
    }
    if @allowed.has(:vote) and @summary.on_ballot > 0 {
      <Turnout summary={@summary} has_shortlist={@has_shortlist}/>
    }
  </header>
  <RoundBanner phase={@phase}/>
  <DataTable table={@listing.table} label="Cores" empty="No cores are listed yet.">
    view cell(core, field) { <CoreCell core={core} field={field} phase={@phase}/> }
  </DataTable>
}

view Turnout(summary: Summary, has_shortlist: Bool) {
  <div class="row turnout">
    <progress
      aria-label="Cores voted on"
      value={summary.my_votes}
      max={summary.on_ballot}
    ></progress>
    <span>
      "You've voted on {summary.my_votes.with_commas()} of {wording.cores(summary.on_ballot)}."
    </span>
    if summary.my_votes < summary.on_ballot {
      filter = if has_shortlist { "shortlist:on,vote:none" } else { "vote:none" }
      <a href="/?filter={filter}">"Show the rest"</a>
    }
  </div>
}
