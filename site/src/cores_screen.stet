// The first screen lists the cores on the shelves.
import icons { Icon }
import extra/data_table { Column, DataTable, FilterOption, Query, column }
import ../../share/round_terms { Phase, why_no_vote }
import ../../src/account
import ../../src/cores { CoreRow, Outlook, Summary }
import ../../src/rounds
import ./ballot { StandingVote, TallyBar, VoteButtons }
import ./layout { Shell }
import ./outlook { OutlookBadge }
import ./rocks { NamedStrip }
import ./round_banner { RoundBanner }
import ./wording

view CoresScreen(
  edit search: Text = "",
  edit filter: Text = "",
  edit sort: Text = "",
  edit page: Int = 1,
  edit page_size: Int = 25,
) at "/" in Shell {
  live found = await Server.cores.list(Query {
    search: @search,
    filter: @filter,
    sort: @sort,
    page: @page,
    page_size: @page_size,
  })

  live summary = await Server.cores.summary()
  live allowed = await Server.account.allowed()
  live phase = await Server.rounds.phase()
  live has_shortlist = @phase is :in_round(_)
  live query = Query {
    search: @search,
    filter: @filter,
    sort: @sort,
    page: @page,
    page_size: @page_size,
  }

  live columns = core_columns(@summary.formations, @has_shortlist, @allowed.has(:vote))
  live table = data_table.table(
    @found.rows,
    core => core.id,
    @columns,
    @query,
    default_sort: "name",
    server_total: @found.total,
    is_loading: @found.query != @query,
    on.query: (@search, @filter, @sort, @page, @page_size) = value.parts(),
  )

  <title>"Cores"</title>
  <header>
    <hgroup>
      <h1>"Cores"</h1>
      <p>
        "{wording.cores(@summary.cores)} in {wording.boxes(@summary.boxes)}, "
        "through {@summary.formations.size.with_noun("formation", "formations")}"
      </p>
    </hgroup>
    if @allowed.has(:edit_catalog) {
      <div class="row">
        <a class="button" href="/cores/import"><Icon name={icons.upload}/>"Import"</a>
        <a class="button primary" href="/cores/new"><Icon name={icons.plus}/>"List a core"</a>
      </div>
    }
    if @allowed.has(:vote) and @summary.on_ballot > 0 {
      <Turnout summary={@summary} has_shortlist={@has_shortlist}/>
    }
  </header>
  <RoundBanner phase={@phase}/>
  <DataTable table={@table} label="Cores" empty="No cores are listed yet.">
    view cell(core, field) { <CoreCell core={core} field={field} phase={@phase}/> }
  </DataTable>
}

view Turnout(summary: Summary, has_shortlist: Bool) {
  <div class="row turnout">
    <progress
      aria-label="Cores voted on"
      value={summary.my_votes}
      max={summary.on_ballot}
    ></progress>
    <span>
      "You've voted on {summary.my_votes.with_commas()} of {wording.cores(summary.on_ballot)}."
    </span>
    if summary.my_votes < summary.on_ballot {
      filter = if has_shortlist { "shortlist:on,vote:none" } else { "vote:none" }
      <a href="/?filter={filter}">"Show the rest"</a>
    }
  </div>
}

const vote_filters: List<FilterOption> = [
  FilterOption { value: "none", label: "Not voted" },
  FilterOption { value: "keep", label: "Keep" },
  FilterOption { value: "release", label: "Release" },
]

const shortlist_filters: List<FilterOption> = [
  FilterOption { value: "on", label: "Shortlisted" },
  FilterOption { value: "withdrawn", label: "Withdrawn" },
  FilterOption { value: "off", label: "Not shortlisted" },
]

pub fn core_columns(
  formations: [FilterOption],
  has_shortlist: Bool,
  may_vote: Bool,
) -> List<Column> {
  outlook_filters = Outlook.all
    .filter(it => it is not :gone and (has_shortlist or it is not :too_few_votes))
    .map(it => FilterOption { value: it.name, label: outlook.label(it) })
  var columns: List<Column> = [
    column("name", "Core"),
    column("layers", "Formations", sortable: false, options: formations, cell_class: "wrap"),
    column("boxes", "Boxes"),
    column("margin", "Votes"),
    column("outlook", "Outlook", sortable: false, options: outlook_filters, cell_class: "card-top"),
  ]
  if has_shortlist {
    columns.push(column("shortlist", "Shortlist", sortable: false, options: shortlist_filters))
  }

  if may_vote {
    columns.push(column("vote", "Your vote", sortable: false, options: vote_filters))
  }

  columns
}

pub view CoreCell(core: CoreRow, field: Text, phase: Phase) {
  match field {
    "name" => <div class="titled">
      <a href="/cores/{core.id}">{core.name}</a><small>{core.locality}</small>
    </div>
    "layers" => <NamedStrip layers={core.layers}/>
    "margin" => <TallyBar tally={core.tally}/>
    "outlook" => <OutlookBadge core={core} phase={phase}/>
    "shortlist" => match core.place {
      :shortlisted => "Yes"
      :withdrawn(reason) => <span class="badge warning" data-tip={reason}>"Withdrawn"</span>
      :left_off => <span class="muted">"No"</span>
    }
    "vote" if why_no_vote(phase, core.place) is none => <VoteButtons core={core}/>
    "vote" => <StandingVote core={core}/>
    else => "{core.boxes.with_commas()}"
  }
}
