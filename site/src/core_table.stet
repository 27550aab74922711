// The table of cores, which the first screen shows and a shortlist is picked from.
import extra/data_table { Column, FilterOption, Query, ServerPage, column }
import ../../share/round_terms { Phase, why_no_vote }
import ../../src/cores { CoreRow, Outlook }
import ./ballot { StandingVote, TallyBar, VoteButtons }
import ./outlook { OutlookBadge }
import ./rocks { NamedStrip }

// A screen keeps the table's query in its address, with a parameter for each part. It calls this
// for the server too, since an awaited call can only use those parameters, and not a live value.
pub fn query_of(search: Text, filter: Text, sort: Text, page: Int, page_size: Int) -> Query {
  Query { search, filter, sort, page, page_size }
}

// `found` is the server's latest answer, which may still be to an earlier query than `asked`.
pub helper core_table(
  found: ServerPage<CoreRow>,
  columns: [Column],
  asked: Query,
  on.query: Query,
) {
  pub live table = data_table.table(
    found.rows,
    core => core.id,
    columns,
    asked,
    default_sort: "name",
    server_total: found.total,
    is_loading: found.query != asked,
    on.query: on.query(value),
  )
}

const vote_filters: List<FilterOption> = [
  FilterOption { value: "none", label: "Not voted" },
  FilterOption { value: "keep", label: "Keep" },
  FilterOption { value: "release", label: "Release" },
]

const shortlist_filters: List<FilterOption> = [
  FilterOption { value: "on", label: "Shortlisted" },
  FilterOption { value: "withdrawn", label: "Withdrawn" },
  FilterOption { value: "off", label: "Not shortlisted" },
]

pub fn core_columns(
  formations: [FilterOption],
  has_shortlist: Bool = false,
  may_vote: Bool = false,
) -> List<Column> {
  outlook_filters = Outlook.all
    .filter(it => it is not :gone and (has_shortlist or it is not :too_few_votes))
    .map(it => FilterOption { value: it.name, label: outlook.label(it) })
  var columns: List<Column> = [
    column("name", "Core"),
    column("layers", "Formations", sortable: false, options: formations, cell_class: "wrap"),
    column("boxes", "Boxes"),
    column("margin", "Votes"),
    column("outlook", "Outlook", sortable: false, options: outlook_filters, cell_class: "card-top"),
  ]
  if has_shortlist {
    columns.push(column("shortlist", "Shortlist", sortable: false, options: shortlist_filters))
  }

  if may_vote {
    columns.push(column("vote", "Your vote", sortable: false, options: vote_filters))
  }

  columns
}

pub view CoreCell(core: CoreRow, field: Text, phase: Phase) {
  match field {
    "name" => <div class="titled">
      <a href="/cores/{core.id}">{core.name}</a><small>{core.locality}</small>
    </div>
    "layers" => <NamedStrip layers={core.layers}/>
    "margin" => <TallyBar tally={core.tally}/>
    "outlook" => <OutlookBadge core={core} phase={phase}/>
    "shortlist" => match core.place {
      :shortlisted => "Yes"
      :withdrawn(reason) => <span class="badge warning" data-tip={reason}>"Withdrawn"</span>
      :left_off => <span class="muted">"No"</span>
    }
    "vote" if why_no_vote(phase, core.place) is none => <VoteButtons core={core}/>
    "vote" => <StandingVote core={core}/>
    else => "{core.boxes.with_commas()}"
  }
}
