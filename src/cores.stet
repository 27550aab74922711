// The list of cores, and each core's own page.
import calls
import fields
import text_search
import extra/data_table { FilterOption, Query, ServerPage }
import extra/text_order
import server/backend { User }
import ../share/geology { Layer }
import ../share/round_terms { Place }
import ../share/values { CoreDetails }
import ../share/votes { Choice, Tally }
import ./access
import ./catalog
import ./layers
import ./layers
import ./planner { Step, Verdict }
import ./proposal
import ./proposal { Reason }
import ./state { Core, State }

pub type Outlook = to_go | spared | not_needed | too_few_votes | stays | gone

pub data CoreRow {
  key id: Text,
  name: Text,
  locality: Text,
  boxes: Int,
  layers: List<Layer>,
  tally: Tally,
  my_vote: Choice?,
  outlook: Outlook,
  place: Place,
}

pub CoreRow is fields.Fields

// The page keeps its query in its address, and the server takes no address that's longer than this.
const max_query_bytes = 32_768

// A library may have thousands of cores, so the page is sent only those that it shows.
export query list(user: User, db: State, query: Query) -> ServerPage<CoreRow> {
  var rows = matching(user, db, query)
  sort(edit rows, query)
  query.page_of(rows)
}

// The cores that match a search and its filters, from every page.
pub fn matching(user: User, db: State, query: Query) -> List<CoreRow> {
  // Reading a query takes time that grows with the square of its length.
  if query.search.size + query.filter.size + query.sort.size > max_query_bytes {
    fail calls.invalid("That search is too long. Use fewer words or filters.")
  }

  narrowed(shelved_rows(user, db), query, db.current_round() is not none)
}

fn shelved_rows(user: User, db: State) -> List<CoreRow> {
  verdicts = verdicts_by_id(db.plan())
  db.shelved().map(((id, core)) => core_row(db, user, id, core, verdicts))
}

// `my_votes` counts only those on the cores that are `on_ballot`.
pub data Summary {
  cores: Int,
  boxes: Int,
  formations: List<FilterOption>,
  on_ballot: Int,
  my_votes: Int,
}

export query summary(user: User, db: State) -> Summary {
  shelved = db.shelved()
  var formations =
    db.formations.all().map(row => FilterOption { value: row.key(), label: row.value().name })
  text_order.sort_by(edit formations, option => option.label)
  ballot = shelved.map(((id, _)) => id).filter(id => db.is_on_ballot(id))
  Summary {
    cores: shelved.size,
    boxes: shelved.sum(((_, core)) => core.boxes),
    formations,
    on_ballot: ballot.size,
    my_votes: ballot.count(id => access.own_vote(db, user, id) is not none),
  }
}

// `reasons` says why the core is spared, if it is.
pub data CorePage {
  row: CoreRow,
  details: CoreDetails,
  reasons: List<Reason>,
  disposal: Int?,
  votes_cleared_at: Moment?,
}

export query one(user: User, db: State, id: Text) -> CorePage {
  core = access.core(db, id)
  steps = db.plan()
  CorePage {
    row: core_row(db, user, id, core, verdicts_by_id(steps)),
    details: catalog.details_of(db, core),
    reasons: proposal.spared_cores(db, steps).first_where(it => it.id == id)?.reasons else [],
    disposal: core.disposal,
    votes_cleared_at: core.votes_cleared_at,
  }
}

fn verdicts_by_id(steps: [Step]) -> Map<Text, Verdict> {
  Map.of(steps, step => (step.core.id, step.verdict))
}

fn outlook(db: State, id: Str, core: Core, verdict: Verdict?) -> Outlook {
  match verdict {
    some(:taken) => :to_go
    some(:spared(_)) => :spared
    some(:not_needed) => :not_needed
    none if core.disposal is not none => :gone
    none => if db.has_too_few_votes(id) { :too_few_votes } else { :stays }
  }
}

fn core_row(db: State, user: User, id: Str, core: Core, verdicts: Map<Text, Verdict>) -> CoreRow {
  Core { name, locality, boxes, formations, .. } = core
  CoreRow {
    id,
    name,
    locality,
    boxes,
    layers: layers.of(db, formations),
    tally: db.tally(id),
    my_vote: access.own_vote(db, user, id),
    outlook: outlook(db, id, core, verdicts.get(id)),
    place: db.place_of(id),
  }
}

fn narrowed(take rows: List<CoreRow>, query: Query, has_shortlist: Bool) -> List<CoreRow> {
  words = query.search_words()
  if not words.is_empty() { rows.retain(row => row.mentions_all(words)) }

  formation_ids = Set.of(query.filter_values("layers"))
  if not formation_ids.is_empty() {
    rows.retain(row => row.layers.any(layer => formation_ids.has(layer.id)))
  }

  outlooks = Set.of(query.filter_values("outlook"))
  if not outlooks.is_empty() { rows.retain(row => outlooks.has(row.outlook.name)) }

  votes = Set.of(query.filter_values("vote"))
  if not votes.is_empty() { rows.retain(row => votes.has(row.my_vote?.name else "none")) }

  // The page only has this filter during a round, so one that's left in an address is ignored.
  places = Set.of(query.filter_values("shortlist"))
  if has_shortlist and not places.is_empty() {
    rows.retain(row => places.has(filter_value(row.place)))
  }

  rows
}

table filter_value(place: Place) -> Str {
  :shortlisted  => "on"
  :withdrawn(_) => "withdrawn"
  :left_off     => "off"
}

// A query's words are already folded and have no spaces, so none can match across two names.
fn CoreRow.mentions_all(self, words: [Text]) -> Bool {
  text = text_search.fold("{@name} {@locality} {@layers.map(layer => layer.name).join(" ")}")
  words.all(word => text.contains(word))
}

fn sort(edit rows: List<CoreRow>, query: Query) {
  order = query.order("name")
  text_order.sort_by(edit rows, row => row.name)
  if order.field == "boxes" { rows.sort_by(row => row.boxes) }
  if order.field == "margin" { rows.sort_by(row => row.tally.margin()) }
  if order.is_descending { rows.reverse() }
}
