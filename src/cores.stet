// The list of cores, and each core's own page.
import fields
import text_search
import extra/data_table { Query, ServerPage }
import extra/text_order
import server/backend { User }
import ../share/values { CoreDetails }
import ../share/votes { Choice, Tally }
import ./access
import ./catalog
import ./layers
import ./layers { Layer }
import ./state { Core, State }

pub data CoreRow {
  key id: Text,
  name: Text,
  locality: Text,
  boxes: Int,
  layers: List<Layer>,
  tally: Tally,
  my_vote: Choice?,
}

pub CoreRow is fields.Fields

// A library may have thousands of cores, so the page is sent only those that it shows.
export query list(user: User, db: State, query: Query) -> ServerPage<CoreRow> {
  var rows = db.shelved().map(((id, core)) => core_row(db, user, id, core))
  words = query.search_words()
  rows.retain(row => words.all(word => row.mentions(word)))
  wanted_votes = query.filter_values("vote")
  rows.retain(row => wanted_votes.is_empty() or wanted_votes.has(row.my_vote?.name else "none"))
  sort(edit rows, query)
  query.page_of(rows)
}

pub data Summary { cores: Int, boxes: Int, formations: Int, my_votes: Int }

export query summary(user: User, db: State) -> Summary {
  shelved = db.shelved()
  Summary {
    cores: shelved.size,
    boxes: shelved.sum(((_, core)) => core.boxes),
    formations: db.formations.size(),
    my_votes: shelved.count(((id, _)) => access.own_vote(db, user, id) is not none),
  }
}

pub data CorePage { row: CoreRow, details: CoreDetails }

export query one(user: User, db: State, id: Text) -> CorePage {
  core = access.core(db, id)
  CorePage { row: core_row(db, user, id, core), details: catalog.details_of(db, core) }
}

pub fn core_row(db: State, user: User, id: Str, core: Core) -> CoreRow {
  Core { name, locality, boxes, formations, .. } = core
  CoreRow {
    id,
    name,
    locality,
    boxes,
    layers: layers.of(db, formations),
    tally: db.tally(id),
    my_vote: access.own_vote(db, user, id),
  }
}

fn CoreRow.mentions(self, word: Str) -> Bool {
  text_search.contains(@name, word)
    or text_search.contains(@locality, word)
    or @layers.any(layer => text_search.contains(layer.name, word))
}

fn sort(edit rows: List<CoreRow>, query: Query) {
  order = query.order("name")
  text_order.sort_by(edit rows, row => row.name)
  if order.field == "boxes" { rows.sort_by(row => row.boxes) }
  if order.field == "margin" { rows.sort_by(row => row.tally.margin()) }
  if order.is_descending { rows.reverse() }
}
