// A small collection that the scenes share. Only Ash reaches the coal, and only Birch and Cedar the
// salt.
import extra/data_table { Query }
import server/scenarios { TestClient }
import ./account { signed_in }
import ./catalog { add_core }
import ./cores { CoreRow }
import ./people { invited }
import ./proposal { aim_for }
import ./voting { vote }

// Lists the cores, and returns the curator.
pub fn stock_shelves() -> TestClient {
  curator = signed_in("curator")
  _ = add_core(curator, "Fir", 40, "Chalk,Clay")
  _ = add_core(curator, "Elm", 5, "Chalk")
  _ = add_core(curator, "Dale", 15, "Clay")
  _ = add_core(curator, "Cedar", 30, "Clay,Salt")
  _ = add_core(curator, "Birch", 20, "Chalk,Salt")
  _ = add_core(curator, "Ash", 10, "Chalk,Coal")
  curator
}

// Lists the cores and has them voted on. Returns the curator, and Ann, who is one of the voters.
// The margins are Ash 3, Birch 2, Cedar 1, Dale 1, Elm 1 and Fir 0.
pub fn hold_vote() -> (TestClient, TestClient) {
  (curator, ann, bo, cy) = (stock_shelves(), invited("ann"), invited("bo"), invited("cy"))
  for name in ["Ash", "Birch", "Cedar", "Dale", "Elm", "Fir"] { vote(ann, name, :release) }
  for name in ["Ash", "Birch", "Cedar"] { vote(bo, name, :release) }
  vote(cy, "Ash", :release)
  for name in ["Cedar", "Fir"] { vote(cy, name, :keep) }
  (curator, ann)
}

pub fn row_of(reader: TestClient, name: Str) -> CoreRow {
  rows = reader.send(Server.cores.list(Query {})).rows
  rows.first_where(row => row.name == name) else panic("that core isn't on the shelves")
}

pub fn formations_of(reader: TestClient, name: Str) -> List<Text> {
  row_of(reader, name).layers.map(layer => layer.name)
}

// Only the chalk has two cores, and nobody has voted. Returns the curator.
pub fn stock_three_cores() -> TestClient {
  curator = signed_in("curator")
  _ = add_core(curator, "Ash", 10, "Chalk,Coal")
  _ = add_core(curator, "Birch", 5, "Chalk,Salt")
  _ = add_core(curator, "Cedar", 5, "Basalt")
  curator
}

// A small collection whose list is empty. Ann and Bo would release Ash 1, but it's the last Coal.
// Returns the curator and Ann.
pub fn spare_ash_for_coal() -> (TestClient, TestClient) {
  (curator, ann, bo) = (signed_in("curator"), invited("ann"), invited("bo"))
  _ = add_core(curator, "Ash 1", 10, "Chalk,Coal")
  _ = add_core(curator, "Birch 2", 5, "Chalk")
  aim_for(curator, 10)
  for geologist in [ann, bo] { vote(geologist, "Ash 1", :release) }
  (curator, ann)
}

// The proposed list, and then the cores that it spares.
pub fn proposed(reader: TestClient) -> List<Text> {
  list = reader.send(Server.proposal.current())
  list.taken.map(core => "{core.name} frees {core.boxes}") + list.spared.map(
    core => "{core.name} is the last {core.reasons.map(it => it.formation).join(",")}"
  )
}
