import extra/data_table { Query }
import server/scenarios { TestClient, anonymous, kill, start }
import ./account { joined, signed_in }
import ./cores
import ./main { play }

with scenarios

// The formations are separated by commas.
pub fn details(name: Str, boxes: Int, formations: Str) -> CoreDetails {
  names: List<FormationName> = formations.split(',').list().filter_map(it => FormationName.of(it))
  CoreDetails { name, boxes, formations: names }
}

pub fn add_core(curator: TestClient, name: Str, boxes: Int, formations: Str) -> Text {
  curator.send(Server.catalog.add(details(name, boxes, formations)))
}

pub fn shelved_names(reader: TestClient) -> List<Text> {
  reader.send(Server.cores.list(Query {})).rows.map(row => row.name)
}

test "only a curator lists a core" {
  play(() => {
    expect add_core(joined("ann"), "Ash", 3, "Chalk") fails e
      and e.message == "Only the curator can change the catalog."
    expect add_core(anonymous(), "Ash", 3, "Chalk") fails e and e.kind is :signed_out
  })
}

test "a core is listed once, even if the call is sent again after a restart" {
  play(() => {
    curator = signed_in("curator")
    same_call = curator.with_header("idempotency-key", "k1")
    id = add_core(same_call, "Ash", 3, "Chalk")
    kill()
    start([])
    expect add_core(same_call, "Ash", 3, "Chalk") == id
    expect shelved_names(curator) == ["Ash"]
  })
}

test "capitals and spaces make neither a new core nor a new formation" {
  play(() => {
    curator = signed_in("curator")
    _ = add_core(curator, "Ash 1", 3, "Oxford Clay")
    expect add_core(curator, " ash  1", 3, "Chalk") fails e
      and e.message == "There's already a core called Ash 1."

    _ = add_core(curator, "Birch", 3, "oxford  clay ,OXFORD CLAY")
    birch = copy curator.send(Server.cores.list(Query {})).rows[1]
    expect birch.layers.map(it => "{it.name}: {it.examples}") == ["Oxford Clay: 2"]
  })
}
