import calls { Seen }
import test_tabs { css }
import server/scenarios { TestClient, wait }
import ./account { joined, signed_in }
import ./catalog { add_core }
import ./library { row_of }
import ./main { play }
import ./proposal { aim_for }

with scenarios

const three_cores = "Cedar,30,Clay;Salt\nDale,15,Clay\nElm,5,Chalk"

fn import_rows(curator: TestClient, rows: Str) {
  _ = curator.send(Server.catalog.import_cores("Name,Boxes,Formations\n{rows}"))
}

// Ash and Birch are listed by hand, and Cedar, Dale and Elm are imported. Returns the curator.
fn list_and_import() -> TestClient {
  curator = signed_in("curator")
  aim_for(curator, 30)
  _ = add_core(curator, "Ash", 10, "Chalk,Coal")
  _ = add_core(curator, "Birch", 20, "Chalk,Salt")
  import_rows(curator, three_cores)
  curator
}

fn remove_core(curator: TestClient, name: Str) {
  curator.send(Server.catalog.remove(Seen.of(row_of(curator, name))))
}

// How many cores the offer is for, or none if there's no offer.
fn offered(curator: TestClient) -> Int? { curator.send(Server.imports.latest())?.cores }

// ## The offer

test "only the latest import is offered, until all of its cores have been removed" {
  play(() => {
    expect offered(signed_in("curator")) is none
    curator = list_and_import()
    expect offered(curator) == 3
    import_rows(curator, "Gorse,3,Coal\nHazel,4,Coal")
    remove_core(curator, "Elm")
    expect offered(curator) == 2
    remove_core(curator, "Gorse")
    expect offered(curator) == 1
    remove_core(curator, "Hazel")
    _ = add_core(curator, "Hazel", 4, "Coal")
    expect offered(curator) is none
  })
}

test "a geologist isn't shown the latest import" {
  play(() => {
    _ = list_and_import()
    expect offered(joined("ann")) fails e and e.kind is :forbidden
  })
}

test "the screen gives the import's date and what's left of it, however old it is" with test_tabs {
  play(() => {
    remove_core(list_and_import(), "Elm")
    wait(24h * 400)
    tab = signed_in("curator").open_tab("/cores/import")
    expect tab.texts(css(".latest-import p"))
      == ["Imported on Mar 1, 2027, 9:00 AM, with 2 cores still listed."]
  })
}
