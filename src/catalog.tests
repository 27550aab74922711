import test_tabs { BrowserTab, css, role }
import extra/data_table { Query }
import server/scenarios { TestClient, anonymous, becomes_true, kill, start }
import ./account { signed_in }
import ./cores
import ./formation_field { formations_field }
import ./library { row_of, stock_shelves }
import ./main { play }
import ./people { invited }
import ./voting { vote }

with scenarios

// The formations are separated by commas.
pub fn details(name: Str, boxes: Int, formations: Str) -> CoreDetails {
  names: List<FormationName> = formations.split(',').list().filter_map(it => FormationName.of(it))
  CoreDetails { name, boxes, formations: names }
}

pub fn add_core(curator: TestClient, name: Str, boxes: Int, formations: Str) -> Text {
  curator.send(Server.catalog.add(details(name, boxes, formations)))
}

// Corrects the core that's called `name`, having been warned of any formation that could leave.
pub fn correct(curator: TestClient, name: Str, corrected: CoreDetails) {
  core = curator.send(Server.cores.one(row_of(curator, name).id))
  warned_of = core.row.layers.filter(layer => layer.examples == 1).map(layer => layer.id)
  _ = curator.send(Server.catalog.update(core.row.id, warned_of, Edit.of(core.details, corrected)))
}

pub fn remove_core(curator: TestClient, name: Str) {
  curator.send(Server.catalog.remove(Seen.of(row_of(curator, name))))
}

pub fn shelved_names(reader: TestClient) -> List<Text> {
  reader.send(Server.cores.list(Query {})).rows.map(row => row.name)
}

test "only a curator lists a core" {
  play(() => {
    expect add_core(invited("ann"), "Ash", 3, "Chalk") fails e
      and e.message == "Only the curator can change the catalog."
    expect add_core(anonymous(), "Ash", 3, "Chalk") fails e and e.kind is :signed_out
  })
}

test "a core is listed once, even if the call is sent again after a restart" {
  play(() => {
    curator = signed_in("curator")
    same_call = curator.with_header("idempotency-key", "k1")
    id = add_core(same_call, "Ash", 3, "Chalk")
    kill()
    start([])
    expect add_core(same_call, "Ash", 3, "Chalk") == id
    expect shelved_names(curator) == ["Ash"]
  })
}

test "capitals and spaces make neither a new core nor a new formation" {
  play(() => {
    curator = signed_in("curator")
    _ = add_core(curator, "Ash 1", 3, "Oxford Clay")
    expect add_core(curator, " ash  1", 3, "Chalk") fails e
      and e.message == "There's already a core called Ash 1."

    _ = add_core(curator, "Birch", 3, "oxford  clay ,OXFORD CLAY")
    birch = copy curator.send(Server.cores.list(Query {})).rows[1]
    expect birch.layers.map(it => "{it.name}: {it.examples}") == ["Oxford Clay: 2"]
  })
}

test "a core can't be edited or removed by a geologist, or from a page that's behind" {
  play(() => {
    (curator, ann) = (stock_shelves(), invited("ann"))
    elm = row_of(curator, "Elm")
    as_it_was = details("Elm", 5, "Chalk")
    editing = Server.catalog.update(elm.id, [], Edit.of(as_it_was, details("Elm", 6, "Chalk")))
    removing = Server.catalog.remove(Seen.of(elm))
    expect ann.send(editing) fails e and e.kind is :forbidden
    expect ann.send(removing) fails e and e.kind is :forbidden

    _ = curator.send(
      Server.catalog.update(elm.id, [], Edit.of(as_it_was, details("Elm", 7, "Chalk")))
    )
    expect curator.send(editing) fails e and e.code == "changed_elsewhere"
    expect curator.send(removing) fails e and e.code == "changed_elsewhere"
    expect row_of(ann, "Elm").boxes == 7
  })
}

// ## Through the page

pub fn edit_form(curator: TestClient, name: Str) -> BrowserTab {
  curator.open_tab("/cores/{row_of(curator, name).id}/edit")
}

test "the curator lists a core, and is told what's wrong on the way" with test_tabs {
  play(() => {
    curator = stock_shelves()
    tab = curator.open_tab("/")
    tab.click("List a core")
    tab.type("Name", "Gorse")
    tab.type("Boxes", "0")
    tab.click("Add core")
    expect tab.is_visible("Enter a number of boxes from 1 to 100,000.")
    expect tab.is_visible("Name from 1 to 100 formations that the core passes through.")

    tab.type("Boxes", "12")
    tab.type(formations_field(), "coa")
    tab.click(role(:option, "Coal"))
    tab.type(formations_field(), "Millstone Grit")
    tab.press("enter")
    tab.click("Add core")
    expect tab.is_visible("Gorse is now listed.") and tab.value("Name") == ""
    gorse = row_of(curator, "Gorse")
    expect gorse.boxes == 12 and gorse.layers.map(it => it.name) == ["Coal", "Millstone Grit"]
  })
}

test "the curator corrects a core, and is warned before removing it" with test_tabs {
  play(() => {
    curator = stock_shelves()
    tab = curator.open_tab("/")
    tab.click("Ash")
    tab.click("Edit")
    tab.type("Locality", "Kent")
    tab.type("Notes", "Slabbed in 1984.")
    tab.click("Save")
    expect tab.is_visible("Slabbed in 1984.")
    expect tab.texts(css("hgroup p")) == ["10 boxes · Kent"]

    tab.click("Remove")
    expect tab.has_text(css("dialog"), "It's the only core held of Coal.")
    tab.click("Remove the listing")
    expect shelved_names(curator) == ["Birch", "Cedar", "Dale", "Elm", "Fir"]
    expect tab.address() == "/"
  })
}

test "a core isn't removed if the curator backs out, or has missed a vote on it" with test_tabs {
  play(() => {
    (curator, ann) = (stock_shelves(), invited("ann"))
    tab = curator.open_tab("/cores/{row_of(curator, "Elm").id}")
    tab.click("Remove")
    tab.click("Cancel")
    expect shelved_names(curator).has("Elm")

    vote(ann, "Elm", :keep)
    expect becomes_true(15s, () => tab.texts(css(".tally")) == ["1 keep · 0 release"])
    tab.click("Remove")
    tab.click("Remove the listing")
    expect shelved_names(curator).has("Elm")
  })
}

test "a geologist isn't offered the curator's buttons or forms" with test_tabs {
  play(() => {
    _ = stock_shelves()
    tab = invited("ann").open_tab("/")
    expect not tab.is_visible("List a core") and not tab.is_visible("People")
    tab.click("Ash")
    expect not tab.is_visible("Edit") and not tab.is_visible("Remove")
    tab.visit("/cores/new")
    expect tab.is_visible("Only the curator can change the catalog.")
    tab.visit("/cores/import")
    expect tab.is_visible("Only the curator can import cores.")
  })
}
