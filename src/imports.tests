import calls { ExportCall, Seen }
import test_tabs { css, role }
import server/scenarios { TestClient, anonymous, becomes_true, kill, start, wait }
import ../share/votes { Tally }
import ./account { recovered, signed_in }
import ./catalog { add_core, correct, details, remove_core, shelved_names }
import ./cores
import ./disposals { approval }
import ./formations
import ./library { proposed, row_of }
import ./main { play, play_on }
import ./people { invited }
import ./proposal { aim_for }
import ./remarks
import ./rounds {
  abandon_round, close_round, opening, records_of, round_of, tomorrow_at, withdrawing,
}
import ./voting { vote }

with scenarios

const three_cores = "Cedar,30,Clay;Salt\nDale,15,Clay\nElm,5,Chalk"

// The call that imports these rows, under the three headings that every sheet needs.
pub fn import_of(rows: Str) -> ExportCall<Int> {
  Server.catalog.import_cores("Name,Boxes,Formations\n{rows}")
}

pub fn import_rows(curator: TestClient, rows: Str) { _ = curator.send(import_of(rows)) }

// Ash and Birch are listed by hand, and Cedar, Dale and Elm are imported. Returns the curator.
fn list_and_import() -> TestClient {
  curator = signed_in("curator")
  aim_for(curator, 30)
  _ = add_core(curator, "Ash", 10, "Chalk,Coal")
  _ = add_core(curator, "Birch", 20, "Chalk,Salt")
  import_rows(curator, three_cores)
  curator
}

// How many cores the offer is for, or none if there's no offer.
fn offered(curator: TestClient) -> Int? { curator.send(Server.imports.latest())?.cores }

// The call that undoes the import that's on offer now.
pub fn undoing(curator: TestClient) -> ExportCall<()> {
  offer = curator.send(Server.imports.latest()) else panic("no undo is offered")
  Server.imports.undo(Seen.of(offer.number))
}

fn formation_names(curator: TestClient) -> List<Text> {
  curator.send(Server.catalog.formation_names())
}

fn remark_on(author: TestClient, name: Str) {
  author.send(Server.remarks.add(row_of(author, name).id, "Worth a look."))
}

fn remark_count(reader: TestClient, core_id: Str) -> Int {
  reader.send(Server.remarks.on_core(core_id)).size
}

fn expect_refused(curator: TestClient, number: Int, reason: Str) {
  (list, offer) = (curator.send(Server.proposal.current()), curator.send(Server.imports.latest()))
  expect curator.send(Server.imports.preview_undo(number)) fails e and e.message == reason
  expect curator.send(Server.imports.undo(Seen.of(number))) fails e and e.message == reason
  expect curator.send(Server.proposal.current()) == list  // This has the revision.
  expect curator.send(Server.imports.latest()) == offer
}

// ## Importing

// spreadsheet.tests has what a sheet may say.
test "an import adds all of its rows or none" with test_tabs {
  play(() => {
    curator = signed_in("curator")
    tab = curator.open_tab("/")
    tab.click("Import")
    start_of_file = "Name,Boxes,Formations,Locality\nAsh,4,Chalk;Clay,Kent\n"
    tab.type("Rows", "{start_of_file}ash,2,Clay,")
    tab.click("Import cores")
    expect tab.is_visible("Nothing was imported. Line 3: There's already a core called Ash.")
    expect shelved_names(curator) == []

    tab.add_file("cores.csv", "text/csv", "{start_of_file}Elm,2,clay,")
    tab.type(css("input[type=file]"), "cores.csv")
    tab.click("Import cores")
    expect tab.is_visible("2 cores in 6 boxes, through 2 formations")
    expect row_of(curator, "Ash").locality == "Kent"
  })
}

// ## The offer of an undo

test "only the latest import is offered, until all of its cores have been removed" {
  play(() => {
    expect offered(signed_in("curator")) is none
    curator = list_and_import()
    expect offered(curator) == 3
    import_rows(curator, "Gorse,3,Coal\nHazel,4,Coal")
    remove_core(curator, "Elm")
    expect offered(curator) == 2
    remove_core(curator, "Gorse")
    expect offered(curator) == 1
    remove_core(curator, "Hazel")
    _ = add_core(curator, "Hazel", 4, "Coal")
    expect offered(curator) is none
  })
}

test "a geologist isn't shown the latest import" {
  play(() => {
    _ = list_and_import()
    ann = invited("ann")
    expect offered(ann) fails e and e.kind is :forbidden
    expect ann.send(Server.imports.preview_undo(1)) fails e and e.kind is :forbidden
  })
}

test "the screen gives the import's date and what's left of it, however old it is" with test_tabs {
  play(() => {
    remove_core(list_and_import(), "Elm")
    wait(24h * 400)
    tab = signed_in("curator").open_tab("/cores/import")
    expect tab.texts(css(".latest-import p"))
      == ["Imported on Mar 1, 2027, 9:00 AM, with 2 cores still listed."]
  })
}

// ## Undoing

test "an undo leaves what was listed by hand, and the same sheet can be imported again" {
  play(() => {
    curator = list_and_import()
    for _ in 0..2 {
      expect offered(curator) == 3
      curator.send(undoing(curator))
      expect shelved_names(curator) == ["Ash", "Birch"]
      expect curator.send(Server.cores.summary()).boxes == 30
      expect formation_names(curator) == ["Chalk", "Coal", "Salt"]
      expect curator.send(Server.proposal.current()).target == 30 and offered(curator) is none
      import_rows(curator, three_cores)
    }

    records = curator.send(Server.formations.records())
    expect records.map(it => it.formation) == ["Clay", "Clay"]
    expect records.all(it => it.fate == :removed_with("Dale"))
  })
}

test "an undo takes its own cores' votes and remarks, and no others" {
  play(() => {
    (curator, ann, bo) = (list_and_import(), invited("ann"), invited("bo"))
    for geologist in [ann, bo] {
      for name in ["Birch", "Cedar"] { vote(geologist, name, :release) }
    }

    for name in ["Ash", "Dale"] { remark_on(ann, name) }
    expect proposed(curator) == ["Cedar frees 30"]
    expect row_of(curator, "Birch").outlook is :not_needed
    expect curator.send(Server.imports.preview_undo(1)) == Losses { cores: 3, votes: 2, remarks: 1 }

    dale = row_of(ann, "Dale").id
    curator.send(undoing(curator))
    expect row_of(ann, "Birch").tally == Tally { release: 2 }
    expect remark_count(ann, row_of(ann, "Ash").id) == 1 and remark_count(ann, dale) == 0
    expect proposed(curator) == ["Birch is the last Salt"]
  })
}

test "an undo takes a renamed core, and leaves a formation that another core has come to name" {
  play(() => {
    curator = list_and_import()
    correct(curator, "Dale", details("Dell", 15, "Clay"))
    remove_core(curator, "Elm")
    _ = add_core(curator, "Fir", 40, "Chalk,Clay")
    expect curator.send(Server.imports.preview_undo(1)) == Losses { cores: 2, votes: 0, remarks: 0 }
    expect offered(curator) == 2
    curator.send(undoing(curator))
    expect shelved_names(curator) == ["Ash", "Birch", "Fir"]
    expect formation_names(curator) == ["Chalk", "Clay", "Coal", "Salt"]
  })
}

test "an undo goes by the cores and formations as they stand, and not by the sheet's names" {
  play(() => {
    curator = list_and_import()
    correct(curator, "Dale", details("Dell", 15, "Coal,Peat"))
    correct(curator, "Ash", details("Dale", 10, "Chalk"))
    curator.send(undoing(curator))
    expect shelved_names(curator) == ["Birch", "Dale"]
    expect formation_names(curator) == ["Chalk", "Salt"]
  })
}

test "the offer outlasts a refused import and a restart, and is for any curator" {
  play(() => {
    (curator, deputy) = (list_and_import(), invited("di", :curator))
    import_rows(curator, "Gorse,3,Coal")
    expect import_rows(curator, "Ash,3,Coal") fails e and e.kind is :invalid
    kill()
    start([])
    expect offered(deputy) == 1
    deputy.send(undoing(deputy))
    expect shelved_names(deputy) == ["Ash", "Birch", "Cedar", "Dale", "Elm"]
    expect offered(deputy) is none
    expect_refused(deputy, 1, is_not_latest)
  })
}

test "an undo is refused after another import, even one that has been undone" {
  play(() => {
    (curator, deputy) = (list_and_import(), invited("di", :curator))
    import_rows(deputy, "Gorse,3,Coal")
    expect_refused(curator, 1, is_not_latest)
    expect shelved_names(curator).size == 6
    deputy.send(undoing(deputy))
    expect_refused(curator, 1, is_not_latest)
  })
}

test "an undo that's sent again removes nothing, even once the same sheet is back" {
  play(() => {
    curator = list_and_import()
    curator.send(undoing(curator))
    expect_refused(
      curator,
      1,
      "There's nothing to undo, since none of that import's cores is listed.",
    )
    import_rows(curator, three_cores)
    expect_refused(curator, 1, is_not_latest)
  })
}

test "only a curator undoes an import" {
  play(() => {
    curator = list_and_import()
    expect invited("ann").send(undoing(curator)) fails e
      and e.message == "Only the curator can change the catalog."
    expect anonymous().send(undoing(curator)) fails e and e.kind is :signed_out
    expect offered(curator) == 3
  })
}

// ## Rounds and disposals

test "an undone import's cores leave the current shortlist, without being withdrawn" {
  is_closed = each(false, true)
  play(() => {
    curator = list_and_import()
    _ = curator.send(opening(curator, "Spring", "Birch Cedar Dale", 1, tomorrow_at(17)))
    if is_closed { close_round(curator) }
    curator.send(undoing(curator))
    expect round_of(curator).is_open == not is_closed
    expect records_of(curator) == ["Spring: 1 cores, quorum 1, not ended"]
    expect row_of(curator, "Birch").place is :shortlisted
  })
}

test "an undo leaves a withdrawal, and a round that has ended, as they were" {
  play(() => {
    curator = list_and_import()
    _ = curator.send(opening(curator, "Spring", "Birch Cedar Dale", 1, tomorrow_at(17)))
    curator.send(withdrawing(curator, "Dale", "On loan"))
    abandon_round(curator)
    curator.send(undoing(curator))
    expect records_of(curator) == ["Spring: 2 cores, quorum 1, abandoned, without Dale (On loan)"]
  })
}

fn dispose_of(curator: TestClient, name: Str) {
  vote(invited("ann"), name, :release)
  expect curator.send(approval(curator)) == 1
}

test "an undo is refused whole if one of its cores has been disposed of" {
  play(() => {
    curator = list_and_import()
    dispose_of(curator, "Elm")
    expect offered(curator) == 3
    expect_refused(curator, 1, "This import can't be undone, since Elm has been disposed of.")
  })
}

test "an undo is refused while it has the example that a disposal relied on" {
  play(() => {
    curator = list_and_import()
    dispose_of(curator, "Birch")
    expect_refused(
      curator,
      1,
      "This import can't be undone, since it has the last core of Salt. The others have been disposed of.",
    )

    _ = add_core(curator, "Fir", 40, "Salt")
    curator.send(undoing(curator))
    expect shelved_names(curator) == ["Ash", "Fir"]
  })
}

test "a list that was shown before an undo can't be approved after it" {
  play(() => {
    curator = list_and_import()
    vote(invited("ann"), "Birch", :release)
    approving = approval(curator)
    curator.send(undoing(curator))
    expect curator.send(approving) fails e and e.code == "changed_elsewhere"
  })
}

// ## A library that was saved before there was an undo

const library_before_undo = embed "../test/library_before_undo/"

// The release before undo saved that library, after the steps of `list_and_import`.
test "an import from before there was an undo isn't offered, but the next one is" {
  play_on(library_before_undo, () => {
    curator = recovered("cleo")
    expect offered(curator) is none
    import_rows(curator, "Gorse,3,Coal")
    curator.send(undoing(curator))
    expect shelved_names(curator) == ["Ash", "Birch", "Cedar", "Dale", "Elm"]
  })
}

// ## The screen's undo

test "the curator is asked first, and cancelling changes nothing" with test_tabs {
  play(() => {
    curator = list_and_import()
    tab = curator.open_tab("/cores/import")
    for _ in 0..2 {
      tab.click("Undo this import")
      expect tab.has_text(css("dialog"), "Undo the import of Mar 1, 2027, 9:00 AM?")
      expect tab.has_text(css("dialog"), "3 cores, 0 votes and 0 remarks will go")
      tab.click("Cancel")
      expect shelved_names(curator).size == 5

      tab.click("Undo this import")
      tab.click("Undo the import")
      expect shelved_names(curator) == ["Ash", "Birch"]
      expect tab.is_visible("The import has been undone.") and not tab.is_visible("Latest import")

      tab.type("Rows", "Name,Boxes,Formations\n{three_cores}")
      tab.click("Import cores")
      tab.click("Import")
    }
  })
}

test "the question counts votes and remarks, and those that come later go too" with test_tabs {
  play(() => {
    (curator, ann, bo) = (list_and_import(), invited("ann"), invited("bo"))
    tab = curator.open_tab("/cores/import")
    vote(ann, "Cedar", :release)
    vote(bo, "Cedar", :keep)
    remark_on(ann, "Dale")
    tab.click("Undo this import")
    expect tab.has_text(css("dialog"), "3 cores, 2 votes and 1 remark will go")

    elm = row_of(ann, "Elm").id
    vote(ann, "Elm", :keep)
    remark_on(bo, "Elm")
    wait(15s)
    tab.click("Undo the import")
    expect shelved_names(curator) == ["Ash", "Birch"] and remark_count(ann, elm) == 0
  })
}

test "a curator who confirms after another import is told why it's refused" with test_tabs {
  has_caught_up = each(false, true)
  play(() => {
    (curator, deputy) = (list_and_import(), invited("di", :curator))
    tab = curator.open_tab("/cores/import")
    tab.click("Undo this import")
    import_rows(deputy, "Gorse,3,Coal")
    if has_caught_up {
      expect becomes_true(15s, () => tab.has_text(css(".latest-import"), "1 core still listed"))
    }

    tab.click("Undo the import")
    expect tab.is_visible(is_not_latest)
    expect shelved_names(curator).size == 6

    tab.click("Undo this import")
    tab.click("Undo the import")
    expect shelved_names(curator) == ["Ash", "Birch", "Cedar", "Dale", "Elm"]
  })
}

test "the question is taken away, with a notice, if someone else undoes the import" with test_tabs {
  play(() => {
    (curator, deputy) = (list_and_import(), invited("di", :curator))
    tab = curator.open_tab("/cores/import")
    tab.click("Undo this import")
    deputy.send(undoing(deputy))
    expect becomes_true(15s, () => tab.count(css(".latest-import")) == 0)
    expect not tab.is_visible(role(:button, "Undo the import"))
    expect tab.screen().contains("This page changed before you could answer")
  })
}

test "the screen says why an undo can't go ahead, in place of asking" with test_tabs {
  play(() => {
    curator = list_and_import()
    dispose_of(curator, "Elm")
    tab = curator.open_tab("/cores/import")
    tab.click("Undo this import")
    expect tab.is_visible("This import can't be undone, since Elm has been disposed of.")
    expect not tab.is_visible(role(:button, "Undo the import"))
  })
}

test "an undo whose reply is lost is still reported as done" with test_tabs {
  play(() => {
    curator = list_and_import()
    tab = curator.open_tab("/cores/import")
    tab.click("Undo this import")
    tab.set_network(:lost_reply(1))
    tab.click("Undo the import")
    expect becomes_true(30s, () => tab.is_visible("The import has been undone."))
    expect shelved_names(curator) == ["Ash", "Birch"]
  })
}
