// What a correction does to a core's votes, and to the formations that it was the only core of.
// warnings.tests has what the curator is told first.
import calls { Edit }
import server/scenarios { kill, start, wait }
import ../share/values
import ../share/votes { Tally }
import ./catalog { add_core, correct, details }
import ./formations { rename_formation }
import ./library { proposed, row_of, spare_ash_for_coal, stock_shelves }
import ./main { play }
import ./remarks
import ./voting { vote }
import ./cores

with scenarios

test "a core that's given another name or other formations loses its votes, and no other does" {
  corrected = each(
    details("Elm 9", 10, "Chalk"),
    details("Elm 9", 10, "Chalk,Coal"),
    details("Ash 1", 10, "Chalk,Coal,Gault"),
    details("Ash 1", 10, "Chalk"),
  )
  play(() => {
    (curator, ann) = spare_ash_for_coal()
    vote(ann, "Birch 2", :keep)
    ann.send(Server.remarks.add(row_of(ann, "Ash 1").id, "It's crumbling."))
    correct(curator, "Ash 1", corrected)

    expect proposed(ann) == []
    (core, birch) = (row_of(ann, corrected.name), row_of(ann, "Birch 2"))
    expect core.tally == Tally {} and core.my_vote is none
    expect birch.tally == Tally { keep: 1 } and birch.my_vote == :keep
    expect ann.send(Server.remarks.on_core(core.id)).size == 1
  })
}

test "votes stand through any other correction, and through renaming a formation" {
  play(() => {
    (curator, ann) = spare_ash_for_coal()
    respelled = details("ASH-1", 12, "coal,Chalk,Coal")
    correct(curator, "Ash 1", values.CoreDetails { ..respelled, locality: "Kent", notes: "Damp." })
    rename_formation(curator, "Coal", "Peat")
    expect row_of(ann, "ASH-1").tally == Tally { release: 2 }
    expect proposed(ann) == ["ASH-1 is the last Peat"]
  })
}

test "a core remembers when votes were last cleared, and not a correction that found none" {
  play(() => {
    (curator, ann) = spare_ash_for_coal()
    (ash, birch) = (row_of(ann, "Ash 1").id, row_of(ann, "Birch 2").id)
    correct(curator, "Birch 2", details("Birch 3", 5, "Chalk"))
    expect ann.send(Server.cores.one(birch)).votes_cleared_at is none

    correct(curator, "Ash 1", details("Elm 9", 10, "Chalk,Coal"))
    first = ann.send(Server.cores.one(ash)).votes_cleared_at else panic("they were cleared")
    wait(1h)
    correct(curator, "Elm 9", details("Elm 8", 10, "Chalk,Coal"))
    vote(ann, "Elm 8", :keep)
    correct(curator, "Elm 8", details("Elm 8", 11, "Chalk,Coal"))
    kill()
    start([])
    expect ann.send(Server.cores.one(ash)).votes_cleared_at == first

    correct(curator, "Elm 8", details("Ash 1", 11, "Chalk,Coal"))
    expect ann.send(Server.cores.one(ash)).votes_cleared_at is some(last) and last >= first + 1h
  })
}

test "a misspelled formation leaves the catalog when its only core is corrected" {
  play(() => {
    curator = stock_shelves()
    id = add_core(curator, "Gorse", 3, "Chlak")
    correction = Edit.of(details("Gorse", 3, "Chlak"), details("Gorse", 3, "chalk"))
    warned_of = row_of(curator, "Gorse").layers.map(layer => layer.id)
    expect curator.send(Server.catalog.update(id, warned_of, correction)).formations == ["Chalk"]
    expect curator.send(Server.catalog.formation_names()) == ["Chalk", "Clay", "Coal", "Salt"]
  })
}
