// What a correction does to a core's votes, and to the formations that it was the only core of.
import server/scenarios
import ../share/values
import ../share/votes { Tally }
import ./catalog { correct, details }
import ./formations { rename_formation }
import ./library { proposed, row_of, spare_ash_for_coal }
import ./main { play }
import ./remarks
import ./voting { vote }

with scenarios

test "a core that's given another name or other formations loses its votes, and no other does" {
  corrected = each(
    details("Elm 9", 10, "Chalk"),
    details("Elm 9", 10, "Chalk,Coal"),
    details("Ash 1", 10, "Chalk,Coal,Gault"),
    details("Ash 1", 10, "Chalk"),
  )
  play(() => {
    (curator, ann) = spare_ash_for_coal()
    vote(ann, "Birch 2", :keep)
    ann.send(Server.remarks.add(row_of(ann, "Ash 1").id, "It's crumbling."))
    correct(curator, "Ash 1", corrected)

    expect proposed(ann) == []
    (core, birch) = (row_of(ann, corrected.name), row_of(ann, "Birch 2"))
    expect core.tally == Tally {} and core.my_vote is none
    expect birch.tally == Tally { keep: 1 } and birch.my_vote == :keep
    expect ann.send(Server.remarks.on_core(core.id)).size == 1
  })
}

test "votes stand through any other correction, and through renaming a formation" {
  play(() => {
    (curator, ann) = spare_ash_for_coal()
    respelled = details("ASH-1", 12, "coal,Chalk,Coal")
    correct(curator, "Ash 1", values.CoreDetails { ..respelled, locality: "Kent", notes: "Damp." })
    rename_formation(curator, "Coal", "Peat")
    expect row_of(ann, "ASH-1").tally == Tally { release: 2 }
    expect proposed(ann) == ["ASH-1 is the last Peat"]
  })
}
