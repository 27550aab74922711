import calls { ExportCall }
import tasks
import server/scenarios { TestClient, anonymous }
import server/two_worlds
import ../share/votes { Tally }
import ./account { joined }
import ./catalog { details }
import ./cores { CoreRow }
import ./library { row_of, stock_shelves }
import ./main { play }

with scenarios

pub fn voting_on(core: CoreRow, choice: Choice?) -> ExportCall<()> {
  formation_ids = core.layers.map(layer => layer.id)
  question = Question { core_id: core.id, name: core.name, boxes: core.boxes, formation_ids }
  Server.voting.cast(Seen.of(question), choice)
}

pub fn vote(geologist: TestClient, core_name: Str, choice: Choice?) {
  geologist.send(voting_on(row_of(geologist, core_name), choice))
}

test "a geologist has one vote on a core, which they can change or take back" {
  play(() => {
    (_, ann, bo) = (stock_shelves(), joined("ann"), joined("bo"))
    vote(bo, "Ash", :release)
    vote(ann, "Ash", :release)
    vote(ann, "Ash", :release)
    expect row_of(ann, "Ash").tally == Tally { release: 2 }

    vote(ann, "Ash", :keep)
    expect row_of(ann, "Ash").tally == Tally { keep: 1, release: 1 }
    expect row_of(ann, "Ash").my_vote == :keep and row_of(bo, "Ash").my_vote == :release

    vote(ann, "Ash", none)
    vote(ann, "Ash", none)
    expect row_of(ann, "Ash").tally == Tally { release: 1 } and row_of(ann, "Ash").my_vote is none
  })
}

test "neither the curator nor a visitor can vote" {
  play(() => {
    curator = stock_shelves()
    voting = voting_on(row_of(curator, "Ash"), :release)
    expect curator.send(voting) fails e and e.message == "Only geologists vote."
    expect anonymous().send(voting) fails e and e.kind is :signed_out
  })
}

test "a vote is refused if its core has since been corrected or removed" {
  play(() => {
    (curator, ann) = (stock_shelves(), joined("ann"))
    elm = row_of(ann, "Elm")
    correction = calls.Edit.of(details("Elm", 5, "Chalk"), details("Elm", 5, "Coal"))
    _ = curator.send(Server.catalog.update(elm.id, correction))
    expect ann.send(voting_on(elm, :release)) fails e and e.code == "changed_elsewhere"

    vote(ann, "Elm", :release)
    curator.send(Server.catalog.remove(Seen.of(row_of(curator, "Elm"))))
    expect ann.send(voting_on(elm, :keep)) fails e and e.kind is :not_found
  })
}

test "four geologists vote at once, twice each, and each is counted once" {
  play(() => {
    ash = row_of(stock_shelves(), "Ash")
    voters = ["ann", "bo", "cy", "di"].map(name => joined(name))
    simulate(only: [], () => {
      replies = tasks.map_index(8, i => {
        voters[i % 4].post_call(voting_on(ash, if i % 4 == 0 { :keep } else { :release }))
      })

      expect replies.all(reply => reply.status() == 200)
    })

    expect row_of(voters[0], "Ash").tally == Tally { keep: 1, release: 3 }
  })
}

// The totals are the same either way, so no reply to anyone else may differ.
test "nobody else can tell which of two geologists voted to release" {
  set_time_limit(5m)
  two_worlds.run(play, worlds => {
    (curator, ann, bo, cy) = (stock_shelves(), joined("ann"), joined("bo"), joined("cy"))
    ash = row_of(curator, "Ash")
    _ = worlds.secretly_either(
      owner: ann,
      outsiders: [curator, cy],
      () => {
        bo.send(voting_on(ash, :keep))
        ann.post_call(voting_on(ash, :release))
      },
      () => {
        bo.send(voting_on(ash, :release))
        ann.post_call(voting_on(ash, :keep))
      },
    )
  })
}
