// Calls that arrive together. `simulate` alone tries a scene in only a few orders, so each race
// also takes generated delays. It's then run for each of those, with its tasks in a new order.
import calls { Edit, Seen }
import tasks
import extra/data_table { Query }
import server/scenarios { Reply, TestClient }
import ../share/votes { Choice, Tally }
import ./account { signed_in }
import ./catalog { details, shelved_names }
import ./cores { CoreRow }
import ./disposals { approval }
import ./formations
import ./history
import ./imports { import_of, import_rows, undoing }
import ./library { row_of }
import ./main { play }
import ./people { invited }
import ./proposal
import ./remarks
import ./rounds { close_round, opening, records_of, tomorrow_at, withdrawing }
import ./voting { voting_on }

with scenarios

pub type Delay = Int where 0 <= it <= 3  // in milliseconds

// Makes a call for each delay, side by side.
pub fn race(delays: [Delay], call: concurrent fn(Int) -> Reply) -> List<Reply> {
  simulate(only: [], () => tasks.map_index(delays.size, i => {
    _ = tasks.sleep(1ms * delays[i])
    call(i)
  }))
}

data Pair { curator: TestClient, ann: TestClient, ash: CoreRow, elm: CoreRow }

// Ash and Elm are the only cores of the salt, and Ann's vote has put Ash on the list.
fn list_one_of_two() -> Pair {
  (curator, ann) = (signed_in("curator"), invited("ann"))
  import_rows(curator, "Ash,2,Salt\nElm,1,Salt")
  rows = curator.send(Server.cores.list(Query {})).rows
  ann.send(voting_on(rows[0], :release))
  _ = curator.send(Server.proposal.set_target(Edit.of(0, 3)))
  Pair { curator, ann, ash: rows[0], elm: rows[1] }
}

test "of an approval and the loss of the example that it relies on, just one succeeds" (
  delays: [Delay; 2],
  removes: Bool,
) {
  play(() => {
    Pair { curator, elm, .. } = list_one_of_two()
    approving = approval(curator)
    removing = Server.catalog.remove(Seen.of(row_of(curator, "Elm")))
    moving = Server.catalog.update(
      elm.id,
      [],
      Edit.of(details("Elm", 1, "Salt"), details("Elm", 1, "Clay")),
    )
    replies = race(delays, i => {
      if i == 0 { return curator.post_call(approving) }
      if removes { curator.post_call(removing) } else { curator.post_call(moving) }
    })

    is_approved = replies[0].status() == 200
    expect replies.map(reply => reply.status()) == if is_approved { [200, 400] } else { [400, 200] }
    salt = curator.send(Server.formations.list()).filter(it => it.about.name == "Salt")
    expect salt.map(it => it.held) == [1]
    expect shelved_names(curator).has("Ash") == not is_approved
  })
}

test "of an approval and a new target, the record has the target that was shown" (
  delays: [Delay; 2],
) {
  play(() => {
    curator = list_one_of_two().curator
    (approving, aiming) = (approval(curator), Server.proposal.set_target(Edit.of(3, 9)))
    replies = race(delays, i => if i == 0 {
      curator.post_call(approving)
    } else {
      curator.post_call(aiming)
    })

    is_approved = replies[0].status() == 200
    expect replies.map(reply => reply.status()) == if is_approved { [200, 400] } else { [400, 200] }
    expect curator.send(Server.proposal.current()).target == if is_approved { 1 } else { 9 }
    expect curator.send(Server.history.list()).map(it => it.target)
      == if is_approved { [3] } else { [] }
  })
}

test "of two people who take the same name, just one gets it" (delays: [Delay; 2]) {
  play(() => {
    people = [invited("ann"), invited("bo")]
    renamings = [
      Server.account.rename(Edit.of("ann", "Lee")),
      Server.account.rename(Edit.of("bo", "LEE")),
    ]
    replies = race(delays, i => people[i].post_call(renamings[i]))
    names = people.map(person => Text(person.send(Server.account.my_name())))
    is_anns = replies[0].status() == 200
    expect replies.map(reply => reply.status()) == if is_anns { [200, 400] } else { [400, 200] }
    expect names.join(" ") == if is_anns { "Lee bo" } else { "ann LEE" }
  })
}

test "a vote that arrives with a correction doesn't count for the corrected core" (
  delays: [Delay; 2],
) {
  play(() => {
    Pair { curator, ann, elm, .. } = list_one_of_two()
    renaming = Server.catalog.update(
      elm.id,
      [],
      Edit.of(details("Elm", 1, "Salt"), details("Oak", 1, "Salt")),
    )
    replies = race(delays, i => if i == 0 {
      curator.post_call(renaming)
    } else {
      ann.post_call(voting_on(elm, :release))
    })

    oak = ann.send(Server.cores.one(elm.id))
    expect replies[0].status() == 200 and oak.row.tally == Tally {}
    expect replies[1].status() == if oak.votes_cleared_at is none { 400 } else { 200 }
  })
}

test "of two corrections that each leave a formation to the other core, just one succeeds" (
  delays: [Delay; 2],
) {
  play(() => {
    Pair { curator, ash, elm, .. } = list_one_of_two()
    corrections = [ash, elm].map(core => {
      (was, now) = (details(core.name, core.boxes, "Salt"), details(core.name, core.boxes, "Clay"))
      Server.catalog.update(core.id, [], Edit.of(was, now))
    })

    replies = race(delays, i => curator.post_call(corrections[i]))
    expect replies.map(reply => reply.status()).sorted() == [200, 400]
    expect curator.send(Server.formations.list()).map(it => "{it.about.name} {it.held}")
      == ["Clay 1", "Salt 1"]
  })
}

test "a geologist who keeps, releases and takes back at once has one vote or none" (
  delays: [Delay; 3],
) {
  play(() => {
    Pair { ann, ash, .. } = list_one_of_two()
    choices: [Choice?] = [:keep, :release, none]
    replies = race(delays, i => ann.post_call(voting_on(ash, choices[i])))

    expect replies.all(reply => reply.status() == 200)
    row = row_of(ann, "Ash")
    expect row.tally == match row.my_vote {
      some(:keep) => Tally { keep: 1 }
      some(:release) => Tally { release: 1 }
      none => Tally {}
    }
  })
}

// ## Rounds

fn open_on_both() -> Pair {
  pair = list_one_of_two()
  _ = pair.curator.send(opening(pair.curator, "Spring", "Ash Elm", 1, tomorrow_at(17)))
  pair
}

test "of two rounds that are opened together, just one opens, with its own shortlist" (
  delays: [Delay; 2],
) {
  play(() => {
    curator = list_one_of_two().curator
    openings = [
      opening(curator, "Spring", "Ash", 1, tomorrow_at(17)),
      opening(curator, "Summer", "Ash Elm", 2, tomorrow_at(17)),
    ]
    replies = race(delays, i => curator.post_call(openings[i]))
    expect replies.map(reply => reply.status()).sorted() == [200, 400]
    expect records_of(curator)
      == if replies[0].status() == 200 {
        ["Spring: 1 cores, quorum 1, not ended"]
      } else {
        ["Summer: 2 cores, quorum 2, not ended"]
      }
  })
}

test "a vote or a postponement that arrives with the closing either comes first or is refused" (
  delays: [Delay; 3],
) {
  play(() => {
    Pair { curator, ann, ash, .. } = open_on_both()
    approving = approval(curator)
    replies = race(delays, i => match i {
      0 => curator.post_call(Server.rounds.close(Seen.of(1)))
      1 => curator.post_call(Server.rounds.postpone(Seen.of(1), tomorrow_at(99)))
      else => ann.post_call(voting_on(ash, :keep))
    })

    expect replies[0].status() == 200 and replies.all(reply => reply.status() is 200 | 400)
    round = rounds.round_of(ann)
    expect not round.is_open and round.closes_at <= Clock.now()
    has_voted = replies[2].status() == 200
    expect row_of(ann, "Ash").my_vote == if has_voted { Choice.keep } else { Choice.release }
    expect curator.post_call(approving).status() == if has_voted { 400 } else { 200 }
  })
}

test "of an approval and a withdrawal or an abandonment, just one succeeds" (
  delays: [Delay; 2],
  withdraws: Bool,
) {
  play(() => {
    curator = open_on_both().curator
    close_round(curator)
    approving = approval(curator)
    stopping = if withdraws {
      withdrawing(curator, "Ash", "On loan")
    } else {
      Server.rounds.abandon(Seen.of(1))
    }

    replies = race(delays, i => if i == 0 {
      curator.post_call(approving)
    } else {
      curator.post_call(stopping)
    })

    is_approved = replies[0].status() == 200
    expect replies.map(reply => reply.status()) == if is_approved { [200, 400] } else { [400, 200] }
    expect shelved_names(curator).has("Ash") == not is_approved
    expect (records_of(curator) == ["Spring: 2 cores, quorum 1, disposal 1"]) == is_approved
  })
}

// ## Undoing an import

test "an undo that arrives with another import never takes that one's cores" (delays: [Delay; 3]) {
  play(() => {
    curator = list_one_of_two().curator
    undo = undoing(curator)
    importing = import_of("Oak,2,Salt")
    replies =
      race(delays, i => if i == 0 { curator.post_call(importing) } else { curator.post_call(undo) })

    is_undone = shelved_names(curator) == ["Oak"]
    expect is_undone or shelved_names(curator) == ["Ash", "Elm", "Oak"]
    expect replies[0].status() == 200
    expect replies[1..].map(reply => reply.status()).sorted()
      == if is_undone { [200, 400] } else { [400, 400] }
    expect curator.send(Server.imports.latest())?.cores == 1
  })
}

test "of an undo and an approval, just one succeeds" (delays: [Delay; 2]) {
  play(() => {
    curator = list_one_of_two().curator
    (approving, undo) = (approval(curator), undoing(curator))
    replies =
      race(delays, i => if i == 0 { curator.post_call(approving) } else { curator.post_call(undo) })

    is_approved = replies[0].status() == 200
    expect replies.map(reply => reply.status()) == if is_approved { [200, 400] } else { [400, 200] }
    expect shelved_names(curator).join(" ") == if is_approved { "Elm" } else { "" }
  })
}

test "a vote or a remark that arrives with an undo doesn't stop it, or outlast it" (
  delays: [Delay; 3],
) {
  play(() => {
    Pair { curator, ann, elm, .. } = list_one_of_two()
    undo = undoing(curator)
    replies = race(delays, i => match i {
      0 => curator.post_call(undo)
      1 => ann.post_call(voting_on(elm, :keep))
      else => ann.post_call(Server.remarks.add(elm.id, "Keep it."))
    })

    expect replies[0].status() == 200 and replies.all(reply => reply.status() is 200 | 404)
    expect shelved_names(curator).is_empty() and ann.send(Server.remarks.on_core(elm.id)).is_empty()
  })
}
