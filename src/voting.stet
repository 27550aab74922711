// Casting a vote, changing it and taking it back.
import calls { Seen }
import server/backend { Tx, User }
import server/private_rows { Private }
import ../share/round_terms { why_no_vote }
import ../share/votes { Choice }
import ./access
import ./state { State, Totals, Vote }

// The core that a geologist was asked about. A vote is refused if any of this has been corrected
// since, but other people's votes make no difference to it.
pub data Question { key core_id: Text, name: Text, boxes: Int, formation_ids: List<Text> }

// A `choice` of none takes the vote back.
export mutation cast(
  user: User,
  edit db: State,
  edit tx: Tx,
  seen: Seen<Question>,
  choice: Choice?,
) {
  claim if succeeds and (old db).counts_every_vote() { db.counts_every_vote() }

  // The totals would also add up if it saved the opposite vote, or saved it on another core.
  claim if succeeds { db.has_vote(seen.value.core_id, user.id, choice) }
  claim every key: (Text, Text) {
    key == (seen.value.core_id, user.id) or identical(db.votes.row(key), (old db).votes.row(key))
  }

  access.permit(tx.role, :vote)
  core_id = seen.value.core_id
  core = access.shelved_core(db, core_id)
  if why_no_vote(db.phase(tx.now), db.place_of(core_id)) is some(reason) {
    fail calls.invalid(reason)
  }

  seen.check_unchanged(Question {
    core_id,
    name: core.name,
    boxes: core.boxes,
    formation_ids: core.formations,
  })

  // The earlier vote is read by one of these ids, and replaced by the other.
  if user.id != tx.user_id { panic("a change is made for its caller") }

  var totals = db.totals.get(core_id) else Totals {}
  match access.own_vote(db, user, core_id) {
    some(:keep) => totals.keep -= 1
    some(:release) => totals.release -= 1
    none => {}
  }

  if choice is some(chosen) {
    if chosen is :keep { totals.keep += 1 } else { totals.release += 1 }
    db.votes.put((core_id, tx.user_id), Private(tx.user_id, Vote { core_id, choice: chosen }))
  } else {
    db.votes.remove((core_id, tx.user_id))
  }

  db.totals.put(core_id, totals)
}
