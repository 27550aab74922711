// Approving the proposed list.
import calls { Seen }
import server/backend { Tx }
import ../share/refusals { list_is_out_of_date }
import ./access
import ./planner
import ./proposal
import ./proposal { SparedCore }
import ./state { Core, Disposal, LastExample, Reprieve, State, Totals }

// `seen_revision` comes with the list that the curator was shown. Returns the disposal's number.
export mutation approve(edit db: State, edit tx: Tx, seen_revision: Seen<Int>) -> Int {
  access.permit(tx.role, :approve)
  seen_revision.check_unchanged(db.revision, message: list_is_out_of_date)

  steps = db.plan()
  taken = planner.taken_ids(steps)
  if taken.is_empty() {
    fail calls.invalid("There are no cores on the list to approve.")
  }

  number = db.disposals.size() + 1
  spared = proposal.spared_cores(db, steps).map(reprieve)
  db.disposals.insert(number, Disposal {
    curator_id: tx.user_id,
    approved_at: tx.now,
    revision: seen_revision.value,
    target: db.target,
    taken,
    spared,
  })

  freed = db.boxes_of(taken)
  take_off_shelves(edit db, taken, number)
  db.target = max(0, db.target - freed)
  number
}

fn take_off_shelves(edit db: State, ids: [Text], disposal: Int) {
  claim if succeeds {
    every id: Text {
      if ids.has(id) {
        (old db).cores.row(id) is some(core)
          and core.disposal is none
          and identical(db.cores.row(id), some(Core { ..core, disposal }))
      } else {
        identical(db.cores.row(id), (old db).cores.row(id))
      }
    }
  }

  for id in ids {
    var core = access.shelved_core(db, id)
    core.disposal = disposal
    db.cores.put(id, core)
  }
}

fn reprieve(core: SparedCore) -> Reprieve {
  Reprieve {
    core_id: core.id,
    name: core.name,
    boxes: core.boxes,
    votes: Totals { keep: core.tally.keep, release: core.tally.release },
    last_of: core.reasons.map(it => LastExample {
      formation: it.formation,
      rock: it.rock,
      taken_above: it.taken_above,
    }),
  }
}
