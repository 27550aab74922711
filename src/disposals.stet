// Approving the proposed list, which ends its round.
import calls { Seen }
import server/backend { Tx }
import ../share/refusals { list_is_out_of_date }
import ./access
import ./history
import ./planner
import ./proposal
import ./proposal { SparedCore }
import ./roles { Role }
import ./state { Core, Disposal, LastExample, Reprieve, Round, State, Totals }

// `seen_revision` comes with the list that the curator was shown. Returns the disposal's number.
export mutation approve(edit db: State, edit tx: Tx, seen_revision: Seen<Int>) -> Int {
  spec plan = (old db).plan()
  spec is_due = old tx.role >= Role.curator.rank()
    and seen_revision.value == old db.revision
    and not (old db).is_voting(old tx.now)
    and not planner.taken_ids(plan).is_empty()

  // The rules would also be kept by refusing everyone, so this says when an approval goes through.
  claim succeeds == is_due

  // The record has the list's spared cores, with all of their reasons.
  claim if succeeds {
    db.disposals.row(result) is some(record)
      and record.taken == planner.taken_ids(plan)
      and record.target == old db.target
      and proposal.explains(old db, plan, record.spared.map(history.as_it_stood))
  }

  access.permit(tx.role, :approve)
  seen_revision.check_unchanged(db.revision, message: list_is_out_of_date)

  round = db.current_round()
  if round is some(current) and current.is_open(tx.now) {
    fail calls.invalid(
      "The list is provisional until {current.name} closes, so it can't be approved."
    )
  }

  steps = db.plan()
  taken = planner.taken_ids(steps)
  if taken.is_empty() {
    fail calls.invalid("There are no cores on the list to approve.")
  }

  number = db.disposals.size() + 1
  spared = proposal.spared_cores(db, steps).map(reprieve)
  db.disposals.insert(number, Disposal {
    curator_id: tx.user_id,
    approved_at: tx.now,
    revision: seen_revision.value,
    target: db.target,
    taken,
    spared,
    round: round.map(_ => db.round_number()),
  })

  if round is some(closed) {
    db.rounds.put(db.round_number(), Round { ..closed, stage: :approved(number) })
  }

  freed = db.boxes_of(taken)
  take_off_shelves(edit db, taken, number)
  db.target = max(0, db.target - freed)
  number
}

fn take_off_shelves(edit db: State, ids: [Text], disposal: Int) {
  claim if ids.all_distinct(id => id) and every id in ids { (old db).is_shelved(id) } { succeeds }
  claim if succeeds {
    every id: Text {
      if ids.has(id) {
        (old db).cores.row(id) is some(core)
          and core.disposal is none
          and identical(db.cores.row(id), some(Core { ..core, disposal }))
      } else {
        identical(db.cores.row(id), (old db).cores.row(id))
      }
    }
  }

  for id in ids {
    var core = access.shelved_core(db, id)
    core.disposal = disposal
    db.cores.put(id, core)
  }
}

fn reprieve(core: SparedCore) -> Reprieve {
  claim identical(history.as_it_stood(result), core)

  Reprieve {
    core_id: core.id,
    name: core.name,
    boxes: core.boxes,
    votes: Totals { keep: core.tally.keep, release: core.tally.release },
    last_of: core.reasons.map(it => LastExample {
      formation: it.formation,
      rock: it.rock,
      taken_above: it.taken_above,
    }),
  }
}
