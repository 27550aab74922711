// The record of approved disposals.
import calls
import fields
import server/backend { User }
import ../share/votes { Tally }
import ./account
import ./proposal
import ./proposal { Reason, SparedCore, TakenCore }
import ./state { Disposal, Reprieve, State }

pub data Approval {
  key number: Int,
  approved_at: Moment,
  curator: Text,
  target: Int,
  cores: Int,
  boxes: Int,
}

pub Approval is fields.Fields

pub data Record {
  approval: Approval,
  round: Text?,
  taken: List<TakenCore>,
  spared: List<SparedCore>,
}

export query list(_: User, db: State) -> List<Approval> {
  db.disposals.all().map(row => summarize(db, row.key(), row.value()))
}

export query one(_: User, db: State, number: Int) -> Record {
  claim if succeeds {
    db.disposals.row(number) is some(saved)
      and result.approval.target == saved.target
      and result.approval.boxes == db.boxes_in(saved.taken)
      and result.approval.cores == saved.taken.size
      and proposal.lists_all(db, saved.taken, result.taken)
      and identical(result.spared, saved.spared.map(as_it_stood))
  }

  disposal = db.disposals.get(number) else fail calls.not_found("There's no such disposal.")
  Record {
    approval: summarize(db, number, disposal),
    round: disposal.round.map(it => round_name(db, it)),
    taken: proposal.taken_cores(db, disposal.taken),
    spared: disposal.spared.map(as_it_stood),
  }
}

fn round_name(db: State, number: Int) -> Text {
  db.rounds.get(number)?.name else panic("a round is never removed")
}

fn summarize(db: State, number: Int, disposal: Disposal) -> Approval {
  Approval {
    number,
    approved_at: disposal.approved_at,
    curator: account.name_of(db, disposal.curator_id),
    target: disposal.target,
    cores: disposal.taken.size,
    boxes: db.boxes_of(disposal.taken),
  }
}

pub fn as_it_stood(saved: Reprieve) -> SparedCore {
  SparedCore {
    id: saved.core_id,
    name: saved.name,
    boxes: saved.boxes,
    tally: Tally { keep: saved.votes.keep, release: saved.votes.release },
    reasons: saved.last_of.map(it => Reason {
      formation: it.formation,
      rock: it.rock,
      taken_above: it.taken_above,
    }),
  }
}
