// Running a round of voting, from its opening to its end.
import calls { Seen }
import fields
import extra/data_table { Query }
import server/backend { Now, Tx, User }
import server/jobs
import server/saved_state
import ../share/round_terms {
  Phase, Quorum, RoundName, WithdrawalReason, max_shortlist, shortlist_is_full, shortlist_limits,
}
import ./access
import ./cores
import ./roles { Role }
import ./state { Round, Stage, State, Withdrawal, database }

// A page runs a query that takes the time every two seconds, so only this small one does.
export query phase(_: User, db: State, now: Now) -> Phase {
  claim succeeds and (result is :in_round(round) and round.is_open) == db.is_voting(now)

  db.phase(now)
}

// ## Opening

export query matching_ids(user: User, db: State, query: Query) -> List<Text> {
  access.permit(user.role, :run_rounds)
  rows = cores.matching(user, db, query)
  if rows.size > max_shortlist { fail calls.invalid(shortlist_is_full) }
  rows.map(row => row.id)
}

// `missing` has the ids of the picked cores that are no longer on the shelves.
pub data PickCount { cores: Int, boxes: Int, missing: List<Text> }

export query count_picks(user: User, db: State, core_ids: List<Text>) -> PickCount {
  access.permit(user.role, :run_rounds)
  shelved = core_ids.filter(id => is_on_shelves(db, id))
  missing = core_ids.filter(id => not is_on_shelves(db, id))
  PickCount { cores: shelved.size, boxes: db.boxes_of(shelved), missing }
}

fn is_on_shelves(db: State, core_id: Str) -> Bool {
  db.cores.read(core_id, core => core.disposal is none) == true
}

// Returns the round's number.
export mutation open(
  edit db: State,
  edit tx: Tx,
  core_ids: List<Text>,
  name: RoundName,
  quorum: Quorum,
  closes_at: Moment,
) -> Int {
  spec is_due = old tx.role >= Role.curator.rank()
    and (old db).running_quorum() is none
    and closes_at > old tx.now
    and 1 <= core_ids.size <= 5_000
    and every id in core_ids { (old db).is_shelved(id) }
  claim succeeds == is_due

  // The round is saved as it was asked for, and its shortlist gains just the picked cores.
  claim if succeeds { db.rounds.row(result) == Round { name, quorum, closes_at } }
  claim if succeeds {
    every id: Text {
      db.is_in_round(id) == (core_ids.has(id) or (old db).shortlists.row((result, id)) is not none)
    }
  }

  access.permit(tx.role, :run_rounds)
  if db.current_round() is some(round) {
    fail calls.invalid("{round.name} hasn't ended. Approve its list or abandon it first.")
  }

  if closes_at <= tx.now {
    fail calls.invalid("Choose a closing time in the future.", field: "closes_at")
  }

  if not (1 <= core_ids.size <= max_shortlist) { fail calls.invalid(shortlist_limits) }
  if not core_ids.all(id => is_on_shelves(db, id)) {
    fail calls.invalid("Nothing was opened, since a picked core is no longer on the shelves.")
  }

  number = db.round_number() + 1
  db.rounds.insert(number, Round { name, quorum, closes_at })
  for id in core_ids { db.shortlists.put((number, id), ()) }
  number
}

// ## The steps after that

// A late call, or one from a page that's out of date, mustn't reach the next round.
fn round_seen(db: State, seen_number: Seen<Int>) -> Round {
  has_ended = "That round has ended."
  seen_number.check_unchanged(db.round_number(), message: has_ended)
  db.current_round() else fail calls.invalid(has_ended)
}

fn open_round_seen(db: State, now: Moment, seen_number: Seen<Int>) -> Round {
  round = round_seen(db, seen_number)
  if not round.is_open(now) {
    fail calls.invalid("{round.name} has closed, and can't reopen.")
  }

  round
}

export mutation postpone(edit db: State, edit tx: Tx, seen_number: Seen<Int>, closes_at: Moment) {
  access.permit(tx.role, :run_rounds)
  round = open_round_seen(db, tx.now, seen_number)
  if closes_at <= round.closes_at {
    fail calls.invalid("Choose a time after the present closing time.", field: "closes_at")
  }

  db.rounds.put(db.round_number(), Round { ..round, closes_at })
}

export mutation close(edit db: State, edit tx: Tx, seen_number: Seen<Int>) {
  access.permit(tx.role, :run_rounds)
  round = open_round_seen(db, tx.now, seen_number)
  db.rounds.put(db.round_number(), Round { ..round, closes_at: tx.now, stage: :closed })
}

export mutation withdraw(
  edit db: State,
  edit tx: Tx,
  seen_number: Seen<Int>,
  core_id: Text,
  reason: WithdrawalReason,
) {
  access.permit(tx.role, :run_rounds)
  round = round_seen(db, seen_number)
  name = access.core(db, core_id).name
  if not db.is_shortlisted(core_id) {
    fail calls.invalid("{name} isn't on the shortlist of {round.name}.")
  }

  key = (db.round_number(), core_id)
  db.shortlists.remove(key)
  db.withdrawals.insert(key, Withdrawal { core: name, reason })
}

export mutation abandon(edit db: State, edit tx: Tx, seen_number: Seen<Int>) {
  access.permit(tx.role, :run_rounds)
  round = round_seen(db, seen_number)
  closes_at = if round.is_open(tx.now) { tx.now } else { round.closes_at }
  db.rounds.put(db.round_number(), Round { ..round, closes_at, stage: :abandoned })
}

// A round closes by the clock. This saves that it has, so that it stays closed if the clock is
// then set back.
pub fn save_closings() {
  jobs.when_due(database, db => db.rounds.times(it => it.closing), save_closing)
}

fn save_closing(edit db: State, edit tx: saved_state.Tx, number: Int) {
  round = db.rounds.get(number) else panic("a row that's due is there")
  if round.stage is :voting and not round.is_open(tx.now) {
    db.rounds.put(number, Round { ..round, stage: :closed })
  }
}

// ## The record of rounds

pub data WithdrawnCore { key id: Text, name: Text, reason: Text }

// `cores` is the size of its shortlist.
pub data RoundRecord {
  key number: Int,
  name: Text,
  quorum: Int,
  closes_at: Moment,
  cores: Int,
  withdrawn: List<WithdrawnCore>,
  stage: Stage,
}

pub RoundRecord is fields.Fields

// The newest comes first, and may not have ended.
export query records(_: User, db: State) -> List<RoundRecord> {
  db.rounds.all().reversed().map(row => {
    number = row.key()
    Round { name, quorum, closes_at, stage } = row.value()
    withdrawn = db.withdrawals.all().under(number).map(entry => {
      Withdrawal { core, reason } = entry.value()
      WithdrawnCore { id: entry.key().1, name: core, reason }
    })

    RoundRecord {
      number,
      name,
      quorum,
      closes_at,
      cores: db.shortlists.count_under(number),
      withdrawn,
      stage,
    }
  })
}
