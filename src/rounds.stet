// Running a round of voting, from its opening to its end.
import calls
import server/backend { Now, Tx, User }
import ../share/round_terms { Phase, Quorum, RoundName, max_shortlist, shortlist_limits }
import ./access
import ./state { Round, State }

// A page runs a query that takes the time every two seconds, so only this small one does.
export query phase(_: User, db: State, now: Now) -> Phase { db.phase(now) }

// Returns the round's number.
export mutation open(
  edit db: State,
  edit tx: Tx,
  core_ids: List<Text>,
  name: RoundName,
  quorum: Quorum,
  closes_at: Moment,
) -> Int {
  access.permit(tx.role, :run_rounds)
  if db.current_round() is some(round) {
    fail calls.invalid("{round.name} hasn't ended. Approve its list or abandon it first.")
  }

  if closes_at <= tx.now {
    fail calls.invalid("Choose a closing time in the future.", field: "closes_at")
  }

  if not (1 <= core_ids.size <= max_shortlist) { fail calls.invalid(shortlist_limits) }
  if not core_ids.all(id => db.cores.get(id) is some(core) and core.disposal is none) {
    fail calls.invalid("Nothing was opened, since a picked core is no longer on the shelves.")
  }

  number = db.round_number() + 1
  db.rounds.insert(number, Round { name, quorum, closes_at })
  for id in core_ids { db.shortlists.put((number, id), ()) }
  number
}
