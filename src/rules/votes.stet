// The rules about votes and remarks. rounds.stet has when a vote may be cast.
part of state

// A core's votes are also deleted when the core itself is, or when it becomes another.
fn geologists_vote_for_themselves(before: State, after: State, edit tx: saved_state.Tx) {
  only_own_votes = after.votes.all_changes(before.votes, ((core_id, voter_id), _, vote) => {
    is_voter = voter_id == tx.user_id and not is_by_curator(tx)
    if vote is some(cast) {
      is_voter and cast.owner == voter_id
    } else {
      is_voter or not after.cores.has(core_id) or became_another(before, after, core_id)
    }
  })

  is_kept = tx.keeps_rule("only geologists vote, and each for themselves", only_own_votes)
  proved require is_kept
}

fn changed_cores_lose_votes(before: State, after: State, edit tx: saved_state.Tx) {
  has_no_stale_votes = after.cores.all_changes(before.cores, (id, _, _) => {
    not became_another(before, after, id) or after.votes.count_under(id) == 0
  })

  is_kept = tx.keeps_rule(
    "a core that's given another name or other formations has no votes",
    has_no_stale_votes,
  )
  proved require is_kept
}

// The catalog decides this for itself, so that one slip can't pass both.
fn became_another(before: State, after: State, core_id: Str) -> Bool {
  was = before.cores.get(core_id) else return false
  now = after.cores.get(core_id) else return false
  if was.name == now.name and was.formations == now.formations { return false }
  core_key(was.name) != core_key(now.name)
    or was.formations.any(id => not now.formations.has(id))
    or now.formations.any(id => not was.formations.has(id))
}

// A core's remarks are also deleted when the core itself is.
fn only_authors_change_remarks(before: State, after: State, edit tx: saved_state.Tx) {
  only_own_remarks = after.remarks.all_changes(before.remarks, ((core_id, _), earlier, later) => {
    (earlier is none or earlier?.author_id == tx.user_id or not after.cores.has(core_id))
      and (later is none or later?.author_id == tx.user_id)
  })

  is_kept = tx.keeps_rule("only its author writes or takes back a remark", only_own_remarks)
  proved require is_kept
}

// ## A core's totals are its votes

fn totals_are_votes(before: State, after: State, edit checks: saved_state.Checks) {
  totals_add_up = adds_up(before, after, :keep) and adds_up(before, after, :release)
  checks.guard_rule("a core's totals are its votes", totals_add_up)

  checks.guard_rule("a vote is filed under its own core and geologist", files_votes(before, after))
}

fn adds_up(before: State, after: State, choice: Choice) -> Bool {
  after.votes.totals_match(
    before.votes,
    key: vote => unseal(vote).core_id,
    amount: vote => if unseal(vote).choice == choice { 1 } else { 0 },
    totals: after.totals,
    totals_before: before.totals,
    total: totals => if choice is :keep { totals.keep } else { totals.release },
  )
}

fn files_votes(before: State, after: State) -> Bool {
  after.votes.all_changes(before.votes, ((core_id, voter_id), _, vote) => {
    cast = vote else return true
    cast.owner == voter_id and unseal(cast).core_id == core_id and after.cores.has(core_id)
  })
}

fn unseal(vote: Private<Vote>) -> Vote {
  vote.read(private_rows.read_as(vote.owner)) else panic("its owner may read it")
}
