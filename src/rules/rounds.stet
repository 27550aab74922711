// The rules about rounds. They read a round's rows for themselves, without the helpers that the
// mutations use for that, so that one slip can't pass both.
part of state

fn only_curators_run_rounds(before: State, after: State, edit tx: saved_state.Tx) {
  only_time_passes = after.rounds.all_changes(before.rounds, (_, earlier, later) => {
    earlier is some(round)
      and round.closes_at <= tx.now
      and later == Round { ..round, stage: :closed }
  })
    and after.shortlists.all_changes(before.shortlists, (_, _, _) => false)
    and after.withdrawals.all_changes(before.withdrawals, (_, _, _) => false)

  is_kept = tx.keeps_rule("only a curator runs a round", is_by_curator(tx) or only_time_passes)
  proved require is_kept
}

fn rounds_open_in_turn(before: State, after: State, edit tx: saved_state.Tx) {
  last = before.rounds.size()
  is_in_turn = after.rounds.all_changes(before.rounds, (number, earlier, later) => {
    if earlier is not none { return true }
    round = later else return false
    number == last + 1 and running(before, last) is none and takes_votes(round, tx.now)
  })

  is_kept = tx.keeps_rule("a round opens only when the last has ended", is_in_turn)
  proved require is_kept
}

fn rounds_keep_their_course(before: State, after: State, edit tx: saved_state.Tx) {
  is_on_course = after.rounds.all_changes(before.rounds, (_, earlier, later) => {
    was = earlier else return true
    round = later else return false
    if was.stage is :abandoned | :approved(_) { return false }
    if round.name != was.name or round.quorum != was.quorum { return false }
    if not takes_votes(was, tx.now) {
      return round.stage is not :voting and round.closes_at == was.closes_at
    }

    match round.stage {
      :voting => round.closes_at > was.closes_at
      :closed | :abandoned => round.closes_at == tx.now
      :approved(_) => false
    }
  })

  is_kept = tx.keeps_rule(
    "a round keeps its terms, never reopens, and never changes once it has ended",
    is_on_course,
  )
  proved require is_kept
}

fn shortlists_only_shrink(before: State, after: State, edit tx: saved_state.Tx) {
  last = before.rounds.size()
  only_shrinks = after.shortlists.all_changes(before.shortlists, ((number, id), _, entry) => {
    if entry is none {
      running(before, number) is not none
        and (after.withdrawals.has((number, id)) or not after.cores.has(id))
    } else {
      not before.rounds.has(number)
        and after.rounds.has(number)
        and after.cores.read(id, core => core.disposal is none) == true
    }
  })
    and after.cores.all_changes(before.cores, (id, _, core) => {
      core is not none or not after.shortlists.has((last, id)) or running(before, last) is none
    })

  is_kept = tx.keeps_rule(
    "a shortlist never grows, and loses just the cores that are withdrawn or removed",
    only_shrinks,
  )
  proved require is_kept
}

fn withdrawals_are_true(before: State, after: State, edit tx: saved_state.Tx) {
  only_adds_true_withdrawals = after.withdrawals.all_changes(
    before.withdrawals,
    ((number, id), earlier, later) => {
      withdrawal = later else return false
      core = before.cores.get(id) else return false
      earlier is none
        and withdrawal.core == core.name
        and before.shortlists.has((number, id))
        and not after.shortlists.has((number, id))
    },
  )

  is_kept =
    tx.keeps_rule("a withdrawal is true, and is never changed or lost", only_adds_true_withdrawals)
  proved require is_kept
}

// A removal or a correction clears a core's votes at any time.
fn votes_need_open_round(before: State, after: State, edit tx: saved_state.Tx) {
  last = before.rounds.size()
  is_in_round = last == 0 or after.votes.all_changes(before.votes, ((id, _), _, vote) => {
    if vote is none and (not after.cores.has(id) or became_another(before, after, id)) {
      return true
    }

    round = running(before, last) else return false
    takes_votes(round, tx.now) and before.shortlists.has((last, id))
  })

  is_kept =
    tx.keeps_rule("votes are only on the shortlist, and only while its round is open", is_in_round)
  proved require is_kept
}

fn cores_go_by_round(before: State, after: State, edit tx: saved_state.Tx) {
  last = before.rounds.size()
  had_quorum = last == 0 or after.cores.all_changes(before.cores, (id, _, core) => {
    if core?.disposal is none { return true }
    round = running(before, last) else return false
    totals = before.totals.get(id) else return false
    not takes_votes(round, tx.now)
      and before.shortlists.has((last, id))
      and totals.release >= round.quorum
  })

  is_kept =
    tx.keeps_rule("a core only goes from a closed round's shortlist, with its quorum", had_quorum)
  proved require is_kept
}

fn disposals_end_rounds(before: State, after: State, edit tx: saved_state.Tx) {
  last = before.rounds.size()
  name_each_other = after.disposals.all_changes(before.disposals, (number, _, disposal) => {
    if last == 0 { return disposal?.round is none }
    disposal?.round == last and after.rounds.get(last)?.stage == Stage.approved(number)
  })
    and after.rounds.all_changes(before.rounds, (number, _, round) => {
      some(:approved(disposal)) = round?.stage else return true
      not before.disposals.has(disposal) and after.disposals.get(disposal)?.round == number
    })

  is_kept = tx.keeps_rule("a disposal ends its round, and each names the other", name_each_other)
  proved require is_kept
}

// The round with this number, if it's the latest and hasn't ended.
fn running(db: State, number: Int) -> Round? {
  round = try db.rounds.get(number)
  if number == db.rounds.size() and round.stage is :voting | :closed { round } else { none }
}

fn takes_votes(round: Round, now: Moment) -> Bool {
  round.stage is :voting and now < round.closes_at
}
