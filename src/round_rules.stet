// What the rules about rounds mean. They read the rows for themselves, and call none of the helpers
// that the mutations do, so that one slip can't pass both.
part of state

// The round with this number, if it's the latest and hasn't ended.
fn running(db: State, number: Int) -> Round? {
  round = try db.rounds.get(number)
  if number == db.rounds.size() and round.stage is :voting | :closed { round } else { none }
}

fn takes_votes(round: Round, now: Moment) -> Bool {
  round.stage is :voting and now < round.closes_at
}

fn open_in_turn(before: State, after: State, now: Moment) -> Bool {
  last = before.rounds.size()
  after.rounds.all_changes(before.rounds, (number, earlier, later) => {
    if earlier is not none { return true }
    round = later else return false
    number == last + 1 and running(before, last) is none and takes_votes(round, now)
  })
}

fn keep_their_course(before: State, after: State, now: Moment) -> Bool {
  after.rounds.all_changes(before.rounds, (_, earlier, later) => {
    was = earlier else return true
    round = later else return false
    if was.stage is :abandoned | :approved(_) { return false }
    if round.name != was.name or round.quorum != was.quorum { return false }
    if not takes_votes(was, now) {
      return round.stage is not :voting and round.closes_at == was.closes_at
    }

    match round.stage {
      :voting => round.closes_at > was.closes_at
      :closed | :abandoned => round.closes_at == now
      :approved(_) => false
    }
  })
}

fn shortlists_only_shrink(before: State, after: State) -> Bool {
  last = before.rounds.size()
  after.shortlists.all_changes(before.shortlists, ((number, id), _, entry) => {
    if entry is none {
      running(before, number) is not none
        and (after.withdrawals.has((number, id)) or not after.cores.has(id))
    } else {
      not before.rounds.has(number)
        and after.rounds.has(number)
        and after.cores.read(id, core => core.disposal is none) == true
    }
  })
    and after.cores.all_changes(before.cores, (id, _, core) => {
      core is not none or not after.shortlists.has((last, id)) or running(before, last) is none
    })
}

fn withdrawals_are_true(before: State, after: State) -> Bool {
  after.withdrawals.all_changes(before.withdrawals, ((number, id), earlier, later) => {
    withdrawal = later else return false
    core = before.cores.get(id) else return false
    earlier is none
      and withdrawal.core == core.name
      and before.shortlists.has((number, id))
      and not after.shortlists.has((number, id))
  })
}

// A removal or a correction clears a core's votes at any time.
fn vote_in_round(before: State, after: State, now: Moment) -> Bool {
  last = before.rounds.size()
  last == 0 or after.votes.all_changes(before.votes, ((id, _), _, vote) => {
    if vote is none and (not after.cores.has(id) or became_another(before, after, id)) {
      return true
    }

    round = running(before, last) else return false
    takes_votes(round, now) and before.shortlists.has((last, id))
  })
}

fn go_by_round(before: State, after: State, now: Moment) -> Bool {
  last = before.rounds.size()
  last == 0 or after.cores.all_changes(before.cores, (id, _, core) => {
    if core?.disposal is none { return true }
    round = running(before, last) else return false
    totals = before.totals.get(id) else return false
    not takes_votes(round, now)
      and before.shortlists.has((last, id))
      and totals.release >= round.quorum
  })
}

fn end_by_disposal(before: State, after: State) -> Bool {
  last = before.rounds.size()
  after.disposals.all_changes(before.disposals, (number, _, disposal) => {
    if last == 0 { return disposal?.round is none }
    disposal?.round == last and after.rounds.get(last)?.stage == Stage.approved(number)
  })
    and after.rounds.all_changes(before.rounds, (number, _, round) => {
      some(:approved(disposal)) = round?.stage else return true
      not before.disposals.has(disposal) and after.disposals.get(disposal)?.round == number
    })
}
