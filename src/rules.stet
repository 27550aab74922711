// The rules that run after every change, whichever mutation made it. If one is broken, nothing is
// saved. Where `proved require` follows a rule, `stet prove` shows that no mutation can break it.
part of state

pub State is saved_state.Stored {
  keeps_members = true
  keeps_jobs = true
  staff_role = Role.curator.rank()  // An export that takes `Staff` is for curators.

  // Doing this here means that no mutation can forget to.
  fn add_to_change(before: State, edit after: State, edit _tx: saved_state.Tx) {
    if not has_same_list_inputs(before, after) { after.revision = before.revision + 1 }
  }

  fn rules(before: State, after: State, edit tx: saved_state.Tx) {
    // A new table won't compile until it's listed here.
    State {
      names,
      formations,
      cores,
      votes,
      totals,
      remarks,
      target,
      disposals,
      formation_records,
      rounds,
      shortlists,
      withdrawals,
      imports,
      revision,
    } = after

    is_curator = tx.role >= Role.curator.rank()

    only_own_name = names.all_changes(before.names, (id, _, _) => id == tx.user_id)
    kept_names =
      tx.keeps_rule("only a curator sets someone else's name", is_curator or only_own_name)
    proved require kept_names

    takes_no_name = names.all_changes(before.names, (id, earlier, later) => {
      name = later else return true
      id != tx.user_id or earlier is none or earlier == later or after.count_called(name) == 1
    })

    tx.guard_rule("nobody changes their name to match someone else's", takes_no_name)

    same_catalog = cores.all_changes(before.cores, (_, _, _) => false)
      and formations.all_changes(before.formations, (_, _, _) => false)
    kept_catalog = tx.keeps_rule("only a curator changes the catalog", is_curator or same_catalog)
    proved require kept_catalog

    tx.guard_rule("a new name doesn't match another", has_free_names(before, after))

    kept_target =
      tx.keeps_rule("only a curator sets the target", is_curator or target == before.target)
    proved require kept_target

    // A core's votes and remarks are also deleted when the core itself is, and its votes when it
    // becomes another.
    only_own_votes = votes.all_changes(before.votes, ((core_id, voter_id), _, vote) => {
      is_voter = voter_id == tx.user_id and not is_curator
      if vote is some(cast) {
        is_voter and cast.owner == voter_id
      } else {
        is_voter or not cores.has(core_id) or became_another(before, after, core_id)
      }
    })

    kept_votes = tx.keeps_rule("only geologists vote, and each for themselves", only_own_votes)
    proved require kept_votes

    only_own_remarks = remarks.all_changes(before.remarks, ((core_id, _), earlier, later) => {
      (earlier is none or earlier?.author_id == tx.user_id or not cores.has(core_id))
        and (later is none or later?.author_id == tx.user_id)
    })

    kept_remarks = tx.keeps_rule("only its author writes or takes back a remark", only_own_remarks)
    proved require kept_remarks

    is_signed = disposals.all_new_values(
      before.disposals,
      it => it.curator_id,
      id => is_curator and id == tx.user_id,
    )
    kept_approver = tx.keeps_rule("only a curator approves a disposal", is_signed)
    proved require kept_approver

    // Together, these two say that approval fails if anything has changed since the list was shown.
    is_counted = revision > before.revision
      or (revision == before.revision and has_same_list_inputs(before, after))
    kept_count =
      tx.keeps_rule("each change to the votes or the holdings is a new revision", is_counted)
    proved require kept_count

    // That rule and `add_to_change` share a helper, so this says the same without it.
    if not tx.skips_proof {
      proved require if revision == before.revision { after.has_same_votes_and_holdings(before) }
    }

    is_current =
      disposals.all_new_values(before.disposals, it => it.revision, seen => seen == before.revision)
    kept_current = tx.keeps_rule("only the latest revision's list is approved", is_current)
    proved require kept_current

    is_final = disposals.all_old_rows(before.disposals, _ => false)
      and cores.all_old_rows(before.cores, core => core.disposal is none)
      and votes.all_changes(before.votes, ((id, _), _, _) => before.cores.get(id)?.disposal is none)
      and totals.all_changes(before.totals, (id, _, _) => before.cores.get(id)?.disposal is none)
    kept_final = tx.keeps_rule("a disposal is final", is_final)
    proved require kept_final

    kept_majority = tx.keeps_rule(
      "a core only goes with a release majority and an approval",
      go_by_vote(before, after),
    )
    proved require kept_majority

    kept_plan =
      tx.keeps_rule("a disposal takes exactly the proposed list", follows_plan(before, after))
    proved require kept_plan

    kept_record = tx.keeps_rule(
      "a disposal records the target and the spared cores of its list",
      records_list(before, after),
    )
    proved require kept_record

    kept_remainder =
      tx.keeps_rule("what a disposal doesn't free is still to go", lowers_target(before, after))
    proved require kept_remainder

    has_no_stale_votes = cores.all_changes(before.cores, (id, _, _) => {
      not became_another(before, after, id) or votes.count_under(id) == 0
    })

    kept_subject = tx.keeps_rule(
      "a core that's given another name or other formations has no votes",
      has_no_stale_votes,
    )
    proved require kept_subject

    is_traced = formations.all_changes(before.formations, (id, old_formation, formation) => {
      key = (before.revision, id)
      old_formation is none
        or formation?.name == old_formation?.name
        or (formation_records.has(key) and not before.formation_records.has(key))
    })

    kept_trace = tx.keeps_rule("no formation leaves or is renamed without a record", is_traced)
    proved require kept_trace

    are_true = formation_records.all_changes(
      before.formation_records,
      ((changed_revision, id), earlier, later) => {
        record = later else return false
        earlier is none
          and changed_revision == before.revision
          and record.curator_id == tx.user_id
          and record.made_at == tx.now
          and tells_change(before, after, id, record)
      },
    )
    kept_truth =
      tx.keeps_rule("a formation's record is true, and is never changed or lost", are_true)
    proved require kept_truth

    // An undo removes the cores that this record names.
    are_own_cores = imports.all_changes(before.imports, (number, earlier, later) => {
      record = later else return false
      earlier is none
        and number == before.imports.size() + 1
        and record.imported_at == tx.now
        and record.core_ids.all(id => cores.has(id) and not before.cores.has(id))
    })

    kept_imports = tx.keeps_rule(
      "an import's record names only cores that it added, and is never changed or lost",
      are_own_cores,
    )
    proved require kept_imports

    only_time_passes = rounds.all_changes(before.rounds, (_, earlier, later) => {
      earlier is some(round)
        and round.closes_at <= tx.now
        and later == Round { ..round, stage: :closed }
    })
      and shortlists.all_changes(before.shortlists, (_, _, _) => false)
      and withdrawals.all_changes(before.withdrawals, (_, _, _) => false)
    kept_runner = tx.keeps_rule("only a curator runs a round", is_curator or only_time_passes)
    proved require kept_runner

    kept_turn = tx.keeps_rule(
      "a round opens only when the last has ended",
      open_in_turn(before, after, tx.now),
    )
    proved require kept_turn

    kept_course = tx.keeps_rule(
      "a round keeps its terms, never reopens, and never changes once it has ended",
      keep_their_course(before, after, tx.now),
    )
    proved require kept_course

    kept_shortlist = tx.keeps_rule(
      "a shortlist never grows, and loses just the cores that are withdrawn or removed",
      shortlists_only_shrink(before, after),
    )
    proved require kept_shortlist

    kept_withdrawals = tx.keeps_rule(
      "a withdrawal is true, and is never changed or lost",
      withdrawals_are_true(before, after),
    )
    proved require kept_withdrawals

    kept_ballot = tx.keeps_rule(
      "votes are only on the shortlist, and only while its round is open",
      vote_in_round(before, after, tx.now),
    )
    proved require kept_ballot

    kept_quorum = tx.keeps_rule(
      "a core only goes from a closed round's shortlist, with its quorum",
      go_by_round(before, after, tx.now),
    )
    proved require kept_quorum

    kept_ending = tx.keeps_rule(
      "a disposal ends its round, and each names the other",
      end_by_disposal(before, after),
    )
    proved require kept_ending

    // `invariants` would refuse a change that broke one of these, and no mutation ever tries to.
    if not tx.skips_proof {
      proved require if before.covers_every_formation() { after.covers_every_formation() }
      proved require if before.counts_every_vote() { after.counts_every_vote() }
    }
  }

  // These hold of all the rows, so a new release also tests them on the rows that it starts with.
  fn invariants(before: State, after: State, edit checks: saved_state.Checks) {
    totals_add_up = adds_up(before, after, :keep) and adds_up(before, after, :release)
    checks.guard_rule("a core's totals are its votes", totals_add_up)

    checks.guard_rule(
      "a vote is filed under its own core and geologist",
      files_votes(before, after),
    )

    // `keeps_examples` would count a formation's cores again for each one that comes or goes.
    is_bulk = after.disposals.size() != before.disposals.size()
      or (Int(after.cores.size()) - before.cores.size()).abs() > 1
    has_examples = if before.cores.size() == 0 or is_bulk {
      after.accounts_for_all()
    } else {
      keeps_examples(before, after)
    }

    checks.guard_rule("every formation has a core on the shelves", has_examples)

    // That check is enough at a start, so the proof in `rules` has a covered library to begin from.
    proved require if before.covers_every_formation() and has_examples and checks.have_passed() {
      after.covers_every_formation()
    }
  }
}

fn has_same_list_inputs(before: State, after: State) -> Bool {
  after.cores.all_changes(before.cores, (_, _, _) => false)
    and after.formations.all_changes(before.formations, (_, _, _) => false)
    and after.votes.all_changes(before.votes, (_, _, _) => false)
    and after.target == before.target
    and after.round_number() == before.round_number()
    and after.current_round()?.quorum == before.current_round()?.quorum
    and after.shortlists.all_changes(before.shortlists, (_, _, _) => false)
}

// The catalog decides this for itself, so that one slip can't pass both.
fn became_another(before: State, after: State, core_id: Str) -> Bool {
  was = before.cores.get(core_id) else return false
  now = after.cores.get(core_id) else return false
  if was.name == now.name and was.formations == now.formations { return false }
  core_key(was.name) != core_key(now.name)
    or was.formations.any(id => not now.formations.has(id))
    or now.formations.any(id => not was.formations.has(id))
}

fn tells_change(before: State, after: State, formation_id: Str, record: FormationRecord) -> Bool {
  was = before.formations.get(formation_id) else return false
  now = after.formations.get(formation_id)
  record.formation == was.name and match record.fate {
    :renamed(name) => now is some(renamed) and renamed.name == name and name != was.name
    :taken_off(_) | :removed_with(_) => now is none
  }
}

fn State.count_called(self, name: Str) -> Int {
  @names.all().values().count(other => name_key(other) == name_key(name))
}

fn has_free_names(before: State, after: State) -> Bool {
  after.cores.all_changes(before.cores, (_, old_core, new_core) => {
    name = new_core?.name else return true
    if old_core is some(was) and (was.name == name or core_key(was.name) == core_key(name)) {
      return true
    }

    after.cores.count_by(it => it.name, core_key(name)) == 1
  })
    and after.formations.all_new_values(
      before.formations,
      formation => formation.name,
      name => after.formations.count_by(it => it.name, name_key(name)) == 1,
    )
}

// A core goes just as it stood, since its disposal's record shows its row.
fn go_by_vote(before: State, after: State) -> Bool {
  next_number = before.disposals.size() + 1
  approved = Set.of(after.disposals.get(next_number)?.taken else [])
  after.cores.all_changes(before.cores, (id, old_core, core) => {
    number = core?.disposal else return true
    shelved = old_core else return false
    totals = before.totals.get(id) else return false
    totals.release > totals.keep
      and core == Core { ..shelved, disposal: number }
      and number == next_number
      and approved.has(id)
  })
}

fn follows_plan(before: State, after: State) -> Bool {
  after.disposals.all_changes(before.disposals, (number, _, disposal) => {
    taken = disposal?.taken else return false
    taken == planner.taken_ids(before.plan())
      and taken.all(id => after.cores.get(id)?.disposal == number)
  })
}

fn records_list(before: State, after: State) -> Bool {
  after.disposals.all_changes(before.disposals, (_, _, disposal) => {
    record = disposal else return false
    spared = before.plan().filter(step => step.verdict is :spared(_))
    record.target == before.target and before.are_copies(record.spared, spared)
  })
}

// Finding each `taken_above` again would be slow, so that's left to the claim on `approve`.
fn State.are_copies(self, reprieves: [Reprieve], spared: [Step]) -> Bool {
  claim result
    == (reprieves.size == spared.size and every i, step in spared { @is_copy(reprieves[i], step) })

  if reprieves.size != spared.size { return false }
  for i, step in spared {
    if not @is_copy(reprieves[i], step) { return false }
  }

  true
}

fn State.is_copy(self, reprieve: Reprieve, step: Step) -> Bool {
  core = @cores.get(step.core.id) else return false
  :spared(formation_ids) = step.verdict else return false
  reprieve.core_id == step.core.id
    and reprieve.name == core.name
    and reprieve.boxes == core.boxes
    and reprieve.votes == (@totals.get(step.core.id) else Totals {})
    and reprieve.last_of.map(it => some((it.formation, it.rock)))
      == formation_ids.map(id => @formations.get(id).map(it => (Text(it.name), it.rock)))
}

fn lowers_target(before: State, after: State) -> Bool {
  after.disposals.all_changes(before.disposals, (_, _, disposal) => {
    taken = disposal?.taken else return false
    after.target == max(0, before.target - taken.sum(id => before.cores.get(id)?.boxes else 0))
  })
}

// Looks at each formation that has changed, and at those of each core that has.
fn keeps_examples(before: State, after: State) -> Bool {
  after.formations.all_changes(before.formations, (id, _, _) => after.is_accounted_for(id))
    and after.cores.all_changes(before.cores, (_, old_core, new_core) => {
      touched = (old_core?.formations else []) + (new_core?.formations else [])
      touched.all(id => after.is_accounted_for(id))
    })
}

// Looks at every row, so it's only used at a start, and for an import, an undo or a disposal.
fn State.accounts_for_all(self) -> Bool {
  claim if result { @covers_every_formation() }

  @formations.all().keys().all(id => @is_accounted_for(id))
    and @cores.all().values().all(core => core.formations.all(id => @formations.has(id)))
}

// A formation in the catalog needs an example, and one that isn't there can't be named by a core.
fn State.is_accounted_for(self, formation_id: Str) -> Bool {
  claim result == @is_covered(formation_id)

  if @formations.has(formation_id) {
    @examples_of(formation_id) > 0
  } else {
    not @is_named(formation_id)
  }
}

fn adds_up(before: State, after: State, choice: Choice) -> Bool {
  after.votes.totals_match(
    before.votes,
    key: vote => unseal(vote).core_id,
    amount: vote => if unseal(vote).choice == choice { 1 } else { 0 },
    totals: after.totals,
    totals_before: before.totals,
    total: totals => if choice is :keep { totals.keep } else { totals.release },
  )
}

fn files_votes(before: State, after: State) -> Bool {
  after.votes.all_changes(before.votes, ((core_id, voter_id), _, vote) => {
    cast = vote else return true
    cast.owner == voter_id and unseal(cast).core_id == core_id and after.cores.has(core_id)
  })
}

fn unseal(vote: Private<Vote>) -> Vote {
  vote.read(private_rows.read_as(vote.owner)) else panic("its owner may read it")
}
