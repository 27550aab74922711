// The rules that run after every change, whichever mutation made it. If one is broken, nothing is
// saved. This file lists them, and rules/ has a function for each, in a file for each subject.
// Where `proved require` follows a rule, `stet prove` shows that no mutation can break it.
part of state

pub State is saved_state.Stored {
  keeps_members = true
  keeps_jobs = true
  staff_role = Role.curator.rank()  // An export that takes `Staff` is for curators.

  // Doing this here means that no mutation can forget to.
  fn add_to_change(before: State, edit after: State, edit _tx: saved_state.Tx) {
    if not has_same_list_inputs(before, after) { after.revision = before.revision + 1 }
  }

  fn rules(before: State, after: State, edit tx: saved_state.Tx) {
    // A new table won't compile until it's listed here.
    State {
      names: _,
      formations: _,
      cores: _,
      votes: _,
      totals: _,
      remarks: _,
      target: _,
      disposals: _,
      formation_records: _,
      rounds: _,
      shortlists: _,
      withdrawals: _,
      imports: _,
      revision: _,
    } = after

    // rules/people.stet
    only_curators_name_others(before, after, edit tx)
    nobody_takes_anothers_name(before, after, edit tx)

    // rules/catalog.stet
    only_curators_change_catalog(before, after, edit tx)
    new_core_and_formation_names_are_free(before, after, edit tx)
    import_records_are_true(before, after, edit tx)
    formation_changes_are_recorded(before, after, edit tx)
    formation_records_are_true(before, after, edit tx)

    // rules/disposals.stet
    only_curators_set_target(before, after, edit tx)
    only_curators_approve(before, after, edit tx)
    list_changes_are_new_revisions(before, after, edit tx)
    only_latest_list_is_approved(before, after, edit tx)
    disposals_are_final(before, after, edit tx)
    cores_go_by_majority(before, after, edit tx)
    disposals_take_the_list(before, after, edit tx)
    disposals_record_the_list(before, after, edit tx)
    disposals_lower_target(before, after, edit tx)

    // rules/votes.stet
    geologists_vote_for_themselves(before, after, edit tx)
    changed_cores_lose_votes(before, after, edit tx)
    only_authors_change_remarks(before, after, edit tx)

    // rules/rounds.stet
    only_curators_run_rounds(before, after, edit tx)
    rounds_open_in_turn(before, after, edit tx)
    rounds_keep_their_course(before, after, edit tx)
    shortlists_only_shrink(before, after, edit tx)
    withdrawals_are_true(before, after, edit tx)
    votes_need_open_round(before, after, edit tx)
    cores_go_by_round(before, after, edit tx)
    disposals_end_rounds(before, after, edit tx)

    // `invariants` would refuse a change that broke one of these, and no mutation ever tries to.
    // Keep them here: the proofs above only reach the mutations if this function has one too.
    if not tx.skips_proof {
      proved require if before.covers_every_formation() { after.covers_every_formation() }
      proved require if before.counts_every_vote() { after.counts_every_vote() }
    }
  }

  // These hold of all the rows, so a new release also tests them on the rows that it starts with.
  fn invariants(before: State, after: State, edit checks: saved_state.Checks) {
    // rules/votes.stet
    totals_are_votes(before, after, edit checks)

    // rules/catalog.stet
    has_examples = formations_have_examples(before, after, edit checks)

    // That check is enough at a start, so the proof in `rules` has a covered library to begin from.
    proved require if before.covers_every_formation() and has_examples and checks.have_passed() {
      after.covers_every_formation()
    }
  }
}

fn is_by_curator(tx: saved_state.Tx) -> Bool { tx.role >= Role.curator.rank() }
