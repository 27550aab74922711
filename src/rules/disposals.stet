// The rules about the target, and about approving a list.
part of state

fn only_curators_set_target(before: State, after: State, edit tx: saved_state.Tx) {
  is_kept = tx.keeps_rule(
    "only a curator sets the target",
    is_by_curator(tx) or after.target == before.target,
  )
  proved require is_kept
}

fn only_curators_approve(before: State, after: State, edit tx: saved_state.Tx) {
  is_signed = after.disposals.all_new_values(
    before.disposals,
    it => it.curator_id,
    id => is_by_curator(tx) and id == tx.user_id,
  )

  is_kept = tx.keeps_rule("only a curator approves a disposal", is_signed)
  proved require is_kept
}

// ## Approval fails if anything has changed since the list was shown

fn list_changes_are_new_revisions(before: State, after: State, edit tx: saved_state.Tx) {
  is_counted = after.revision > before.revision
    or (after.revision == before.revision and has_same_list_inputs(before, after))

  is_kept = tx.keeps_rule("each change to the votes or the holdings is a new revision", is_counted)
  proved require is_kept

  // That rule and `add_to_change` share a helper, so this says the same without it.
  if not tx.skips_proof {
    proved require if after.revision == before.revision {
      after.has_same_votes_and_holdings(before)
    }
  }
}

fn has_same_list_inputs(before: State, after: State) -> Bool {
  after.cores.all_changes(before.cores, (_, _, _) => false)
    and after.formations.all_changes(before.formations, (_, _, _) => false)
    and after.votes.all_changes(before.votes, (_, _, _) => false)
    and after.target == before.target
    and after.round_number() == before.round_number()
    and after.current_round()?.quorum == before.current_round()?.quorum
    and after.shortlists.all_changes(before.shortlists, (_, _, _) => false)
}

fn only_latest_list_is_approved(before: State, after: State, edit tx: saved_state.Tx) {
  is_current = after.disposals.all_new_values(
    before.disposals,
    it => it.revision,
    seen => seen == before.revision,
  )

  is_kept = tx.keeps_rule("only the latest revision's list is approved", is_current)
  proved require is_kept
}

// ## What a disposal does

fn disposals_are_final(before: State, after: State, edit tx: saved_state.Tx) {
  is_final = after.disposals.all_old_rows(before.disposals, _ => false)
    and after.cores.all_old_rows(before.cores, core => core.disposal is none)
    and after.votes.all_changes(
      before.votes,
      ((id, _), _, _) => before.cores.get(id)?.disposal is none,
    )
    and after.totals.all_changes(
      before.totals,
      (id, _, _) => before.cores.get(id)?.disposal is none,
    )

  is_kept = tx.keeps_rule("a disposal is final", is_final)
  proved require is_kept
}

// A core goes just as it stood, since its disposal's record shows its row.
fn cores_go_by_majority(before: State, after: State, edit tx: saved_state.Tx) {
  next_number = before.disposals.size() + 1
  approved = Set.of(after.disposals.get(next_number)?.taken else [])
  had_majority = after.cores.all_changes(before.cores, (id, old_core, core) => {
    number = core?.disposal else return true
    shelved = old_core else return false
    totals = before.totals.get(id) else return false
    totals.release > totals.keep
      and core == Core { ..shelved, disposal: number }
      and number == next_number
      and approved.has(id)
  })

  is_kept = tx.keeps_rule("a core only goes with a release majority and an approval", had_majority)
  proved require is_kept
}

fn disposals_take_the_list(before: State, after: State, edit tx: saved_state.Tx) {
  follows_plan = after.disposals.all_changes(before.disposals, (number, _, disposal) => {
    taken = disposal?.taken else return false
    taken == planner.taken_ids(before.plan())
      and taken.all(id => after.cores.get(id)?.disposal == number)
  })

  is_kept = tx.keeps_rule("a disposal takes exactly the proposed list", follows_plan)
  proved require is_kept
}

fn disposals_record_the_list(before: State, after: State, edit tx: saved_state.Tx) {
  records_list = after.disposals.all_changes(before.disposals, (_, _, disposal) => {
    record = disposal else return false
    spared = before.plan().filter(step => step.verdict is :spared(_))
    record.target == before.target and before.are_copies(record.spared, spared)
  })

  is_kept =
    tx.keeps_rule("a disposal records the target and the spared cores of its list", records_list)
  proved require is_kept
}

// Finding each `taken_above` again would be slow, so that's left to the claim on `approve`.
fn State.are_copies(self, reprieves: [Reprieve], spared: [Step]) -> Bool {
  claim result
    == (reprieves.size == spared.size and every i, step in spared { @is_copy(reprieves[i], step) })

  if reprieves.size != spared.size { return false }
  for i, step in spared {
    if not @is_copy(reprieves[i], step) { return false }
  }

  true
}

fn State.is_copy(self, reprieve: Reprieve, step: Step) -> Bool {
  core = @cores.get(step.core.id) else return false
  :spared(formation_ids) = step.verdict else return false
  reprieve.core_id == step.core.id
    and reprieve.name == core.name
    and reprieve.boxes == core.boxes
    and reprieve.votes == (@totals.get(step.core.id) else Totals {})
    and reprieve.last_of.map(it => some((it.formation, it.rock)))
      == formation_ids.map(id => @formations.get(id).map(it => (Text(it.name), it.rock)))
}

fn disposals_lower_target(before: State, after: State, edit tx: saved_state.Tx) {
  lowers_target = after.disposals.all_changes(before.disposals, (_, _, disposal) => {
    taken = disposal?.taken else return false
    after.target == max(0, before.target - taken.sum(id => before.cores.get(id)?.boxes else 0))
  })

  is_kept = tx.keeps_rule("what a disposal doesn't free is still to go", lowers_target)
  proved require is_kept
}
