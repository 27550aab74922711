// The rules that run after every change, whichever mutation made it. If one is broken, nothing is
// saved. Where `proved require` follows a rule, `stet prove` shows that no mutation can break it.
part of state

pub State is saved_state.Stored {
  keeps_members = true
  keeps_jobs = true
  staff_role = Role.curator.rank()  // An export that takes `Staff` is for curators.

  fn rules(before: State, after: State, edit tx: saved_state.Tx) {
    // A new table won't compile until it's listed here.
    State { names, cores } = after
    is_curator = tx.role >= Role.curator.rank()

    only_own_name = names.all_changes(before.names, (id, _, _) => id == tx.user_id)
    tx.guard_rule("only a curator sets someone else's name", is_curator or only_own_name)

    same_catalog = cores.all_changes(before.cores, (_, _, _) => false)
    kept_catalog = tx.keeps_rule("only a curator changes the catalog", is_curator or same_catalog)
    proved require kept_catalog
  }
}
