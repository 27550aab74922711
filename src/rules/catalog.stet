// The rules about cores, formations and imports.
part of state

fn only_curators_change_catalog(before: State, after: State, edit tx: saved_state.Tx) {
  same_catalog = after.cores.all_changes(before.cores, (_, _, _) => false)
    and after.formations.all_changes(before.formations, (_, _, _) => false)

  is_kept = tx.keeps_rule("only a curator changes the catalog", is_by_curator(tx) or same_catalog)
  proved require is_kept
}

fn new_core_and_formation_names_are_free(before: State, after: State, edit tx: saved_state.Tx) {
  has_free_names = after.cores.all_changes(before.cores, (_, old_core, new_core) => {
    name = new_core?.name else return true
    if old_core is some(was) and (was.name == name or core_key(was.name) == core_key(name)) {
      return true
    }

    after.cores.count_by(it => it.name, core_key(name)) == 1
  })
    and after.formations.all_new_values(
      before.formations,
      formation => formation.name,
      name => after.formations.count_by(it => it.name, name_key(name)) == 1,
    )

  tx.guard_rule("a new name doesn't match another", has_free_names)
}

// An undo removes the cores that this record names.
fn import_records_are_true(before: State, after: State, edit tx: saved_state.Tx) {
  names_own_cores = after.imports.all_changes(before.imports, (number, earlier, later) => {
    record = later else return false
    earlier is none
      and number == before.imports.size() + 1
      and record.imported_at == tx.now
      and record.core_ids.all(id => after.cores.has(id) and not before.cores.has(id))
  })

  is_kept = tx.keeps_rule(
    "an import's record names only cores that it added, and is never changed or lost",
    names_own_cores,
  )
  proved require is_kept
}

// ## The record of formations that have left or been renamed

fn formation_changes_are_recorded(before: State, after: State, edit tx: saved_state.Tx) {
  has_records = after.formations.all_changes(before.formations, (id, old_formation, formation) => {
    key = (before.revision, id)
    old_formation is none
      or formation?.name == old_formation?.name
      or (after.formation_records.has(key) and not before.formation_records.has(key))
  })

  is_kept = tx.keeps_rule("no formation leaves or is renamed without a record", has_records)
  proved require is_kept
}

fn formation_records_are_true(before: State, after: State, edit tx: saved_state.Tx) {
  only_adds_true_records = after.formation_records.all_changes(
    before.formation_records,
    ((changed_revision, id), earlier, later) => {
      record = later else return false
      earlier is none
        and changed_revision == before.revision
        and record.curator_id == tx.user_id
        and record.made_at == tx.now
        and tells_change(before, after, id, record)
    },
  )

  is_kept = tx.keeps_rule(
    "a formation's record is true, and is never changed or lost",
    only_adds_true_records,
  )
  proved require is_kept
}

fn tells_change(before: State, after: State, formation_id: Str, record: FormationRecord) -> Bool {
  was = before.formations.get(formation_id) else return false
  now = after.formations.get(formation_id)
  record.formation == was.name and match record.fate {
    :renamed(name) => now is some(renamed) and renamed.name == name and name != was.name
    :taken_off(_) | :removed_with(_) => now is none
  }
}

// ## Every formation has a core on the shelves

// Returns whether the check passed, which a proof needs.
fn formations_have_examples(before: State, after: State, edit checks: saved_state.Checks) -> Bool {
  // `keeps_examples` would count a formation's cores again for each one that comes or goes.
  is_bulk = after.disposals.size() != before.disposals.size()
    or (Int(after.cores.size()) - before.cores.size()).abs() > 1
  has_examples = if before.cores.size() == 0 or is_bulk {
    after.accounts_for_all()
  } else {
    keeps_examples(before, after)
  }

  checks.guard_rule("every formation has a core on the shelves", has_examples)
  has_examples
}

// Looks at each formation that has changed, and at those of each core that has.
fn keeps_examples(before: State, after: State) -> Bool {
  after.formations.all_changes(before.formations, (id, _, _) => after.is_accounted_for(id))
    and after.cores.all_changes(before.cores, (_, old_core, new_core) => {
      touched = (old_core?.formations else []) + (new_core?.formations else [])
      touched.all(id => after.is_accounted_for(id))
    })
}

// Looks at every row, so it's only used at a start, and for an import, an undo or a disposal.
fn State.accounts_for_all(self) -> Bool {
  claim if result { @covers_every_formation() }

  @formations.all().keys().all(id => @is_accounted_for(id))
    and @cores.all().values().all(core => core.formations.all(id => @formations.has(id)))
}

// A formation in the catalog needs an example, and one that isn't there can't be named by a core.
fn State.is_accounted_for(self, formation_id: Str) -> Bool {
  claim result == @is_covered(formation_id)

  if @formations.has(formation_id) {
    @examples_of(formation_id) > 0
  } else {
    not @is_named(formation_id)
  }
}
