// Importing a sheet of cores, and undoing the latest import.
import calls { Seen }
import server/backend { Tx, User }
import ./access
import ./catalog
import ./formations { find_formation, remove_formations }
import ./roles { Role }
import ./spreadsheet { Mistake }
import ./state { Fate, Import, State }

const max_import_bytes = 500_000  // Everyone else's changes wait while an import is saved.

// Returns how many cores were added. The caller sees to who may do this.
pub fn add_sheet(edit db: State, edit tx: Tx, text: Str) -> Int {
  if text.size > max_import_bytes {
    fail calls.invalid("That's over 500 KB. Import it in parts.")
  }

  rows = spreadsheet.read(text) catch mistake { fail not_imported(mistake) }
  var core_ids = List<Text>()
  for row in rows {
    invariant db.is_edit_of(old db) and db.has_every_core_of(old db)
    invariant if (old db).covers_every_formation() { db.covers_every_formation() }
    invariant db.has_gained(old db, core_ids)

    spreadsheet.check_new_formations(row, name => find_formation(db, name) is none) catch mistake {
      fail not_imported(mistake)
    }

    id = catalog.add(edit db, edit tx, row.core) catch calls.CallError(refusal) {
      fail not_imported(Mistake { line: row.line, reason: refusal.message })
    }

    core_ids.push(id)
  }

  db.imports.insert(db.imports.size() + 1, Import { imported_at: tx.now, core_ids })
  rows.size
}

fn not_imported(mistake: Mistake) -> calls.CallError {
  calls.invalid("Nothing was imported. Line {mistake.line}: {mistake.reason}")
}

// ## Undoing

// `cores` is how many of its cores are still listed.
pub data LatestImport { number: Int, imported_at: Moment, cores: Int }

// There's none once all of its cores have been removed, whether one by one or by an undo.
export query latest(user: User, db: State) -> LatestImport? {
  spec own = db.cores_from(db.imports.size())
  claim if succeeds {
    if result is some(offer) {
      offer.number == db.imports.size() and offer.cores == own.size and own.size > 0
    } else {
      own.is_empty()
    }
  }

  access.permit(user.role, :edit_catalog)
  number = db.imports.size()
  record = try db.imports.get(number)
  cores = still_listed(db, record).size
  if cores == 0 { return none }
  LatestImport { number, imported_at: record.imported_at, cores }
}

fn still_listed(db: State, record: Import) -> List<Text> {
  record.core_ids.filter(id => db.cores.has(id))
}

pub data Losses { cores: Int, votes: Int, remarks: Int }

// What an undo would remove now. It's refused if the undo would be, so that nobody is asked in
// vain.
export query preview_undo(user: User, db: State, number: Int) -> Losses {
  access.permit(user.role, :edit_catalog)
  if number != db.imports.size() { fail calls.invalid(is_not_latest) }
  core_ids = cores_to_remove(db, number)
  _ = formations_to_remove(db, core_ids)
  Losses {
    cores: core_ids.size,
    votes: core_ids.map(id => db.tally(id)).sum(tally => tally.keep + tally.release),
    remarks: core_ids.sum(id => db.remarks.count_under(id)),
  }
}

// Only the import's number has to be as it was seen, so votes and remarks that came later go too.
export mutation undo(edit db: State, edit tx: Tx, seen_number: Seen<Int>) {
  spec own = (old db).cores_from(seen_number.value)
  spec is_due = old tx.role >= Role.curator.rank()
    and seen_number.value == (old db).imports.size()
    and not own.is_empty()
    and (every id in own { (old db).is_shelved(id) })
    and every id: Text { not (old db).are_last_of(own, id) }
  claim succeeds == is_due
  claim if fails { identical(db, old db) }
  claim if succeeds { db.has_unlisted(old db, own) and db.target == old db.target }
  claim if succeeds {
    every id: Text {
      if (old db).any_through(own, id) and not (old db).has_other_core(own, id) {
        not db.has_formation(id)
      } else {
        identical(db.formations.row(id), (old db).formations.row(id))
      }
    }
  }

  claim if succeeds and (old db).counts_every_vote() { db.counts_every_vote() }
  claim if succeeds and (old db).covers_every_formation() { db.covers_every_formation() }
  claim db.is_edit_of(old db)

  access.permit(tx.role, :edit_catalog)
  seen_number.check_unchanged(db.imports.size(), message: is_not_latest)
  core_ids = cores_to_remove(db, seen_number.value)
  leaving = formations_to_remove(db, core_ids)
  remove_cores(edit db, core_ids)
  remove_formations(edit db, tx, leaving)
}

const is_not_latest = "Nothing was removed, since there has been another import."

fn cores_to_remove(db: State, number: Int) -> List<Text> {
  spec own = db.cores_from(number)
  claim succeeds == (not own.is_empty() and every id in own { db.is_shelved(id) })
  claim if succeeds { result == own }

  core_ids = db.imports.get(number).map(record => still_listed(db, record)) else []
  if core_ids.is_empty() {
    fail calls.invalid("There's nothing to undo, since none of that import's cores is listed.")
  }

  for id in core_ids {
    core = access.core(db, id)
    if core.disposal is not none {
      fail calls.invalid("This import can't be undone, since {core.name} has been disposed of.")
    }
  }

  core_ids
}

// The ids of the formations that only these cores pass through, each as going with its last core.
fn formations_to_remove(db: State, core_ids: [Text]) -> Map<Text, Fate> {
  claim succeeds == every id: Text { not db.are_last_of(core_ids, id) }
  claim if succeeds {
    every id: Text {
      result.has(id) == (db.any_through(core_ids, id) and not db.has_other_core(core_ids, id))
    }
  }

  claim if succeeds {
    every _, fate in result { fate is :removed_with(_) }
  }

  going = Set.of(core_ids)
  touched = last_core_names(db, core_ids)
  var leaving = Map<Text, Fate>()
  for id, last_core in touched {
    invariant every done: Text {
      is_done = touched.has(done) and not _rest.has(done)
      leaving.has(done) == (is_done and not db.has_other_core(core_ids, done))
        and not (is_done and db.are_last_of(core_ids, done))
    }

    invariant every _, fate in leaving { fate is :removed_with(_) }

    if are_all_cores_of(db, going, id) {
      leaving[id] = :removed_with(last_core)
    } else if are_all_examples_of(db, going, id) {
      prove db.are_last_of(core_ids, id)
      fail calls.invalid(
        "This import can't be undone, since it has the last core of {db.formation(id).name}. The others have been disposed of."
      )
    }
  }

  leaving
}

fn are_all_cores_of(db: State, core_ids: Set<Text>, formation_id: Text) -> Bool {
  claim result == every id: Text { core_ids.has(id) or not db.passes_through(id, formation_id) }

  db.cores.all_with_key(it => it.formation, formation_id).keys().all(id => core_ids.has(id))
}

fn are_all_examples_of(db: State, core_ids: Set<Text>, formation_id: Text) -> Bool {
  claim result == every id: Text {
    core_ids.has(id) or not (db.is_shelved(id) and db.passes_through(id, formation_id))
  }

  db.cores.all_with_key(it => it.example, formation_id).keys().all(id => core_ids.has(id))
}

// For each formation that these cores pass through, the name of the last that does.
fn last_core_names(db: State, core_ids: [Text]) -> Map<Text, Text> {
  claim every id: Text { result.has(id) == db.any_through(core_ids, id) }

  var names = Map<Text, Text>()
  for done, core_id in core_ids {
    invariant every id: Text { names.has(id) == db.any_through(core_ids[..done], id) }

    core = db.cores.get(core_id) else panic("these cores are listed")
    for id in core.formations { names[id] = core.name }
  }

  names
}

fn remove_cores(edit db: State, ids: [Text]) {
  claim db.has_unlisted(old db, ids) and db.is_edit_of(old db)
  claim if (old db).counts_every_vote() { db.counts_every_vote() }

  for done, id in ids {
    invariant db.has_unlisted(old db, ids[..done]) and db.is_edit_of(old db)
    invariant if (old db).counts_every_vote() { db.counts_every_vote() }

    catalog.unlist(edit db, id)
  }
}
