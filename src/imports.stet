// The latest import, and undoing it.
import calls { Seen }
import server/backend { Tx, User }
import ./access
import ./catalog
import ./formations { keep_record }
import ./state { Import, State }

// `cores` is how many of its cores are still listed.
pub data LatestImport { number: Int, imported_at: Moment, cores: Int }

// There's none once all of its cores have been removed, whether one by one or by an undo.
export query latest(user: User, db: State) -> LatestImport? {
  access.permit(user.role, :edit_catalog)
  number = db.imports.size()
  record = try db.imports.get(number)
  cores = still_listed(db, record).size
  if cores == 0 { return none }
  LatestImport { number, imported_at: record.imported_at, cores }
}

fn still_listed(db: State, record: Import) -> List<Text> {
  record.core_ids.filter(id => db.cores.has(id))
}

pub data Losses { cores: Int, votes: Int, remarks: Int }

// What an undo would remove now. It's refused if the undo would be, so that nobody is asked in
// vain.
export query preview_undo(user: User, db: State, number: Int) -> Losses {
  access.permit(user.role, :edit_catalog)
  if number != db.imports.size() { fail calls.invalid(is_not_latest) }
  core_ids = cores_to_remove(db, number)
  _ = formations_to_remove(db, core_ids)
  Losses {
    cores: core_ids.size,
    votes: core_ids.map(id => db.tally(id)).sum(tally => tally.keep + tally.release),
    remarks: core_ids.sum(id => db.remarks.count_under(id)),
  }
}

// Only the import's number has to be as it was seen, so votes and remarks that came later go too.
export mutation undo(edit db: State, edit tx: Tx, seen_number: Seen<Int>) {
  access.permit(tx.role, :edit_catalog)
  seen_number.check_unchanged(db.imports.size(), message: is_not_latest)
  core_ids = cores_to_remove(db, seen_number.value)
  leaving = formations_to_remove(db, core_ids)

  for id in core_ids { catalog.unlist(edit db, id) }
  for id, last_core in leaving {
    keep_record(edit db, tx, id, :removed_with(last_core))
    db.formations.remove(id)
  }
}

const is_not_latest = "Nothing was removed, since there has been another import."

fn cores_to_remove(db: State, number: Int) -> List<Text> {
  core_ids = db.imports.get(number).map(record => still_listed(db, record)) else []
  if core_ids.is_empty() {
    fail calls.invalid("There's nothing to undo, since none of that import's cores is listed.")
  }

  for id in core_ids {
    core = access.core(db, id)
    if core.disposal is not none {
      fail calls.invalid("This import can't be undone, since {core.name} has been disposed of.")
    }
  }

  core_ids
}

// The ids of the formations that only these cores pass through, each with its last core's name.
fn formations_to_remove(db: State, core_ids: [Text]) -> Map<Text, Text> {
  going = Set.of(core_ids)
  others = db.cores.all().to_list().filter(((id, _)) => not going.has(id)).map(((_, core)) => core)
  named = Set.of(others.flat_map(core => core.formations))
  held = Set.of(others.filter(core => core.disposal is none).flat_map(core => core.formations))

  var leaving = Map<Text, Text>()
  for core_id in core_ids {
    core = access.core(db, core_id)
    for id in core.formations {
      if held.has(id) { continue }
      if named.has(id) {
        fail calls.invalid(
          "This import can't be undone, since it has the last core of {db.formation(id).name}. The others have been disposed of."
        )
      }

      leaving[id] = core.name
    }
  }

  leaving
}
