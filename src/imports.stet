// The latest import, and undoing it.
import server/backend { User }
import ./access
import ./state { Import, State }

// `cores` is how many of its cores are still listed.
pub data LatestImport { number: Int, imported_at: Moment, cores: Int }

// There's none once all of its cores have been removed, whether one by one or by an undo.
export query latest(user: User, db: State) -> LatestImport? {
  access.permit(user.role, :edit_catalog)
  number = db.imports.size()
  record = try db.imports.get(number)
  cores = still_listed(db, record).size
  if cores == 0 { return none }
  LatestImport { number, imported_at: record.imported_at, cores }
}

fn still_listed(db: State, record: Import) -> List<Text> {
  record.core_ids.filter(id => db.cores.has(id))
}
