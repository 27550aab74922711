// The curator's changes to the catalog of cores.
import calls
import server/backend { Tx }
import ../share/geology
import ../share/values { CoreDetails, FormationName, name_key }
import ./access
import ./state { Core, Formation, State }

// Returns the new core's id.
export mutation add(edit db: State, edit tx: Tx, details: CoreDetails) -> Text {
  access.permit(tx.role, :edit_catalog)
  id = tx.new_id()
  save_core(edit db, edit tx, id, details)
  id
}

pub fn details_of(db: State, core: Core) -> CoreDetails {
  Core { name, locality, boxes, notes, .. } = core
  formations: List<FormationName> = core.formations.map(id => db.formation(id).name)
  CoreDetails { name, locality, boxes, formations, notes }
}

fn save_core(edit db: State, edit tx: Tx, id: Str, details: CoreDetails) {
  CoreDetails { name, locality, boxes, notes, .. } = details
  if db.cores.find(it => it.name, name_key(name)) is some((other_id, other)) and other_id != id {
    fail calls.invalid("There's already a core called {other.name}.", field: "name")
  }

  var formations = List<Text>()
  for formation_name in details.formations {
    formation_id = find_or_add_formation(edit db, edit tx, formation_name)
    if not formations.has(formation_id) { formations.push(formation_id) }
  }

  db.cores.put(id, Core { name, locality, boxes, formations, notes })
}

fn find_or_add_formation(edit db: State, edit tx: Tx, name: FormationName) -> Text {
  if db.formations.find(it => it.name, name_key(name)) is some((known_id, _)) { return known_id }
  id = tx.new_id()
  db.formations.insert(id, Formation { name, rock: geology.guess_rock(name) })
  id
}
