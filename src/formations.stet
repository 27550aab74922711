// The formations, and how well the shelves cover each.
import calls { Edit }
import fields
import extra/text_order
import server/backend { Tx, User }
import ../share/geology { Period, Rock }
import ../share/values { FormationName, name_key }
import ./access
import ./account
import ./planner
import ./state { Fate, Formation, FormationRecord, State }

pub data Description { name: FormationName, rock: Rock, period: Period }

// `held` counts its cores on the shelves, and `left` those that the proposed list would leave.
pub data Coverage { key id: Text, about: Description, held: Int, left: Int }

pub Description is fields.Fields
pub Coverage is fields.Fields

pub const nothing_visible = "A formation's name needs something visible."

export query list(_: User, db: State) -> List<Coverage> {
  going = Set.of(planner.taken_ids(db.plan()))
  var rows = db.formations.all().map(row => {
    core_ids = db.cores.all_with_key(it => it.example, row.key()).keys()
    left = core_ids.count(id => not going.has(id))
    Coverage { id: row.key(), about: description(row.value()), held: core_ids.size, left }
  })

  text_order.sort_by(edit rows, row => row.about.name)
  rows
}

export mutation describe(
  edit db: State,
  edit tx: Tx,
  id: Text,
  change: Edit<Description>,
) -> Description {
  access.permit(tx.role, :edit_catalog)
  saved = db.formations.get(id) else fail calls.not_found("That formation isn't in the catalog.")
  Description { name, rock, period } = change.over(description(saved))
  if name != saved.name {
    check_name(db, id, name)
    keep_record(edit db, tx, id, :renamed(name))
  }

  db.formations.put(id, Formation { name, rock, period })
  Description { name, rock, period }
}

fn check_name(db: State, id: Str, name: Str) {
  key = name_key(name)
  if key.is_empty() { fail calls.invalid(nothing_visible, field: "name") }
  for (other_id, other) in db.formations.all_with_key(it => it.name, key).to_list() {
    if other_id != id {
      fail calls.invalid("There's already a formation called {other.name}.", field: "name")
    }
  }
}

fn description(saved: Formation) -> Description {
  Description { name: saved.name, rock: saved.rock, period: saved.period }
}

// ## The record of formations that have left or been renamed

pub data ShownRecord { key id: Text, made_at: Moment, curator: Text, formation: Text, fate: Fate }

pub ShownRecord is fields.Fields

// The newest comes first.
export query records(_: User, db: State) -> List<ShownRecord> {
  db.formation_records.all().reversed().map(row => {
    (revision, formation_id) = row.key()
    FormationRecord { curator_id, made_at, formation, fate } = row.value()
    curator = account.name_of(db, curator_id)
    ShownRecord { id: "{revision} {formation_id}", made_at, curator, formation, fate }
  })
}

// Call this while the formation still has its old name.
pub fn keep_record(edit db: State, tx: Tx, formation_id: Str, fate: Fate) {
  formation = db.formation(formation_id).name
  record = FormationRecord { curator_id: tx.user_id, made_at: tx.now, formation, fate }
  db.formation_records.insert((db.revision, formation_id), record)
}
