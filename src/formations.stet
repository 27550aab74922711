// The formations, and how well the shelves cover each.
import calls { Edit }
import fields
import extra/text_order
import server/backend { Tx, User }
import ../share/geology { Period, Rock }
import ../share/values { FormationName, name_key }
import ./access
import ./planner
import ./state { Formation, State }

pub data Description { name: FormationName, rock: Rock, period: Period }

// `held` counts its cores on the shelves, and `left` those that the proposed list would leave.
pub data Coverage { key id: Text, about: Description, held: Int, left: Int }

pub Description is fields.Fields
pub Coverage is fields.Fields

pub const nothing_visible = "A formation's name needs something visible."

export query list(_: User, db: State) -> List<Coverage> {
  going = Set.of(planner.taken_ids(db.plan()))
  var rows = db.formations.all().map(row => {
    core_ids = db.cores.all_with_key(it => it.example, row.key()).keys()
    left = core_ids.count(id => not going.has(id))
    Coverage { id: row.key(), about: description(row.value()), held: core_ids.size, left }
  })

  text_order.sort_by(edit rows, row => row.about.name)
  rows
}

export mutation describe(
  edit db: State,
  edit tx: Tx,
  id: Text,
  change: Edit<Description>,
) -> Description {
  access.permit(tx.role, :edit_catalog)
  saved = db.formations.get(id) else fail calls.not_found("That formation isn't in the catalog.")
  Description { name, rock, period } = change.over(description(saved))
  if name != saved.name { check_name(db, id, name) }
  db.formations.put(id, Formation { name, rock, period })
  Description { name, rock, period }
}

fn check_name(db: State, id: Str, name: Str) {
  key = name_key(name)
  if key.is_empty() { fail calls.invalid(nothing_visible, field: "name") }
  for (other_id, other) in db.formations.all_with_key(it => it.name, key).to_list() {
    if other_id != id {
      fail calls.invalid("There's already a formation called {other.name}.", field: "name")
    }
  }
}

fn description(saved: Formation) -> Description {
  Description { name: saved.name, rock: saved.rock, period: saved.period }
}
