// The formations, and how well the shelves cover each.
import calls { Edit }
import fields
import extra/text_order
import server/backend { Tx, User }
import ../share/geology { Period, Rock }
import ../share/values { FormationName, name_key }
import ./access
import ./planner
import ./state { Formation, State }

pub data Description { name: FormationName, rock: Rock, period: Period }

// `held` counts its cores on the shelves, and `left` those that the proposed list would leave.
pub data Coverage { key id: Text, about: Description, held: Int, left: Int }

pub Description is fields.Fields
pub Coverage is fields.Fields

export query list(_: User, db: State) -> List<Coverage> {
  going = Set.of(planner.taken_ids(db.plan()))
  var rows = db.formations.all().map(row => {
    core_ids = db.cores.all_with_key(it => it.example, row.key()).keys()
    left = core_ids.count(id => not going.has(id))
    Coverage { id: row.key(), about: description(row.value()), held: core_ids.size, left }
  })

  text_order.sort_by(edit rows, row => row.about.name)
  rows
}

export mutation describe(
  edit db: State,
  edit tx: Tx,
  id: Text,
  change: Edit<Description>,
) -> Description {
  access.permit(tx.role, :edit_catalog)
  saved = db.formations.get(id) else fail calls.not_found("That formation isn't in the catalog.")
  Description { name, rock, period } = change.over(description(saved))
  if db.formations.find(it => it.name, name_key(name)) is some((other_id, other))
      and other_id != id {
    fail calls.invalid("There's already a formation called {other.name}.", field: "name")
  }

  db.formations.put(id, Formation { name, rock, period })
  Description { name, rock, period }
}

fn description(saved: Formation) -> Description {
  Description { name: saved.name, rock: saved.rock, period: saved.period }
}
