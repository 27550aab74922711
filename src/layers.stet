// The formations in a core, as the page draws them.
import fields
import ../share/geology { Period, Rock }
import ./state { State }

// `examples` is how many cores on the shelves pass through the formation.
pub data Layer { key id: Text, name: Text, rock: Rock, period: Period, examples: Int }

pub Layer is fields.Fields

pub fn of(db: State, formation_ids: [Text]) -> List<Layer> {
  formation_ids.map(id => {
    state.Formation { name, rock, period } = db.formation(id)
    Layer { id, name, rock, period, examples: db.examples_of(id) }
  })
}
