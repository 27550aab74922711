// The formations in a core, as the page draws them.
import ../share/geology { Layer }
import ./state { State }

pub fn of(db: State, formation_ids: [Text]) -> List<Layer> {
  formation_ids.map(id => {
    state.Formation { name, rock, period } = db.formation(id)
    Layer { id, name, rock, period, examples: db.examples_of(id) }
  })
}
