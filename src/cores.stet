// The list of cores.
import fields
import server/backend { User }
import ./state { State }

pub data CoreRow { key id: Text, name: Text, locality: Text, boxes: Int }

pub CoreRow is fields.Fields

export query list(_: User, db: State) -> List<CoreRow> {
  db.cores.all().map(row => {
    core = row.value()
    CoreRow { id: row.key(), name: core.name, locality: core.locality, boxes: core.boxes }
  })
}
