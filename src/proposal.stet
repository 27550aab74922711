// The proposed disposal list, which follows the votes as they stand, and the target that it's for.
import calls { Edit }
import fields
import server/backend { Tx, User }
import ../share/geology { Rock }
import ../share/values { Target }
import ../share/votes { Tally }
import ./access
import ./layers
import ./layers { Layer }
import ./planner { Step }
import ./state { State }

// `freed` counts this core's boxes and those of the cores above it.
pub data TakenCore {
  key id: Text,
  name: Text,
  locality: Text,
  boxes: Int,
  freed: Int,
  tally: Tally,
  layers: List<Layer>,
}

pub TakenCore is fields.Fields

// A formation that a core is the last of. `taken_above` names its other cores, if it has any.
pub data Reason { key formation: Text, rock: Rock, taken_above: List<Text> }

pub data SparedCore { key id: Text, name: Text, boxes: Int, tally: Tally, reasons: List<Reason> }

pub data Proposal {
  revision: Int,
  target: Target,
  taken: List<TakenCore>,
  spared: List<SparedCore>,
  not_needed: Int,
}

export query current(_: User, db: State) -> Proposal {
  steps = db.plan()
  Proposal {
    revision: db.revision,
    target: db.target,
    taken: taken_cores(db, planner.taken_ids(steps)),
    spared: spared_cores(db, steps),
    not_needed: steps.count(step => step.verdict is :not_needed),
  }
}

export mutation set_target(edit db: State, edit tx: Tx, boxes: Edit<Target>) -> Target {
  access.permit(tx.role, :set_target)
  db.target = boxes.over(db.target)
  db.target
}

pub fn taken_cores(db: State, ids: [Text]) -> List<TakenCore> {
  var taken = List<TakenCore>(), freed = 0
  for id in ids {
    state.Core { name, locality, boxes, formations, .. } = access.core(db, id)
    freed += boxes
    tally = db.tally(id)
    taken.push(TakenCore {
      id,
      name,
      locality,
      boxes,
      freed,
      tally,
      layers: layers.of(db, formations),
    })
  }

  taken
}

pub fn spared_cores(db: State, steps: [Step]) -> List<SparedCore> {
  var spared = List<SparedCore>(), taken_names = Map<Text, List<Text>>()  // by formation
  for step in steps {
    planner.Holding { id, boxes, formations, tally } = step.core
    name = access.core(db, id).name
    match step.verdict {
      :taken => {
        for formation_id in formations { taken_names.get_or_insert(formation_id, []).push(name) }
      }
      :spared(last_of) => {
        reasons = last_of.map(formation_id => reason(db, formation_id, taken_names))
        spared.push(SparedCore { id, name, boxes, tally, reasons })
      }
      :not_needed => {}
    }
  }

  spared
}

fn reason(db: State, formation_id: Str, taken_names: Map<Text, List<Text>>) -> Reason {
  state.Formation { name, rock, .. } = db.formation(formation_id)
  Reason { formation: name, rock, taken_above: taken_names.get(formation_id) else [] }
}
