// The proposed disposal list, which follows the votes as they stand, and the target that it's for.
import calls { Edit }
import fields
import server/backend { Tx, User }
import ../share/geology { Layer, Rock }
import ../share/values { Target }
import ../share/votes { Tally }
import ./access
import ./layers
import ./layers
import ./planner { Step }
import ./state { State }

// `freed` counts this core's boxes and those of the cores above it.
pub data TakenCore {
  key id: Text,
  name: Text,
  locality: Text,
  boxes: Int,
  freed: Int,
  tally: Tally,
  layers: List<Layer>,
}

pub TakenCore is fields.Fields

// A formation that a core is the last of. `taken_above` names its other cores, if it has any.
pub data Reason { key formation: Text, rock: Rock, taken_above: List<Text> }

pub data SparedCore { key id: Text, name: Text, boxes: Int, tally: Tally, reasons: List<Reason> }

// A shortlisted core with a release majority, which is short of the quorum.
pub data ThinCore { key id: Text, name: Text, boxes: Int, tally: Tally }

pub ThinCore is fields.Fields

pub data Proposal {
  revision: Int,
  target: Target,
  taken: List<TakenCore>,
  spared: List<SparedCore>,
  not_needed: Int,
  too_few_votes: List<ThinCore>,
}

export query current(_: User, db: State) -> Proposal {
  // The list that's sent is the plan for the revision that's sent with it.
  spec plan = db.plan()
  claim if succeeds {
    result.revision == db.revision
      and result.target == db.target
      and lists_all(db, planner.taken_ids(plan), result.taken)
      and explains(db, plan, result.spared)
  }

  claim if succeeds { sets_apart(db, result.too_few_votes) }

  steps = db.plan()
  Proposal {
    revision: db.revision,
    target: db.target,
    taken: taken_cores(db, planner.taken_ids(steps)),
    spared: spared_cores(db, steps),
    not_needed: steps.count(step => step.verdict is :not_needed),
    too_few_votes: thin_cores(db),
  }
}

fn thin_cores(db: State) -> List<ThinCore> {
  claim if succeeds { sets_apart(db, result) }

  shortlist = db.shortlists.keys_in(:under(db.round_number())).map(((_, id)) => id)
  ids = shortlist.filter(id => db.has_too_few_votes(id))
  prove every id: Text {
    shortlist.has(id) == (db.shortlists.row((db.rounds.size(), id)) is not none)
  }

  prove every id: Text { ids.has(id) == db.is_short_of_quorum(id) }
  ids.map(id => {
    state.Core { name, boxes, .. } = access.core(db, id)
    ThinCore { id, name, boxes, tally: db.tally(id) }
  })
}

export mutation set_target(edit db: State, edit tx: Tx, boxes: Edit<Target>) -> Target {
  access.permit(tx.role, :set_target)
  db.target = boxes.over(db.target)
  db.target
}

pub fn taken_cores(db: State, ids: [Text]) -> List<TakenCore> {
  claim if succeeds { lists_all(db, ids, result) }

  var taken = List<TakenCore>(), freed = 0
  for at, id in ids {
    invariant taken.map(core => core.id) == ids[..at] and freed == db.boxes_in(ids[..at])
    invariant every i, core in taken { lists(db, ids[..i], core) }

    state.Core { name, locality, boxes, formations, .. } = access.core(db, id)
    freed += boxes
    tally = db.tally(id)
    taken.push(TakenCore {
      id,
      name,
      locality,
      boxes,
      freed,
      tally,
      layers: layers.of(db, formations),
    })
  }

  taken
}

pub fn spared_cores(db: State, steps: [Step]) -> List<SparedCore> {
  claim if succeeds { explains(db, steps, result) }
  claim if every step in steps { db.is_shelved(step.core.id) } { succeeds }

  taken_names = names_by_formation(db, steps.filter(step => step.verdict is :taken))
  steps.filter(step => step.verdict is :spared(_)).map(step => {
    planner.Holding { id, boxes, tally, .. } = step.core
    reasons = step.last_of().map(formation_id => reason(db, formation_id, taken_names))
    SparedCore { id, name: access.core(db, id).name, boxes, tally, reasons }
  })
}

fn names_by_formation(db: State, steps: [Step]) -> Map<Text, List<Text>> {
  claim if succeeds {
    every id: Text { (result.get(id) else []) == db.names_through(steps, id) }
  }

  claim if every step in steps { db.is_shelved(step.core.id) } { succeeds }

  var names = Map<Text, List<Text>>()
  for at, step in steps {
    invariant every id: Text { (names.get(id) else []) == db.names_through(steps[..at], id) }

    add_name(edit names, step.core.formations, access.core(db, step.core.id).name)
  }

  names
}

fn add_name(edit names: Map<Text, List<Text>>, formation_ids: Set<Text>, name: Text) {
  claim every id: Text {
    (names.get(id) else [])
      == ((old names).get(id) else []) + if formation_ids.has(id) { [name] } else { [] }
  }

  for id in formation_ids { names.get_or_insert(id, []).push(name) }
}

fn reason(db: State, formation_id: Str, taken_names: Map<Text, List<Text>>) -> Reason {
  state.Formation { name, rock, .. } = db.formation(formation_id)
  Reason { formation: name, rock, taken_above: taken_names.get(formation_id) else [] }
}

// ## What the claims mean

pub spec fn lists_all(db: State, ids: [Text], shown: [TakenCore]) -> Bool {
  shown.map(core => core.id) == ids and every i, core in shown { lists(db, ids[..i], core) }
}

// Whether a core is shown as it's saved, with a running total that counts the cores above it.
spec fn lists(db: State, above: [Text], shown: TakenCore) -> Bool {
  core = db.cores.row(shown.id) else return false
  shown.name == core.name
    and shown.locality == core.locality
    and shown.boxes == core.boxes
    and shown.freed == db.boxes_in(above) + core.boxes
    and db.has_votes(shown.id, shown.tally)
}

// Whether these are just the shortlisted cores that have a release majority but not the quorum.
spec fn sets_apart(db: State, shown: [ThinCore]) -> Bool {
  every id: Text {
    shown.map(core => core.id).has(id) == db.is_short_of_quorum(id)
  }
}

// Whether these are just the plan's spared cores, in order, each with its reasons.
pub spec fn explains(db: State, steps: [Step], shown: [SparedCore]) -> Bool {
  taken = steps.filter(step => step.verdict is :taken)
  spared = steps.filter(step => step.verdict is :spared(_))
  shown.size == spared.size and every i, step in spared { explains_one(db, taken, step, shown[i]) }
}

spec fn explains_one(db: State, taken: [Step], step: Step, shown: SparedCore) -> Bool {
  :spared(last_of) = step.verdict else return false
  shown.id == step.core.id
    and db.cores.row(shown.id)?.name == shown.name
    and shown.boxes == step.core.boxes
    and shown.tally == step.core.tally
    and shown.reasons.size == last_of.size
    and every i, id in last_of {
      db.formations.row(id) is some(formation)
        and shown.reasons[i].formation == formation.name
        and shown.reasons[i].rock == formation.rock
        and shown.reasons[i].taken_above == db.names_through(taken, id)
    }
}
