// The formations: how well the shelves cover each, how they come and go, and the record of that.
import calls { Edit }
import fields
import extra/text_order
import server/backend { Tx, User }
import ../share/geology { Period, Rock }
import ../share/values { FormationName, formation_meant, name_key }
import ./access
import ./account
import ./planner
import ./state { Fate, Formation, FormationRecord, State }

pub data Description { name: FormationName, rock: Rock, period: Period }

// `held` counts its cores on the shelves, and `left` those that the proposed list would leave.
pub data Coverage { key id: Text, about: Description, held: Int, left: Int }

pub Description is fields.Fields
pub Coverage is fields.Fields

const nothing_visible = "A formation's name needs something visible."

export query list(_: User, db: State) -> List<Coverage> {
  going = Set.of(planner.taken_ids(db.plan()))
  var rows = db.formations.all().map(row => {
    core_ids = db.cores.all_with_key(it => it.example, row.key()).keys()
    left = core_ids.count(id => not going.has(id))
    Coverage { id: row.key(), about: description(row.value()), held: core_ids.size, left }
  })

  text_order.sort_by(edit rows, row => row.about.name)
  rows
}

export mutation describe(
  edit db: State,
  edit tx: Tx,
  id: Text,
  change: Edit<Description>,
) -> Description {
  access.permit(tx.role, :edit_catalog)
  saved = db.formations.get(id) else fail calls.not_found("That formation isn't in the catalog.")
  Description { name, rock, period } = change.over(description(saved))
  if name != saved.name {
    check_name(db, id, name)
    keep_record(edit db, tx, id, :renamed(name))
  }

  db.formations.put(id, Formation { name, rock, period })
  Description { name, rock, period }
}

fn check_name(db: State, id: Str, name: Str) {
  key = name_key(name)
  if key.is_empty() { fail calls.invalid(nothing_visible, field: "name") }
  for (other_id, other) in db.formations.all_with_key(it => it.name, key).to_list() {
    if other_id != id {
      fail calls.invalid("There's already a formation called {other.name}.", field: "name")
    }
  }
}

fn description(saved: Formation) -> Description {
  Description { name: saved.name, rock: saved.rock, period: saved.period }
}

// ## Coming and going with the cores that name them

// Returns the id of the formation that a name stands for, if the catalog has it.
pub fn find_formation(db: State, name: Str) -> Text? {
  matches = db.formations.all_with_key(it => it.name, name_key(name)).to_list()
  meant = formation_meant(name, matches.map(((_, known)) => Text(known.name)))
  (id, _) = try matches.first_where(((_, known)) => meant == Text(known.name))
  id
}

pub fn find_or_add_formation(edit db: State, edit tx: Tx, name: FormationName) -> Text {
  if find_formation(db, name) is some(known_id) { return known_id }
  if name_key(name).is_empty() { fail calls.invalid(nothing_visible, field: "formations") }
  id = tx.new_id()
  db.formations.insert(id, Formation { name, rock: geology.guess_rock(name) })
  id
}

// Which of a core's old formations have to leave, now that it has been corrected or removed. One
// that no core names any longer was listed by mistake. But if one of its cores has been disposed
// of, that was on the promise that another would stay.
pub fn unused_formations(db: State, ids: [Text], warned_of: [Text], fate: Fate) -> Map<Text, Fate> {
  claim if succeeds {
    every id: Text {
      if ids.has(id) and not db.has_example(id) {
        result.get(id) == fate and warned_of.has(id) and not db.has_any_core(id)
      } else {
        not result.has(id)
      }
    }
  }

  var leaving = Map<Text, Fate>()
  for id in ids {
    if db.examples_of(id) > 0 { continue }
    name = db.formation(id).name
    if db.is_named(id) {
      fail calls.invalid(
        "This has to stay as the last core of {name}, since the others have been disposed of."
      )
    }

    if not warned_of.has(id) {
      fail calls.invalid(
        "Nothing was saved, since this is now the only core of {name}. Read the warning, and save again if you're sure."
      )
    }

    leaving[id] = fate
  }

  leaving
}

// This is the only way that a formation leaves the catalog.
pub fn remove_formations(edit db: State, tx: Tx, leaving: Map<Text, Fate>) {
  claim db.is_edit_of(old db) and db.revision == (old db).revision
  claim every id: Text {
    identical(
      db.formations.row(id),
      if leaving.has(id) { none } else { (old db).formations.row(id) },
    )
  }

  claim every key: (Int, Text) {
    if key.0 == db.revision and leaving.get(key.1) is some(fate) {
      db.records_loss(old db, key.1, tx.user_id, tx.now, fate)
    } else {
      identical(db.formation_records.row(key), (old db).formation_records.row(key))
    }
  }

  for id, its_fate in leaving {
    invariant db.is_edit_of(old db) and db.revision == (old db).revision
    invariant every other: Text {
      is_done = leaving.has(other) and not _rest.has(other)
      identical(
        db.formations.row(other),
        if is_done { none } else { (old db).formations.row(other) },
      )
    }

    invariant every key: (Int, Text) {
      if key.0 == db.revision and not _rest.has(key.1) and leaving.get(key.1) is some(fate) {
        db.records_loss(old db, key.1, tx.user_id, tx.now, fate)
      } else {
        identical(db.formation_records.row(key), (old db).formation_records.row(key))
      }
    }

    keep_record(edit db, tx, id, its_fate)
    db.formations.remove(id)
  }
}

// ## The record of formations that have left or been renamed

pub data ShownRecord { key id: Text, made_at: Moment, curator: Text, formation: Text, fate: Fate }

pub ShownRecord is fields.Fields

// The newest comes first.
export query records(_: User, db: State) -> List<ShownRecord> {
  db.formation_records.all().reversed().map(row => {
    (revision, formation_id) = row.key()
    FormationRecord { curator_id, made_at, formation, fate } = row.value()
    curator = account.name_of(db, curator_id)
    ShownRecord { id: "{revision} {formation_id}", made_at, curator, formation, fate }
  })
}

// Call this while the formation still has its old name.
fn keep_record(edit db: State, tx: Tx, formation_id: Str, fate: Fate) {
  formation = db.formation(formation_id).name
  record = FormationRecord { curator_id: tx.user_id, made_at: tx.now, formation, fate }
  db.formation_records.insert((db.revision, formation_id), record)
}
