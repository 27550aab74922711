// Listing, correcting and removing cores. formations.stet and imports.stet have the rest of the
// curator's changes to the catalog.
import calls { Edit, Seen }
import extra/text_order
import server/backend { Tx, User }
import ../share/values { CoreDetails, FormationName, core_key, is_same_core, name_key }
import ../share/votes { Choice, Tally }
import ./access
import ./cores
import ./cores { CoreRow }
import ./formations { find_or_add_formation, remove_formations, unused_formations }
import ./imports
import ./state { Core, State }

// The names that a core's form suggests.
export query formation_names(user: User, db: State) -> List<Text> {
  access.permit(user.role, :edit_catalog)
  var names = db.formations.all().map(row => Text(row.value().name))
  text_order.sort_by(edit names, name => name)
  names
}

// Returns the new core's id.
export mutation add(edit db: State, edit tx: Tx, details: CoreDetails) -> Text {
  claim if succeeds and (old db).covers_every_formation() { db.covers_every_formation() }
  claim db.is_edit_of(old db) and db.has_every_core_of(old db)

  access.permit(tx.role, :edit_catalog)
  id = tx.new_id()
  core = prepare_core(edit db, edit tx, id, details)
  db.cores.insert(id, core)
  id
}

// Returns how many cores were added. It's exported here since a call's address comes from its file.
export mutation import_cores(edit db: State, edit tx: Tx, text: Text) -> Int {
  // An undo goes by this record, so it has to have every core that was added.
  claim if succeeds {
    db.imports.row((old db).imports.size() + 1) is some(record)
      and db.has_gained(old db, record.core_ids)
  }

  access.permit(tx.role, :edit_catalog)
  imports.add_sheet(edit db, edit tx, text)
}

// `warned_of` has the ids of the formations that the form said would lose their only core.
export mutation update(
  edit db: State,
  edit tx: Tx,
  id: Text,
  warned_of: List<Text>,
  change: Edit<CoreDetails>,
) -> CoreDetails {
  claim if succeeds { db.has_lost_only(old db, warned_of) }
  claim if succeeds and (old db).counts_every_vote() { db.counts_every_vote() }
  claim if succeeds and (old db).covers_every_formation() { db.covers_every_formation() }
  claim db.is_edit_of(old db)

  access.permit(tx.role, :edit_catalog)
  saved = access.shelved_core(db, id)
  var core = prepare_core(edit db, edit tx, id, change.over(details_of(db, saved)))
  core.votes_cleared_at = saved.votes_cleared_at
  if not is_same_core(saved.name, saved.formations, core.name, core.formations) {
    if db.tally(id) != Tally {} { core.votes_cleared_at = tx.now }
    remove_votes(edit db, id)
  }

  db.cores.put(id, core)
  leaving = unused_formations(db, saved.formations, warned_of, :taken_off(saved.name))
  remove_formations(edit db, tx, leaving)
  details_of(db, access.core(db, id))
}

// This is for a core that was listed by mistake, and isn't a disposal.
export mutation remove(user: User, edit db: State, edit tx: Tx, seen: Seen<CoreRow>) {
  claim if succeeds and (old db).counts_every_vote() { db.counts_every_vote() }
  claim if succeeds and (old db).covers_every_formation() { db.covers_every_formation() }
  claim db.is_edit_of(old db)

  access.permit(tx.role, :edit_catalog)
  id = seen.value.id
  saved = access.shelved_core(db, id)
  seen.check_unchanged(cores.one(user, db, id).row)
  unlist(edit db, id)
  warned_of = seen.value.layers.filter(layer => layer.has_one_example()).map(layer => layer.id)
  leaving = unused_formations(db, saved.formations, warned_of, :removed_with(saved.name))
  remove_formations(edit db, tx, leaving)
}

// Removes a core with all that's its own. The caller sees to its formations.
pub fn unlist(edit db: State, id: Text) {
  claim db.has_unlisted(old db, [id]) and db.is_edit_of(old db)
  claim if (old db).counts_every_vote() { db.counts_every_vote() }

  db.cores.remove(id)
  if db.is_shortlisted(id) { db.shortlists.remove((db.round_number(), id)) }
  remove_votes(edit db, id)
  _ = db.remarks.remove_range(:under(id))
}

// A proof can't follow a total through `remove_range`, so this removes the votes one by one.
fn remove_votes(edit db: State, core_id: Text) {
  claim if (old db).counts_every_vote() { db.counts_every_vote() }
  claim every key: (Text, Text) {
    if key.0 == core_id {
      db.votes.row(key) is none
    } else {
      identical(db.votes.row(key), (old db).votes.row(key))
    }
  }

  db.totals.remove(core_id)
  keys = db.votes.keys_in(:under(core_id))
  for done, key in keys {
    invariant if (old db).files_every_vote() {
      db.files_every_vote() and every id: Text {
        every choice: Choice {
          id == core_id or db.votes_for(id, choice) == (old db).votes_for(id, choice)
        }
      }
    }

    invariant every i in 0..done { db.votes.row(keys[i]) is none }
    invariant every other: (Text, Text) {
      (other.0 == core_id and db.votes.row(other) is none)
        or identical(db.votes.row(other), (old db).votes.row(other))
    }

    db.votes.remove(key)
  }

  prove every key: (Text, Text) { key.0 != core_id or db.votes.row(key) is none }
  prove if (old db).files_every_vote() {
    every choice: Choice { db.votes_for(core_id, choice) == 0 }
  }
}

pub fn details_of(db: State, core: Core) -> CoreDetails {
  Core { name, locality, boxes, notes, .. } = core
  formations: List<FormationName> = core.formations.map(id => db.formation(id).name)
  CoreDetails { name, locality, boxes, formations, notes }
}

// Returns the row to save under `id`, once it has added any formations that are new.
fn prepare_core(edit db: State, edit tx: Tx, id: Str, details: CoreDetails) -> Core {
  claim db.is_edit_of(old db) and db.has_every_formation_of(old db)
  claim if succeeds {
    result.disposal is none and every formation_id: Text {
      db.has_formation(formation_id)
        == ((old db).has_formation(formation_id) or result.formations.has(formation_id))
    }
  }

  CoreDetails { name, locality, boxes, notes, .. } = details
  if db.cores.get(id)?.name != name { check_name(db, id, name) }

  var formations = List<Text>()
  for formation_name in details.formations {
    invariant db.has_every_formation_of(old db)
    invariant every formation_id: Text {
      db.has_formation(formation_id)
        == ((old db).has_formation(formation_id) or formations.has(formation_id))
    }

    formation_id = find_or_add_formation(edit db, edit tx, formation_name)
    if not formations.has(formation_id) { formations.push(formation_id) }
  }

  Core { name, locality, boxes, formations, notes }
}

fn check_name(db: State, id: Str, name: Str) {
  key = core_key(name)
  if key.is_empty() {
    fail calls.invalid("A core's name needs a letter or a digit.", field: "name")
  }

  // A core that was saved with a match may still be respelled, if the two can be told apart.
  matches = db.cores.all_with_key(it => it.name, key).to_list()
  is_respelling = matches.any(((other_id, _)) => other_id == id)
  for (other_id, other) in matches {
    if other_id != id and (not is_respelling or name_key(other.name) == name_key(name)) {
      fail calls.invalid("There's already a core called {other.name}.", field: "name")
    }
  }
}
