// What the claims about the library mean. These read the saved rows for themselves, and use no
// index, so a slip in the code can't change them too. The one helper that they share with the code
// is `name_key`, in `has_name_alone`.
part of state

// ## Cores and formations, as they're saved

pub spec fn State.is_shelved(self, id: Text) -> Bool {
  @cores.row(id) is some(core) and core.disposal is none
}

pub spec fn State.passes_through(self, id: Text, formation_id: Str) -> Bool {
  @cores.row(id) is some(core) and core.formations.has(formation_id)
}

pub spec fn State.has_formation(self, id: Str) -> Bool { @formations.row(id) is not none }

pub spec fn State.has_majority(self, id: Text) -> Bool {
  @totals.row(id) is some(totals) and totals.release > totals.keep
}

pub spec fn State.has_votes(self, id: Text, tally: Tally) -> Bool {
  totals = @totals.row(id) else Totals {}
  tally.keep == totals.keep and tally.release == totals.release
}

pub spec fn State.boxes_in(self, ids: [Text]) -> Int { ids.sum(id => @cores.row(id)?.boxes else 0) }

// The names of those steps' cores that pass through a formation.
pub spec fn State.names_through(self, steps: [Step], formation_id: Text) -> [Text] {
  steps
    .filter(step => step.core.formations.has(formation_id))
    .map(step => @cores.row(step.core.id)?.name else "")
}

// Whether this is a core on the shelves, with its own boxes, votes, formations and standing.
pub spec fn State.is_true_to_rows(self, holding: Holding) -> Bool {
  core = @cores.row(holding.id) else return false
  core.disposal is none
    and holding.boxes == core.boxes
    and @has_votes(holding.id, holding.tally)
    and holding.is_eligible == @meets_round(holding.id)
    and every id: Text { holding.formations.has(id) == core.formations.has(id) }
}

// ## People's names

// Whether someone has a name that nobody else's matches. Which names match is only tested.
pub spec fn State.has_name_alone(self, user_id: Text) -> Bool {
  name = @names.row(user_id) else return false
  every id: Text {
    if id != user_id and @names.row(id) is some(other) { name_key(other) != name_key(name) }
  }
}

// ## Rounds

// The quorum of the round that has opened and hasn't ended, if there is one.
pub spec fn State.running_quorum(self) -> Int? {
  round = @rounds.row(@rounds.size()) else return none
  if round.stage is :voting | :closed { some(round.quorum) } else { none }
}

pub spec fn State.is_voting(self, now: Moment) -> Bool {
  @rounds.row(@rounds.size()) is some(round) and round.stage is :voting and now < round.closes_at
}

pub spec fn State.is_in_round(self, id: Text) -> Bool {
  @running_quorum() is not none and @shortlists.row((@rounds.size(), id)) is not none
}

// Whether a core is on the current shortlist with the quorum, or else no round has ever opened.
pub spec fn State.meets_round(self, id: Text) -> Bool {
  if @rounds.size() == 0 { return true }
  quorum = @running_quorum() else return false
  @is_in_round(id) and @totals.row(id) is some(totals) and totals.release >= quorum
}

pub spec fn State.is_short_of_quorum(self, id: Text) -> Bool {
  @is_in_round(id) and @has_majority(id) and not @meets_round(id)
}

// ## How the catalog has changed

// Whether the catalog was reached by editing the other's. Only then can a rule see what changed.
pub spec fn State.is_edit_of(self, other: State) -> Bool {
  @cores.has_same_origin(other.cores) and @formations.has_same_origin(other.formations)
}

// Whether just these cores have been listed since `earlier`.
pub spec fn State.has_gained(self, earlier: State, ids: [Text]) -> Bool {
  every id: Text {
    ids.has(id) == (@cores.row(id) is not none and earlier.cores.row(id) is none)
  }
}

// Whether the other's cores are all still here, unchanged.
pub spec fn State.has_every_core_of(self, other: State) -> Bool {
  every id: Text {
    other.cores.row(id) is none or identical(@cores.row(id), other.cores.row(id))
  }
}

// Whether just these cores have been removed since `earlier`, with their votes, their remarks and
// their places on the current shortlist.
pub spec fn State.has_unlisted(self, earlier: State, ids: [Text]) -> Bool {
  (every id: Text {
    identical(@cores.row(id), if ids.has(id) { none } else { earlier.cores.row(id) })
  })
    and (every id: Text {
      identical(@totals.row(id), if ids.has(id) { none } else { earlier.totals.row(id) })
    })
    and (every key: (Text, Text) {
      identical(@votes.row(key), if ids.has(key.0) { none } else { earlier.votes.row(key) })
    })
    and (every key: (Text, Text) {
      identical(@remarks.row(key), if ids.has(key.0) { none } else { earlier.remarks.row(key) })
    })
    and every key: (Int, Text) {
      is_current = key.0 == earlier.rounds.size() and earlier.running_quorum() is not none
      @shortlists.row(key)
        == if is_current and ids.has(key.1) { none } else { earlier.shortlists.row(key) }
    }
}

pub spec fn State.has_every_formation_of(self, other: State) -> Bool {
  every id: Text {
    not other.has_formation(id) or identical(@formations.row(id), other.formations.row(id))
  }
}

// ## Formations that leave, and their records

// Whether every formation that has left the catalog since `earlier` is one of these.
pub spec fn State.has_lost_only(self, earlier: State, ids: [Text]) -> Bool {
  every id: Text {
    @has_formation(id) or not earlier.has_formation(id) or ids.has(id)
  }
}

// Whether a formation that `earlier` had has this new record.
pub spec fn State.records_loss(
  self,
  earlier: State,
  id: Text,
  curator_id: Text,
  made_at: Moment,
  fate: Fate,
) -> Bool {
  lost = earlier.formations.row(id) else return false
  record = FormationRecord { curator_id, made_at, formation: lost.name, fate }
  earlier.formation_records.row((@revision, id)) is none
    and identical(@formation_records.row((@revision, id)), some(record))
}

// ## Undoing an import

// The cores that an import added, and that are still listed.
pub spec fn State.cores_from(self, number: Int) -> [Text] {
  record = @imports.row(number) else return []
  record.core_ids.filter(id => @cores.row(id) is not none)
}

pub spec fn State.any_through(self, ids: [Text], formation_id: Text) -> Bool {
  any id in ids { @passes_through(id, formation_id) }
}

// This counts the cores that have gone too.
pub spec fn State.has_other_core(self, ids: [Text], formation_id: Text) -> Bool {
  any id: Text { not ids.has(id) and @passes_through(id, formation_id) }
}

pub spec fn State.has_other_example(self, ids: [Text], formation_id: Text) -> Bool {
  any id: Text {
    not ids.has(id) and @is_shelved(id) and @passes_through(id, formation_id)
  }
}

// Whether these cores are all that's left of a formation whose others have been disposed of.
pub spec fn State.are_last_of(self, ids: [Text], formation_id: Text) -> Bool {
  @any_through(ids, formation_id)
    and @has_other_core(ids, formation_id)
    and not @has_other_example(ids, formation_id)
}

// ## Every formation has a core on the shelves

pub spec fn State.covers_every_formation(self) -> Bool {
  every id: Text { @is_covered(id) }
}

pub proof fn new_library_is_covered() { claim State {}.covers_every_formation() }

// Without the `else`, a formation could be lost by dropping it from the catalog.
spec fn State.is_covered(self, id: Str) -> Bool {
  if @has_formation(id) { @has_example(id) } else { not @has_any_core(id) }
}

pub spec fn State.has_example(self, formation_id: Str) -> Bool {
  any id: Text { @is_shelved(id) and @passes_through(id, formation_id) }
}

// This counts the cores that have gone too.
pub spec fn State.has_any_core(self, formation_id: Str) -> Bool {
  any id: Text { @passes_through(id, formation_id) }
}

pub spec fn State.keeps_example(self, steps: [Step], formation_id: Str) -> Bool {
  any id: Text {
    @is_shelved(id) and @passes_through(id, formation_id) and not planner.takes(steps, id)
  }
}

// The core that the planner leaves is one of the saved rows.
proof fn finds_saved_example(db: State, shelves: [Holding], steps: [Step], formation_id: Text) {
  require db.has_example(formation_id)
  require every holding in shelves { db.is_true_to_rows(holding) }
  require every id: Text {
    if db.is_shelved(id) {
      any holding in shelves { holding.id == id }
    }
  }

  require every holding in shelves {
    every id in holding.formations { planner.leaves_example(shelves, steps, id) }
  }

  claim db.keeps_example(steps, formation_id)

  prove any holding in shelves { holding.formations.has(formation_id) }
  prove planner.leaves_example(shelves, steps, formation_id)

  if shelves.first_where(it => it.formations.has(formation_id) and not planner.takes(steps, it.id))
      is some(left) {
    prove db.is_shelved(left.id) and db.passes_through(left.id, formation_id)
  }
}

// ## A core's totals are its votes

pub spec fn State.counts_every_vote(self) -> Bool {
  @files_every_vote() and every id: Text {
    totals = @totals.row(id) else Totals {}
    totals.keep == @votes_for(id, :keep) and totals.release == @votes_for(id, :release)
  }
}

pub proof fn new_library_is_counted() { claim State {}.counts_every_vote() }

// A table has one row for each key, so nobody has two votes on a core.
pub spec fn State.files_every_vote(self) -> Bool {
  every key: (Text, Text) {
    if @votes.row(key) is some(vote) { vote.owner == key.1 and opened(vote)?.core_id == key.0 }
  }
}

pub spec fn State.votes_for(self, core_id: Text, choice: Choice) -> Int {
  @votes.sum(vote => if opened(vote) == Vote { core_id, choice } { 1 } else { 0 })
}

// A `choice` of none means that they have no vote on it.
pub spec fn State.has_vote(self, core_id: Text, voter_id: Text, choice: Choice?) -> Bool {
  vote = @votes.row((core_id, voter_id)) else return choice is none
  choice is some(chosen) and opened(vote) == Vote { core_id, choice: chosen }
}

spec fn opened(vote: Private<Vote>) -> Vote? { vote.read(private_rows.read_as(vote.owner)) }

// ## A revision has just one list

// Whether nothing that should hold up an approval differs between two libraries.
spec fn State.has_same_votes_and_holdings(self, other: State) -> Bool {
  @target == other.target
    and @rounds.size() == other.rounds.size()
    and @running_quorum() == other.running_quorum()
    and (every key: (Int, Text) { @shortlists.row(key) == other.shortlists.row(key) })
    and (every id: Text { identical(@cores.row(id), other.cores.row(id)) })
    and (every id: Text { identical(@formations.row(id), other.formations.row(id)) })
    and (every id: Text {
      (@totals.row(id) else Totals {}) == (other.totals.row(id) else Totals {})
    })
    and every key: (Text, Text) { @votes.row(key) == other.votes.row(key) }
}

// This stops being proved if the list comes to depend on something that isn't named above.
pub proof fn same_inputs_give_same_list(one: State, other: State) {
  require one.has_same_votes_and_holdings(other)
  claim identical(one.plan(), other.plan())

  prove identical(one.cores.entries(), other.cores.entries())
  prove identical(one.holdings(), other.holdings())
}
