// What the server saves. Rows are held in memory, and each change is synced to a log on disk before
// the reply is sent. rules.stet lists the rules that every change has to follow, and meaning.stet
// has the terms that the claims are made in.
part rules
part rules/people, rules/catalog, rules/disposals, rules/votes, rules/rounds
part meaning

import server/members
import server/private_rows { Private }
import server/saved_state
import server/store
import ../share/geology { Period, Rock }
import ../share/round_terms { CurrentRound, Phase, Place, Quorum }
import ../share/values {
  BoxCount, CoreName, FormationName, Locality, Notes, RemarkText, Target, core_key, name_key,
}
import ../share/votes { Choice, Tally }
import ./planner { Holding, Step }
import ./roles { Role }

pub type UserName = Text
  where not it.is_blank() and it.char_count() <= 100, "Enter a name of up to 100 characters."

pub data Formation { name: FormationName, rock: Rock = :other, period: Period = :undated }

// Neither this nor the cores' index of names is unique, since an earlier release told more names
// apart. A rule keeps any more from matching.
pub data FormationIndexes { name: store.Index<Text> }

pub FormationIndexes is store.Indexes<Text, Formation> {
  fn add_keys(edit self, _id: Text, formation: Formation) { @name.add(name_key(formation.name)) }
}

pub data Core {
  name: CoreName,
  locality: Locality = "",
  boxes: BoxCount,
  formations: List<Text>,  // These are ids, from the top of the core down.
  notes: Notes = "",
  disposal: Int? = none,  // A core that has gone stays in the catalog, with its disposal's number.
  votes_cleared_at: Moment? = none,  // when a correction last took any votes away
}

pub data CoreIndexes {
  name: store.Index<Text>,
  formation: store.Index<Text>,
  example: store.Index<Text>,
}

pub CoreIndexes is store.Indexes<Text, Core> {
  fn add_keys(edit self, _id: Text, core: Core) {
    claim every id: Text {
      @formation.has(id) == ((old @formation).has(id) or core.formations.has(id))
    }

    claim every id: Text {
      @example.has(id)
        == ((old @example).has(id) or (core.formations.has(id) and core.disposal is none))
    }

    @name.add(core_key(core.name))
    for formation_id in core.formations {
      @formation.add(formation_id)
      if core.disposal is none { @example.add(formation_id) }
    }
  }
}

pub data Vote { core_id: Text, choice: Choice }
pub data Totals { keep: Size = 0, release: Size = 0 }

pub data Remark { author_id: Text, text: RemarkText, written_at: Moment }

// An approved list. The cores that were taken never change again, so their ids are enough.
pub data Disposal {
  curator_id: Text,
  approved_at: Moment,
  revision: Int,
  target: Int,
  taken: List<Text>,
  spared: List<Reprieve> = [],
  round: Int? = none,  // There's none before a library's first round.
}

// A spared core may be corrected or voted on later, so a disposal keeps a copy of how it stood.
pub data Reprieve {
  core_id: Text,
  name: Text,
  boxes: Int,
  votes: Totals,
  last_of: List<LastExample>,
}

pub data LastExample { formation: Text, rock: Rock, taken_above: List<Text> }

// A formation that left the catalog or was renamed. Its name and its core's are as they stood.
pub data FormationRecord { curator_id: Text, made_at: Moment, formation: Text, fate: Fate }

pub type Fate = taken_off(core: Text) | removed_with(core: Text) | renamed(to: Text)

// A round may still be `voting` for a moment after its time, or while the server is stopped. So ask
// `is_open`, which also looks at the clock.
pub type Stage = voting | closed | abandoned | approved(disposal: Int)

pub data Round { name: Text, quorum: Quorum, closes_at: Moment, stage: Stage = :voting }

pub fn Round.is_open(self, now: Moment) -> Bool { @stage is :voting and now < @closes_at }
pub fn Round.has_ended(self) -> Bool { @stage is :abandoned | :approved(_) }

pub data RoundIndexes { closing: store.Due }

pub RoundIndexes is store.Indexes<Int, Round> {
  fn add_keys(edit self, _number: Int, round: Round) {
    if round.stage is :voting { @closing.add(round.closes_at) }
  }
}

// A core that was taken off a shortlist, with the name that it had then.
pub data Withdrawal { core: Text, reason: Text }

// The cores that an import added, in the order of its rows, including any that were later removed.
pub data Import { imported_at: Moment, core_ids: List<Text> }

pub type State {
  // By user id. These are shown to others, and email addresses aren't.
  pub names: store.Table<Text, UserName> = store.Table(),
  pub formations: store.Table<Text, Formation, store.InMemory, FormationIndexes> = store.Table(),
  pub cores: store.Table<Text, Core, store.InMemory, CoreIndexes> = store.Table(),
  pub votes: store.Table<(Text, Text), Private<Vote>> = store.Table(),  // by core and geologist
  pub totals: store.Table<Text, Totals> = store.Table(),  // by core
  pub remarks: store.Table<(Text, Text), Remark> = store.Table(),  // by core and id
  pub target: Target = 0,  // how many boxes still have to go
  pub disposals: store.Table<Int, Disposal> = store.Table(),  // numbered from 1

  // By the revision that was changed, which keeps them in order, and the formation's id.
  pub formation_records: store.Table<(Int, Text), FormationRecord> = store.Table(),

  // numbered from 1
  pub rounds: store.Table<Int, Round, store.InMemory, RoundIndexes> = store.Table(),
  pub shortlists: store.Table<(Int, Text), ()> = store.Table(),           // by round and core
  pub withdrawals: store.Table<(Int, Text), Withdrawal> = store.Table(),  // by round and core

  pub imports: store.Table<Int, Import> = store.Table(),  // numbered from 1

  // This goes up whenever anything that the disposal list depends on changes.
  pub readonly revision: Int = 0,
}

pub State is store.Tables

pub fn State.formation(self, id: Str) -> Formation {
  @formations.get(id) else panic("a core's formations are in the catalog")
}

// The cores that haven't been disposed of, with their ids.
pub fn State.shelved(self) -> List<(Text, Core)> {
  @cores.all().to_list().filter(((_, core)) => core.disposal is none)
}

// Whether any core passes through a formation, counting those that have gone.
pub fn State.is_named(self, formation_id: Str) -> Bool {
  claim result == @has_any_core(formation_id)

  @cores.count_by(it => it.formation, formation_id) > 0
}

// How many cores on the shelves pass through a formation.
pub fn State.examples_of(self, formation_id: Str) -> Int {
  claim result >= 0 and (result > 0) == @has_example(formation_id)

  @cores.count_by(it => it.example, formation_id)
}

pub fn State.boxes_of(self, core_ids: [Text]) -> Int {
  claim result == @boxes_in(core_ids)

  core_ids.sum(id => @cores.read(id, core => Int(core.boxes)) else 0)
}

pub fn State.tally(self, core_id: Str) -> Tally {
  saved = @totals.get(core_id) else Totals {}
  Tally { keep: saved.keep, release: saved.release }
}

// The latest round's number, or 0 if the library has never opened one.
pub fn State.round_number(self) -> Int { @rounds.size() }

// The round that has opened and hasn't yet ended, if there is one.
pub fn State.current_round(self) -> Round? {
  round = try @rounds.get(@round_number())
  if round.has_ended() { none } else { round }
}

pub fn State.phase(self, now: Moment) -> Phase {
  number = @round_number()
  if number == 0 { return :before_rounds }
  round = @current_round() else return :between_rounds
  Round { name, quorum, closes_at, .. } = round
  :in_round(CurrentRound { number, name, quorum, closes_at, is_open: round.is_open(now) })
}

pub fn State.is_shortlisted(self, core_id: Str) -> Bool {
  @shortlists.has((@round_number(), core_id))
    and @rounds.read(@round_number(), round => round.has_ended()) == false
}

pub fn State.place_of(self, core_id: Str) -> Place {
  if @is_shortlisted(core_id) { return :shortlisted }
  withdrawal = @withdrawals.get((@round_number(), core_id)) else return :left_off
  if @current_round() is none { :left_off } else { :withdrawn(withdrawal.reason) }
}

// Until a library's first round, the vote is on all of its cores.
pub fn State.is_on_ballot(self, core_id: Str) -> Bool {
  @round_number() == 0 or @is_shortlisted(core_id)
}

pub fn State.lacks_quorum(self, core_id: Str) -> Bool {
  quorum = @rounds.read(@round_number(), round => round.quorum) else return false
  @tally(core_id).release < quorum
}

// Whether a shortlisted core has a release majority, but not the quorum.
pub fn State.has_too_few_votes(self, core_id: Str) -> Bool {
  claim result == @is_short_of_quorum(core_id)

  @is_shortlisted(core_id) and @tally(core_id).margin() > 0 and @lacks_quorum(core_id)
}

// The disposal list for the votes, the holdings, the round and the target as they stand.
pub fn State.plan(self) -> List<Step> {
  claim identical(result, planner.propose(@holdings(), @target))

  // Every core on the list is on the shelves, with a release majority and what its round asks.
  claim every step in result { @is_true_to_rows(step.core) and @has_majority(step.core.id) }
  claim every step in result { @meets_round(step.core.id) }
  claim result.all_distinct(step => step.core.id)

  // Each formation on the shelves has a core that isn't on the list.
  claim every id: Text {
    if @has_example(id) { @keeps_example(result, id) }
  }

  shelves = @holdings()
  steps = planner.propose(shelves, @target)
  prove every id: Text {
    if @has_example(id) { @keeps_example(steps, id) }
  } by {
    finds_saved_example(self, shelves, steps, id)
  }

  steps
}

// The shelves as the planner sees them. The approval and the rule that checks it both rest on this,
// so its claims read the saved rows for themselves.
fn State.holdings(self) -> List<Holding> {
  claim every holding in result { @is_true_to_rows(holding) }
  claim every id: Text {
    if @is_shelved(id) {
      any holding in result { holding.id == id }
    }
  }

  claim result.all_distinct(holding => holding.id)

  @shelved().map(((id, core)) => {
    is_eligible = @is_on_ballot(id) and not @lacks_quorum(id)
    formations = Set.of(core.formations)
    Holding { id, boxes: core.boxes, formations, tally: @tally(id), is_eligible }
  })
}

pub const database = saved_state.Database<State>.new()

// Users sign in with an email address that they've shown is theirs. Their session is in a cookie.
pub const store_options: saved_state.Options = saved_state.Options {
  members: members.Options {
    token_transport: :cookie,
    names: :confirmed_emails,
    top_role: Role.curator.rank(),  // A curator who leaves can be removed by another.
  },
}
