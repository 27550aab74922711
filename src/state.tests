// These tests break each rule on purpose. The mutations never do, so nothing else would notice if a
// rule were weakened or removed.

pub fn empty_library() -> State { State {} }

// Both cores pass through the chalk, and only B reaches the coal. Ann would release both.
fn sample_state() -> State {
  var sample = State { target: 100 }
  sample.formations.insert("chalk", Formation { name: "Chalk" })
  sample.formations.insert("coal", Formation { name: "Coal" })
  sample.cores.insert("a", Core { name: "A", boxes: 10, formations: ["chalk"] })
  sample.cores.insert("b", Core { name: "B", boxes: 20, formations: ["chalk", "coal"] })
  force_vote(edit sample, "a", "ann", :release)
  force_vote(edit sample, "b", "ann", :release)
  sample
}

// Records someone's first vote on a core, with none of the mutation's checks.
fn force_vote(edit db: State, core_id: Str, voter_id: Str, choice: Choice) {
  db.votes.insert((core_id, voter_id), Private(voter_id, Vote { core_id, choice }))
  var totals = db.totals.get(core_id) else Totals {}
  if choice is :keep { totals.keep += 1 } else { totals.release += 1 }
  db.totals.put(core_id, totals)
}

// Whether the rules let someone make this edit. Cleo is the curator, and the rest are geologists.
fn is_allowed(user_id: Str, make_edit: fn(edit State)) -> Bool {
  is_allowed_in(sample_state(), user_id, make_edit)
}

fn is_allowed_in(before: State, user_id: Str, make_edit: fn(edit State)) -> Bool {
  rule_broken_in(before, user_id, make_edit) is none
}

// A bad disposal could break any of several rules, so its tests say which one has to refuse it.
fn rule_broken_by(make_edit: fn(edit State)) -> Text? {
  rule_broken_in(sample_state(), "cleo", make_edit)
}

fn rule_broken_in(before: State, user_id: Str, make_edit: fn(edit State)) -> Text? {
  role: Role = if user_id == "cleo" { :curator } else { :geologist }
  var after = copy before, tx = saved_state.fake_tx(user_id, Moment.epoch(), role.rank())
  after.revision += 1
  make_edit(edit after)
  saved_state.run_rules(before, after, edit tx)
  tx.broken_rule.map(broken => "{broken}")
}

test "only a curator sets someone else's name" {
  expect is_allowed(each("ann", "cleo"), db => db.names.put("ann", "Ann"))
  expect not is_allowed("bo", db => db.names.put("ann", "Ann"))
}

test "nobody changes their name to match someone else's" {
  rule = "nobody changes their name to match someone else's"
  var named = sample_state()
  for (id, name) in [("ann", "Ann"), ("bo", "Ann"), ("cleo", "Cleo")] { named.names.put(id, name) }
  expect rule_broken_in(named, "ann", db => db.names.put("ann", each(" cleo", "ANN"))) == rule
  expect rule_broken_in(named, "cleo", db => db.names.put("cleo", "Ann")) == rule
  expect is_allowed_in(named, "cleo", db => db.names.put("cleo", "CLEO"))
  expect is_allowed_in(named, "ann", db => db.names.put("ann", "Ann"))
}

test "only a curator changes the catalog" {
  expect is_allowed("cleo", db => db.cores.remove("a"))
  expect not is_allowed("ann", db => db.cores.remove("a"))
}

test "a new name doesn't match another" {
  rule = "a new name doesn't match another"
  twin = Core { name: "a.", boxes: 1, formations: ["chalk"] }
  expect rule_broken_by(db => db.cores.put("c", twin)) == rule
  expect rule_broken_by(db => db.cores.put("a", Core { ..twin, name: "-b" })) == rule
  expect rule_broken_by(db => db.formations.put("coal", Formation { name: "CHALK" })) == rule

  var with_twin = sample_state()
  with_twin.cores.put("c", twin)
  expect is_allowed_in(with_twin, "cleo", db => db.cores.put("c", Core { ..twin, name: "A-" }))
}

test "every formation has a core on the shelves" {
  expect not is_allowed("cleo", db => db.cores.remove("b"))
  expect not is_allowed("cleo", db => db.formations.remove("coal"))
  expect not is_allowed("cleo", db => db.formations.put("salt", Formation { name: "Salt" }))
  expect not is_allowed("cleo", db => _ = db.cores.update("b", core => core.formations.truncate(1)))
  expect not is_allowed(
    "cleo",
    db => _ = db.cores.update("a", core => core.formations.push("salt")),
  )
}

test "every formation has a core on the shelves, even when all the rows are new" {
  (chalk, ash) = (Formation { name: "Chalk" }, Core { name: "A", boxes: 1, formations: ["chalk"] })
  (has_formation, has_core) = (each(true, false), each(true, false))
  is_saved = is_allowed_in(State {}, "cleo", db => {
    if has_formation { db.formations.put("chalk", chalk) }
    if has_core { db.cores.put("a", ash) }
  })

  expect is_saved == (has_formation == has_core)
}

test "every formation has a core on the shelves, even when several cores come at once" {
  (has_formation, is_named) = (each(true, false), each(true, false))
  is_saved = is_allowed("cleo", db => {
    if has_formation { db.formations.put("salt", Formation { name: "Salt" }) }
    db.cores.put("c", Core { name: "C", boxes: 1, formations: ["chalk"] })
    db.cores.put("d", Core {
      name: "D",
      boxes: 1,
      formations: [if is_named { "salt" } else { "coal" }],
    })
  })

  expect is_saved == (has_formation == is_named)
}

test "every formation has a core on the shelves, even when several cores go at once" {
  takes_a_spare = each(true, false)
  var before = sample_state()
  before.formations.put("salt", Formation { name: "Salt" })
  before.cores.put("c", Core { name: "C", boxes: 1, formations: ["chalk"] })
  before.cores.put("d", Core { name: "D", boxes: 1, formations: ["coal"] })
  before.cores.put("e", Core { name: "E", boxes: 1, formations: ["salt"] })
  is_saved = is_allowed_in(before, "cleo", db => {
    db.cores.remove("c")
    db.cores.remove(if takes_a_spare { "d" } else { "e" })
  })

  expect is_saved == takes_a_spare
}

const needs_record = "no formation leaves or is renamed without a record"
const needs_true_record = "a formation's record is true, and is never changed or lost"

fn coal_record(fate: Fate) -> FormationRecord {
  FormationRecord { curator_id: "cleo", made_at: Moment.epoch(), formation: "Coal", fate }
}

fn force_fate(edit db: State, fate: Fate) {
  if fate is :renamed(name) {
    db.formations.put("coal", Formation { name })
  } else {
    db.formations.remove("coal")
    db.votes.remove(("b", "ann"))
    db.totals.remove("b")
    db.cores.remove("b")
  }
}

test "no formation leaves or is renamed without a record" {
  fate = each(Fate.renamed("COAL"), Fate.removed_with("B"))
  expect rule_broken_by(db => force_fate(edit db, fate)) == needs_record
  expect is_allowed("cleo", db => {
    force_fate(edit db, fate)
    db.formation_records.put((0, "coal"), coal_record(fate))
  })
}

test "a formation's record is true" {
  right = coal_record(:renamed("Peat"))
  wrong = each(
    FormationRecord { ..right, curator_id: "ann" },
    FormationRecord { ..right, made_at: Moment.epoch() + 1h },
    FormationRecord { ..right, formation: "Peat" },
    coal_record(:renamed("Lignite")),
    coal_record(:taken_off("B")),
  )
  broken = rule_broken_by(db => {
    force_fate(edit db, right.fate)
    db.formation_records.put((0, "coal"), wrong)
  })

  expect broken == needs_true_record
  expect rule_broken_by(db => db.formation_records.put((0, "coal"), right)) == needs_true_record
}

test "a formation's record is never changed or lost" {
  key = (0, Text("coal"))
  var recorded = sample_state()
  recorded.formation_records.put(key, coal_record(:renamed("Peat")))
  expect rule_broken_in(recorded, "cleo", db => db.formation_records.remove(key))
    == needs_true_record
  expect rule_broken_in(recorded, "cleo", db => {
    db.formation_records.put(key, coal_record(:renamed("Lignite")))
  }) == needs_true_record
}

test "only geologists vote, and each for themselves" {
  expect is_allowed("bo", db => force_vote(edit db, "a", "bo", :keep))
  expect not is_allowed(each("ann", "cleo"), db => force_vote(edit db, "a", "bo", :keep))
  expect not is_allowed("cleo", db => force_vote(edit db, "a", "cleo", :keep))

  user_id = each("ann", "bo", "cleo")
  may_take_back = is_allowed(user_id, db => {
    db.votes.remove(("a", "ann"))
    db.totals.remove("a")
  })

  expect may_take_back == (user_id == "ann")
}

test "a core that's given another name or other formations has no votes" {
  rule = "a core that's given another name or other formations has no votes"
  (a, b) = (sample_state().cores.get("a"), sample_state().cores.get("b"))
  (some(chalk_only), some(both)) = (a, b) else panic("they're in the sample")
  (id, another) = each(
    ("a", Core { ..chalk_only, name: "Alder" }),
    ("a", Core { ..chalk_only, formations: ["chalk", "coal"] }),
    ("b", Core { ..both, formations: ["coal"] }),
  )
  expect rule_broken_by(db => db.cores.put(id, another)) == rule

  same = Core { ..both, name: "b.", boxes: 1, formations: ["coal", "chalk"] }
  expect is_allowed("cleo", db => db.cores.put("b", same))
}

test "only a correction that makes a core another takes its votes, and it takes them all" {
  var contested = sample_state()
  force_vote(edit contested, "a", "bo", :keep)
  name: CoreName = each("A", "a.", "Alder")
  (takes_bos, takes_from_b) = (each(true, false), each(true, false))
  is_saved = is_allowed_in(contested, "cleo", db => {
    _ = db.cores.update("a", core => { core.name = name })
    db.votes.remove(("a", "ann"))
    if takes_bos { db.votes.remove(("a", "bo")) }
    db.totals.put("a", Totals { keep: if takes_bos { 0 } else { 1 } })
    if takes_from_b {
      db.votes.remove(("b", "ann"))
      db.totals.remove("b")
    }
  })

  expect is_saved == (name == "Alder" and takes_bos and not takes_from_b)
}

test "a core's totals are its votes" {
  padded = each(Totals { release: 2 }, Totals { keep: 1, release: 1 })
  expect not is_allowed("ann", db => db.totals.put("a", padded))
  expect not is_allowed("ann", db => db.votes.remove(("a", "ann")))
}

type Few = Int where 0 <= it <= 2

// A start runs the invariants from an empty library. Core C isn't in the catalog.
test "a start notices any total that isn't its votes" (
  cast: [[Choice?; 2]; 2],
  wrong: (Few, Totals?)?,
) {
  ids = ["a", "b", "c"]
  var stored = sample_state()
  for i, choices in cast {
    for voter, choice in choices {
      if choice is some(chosen) { force_vote(edit stored, ids[i], "voter {voter}", chosen) }
    }
  }

  var is_right = true
  if wrong is some((at, totals)) {
    is_right = (stored.totals.get(ids[at]) else Totals {}) == (totals else Totals {})
    if totals is some(row) {
      stored.totals.put(ids[at], row)
    } else {
      stored.totals.remove(ids[at])
    }
  }

  expect is_right == Choice.all.all(choice => adds_up(State {}, stored, choice))
}

test "a vote is filed under its own core" {
  expect not is_allowed("bo", db => force_vote(edit db, "unknown", "bo", :keep))
  expect not is_allowed("ann", db => {
    db.votes.put(("b", "ann"), Private("ann", Vote { core_id: "a", choice: :release }))
    db.totals.put("a", Totals { release: 2 })
    db.totals.remove("b")
  })
}

// No change gets this far with such a vote, but a start only runs the invariants.
test "a vote is filed under its own geologist" {
  var stored = sample_state()
  stored.votes.put(("a", "ann"), Private("bo", Vote { core_id: "a", choice: :release }))
  expect not files_votes(State {}, stored) and files_votes(State {}, sample_state())
}

test "only a curator sets the target" {
  expect is_allowed("cleo", db => { db.target = 5 })
  expect not is_allowed("ann", db => { db.target = 5 })
}

// B is spared for the coal, and the sample's list takes A.
fn reprieve_of_b() -> Reprieve {
  coal = LastExample { formation: "Coal", rock: :other, taken_above: [] }
  Reprieve { core_id: "b", name: "B", boxes: 20, votes: Totals { release: 1 }, last_of: [coal] }
}

fn disposal_of(taken: List<Text>, curator_id: Str = "cleo") -> Disposal {
  spared: List<Reprieve> = [reprieve_of_b()]
  Disposal { curator_id, approved_at: Moment.epoch(), revision: 0, target: 100, taken, spared }
}

fn force_disposal(edit db: State, disposal: Disposal) {
  for id in disposal.taken {
    _ = db.cores.update(id, core => { core.disposal = 1 })
  }

  db.target -= db.boxes_of(disposal.taken)
  db.disposals.put(1, disposal)
}

test "only a curator approves a disposal" {
  expect is_allowed("cleo", db => force_disposal(edit db, disposal_of(["a"])))
  anns = disposal_of(["a"], curator_id: "ann")
  expect not is_allowed("ann", db => force_disposal(edit db, anns))
  expect rule_broken_by(db => force_disposal(edit db, anns)) == "only a curator approves a disposal"
}

test "only the latest revision's list is approved, and revisions never go back" {
  stale = Disposal { ..disposal_of(["a"]), revision: -1 }
  expect rule_broken_by(db => force_disposal(edit db, stale))
    == "only the latest revision's list is approved"
  expect not is_allowed("cleo", db => { db.revision = -1 })
}

fn needs_new_revision(make_edit: fn(edit State)) -> Bool {
  before = sample_state()
  var after = copy before
  make_edit(edit after)
  not has_same_list_inputs(before, after)
}

// `add_to_change` mends any edit that would break this rule, so this tests the helper they share.
test "each change to the votes or the holdings is a new revision" {
  expect needs_new_revision(db => force_vote(edit db, "a", "bo", :keep))
  expect needs_new_revision(db => db.cores.remove("a"))
  expect needs_new_revision(db => db.formations.put("coal", Formation { name: "Lignite" }))
  expect needs_new_revision(db => { db.target = 5 })
  expect needs_new_revision(db => db.rounds.put(1, spring(1)))
  expect needs_new_revision(db => db.shortlists.put((1, "a"), ()))
  expect not needs_new_revision(db => db.names.put("ann", "Ann"))
}

const needs_majority = "a core only goes with a release majority and an approval"

test "a disposal takes exactly the proposed list, and no core goes without one" {
  rule = "a disposal takes exactly the proposed list"
  expect rule_broken_by(db => force_disposal(edit db, disposal_of([]))) == rule
  expect rule_broken_by(db => force_disposal(edit db, disposal_of(["a", "b"]))) == rule
  expect rule_broken_by(db => db.disposals.put(1, disposal_of(["a"]))) == rule
  expect rule_broken_by(db => _ = db.cores.update("a", core => { core.disposal = 1 }))
    == needs_majority
}

test "a core only goes with a release majority, and just as it stood" {
  var tied = sample_state()
  force_vote(edit tied, "a", "bo", :keep)
  expect rule_broken_in(tied, "cleo", db => force_disposal(edit db, disposal_of(["a"])))
    == needs_majority

  renamed = rule_broken_by(db => {
    force_disposal(edit db, disposal_of(["a"]))
    _ = db.cores.update("a", core => { core.name = "Alder" })
  })

  expect renamed == needs_majority

  misfiled = rule_broken_by(db => {
    force_disposal(edit db, disposal_of(["a"]))
    _ = db.cores.update("a", core => { core.disposal = 2 })
  })

  expect misfiled == needs_majority
}

test "a disposal records the target and the spared cores of its list" {
  (right, b) = (disposal_of(["a"]), reprieve_of_b())
  coal = b.last_of[0]
  wrong = each(
    Disposal { ..right, target: 90 },
    Disposal { ..right, spared: [] },
    Disposal { ..right, spared: [b, b] },
    Disposal { ..right, spared: [Reprieve { ..b, core_id: "a" }] },
    Disposal { ..right, spared: [Reprieve { ..b, name: "A" }] },
    Disposal { ..right, spared: [Reprieve { ..b, boxes: 10 }] },
    Disposal { ..right, spared: [Reprieve { ..b, votes: Totals { keep: 1 } }] },
    Disposal { ..right, spared: [Reprieve { ..b, last_of: [] }] },
    Disposal {
      ..right,
      spared: [Reprieve { ..b, last_of: [LastExample { ..coal, formation: "Chalk" }] }],
    },
    Disposal {
      ..right,
      spared: [Reprieve { ..b, last_of: [LastExample { ..coal, rock: :coal }] }],
    },
  )
  expect rule_broken_by(db => force_disposal(edit db, wrong))
    == "a disposal records the target and the spared cores of its list"
}

test "what a disposal doesn't free is still to go" {
  left: Target = each(0, 89, 91, 100)
  broken = rule_broken_by(db => {
    force_disposal(edit db, disposal_of(["a"]))
    db.target = left
  })

  expect broken == "what a disposal doesn't free is still to go"
}

test "a disposal is final" {
  var done = sample_state()
  force_disposal(edit done, disposal_of(["a"]))
  rule = "a disposal is final"
  expect is_allowed_in(done, "bo", db => force_vote(edit db, "b", "bo", :keep))
  expect rule_broken_in(done, "bo", db => force_vote(edit db, "a", "bo", :keep)) == rule
  expect rule_broken_in(done, "bo", db => db.totals.remove("a")) == rule
  expect rule_broken_in(done, "cleo", db => db.disposals.remove(1)) == rule
  expect rule_broken_in(done, "cleo", db => _ = db.cores.update("a", it => { it.disposal = none }))
    == rule
}

test "only its author writes or takes back a remark" {
  remark = Remark { author_id: "ann", text: "Keep it.", written_at: Moment.epoch() }
  user_id = each("ann", "bo", "cleo")
  expect is_allowed(user_id, db => db.remarks.put(("a", "1"), remark)) == (user_id == "ann")

  var remarked = sample_state()
  remarked.remarks.put(("a", "1"), remark)
  expect is_allowed_in(remarked, user_id, db => db.remarks.remove(("a", "1"))) == (user_id == "ann")
}

test "an import's record names only cores that it added, and is never changed or lost" {
  rule = "an import's record names only cores that it added, and is never changed or lost"
  right = Import { imported_at: Moment.epoch(), core_ids: ["c"] }
  (number, wrong) = each(
    (1, Import { ..right, core_ids: ["c", "a"] }),
    (1, Import { ..right, core_ids: ["c", "unknown"] }),
    (1, Import { ..right, imported_at: Moment.epoch() + 1h }),
    (2, right),
  )
  expect is_allowed("cleo", db => force_import(edit db, 1, right))
  expect rule_broken_by(db => force_import(edit db, number, wrong)) == rule

  var imported = sample_state()
  imported.imports.put(1, Import { ..right, core_ids: ["a"] })
  expect rule_broken_in(imported, "cleo", db => force_import(edit db, 1, right)) == rule
  expect rule_broken_in(imported, "cleo", db => db.imports.remove(1)) == rule
}

fn force_import(edit db: State, number: Int, record: Import) {
  db.cores.put("c", Core { name: "C", boxes: 1, formations: ["chalk"] })
  db.imports.put(number, record)
}

// ## Rounds

// Every edit here is made at the epoch, so this round is open if `hours` is above zero.
fn spring(hours: Int, stage: Stage = :voting) -> Round {
  Round { name: "Spring", quorum: 1, closes_at: Moment.epoch() + 1h * hours, stage }
}

fn sample_in(round: Round, shortlist: [Str] = ["a", "b"]) -> State {
  var sample = sample_state()
  force_round(edit sample, 1, round, shortlist)
  sample
}

fn force_round(edit db: State, number: Int, round: Round, shortlist: [Str]) {
  db.rounds.put(number, round)
  for id in shortlist { db.shortlists.put((number, id), ()) }
}

fn force_withdrawal(edit db: State, name: Str) {
  db.shortlists.remove((1, "a"))
  db.withdrawals.put((1, "a"), Withdrawal { core: name, reason: "On loan" })
}

fn force_removal(edit db: State) {
  db.cores.remove("a")
  db.votes.remove(("a", "ann"))
  db.totals.remove("a")
}

test "only a curator runs a round, though it closes by itself at its time" {
  rule = "only a curator runs a round"
  (open, due) = (sample_in(spring(1)), sample_in(spring(0)))
  expect rule_broken_in(sample_state(), "ann", db => force_round(edit db, 1, spring(1), ["a"]))
    == rule
  step = each(spring(2), spring(0, stage: :closed), spring(0, stage: :abandoned))
  expect is_allowed_in(open, "cleo", db => db.rounds.put(1, step))
  expect rule_broken_in(open, "ann", db => db.rounds.put(1, step)) == rule
  expect rule_broken_in(open, "ann", db => force_withdrawal(edit db, "A")) == rule
  expect is_allowed_in(due, "", db => db.rounds.put(1, spring(0, stage: :closed)))
  expect rule_broken_in(due, "", db => db.rounds.put(1, spring(0, stage: :abandoned))) == rule
}

test "a round opens only when the last has ended" {
  rule = "a round opens only when the last has ended"
  stage = each(Stage.voting, Stage.closed, Stage.abandoned)
  broken = rule_broken_in(
    sample_in(spring(0, stage: stage)),
    "cleo",
    db => force_round(edit db, 2, spring(1), ["a"]),
  )
  expect broken == if stage is :abandoned { none } else { some(Text(rule)) }
  expect rule_broken_by(db => force_round(edit db, 2, spring(1), ["a"])) == rule
  expect rule_broken_by(db => force_round(edit db, 1, spring(0), ["a"])) == rule
}

test "a round keeps its terms, never reopens, and never changes once it has ended" {
  rule = "a round keeps its terms, never reopens, and never changes once it has ended"
  (was, now) = each(
    (spring(2), Round { ..spring(3), quorum: 2 }),
    (spring(2), Round { ..spring(3), name: "Summer" }),
    (spring(2), spring(1)),
    (spring(2), spring(2, stage: :closed)),
    (spring(2), spring(0, stage: :approved(1))),
    (spring(0), spring(1)),
    (spring(1, stage: :closed), spring(1)),
    (spring(-1), spring(0, stage: :abandoned)),
    (spring(0, stage: :abandoned), spring(0, stage: :closed)),
  )
  expect rule_broken_in(sample_in(was), "cleo", db => db.rounds.put(1, now)) == rule
  expect rule_broken_in(sample_in(was), "cleo", db => db.rounds.remove(1)) == rule
}

test "a shortlist never grows, and loses just the cores that are withdrawn or removed" {
  rule = "a shortlist never grows, and loses just the cores that are withdrawn or removed"
  (open, ended) = (sample_in(spring(1), shortlist: ["a"]), sample_in(spring(0, stage: :abandoned)))
  expect rule_broken_by(db => force_round(edit db, 1, spring(1), ["unknown"])) == rule
  expect rule_broken_in(open, "cleo", db => db.shortlists.put((each(1, 2), "b"), ())) == rule
  expect rule_broken_in(open, "cleo", db => db.shortlists.remove((1, "a"))) == rule
  expect rule_broken_in(open, "cleo", db => force_removal(edit db)) == rule
  expect rule_broken_in(ended, "cleo", db => force_withdrawal(edit db, "A")) == rule
  expect is_allowed_in(ended, "cleo", db => force_removal(edit db))
}

test "a withdrawal is true, and is never changed or lost" {
  rule = "a withdrawal is true, and is never changed or lost"
  var sample = sample_in(spring(1))
  other = Withdrawal { core: "A", reason: "Lost" }
  expect is_allowed_in(sample, "cleo", db => force_withdrawal(edit db, "A"))
  expect rule_broken_in(sample, "cleo", db => force_withdrawal(edit db, "B")) == rule
  expect rule_broken_in(sample, "cleo", db => db.withdrawals.put((1, "a"), other)) == rule

  force_withdrawal(edit sample, "A")
  expect rule_broken_in(sample, "cleo", db => db.withdrawals.put((1, "a"), other)) == rule
  expect rule_broken_in(sample, "cleo", db => db.withdrawals.remove((1, "a"))) == rule
}

test "votes are only on the shortlist, and only while its round is open" {
  rule = "votes are only on the shortlist, and only while its round is open"
  expect is_allowed_in(sample_in(spring(1)), "bo", db => force_vote(edit db, "a", "bo", :keep))
  barred = each(
    sample_in(spring(1), shortlist: ["b"]),
    sample_in(spring(0)),
    sample_in(spring(1, stage: :closed)),
    sample_in(spring(1, stage: :abandoned)),
  )
  expect rule_broken_in(barred, "bo", db => force_vote(edit db, "a", "bo", :keep)) == rule
  expect rule_broken_in(barred, "ann", db => {
    db.votes.remove(("a", "ann"))
    db.totals.remove("a")
  }) == rule
}

fn force_approval(edit db: State, round: Int?, stage: Stage) {
  force_disposal(edit db, Disposal { ..disposal_of(["a"]), round })
  _ = db.rounds.update(1, it => { it.stage = stage })
}

// An earlier rule would refuse most of these first, so this also runs the rule by itself.
test "a core only goes from a closed round's shortlist, with its quorum" {
  (before, may_go) = each(
    (sample_in(spring(0)), true),
    (sample_in(spring(1)), false),
    (sample_in(spring(0), shortlist: ["b"]), false),
    (sample_in(Round { ..spring(0), quorum: 2 }), false),
    (sample_in(spring(0, stage: :abandoned)), false),
  )
  var after = copy before, tx = saved_state.fake_tx("cleo", Moment.epoch(), Role.curator.rank())
  force_approval(edit after, 1, :approved(1))
  cores_go_by_round(before, after, edit tx)
  expect (tx.broken_rule is none) == may_go
  expect is_allowed_in(before, "cleo", db => force_approval(edit db, 1, :approved(1))) == may_go
}

test "a disposal ends its round, and each names the other" {
  rule = "a disposal ends its round, and each names the other"
  closed = sample_in(spring(0, stage: :closed))
  expect rule_broken_in(closed, "cleo", db => force_approval(edit db, none, :approved(1))) == rule
  stage = each(Stage.closed, Stage.abandoned, Stage.approved(2))
  expect rule_broken_in(closed, "cleo", db => force_approval(edit db, 1, stage)) == rule
  expect rule_broken_in(closed, "cleo", db => db.rounds.put(1, spring(0, stage: :approved(1))))
    == rule
}
