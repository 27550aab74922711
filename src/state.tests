// These tests break each rule on purpose. The mutations never do, so nothing else would notice if a
// rule were weakened or removed.

// Both cores pass through the chalk, and only B reaches the coal. Ann would release both.
fn sample_state() -> State {
  var sample = State {}
  sample.formations.insert("chalk", Formation { name: "Chalk" })
  sample.formations.insert("coal", Formation { name: "Coal" })
  sample.cores.insert("a", Core { name: "A", boxes: 10, formations: ["chalk"] })
  sample.cores.insert("b", Core { name: "B", boxes: 20, formations: ["chalk", "coal"] })
  force_vote(edit sample, "a", "ann", :release)
  force_vote(edit sample, "b", "ann", :release)
  sample
}

// Records someone's first vote on a core, with none of the mutation's checks.
fn force_vote(edit db: State, core_id: Str, voter_id: Str, choice: Choice) {
  db.votes.insert((core_id, voter_id), Private(voter_id, Vote { core_id, choice }))
  var totals = db.totals.get(core_id) else Totals {}
  if choice is :keep { totals.keep += 1 } else { totals.release += 1 }
  db.totals.put(core_id, totals)
}

// Whether the rules let someone make this edit. Cleo is the curator, and the rest are geologists.
fn is_allowed(user_id: Str, make_edit: fn(edit State)) -> Bool {
  role: Role = if user_id == "cleo" { :curator } else { :geologist }
  before = sample_state()
  var after = copy before, tx = saved_state.fake_tx(user_id, Moment.epoch(), role.rank())
  make_edit(edit after)
  saved_state.run_rules(before, after, edit tx)
  tx.broken_rule is none
}

test "only a curator sets someone else's name" {
  expect is_allowed(each("ann", "cleo"), db => db.names.put("ann", "Ann"))
  expect not is_allowed("bo", db => db.names.put("ann", "Ann"))
}

test "only a curator changes the catalog" {
  expect is_allowed("cleo", db => db.cores.remove("a"))
  expect not is_allowed("ann", db => db.cores.remove("a"))
}

test "every formation has a core on the shelves" {
  expect not is_allowed("cleo", db => db.cores.remove("b"))
  expect not is_allowed("cleo", db => db.formations.remove("coal"))
  expect not is_allowed("cleo", db => db.formations.put("salt", Formation { name: "Salt" }))
  expect not is_allowed("cleo", db => _ = db.cores.update("b", core => core.formations.truncate(1)))
  expect not is_allowed(
    "cleo",
    db => _ = db.cores.update("a", core => core.formations.push("salt")),
  )
}

test "only geologists vote, and each for themselves" {
  expect is_allowed("bo", db => force_vote(edit db, "a", "bo", :keep))
  expect not is_allowed(each("ann", "cleo"), db => force_vote(edit db, "a", "bo", :keep))
  expect not is_allowed("cleo", db => force_vote(edit db, "a", "cleo", :keep))

  user_id = each("ann", "bo", "cleo")
  may_take_back = is_allowed(user_id, db => {
    db.votes.remove(("a", "ann"))
    db.totals.remove("a")
  })

  expect may_take_back == (user_id == "ann")
}

test "a core's totals are its votes" {
  padded = each(Totals { release: 2 }, Totals { keep: 1, release: 1 })
  expect not is_allowed("ann", db => db.totals.put("a", padded))
  expect not is_allowed("ann", db => db.votes.remove(("a", "ann")))
}

test "a vote is filed under its own core" {
  expect not is_allowed("bo", db => force_vote(edit db, "unknown", "bo", :keep))
  expect not is_allowed("ann", db => {
    db.votes.put(("b", "ann"), Private("ann", Vote { core_id: "a", choice: :release }))
    db.totals.put("a", Totals { release: 2 })
    db.totals.remove("b")
  })
}

test "only a curator sets the target" {
  expect is_allowed("cleo", db => { db.target = 5 })
  expect not is_allowed("ann", db => { db.target = 5 })
}
