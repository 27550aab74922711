// These tests break each rule on purpose. The mutations never do, so nothing else would notice if a
// rule were weakened or removed.

fn sample_state() -> State {
  var sample = State {}
  sample.cores.insert("a", Core { name: "A", boxes: 10 })
  sample
}

// Whether the rules let someone make this edit. Cleo is the curator, and the rest are geologists.
fn is_allowed(user_id: Str, make_edit: fn(edit State)) -> Bool {
  role: Role = if user_id == "cleo" { :curator } else { :geologist }
  before = sample_state()
  var after = copy before, tx = saved_state.fake_tx(user_id, Moment.epoch(), role.rank())
  make_edit(edit after)
  saved_state.run_rules(before, after, edit tx)
  tx.broken_rule is none
}

test "only a curator sets someone else's name" {
  expect is_allowed(each("ann", "cleo"), db => db.names.put("ann", "Ann"))
  expect not is_allowed("bo", db => db.names.put("ann", "Ann"))
}

test "only a curator changes the catalog" {
  expect is_allowed("cleo", db => db.cores.remove("a"))
  expect not is_allowed("ann", db => db.cores.remove("a"))
}
