// Runs generated histories on the server and on a plain model, and compares them after each step.
// The model is written from SPEC.md and NOTES.md, and mustn't call any of the server's code.
import calls { Edit, Seen }
import server/scenarios { TestClient, kill, start, wait }
import ../share/values
import ../share/votes { Choice }
import ./account { signed_in }
import ./catalog { details }
import ./cores
import ./disposals
import ./formations
import ./history
import ./imports { import_rows }
import ./library { row_of }
import ./main { play }
import ./people { invited }
import ./proposal { SparedCore, TakenCore, aim_for }
import ./rounds { records_of, too_few_votes }
import ./voting { voting_on }

// Small numbers make ties and shared formations common.
type Few = Int where 0 <= it <= 3
type Voter = ann | bo
type Bed = chalk | clay | coal

data Drawn { is_large: Bool, top: Bed, bottom: Bed }

fn Drawn.boxes(self) -> Int {
  if @is_large { 3 } else { 2 }
}

fn Drawn.beds(self) -> List<Bed> {
  if @top == @bottom { [@top] } else { [@top, @bottom] }
}

data ModelCore {
  name: Text,
  drawn: Drawn,
  votes: [Choice?; 2] = [none, none],
  is_gone: Bool = false,
  is_shortlisted: Bool = false,  // in the round that hasn't ended
  is_in_last_import: Bool = false,
}

fn ModelCore.count(self, choice: Choice) -> Int { @votes.count(vote => vote == choice) }
fn ModelCore.margin(self) -> Int { @count(:release) - @count(:keep) }

fn ModelCore.label(self) -> Text {
  "{@name} ({@drawn.boxes()} boxes, {@count(:release)} to {@count(:keep)})"
}

// It's open while it has hours left. `withdrawn` has each core's name and reason.
data ModelRound { name: Text, quorum: Int, hours_left: Int = 1, withdrawn: List<Text> = [] }

// The cores are in the order that they were listed.
data Model {
  cores: List<ModelCore> = [],
  target: Int = 0,
  records: List<List<Text>> = [],
  departures: List<Text> = [],
  round: ModelRound? = none,
  past_rounds: List<Text> = [],  // newest first
  is_stale: Bool = true,         // whether anything has changed since the curator looked
  has_seen_last_import: Bool = false,
}

fn Model.has_had_round(self) -> Bool { @round is not none or not @past_rounds.is_empty() }
fn Model.is_open(self) -> Bool { @round is some(round) and round.hours_left > 0 }

fn Model.considers(self, core: ModelCore) -> Bool {
  round = @round else return not @has_had_round()
  core.is_shortlisted and core.count(:release) >= round.quorum
}

fn Model.round_in_words(self, ending: Str) -> List<Text> {
  round = @round else return []
  size = @cores.count(core => core.is_shortlisted)
  ["{round.name}: {size} cores, quorum {round.quorum}, {ending}{round.withdrawn.sorted().join("")}"]
}

fn Model.end_round(edit self, ending: Str) {
  @past_rounds = @round_in_words(ending) + @past_rounds
  @round = none
  for edit core in @cores { core.is_shortlisted = false }
}

fn Model.held(self, bed: Bed) -> Int {
  @cores.count(core => not core.is_gone and core.drawn.beds().has(bed))
}

fn Model.is_named(self, bed: Bed) -> Bool { @cores.any(core => core.drawn.beds().has(bed)) }

// Takes the proposed list off the shelves, and returns it in words.
fn Model.dispose(edit self) -> List<Text> {
  var taken: List<Text> = ["target {@target}"], spared = List<Text>(), gone = List<ModelCore>()
  for margin in [2, 1] {
    for boxes in [3, 2] {
      for i in 0..@cores.size {
        core = copy @cores[i]
        is_next = core.margin() == margin and core.drawn.boxes() == boxes and not core.is_gone
        if not is_next or not @considers(core) or @target == 0 { continue }
        last_of = core.drawn.beds().filter(bed => @held(bed) == 1)
        for bed in last_of {
          others = gone.filter(it => it.drawn.beds().has(bed)).map(it => it.name)
          spared.push("{core.label()} is the last {bed.name} after [{others.join(" ")}]")
        }

        if not last_of.is_empty() { continue }
        @cores[i].is_gone = true
        @target = max(0, @target - boxes)
        taken.push("{core.label()} goes")
        gone.push(core)
      }
    }
  }

  taken + spared
}

fn in_words(target: Int, taken: [TakenCore], spared: [SparedCore]) -> List<Text> {
  var lines: List<Text> = ["target {target}"]
  for core in taken {
    lines.push("{core.name} ({core.boxes} boxes, {core.tally.release} to {core.tally.keep}) goes")
  }

  for core in spared {
    label = "{core.name} ({core.boxes} boxes, {core.tally.release} to {core.tally.keep})"
    for reason in core.reasons {
      lines.push("{label} is the last {reason.formation} after [{reason.taken_above.join(" ")}]")
    }
  }

  lines
}

type Naming = unchanged | respelled | renamed

fn Naming.applied_to(self, name: Str, new_name: Str) -> Text {
  match self {
    :unchanged => name
    :respelled => "{name.upper_ascii()}."
    :renamed => new_name
  }
}

// Its shortlist is the cores on the shelves, apart from the one at `left_off` in the listing.
data Opening { left_off: Few?, needs_both: Bool }

fn Opening.quorum(self) -> Int {
  if @needs_both { 2 } else { 1 }
}

type RoundStep = open(Opening) | postpone | close | abandon | withdraw(core: Few) | wait_an_hour

// Returns whether the server should accept the step.
fn Model.take_step(edit self, step: RoundStep, new_name: Str) -> Bool {
  match step {
    :open(opening) => {
      picked = List
        .filled_by(@cores.size, i => Int(i))
        .filter(i => not @cores[i].is_gone and opening.left_off != i)
      if @round is not none or picked.is_empty() { return false }
      for i in picked { @cores[i].is_shortlisted = true }
      @round = ModelRound { name: new_name, quorum: opening.quorum() }
    }
    :postpone | :close => {
      if not @is_open() { return false }
      if edit @round is some(round) {
        round.hours_left = if step is :close { 0 } else { round.hours_left + 1 }
      }
    }
    :abandon => {
      if @round is none { return false }
      @end_round("abandoned")
    }
    :withdraw(at) => {
      edit core = @cores[at % @cores.size]
      if not core.is_shortlisted { return false }
      core.is_shortlisted = false
      if edit @round is some(round) { round.withdrawn.push(", without {core.name} (On loan)") }
    }
    :wait_an_hour => if edit @round is some(round) { round.hours_left -= 1 }
  }

  if step is :open(_) | :abandon | :withdraw(_) { @is_stale = true }
  true
}

type Action =
  | round(RoundStep)
  | list(Drawn)
  | correct(core: Few, drawn: Drawn, naming: Naming)
  | remove(core: Few)
  | import_two(Drawn, Drawn)
  | undo  // the import that the curator last looked at
  | vote(core: Few, voter: Voter, choice: Choice?)
  | aim(Few)
  | approve  // the list that the curator last looked at
  | look_and_approve
  | look
  | restart

// Returns whether the server should accept the action.
fn Model.apply(edit self, action: Action, new_name: Str) -> Bool {
  var next = copy self
  match action {
    :round(step) => return @take_step(step, new_name)
    :list(drawn) => next.cores.push(ModelCore { name: new_name, drawn })
    :correct(at, drawn, naming) => {
      edit core = next.cores[at % @cores.size]
      has_same_beds = Bed.all.all(bed => core.drawn.beds().has(bed) == drawn.beds().has(bed))
      if naming is :renamed or not has_same_beds { core.votes = [none, none] }
      core.drawn = drawn
      core.name = naming.applied_to(core.name, new_name)
    }
    :remove(at) => _ = next.cores.remove(at % @cores.size)
    :import_two(first, second) => {
      for edit core in next.cores { core.is_in_last_import = false }
      for i, drawn in [first, second] {
        next.cores.push(ModelCore { name: "{new_name}-{i}", drawn, is_in_last_import: true })
      }

      next.has_seen_last_import = false
    }
    :undo => {
      going = @cores.filter(core => core.is_in_last_import)
      if not @has_seen_last_import or going.is_empty() or going.any(core => core.is_gone) {
        return false
      }

      next.cores.retain(core => not core.is_in_last_import)
      for bed in Bed.all {
        last = going.last_where(core => core.drawn.beds().has(bed)) else continue
        if not next.is_named(bed) { next.departures.push("{bed.name} removed with {last.name}") }
      }
    }
    :vote(at, voter, choice) => {
      edit core = next.cores[at % @cores.size]
      if @has_had_round() and not (@is_open() and core.is_shortlisted) { return false }
      core.votes[Int(voter)] = choice
    }
    :aim(size) => next.target = size * 3
    :approve | :look_and_approve => {
      if @is_open() or (action is :approve and @is_stale) { return false }
      next.records.push(next.dispose())
      if next.cores == @cores { return false }
      next.end_round("disposal {next.records.size}")
    }
    :look | :restart => {}
  }

  if action.core() is some(at) and @cores[at % @cores.size].is_gone { return false }
  if Bed.all.any(bed => next.is_named(bed) and next.held(bed) == 0) { return false }
  for bed in Bed.all {
    if action.core() is some(at) and @is_named(bed) and not next.is_named(bed) {
      how = if action is :remove(_) { "removed with" } else { "taken off" }
      next.departures.push("{bed.name} {how} {@cores[at % @cores.size].name}")
    }
  }

  if next != self { next.is_stale = true }
  self = next
  true
}

fn Action.core(self) -> Few? {
  match self {
    :correct(at, _, _) | :remove(at) | :vote(at, _, _) | :round(:withdraw(at)) => at
    else => none
  }
}

data Library {
  curator: TestClient,
  voters: List<TestClient>,
  ids: List<Text> = [],
  seen: Int = -1,
  seen_import: Int = -1,
}

fn Library.apply(edit self, action: Action, new_name: Str) {
  at = (action.core() else 0) % max(1, @ids.size)
  match action {
    :round(step) => @take_step(step, at, new_name)
    :list(drawn) => @ids.push(@curator.send(Server.catalog.add(drawn.details(new_name))))
    :correct(_, drawn, naming) => {
      core = @curator.send(Server.cores.one(@ids[at]))
      (was, warned_of) = (core.details, core.row.layers.map(layer => layer.id))
      now = drawn.details(naming.applied_to(was.name, new_name))
      _ = @curator.send(Server.catalog.update(@ids[at], warned_of, Edit.of(was, now)))
    }
    :remove(_) => {
      @curator.send(Server.catalog.remove(Seen.of(@curator.send(Server.cores.one(@ids[at])).row)))
      _ = @ids.remove(at)
    }
    :import_two(first, second) => {
      names: List<Text> = ["{new_name}-0", "{new_name}-1"]
      import_rows(@curator, "{first.row(names[0])}\n{second.row(names[1])}")
      for name in names { @ids.push(row_of(@curator, name).id) }
    }
    :undo => {
      @curator.send(Server.imports.undo(Seen.of(@seen_import)))
      @ids = @ids.filter(id => @curator.post_call(Server.cores.one(id)).status() != 404)
    }
    :vote(_, voter, choice) => {
      row = @curator.send(Server.cores.one(@ids[at])).row
      @voters[Int(voter)].send(voting_on(row, choice))
    }
    :aim(size) => aim_for(@curator, size * 3)
    :approve => _ = @curator.send(Server.disposals.approve(Seen.of(@seen)))
    :look_and_approve => _ = @curator.send(disposals.approval(@curator))
    :look => {
      @seen = @curator.send(Server.proposal.current()).revision
      @seen_import = @curator.send(Server.imports.latest())?.number else -1
    }
    :restart => {
      kill()
      start([])
    }
  }
}

fn Library.take_step(self, step: RoundStep, at: Int, new_name: Str) {
  latest = @curator.send(Server.rounds.records()).first()
  seen = Seen.of(latest?.number else 0)
  match step {
    :open(opening) => {
      var picked = List<Text>()
      for i, id in @ids {
        is_shelved = @curator.send(Server.cores.one(id)).disposal is none
        if is_shelved and opening.left_off != i { picked.push(id) }
      }

      _ = @curator.send(Server.rounds.open(picked, new_name, opening.quorum(), Clock.now() + 30m))
    }
    :postpone =>
      @curator.send(Server.rounds.postpone(seen, (latest?.closes_at else Clock.now()) + 1h))
    :close => @curator.send(Server.rounds.close(seen))
    :abandon => @curator.send(Server.rounds.abandon(seen))
    :withdraw(_) => @curator.send(Server.rounds.withdraw(seen, @ids[at], "On loan"))
    :wait_an_hour => wait(1h)
  }
}

fn Drawn.details(self, name: Str) -> values.CoreDetails {
  details(name, @boxes(), @beds().map(bed => Text(bed.name)).join(","))
}

fn Drawn.row(self, name: Str) -> Text {
  "{name},{@boxes()},{@beds().map(bed => Text(bed.name)).join(";")}"
}

fn Library.expect_same_as(self, model: Model) {
  var afterward = copy model
  list = @curator.send(Server.proposal.current())
  expect in_words(list.target, list.taken, list.spared) == afterward.dispose()

  thin = model.cores.filter(it => it.is_shortlisted and it.margin() > 0 and not model.considers(it))
  expect too_few_votes(@curator) == thin.map(core => core.name)
  expect records_of(@curator) == model.round_in_words("not ended") + model.past_rounds
  expect (@curator.send(Server.rounds.phase()) is :in_round(round) and round.is_open)
    == model.is_open()

  imported = model.cores.count(core => core.is_in_last_import)
  expect @curator.send(Server.imports.latest())?.cores
    == if imported > 0 { some(Int(imported)) } else { none }

  expect @ids.size == model.cores.size
  for i, core in model.cores {
    row = @voters[0].send(Server.cores.one(@ids[i])).row
    expect row.name == core.name
    expect (row.tally.keep, row.tally.release) == (core.count(:keep), core.count(:release))
    expect row.my_vote == core.votes[0]
  }

  coverage = @curator.send(Server.formations.list())
  expect coverage.map(it => "{it.about.name} {it.held} {it.left}")
    == Bed.all
      .filter(bed => model.is_named(bed))
      .map(bed => "{bed.name} {model.held(bed)} {afterward.held(bed)}")

  departures = @voters[0].send(Server.formations.records()).map(record => match record.fate {
    :taken_off(core) => "{record.formation} taken off {core}"
    :removed_with(core) => "{record.formation} removed with {core}"
    :renamed(_) => panic("no history renames a formation")
  })

  expect departures.sorted() == model.departures.sorted()

  expect @curator.send(Server.history.list()).size == model.records.size
  for i, expected in model.records {
    record = @curator.send(Server.history.one(i + 1))
    expect in_words(record.approval.target, record.taken, record.spared) == expected
  }
}

type Actions = List<Action> where it.size <= 16

test "the server agrees with a plain model" (first: [Drawn; 4], later: Actions) with scenarios {
  set_time_limit(5m)

  // It begins with a list to approve, which few generated histories would reach.
  var actions = first.map(drawn => Action.list(drawn))
  for at in 0..4 { actions.push(:vote(at, :ann, :release)) }
  actions.extend([:aim(2), :look])
  actions.extend(later)
  actions.push(:look_and_approve)
  compare_on(actions)
}

type Turns = List<(Action, RoundStep?)> where it.size <= 10

test "the server agrees with the model through rounds" (
  first: [Drawn; 4],
  opening: Opening,
  later: Turns,
) with scenarios {
  set_time_limit(5m)

  // Ann votes before the round, and Bo during it.
  var actions = first.map(drawn => Action.list(drawn))
  for at in 0..4 { actions.push(:vote(at, :ann, :release)) }
  actions.extend([:aim(2), :round(:open(opening))])
  for at in 0..3 { actions.push(:vote(at, :bo, :release)) }
  actions.push(:look)
  for (action, step) in later {
    actions.push(action)
    if step is some(next) { actions.push(:round(next)) }
  }

  actions.extend([:round(:close), :approve, :look_and_approve])
  compare_on(actions)
}

type FewActions = List<Action> where it.size <= 6

test "the server agrees with the model through an import and its undoing" (
  first: [Drawn; 4],
  released: [Bool; 4],
  opening: Opening?,
  is_approved: Bool,
  later: FewActions,
) with scenarios {
  set_time_limit(5m)

  var actions: List<Action> = [:list(first[0]), :list(first[1]), :import_two(first[2], first[3])]
  for at in 0..4 {
    if released[at] { actions.push(:vote(at, :ann, :release)) }
  }

  actions.extend([:aim(1), :look])
  if opening is some(terms) { actions.push(:round(:open(terms))) }
  if is_approved { actions.extend([:round(:close), :look_and_approve]) }
  actions.extend(later)
  actions.extend([:undo, :look, :undo, :look_and_approve])
  compare_on(actions)
}

fn compare_on(actions: [Action]) {
  play(() => {
    var library = Library { curator: signed_in("curator"), voters: [invited("ann"), invited("bo")] }
    var model = Model {}
    for i, action in actions {
      if action.core() is not none and model.cores.is_empty() { continue }

      // Later names sort first, so that a tie that's broken by name would show.
      name = "Core {99 - i}"
      if action is :look {
        model.is_stale = false
        model.has_seen_last_import = true
      }

      if model.apply(action, name) {
        library.apply(action, name)
      } else {
        expect library.apply(action, name) fails e and e.kind is :invalid
      }

      library.expect_same_as(model)
    }
  })
}
