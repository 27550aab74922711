// Works out which cores can go. This knows nothing of the store or of who is asking.
import ../share/values { BoxCount }
import ../share/votes { Tally }

// A core on the shelves. Ids sort in the order that cores were listed. One that isn't
// eligible stays whatever its votes, and still counts as an example.
pub data Holding {
  id: Text,
  boxes: BoxCount,
  formations: Set<Text>,
  tally: Tally,
  is_eligible: Bool,
}

pub type Verdict =
  | taken
  | spared(last_of: List<Text>)  // No other core of these formations would be left.
  | not_needed                   // The cores above it free enough boxes.

pub data Step { core: Holding, verdict: Verdict }

// The formations that a core was spared for, if it was.
pub fn Step.last_of(self) -> List<Text> {
  if @verdict is :spared(ids) { ids } else { [] }
}

// Returns each eligible core that has a release majority, in order, with what becomes of it.
pub fn propose(shelves: [Holding], target: Int) -> List<Step> {
  // Each verdict follows from those above it.
  claim identical(result.map(step => step.core), rank(shelves))
  claim every i in 0..result.size { is_justified(shelves, target, result[..i], result[i]) }

  // Whatever the votes and the target, no formation is lost.
  claim every core in shelves {
    every formation in core.formations { examples_left(shelves, result, formation) >= 1 }
  }

  // The same, with no counting: one of its cores isn't on the list.
  claim if shelves.all_distinct(core => core.id) {
    every core in shelves {
      every formation in core.formations { leaves_example(shelves, result, formation) }
    }
  }

  // Each step is about a candidate from the shelves, and none comes twice.
  claim every step in result {
    is_candidate(step.core) and any core in shelves { identical(core, step.core) }
  }

  claim if shelves.all_distinct(core => core.id) { result.all_distinct(step => step.core.id) }

  var steps = List<Step>(), examples = count_examples(shelves), freed = 0
  for core in rank(shelves) {
    invariant freed == boxes_taken(steps)
    invariant every id: Text {
      (examples.get(id) else 0) == examples_left(shelves, steps, id)
    }

    invariant every id: Text {
      examples_left(shelves, steps, id) >= min(1, shelves.count(it => it.formations.has(id)))
    }

    invariant every i in 0..steps.size { is_justified(shelves, target, steps[..i], steps[i]) }

    verdict = if freed >= target { Verdict.not_needed } else { judge(core, examples) }
    if verdict is :taken {
      freed += core.boxes
      add_to_each(edit examples, core.formations, -1)
    }

    steps.push(Step { core, verdict })
  }

  prove identical(steps.map(step => step.core), rank(shelves))
  proof keeps_ids_distinct(shelves, steps)
  prove every formation: Text {
    if shelves.all_distinct(core => core.id) and examples_left(shelves, steps, formation) >= 1 {
      leaves_example(shelves, steps, formation)
    }
  } by {
    finds_example(shelves, steps, formation)
  }

  steps
}

pub fn taken_ids(steps: [Step]) -> List<Text> {
  // The list, its approval and the rules all call this, so only this claim would notice a slip.
  claim result == steps.filter(step => step.verdict is :taken).map(step => step.core.id)
  claim every id: Text { result.has(id) == takes(steps, id) }

  steps.filter(step => step.verdict is :taken).map(step => step.core.id)
}

// The widest margin comes first. In a tie the larger core does, so that fewer have to go, and then
// the one that was listed first.
fn rank(shelves: [Holding]) -> List<Holding> {
  claim is_permutation(result, shelves.filter(core => is_candidate(core)))
  claim every j in 0..result.size {
    every i in 0..j { not outranks(result[j], result[i]) }
  }

  var ranked = shelves.filter(core => core.is_eligible and core.tally.margin() > 0)
  ranked.sort_by(core => (-core.tally.margin(), -core.boxes, core.id[..]))
  ranked
}

fn judge(core: Holding, examples: Map<Text, Int>) -> Verdict {
  claim match result {
    :not_needed => false
    :taken => every id in core.formations { (examples.get(id) else 0) > 1 }
    :spared(ids) => not ids.is_empty() and every id: Text {
      ids.has(id) == (core.formations.has(id) and (examples.get(id) else 0) <= 1)
    }
  }

  var last_of = List<Text>()
  for formation in core.formations {
    if (examples.get(formation) else 0) <= 1 { last_of.push(formation) }
  }

  if last_of.is_empty() { :taken } else { :spared(last_of) }
}

// How many cores pass through each formation.
fn count_examples(shelves: [Holding]) -> Map<Text, Int> {
  claim every id: Text {
    (result.get(id) else 0) == shelves.count(core => core.formations.has(id))
  }

  var examples = Map<Text, Int>()
  for core in shelves { add_to_each(edit examples, core.formations, 1) }
  examples
}

fn add_to_each(edit counts: Map<Text, Int>, keys: Set<Text>, amount: Int) {
  claim every key: Text {
    (counts.get(key) else 0)
      == ((old counts).get(key) else 0) + if keys.has(key) { amount } else { 0 }
  }

  for key in keys { counts[key] = (counts.get(key) else 0) + amount }
}

// ## What the claims mean

pub spec fn is_candidate(core: Holding) -> Bool {
  core.is_eligible and core.tally.release > core.tally.keep
}

// Whether `a` has to be considered before `b`. Two cores only tie if they have the same id.
spec fn outranks(a: Holding, b: Holding) -> Bool {
  (margin_a, margin_b) = (a.tally.release - a.tally.keep, b.tally.release - b.tally.keep)
  if margin_a != margin_b { return margin_a > margin_b }
  if a.boxes != b.boxes { return a.boxes > b.boxes }
  a.id < b.id
}

pub spec fn takes(steps: [Step], id: Text) -> Bool {
  any step in steps { step.verdict is :taken and step.core.id == id }
}

spec fn is_justified(shelves: [Holding], target: Int, above: [Step], step: Step) -> Bool {
  needs_room = boxes_taken(above) < target
  formations = step.core.formations
  match step.verdict {
    :not_needed => not needs_room
    :taken => needs_room and every id in formations { examples_left(shelves, above, id) > 1 }
    :spared(last_of) => needs_room and not last_of.is_empty() and every id: Text {
      last_of.has(id) == (formations.has(id) and examples_left(shelves, above, id) <= 1)
    }
  }
}

spec fn boxes_taken(steps: [Step]) -> Int {
  steps.filter(step => step.verdict is :taken).sum(step => step.core.boxes)
}

spec fn examples_left(shelves: [Holding], steps: [Step], formation: Text) -> Int {
  shelves.count(core => core.formations.has(formation))
    - steps.count(step => step.verdict is :taken and step.core.formations.has(formation))
}

pub spec fn leaves_example(shelves: [Holding], steps: [Step], formation: Text) -> Bool {
  any core in shelves { core.formations.has(formation) and not takes(steps, core.id) }
}

// ## Lemmas

spec fn has_step_for_each_candidate(shelves: [Holding], steps: [Step]) -> Bool {
  voted = shelves.filter(core => is_candidate(core))
  is_permutation(steps.map(step => step.core), voted)
}

proof fn keeps_ids_distinct(shelves: [Holding], steps: [Step]) {
  require has_step_for_each_candidate(shelves, steps)
  claim if shelves.all_distinct(core => core.id) { steps.all_distinct(step => step.core.id) }

  if shelves.all_distinct(core => core.id) {
    prove shelves.filter(core => is_candidate(core)).all_distinct(core => core.id)
    prove steps.map(step => step.core).all_distinct(core => core.id)
  }
}

// If the count says that a core is left, it either isn't a candidate or has a step that isn't
// taken.
proof fn finds_example(shelves: [Holding], steps: [Step], formation: Text) {
  require shelves.all_distinct(core => core.id)
  require has_step_for_each_candidate(shelves, steps)
  require examples_left(shelves, steps, formation) >= 1
  claim leaves_example(shelves, steps, formation)

  ranked = steps.map(step => step.core)
  voted = shelves.filter(core => is_candidate(core))
  keeps_ids_distinct(shelves, steps)
  prove every step in steps {
    is_candidate(step.core) and any core in shelves { identical(core, step.core) }
  }

  if shelves.first_where(core => core.formations.has(formation) and not is_candidate(core))
      is some(core) {
    prove not takes(steps, core.id)
  } else {
    prove voted.count(core => core.formations.has(formation))
      == shelves.count(core => core.formations.has(formation))
    prove ranked.count(core => core.formations.has(formation))
      == voted.count(core => core.formations.has(formation))
    prove steps.count(step => step.core.formations.has(formation))
      == ranked.count(core => core.formations.has(formation))
    prove any step in steps {
      step.core.formations.has(formation) and step.verdict is not :taken
    }

    if steps.first_where(step => step.core.formations.has(formation) and step.verdict is not :taken)
        is some(step) {
      prove not takes(steps, step.core.id)
    }
  }
}
