fn holding(id: Str, boxes: BoxCount, formations: Str, release: Size, keep: Size = 0) -> Holding {
  ids = formations.split(' ').list().map(name => Text(name))
  Holding { id, boxes, formations: Set.of(ids), tally: Tally { keep, release }, is_eligible: true }
}

fn verdicts(shelves: [Holding], target: Int) -> List<Text> {
  propose(shelves, target).map(step => match step.verdict {
    :taken => "{step.core.id} goes"
    :spared(last_of) => "{step.core.id} is the last {last_of.join(" ")}"
    :not_needed => "{step.core.id} isn't needed"
  })
}

fn unvoted() -> Holding { holding("z", 1, "chalk", 0) }

expect verdicts([], 10) == []

test "a tie isn't a majority, and nor is having no votes" {
  expect verdicts([unvoted(), holding("a", 5, "chalk", 2, keep: 2)], 10) == []
}

test "cores go by margin and not by release votes, and stop at exactly enough" {
  shelves = [unvoted(), holding("a", 5, "chalk", 5, keep: 4), holding("b", 5, "chalk", 2)]
  expect verdicts(shelves, 0) == ["b isn't needed", "a isn't needed"]
  expect verdicts(shelves, 5) == ["b goes", "a isn't needed"]
  expect verdicts(shelves, 6) == ["b goes", "a goes"]
}

test "of equal margins the larger core goes first, and then the one listed first" {
  shelves = [holding("c", 5, "chalk", 1), holding("b", 9, "chalk", 1), holding("a", 5, "chalk", 1)]
  expect verdicts(shelves, 99) == ["b goes", "a goes", "c is the last chalk"]
}

test "a spared core frees nothing, and still counts as an example of its other formations" {
  shelves = [holding("a", 50, "chalk coal salt", 3), holding("b", 5, "chalk", 1)]
  expect verdicts(shelves, 10) == ["a is the last coal salt", "b goes"]
}

test "a core that isn't eligible stays whatever its votes, and counts as an example" {
  held_back = Holding { ..holding("a", 50, "coal", 9), is_eligible: false }
  expect verdicts([held_back, holding("b", 5, "coal", 1)], 99) == ["b goes"]
}

// Small numbers make ties and shared formations common.
type Few = Int where 0 <= it <= 3

data Drawn { boxes: Few, top: Few, bottom: Few, release: Few, keep: Few, is_held_back: Bool }

test "it takes what a curator would by hand" (drawn: List<Drawn>, target: Few) {
  var shelves = List<Holding>()
  for i, it in drawn {
    id = i.zero_pad(6)
    core = holding(id, it.boxes + 1, "{it.top} {it.bottom}", it.release, keep: it.keep)
    shelves.push(Holding { ..core, is_eligible: not it.is_held_back })
  }

  taken = propose(shelves, target * 5).filter(step => step.verdict is :taken)
  expect taken.map(step => step.core.id) == take_by_hand(shelves, target * 5)
}

// Keeps pulling the least wanted core that can be spared, looking over all the shelves each time.
fn take_by_hand(shelves: [Holding], target: Int) -> List<Text> {
  var left = shelves.filter(_ => true), gone = List<Text>(), freed = 0
  while freed < target {
    var best: Holding? = none
    for core in left {
      if not core.is_eligible { continue }
      if core.tally.release <= core.tally.keep or not is_replaceable(core, left) { continue }
      if best is some(other) and priority(other) >= priority(core) { continue }
      best = core
    }

    chosen = best else break
    left.retain(core => core.id != chosen.id)
    gone.push(chosen.id)
    freed += chosen.boxes
  }

  gone
}

fn priority(core: Holding) -> (Int, Int) { (core.tally.release - core.tally.keep, core.boxes) }

fn is_replaceable(core: Holding, left: [Holding]) -> Bool {
  for id in core.formations {
    if not left.any(other => other.id != core.id and other.formations.has(id)) { return false }
  }

  true
}
