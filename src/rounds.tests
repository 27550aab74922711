import calls { ExportCall, Seen }
import time
import server/scenarios { Call, TestClient, anonymous, kill, move_clock, start, wait }
import ../share/round_terms { CurrentRound, why_no_vote }
import ../share/votes { Tally }
import ./account { recovered, signed_in }
import ./catalog { add_core, correct, details, remove_core, shelved_names }
import ./disposals { approval }
import ./history
import ./imports { import_rows }
import ./remarks
import ./library { proposed, row_of }
import ./main { play, play_on }
import ./people { invited }
import ./proposal { aim_for }
import ./state { empty_library }
import ./voting { vote, voting_on }

with scenarios

// A scene starts on March 1, just after 09:00 UTC.
pub fn tomorrow_at(hour: Int) -> Moment {
  (time.parse("2027-03-02T00:00:00Z") else panic("that's a time")) + 1h * hour
}

// The call that opens a round. The cores' names are separated by spaces.
pub fn opening(
  reader: TestClient,
  name: RoundName,
  cores: Str,
  quorum: Quorum,
  closes_at: Moment,
) -> ExportCall<Int> {
  ids = cores.words().list().map(core => row_of(reader, core).id)
  Server.rounds.open(ids, name, quorum, closes_at)
}

pub fn round_of(reader: TestClient) -> CurrentRound {
  :in_round(round) = reader.send(Server.rounds.phase()) else panic("there's no round")
  round
}

pub fn close_round(curator: TestClient) {
  curator.send(Server.rounds.close(Seen.of(round_of(curator).number)))
}

pub fn abandon_round(curator: TestClient) {
  curator.send(Server.rounds.abandon(Seen.of(round_of(curator).number)))
}

pub fn withdrawing(reader: TestClient, core: Str, reason: WithdrawalReason) -> ExportCall<()> {
  Server.rounds.withdraw(Seen.of(round_of(reader).number), row_of(reader, core).id, reason)
}

pub fn records_of(reader: TestClient) -> List<Text> {
  reader.send(Server.rounds.records()).map(round => {
    ending: Text = match round.stage {
      :voting | :closed => "not ended"
      :abandoned => "abandoned"
      :approved(number) => "disposal {number}"
    }

    withdrawn = round.withdrawn.map(it => ", without {it.name} ({it.reason})").sorted().join("")
    "{round.name}: {round.cores} cores, quorum {round.quorum}, {ending}{withdrawn}"
  })
}

pub fn wait_until(moment: Moment) { wait(moment - Clock.now()) }

pub fn too_few_votes(reader: TestClient) -> List<Text> {
  reader.send(Server.proposal.current()).too_few_votes.map(core => core.name)
}

pub data Spring { curator: TestClient, ann: TestClient, bo: TestClient, cy: TestClient }

// Opens Spring, with every core but Fir and a quorum of 2, until 17:00 tomorrow. The votes to
// release and to keep are then Ash 3-0, Birch 2-0, Cedar 2-1, Dale 1-0, Elm 2-0 and Fir 1-0.
pub fn hold_spring() -> Spring {
  (curator, ann, bo, cy) = (signed_in("curator"), invited("ann"), invited("bo"), invited("cy"))
  rows = """
    Ash,10,Chalk;Coal
    Birch,20,Chalk;Salt
    Cedar,30,Clay;Salt
    Dale,15,Clay
    Elm,5,Chalk
    Fir,40,Chalk;Clay
    """
  import_rows(curator, rows)
  aim_for(curator, 30)
  for name in ["Dale", "Fir"] { vote(ann, name, :release) }
  _ = curator.send(opening(curator, "Spring", "Ash Birch Cedar Dale Elm", 2, tomorrow_at(17)))
  for name in ["Ash", "Birch", "Cedar", "Elm"] {
    for geologist in [ann, bo] { vote(geologist, name, :release) }
  }

  vote(cy, "Ash", :release)
  vote(cy, "Cedar", :keep)
  Spring { curator, ann, bo, cy }
}

const springs_list: List<Text> = [
  "Birch frees 20",
  "Elm frees 5",
  "Ash is the last Coal",
  "Cedar is the last Salt",
]

test "the list considers just the shortlisted cores that have the quorum" {
  play(() => {
    Spring { ann, bo, .. } = hold_spring()
    expect round_of(ann) == CurrentRound {
      number: 1,
      name: "Spring",
      quorum: 2,
      closes_at: tomorrow_at(17),
      is_open: true,
    }

    expect proposed(ann) == springs_list and too_few_votes(ann) == ["Dale"]

    vote(bo, "Dale", :release)
    expect proposed(ann) == ["Birch frees 20", "Dale frees 15", "Ash is the last Coal"]
    expect ["Cedar", "Elm"].all(name => row_of(ann, name).outlook is :not_needed)
    expect too_few_votes(ann).is_empty()
  })
}

test "a keep vote doesn't count toward the quorum, and a tie isn't short of it" {
  play(() => {
    Spring { ann, bo, .. } = hold_spring()
    vote(bo, "Dale", :keep)
    expect proposed(ann) == springs_list and too_few_votes(ann).is_empty()
  })
}

test "a core that isn't shortlisted can't be voted on, but is an example" {
  play(() => {
    Spring { curator, ann, bo, .. } = hold_spring()
    refusal = "This core isn't on the shortlist of Spring, so it can't be voted on."
    expect vote(bo, "Fir", :release) fails e and e.message == refusal
    expect vote(ann, "Fir", none) fails e and e.message == refusal
    expect row_of(ann, "Fir").tally == Tally { release: 1 }

    _ = add_core(curator, "Gorse", 3, "Coal")
    expect vote(ann, "Gorse", :release) fails e and e.message == refusal
    expect proposed(ann) == ["Ash frees 10", "Birch frees 20"]
  })
}

test "only a curator opens a round, and only when there's none" {
  play(() => {
    Spring { curator, ann, .. } = hold_spring()
    summer = opening(curator, "Summer", "Fir", 1, tomorrow_at(99))
    expect ann.send(summer) fails e and e.message == "Only the curator can run a round."
    expect anonymous().send(summer) fails e and e.kind is :signed_out
    expect curator.send(summer) fails e
      and e.message == "Spring hasn't ended. Approve its list or abandon it first."
    close_round(curator)
    expect curator.send(summer) fails e
      and e.message == "Spring hasn't ended. Approve its list or abandon it first."
  })
}

test "a round isn't opened on terms that are out of range, or with a core that has left" {
  play(() => {
    curator = hold_spring().curator
    abandon_round(curator)
    (ash, later) = (row_of(curator, "Ash").id, tomorrow_at(99))
    expect curator.send(Server.rounds.open([], "Summer", 1, later)) fails e
      and e.message == shortlist_limits

    // A change's time is in whole milliseconds, so any fraction could still be in its future.
    now = Moment.epoch() + Duration.from_ms(Clock.now().ms())
    expect curator.send(Server.rounds.open([ash], "Summer", 1, now)) fails e
      and e.message == "Choose a closing time in the future."

    with_dale = opening(curator, "Summer", "Ash Dale", 1, later)
    remove_core(curator, "Dale")
    expect curator.send(with_dale) fails e
      and e.message == "Nothing was opened, since a picked core is no longer on the shelves."

    // The page's types can't hold these.
    call = curator.new_call(Server.rounds.open([ash], "Summer", 100, later))
    for (right, wrong) in [(":100", ":0"), (":100", ":101"), ("Summer", " \u{200b}")] {
      expect call.body.contains(right)
      expect Call { ..call, body: call.body.replace(right, wrong) }.send().status() == 400
    }

    expect curator.send(Server.rounds.phase()) is :between_rounds
    expect call.send().status() == 200
  })
}

// ## Closing

const spring_has_closed = "Spring has closed, so no vote can be cast, changed or taken back."
const cannot_reopen = "Spring has closed, and can't reopen."

test "a round closes at its time, even if the server is stopped then" {
  play(() => {
    Spring { curator, cy, .. } = hold_spring()
    wait_until(tomorrow_at(16))
    kill()
    wait(2h)
    start([])

    round = round_of(cy)
    expect not round.is_open and round.closes_at == tomorrow_at(17)
    expect curator.send(Server.rounds.postpone(Seen.of(1), tomorrow_at(99))) fails e
      and e.message == cannot_reopen
    expect close_round(curator) fails e and e.message == cannot_reopen
    expect vote(cy, "Dale", :release) fails e and e.message == spring_has_closed
    expect vote(cy, "Cedar", :release) fails e and e.message == spring_has_closed
    expect vote(cy, "Cedar", none) fails e and e.message == spring_has_closed
    cy.send(Server.remarks.add(row_of(cy, "Cedar").id, "Keep it."))
    expect proposed(cy) == springs_list
  })
}

test "a round that's postponed takes votes until just before its new time" {
  play(() => {
    Spring { curator, bo, cy, .. } = hold_spring()
    expect curator.send(Server.rounds.postpone(Seen.of(1), tomorrow_at(each(16, 17)))) fails e
      and e.message == "Choose a time after the present closing time."
    curator.send(Server.rounds.postpone(Seen.of(1), tomorrow_at(41)))
    wait_until(tomorrow_at(18))
    vote(cy, "Dale", :release)

    dale = row_of(cy, "Dale")
    wait_until(tomorrow_at(41) - 1s)
    bo.send(voting_on(dale, :release))
    wait_until(tomorrow_at(41))
    expect cy.send(voting_on(dale, :keep)) fails e and e.message == spring_has_closed
    expect row_of(cy, "Dale").tally == Tally { release: 3 }
  })
}

// In a scene, a call takes a few milliseconds to arrive.
test "a vote at the closing time exactly is too late" {
  var db = empty_library()
  db.rounds.insert(1, Round { name: "Spring", quorum: 2, closes_at: tomorrow_at(17) })
  expect why_no_vote(db.phase(tomorrow_at(17) - 1ms), :shortlisted) is none
  expect why_no_vote(db.phase(tomorrow_at(17)), :shortlisted) == spring_has_closed
}

test "a round stays closed if the clock is set back" {
  play(() => {
    Spring { curator, cy, .. } = hold_spring()
    if each(true, false) { close_round(curator) } else { wait_until(tomorrow_at(17) + 5s) }
    move_clock(-1h)
    expect not round_of(cy).is_open
    expect vote(cy, "Dale", :release) fails e and e.message == spring_has_closed
  })
}

test "corrections and removals go on after closing" {
  play(() => {
    Spring { curator, ann, .. } = hold_spring()
    close_round(curator)
    correct(curator, "Elm", details("Elm", 5, "Chalk,Clay"))
    expect row_of(ann, "Elm").tally == Tally {}
    expect vote(ann, "Elm", :release) fails e and e.message == spring_has_closed
    expect proposed(ann) == ["Birch frees 20", "Ash is the last Coal", "Cedar is the last Salt"]

    remove_core(curator, "Dale")
    expect too_few_votes(ann).is_empty()
      and records_of(ann) == ["Spring: 4 cores, quorum 2, not ended"]
  })
}

// ## Ending

const no_round = "The last round has ended, so nobody can vote until the next one opens."

test "a list is approved only after closing, and that ends its round" {
  play(() => {
    Spring { curator, ann, .. } = hold_spring()
    (approving, with_birch) =
      (approval(curator), opening(curator, "Summer", "Birch", 1, tomorrow_at(99)))
    expect curator.send(approving) fails e
      and e.message == "The list is provisional until Spring closes, so it can't be approved."

    // Neither of these changes the list that was shown.
    curator.send(Server.rounds.postpone(Seen.of(1), tomorrow_at(18)))
    wait_until(tomorrow_at(18))
    expect curator.send(approving) == 1

    record = ann.send(Server.history.one(1))
    expect record.round == "Spring" and record.taken.map(core => core.name) == ["Birch", "Elm"]
    expect ann.send(Server.proposal.current()).target == 5
    expect proposed(ann).is_empty() and too_few_votes(ann).is_empty()
    for name in ["Ash", "Cedar", "Dale", "Fir"] {
      expect vote(ann, name, :keep) fails e and e.message == no_round
    }

    expect curator.send(with_birch) fails e and e.message.contains("no longer on the shelves")
  })
}

test "abandoning a round disposes of nothing, and keeps its votes and the target" {
  play(() => {
    Spring { curator, ann, .. } = hold_spring()
    if each(true, false) { close_round(curator) }
    approving = approval(curator)
    abandon_round(curator)
    expect curator.send(approving) fails e and e.code == "changed_elsewhere"
    expect curator.send(approval(curator)) fails e and e.message.contains("no cores on the list")
    expect shelved_names(ann).size == 6 and ann.send(Server.proposal.current()).target == 30
    expect proposed(ann).is_empty() and row_of(ann, "Ash").tally == Tally { release: 3 }
    expect vote(ann, "Ash", none) fails e and e.message == no_round
  })
}

test "only a curator takes a step in a round, and only the one that they saw" {
  play(() => {
    Spring { curator, ann, .. } = hold_spring()
    spring = Seen.of(1)
    steps = [
      Server.rounds.postpone(spring, tomorrow_at(999)),
      Server.rounds.close(spring),
      Server.rounds.abandon(spring),
      withdrawing(curator, "Ash", "On loan"),
    ]
    for step in steps {
      expect ann.send(step) fails e and e.message == "Only the curator can run a round."
    }

    abandon_round(curator)
    if each(true, false) {
      _ = curator.send(opening(curator, "Summer", "Fir", 1, tomorrow_at(99)))
    }

    for step in steps {
      expect curator.send(step) fails e and e.message == "That round has ended."
    }
  })
}

test "votes outlast their rounds, and the past rounds are kept, newest first" {
  play(() => {
    Spring { curator, ann, .. } = hold_spring()
    wait_until(tomorrow_at(18))
    _ = curator.send(approval(curator))

    _ = curator.send(opening(curator, "Summer", "Ash Cedar Dale", 3, tomorrow_at(99)))
    expect proposed(ann) == ["Ash is the last Coal"] and too_few_votes(ann) == ["Cedar", "Dale"]
    wait_until(tomorrow_at(19))
    close_round(curator)
    expect curator.send(approval(curator)) fails e and e.message.contains("no cores on the list")
    wait_until(tomorrow_at(20))
    abandon_round(curator)

    _ = curator.send(opening(curator, "Autumn", "Dale Fir", 1, tomorrow_at(99)))
    expect proposed(ann) == ["Fir frees 40"] and row_of(ann, "Dale").outlook is :not_needed
    wait_until(tomorrow_at(21))
    abandon_round(curator)
    kill()
    start([])
    expect records_of(ann) == [
      "Autumn: 2 cores, quorum 1, abandoned",
      "Summer: 3 cores, quorum 3, abandoned",
      "Spring: 5 cores, quorum 2, disposal 1",
    ]
    closings = ann.send(Server.rounds.records()).map(round => round.closes_at)
    for i, hour in [21, 19, 17] { expect 0s <= closings[i] - tomorrow_at(hour) < 1s }
  })
}

// ## Withdrawing a core

test "a withdrawn core keeps its votes and is an example, and its record never changes" {
  play(() => {
    (Spring { curator, ann, .. }, deputy) = (hold_spring(), invited("di", :curator))
    close_round(curator)
    approving = approval(curator)
    deputy.send(withdrawing(deputy, "Birch", "On loan to the museum"))
    expect curator.send(approving) fails e and e.code == "changed_elsewhere"
    expect row_of(ann, "Birch").tally == Tally { release: 2 }
    expect proposed(ann) == ["Elm frees 5", "Cedar frees 30", "Ash is the last Coal"]
    _ = curator.send(approval(curator))

    record = "Spring: 4 cores, quorum 2, disposal 1, without Birch (On loan to the museum)"
    expect records_of(ann) == [record]
    correct(curator, "Birch", details("Beech", 20, "Chalk,Salt"))
    remove_core(curator, "Dale")
    expect records_of(ann) == [record]
  })
}

test "a withdrawn core is out for the rest of its round, and no longer" {
  play(() => {
    Spring { curator, cy, .. } = hold_spring()
    curator.send(withdrawing(curator, "Dale", "On loan"))
    expect too_few_votes(cy).is_empty()
    expect vote(cy, "Dale", :release) fails e
      and e.message == "This core can't be voted on, since it was withdrawn from Spring: On loan"
    for name in ["Dale", "Fir"] {
      expect curator.send(withdrawing(curator, name, "Lost")) fails e
        and e.message == "{name} isn't on the shortlist of Spring."
    }

    abandon_round(curator)
    _ = curator.send(opening(curator, "Summer", "Dale", 2, tomorrow_at(99)))
    vote(cy, "Dale", :release)
    expect proposed(cy) == ["Dale frees 15"]
  })
}

test "a withdrawal needs a reason, of up to 200 characters" {
  play(() => {
    curator = hold_spring().curator
    call = curator.new_call(withdrawing(curator, "Dale", "WHY"))
    reasons: List<Text> = ["", " \u{a0}", "\u{200b}", "é".repeat(201), "é".repeat(200)]
    statuses =
      reasons.map(it => Call { ..call, body: call.body.replace("WHY", it) }.send().status())
    expect statuses == [400, 400, 400, 400, 200]
  })
}

// ## A library that was saved before there were rounds

const library_before_rounds = embed "../test/library_before_rounds/"

// The release before rounds saved that library, with the cores, target and votes of `hold_spring`.
fn play_before_rounds(scene: fn(TestClient)) {
  play_on(library_before_rounds, () => scene(recovered("curator")))
}

const old_list: List<Text> = [
  "Birch frees 20",
  "Elm frees 5",
  "Fir frees 40",
  "Ash is the last Coal",
]

test "until its first round, a library is voted on and approved as before" {
  play_before_rounds(curator => {
    expect curator.send(Server.rounds.phase()) is :before_rounds and proposed(curator) == old_list
    vote(recovered("ann"), "Fir", none)
    expect curator.send(approval(curator)) == 1
    record = curator.send(Server.history.one(1))
    expect record.round is none and record.taken.map(core => core.name) == ["Birch", "Elm", "Dale"]
    expect records_of(curator).is_empty()
  })
}

test "approval fails if a round has opened since, though the list is the same" {
  play_before_rounds(curator => {
    (approving, deputy) = (approval(curator), invited("di", :curator))
    _ = deputy.send(opening(deputy, "Spring", "Ash Birch Cedar Dale Elm Fir", 1, tomorrow_at(17)))
    close_round(deputy)
    expect proposed(curator) == old_list
    expect curator.send(approving) fails e and e.code == "changed_elsewhere"
    expect curator.send(approval(curator)) == 1
  })
}
