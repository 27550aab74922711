import calls { ExportCall, Seen }
import time
import server/scenarios { TestClient, anonymous, kill, start, wait }
import ../share/round_terms { CurrentRound }
import ../share/votes { Tally }
import ./account { joined, signed_in }
import ./catalog { add_core }
import ./library { proposed, row_of }
import ./main { play }
import ./proposal { aim_for }
import ./voting { vote }

with scenarios

// A scene starts on March 1, just after 09:00 UTC.
pub fn tomorrow_at(hour: Int) -> Moment {
  (time.parse("2027-03-02T00:00:00Z") else panic("that's a time")) + 1h * hour
}

// The call that opens a round. The cores' names are separated by spaces.
pub fn opening(
  reader: TestClient,
  name: RoundName,
  cores: Str,
  quorum: Quorum,
  closes_at: Moment,
) -> ExportCall<Int> {
  ids = cores.words().list().map(core => row_of(reader, core).id)
  Server.rounds.open(ids, name, quorum, closes_at)
}

pub fn round_of(reader: TestClient) -> CurrentRound {
  :in_round(round) = reader.send(Server.rounds.phase()) else panic("there's no round")
  round
}

pub fn too_few_votes(reader: TestClient) -> List<Text> {
  reader.send(Server.proposal.current()).too_few_votes.map(core => core.name)
}

pub data Spring { curator: TestClient, ann: TestClient, bo: TestClient, cy: TestClient }

// Opens Spring, with every core but Fir and a quorum of 2, until 17:00 tomorrow. The votes to
// release and to keep are then Ash 3-0, Birch 2-0, Cedar 2-1, Dale 1-0, Elm 2-0 and Fir 1-0.
pub fn hold_spring() -> Spring {
  (curator, ann, bo, cy) = (signed_in("curator"), joined("ann"), joined("bo"), joined("cy"))
  rows = """
    name,boxes,formations
    Ash,10,Chalk;Coal
    Birch,20,Chalk;Salt
    Cedar,30,Clay;Salt
    Dale,15,Clay
    Elm,5,Chalk
    Fir,40,Chalk;Clay
    """
  _ = curator.send(Server.catalog.import_cores(rows))
  aim_for(curator, 30)
  for name in ["Dale", "Fir"] { vote(ann, name, :release) }
  _ = curator.send(opening(curator, "Spring", "Ash Birch Cedar Dale Elm", 2, tomorrow_at(17)))
  for name in ["Ash", "Birch", "Cedar", "Elm"] {
    for geologist in [ann, bo] { vote(geologist, name, :release) }
  }

  vote(cy, "Ash", :release)
  vote(cy, "Cedar", :keep)
  Spring { curator, ann, bo, cy }
}

const springs_list: List<Text> = [
  "Birch frees 20",
  "Elm frees 5",
  "Ash is the last Coal",
  "Cedar is the last Salt",
]

test "the list considers just the shortlisted cores that have the quorum" {
  play(() => {
    Spring { ann, bo, .. } = hold_spring()
    expect round_of(ann) == CurrentRound {
      number: 1,
      name: "Spring",
      quorum: 2,
      closes_at: tomorrow_at(17),
      is_open: true,
    }

    expect proposed(ann) == springs_list and too_few_votes(ann) == ["Dale"]

    vote(bo, "Dale", :release)
    expect proposed(ann) == ["Birch frees 20", "Dale frees 15", "Ash is the last Coal"]
    expect ["Cedar", "Elm"].all(name => row_of(ann, name).outlook is :not_needed)
    expect too_few_votes(ann).is_empty()
  })
}

test "a keep vote doesn't count toward the quorum, and a tie isn't short of it" {
  play(() => {
    Spring { ann, bo, .. } = hold_spring()
    vote(bo, "Dale", :keep)
    expect proposed(ann) == springs_list and too_few_votes(ann).is_empty()
  })
}

test "a core that isn't shortlisted can't be voted on, but is an example" {
  play(() => {
    Spring { curator, ann, bo, .. } = hold_spring()
    refusal = "This core isn't on the shortlist of Spring, so it can't be voted on."
    expect vote(bo, "Fir", :release) fails e and e.message == refusal
    expect vote(ann, "Fir", none) fails e and e.message == refusal
    expect row_of(ann, "Fir").tally == Tally { release: 1 }

    _ = add_core(curator, "Gorse", 3, "Coal")
    expect vote(ann, "Gorse", :release) fails e and e.message == refusal
    expect proposed(ann) == ["Ash frees 10", "Birch frees 20"]
  })
}

test "only a curator opens a round, and only when there's none" {
  play(() => {
    Spring { curator, ann, .. } = hold_spring()
    summer = opening(curator, "Summer", "Fir", 1, tomorrow_at(99))
    expect ann.send(summer) fails e and e.message == "Only the curator can run a round."
    expect anonymous().send(summer) fails e and e.kind is :signed_out
    expect curator.send(summer) fails e
      and e.message == "Spring hasn't ended. Approve its list or abandon it first."
  })
}
