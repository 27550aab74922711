// Rounds of voting, as both the server and the page speak of them.
import ./values { name_key }

pub type RoundName = Text where not name_key(it).is_empty(), "Enter a name for the round."
pub type Quorum = Int where 1 <= it <= 100, "Enter a quorum from 1 to 100."

pub type WithdrawalReason = Text
  where not name_key(it).is_empty() and it.char_count() <= 200,
    "Give a reason of up to 200 characters."

pub const max_shortlist = 5_000
pub const shortlist_limits = "Pick from 1 to 5,000 cores for the shortlist."

pub const shortlist_is_full =
  "Nothing was picked, since a shortlist can have at most 5,000 cores. Narrow the search."

pub data CurrentRound { number: Int, name: Text, quorum: Int, closes_at: Moment, is_open: Bool }

pub type Phase = before_rounds | in_round(CurrentRound) | between_rounds

// Where a core stands with the current round's shortlist.
pub type Place = shortlisted | withdrawn(reason: Text) | left_off

// Says why nobody can vote on a core that's on the shelves, or none if geologists can.
pub fn why_no_vote(phase: Phase, place: Place) -> Text? {
  match phase {
    :before_rounds => none
    :between_rounds => "The last round has ended, so nobody can vote until the next one opens."
    :in_round(round) => match place {
      :left_off => "This core isn't on the shortlist of {round.name}, so it can't be voted on."
      :withdrawn(reason) =>
        "This core can't be voted on, since it was withdrawn from {round.name}: {reason}"
      :shortlisted if round.is_open => none
      :shortlisted => "{round.name} has closed, so no vote can be cast, changed or taken back."
    }
  }
}
