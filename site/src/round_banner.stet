// The round that the library is in, or why there's no vote.
import locale
import ../../share/round_terms { CurrentRound, Phase }

pub view RoundBanner(phase: Phase) {
  match phase {
    :before_rounds => {}
    :in_round(round) => <p class="alert round">
      <span><a href="/rounds"><strong>{round.name}</strong></a> " {terms(round)}"</span>
    </p>
    :between_rounds => <p class="alert round">
      <span>
        "The last round has ended. Until a curator opens the next, nobody votes and the proposed list is empty. "
        <a href="/rounds">"See the past rounds"</a>
      </span>
    </p>
  }
}

pub fn terms(round: CurrentRound) -> Text {
  time = locale.date_time(round.closes_at)
  closing = if round.is_open { "is open until {time}" } else { "closed on {time}" }
  "{closing}. Its quorum is {round.quorum.with_noun("release vote", "release votes")}."
}
