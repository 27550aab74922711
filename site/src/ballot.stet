// A core's vote totals, and the buttons that a geologist votes with.
import calls
import icons { Icon }
import ../../share/votes { Choice, Tally }
import ../../src/cores { CoreRow }
import ../../src/voting { Question }

pub view TallyBar(tally: Tally) {
  <div class="tally">
    <small>
      if tally == Tally {} { "No votes" } else { "{tally.keep} keep · {tally.release} release" }
    </small>
    <div class="bar">
      if tally.keep > 0 { <span class="keep" style.flex-grow="{tally.keep}"></span> }
      if tally.release > 0 {
        <span class="release" style.flex-grow="{tally.release}"></span>
      }
    </div>
  </div>
}

// Pressing the chosen button again takes the vote back.
pub view VoteButtons(core: CoreRow) {
  live decision = calls.deciding_on(Question {
    core_id: core.id,
    name: core.name,
    boxes: core.boxes,
    formation_ids: core.layers.map(layer => layer.id),
  })

  <div class="choices" role="group" aria-label="Your vote on {core.name}">
    for choice in Choice.all {
      is_chosen = core.my_vote == choice
      <button
        class="small {choice.name}"
        aria-label="{verb(choice)} {core.name}"
        aria-pressed={is_chosen}
        on.click={await Server.voting.cast(@decision.seen, if is_chosen { none } else { choice })}
      >
        <Icon name={if is_chosen { icons.circle_check } else { icons.circle }}/>
        {verb(choice)}
      </button>
    }
  </div>
}

table verb(choice: Choice) -> Str {
  :keep    => "Keep"
  :release => "Release"
}

// What a geologist sees in place of the buttons, when a core can't be voted on.
pub view StandingVote(core: CoreRow) {
  <small class="muted standing-vote">
    if core.my_vote is some(choice) { "You voted to {choice.name}" } else { "Not voted" }
  </small>
}
