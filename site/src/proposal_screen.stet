// The proposed disposal list, and why it's as it is.
import editing { Draft }
import ../../share/values { Target }
import ../../src/account
import ../../src/proposal { Proposal }
import ./approve_button { ApproveButton }
import ./disposal_list { SparedList, TakenTable }
import ./layout { Shell }
import ./wording

view ProposalScreen() at "/proposal" in Shell {
  live list = await Server.proposal.current()
  live allowed = await Server.account.allowed()

  <title>"Proposed list"</title>
  <header>
    <hgroup>
      <h1>"Proposed list"</h1>
      <p>"Cores with a release majority go by margin, until enough boxes are freed."</p>
    </hgroup>
    if @allowed.has(:set_target) { <TargetForm target={@list.target}/> }
  </header>
  <div class="card stack">
    <dl class="stats">
      <div><dt>"Boxes that must go"</dt><dd>{@list.target.with_commas()}</dd></div>
      <div><dt>"Boxes on the list"</dt><dd>{boxes_freed(@list).with_commas()}</dd></div>
      <div><dt>"Cores on the list"</dt><dd>{@list.taken.size.with_commas()}</dd></div>
      <div><dt>"Cores spared"</dt><dd>{@list.spared.size.with_commas()}</dd></div>
    </dl>
    if @list.target > 0 { <Shelf list={@list}/> }
    <div class="row">
      <p class="outcome" role="status">{outcome(@list)}</p>
      if @allowed.has(:approve) { <ApproveButton list={@list}/> }
    </div>
  </div>
  if @list.target > 0 { <Verdicts list={@list}/> }
}

view TargetForm(target: Target) {
  var draft = Draft.of(target)

  <form
    class="row target"
    edits={edit @draft}
    key={1}
    on.submit={await Server.proposal.set_target(form)}
  >
    <label for="target">"Boxes to free"</label>
    <div><input id="target" inputmode="numeric" value={edit @draft} required/></div>
    <button>"Set target"</button>
  </form>
}

// The shelf space that each core on the list frees, and a gap for what's still to find.
view Shelf(list: Proposal) {
  live shortfall = list.target - boxes_freed(list)

  <div
    class="shelf"
    role="img"
    aria-label="{boxes_freed(list)} of {wording.boxes(list.target)} freed"
  >
    for core in list.taken {
      <span
        class="freed"
        style.flex-grow="{core.boxes}"
        data-tip="{core.name}: {wording.boxes(core.boxes)}"
      >
        <span>{core.name}</span>
      </span>
    }
    if @shortfall > 0 {
      <span class="shortfall" style.flex-grow="{@shortfall}">
        <span>"{@shortfall.with_commas()} to find"</span>
      </span>
    }
  </div>
}

view Verdicts(list: Proposal) {
  <div class="columns with-aside">
    <section class="wide">
      <h2>"To go"</h2>
      if list.taken.is_empty() {
        <p class="empty">
          "No core can go yet. One needs a release majority, and another example of each of its formations."
        </p>
      } else {
        <TakenTable cores={list.taken}/>
      }
      if list.not_needed > 0 {
        <p class="muted reserve">
          "Voted for release, but not needed to reach the target: "
          <a href="/?filter=outlook:not_needed&sort=-margin">{wording.cores(list.not_needed)}</a>
        </p>
      }
    </section>
    <section>
      <h2>"Spared as a last example"</h2>
      if list.spared.is_empty() { <p class="empty">"No core has had to be spared."</p> }
      <SparedList cores={list.spared}/>
    </section>
  </div>
}

fn boxes_freed(list: Proposal) -> Int { list.taken.last()?.freed else 0 }

fn outcome(list: Proposal) -> Text {
  extra = boxes_freed(list) - list.target
  if list.target == 0 { return "Nothing has to go until the curator sets a target." }
  if extra < 0 {
    return "The list is {wording.boxes(-extra)} short of the target."
  }

  if extra == 0 { return "The list meets the target exactly." }
  "The list meets the target, with {wording.boxes(extra)} over."
}
