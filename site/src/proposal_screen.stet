// The proposed disposal list, and why it's as it is.
import editing { Draft }
import extra/data_table { column }
import ../../share/values { Target }
import ../../src/account
import ../../src/proposal { Proposal, ThinCore }
import ../../src/rounds
import ./approve_button { ApproveButton }
import ./ballot { TallyBar }
import ./disposal_list { SparedList, TakenTable }
import ./layout { Shell }
import ./round_banner { RoundBanner }
import ./wording

view ProposalScreen() at "/proposal" in Shell {
  live list = await Server.proposal.current()
  live allowed = await Server.account.allowed()
  live phase = await Server.rounds.phase()
  live is_provisional = @phase is :in_round(round) and round.is_open
  live is_between_rounds = @phase is :between_rounds

  <title>"Proposed list"</title>
  <header>
    <hgroup>
      <h1>"Proposed list"</h1>
      <p>
        if @phase is :before_rounds {
          "Cores with a release majority"
        } else {
          "Shortlisted cores with a release majority and the quorum"
        }
        " go by margin, until enough boxes are freed."
      </p>
    </hgroup>
    if @allowed.has(:set_target) { <TargetForm target={@list.target}/> }
  </header>
  <RoundBanner phase={@phase}/>
  <div class="card stack">
    if @is_provisional {
      <p class="provisional">
        <span class="badge warning">"Provisional"</span>
        " Votes can still change this list, so it can't be approved until the round closes."
      </p>
    }
    <dl class="stats">
      <div><dt>"Boxes that must go"</dt><dd>{@list.target.with_commas()}</dd></div>
      <div><dt>"Boxes on the list"</dt><dd>{boxes_freed(@list).with_commas()}</dd></div>
      <div><dt>"Cores on the list"</dt><dd>{@list.taken.size.with_commas()}</dd></div>
      <div><dt>"Cores spared"</dt><dd>{@list.spared.size.with_commas()}</dd></div>
    </dl>
    if @list.target > 0 { <Shelf list={@list}/> }
    <div class="row">
      <p class="outcome" role="status">
        if @is_between_rounds { "Nothing can go between rounds." } else { "{outcome(@list)}" }
      </p>
      if @allowed.has(:approve) {
        <ApproveButton list={@list} is_provisional={@is_provisional}/>
      }
    </div>
  </div>
  if @list.target > 0 and not @is_between_rounds {
    <Verdicts list={@list} has_round={@phase is :in_round(_)}/>
  }
  if not @list.too_few_votes.is_empty() { <TooFewVotes cores={@list.too_few_votes}/> }
}

view TargetForm(target: Target) {
  var draft = Draft.of(target)

  <form
    class="row target"
    edits={edit @draft}
    key={1}
    on.submit={await Server.proposal.set_target(form)}
  >
    <label for="target">"Boxes to free"</label>
    <div><input id="target" inputmode="numeric" value={edit @draft} required/></div>
    <button>"Set target"</button>
  </form>
}

// The shelf space that each core on the list frees, and a gap for what's still to find.
view Shelf(list: Proposal) {
  live shortfall = list.target - boxes_freed(list)

  <div
    class="shelf"
    role="img"
    aria-label="{boxes_freed(list)} of {wording.boxes(list.target)} freed"
  >
    for core in list.taken {
      <span
        class="freed"
        style.flex-grow="{core.boxes}"
        data-tip="{core.name}: {wording.boxes(core.boxes)}"
      >
        <span>{core.name}</span>
      </span>
    }
    if @shortfall > 0 {
      <span class="shortfall" style.flex-grow="{@shortfall}">
        <span>"{@shortfall.with_commas()} to find"</span>
      </span>
    }
  </div>
}

view Verdicts(list: Proposal, has_round: Bool) {
  <div class="columns with-aside">
    <section class="wide">
      <h2>"To go"</h2>
      if list.taken.is_empty() {
        <p class="empty">
          "No core can go yet. One needs "
          if has_round { "a place on the shortlist, the quorum, " }
          "a release majority, and another example of each of its formations."
        </p>
      } else {
        <TakenTable cores={list.taken}/>
      }
      if list.not_needed > 0 {
        <p class="muted reserve">
          "Voted for release, but not needed to reach the target: "
          <a href="/?filter=outlook:not_needed&sort=-margin">{wording.cores(list.not_needed)}</a>
        </p>
      }
    </section>
    <section>
      <h2>"Spared as a last example"</h2>
      if list.spared.is_empty() { <p class="empty">"No core has had to be spared."</p> }
      <SparedList cores={list.spared}/>
    </section>
  </div>
}

view TooFewVotes(cores: List<ThinCore>) {
  live columns = [
    column("name", "Core", cell_class: "wrap"),
    column("votes", "Votes", has_data: false),
    column("boxes", "Boxes"),
  ]
  live table = data_table.table(cores, core => core.id, @columns, default_sort: "name")

  <section class="too-few">
    <h2>"Too few votes"</h2>
    <p class="muted">"These have a release majority, but fewer release votes than the quorum."</p>
    <data_table.Table table={@table} label="Cores with too few votes">
      view cell(core, field) {
        match field {
          "name" => <div class="titled"><a href="/cores/{core.id}">{core.name}</a></div>
          "votes" => <TallyBar tally={core.tally}/>
          else => "{@table.cell_text(core, field)}"
        }
      }
    </data_table.Table>
    if @table.page_count > 1 { <data_table.Footer table={@table}/> }
  </section>
}

fn boxes_freed(list: Proposal) -> Int { list.taken.last()?.freed else 0 }

fn outcome(list: Proposal) -> Text {
  extra = boxes_freed(list) - list.target
  if list.target == 0 { return "Nothing has to go until the curator sets a target." }
  if extra < 0 {
    return "The list is {wording.boxes(-extra)} short of the target."
  }

  if extra == 0 { return "The list meets the target exactly." }
  "The list meets the target, with {wording.boxes(extra)} over."
}
