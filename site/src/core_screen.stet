// One core, with the formations that it passes through and what people think of it.
import calls
import icons { Icon }
import locale
import router
import widgets/dialog
import ../../share/round_terms { CurrentRound, why_no_vote }
import ../../src/account
import ../../src/cores { CoreRow }
import ../../src/remarks
import ../../src/rounds
import ./ballot { StandingVote, TallyBar, VoteButtons }
import ./discussion { Discussion }
import ./layout { Field, Shell }
import ./outlook { OutlookCard }
import ./rocks { CoreLog }
import ./wording
import ../../src/catalog

view CoreScreen(id: Text) at "/cores/{id}" in Shell {
  live core = await Server.cores.one(id)
  live thread = await Server.remarks.on_core(id)
  live allowed = await Server.account.allowed()
  live phase = await Server.rounds.phase()
  live no_vote = why_no_vote(@phase, @core.row.place)
  live details = @core.details
  live is_shelved = @core.disposal is none

  <title>{@details.name}</title>
  <header>
    <hgroup>
      <h1>{@details.name}</h1>
      <p>
        {wording.boxes(@details.boxes)}
        if not @details.locality.is_blank() { " · {@details.locality}" }
      </p>
    </hgroup>
    if @is_shelved and @allowed.has(:edit_catalog) { <CatalogButtons core={@core.row}/> }
  </header>
  <div class="columns">
    <section>
      <h2>"Formations, from the top down"</h2>
      <CoreLog layers={@core.row.layers}/>
      if not @details.notes.is_blank() {
        <h2>"Curator's notes"</h2>
        <p class="written">{@details.notes}</p>
      }
    </section>
    <section>
      <h2>"Votes"</h2>
      <TallyBar tally={@core.row.tally}/>
      if @core.votes_cleared_at is some(cleared_at) {
        <p class="alert">
          "Its votes were cleared on {locale.date_time(cleared_at)}, when its name or formations were corrected."
          if @is_shelved and @no_vote is none { " Anyone who voted before then has to vote again." }
        </p>
      }
      if @is_shelved and @no_vote is some(reason) {
        <p class="alert no-vote written">{reason}</p>
        if @allowed.has(:vote) { <p><StandingVote core={@core.row}/></p> }
      } else if @is_shelved and @allowed.has(:vote) {
        <VoteButtons core={@core.row}/>
        <p class="muted">"Others see only the totals. Press your choice again to take it back."</p>
      }
      <OutlookCard core={@core} phase={@phase}/>
      if @allowed.has(:run_rounds)
          and @core.row.place is :shortlisted
          and @phase is :in_round(round) {
        <WithdrawButton core={@core.row} round={round} key={round.number}/>
      }
      <h2>"Remarks"</h2>
      <Discussion core_id={id} thread={@thread}/>
    </section>
  </div>
}

view CatalogButtons(core: CoreRow) {
  live decision = calls.deciding_on(core)

  action remove() {
    skip if running

    is_sure = await dialog.confirm(
      "Remove {core.name} from the catalog?",
      detail: removal_warning(core),
      accept: "Remove the listing",
      is_destructive: true,
    )
    if not is_sure { return }
    await Server.catalog.remove(@decision.seen)
    router.push("/")
  }

  <div class="row">
    <a class="button" href="/cores/{core.id}/edit"><Icon name={icons.pencil}/>"Edit"</a>
    <button class="ghost" on.click={remove()}><Icon name={icons.eraser}/>"Remove"</button>
  </div>
}

view WithdrawButton(core: CoreRow, round: CurrentRound) {
  live decision = calls.deciding_on(round.number)
  var is_asking = false

  <div><button on.click={@is_asking = true}>"Withdraw from the shortlist"</button></div>
  if @is_asking {
    <dialog.Dialog aria-label="Withdraw {core.name}" on.close={@is_asking = false}>
      <form
        on.submit={
          await Server.rounds.withdraw(@decision.seen, core.id, form)
          @is_asking = false
        }
      >
        <h2>"Withdraw {core.name}"</h2>
        <p>"It keeps its votes, and can't return to {round.name}. Everyone will see the reason."</p>
        <Field label="Reason" name="reason" required/>
        <footer>
          <button type="button" on.click={@is_asking = false}>"Cancel"</button>
          <button class="primary">"Withdraw"</button>
        </footer>
      </form>
    </dialog.Dialog>
  }
}

fn removal_warning(core: CoreRow) -> Text {
  warning = "Do this only if it was listed by mistake. Its votes and remarks go with it."
  only_here = core.layers.filter(layer => layer.has_one_example()).map(layer => layer.name)
  if only_here.is_empty() { return warning }
  "{warning} It's the only core held of {wording.and_list(only_here)}."
}
