// The current round, with what a curator can do to it, and the rounds that have ended.
import calls
import locale
import extra/data_table { column }
import widgets/dialog
import ../../share/round_terms { CurrentRound }
import ../../src/account
import ../../src/rounds { RoundRecord, WithdrawnCore }
import ./layout { Field, Shell }
import ./round_banner
import ./wording

view RoundsScreen() at "/rounds" in Shell {
  live phase = await Server.rounds.phase()
  live records = await Server.rounds.records()
  live allowed = await Server.account.allowed()

  <title>"Rounds"</title>
  <header>
    <hgroup>
      <h1>"Rounds"</h1>
      <p>"Each round puts a shortlist of cores to the vote, until its closing time."</p>
    </hgroup>
    if @allowed.has(:run_rounds) and @phase is not :in_round(_) {
      <a class="button primary" href="/rounds/new">"Open a round"</a>
    }
  </header>
  <div class="card stack current-round">
    match @phase {
      :before_rounds => <p>"No round has opened yet, so any core can be voted on at any time."</p>
      :between_rounds => <p>
        "The last round has ended. Nobody votes until a curator opens the next."
      </p>
      :in_round(round) => {
        <p><strong>{round.name}</strong> " {round_banner.terms(round)}"</p>
        if @records.first_where(it => it.number == round.number) is some(record) {
          <p>
            "Its shortlist has "
            <a href="/?filter=shortlist:on">{wording.cores(record.cores)}</a> "."
          </p>
          if not record.withdrawn.is_empty() {
            <div><strong>"Withdrawn"</strong><Withdrawn cores={record.withdrawn}/></div>
          }
        }
        if @allowed.has(:run_rounds) { <RoundButtons round={round} key={round.number}/> }
      }
    }
  </div>
  <PastRounds records={@records.filter(it => it.stage is :abandoned | :approved(_))}/>
}

view RoundButtons(round: CurrentRound) {
  live decision = calls.deciding_on(round.number)
  var is_postponing = false

  action close() {
    skip if running

    is_sure = await dialog.confirm(
      "Close {round.name} now?",
      detail: "Nobody can then cast, change or take back a vote, and it can't reopen.",
      accept: "Close the round",
    )
    if is_sure { await Server.rounds.close(@decision.seen) }
  }

  action abandon() {
    skip if running

    is_sure = await dialog.confirm(
      "Abandon {round.name}?",
      detail: "No core goes, and the votes and the target stay as they are. This can't be undone.",
      accept: "Abandon the round",
      is_destructive: true,
    )
    if is_sure { await Server.rounds.abandon(@decision.seen) }
  }

  <div class="row">
    if round.is_open {
      <button on.click={@is_postponing = true}>"Postpone"</button>
      <button on.click={close()}>"Close now"</button>
    } else {
      <a class="button primary" href="/proposal">"Review the list"</a>
    }
    <button class="ghost end" on.click={abandon()}>"Abandon"</button>
  </div>
  if @is_postponing {
    <dialog.Dialog aria-label="Postpone the closing time" on.close={@is_postponing = false}>
      <form
        on.submit={
          await Server.rounds.postpone(@decision.seen, form)
          @is_postponing = false
        }
      >
        <h2>"Postpone the closing time"</h2>
        <p>"{round.name} {round_banner.terms(round)}"</p>
        <Field label="New closing time" name="closes_at" type="datetime-local" required/>
        <footer>
          <button type="button" on.click={@is_postponing = false}>"Cancel"</button>
          <button class="primary">"Save"</button>
        </footer>
      </form>
    </dialog.Dialog>
  }
}

view PastRounds(records: List<RoundRecord>) {
  live columns = [
    column("name", "Round", sortable: false, cell_class: "wrap"),
    column("closes_at", "Closed", sortable: false),
    column("quorum", "Quorum", sortable: false),
    column("cores", "Shortlist", sortable: false),
    column("ending", "Outcome", has_data: false),
    column("withdrawals", "Withdrawn", cell_class: "wrap", has_data: false),
  ]
  live table = data_table.table(records, round => "{round.number}", @columns)

  <section class="past-rounds">
    <h2>"Past rounds"</h2>
    <data_table.Table table={@table} label="Past rounds" empty="No round has ended yet.">
      view cell(round, field) {
        match field {
          "name" => <strong class="written">{round.name}</strong>
          "closes_at" => "{locale.date_time(round.closes_at)}"
          "cores" => "{wording.cores(round.cores)}"
          "ending" => if round.stage is :approved(number) {
            <a href="/disposals/{number}">"Disposal {number}"</a>
          } else {
            "Abandoned"
          }
          "withdrawals" if round.withdrawn.is_empty() => <span class="muted">"None"</span>
          "withdrawals" => <Withdrawn cores={round.withdrawn}/>
          else => "{@table.cell_text(round, field)}"
        }
      }
    </data_table.Table>
    if @table.page_count > 1 { <data_table.Footer table={@table}/> }
  </section>
}

view Withdrawn(cores: [WithdrawnCore]) {
  <ul class="withdrawn">
    for core in cores { <li class="written">"{core.name}: {core.reason}"</li> }
  </ul>
}
