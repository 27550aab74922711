// The curator's screens for listing a core and for correcting one.
import calls { Edit }
import editing { Draft }
import router
import widgets/dialog
import widgets/toasts
import ../../share/values { CoreDetails, formation_meant, is_same_core }
import ../../src/catalog
import ../../src/cores
import ./formation_field { FormationsField }
import ./layout { Field, Shell }
import ./wording

view NewCoreScreen() at "/cores/new" in Shell {
  live known = await Server.catalog.formation_names()
  var draft = Draft<CoreDetails>.blank()

  <title>"List a core"</title>
  <h1>"List a core"</h1>
  <form
    class="card reading-width"
    edits={edit @draft}
    key={1}
    on.submit={
      name = @draft.name.text()
      _ = await Server.catalog.add(form)
      form.reset()
      toasts.show("{name} is now listed.", kind: :success)
      Window.focus("core-name")
    }
  >
    <CoreFields core={edit @draft} known_formations={@known}/>
    <footer>
      <button type="button" on.click={router.push("/")}>"Back to the cores"</button>
      <button class="primary">"Add core"</button>
    </footer>
  </form>
}

view EditCoreScreen(id: Text) at "/cores/{id}/edit" in Shell {
  live known = await Server.catalog.formation_names()
  live core = await Server.cores.one(id)
  var draft = Draft.of(@core.details)
  live kept = @draft.formations.map(name => formation_meant(name.text(), @known) else name.text())
  live dropped =
    @core.row.layers.filter(layer => layer.has_one_example() and not @kept.has(layer.name))
  live votes = @core.row.tally.keep + @core.row.tally.release
  live keeps_votes = is_same_core(
    @core.row.name,
    @core.row.layers.map(layer => layer.name),
    @draft.name.text(),
    @kept,
  )
  live warnings =
    warnings_of(@dropped.map(layer => layer.name), if @keeps_votes { 0 } else { @votes })

  // The press that saves may also enter a formation, so a warning in the form can be too new to
  // have been seen.
  fn save(change: Edit<CoreDetails>) {
    warned_of = @dropped.map(layer => layer.id)
    if not @warnings.is_empty() {
      is_sure = await dialog.confirm(
        "Save this correction to {@core.details.name}?",
        detail: "{@warnings.join(" ")} Any votes that arrive before it's saved will be cleared.",
        accept: "Save anyway",
        decline: "Keep editing",
        is_destructive: true,
      )
      if not is_sure { return }
    }

    await Server.catalog.update(id, warned_of, change)
    router.push("/cores/{id}")
  }

  <title>"Edit {@core.details.name}"</title>
  <h1>"Edit {@core.details.name}"</h1>
  <form class="card reading-width" edits={edit @draft} key={id} on.submit={await save(form)}>
    <CoreFields core={edit @draft} known_formations={@known}/>
    for i, warning in @warnings key i { <p class="alert warning" role="status">{warning}</p> }
    <footer>
      <button type="button" on.click={router.push("/cores/{id}")}>"Cancel"</button>
      <button class="primary">"Save"</button>
    </footer>
  </form>
}

fn warnings_of(lost_formations: [Text], lost_votes: Int) -> List<Text> {
  var warnings = List<Text>()
  if not lost_formations.is_empty() {
    warnings.push(
      "This is the only core held of {wording.and_list(lost_formations)}. Take a formation off only if it was listed by mistake."
    )
  }

  if lost_votes > 0 {
    warnings.push(
      "Saving will clear {lost_votes.with_noun("vote", "votes")}, since this gives the core a different name or different formations."
    )
  }

  warnings
}

view CoreFields(edit core: Draft<CoreDetails>, known_formations: [Text]) {
  <div class="columns">
    <Field label="Name" id="core-name" value={edit @core.name} required autofocus/>
    <Field label="Boxes" inputmode="numeric" value={edit @core.boxes} required/>
  </div>
  <Field label="Locality" value={edit @core.locality}/>
  <FormationsField formations={edit @core.formations} known={known_formations}/>
  <div><label>"Notes" <textarea value={edit @core.notes}></textarea></label></div>
}
