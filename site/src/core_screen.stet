// One core, and the formations that it passes through.
import ../../src/cores
import ./layout { Shell }
import ./rocks { CoreLog }
import ./wording

view CoreScreen(id: Text) at "/cores/{id}" in Shell {
  live core = await Server.cores.one(id)
  live details = @core.details

  <title>{@details.name}</title>
  <header>
    <hgroup>
      <h1>{@details.name}</h1>
      <p>
        {wording.boxes(@details.boxes)}
        if not @details.locality.is_blank() { " · {@details.locality}" }
      </p>
    </hgroup>
  </header>
  <div class="columns">
    <section>
      <h2>"Formations, from the top down"</h2>
      <CoreLog layers={@core.row.layers}/>
      if not @details.notes.is_blank() {
        <h2>"Curator's notes"</h2>
        <p class="written">{@details.notes}</p>
      }
    </section>
  </div>
}
