// The two halves of a disposal list: the cores that go, and those that are spared.
import extra/data_table { column }
import ../../src/proposal { Reason, SparedCore, TakenCore }
import ./ballot { TallyBar }
import ./rocks { NamedStrip, Swatch }
import ./wording

pub view TakenTable(cores: List<TakenCore>) {
  live columns = [
    column("name", "Core", sortable: false, cell_class: "wrap"),
    column("layers", "Formations", width: 176, cell_class: "wrap", has_data: false),
    column("votes", "Votes", width: 156, has_data: false),
    column("margin", "Margin", width: 72, numeric: true, has_data: false),
    column("boxes", "Boxes", sortable: false, width: 76),
    column("freed", "Running total", sortable: false, width: 112, cell_class: "wide-only"),
  ]
  live table = data_table.table(cores, core => core.id, @columns, is_paged: false)

  <data_table.Table table={@table} label="Cores to dispose of" class="taken">
    view cell(core, field) {
      match field {
        "name" => <div class="titled">
          <a href="/cores/{core.id}">{core.name}</a><small>{core.locality}</small>
        </div>
        "layers" => <NamedStrip layers={core.layers}/>
        "votes" => <TallyBar tally={core.tally}/>
        "margin" => "+{core.tally.margin()}"
        else => "{@table.cell_text(core, field)}"
      }
    }
  </data_table.Table>
}

pub view SparedList(cores: [SparedCore]) {
  for core in cores {
    <article class="card stack spared">
      <div class="titled">
        <a href="/cores/{core.id}">{core.name}</a>
        <small>
          "{wording.boxes(core.boxes)} · voted {core.tally.release} to {core.tally.keep} for release"
        </small>
      </div>
      <Reasons reasons={core.reasons}/>
    </article>
  }
}

pub view Reasons(reasons: [Reason]) {
  for reason in reasons {
    <div class="pictured">
      <Swatch rock={reason.rock}/>
      <p class="reason">
        if reason.taken_above.is_empty() {
          "The only core of " <strong>{reason.formation}</strong> " in the library."
        } else {
          "The last core of " <strong>{reason.formation}</strong>
          " once {wording.some_cores(reason.taken_above)}, higher on the list, "
          if reason.taken_above.size == 1 { "has gone." } else { "have gone." }
        }
      </p>
    </div>
  }
}
