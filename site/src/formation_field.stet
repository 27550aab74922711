// The Formations field of a core's form.
import editing { Draft }
import text_search
import ../../share/values { FormationName, FormationNames, formation_meant, name_key, tidy }
import ./name_select { NameSelect }

pub view FormationsField(edit formations: Draft<FormationNames>, known: [Text]) {
  var search = ""
  live known_keys = Set.of(known.map(name => name_key(name)))
  live listed = @formations.map(name => Text(name.text()))

  // The field hides an option that's already chosen, which would leave another for Enter to pick.
  live is_listed = @listed.any(name => name_key(name) == name_key(@search))
  live offered = if @is_listed { [] } else { suggestions(known, @search) }

  fn choose(names: [Text]) {
    @formations.clear()
    for name in names {
      var entry = Draft<FormationName>.blank()
      editing.enter(edit entry, name)
      @formations.push(entry)
    }
  }

  <div class="field" tabindex="-1" form-part={edit @formations}>
    <label for="formations">"Formations"</label>
    <NameSelect
      id="formations"
      chosen={@listed}
      offered={@offered}
      search={edit @search}
      no_options={
        if @is_listed {
          "It's already listed."
        } else {
          "Press Enter to add it as a new formation."
        }
      }
      on.change={choose(value)}
    >
      view chip(name) { <FormationLabel name={name} known_keys={@known_keys}/> }
      view row(name) { <FormationLabel name={name} known_keys={@known_keys}/> }
    </NameSelect>
    <small class="muted">
      "List them from the top down. Pick a known one, or type a new name. A comma or a semicolon ends a name."
    </small>
  </div>
}

view FormationLabel(name: Str, known_keys: Set<Text>) {
  {name}
  if not known_keys.has(name_key(name)) { <em>" (new)"</em> }
}

// Enter picks the first, so that's the name as typed, ahead of any that only contain it.
fn suggestions(known: [Text], search: Str) -> List<Text> {
  typed = tidy(search)
  if typed.is_empty() { return known }

  var names = known.filter(name => text_search.contains(name, typed))
  same = formation_meant(typed, known)
  if same is not none or not names.is_empty() {
    first = same else typed
    names.retain(name => name != first)
    names.insert(0, first)
  }

  names
}

expect suggestions(["Blue Clay", "Chalk", "Clay"], " clay") == ["Clay", "Blue Clay"]
expect suggestions(["Blue Clay", "Chalk"], "Clay") == ["Clay", "Blue Clay"]
expect suggestions(["Chalk", "Clay"], "Cl\u{200b}ay") == ["Clay"]
expect suggestions(["Blue Clay", "Chalk"], "") == ["Blue Clay", "Chalk"]
expect suggestions(["\u{200b}", "Chalk"], " ") == ["\u{200b}", "Chalk"]
