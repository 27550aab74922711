// A MultiSelect for names that are typed or picked, in which Enter adds nothing by itself.
//
// MultiSelect always has Enter pick its first option. So until something is typed, the first is a
// prompt. Callers only ever give names and get names, and never see it.
import widgets/combobox { MultiSelect, Option }
import ../../share/values { tidy }

const prompt = Option { value: "", label: "" }
const max_options = 100

pub view NameSelect(
  id: HtmlName,
  chosen: [Text],
  offered: [Text],
  edit search: Text,
  no_options: Str,
  chip: view(Text),
  row: view(Text),
  on.change: List<Text>,
) {
  <MultiSelect
    id={id}
    allows_custom={true}
    chosen={chosen.map(as_option)}
    options={options_for(offered, @search)}
    no_options={no_options}
    on.search={@search = value}
    on.change={on.change(value.filter(option => option != prompt).map(option => option.value))}
  >
    view chip(option) { chip(option.label) }
    view row(option) {
      if option == prompt {
        <span class="muted">"Type a name, or pick one"</span>
      } else {
        row(option.label)
      }
    }
  </MultiSelect>
}

fn options_for(offered: [Text], search: Str) -> List<Option> {
  needs_prompt = tidy(search).is_empty() and not offered.is_empty()
  start: List<Option> = if needs_prompt { [prompt] } else { [] }
  start + offered[..min(offered.size, max_options - start.size)].map(as_option)
}

expect options_for(["Chalk"], "") == [prompt, as_option("Chalk")]
expect options_for(["\u{200b}"], " ") == [prompt, as_option("\u{200b}")]
expect options_for(["Chalk"], "c") == [as_option("Chalk")]
expect options_for([], "").is_empty()
expect options_for(List.filled(101, Text("Chalk")), each("", "c")).size == 100

fn as_option(name: Text) -> Option { Option { value: name, label: name } }
