// The Formations field of a core's form saves just what the curator kept, typed or picked.
import test_tabs { BrowserTab, css, role }
import server/scenarios { TestClient }
import ./account { signed_in }
import ./catalog { add_core, edit_form }
import ./library { formations_of, proposed, row_of, stock_shelves, stock_three_cores }
import ./main { play }
import ./people { invited }
import ./proposal { aim_for }
import ./voting { vote }

with scenarios, test_tabs

pub fn formations_field() -> Text { css("#formations") }

// Ash is the only Chalk, and Ann would release it. Returns the curator, and a form for Cedar.
fn begin_cedar() -> (TestClient, BrowserTab) {
  curator = signed_in("curator")
  _ = add_core(curator, "Ash", 10, "Chalk,Clay")
  _ = add_core(curator, "Birch", 5, "Clay,Salt")
  aim_for(curator, 10)
  vote(invited("ann"), "Ash", :release)
  tab = curator.open_tab("/cores/new")
  tab.type("Name", "Cedar")
  tab.type("Boxes", "4")
  (curator, tab)
}

test "Enter keeps a formation's name as typed, even if it's part of another's" {
  play(() => {
    curator = stock_shelves()
    _ = add_core(curator, "Hazel", 3, "Blue Clay,Upper Greensand")
    tab = curator.open_tab("/cores/new")
    tab.type("Name", "Gorse")
    tab.type("Boxes", "12")
    for name in ["Greensand", "Clay"] {
      tab.type(formations_field(), name)
      tab.press("enter")
    }

    expect tab.texts(css(".field em")) == ["(new)"]
    tab.click("Add core")
    expect row_of(curator, "Gorse").layers.map(it => "{it.name}: {it.examples}")
      == ["Greensand: 1", "Clay: 4"]
  })
}

// Every run of its words is a name that a formation could have, and some of them are known.
const known_name = "Upper Blue Clay"

test "a core is saved with the formations that were typed, however each was ended" {
  set_time_limit(2m)
  words = known_name.split(' ').list()
  var typed = List<Text>()
  for first in 0..words.size {
    for last in first..words.size { typed.push(words[first..=last].join(" ")) }
  }

  ending = each("enter", "tab", ";")
  play(() => {
    curator = stock_shelves()
    _ = add_core(curator, "Hazel", 3, "{known_name},Blue Clay,Blue Lias,Upper Chalk")
    tab = edit_form(curator, "Elm")
    for name in typed + [Text("Chalk")] {  // Elm already has that one.
      tab.type(formations_field(), name)
      tab.press(ending)
    }

    tab.click("Save")
    expect row_of(curator, "Elm").layers.map(it => it.name) == [Text("Chalk")] + typed
  })
}

test "with no name typed, Enter adds no formation" {
  (typed, keys) = each(("Salt;", ""), ("Salt,", ""), ("Salt;", "space"), ("Salt;", "c backspace"))
  play(() => {
    (curator, tab) = begin_cedar()
    tab.type(formations_field(), typed)
    for key in "{keys} enter enter".words() { tab.press(key) }
    expect formations_of(curator, "Cedar") == ["Salt"]
    expect proposed(curator) == ["Ash is the last Chalk"]
  })
}

test "the list begins with a prompt only while nothing is typed, and picking it adds nothing" {
  play(() => {
    (curator, tab) = begin_cedar()
    (options, prompt) = (css("[role=option]"), "Type a name, or pick one")
    tab.type(formations_field(), "al")
    expect tab.texts(options) == ["al (new)", "Chalk", "Salt"]
    tab.type(formations_field(), "Salt;")
    expect tab.texts(options) == [Text(prompt), "Chalk", "Clay"]
    tab.click(role(:option, prompt))
    tab.click("Add core")
    expect formations_of(curator, "Cedar") == ["Salt"]
  })
}

test "a suggestion is added by a click, or by the arrows and Enter" {
  set_time_limit(2m)
  clicks = each(true, false)
  play(() => {
    (curator, tab) = begin_cedar()
    tab.type(formations_field(), "Salt;")
    if clicks { tab.click(role(:option, "Chalk")) } else { pick_by_arrows(tab, "Chalk") }
    tab.click("Add core")
    expect formations_of(curator, "Cedar") == ["Salt", "Chalk"]
  })
}

fn pick_by_arrows(tab: BrowserTab, name: Str) {
  for _ in 0..10 {
    tab.press_in(formations_field(), "down")
    if tab.texts(css("[aria-selected=true]")) == [Text(name)] { return tab.press("enter") }
  }

  panic("the arrows never reached it")
}

test "a comma ends a name, as the form says" {
  play(() => {
    (curator, tab) = begin_cedar()
    expect tab.has_text(css(".field"), "A comma or a semicolon ends a name.")
    tab.type(formations_field(), "Lias, Lower")
    tab.click("Add core")
    expect formations_of(curator, "Cedar") == ["Lias", "Lower"]
  })
}

test "erasing a formation and pressing Enter takes it off, and puts none in its place" {
  play(() => {
    curator = stock_three_cores()
    tab = edit_form(curator, "Ash")
    tab.click("Chalk")
    tab.type(formations_field(), "")
    tab.press("enter")
    tab.click("Save")
    expect formations_of(curator, "Ash") == ["Coal"]
  })
}

// ## Whatever the curator does in the field

// The library doesn't have the last two, and "Sal" is only part of a name that it has.
table Name | text: Str | is_known: Bool {
  chalk    | "Chalk"   | true
  coal     | "Coal"    | true
  salt     | "Salt"    | true
  sal      | "Sal"     | false
  peat     | "Peat"    | false
}

// These are the keys that end a name.
table Ending | key: Str {
  enter      | "enter"
  tab        | "tab"
  comma      | ","
  semicolon  | ";"
}

// None of these gives a name, or leaves the curator on a suggestion that they've moved to.
table Fidget     | keys: Str {
  enter          | "enter"
  space          | "space enter"
  erased_letter  | "l backspace enter"
  erased_search  | "l down down backspace enter"
  lone_comma     | ", enter"
  closed_list    | "down down escape enter"
  left_the_field | "down down tab"
}

fn Name.chip(self) -> Text {
  role(:button, if @is_known { Text(@text) } else { "{@text} (new)" })
}

// `at` picks one of the formations that the form has by then.
type Move =
  | type_in(Name, Ending)
  | paste(Name)
  | pick(Name)
  | retype(at: u8, ending: Ending)
  | remove(at: u8)
  | erase(at: u8, ending: Ending)
  | open_list
  | fidget(Fidget)

// Makes the move if it can be made, and keeps `given` as the curator means it to be.
fn make_move(tab: BrowserTab, move: Move, edit given: List<Name>) {
  match move {
    :type_in(name, ending) if not given.has(name) => {
      tab.type(formations_field(), name.text)
      tab.press(ending.key)
      given.push(name)
    }
    :paste(name) if not given.has(name) => {
      tab.paste(formations_field(), "{name.text};")
      given.push(name)
    }
    :pick(name) if name.is_known and not given.has(name) => {
      pick_by_arrows(tab, name.text)
      given.push(name)
    }
    :retype(at, ending) if not given.is_empty() => {
      name = given[at % given.size]
      tab.click(name.chip())
      tab.type(formations_field(), name.text)
      tab.press(ending.key)
    }
    :remove(at) if not given.is_empty() => tab.click("Remove: {given.remove(at % given.size).text}")
    :erase(at, ending) if not given.is_empty() => {
      tab.click(given.remove(at % given.size).chip())
      tab.type(formations_field(), "")
      tab.press(ending.key)
    }
    :open_list => tab.click(formations_field())
    :fidget(fidget) => {
      tab.focus(formations_field())
      for key in fidget.keys.words() { tab.press(key) }
    }
    else => {}
  }
}

// A move may be followed by an Enter with nothing typed.
type Moves = List<(Move, Bool)> where 4 <= it.size <= 10

test "a core is saved with just the formations that were kept, typed or picked" (moves: Moves) {
  set_time_limit(5m)
  play(() => {
    curator = stock_three_cores()
    tab = curator.open_tab("/cores/new")
    var given = List<Name>()

    // The core has no name until the end, so that an Enter can't save it early.
    for (move, presses_enter) in moves {
      make_move(tab, move, edit given)
      if presses_enter { make_move(tab, :fidget(:enter), edit given) }
    }

    make_move(tab, :type_in(:peat, :enter), edit given)
    tab.type("Name", "Dale")
    tab.type("Boxes", "1")
    tab.click("Add core")
    expect formations_of(curator, "Dale") == given.map(name => Text(name.text))
  })
}
