// No correction is saved until its warnings have been shown, with a chance to back out.
import test_tabs { BrowserTab, css }
import server/scenarios { wait }
import ../share/votes { Tally }
import ./account { signed_in }
import ./catalog { add_core, correct, details, edit_form, formations_field }
import ./formations
import ./library { formations_of, row_of, stock_three_cores }
import ./main { play }
import ./people { invited }
import ./rounds { close_round, opening, tomorrow_at }
import ./voting { vote }
import ./cores

with scenarios, test_tabs

type Press = click | slow_click | double_click | tap | enter_twice | held_enter

fn press_save(tab: BrowserTab, press: Press) {
  match press {
    :click => tab.click("Save")
    :slow_click => {
      tab.hover("Save")
      tab.pointer_down()
      wait(2s)
      tab.pointer_up()
    }
    :double_click => tab.double_click("Save")
    :tap => tab.tap("Save")
    :enter_twice => for _ in 0..2 { tab.press("enter") }
    :held_enter => {
      tab.press("enter")
      tab.key_down("enter")
      for _ in 0..5 { tab.key_repeat("enter") }
      tab.key_up("enter")
    }
  }

  wait(2s)
}

test "a formation that's typed but not entered clears no votes until the curator goes on" {
  set_time_limit(2m)
  press = each(Press.all)
  play(() => {
    (curator, ann, bo) = (signed_in("curator"), invited("ann"), invited("bo"))
    _ = add_core(curator, "Elm", 5, "Chalk")
    _ = curator.send(opening(curator, "Spring", "Elm", 2, tomorrow_at(17)))
    for geologist in [ann, bo] { vote(geologist, "Elm", :release) }
    close_round(curator)

    tab = edit_form(curator, "Elm")
    tab.type(formations_field(), "Coal")
    press_save(tab, press)
    expect row_of(ann, "Elm").tally == Tally { release: 2 }
    expect tab.has_text(css("dialog"), "Saving will clear 2 votes")
    tab.click("Keep editing")
    expect formations_of(ann, "Elm") == ["Chalk"]
      and row_of(ann, "Elm").tally == Tally { release: 2 }

    tab.click("Save")
    tab.click("Save anyway")
    expect formations_of(ann, "Elm") == ["Chalk", "Coal"] and row_of(ann, "Elm").tally == Tally {}
  })
}

test "a formation that's changed but not entered doesn't leave until the curator goes on" {
  set_time_limit(2m)
  (typed, meant) = each(("Peat", "Chalk Peat"), ("Salt", "Chalk Salt"), ("", "Chalk"))
  play(() => {
    curator = stock_three_cores()
    tab = edit_form(curator, "Ash")
    tab.click("Coal")
    tab.type(formations_field(), typed)
    tab.click("Save")
    expect formations_of(curator, "Ash") == ["Chalk", "Coal"]
    expect tab.has_text(css("dialog"), "This is the only core held of Coal.")
    tab.press("escape")
    expect curator.send(Server.catalog.formation_names()).has("Coal")
    expect curator.send(Server.formations.records()).is_empty()

    tab.click("Save")
    tab.click("Save anyway")
    expect formations_of(curator, "Ash").join(" ") == meant
    expect curator.send(Server.formations.records()).map(it => (it.formation, it.fate))
      == [("Coal", :taken_off("Ash"))]
  })
}

test "a correction that needs no warning is saved in one click" {
  set_time_limit(2m)
  play(() => {
    curator = stock_three_cores()
    tab = edit_form(curator, "Birch")
    tab.type(formations_field(), "Basalt")
    tab.click("Save")
    expect formations_of(curator, "Birch") == ["Chalk", "Salt", "Basalt"]
  })
}

test "a vote that arrives while the curator is being asked is cleared too" {
  play(() => {
    (curator, ann) = (stock_three_cores(), invited("ann"))
    tab = edit_form(curator, "Ash")
    tab.click("Remove: Coal")
    tab.click("Save")
    expect tab.has_text(css("dialog"), "Any votes that arrive before it's saved will be cleared.")
    vote(ann, "Ash", :keep)
    wait(15s)
    tab.press_in("Save anyway", "enter")
    expect formations_of(ann, "Ash") == ["Chalk"] and row_of(ann, "Ash").tally == Tally {}
  })
}

test "a name that's refused after a yes is marked at its field" {
  play(() => {
    curator = stock_three_cores()
    vote(invited("ann"), "Ash", :keep)
    tab = edit_form(curator, "Ash")
    tab.type("Name", "birch")
    tab.click("Save")
    tab.click("Save anyway")
    expect tab.texts(css(".field-error")) == ["There's already a core called Birch."]
  })
}

test "a yes doesn't cover what another curator does while it's being asked for" {
  (name, corrected, refusal) = each(
    ("Birch", details("Birch", 5, "Salt"), "this is now the only core of Chalk"),
    ("Ash", details("Ash", 10, "Chalk,Coal,Peat"), "changed"),
  )
  play(() => {
    (curator, deputy) = (stock_three_cores(), invited("di", :curator))
    tab = edit_form(curator, "Ash")
    for formation in ["Chalk", "Coal"] { tab.click("Remove: {formation}") }
    tab.type(formations_field(), "Basalt")
    tab.click("Save")
    correct(deputy, name, corrected)
    wait(15s)
    tab.click("Save anyway")
    expect tab.has_text(css("form"), refusal) and tab.is_visible("Remove: Basalt")
    expect curator.send(Server.formations.records()).is_empty()
  })
}

// ## Any correction, however it's sent

// Each is made to Ash, and left just as it was typed. `loses` has the formation that would leave.
table Correction | formations: Str   | is_another_core: Bool | loses: Str? {
  boxes          | "Chalk Coal"      | false                 | none
  respelled      | "Chalk Coal"      | false                 | none
  renamed        | "Chalk Coal"      | true                  | none
  retyped        | "Chalk Coal"      | false                 | none
  added          | "Chalk Coal Salt" | true                  | none
  chalk_erased   | "Coal"            | true                  | none
  coal_removed   | "Chalk"           | true                  | "Coal"
  backspaced     | "Chalk Coa"       | true                  | "Coal"
}

fn make_correction(tab: BrowserTab, correction: Correction) {
  match correction {
    :boxes => tab.type("Boxes", "12")
    :respelled => tab.type("Name", "ASH")
    :renamed => tab.type("Name", "Elm")
    :retyped => {
      tab.click("Coal")
      tab.type(formations_field(), "COAL")
    }
    :added => tab.type(formations_field(), "Salt")
    :chalk_erased => {
      tab.click("Chalk")
      tab.type(formations_field(), "")
    }
    :coal_removed => tab.click("Remove: Coal")
    :backspaced => for _ in 0..2 { tab.press_in(formations_field(), "backspace") }
  }
}

test "one press saves a correction just if it loses nothing, and otherwise the curator is asked" {
  set_time_limit(5m)
  (correction, press, has_vote) = (each(Correction.all), each(Press.all), each(true, false))
  var warnings = List<Text>()
  if correction.loses is some(name) { warnings.push("the only core held of {name}") }
  if has_vote and correction.is_another_core { warnings.push("will clear 1 vote") }
  play(() => {
    curator = stock_three_cores()
    if has_vote { vote(invited("ann"), "Ash", :release) }
    reading = Server.cores.one(row_of(curator, "Ash").id)
    before = curator.send(reading)
    tab = edit_form(curator, "Ash")
    make_correction(tab, correction)
    press_save(tab, press)
    if not warnings.is_empty() {
      expect curator.send(reading) == before
      if tab.count(css("dialog")) == 0 { tab.click("Save") }  // A second Enter may have declined.
      for warning in warnings { expect tab.has_text(css("dialog"), warning) }
      tab.click("Save anyway")
    }

    after = curator.send(reading)
    expect tab.address() == "/cores/{after.row.id}"
    expect after.details.formations.join(" ") == correction.formations
    expect after.row.tally.release
      == if has_vote and not correction.is_another_core { 1 } else { 0 }
  })
}
