// No correction is saved until its warnings have been shown, with a chance to back out.
import test_tabs { BrowserTab, css }
import server/scenarios { TestClient, becomes_true, wait }
import ../share/votes { Tally }
import ./account { signed_in }
import ./catalog { add_core, correct, details, edit_form, remove_core }
import ./formation_field { formations_field }
import ./formations
import ./library {
  formations_of, proposed, row_of, spare_ash_for_coal, stock_shelves, stock_three_cores,
}
import ./main { play }
import ./names { odd_salt, play_on_old_library }
import ./people { invited }
import ./rounds { close_round, opening, tomorrow_at }
import ./voting { vote }
import ./cores

with scenarios, test_tabs

// ## What the form warns of

const coal_warning =
  "This is the only core held of Coal. Take a formation off only if it was listed by mistake."

fn votes_warning(votes: Str) -> Text {
  "Saving will clear {votes}, since this gives the core a different name or different formations."
}

test "the curator is warned before a correction drops a formation's only core" {
  play(() => {
    curator = stock_shelves()
    tab = edit_form(curator, "Ash")
    expect tab.count(css(".alert")) == 0
    tab.click("Remove: Coal")
    expect tab.has_text(css(".alert"), "This is the only core held of Coal.")
    tab.click("Save")
    tab.click("Save anyway")
    expect tab.texts(css(".log strong")) == ["Chalk"]
  })
}

test "the form says how many votes will go, and the core's page when they went" {
  play(() => {
    (curator, ann) = spare_ash_for_coal()
    page = "/cores/{row_of(ann, "Ash 1").id}"
    (tab, anns) = (curator.open_tab("{page}/edit"), ann.open_tab(page))
    expect tab.count(css(".alert")) == 0 and anns.count(css(".alert")) == 0
    tab.click("Remove: Coal")
    expect tab.texts(css(".alert")) == [Text(coal_warning), votes_warning("2 votes")]
    tab.click("Save")
    tab.click("Save anyway")

    expect becomes_true(15s, () => anns.texts(css(".tally")) == ["No votes"])
    expect anns.has_text(css(".alert"), "Its votes were cleared on Mar 1, 2027, 9:00")
    expect proposed(ann) == []
    vote(ann, "Ash 1", :release)
    expect proposed(ann) == ["Ash 1 frees 10"]
  })
}

test "the form warns of votes for a new name or an added formation, if there are any" {
  play(() => {
    (curator, ann) = spare_ash_for_coal()
    tab = edit_form(curator, "Birch 2")
    if each(true, false) {
      tab.type("Name", "Elm 9")
    } else {
      tab.type(formations_field(), "Gault")
      tab.press("enter")
    }

    expect tab.count(css(".alert")) == 0
    vote(ann, "Birch 2", :keep)
    expect becomes_true(15s, () => tab.texts(css(".alert")) == [votes_warning("1 vote")])
  })
}

test "the form doesn't warn of votes for a respelling, boxes or a new order" {
  play(() => {
    (curator, ann) = spare_ash_for_coal()
    tab = edit_form(curator, "Ash 1")
    tab.type("Name", "ASH-1")
    tab.type("Boxes", "12")
    tab.click("Remove: Chalk")
    tab.type(formations_field(), "ch\u{200b}alk")
    tab.press("enter")
    expect tab.count(css(".alert")) == 0
    tab.click("Save")
    expect tab.texts(css(".log strong")) == ["Coal", "Chalk"] and tab.count(css(".alert")) == 0
    expect tab.texts(css(".tally")) == ["0 keep · 2 release"]
    expect proposed(ann) == ["ASH-1 is the last Coal"]
  })
}

test "the form tells apart two saved formations whose names now match" {
  play_on_old_library(curator => {
    tab = edit_form(curator, "--")
    tab.type("Boxes", "2")
    expect tab.count(css(".alert")) == 0
    tab.click("Save")
    expect tab.texts(css(".tally")) == ["1 keep · 0 release"]

    tab.visit("/cores/{row_of(curator, "Cedar 3").id}/edit")
    tab.click("Remove: {odd_salt}")
    tab.type(formations_field(), "Salt")
    tab.press("enter")
    expect tab.texts(css(".alert")) == [votes_warning("1 vote")]
    tab.click("Save")
    tab.click("Save anyway")
    expect tab.texts(css(".tally")) == ["No votes"]
  })
}

// ## Saving asks first

type Press = click | slow_click | double_click | tap | enter_twice | held_enter

fn press_save(tab: BrowserTab, press: Press) {
  match press {
    :click => tab.click("Save")
    :slow_click => {
      tab.hover("Save")
      tab.pointer_down()
      wait(2s)
      tab.pointer_up()
    }
    :double_click => tab.double_click("Save")
    :tap => tab.tap("Save")
    :enter_twice => for _ in 0..2 { tab.press("enter") }
    :held_enter => {
      tab.press("enter")
      tab.key_down("enter")
      for _ in 0..5 { tab.key_repeat("enter") }
      tab.key_up("enter")
    }
  }

  wait(2s)
}

test "a formation that's typed but not entered clears no votes until the curator goes on" {
  set_time_limit(2m)
  press = each(Press.all)
  play(() => {
    (curator, ann, bo) = (signed_in("curator"), invited("ann"), invited("bo"))
    _ = add_core(curator, "Elm", 5, "Chalk")
    _ = curator.send(opening(curator, "Spring", "Elm", 2, tomorrow_at(17)))
    for geologist in [ann, bo] { vote(geologist, "Elm", :release) }
    close_round(curator)

    tab = edit_form(curator, "Elm")
    tab.type(formations_field(), "Coal")
    press_save(tab, press)
    expect row_of(ann, "Elm").tally == Tally { release: 2 }
    expect tab.has_text(css("dialog"), "Saving will clear 2 votes")
    tab.click("Keep editing")
    expect formations_of(ann, "Elm") == ["Chalk"]
      and row_of(ann, "Elm").tally == Tally { release: 2 }

    tab.click("Save")
    tab.click("Save anyway")
    expect formations_of(ann, "Elm") == ["Chalk", "Coal"] and row_of(ann, "Elm").tally == Tally {}
  })
}

test "a formation that's changed but not entered doesn't leave until the curator goes on" {
  set_time_limit(2m)
  (typed, meant) = each(("Peat", "Chalk Peat"), ("Salt", "Chalk Salt"), ("", "Chalk"))
  play(() => {
    curator = stock_three_cores()
    tab = edit_form(curator, "Ash")
    tab.click("Coal")
    tab.type(formations_field(), typed)
    tab.click("Save")
    expect formations_of(curator, "Ash") == ["Chalk", "Coal"]
    expect tab.has_text(css("dialog"), "This is the only core held of Coal.")
    tab.press("escape")
    expect curator.send(Server.catalog.formation_names()).has("Coal")
    expect curator.send(Server.formations.records()).is_empty()

    tab.click("Save")
    tab.click("Save anyway")
    expect formations_of(curator, "Ash").join(" ") == meant
    expect curator.send(Server.formations.records()).map(it => (it.formation, it.fate))
      == [("Coal", :taken_off("Ash"))]
  })
}

test "a correction that needs no warning is saved in one click" {
  set_time_limit(2m)
  play(() => {
    curator = stock_three_cores()
    tab = edit_form(curator, "Birch")
    tab.type(formations_field(), "Basalt")
    tab.click("Save")
    expect formations_of(curator, "Birch") == ["Chalk", "Salt", "Basalt"]
  })
}

test "a vote that arrives while the curator is being asked is cleared too" {
  play(() => {
    (curator, ann) = (stock_three_cores(), invited("ann"))
    tab = edit_form(curator, "Ash")
    tab.click("Remove: Coal")
    tab.click("Save")
    expect tab.has_text(css("dialog"), "Any votes that arrive before it's saved will be cleared.")
    vote(ann, "Ash", :keep)
    wait(15s)
    tab.press_in("Save anyway", "enter")
    expect formations_of(ann, "Ash") == ["Chalk"] and row_of(ann, "Ash").tally == Tally {}
  })
}

test "a name that's refused after a yes is marked at its field" {
  play(() => {
    curator = stock_three_cores()
    vote(invited("ann"), "Ash", :keep)
    tab = edit_form(curator, "Ash")
    tab.type("Name", "birch")
    tab.click("Save")
    tab.click("Save anyway")
    expect tab.texts(css(".field-error")) == ["There's already a core called Birch."]
  })
}

test "a yes doesn't cover what another curator does while it's being asked for" {
  (name, corrected, refusal) = each(
    ("Birch", details("Birch", 5, "Salt"), "this is now the only core of Chalk"),
    ("Ash", details("Ash", 10, "Chalk,Coal,Peat"), "changed"),
  )
  play(() => {
    (curator, deputy) = (stock_three_cores(), invited("di", :curator))
    tab = edit_form(curator, "Ash")
    for formation in ["Chalk", "Coal"] { tab.click("Remove: {formation}") }
    tab.type(formations_field(), "Basalt")
    tab.click("Save")
    correct(deputy, name, corrected)
    wait(15s)
    tab.click("Save anyway")
    expect tab.has_text(css("form"), refusal) and tab.is_visible("Remove: Basalt")
    expect curator.send(Server.formations.records()).is_empty()
  })
}

// ## Any correction, however it's sent

// Each is made to Ash, and left just as it was typed. `loses` has the formation that would leave.
table Correction | formations: Str   | is_another_core: Bool | loses: Str? {
  boxes          | "Chalk Coal"      | false                 | none
  respelled      | "Chalk Coal"      | false                 | none
  renamed        | "Chalk Coal"      | true                  | none
  retyped        | "Chalk Coal"      | false                 | none
  added          | "Chalk Coal Salt" | true                  | none
  chalk_erased   | "Coal"            | true                  | none
  coal_removed   | "Chalk"           | true                  | "Coal"
  backspaced     | "Chalk Coa"       | true                  | "Coal"
}

fn make_correction(tab: BrowserTab, correction: Correction) {
  match correction {
    :boxes => tab.type("Boxes", "12")
    :respelled => tab.type("Name", "ASH")
    :renamed => tab.type("Name", "Elm")
    :retyped => {
      tab.click("Coal")
      tab.type(formations_field(), "COAL")
    }
    :added => tab.type(formations_field(), "Salt")
    :chalk_erased => {
      tab.click("Chalk")
      tab.type(formations_field(), "")
    }
    :coal_removed => tab.click("Remove: Coal")
    :backspaced => for _ in 0..2 { tab.press_in(formations_field(), "backspace") }
  }
}

test "one press saves a correction just if it loses nothing, and otherwise the curator is asked" {
  set_time_limit(5m)
  (correction, press, has_vote) = (each(Correction.all), each(Press.all), each(true, false))
  var warnings = List<Text>()
  if correction.loses is some(name) { warnings.push("the only core held of {name}") }
  if has_vote and correction.is_another_core { warnings.push("will clear 1 vote") }
  play(() => {
    curator = stock_three_cores()
    if has_vote { vote(invited("ann"), "Ash", :release) }
    reading = Server.cores.one(row_of(curator, "Ash").id)
    before = curator.send(reading)
    tab = edit_form(curator, "Ash")
    make_correction(tab, correction)
    press_save(tab, press)
    if not warnings.is_empty() {
      expect curator.send(reading) == before
      if tab.count(css("dialog")) == 0 { tab.click("Save") }  // A second Enter may have declined.
      for warning in warnings { expect tab.has_text(css("dialog"), warning) }
      tab.click("Save anyway")
    }

    after = curator.send(reading)
    expect tab.address() == "/cores/{after.row.id}"
    expect after.details.formations.join(" ") == correction.formations
    expect after.row.tally.release
      == if has_vote and not correction.is_another_core { 1 } else { 0 }
  })
}

// ## A formation only leaves after a warning

test "a correction is refused if another curator's has left it a formation's only core" {
  play(() => {
    ((curator, ann), deputy) = (spare_ash_for_coal(), invited("di", :curator))
    correct(curator, "Birch 2", details("Birch 2", 5, "Chalk,Coal"))
    tab = edit_form(curator, "Ash 1")
    tab.click("Remove: Coal")
    tab.type("Locality", "Kent")
    expect not tab.is_visible(coal_warning)
    tab.set_network(:late_request(2s))
    tab.click("Save")
    tab.click("Save anyway")
    correct(deputy, "Birch 2", details("Birch 2", 5, "Chalk"))
    wait(15s)

    expect proposed(ann) == ["Ash 1 is the last Coal"]
    expect row_of(ann, "Ash 1").tally == Tally { release: 2 }
    expect tab.has_text(
      css(".form-error"),
      "Nothing was saved, since this is now the only core of Coal.",
    )
    expect tab.is_visible(coal_warning) and tab.value("Locality") == "Kent"

    tab.click("Save")
    tab.click("Save anyway")
    expect tab.texts(css(".log strong")) == ["Chalk"] and row_of(ann, "Ash 1").locality == "Kent"
    expect ann.send(Server.formations.records()).map(it => (it.curator, it.formation, it.fate))
      == [("Curator", "Coal", :taken_off("Ash 1"))]
  })
}

type Loss = corrected | removed

// When Birch 2 loses the coal. `unheard` is before the press, while the page is offline.
type Timing = heard | unheard | in_flight | never_lost

test "however and whenever its other core goes, a formation only leaves after a warning" {
  set_time_limit(5m)
  (mine, theirs, timing) = (each(Loss.all), each(Loss.all), each(Timing.all))
  play(() => {
    ((curator, ann), deputy) = (spare_ash_for_coal(), invited("di", :curator))
    correct(curator, "Birch 2", details("Birch 2", 5, "Chalk,Coal"))

    // The curator is warned of Gault in any case, which mustn't do for a warning of Coal.
    correct(curator, "Ash 1", details("Ash 1", 10, "Chalk,Coal,Gault"))
    tab = curator.open_tab("/cores/{row_of(ann, "Ash 1").id}")
    if mine is :corrected {
      tab.click("Edit")
      for name in ["Coal", "Gault"] { tab.click("Remove: {name}") }
    } else {
      tab.click("Remove")
    }

    if timing is :unheard { tab.set_network(:offline) }
    if timing is :in_flight { tab.set_network(:late_request(2s)) }
    if timing is :heard | :unheard {
      lose_birchs_coal(deputy, theirs)
      wait(5s)
    }

    // A refusal has to bring the warning, so that a second try works.
    for attempt in 0..2 {
      if mine is :corrected { tab.click("Save") }
      is_warned =
        tab.texts(css("dialog")).any(text => text.contains("only core") and text.contains("Coal"))
      tab.click(if mine is :corrected { "Save anyway" } else { "Remove the listing" })
      if attempt == 0 and timing is :in_flight { lose_birchs_coal(deputy, theirs) }
      if timing is :unheard { tab.set_network(:ok) }
      wait(20s)

      left = deputy.send(Server.catalog.formation_names())
      expect left.has("Coal") == not is_warned
      expect left.has("Gault") == (not is_warned and timing is not :never_lost)
      if not left.has("Gault") { return }
      if mine is :removed { tab.click("Remove") }
    }

    panic("the second try should have been saved")
  })
}

fn lose_birchs_coal(curator: TestClient, loss: Loss) {
  match loss {
    :corrected => correct(curator, "Birch 2", details("Birch 2", 5, "Chalk"))
    :removed => remove_core(curator, "Birch 2")
  }
}
