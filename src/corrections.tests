// What a correction does to a core's votes, and to the formations that it was the only core of.
import test_tabs { css }
import server/scenarios { TestClient, becomes_true, kill, start, wait }
import ../share/values
import ../share/votes { Tally }
import ./catalog { correct, details, edit_form, formations_field, remove_core }
import ./formations { rename_formation }
import ./library { proposed, row_of, spare_ash_for_coal }
import ./main { play }
import ./names { odd_salt, play_on_old_library }
import ./people { invited }
import ./remarks
import ./voting { vote }
import ./cores

with scenarios

test "a core that's given another name or other formations loses its votes, and no other does" {
  corrected = each(
    details("Elm 9", 10, "Chalk"),
    details("Elm 9", 10, "Chalk,Coal"),
    details("Ash 1", 10, "Chalk,Coal,Gault"),
    details("Ash 1", 10, "Chalk"),
  )
  play(() => {
    (curator, ann) = spare_ash_for_coal()
    vote(ann, "Birch 2", :keep)
    ann.send(Server.remarks.add(row_of(ann, "Ash 1").id, "It's crumbling."))
    correct(curator, "Ash 1", corrected)

    expect proposed(ann) == []
    (core, birch) = (row_of(ann, corrected.name), row_of(ann, "Birch 2"))
    expect core.tally == Tally {} and core.my_vote is none
    expect birch.tally == Tally { keep: 1 } and birch.my_vote == :keep
    expect ann.send(Server.remarks.on_core(core.id)).size == 1
  })
}

test "votes stand through any other correction, and through renaming a formation" {
  play(() => {
    (curator, ann) = spare_ash_for_coal()
    respelled = details("ASH-1", 12, "coal,Chalk,Coal")
    correct(curator, "Ash 1", values.CoreDetails { ..respelled, locality: "Kent", notes: "Damp." })
    rename_formation(curator, "Coal", "Peat")
    expect row_of(ann, "ASH-1").tally == Tally { release: 2 }
    expect proposed(ann) == ["ASH-1 is the last Peat"]
  })
}

test "a core remembers when votes were last cleared, and not a correction that found none" {
  play(() => {
    (curator, ann) = spare_ash_for_coal()
    (ash, birch) = (row_of(ann, "Ash 1").id, row_of(ann, "Birch 2").id)
    correct(curator, "Birch 2", details("Birch 3", 5, "Chalk"))
    expect ann.send(Server.cores.one(birch)).votes_cleared_at is none

    correct(curator, "Ash 1", details("Elm 9", 10, "Chalk,Coal"))
    first = ann.send(Server.cores.one(ash)).votes_cleared_at else panic("they were cleared")
    wait(1h)
    correct(curator, "Elm 9", details("Elm 8", 10, "Chalk,Coal"))
    vote(ann, "Elm 8", :keep)
    correct(curator, "Elm 8", details("Elm 8", 11, "Chalk,Coal"))
    kill()
    start([])
    expect ann.send(Server.cores.one(ash)).votes_cleared_at == first

    correct(curator, "Elm 8", details("Ash 1", 11, "Chalk,Coal"))
    expect ann.send(Server.cores.one(ash)).votes_cleared_at is some(last) and last >= first + 1h
  })
}

// ## Through the page

const coal_warning =
  "This is the only core held of Coal. Take a formation off only if it was listed by mistake."

fn votes_warning(votes: Str) -> Text {
  "Saving will clear {votes}, since this gives the core a different name or different formations."
}

test "the form says how many votes will go, and the core's page when they went" with test_tabs {
  play(() => {
    (curator, ann) = spare_ash_for_coal()
    page = "/cores/{row_of(ann, "Ash 1").id}"
    (tab, anns) = (curator.open_tab("{page}/edit"), ann.open_tab(page))
    expect tab.count(css(".alert")) == 0 and anns.count(css(".alert")) == 0
    tab.click("Remove: Coal")
    expect tab.texts(css(".alert")) == [Text(coal_warning), votes_warning("2 votes")]
    tab.click("Save")
    tab.click("Save anyway")

    expect becomes_true(15s, () => anns.texts(css(".tally")) == ["No votes"])
    expect anns.has_text(css(".alert"), "Its votes were cleared on Mar 1, 2027, 9:00")
    expect proposed(ann) == []
    vote(ann, "Ash 1", :release)
    expect proposed(ann) == ["Ash 1 frees 10"]
  })
}

test "the form warns of votes for a new name or an added formation, if there are any"
    with test_tabs {
  play(() => {
    (curator, ann) = spare_ash_for_coal()
    tab = edit_form(curator, "Birch 2")
    if each(true, false) {
      tab.type("Name", "Elm 9")
    } else {
      tab.type(formations_field(), "Gault")
      tab.press("enter")
    }

    expect tab.count(css(".alert")) == 0
    vote(ann, "Birch 2", :keep)
    expect becomes_true(15s, () => tab.texts(css(".alert")) == [votes_warning("1 vote")])
  })
}

test "the form doesn't warn of votes for a respelling, boxes or a new order" with test_tabs {
  play(() => {
    (curator, ann) = spare_ash_for_coal()
    tab = edit_form(curator, "Ash 1")
    tab.type("Name", "ASH-1")
    tab.type("Boxes", "12")
    tab.click("Remove: Chalk")
    tab.type(formations_field(), "ch\u{200b}alk")
    tab.press("enter")
    expect tab.count(css(".alert")) == 0
    tab.click("Save")
    expect tab.texts(css(".log strong")) == ["Coal", "Chalk"] and tab.count(css(".alert")) == 0
    expect tab.texts(css(".tally")) == ["0 keep · 2 release"]
    expect proposed(ann) == ["ASH-1 is the last Coal"]
  })
}

test "the form tells apart two saved formations whose names now match" with test_tabs {
  play_on_old_library(curator => {
    tab = edit_form(curator, "--")
    tab.type("Boxes", "2")
    expect tab.count(css(".alert")) == 0
    tab.click("Save")
    expect tab.texts(css(".tally")) == ["1 keep · 0 release"]

    tab.visit("/cores/{row_of(curator, "Cedar 3").id}/edit")
    tab.click("Remove: {odd_salt}")
    tab.type(formations_field(), "Salt")
    tab.press("enter")
    expect tab.texts(css(".alert")) == [votes_warning("1 vote")]
    tab.click("Save")
    tab.click("Save anyway")
    expect tab.texts(css(".tally")) == ["No votes"]
  })
}

// ## A formation only leaves after a warning

test "a correction is refused if another curator's has left it a formation's only core"
    with test_tabs {
  play(() => {
    ((curator, ann), deputy) = (spare_ash_for_coal(), invited("di", :curator))
    correct(curator, "Birch 2", details("Birch 2", 5, "Chalk,Coal"))
    tab = edit_form(curator, "Ash 1")
    tab.click("Remove: Coal")
    tab.type("Locality", "Kent")
    expect not tab.is_visible(coal_warning)
    tab.set_network(:late_request(2s))
    tab.click("Save")
    tab.click("Save anyway")
    correct(deputy, "Birch 2", details("Birch 2", 5, "Chalk"))
    wait(15s)

    expect proposed(ann) == ["Ash 1 is the last Coal"]
    expect row_of(ann, "Ash 1").tally == Tally { release: 2 }
    expect tab.has_text(
      css(".form-error"),
      "Nothing was saved, since this is now the only core of Coal.",
    )
    expect tab.is_visible(coal_warning) and tab.value("Locality") == "Kent"

    tab.click("Save")
    tab.click("Save anyway")
    expect tab.texts(css(".log strong")) == ["Chalk"] and row_of(ann, "Ash 1").locality == "Kent"
    expect ann.send(Server.formations.records()).map(it => (it.curator, it.formation, it.fate))
      == [("Curator", "Coal", :taken_off("Ash 1"))]
  })
}

type Loss = corrected | removed

// When Birch 2 loses the coal. `unheard` is before the press, while the page is offline.
type Timing = heard | unheard | in_flight | never_lost

test "however and whenever its other core goes, a formation only leaves after a warning"
    with test_tabs {
  set_time_limit(5m)
  (mine, theirs, timing) = (each(Loss.all), each(Loss.all), each(Timing.all))
  play(() => {
    ((curator, ann), deputy) = (spare_ash_for_coal(), invited("di", :curator))
    correct(curator, "Birch 2", details("Birch 2", 5, "Chalk,Coal"))

    // The curator is warned of Gault in any case, which mustn't do for a warning of Coal.
    correct(curator, "Ash 1", details("Ash 1", 10, "Chalk,Coal,Gault"))
    tab = curator.open_tab("/cores/{row_of(ann, "Ash 1").id}")
    if mine is :corrected {
      tab.click("Edit")
      for name in ["Coal", "Gault"] { tab.click("Remove: {name}") }
    } else {
      tab.click("Remove")
    }

    if timing is :unheard { tab.set_network(:offline) }
    if timing is :in_flight { tab.set_network(:late_request(2s)) }
    if timing is :heard | :unheard {
      lose_birchs_coal(deputy, theirs)
      wait(5s)
    }

    // A refusal has to bring the warning, so that a second try works.
    for attempt in 0..2 {
      if mine is :corrected { tab.click("Save") }
      is_warned =
        tab.texts(css("dialog")).any(text => text.contains("only core") and text.contains("Coal"))
      tab.click(if mine is :corrected { "Save anyway" } else { "Remove the listing" })
      if attempt == 0 and timing is :in_flight { lose_birchs_coal(deputy, theirs) }
      if timing is :unheard { tab.set_network(:ok) }
      wait(20s)

      left = deputy.send(Server.catalog.formation_names())
      expect left.has("Coal") == not is_warned
      expect left.has("Gault") == (not is_warned and timing is not :never_lost)
      if not left.has("Gault") { return }
      if mine is :removed { tab.click("Remove") }
    }

    panic("the second try should have been saved")
  })
}

fn lose_birchs_coal(curator: TestClient, loss: Loss) {
  match loss {
    :corrected => correct(curator, "Birch 2", details("Birch 2", 5, "Chalk"))
    :removed => remove_core(curator, "Birch 2")
  }
}
