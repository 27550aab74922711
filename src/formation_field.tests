// The Formations field of a core's form saves just what the curator kept, typed or picked.
import test_tabs { BrowserTab, css, role }
import server/scenarios { TestClient }
import ./account { joined, signed_in }
import ./catalog { add_core }
import ./library { formations_of, proposed, row_of, stock_three_cores }
import ./main { play }
import ./proposal { aim_for }
import ./voting { vote }

with scenarios, test_tabs

pub fn formations_field() -> Text { css("#formations") }

// Ash is the only Chalk, and Ann would release it. Returns the curator, and a form for Cedar.
fn begin_cedar() -> (TestClient, BrowserTab) {
  curator = signed_in("curator")
  _ = add_core(curator, "Ash", 10, "Chalk,Clay")
  _ = add_core(curator, "Birch", 5, "Clay,Salt")
  aim_for(curator, 10)
  vote(joined("ann"), "Ash", :release)
  tab = curator.open_tab("/cores/new")
  tab.type("Name", "Cedar")
  tab.type("Boxes", "4")
  (curator, tab)
}

test "with no name typed, Enter adds no formation" {
  (typed, keys) = each(("Salt;", ""), ("Salt,", ""), ("Salt;", "space"), ("Salt;", "c backspace"))
  play(() => {
    (curator, tab) = begin_cedar()
    tab.type(formations_field(), typed)
    for key in "{keys} enter enter".words() { tab.press(key) }
    expect formations_of(curator, "Cedar") == ["Salt"]
    expect proposed(curator) == ["Ash is the last Chalk"]
  })
}

test "a suggestion is added by a click, or by the arrows and Enter" {
  set_time_limit(2m)
  clicks = each(true, false)
  play(() => {
    (curator, tab) = begin_cedar()
    tab.type(formations_field(), "Salt;")
    if clicks { tab.click(role(:option, "Chalk")) } else { pick_by_arrows(tab, "Chalk") }
    tab.click("Add core")
    expect formations_of(curator, "Cedar") == ["Salt", "Chalk"]
  })
}

fn pick_by_arrows(tab: BrowserTab, name: Str) {
  for _ in 0..10 {
    tab.press_in(formations_field(), "down")
    if tab.texts(css("[aria-selected=true]")) == [Text(name)] { return tab.press("enter") }
  }

  panic("the arrows never reached it")
}

test "erasing a formation and pressing Enter takes it off, and puts none in its place" {
  play(() => {
    curator = stock_three_cores()
    tab = curator.open_tab("/cores/{row_of(curator, "Ash").id}/edit")
    tab.click("Chalk")
    tab.type(formations_field(), "")
    tab.press("enter")
    tab.click("Save")
    expect formations_of(curator, "Ash") == ["Coal"]
  })
}
