import test_tabs { css }
import server/scenarios { TestClient, anonymous, kill, move_clock, start }
import ./catalog { correct, details, remove_core }
import ./library { hold_vote, proposed, row_of, spare_ash_for_coal, stock_shelves }
import ./main { play }
import ./people { invited }
import ./proposal { aim_for }

with scenarios, test_tabs

pub fn rename_formation(curator: TestClient, name: Str, new_name: FormationName) {
  found = curator.send(Server.formations.list()).first_where(it => it.about.name == name)
  Coverage { id, about, .. } = found else panic("that formation isn't in the catalog")
  change = Edit.of(about, Description { ..about, name: new_name })
  _ = curator.send(Server.formations.describe(id, change))
}

test "each formation shows its cores now and after the list, and links to them" {
  play(() => {
    (curator, ann) = hold_vote()
    aim_for(curator, 30)
    tab = ann.open_tab("/formations")
    cells = tab.texts(css("tbody td"))
    expect tab.texts(css("tbody a")) == ["Chalk", "Clay", "Coal", "Salt"]
    expect [0, 5, 10, 15].map(at => "{cells[at + 2]}, {cells[at + 3]}, {cells[at + 4]}")
      == ["4, 3, ", "3, 2, ", "1, 1, Last example", "2, 1, Last example"]
    expect tab.count(css(".pip")) == 10 and tab.count(css(".pip.going")) == 3
    expect tab.has_text(css("hgroup"), "2 of 4 would have just one")
    expect not tab.is_visible("Edit Salt")

    tab.click("Salt")
    expect tab.texts(css("td .titled a")) == ["Birch", "Cedar"]
  })
}

test "only the curator describes a formation, and not with another's name" {
  play(() => {
    (curator, ann) = (stock_shelves(), invited("ann"))
    tab = curator.open_tab("/formations")
    tab.click("Edit Clay")
    tab.type("Name", "chalk")
    tab.click("Save")
    expect tab.is_visible("There's already a formation called Chalk.")
    tab.type("Name", "Oxford Clay")
    tab.type("Rock", "Limestone")
    tab.type("Geologic period", "Jurassic")
    tab.click("Save")
    clay = copy row_of(ann, "Dale").layers[0]
    expect clay.name == "Oxford Clay" and clay.period is :jurassic and clay.rock is :limestone

    about = Description { name: "Oxford Clay", rock: :limestone, period: :jurassic }
    describing = Server.formations.describe(clay.id, Edit.of(about, about))
    expect ann.send(describing) fails e and e.kind is :forbidden
  })
}

// ## The record of formations that have left or been renamed

test "a formation that's taken off its only core is on record for everyone, for good" {
  play(() => {
    ((_, ann), deputy) = (spare_ash_for_coal(), invited("di", :curator))
    tab = ann.open_tab("/formations")
    expect tab.has_text(css(".records"), "None has so far.")
    correct(deputy, "Ash 1", details("Elm 9", 10, "Chalk"))
    kill()
    start([])

    tab.reload()
    cells = tab.texts(css(".records tbody td"))
    expect cells[0].starts_with("Mar 1, 2027")
    expect cells[1..] == ["di", "Coal left the catalog when it was taken off Ash 1."]
    expect anonymous().send(Server.formations.records()) fails e and e.kind is :signed_out
  })
}

test "the newest record is first, with the names as they stood, even if the clock goes back" {
  play(() => {
    (curator, ann) = spare_ash_for_coal()
    rename_formation(curator, "Coal", "Peat")
    expect proposed(ann) == ["Ash 1 is the last Peat"]
    move_clock(-1h)
    remove_core(curator, "Ash 1")
    rename_formation(curator, "Chalk", "CHALK")

    expect ann.open_tab("/formations").texts(css(".records tbody td:last-child")) == [
      "Chalk was renamed CHALK.",
      "Peat left the catalog when Ash 1 was removed.",
      "Coal was renamed Peat.",
    ]
  })
}

test "there's no record unless a formation leaves or is renamed" {
  play(() => {
    (curator, ann) = spare_ash_for_coal()
    correct(curator, "Ash 1", details("Elm 9", 10, "Chalk,Coal"))
    correct(curator, "Elm 9", details("Elm 9", 10, "Coal,Gault"))
    rename_formation(curator, "Coal", "Coal")
    expect rename_formation(curator, "Coal", "Gault") fails e and e.kind is :invalid
    expect ann.send(Server.formations.records()).is_empty()
  })
}
