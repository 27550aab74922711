import test_tabs { css }
import server/scenarios { TestClient }
import ./account { joined }
import ./library { hold_vote, row_of, stock_shelves }
import ./main { play }
import ./proposal { aim_for }

with scenarios, test_tabs

pub fn rename_formation(curator: TestClient, name: Str, new_name: FormationName) {
  found = curator.send(Server.formations.list()).first_where(it => it.about.name == name)
  Coverage { id, about, .. } = found else panic("that formation isn't in the catalog")
  change = Edit.of(about, Description { ..about, name: new_name })
  _ = curator.send(Server.formations.describe(id, change))
}

test "each formation shows its cores now and after the list, and links to them" {
  play(() => {
    (curator, ann) = hold_vote()
    aim_for(curator, 30)
    tab = ann.open_tab("/formations")
    cells = tab.texts(css("tbody td"))
    expect tab.texts(css("tbody a")) == ["Chalk", "Clay", "Coal", "Salt"]
    expect [0, 5, 10, 15].map(at => "{cells[at + 2]}, {cells[at + 3]}, {cells[at + 4]}")
      == ["4, 3, ", "3, 2, ", "1, 1, Last example", "2, 1, Last example"]
    expect tab.count(css(".pip")) == 10 and tab.count(css(".pip.going")) == 3
    expect tab.has_text(css("hgroup"), "2 of 4 would have just one")
    expect not tab.is_visible("Edit Salt")

    tab.click("Salt")
    expect tab.texts(css("td .titled a")) == ["Birch", "Cedar"]
  })
}

test "only the curator describes a formation, and not with another's name" {
  play(() => {
    (curator, ann) = (stock_shelves(), joined("ann"))
    tab = curator.open_tab("/formations")
    tab.click("Edit Clay")
    tab.type("Name", "chalk")
    tab.click("Save")
    expect tab.is_visible("There's already a formation called Chalk.")
    tab.type("Name", "Oxford Clay")
    tab.type("Rock", "Limestone")
    tab.type("Geologic period", "Jurassic")
    tab.click("Save")
    clay = copy row_of(ann, "Dale").layers[0]
    expect clay.name == "Oxford Clay" and clay.period is :jurassic and clay.rock is :limestone

    about = Description { name: "Oxford Clay", rock: :limestone, period: :jurassic }
    describing = Server.formations.describe(clay.id, Edit.of(about, about))
    expect ann.send(describing) fails e and e.kind is :forbidden
  })
}
