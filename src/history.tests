import calls { Edit }
import csv
import test_tabs { css }
import server/scenarios
import ./catalog { details }
import ./disposals { approval }
import ./library { hold_vote, row_of }
import ./main { play }
import ./proposal { aim_for }
import ./voting { vote }

with scenarios, test_tabs

test "each disposal is listed, newest first, with what it freed" {
  play(() => {
    (curator, ann) = hold_vote()
    tab = ann.open_tab("/disposals")
    expect tab.is_visible("No disposal has been approved yet.")
    for target in [30, 8] {
      aim_for(curator, target)
      _ = curator.send(approval(curator))
    }

    tab.reload()
    expect tab.is_visible("40 boxes freed so far")
    expect tab.texts(css("tbody a")) == ["Disposal 2", "Disposal 1"]
    cells = tab.texts(css("tbody td"))
    expect cells[2..6] == ["Curator", "1", "8", "5"] and cells[8..] == ["Curator", "2", "30", "35"]
  })
}

test "a record shows the spared cores as they stood, and can be downloaded" {
  play(() => {
    (curator, ann) = hold_vote()
    aim_for(curator, 30)
    _ = curator.send(approval(curator))
    vote(ann, "Ash", :keep)
    change = Edit.of(details("Ash", 10, "Chalk,Coal"), details("Alder", 9, "Chalk"))
    _ = curator.send(Server.catalog.update(row_of(ann, "Ash").id, change))

    tab = ann.open_tab("/disposals/1")
    expect tab.texts(css(".stats dd")) == ["30", "35", "2", "2"]
    expect tab.texts(css(".taken a")) == ["Birch", "Dale"]
    expect tab.texts(css(".spared a")) == ["Ash", "Cedar"]
    expect tab.texts(css(".spared small"))[0] == "10 boxes · voted 3 to 0 for release"
    expect tab.texts(css(".reason"))[0] == "The only core of Coal in the library."

    tab.click("Download CSV")
    rows = csv.rows(tab.downloads()[0].text(), ',').map(cells => cells.join("|"))
    expect rows == [
      "Core|Locality|Boxes|Formations|Keep|Release",
      "Birch||20|Chalk; Salt|0|2",
      "Dale||15|Clay|0|1",
    ]
  })
}
