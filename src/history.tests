import csv
import test_tabs { css }
import extra/data_table { Query }
import server/scenarios { TestClient, move_clock }
import ./account { signed_in }
import ./catalog { correct, details }
import ./cores
import ./disposals { approval }
import ./imports { import_rows }
import ./library { hold_vote }
import ./main { play }
import ./people { invited }
import ./proposal { aim_for }
import ./voting { vote, voting_on }

with scenarios, test_tabs

test "each disposal is listed, newest first, with what it freed" {
  play(() => {
    (curator, ann) = hold_vote()
    tab = ann.open_tab("/disposals")
    expect tab.is_visible("No disposal has been approved yet.")
    for target in [30, 8] {
      aim_for(curator, target)
      _ = curator.send(approval(curator))
    }

    tab.reload()
    expect tab.is_visible("40 boxes freed so far")
    expect tab.texts(css("tbody a")) == ["Disposal 2", "Disposal 1"]
    cells = tab.texts(css("tbody td"))
    expect cells[2..6] == ["Curator", "1", "8", "5"] and cells[8..] == ["Curator", "2", "30", "35"]
  })
}

test "a record shows the spared cores as they stood, and can be downloaded" {
  play(() => {
    (curator, ann) = hold_vote()
    aim_for(curator, 30)
    _ = curator.send(approval(curator))
    vote(ann, "Ash", :keep)
    correct(curator, "Ash", details("Alder", 9, "Chalk"))

    tab = ann.open_tab("/disposals/1")
    expect tab.texts(css(".stats dd")) == ["30", "35", "2", "2"]
    expect tab.texts(css(".taken a")) == ["Birch", "Dale"]
    expect tab.texts(css(".spared a")) == ["Ash", "Cedar"]
    expect tab.texts(css(".spared small"))[0] == "10 boxes · voted 3 to 0 for release"
    expect tab.texts(css(".reason"))[0] == "The only core of Coal in the library."

    tab.click("Download CSV")
    rows = csv.rows(tab.downloads()[0].text(), ',').map(cells => cells.join("|"))
    expect rows == [
      "Core|Locality|Boxes|Formations|Keep|Release",
      "Birch||20|Chalk; Salt|0|2",
      "Dale||15|Clay|0|1",
    ]
  })
}

// Returns Ann, after two disposals. No two figures in the second are alike, so a mix-up would show.
fn dispose_twice() -> TestClient {
  (curator, deputy) = (signed_in("curator"), invited("di", :curator))
  (ann, bo, cy) = (invited("ann"), invited("bo"), invited("cy"))
  rows = """
    name,boxes,formations,locality
    Zed,1,Chalk,
    Fir,40,Chalk,
    Ivy,2,Salt;Coal,
    Box,4,Chalk,
    Yew,9,Salt,"Deal, Kent"
    Oak,7,Salt;Coal,Ynys Môn
    """
  _ = curator.send(Server.catalog.import_cores(rows))
  vote(ann, "Zed", :release)
  aim_for(curator, 1)
  _ = curator.send(approval(curator))

  for name in ["Oak", "Yew", "Box", "Ivy"] { vote(ann, name, :release) }
  for name in ["Oak", "Yew"] { vote(bo, name, :release) }
  vote(cy, "Oak", :release)
  vote(cy, "Yew", :keep)
  aim_for(curator, 50)
  move_clock(2h)
  _ = deputy.send(approval(deputy))
  ann
}

test "a record shows its own curator, date, figures and reasons, and links to its cores" {
  play(() => {
    tab = dispose_twice().open_tab("/disposals")
    tab.click("Disposal 2")
    expect tab.has_text(css("hgroup"), "Approved by di on Mar 1, 2027, 11:00")
    expect tab.texts(css(".stats dd")) == ["50", "20", "3", "1"]
    expect tab.texts(css(".taken tbody td")).filter(text => text != "") == [
      "Oak Ynys Môn", "Salt, Coal", "0 keep · 3 release", "+3", "7", "7",
      "Yew Deal, Kent", "Salt", "1 keep · 2 release", "+1", "9", "16",
      "Box", "Chalk", "0 keep · 1 release", "+1", "4", "20",
    ]
    expect tab.texts(css(".reason")) == [
      "The last core of Salt once Oak and Yew, higher on the list, have gone.",
      "The last core of Coal once Oak, higher on the list, has gone.",
    ]

    tab.click("Yew")
    expect tab.texts(css("h1")) == ["Yew"] and tab.texts(css(".outlook")) == ["Disposed of"]
    tab.click("See disposal 2")
    tab.click("Ivy")
    expect tab.texts(css("h1")) == ["Ivy"] and tab.texts(css(".outlook")) == ["Spared"]
  })
}

test "a record's download has its own number, and text that a spreadsheet can read" {
  play(() => {
    tab = dispose_twice().open_tab("/disposals/2")
    tab.click("Download CSV")
    file = copy tab.downloads()[0]
    expect file.name == "disposal-2.csv" and file.body.starts_with("\u{feff}")
    expect csv.rows(file.text(), ',')[1..].map(cells => cells.join("|"))
      == ["Oak|Ynys Môn|7|Salt; Coal|0|3", "Yew|Deal, Kent|9|Salt|1|2", "Box||4|Chalk|0|1"]
  })
}

// On a screen, the list draws only the rows that are in view.
test "a long record is printed whole, with its formations' names and without its buttons" {
  play(() => {
    (curator, ann) = (signed_in("curator"), invited("ann"))
    rows = List.filled_by(61, i => "Core {100 + i},1,Chalk;Gault Clay")
    import_rows(curator, rows.join("\n"))
    for row in ann.send(Server.cores.list(Query { page_size: 100 })).rows {
      ann.send(voting_on(row, :release))
    }

    aim_for(curator, 100)
    _ = curator.send(approval(curator))
    tab = ann.open_tab("/disposals/1")
    expect tab.is_visible("Print") and tab.is_visible("Chalk, Gault Clay")

    tab.set_printing(true)
    expect tab.texts(css(".taken a")) == List.filled_by(60, i => "Core {100 + i}")
    expect tab.texts(css(".taken .strata")) == List.filled(60, Text("Chalk, Gault Clay"))
    expect tab.texts(css(".spared a")) == ["Core 160"]

    // A box that scrolled would leave the last row below the end of the page.
    (page, last) = (tab.bounding_box(css("main")), tab.bounding_box("Core 159"))
    expect last.y + last.height <= page.y + page.height
    expect not ["Print", "Download CSV", "Account menu"].any(control => tab.is_visible(control))
  })
}
