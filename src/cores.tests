import test_tabs { css, open_tab }
import server/scenarios { wait }
import ./account { signed_in }
import ./disposals { approval }
import ./imports { import_rows }
import ./library { hold_vote, row_of, stock_shelves }
import ./main { play }
import ./people { invited }
import ./proposal { aim_for }

with scenarios, test_tabs

test "a new library has no cores, and a visitor is asked to sign in" {
  play(() => {
    expect invited("ann").open_tab("/").is_visible("No cores are listed yet.")
    expect open_tab("/", browser: "phone").is_visible("Sign in")
  })
}

test "the list can be searched by formation, sorted by boxes and read in pages" {
  play(() => {
    tab = stock_shelves().open_tab("/")
    expect tab.is_visible("6 cores in 120 boxes, through 4 formations")
    names = css("td .titled a")
    expect tab.texts(names) == ["Ash", "Birch", "Cedar", "Dale", "Elm", "Fir"]
    tab.visit("/?search=SALT")
    expect tab.texts(names) == ["Birch", "Cedar"]
    expect tab.texts(css("td .pictured")) == ["Chalk, Salt", "Clay, Salt"]
    tab.visit("/?sort=-boxes")
    expect tab.texts(names) == ["Fir", "Cedar", "Birch", "Dale", "Ash", "Elm"]
    expect tab.texts(css("tbody td:nth-child(3)")) == ["40", "30", "20", "15", "10", "5"]
    tab.visit("/?page=2&page_size=5")
    expect tab.texts(names) == ["Fir"]

    second = invited("ann").send(Server.cores.list(Query { page: 2, page_size: 4 }))
    expect second.total == 6 and second.rows.map(row => row.name) == ["Elm", "Fir"]
  })
}

test "a table of cores keeps its search and its order in the address" {
  screen = each("/", "/rounds/new")
  play(() => {
    tab = stock_shelves().open_tab(screen)
    tab.type(css("input[type=search]"), "salt")
    wait(2s)
    for _ in 0..2 { tab.click(css("th button", text: "Boxes")) }
    expect tab.address() == "{screen}?search=salt&sort=-boxes"
    expect tab.texts(css("td .titled a")) == ["Cedar", "Birch"]
  })
}

test "the list is in order of name, whatever the capitals, and with numbers by their size" {
  play(() => {
    curator = signed_in("curator")
    rows = "Core 10,1,Chalk\nCore 2,1,Chalk\nash,1,Chalk\nBirch,1,Chalk"
    import_rows(curator, rows)
    expect curator.open_tab("/").texts(css("td .titled a")) == ["ash", "Birch", "Core 2", "Core 10"]
  })
}

test "a search needs each word, in a name, a locality or a formation, whatever its accents" {
  play(() => {
    curator = signed_in("curator")
    rows = "name,boxes,formations,locality\nÅsen,1,Chalk;Gault Clay,Ynys Môn\nElm,1,Chalk,Kent"
    _ = curator.send(Server.catalog.import_cores(rows))
    (search, expected) = each(
      ("asen MÔN gault", "Åsen"),
      ("mon", "Åsen"),
      (" hal ", "Åsen Elm"),
      ("kent gault", ""),
      ("elmkent", ""),
    )
    found = curator.send(Server.cores.list(Query { search })).rows
    expect found.map(row => row.name).join(" ") == expected
  })
}

test "a core's log has its formations in order, and how many cores hold each" {
  play(() => {
    tab = stock_shelves().open_tab("/")
    tab.click("Ash")
    expect tab.texts(css("hgroup p")) == ["10 boxes"]
    expect tab.texts(css(".log strong")) == ["Chalk", "Coal"]
    expect tab.texts(css(".log .badge")) == ["4 cores held", "1 core held"]
    expect tab.count(css(".log .rock-chalk")) == 1 and tab.count(css(".log .rock-coal")) == 1
    tab.visit("/cores/unknown")
    expect tab.is_visible("That core isn't in the catalog.")
  })
}

test "each core says what will become of it, and why" {
  play(() => {
    (curator, ann) = hold_vote()
    aim_for(curator, 30)
    tab = ann.open_tab("/")
    expect tab.texts(css(".outlook"))
      == ["Spared", "To go", "Spared", "To go", "In reserve", "Stays"]
    tab.click("Cedar")
    expect tab.has_text(css(".card"), "but the library keeps an example of every formation.")
    expect tab.texts(css(".reason"))
      == ["The last core of Salt once Birch, higher on the list, has gone."]

    tab.click("See the proposed list")
    tab.click("1 core")
    expect tab.texts(css("td .titled a")) == ["Elm"]
    tab.visit("/?sort=margin")
    expect tab.texts(css("td .titled a")) == ["Fir", "Cedar", "Dale", "Elm", "Birch", "Ash"]
  })
}

test "a core that has gone keeps its page, but has no buttons and is in no count" {
  play(() => {
    (curator, ann) = hold_vote()
    birch = "/cores/{row_of(ann, "Birch").id}"
    aim_for(curator, 30)
    _ = curator.send(approval(curator))

    tab = ann.open_tab("/")
    expect tab.is_visible("4 cores in 85 boxes, through 4 formations")
    expect tab.is_visible("You've voted on 4 of 4 cores.")
    tab.visit(birch)
    expect tab.is_visible("See disposal 1") and not tab.is_visible("Keep Birch")
    expect tab.texts(css(".log .badge")) == ["3 cores held", "1 core held"]
    expect not curator.open_tab(birch).is_visible("Edit")
  })
}
