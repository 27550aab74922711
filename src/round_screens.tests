// What the screens show of a round, and how a curator runs one from them.
import test_tabs { BrowserTab, css, open_blank_tab }
import server/scenarios { becomes_true, wait }
import ./account { sign_in_by_form, signed_in }
import ./catalog { remove_core }
import ./formations
import ./disposals { approval }
import ./imports { import_rows }
import ./library { row_of, stock_shelves }
import ./main { play }
import ./people { invited }
import ./rounds {
  abandon_round, close_round, hold_spring, opening, records_of, round_of, tomorrow_at, wait_until,
  withdrawing,
}

with scenarios, test_tabs

const core_names = css("td .titled a")

// Tokyo is nine hours ahead of the server.
fn tab_in_tokyo(name: Str, address: Str) -> BrowserTab {
  tab = open_blank_tab(browser: "tokyo")
  tab.set_time_zone("Asia/Tokyo")
  tab.visit(address)
  sign_in_by_form(tab, name, "a-password")
  tab
}

test "the cores and the proposal give the round's terms, in the reader's time zone" {
  play(() => {
    _ = hold_spring()
    tab = tab_in_tokyo("ann", each("/", "/proposal"))
    expect tab.texts(css(".round"))
      == ["Spring is open until Mar 3, 2027, 2:00 AM. Its quorum is 2 release votes."]
  })
}

test "a geologist's progress, and the rest, cover just the shortlist" {
  play(() => {
    spring = hold_spring()
    tab = spring.ann.open_tab("/")
    expect tab.is_visible("You've voted on 5 of 5 cores.") and not tab.is_visible("Show the rest")
    expect tab.texts(css(".outlook"))
      == ["Spared", "To go", "Spared", "Too few votes", "To go", "Stays"]
    expect tab.is_visible("Keep Elm") and not tab.is_visible("Keep Fir")
    expect tab.texts(css(".standing-vote")) == ["You voted to release"]

    cys = spring.cy.open_tab("/")
    expect cys.is_visible("You've voted on 2 of 5 cores.")
    cys.click("Show the rest")
    expect cys.texts(core_names) == ["Birch", "Dale", "Elm"]
  })
}

test "the cores can be filtered to the shortlist, until the round ends" {
  play(() => {
    curator = hold_spring().curator
    curator.send(withdrawing(curator, "Birch", "On loan"))
    tab = curator.open_tab("/?filter=shortlist:withdrawn,shortlist:off")
    expect tab.texts(core_names) == ["Birch", "Fir"]
    expect tab.texts(css("tbody td:nth-child(6)")) == ["Withdrawn", "No"]
    tab.visit("/?filter=shortlist:on")
    expect tab.texts(core_names) == ["Ash", "Cedar", "Dale", "Elm"]
    abandon_round(curator)
    expect becomes_true(15s, () => tab.texts(core_names).size == 6)
  })
}

test "the list is provisional until the round closes, and sets apart cores with too few votes" {
  play(() => {
    spring = hold_spring()
    wait_until(tomorrow_at(17) - 1m)
    tab = spring.curator.open_tab("/proposal")
    expect tab.is_visible("Provisional") and tab.is_disabled("Approve disposal")
    expect tab.texts(css(".stats dd")) == ["30", "25", "2", "2"]
    expect tab.texts(css(".taken a")) == ["Birch", "Elm"]
    expect tab.texts(css(".taken .strata")) == ["Chalk, Salt", "Chalk"]
    expect tab.texts(css(".too-few td")) == ["Dale", "0 keep · 1 release", "15"]
    expect not tab.screen().contains("Fir")

    wait_until(tomorrow_at(17) + 5s)
    expect tab.has_text(css(".round"), "Spring closed on Mar 2, 2027, 5:00")
    expect not tab.is_visible("Provisional")
    tab.click("Approve disposal")
    tab.click("Approve")
    expect tab.address() == "/disposals/1" and tab.is_visible("Round: Spring")
  })
}

test "between rounds, the screens say why there's no vote and no list" {
  play(() => {
    spring = hold_spring()
    close_round(spring.curator)
    _ = spring.curator.send(approval(spring.curator))
    why = "Until a curator opens the next, nobody votes and the proposed list is empty."
    tab = spring.ann.open_tab("/")
    expect tab.has_text(css(".round"), why) and tab.count(css(".choices, .turnout")) == 0
    tab.click("Proposal")
    expect tab.has_text(css(".round"), why) and tab.is_visible("Nothing can go between rounds.")
    expect tab.texts(css(".stats dd")) == ["5", "0", "0", "0"]
  })
}

test "a core's page says why it can't be voted on, and still takes remarks" {
  play(() => {
    spring = hold_spring()
    (curator, ann) = (spring.curator, spring.ann)
    curator.send(withdrawing(curator, "Birch", "On loan"))
    tab = ann.open_tab("/cores/{row_of(ann, "Fir").id}")
    why = css(".no-vote")
    expect tab.texts(why)
      == ["This core isn't on the shortlist of Spring, so it can't be voted on."]
    expect tab.is_visible("It stays, since only a shortlisted core with a release majority can go.")
    tab.visit("/cores/{row_of(ann, "Birch").id}")
    expect tab.texts(why)
      == ["This core can't be voted on, since it was withdrawn from Spring: On loan"]
    tab.visit("/cores/{row_of(ann, "Dale").id}")
    expect tab.count(why) == 0 and tab.is_visible("Keep Dale")

    close_round(curator)
    expect becomes_true(15s, () => not tab.is_visible("Keep Dale"))
    expect tab.texts(why) == ["Spring has closed, so no vote can be cast, changed or taken back."]
    abandon_round(curator)
    expect becomes_true(15s, () => tab.has_text(why, "The last round has ended"))
    expect tab.count(css("form textarea")) == 1
  })
}

// ## Opening a round

const picked = css(".picked")

fn open_spring(tab: BrowserTab, quorum: Str) {
  tab.type("Name", "Spring")
  tab.type("Quorum", quorum)
  tab.type("Closing time", "2027-03-03T02:00")
  tab.click("Open the round")
}

test "picking all that match takes those on every page, and adds to the single picks" {
  play(() => {
    curator = signed_in("curator")
    rows = List.filled_by(100, i => "Core {100 + i},2,{if i % 5 < 3 { "Chalk" } else { "Clay" }}")
    import_rows(curator, rows.join("\n"))
    chalk = copy curator.send(Server.formations.list())[0].id
    tab = tab_in_tokyo("curator", "/rounds/new?filter=layers:{chalk}")
    tab.click("Pick Core 100")
    expect tab.texts(picked) == ["Picked: 1 core in 2 boxes"] and tab.count(core_names) == 25
    tab.click("Pick all 60 that match")
    expect tab.texts(picked) == ["Picked: 60 cores in 120 boxes"]
      and tab.is_checked("Pick Core 101")

    tab.click("Pick Core 101")
    tab.click("Reset")
    tab.type(css("input[type=search]"), "core 19")
    wait(2s)
    tab.click("Pick all 11 that match")
    expect tab.texts(picked) == ["Picked: 64 cores in 128 boxes"]

    open_spring(tab, "3")
    expect tab.address() == "/rounds" and round_of(curator).closes_at == tomorrow_at(17)
    expect records_of(curator) == ["Spring: 64 cores, quorum 3, not ended"]
    expect row_of(curator, "Core 100").place is :shortlisted
    expect row_of(curator, "Core 101").place is :left_off
  })
}

test "the form says why a round wasn't opened, and keeps the picks" {
  play(() => {
    curator = stock_shelves()
    tab = curator.open_tab("/rounds")
    tab.click("Open a round")
    open_spring(tab, "2")
    expect tab.is_visible("Pick from 1 to 5,000 cores for the shortlist.")
    for name in ["Ash", "Dale"] { tab.click("Pick {name}") }
    tab.click("Birch")
    tab.back()
    expect tab.texts(picked) == ["Picked: 2 cores in 25 boxes"]
    open_spring(tab, each("0", "101"))
    expect tab.is_visible("Enter a quorum from 1 to 100.")

    remove_core(curator, "Dale")
    expect becomes_true(15s, () => tab.texts(picked) == ["Picked: 1 core in 10 boxes"])
    wait(1s)
    open_spring(tab, "2")
    expect tab.is_visible("Nothing was opened, since a picked core is no longer on the shelves.")
    tab.click("Unpick what has left")
    tab.click("Open the round")
    expect records_of(curator) == ["Spring: 1 cores, quorum 2, not ended"]

    tab.visit("/rounds/new")
    expect tab.is_visible("Spring hasn't ended, so no other round can open yet.")
    expect invited("ann").open_tab("/rounds/new").is_visible("Only the curator can open a round.")
  })
}

// ## Running a round

test "a curator postpones a round, in their own time zone, and then closes it" {
  play(() => {
    ann = hold_spring().ann
    tab = tab_in_tokyo("curator", "/rounds")
    tab.click("Postpone")
    tab.type("New closing time", "2027-03-03T01:00")
    tab.click("Save")
    expect tab.is_visible("Choose a time after the present closing time.")
    tab.type("New closing time", "2027-03-04T02:00")
    tab.click("Save")
    expect round_of(ann).closes_at == tomorrow_at(41)

    tab.click("Close now")
    tab.click("Cancel")
    expect round_of(ann).is_open
    tab.click("Close now")
    tab.click("Close the round")
    expect tab.has_text(css(".current-round"), "Spring closed on Mar 1, 2027, 6:00")
    expect not tab.is_visible("Postpone") and not round_of(ann).is_open
  })
}

test "a round is abandoned only once the curator confirms, and a geologist has no buttons" {
  play(() => {
    spring = hold_spring()
    expect spring.ann.open_tab("/rounds").count(css("main button")) == 0
    tab = spring.curator.open_tab("/rounds")
    expect tab.is_visible("No round has ended yet.")
    tab.click("Abandon")
    tab.click("Cancel")
    expect records_of(spring.ann) == ["Spring: 5 cores, quorum 2, not ended"]
    tab.click("Abandon")
    tab.click("Abandon the round")
    expect records_of(spring.ann) == ["Spring: 5 cores, quorum 2, abandoned"]
  })
}

test "a question about one round that's answered late doesn't abandon the next" {
  play(() => {
    curator = hold_spring().curator
    tab = curator.open_tab("/rounds")
    tab.click("Abandon")
    abandon_round(curator)
    _ = curator.send(opening(curator, "Summer", "Fir", 1, tomorrow_at(99)))
    wait(15s)
    if tab.is_visible("Abandon the round") { tab.click("Abandon the round") }
    wait(15s)
    expect round_of(curator).name == "Summer"
  })
}

test "a curator withdraws a core from its page, and everyone sees why" {
  play(() => {
    spring = hold_spring()
    birch = "/cores/{row_of(spring.ann, "Birch").id}"
    expect not spring.ann.open_tab(birch).is_visible("Withdraw from the shortlist")
    tab = spring.curator.open_tab(birch)
    tab.click("Withdraw from the shortlist")
    tab.type("Reason", " ")
    tab.click("Withdraw")
    expect tab.count(css(".field-error")) == 1 and row_of(spring.ann, "Birch").place is :shortlisted
    tab.type("Reason", "On loan to the museum")
    tab.click("Withdraw")
    expect tab.has_text(css(".no-vote"), "withdrawn from Spring: On loan to the museum")
    expect not tab.is_visible("Withdraw from the shortlist")

    rounds = spring.cy.open_tab("/rounds")
    expect rounds.is_visible("Its shortlist has 4 cores.")
    expect rounds.texts(css(".withdrawn li")) == ["Birch: On loan to the museum"]
  })
}

test "everyone can read the past rounds, newest first" {
  play(() => {
    spring = hold_spring()
    curator = spring.curator
    curator.send(withdrawing(curator, "Birch", "On loan"))
    wait_until(tomorrow_at(18))
    _ = curator.send(approval(curator))
    _ = curator.send(opening(curator, "Summer", "Ash Birch Dale", 7, tomorrow_at(99)))
    abandon_round(curator)
    _ = curator.send(opening(curator, "Autumn", "Fir", 1, tomorrow_at(99)))

    tab = spring.ann.open_tab("/rounds")
    expect tab.texts(css(".past-rounds td")) == [
      "Summer", "Mar 2, 2027, 6:00 PM", "7", "3 cores", "Abandoned", "None",
      "Spring", "Mar 2, 2027, 5:00 PM", "2", "4 cores", "Disposal 1", "Birch: On loan",
    ]
    tab.click("Disposal 1")
    expect tab.texts(css(".taken a")) == ["Elm", "Cedar"]
  })
}

test "two rounds may share a name, and the later one comes first" {
  play(() => {
    curator = stock_shelves()
    for quorum in 1..=2 {
      _ = curator.send(opening(curator, "Spring", "Ash", quorum, tomorrow_at(17)))
      abandon_round(curator)
    }

    tab = curator.open_tab("/rounds")
    expect tab.texts(css(".past-rounds td:nth-child(1)")) == ["Spring", "Spring"]
    expect tab.texts(css(".past-rounds td:nth-child(3)")) == ["2", "1"]
  })
}
