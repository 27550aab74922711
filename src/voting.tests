import calls { ExportCall }
import test_tabs { css }
import server/scenarios { TestClient, anonymous, becomes_true, wait }
import server/two_worlds
import ../share/votes { Tally }
import ./catalog { details, remove_core }
import ./cores { CoreRow }
import ./disposals { approval }
import ./imports { import_rows }
import ./library { hold_vote, row_of, stock_shelves }
import ./main { play }
import ./people { invited }
import ./proposal { aim_for }
import ./races { Delay, race }
import ./rounds { opening, tomorrow_at, withdrawing }

with scenarios

pub fn voting_on(core: CoreRow, choice: Choice?) -> ExportCall<()> {
  formation_ids = core.layers.map(layer => layer.id)
  question = Question { core_id: core.id, name: core.name, boxes: core.boxes, formation_ids }
  Server.voting.cast(Seen.of(question), choice)
}

pub fn vote(geologist: TestClient, core_name: Str, choice: Choice?) {
  geologist.send(voting_on(row_of(geologist, core_name), choice))
}

test "a geologist has one vote on a core, which they can change or take back" {
  play(() => {
    (_, ann, bo) = (stock_shelves(), invited("ann"), invited("bo"))
    vote(bo, "Ash", :release)
    vote(ann, "Ash", :release)
    vote(ann, "Ash", :release)
    expect row_of(ann, "Ash").tally == Tally { release: 2 }

    vote(ann, "Ash", :keep)
    expect row_of(ann, "Ash").tally == Tally { keep: 1, release: 1 }
    expect row_of(ann, "Ash").my_vote == :keep and row_of(bo, "Ash").my_vote == :release

    vote(ann, "Ash", none)
    vote(ann, "Ash", none)
    expect row_of(ann, "Ash").tally == Tally { release: 1 } and row_of(ann, "Ash").my_vote is none
  })
}

test "neither the curator nor a visitor can vote" {
  play(() => {
    curator = stock_shelves()
    voting = voting_on(row_of(curator, "Ash"), :release)
    expect curator.send(voting) fails e and e.message == "Only geologists vote."
    expect anonymous().send(voting) fails e and e.kind is :signed_out
  })
}

test "a vote is refused if its core has since been corrected or removed" {
  play(() => {
    (curator, ann) = (stock_shelves(), invited("ann"))
    elm = row_of(ann, "Elm")
    correction = calls.Edit.of(details("Elm", 5, "Chalk"), details("Elm", 5, "Coal"))
    _ = curator.send(Server.catalog.update(elm.id, [], correction))
    expect ann.send(voting_on(elm, :release)) fails e and e.code == "changed_elsewhere"

    vote(ann, "Elm", :release)
    remove_core(curator, "Elm")
    expect ann.send(voting_on(elm, :keep)) fails e and e.kind is :not_found
  })
}

test "four geologists vote at once, twice each, and each is counted once" (delays: [Delay; 8]) {
  play(() => {
    ash = row_of(stock_shelves(), "Ash")
    voters = ["ann", "bo", "cy", "di"].map(name => invited(name))
    replies = race(delays, i => {
      voters[i % 4].post_call(voting_on(ash, if i % 4 == 0 { :keep } else { :release }))
    })

    expect replies.all(reply => reply.status() == 200)
    expect row_of(voters[0], "Ash").tally == Tally { keep: 1, release: 3 }
  })
}

// The totals are the same either way, so no reply to anyone else may differ.
test "nobody else can tell which of two geologists voted to release" {
  set_time_limit(5m)
  two_worlds.run(play, worlds => {
    (curator, ann, bo, cy) = (stock_shelves(), invited("ann"), invited("bo"), invited("cy"))
    ash = row_of(curator, "Ash")
    _ = worlds.secretly_either(
      owner: ann,
      outsiders: [curator, cy],
      () => {
        bo.send(voting_on(ash, :keep))
        ann.post_call(voting_on(ash, :release))
      },
      () => {
        bo.send(voting_on(ash, :release))
        ann.post_call(voting_on(ash, :keep))
      },
    )
    expect cy.send(approval(cy)) fails e and e.kind is :forbidden
    import_rows(curator, "Gorse,3,Coal")
    vote(cy, "Elm", :release)
    aim_for(curator, 5)
    expect curator.send(approval(curator)) == 1
    _ = curator.send(opening(curator, "Spring", "Ash Birch", 1, tomorrow_at(17)))
    for step in [
      withdrawing(cy, "Ash", "On loan"),
      Server.rounds.postpone(Seen.of(1), tomorrow_at(18)),
    ] {
      expect cy.send(step) fails e and e.kind is :forbidden
      curator.send(step)
    }
  })
}

// ## Through the page

test "a vote shows on the voter's page, and in the totals on everyone else's" with test_tabs {
  play(() => {
    (curator, ann, bo) = (stock_shelves(), invited("ann"), invited("bo"))
    vote(bo, "Ash", :release)
    vote(bo, "Fir", :keep)
    (tab, office) = (ann.open_tab("/"), curator.open_tab("/"))
    tab.click("Release Ash")
    expect tab.attribute("Release Ash", "aria-pressed") == "true"
    expect tab.attribute("Keep Ash", "aria-pressed") == "false"
    expect tab.is_visible("You've voted on 1 of 6 cores.")
    expect becomes_true(15s, () => office.texts(css(".tally"))[0] == "0 keep · 2 release")
    expect office.texts(css(".tally"))[4..] == ["No votes", "1 keep · 0 release"]
    expect not office.is_visible("Release Ash")

    tab.click("Release Ash")
    expect tab.is_visible("You've voted on 0 of 6 cores.")
    expect row_of(bo, "Ash").tally == Tally { release: 1 }
  })
}

test "a geologist can list the cores that they haven't voted on" with test_tabs {
  play(() => {
    (_, ann) = (stock_shelves(), invited("ann"))
    vote(ann, "Ash", :keep)
    vote(ann, "Cedar", :release)
    tab = ann.open_tab("/")
    tab.click("Show the rest")
    expect tab.texts(css("td .titled a")) == ["Birch", "Dale", "Elm", "Fir"]
    tab.visit("/?filter=vote:release")
    expect tab.texts(css("td .titled a")) == ["Cedar"]
  })
}

test "a vote counts once, whatever the network does" with test_tabs {
  play(() => {
    (_, ann) = (stock_shelves(), invited("ann"))
    tab = ann.open_tab("/cores/{row_of(ann, "Ash").id}")
    tab.set_network(each(:lost_request(1), :lost_reply(1), :repeat(5s)))
    tab.click("Keep Ash")
    wait(45s)
    expect tab.texts(css(".tally")) == ["1 keep · 0 release"]
  })
}

test "each button casts the vote that it names, in place of an earlier one" with test_tabs {
  play(() => {
    (curator, ann) = hold_vote()
    page = "/cores/{row_of(ann, "Ash").id}"
    tab = ann.open_tab(page)
    tab.click(css(".choices button", text: "Keep"))
    expect row_of(ann, "Ash").my_vote == :keep
    expect tab.attribute(css(".bar .keep"), "style")?.contains("flex-grow: 1") == true
    expect tab.attribute(css(".bar .release"), "style")?.contains("flex-grow: 2") == true
    tab.click(css(".choices button", text: "Release"))
    expect row_of(ann, "Ash").tally == Tally { release: 3 }
    expect not curator.open_tab(page).is_visible("Keep Ash")
  })
}

test "the first vote after a core is corrected on the screen is stopped" with test_tabs {
  play(() => {
    (curator, ann) = (stock_shelves(), invited("ann"))
    elm = row_of(ann, "Elm").id
    tab = ann.open_tab("/cores/{elm}")
    correction = calls.Edit.of(details("Elm", 5, "Chalk"), details("Elm", 5, "Coal"))
    _ = curator.send(Server.catalog.update(elm, [], correction))
    expect becomes_true(15s, () => tab.texts(css(".log strong")) == ["Coal"])
    tab.click("Release Elm")
    expect row_of(ann, "Elm").my_vote is none
    wait(5s)
    tab.click("Release Elm")
    expect row_of(ann, "Elm").my_vote == :release
  })
}
