import test_tabs { css }
import server/scenarios { TestClient, becomes_true }
import ./account { signed_in }
import ./imports { import_rows }
import ./library { hold_vote }
import ./main { play }
import ./people { invited }
import ./voting { vote }

with scenarios

pub fn aim_for(curator: TestClient, boxes: Target) {
  earlier = curator.send(Server.proposal.current()).target
  _ = curator.send(Server.proposal.set_target(Edit.of(earlier, boxes)))
}

test "the list shows what goes, and explains each core that's spared" with test_tabs {
  play(() => {
    (curator, _) = hold_vote()
    tab = curator.open_tab("/proposal")
    tab.type("Boxes to free", "30")
    tab.click("Set target")
    expect tab.texts(css(".stats dd")) == ["30", "35", "2", "2"]
    expect tab.is_visible("The list meets the target, with 5 boxes over.")
    expect tab.texts(css(".taken tbody td")).filter(text => text != "") == [
      "Birch", "Chalk, Salt", "0 keep · 2 release", "+2", "20", "20",
      "Dale", "Clay", "0 keep · 1 release", "+1", "15", "35",
    ]
    expect tab.texts(css(".spared a")) == ["Ash", "Cedar"]
    expect tab.texts(css(".spared small"))[1] == "30 boxes · voted 2 to 1 for release"
    expect tab.texts(css(".reason")) == [
      "The only core of Coal in the library.",
      "The last core of Salt once Birch, higher on the list, has gone.",
    ]
    expect tab.texts(css(".reserve a")) == ["1 core"]
  })
}

test "a list that falls short says so, and follows the votes as they come" with test_tabs {
  play(() => {
    (curator, ann) = hold_vote()
    aim_for(curator, 50)
    tab = curator.open_tab("/proposal")
    expect tab.is_visible("The list is 10 boxes short of the target.")
    expect tab.texts(css(".stats dd")) == ["50", "40", "3", "2"]
    expect tab.texts(css(".shelf > span")) == ["Birch", "Dale", "Elm", "10 to find"]
    expect tab.attribute(css(".freed", text: "Dale"), "style")?.contains("flex-grow: 15") == true

    // Birch now ties with Cedar, which is larger and so goes in its place.
    vote(ann, "Birch", none)
    expect becomes_true(15s, () => tab.is_visible("The list meets the target exactly."))
    expect tab.texts(css(".shelf > span")) == ["Cedar", "Dale", "Elm"]
    expect tab.texts(css(".spared a")) == ["Ash", "Birch"]
  })
}

// The planner breaks a tie by id, so this tests that an import's ids follow its rows.
test "of cores that tie, the one on the earlier row of an import goes first" {
  play(() => {
    (curator, ann) = (signed_in("curator"), invited("ann"))
    names = ["Oak", "Ash", "Yew", "Elm", "Box", "Fir"]
    rows = names.map(name => "{name},1,Chalk").join("\n")
    import_rows(curator, rows)
    for name in names.sorted() { vote(ann, name, :release) }
    aim_for(curator, 9)
    list = ann.send(Server.proposal.current())
    expect list.taken.map(core => core.name) == ["Oak", "Ash", "Yew", "Elm", "Box"]
    expect list.spared.map(core => core.name) == ["Fir"]
  })
}

test "only the curator sets the target, and it can't be negative" with test_tabs {
  play(() => {
    ann = invited("ann")
    expect aim_for(ann, 5) fails e
      and e.message == "Only the curator can set how many boxes must go."
    tab = ann.open_tab("/proposal")
    expect tab.is_visible("Nothing has to go until the curator sets a target.")
    expect not tab.is_visible("Set target")

    office = signed_in("curator").open_tab("/proposal")
    office.type("Boxes to free", "-1")
    office.click("Set target")
    expect office.is_visible("Enter a number of boxes from 0 to 10,000,000.")
  })
}
