import calls { Edit, ExportCall }
import test_tabs { css }
import server/scenarios { TestClient, anonymous, becomes_true, kill, start, wait }
import ../share/values { BoxCount }
import ../share/votes { Tally }
import ./account { signed_in }
import ./catalog { add_core, details, remove_core, shelved_names }
import ./formations { Description }
import ./history
import ./imports { import_rows }
import ./library { hold_vote, row_of }
import ./main { play }
import ./people { id_of, invited }
import ./proposal { aim_for }
import ./races { Delay, race }
import ./remarks
import ./voting { vote, voting_on }

with scenarios

// The call that approves the list as it stands now.
pub fn approval(reader: TestClient) -> ExportCall<Int> {
  Server.disposals.approve(Seen.of(reader.send(Server.proposal.current()).revision))
}

test "approval takes the listed cores off the shelves for good" {
  play(() => {
    (curator, ann) = hold_vote()
    aim_for(curator, 30)
    approving = approval(curator)
    expect ann.send(approving) fails e and e.message == "Only the curator can approve a disposal."
    expect anonymous().send(approving) fails e and e.kind is :signed_out
    expect curator.send(approving) == 1
    kill()
    start([])
    expect shelved_names(ann) == ["Ash", "Cedar", "Elm", "Fir"]
    expect ann.send(Server.proposal.current()).target == 0
    expect curator.send(approving) fails e and e.code == "changed_elsewhere"
  })
}

test "what a short list doesn't free is still to go, and an empty list can't be approved" {
  play(() => {
    (curator, _) = hold_vote()
    aim_for(curator, 100)
    _ = curator.send(approval(curator))
    next = curator.send(Server.proposal.current())
    expect next.target == 60 and next.spared.map(core => core.name) == ["Ash", "Cedar"]
    expect curator.send(approval(curator)) fails e
      and e.message == "There are no cores on the list to approve."
  })
}

fn correct_elm(curator: TestClient, was: BoxCount, now: BoxCount) {
  change = Edit.of(details("Elm", was, "Chalk"), details("Elm", now, "Chalk"))
  _ = curator.send(Server.catalog.update(row_of(curator, "Elm").id, [], change))
}

// No core on the list passes through the coal.
fn describe_coal(curator: TestClient, change: fn(edit Description)) {
  coal = copy curator.send(Server.formations.list())[2]
  var about = copy coal.about
  change(edit about)
  _ = curator.send(Server.formations.describe(coal.id, Edit.of(coal.about, about)))
}

type Meanwhile =
  | new_vote
  | vote_changed_back
  | new_core
  | new_core_removed
  | imported_core
  | correction
  | correction_changed_back
  | removal
  | formation_renamed
  | formation_dated
  | formation_changed_back
  | new_target
  | target_changed_back

// None of these alters which cores are on the list.
test "approval fails if anything has changed since the list was shown" {
  play(() => {
    (curator, ann) = hold_vote()
    aim_for(curator, 30)
    approving = approval(curator)
    match each(Meanwhile.all) {
      :new_vote => vote(ann, "Fir", :keep)
      :vote_changed_back => {
        vote(ann, "Fir", none)
        vote(ann, "Fir", :release)
      }
      :new_core => _ = add_core(curator, "Gorse", 1, "Chalk")
      :new_core_removed => {
        _ = add_core(curator, "Gorse", 1, "Chalk")
        remove_core(curator, "Gorse")
      }
      :imported_core => import_rows(curator, "Gorse,1,Chalk")
      :correction => correct_elm(curator, 5, 6)
      :correction_changed_back => {
        correct_elm(curator, 5, 6)
        correct_elm(curator, 6, 5)
      }
      :removal => remove_core(curator, "Elm")
      :formation_renamed => describe_coal(curator, about => { about.name = "Lignite" })
      :formation_dated => describe_coal(curator, about => { about.period = :permian })
      :formation_changed_back => {
        describe_coal(curator, about => { about.rock = :other })
        describe_coal(curator, about => { about.rock = :coal })
      }
      :new_target => aim_for(curator, 31)
      :target_changed_back => {
        aim_for(curator, 31)
        aim_for(curator, 30)
      }
    }

    expect curator.send(approving) fails e and e.message == list_is_out_of_date
    expect shelved_names(ann).has("Birch")
    expect curator.send(approval(curator)) == 1
  })
}

test "a call that changes nothing about the list doesn't hold up approval" {
  play(() => {
    ((curator, ann), di) = (hold_vote(), invited("di"))
    aim_for(curator, 30)
    approving = approval(curator)
    vote(ann, "Fir", :release)
    vote(di, "Fir", none)
    correct_elm(curator, 5, 5)
    describe_coal(curator, _ => {})
    aim_for(curator, 30)
    _ = ann.send(Server.account.rename(Edit.of("ann", "Ann Lee")))
    half_valid = "Gorse,1,Flint\nAsh,1,Chalk"
    expect import_rows(curator, half_valid) fails e and e.kind is :invalid
    expect curator.send(approving) == 1
  })
}

test "votes stand, and so does the list, when a voter becomes a curator or is disabled" {
  play(() => {
    curator = signed_in("curator")
    (ann, bo, cy) = (invited("ann"), invited("bo"), invited("cy"))
    _ = add_core(curator, "Ash", 10, "Chalk")
    _ = add_core(curator, "Birch", 5, "Chalk")
    aim_for(curator, 10)
    for geologist in [ann, bo] { vote(geologist, "Ash", :release) }
    vote(cy, "Ash", :keep)

    approving = approval(curator)
    curator.send(Server.people.set_role(id_of(curator, "ann"), :curator))
    curator.send(Server.people.set_disabled(id_of(curator, "bo"), true))
    expect row_of(curator, "Ash").tally == Tally { keep: 1, release: 2 }
    expect vote(ann, "Ash", none) fails e and e.message == "Only geologists vote."
    expect curator.send(approving) == 1 and shelved_names(curator) == ["Birch"]
  })
}

test "of two approvals and a vote to keep that arrive together, just one succeeds" (
  delays: [Delay; 3],
) {
  play(() => {
    ((curator, ann), deputy) = (hold_vote(), invited("di", :curator))
    aim_for(curator, 30)
    (approving, keeping) = (approval(curator), voting_on(row_of(ann, "Dale"), :keep))
    replies = race(delays, i => match i {
      0 => curator.post_call(approving)
      1 => deputy.post_call(approving)
      else => ann.post_call(keeping)
    })

    expect replies.count(reply => reply.status() == 200) == 1
    expect shelved_names(ann).has("Dale") == (replies[2].status() == 200)
    expect ann.send(Server.history.list()).size == if replies[2].status() == 200 { 0 } else { 1 }
  })
}

test "an approval is saved once, even if the server crashes or its disk fails" {
  set_time_limit(5m)
  play(() => {
    (curator, ann) = hold_vote()
    aim_for(curator, 100)
    (same_call, approving) = (curator.with_header("idempotency-key", "k1"), approval(curator))
    _ = simulate(() => same_call.post_call(approving))
    expect same_call.send(approving) == 1
    expect shelved_names(ann) == ["Ash", "Cedar", "Fir"]
    expect ann.send(Server.proposal.current()).target == 60
  })
}

test "a core that has gone can't be voted on, edited or removed" {
  play(() => {
    (curator, ann) = hold_vote()
    aim_for(curator, 30)
    dale = row_of(curator, "Dale")
    _ = curator.send(approval(curator))

    refusal = "Dale has been disposed of, so it can't be changed or voted on."
    change = Edit.of(details("Dale", 15, "Clay"), details("Dale", 1, "Clay"))
    expect ann.send(voting_on(dale, :keep)) fails e and e.message == refusal
    expect curator.send(Server.catalog.update(dale.id, [], change)) fails e and e.message == refusal
    expect curator.send(Server.catalog.remove(Seen.of(dale))) fails e and e.message == refusal
  })
}

test "a core that has gone can still be remarked on, and its name can't be used again" {
  play(() => {
    (curator, ann) = (signed_in("curator"), invited("Ann"))
    ash = add_core(curator, "Ash", 10, "Chalk")
    _ = add_core(curator, "Birch", 5, "Chalk")
    aim_for(curator, 10)
    vote(ann, "Ash", :release)
    expect curator.send(approval(curator)) == 1

    ann.send(Server.remarks.add(ash, "Sent to the museum."))
    expect curator.send(Server.remarks.on_core(ash)).map(it => "{it.author}: {it.text}")
      == ["Ann: Sent to the museum."]

    refusal = "There's already a core called Ash."
    expect add_core(curator, "ASH", 10, "Chalk") fails e and e.message == refusal
    expect import_rows(curator, "ASH,10,Chalk") fails e
      and e.message == "Nothing was imported. Line 2: {refusal}"
  })
}

test "the example that a disposal relied on can't be edited away or removed" {
  play(() => {
    (curator, _) = hold_vote()
    aim_for(curator, 30)
    _ = curator.send(approval(curator))

    cedar = row_of(curator, "Cedar")
    refusal = "This has to stay as the last core of Salt, since the others have been disposed of."
    change = Edit.of(details("Cedar", 30, "Clay,Salt"), details("Cedar", 30, "Clay"))
    expect curator.send(Server.catalog.update(cedar.id, [], change)) fails e
      and e.message == refusal
    expect remove_core(curator, "Cedar") fails e and e.message == refusal
  })
}

// ## Through the page

test "the curator approves the list once, even if the reply is lost" with test_tabs {
  play(() => {
    (curator, ann) = hold_vote()
    aim_for(curator, 30)
    expect not ann.open_tab("/proposal").is_visible("Approve disposal")
    tab = curator.open_tab("/proposal")
    tab.click("Approve disposal")
    expect tab.has_text(css("dialog"), "Dispose of 2 cores, in 35 boxes?")
    tab.set_network(:lost_reply(1))
    tab.click("Approve")
    expect becomes_true(45s, () => tab.address() == "/disposals/1")
    expect ann.send(Server.history.list()).size == 1
  })
}

test "a vote stops an approval, whether or not the page has heard of it" with test_tabs {
  play(() => {
    (curator, ann) = hold_vote()
    aim_for(curator, 30)
    tab = curator.open_tab("/proposal")
    tab.click("Approve disposal")
    has_heard = each(true, false)
    if has_heard {
      vote(ann, "Dale", :keep)
      expect becomes_true(15s, () => tab.has_text(css("body"), "5 boxes short"))
      tab.click("Approve")
    } else {
      tab.set_network(:late_request(2s))
      tab.click("Approve")
      vote(ann, "Dale", :keep)
    }

    expect becomes_true(15s, () => tab.has_text(css("body"), "so nothing was approved"))
    expect ann.send(Server.history.list()).is_empty()

    tab.set_network(:ok)
    wait(15s)
    tab.click("Approve disposal")
    tab.click("Approve")
    expect tab.address() == "/disposals/1" and tab.texts(css(".taken a")) == ["Birch", "Elm"]
  })
}

test "a list that changed before the curator pressed is stopped once too" with test_tabs {
  play(() => {
    (curator, ann) = hold_vote()
    aim_for(curator, 30)
    tab = curator.open_tab("/proposal")
    vote(ann, "Dale", :keep)
    expect becomes_true(15s, () => tab.has_text(css("body"), "5 boxes short"))
    tab.click("Approve disposal")
    tab.click("Approve")
    expect tab.has_text(css("body"), "so nothing was approved")
    expect ann.send(Server.history.list()).is_empty()
  })
}

test "nothing is approved if the curator backs out" with test_tabs {
  play(() => {
    (curator, ann) = hold_vote()
    aim_for(curator, 30)
    tab = curator.open_tab("/proposal")
    tab.click("Approve disposal")
    if each(true, false) { tab.click("Cancel") } else { tab.press("escape") }
    wait(5s)
    expect tab.address() == "/proposal" and ann.send(Server.history.list()).is_empty()
  })
}

test "a later approval leads to its own record, and leaves nothing to approve" with test_tabs {
  play(() => {
    (curator, _) = hold_vote()
    aim_for(curator, 30)
    _ = curator.send(approval(curator))
    aim_for(curator, 8)
    tab = curator.open_tab("/proposal")
    tab.click("Approve disposal")
    tab.click("Approve")
    expect tab.address() == "/disposals/2"

    tab.click("Proposal")
    expect tab.is_disabled("Approve disposal") and tab.texts(css(".spared a")) == ["Ash", "Cedar"]
    expect tab.texts(css(".empty")) == [
      "No core can go yet. One needs a release majority, and another example of each of its formations.",
    ]
  })
}
