import test_tabs { css }
import server/scenarios
import ./catalog { remove_core }
import ./disposals { approval }
import ./library { hold_vote, row_of, stock_shelves }
import ./main { play }
import ./people { invited }
import ./proposal { aim_for }

with scenarios

test "a core's remarks are signed and in order, and only an author takes one back" with test_tabs {
  play(() => {
    (curator, ann) = (stock_shelves(), invited("ann"))
    ash = row_of(ann, "Ash").id
    curator.send(Server.remarks.add(ash, "The boxes are damp."))
    curator.send(Server.remarks.add(row_of(ann, "Elm").id, "This is about another core."))
    tab = ann.open_tab("/cores/{ash}")
    tab.type("Your remark", "My thesis needs it.")
    tab.click("Post remark")
    expect tab.texts(css(".remark strong")) == ["Curator", "ann"]
    expect tab.texts(css(".remark p")) == ["The boxes are damp.", "My thesis needs it."]

    anns = copy curator.send(Server.remarks.on_core(ash))[1]
    expect curator.send(Server.remarks.take_back(ash, anns.id)) fails e and e.kind is :forbidden
    tab.click("Take back")
    expect tab.texts(css(".remark p")) == ["The boxes are damp."]

    remove_core(curator, "Ash")
    expect ann.send(Server.remarks.on_core(ash)).is_empty()
    expect ann.send(Server.remarks.add(ash, "Too late.")) fails e and e.kind is :not_found
  })
}

test "a remark doesn't hold up approval" {
  play(() => {
    (curator, ann) = hold_vote()
    aim_for(curator, 30)
    approving = approval(curator)
    ann.send(Server.remarks.add(row_of(ann, "Dale").id, "Good riddance."))
    expect curator.send(approving) == 1
  })
}
