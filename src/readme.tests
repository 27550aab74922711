// The example in README.md, step by step.
import test_tabs { css, open_tab }
import server/scenarios { checkpoint }
import ./account { mailed_code, sign_in_by_form }
import ./main { play }

test "a first cull runs as README.md shows" with scenarios, test_tabs {
  set_time_limit(2m)
  play(() => {
    curator = open_tab("/")
    sign_in_by_form(curator, "curator", "a-password")

    curator.click("Import")
    curator.type(
      "Rows",
      """
        Name,Boxes,Formations
        Ash,20,Chalk; Coal
        Birch,10,Chalk
        Cedar,5,Chalk
        """,
    )
    curator.click("Import cores")

    since = checkpoint()
    curator.click("People")
    curator.type("Their name", "Ann")
    curator.type("Their email", "ann@example.com")
    curator.click("Invite")
    ann = open_tab("/reset#{mailed_code("ann", since)}", browser: "private")
    ann.type("Password", "another-password")
    ann.click("Set password")
    ann.click("Sign in with it")
    sign_in_by_form(ann, "ann", "another-password")

    curator.click("Proposal")
    curator.type("Boxes to free", "10")
    curator.click("Set target")

    curator.click("Rounds")
    curator.click("Open a round")
    curator.type("Name", "Spring")
    curator.type("Quorum", "1")
    curator.type("Closing time", "2027-03-02T17:00")
    curator.click("Pick all 3 that match")
    curator.click("Open the round")

    for button in ["Release Ash", "Release Birch", "Keep Cedar"] { ann.click(button) }

    curator.click("Close now")
    curator.click("Close the round")

    curator.click("Review the list")
    expect curator.texts(css(".taken a")) == ["Birch"]
    expect curator.texts(css(".spared a")) == ["Ash"]
    expect curator.texts(css(".reason")) == ["The only core of Coal in the library."]
    curator.click("Approve disposal")
    curator.click("Approve")
    expect curator.address() == "/disposals/1" and curator.is_visible("Download CSV")

    curator.click("Cores")
    expect curator.texts(css("td .titled a")) == ["Ash", "Cedar"]
  })
}
