// An import lists just what its sheet says, or else is refused.
import server/scenarios
import ./account { signed_in }
import ./catalog { shelved_names }
import ./main { play }

with scenarios

test "anything under another heading stops an import, and an empty column doesn't" {
  heading = each("2nd formation", "Other formations", "Fm 2", "Column1", "Depth")
  separator = each(",", "\t")
  sheet =
    "Name,Boxes,Formations,{heading}\nAsh,10,Chalk,Coal\nBirch,5,Chalk,".replace(",", separator)
  play(() => {
    curator = signed_in("curator")
    expect curator.send(Server.catalog.import_cores(sheet)) fails e
      and e.message
        == "Nothing was imported. Line 2: Column 4, \"{heading}\", would be left out. If it has formations, move them under Formations, with semicolons between them. If not, move what it has under Notes, or delete the column."
    expect shelved_names(curator) == []
    expect curator.send(Server.catalog.import_cores(sheet.replace("Coal", ""))) == 2
  })
}
