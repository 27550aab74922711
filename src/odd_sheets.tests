// An import lists just what its sheet says, or else is refused.
import server/scenarios
import ./account { signed_in }
import ./catalog { add_core, shelved_names }
import ./formations { rename_formation }
import ./library { row_of }
import ./main { play }
import ./cores

with scenarios

test "anything under another heading stops an import, and an empty column doesn't" {
  heading = each("2nd formation", "Other formations", "Fm 2", "Column1", "Depth")
  separator = each(",", "\t")
  sheet =
    "Name,Boxes,Formations,{heading}\nAsh,10,Chalk,Coal\nBirch,5,Chalk,".replace(",", separator)
  play(() => {
    curator = signed_in("curator")
    expect curator.send(Server.catalog.import_cores(sheet)) fails e
      and e.message
        == "Nothing was imported. Line 2: Column 4, \"{heading}\", would be left out. If it has formations, move them under Formations, with semicolons between them. If not, move what it has under Notes, or delete the column."
    expect shelved_names(curator) == []
    expect curator.send(Server.catalog.import_cores(sheet.replace("Coal", ""))) == 2
  })
}

const has_comma = "The new formation \"Chalk, Coal\" has a comma. Put semicolons between formations. If it's one name, import it without the comma and then rename it."
const has_no_letter = "A new formation's name needs a letter or a digit. Write out any ditto marks."

fn has_line_break(column: Str) -> Text {
  "{column} has a line break, which only Notes may have. Put semicolons between formations, and write out any ditto marks."
}

test "an import doesn't guess at a comma, a line break or a ditto mark" {
  (rows, reason) = each(
    ("Ash,10,\"Chalk, Coal\",Kent", Text(has_comma)),
    ("Ash,10,\"Chalk\nCoal\",Kent", has_line_break("Column 3")),
    ("Ash,10,\"\"\"\",Kent", Text(has_no_letter)),
    ("Birch,5,Chalk,\"\nCedar,5,Coal,\"", has_line_break("Column 4")),
  )
  play(() => {
    curator = signed_in("curator")
    importing = Server.catalog.import_cores("Name,Boxes,Formations,Locality\n{rows}")
    expect curator.send(importing) fails e and e.message == "Nothing was imported. Line 2: {reason}"
    expect shelved_names(curator) == []
  })
}

test "a locality may have commas, and notes may have line breaks too" {
  sheet = """
    Name,Boxes,Formations,Locality,Notes
    Ash,10,Chalk; Coal,"Deal, Kent","Damp, split,
    and short"
    """
  play(() => {
    curator = signed_in("curator")
    expect curator.send(Server.catalog.import_cores(sheet)) == 1
    ash = curator.send(Server.cores.one(row_of(curator, "Ash").id)).details
    expect ash.formations == ["Chalk", "Coal"] and ash.locality == "Deal, Kent"
    expect ash.notes == "Damp, split,\nand short"
  })
}

test "a formation in the catalog is imported by its name, even if that has a comma" {
  play(() => {
    curator = signed_in("curator")
    _ = add_core(curator, "Ash", 10, "Lias")
    rename_formation(curator, "Lias", "Lias, Lower")
    _ = curator.send(Server.catalog.import_cores("Name,Boxes,Formations\nBirch,5,\"Lias, Lower\""))
    upper = Server.catalog.import_cores("Name,Boxes,Formations\nCedar,5,\"Lias, Upper\"")
    expect curator.send(upper) fails e and e.message.contains("Line 2: The new formation")
    expect curator.send(Server.formations.list()).map(it => "{it.about.name}: {it.held}")
      == ["Lias, Lower: 2"]
  })
}
