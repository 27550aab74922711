// An import lists just what its sheet says, or else is refused.
import server/scenarios
import ./account { signed_in }
import ./catalog { add_core, shelved_names }
import ./formations { rename_formation }
import ./imports { import_rows }
import ./library { formations_of, row_of }
import ./main { play }
import ./cores

with scenarios

test "anything under another heading stops an import, and an empty column doesn't" {
  heading = each("2nd formation", "Other formations", "Fm 2", "Column1", "Depth")
  separator = each(",", "\t")
  sheet =
    "Name,Boxes,Formations,{heading}\nAsh,10,Chalk,Coal\nBirch,5,Chalk,".replace(",", separator)
  play(() => {
    curator = signed_in("curator")
    expect curator.send(Server.catalog.import_cores(sheet)) fails e
      and e.message
        == "Nothing was imported. Line 2: Column 4, \"{heading}\", would be left out. If it has formations, move them under Formations, with semicolons between them. If not, move what it has under Notes, or delete the column."
    expect shelved_names(curator) == []
    expect curator.send(Server.catalog.import_cores(sheet.replace("Coal", ""))) == 2
  })
}

const has_comma = "The new formation \"Chalk, Coal\" has a comma. Put semicolons between formations. If it's one name, import it without the comma and then rename it."
const has_no_letter = "A new formation's name needs a letter or a digit. Write out any ditto marks."

fn has_line_break(column: Str) -> Text {
  "{column} has a line break, which only Notes may have. Put semicolons between formations, and write out any ditto marks."
}

test "an import doesn't guess at a comma, a line break or a ditto mark" {
  (rows, reason) = each(
    ("Ash,10,\"Chalk, Coal\",Kent", Text(has_comma)),
    ("Ash,10,\"Chalk\nCoal\",Kent", has_line_break("Column 3")),
    ("Ash,10,\"\"\"\",Kent", Text(has_no_letter)),
    ("Birch,5,Chalk,\"\nCedar,5,Coal,\"", has_line_break("Column 4")),
  )
  play(() => {
    curator = signed_in("curator")
    importing = Server.catalog.import_cores("Name,Boxes,Formations,Locality\n{rows}")
    expect curator.send(importing) fails e and e.message == "Nothing was imported. Line 2: {reason}"
    expect shelved_names(curator) == []
  })
}

test "a locality may have commas, and notes may have line breaks too" {
  sheet = """
    Name,Boxes,Formations,Locality,Notes
    Ash,10,Chalk; Coal,"Deal, Kent","Damp, split,
    and short"
    """
  play(() => {
    curator = signed_in("curator")
    expect curator.send(Server.catalog.import_cores(sheet)) == 1
    ash = curator.send(Server.cores.one(row_of(curator, "Ash").id)).details
    expect ash.formations == ["Chalk", "Coal"] and ash.locality == "Deal, Kent"
    expect ash.notes == "Damp, split,\nand short"
  })
}

test "a formation in the catalog is imported by its name, even if that has a comma" {
  play(() => {
    curator = signed_in("curator")
    _ = add_core(curator, "Ash", 10, "Lias")
    rename_formation(curator, "Lias", "Lias, Lower")
    import_rows(curator, "Birch,5,\"Lias, Lower\"")
    expect import_rows(curator, "Cedar,5,\"Lias, Upper\"") fails e
      and e.message.contains("Line 2: The new formation")
    expect curator.send(Server.formations.list()).map(it => "{it.about.name}: {it.held}")
      == ["Lias, Lower: 2"]
  })
}

test "a semicolon separates formations, even if one in the catalog has it in its name" {
  play(() => {
    curator = signed_in("curator")
    _ = add_core(curator, "Ash", 10, "Lias")
    rename_formation(curator, "Lias", "Lias; Lower")
    import_rows(curator, "Birch,5,\"Lias; Lower\"")
    expect curator.send(Server.formations.list()).map(it => "{it.about.name}: {it.held}")
      == ["Lias: 1", "Lias; Lower: 1", "Lower: 1"]
  })
}

// ## However a sheet is written, the library gets what was meant or nothing

// The library already has the last two.
table Bed | text: Str     | saved_as: Str {
  chalk   | "Chalk"       | "Chalk"
  seam    | "2"           | "2"
  lias    | "LIAS, lower" | "Lias, Lower"
  unknown | "?"           | "?"
}

// What someone may put between two formations, in place of a semicolon.
table Joint | text: Str {
  comma     | ","
  spaced    | ", "
  lf        | "\n"
  cr        | "\r"
  crlf      | ";\r\n"
  soft      | "\u{b}"
  unicode   | "\u{2028}"
}

// How "the same as above" gets into the text. A spreadsheet only escapes a quote when it saves one.
table Ditto | text: Str {
  typed     | "\""
  escaped   | "\"\"\"\""
  curly     | "”"
  dashes    | "--"
}

type Slip = joined_by(Joint) | ditto_for_formations(Ditto) | ditto_for_locality

data Meant { top: Bed, bottom: Bed, slip: Slip? }

fn Meant.cells(self, name: Str) -> List<Text> {
  joint = if @slip is some(:joined_by(other)) { other.text } else { "; " }
  formations: Text = match @slip {
    some(:ditto_for_formations(ditto)) => ditto.text
    else => "\"{@top.text}{joint}{@bottom.text}\""
  }

  [name, "1", formations, if @slip is some(:ditto_for_locality) { "\"" } else { "Kent" }]
}

type Cores = List<Meant> where 1 <= it.size <= 3

test "an import lists each core with the formations that were meant, or lists none" (
  meant: Cores,
  is_pasted: Bool,
) {
  set_time_limit(2m)
  var lines: List<List<Text>> = [["Name", "Boxes", "Formations", "Locality"]]
  for i, core in meant { lines.push(core.cells("Core {i}")) }
  sheet = lines.map(cells => cells.join(if is_pasted { "\t" } else { "," })).join("\n")
  play(() => {
    curator = signed_in("curator")
    _ = add_core(curator, "Ash", 10, "Lias,?")
    rename_formation(curator, "Lias", "Lias, Lower")
    if curator.post_call(Server.catalog.import_cores(sheet)).status() == 400 {
      expect meant.any(core => core.slip is not none) and shelved_names(curator) == ["Ash"]
      return
    }

    expect shelved_names(curator).size == 1 + meant.size
    for i, core in meant {
      beds: List<Bed> = if core.top == core.bottom { [core.top] } else { [core.top, core.bottom] }
      expect formations_of(curator, "Core {i}") == beds.map(bed => Text(bed.saved_as))
    }
  })
}
