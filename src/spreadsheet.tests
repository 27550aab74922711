// What a sheet may say. An import lists just that, or else is refused.
import server/scenarios
import ./account { signed_in }
import ./catalog { add_core, shelved_names }
import ./cores
import ./formations { rename_formation }
import ./imports { import_rows }
import ./library { formations_of, row_of }
import ./main { play }

test "columns are found by their headings, in any order and with any separator" {
  text = each(
    "Boxes,NAME ,Shelf,Formations\r\n12, Ash , ,Chalk; Gault Clay;\r\n,,,\r\n",
    "name\tboxes\tformations\nAsh\t12\tChalk;Gault Clay",
    "name;boxes;formations\nAsh;12;\"Chalk;Gault Clay\"",
  )
  ash = CoreDetails { name: "Ash", boxes: 12, formations: ["Chalk", "Gault Clay"] }
  expect read(text) == [Row { line: 2, core: ash }]
}

test "a mistake is reported with its line" {
  bad_row = each(",3,Chalk", "Elm,0,Chalk", "Elm,2.5,Chalk", "Elm,3,;", "Elm,3", "Elm,3,\"Chalk")
  expect read("name,boxes,formations\nAsh,1,Chalk\n{bad_row}") fails Mistake { line: 3, .. }
}

// Spreadsheets leave the first after a merged heading, and make the others of a repeated one.
test "formations that spill into another column aren't dropped" {
  heading = each("", "Formations2", "Formation 2")
  text = "Name\tBoxes\tFormations\t{heading}\nElm\t1\tChalk\t\nAsh\t1\tChalk\tCoal"
  expect read(text) fails Mistake { line: 3, .. }
}

test "ditto marks in pasted cells don't swallow the rows between them" {
  text = "Name\tBoxes\tFormations\tNotes\nAsh\t1\tChalk\t\"\nElm\t1\tCoal\t\""
  expect read(text) fails Mistake { line: 2, .. }
}

test "a ditto mark for a heading doesn't swallow the first row" {
  expect read("Name,Boxes,Formations,\"\nAsh,1,Coal,\"\nElm,1,Chalk,") fails Mistake { line: 1, .. }
}

test "a quoted note may still have line breaks, commas and quotes" {
  separator = each(",", "\t")
  cells = ["Ash", "1", "Chalk", "\"Damp, split, short,\n4\"\" wide\""]
  text = "{["name", "boxes", "formations", "notes"].join(separator)}\n{cells.join(separator)}"
  expect read(text).map(row => row.core.notes) == ["Damp, split, short,\n4\" wide"]
}

expect read("") fails Mistake { line: 1, .. }
expect read("Ash,1,Chalk") fails Mistake { line: 1, .. }
expect read("name,boxes,formations") fails Mistake { line: 2, .. }

// ## What the curator is told

test "anything under another heading stops an import, and an empty column doesn't" with scenarios {
  heading = each("2nd formation", "Other formations", "Fm 2", "Column1", "Depth")
  separator = each(",", "\t")
  sheet =
    "Name,Boxes,Formations,{heading}\nAsh,10,Chalk,Coal\nBirch,5,Chalk,".replace(",", separator)
  play(() => {
    curator = signed_in("curator")
    expect curator.send(Server.catalog.import_cores(sheet)) fails e
      and e.message
        == "Nothing was imported. Line 2: Column 4, \"{heading}\", would be left out. If it has formations, move them under Formations, with semicolons between them. If not, move what it has under Notes, or delete the column."
    expect shelved_names(curator) == []
    expect curator.send(Server.catalog.import_cores(sheet.replace("Coal", ""))) == 2
  })
}

const has_comma = "The new formation \"Chalk, Coal\" has a comma. Put semicolons between formations. If it's one name, import it without the comma and then rename it."
const has_no_letter = "A new formation's name needs a letter or a digit. Write out any ditto marks."

fn has_line_break(column: Str) -> Text {
  "{column} has a line break, which only Notes may have. Put semicolons between formations, and write out any ditto marks."
}

test "an import doesn't guess at a comma, a line break or a ditto mark" with scenarios {
  (rows, reason) = each(
    ("Ash,10,\"Chalk, Coal\",Kent", Text(has_comma)),
    ("Ash,10,\"Chalk\nCoal\",Kent", has_line_break("Column 3")),
    ("Ash,10,\"\"\"\",Kent", Text(has_no_letter)),
    ("Birch,5,Chalk,\"\nCedar,5,Coal,\"", has_line_break("Column 4")),
  )
  play(() => {
    curator = signed_in("curator")
    importing = Server.catalog.import_cores("Name,Boxes,Formations,Locality\n{rows}")
    expect curator.send(importing) fails e and e.message == "Nothing was imported. Line 2: {reason}"
    expect shelved_names(curator) == []
  })
}

test "a locality may have commas, and notes may have line breaks too" with scenarios {
  sheet = """
    Name,Boxes,Formations,Locality,Notes
    Ash,10,Chalk; Coal,"Deal, Kent","Damp, split,
    and short"
    """
  play(() => {
    curator = signed_in("curator")
    expect curator.send(Server.catalog.import_cores(sheet)) == 1
    ash = curator.send(Server.cores.one(row_of(curator, "Ash").id)).details
    expect ash.formations == ["Chalk", "Coal"] and ash.locality == "Deal, Kent"
    expect ash.notes == "Damp, split,\nand short"
  })
}

test "a formation in the catalog is imported by its name, even if that has a comma" with scenarios {
  play(() => {
    curator = signed_in("curator")
    _ = add_core(curator, "Ash", 10, "Lias")
    rename_formation(curator, "Lias", "Lias, Lower")
    import_rows(curator, "Birch,5,\"Lias, Lower\"")
    expect import_rows(curator, "Cedar,5,\"Lias, Upper\"") fails e
      and e.message.contains("Line 2: The new formation")
    expect curator.send(Server.formations.list()).map(it => "{it.about.name}: {it.held}")
      == ["Lias, Lower: 2"]
  })
}

test "a semicolon separates formations, even if one in the catalog has it in its name"
    with scenarios {
  play(() => {
    curator = signed_in("curator")
    _ = add_core(curator, "Ash", 10, "Lias")
    rename_formation(curator, "Lias", "Lias; Lower")
    import_rows(curator, "Birch,5,\"Lias; Lower\"")
    expect curator.send(Server.formations.list()).map(it => "{it.about.name}: {it.held}")
      == ["Lias: 1", "Lias; Lower: 1", "Lower: 1"]
  })
}

// ## Whatever a sheet looks like, nothing in it is lost without a word

table Word   | text: Str {
  formations | "Formations"
  locality   | "LOCALITY"
  notes      | "Notes"
  second     | "2nd"
  short      | "Fm"
  depth      | "Depth"
}

type Words = List<Word> where it.size <= 2

// Each of these has its heading's words, and says which of two rows have something under it.
type MoreColumns = List<(Words, [Bool; 2])> where it.size <= 3

test "a sheet is read with all that it has, or refused for a column that would be left out" (
  more: MoreColumns,
  first_column: u8,
  is_pasted: Bool,
) {
  var columns: List<List<Text>> = [
    ["Name", "Ash", "Elm"],
    ["Boxes", "11", "12"],
    ["Formations", "Chalk", "Clay"],
  ]
  for i, (words, has_cell) in more {
    heading = words.map(word => Text(word.text)).join(" ")
    columns.push(
      [heading] + has_cell.map(is_filled => Text(if is_filled { "Bed {i}" } else { "" }))
    )
  }

  turn = first_column % columns.size
  columns = columns[turn..] + columns[..turn]
  separator = if is_pasted { "\t" } else { "," }
  lines = [0, 1, 2].map(line => columns.map(column => copy column[line]).join(separator))
  rows = read(lines.join("\n")) catch mistake {
    at = [0, 1, 2, 3, 4, 5].first_where(i => mistake.reason.starts_with("Column {i + 1}"))
      else panic("it's refused without naming a column")
    heading = columns[at][0]
    expect mistake.reason.contains(heading) and columns[at][mistake.line - 1] != ""
    expect heading.lower_ascii() is not "name" | "boxes" | "formations" | "locality" | "notes"
      or columns[..at].any(earlier => earlier[0] == heading)
    return
  }

  expect rows.size == 2
  for i, row in rows {
    CoreDetails { name, boxes, formations, locality, notes } = row.core
    kept: List<Text> = [name, "{boxes}", formations.join(";"), locality, notes]
    expect kept.filter(cell => cell != "").sorted()
      == columns.map(column => copy column[i + 1]).filter(cell => cell != "").sorted()
  }
}

// Beside its name, boxes and formations, a sheet has two other columns.
table Heading | text: Str      | is_left_out: Bool {
  untitled    | ""             | true
  numbered    | "Formations2"  | true
  singular    | " FORMATION 3" | true
  notes       | "Notes"        | false
  locality    | "Locality"     | false
  other       | "Information"  | true
}

table Cell | text: Str {
  empty    | ""
  space    | " "
  word     | "Coal"
  ditto    | "\""
  inches   | "4\""
}

type Sheet = List<[Cell; 2]> where 1 <= it.size <= 4

test "a pasted sheet is either refused, or read with every row and formation" (
  headings: [Heading; 2],
  sheet: Sheet,
) {
  var text = "{headings[0].text}\tName\tBoxes\tFormations\t{headings[1].text}"
  var expected = List<(Text, List<Text>)>()
  for i, cells in sheet {
    text.add("\n{cells[0].text}\tCore {i}\t1\tChalk\t{cells[1].text}")
    var formations: List<Text> = ["Chalk"]
    for side, cell in cells {
      if headings[side].is_left_out and not cell.text.is_blank() { formations.push(cell.text) }
    }

    expected.push(("Core {i}", formations))
  }

  rows = read(text) catch _ {
    expect (headings[0] == headings[1] and sheet.any(cells => not cells[1].text.is_blank()))
      or sheet.any(cells => cells.has(:ditto))
      or expected.any(((_, formations)) => formations.size > 1)
    return
  }

  expect rows.map(row => (Text(row.core.name), row.core.formations.map(name => Text(name))))
    == expected
}

// ## However a sheet is written, the library gets what was meant or nothing

// The library already has the last two.
table Bed | text: Str     | saved_as: Str {
  chalk   | "Chalk"       | "Chalk"
  seam    | "2"           | "2"
  lias    | "LIAS, lower" | "Lias, Lower"
  unknown | "?"           | "?"
}

// What someone may put between two formations, in place of a semicolon.
table Joint | text: Str {
  comma     | ","
  spaced    | ", "
  lf        | "\n"
  cr        | "\r"
  crlf      | ";\r\n"
  soft      | "\u{b}"
  unicode   | "\u{2028}"
}

// How "the same as above" gets into the text. A spreadsheet only escapes a quote when it saves one.
table Ditto | text: Str {
  typed     | "\""
  escaped   | "\"\"\"\""
  curly     | "”"
  dashes    | "--"
}

type Slip = joined_by(Joint) | ditto_for_formations(Ditto) | ditto_for_locality

data Meant { top: Bed, bottom: Bed, slip: Slip? }

fn Meant.cells(self, name: Str) -> List<Text> {
  joint = if @slip is some(:joined_by(other)) { other.text } else { "; " }
  formations: Text = match @slip {
    some(:ditto_for_formations(ditto)) => ditto.text
    else => "\"{@top.text}{joint}{@bottom.text}\""
  }

  [name, "1", formations, if @slip is some(:ditto_for_locality) { "\"" } else { "Kent" }]
}

type Cores = List<Meant> where 1 <= it.size <= 3

test "an import lists each core with the formations that were meant, or lists none" (
  meant: Cores,
  is_pasted: Bool,
) with scenarios {
  set_time_limit(2m)
  var lines: List<List<Text>> = [["Name", "Boxes", "Formations", "Locality"]]
  for i, core in meant { lines.push(core.cells("Core {i}")) }
  sheet = lines.map(cells => cells.join(if is_pasted { "\t" } else { "," })).join("\n")
  play(() => {
    curator = signed_in("curator")
    _ = add_core(curator, "Ash", 10, "Lias,?")
    rename_formation(curator, "Lias", "Lias, Lower")
    if curator.post_call(Server.catalog.import_cores(sheet)).status() == 400 {
      expect meant.any(core => core.slip is not none) and shelved_names(curator) == ["Ash"]
      return
    }

    expect shelved_names(curator).size == 1 + meant.size
    for i, core in meant {
      beds: List<Bed> = if core.top == core.bottom { [core.top] } else { [core.top, core.bottom] }
      expect formations_of(curator, "Core {i}") == beds.map(bed => Text(bed.saved_as))
    }
  })
}
