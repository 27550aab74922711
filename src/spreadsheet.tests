test "columns are found by their headings, in any order and with any separator" {
  text = each(
    "Boxes,NAME ,Shelf,Formations\r\n12, Ash , ,Chalk; Gault Clay;\r\n,,,\r\n",
    "name\tboxes\tformations\nAsh\t12\tChalk;Gault Clay",
    "name;boxes;formations\nAsh;12;\"Chalk;Gault Clay\"",
  )
  ash = CoreDetails { name: "Ash", boxes: 12, formations: ["Chalk", "Gault Clay"] }
  expect read(text) == [Row { line: 2, core: ash }]
}

test "a mistake is reported with its line" {
  bad_row = each(",3,Chalk", "Elm,0,Chalk", "Elm,2.5,Chalk", "Elm,3,;", "Elm,3", "Elm,3,\"Chalk")
  expect read("name,boxes,formations\nAsh,1,Chalk\n{bad_row}") fails Mistake { line: 3, .. }
}

// Spreadsheets leave the first after a merged heading, and make the others of a repeated one.
test "formations that spill into another column aren't dropped" {
  heading = each("", "Formations2", "Formation 2")
  text = "Name\tBoxes\tFormations\t{heading}\nElm\t1\tChalk\t\nAsh\t1\tChalk\tCoal"
  expect read(text) fails Mistake { line: 3, .. }
}

test "ditto marks in pasted cells don't swallow the rows between them" {
  text = "Name\tBoxes\tFormations\tNotes\nAsh\t1\tChalk\t\"\nElm\t1\tCoal\t\""
  expect read(text) fails Mistake { line: 2, .. }
}

test "a ditto mark for a heading doesn't swallow the first row" {
  expect read("Name,Boxes,Formations,\"\nAsh,1,Coal,\"\nElm,1,Chalk,") fails Mistake { line: 1, .. }
}

test "a quoted note may still have line breaks, commas and quotes" {
  separator = each(",", "\t")
  cells = ["Ash", "1", "Chalk", "\"Damp, split, short,\n4\"\" wide\""]
  text = "{["name", "boxes", "formations", "notes"].join(separator)}\n{cells.join(separator)}"
  expect read(text).map(row => row.core.notes) == ["Damp, split, short,\n4\" wide"]
}

expect read("") fails Mistake { line: 1, .. }
expect read("Ash,1,Chalk") fails Mistake { line: 1, .. }
expect read("name,boxes,formations") fails Mistake { line: 2, .. }

// ## Whatever a sheet looks like, nothing in it is lost without a word

table Word   | text: Str {
  formations | "Formations"
  locality   | "LOCALITY"
  notes      | "Notes"
  second     | "2nd"
  short      | "Fm"
  depth      | "Depth"
}

type Words = List<Word> where it.size <= 2

// Each of these has its heading's words, and says which of two rows have something under it.
type MoreColumns = List<(Words, [Bool; 2])> where it.size <= 3

test "a sheet is read with all that it has, or refused for a column that would be left out" (
  more: MoreColumns,
  first_column: u8,
  is_pasted: Bool,
) {
  var columns: List<List<Text>> = [
    ["Name", "Ash", "Elm"],
    ["Boxes", "11", "12"],
    ["Formations", "Chalk", "Clay"],
  ]
  for i, (words, has_cell) in more {
    heading = words.map(word => Text(word.text)).join(" ")
    columns.push(
      [heading] + has_cell.map(is_filled => Text(if is_filled { "Bed {i}" } else { "" }))
    )
  }

  turn = first_column % columns.size
  columns = columns[turn..] + columns[..turn]
  separator = if is_pasted { "\t" } else { "," }
  lines = [0, 1, 2].map(line => columns.map(column => copy column[line]).join(separator))
  rows = read(lines.join("\n")) catch mistake {
    at = [0, 1, 2, 3, 4, 5].first_where(i => mistake.reason.starts_with("Column {i + 1}"))
      else panic("it's refused without naming a column")
    heading = columns[at][0]
    expect mistake.reason.contains(heading) and columns[at][mistake.line - 1] != ""
    expect heading.lower_ascii() is not "name" | "boxes" | "formations" | "locality" | "notes"
      or columns[..at].any(earlier => earlier[0] == heading)
    return
  }

  expect rows.size == 2
  for i, row in rows {
    CoreDetails { name, boxes, formations, locality, notes } = row.core
    kept: List<Text> = [name, "{boxes}", formations.join(";"), locality, notes]
    expect kept.filter(cell => cell != "").sorted()
      == columns.map(column => copy column[i + 1]).filter(cell => cell != "").sorted()
  }
}

// Beside its name, boxes and formations, a sheet has two other columns.
table Heading | text: Str      | is_left_out: Bool {
  untitled    | ""             | true
  numbered    | "Formations2"  | true
  singular    | " FORMATION 3" | true
  notes       | "Notes"        | false
  locality    | "Locality"     | false
  other       | "Information"  | true
}

table Cell | text: Str {
  empty    | ""
  space    | " "
  word     | "Coal"
  ditto    | "\""
  inches   | "4\""
}

type Sheet = List<[Cell; 2]> where 1 <= it.size <= 4

test "a pasted sheet is either refused, or read with every row and formation" (
  headings: [Heading; 2],
  sheet: Sheet,
) {
  var text = "{headings[0].text}\tName\tBoxes\tFormations\t{headings[1].text}"
  var expected = List<(Text, List<Text>)>()
  for i, cells in sheet {
    text.add("\n{cells[0].text}\tCore {i}\t1\tChalk\t{cells[1].text}")
    var formations: List<Text> = ["Chalk"]
    for side, cell in cells {
      if headings[side].is_left_out and not cell.text.is_blank() { formations.push(cell.text) }
    }

    expected.push(("Core {i}", formations))
  }

  rows = read(text) catch _ {
    expect (headings[0] == headings[1] and sheet.any(cells => not cells[1].text.is_blank()))
      or sheet.any(cells => cells.has(:ditto))
      or expected.any(((_, formations)) => formations.size > 1)
    return
  }

  expect rows.map(row => (Text(row.core.name), row.core.formations.map(name => Text(name))))
    == expected
}
