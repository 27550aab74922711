// Reads cores from CSV, or from cells that were copied out of a spreadsheet, and refuses a sheet
// that may not say what was meant.
import csv
import ../share/values {
  BoxCount, CoreDetails, CoreName, FormationName, FormationNames, Locality, Notes, core_key,
  name_key, tidy,
}

pub data Row { line: Int, core: CoreDetails }
pub data Mistake { line: Int, reason: Text }

// Each of these is read from the first column that has its name for a heading.
type Part = name | boxes | formations | locality | notes

const required_parts: List<Part> = [:name, :boxes, :formations]

data Column { number: Int, heading: Text, part: Part? }

fn Column.label(self) -> Text {
  if @heading.is_empty() { "Column {@number}" } else { "Column {@number}, \"{@heading}\"," }
}

pub fn read(text: Str) -> List<Row> {
  read_rows(text) catch csv.ParseError(error) {
    fail Mistake { line: error.line, reason: "It can't be read: {error.kind.message()}." }
  }
}

fn read_rows(text: Str) -> List<Row> {
  // Only the headings are looked at, since the semicolons between formations could mislead.
  separator = csv.guess_separator(text.trim().cut('\n').0)
  repaired = csv.repair(text, separator, csv.Leniency { quotes: :allow_bare })
  var reader = csv.reader(repaired, separator)
  reader.max_cells = 100
  columns = if reader.next() { read_headings(reader) } else { [] }
  if not required_parts.all(part => columns.any(column => column.part == part)) {
    fail Mistake { line: 1, reason: "The headings have to include Name, Boxes and Formations." }
  }

  var rows = List<Row>()
  while reader.next() {
    line = reader.line
    if reader.row.size != columns.size { fail csv.ParseError { line, kind: :wrong_cell_count } }
    check_nothing_is_lost(reader, columns, is_pasted: separator == '\t')
    if reader.row.all(cell => cell.is_blank()) { continue }
    rows.push(Row { line, core: read_core(reader, columns) })
  }

  if rows.is_empty() {
    fail Mistake { line: 2, reason: "Put a core under the headings." }
  }

  rows
}

fn read_headings(row: csv.Reader) -> List<Column> {
  var columns = List<Column>()
  for i, heading in row.row {
    check_is_one_line(heading, row.line, column_number: i + 1)
    part = Part.from_name(name_key(heading))
    is_first = not columns.any(column => column.part == part)
    columns.push(Column {
      number: i + 1,
      heading: tidy(heading),
      part: if is_first { part } else { none },
    })
  }

  columns
}

// A core that's listed without one of its formations could go as the last example of it.
fn check_nothing_is_lost(row: csv.Reader, columns: [Column], is_pasted: Bool) {
  line = row.line
  for i, cell in row.row {
    // A spreadsheet doesn't escape a quote when it's copied, so the next quote is taken to close
    // it.
    if is_pasted and cell.has('\t') {
      fail Mistake {
        line,
        reason: "A quotation mark has joined several cells into one. Write out any ditto marks.",
      }
    }

    if columns[i].part is none and not cell.is_blank() {
      fail Mistake {
        line,
        reason: "{columns[i].label()} would be left out. If it has formations, move them under Formations, with semicolons between them. If not, move what it has under Notes, or delete the column.",
      }
    }

    if columns[i].part != :notes { check_is_one_line(cell, line, column_number: i + 1) }
  }
}

// The lines could be several formations, or the rows between two ditto marks.
fn check_is_one_line(cell: Str, line: Int, column_number: Int) {
  for c in cell.chars {
    if c is '\n' | '\r' | '\u{b}' | '\u{c}' | '\u{85}' | '\u{2028}' | '\u{2029}' {
      fail Mistake {
        line,
        reason: "Column {column_number} has a line break, which only Notes may have. Put semicolons between formations, and write out any ditto marks.",
      }
    }
  }
}

fn cell_for(part: Part, row: csv.Reader, columns: [Column]) -> Str {
  at = columns.find_where(column => column.part == part) else return ""
  row.row[at]
}

fn read_core(row: csv.Reader, columns: [Column]) -> CoreDetails {
  line = row.line
  name = CoreName.of(tidy(cell_for(:name, row, columns)))
    else fail Mistake { line, reason: "Give the core a name of up to 60 characters." }
  boxes = read_boxes(cell_for(:boxes, row, columns))
    else fail Mistake { line, reason: "The boxes have to be a whole number from 1 to 100,000." }
  formations = read_formations(cell_for(:formations, row, columns)) else fail Mistake {
    line,
    reason: "Name from 1 to 100 formations, each of up to 80 characters.",
  }

  locality = Locality.of(tidy(cell_for(:locality, row, columns)))
    else fail Mistake { line, reason: "Keep the locality to 120 characters." }
  notes = Notes.of(cell_for(:notes, row, columns))
    else fail Mistake { line, reason: "Keep the notes to 2,000 characters." }
  CoreDetails { name, locality, boxes, formations, notes }
}

fn read_boxes(cell: Str) -> BoxCount? { BoxCount.of(try tidy(cell).to_int()) }

fn read_formations(cell: Str) -> FormationNames? {
  var names = List<FormationName>()
  for part in cell.split(';') {
    if not part.is_blank() { names.push(try FormationName.of(tidy(part))) }
  }

  FormationNames.of(names)
}

// `read` can't do this, since a name that's already in the catalog is never in doubt.
pub fn check_new_formations(row: Row, is_new: fn(Str) -> Bool) {
  for name in row.core.formations {
    if doubt_about(name) is some(reason) and is_new(name) {
      fail Mistake { line: row.line, reason }
    }
  }
}

// Why a name in a sheet may not be one formation's. Nobody is shown it before it's saved.
fn doubt_about(name: Str) -> Text? {
  if name.has(',') {
    return "The new formation \"{name}\" has a comma. Put semicolons between formations. If it's one name, import it without the comma and then rename it."
  }

  if core_key(name).is_empty() {
    return "A new formation's name needs a letter or a digit. Write out any ditto marks."
  }

  none
}
