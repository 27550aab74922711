// Reads cores from CSV, or from cells that were copied out of a spreadsheet.
import csv
import ../share/values {
  BoxCount, CoreDetails, CoreName, FormationName, FormationNames, Locality, Notes, name_key, tidy,
}

pub data Row { line: Int, core: CoreDetails }
pub data Mistake { line: Int, reason: Text }

const required_columns: List<Text> = ["name", "boxes", "formations"]

pub fn read(text: Str) -> List<Row> {
  read_rows(text) catch csv.ParseError(error) {
    fail Mistake { line: error.line, reason: "It can't be read: {error.kind.message()}." }
  }
}

fn read_rows(text: Str) -> List<Row> {
  // Only the headings are looked at, since the semicolons between formations could mislead.
  separator = csv.guess_separator(text.trim().cut('\n').0)
  repaired = csv.repair(text, separator, csv.Leniency { quotes: :allow_bare })
  var reader = csv.named_reader(repaired, separator, max_cells: 100)
  reader.rename_columns(name_key)
  if not required_columns.all(name => reader.names.has(name)) {
    fail Mistake { line: 1, reason: "The headings have to include Name, Boxes and Formations." }
  }

  var rows = List<Row>()
  while reader.next() {
    if reader.row.all(cell => cell.is_blank()) { continue }
    check_nothing_is_lost(reader, is_pasted: separator == '\t')
    rows.push(Row { line: reader.line, core: read_core(reader) })
  }

  if rows.is_empty() {
    fail Mistake { line: 2, reason: "Put a core under the headings." }
  }

  rows
}

// A core that's listed without one of its formations could go as the last example of it.
fn check_nothing_is_lost(row: csv.Reader, is_pasted: Bool) {
  line = row.line
  for i, cell in row.row {
    // A spreadsheet doesn't escape a quote when it's copied, so the next quote is taken to close
    // it.
    if is_pasted and cell.has('\t') {
      fail Mistake {
        line,
        reason: "A quotation mark has joined several cells into one. Write out any ditto marks.",
      }
    }

    if could_be_more_formations(row.names[i]) and not cell.is_blank() {
      fail Mistake {
        line,
        reason: "Column {i + 1} would be left out. If it has formations, move them under Formations, with semicolons between them. If not, give it another heading.",
      }
    }
  }
}

// A spreadsheet leaves blanks after a merged heading, and numbers one that's repeated.
fn could_be_more_formations(heading: Str) -> Bool {
  heading.is_empty() or (heading.starts_with("formation") and heading != "formations")
}

fn read_core(row: csv.Reader) -> CoreDetails {
  line = row.line
  name = CoreName.of(tidy(row.get("name") else ""))
    else fail Mistake { line, reason: "Give the core a name of up to 60 characters." }
  boxes = read_boxes(row.get("boxes") else "")
    else fail Mistake { line, reason: "The boxes have to be a whole number from 1 to 100,000." }
  formations = read_formations(row.get("formations") else "") else fail Mistake {
    line,
    reason: "Name from 1 to 100 formations, each of up to 80 characters.",
  }

  locality = Locality.of(tidy(row.get("locality") else ""))
    else fail Mistake { line, reason: "Keep the locality to 120 characters." }
  notes = Notes.of(row.get("notes") else "")
    else fail Mistake { line, reason: "Keep the notes to 2,000 characters." }
  CoreDetails { name, locality, boxes, formations, notes }
}

fn read_boxes(cell: Str) -> BoxCount? { BoxCount.of(try tidy(cell).to_int()) }

fn read_formations(cell: Str) -> FormationNames? {
  var names = List<FormationName>()
  for part in cell.split(';') {
    if not part.is_blank() { names.push(try FormationName.of(tidy(part))) }
  }

  FormationNames.of(names)
}
