// Reading an uploaded spreadsheet, which is CSV with a header row.
import csv
import error
import unicode

// An import is committed or undone in one change, which other writers wait for.
const max_rows = 10_000
const max_columns = 200
const max_heading_bytes = 1_000

pub data Outline { columns: List<Text>, row_count: Size }

// Checks that the whole file can be split into rows. If it can't, as when a quote is never closed,
// nobody can say how many rows were submitted, so the file is refused and not just one row.
pub fn outline(file: Str) -> Outline {
  var row_count: Size = 0
  columns = each_row(file, (_, _, _) => {
    if row_count >= max_rows { fail bad_file("a file may have at most {max_rows} rows") }
    row_count += 1
  })

  if row_count == 0 { fail bad_file("the file needs a header, and a row below it") }
  if columns.any(heading => heading.size > max_heading_bytes) {
    fail bad_file("a heading may have at most {max_heading_bytes} bytes")
  }

  Outline { columns, row_count }
}

// Gives `visit` the headings, and each row's number in the spreadsheet and its cells. Returns the
// headings.
fn each_row(file: Str, visit: fn([Text], Int, [Text]) fails error.Error) -> List<Text> {
  separator = csv.guess_separator(file)
  text = csv.repair(file, separator, csv.Leniency { quotes: :allow_bare, allow_lone_cr: true })
  var reader = csv.reader(text, separator)
  reader.max_cells = max_columns
  if not next_row(edit reader) { return [] }
  columns: List<Text> = reader.row.map(heading => copy unicode.trim(heading))
  while next_row(edit reader) { visit(columns, reader.row_number, reader.row) }
  columns
}

fn next_row(edit reader: csv.Reader) -> Bool {
  reader.next() catch e { fail bad_file("line {e.line}: {e.kind.message()}") }
}

pub fn bad_file(take reason: error.Sentence) -> error.Error {
  error.bad_request(reason, code: "bad_file")
}
