// Splitting an uploaded spreadsheet, which is CSV with a header row, into its rows and cells.
import csv
import error
import json { Json }
import unicode
import ./separators

// An import is committed or undone in one change, which other writers wait for.
const max_rows = 10_000
pub const max_columns = 200
pub const max_heading_bytes = 1_000

const max_multiline_rows = 20

// A row that takes several lines of the file. Two stray quotes make one, and hide the rows between.
pub data MultilineRow is Json { row: Int, lines: Int }

pub data Outline {
  separator: csv.Separator,
  columns: List<Text>,
  row_count: Size,
  multiline_rows: List<MultilineRow> = [],  // those with the most lines first
}

// Checks that the whole file can be split into rows. If it can't, as when a quote is never closed,
// nobody can say how many rows were submitted, so the file is refused and not just one row.
pub fn outline(file: Str) -> Outline {
  found = outline_as_read(file)

  // Unless the first line ends in a lone CR, the reader takes one for a space. A spreadsheet would
  // begin a row there, and there's no telling which was meant.
  if file.count("\r") > file.count("\r\n") {
    as_shown = outline_as_read(file.replace("\r\n", "\n").replace("\r", "\n"))
    if as_shown.row_count != found.row_count {
      fail bad_file("the file has mixed line endings, so save it again from a spreadsheet")
    }
  }

  found
}

fn outline_as_read(file: Str) -> Outline {
  separator = separators.choose(file)
  var row_count: Size = 0, spans = List<MultilineRow>()
  first_row = each_row(file, separator, (number, cells) => {
    if row_count >= max_rows { fail bad_file("a file may have at most {max_rows} rows") }
    row_count += 1
    if span_of(number, cells) is some(span) { spans.push(span) }
  })

  header = first_row else fail too_few_rows()
  if row_count == 0 { fail too_few_rows() }
  columns: List<Text> = header.cells.map(heading => copy unicode.trim(heading))
  if columns.any(heading => heading.size > max_heading_bytes) {
    fail bad_file("a heading may have at most {max_heading_bytes} bytes")
  }

  if span_of(header.number, header.cells) is some(span) { spans.push(span) }
  spans.sort_by(span => (-span.lines, span.row))
  spans.truncate(max_multiline_rows)
  Outline { separator, columns, row_count, multiline_rows: spans }
}

// Returns none for a row that takes one line.
fn span_of(row: Int, cells: [Text]) -> MultilineRow? {
  var lines = 1
  for cell in cells {
    for i, byte in cell.bytes {
      if byte == '\n' or (byte == '\r' and cell.get(i + 1) != some('\n')) { lines += 1 }
    }
  }

  if lines == 1 { return none }
  MultilineRow { row, lines }
}

// `number` is the one that a spreadsheet shows beside it.
pub data Header { number: Int, cells: List<Text> }

// Gives `visit` the number and the cells of each row below the header. Returns the header, or none
// if the file is empty.
pub fn each_row(
  file: Str,
  separator: csv.Separator,
  visit: fn(Int, [Text]) fails error.Error,
) -> Header? {
  text = repaired(file, separator)
  var reader = csv.reader(text, separator)
  reader.max_cells = max_columns
  if not next_row(edit reader) { return none }
  header = Header { number: reader.row_number, cells: reader.row }
  while next_row(edit reader) { visit(reader.row_number, reader.row) }
  header
}

// Returns the file as strict CSV. A spreadsheet may leave a quote bare, or end a line with a CR.
pub fn repaired(file: Str, separator: csv.Separator) -> Text {
  csv.repair(file, separator, csv.Leniency { quotes: :allow_bare, allow_lone_cr: true })
}

fn next_row(edit reader: csv.Reader) -> Bool {
  reader.next() catch e { fail bad_file("line {e.line}: {e.kind.message()}") }
}

fn too_few_rows() -> error.Error { bad_file("the file needs a header, and a row below it") }

pub fn bad_file(take reason: error.Sentence) -> error.Error {
  error.bad_request(reason, code: "bad_file")
}
