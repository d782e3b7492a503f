// Reading an uploaded spreadsheet, which is CSV with a header row.
import csv
import error
import json { Json }
import unicode
import ./fields { address_key, Field, Flaw, Value }
import ./separators

// An import is committed or undone in one change, which other writers wait for.
const max_rows = 10_000
pub const max_columns = 200
pub const max_heading_bytes = 1_000

const max_multiline_rows = 20

// A row that takes several lines of the file. Two stray quotes make one, and hide the rows between.
pub data MultilineRow is Json { row: Int, lines: Int }

pub data Outline {
  separator: csv.Separator,
  columns: List<Text>,
  row_count: Size,
  multiline_rows: List<MultilineRow> = [],  // those with the most lines first
}

// Checks that the whole file can be split into rows. If it can't, as when a quote is never closed,
// nobody can say how many rows were submitted, so the file is refused and not just one row.
pub fn outline(file: Str) -> Outline {
  found = outline_as_read(file)

  // Unless the first line ends in a lone CR, the reader takes one for a space. A spreadsheet would
  // begin a row there, and there's no telling which was meant.
  if file.count("\r") > file.count("\r\n") {
    as_shown = outline_as_read(file.replace("\r\n", "\n").replace("\r", "\n"))
    if as_shown.row_count != found.row_count {
      fail bad_file("the file has mixed line endings, so save it again from a spreadsheet")
    }
  }

  found
}

fn outline_as_read(file: Str) -> Outline {
  separator = separators.choose(file)
  var row_count: Size = 0, spans = List<MultilineRow>()
  (header_number, header) = each_row(file, separator, (number, cells) => {
    if row_count >= max_rows { fail bad_file("a file may have at most {max_rows} rows") }
    row_count += 1
    if span_of(number, cells) is some(span) { spans.push(span) }
  })

  if row_count == 0 { fail bad_file("the file needs a header, and a row below it") }
  columns: List<Text> = header.map(heading => copy unicode.trim(heading))
  if columns.any(heading => heading.size > max_heading_bytes) {
    fail bad_file("a heading may have at most {max_heading_bytes} bytes")
  }

  if span_of(header_number, header) is some(span) { spans.push(span) }
  spans.sort_by(span => (-span.lines, span.row))
  spans.truncate(max_multiline_rows)
  Outline { separator, columns, row_count, multiline_rows: spans }
}

// Returns none for a row that takes one line.
fn span_of(row: Int, cells: [Text]) -> MultilineRow? {
  var lines = 1
  for cell in cells {
    for i, byte in cell.bytes {
      if byte == '\n' or (byte == '\r' and cell.get(i + 1) != some('\n')) { lines += 1 }
    }
  }

  if lines == 1 { return none }
  MultilineRow { row, lines }
}

// The heading of the column that each field is read from.
pub type Mapping = Map<Field, Text>

// Returns the position of each mapped field's column.
pub fn locate(mapping: Mapping, columns: [Text]) -> List<(Field, Int)> {
  _ = error.check_field(
    "columns.email",
    mapping.get(:email),
    "is needed, to match rows to contacts",
  )
  var positions = List<(Field, Int)>()
  for field in Field.all {
    heading = mapping.get(field) else continue
    position = error.check_field(
      "columns.{field}",
      find_only(columns, heading),
      "must be the heading of exactly one column",
    )
    positions.push((field, position))
  }

  positions
}

fn find_only(columns: [Text], heading: Str) -> Int? {
  if columns.count(column => column == heading) != 1 { return none }
  try columns.find_where(column => column == heading)
}

// What a valid row says about one contact. A blank cell says nothing, so it isn't in `details`.
pub data Entry { email: Value, details: List<(Field, Value)> }

pub fn Entry.values(self) -> List<(Field, Value)> {
  claim result.size == @details.size + 1
    and result[0] == (Field.email, @email)
    and result[1..] == @details

  var values: List<(Field, Value)> = [(:email, @email)]
  values.extend(@details)
  values
}

pub type Problem = bad_cell(Field, Flaw) | wrong_cell_count | same_email_as_row(Int)
pub type Content = valid(Entry) | invalid(List<Problem>)

// `number` is the one that a spreadsheet shows beside the row.
pub data Row { number: Int, content: Content }

spec fn has_no_address_twice(rows: [Row]) -> Bool {
  every i, row in rows {
    every earlier in rows[..i] {
      if row.content is :valid(entry) and earlier.content is :valid(other) {
        address_key(entry.email) != address_key(other.email)
      }
    }
  }
}

// Returns every row below the header.
pub fn read_rows(
  file: Str,
  separator: csv.Separator,
  columns: [Text],
  mapping: Mapping,
) -> List<Row> {
  claim if succeeds { has_no_address_twice(result) }

  positions = locate(mapping, columns)
  var rows = List<Row>(), first_rows = Map<Text, Int>()
  _ = each_row(file, separator, (number, cells) => {
    invariant every row in rows {
      if row.content is :valid(entry) { first_rows.has(address_key(entry.email)) }
    }

    // A row of another length has probably slipped, and would put values in the wrong fields.
    var content: Content = if cells.size == columns.size {
      read_cells(cells, positions)
    } else {
      :invalid([:wrong_cell_count])
    }

    if content is :valid(entry) {
      key = address_key(entry.email)
      if first_rows.get(key) is some(first) {
        content = :invalid([:same_email_as_row(first)])
      } else {
        first_rows[key] = number
      }
    }

    rows.push(Row { number, content })
  })

  rows
}

fn read_cells(cells: [Text], positions: [(Field, Int)]) -> Content {
  var email: Value? = none, details = List<(Field, Value)>(), problems = List<Problem>()
  for (field, position) in positions {
    cell = fields.read_value(field, cells[position]) catch flaw {
      problems.push(:bad_cell(field, flaw))
      continue
    }

    value = cell else continue
    if field is :email { email = value } else { details.push((field, value)) }
  }

  if not problems.is_empty() { return :invalid(problems) }
  :valid(Entry { email: email else panic("a blank address is a problem"), details })
}

// Gives `visit` the number and the cells of each row below the header, and returns the header's.
fn each_row(
  file: Str,
  separator: csv.Separator,
  visit: fn(Int, [Text]) fails error.Error,
) -> (Int, List<Text>) {
  text = repaired(file, separator)
  var reader = csv.reader(text, separator)
  reader.max_cells = max_columns
  if not next_row(edit reader) { return (1, []) }
  header: (Int, List<Text>) = (reader.row_number, reader.row)
  while next_row(edit reader) { visit(reader.row_number, reader.row) }
  header
}

// Returns the file as strict CSV. A spreadsheet may leave a quote bare, or end a line with a CR.
pub fn repaired(file: Str, separator: csv.Separator) -> Text {
  csv.repair(file, separator, csv.Leniency { quotes: :allow_bare, allow_lone_cr: true })
}

fn next_row(edit reader: csv.Reader) -> Bool {
  reader.next() catch e { fail bad_file("line {e.line}: {e.kind.message()}") }
}

pub fn bad_file(take reason: error.Sentence) -> error.Error {
  error.bad_request(reason, code: "bad_file")
}
