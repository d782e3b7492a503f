// Reading a file's rows through a mapping, which says what each means for a contact.
import csv
import error
import ./fields { address_key, Field, Flaw, Value }
import ./sheet

// The heading of the column that each field is read from.
pub type Mapping = Map<Field, Text>

// Returns the position of each mapped field's column.
pub fn locate(mapping: Mapping, columns: [Text]) -> List<(Field, Int)> {
  _ = error.check_field(
    "columns.email",
    mapping.get(:email),
    "is needed, to match rows to contacts",
  )
  var positions = List<(Field, Int)>()
  for field in Field.all {
    heading = mapping.get(field) else continue
    position = error.check_field(
      "columns.{field}",
      find_only(columns, heading),
      "must be the heading of exactly one column",
    )
    positions.push((field, position))
  }

  positions
}

fn find_only(columns: [Text], heading: Str) -> Int? {
  if columns.count(column => column == heading) != 1 { return none }
  try columns.find_where(column => column == heading)
}

// What a valid row says about one contact. A blank cell says nothing, so it isn't in `details`.
pub data Entry { email: Value, details: List<(Field, Value)> }

pub fn Entry.values(self) -> List<(Field, Value)> {
  claim result.size == @details.size + 1
    and result[0] == (Field.email, @email)
    and result[1..] == @details

  var values: List<(Field, Value)> = [(:email, @email)]
  values.extend(@details)
  values
}

pub type Problem = bad_cell(Field, Flaw) | wrong_cell_count | same_email_as_row(Int)
pub type Content = valid(Entry) | invalid(List<Problem>)

// `number` is the one that a spreadsheet shows beside the row.
pub data Row { number: Int, content: Content }

spec fn has_no_address_twice(rows: [Row]) -> Bool {
  every i, row in rows {
    every earlier in rows[..i] {
      if row.content is :valid(entry) and earlier.content is :valid(other) {
        address_key(entry.email) != address_key(other.email)
      }
    }
  }
}

// Returns every row below the header.
pub fn read_rows(
  file: Str,
  separator: csv.Separator,
  columns: [Text],
  mapping: Mapping,
) -> List<Row> {
  claim if succeeds { has_no_address_twice(result) }

  positions = locate(mapping, columns)
  var rows = List<Row>(), first_rows = Map<Text, Int>()
  _ = sheet.each_row(file, separator, (number, cells) => {
    invariant every row in rows {
      if row.content is :valid(entry) { first_rows.has(address_key(entry.email)) }
    }

    // A row of another length has probably slipped, and would put values in the wrong fields.
    var content: Content = if cells.size == columns.size {
      read_cells(cells, positions)
    } else {
      :invalid([:wrong_cell_count])
    }

    if content is :valid(entry) {
      key = address_key(entry.email)
      if first_rows.get(key) is some(first) {
        content = :invalid([:same_email_as_row(first)])
      } else {
        first_rows[key] = number
      }
    }

    rows.push(Row { number, content })
  })

  rows
}

fn read_cells(cells: [Text], positions: [(Field, Int)]) -> Content {
  var email: Value? = none, details = List<(Field, Value)>(), problems = List<Problem>()
  for (field, position) in positions {
    cell = fields.read_value(field, cells[position]) catch flaw {
      problems.push(:bad_cell(field, flaw))
      continue
    }

    value = cell else continue
    if field is :email { email = value } else { details.push((field, value)) }
  }

  if not problems.is_empty() { return :invalid(problems) }
  :valid(Entry { email: email else panic("a blank address is a problem"), details })
}
