// Choosing the mark that's between a file's cells.
import csv
import ./sheet { max_columns, max_heading_bytes, repaired }

const all: List<csv.Separator> = [',', ';', '\t', '|']

// Of the marks that split the header, this takes the only one, or else the only one that fits every
// row. Failing that, it guesses.
pub fn choose(file: Str) -> csv.Separator {
  candidates = candidates_in(file)
  if candidates is [only] { return only }
  if candidates.filter(separator => is_regular(file, separator)) is [only] { return only }
  guess(file, candidates)
}

// A draft that has no separator stored was uploaded when they were always guessed. It has to be
// split as it was then, or its rows wouldn't fit the columns that its uploader has mapped.
pub fn of_old_draft(file: Str) -> csv.Separator { guess(file, candidates_in(file)) }

// The library's guess may take the header for a title, but here the first row is always the header.
fn guess(file: Str, candidates: [csv.Separator]) -> csv.Separator {
  guessed = csv.guess_separator(file)
  if candidates.has(guessed) { guessed } else { candidates.first() else guessed }
}

fn candidates_in(file: Str) -> List<csv.Separator> {
  all.filter(separator => splits_header(file, separator))
}

fn splits_header(file: Str, separator: csv.Separator) -> Bool {
  // This is enough for the first heading, even if it's all doubled quotes.
  top = repaired(file.first_bytes(4 * max_heading_bytes), separator)
  var reader = csv.reader(top, separator)
  reader.max_cells = 1
  _ = reader.next() catch e { return e.kind is :too_many_cells }
  false
}

// Whether a separator gives every row one cell for each heading.
fn is_regular(file: Str, separator: csv.Separator) -> Bool {
  text = repaired(file, separator)
  var reader = csv.reader(text, separator)

  // This bounds the memory. A header that has more is too long under any separator.
  reader.max_cells = max_columns * (max_heading_bytes + 1)
  var headings: Int? = none
  while (reader.next() catch _ { return false }) {
    if headings is none { headings = reader.row.size }
    if headings != some(reader.row.size) { return false }
  }

  true
}
