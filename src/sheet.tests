import ./mapped_rows { Content, Entry, read_rows }

test "a file is read however a spreadsheet saved it" {
  separator: csv.Separator = each(',', ';', '\t')
  (mark, ending) = (Char(separator), each("\n", "\r\n", "\r"))
  lines = ["\u{feff}Email{mark} Firm", "a@x.com{mark}\"A, B\"", "", "b@x.com{mark}5\" Nails"]
  expect outline(lines.join(ending))
    == Outline { separator, columns: ["Email", "Firm"], row_count: 2 }
}

test "a line break inside quotes doesn't begin a row" {
  expect outline("Email,Address\na@x.com,\"1 High St\nYork\"\n").row_count == 1
}

test "a file that can't be split into rows is refused" {
  file = each("", "\n", "Email\n", "Email,Firm\na@x.com,\"Acme\nb@x.com,Bolt\n")
  expect outline(file) fails error.Error { status: 400, .. }
}

test "two rows aren't run together when only a CR is between them" {
  file = "Email,Firm\n" + each("a@x.com,Acme\rb@x.com,Bolt\r", "a@x.com,Acme\rb@x.com\n")
  expect outline(file) fails error.Error { status: 400, .. }
}

test "a file may reach each limit, and not pass it" {
  expect outline("Email\n" + "a\n".repeat(10_000)).row_count == 10_000
  expect outline("Email\n" + "a\n".repeat(10_001)) fails error.Error { status: 400, .. }
  expect outline("a,".repeat(199) + "a\nb").columns.size == 200
  expect outline("a,".repeat(200) + "a\nb") fails error.Error { status: 400, .. }
  expect outline("a".repeat(1_000) + "\nb").row_count == 1
  expect outline("a".repeat(1_001) + "\nb") fails error.Error { status: 400, .. }
}

test "any file that's accepted is read as the rows that were counted" (pieces: List<u8>) {
  alphabet = [",", ";", "\n", "\r", "\"", " ", "a@x.com", "b"]
  file = "Email,Firm\n" + pieces.map(piece => alphabet[piece % 8]).join("")
  Outline { separator, columns, row_count, .. } = outline(
    file
  ) catch error.Error { status: 400, .. } {
    return
  }

  expect read_rows(file, separator, columns, Map.of_pairs([(:email, columns[0])])).size == row_count
}

table Ending | text: Str {
  lf         | "\n"
  crlf       | "\r\n"
  cr         | "\r"
  cr_crlf    | "\r\r\n"
}

data Written { is_quoted: Bool, ending: Ending }
type WrittenRows = List<Written> where 1 <= it.size <= 6

test "a file gives back each row that was written, or is refused for mixing its line endings" (
  first: Ending,
  written: WrittenRows,
) {
  var file = "Email,Firm,Notes{first.text}", expected = List<Content>()
  for i, row in written {
    notes = if row.is_quoted { "\"a\rb\nc\"" } else { "" }
    file.add("p{i}@x.com,Acme,{notes}{row.ending.text}")
    expected.push(:valid(Entry { email: "p{i}@x.com", details: [(:company, "Acme")] }))
  }

  Outline { separator, columns, row_count, .. } = outline(
    file
  ) catch error.Error { status: 400, .. } {
    expect first is not :cr and written[..written.size - 1].any(row => row.ending is :cr)
    return
  }

  rows = read_rows(file, separator, columns, Map.of_pairs([(:email, "Email"), (:company, "Firm")]))
  expect row_count == written.size and rows.map(row => row.content) == expected
}
