test "a file is read however a spreadsheet saved it" {
  (separator, ending) = (each(",", ";", "\t"), each("\n", "\r\n", "\r"))
  lines = [
    "\u{feff}Email{separator} Firm",
    "a@x.com{separator}\"A, B\"",
    "",
    "b@x.com{separator}5\" Nails",
  ]
  expect outline(lines.join(ending)) == Outline { columns: ["Email", "Firm"], row_count: 2 }
}

test "a line break inside quotes doesn't begin a row" {
  expect outline("Email,Address\na@x.com,\"1 High St\nYork\"\n").row_count == 1
}

test "a file that can't be split into rows is refused" {
  file = each("", "\n", "Email\n", "Email,Firm\na@x.com,\"Acme\nb@x.com,Bolt\n")
  expect outline(file) fails error.Error { status: 400, .. }
}

test "a file may reach each limit, and not pass it" {
  expect outline("Email\n" + "a\n".repeat(10_000)).row_count == 10_000
  expect outline("Email\n" + "a\n".repeat(10_001)) fails error.Error { status: 400, .. }
  expect outline("a,".repeat(199) + "a\nb").columns.size == 200
  expect outline("a,".repeat(200) + "a\nb") fails error.Error { status: 400, .. }
  expect outline("a".repeat(1_000) + "\nb").row_count == 1
  expect outline("a".repeat(1_001) + "\nb") fails error.Error { status: 400, .. }
}
