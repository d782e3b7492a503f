import ./sheet { outline, Outline }

fn rows_of(lines: [Str]) -> List<Row> {
  file = "Firm,Email,Age\n" + lines.join("\n")
  Outline { separator, columns, .. } = outline(file)
  read_rows(file, separator, columns, Map.of_pairs([(:company, "Firm"), (:email, "Email")]))
}

test "mapped cells are read, and blank or unmapped ones are left out" {
  expect rows_of([" Acme ,Ann@X.com,40", "", ",bo@x.com,"]) == [
    Row { number: 2, content: :valid(Entry { email: "ann@x.com", details: [(:company, "Acme")] }) },
    Row { number: 4, content: :valid(Entry { email: "bo@x.com", details: [] }) },
  ]
}

test "a row lists each of its problems" {
  expect rows_of(["\"A\nB\",ann,", ",,", "Acme,bo@x.com", "Acme, Inc,cy@x.com,"])
      .map(row => row.content)
    == [
      :invalid([:bad_cell(:email, :bad_email), :bad_cell(:company, :control_character)]),
      :invalid([:bad_cell(:email, :no_email)]),
      :invalid([:wrong_cell_count]),
      :invalid([:wrong_cell_count]),
    ]
}

test "of the rows that share an address, the first valid one is used" {
  rows = rows_of(["\"A\nB\",ann@x.com,", "Acme,ann@x.com,", "Bolt,ANN@x.com,"])
  expect rows[1].content is :valid(_)
  expect rows[2].content == :invalid([:same_email_as_row(3)])
}

test "a mapping needs the address, and names each column without doubt" {
  columns: List<Text> = ["Phone", "Email", "Phone"]
  expect locate(Map.of_pairs([(:email, "Email")]), columns) == [(:email, 1)]
  expect locate(Map.of_pairs([(:company, "Email")]), columns) fails error.Error { status: 400, .. }
  expect locate(Map.of_pairs([(:email, each("Mail", "Phone"))]), columns) fails error.Error {
    status: 400,
    ..,
  }
}
