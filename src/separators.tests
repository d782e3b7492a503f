import error
import server/saved_state
import server/scenarios
import ./imports
import ./mapped_rows { Entry, read_rows }
import ./scenes { column, hire, listed_rows, make_dry_run, send_file, with_server }
import ./sheet { outline, Outline }
import ./state { Import, stamp, State }

test "a regular file isn't split inside a heading" with scenarios {
  with_server(() => {
    mel = hire("mel")
    file = """
      Email;Company;Address (street, city, state, zip)
      ann@x.com;Acme;1 High St, York
      bo@x.com;Bolt;2 Low Rd, Leeds
      """
    uploaded = send_file(mel, file.replace(";", each(";", "\t")))
    expect uploaded.json_at("columns") == `["Email","Company","Address (street, city, state, zip)"]`
    id = uploaded.text_at("id")
    _ = make_dry_run(mel, id, "Email,Company")
    rows = listed_rows(mel, id)
    expect column(rows, "outcome") == [`"created"`, `"created"`]
    expect rows.text_at("items.0.values.company") == "Acme"

    tagged = send_file(mel, "Email,Company,Tags (hot|warm|cold|lost)\nann@x.com,Acme,hot|warm")
    expect tagged.json_at("columns") == `["Email","Company","Tags (hot|warm|cold|lost)"]`
  })
}

test "the separator is guessed if two fit a file, or none does" with scenarios {
  with_server(() => {
    mel = hire("mel")
    expect send_file(mel, "Email;Name (last, first)\nann@x.com;Lee, Ann").json_at("columns")
      == `["Email","Name (last, first)"]`

    uploaded = send_file(mel, "Email;Company\nann@x.com;Acme, Inc\nbo@x.com;Bolt;extra")
    expect uploaded.json_at("columns") == `["Email","Company"]`
    id = uploaded.text_at("id")
    _ = make_dry_run(mel, id, "Email")
    rows = listed_rows(mel, id)
    expect column(rows, "outcome") == [`"created"`, `"rejected"`]
      and rows.int_at("items.1.row") == 3
    expect rows.text_at("items.1.problems.0.error") == "wrong_cell_count"
  })
}

test "a draft from when the separator was always guessed keeps its columns" {
  var state = State {}, tx = saved_state.fake_tx("mel", Moment.epoch(), role: 0)
  columns: List<Text> = ["Email;Firm (a", "b", "c)"]
  state.imports.insert("old", Import { name: "", uploaded: stamp(tx), columns, row_count: 2 })
  state.files.insert("old", "Email;Firm (a,b,c)\nann@x.com;Acme,ann@y.com,c\nbo@x.com;Bolt,b")
  imports.map_columns(edit state, tx, "old", Map.of_pairs([(:email, "b")]))
  imports.finish_dry_run(edit state, "old")

  expect state.imports.get("old")?.columns == some(columns)
  expect state.verdicts.all().values() == [
    :accept(Entry { email: "ann@y.com", details: [] }, :new_contact),
    :reject([:wrong_cell_count]),
  ]
}

fn as_separator(mark: Str) -> csv.Separator {
  all.first_where(separator => separator == mark[0]) else panic("it's one of the four")
}

test "a short row doesn't hide the header's separator" {
  file = "Email,Tags\nann@x.com\nbo@x.com,lead;uk\ncy@x.com,lead;fr\n"
  expect outline(file) == Outline { separator: ',', columns: ["Email", "Tags"], row_count: 3 }
}

type Shape = whole | short | long | tagged
type Shapes = List<Shape> where 1 <= it.size <= 8

test "whatever its rows hold, a file is split as its header is" (picks: [u8; 2], shapes: Shapes) {
  (separator, other) = (marks[picks[0] % 4], marks[(picks[0] % 4 + 1 + picks[1] % 3) % 4])
  quote = each("", "\"")
  var file = "{quote}Email{quote}{separator}Tags\n"
  for i, shape in shapes {
    file.add(match shape {
      :whole => "p{i}@x.com{separator}lead\n"
      :short => "p{i}@x.com\n"
      :long => "p{i}@x.com{separator}lead{separator}uk\n"
      :tagged => "p{i}@x.com{separator}lead{other}uk\n"
    })
  }

  expect outline(file) == Outline {
    separator: as_separator(separator),
    columns: ["Email", "Tags"],
    row_count: shapes.size,
  }

  rows =
    read_rows(file, as_separator(separator), ["Email", "Tags"], Map.of_pairs([(:email, "Email")]))
  expect rows.map(row => row.content is :valid(_)) == shapes.map(it => it is :whole | :tagged)
}

const marks: List<Text> = [",", ";", "\t", "|"]

// How many times a line's last cell has each of the marks.
type Strays = [u8; 4]
type StrayRows = List<Strays> where 1 <= it.size <= 25

fn last_cell(strays: Strays, separator: Str) -> Text {
  var cell = "z"
  for i, mark in marks {
    if mark != separator { cell.add("{mark}z".repeat(strays[i] % 5)) }
  }

  cell
}

test "a regular file gives back its cells, unless another separator fits it as well" (
  pick: u8,
  in_header: Strays,
  in_rows: StrayRows,
) {
  (separator, ending) = (marks[pick % 4], each("\n", "\r\n"))
  heading = last_cell(in_header, separator)
  cells = in_rows.map(strays => last_cell(strays, separator))
  var file = "Email{separator}{heading}"
  for i, cell in cells { file.add("{ending}p{i}@x.com{separator}{cell}") }

  has_rival = marks.any(mark => {
    heading.contains(mark) and cells.all(cell => cell.count(mark) == heading.count(mark))
  })

  if has_rival { return }
  found = outline(file)
  expect found.columns == ["Email", heading] and found.row_count == cells.size

  // A tab isn't allowed in a value, so the last column isn't mapped.
  rows = read_rows(file, found.separator, found.columns, Map.of_pairs([(:email, "Email")]))
  for i, row in rows {
    expect row.content == :valid(Entry { email: "p{i}@x.com", details: [] })
  }
}

test "a row that doesn't fit leaves the separator to the guess, however far down it is" {
  regular = "Email;Place (a, b, c)\n" + "a@x.com;York, UK\n".repeat(9_999)
  expect outline(regular).separator == ';'
  file = regular + each("b@x.com", "b@x.com;York;UK", "b@x.com;\"York\"s")
  expect outline(file).separator == of_old_draft(file) and of_old_draft(file) == ','
}

test "a regular file's separator is found behind the longest headings, and among the most" {
  first = "\"" + "\"\"".repeat(1_000) + "\""
  expect outline("\u{feff}\r\n{first};{first};a,b,c,d,e\nx;y;z,z").columns.size == 3
  expect outline("Email;Tags{",".repeat(900)}\nann@x.com;a,b").columns.size == 2
}

test "a file that's too wide is refused, and isn't split at another mark" {
  file = "a,".repeat(200) + "a|b\n" + "a,".repeat(200) + "a\n"
  expect outline(file) fails error.Error { status: 400, .. }
}
