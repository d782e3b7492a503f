// The rows that take more than one line of their file.
import json { Json }
import server/scenarios { kill, start }
import ./import_routes { import_reply }
import ./scenes {
  column, hire, listed_rows, logged_in, make_dry_run, refusal, send_commit, send_file, send_undo,
  with_server,
}
import ./sheet { outline }
import ./state { Import, Stamp, State }

with scenarios

test "a row's lines are counted in all of its cells, and so are the header's" {
  (ending, inside) = (each("\n", "\r\n", "\r"), each("\n", "\r\n", "\r"))
  lines = [
    "Email,\"Notes{inside}\"",
    "",
    "\"a{inside}\",\"{inside}{inside}b\"",
    "c,d",
    "\"e\r\",\"\nf\",extra",
  ]
  expect outline(lines.join(ending)).multiline_rows.map(span => (span.row, span.lines))
    == [(3, 4), (5, 3), (1, 2)]
}

test "a row that two stray quotes run on is pointed out, from the upload on" {
  with_server(() => {
    (ada, mel) = (logged_in("owner"), hire("mel"))
    uploaded = send_file(mel, """
      email,company,city
      ann@x.com,Acme,York
      bo@x.com,Bolt,"
      cy@x.com,Cog,"
      di@x.com,Dot,Leeds
      """)
    (id, listed) = (uploaded.text_at("id"), `[{"row":3,"lines":2}]`)
    expect uploaded.int_at("row_count") == 3 and uploaded.json_at("multiline_rows") == listed
    expect make_dry_run(mel, id, "email,company").int_at("dry_run.counts.created") == 3
    expect column(listed_rows(mel, id), "values.email")
      == [`"ann@x.com"`, `"bo@x.com"`, `"di@x.com"`]
    expect send_commit(ada, id).json_at("multiline_rows") == listed
    expect send_undo(ada, id).json_at("multiline_rows") == listed

    kill()
    start([])
    expect mel.get("/imports/{id}").json_at("multiline_rows") == listed
    expect mel.get("/imports").json_at("items.0.multiline_rows") == listed
    plain = send_file(mel, "email,company,phone\nann@x.com,Acme,111\nbo@x.com,Bolt,222\n")
    expect plain.json_at("multiline_rows") == "[]"
  })
}

test "the 20 rows with the most lines are listed, and ties are in order of row" {
  with_server(() => {
    mel = hire("mel")
    var file = "email,note\r\n"
    for i in 0..24 { file.add("p{i}@x.com,\"a\r\nb\"\r\n") }
    uploaded = send_file(mel, file + "last@x.com,\"a\r\nb\r\nc\"\r\n")
    ties = List.filled_by(19, i => "\{\"row\":{i + 2},\"lines\":2}")
    expect uploaded.json_at("multiline_rows") == `[{"row":26,"lines":3},` + ties.join(",") + "]"
    id = uploaded.text_at("id")
    _ = make_dry_run(mel, id, "email")
    rows = listed_rows(mel, id)
    expect column(rows, "outcome") == List.filled(25, `"created"`)
  })
}

data Span is Json { row: Int, lines: Int }
type Dittos = List<Bool> where 1 <= it.size <= 12

test "each line of a file begins a row of its dry run, or is in one that's pointed out" (
  has_ditto: Dittos,
) {
  ending = each("\n", "\r\n", "\r")
  var file = "email,city"
  for i, is_ditto in has_ditto {
    file.add("{ending}p{i}@x.com," + if is_ditto { `"` } else { "York" })
  }

  with_server(() => {
    owner = logged_in("owner")
    uploaded = send_file(owner, file)
    if has_ditto.count(is_ditto => is_ditto) % 2 == 1 {
      expect refusal(uploaded) == "400 bad_file"
      return
    }

    spans = json.decode<List<Span>>(uploaded.json_at("multiline_rows"))
    id = uploaded.text_at("id")
    _ = make_dry_run(owner, id, "email")
    rows = listed_rows(owner, id)
    var line = 0
    for i, address in column(rows, "values.email") {
      expect address == "\"p{line}@x.com\""
      line += spans.first_where(span => span.row == rows.int_at("items.{i}.row"))?.lines else 1
    }

    expect line == has_ditto.size and spans.all(span => span.lines > 1)
  })
}

test "an import from before multiline rows were listed shows null for them" {
  var state = State {}
  uploaded = Stamp { by: "mel", at: Moment.epoch() }
  state.imports.insert("old", Import { name: "", uploaded, columns: ["Email"], row_count: 1 })
  expect json.encode(import_reply(state, "old")).contains(`"multiline_rows":null`)
}
