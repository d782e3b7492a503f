// How a file's separator is chosen.
import server/saved_state
import server/scenarios
import ./imports
import ./scenes { column, hire, listed_rows, make_dry_run, send_file, with_server }
import ./sheet { Entry }
import ./state { Import, stamp, State }

with scenarios

test "a regular file isn't split inside a heading" {
  with_server(() => {
    mel = hire("mel")
    file = """
      Email;Company;Address (street, city, state, zip)
      ann@x.com;Acme;1 High St, York
      bo@x.com;Bolt;2 Low Rd, Leeds
      """
    uploaded = send_file(mel, file.replace(";", each(";", "\t")))
    expect uploaded.json_at("columns") == `["Email","Company","Address (street, city, state, zip)"]`
    id = uploaded.text_at("id")
    _ = make_dry_run(mel, id, "Email,Company")
    rows = listed_rows(mel, id)
    expect column(rows, "outcome") == [`"created"`, `"created"`]
    expect rows.text_at("items.0.values.company") == "Acme"

    tagged = send_file(mel, "Email,Company,Tags (hot|warm|cold|lost)\nann@x.com,Acme,hot|warm")
    expect tagged.json_at("columns") == `["Email","Company","Tags (hot|warm|cold|lost)"]`
  })
}

test "the separator is guessed if two fit a file, or none does" {
  with_server(() => {
    mel = hire("mel")
    expect send_file(mel, "Email;Name (last, first)\nann@x.com;Lee, Ann").json_at("columns")
      == `["Email","Name (last, first)"]`

    uploaded = send_file(mel, "Email;Company\nann@x.com;Acme, Inc\nbo@x.com;Bolt;extra")
    expect uploaded.json_at("columns") == `["Email","Company"]`
    id = uploaded.text_at("id")
    _ = make_dry_run(mel, id, "Email")
    rows = listed_rows(mel, id)
    expect column(rows, "outcome") == [`"created"`, `"rejected"`]
      and rows.int_at("items.1.row") == 3
    expect rows.text_at("items.1.problems.0.error") == "wrong_cell_count"
  })
}

test "a draft from when the separator was always guessed keeps its columns" {
  var state = State {}, tx = saved_state.fake_tx("mel", Moment.epoch(), role: 0)
  columns: List<Text> = ["Email;Firm (a", "b", "c)"]
  state.imports.insert("old", Import { name: "", uploaded: stamp(tx), columns, row_count: 2 })
  state.files.insert("old", "Email;Firm (a,b,c)\nann@x.com;Acme,ann@y.com,c\nbo@x.com;Bolt,b")
  imports.map_columns(edit state, tx, "old", Map.of_pairs([(:email, "b")]))
  imports.finish_dry_run(edit state, "old")

  expect state.imports.get("old")?.columns == some(columns)
  expect state.verdicts.all().values() == [
    :accept(Entry { email: "ann@y.com", details: [] }, :new_contact),
    :reject([:wrong_cell_count]),
  ]
}
