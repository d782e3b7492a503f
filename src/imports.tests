import server/saved_state

test "a draft from when the separator was always guessed keeps its columns" {
  var state = State {}, tx = saved_state.fake_tx("mel", Moment.epoch(), role: 0)
  columns: List<Text> = ["Email;Firm (a", "b", "c)"]
  state.imports.insert("old", Import { name: "", uploaded: stamp(tx), columns, row_count: 2 })
  state.files.insert("old", "Email;Firm (a,b,c)\nann@x.com;Acme,ann@y.com,c\nbo@x.com;Bolt,b")
  map_columns(edit state, tx, "old", Map.of_pairs([(:email, "b")]))
  finish_dry_run(edit state, "old")

  expect state.imports.get("old")?.columns == some(columns)
  expect state.verdicts.all().values() == [
    :accept(Entry { email: "ann@y.com", details: [] }, :new_contact),
    :reject([:wrong_cell_count]),
  ]
}
