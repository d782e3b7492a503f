import server/scenarios { anonymous, kill, start }
import ./scenes {
  add_contact, await_dry_run, column, contact, contact_count, field_history, hire, leads,
  listed_rows, load, logged_in, make_dry_run, prepare, refusal, send_commit, send_file,
  send_mapping, send_undo, set_field, shown, with_server,
}

with scenarios

test "a space before a cell's opening quote, or anything after its closing one, refuses the file" {
  with_server(() => {
    cell = each(` "Bolt"`, `"Bolt" `, `"Bolt"s`)
    reply = send_file(logged_in("owner"), "Email,Firm\nann@x.com,Acme\nbo@x.com,{cell}\n")
    expect refusal(reply) == "400 bad_file" and reply.text_at("message").starts_with("line 3:")
  })
}

test "an upload shows its columns, for the member to map" {
  with_server(() => {
    mel = hire("mel")
    expect send_file(anonymous(), "Email\nann@x.com").status() == 401
    expect refusal(send_file(mel, "Email\n\"ann@x.com")) == "400 bad_file"
    expect refusal(mel.call_with_bytes("POST", "/imports", ['a', '\n', 0xe9])) == "400 bad_file"

    id = send_file(mel, "Email,Firm\nann@x.com,Acme\n").text_at("id")
    shown = mel.get("/imports/{id}")
    expect shown.json_at("columns") == `["Email","Firm"]` and shown.int_at("row_count") == 1
    expect mel.get("/imports").int_at("items.size") == 1
  })
}

test "an upload's name may have 255 bytes, and no more" {
  with_server(() => {
    mel = hire("mel")
    expect mel.post("/imports?name={"a".repeat(255)}", "email\nann@x.com", :text).status() == 201
    expect mel.post("/imports?name={"a".repeat(256)}", "email\nann@x.com", :text).status() == 400
  })
}

test "the first row is the header, even if it's Excel's line that names the separator" {
  with_server(() => {
    uploaded = send_file(hire("mel"), "sep=;\nEmail;Company\nann@x.com;Acme")
    expect uploaded.json_at("columns") == `["sep=",""]` and uploaded.int_at("row_count") == 2
  })
}

test "a regular file isn't split inside a heading" {
  with_server(() => {
    mel = hire("mel")
    file = """
      Email;Company;Address (street, city, state, zip)
      ann@x.com;Acme;1 High St, York
      bo@x.com;Bolt;2 Low Rd, Leeds
      """
    uploaded = send_file(mel, file.replace(";", each(";", "\t")))
    expect uploaded.json_at("columns") == `["Email","Company","Address (street, city, state, zip)"]`
    id = uploaded.text_at("id")
    _ = make_dry_run(mel, id, "Email,Company")
    rows = listed_rows(mel, id)
    expect column(rows, "outcome") == [`"created"`, `"created"`]
    expect rows.text_at("items.0.values.company") == "Acme"

    tagged = send_file(mel, "Email,Company,Tags (hot|warm|cold|lost)\nann@x.com,Acme,hot|warm")
    expect tagged.json_at("columns") == `["Email","Company","Tags (hot|warm|cold|lost)"]`
  })
}

test "the separator is guessed if two fit a file, or none does" {
  with_server(() => {
    mel = hire("mel")
    expect send_file(mel, "Email;Name (last, first)\nann@x.com;Lee, Ann").json_at("columns")
      == `["Email","Name (last, first)"]`

    uploaded = send_file(mel, "Email;Company\nann@x.com;Acme, Inc\nbo@x.com;Bolt;extra")
    expect uploaded.json_at("columns") == `["Email","Company"]`
    id = uploaded.text_at("id")
    _ = make_dry_run(mel, id, "Email")
    rows = listed_rows(mel, id)
    expect column(rows, "outcome") == [`"created"`, `"rejected"`]
      and rows.int_at("items.1.row") == 3
    expect rows.text_at("items.1.problems.0.error") == "wrong_cell_count"
  })
}

test "a row that two stray quotes run on is pointed out, from the upload on" {
  with_server(() => {
    (ada, mel) = (logged_in("owner"), hire("mel"))
    uploaded = send_file(mel, """
      email,company,city
      ann@x.com,Acme,York
      bo@x.com,Bolt,"
      cy@x.com,Cog,"
      di@x.com,Dot,Leeds
      """)
    (id, listed) = (uploaded.text_at("id"), `[{"row":3,"lines":2}]`)
    expect uploaded.int_at("row_count") == 3 and uploaded.json_at("multiline_rows") == listed
    expect make_dry_run(mel, id, "email,company").int_at("dry_run.counts.created") == 3
    expect column(listed_rows(mel, id), "values.email")
      == [`"ann@x.com"`, `"bo@x.com"`, `"di@x.com"`]
    expect send_commit(ada, id).json_at("multiline_rows") == listed
    expect send_undo(ada, id).json_at("multiline_rows") == listed

    kill()
    start([])
    expect mel.get("/imports/{id}").json_at("multiline_rows") == listed
    expect mel.get("/imports").json_at("items.0.multiline_rows") == listed
    plain = send_file(mel, "email,company,phone\nann@x.com,Acme,111\nbo@x.com,Bolt,222\n")
    expect plain.json_at("multiline_rows") == "[]"
  })
}

test "the 20 rows with the most lines are listed, and ties are in order of row" {
  with_server(() => {
    mel = hire("mel")
    var file = "email,note\r\n"
    for i in 0..24 { file.add("p{i}@x.com,\"a\r\nb\"\r\n") }
    uploaded = send_file(mel, file + "last@x.com,\"a\r\nb\r\nc\"\r\n")
    ties = List.filled_by(19, i => "\{\"row\":{i + 2},\"lines\":2}")
    expect uploaded.json_at("multiline_rows") == `[{"row":26,"lines":3},` + ties.join(",") + "]"
    id = uploaded.text_at("id")
    _ = make_dry_run(mel, id, "email")
    rows = listed_rows(mel, id)
    expect column(rows, "outcome") == List.filled(25, `"created"`)
  })
}

data Span is Json { row: Int, lines: Int }
type Dittos = List<Bool> where 1 <= it.size <= 12

test "each line of a file begins a row of its dry run, or is in one that's pointed out" (
  has_ditto: Dittos,
) {
  ending = each("\n", "\r\n", "\r")
  var file = "email,city"
  for i, is_ditto in has_ditto {
    file.add("{ending}p{i}@x.com," + if is_ditto { `"` } else { "York" })
  }

  with_server(() => {
    owner = logged_in("owner")
    uploaded = send_file(owner, file)
    if has_ditto.count(is_ditto => is_ditto) % 2 == 1 {
      expect refusal(uploaded) == "400 bad_file"
      return
    }

    spans = json.decode<List<Span>>(uploaded.json_at("multiline_rows"))
    id = uploaded.text_at("id")
    _ = make_dry_run(owner, id, "email")
    rows = listed_rows(owner, id)
    var line = 0
    for i, address in column(rows, "values.email") {
      expect address == "\"p{line}@x.com\""
      line += spans.first_where(span => span.row == rows.int_at("items.{i}.row"))?.lines else 1
    }

    expect line == has_ditto.size and spans.all(span => span.lines > 1)
  })
}

test "an import from before multiline rows were listed shows null for them" {
  var state = State {}
  uploaded = Stamp { by: "mel", at: Moment.epoch() }
  state.imports.insert("old", Import { name: "", uploaded, columns: ["Email"], row_count: 1 })
  expect json.encode(import_reply(state, "old")).contains(`"multiline_rows":null`)
}

test "a draft is discarded only by its uploader or an administrator" {
  with_server(() => {
    (ada, mel, bo) = (hire("ada", "administrator"), hire("mel"), hire("bo"))
    for allowed in [mel, ada] {
      id = send_file(mel, "Email\nann@x.com").text_at("id")
      expect bo.delete("/imports/{id}").status() == 403
      expect allowed.delete("/imports/{id}").status() == 204
      expect mel.get("/imports/{id}").status() == 404
    }
  })
}

test "a member has at most 20 drafts" {
  with_server(() => {
    mel = hire("mel")
    for _ in 0..20 { expect send_file(mel, "Email\nann@x.com").status() == 201 }
    expect refusal(send_file(mel, "Email\nann@x.com")) == "409 too_many_drafts"
    expect send_file(hire("bo"), "Email\nann@x.com").status() == 201
  })
}

test "committing or discarding a draft makes room for one more, and an undo doesn't" {
  with_server(() => {
    (ada, mel, file) = (logged_in("owner"), hire("mel"), "email\nann@x.com")
    ids = List.filled_by(20, _ => send_file(mel, file).text_at("id"))
    expect refusal(send_file(mel, file)) == "409 too_many_drafts"

    _ = make_dry_run(ada, ids[0], "email")
    expect send_commit(ada, ids[0]).status() == 200
    expect send_file(mel, file).status() == 201
    expect refusal(send_file(mel, file)) == "409 too_many_drafts"

    expect send_undo(ada, ids[0]).status() == 200
    expect refusal(send_file(mel, file)) == "409 too_many_drafts"

    expect mel.delete("/imports/{ids[1]}").status() == 204
    expect send_file(mel, file).status() == 201
    expect refusal(send_file(mel, file)) == "409 too_many_drafts"
  })
}

test "a dry run is made after the mapping, even across a crash, and changes no contact" {
  with_server(() => {
    mel = hire("mel")
    id = send_file(mel, "Email,Firm,Tel\nann@x.com,Acme,1\nbo,Bolt,2").text_at("id")
    expect mel.get("/imports/{id}").text_at("status") == "unmapped"
    expect send_mapping(mel, id).text_at("status") == "checking"

    kill()
    start([])
    expect await_dry_run(mel, id).json_at("dry_run.counts")
      == `{"created":1,"updated":0,"unchanged":0,"rejected":1}`
    expect contact_count(mel) == 0
  })
}

test "a new mapping replaces the dry run, and a refused one doesn't" {
  with_server(() => {
    mel = hire("mel")
    id = prepare(mel, leads(["ann@x.com,Acme,1"]))
    expect send_mapping(hire("bo"), id).status() == 403
    expect mel.put("/imports/{id}/mapping", `{"columns":{"email":"Mail"}}`).text_at("field")
      == "columns.email"
    expect mel.get("/imports/{id}").int_at("dry_run.number") == 1

    expect mel.put("/imports/{id}/mapping", `{"columns":{"email":"Firm"}}`).status() == 202
    second = await_dry_run(mel, id)
    expect second.int_at("dry_run.number") == 2 and second.int_at("dry_run.counts.rejected") == 1
  })
}

test "an administrator commits a member's import, and each value remembers it" {
  with_server(() => {
    (ada, mel) = (hire("ada", "administrator"), hire("mel"))
    _ = set_field(mel, add_contact(mel, "ann@x.com").text_at("id"), "phone", "1")
    id = prepare(mel, leads(["ann@x.com,Acme,", "bo@x.com,Bolt,2", "cy,Core,3"]))
    expect send_commit(mel, id).status() == 403
    expect send_commit(ada, id).text_at("status") == "committed"

    expect contact_count(mel) == 2
    expect shown(mel, "ann@x.com", "phone") == "1"
    expect shown(mel, "ann@x.com", "company") == "Acme"
    expect contact(mel, "ann@x.com").text_at("fields.company.source.import") == id
    expect contact(mel, "bo@x.com").text_at("created_by.import") == id
  })
}

test "an import is committed once, after its dry run, and is then fixed" {
  with_server(() => {
    ada = hire("ada", "administrator")
    unmapped = send_file(ada, "Email\nann@x.com").text_at("id")
    expect refusal(send_commit(ada, unmapped)) == "409 not_ready"

    id = load(ada, leads(["ann@x.com,Acme,1"]))
    for reply in [send_commit(ada, id), send_mapping(ada, id), ada.delete("/imports/{id}")] {
      expect refusal(reply) == "409 already_committed"
    }
  })
}

test "imports are stacked in the order of their commits, and listed in that of their uploads" {
  with_server(() => {
    (ada, mel) = (logged_in("owner"), hire("mel"))
    acme = prepare(mel, "email,company\nann@x.com,Acme")
    bolt = prepare(mel, "email,company\nann@x.com,Bolt")
    expect send_commit(ada, bolt).status() == 200
    expect refusal(send_commit(ada, acme)) == "409 stale_dry_run"

    again = make_dry_run(mel, acme, "email,company")
    expect again.int_at("dry_run.number") == 2 and again.int_at("dry_run.counts.updated") == 1
    expect send_commit(ada, acme, dry_run: 2).status() == 200
    ann = contact(mel, "ann@x.com").text_at("id")
    expect column(field_history(mel, ann, "company"), "value") == [`"Acme"`, `"Bolt"`]

    first = mel.get("/imports?limit=1")
    second = mel.get("/imports?limit=1&from={first.text_at("next")}")
    expect column(first, "id") == [json.quote(bolt)] and column(second, "id") == [json.quote(acme)]
    expect second.json_at("next") == "null"

    expect send_undo(ada, acme).int_at("undo_counts.reverted") == 1
    expect shown(mel, "ann@x.com", "company") == "Bolt"
  })
}

test "a mapping that was changed after the administrator's review isn't committed" {
  with_server(() => {
    (ada, mel) = (hire("ada", "administrator"), hire("mel"))
    id = prepare(mel, leads(["ann@x.com,Acme,1"]))
    _ = mel.put("/imports/{id}/mapping", `{"columns":{"email":"Email","company":"Tel"}}`)
    _ = await_dry_run(mel, id)
    expect refusal(send_commit(ada, id, dry_run: 1)) == "409 wrong_dry_run"
  })
}

test "a commit doesn't cover an edit that its dry run never showed" {
  with_server(() => {
    ada = hire("ada", "administrator")
    ann = add_contact(ada, "ann@x.com").text_at("id")
    id = prepare(ada, leads(["bo@x.com,Bolt,2", "ann@x.com,Acme,"]))
    _ = set_field(ada, ann, "company", "Core")
    expect refusal(send_commit(ada, id)) == "409 stale_dry_run"
    expect contact_count(ada) == 1

    _ = make_dry_run(ada, id)
    _ = set_field(ada, ann, "phone", "1")  // The file doesn't write this, so it's no obstacle.
    expect send_commit(ada, id, dry_run: 2).status() == 200
  })
}

test "a dry run is stale once an undo has removed its contact, or uncovered another value" {
  with_server(() => {
    ada = hire("ada", "administrator")
    _ = load(ada, leads(["ann@x.com,Acme,"]))
    bad = load(ada, leads(["ann@x.com,Wrong,", "bo@x.com,Wrong,"]))
    id = prepare(ada, leads([each("ann@x.com,Wrong,", "ann@x.com,Core,", "bo@x.com,,")]))
    _ = send_undo(ada, bad)
    before = ada.get("/contacts").body
    expect refusal(send_commit(ada, id)) == "409 stale_dry_run"
    expect ada.get("/contacts").body == before
  })
}

test "an undo that leaves a row's effect as it was doesn't stop the commit" {
  with_server(() => {
    ada = hire("ada", "administrator")
    bad = load(ada, leads(["ann@x.com,Acme,0"]))
    _ = set_field(ada, contact(ada, "ann@x.com").text_at("id"), "company", "Acme")
    id = prepare(ada, leads(["ann@x.com,Bolt,"]))
    _ = send_undo(ada, bad)
    expect send_commit(ada, id).status() == 200
    expect shown(ada, "ann@x.com", "company") == "Bolt" and shown(ada, "ann@x.com", "phone") is none
  })
}

test "a dry run is stale once an address has left its contact, or gone to another" {
  with_server(() => {
    ada = hire("ada", "administrator")
    ann = add_contact(ada, "ann@x.com").text_at("id")
    ids = [prepare(ada, leads(["ann@x.com,Acme,"])), prepare(ada, leads(["ann@y.com,Acme,"]))]
    _ = set_field(ada, ann, "email", "ann@y.com")
    for id in ids { expect refusal(send_commit(ada, id)) == "409 stale_dry_run" }

    // This contact has the listed address and values, but isn't the one that was listed.
    _ = add_contact(ada, "ann@x.com")
    expect refusal(send_commit(ada, ids[0])) == "409 stale_dry_run"
    for email in ["ann@x.com", "ann@y.com"] { expect shown(ada, email, "company") is none }
  })
}
