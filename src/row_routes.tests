import server/scenarios
import ./scenes {
  add_contact, hire, leads, listed_rows, prepare, refusal, send_file, set_field, with_server,
}

with scenarios

test "a dry run lists new contacts, updates and row errors" {
  with_server(() => {
    mel = hire("mel")
    ann = add_contact(mel, "ann@x.com").text_at("id")
    _ = set_field(mel, ann, "company", "Acme")
    id = prepare(mel, leads(["ann@x.com,Bolt,", "bo@x.com,,2", "cy,,", "bo@x.com,,3", "di@x.com"]))

    rows = listed_rows(mel, id)
    expect rows.int_at("items.size") == 5
    expect rows.text_at("items.0.outcome") == "updated" and rows.text_at("items.0.contact") == ann
    expect rows.json_at("items.0.changes") == `[{"field":"company","from":"Acme","to":"Bolt"}]`
    expect rows.json_at("items.1")
      == `{"row":3,"outcome":"created","values":{"email":"bo@x.com","phone":"2"}}`
    expect rows.json_at("items.2.problems")
      == `[{"field":"email","error":"bad_email","message":"isn't an email address"}]`

    errors = mel.get("/imports/{id}/rows?outcome=rejected&limit=2")
    expect errors.text_at("items.1.problems.0.message") == "is the same as in row 3"
    rest = mel.get("/imports/{id}/rows?outcome=rejected&from={errors.text_at("next")}")
    expect rest.int_at("items.0.row") == 6
    expect rest.text_at("items.0.problems.0.error") == "wrong_cell_count"
  })
}

test "there are no rows to list before a dry run" {
  with_server(() => {
    mel = hire("mel")
    id = send_file(mel, "Email\nann@x.com").text_at("id")
    expect refusal(listed_rows(mel, id)) == "409 not_ready"
    expect mel.get("/imports/nothing/rows").status() == 404
  })
}
