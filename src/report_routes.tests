import server/scenarios
import ./scenes {
  add_contact, contact, hire, load, logged_in, prepare, send_file, send_undo, set_field,
  with_server,
}

with scenarios

test "a dry run lists new contacts, updates and row errors" {
  with_server(() => {
    mel = hire("mel")
    ann = add_contact(mel, "ann@x.com").text_at("id")
    _ = set_field(mel, ann, "company", "Acme")
    id = prepare(mel, ["ann@x.com,Bolt,", "bo@x.com,,2", "cy,,", "bo@x.com,,3", "di@x.com"])

    rows = mel.get("/imports/{id}/rows")
    expect rows.int_at("items.size") == 5
    expect rows.text_at("items.0.outcome") == "updated" and rows.text_at("items.0.contact") == ann
    expect rows.json_at("items.0.changes") == `[{"field":"company","from":"Acme","to":"Bolt"}]`
    expect rows.json_at("items.1")
      == `{"row":3,"outcome":"created","values":{"email":"bo@x.com","phone":"2"}}`
    expect rows.json_at("items.2.problems")
      == `[{"field":"email","error":"bad_email","message":"isn't an email address"}]`

    errors = mel.get("/imports/{id}/rows?outcome=rejected&limit=2")
    expect errors.text_at("items.1.problems.0.message") == "is the same as in row 3"
    rest = mel.get("/imports/{id}/rows?outcome=rejected&from={errors.text_at("next")}")
    expect rest.int_at("items.0.row") == 6
    expect rest.text_at("items.0.problems.0.error") == "wrong_cell_count"
  })
}

test "there are no rows to list before a dry run" {
  with_server(() => {
    mel = hire("mel")
    id = send_file(mel, "Email\nann@x.com").text_at("id")
    expect mel.get("/imports/{id}/rows").text_at("error") == "not_ready"
    expect mel.get("/imports/nothing/rows").status() == 404
  })
}

test "an undo reports the contacts that had to stay, and why" {
  with_server(() => {
    owner = logged_in("owner")
    _ = load(owner, ["a@x.com,Acme,", "b@x.com,Bolt,"])
    id = load(owner, [
      "a@x.com,Wrong,", "b@x.com,Bolt,", "c@x.com,,", "d@x.com,,", "e@x.com,,", "f@x.com,,",
    ])
    _ = set_field(owner, contact(owner, "d@x.com").text_at("id"), "phone", "1")
    _ = owner.post("/contacts/{contact(owner, "e@x.com").text_at("id")}/notes", `{"text":"Met"}`)
    _ = load(owner, ["d@x.com,,", "f@x.com,,"])
    expect owner.get("/imports/{id}/undo").text_at("error") == "not_undone"

    expect send_undo(owner, id).json_at("undo_counts")
      == `{"removed":1,"kept":3,"reverted":1,"unchanged":1}`
    kept = owner.get("/imports/{id}/undo?outcome=kept")
    expect [0, 1, 2].map(
      i => kept.text_at("items.{i}.email") + kept.json_at("items.{i}.kept_because")
    )
      == [
        `d@x.com["edited","in_other_import"]`,
        `e@x.com["has_notes"]`,
        `f@x.com["in_other_import"]`,
      ]

    expect owner.get("/imports/{id}/undo?outcome=removed").text_at("items.0.email") == "c@x.com"
    reverted = owner.get("/imports/{id}/undo?outcome=reverted")
    expect reverted.json_at("items.0.changes") == `[{"field":"company","from":"Wrong","to":"Acme"}]`
  })
}

test "an undo reports its values that are still shown, whether they were repeated earlier or later" {
  with_server(() => {
    owner = logged_in("owner")
    earlier = load(owner, ["ann@x.com,Acme,1"])
    id = load(owner, ["ann@x.com,Acme,1", "bo@x.com,Bolt,2"])
    later = load(owner, ["ann@x.com,,9", "bo@x.com,,2"])
    _ = send_undo(owner, id)

    // Ann's earlier phone number is the same too, but it's covered.
    report = owner.get("/imports/{id}/undo")
    expect report.json_at("items.0.still_shown")
      == `[{"field":"company","value":"Acme","source":{"import":"ID"}}]`.replace("ID", earlier)
    expect report.json_at("items.1.still_shown")
      == `[{"field":"phone","value":"2","source":{"import":"ID"}}]`.replace("ID", later)
  })
}

test "a line from an older report adopted nothing, and doesn't say what was still shown" {
  line = Line { email: "ann@x.com", fate: :unchanged, changes: [] }
  expect json.encode(undone_reply(State {}, "a", "1", line, none))
    .ends_with(`"still_shown":null,"adopted":[]}`)
}
