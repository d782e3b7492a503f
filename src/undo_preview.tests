import server/scenarios { kill, start }
import ./scenes {
  add_contact, add_note, column, contact, field_history, hire, holders, leads, load, logged_in,
  member_id, prepare, preview, refusal, send_commit, send_undo, set_field, three_contacts,
  with_server,
}

with scenarios

test "a preview changes nothing, and lists what the undo then reports" {
  with_server(() => {
    (ada, mel) = (logged_in("owner"), hire("mel"))
    a = load(ada, three_contacts)
    add_note(mel, "ann@x.com")
    b = load(ada, "email,company\ncy@x.com,Cog")
    seen = ["/contacts", "/imports"].map(path => mel.get(path).body)
    whole = preview(mel, a)
    expect ["/contacts", "/imports"].map(path => mel.get(path).body) == seen

    expect column(whole, "email") == [`"ann@x.com"`, `"bo@x.com"`, `"cy@x.com"`]
    expect column(whole, "outcome") == [`"kept"`, `"removed"`, `"kept"`]
    expect column(whole, "kept_because") == [`["has_notes"]`, `[]`, `["in_other_import"]`]
    expect whole.json_at("items.0.changes")
      == `[{"field":"first_name","from":"Ann","to":null},{"field":"company","from":"Acme","to":null}]`
    expect whole.json_at("items.2.changes") == `[{"field":"first_name","from":"Cy","to":null}]`
    cog = `[{"field":"company","value":"Cog","source":{"import":"ID"}}]`.replace("ID", b)
    expect column(whole, "still_shown") == ["[]", "[]", cog]
    expect column(whole, "adopted") == ["[]", "[]", "[]"]
    expect whole.json_at("counts") == `{"removed":1,"kept":2,"reverted":0,"unchanged":0}`
    expect whole.json_at("held_by") == `[{"source":{"import":"ID"},"values":1}]`.replace("ID", b)

    first = preview(mel, a, "outcome=kept&limit=1")
    second = preview(mel, a, "outcome=kept&limit=1&from={first.text_at("next")}")
    expect first.json_at("items") == "[{whole.json_at("items.0")}]"
    expect second.json_at("items") == "[{whole.json_at("items.2")}]"
    expect second.json_at("next") == "null"
    for name in ["counts", "held_by", "token"] {
      for page in [first, second] { expect page.json_at(name) == whole.json_at(name) }
    }

    expect send_undo(ada, a, whole.text_at("token")).json_at("undo_counts")
      == whole.json_at("counts")
    expect mel.get("/imports/{a}/undo").json_at("items") == whole.json_at("items")
    expect send_undo(ada, b).status() == 200
    expect mel.get("/imports/{a}/undo").json_at("items") == whole.json_at("items")
  })
}

test "whoever holds the most values is first, and ties are in order of id" {
  with_server(() => {
    ada = logged_in("owner")
    id = load(ada, leads(["ann@x.com,Acme,1", "bo@x.com,Bolt,2", "cy@x.com,Cog,3"]))
    early = load(ada, leads(["bo@x.com,Bolt,"]))
    mel = hire("mel")
    _ = set_field(mel, contact(mel, "ann@x.com").text_at("id"), "phone", "1")
    late = load(ada, leads(["ann@x.com,Acme,"]))
    most = load(ada, leads(["cy@x.com,Cog,3"]))
    expect holders(preview(mel, id)) == [
      (Source.by_import(most), 2),
      (Source.by_import(early), 1),
      (Source.by_import(late), 1),
      (Source.by_member(member_id(mel, "mel")), 1),  // A member's id begins with "m".
    ]
  })
}

test "a token is spoiled by a change to a line, but not by other work or a restart" {
  with_server(() => {
    (ada, mel) = (logged_in("owner"), hire("mel"))
    a = load(ada, three_contacts)
    stale = preview(ada, a).text_at("token")
    add_note(mel, "bo@x.com")
    seen = ["/contacts", "/imports"].map(path => mel.get(path).body)
    expect refusal(send_undo(ada, a, stale)) == "409 stale_preview"
    expect ["/contacts", "/imports"].map(path => mel.get(path).body) == seen

    token = preview(ada, a).text_at("token")
    add_note(mel, "bo@x.com")
    expect add_contact(mel, "di@x.com").status() == 201
    kill()
    start([])
    expect refusal(send_undo(ada, a, token, ["company"])) == "409 stale_preview"
    expect send_undo(ada, a, token).json_at("undo_counts")
      == `{"removed":2,"kept":1,"reverted":0,"unchanged":0}`
  })
}

test "a token is spoiled when all that changes is a line's address, or who holds one of its values" {
  with_server(() => {
    (ada, mel) = (logged_in("owner"), hire("mel"))
    a = load(ada, three_contacts)
    cy = contact(ada, "cy@x.com").text_at("id")
    _ = set_field(ada, cy, "company", "Cog")
    token = preview(ada, a, "outcome=removed&limit=1").text_at("token")
    (field, value) = each(("email", "cy@y.com"), ("company", "Cog"))
    _ = set_field(mel, cy, field, value)
    expect refusal(send_undo(ada, a, token)) == "409 stale_preview"
  })
}

test "a token is no good for another import, even one with the same lines, or with none" {
  with_server(() => {
    ada = logged_in("owner")
    _ = add_contact(ada, "ann@x.com")
    row = each("ann@x.com,,", "nobody,,")
    (first, second) = (load(ada, leads([row])), load(ada, leads([row])))
    listed = preview(ada, first)
    expect preview(ada, second).json_at("items") == listed.json_at("items")
    expect refusal(send_undo(ada, second, listed.text_at("token"))) == "409 stale_preview"
    expect send_undo(ada, first, listed.text_at("token")).status() == 200
  })
}

test "a preview has the undo's refusals, which come before a token's" {
  with_server(() => {
    (ada, mel) = (logged_in("owner"), hire("mel"))
    a = prepare(ada, three_contacts)
    expect preview(ada, "nothing").status() == 404
    expect send_undo(ada, "nothing", "x").status() == 404
    expect refusal(preview(ada, a)) == "409 not_committed"
    expect refusal(send_undo(ada, a, "x")) == "409 not_committed"
    expect refusal(preview(ada, a, "adopt=city")) == "409 not_committed"
    expect refusal(send_undo(ada, a, adopt: ["city"])) == "409 not_committed"

    _ = send_commit(ada, a)
    for name in ["email", "city", "phone,email", "phone,"] {
      expect preview(ada, a, "adopt={name}").status() == 400
      expect send_undo(ada, a, adopt: name.split(',').map(part => copy part)).status() == 400
    }

    token = preview(mel, a).text_at("token")
    expect send_undo(mel, a, token).status() == 403
    expect refusal(send_undo(ada, a, "x")) == "409 stale_preview"
    expect send_undo(ada, a).int_at("undo_counts.removed") == 3
    expect refusal(preview(ada, a)) == "409 already_undone"
    expect refusal(send_undo(ada, a, token)) == "409 already_undone"
  })
}

test "a token is good with any list of fields that gives the same lines" {
  with_server(() => {
    ada = logged_in("owner")
    a = load(ada, three_contacts)
    add_note(ada, "ann@x.com")
    for query in ["adopt=", "adopt=phone"] {
      expect preview(ada, a, query).body == preview(ada, a).body
    }

    both = preview(ada, a, "adopt=first_name,company")
    for query in ["adopt=company,first_name,company", "adopt=company&adopt=first_name"] {
      expect preview(ada, a, query).body == both.body
    }

    token = both.text_at("token")
    expect refusal(send_undo(ada, a, token)) == "409 stale_preview"
    expect send_undo(ada, a, token, ["phone", "company", "first_name", "company"]).status() == 200
    ann = contact(ada, "ann@x.com").text_at("id")
    expect column(field_history(ada, ann, "company"), "value") == [`"Acme"`]
  })
}
