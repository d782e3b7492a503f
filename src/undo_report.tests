import server/scenarios
import ./scenes {
  add_note, contact, leads, load, logged_in, preview, refusal, send_undo, set_field, with_server,
}

with scenarios

test "an undo reports the contacts that had to stay, and why" {
  with_server(() => {
    owner = logged_in("owner")
    _ = load(owner, leads(["a@x.com,Acme,", "b@x.com,Bolt,"]))
    id = load(owner, leads([
      "a@x.com,Wrong,", "b@x.com,Bolt,", "c@x.com,,", "d@x.com,,", "e@x.com,,", "f@x.com,,",
    ]))
    _ = set_field(owner, contact(owner, "d@x.com").text_at("id"), "phone", "1")
    add_note(owner, "e@x.com")
    _ = load(owner, leads(["d@x.com,,", "f@x.com,,"]))
    expect refusal(owner.get("/imports/{id}/undo")) == "409 not_undone"

    expect send_undo(owner, id).json_at("undo_counts")
      == `{"removed":1,"kept":3,"reverted":1,"unchanged":1}`
    kept = owner.get("/imports/{id}/undo?outcome=kept")
    expect [0, 1, 2].map(
      i => kept.text_at("items.{i}.email") + kept.json_at("items.{i}.kept_because")
    )
      == [
        `d@x.com["edited","in_other_import"]`,
        `e@x.com["has_notes"]`,
        `f@x.com["in_other_import"]`,
      ]

    expect owner.get("/imports/{id}/undo?outcome=removed").text_at("items.0.email") == "c@x.com"
    reverted = owner.get("/imports/{id}/undo?outcome=reverted")
    expect reverted.json_at("items.0.changes") == `[{"field":"company","from":"Wrong","to":"Acme"}]`
  })
}

test "an undo reports its values that are still shown, whether they were repeated earlier or later" {
  with_server(() => {
    owner = logged_in("owner")
    earlier = load(owner, leads(["ann@x.com,Acme,1"]))
    id = load(owner, leads(["ann@x.com,Acme,1", "bo@x.com,Bolt,2"]))
    later = load(owner, leads(["ann@x.com,,9", "bo@x.com,,2"]))
    _ = send_undo(owner, id)

    // Ann's earlier phone number is the same too, but it's covered.
    report = owner.get("/imports/{id}/undo")
    expect report.json_at("items.0.still_shown")
      == `[{"field":"company","value":"Acme","source":{"import":"ID"}}]`.replace("ID", earlier)
    expect report.json_at("items.1.still_shown")
      == `[{"field":"phone","value":"2","source":{"import":"ID"}}]`.replace("ID", later)
  })
}

test "a line's three lists order their fields alike" {
  with_server(() => {
    ada = logged_in("owner")
    names = "phone,company,last_name,job_title,first_name"
    file = "email,{names}\nann@x.com,1,2,3,4,5"
    id = load(ada, file)
    add_note(ada, "ann@x.com")
    (plain, adopting) = (preview(ada, id), preview(ada, id, "adopt={names}"))
    _ = load(ada, file)
    repeated = preview(ada, id)
    for (listed, list) in [(plain, "changes"), (adopting, "adopted"), (repeated, "still_shown")] {
      expect List.filled_by(5, i => listed.text_at("items.0.{list}.{i}.field"))
        == ["first_name", "last_name", "company", "job_title", "phone"]
    }
  })
}
