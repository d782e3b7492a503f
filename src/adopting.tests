import server/scenarios { kill, start }
import ./direct
import ./scenes {
  add_note, column, contact, contact_count, field_history, field_names, hire, holders, leads, load,
  logged_in, member_id, next_minute, preview, refusal, send_take_back, send_undo, set_field, shown,
  three_contacts, with_server,
}
import ./state { Source }
import ./take_back
import ./undo

with scenarios

test "an adopted value is an edit by whoever undoes, and keeps its contact through later undos" {
  with_server(() => {
    (ada, al, mel) = (logged_in("owner"), hire("al", "administrator"), hire("mel"))
    a = load(ada, three_contacts)
    add_note(mel, "ann@x.com")
    b = load(ada, "email,company\ncy@x.com,Cog")
    listed = preview(mel, a, "adopt=first_name")
    _ = next_minute()
    undone = send_undo(al, a, listed.text_at("token"), ["first_name"])
    expect undone.status() == 200

    expect shown(mel, "ann@x.com", "company") is none and contact_count(mel) == 2
    history = field_history(mel, contact(mel, "ann@x.com").text_at("id"), "first_name")
    expect column(history, "value") == [`"Ann"`]
    expect history.text_at("items.0.source.member") == member_id(ada, "al")
    expect history.text_at("items.0.written_at") == undone.text_at("undone.at")

    report = mel.get("/imports/{a}/undo")
    expect report.json_at("items") == listed.json_at("items")
    expect column(report, "adopted")
      == [`[{"field":"first_name","value":"Ann"}]`, `[]`, `[{"field":"first_name","value":"Cy"}]`]

    expect report.json_at("items.0.changes") == `[{"field":"company","from":"Acme","to":null}]`
    expect column(report, "outcome") == [`"kept"`, `"removed"`, `"kept"`]
    expect column(report, "kept_because") == [`["has_notes"]`, `[]`, `["in_other_import"]`]

    expect send_undo(ada, b).int_at("undo_counts.kept") == 1
    expect column(mel.get("/imports/{b}/undo"), "kept_because") == [`["edited"]`]
    expect shown(mel, "cy@x.com", "first_name") == "Cy"
    expect shown(mel, "cy@x.com", "company") is none
  })
}

test "a value is adopted only on a kept contact, and only if it's alone in its field's history" {
  with_server(() => {
    (ada, mel) = (logged_in("owner"), hire("mel"))
    _ = mel.post("/contacts", `{"fields":{"email":"ann@x.com","company":"Old"}}`)
    a = load(ada, three_contacts)
    _ = set_field(mel, contact(mel, "bo@x.com").text_at("id"), "first_name", "")
    _ = set_field(mel, contact(mel, "cy@x.com").text_at("id"), "company", "Cog")
    expect send_undo(ada, a, adopt: ["company", "first_name"]).status() == 200

    report = mel.get("/imports/{a}/undo")
    expect column(report, "outcome") == [`"reverted"`, `"kept"`, `"kept"`]
    expect column(report, "kept_because") == [`[]`, `["edited"]`, `["edited"]`]
    expect column(report, "changes")[1..] == ["[]", "[]"]
    expect column(report, "adopted")
      == [`[]`, `[{"field":"company","value":"Bolt"}]`, `[{"field":"first_name","value":"Cy"}]`]
    cog = `[{"field":"company","value":"Cog","source":{"member":"ID"}}]`
    expect column(report, "still_shown") == ["[]", "[]", cog.replace("ID", member_id(mel, "mel"))]

    people = ["ann@x.com", "bo@x.com", "cy@x.com"]
    expect people.map(email => shown(mel, email, "first_name") else "") == ["", "", "Cy"]
    expect people.map(email => shown(mel, email, "company") else "") == ["Old", "Bolt", "Cog"]
  })
}

test "nothing is adopted from a file that was loaded twice, so undoing both leaves no contact" {
  with_server(() => {
    ada = logged_in("owner")
    ids = [load(ada, three_contacts), load(ada, three_contacts)]
    for i, outcome in ["kept", "unchanged"] {
      listed = preview(ada, ids[i], "adopt=first_name,company")
      expect listed.int_at("counts.{outcome}") == 3
      for name in ["changes", "adopted"] { expect column(listed, name) == ["[]", "[]", "[]"] }
      expect holders(listed) == [(Source.by_import(ids[1 - i]), 6)]
    }

    first = each(0, 1)
    for i in [first, 1 - first] {
      expect send_undo(ada, ids[i], adopt: ["first_name", "company"]).status() == 200
    }

    expect contact_count(ada) == 0
  })
}

test "a report shows the value that was adopted, whatever happens to its field afterwards" {
  with_server(() => {
    ada = logged_in("owner")
    id = load(ada, leads(["ann@x.com,Acme,1"]))
    add_note(ada, "ann@x.com")
    _ = send_undo(ada, id, adopt: ["company", "phone"])

    _ = set_field(ada, contact(ada, "ann@x.com").text_at("id"), "phone", "")
    _ = send_undo(ada, load(ada, leads(["ann@x.com,Bolt,2"])))
    _ = load(ada, leads(["ann@x.com,Cog,"]))
    expect column(ada.get("/imports/{id}/undo"), "adopted")
      == [`[{"field":"company","value":"Acme"},{"field":"phone","value":"1"}]`]
  })
}

test "an adopted value can be taken back, and each report still shows what it adopted" {
  with_server(() => {
    (ada, mel) = (logged_in("owner"), hire("mel"))
    a = load(ada, three_contacts)
    _ = next_minute()
    add_note(mel, "ann@x.com")
    ann = contact(mel, "ann@x.com").text_at("id")
    var reports = Map<Text, Text>()
    for company in ["Acme", "Gear", "Hub"] {
      id = if company == "Acme" { a } else { load(ada, "email,company\nann@x.com,{company}") }
      expect preview(ada, id, "adopt=company").text_at("items.0.adopted.0.value") == company
      expect send_undo(ada, id, adopt: ["company"]).status() == 200
      reports["/imports/{id}/undo"] = mel.get("/imports/{id}/undo").body

      expect refusal(send_take_back(mel, ann, "company")) == "409 not_your_edit"
      expect set_field(ada, ann, "company", "Oops").status() == 200
      expect send_take_back(ada, ann, "company").text_at("fields.company.value") == company
      expect field_names(send_take_back(ada, ann, "company")) == ["email"]
      for path, body in reports { expect mel.get(path).body == body }
    }

    expect set_field(mel, ann, "company", each("Other", "")).status() == 200
    kill()
    start([])
    for path, body in reports { expect mel.get(path).body == body }
  })
}

test "reports keep their own values even if every undo and edit has the same time" {
  var state = State {}, tx = saved_state.fake_tx("ada", Moment.epoch(), role: 1)
  creator = direct.load(edit state, edit tx, "email,phone\nann@x.com,")
  _ = direct.load(edit state, edit tx, "email,phone\nann@x.com,")
  undo.undo(edit state, tx, creator)
  ann = contacts.find_by_email(state, "ann@x.com") else panic("she was kept")

  var adopted = Map<Text, Text>()
  for phone in ["1", "2", "3"] {
    id = direct.load(edit state, edit tx, "email,phone\nann@x.com,{phone}")
    undo.undo(edit state, tx, id, [:phone])
    adopted[id] = phone
    contacts.update(edit state, tx, ann, Map.of_pairs([(:phone, some("0"))]))
    for _ in 0..2 {
      take_back.take_back(edit state, tx, ann, :phone)
      for undone, value in adopted {
        expect reported_value(state, undone, ann, "phone") == some(value)
      }
    }
  }
}
