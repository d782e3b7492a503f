import json
import server/scenarios { Reply, TestClient, anonymous, kill, start }
import ./imports
import ./scenes {
  add_note, approve_undo, column, contact, file_a, hire, load_file, logged_in, member_id,
  next_minute, prepare_file, preview, refusal, send_commit, send_take_back, send_undo, set_field,
  shown, undo_adopting, with_server,
}
import ./sheet
import ./undo

with scenarios

// Ada is the owner and Mel a member. Also returns the id of file A, which Ada committed a minute
// ago.
fn set_up() -> (TestClient, TestClient, Text) {
  (ada, mel) = (logged_in("owner"), hire("mel"))
  a = load_file(ada, file_a)
  _ = next_minute()
  (ada, mel, a)
}

fn history(by: TestClient, id: Str, field: Str) -> Reply {
  by.get("/contacts/{id}/history/{field}")
}

fn field_names(found: Reply) -> List<Text> {
  json.decode<Map<Text, json.RawJson>>(found.json_at("fields")).keys()
}

test "an imported value gets its origin back, and its contact counts as untouched" {
  with_server(() => {
    (ada, mel, a) = set_up()
    imported = contact(mel, "ann@x.com")
    ann = imported.text_at("id")
    expect set_field(mel, ann, "company", "Oops").status() == 200
    reply = send_take_back(mel, ann, "company")
    expect reply.status() == 200 and reply.body == imported.body
    expect reply.text_at("fields.company.value") == "Acme"
    expect reply.text_at("fields.company.source.import") == a
    expect reply.text_at("fields.company.written_at")
      == mel.get("/imports/{a}").text_at("committed.at")

    entries = "[{reply.json_at("fields.company")}]"
    expect history(mel, ann, "company").json_at("items") == entries
    kill()
    start([])
    expect history(mel, ann, "company").json_at("items") == entries
    expect refusal(send_take_back(mel, ann, "company")) == "409 not_your_edit"
    expect send_undo(ada, a).int_at("undo_counts.removed") == 3
  })
}

test "each request takes back one edit, unless it repeats an idempotency key" {
  with_server(() => {
    (_, mel, _) = set_up()
    ann = contact(mel, "ann@x.com").text_at("id")
    first = set_field(mel, ann, "company", "One")
    expect first.text_at("fields.company.source.member") == member_id("mel")
    _ = next_minute()
    expect mel.patch("/contacts/{ann}", `{"fields":{"company":null}}`).status() == 200

    for _ in 0..2 {
      reply = send_take_back(mel.with_header("idempotency-key", "k"), ann, "company")
      expect reply.status() == 200 and reply.body == first.body
      expect shown(mel, "ann@x.com", "company") == "One"
    }

    expect send_take_back(mel, ann, "company").text_at("fields.company.value") == "Acme"
  })
}

test "an edit's other fields stay, and so does a contact that's left with only its address" {
  with_server(() => {
    (ada, mel, a) = set_up()
    bo = contact(mel, "bo@x.com").text_at("id")
    expect mel.patch("/contacts/{bo}", `{"fields":{"first_name":"Bob","phone":"555"}}`).status()
      == 200
    reply = send_take_back(mel, bo, "phone")
    expect field_names(reply) == ["email", "first_name", "company"]
    expect history(mel, bo, "phone").json_at("items") == "[]"
    expect reply.text_at("fields.first_name.value") == "Bob"
    expect reply.text_at("fields.first_name.source.member") == member_id("mel")

    expect send_undo(ada, a).int_at("undo_counts.removed") == 2
    kept = mel.get("/imports/{a}/undo?outcome=kept")
    expect column(kept, "email") == [`"bo@x.com"`]
      and column(kept, "kept_because") == [`["edited"]`]
    expect send_take_back(mel, bo, "first_name").status() == 200
    expect field_names(contact(mel, "bo@x.com")) == ["email"]

    // Nothing relies on Bo now.
    expect send_undo(ada, load_file(ada, "email\nbo@x.com")).int_at("undo_counts.removed") == 1
  })
}

test "an edit that repeats the address still keeps its contact once the rest is taken back" {
  with_server(() => {
    (ada, mel) = (logged_in("owner"), hire("mel"))
    id = load_file(ada, "email,company\nann@x.com,Acme")
    ann = contact(mel, "ann@x.com").text_at("id")
    form = `{"fields":{"email":"ann@x.com","company":"Oops"}}`
    expect mel.patch("/contacts/{ann}", form).status() == 200
    expect send_take_back(mel, ann, "company").status() == 200
    expect send_undo(ada, id).status() == 200

    report = mel.get("/imports/{id}/undo")
    expect column(report, "outcome") == [`"kept"`]
    expect column(report, "kept_because") == [`["edited"]`]
    left = contact(mel, "ann@x.com")
    expect field_names(left) == ["email"]
    expect left.text_at("fields.email.source.member") == member_id("mel")
  })
}

test "nobody takes back another's edit, or their own while an import covers it" {
  with_server(() => {
    (ada, mel, a) = set_up()
    cy = contact(mel, "cy@x.com").text_at("id")
    expect set_field(mel, cy, "company", "Oops").status() == 200
    for other in [ada, hire("al", "administrator"), hire("max")] {
      expect refusal(send_take_back(other, cy, "company")) == "409 not_your_edit"
    }

    b = load_file(ada, "email,company\ncy@x.com,Gear")
    for sender in [mel, ada] {
      expect refusal(send_take_back(sender, cy, "company")) == "409 not_your_edit"
    }

    expect column(history(mel, cy, "company"), "value") == [`"Gear"`, `"Oops"`, `"Cog"`]
    expect send_undo(ada, b).status() == 200
    reply = send_take_back(mel, cy, "company")
    expect reply.status() == 200 and reply.text_at("fields.company.value") == "Cog"
    expect reply.text_at("fields.company.source.import") == a
  })
}

test "a value that a contact was created with can be taken back, but not its address" {
  with_server(() => {
    (_, mel, _) = set_up()
    di = mel.post("/contacts", `{"fields":{"email":"di@x.com","company":"Dot"}}`).text_at("id")
    for field in ["email", "city"] {
      expect send_take_back(mel, di, field).status() == 400
      expect send_take_back(mel, "nobody", field).status() == 400
    }

    expect refusal(send_take_back(mel, di, "phone")) == "409 not_your_edit"
    expect send_take_back(anonymous(), di, "company").status() == 401
    expect send_take_back(mel, di, "company").status() == 200
    expect field_names(contact(mel, "di@x.com")) == ["email"]
    expect send_take_back(mel, "nobody", "company").status() == 404
    expect send_take_back(anonymous(), "nobody", "company").status() == 401
  })
}

test "taking back an edit spoils a dry run and a preview that relied on it" {
  with_server(() => {
    (ada, mel, a) = set_up()
    ann = contact(mel, "ann@x.com").text_at("id")
    expect set_field(mel, ann, "company", "Oops").status() == 200
    draft = prepare_file(ada, "email,company\nann@x.com,Gear")
    token = preview(ada, a).text_at("token")
    expect send_take_back(mel, ann, "company").status() == 200
    expect refusal(send_commit(ada, draft)) == "409 stale_dry_run"
    expect refusal(approve_undo(ada, a, token)) == "409 stale_preview"
  })
}

test "reports keep their own values even if every undo and edit has the same time" {
  var state = State {}, tx = saved_state.fake_tx("ada", Moment.epoch(), role: 1)
  creator = commit_row(edit state, edit tx, "ann@x.com,")
  _ = commit_row(edit state, edit tx, "ann@x.com,")
  undo.undo(edit state, tx, creator)
  ann = contacts.find_by_email(state, "ann@x.com") else panic("she was kept")

  var adopted = Map<Text, Text>()
  for phone in ["1", "2", "3"] {
    id = commit_row(edit state, edit tx, "ann@x.com,{phone}")
    undo.undo(edit state, tx, id, [:phone])
    adopted[id] = phone
    contacts.update(edit state, tx, ann, Map.of_pairs([(:phone, some("0"))]))
    for _ in 0..2 {
      take_back(edit state, tx, ann, :phone)
      for undone, value in adopted {
        expect undo_report.adopted_value(state, undone, ann, "phone") == some(value)
      }
    }
  }
}

// Commits one row of an address and a phone number, with no server. Returns the import's id.
fn commit_row(edit state: State, edit tx: Tx, row: Str) -> Text {
  file = "Email,Tel\n{row}"
  id = imports.upload(edit state, edit tx, "", file, sheet.outline(file))
  imports.map_columns(edit state, tx, id, Map<Field, Text>.of_pairs([
    (:email, "Email"),
    (:phone, "Tel"),
  ]))
  imports.finish_dry_run(edit state, id)
  imports.commit(edit state, edit tx, id, 1)
  id
}

test "an adopted value can be taken back, and each report still shows what it adopted" {
  with_server(() => {
    (ada, mel, a) = set_up()
    add_note(mel, "ann@x.com")
    ann = contact(mel, "ann@x.com").text_at("id")
    var reports = Map<Text, Text>()
    for company in ["Acme", "Gear", "Hub"] {
      id = if company == "Acme" { a } else { load_file(ada, "email,company\nann@x.com,{company}") }
      expect preview(ada, id, "adopt=company").text_at("items.0.adopted.0.value") == company
      expect undo_adopting(ada, id, ["company"]).status() == 200
      reports["/imports/{id}/undo"] = mel.get("/imports/{id}/undo").body

      expect refusal(send_take_back(mel, ann, "company")) == "409 not_your_edit"
      expect set_field(ada, ann, "company", "Oops").status() == 200
      expect send_take_back(ada, ann, "company").text_at("fields.company.value") == company
      expect field_names(send_take_back(ada, ann, "company")) == ["email"]
      for path, body in reports { expect mel.get(path).body == body }
    }

    expect set_field(mel, ann, "company", each("Other", "")).status() == 200
    kill()
    start([])
    for path, body in reports { expect mel.get(path).body == body }
  })
}
