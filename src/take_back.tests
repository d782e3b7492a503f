import server/scenarios { TestClient, anonymous, kill, start }
import ./scenes {
  column, contact, field_history, field_names, hire, load, logged_in, member_id, next_minute,
  prepare, preview, refusal, send_commit, send_take_back, send_undo, set_field, shown,
  three_contacts, with_server,
}

with scenarios

// Ada is the owner and Mel a member. Also returns the id of an import of three contacts, which
// Ada committed a minute ago.
fn set_up() -> (TestClient, TestClient, Text) {
  (ada, mel) = (logged_in("owner"), hire("mel"))
  a = load(ada, three_contacts)
  _ = next_minute()
  (ada, mel, a)
}

test "an imported value gets its origin back, and its contact counts as untouched" {
  with_server(() => {
    (ada, mel, a) = set_up()
    imported = contact(mel, "ann@x.com")
    ann = imported.text_at("id")
    expect set_field(mel, ann, "company", "Oops").status() == 200
    reply = send_take_back(mel, ann, "company")
    expect reply.status() == 200 and reply.body == imported.body
    expect reply.text_at("fields.company.value") == "Acme"
    expect reply.text_at("fields.company.source.import") == a
    expect reply.text_at("fields.company.written_at")
      == mel.get("/imports/{a}").text_at("committed.at")

    entries = "[{reply.json_at("fields.company")}]"
    expect field_history(mel, ann, "company").json_at("items") == entries
    kill()
    start([])
    expect field_history(mel, ann, "company").json_at("items") == entries
    expect refusal(send_take_back(mel, ann, "company")) == "409 not_your_edit"
    expect send_undo(ada, a).int_at("undo_counts.removed") == 3
  })
}

test "each request takes back one edit, unless it repeats an idempotency key" {
  with_server(() => {
    (_, mel, _) = set_up()
    ann = contact(mel, "ann@x.com").text_at("id")
    first = set_field(mel, ann, "company", "One")
    expect first.text_at("fields.company.source.member") == member_id(mel, "mel")
    _ = next_minute()
    expect mel.patch("/contacts/{ann}", `{"fields":{"company":null}}`).status() == 200

    for _ in 0..2 {
      reply = send_take_back(mel.with_header("idempotency-key", "k"), ann, "company")
      expect reply.status() == 200 and reply.body == first.body
      expect shown(mel, "ann@x.com", "company") == "One"
    }

    expect send_take_back(mel, ann, "company").text_at("fields.company.value") == "Acme"
  })
}

test "an edit's other fields stay, and so does a contact that's left with only its address" {
  with_server(() => {
    (ada, mel, a) = set_up()
    bo = contact(mel, "bo@x.com").text_at("id")
    expect mel.patch("/contacts/{bo}", `{"fields":{"first_name":"Bob","phone":"555"}}`).status()
      == 200
    reply = send_take_back(mel, bo, "phone")
    expect field_names(reply) == ["email", "first_name", "company"]
    expect field_history(mel, bo, "phone").json_at("items") == "[]"
    expect reply.text_at("fields.first_name.value") == "Bob"
    expect reply.text_at("fields.first_name.source.member") == member_id(mel, "mel")

    expect send_undo(ada, a).int_at("undo_counts.removed") == 2
    kept = mel.get("/imports/{a}/undo?outcome=kept")
    expect column(kept, "email") == [`"bo@x.com"`]
      and column(kept, "kept_because") == [`["edited"]`]
    expect send_take_back(mel, bo, "first_name").status() == 200
    expect field_names(contact(mel, "bo@x.com")) == ["email"]

    // Nothing relies on Bo now.
    expect send_undo(ada, load(ada, "email\nbo@x.com")).int_at("undo_counts.removed") == 1
  })
}

test "an edit that repeats the address still keeps its contact once the rest is taken back" {
  with_server(() => {
    (ada, mel) = (logged_in("owner"), hire("mel"))
    id = load(ada, "email,company\nann@x.com,Acme")
    ann = contact(mel, "ann@x.com").text_at("id")
    form = `{"fields":{"email":"ann@x.com","company":"Oops"}}`
    expect mel.patch("/contacts/{ann}", form).status() == 200
    expect send_take_back(mel, ann, "company").status() == 200
    expect send_undo(ada, id).status() == 200

    report = mel.get("/imports/{id}/undo")
    expect column(report, "outcome") == [`"kept"`]
    expect column(report, "kept_because") == [`["edited"]`]
    left = contact(mel, "ann@x.com")
    expect field_names(left) == ["email"]
    expect left.text_at("fields.email.source.member") == member_id(mel, "mel")
  })
}

test "nobody takes back another's edit, or their own while an import covers it" {
  with_server(() => {
    (ada, mel, a) = set_up()
    cy = contact(mel, "cy@x.com").text_at("id")
    expect set_field(mel, cy, "company", "Oops").status() == 200
    for other in [ada, hire("al", "administrator"), hire("max")] {
      expect refusal(send_take_back(other, cy, "company")) == "409 not_your_edit"
    }

    b = load(ada, "email,company\ncy@x.com,Gear")
    for sender in [mel, ada] {
      expect refusal(send_take_back(sender, cy, "company")) == "409 not_your_edit"
    }

    expect column(field_history(mel, cy, "company"), "value") == [`"Gear"`, `"Oops"`, `"Cog"`]
    expect send_undo(ada, b).status() == 200
    reply = send_take_back(mel, cy, "company")
    expect reply.status() == 200 and reply.text_at("fields.company.value") == "Cog"
    expect reply.text_at("fields.company.source.import") == a
  })
}

test "a value that a contact was created with can be taken back, but not its address" {
  with_server(() => {
    (_, mel, _) = set_up()
    di = mel.post("/contacts", `{"fields":{"email":"di@x.com","company":"Dot"}}`).text_at("id")
    for field in ["email", "city"] {
      expect send_take_back(mel, di, field).status() == 400
      expect send_take_back(mel, "nobody", field).status() == 400
    }

    expect refusal(send_take_back(mel, di, "phone")) == "409 not_your_edit"
    expect send_take_back(anonymous(), di, "company").status() == 401
    expect send_take_back(mel, di, "company").status() == 200
    expect field_names(contact(mel, "di@x.com")) == ["email"]
    expect send_take_back(mel, "nobody", "company").status() == 404
    expect send_take_back(anonymous(), "nobody", "company").status() == 401
  })
}

test "taking back an edit spoils a dry run and a preview that relied on it" {
  with_server(() => {
    (ada, mel, a) = set_up()
    ann = contact(mel, "ann@x.com").text_at("id")
    expect set_field(mel, ann, "company", "Oops").status() == 200
    draft = prepare(ada, "email,company\nann@x.com,Gear")
    token = preview(ada, a).text_at("token")
    expect send_take_back(mel, ann, "company").status() == 200
    expect refusal(send_commit(ada, draft)) == "409 stale_dry_run"
    expect refusal(send_undo(ada, a, token)) == "409 stale_preview"
  })
}
