import json
import server/scenarios { TestClient, anonymous, kill, start, wait }
import ./scenes {
  add_contact, field_history, hire, leads, logged_in, member_id, minute_of, prepare, refusal,
  send_commit, send_note, send_undo, set_field, with_server,
}

with scenarios

test "an address belongs to one contact, however it's typed, even after a crash" {
  with_server(() => {
    owner = logged_in("owner")
    expect add_contact(anonymous(), "ann@x.com").status() == 401
    expect add_contact(owner, "ann").status() == 400
    expect add_contact(owner, " Ann@X.com").text_at("fields.email.value") == "ann@x.com"

    kill()
    start([])
    expect refusal(add_contact(owner, "ANN@x.com")) == "409 email_taken"
    bo = add_contact(owner, "bo@x.com").text_at("id")
    expect refusal(set_field(owner, bo, "email", "ann@x.com")) == "409 email_taken"
    expect set_field(owner, bo, "email", "bo@x.com").status() == 200
    expect set_field(owner, bo, "email", "bo@y.com").status() == 200
    expect add_contact(owner, "bo@x.com").status() == 201
  })
}

test "each field names the member who wrote it last" {
  with_server(() => {
    (owner, mel) = (logged_in("owner"), hire("mel"))
    id = owner.post("/contacts", `{"fields":{"email":"ann@x.com","company":"Acme","phone":"1"}}`)
      .text_at("id")
    expect mel.patch("/contacts/{id}", `{"fields":{"company":"Bolt","phone":null}}`).status() == 200

    ann = owner.get("/contacts/{id}")
    expect ann.text_at("fields.email.source.member") == member_id(mel, "owner")
    expect ann.text_at("fields.company.value") == "Bolt"
    expect ann.text_at("fields.company.source.member") == member_id(mel, "mel")
    expect ann.json_at("fields.phone.value") == "null"
  })
}

test "a bad edit is refused, and changes nothing" {
  with_server(() => {
    owner = logged_in("owner")
    ann = add_contact(owner, "ann@x.com")
    id = ann.text_at("id")
    expect owner.post("/contacts", `{"fields":{"company":"Acme"}}`).text_at("field")
      == "fields.email"
    expect set_field(owner, id, "email", "").text_at("field") == "fields.email"
    expect set_field(owner, id, "company", "a\nb").text_at("field") == "fields.company"
    expect set_field(owner, id, "shoe_size", "9").status() == 400
    expect owner.patch("/contacts/{id}", `{"fields":{}}`).status() == 400
    expect set_field(owner, "nobody", "company", "Acme").status() == 404
    expect owner.get("/contacts/{id}").body == ann.body
  })
}

test "contacts are listed by address, a page at a time" {
  with_server(() => {
    owner = logged_in("owner")
    for name in ["cy", "bo", "ann", "bob"] { _ = add_contact(owner, "{name}@x.com") }
    first = owner.get("/contacts?limit=3")
    expect first.text_at("items.0.fields.email.value") == "ann@x.com"
    last = owner.get("/contacts?limit=3&from={first.text_at("next")}")
    expect last.text_at("items.0.fields.email.value") == "cy@x.com"
    expect last.json_at("next") == "null"
    expect owner.get("/contacts?email=BO").int_at("items.size") == 2
    expect owner.get("/contacts?email={"a".repeat(20_000)}").int_at("items.size") == 0
  })
}

test "a field's history has the values beneath the one that it shows" {
  with_server(() => {
    owner = logged_in("owner")
    id = add_contact(owner, "ann@x.com").text_at("id")
    for company in ["Acme", "Bolt"] { _ = set_field(owner, id, "company", company) }
    layers = field_history(owner, id, "company")
    expect layers.int_at("items.size") == 2
    expect layers.text_at("items.0.value") == "Bolt" and layers.text_at("items.1.value") == "Acme"
    expect field_history(owner, id, "shoe_size").status() == 404
    expect field_history(owner, "nobody", "company").status() == 404
  })
}

fn dated_companies(by: TestClient, id: Str) -> List<Text> {
  history = json.parse(field_history(by, id, "company").body)
  history.at("items").items().list().map(item => {
    "{item.at("value").text()} at {minute_of(item.at("written_at").text())}"
  })
}

// A scene begins just after 09:00.
test "a value is dated by its edit or its import's commit, and an undo leaves the other dates" {
  with_server(() => {
    owner = logged_in("owner")
    ann = owner.post("/contacts", `{"fields":{"email":"ann@x.com","company":"Acme"}}`).text_at("id")
    wait(1m)
    id = prepare(owner, leads(["ann@x.com,Bolt,"]))
    wait(1m)
    expect send_commit(owner, id).status() == 200
    wait(1m)
    expect set_field(owner, ann, "company", "Cog").status() == 200
    expect dated_companies(owner, ann)
      == ["Cog at 2027-03-01T09:03", "Bolt at 2027-03-01T09:02", "Acme at 2027-03-01T09:00"]

    wait(1m)
    expect send_undo(owner, id).status() == 200
    expect dated_companies(owner, ann) == ["Cog at 2027-03-01T09:03", "Acme at 2027-03-01T09:00"]
  })
}

test "a contact's notes are listed in the order that they were written" {
  with_server(() => {
    owner = logged_in("owner")
    ids = ["ann@x.com", "bo@x.com"].map(email => add_contact(owner, email).text_at("id"))
    expect send_note(owner, ids[0], "Called").status() == 201
    expect send_note(owner, ids[0], "Met").status() == 201
    expect send_note(owner, ids[0], " ").status() == 400
    expect send_note(owner, "nobody", "Met").status() == 404
    expect owner.get("/contacts/{ids[0]}/notes").text_at("items.1.text") == "Met"
    expect owner.get("/contacts/{ids[1]}/notes").int_at("items.size") == 0
  })
}

test "a note's limit is 4,000 bytes, and not 4,000 letters" {
  with_server(() => {
    mel = hire("mel")
    (id, longest) = (add_contact(mel, "ann@x.com").text_at("id"), "é".repeat(2_000))
    expect send_note(mel, id, longest).status() == 201
    expect send_note(mel, id, longest + "a").status() == 400
  })
}
