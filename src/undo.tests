import server/scenarios { day, kill, start, wait }
import ./scenes {
  add_contact, add_note, contact, contact_count, hire, leads, load, logged_in, prepare, refusal,
  send_commit, send_undo, set_field, shown, with_server,
}

with scenarios

test "months later, an undo uncovers the values beneath and keeps the edits above" {
  with_server(() => {
    var owner = logged_in("owner")
    good = load(owner, leads(["ann@x.com,Acme,1"]))
    bad = load(owner, leads(["ann@x.com,Wrong,0", "bo@x.com,Wrong,0"]))
    _ = set_field(owner, contact(owner, "ann@x.com").text_at("id"), "phone", "2")

    kill()
    wait(day * 100)
    start([])
    owner = logged_in("owner")
    expect send_undo(owner, bad).text_at("status") == "undone"
    expect contact_count(owner) == 1
    expect shown(owner, "ann@x.com", "company") == "Acme"
    expect contact(owner, "ann@x.com").text_at("fields.company.source.import") == good
    expect shown(owner, "ann@x.com", "phone") == "2"
  })
}

test "only an administrator undoes an import, once, after it's committed" {
  with_server(() => {
    (ada, mel) = (hire("ada", "administrator"), hire("mel"))
    id = prepare(mel, leads(["ann@x.com,Acme,1"]))
    expect refusal(send_undo(ada, id)) == "409 not_committed"
    _ = send_commit(ada, id)
    expect send_undo(mel, id).status() == 403
    expect send_undo(ada, id).status() == 200
    expect refusal(send_undo(ada, id)) == "409 already_undone"
    expect refusal(send_commit(ada, id)) == "409 already_committed"
  })
}

test "a value that a person or a later import repeated outlasts the import that first wrote it" {
  with_server(() => {
    owner = logged_in("owner")
    first = load(owner, leads(["ann@x.com,Acme,1", "bo@x.com,Bolt,2"]))
    _ = load(owner, leads(["ann@x.com,Acme,"]))
    _ = set_field(owner, contact(owner, "bo@x.com").text_at("id"), "phone", "2")
    _ = send_undo(owner, first)
    expect shown(owner, "ann@x.com", "company") == "Acme"
      and shown(owner, "ann@x.com", "phone") is none
    expect shown(owner, "bo@x.com", "company") is none and shown(owner, "bo@x.com", "phone") == "2"
  })
}

test "a field that a person cleared stays clear" {
  with_server(() => {
    owner = logged_in("owner")
    _ = load(owner, leads(["ann@x.com,Acme,1"]))
    bad = load(owner, leads(["ann@x.com,Wrong,1"]))
    _ = set_field(owner, contact(owner, "ann@x.com").text_at("id"), "company", "")
    _ = send_undo(owner, bad)
    expect shown(owner, "ann@x.com", "company") is none
  })
}

test "a note keeps its contact, who is still known by the import's address" {
  with_server(() => {
    owner = logged_in("owner")
    id = load(owner, leads(["ann@x.com,Acme,1"]))
    ann = contact(owner, "ann@x.com").text_at("id")
    add_note(owner, "ann@x.com")
    _ = send_undo(owner, id)
    expect shown(owner, "ann@x.com", "email") == "ann@x.com"
      and shown(owner, "ann@x.com", "company") is none
    expect owner.get("/contacts/{ann}").text_at("fields.email.source.import") == id
  })
}

test "a file that was loaded twice is gone once both imports are undone, in either order" {
  with_server(() => {
    owner = logged_in("owner")
    ids = [load(owner, leads(["ann@x.com,Acme,1"])), load(owner, leads(["ann@x.com,Acme,1"]))]
    first = each(0, 1)
    _ = send_undo(owner, ids[first])
    expect shown(owner, "ann@x.com", "company") == "Acme"
    _ = send_undo(owner, ids[1 - first])
    expect contact_count(owner) == 0
  })
}

test "an undo follows a contact whose address changed, and spares the new holder of the old one" {
  with_server(() => {
    owner = logged_in("owner")
    id = load(owner, leads(["ann@x.com,Acme,1"]))
    _ = set_field(owner, contact(owner, "ann@x.com").text_at("id"), "email", "ann@y.com")
    _ = set_field(owner, add_contact(owner, "ann@x.com").text_at("id"), "company", "Acme")
    _ = send_undo(owner, id)
    expect shown(owner, "ann@y.com", "company") is none
    expect shown(owner, "ann@x.com", "company") == "Acme"
  })
}

test "a contact that only a note keeps can be imported into, readdressed and found again" {
  with_server(() => {
    owner = logged_in("owner")
    first = load(owner, leads(["ann@x.com,Acme,1"]))
    ann = contact(owner, "ann@x.com").text_at("id")
    add_note(owner, "ann@x.com")
    _ = send_undo(owner, first)
    kept = contact(owner, "ann@x.com").body

    _ = send_undo(owner, load(owner, leads(["ann@x.com,Bolt,2"])))
    expect contact(owner, "ann@x.com").body == kept

    before_move = load(owner, leads(["ann@x.com,Core,3"]))
    _ = set_field(owner, ann, "email", "ann@y.com")
    for id in [load(owner, leads(["ann@y.com,Dart,4"])), before_move] {
      _ = send_undo(owner, id)
      expect contact_count(owner) == 1 and shown(owner, "ann@y.com", "email") == "ann@y.com"
    }
  })
}
