// A commit is refused if it wouldn't do what the approved dry run listed.
import server/scenarios
import ./scenes {
  add_contact, await_dry_run, contact, contact_count, hire, leads, load, make_dry_run, prepare,
  refusal, send_commit, send_undo, set_field, shown, with_server,
}

with scenarios

test "a mapping that was changed after the administrator's review isn't committed" {
  with_server(() => {
    (ada, mel) = (hire("ada", "administrator"), hire("mel"))
    id = prepare(mel, leads(["ann@x.com,Acme,1"]))
    _ = mel.put("/imports/{id}/mapping", `{"columns":{"email":"Email","company":"Tel"}}`)
    _ = await_dry_run(mel, id)
    expect refusal(send_commit(ada, id, dry_run: 1)) == "409 wrong_dry_run"
  })
}

test "a commit doesn't cover an edit that its dry run never showed" {
  with_server(() => {
    ada = hire("ada", "administrator")
    ann = add_contact(ada, "ann@x.com").text_at("id")
    id = prepare(ada, leads(["bo@x.com,Bolt,2", "ann@x.com,Acme,"]))
    _ = set_field(ada, ann, "company", "Core")
    expect refusal(send_commit(ada, id)) == "409 stale_dry_run"
    expect contact_count(ada) == 1

    _ = make_dry_run(ada, id)
    _ = set_field(ada, ann, "phone", "1")  // The file doesn't write this, so it's no obstacle.
    expect send_commit(ada, id, dry_run: 2).status() == 200
  })
}

test "a dry run is stale once an undo has removed its contact, or uncovered another value" {
  with_server(() => {
    ada = hire("ada", "administrator")
    _ = load(ada, leads(["ann@x.com,Acme,"]))
    bad = load(ada, leads(["ann@x.com,Wrong,", "bo@x.com,Wrong,"]))
    id = prepare(ada, leads([each("ann@x.com,Wrong,", "ann@x.com,Core,", "bo@x.com,,")]))
    _ = send_undo(ada, bad)
    before = ada.get("/contacts").body
    expect refusal(send_commit(ada, id)) == "409 stale_dry_run"
    expect ada.get("/contacts").body == before
  })
}

test "an undo that leaves a row's effect as it was doesn't stop the commit" {
  with_server(() => {
    ada = hire("ada", "administrator")
    bad = load(ada, leads(["ann@x.com,Acme,0"]))
    _ = set_field(ada, contact(ada, "ann@x.com").text_at("id"), "company", "Acme")
    id = prepare(ada, leads(["ann@x.com,Bolt,"]))
    _ = send_undo(ada, bad)
    expect send_commit(ada, id).status() == 200
    expect shown(ada, "ann@x.com", "company") == "Bolt" and shown(ada, "ann@x.com", "phone") is none
  })
}

test "a dry run is stale once an address has left its contact, or gone to another" {
  with_server(() => {
    ada = hire("ada", "administrator")
    ann = add_contact(ada, "ann@x.com").text_at("id")
    ids = [prepare(ada, leads(["ann@x.com,Acme,"])), prepare(ada, leads(["ann@y.com,Acme,"]))]
    _ = set_field(ada, ann, "email", "ann@y.com")
    for id in ids { expect refusal(send_commit(ada, id)) == "409 stale_dry_run" }

    // This contact has the listed address and values, but isn't the one that was listed.
    _ = add_contact(ada, "ann@x.com")
    expect refusal(send_commit(ada, ids[0])) == "409 stale_dry_run"
    for email in ["ann@x.com", "ann@y.com"] { expect shown(ada, email, "company") is none }
  })
}
