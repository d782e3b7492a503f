// Who may commit an import, when, and what that writes.
import json
import server/scenarios
import ./scenes {
  add_contact, column, contact, contact_count, field_history, hire, leads, load, logged_in,
  make_dry_run, prepare, refusal, send_commit, send_file, send_mapping, send_undo, set_field, shown,
  with_server,
}

with scenarios

test "an administrator commits a member's import, and each value remembers it" {
  with_server(() => {
    (ada, mel) = (hire("ada", "administrator"), hire("mel"))
    _ = set_field(mel, add_contact(mel, "ann@x.com").text_at("id"), "phone", "1")
    id = prepare(mel, leads(["ann@x.com,Acme,", "bo@x.com,Bolt,2", "cy,Core,3"]))
    expect send_commit(mel, id).status() == 403
    expect send_commit(ada, id).text_at("status") == "committed"

    expect contact_count(mel) == 2
    expect shown(mel, "ann@x.com", "phone") == "1"
    expect shown(mel, "ann@x.com", "company") == "Acme"
    expect contact(mel, "ann@x.com").text_at("fields.company.source.import") == id
    expect contact(mel, "bo@x.com").text_at("created_by.import") == id
  })
}

test "an import is committed once, after its dry run, and is then fixed" {
  with_server(() => {
    ada = hire("ada", "administrator")
    unmapped = send_file(ada, "Email\nann@x.com").text_at("id")
    expect refusal(send_commit(ada, unmapped)) == "409 not_ready"

    id = load(ada, leads(["ann@x.com,Acme,1"]))
    for reply in [send_commit(ada, id), send_mapping(ada, id), ada.delete("/imports/{id}")] {
      expect refusal(reply) == "409 already_committed"
    }
  })
}

test "imports are stacked in the order of their commits, and listed in that of their uploads" {
  with_server(() => {
    (ada, mel) = (logged_in("owner"), hire("mel"))
    acme = prepare(mel, "email,company\nann@x.com,Acme")
    bolt = prepare(mel, "email,company\nann@x.com,Bolt")
    expect send_commit(ada, bolt).status() == 200
    expect refusal(send_commit(ada, acme)) == "409 stale_dry_run"

    again = make_dry_run(mel, acme, "email,company")
    expect again.int_at("dry_run.number") == 2 and again.int_at("dry_run.counts.updated") == 1
    expect send_commit(ada, acme, dry_run: 2).status() == 200
    ann = contact(mel, "ann@x.com").text_at("id")
    expect column(field_history(mel, ann, "company"), "value") == [`"Acme"`, `"Bolt"`]

    first = mel.get("/imports?limit=1")
    second = mel.get("/imports?limit=1&from={first.text_at("next")}")
    expect column(first, "id") == [json.quote(bolt)] and column(second, "id") == [json.quote(acme)]
    expect second.json_at("next") == "null"

    expect send_undo(ada, acme).int_at("undo_counts.reverted") == 1
    expect shown(mel, "ann@x.com", "company") == "Bolt"
  })
}
