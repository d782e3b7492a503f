// Tests of the whole server: races, failures, and who may use each route.
import json
import tasks
import server/access_test { Customer }
import server/request_search
import server/scenarios { wait }
import ./scenes {
  add_contact, add_member, await_dry_run, contact, contact_count, hire, load, logged_in, prepare,
  send_commit, send_file, send_mapping, send_undo, set_field, shown, with_server,
}

with scenarios

// With `only: []` there are no faults, and just the order of the server's tasks changes.
test "of two commits or undos at once, one takes effect" {
  with_server(() => {
    owner = logged_in("owner")
    id = prepare(owner, ["ann@x.com,Acme,1"])
    simulate(only: [], () => {
      expect tasks.map_index(2, _ => send_commit(owner, id).status()).sorted() == [200, 409]
      expect tasks.map_index(2, _ => send_undo(owner, id).status()).sorted() == [200, 409]
    })

    expect contact_count(owner) == 0
  })
}

test "two imports that race to create a contact don't both do so" {
  with_server(() => {
    owner = logged_in("owner")
    ids = [prepare(owner, ["ann@x.com,Acme,1"]), prepare(owner, ["ann@x.com,Bolt,2"])]
    statuses =
      simulate(only: [], () => tasks.map_index(2, i => send_commit(owner, ids[i]).status()))
    expect statuses.sorted() == [200, 409]
    expect shown(owner, "ann@x.com", "company") == if statuses[0] == 200 { "Acme" } else { "Bolt" }
  })
}

test "an edit that races with an undo is either refused or kept" {
  with_server(() => {
    (owner, mel) = (logged_in("owner"), hire("mel"))
    id = load(owner, ["ann@x.com,Acme,1"])
    ann = contact(owner, "ann@x.com").text_at("id")
    replies = simulate(only: [], () => tasks.map_index(2, i => {
      if i == 0 { send_undo(owner, id) } else { set_field(mel, ann, "phone", "2") }
    }))

    if replies[1].status() == 200 {
      expect replies[0].int_at("undo_counts.kept") == 1 and shown(mel, "ann@x.com", "phone") == "2"
    } else {
      expect replies[1].status() == 404 and contact_count(mel) == 0
    }
  })
}

// Each of these runs many times, with a crash, a power loss or a disk fault at each write in turn.
test "whatever fails, a mapping that was acknowledged gets its dry run" {
  with_server(() => {
    owner = logged_in("owner")
    id = send_file(owner, "Email,Firm,Tel\nann@x.com,Acme,1").text_at("id")
    reply = simulate(() => {
      sent = send_mapping(owner, id)
      wait(1s)
      sent
    })

    if reply.end is not :status(202) { expect send_mapping(owner, id).status() == 202 }
    expect await_dry_run(owner, id).int_at("dry_run.counts.created") == 1
  })
}

test "whatever fails, a commit happens in full or not at all, and a retry doesn't repeat it" {
  with_server(() => {
    owner = logged_in("owner")
    id = prepare(owner, ["ann@x.com,Acme,1", "bo@x.com,Bolt,2"])
    retrying = owner.with_header("idempotency-key", "k")
    reply = simulate(() => send_commit(retrying, id))

    is_committed = owner.get("/imports/{id}").text_at("status") == "committed"
    if reply.end is :status(200) { expect is_committed }
    expect contact_count(owner) == if is_committed { 2 } else { 0 }
    expect send_commit(retrying, id).status() == 200 and contact_count(owner) == 2
  })
}

test "whatever fails, an undo happens in full or not at all" {
  with_server(() => {
    owner = logged_in("owner")
    _ = load(owner, ["ann@x.com,Acme,1"])
    id = load(owner, ["ann@x.com,Wrong,1", "bo@x.com,Wrong,2"])
    reply = simulate(() => send_undo(owner, id))

    is_undone = owner.get("/imports/{id}").text_at("status") == "undone"
    if reply.end is :status(200) { expect is_undone }
    expect contact_count(owner) == if is_undone { 1 } else { 2 }
    expect shown(owner, "ann@x.com", "company") == if is_undone { "Acme" } else { "Wrong" }
  })
}

// Adds an owner, an administrator and a member, and takes imports to each of their stages.
fn set_up_people(name: Str) -> Customer {
  owner = hire("{name}owner", "owner")
  (admin, member) = (hire("{name}admin", "administrator"), hire(name))
  spare = add_member(admin, "{name}spare", "member").text_at("id")
  spare_client = logged_in("{name}spare")
  change =
    json.object().put("old_password", "{name}spare password").put("new_password", "a new password")
  leaver = spare_client.with_login(spare_client.post("/password", change.finish()))
  expect admin.delete("/members/{spare}").status() == 204

  id = add_contact(member, "{name}@x.com").text_at("id")
  _ = member.patch("/contacts/{id}", `{"fields":{"company":"Acme","phone":"1"}}`)
  _ = member.get("/contacts?email={name}")
  _ = member.post("/contacts/{id}/notes", `{"text":"Met"}`)
  _ = member.get("/contacts/{id}/history/company")
  _ = send_undo(admin, load(admin, ["{name}@x.com,Wrong,1", "{name}@y.com,Wrong,2"]))
  _ = load(admin, ["{name}@x.com,{name},1", "{name}@y.com,{name},2", "{name},,"])
  _ = prepare(member, ["{name}@z.com,{name},3"])

  Customer {
    people: [owner, admin, member],
    refused: [
      (member, "POST /imports/:id/commit"),
      (member, "POST /imports/:id/undo"),
      (member, "POST DELETE /members/*"),
      (leaver, "/* except /login /healthz"),
    ],
  }
}

test "each route refuses strangers, disabled members and those without its role" {
  set_time_limit(5m)
  access_test.run(with_server, set_up_people, [:shared("/*")])
}

test "no sequence of requests breaks a rule or causes a panic" (seed: request_search.Seed) {
  set_time_limit(5m)
  request_search.run(with_server, seed, set_up_people)
}
