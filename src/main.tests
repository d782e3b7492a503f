// Tests of the whole server: races, failures, and who may use each route.
import json
import tasks
import server/access_test { Customer }
import server/request_search
import server/scenarios { Reply, TestClient, as_user, set_disk_fault, wait }
import ./scenes {
  add_contact, add_member, add_note, await_dry_run, column, contact, contact_count, field_history,
  hire, leads, load, logged_in, member_id, prepare, preview, refusal, send_commit, send_file,
  send_login, send_mapping, send_note, send_take_back, send_undo, set_field, shown, with_server,
}

with scenarios

// With `only: []` there are no faults, and just the order of the server's tasks changes.
test "of two commits or undos at once, one takes effect" {
  with_server(() => {
    owner = logged_in("owner")
    id = prepare(owner, leads(["ann@x.com,Acme,1"]))
    simulate(only: [], () => {
      expect tasks.map_index(2, _ => send_commit(owner, id).status()).sorted() == [200, 409]
      expect tasks.map_index(2, _ => send_undo(owner, id).status()).sorted() == [200, 409]
    })

    expect contact_count(owner) == 0
  })
}

test "two imports that race to create a contact don't both do so" {
  with_server(() => {
    owner = logged_in("owner")
    ids = [prepare(owner, leads(["ann@x.com,Acme,1"])), prepare(owner, leads(["ann@x.com,Bolt,2"]))]
    statuses =
      simulate(only: [], () => tasks.map_index(2, i => send_commit(owner, ids[i]).status()))
    expect statuses.sorted() == [200, 409]
    expect shown(owner, "ann@x.com", "company") == if statuses[0] == 200 { "Acme" } else { "Bolt" }
  })
}

test "an edit that races with an undo is either refused or kept" {
  with_server(() => {
    (owner, mel) = (logged_in("owner"), hire("mel"))
    id = load(owner, leads(["ann@x.com,Acme,1"]))
    ann = contact(owner, "ann@x.com").text_at("id")
    replies = simulate(only: [], () => tasks.map_index(2, i => {
      if i == 0 { send_undo(owner, id) } else { set_field(mel, ann, "phone", "2") }
    }))

    if replies[1].status() == 200 {
      expect replies[0].int_at("undo_counts.kept") == 1 and shown(mel, "ann@x.com", "phone") == "2"
    } else {
      expect replies[1].status() == 404 and contact_count(mel) == 0
    }
  })
}

test "of an edit and an undo whose preview didn't list it, just one takes effect" {
  with_server(() => {
    (owner, mel) = (logged_in("owner"), hire("mel"))
    id = load(owner, leads(["ann@x.com,Acme,1"]))
    (ann, token) = (contact(owner, "ann@x.com").text_at("id"), preview(mel, id).text_at("token"))
    (undo, change) = simulate(only: [], () => {
      tasks.all(() => send_undo(owner, id, token), () => set_field(mel, ann, "phone", "2"))
    })

    if change.status() == 200 {
      expect refusal(undo) == "409 stale_preview" and shown(mel, "ann@x.com", "company") == "Acme"
    } else {
      expect change.status() == 404 and undo.int_at("undo_counts.removed") == 1
    }
  })
}

test "of two requests at once to take back an edit, one does, and the entry beneath stays" {
  with_server(() => {
    (owner, mel) = (logged_in("owner"), hire("mel"))
    ann = add_contact(owner, "ann@x.com").text_at("id")
    _ = set_field(owner, ann, "phone", "1")
    _ = set_field(mel, ann, "phone", "2")
    statuses =
      simulate(only: [], () => tasks.map_index(2, _ => send_take_back(mel, ann, "phone").status()))
    expect statuses.sorted() == [200, 409] and shown(mel, "ann@x.com", "phone") == "1"
  })
}

test "taking back never removes another member's edit that races with it" {
  with_server(() => {
    (owner, mel) = (logged_in("owner"), hire("mel"))
    ann = add_contact(owner, "ann@x.com").text_at("id")
    _ = set_field(mel, ann, "phone", "1")
    (taking, change) = simulate(only: [], () => {
      tasks.all(() => send_take_back(mel, ann, "phone"), () => set_field(owner, ann, "phone", "2"))
    })

    expect change.status() == 200
    left = column(field_history(mel, ann, "phone"), "value")
    if taking.status() == 200 {
      expect left == [`"2"`]
    } else {
      expect refusal(taking) == "409 not_your_edit" and left == [`"2"`, `"1"`]
    }
  })
}

test "of two owners who disable each other at once, just one succeeds" {
  with_server(() => {
    owners = [logged_in("owner"), hire("oz", "owner")]
    ids = ["owner", "oz"].map(name => member_id(owners[0], name))
    replies = simulate(only: [], () => {
      tasks.map_index(2, i => owners[i].delete("/members/{ids[1 - i]}"))
    })

    (winner, loser) = if replies[0].status() == 204 { (0, 1) } else { (1, 0) }
    expect replies[winner].status() == 204 and replies[loser].status() == 401
    listed = owners[winner].get("/members")
    expect listed.json_at("members.{winner}.is_disabled") == "false"
    expect listed.json_at("members.{loser}.is_disabled") == "true"
    expect owners[loser].get("/members").status() == 401
  })
}

test "a login that races with disabling its account leaves no token that works" {
  with_server(() => {
    owner = logged_in("owner")
    id = add_member(owner, "oz", "owner").text_at("id")
    (disabling, login) = simulate(only: [], () => {
      tasks.all(() => owner.delete("/members/{id}"), () => send_login("oz"))
    })

    expect disabling.status() == 204
    if login.status() == 200 {
      expect as_user("oz").with_login(login).get("/contacts").status() == 401
    } else {
      expect refusal(login) == "403 shut_out"
    }
  })
}

// How a write is held up. The server looks at its token again after a slow body. On a slow disk,
// the write gets past that, and waits behind the change that disables its sender.
type Delay = slow_body | very_slow_body | slow_disk

fn send_late(by: TestClient, delay: Delay, method: Str, path: Str, body: Str) -> Reply {
  match delay {
    :slow_body => by.with_slow_body(1s).call(method, path, body)
    :very_slow_body => by.with_slow_body(4s).call(method, path, body)
    :slow_disk => {
      wait(400ms)
      by.call(method, path, body)
    }
  }
}

test "a write that's under way when its sender is disabled is refused, and changes nothing" {
  with_server(() => {
    (owner, oz) = (logged_in("owner"), hire("oz", "owner"))
    ids = ["owner", "oz"].map(name => member_id(owner, name))
    (committed, draft) =
      (load(oz, leads(["ann@x.com,Acme,1"])), prepare(oz, leads(["bo@x.com,Bolt,2"])))
    ann = contact(oz, "ann@x.com").text_at("id")
    expect set_field(oz, ann, "phone", "2").status() == 200
    writes: List<(Text, Text, Text)> = [
      ("DELETE", "/members/{ids[0]}", `{}`),
      ("POST", "/members", `{"name":"pat","password":"pat password","role":"owner"}`),
      ("POST", "/password", `{"old_password":"oz password","new_password":"only oz knows"}`),
      ("POST", "/logout", `{}`),
      ("POST", "/contacts", `{"fields":{"email":"cy@x.com"}}`),
      ("PATCH", "/contacts/{ann}", `{"fields":{"company":"Cog"}}`),
      ("POST", "/contacts/{ann}/take-back", `{"field":"phone"}`),
      ("POST", "/contacts/{ann}/notes", `{"text":"Met"}`),
      ("POST", "/imports", "Email\ncy@x.com"),
      ("PUT", "/imports/{draft}/mapping", `{"columns":{"email":"Email"}}`),
      ("POST", "/imports/{draft}/commit", `{"dry_run":1}`),
      ("POST", "/imports/{committed}/undo", `{}`),
      ("DELETE", "/imports/{draft}", `{}`),
    ]

    lists = ["/contacts", "/contacts/{ann}/notes", "/imports"]
    seen = lists.map(list => owner.get(list).body)
    (method, path, body) = writes[each(0..writes.size)]
    delay = each(Delay.all)
    if delay is :slow_disk { set_disk_fault(:slow(1s)) }
    (_, reply) = tasks.all(
      () => {
        wait(200ms)
        expect owner.delete("/members/{ids[1]}").status() == 204
      },
      () => send_late(oz, delay, method, path, body),
    )

    // After some seconds, the library says that it never started the write, unless it's an upload.
    expect reply.status() == if delay is :very_slow_body and path != "/imports" { 503 } else { 401 }
    expect lists.map(list => owner.get(list).body) == seen
    expect owner.get("/members").int_at("members.size") == 2
    expect refusal(send_login("oz")) == "403 shut_out"  // A wrong password would get 401.
  })
}

// Each of these runs many times, with a crash, a power loss or a disk fault at each write in turn.
test "whatever fails, a mapping that was acknowledged gets its dry run" {
  with_server(() => {
    owner = logged_in("owner")
    id = send_file(owner, "Email,Firm,Tel\nann@x.com,Acme,1").text_at("id")
    reply = simulate(() => {
      sent = send_mapping(owner, id)
      wait(1s)
      sent
    })

    if reply.end is not :status(202) { expect send_mapping(owner, id).status() == 202 }
    expect await_dry_run(owner, id).int_at("dry_run.counts.created") == 1
  })
}

test "whatever fails, a commit happens in full or not at all, and a retry doesn't repeat it" {
  with_server(() => {
    owner = logged_in("owner")
    id = prepare(owner, leads(["ann@x.com,Acme,1", "bo@x.com,Bolt,2"]))
    retrying = owner.with_header("idempotency-key", "k")
    reply = simulate(() => send_commit(retrying, id))

    is_committed = owner.get("/imports/{id}").text_at("status") == "committed"
    if reply.end is :status(200) { expect is_committed }
    expect contact_count(owner) == if is_committed { 2 } else { 0 }
    expect send_commit(retrying, id).status() == 200 and contact_count(owner) == 2
  })
}

test "whatever fails, an undo happens in full or not at all" {
  with_server(() => {
    owner = logged_in("owner")
    _ = load(owner, leads(["ann@x.com,Acme,1"]))
    id = load(owner, leads(["ann@x.com,Wrong,1", "bo@x.com,Wrong,2"]))
    reply = simulate(() => send_undo(owner, id))

    is_undone = owner.get("/imports/{id}").text_at("status") == "undone"
    if reply.end is :status(200) { expect is_undone }
    expect contact_count(owner) == if is_undone { 1 } else { 2 }
    expect shown(owner, "ann@x.com", "company") == if is_undone { "Acme" } else { "Wrong" }
  })
}

test "whatever fails, values are adopted just when their undo happens, and a retry repeats neither" {
  with_server(() => {
    owner = logged_in("owner")
    id = load(owner, leads(["ann@x.com,Wrong,1"]))
    add_note(owner, "ann@x.com")
    token = preview(owner, id, "adopt=phone").text_at("token")
    retrying = owner.with_header("idempotency-key", "k")
    reply = simulate(() => send_undo(retrying, id, token, ["phone"]))

    is_undone = owner.get("/imports/{id}").text_at("status") == "undone"
    if reply.end is :status(200) { expect is_undone }
    ann = contact(owner, "ann@x.com")
    expect ann.text_at("fields.phone.value") == "1"
    expect ann.json_at("fields.phone.source").contains("member") == is_undone
    expect send_undo(retrying, id, token, ["phone"]).status() == 200
    expect field_history(owner, ann.text_at("id"), "phone").int_at("items.size") == 1
  })
}

test "whatever fails, a retry takes back just one edit, and an adopted value stays in its report" {
  with_server(() => {
    owner = logged_in("owner")
    id = load(owner, leads(["ann@x.com,Acme,1"]))
    add_note(owner, "ann@x.com")
    _ = send_undo(owner, id, adopt: ["phone"])
    (ann, report) =
      (contact(owner, "ann@x.com").text_at("id"), owner.get("/imports/{id}/undo").body)
    is_covered = each(false, true)
    if is_covered { _ = set_field(owner, ann, "phone", "2") }
    retrying = owner.with_header("idempotency-key", "k")
    reply = simulate(() => send_take_back(retrying, ann, "phone"))

    beneath: Text? = if is_covered { "1" } else { none }
    if reply.end is :status(200) { expect shown(owner, "ann@x.com", "phone") == beneath }
    expect owner.get("/imports/{id}/undo").body == report
    expect send_take_back(retrying, ann, "phone").status() == 200
    expect shown(owner, "ann@x.com", "phone") == beneath
  })
}

// Adds an owner, an administrator and a member, and takes imports to each of their stages.
fn set_up_people(name: Str) -> Customer {
  owner = hire("{name}owner", "owner")
  (admin, member) = (hire("{name}admin", "administrator"), hire(name))
  spare = add_member(admin, "{name}spare", "member").text_at("id")
  spare_client = logged_in("{name}spare")
  change =
    json.object().put("old_password", "{name}spare password").put("new_password", "a new password")
  leaver = spare_client.with_login(spare_client.post("/password", change.finish()))
  expect admin.delete("/members/{spare}").status() == 204

  id = add_contact(member, "{name}@x.com").text_at("id")
  _ = member.patch("/contacts/{id}", `{"fields":{"company":"Acme","phone":"1"}}`)

  // The access test repeats each request, so it needs an edit that's left to take back.
  _ = set_field(member, id, "job_title", "Buyer")
  _ = set_field(member, id, "job_title", "Oops")
  _ = send_take_back(member, id, "job_title")
  _ = member.get("/contacts?email={name}")
  _ = send_note(member, id)
  _ = field_history(member, id, "company")
  wrong =
    load(admin, leads(["{name}@x.com,Wrong,1", "{name}@y.com,Wrong,2", "{name}@w.com,Wrong,3"]))
  add_note(member, "{name}@w.com")
  _ = send_undo(admin, wrong, preview(member, wrong, "adopt=phone").text_at("token"), ["phone"])
  _ = load(admin, leads(["{name}@x.com,{name},1", "{name}@y.com,{name},2", "{name},,"]))
  _ = prepare(member, leads(["{name}@z.com,{name},3"]))

  Customer {
    people: [owner, admin, member],
    refused: [
      (member, "POST /imports/:id/commit"),
      (member, "POST /imports/:id/undo"),
      (member, "POST DELETE /members/*"),
      (leaver, "/* except /login /healthz"),
    ],
  }
}

test "each route refuses strangers, disabled members and those without its role" {
  set_time_limit(5m)
  access_test.run(with_server, set_up_people, [:shared("/*")])
}

test "no sequence of requests breaks a rule or causes a panic" (seed: request_search.Seed) {
  set_time_limit(5m)
  request_search.run(with_server, seed, set_up_people)
}
