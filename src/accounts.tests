import server/scenarios { TestClient, anonymous }
import ./scenes {
  add_member, contact_count, hire, leads, load, logged_in, member_id, prepare, refusal, restart_as,
  send_commit, send_login, send_undo, with_first_owner, with_server,
}

with scenarios

test "only an administrator adds accounts, and none above their own" {
  with_server(() => {
    (ada, mel) = (hire("ada", "administrator"), hire("mel"))
    expect add_member(anonymous(), "bo", "member").status() == 401
    expect add_member(mel, "bo", "member").status() == 403
    expect add_member(ada, "bo", "owner").status() == 403
    expect add_member(ada, "bo", "administrator").text_at("role") == "administrator"
    expect add_member(ada, "bo", "member").status() == 409
    expect mel.get("/members").int_at("members.size") == 4
  })
}

test "a disabled member is shut out, but is still listed" {
  with_server(() => {
    (ada, mel) = (hire("ada", "administrator"), hire("mel"))
    ids = ["owner", "ada", "mel"].map(name => member_id(ada, name))
    expect mel.delete("/members/{ids[1]}").status() == 403
    expect ada.delete("/members/{ids[0]}").status() == 403
    expect ada.delete("/members/{ids[2]}").status() == 204
    expect mel.get("/members").status() == 401
    expect ada.get("/members").json_at("members.2.is_disabled") == "true"
    expect logged_in("owner").delete("/members/{ids[1]}").status() == 204
  })
}

test "an owner can add another, who has an owner's powers" {
  with_server(() => {
    expect add_member(logged_in("owner"), "oz", "owner").text_at("role") == "owner"
    oz = logged_in("oz")
    expect oz.get("/members").text_at("members.1.role") == "owner"
    expect add_member(oz, "pat", "owner").status() == 201
    expect oz.delete("/members/{add_member(oz, "ada", "administrator").text_at("id")}").status()
      == 204

    id = prepare(hire("mel"), leads(["ann@x.com,Acme,1"]))
    expect send_commit(oz, id).status() == 200 and send_undo(oz, id).status() == 200
  })
}

test "an owner who leaves is shut out, and their import stays and can be undone" {
  with_first_owner("ada", () => {
    ada = logged_in("ada")
    oz_id = add_member(ada, "oz", "owner").text_at("id")
    sessions = [logged_in("oz"), logged_in("oz")]
    id = load(sessions[0], leads(["ann@x.com,Acme,1"]))
    expect ada.delete("/members/{oz_id}").status() == 204

    for oz in sessions { expect oz.get("/contacts").status() == 401 }
    expect refusal(send_login("oz")) == "403 shut_out"
    listed = ada.get("/members")
    expect listed.text_at("members.1.id") == oz_id and listed.text_at("members.1.role") == "owner"
    expect listed.json_at("members.1.is_disabled") == "true"

    record = ada.get("/imports/{id}")
    expect record.text_at("uploaded.by") == oz_id and record.text_at("committed.by") == oz_id
    expect send_undo(ada, id).int_at("undo_counts.removed") == 1 and contact_count(ada) == 0
  })
}

// Has Ada add Oz as an owner, and Oz disable her. Returns Oz's client and id.
fn replace_ada() -> (TestClient, Text) {
  oz_id = add_member(logged_in("ada"), "oz", "owner").text_at("id")
  oz = logged_in("oz")
  expect oz.delete("/members/{member_id(oz, "ada")}").status() == 204
  expect_outranked(oz, oz_id)
  (oz, oz_id)
}

// Returns whether each account is disabled, in the order that they were added.
fn who_is_disabled(by: TestClient) -> List<Bool> {
  listed = by.get("/members")
  List.filled_by(
    listed.int_at("members.size"),
    i => listed.json_at("members.{i}.is_disabled") == "true",
  )
}

test "the first owner can be disabled, and a restart with their name doesn't bring them back" {
  with_first_owner("ada", () => {
    (oz, _) = replace_ada()
    restart_as(each("ada", "Ada"))
    expect refusal(send_login("ada")) == "403 shut_out"
    expect who_is_disabled(oz) == [true, false]
    expect add_member(oz, "mel", "member").status() == 201
  })
}

test "a restart with a new name adds an owner, who may disable the others" {
  with_first_owner("ada", () => {
    (oz, oz_id) = replace_ada()
    restart_as("rex")
    rex = logged_in("rex")
    expect rex.delete("/members/{oz_id}").status() == 204
    expect oz.get("/members").status() == 401
    expect rex.get("/members").text_at("members.2.role") == "owner"
    expect who_is_disabled(rex) == [true, true, false]
  })
}

test "nobody disables themselves, and an administrator disables no owner or administrator" {
  with_first_owner("ada", () => {
    ada = logged_in("ada")
    _ = add_member(ada, "oz", "owner")
    for name in ["al", "bo"] { _ = add_member(ada, name, "administrator") }
    listed = ada.get("/members")
    ids = ["ada", "oz", "al", "bo"].map(name => member_id(ada, name))
    (oz, al, bo) = (logged_in("oz"), logged_in("al"), logged_in("bo"))
    for id in ids {
      expect_outranked(al, id)
      expect_outranked(bo, id)
    }

    expect_outranked(ada, ids[0])
    expect_outranked(oz, ids[1])
    for client in [ada, oz, al, bo] {
      expect client.delete("/members/nobody").status() == 404
      expect client.get("/members").body == listed.body
    }
  })
}

fn expect_outranked(by: TestClient, id: Str) {
  expect refusal(by.delete("/members/{id}")) == "403 outranked"
}

test "a member can replace the password that they were given" {
  with_server(() => {
    change = `{"old_password":"mel password","new_password":"only mel knows"}`
    expect hire("mel").post("/password", change).status() == 200
    expect anonymous().post("/login", `{"name":"mel","password":"mel password"}`).status() == 401
    expect anonymous().post("/login", `{"name":"mel","password":"only mel knows"}`).status() == 200
  })
}

test "logging out ends just that session" {
  with_server(() => {
    (first, second) = (hire("mel"), logged_in("mel"))
    expect first.post("/logout", "").status() == 204
    expect first.get("/contacts").status() == 401
    expect second.get("/contacts").status() == 200
  })
}
