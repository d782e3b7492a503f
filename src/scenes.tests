// Helpers for the tests that run the real server on a simulated network, disk and clock.
import json
import server/scenarios { Reply, TestClient, anonymous, as_user }
import ./main

pub fn with_server(scene: fn()) {
  scenarios.run(main.main, settings: ["OWNER_NAME=owner", "OWNER_PASSWORD=owner password"], scene)
}

pub fn logged_in(name: Str) -> TestClient {
  as_user(name)
    .with_login(anonymous().post("/login", "name={name}&password={name}+password", :form))
}

pub fn add_member(by: TestClient, name: Str, role: Str) -> Reply {
  body = json.object().put("name", name).put("password", "{name} password").put("role", role)
  by.post("/members", body.finish())
}

// Has the owner add an account, and logs in to it.
pub fn hire(name: Str, role: Str = "member") -> TestClient {
  expect add_member(logged_in("owner"), name, role).status() == 201
  logged_in(name)
}

pub fn add_contact(by: TestClient, email: Str) -> Reply {
  by.post("/contacts", json.object().object("fields", json.object().put("email", email)).finish())
}

pub fn set_field(by: TestClient, id: Str, field: Str, value: Str) -> Reply {
  by.patch(
    "/contacts/{id}",
    json.object().object("fields", json.object().put(field, value)).finish(),
  )
}

pub fn send_file(by: TestClient, file: Str) -> Reply {
  by.post("/imports?name=leads.csv", file, :text)
}
