// These tests run the real server on a simulated network, disk and clock.
import server/scenarios { TestClient, anonymous, as_user, kill, start }

with scenarios

fn with_server(scene: fn()) {
  scenarios.run(main, settings: ["OWNER_NAME=owner", "OWNER_PASSWORD=owner password"], scene)
}

fn log_in(name: Str) -> TestClient {
  as_user(name)
    .with_login(anonymous().post("/login", "name={name}&password={name}+password", :form))
}

test "an address belongs to one contact, however it's typed, even after a crash" {
  with_server(() => {
    owner = log_in("owner")
    expect anonymous().post("/contacts", `{"email":"ann@x.com"}`).status() == 401
    expect owner.post("/contacts", `{"email":"ann"}`).status() == 400
    expect owner.post("/contacts", `{"email":" Ann@X.com"}`).text_at("email") == "ann@x.com"

    kill()
    start([])
    expect owner.post("/contacts", `{"email":"ANN@x.com"}`).text_at("error") == "email_taken"
  })
}
