import server/scenarios { anonymous, kill, start }
import ./scenes { logged_in, with_server }

with scenarios

test "an address belongs to one contact, however it's typed, even after a crash" {
  with_server(() => {
    owner = logged_in("owner")
    expect anonymous().post("/contacts", `{"email":"ann@x.com"}`).status() == 401
    expect owner.post("/contacts", `{"email":"ann"}`).status() == 400
    expect owner.post("/contacts", `{"email":" Ann@X.com"}`).text_at("email") == "ann@x.com"

    kill()
    start([])
    expect owner.post("/contacts", `{"email":"ANN@x.com"}`).text_at("error") == "email_taken"
  })
}
