import server/scenarios
import ./scenes { add_contact, load, logged_in, prepare, with_server }

with scenarios

test "a file finds its contacts when it has an accent or a sigma in another form" {
  with_server(() => {
    owner = logged_in("owner")
    _ = load(owner, ["jos\u{e9}@x.com,Acme,", "νικος.παπας@x.gr,Acme,"])
    id = prepare(owner, ["jose\u{301}@x.com,Acme,", "ΝΙΚΟΣ.ΠΑΠΑΣ@X.GR,Acme,"])
    expect owner.get("/imports/{id}").int_at("dry_run.counts.unchanged") == 2
  })
}

test "a search in capitals may end at a sigma" {
  with_server(() => {
    owner = logged_in("owner")
    _ = add_contact(owner, "ΚΩΣΤΑΣ@x.gr")
    expect owner.get("/contacts?email={"ΚΩΣ".percent_encode()}").int_at("items.size") == 1
  })
}
