// When a dry run is made, and when it's replaced. plan.tests has what it lists.
import server/scenarios { kill, start }
import ./scenes {
  await_dry_run, contact_count, hire, leads, prepare, send_file, send_mapping, with_server,
}

with scenarios

test "a dry run is made after the mapping, even across a crash, and changes no contact" {
  with_server(() => {
    mel = hire("mel")
    id = send_file(mel, "Email,Firm,Tel\nann@x.com,Acme,1\nbo,Bolt,2").text_at("id")
    expect mel.get("/imports/{id}").text_at("status") == "unmapped"
    expect send_mapping(mel, id).text_at("status") == "checking"

    kill()
    start([])
    expect await_dry_run(mel, id).json_at("dry_run.counts")
      == `{"created":1,"updated":0,"unchanged":0,"rejected":1}`
    expect contact_count(mel) == 0
  })
}

test "a new mapping replaces the dry run, and a refused one doesn't" {
  with_server(() => {
    mel = hire("mel")
    id = prepare(mel, leads(["ann@x.com,Acme,1"]))
    expect send_mapping(hire("bo"), id).status() == 403
    expect mel.put("/imports/{id}/mapping", `{"columns":{"email":"Mail"}}`).text_at("field")
      == "columns.email"
    expect mel.get("/imports/{id}").int_at("dry_run.number") == 1

    expect mel.put("/imports/{id}/mapping", `{"columns":{"email":"Firm"}}`).status() == 202
    second = await_dry_run(mel, id)
    expect second.int_at("dry_run.number") == 2 and second.int_at("dry_run.counts.rejected") == 1
  })
}
