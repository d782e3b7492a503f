import server/scenarios { anonymous }
import ./scenes { hire, send_file, with_server }

with scenarios

test "an upload shows its columns, for the member to map" {
  with_server(() => {
    mel = hire("mel")
    expect send_file(anonymous(), "Email\nann@x.com").status() == 401
    expect send_file(mel, "Email\n\"ann@x.com").text_at("error") == "bad_file"
    expect mel.call_with_bytes("POST", "/imports", ['a', '\n', 0xe9]).text_at("error") == "bad_file"

    id = send_file(mel, "Email,Firm\nann@x.com,Acme\n").text_at("id")
    shown = mel.get("/imports/{id}")
    expect shown.json_at("columns") == `["Email","Firm"]` and shown.int_at("row_count") == 1
    expect mel.get("/imports").int_at("items.size") == 1
  })
}

test "a draft is discarded only by its uploader or an administrator" {
  with_server(() => {
    (ada, mel, bo) = (hire("ada", "administrator"), hire("mel"), hire("bo"))
    for allowed in [mel, ada] {
      id = send_file(mel, "Email\nann@x.com").text_at("id")
      expect bo.delete("/imports/{id}").status() == 403
      expect allowed.delete("/imports/{id}").status() == 204
      expect mel.get("/imports/{id}").status() == 404
    }
  })
}

test "a member has at most 20 drafts" {
  with_server(() => {
    mel = hire("mel")
    for _ in 0..20 { expect send_file(mel, "Email\nann@x.com").status() == 201 }
    expect send_file(mel, "Email\nann@x.com").text_at("error") == "too_many_drafts"
    expect send_file(hire("bo"), "Email\nann@x.com").status() == 201
  })
}
