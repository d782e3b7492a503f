// What an upload shows, and when it's refused.
import server/scenarios { anonymous }
import ./scenes { hire, logged_in, refusal, send_file, with_server }

with scenarios

test "an upload shows its columns, for the member to map" {
  with_server(() => {
    mel = hire("mel")
    expect send_file(anonymous(), "Email\nann@x.com").status() == 401
    expect refusal(send_file(mel, "Email\n\"ann@x.com")) == "400 bad_file"
    expect refusal(mel.call_with_bytes("POST", "/imports", ['a', '\n', 0xe9])) == "400 bad_file"

    id = send_file(mel, "Email,Firm\nann@x.com,Acme\n").text_at("id")
    shown = mel.get("/imports/{id}")
    expect shown.json_at("columns") == `["Email","Firm"]` and shown.int_at("row_count") == 1
    expect mel.get("/imports").int_at("items.size") == 1
  })
}

test "an upload's name may have 255 bytes, and no more" {
  with_server(() => {
    mel = hire("mel")
    expect mel.post("/imports?name={"a".repeat(255)}", "email\nann@x.com", :text).status() == 201
    expect mel.post("/imports?name={"a".repeat(256)}", "email\nann@x.com", :text).status() == 400
  })
}

test "the first row is the header, even if it's Excel's line that names the separator" {
  with_server(() => {
    uploaded = send_file(hire("mel"), "sep=;\nEmail;Company\nann@x.com;Acme")
    expect uploaded.json_at("columns") == `["sep=",""]` and uploaded.int_at("row_count") == 2
  })
}

test "a space before a cell's opening quote, or anything after its closing one, refuses the file" {
  with_server(() => {
    cell = each(` "Bolt"`, `"Bolt" `, `"Bolt"s`)
    reply = send_file(logged_in("owner"), "Email,Firm\nann@x.com,Acme\nbo@x.com,{cell}\n")
    expect refusal(reply) == "400 bad_file" and reply.text_at("message").starts_with("line 3:")
  })
}
