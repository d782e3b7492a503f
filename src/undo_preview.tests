import json
import server/scenarios { Reply, TestClient }
import ./scenes {
  add_note, contact, file_a, hire, load, load_file, logged_in, member_id, preview, send_undo,
  set_field, with_server,
}

with scenarios

// Returns one part of each line of a preview or a report, as JSON.
fn column(lines: Reply, name: Str) -> List<Text> {
  List.filled_by(lines.int_at("items.size"), i => lines.json_at("items.{i}.{name}"))
}

fn holders(shown: Reply) -> List<(Source, Int)> {
  json.decode<List<Holder>>(shown.json_at("held_by")).map(held => (held.source, held.values))
}

test "a preview changes nothing, and lists what the undo then reports" {
  with_server(() => {
    (ada, mel) = (logged_in("owner"), hire("mel"))
    a = load_file(ada, file_a)
    add_note(mel, "ann@x.com")
    b = load_file(ada, "email,company\ncy@x.com,Cog")
    seen = ["/contacts", "/imports"].map(path => mel.get(path).body)
    whole = preview(mel, a)
    expect ["/contacts", "/imports"].map(path => mel.get(path).body) == seen

    expect column(whole, "email") == [`"ann@x.com"`, `"bo@x.com"`, `"cy@x.com"`]
    expect column(whole, "outcome") == [`"kept"`, `"removed"`, `"kept"`]
    expect column(whole, "kept_because") == [`["has_notes"]`, `[]`, `["in_other_import"]`]
    expect whole.json_at("items.0.changes")
      == `[{"field":"first_name","from":"Ann","to":null},{"field":"company","from":"Acme","to":null}]`
    expect whole.json_at("items.2.changes") == `[{"field":"first_name","from":"Cy","to":null}]`
    cog = `[{"field":"company","value":"Cog","source":{"import":"ID"}}]`.replace("ID", b)
    expect column(whole, "still_shown") == ["[]", "[]", cog]
    expect whole.json_at("counts") == `{"removed":1,"kept":2,"reverted":0,"unchanged":0}`
    expect whole.json_at("held_by") == `[{"source":{"import":"ID"},"values":1}]`.replace("ID", b)

    first = preview(mel, a, "outcome=kept&limit=1")
    second = preview(mel, a, "outcome=kept&limit=1&from={first.text_at("next")}")
    expect first.json_at("items") == "[{whole.json_at("items.0")}]"
    expect second.json_at("items") == "[{whole.json_at("items.2")}]"
    expect second.json_at("next") == "null"
    for name in ["counts", "held_by"] {
      for page in [first, second] { expect page.json_at(name) == whole.json_at(name) }
    }

    expect send_undo(ada, a).json_at("undo_counts") == whole.json_at("counts")
    expect mel.get("/imports/{a}/undo").json_at("items") == whole.json_at("items")
    expect send_undo(ada, b).status() == 200
    expect mel.get("/imports/{a}/undo").json_at("items") == whole.json_at("items")
  })
}

test "whoever holds the most values is first, and ties are in order of id" {
  with_server(() => {
    ada = logged_in("owner")
    id = load(ada, ["ann@x.com,Acme,1", "bo@x.com,Bolt,2", "cy@x.com,Cog,3"])
    early = load(ada, ["bo@x.com,Bolt,"])
    mel = hire("mel")
    _ = set_field(mel, contact(mel, "ann@x.com").text_at("id"), "phone", "1")
    late = load(ada, ["ann@x.com,Acme,"])
    most = load(ada, ["cy@x.com,Cog,3"])
    expect holders(preview(mel, id)) == [
      (Source.by_import(most), 2),
      (Source.by_import(early), 1),
      (Source.by_import(late), 1),
      (Source.by_member(member_id("mel")), 1),  // A member's id begins with "m".
    ]
  })
}
