// Helpers for the tests that run the real server on a simulated network, disk and clock.
import json
import time
import server/scenarios {
  Reply, TestClient, anonymous, as_user, becomes_true, checkpoint, start, wait,
}
import ./main
import ./state { Source }
import ./undo_preview { Holder }

pub fn with_server(scene: fn()) { with_first_owner("owner", scene) }

pub fn with_first_owner(name: Str, scene: fn()) {
  scenarios.run(main.main, settings: ["OWNER_NAME={name}", "OWNER_PASSWORD={name} password"], scene)
}

pub fn restart_as(name: Str) {
  start(["OWNER_NAME={name}", "OWNER_PASSWORD={name} password"])
}

pub fn send_login(name: Str) -> Reply {
  anonymous().post("/login", "name={name}&password={name}+password", :form)
}

pub fn logged_in(name: Str) -> TestClient { as_user(name).with_login(send_login(name)) }

pub fn add_member(by: TestClient, name: Str, role: Str) -> Reply {
  body = json.object().put("name", name).put("password", "{name} password").put("role", role)
  by.post("/members", body.finish())
}

// Has the owner add an account, and logs in to it.
pub fn hire(name: Str, role: Str = "member") -> TestClient {
  expect add_member(logged_in("owner"), name, role).status() == 201
  logged_in(name)
}

pub fn member_id(by: TestClient, name: Str) -> Text {
  listed = json.parse(by.get("/members").body)
  for member in listed.at("members").items() {
    if member.at("name").text() == name { return member.at("id").text() }
  }

  panic("no account has that name")
}

pub fn add_contact(by: TestClient, email: Str) -> Reply {
  by.post("/contacts", json.object().object("fields", json.object().put("email", email)).finish())
}

pub fn set_field(by: TestClient, id: Str, field: Str, value: Str) -> Reply {
  by.patch(
    "/contacts/{id}",
    json.object().object("fields", json.object().put(field, value)).finish(),
  )
}

pub fn send_take_back(by: TestClient, id: Str, field: Str) -> Reply {
  by.post("/contacts/{id}/take-back", json.object().put("field", field).finish())
}

pub fn send_note(by: TestClient, id: Str, text: Str = "Met") -> Reply {
  by.post("/contacts/{id}/notes", json.object().put("text", text).finish())
}

pub fn add_note(by: TestClient, email: Str) {
  expect send_note(by, contact(by, email).text_at("id")).status() == 201
}

pub const three_contacts = """
  email,first_name,company
  ann@x.com,Ann,Acme
  bo@x.com,Bo,Bolt
  cy@x.com,Cy,Cog
  """

const leads_header = "Email,Firm,Tel"

// Returns a file whose rows have an address, a company and a phone number.
pub fn leads(rows: [Str]) -> Text { "{leads_header}\n" + rows.join("\n") }

pub fn send_file(by: TestClient, file: Str) -> Reply {
  by.post("/imports?name=leads.csv", file, :text)
}

fn field_for(heading: Str) -> Text {
  match heading {
    "Firm" => "company"
    "Tel" => "phone"
    else => heading.lower_ascii()
  }
}

// Maps each of the headings, which have commas between them, to the field that it stands for.
pub fn send_mapping(by: TestClient, id: Str, headings: Str = leads_header) -> Reply {
  var columns = json.object()
  for heading in headings.split(',') { columns = columns.put(field_for(heading), heading) }
  by.put("/imports/{id}/mapping", json.object().object("columns", columns).finish())
}

pub fn await_dry_run(by: TestClient, id: Str) -> Reply {
  expect becomes_true(5m, () => by.get("/imports/{id}").text_at("status") == "ready")
  by.get("/imports/{id}")
}

// Maps an import's columns, and returns the import once its dry run has ended.
pub fn make_dry_run(by: TestClient, id: Str, headings: Str = leads_header) -> Reply {
  expect send_mapping(by, id, headings).status() == 202
  await_dry_run(by, id)
}

// Takes a file as far as a dry run, with all of its columns mapped. Returns the import's id.
pub fn prepare(by: TestClient, file: Str) -> Text {
  id = send_file(by, file).text_at("id")
  _ = make_dry_run(by, id, file.lines()[0])
  id
}

pub fn listed_rows(by: TestClient, id: Str) -> Reply { by.get("/imports/{id}/rows") }

pub fn send_commit(by: TestClient, id: Str, dry_run: Int = 1) -> Reply {
  by.post("/imports/{id}/commit", json.object().put("dry_run", dry_run).finish())
}

// Like `prepare`, but commits the import too.
pub fn load(by: TestClient, file: Str) -> Text {
  id = prepare(by, file)
  expect send_commit(by, id).status() == 200
  id
}

pub fn contact(by: TestClient, email: Str) -> Reply {
  id = by.get("/contacts?email={email}").text_at("items.0.id")
  by.get("/contacts/{id}")
}

// Returns what one field of a contact shows, or none if it's empty.
pub fn shown(by: TestClient, email: Str, field: Str) -> Text? {
  try json.parse(contact(by, email).body).at("fields").at(field).at("value").opt_text()
}

pub fn field_history(by: TestClient, id: Str, field: Str) -> Reply {
  by.get("/contacts/{id}/history/{field}")
}

pub fn preview(by: TestClient, id: Str, query: Str = "") -> Reply {
  by.get("/imports/{id}/undo-preview?{query}")
}

// With neither a token nor a list to adopt, this sends no body.
pub fn send_undo(by: TestClient, id: Str, token: Str? = none, adopt: List<Text>? = none) -> Reply {
  if token is none and adopt is none { return by.post("/imports/{id}/undo", "") }
  var body = json.object()
  if token is some(given) { body = body.put("token", given) }
  if adopt is some(names) { body = body.put("adopt", names) }
  by.post("/imports/{id}/undo", body.finish())
}

// Waits for the server's next minute to begin, and returns it, as in "2027-03-01T09:01".
pub fn next_minute() -> Text {
  wait(Duration.from_ms(60_000 - checkpoint().at % 60_000))
  minute_of(time.format(Moment.from_ms(checkpoint().at)))
}

pub fn minute_of(timestamp: Str) -> Text { timestamp.first_bytes(16) }

pub fn contact_count(by: TestClient) -> Int { by.get("/contacts").int_at("items.size") }

// Returns one part of each item of a page, as JSON.
pub fn column(page: Reply, name: Str) -> List<Text> {
  List.filled_by(page.int_at("items.size"), i => page.json_at("items.{i}.{name}"))
}

// Returns a reply's status and its code, as in "409 not_ready".
pub fn refusal(reply: Reply) -> Text { "{reply.status()} {reply.text_at("error")}" }

// Returns a preview's `held_by`.
pub fn holders(reply: Reply) -> List<(Source, Int)> {
  json.decode<List<Holder>>(reply.json_at("held_by")).map(held => (held.source, held.values))
}

// Returns the names of the fields that a contact has.
pub fn field_names(found: Reply) -> List<Text> {
  json.decode<Map<Text, json.RawJson>>(found.json_at("fields")).keys()
}
