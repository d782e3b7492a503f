// Compares the server with a plain model of the spec, which calls none of the server's code. The
// model is a log of what was done, and an undo crosses one import out of it.
import json
import server/scenarios { TestClient, kill, start }
import ./scenes { add_contact, contact, load, logged_in, send_undo, set_field, with_server }

type Person = ann | bo | cy
type Column = company | phone
type Cell = blank | one | two
data Line { person: Person?, company: Cell, phone: Cell }  // None is a bad address.
type File = List<Line> where 1 <= it.size <= 4

type Action =
  | load_file(File)
  | undo(u8)
  | add(Person)
  | set(Person, Column, Cell)
  | readdress(Person, Person)
  | note(Person)
  | crash

type Actions = List<Action> where it.size <= 14

fn address(person: Person) -> Text { "{person.name}@x.com" }

fn Cell.typed(self) -> Text {
  if self is :blank { "" } else { @name }
}

// `import_id` is none for what a person did. `wrote` is none if it left both columns alone.
data Event { contact_id: Text, import_id: Text?, wrote: (Column, Cell)? = none }

type Model {
  ids: Map<Person, Text> = Map(),
  log: List<Event> = [],
  imports: List<Text> = [],
  origins: Map<Text, Text> = Map(),  // the import that created each contact, if one did
}

// Returns what a column shows, and the import that wrote it.
fn Model.shows(self, id: Str, column: Column) -> (Cell, Text?) {
  for _, event in reverse @log {
    if event.contact_id == id and event.wrote is some((written, cell)) and written == column {
      return (cell, event.import_id)
    }
  }

  (:blank, none)
}

fn Model.load_file(edit self, client: TestClient, file: File) {
  rows = file.map(
    line => "{line.person.map(address) else "nobody"},{line.company.typed()},{line.phone.typed()}"
  )
  import_id = load(client, rows.map(row => row[..]))
  @imports.push(import_id)

  var outcomes = List<Str>(), seen = Set<Person>()
  for line in file {
    if line.person is some(person) and seen.add(person) {
      outcomes.push(@load_line(client, import_id, person, line))
    } else {
      outcomes.push("rejected")
    }
  }

  (summary, listed) = (client.get("/imports/{import_id}"), client.get("/imports/{import_id}/rows"))
  for i, outcome in outcomes { expect listed.text_at("items.{i}.outcome") == outcome }
  for kind in ["created", "updated", "unchanged", "rejected"] {
    expect summary.int_at("dry_run.counts.{kind}") == outcomes.count(outcome => outcome == kind)
  }
}

fn Model.load_line(
  edit self,
  client: TestClient,
  import_id: Str,
  person: Person,
  line: Line,
) -> Literal {
  is_new = not @ids.has(person)
  contact_id = copy @ids.get_or_insert(person, contact(client, address(person)).text_at("id"))
  if is_new { @origins[contact_id] = import_id }
  @log.push(Event { contact_id, import_id })

  var differs = false
  for (column, cell) in [(Column.company, line.company), (Column.phone, line.phone)] {
    if cell is :blank { continue }
    if @shows(contact_id, column).0 != cell { differs = true }
    @log.push(Event { contact_id, import_id, wrote: (column, cell) })
  }

  if is_new { "created" } else if differs { "updated" } else { "unchanged" }
}

fn Model.undo(edit self, client: TestClient, import_id: Str) {
  before = copy self
  @log.retain(event => event.import_id != some(import_id))
  @ids.retain((_, id) => @log.any(event => event.contact_id == id))

  var fates = List<Str>()
  for _, id in before.ids {
    if not before.log.any(event => event.contact_id == id and event.import_id == some(import_id)) {
      continue
    }

    fates.push(
      if not @log.any(event => event.contact_id == id) {
        "removed"
      } else if @origins.get(id) is some(origin) and not @imports.has(origin) {
        "kept"
      } else if Column.all.any(column => @shows(id, column).0 != before.shows(id, column).0) {
        "reverted"
      } else {
        "unchanged"
      }
    )
  }

  reply = send_undo(client, import_id)
  for kind in ["removed", "kept", "reverted", "unchanged"] {
    expect reply.int_at("undo_counts.{kind}") == fates.count(fate => fate == kind)
  }
}

fn Model.act(edit self, client: TestClient, action: Action) {
  match action {
    :load_file(file) => @load_file(client, file)
    :undo(pick) => if not @imports.is_empty() {
      @undo(client, @imports.remove(pick % @imports.size))
    }
    :add(person) => {
      reply = add_contact(client, address(person))
      expect reply.status() == if @ids.has(person) { 409 } else { 201 }
      if @ids.has(person) { return }
      @ids[person] = reply.text_at("id")
      @log.push(Event { contact_id: reply.text_at("id"), import_id: none })
    }
    :set(person, column, cell) => if @ids.get(person) is some(id) {
      expect set_field(client, id, column.name, cell.typed()).status() == 200
      @log.push(Event { contact_id: id, import_id: none, wrote: (column, cell) })
    }
    :readdress(from, to) => if @ids.get(from) is some(id) {
      is_taken = from != to and @ids.has(to)
      expect set_field(client, id, "email", address(to)).status()
        == if is_taken { 409 } else { 200 }
      if is_taken { return }
      @log.push(Event { contact_id: id, import_id: none })
      @ids[to] = id
      if from != to { _ = @ids.swap_remove(from) }
    }
    :note(person) => if @ids.get(person) is some(id) {
      expect client.post("/contacts/{id}/notes", `{"text":"Met"}`).status() == 201
      @log.push(Event { contact_id: id, import_id: none })
    }
    :crash => {
      kill()
      start([])
    }
  }
}

fn Model.expect_agreement(self, client: TestClient) {
  listed = json.parse(client.get("/contacts").body)
  people = Person.all.filter(person => @ids.has(person))
  expect listed.at("items").items().count() == people.size
  for i, person in people {
    found = listed.at("items").item(i)
    id = found.at("id").text()
    expect @ids.get(person) == some(id)
    expect found.at("fields").at("email").at("value").text() == address(person)
    for column in Column.all {
      (cell, import_id) = @shows(id, column)
      field = found.at("fields").at(column.name)
      expect (field.at("value").opt_text() else "") == cell.typed()
      expect field.at("source").at("import").opt_text() == import_id
    }
  }
}

// Random actions seldom undo much, so this ends by undoing every import, in a random order.
test "the server agrees with a log that imports are crossed out of" (
  first: File,
  actions: Actions,
  picks: [u8; 15],
) with scenarios {
  set_time_limit(120s)
  with_server(() => {
    client = logged_in("owner")
    var model = Model {}
    model.load_file(client, first)
    for action in actions {
      model.act(client, action)
      model.expect_agreement(client)
    }

    for pick in picks {
      if model.imports.is_empty() { break }
      model.act(client, :undo(pick))
      model.expect_agreement(client)
    }
  })
}
