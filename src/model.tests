// Compares the server with a plain model of the spec, which calls none of the server's code. The
// model is a log of what was done, and an undo crosses one import out of it.
import json
import server/scenarios { Reply, TestClient, kill, start }
import ./scenes {
  add_contact, contact, field_history, hire, leads, logged_in, make_dry_run, member_id, minute_of,
  next_minute, prepare, preview, refusal, send_commit, send_note, send_take_back, send_undo,
  set_field, with_server,
}

type Member = owner | mel
type Person = ann | bo | cy
type Column = company | phone
type Cell = blank | one | two
data Line { person: Person?, company: Cell, phone: Cell }  // None is a bad address.
type File = List<Line> where 1 <= it.size <= 4
type Adopting = nothing | only(Column) | both

type Action =
  | load_file(File)
  | draft(File)  // This stops at the dry run, so that other actions can come before the commit.
  | commit(u8)
  | remap(u8)
  | preview(u8, Adopting)
  | undo(u8, Adopting)
  | add(Person)
  | set(Member, Person, Column, Cell)
  | take_back(Member, Person, Column)
  | regret(u8)  // Whoever made one of the edits tries to take back its column.
  | readdress(Person, Person)
  | note(Person)
  | crash

type Actions = List<Action> where it.size <= 14

fn address(person: Person) -> Text { "{person.name}@x.com" }

fn Adopting.columns(self) -> List<Column> {
  Column.all.filter(column => self is :both or self == :only(column))
}

fn Adopting.names(self) -> List<Text> { @columns().map(column => copy column.name) }

fn Cell.value(self) -> Text? {
  if self is :blank { none } else { @name }
}

fn Cell.typed(self) -> Text { @value() else "" }

// `import_id` is none for what a person did. `wrote` is none if it left both columns alone.
data Event {
  contact_id: Text,
  import_id: Text?,
  minute: Text,
  wrote: (Column, Cell)? = none,
  member_id: Text? = none,  // the person who wrote that column, if one did
  is_note: Bool = false,
}

// A value, the import or the member that wrote it, and when.
data Written { value: Text?, import_id: Text?, member_id: Text?, minute: Text }

data Change { field: Text, from: Text?, to: Text? }

// What a dry run lists for one line.
data Listed { outcome: Text, contact_id: Text? = none, changes: List<Change> = [] }

// A value that outlasts an undo, and the import or the member that it's then from.
data Held { field: Text, value: Text, import_id: Text?, member_id: Text? }

// What an undo reports of one contact.
data Reported {
  email: Text,
  outcome: Text,
  changes: List<Change>,
  kept_because: List<Text>,
  still_shown: List<Held>,
  adopted: List<(Text, Text)> = [],
}

type Report = Map<Text, Reported>  // by contact
data Previewed { token: Text, report: Report }

data Draft { id: Text, file: File, dry_run: Int, listed: List<Listed> }

type Model {
  members: List<(Text, TestClient)>,  // each Member's id and client
  ids: Map<Person, Text> = Map(),
  log: List<Event> = [],
  drafts: List<Draft> = [],
  imports: List<Text> = [],
  previews: Map<Text, Previewed> = Map(),  // the last one of each import
  origins: Map<Text, Text> = Map(),        // the import that created each contact, if one did
  reports: Map<Text, Text> = Map(),        // the first reply from each path that must never change
  created: Map<Text, Text> = Map(),        // the minute in which each contact was created
  minute: Text = "",                       // Each action has a minute of its own.
}

// Returns each value that a column was given, latest first.
fn Model.history(self, id: Str, column: Column) -> List<Written> {
  var values = List<Written>()
  for _, event in reverse @log {
    if event.contact_id == id and event.wrote is some((written, cell)) and written == column {
      values.push(Written {
        value: cell.value(),
        import_id: event.import_id,
        member_id: event.member_id,
        minute: event.minute,
      })
    }
  }

  values
}

fn Model.value(self, id: Str, column: Column) -> Text? { (try @history(id, column).first()).value }

// An address that outlasts every import that wrote it has the date of the one that created it.
fn Model.address_minute(self, id: Str) -> Text {
  latest =
    @log.last_where(event => event.contact_id == id and event.wrote is none and not event.is_note)
  latest?.minute else (@created.get(id) else panic("every contact was created"))
}

fn Line.filled_cells(self) -> List<(Column, Cell)> {
  [(Column.company, @company), (Column.phone, @phone)].filter(((_, cell)) => cell is not :blank)
}

// Returns what each line would do if the file were committed now.
fn Model.plan(self, file: File) -> List<Listed> {
  var listed = List<Listed>(), seen = Set<Person>()
  for line in file {
    if line.person is some(person) and seen.add(person) {
      listed.push(@plan_line(person, line))
    } else {
      listed.push(Listed { outcome: "rejected" })
    }
  }

  listed
}

fn Model.plan_line(self, person: Person, line: Line) -> Listed {
  contact_id = @ids.get(person) else return Listed { outcome: "created" }
  changes = line.filled_cells()
    .map(((column, to)) => Change {
      field: column.name,
      from: @value(contact_id, column),
      to: to.value(),
    })
    .filter(change => change.from != change.to)
  Listed { outcome: if changes.is_empty() { "unchanged" } else { "updated" }, contact_id, changes }
}

fn changes_in(item: json.Node) -> List<Change> {
  item.at("changes").items().list().map(change => Change {
    field: change.at("field").text(),
    from: change.at("from").opt_text(),
    to: change.at("to").opt_text(),
  })
}

fn expect_dry_run(client: TestClient, draft: Draft) {
  summary = client.get("/imports/{draft.id}")
  for kind in ["created", "updated", "unchanged", "rejected"] {
    expect summary.int_at("dry_run.counts.{kind}") == draft.listed.count(row => row.outcome == kind)
  }

  rows = json.parse(client.get("/imports/{draft.id}/rows").body)
  expect rows.at("items").items().count() == draft.listed.size
  for i, expected in draft.listed {
    row = rows.at("items").item(i)
    expect row.at("outcome").text() == expected.outcome
    expect row.at("contact").opt_text() == expected.contact_id
    if expected.contact_id is not none { expect changes_in(row) == expected.changes }
  }
}

fn Model.draft(edit self, client: TestClient, file: File) {
  rows = file.map(
    line => "{line.person.map(address) else "nobody"},{line.company.typed()},{line.phone.typed()}"
  )
  id = prepare(client, leads(rows.map(row => row[..])))
  @drafts.push(Draft { id, file, dry_run: 1, listed: @plan(file) })
}

fn Model.remap(edit self, client: TestClient, at: Int) {
  Draft { id, file, dry_run, .. } = @drafts[at]
  _ = make_dry_run(client, id)
  expect refusal(send_commit(client, id, dry_run)) == "409 wrong_dry_run"
  @drafts[at] = Draft { id, file, dry_run: dry_run + 1, listed: @plan(file) }
}

// A draft is committed just when its file would still do what was listed. Otherwise it stays.
fn Model.commit(edit self, client: TestClient, at: Int) {
  draft = @drafts[at]
  expect_dry_run(client, draft)
  reply = send_commit(client, draft.id, draft.dry_run)
  if @plan(draft.file) != draft.listed {
    expect refusal(reply) == "409 stale_dry_run"
    return
  }

  expect reply.status() == 200
  expect_dry_run(client, draft)
  for i, line in draft.file {
    if line.person is some(person) and draft.listed[i].outcome != "rejected" {
      @write_line(client, draft.id, person, line)
    }
  }

  @keep_report(client, "/imports/{draft.id}/rows")
  @imports.push(@drafts.remove(at).id)
  @preview(client, draft.id, :nothing)
}

fn Model.write_line(edit self, client: TestClient, import_id: Str, person: Person, line: Line) {
  is_new = not @ids.has(person)
  contact_id = copy @ids.get_or_insert(person, contact(client, address(person)).text_at("id"))
  if is_new {
    @origins[contact_id] = import_id
    @created[contact_id] = @minute
  }

  @log.push(Event { contact_id, import_id, minute: @minute })
  for wrote in line.filled_cells() {
    @log.push(Event { contact_id, import_id, minute: @minute, wrote })
  }
}

// Crosses an import out, and returns what its undo should report.
fn Model.cross_out(edit self, import_id: Str, adopting: Adopting) -> Report {
  before = copy self
  @imports.retain(id => id != import_id)
  @log.retain(event => event.import_id != some(import_id))

  // Taking back may have left other contacts with no events, and those stay.
  @ids.retain((_, id) => {
    @log.any(event => event.contact_id == id) or not before.log.any(event => event.contact_id == id)
  })

  var expected = Map<Text, Reported>()
  for person, id in before.ids {
    if before.log.any(event => event.contact_id == id and event.import_id == some(import_id)) {
      expected[id] = @reported(before, import_id, person, id)
    }
  }

  // Adopting comes last, so it has no say in outcomes or their reasons.
  for id in expected.keys() {
    edit line = expected.get(id) else panic("it's one of the keys")
    for column in adopting.columns() {
      entries = before.log.filter(event => {
        event.contact_id == id and event.wrote is some((written, _)) and written == column
      })

      [entry] = entries else continue
      if line.outcome != "kept" or entry.import_id != some(import_id) { continue }
      @log.push(Event {
        ..entry,
        import_id: none,
        member_id: @members[Int(Member.owner)].0,
        minute: @minute,
      })

      line.changes.retain(change => change.field != column.name)
      line.adopted.push((column.name, before.value(id, column) else panic("an import wrote it")))
    }
  }

  expected
}

fn expect_totals(reply: Reply, name: Str, report: Report) {
  for kind in ["removed", "kept", "reverted", "unchanged"] {
    expect reply.int_at("{name}.{kind}") == report.count((_, line) => line.outcome == kind)
  }
}

fn expect_holders(reply: Reply, report: Report) {
  var held = Map<Text, Int>()
  for _, line in report {
    for shown in line.still_shown {
      held.increment(shown.import_id else shown.member_id else panic("it has a source"))
    }
  }

  summary = json.parse(reply.body)
  listed = summary.at("held_by").items().list().map(holder => {
    source = holder.at("source")
    (-holder.at("values").int(), source.at("import").opt_text() else source.at("member").text())
  })

  expect listed == held.map((id, values) => (-values, copy id)).sorted()
}

fn Model.preview(edit self, client: TestClient, import_id: Str, adopting: Adopting) {
  var rehearsal = copy self
  report = rehearsal.cross_out(import_id, adopting)
  reply = preview(client, import_id, "adopt={adopting.names().join(",")}")
  expect report_in(reply.body) == report
  expect_totals(reply, "counts", report)
  expect_holders(reply, report)
  @previews[import_id] = Previewed { token: reply.text_at("token"), report }
}

// The import's last preview is good just when it has the lines that the undo would report. If it's
// stale, this goes on without a token.
fn Model.undo(edit self, client: TestClient, import_id: Str, adopting: Adopting) {
  seen = @previews.get(import_id) else panic("every import is previewed as it's committed")
  @preview(client, import_id, adopting)
  expected = @cross_out(import_id, adopting)
  var reply = send_undo(client, import_id, seen.token, adopting.names())
  if seen.report != expected {
    expect refusal(reply) == "409 stale_preview"
    reply = send_undo(client, import_id, adopt: adopting.names())
  }

  expect_totals(reply, "undo_counts", expected)
  expect report_in(client.get("/imports/{import_id}/undo").body) == expected
  @keep_report(client, "/imports/{import_id}/undo")
  @keep_report(client, "/imports/{import_id}")
}

// Compares one contact with what it was before an undo.
fn Model.reported(self, before: Model, import_id: Str, person: Person, id: Str) -> Reported {
  email = address(person)
  var changes = Column.all
    .map(column => Change {
      field: column.name,
      from: before.value(id, column),
      to: @value(id, column),
    })
    .filter(change => change.from != change.to)
  left = @log.filter(event => event.contact_id == id)
  var kept_because = List<Text>()
  outcome = if left.is_empty() {
    changes.insert(0, Change { field: "email", from: email, to: none })
    "removed"
  } else if @origins.get(id) is some(origin) and not @imports.has(origin) {
    if left.any(event => event.import_id is none and not event.is_note) {
      kept_because.push("edited")
    }

    if left.any(event => event.is_note) { kept_because.push("has_notes") }
    if left.any(event => event.import_id is not none) { kept_because.push("in_other_import") }
    "kept"
  } else if changes.is_empty() {
    "unchanged"
  } else {
    "reverted"
  }

  still_shown = Column.all.filter_map(column => {
    (history, left_over) = (before.history(id, column), @history(id, column))
    own = try history.first_where(written => written.import_id == some(import_id))
    top = try left_over.first()
    if top.value != own.value { return none }
    some(Held {
      field: column.name,
      value: try own.value,
      import_id: top.import_id,
      member_id: top.member_id,
    })
  })

  Reported { email, outcome, changes, kept_because, still_shown }
}

fn report_in(body: Str) -> Report {
  report = json.parse(body)
  var lines = Map<Text, Reported>()
  for item in report.at("items").items() {
    expect not lines.has(item.at("contact").text())
    lines[item.at("contact").text()] = Reported {
      email: item.at("email").text(),
      outcome: item.at("outcome").text(),
      changes: changes_in(item),
      kept_because: item.at("kept_because").items().list().map(reason => reason.text()),
      still_shown: item.at("still_shown").items().list().map(held => Held {
        field: held.at("field").text(),
        value: held.at("value").text(),
        import_id: held.at("source").at("import").opt_text(),
        member_id: held.at("source").at("member").opt_text(),
      }),
      adopted: item.at("adopted")
        .items()
        .list()
        .map(adopted => { (adopted.at("field").text(), adopted.at("value").text()) }),
    }
  }

  lines
}

fn Model.keep_report(edit self, client: TestClient, path: Str) {
  @reports[path] = client.get(path).body
}

// Crosses out the last thing that was written to a column, if this member wrote it.
fn Model.take_back(edit self, member: Member, id: Str, column: Column) {
  (sender_id, sender) = @members[Int(member)]
  reply = send_take_back(sender, id, column.name)
  latest = @log.find_last_where(event => {
    event.contact_id == id and event.wrote is some((written, _)) and written == column
  })

  if latest is some(at) and @log[at].member_id == some(sender_id) {
    expect reply.status() == 200 and reply.body == sender.get("/contacts/{id}").body
    _ = @log.remove(at)
  } else {
    expect refusal(reply) == "409 not_your_edit"
  }
}

fn Model.act(edit self, client: TestClient, action: Action) {
  @minute = next_minute()
  match action {
    :load_file(file) => {
      @draft(client, file)
      @minute = next_minute()
      @commit(client, @drafts.size - 1)
    }
    :draft(file) => @draft(client, file)
    :commit(pick) => if not @drafts.is_empty() { @commit(client, pick % @drafts.size) }
    :remap(pick) => if not @drafts.is_empty() { @remap(client, pick % @drafts.size) }
    :preview(pick, adopting) => if not @imports.is_empty() {
      @preview(client, @imports[pick % @imports.size], adopting)
    }
    :undo(pick, adopting) => if not @imports.is_empty() {
      @undo(client, @imports[pick % @imports.size], adopting)
    }
    :add(person) => {
      reply = add_contact(client, address(person))
      expect reply.status() == if @ids.has(person) { 409 } else { 201 }
      if @ids.has(person) { return }
      @ids[person] = reply.text_at("id")
      @log.push(Event { contact_id: reply.text_at("id"), import_id: none, minute: @minute })
    }
    :set(member, person, column, cell) => if @ids.get(person) is some(id) {
      (sender_id, sender) = @members[Int(member)]
      expect set_field(sender, id, column.name, cell.typed()).status() == 200
      @log.push(Event {
        contact_id: id,
        import_id: none,
        minute: @minute,
        wrote: (column, cell),
        member_id: sender_id,
      })
    }
    :take_back(member, person, column) => if @ids.get(person) is some(id) {
      @take_back(member, id, column)
    }
    :regret(pick) => {
      edits = @log.filter(event => event.member_id is not none)
      if edits.is_empty() { return }
      chosen = edits[pick % edits.size]
      (column, _) = chosen.wrote else panic("a member wrote a column")
      for member in Member.all {
        if chosen.member_id == some(@members[Int(member)].0) {
          @take_back(member, chosen.contact_id, column)
        }
      }
    }
    :readdress(from, to) => if @ids.get(from) is some(id) {
      is_taken = from != to and @ids.has(to)
      expect set_field(client, id, "email", address(to)).status()
        == if is_taken { 409 } else { 200 }
      if is_taken { return }
      @log.push(Event { contact_id: id, import_id: none, minute: @minute })
      @ids[to] = id
      if from != to { _ = @ids.swap_remove(from) }
    }
    :note(person) => if @ids.get(person) is some(id) {
      expect send_note(client, id).status() == 201
      @log.push(Event { contact_id: id, import_id: none, minute: @minute, is_note: true })
    }
    :crash => {
      kill()
      start([])
    }
  }
}

fn written_in(item: json.Node) -> Written {
  Written {
    value: item.at("value").opt_text(),
    import_id: item.at("source").at("import").opt_text(),
    member_id: item.at("source").at("member").opt_text(),
    minute: minute_of(item.at("written_at").text()),
  }
}

fn history_of(client: TestClient, id: Str, column: Column) -> List<Written> {
  history = json.parse(field_history(client, id, column.name).body)
  history.at("items").items().list().map(item => written_in(item))
}

fn Model.expect_agreement(self, client: TestClient) {
  listed = json.parse(client.get("/contacts").body)
  people = Person.all.filter(person => @ids.has(person))
  expect listed.at("items").items().count() == people.size
  for i, person in people {
    found = listed.at("items").item(i)
    id = found.at("id").text()
    expect @ids.get(person) == some(id)
    email = written_in(found.at("fields").at("email"))
    expect email.value == some(address(person)) and email.minute == @address_minute(id)
    for column in Column.all {
      (field, history) = (found.at("fields").at(column.name), @history(id, column))
      if history.first() is some(top) {
        expect written_in(field) == top
      } else {
        expect field.at("value").opt_text() is none
          and field.at("source").at("import").opt_text() is none
      }

      expect history_of(client, id, column) == history
    }
  }
}

fn Model.step(edit self, client: TestClient, action: Action) {
  @act(client, action)
  @expect_agreement(client)
}

// Random actions seldom commit or undo much. So this begins with a draft that waits through them,
// and ends by committing every draft and then undoing every import, in a random order. Last, the
// owner takes back a value of each column that has one, which is often an adopted one.
test "the server agrees with a log that imports are crossed out of" (
  first: File,
  waiting: File,
  actions: Actions,
  picks: [(u8, Adopting); 16],
) with scenarios {
  set_time_limit(120s)
  with_server(() => {
    client = logged_in("owner")
    mel = hire("mel")
    var model = Model {
      members: [(member_id(client, "owner"), client), (member_id(mel, "mel"), mel)],
    }

    model.step(client, :load_file(first))
    model.step(client, :draft(waiting))
    for action in actions { model.step(client, action) }

    while not model.drafts.is_empty() {
      left = model.drafts.size
      model.step(client, :commit(0))
      if model.drafts.size == left { model.step(client, :remap(0)) }
    }

    for (pick, adopting) in picks {
      if model.imports.is_empty() { break }
      model.step(client, :undo(pick, adopting))
    }

    for _, id in copy model.ids {
      for column in Column.all {
        if not model.history(id, column).is_empty() { model.take_back(:owner, id, column) }
      }
    }

    model.step(client, :crash)
    for path, body in model.reports { expect client.get(path).body == body }
  })
}
