// Takes the largest imports that the limits allow through the built server, on real sockets and
// files.
import exec
import json { Json }
import settings
import tasks
import web

data Login is Json { name: Text, password: Text }
data Session is Json { token: Text }
data Counts is Json { created: Int, updated: Int }
data DryRun is Json { counts: Counts? }
data UndoCounts is Json { removed: Int, kept: Int }
data Import is Json { id: Text, dry_run: DryRun?, undo_counts: UndoCounts? }

const rows = 10_000

// Starts the server, and waits until it says that it's ready.
fn start(data_folder: Setting) -> exec.Child {
  program = settings.program("PROGRAM") else panic("PROGRAM isn't set")
  options = exec.Start {
    output: :pipe,
    error: :inherit,
    settings: [
      exec.EnvVar { name: "OWNER_NAME", value: "owner" },
      exec.EnvVar { name: "OWNER_PASSWORD", value: "a long password" },
      exec.EnvVar { name: "DATA", value: data_folder },
      exec.EnvVar { name: "STET_MEMORY", value: "1G" },
    ],
    overrides: exec.any_environment(),
  }

  :started(server) = exec.start(program, options) else panic("the server didn't start")
  if Exec.stream(server, :output)?.next() is none { panic("the server didn't start") }
  server
}

// Returns a file of almost 10 MiB, with the most rows and columns, and the longest values.
fn largest_file(letter: Str) -> Text {
  var file = "Email,Text" + ",".repeat(198) + "\n"
  domain = "{"d".repeat(60)}.".repeat(3) + "com"
  for row in 0..rows {
    file.add(
      "{row.zero_pad(64)}@{domain},{letter.repeat(255)}{",x".repeat(197)},{"x".repeat(140)}\n"
    )
  }

  file
}

fn timed<T: Owned, E>(step: Literal, action: fn() -> T fails E) -> T fails E {
  began = Clock.monotonic()
  answer = action()
  Log.line("{step}: {Clock.monotonic() - began}")
  answer
}

// One column fills every field, which makes the most data of a file.
fn mapping() -> Text {
  var columns = json.object().put("email", "Email")
  for field in ["first_name", "last_name", "company", "job_title", "phone"] {
    columns = columns.put(field, "Text")
  }

  json.object().object("columns", columns).finish()
}

fn dry_run(api: web.Client, id: Str) -> Counts {
  _ = api.request("/imports/{id}/mapping", web.Request { method: "PUT", body: :json(mapping()) })
  await_dry_run(api, id)
}

fn await_dry_run(api: web.Client, id: Str) -> Counts {
  for _ in 0..600 {
    if api.get_json<Import>("/imports/{id}").dry_run?.counts is some(counts) { return counts }
    _ = tasks.sleep(100ms)
  }

  panic("the dry run didn't end")
}

fn load(api: web.Client, file: Str, expected: Counts) -> Text {
  uploaded = timed("upload", () => api.post("/imports", :bytes("text/csv", file)))
  id = json.decode<Import>(uploaded.body).id
  for _ in 0..2 {
    if timed("dry run", () => dry_run(api, id)) != expected { panic("the counts are wrong") }
  }

  approval = json.object().put("dry_run", 2).finish()
  _ = timed("commit", () => api.post("/imports/{id}/commit", :json(approval)))
  id
}

fn undo(api: web.Client, id: Str, expected: UndoCounts) {
  reply = timed("undo", () => api.post("/imports/{id}/undo", :empty))
  if json.decode<Import>(reply.body).undo_counts != expected {
    panic("the undo's counts are wrong")
  }
}

fn logged_in() -> web.Client {
  url = settings.url("URL") else panic("URL isn't set")
  var api = web.Client { site: web.site(url), timeout: 60s }
  login = Login { name: "owner", password: "a long password" }
  token = api.post_json<Session>("/login", json.encode(login)).token
  api.auth = web.bearer_from_secret(copy token, url)
  api
}

fn stop(server: exec.Child) {
  if exec.stop(server, :term, 30s) is not :exited(0) { panic("the server didn't stop cleanly") }
}

fn load_and_undo() {
  var server = start("loaded")
  api = logged_in()
  first = load(api, largest_file("a"), Counts { created: rows, updated: 0 })
  second = load(api, largest_file("b"), Counts { created: 0, updated: rows })
  third = load(api, largest_file("c"), Counts { created: 0, updated: rows })

  // The imports are really on the disk.
  _ = exec.stop(server, :kill, 0s)
  server = timed("restart", () => start("loaded"))
  undo(api, third, UndoCounts { removed: 0, kept: 0 })
  undo(api, first, UndoCounts { removed: 0, kept: rows })
  _ = timed("list", () => api.get("/imports/{first}/undo?outcome=kept&limit=500"))
  undo(api, second, UndoCounts { removed: rows, kept: 0 })
  stop(server)
}

// Asks at once for more dry runs than fit in memory. Those that are accepted have to end, and to
// leave room to edit, undo and discard.
fn overfill() {
  server = start("overfilled")
  api = logged_in()
  _ = load(api, largest_file("a"), Counts { created: rows, updated: 0 })
  bad = load(api, largest_file("b"), Counts { created: 0, updated: rows })
  file = largest_file("c")
  drafts = List.filled_by(
    20,
    _ => json.decode<Import>(api.post("/imports", :bytes("text/csv", file)).body).id,
  )
  statuses = tasks.map(drafts, id => {
    api.send("/imports/{id}/mapping", web.Request { method: "PUT", body: :json(mapping()) })
      .status()
  })

  if statuses.count(status => status == some(202)) < 2 { panic("there was room for some") }
  for i, status in statuses {
    if status != some(507) { _ = await_dry_run(api, drafts[i]) }
  }

  _ = api.post("/contacts", :json(`{"fields":{"email":"ann@x.com"}}`))
  undo(api, bad, UndoCounts { removed: 0, kept: 0 })
  for id in drafts {
    _ = api.request("/imports/{id}", web.Request { method: "DELETE" })
  }

  _ = load(api, file, Counts { created: 0, updated: rows })
  stop(server)
}

fn main() {
  load_and_undo()
  overfill()
}
