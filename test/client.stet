// What the scripts have in common.
import error
import exec
import json { Json }
import settings
import tasks
import web

data Login is Json { name: Text, password: Text }
data Session is Json { token: Text }
pub data Counts is Json { created: Int, updated: Int }
pub data DryRun is Json { counts: Counts? }
pub data UndoCounts is Json { removed: Int, kept: Int }
pub data Import is Json { id: Text, status: Text, dry_run: DryRun?, undo_counts: UndoCounts? }

pub const rows = 10_000
pub const details: List<Text> = ["first_name", "last_name", "company", "job_title", "phone"]

// Starts the server, and waits until it says that it's ready.
pub fn start(data_folder: Setting, memory: Setting = "1G") -> exec.Child {
  program = settings.program("PROGRAM") else panic("PROGRAM isn't set")
  options = exec.Start {
    output: :pipe,
    error: :inherit,
    settings: [
      exec.EnvVar { name: "OWNER_NAME", value: "owner" },
      exec.EnvVar { name: "OWNER_PASSWORD", value: "a long password" },
      exec.EnvVar { name: "DATA", value: data_folder },
      exec.EnvVar { name: "STET_MEMORY", value: memory },
    ],
    overrides: exec.any_environment(),
  }

  :started(server) = exec.start(program, options) else panic("the server didn't start")
  if Exec.stream(server, :output)?.next() is none { panic("the server didn't start") }
  server
}

// Returns a file of almost 10 MiB, with the most rows and columns, and the longest values.
pub fn largest_file(letter: Str, domain_letter: Str = "d") -> Text {
  var file = "Email,Text" + ",".repeat(198) + "\n"
  domain = "{domain_letter.repeat(60)}.".repeat(3) + "com"
  for row in 0..rows {
    file.add(
      "{row.zero_pad(64)}@{domain},{letter.repeat(255)}{",x".repeat(197)},{"x".repeat(140)}\n"
    )
  }

  file
}

pub fn timed<T: Owned, E>(step: Literal, action: fn() -> T fails E) -> T fails E {
  began = Clock.monotonic()
  answer = action()
  Log.line("{step}: {Clock.monotonic() - began}")
  answer
}

pub fn upload(api: web.Client, file: Str) -> Text {
  json.decode<Import>(api.post("/imports", :bytes("text/csv", file)).body).id
}

// One column fills every field, which makes the most data of a file.
pub fn mapping(filled: [Text] = details) -> Text {
  var columns = json.object().put("email", "Email")
  for field in filled { columns = columns.put(field, "Text") }

  json.object().object("columns", columns).finish()
}

pub fn dry_run(api: web.Client, id: Str, filled: [Text] = details) -> Counts {
  _ = api.request("/imports/{id}/mapping", web.Request {
    method: "PUT",
    body: :json(mapping(filled)),
  })

  await_dry_run(api, id)
}

pub fn await_dry_run(api: web.Client, id: Str) -> Counts {
  for _ in 0..600 {
    if api.get_json<Import>("/imports/{id}").dry_run?.counts is some(counts) { return counts }
    _ = tasks.sleep(100ms)
  }

  panic("the dry run didn't end")
}

pub fn prepare(api: web.Client, file: Str, filled: [Text]) -> Text {
  id = upload(api, file)
  _ = dry_run(api, id, filled)
  id
}

// `number` is that of the dry run.
pub fn commit(api: web.Client, id: Str, number: Int = 1) {
  _ = api.post("/imports/{id}/commit", :json(json.object().put("dry_run", number).finish()))
}

pub fn undo(api: web.Client, id: Str) -> Import {
  json.decode<Import>(api.post("/imports/{id}/undo", :empty).body)
}

pub fn had_room(step: fn() fails error.Error | json.Error) -> Bool {
  step() catch error.Error { code: "507", .. } { return false }
  true
}

pub fn discard(api: web.Client, id: Str) {
  _ = api.request("/imports/{id}", web.Request { method: "DELETE" })
}

pub fn logged_in(name: Str = "owner") -> web.Client {
  url = settings.url("URL") else panic("URL isn't set")
  var api = web.Client { site: web.site(url), timeout: 60s }
  login = Login { name, password: "a long password" }
  token = api.post_json<Session>("/login", json.encode(login)).token
  api.auth = web.bearer_from_secret(copy token, url)
  api
}

pub fn stop(server: exec.Child) {
  if exec.stop(server, :term, 30s) is not :exited(0) { panic("the server didn't stop cleanly") }
}
