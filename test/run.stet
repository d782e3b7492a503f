// Takes the largest imports that the limits allow through the built server, on real sockets and
// files.
import exec
import tasks
import web
import ./client {
  await_dry_run, commit, Counts, discard, dry_run, largest_file, logged_in, mapping, rows, start,
  stop, timed, undo, UndoCounts, upload,
}

fn load(api: web.Client, file: Str, expected: Counts) -> Text {
  id = timed("upload", () => upload(api, file))
  for _ in 0..2 {
    if timed("dry run", () => dry_run(api, id)) != expected { panic("the counts are wrong") }
  }

  timed("commit", () => commit(api, id, number: 2))
  id
}

fn check_undo(api: web.Client, id: Str, expected: UndoCounts) {
  undone = timed("undo", () => undo(api, id))
  if undone.undo_counts != expected { panic("the undo's counts are wrong") }
}

fn load_and_undo() {
  var server = start("loaded")
  api = logged_in()
  first = load(api, largest_file("a"), Counts { created: rows, updated: 0 })
  second = load(api, largest_file("b"), Counts { created: 0, updated: rows })
  third = load(api, largest_file("c"), Counts { created: 0, updated: rows })

  // The imports are really on the disk.
  _ = exec.stop(server, :kill, 0s)
  server = timed("restart", () => start("loaded"))
  check_undo(api, third, UndoCounts { removed: 0, kept: 0 })
  check_undo(api, first, UndoCounts { removed: 0, kept: rows })
  _ = timed("list", () => api.get("/imports/{first}/undo?outcome=kept&limit=500"))
  check_undo(api, second, UndoCounts { removed: rows, kept: 0 })
  stop(server)
}

// Asks at once for more dry runs than fit in memory. Those that are accepted have to end, and to
// leave room to edit, undo and discard.
fn overfill() {
  server = start("overfilled")
  api = logged_in()
  _ = load(api, largest_file("a"), Counts { created: rows, updated: 0 })
  bad = load(api, largest_file("b"), Counts { created: 0, updated: rows })
  file = largest_file("c")
  drafts = List.filled_by(20, _ => upload(api, file))
  statuses = tasks.map(drafts, id => {
    api.send("/imports/{id}/mapping", web.Request { method: "PUT", body: :json(mapping()) })
      .status()
  })

  if statuses.count(status => status == some(202)) < 2 { panic("there was room for some") }
  for i, status in statuses {
    if status != some(507) { _ = await_dry_run(api, drafts[i]) }
  }

  _ = api.post("/contacts", :json(`{"fields":{"email":"ann@x.com"}}`))
  check_undo(api, bad, UndoCounts { removed: 0, kept: 0 })
  for id in drafts { discard(api, id) }

  _ = load(api, file, Counts { created: 0, updated: rows })
  stop(server)
}

fn main() {
  load_and_undo()
  overfill()
}
