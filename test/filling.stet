// Ways to fill a built server with imports. The gate tries them at 1 GB, and slow/ at larger
// limits.
import json { Json }
import tasks
import web
import ./client { commit, details, discard, had_room, Import, logged_in, prepare, rows, start, stop }

data Imports is Json { items: List<Import> }
data Contacts is Json { items: List<json.RawJson> }

// Returns a file of the longest values. Files with the same `list` have the same addresses.
fn long_file(list: Int, letter: Int) -> Text {
  domain = "{"d".repeat(60)}.".repeat(3) + "com"
  value = "{Char(u8('a' + letter % 26))}".repeat(255)
  var file = "Email,Text\n"
  for row in 0..rows {
    file.add("{(list * rows + row).zero_pad(64)}@{domain},{value}\n")
  }

  file
}

fn undo_all(api: web.Client, ids: [Text]) {
  for id in ids { _ = api.post("/imports/{id}/undo", :empty) }
  if not api.get_json<Contacts>("/contacts").items.is_empty() { panic("some contacts are left") }
}

// Takes as many lists as fit, up to `most`, as far as a dry run. Two members share them.
fn prepare_lists(owner: web.Client, most: Int) -> List<Text> {
  _ = owner.post("/members", :json(`{"name":"mel","password":"a long password","role":"member"}`))
  members = [copy owner, logged_in("mel")]
  var ids = List<Text>()
  while ids.size < most and had_room(() => {
    ids.push(prepare(members[ids.size % 2], long_file(ids.size, ids.size), details))
  }) {}

  ids
}

// Sends the commits of a new server's drafts, `at_once` at a time, and then undoes those that went
// through. Returns how many did.
fn count_commits(folder: Setting, memory: Setting, drafts: Int, at_once: Int) -> Int {
  server = start(folder, memory)
  api = logged_in()
  ids = prepare_lists(api, drafts)
  went_through = tasks.map(ids, at_once, id => had_room(() => commit(api, id)))
  var committed = List<Text>()
  for i, id in ids {
    status = api.get_json<Import>("/imports/{id}").status
    if status != if went_through[i] { "committed" } else { "ready" } { panic("a status is wrong") }
    if went_through[i] { committed.push(id) }
  }

  Log.line("{committed.size} of {ids.size} commits went through, sent {at_once} at a time")
  if committed.is_empty() or committed.size == ids.size { panic("there was room for just some") }
  undo_all(api, committed)
  stop(server)
  committed.size
}

pub fn commit_together(memory: Setting, drafts: Int) {
  in_turn = count_commits("in_turn", memory, drafts, at_once: 1)
  together = count_commits("together", memory, drafts, at_once: drafts)
  if (together - in_turn).abs() > 1 { panic("how commits are sent changes how many fit") }
}

// Loads files one request at a time until a step gets 507, and returns the committed imports.
fn fill(api: web.Client, nth_file: fn(Int) -> Text) -> List<Text> {
  var ids = List<Text>()
  while had_room(() => {
    id = prepare(api, nth_file(ids.size), details)
    commit(api, id)
    ids.push(id)
  }) {}

  newest = api.get_json<Imports>("/imports?limit=1").items[0]
  if newest.status != "committed" { discard(api, newest.id) }
  ids
}

pub fn undo_from_newest(memory: Setting) {
  server = start("undone", memory)
  api = logged_in()
  undo_all(api, fill(api, n => long_file(0, n)).reversed())
  stop(server)
}
