// Ways to fill a built server with imports. The gate tries them at 1 GB, and slow/ at larger
// limits.
import io
import json { Json }
import tasks
import web
import ./client {
  commit, details, discard, had_room, Import, logged_in, prepare, rows, start, stop, undo,
}

data Imports is Json { items: List<Import> }
data Contacts is Json { items: List<json.RawJson> }

// Files with the same `list` have the same addresses. By default, every value is the longest.
fn list_file(list: Int, letter: Int, value_bytes: Int = 255, is_long_address: Bool = true) -> Text {
  domain = if is_long_address { "{"d".repeat(60)}.".repeat(3) + "com" } else { "x.com" }
  digits = if is_long_address { 64 } else { 8 }
  value = "{Char(u8('a' + letter % 26))}".repeat(value_bytes)
  var file = "Email,Text\n"
  for row in 0..rows {
    file.add("{(list * rows + row).zero_pad(digits)}@{domain},{value}\n")
  }

  file
}

fn undo_all(api: web.Client, ids: [Text]) {
  for id in ids { _ = undo(api, id) }
  if not api.get_json<Contacts>("/contacts").items.is_empty() { panic("some contacts are left") }
}

// Takes as many lists as fit, up to `most`, as far as a dry run. Two members share them.
fn prepare_lists(owner: web.Client, most: Int) -> List<Text> {
  _ = owner.post("/members", :json(`{"name":"mel","password":"a long password","role":"member"}`))
  members = [copy owner, logged_in("mel")]
  var ids = List<Text>()
  while ids.size < most and had_room(() => {
    ids.push(prepare(members[ids.size % 2], list_file(ids.size, ids.size), details))
  }) {}

  ids
}

// Sends the commits of a new server's drafts, `at_once` at a time, and then undoes those that went
// through. Returns how many did.
fn count_commits(folder: Setting, memory: Setting, drafts: Int, at_once: Int) -> Int {
  server = start(folder, memory)
  api = logged_in()
  ids = prepare_lists(api, drafts)
  went_through = tasks.map(ids, at_once, id => had_room(() => commit(api, id)))
  var committed = List<Text>()
  for i, id in ids {
    status = api.get_json<Import>("/imports/{id}").status
    if status != if went_through[i] { "committed" } else { "ready" } { panic("a status is wrong") }
    if went_through[i] { committed.push(id) }
  }

  Log.line("{committed.size} of {ids.size} commits went through, sent {at_once} at a time")
  if committed.is_empty() or committed.size == ids.size { panic("there was room for just some") }
  undo_all(api, committed)
  stop(server)
  committed.size
}

pub fn commit_together(memory: Setting, drafts: Int) {
  in_turn = count_commits("in_turn", memory, drafts, at_once: 1)
  together = count_commits("together", memory, drafts, at_once: drafts)
  if (together - in_turn).abs() > 1 { panic("how commits are sent changes how many fit") }
}

// How each file in a series differs from the one before.
pub type Series = new_values | same_values | each_twice | long_and_short | short_values | new_lists

fn Series.file(self, n: Int) -> Text {
  match self {
    :new_values => list_file(0, n)
    :same_values => list_file(0, 0)
    :each_twice => list_file(0, n / 2)
    :long_and_short => list_file(n / 2, n, if n % 2 == 0 { 255 } else { 1 })
    :short_values => list_file(0, n, 12, is_long_address: false)
    :new_lists => list_file(n, n)
  }
}

pub type Order = newest_first | oldest_first | every_other

fn Order.arrange(self, ids: [Text]) -> List<Text> {
  var positions = List.filled_by(ids.size, i => i)
  positions.sort_by(i => match self {
    :newest_first => (0, -i)
    :oldest_first => (0, i)
    :every_other => (1 - i % 2, -i)
  })

  positions.map(i => copy ids[i])
}

// Loads files one request at a time until a step gets 507, and returns the committed imports.
fn fill(api: web.Client, series: Series) -> List<Text> {
  var ids = List<Text>()
  while had_room(() => {
    id = prepare(api, series.file(ids.size), details)
    commit(api, id)
    ids.push(id)
  }) {}

  newest = api.get_json<Imports>("/imports?limit=1").items[0]
  if newest.status != "committed" { discard(api, newest.id) }
  ids
}

// Fills a new server, which has to take `at_least` imports, and then undoes them all.
pub fn fill_and_undo(memory: Setting, series: Series, order: Order, at_least: Int) {
  server = start("undone", memory)
  api = logged_in()
  ids = fill(api, series)
  Log.line("{ids.size} imports with {series} fit, and will be undone {order}")
  if ids.size < at_least { panic("imports were refused too soon") }
  undo_all(api, order.arrange(ids))
  stop(server)
  io.remove_tree("undone")
}
