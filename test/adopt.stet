// Previews the largest imports, adopts all of their values and takes some of those back, on a built
// server that's full.
import json { Json }
import web
import ./client {
  commit, details, discard, had_room, prepare, Import, largest_file, logged_in, rows, start, stop,
  timed, UndoCounts, upload,
}

data Preview is Json { counts: UndoCounts, held_by: List<json.RawJson>, token: Text }
data Entry is Json { value: Text }
data Line is Json { contact: Text, adopted: List<Entry> }
data Lines is Json { items: List<Line>, next: Text? }
data Contact is Json { fields: Map<Text, Entry> }
data Contacts is Json { items: List<Contact>, next: Text? }

// Every contact of this import has to be kept, and have values that nobody else wrote.
fn adopt_everything(api: web.Client, id: Str) {
  all_kept = UndoCounts { removed: 0, kept: rows }
  preview = timed("preview", () => {
    api.get_json<Preview>("/imports/{id}/undo-preview?limit=500&adopt={details.join(",")}")
  })

  if preview.counts != all_kept or not preview.held_by.is_empty() { panic("the preview is wrong") }
  approval = json.object().put("adopt", details).put("token", preview.token).finish()
  undone = timed("adopting undo", () => api.post_json<Import>("/imports/{id}/undo", approval))
  if undone.undo_counts != all_kept { panic("the undo's counts are wrong") }
}

fn count_adopted(api: web.Client, id: Str, value: Str) -> Int {
  var count = 0, from = ""
  loop {
    page = api.get_json<Lines>("/imports/{id}/undo?limit=500&from={from}")
    for line in page.items {
      count += line.adopted.count(adopted => adopted.value == value)
    }

    from = page.next else return count
  }
}

fn count_shown(api: web.Client, value: Str) -> Int {
  var count = 0, from = ""
  loop {
    page = api.get_json<Contacts>("/contacts?limit=500&from={from}")
    for contact in page.items {
      count += contact.fields.count((_, shown) => shown.value == value)
    }

    from = page.next else return count
  }
}

// Takes back the adopted values in the first 100 lines of an undo's report.
fn take_back_some(api: web.Client, id: Str) {
  for line in api.get_json<Lines>("/imports/{id}/undo?limit=100").items {
    for field in details {
      _ = api.post(
        "/contacts/{line.contact}/take-back",
        :json(json.object().put("field", field).finish()),
      )
    }
  }
}

// Fills the server as far as imports can, and then undoes each large import in turn. Adopting frees
// nothing, so these are the undos that are likeliest not to fit.
fn main() {
  server = start("adopting")
  api = logged_in()
  last = prepare(api, largest_file("z", "z"), details)
  var spares: List<Text> = [upload(api, largest_file("z"))], kept = List<Text>()
  while had_room(() => {
    file = largest_file("a", "{Char(u8('a' + kept.size))}")
    id = prepare(api, file, details)
    commit(api, id)
    commit(api, prepare(api, file, []))
    kept.push(id)
  }) {}

  // This commit takes the last of the room.
  while had_room(() => spares.push(upload(api, largest_file("z")))) {}
  while not had_room(() => commit(api, last)) {
    discard(api, spares.pop() else panic("discarding makes room"))
  }

  if kept.size < 2 { panic("there was room for some") }
  value = "a".repeat(255)
  shown = count_shown(api, value)
  for id in kept { adopt_everything(api, id) }
  if count_adopted(api, kept[0], value) != 50_000 { panic("some values weren't adopted") }
  if count_shown(api, value) != shown { panic("some contacts don't show what they did") }

  timed("taking back 500 values", () => take_back_some(api, kept[0]))
  if count_shown(api, value) != shown - 500 { panic("some values weren't taken back") }
  if count_adopted(api, kept[0], value) != 50_000 { panic("the report has changed") }
  stop(server)
}
