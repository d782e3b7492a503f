// These tests break each rule on purpose. The routes never do, so nothing else would notice if a
// rule were weakened.
import error
import server/members
import server/saved_state
import ./contacts
import ./direct
import ./fields { Field }
import ./imports
import ./undo
import ./undo_report { Line }

// Ann was created by the committed import, and has a note. Another import is ready to commit,
// and a third, which also had her address, is undone.
data World { state: State, tx: Tx, committed: Text, ready: Text, undone: Text, ann: Text }

fn new_world() -> World {
  var state = State {}, tx = saved_state.fake_tx("ada", Moment.epoch(), role: 1)
  committed = direct.load(edit state, edit tx, "email\nann@x.com")
  ann = contacts.find_by_email(state, "ann@x.com") else panic("the import created her")
  state.notes.insert((ann, "1"), Note { text: "Met", written: stamp(tx) })
  ready = direct.prepare(edit state, edit tx, "email\nbo@x.com")
  undone = direct.load(edit state, edit tx, "email\nann@x.com")
  undo.undo(edit state, tx, undone)
  World { state, tx, committed, ready, undone, ann }
}

// Who is saving a change, and when, as the rules see it.
data Saver { id: Text = "ada", role: Int, at: Moment = Moment.epoch() }

const as_member = Saver { role: 0 }
const as_admin = Saver { role: 1 }

// Makes an edit as Ada, who is an administrator, and returns the first rule that saving it breaks.
fn broken_by(
  world: World,
  saver: Saver,
  make_edit: fn(edit State, edit Tx) fails error.Error,
) -> Text {
  var after = copy world.state, tx = copy world.tx
  make_edit(edit after, edit tx)
  var saving = saved_state.fake_tx(saver.id, saver.at, saver.role)
  saved_state.run_rules(world.state, after, edit saving)
  saving.broken_rule.map(rule => "{rule}") else "none"
}

fn add_phone(edit state: State, id: Str, source: Source) {
  contacts.add_layer(edit state, id, :phone, Layer {
    value: "1",
    source,
    written_at: Moment.epoch(),
  })
}

test "a disabled account's change isn't saved" {
  var setup = saved_state.fake_tx("", Moment.epoch())
  id = members.add_account(edit setup, "oz", members.no_password(), database).id
  var tx = saved_state.fake_tx(id, Moment.epoch(), role: 2)
  tx.members = take setup.members
  saved_state.run_rules(State {}, State {}, edit tx)
  expect tx.broken_rule is none

  members.disable(edit tx, id, members.allowed_by_app(), database)
  saved_state.run_rules(State {}, State {}, edit tx)
  expect tx.broken_rule is some(rule) and "{rule}".contains("a disabled account changes nothing")
}

test "a value is neither removed nor overwritten" {
  world = new_world()
  rule = "a value is erased only if its own import is undone"
  expect broken_by(world, as_admin, (state, _) => {
    _ = state.layers.remove_range(:under(world.ann))
  }).contains(rule)

  expect broken_by(world, as_admin, (state, _) => {
    _ = state.layers.update((world.ann, "email", 1), layer => { layer.value = none })
  }).contains(rule)
}

// Has Ada edit Ann's address, her phone twice, and then her company. Returns those layers' keys.
fn World.add_edits(edit self) -> List<LayerKey> {
  var keys = List<LayerKey>()
  for field in [Field.email, :phone, :phone, :company] {
    contacts.update(edit @state, @tx, @ann, Map.of_pairs([(field, some("ann@x.com"))]))
    keys.push((@ann, field.name, @state.height))
  }

  keys
}

test "an edit is erased only by its writer, from the top, and never if it's an address" {
  (sender, at) = (each("ada", "mel"), each(0..4))
  expected = if sender == "ada" and at >= 2 { "none" } else { "its own writer takes it back" }
  var world = new_world()
  keys = world.add_edits()
  expect broken_by(
    world,
    Saver { id: sender, role: 2 },
    (state, _) => state.layers.remove(keys[at]),
  ).contains(expected)
}

test "a change that takes back an edit touches no other value, contact or import" {
  choice = each(0..6)
  var world = new_world()
  keys = world.add_edits()
  expect broken_by(world, Saver { role: 2 }, (state, tx) => {
    state.layers.remove(keys[3])
    match choice {
      0 => state.layers.remove(keys[2])
      1 => {
        _ = state.layers.update(keys[2], layer => { layer.value = none })
      }
      2 => add_phone(edit state, world.ann, :by_member("ada"))
      3 => state.contacts.remove(world.ann)
      4 => imports.discard(edit state, tx, world.ready)
      else => undo.undo(edit state, tx, world.committed)
    }
  }).contains("its own writer takes it back")
}

test "an undone import leaves no value behind" {
  world = new_world()
  expect broken_by(world, as_admin, (state, tx) => {
    _ = state.imports.update(world.committed, record => { record.undone = stamp(tx) })
  }).contains("leaves no value behind")
}

test "a note isn't erased, and keeps its contact" {
  world = new_world()
  expect broken_by(world, as_admin, (state, _) => state.notes.remove((world.ann, "1")))
    .contains("no note is erased")
  expect broken_by(world, as_admin, (state, tx) => {
    undo.undo(edit state, tx, world.committed)
    state.contacts.remove(world.ann)
  }).contains("a contact is removed only if")
}

test "a new value goes on top, now and later" {
  world = new_world()
  rule = "goes on top"
  height = each(0, 1_000)
  expect broken_by(world, as_admin, (state, tx) => {
    layer = Layer { value: "1", source: :by_member("ada"), written_at: tx.now }
    state.layers.insert((world.ann, "phone", height), layer)
  }).contains(rule)

  expect broken_by(world, as_admin, (state, _) => state.height -= 1).contains(rule)
}

test "a value or a note can't be left with a contact that isn't there" {
  world = new_world()
  expect broken_by(
    world,
    as_admin,
    (state, _) => add_phone(edit state, "nobody", :by_member("ada")),
  ).contains("on a contact that's there")
  expect broken_by(world, as_admin, (state, tx) => {
    state.notes.insert(("nobody", "1"), Note { text: "Met", written: stamp(tx) })
  }).contains("a note belongs to a contact")
}

test "a value can't be put down to another member, or to an import that isn't being committed" {
  world = new_world()
  expect broken_by(
    world,
    as_member,
    (state, _) => add_phone(edit state, world.ann, :by_member("ada")),
  ) == "none"
  choice = each(0..3)
  expect broken_by(world, as_admin, (state, _) => {
    sources: List<Source> = [
      :by_member("mel"),
      :by_import(world.ready),
      :by_import(world.committed),
    ]
    add_phone(edit state, world.ann, sources[choice])
  }).contains("names who wrote it")

  expect broken_by(world, as_admin, (state, tx) => {
    _ = contacts.insert(edit state, edit tx, "cy@x.com", :by_import(world.committed))
  }).contains("names who wrote it")
}

test "a new value or contact has the time of its change, and so does the commit that wrote it" {
  world = new_world()
  (rule, error_in_date) = ("names who wrote it, and when", each(-1ms, 1ms))
  expect broken_by(world, as_member, (state, tx) => {
    layer = Layer { value: "1", source: :by_member("ada"), written_at: tx.now + error_in_date }
    contacts.add_layer(edit state, world.ann, :phone, layer)
  }).contains(rule)

  choice = each(0..3)
  expect broken_by(world, as_admin, (state, tx) => {
    imports.commit(edit state, edit tx, world.ready, 1)
    bo = contacts.find_by_email(state, "bo@x.com") else panic("the import created him")
    _ = match choice {
      0 => state.layers.update((bo, "email", state.height), layer => {
        layer.written_at += error_in_date
      })
      1 => state.contacts.update(bo, contact => { contact.created_at += error_in_date })
      else => state.imports.update(world.ready, record => {
        record.committed = Stamp { by: "ada", at: tx.now + error_in_date }
      })
    }
  }).contains(rule)
}

test "a value's date isn't changed, even to the time of that change" {
  (world, later) = (new_world(), Saver { role: 1, at: Moment.epoch() + 1h })
  expect broken_by(world, later, (state, _) => {
    _ = state.layers.update((world.ann, "email", 1), layer => { layer.written_at = later.at })
  }).contains("a value is erased only if")
}

test "a contact's record isn't overwritten, even if a note is all that keeps it" {
  world = new_world()
  (is_kept_by_note, choice) = (each(false, true), each(0..3))
  expect broken_by(world, as_admin, (state, tx) => {
    if is_kept_by_note { undo.undo(edit state, tx, world.committed) }
    _ = state.contacts.update(world.ann, contact => match choice {
      0 => contact.email = "ann@y.com"
      1 => contact.created_by = :by_member("ada")
      else => contact.created_at += 1s
    })
  }).contains("record changes only by")
}

test "an address changes in a contact's record and its stack together, and is never cleared" {
  world = new_world()
  expect broken_by(world, as_member, (state, tx) => {
    contacts.update(edit state, tx, world.ann, Map.of_pairs([(:email, some("ann@y.com"))]))
  }) == "none"

  expect broken_by(world, as_member, (state, tx) => {
    contacts.update(edit state, tx, world.ann, Map.of_pairs([(:email, none)]))
  }) fails error.Error { status: 400, .. }

  value: Value? = each(some("ann@y.com"), none)
  expect broken_by(world, as_member, (state, tx) => {
    layer = Layer { value, source: :by_member("ada"), written_at: tx.now }
    contacts.add_layer(edit state, world.ann, :email, layer)
  }).contains("an address is in its record")
}

test "an import doesn't change an address, since its undo couldn't change it back" {
  world = new_world()
  expect broken_by(world, as_admin, (state, tx) => {
    imports.commit(edit state, edit tx, world.ready, 1)
    _ = state.contacts.update(world.ann, contact => { contact.email = "ann@y.com" })
    layer = Layer { value: "ann@y.com", source: :by_import(world.ready), written_at: tx.now }
    contacts.add_layer(edit state, world.ann, :email, layer)
  }).contains("record changes only by")
}

test "an import's outcomes add up to its rows" {
  world = new_world()
  expect broken_by(world, as_admin, (state, _) => {
    _ = state.imports.update(world.ready, record => { record.row_count += 1 })
  }).contains("add up")

  expect broken_by(world, as_admin, (state, tx) => {
    state.verdicts.remove((direct.prepare(edit state, edit tx, "email\ncy@x.com"), 2))
  }).contains("add up")
}

test "only an administrator commits or undoes an import, which then can't go back" {
  world = new_world()
  role = each(0, 1)
  expected = if role == 1 { "none" } else { "only an administrator" }
  expect broken_by(
    world,
    Saver { role },
    (state, tx) => imports.commit(edit state, edit tx, world.ready, 1),
  ).contains(expected)
  expect broken_by(world, Saver { role }, (state, tx) => undo.undo(edit state, tx, world.committed))
    .contains(expected)
  expect broken_by(world, Saver { role }, (state, _) => state.imports.remove(world.committed))
    .contains("only once")
}

test "an undo doesn't rewrite what was uploaded, approved or committed" {
  world = new_world()
  choice = each(0..7)
  expect broken_by(world, as_admin, (state, tx) => {
    undo.undo(edit state, tx, world.committed)
    _ = state.imports.update(world.committed, record => match choice {
      0 => record.name = "other.csv"
      1 => record.uploaded.by = "mel"
      2 => record.columns = []
      3 => record.committed = Stamp { by: "mel", at: tx.now }
      4 => record.separator = ';'
      5 => record.multiline_rows = none
      else => record.dry_run = record.dry_run.map(run => DryRun { ..run, number: 2 })
    })
  }).contains("past isn't rewritten")
}

test "a dry run's number isn't used again" {
  world = new_world()
  choice = each(0..3)
  expect broken_by(world, as_admin, (state, _) => {
    _ = state.imports.update(world.ready, record => {
      run = record.dry_run else panic("it's ready")
      record.dry_run = match choice {
        0 => none
        1 => some(DryRun { ..run, counts: none })
        else => some(DryRun { ..run, mapping: Map() })
      }
    })
  }).contains("past isn't rewritten")
}

test "a draft's file is neither replaced nor dropped" {
  world = new_world()
  rule = "stays as it was uploaded"
  expect broken_by(world, as_admin, (state, _) => state.files.put(world.ready, "Email"))
    .contains(rule)
  expect broken_by(world, as_admin, (state, _) => state.files.remove(world.ready)).contains(rule)
}

test "a finished dry run's rows aren't changed, added to or erased" {
  world = new_world()
  (stage, rule) = (each(0..3), "rows stay as listed")
  row = each(2, 3)
  expect broken_by(world, as_admin, (state, _) => {
    state.verdicts.put(([world.ready, world.committed, world.undone][stage], row), :reject([]))
  }).contains(rule)

  expect broken_by(world, as_admin, (state, _) => {
    state.verdicts.remove(([world.ready, world.committed, world.undone][stage], 2))
  }).contains(rule)
}

test "an undo's report isn't changed, added to or erased" {
  world = new_world()
  rule = "report is written once"
  line = Line { email: "cy@x.com", fate: :removed, changes: [] }
  keys: List<(Text, Text)> = [
    (world.undone, world.ann),
    (world.undone, "cy"),
    (world.committed, "cy"),
  ]
  for key in keys {
    expect broken_by(world, as_admin, (state, _) => state.undo_lines.put(key, line)).contains(rule)
  }

  expect broken_by(world, as_admin, (state, _) => state.undo_lines.remove(keys[0])).contains(rule)
}

test "a report's copy of a value isn't made up, changed or erased" {
  var world = new_world()
  key = (world.undone, world.ann, copy Field.phone.name)
  choice = each(0..3)
  if choice > 0 { world.state.adopted_copies.insert(key, "1") }
  expect broken_by(world, as_admin, (state, _) => {
    if choice < 2 { state.adopted_copies.put(key, "2") } else { state.adopted_copies.remove(key) }
  }).contains("is what it showed, for good")
}

test "an adopted value isn't erased unless its report has a copy" {
  var world = new_world()
  add_phone(edit world.state, world.ann, :by_import(world.committed))
  undo.undo(edit world.state, world.tx, world.committed, [:phone])
  key = (world.ann, copy Field.phone.name, world.state.height)
  expect broken_by(world, as_admin, (state, _) => state.layers.remove(key))
    .contains("copied before it's erased")
}
