// The steps in an import's life. Each is one change to the stored data.
import error
import server/saved_state { Tx }
import ./access
import ./contacts
import ./fields { Field }
import ./plan { Effect, Verdict }
import ./sheet { Entry, Mapping, Outline }
import ./state { DryRun, FileName, Import, Layer, LayerKey, Source, stamp, State }

const max_drafts_per_member = 20

// Saves a file whose outline has been read, and returns the new import's id.
pub fn upload(edit state: State, edit tx: Tx, name: FileName, file: Str, outline: Outline) -> Text {
  if state.imports.count_by(it => it.drafts, tx.user_id) >= max_drafts_per_member {
    fail error.conflict(
      "you have {max_drafts_per_member} imports that aren't committed",
      code: "too_many_drafts",
    )
  }

  id = tx.new_id()
  Outline { columns, row_count } = outline
  state.imports.insert(id, Import { name, uploaded: stamp(tx), columns, row_count })
  state.files.insert(id, file)
  id
}

// Sets the mapping and asks for a dry run, which replaces any earlier one.
pub fn map_columns(edit state: State, tx: Tx, id: Str, mapping: Mapping) {
  var record = own_draft(state, tx, id)
  _ = sheet.locate(mapping, record.columns)
  record.dry_run = DryRun { number: (record.dry_run?.number else 0) + 1, mapping, asked: stamp(tx) }
  state.imports.put(id, record)
  _ = state.verdicts.remove_range(:under(id))
}

// Makes the dry run that was asked for. The server does this in the background.
pub fn finish_dry_run(edit state: State, id: Str) {
  var record = state.imports.get(id) else panic("an import that's due is there")
  if record.status() is not :checking { panic("an import that's due is waiting for its dry run") }
  var dry_run = record.dry_run else panic("an import that's due has been mapped")
  file = state.files.get(id) else panic("a draft has its file")
  rows = sheet.read_rows(file, record.columns, dry_run.mapping)
  verdicts = plan.judge(state, rows)
  dry_run.counts = plan.count(verdicts)
  record.dry_run = dry_run
  state.imports.put(id, record)
  for i, verdict in take verdicts { state.verdicts.insert((id, rows[i].number), verdict) }
}

pub fn discard(edit state: State, tx: Tx, id: Str) {
  _ = own_draft(state, tx, id)
  state.imports.remove(id)
  state.files.remove(id)
  _ = state.verdicts.remove_range(:under(id))
}

// Does what dry run number `approved` listed. If that's no longer what the file would do, this
// refuses, so that nothing is covered up that the administrator didn't see.
pub fn commit(edit state: State, edit tx: Tx, id: Str, approved: Int) {
  access.permit_administering(tx)
  var record = error.found(state.imports.get(id))
  if record.committed is not none { fail already_committed() }
  if record.status() is not :ready { fail not_ready() }
  if record.dry_run?.number != some(approved) {
    fail error.conflict("that isn't the import's latest dry run", code: "wrong_dry_run")
  }

  verdicts = state.verdicts.all().under(id).values()
  if not verdicts.all(verdict => plan.still_holds(state, verdict)) {
    fail error.conflict(
      "contacts have changed since the dry run, so send the mapping again",
      code: "stale_dry_run",
    )
  }

  write_entries(edit state, edit tx, id, verdicts)
  record.committed = stamp(tx)
  state.imports.put(id, record)
  state.files.remove(id)
}

fn write_entries(edit state: State, edit tx: Tx, import_id: Str, verdicts: [Verdict]) {
  proved require every verdict in verdicts {
    if verdict is :accept(entry, effect) { has_its_contact(state, entry, effect) }
  }

  claim only_adds(old state, state, import_id)
  claim contacts.is_stacked_on(old state, state)

  for verdict in verdicts {
    if verdict is :accept(entry, effect) {
      write_entry(edit state, edit tx, import_id, entry, effect)
    }
  }
}

// The contact that an entry was matched to is there, and has the entry's address.
spec fn has_its_contact(state: State, entry: Entry, effect: Effect) -> Bool {
  if effect is :matches(id, _) { state.contacts.row(id)?.email == some(entry.email) }
}

// Every contact and layer is as it was, and each new layer is this import's and has a contact.
spec fn only_adds(before: State, after: State, import_id: Str) -> Bool {
  (every id: Text {
    if before.contacts.row(id) is some(contact) {
      after.contacts.row(id) == some(contact)
    } else {
      after.contacts.row(id) is none
        or (after.contacts.row(id)?.created_by is some(:by_import(creator))
          and creator == import_id)
    }
  })
    and every key: LayerKey {
      if before.layers.row(key) is some(layer) {
        after.layers.row(key) == some(layer)
      } else {
        after.layers.row(key) is none
          or (after.layers.row(key) is some(added)
            and added.source is :by_import(id)
            and id == import_id
            and after.contacts.row(key.0) is some(contact)
            and (key.1 != Field.email.name or added.value == some(contact.email)))
      }
    }
}

// A value that the contact already shows gets a layer too, and so does the address. This import
// now relies on them, so they have to outlast an undo of the one beneath.
fn write_entry(edit state: State, edit tx: Tx, import_id: Str, entry: Entry, effect: Effect) {
  require entry.details.all(((field, _)) => field is not :email)
  proved require has_its_contact(state, entry, effect)
  claim only_adds(old state, state, import_id)
  claim contacts.is_stacked_on(old state, state)

  source = Source.by_import(import_id)
  id: Text = match effect {
    :matches(id, _) => id
    :new_contact => contacts.insert(edit state, edit tx, entry.email, source)
  }

  for (field, value) in entry.values() {
    contacts.add_layer(edit state, id, field, Layer { value, source, written_at: tx.now })
  }
}

// Returns an import that the member who is making the change may still prepare.
fn own_draft(state: State, tx: Tx, id: Str) -> Import {
  record = error.found(state.imports.get(id))
  access.permit_preparing(tx, record)
  if record.committed is not none { fail already_committed() }
  record
}

fn already_committed() -> error.Error {
  error.conflict("the import has been committed", code: "already_committed")
}

pub fn not_ready() -> error.Error {
  error.conflict("the import has no finished dry run", code: "not_ready")
}
