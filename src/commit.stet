// Committing an import, which writes its rows to the contacts.
part of imports

// Does what dry run number `approved` listed. If that's no longer what the file would do, this
// refuses, so that nothing is covered up that the administrator didn't see.
pub fn commit(edit state: State, edit tx: Tx, id: Str, approved: Int) {
  access.permit_administering(tx)
  var record = error.found(state.imports.get(id))
  if record.committed is not none { fail already_committed() }
  if record.status() is not :ready { fail not_ready() }
  if record.dry_run?.number != some(approved) {
    fail error.conflict("that isn't the import's latest dry run", code: "wrong_dry_run")
  }

  verdicts = state.verdicts.all().under(id).values()
  if not verdicts.all(verdict => plan.still_holds(state, verdict)) {
    fail error.conflict(
      "contacts have changed since the dry run, so send the mapping again",
      code: "stale_dry_run",
    )
  }

  write_entries(edit state, edit tx, id, verdicts)
  record.committed = stamp(tx)
  state.imports.put(id, record)
  state.files.remove(id)
}

fn write_entries(edit state: State, edit tx: Tx, import_id: Str, verdicts: [Verdict]) {
  proved require every verdict in verdicts {
    if verdict is :accept(entry, effect) { has_its_contact(state, entry, effect) }
  }

  claim only_adds(old state, state, import_id)
  claim contacts.is_stacked_on(old state, state)

  for verdict in verdicts {
    if verdict is :accept(entry, effect) {
      write_entry(edit state, edit tx, import_id, entry, effect)
    }
  }
}

// The contact that an entry was matched to is there, and has the entry's address.
spec fn has_its_contact(state: State, entry: Entry, effect: Effect) -> Bool {
  if effect is :matches(id, _) { state.contacts.row(id)?.email == some(entry.email) }
}

// Every contact and layer is as it was, and each new layer is this import's and has a contact.
spec fn only_adds(before: State, after: State, import_id: Str) -> Bool {
  (every id: Text {
    if before.contacts.row(id) is some(contact) {
      after.contacts.row(id) == some(contact)
    } else {
      after.contacts.row(id) is none
        or (after.contacts.row(id)?.created_by is some(:by_import(creator))
          and creator == import_id)
    }
  })
    and every key: LayerKey {
      if before.layers.row(key) is some(layer) {
        after.layers.row(key) == some(layer)
      } else {
        after.layers.row(key) is none
          or (after.layers.row(key) is some(added)
            and added.source is :by_import(id)
            and id == import_id
            and after.contacts.row(key.0) is some(contact)
            and (key.1 != Field.email.name or added.value == some(contact.email)))
      }
    }
}

// A value that the contact already shows gets a layer too, and so does the address. This import
// now relies on them, so they have to outlast an undo of the one beneath.
fn write_entry(edit state: State, edit tx: Tx, import_id: Str, entry: Entry, effect: Effect) {
  require entry.details.all(((field, _)) => field is not :email)
  proved require has_its_contact(state, entry, effect)
  claim only_adds(old state, state, import_id)
  claim contacts.is_stacked_on(old state, state)

  source = Source.by_import(import_id)
  id: Text = match effect {
    :matches(id, _) => id
    :new_contact => contacts.insert(edit state, edit tx, entry.email, source)
  }

  for (field, value) in entry.values() {
    contacts.add_layer(edit state, id, field, Layer { value, source, written_at: tx.now })
  }
}
