// Committing an import, which writes its rows to the contacts.
part of imports

// Does what dry run number `approved` listed. If that's no longer what the file would do, this
// refuses, so that nothing is covered up that the administrator didn't see.
pub fn commit(edit state: State, edit tx: Tx, id: Str, approved: Int) {
  // An administrator approved the latest dry run. A member's role is 0.
  claim if succeeds {
    (old tx).role > 0 and is_marked_committed(old state, state, id, approved, (old tx).now)
  }

  // What was listed of each row is still true, and each of its values is written.
  claim if succeeds {
    every row: Int {
      if (old state).verdicts.row((id, row)) is some(:accept(entry, effect)) {
        plan.is_effect(old state, entry, effect) and has_written(old state, state, entry, effect)
      }
    }
  }

  claim if succeeds { contacts.is_stacked_on(old state, state) }

  // Nothing else is written.
  claim if succeeds {
    only_adds(old state, state, id, (old tx).now) and adds_no_empty_contact(old state, state)
  }

  claim if succeeds {
    every key: LayerKey {
      if is_new(old state, state, key) {
        any row: (Text, Int) {
          row.0 == id
            and (old state).verdicts.row(row) is some(:accept(entry, effect))
            and is_listed(old state, state, key, entry, effect)
        }
      }
    }
  }

  access.permit_administering(tx)
  var record = error.found(state.imports.get(id))
  if record.committed is not none { fail already_committed() }
  if record.status() is not :ready { fail not_ready() }
  if record.dry_run?.number != some(approved) {
    fail error.conflict("that isn't the import's latest dry run", code: "wrong_dry_run")
  }

  verdicts = state.verdicts.all().under(id).values()
  prove every verdict in verdicts {
    any row: (Text, Int) { row.0 == id and state.verdicts.row(row) == some(verdict) }
  }

  if not verdicts.all(verdict => plan.still_holds(state, verdict)) {
    fail error.conflict(
      "contacts have changed since the dry run, so send the mapping again",
      code: "stale_dry_run",
    )
  }

  write_entries(edit state, edit tx, id, verdicts)
  record.committed = stamp(tx)
  state.imports.put(id, record)
  state.files.remove(id)
}

// A ready import gets its stamp and loses its file, and no other import is touched.
spec fn is_marked_committed(
  before: State,
  after: State,
  id: Str,
  approved: Int,
  at: Moment,
) -> Bool {
  before.imports.row(id) is some(was)
    and was.status() is :ready
    and was.dry_run?.number == some(approved)
    and after.imports.row(id) is some(now)
    and now.committed?.at == some(at)
    and identical(now, Import { ..was, committed: now.committed })
    and after.imports.differs_only_at(before.imports, id)
    and after.files.row(id) is none
    and after.files.differs_only_at(before.files, id)
}

fn write_entries(edit state: State, edit tx: Tx, import_id: Str, verdicts: [Verdict]) {
  proved require every verdict in verdicts {
    if verdict is :accept(entry, effect) { has_its_contact(state, entry, effect) }
  }

  claim only_adds(old state, state, import_id, (old tx).now)
  claim contacts.is_stacked_on(old state, state)
  claim adds_no_empty_contact(old state, state)
  claim has_written_just(old state, state, verdicts)

  for done, verdict in verdicts {
    invariant only_adds(old state, state, import_id, (old tx).now)
    invariant has_written_just(old state, state, verdicts[..done])

    if verdict is :accept(entry, effect) {
      write_entry(edit state, edit tx, import_id, entry, effect)
    }
  }
}

spec fn has_written_just(before: State, after: State, verdicts: [Verdict]) -> Bool {
  (every verdict in verdicts {
    if verdict is :accept(entry, effect) { has_written(before, after, entry, effect) }
  })
    and every key: LayerKey {
      if is_new(before, after, key) {
        any verdict in verdicts {
          verdict is :accept(entry, effect) and is_listed(before, after, key, entry, effect)
        }
      }
    }
}

// Each of an entry's values is in a new layer.
spec fn has_written(before: State, after: State, entry: Entry, effect: Effect) -> Bool {
  (any key: LayerKey {
    is_for(before, after, key, entry, effect) and holds_its_address(after, key)
  })
    and every (field, value) in entry.details {
      any key: LayerKey {
        is_for(before, after, key, entry, effect) and holds(after, key, field, value)
      }
    }
}

// A layer has one of an entry's values.
spec fn is_listed(
  before: State,
  after: State,
  key: LayerKey,
  entry: Entry,
  effect: Effect,
) -> Bool {
  is_for(before, after, key, entry, effect)
    and (holds_its_address(after, key)
      or any (field, value) in entry.details { holds(after, key, field, value) })
}

// A layer is new, and is on the contact that was listed for an entry.
spec fn is_for(before: State, after: State, key: LayerKey, entry: Entry, effect: Effect) -> Bool {
  is_new(before, after, key) and match effect {
    :new_contact =>
      before.contacts.row(key.0) is none and after.contacts.row(key.0)?.email == some(entry.email)
    :matches(id, _) => key.0 == id and contacts.has_address(after, id, entry.email)
  }
}

spec fn adds_no_empty_contact(before: State, after: State) -> Bool {
  every id: Text {
    if before.contacts.row(id) is none and after.contacts.row(id) is not none {
      any key: LayerKey { key.0 == id and is_new(before, after, key) }
    }
  }
}

spec fn is_new(before: State, after: State, key: LayerKey) -> Bool {
  before.layers.row(key) is none and after.layers.row(key) is not none
}

spec fn holds(state: State, key: LayerKey, field: Field, value: Value) -> Bool {
  key.1 == field.name and state.layers.row(key) is some(layer) and layer.value == some(value)
}

spec fn holds_its_address(state: State, key: LayerKey) -> Bool {
  state.contacts.row(key.0) is some(contact) and holds(state, key, :email, contact.email)
}

// The contact that an entry was matched to is there, and has the entry's address.
spec fn has_its_contact(state: State, entry: Entry, effect: Effect) -> Bool {
  if effect is :matches(id, _) { contacts.has_address(state, id, entry.email) }
}

// Every contact and layer is as it was. Each new one is this import's and has this time, and a new
// layer has a contact.
spec fn only_adds(before: State, after: State, import_id: Str, at: Moment) -> Bool {
  (every id: Text {
    if before.contacts.row(id) is some(contact) {
      after.contacts.row(id) == some(contact)
    } else {
      after.contacts.row(id) is none
        or (after.contacts.row(id)?.created_by is some(:by_import(creator))
          and creator == import_id
          and after.contacts.row(id)?.created_at == some(at))
    }
  })
    and every key: LayerKey {
      if before.layers.row(key) is some(layer) {
        after.layers.row(key) == some(layer)
      } else {
        after.layers.row(key) is none
          or (after.layers.row(key) is some(added)
            and added.source is :by_import(id)
            and id == import_id
            and added.written_at == at
            and after.contacts.row(key.0) is some(contact)
            and (key.1 != Field.email.name or added.value == some(contact.email)))
      }
    }
}

// A value that the contact already shows gets a layer too, and so does the address. This import
// now relies on them, so they have to outlast an undo of the one beneath.
fn write_entry(edit state: State, edit tx: Tx, import_id: Str, entry: Entry, effect: Effect) {
  require entry.details.all(((field, _)) => field is not :email)
  proved require has_its_contact(state, entry, effect)
  claim only_adds(old state, state, import_id, (old tx).now)
  claim contacts.is_stacked_on(old state, state)
  claim adds_no_empty_contact(old state, state)
  claim has_written(old state, state, entry, effect)
  claim every key: LayerKey {
    if is_new(old state, state, key) { is_listed(old state, state, key, entry, effect) }
  }

  source = Source.by_import(import_id)
  id: Text = match effect {
    :matches(id, _) => id
    :new_contact => contacts.insert(edit state, edit tx, entry.email, source)
  }

  // The file may spell the address in another way, and only a person changes it.
  contact = state.contacts.get(id) else panic("it was matched, or has just been added")
  for (field, value) in (Entry { ..entry, email: contact.email }).values() {
    contacts.add_layer(edit state, id, field, Layer { value, source, written_at: tx.now })
  }
}
