// The rules about stored data. They run after every change, whichever route or job made it, and
// nothing is saved if one is broken.
part of state

pub State is saved_state.Stored {
  keeps_members = true

  fn rules(before: State, after: State, edit tx: Tx) {
    // A new table won't compile until it's listed here, as a reminder to give it rules.
    State {
      contacts: _,
      layers: _,
      notes: _,
      imports: _,
      files: _,
      verdicts: _,
      undo_lines: _,
      adopted_copies: _,
      height: _,
    } = after

    // `tx.members` is as the change leaves it, so nobody can disable themselves either. This isn't
    // proved, since it's the library that refuses a disabled account.
    is_shut_out = tx.members.get(tx.user_id)?.disabled == true
    tx.guard_rule("a disabled account changes nothing", not is_shut_out)

    value_rules(before, after, edit tx)
    contact_rules(before, after, edit tx)
    source_rule(before, after, edit tx)
    import_rules(before, after, edit tx)
    report_rules(before, after, edit tx)

    // The rules above only see the rows that changed. These lines never run, and cover all rows.
    if not tx.skips_proof {
      proved require if before.is_valid() { after.is_valid() }
      proved require if before.is_valid() { new_layers_are_highest(before, after) }
    }
  }
}

// ---- Values: which may be erased, and where a new one goes

fn value_rules(before: State, after: State, edit tx: Tx) {
  only_withdrawn = after.layers.all_old_rows(before.layers, layer => {
    layer.source is :by_import(id) and after.is_undone(id)
  })

  kept_only_withdrawn = tx.keeps_rule(
    "a value is erased only if its own import is undone, or its own writer takes it back",
    only_withdrawn or is_taking_back(before, after, tx),
  )
  proved require kept_only_withdrawn

  // An adopted value is a member's layer, so a change that erases only an import's needs no copy,
  // even if their time is an undo's. That also saves an undo from looking up 60,000 of them.
  is_copied = only_withdrawn or after.layers.all_changes(before.layers, (key, old_layer, _) => {
    has_copies(after, key, (old_layer else return true).written_at)
  })

  kept_is_copied = tx.keeps_rule("an adopted value is copied before it's erased", is_copied)
  proved require kept_is_copied

  none_left = after.imports.all_changes(before.imports, (id, _, record) => {
    record?.undone is none or after.layers.count_by(it => it.of_import, id) == 0
  })

  kept_none_left = tx.keeps_rule("an undone import leaves no value behind", none_left)
  proved require kept_none_left

  // These share one pass, since a commit may add 60,000 layers.
  layers_fit = before.height <= after.height
    and after.layers.all_changes(before.layers, (key, _, new_layer) => {
      layer = new_layer else return true
      before.height < key.2 <= after.height and fits_its_contact(after, key, layer)
    })

  kept_layers_fit = tx.keeps_rule(
    "a new value goes on top, on a contact that's there, and an address is in its record",
    layers_fit,
  )
  proved require kept_layers_fit
}

// Whether this change removes one top layer that its sender wrote, other than an address, and
// touches no other layer, no contact and no import. So an undo can't pass for one.
fn is_taking_back(before: State, after: State, tx: Tx) -> Bool {
  after.layers.size() == before.layers.size() - 1
    and after.layers.all_changes(before.layers, (key, old_layer, new_layer) => {
      new_layer is none
        and old_layer?.source is some(:by_member(writer))
        and writer == tx.user_id
        and key.1 != Field.email.name
        and top_key(before, key.0, key.1) == some(key)
    })
    and after.contacts.all_changes(before.contacts, (_, _, _) => false)
    and after.imports.all_changes(before.imports, (_, _, _) => false)
}

// Whether each undo that adopted this layer's field at that time has a copy of the value.
fn has_copies(state: State, key: LayerKey, at: Moment) -> Bool {
  state.imports.all_with_key(it => it.undone_at, at).keys().all(import_id => {
    line = state.undo_lines.get((import_id, key.0)) else return true
    line.adopted.all(field => field.name != key.1)
      or state.adopted_copies.has((import_id, key.0, key.1))
  })
}

fn fits_its_contact(state: State, key: LayerKey, layer: Layer) -> Bool {
  state.contacts.read(
    key.0,
    contact => key.1 != Field.email.name or layer.value == some(contact.email),
  ) else false
}

// ---- Contacts and their notes

fn contact_rules(before: State, after: State, edit tx: Tx) {
  kept_notes =
    tx.keeps_rule("no note is erased", after.notes.all_old_rows(before.notes, _ => false))
  proved require kept_notes

  only_unused = after.contacts.all_changes(before.contacts, (id, _, contact) => {
    contact is not none or (after.layers.count_under(id) == 0 and after.notes.count_under(id) == 0)
  })

  kept_only_unused =
    tx.keeps_rule("a contact is removed only if it has no value or note left", only_unused)
  proved require kept_only_unused

  has_contact = after.notes.all_changes(
    before.notes,
    (key, _, note) => note is none or after.contacts.has(key.0),
  )
  kept_has_contact = tx.keeps_rule("a note belongs to a contact", has_contact)
  proved require kept_has_contact

  // A contact that has no layer for its address shows this record's address, source and time.
  contacts_stand = after.contacts.all_changes(before.contacts, (id, old_contact, new_contact) => {
    (was, now) = (old_contact else return true, new_contact else return true)
    was == Contact { ..now, email: was.email } and has_new_address_edit(before, after, id)
  })

  kept_contacts_stand = tx.keeps_rule(
    "a contact's record changes only by a person's edit of its address",
    contacts_stand,
  )
  proved require kept_contacts_stand
}

fn has_new_address_edit(before: State, after: State, id: Str) -> Bool {
  claim result == any height: Int {
    before.height < height <= after.height
      and after.layers.row((id, Field.email.name, height))?.source is some(:by_member(_))
  }

  for height in before.height..after.height {
    if after.layers.get((id, Field.email.name, height + 1))?.source is some(:by_member(_)) {
      return true
    }
  }

  false
}

// ---- Sources, of values and contacts alike

fn source_rule(before: State, after: State, edit tx: Tx) {
  is_signed = after.layers.all_new_values(
    before.layers,
    layer => (layer.source, layer.written_at),
    ((source, at)) => is_writing(before, after, tx, source, at),
  )
    and after.contacts.all_new_values(
      before.contacts,
      contact => (contact.created_by, contact.created_at),
      ((source, at)) => is_writing(before, after, tx, source, at),
    )
  kept_is_signed = tx.keeps_rule("a value names who wrote it, and when", is_signed)
  proved require kept_is_signed
}

// Whether this change is being made at that time, and is that member's or commits that import.
fn is_writing(before: State, after: State, tx: Tx, source: Source, at: Moment) -> Bool {
  at == tx.now and match source {
    :by_member(id) => id == tx.user_id
    :by_import(id) => status_of(before, id) == :ready
      and status_of(after, id) == :committed
      and after.imports.read(id, record => record.committed?.at == some(at)) == true
  }
}

// ---- Imports, their files and their dry runs' rows

fn import_rules(before: State, after: State, edit tx: Tx) {
  rows_add_up = after.imports.all_changes(before.imports, (id, _, record) => {
    counts = record?.dry_run?.counts else return true
    record?.row_count == some(counts.total()) and after.verdicts.count_under(id) == counts.total()
  })

  // This isn't proved, since `row_count` comes from an earlier reading of the file.
  tx.guard_rule("an import's outcomes add up to its rows", rows_add_up)

  // This doesn't ask access.stet, so that a mistake there would break the proof. A member's role
  // is 0.
  is_administrator = tx.role > 0
  moves_forward = after.imports.all_changes(before.imports, (_, old_record, new_record) => {
    may_move(old_record?.status(), new_record?.status(), is_administrator)
  })

  kept_moves_forward =
    tx.keeps_rule("only an administrator commits or undoes an import, and only once", moves_forward)
  proved require kept_moves_forward

  records_stand = after.imports.all_changes(before.imports, (_, old_record, new_record) => {
    keeps_its_past(old_record else return true, new_record else return true)
  })

  kept_records_stand = tx.keeps_rule("an import's past isn't rewritten", records_stand)
  proved require kept_records_stand

  files_stand = after.files.all_changes(before.files, (id, _, file) => {
    if file is none { not is_draft(after, id) } else { not before.imports.has(id) }
  })

  kept_files_stand = tx.keeps_rule("a draft's file stays as it was uploaded", files_stand)
  proved require kept_files_stand

  rows_stand = after.verdicts.all_changes(before.verdicts, (key, _, verdict) => {
    (from, to) = (status_of(before, key.0), status_of(after, key.0))
    if verdict is none {
      is_draft(before, key.0) and (to is none or to == :checking)
    } else {
      from == :checking and to == :ready
    }
  })

  kept_rows_stand =
    tx.keeps_rule("a dry run's rows stay as listed, and for good once committed", rows_stand)
  proved require kept_rows_stand
}

fn status_of(state: State, id: Str) -> Status? { state.imports.read(id, record => record.status()) }

fn is_draft(state: State, id: Str) -> Bool {
  state.imports.read(id, record => record.committed is none) else false
}

// None stands for an import that isn't stored.
fn may_move(from: Status?, to: Status?, is_administrator: Bool) -> Bool {
  match (from, to) {
    (some(:ready), some(:committed)) | (some(:committed), some(:undone)) => is_administrator
    (some(:committed | :undone), _) | (_, some(:committed | :undone)) => false
    else => true
  }
}

fn keeps_its_past(was: Import, now: Import) -> Bool {
  // A new field won't compile until it's listed here. Nothing changes once an import is undone.
  Import {
    name,
    uploaded,
    columns,
    row_count,
    separator,
    multiline_rows,
    dry_run,
    committed,
    undone: _,
    undo_counts: _,
  } = was

  now.name == name
    and now.uploaded == uploaded
    and now.columns == columns
    and now.row_count == row_count
    and now.separator == separator
    and now.multiline_rows == multiline_rows
    and (committed is none or now.committed == committed)
    and (now.dry_run == dry_run or (now.committed is none and may_follow(dry_run, now.dry_run)))
}

// An administrator approves a dry run by its number, so a number is never used for another.
fn may_follow(earlier: DryRun?, later: DryRun?) -> Bool {
  was = earlier else return true
  now = later else return false
  now.number > was.number or was == DryRun { ..now, counts: none }
}

// ---- Undos' reports

fn report_rules(before: State, after: State, edit tx: Tx) {
  reports_stand = after.undo_lines.all_changes(before.undo_lines, (key, old_line, _) => {
    old_line is none and status_of(before, key.0) == :committed and after.is_undone(key.0)
  })

  kept_reports_stand =
    tx.keeps_rule("an undo's report is written once, by that undo", reports_stand)
  proved require kept_reports_stand

  copies_stand = after.adopted_copies.all_changes(
    before.adopted_copies,
    (key, old_copy, new_copy) => {
      old_copy is none and new_copy == adopting.reported_value(before, key.0, key.1, key.2)
    },
  )

  kept_copies_stand =
    tx.keeps_rule("a report's copy of a value is what it showed, for good", copies_stand)
  proved require kept_copies_stand
}

// ---- What the proofs say of all the rows

// What's true of a new server's data, and after every change.
pub spec fn State.is_valid(self) -> Bool {
  every key: LayerKey {
    if @layers.row(key) is some(layer) {
      key.2 <= @height
        and @contacts.row(key.0) is some(contact)
        and (key.1 != Field.email.name
          or layer.value == some(contact.email)
          or has_edit_above(self, key))
    }
  }
}

// An earlier address lies under a person's edit, so no undo can uncover it.
spec fn has_edit_above(state: State, key: LayerKey) -> Bool {
  any height: Int {
    height > key.2 and state.layers.row((key.0, key.1, height))?.source is some(:by_member(_))
  }
}

pub proof fn new_state_is_valid() { claim State {}.is_valid() }

spec fn new_layers_are_highest(before: State, after: State) -> Bool {
  every added: LayerKey {
    if before.layers.row(added) is none and after.layers.row(added) is not none {
      every earlier: LayerKey {
        if before.layers.row(earlier) is not none { earlier.2 < added.2 }
      }
    }
  }
}
