// The rules about stored data. They run after every change, whichever route or job made it, and
// nothing is saved if one is broken.
part of state

pub State is saved_state.Stored {
  keeps_members = true

  fn rules(before: State, after: State, edit tx: Tx) {
    // A new table won't compile until it's listed here.
    State { contacts, layers, notes, imports, files: _, verdicts, undo_lines: _, height: _ } = after

    only_withdrawn = layers.all_old_rows(before.layers, layer => {
      layer.source is :by_import(id) and after.is_undone(id)
    })

    kept_only_withdrawn =
      tx.keeps_rule("a value is erased only if its own import is undone", only_withdrawn)
    proved require kept_only_withdrawn

    none_left = imports.all_changes(before.imports, (id, _, record) => {
      record?.undone is none or layers.count_by(it => it.of_import, id) == 0
    })

    kept_none_left = tx.keeps_rule("an undone import leaves no value behind", none_left)
    proved require kept_none_left

    kept_notes = tx.keeps_rule("no note is erased", notes.all_old_rows(before.notes, _ => false))
    proved require kept_notes

    is_signed = layers.all_new_values(
      before.layers,
      layer => layer.source,
      source => match source {
        :by_member(id) => id == tx.user_id
        :by_import(id) => status_of(before, id) == :ready and status_of(after, id) == :committed
      },
    )
    kept_is_signed = tx.keeps_rule("a value names who wrote it", is_signed)
    proved require kept_is_signed

    only_unused = contacts.all_changes(before.contacts, (id, _, contact) => {
      contact is not none or (layers.count_under(id) == 0 and notes.count_under(id) == 0)
    })

    kept_only_unused =
      tx.keeps_rule("a contact is removed only if it has no value or note left", only_unused)
    proved require kept_only_unused

    has_contact = layers.all_changes(before.layers, (key, _, layer) => {
      layer is none or contacts.has(key.0)
    }) and notes.all_changes(before.notes, (key, _, note) => note is none or contacts.has(key.0))

    kept_has_contact = tx.keeps_rule("a value or a note belongs to a contact", has_contact)
    proved require kept_has_contact

    rows_add_up = imports.all_changes(before.imports, (id, _, record) => {
      counts = record?.dry_run?.counts else return true
      record?.row_count == some(counts.total()) and verdicts.count_under(id) == counts.total()
    })

    // This isn't proved, since `row_count` comes from an earlier reading of the file.
    tx.guard_rule("an import's outcomes add up to its rows", rows_add_up)

    // This doesn't ask access.stet, so that a mistake there would break the proof. A member's role
    // is 0.
    is_administrator = tx.role > 0
    moves_forward = imports.all_changes(before.imports, (_, old_record, new_record) => {
      may_move(old_record?.status(), new_record?.status(), is_administrator)
    })

    kept_moves_forward = tx.keeps_rule(
      "only an administrator commits or undoes an import, and only once",
      moves_forward,
    )
    proved require kept_moves_forward
  }
}

fn status_of(state: State, id: Str) -> Status? { state.imports.get(id)?.status() }

// None stands for an import that isn't stored.
fn may_move(from: Status?, to: Status?, is_administrator: Bool) -> Bool {
  match (from, to) {
    (some(:ready), some(:committed)) | (some(:committed), some(:undone)) => is_administrator
    (some(:committed | :undone), _) | (_, some(:committed | :undone)) => false
    else => true
  }
}
