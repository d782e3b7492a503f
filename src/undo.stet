// Withdrawing a committed import.
import error
import server/saved_state { Tx }
import ./access
import ./adopting
import ./contacts
import ./fields { Field, Value }
import ./state { Import, LayerKey, stamp, State }
import ./undo_preview
import ./undo_report { Line, Totals }
import ./undo_spec {
  has_adopted, has_layer_from, is_adoption, is_from, is_highest_survivor, may_adopt, will_stay,
}

// `token` is from the preview that the administrator has read, if any.
pub fn undo(edit state: State, tx: Tx, id: Str, adopt: [Field] = [], token: Text? = none) {
  // An administrator can always undo a committed import, unless a preview would now have another
  // token than the one that they give. A member's role is 0.
  claim succeeds
    == (tx.role > 0
      and (old state).imports.row(id)?.status() == :committed
      and if token is some(given) { given == undo_preview.summarize(old state, id, adopt).token })

  // The import's layers go, every other layer stays just as it was, and only adopting adds one.
  claim if succeeds { are_layers_left(old state, state, id, adopt, tx) }

  // Each field's top layer is then the highest that isn't the import's. So a later value is still
  // shown, and an earlier one is uncovered.
  claim if succeeds {
    every key: LayerKey {
      if is_highest_survivor(old state, key, id) { contacts.is_top(state, key) }
    }
  }

  // A contact goes only if it had no note, and this import had written all of its layers.
  claim if succeeds {
    every contact_id: Text {
      if (old state).contacts.row(contact_id) is not none
          and state.contacts.row(contact_id) is none {
        (every note_id: Text { (old state).notes.row((contact_id, note_id)) is none })
          and every key: LayerKey {
            if key.0 == contact_id and (old state).layers.row(key) is some(layer) {
              is_from(layer, id)
            }
          }
      }
    }
  }

  // A contact that stays has the record that it had.
  claim every contact_id: Text {
    state.contacts.row(contact_id) is none
      or state.contacts.row(contact_id) == (old state).contacts.row(contact_id)
  }

  // Each contact that the import wrote to is gone if nothing else needed it, and is truly reported.
  claim if succeeds {
    every contact_id: Text {
      if has_layer_from(old state, contact_id, id) {
        (state.contacts.row(contact_id) is not none) == will_stay(old state, id, contact_id)
          and state.undo_lines.row((id, contact_id)) is some(line)
          and undo_spec.is_line(old state, id, contact_id, adopt, line)
      }
    }
  }

  // Each field then shows what its line took it to. One that's adopted shows what it did before.
  claim if succeeds {
    every contact_id: Text {
      if has_layer_from(old state, contact_id, id) {
        shows_as_listed(old state, state, id, contact_id, adopt)
      }
    }
  }

  // No other contact is reported.
  claim every line: (Text, Text) {
    if state.undo_lines.row(line) != (old state).undo_lines.row(line) {
      line.0 == id and has_layer_from(old state, line.1, id)
    }
  }

  access.permit_administering(tx)
  var record = undoable(state, id)
  if token is some(approved) and approved != undo_preview.summarize(state, id, adopt).token {
    fail error.conflict(
      "the undo wouldn't do what that preview listed, so preview it again",
      code: "stale_preview",
    )
  }

  before = copy state
  contact_ids = undo_report.contacts_of(before, id)
  lines = contact_ids.map(contact_id => undo_report.describe(before, id, contact_id, adopt))
  prove every i, line in lines {
    undo_spec.are_adopted(before, id, contact_ids[i], adopt, line.adopted)
  }

  prove every contact_id: Text {
    every field in adopt {
      if may_adopt(before, id, contact_id, field) {
        has_layer_from(before, contact_id, id)
          and any i, line in lines { contact_ids[i] == contact_id and line.adopted.has(field) }
      }
    }
  }

  withdraw_layers(edit state, id)
  remove_unused(edit state, contact_ids)
  prove every contact_id: Text {
    is_unused(state, contact_id) == not will_stay(before, id, contact_id)
  }

  adopting.write_values(before, edit state, tx, contact_ids, lines)
  prove every key: LayerKey {
    if not undo_spec.survives(before, key, id) and state.layers.row(key) is not none {
      any field: Field {
        adopt.has(field)
          and may_adopt(before, id, key.0, field)
          and is_adoption(before, state, key, field, tx)
      }
    }
  }

  prove are_layers_left(before, state, id, adopt, tx)
  record.undone = stamp(tx)
  record.undo_counts = write_report(edit state, id, contact_ids, lines)
  state.imports.put(id, record)

  prove are_layers_left(before, state, id, adopt, tx)
  prove every contact_id in contact_ids {
    shows_as_listed(before, state, id, contact_id, adopt)
  } by {
    fields_follow_layers(before, state, id, contact_id, adopt, tx)
  }
}

// Returns an import, or fails if it can't be undone.
pub fn undoable(state: State, id: Str) -> Import {
  record = error.found(state.imports.get(id))
  match record.status() {
    :committed => record
    :undone => fail error.conflict("the import has been undone", code: "already_undone")
    :unmapped | :checking | :ready =>
      fail error.conflict("the import isn't committed", code: "not_committed")
  }
}

spec fn is_unused(state: State, id: Str) -> Bool {
  state.layers.count_in(:under(id)) == 0 and state.notes.count_in(:under(id)) == 0
}

spec fn are_layers_left(before: State, after: State, id: Str, adopt: [Field], tx: Tx) -> Bool {
  (every key: LayerKey {
    if undo_spec.survives(before, key, id) {
      after.layers.row(key) == before.layers.row(key)
    } else {
      after.layers.row(key) is none or any field in adopt {
        may_adopt(before, id, key.0, field) and is_adoption(before, after, key, field, tx)
      }
    }
  })
    and every contact_id: Text {
      every field in adopt {
        if may_adopt(before, id, contact_id, field) {
          has_adopted(before, after, contact_id, field, tx)
        }
      }
    }
}

spec fn shows_as_listed(
  before: State,
  after: State,
  id: Str,
  contact_id: Str,
  adopt: [Field],
) -> Bool {
  every field: Field {
    every value: Value? {
      is_listed = if adopt.has(field) and may_adopt(before, id, contact_id, field) {
        contacts.shows(before, contact_id, field, value)
      } else {
        undo_spec.will_show(before, id, contact_id, field, value)
      }

      if contacts.shows(after, contact_id, field, value) { is_listed }
    }
  }
}

proof fn fields_follow_layers(
  before: State,
  after: State,
  id: Str,
  contact_id: Str,
  adopt: [Field],
  tx: Tx,
) {
  require are_layers_left(before, after, id, adopt, tx)
  require after.contacts.row(contact_id)
    == if will_stay(before, id, contact_id) { before.contacts.row(contact_id) } else { none }
  claim shows_as_listed(before, after, id, contact_id, adopt)
}

spec fn is_without_import(before: State, after: State, import_id: Str) -> Bool {
  every key: LayerKey {
    if before.layers.row(key) is some(layer) and is_from(layer, import_id) {
      after.layers.row(key) is none
    } else {
      after.layers.row(key) == before.layers.row(key)
    }
  }
}

// Takes an import's layers out of their stacks, at whatever height.
fn withdraw_layers(edit state: State, import_id: Str) {
  claim is_without_import(old state, state, import_id)

  keys = state.layers.all_with_key(it => it.of_import, import_id).keys()
  for done, key in keys {
    invariant every other: LayerKey {
      state.layers.row(other)
        == if keys[..done].has(other) { none } else { (old state).layers.row(other) }
    }

    state.layers.remove(key)
  }
}

// Every edit leaves a layer, and so does every row of an import that's still committed.
fn remove_unused(edit state: State, ids: [Text]) {
  claim every id: Text {
    state.contacts.row(id)
      == if ids.has(id) and is_unused(state, id) { none } else { (old state).contacts.row(id) }
  }

  for id in ids {
    if state.layers.count_under(id) == 0 and state.notes.count_under(id) == 0 {
      state.contacts.remove(id)
    }
  }
}

fn write_report(
  edit state: State,
  import_id: Str,
  contact_ids: [Text],
  take lines: List<Line>,
) -> Totals {
  claim every i, line in old lines {
    state.undo_lines.row((import_id, contact_ids[i])) == some(line)
  }

  claim every key: (Text, Text) {
    state.undo_lines.row(key) == (old state).undo_lines.row(key)
      or ((old state).undo_lines.row(key) is none and key.0 == import_id and contact_ids.has(key.1))
  }

  var totals = Totals {}
  for i, line in take lines {
    totals.add(line.fate)
    state.undo_lines.insert((import_id, contact_ids[i]), line)
  }

  totals
}
