// Withdrawing a committed import.
import error
import server/saved_state { Tx }
import ./access
import ./contacts
import ./state { Layer, LayerKey, stamp, State }
import ./undo_report { Totals }

pub fn undo(edit state: State, tx: Tx, id: Str) {
  // The import's layers go, and every other layer stays just as it was.
  claim if succeeds { is_without_import(old state, state, id) }

  // Each field's top layer is then the highest that isn't the import's. So a later value is still
  // shown, and an earlier one is uncovered.
  claim if succeeds {
    every key: LayerKey {
      if is_highest_survivor(old state, key, id) { contacts.is_top(state, key) }
    }
  }

  // A contact goes only if it had no note, and this import had written all of its layers.
  claim if succeeds {
    every contact_id: Text {
      if (old state).contacts.row(contact_id) is not none
          and state.contacts.row(contact_id) is none {
        (every note_id: Text { (old state).notes.row((contact_id, note_id)) is none })
          and every key: LayerKey {
            if key.0 == contact_id and (old state).layers.row(key) is some(layer) {
              is_from(layer, id)
            }
          }
      }
    }
  }

  // A contact that stays has the record that it had.
  claim every contact_id: Text {
    state.contacts.row(contact_id) is none
      or state.contacts.row(contact_id) == (old state).contacts.row(contact_id)
  }

  access.permit_administering(tx)
  var record = error.found(state.imports.get(id))
  match record.status() {
    :committed => {}
    :undone => fail error.conflict("the import has been undone", code: "already_undone")
    :unmapped | :checking | :ready =>
      fail error.conflict("the import isn't committed", code: "not_committed")
  }

  record.undone = stamp(tx)
  state.imports.put(id, record)
  before = copy state
  var totals = Totals {}
  for contact_id in withdraw_layers(edit state, id) {
    remove_if_unused(edit state, contact_id)
    line = undo_report.describe(before, state, contact_id)
    totals.add(line.fate)
    state.undo_lines.insert((id, contact_id), line)
  }

  record.undo_counts = totals
  state.imports.put(id, record)
}

spec fn is_from(layer: Layer, import_id: Str) -> Bool {
  layer.source is :by_import(id) and id == import_id
}

// Whether a layer isn't the import's, and all of those above it are.
spec fn is_highest_survivor(state: State, key: LayerKey, import_id: Str) -> Bool {
  state.layers.row(key) is some(layer) and not is_from(layer, import_id) and every height: Int {
    if height > key.2 and state.layers.row((key.0, key.1, height)) is some(above) {
      is_from(above, import_id)
    }
  }
}

spec fn is_without_import(before: State, after: State, import_id: Str) -> Bool {
  every key: LayerKey {
    if before.layers.row(key) is some(layer) and is_from(layer, import_id) {
      after.layers.row(key) is none
    } else {
      after.layers.row(key) == before.layers.row(key)
    }
  }
}

// Takes an import's layers out of their stacks, at whatever height. Returns their contacts' ids.
fn withdraw_layers(edit state: State, import_id: Str) -> List<Text> {
  claim is_without_import(old state, state, import_id)

  keys = state.layers.all_with_key(it => it.of_import, import_id).keys()
  for done, key in keys {
    invariant every other: LayerKey {
      state.layers.row(other)
        == if keys[..done].has(other) { none } else { (old state).layers.row(other) }
    }

    state.layers.remove(key)
  }

  var contact_ids: List<Text> = keys.map(key => key.0)
  contact_ids.dedup()  // The keys are in order, so each contact's are together.
  contact_ids
}

// Every edit leaves a layer, and so does every row of an import that's still committed.
fn remove_if_unused(edit state: State, id: Str) {
  if state.layers.count_under(id) == 0 and state.notes.count_under(id) == 0 {
    state.contacts.remove(id)
  }
}
