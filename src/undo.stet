// Withdrawing a committed import. undo_spec.stet has the terms that these claims use.
part undo_proof

import error
import server/saved_state { Tx }
import ./access
import ./adopting
import ./fields { Field }
import ./import_contacts
import ./state { Import, LayerKey, stamp, State }
import ./undo_preview
import ./undo_report { Line, Totals }
import ./undo_spec {
  are_layers_left, has_layer_from, is_adoption, is_unused, is_without_import, may_adopt,
  shows_as_listed, will_stay,
}

// `token` is from the preview that the administrator has read, if any.
pub fn undo(edit state: State, tx: Tx, id: Str, adopt: [Field] = [], token: Text? = none) {
  // An administrator can always undo a committed import, unless a preview would now have another
  // token than the one that they give. A member's role is 0.
  claim succeeds
    == (tx.role > 0
      and (old state).imports.row(id)?.status() == :committed
      and if token is some(given) { given == undo_preview.summarize(old state, id, adopt).token })

  // The import's layers go, every other layer stays just as it was, and only adopting adds one.
  claim if succeeds { are_layers_left(old state, state, id, adopt, tx) }

  // Each field's top layer is then the highest that isn't the import's. So a later value is still
  // shown, and an earlier one is uncovered.
  claim if succeeds { undo_spec.are_survivors_on_top(old state, state, id) }

  // A contact goes only if it had no note, and this import had written all of its layers.
  claim if succeeds { undo_spec.removes_only_untouched(old state, state, id) }

  // A contact that stays has the record that it had.
  claim undo_spec.keeps_records(old state, state)

  // Each contact that the import wrote to is gone if nothing else needed it, and is truly reported.
  claim if succeeds { undo_spec.reports_each_contact(old state, state, id, adopt) }

  // Each field then shows what its line took it to. One that's adopted shows what it did before.
  claim if succeeds { undo_spec.all_show_as_listed(old state, state, id, adopt) }

  // No other contact is reported.
  claim undo_spec.reports_no_other(old state, state, id)

  access.permit_administering(tx)
  var record = undoable(state, id)
  if token is some(approved) and approved != undo_preview.summarize(state, id, adopt).token {
    fail error.conflict(
      "the undo wouldn't do what that preview listed, so preview it again",
      code: "stale_preview",
    )
  }

  // The lines are worked out first, just as a preview's are.
  before = copy state
  contact_ids = import_contacts.all(before, id)
  lines = contact_ids.map(contact_id => undo_report.describe(before, id, contact_id, adopt))
  spec listed = lines

  remove_layers(edit state, id)
  remove_unused(edit state, contact_ids)
  spec emptied = state
  adopting.write_values(before, edit state, tx, contact_ids, lines)

  record.undone = stamp(tx)
  record.undo_counts = write_report(edit state, id, contact_ids, lines)
  state.imports.put(id, record)
  proof steps_add_up(before, emptied, state, tx, id, adopt, contact_ids, listed)
}

// Returns an import, or fails if it can't be undone.
pub fn undoable(state: State, id: Str) -> Import {
  record = error.found(state.imports.get(id))
  match record.status() {
    :committed => record
    :undone => fail error.conflict("the import has been undone", code: "already_undone")
    :unmapped | :checking | :ready =>
      fail error.conflict("the import isn't committed", code: "not_committed")
  }
}

// Takes an import's layers out of their stacks, at whatever height.
fn remove_layers(edit state: State, import_id: Str) {
  claim is_without_import(old state, state, import_id)

  keys = state.layers.all_with_key(it => it.of_import, import_id).keys()
  for done, key in keys {
    invariant every other: LayerKey {
      state.layers.row(other)
        == if keys[..done].has(other) { none } else { (old state).layers.row(other) }
    }

    state.layers.remove(key)
  }
}

// Every edit leaves a layer, and so does every row of an import that's still committed.
fn remove_unused(edit state: State, ids: [Text]) {
  claim every id: Text {
    state.contacts.row(id)
      == if ids.has(id) and is_unused(state, id) { none } else { (old state).contacts.row(id) }
  }

  for id in ids {
    if state.layers.count_under(id) == 0 and state.notes.count_under(id) == 0 {
      state.contacts.remove(id)
    }
  }
}

fn write_report(
  edit state: State,
  import_id: Str,
  contact_ids: [Text],
  take lines: List<Line>,
) -> Totals {
  claim every i, line in old lines {
    state.undo_lines.row((import_id, contact_ids[i])) == some(line)
  }

  claim every key: (Text, Text) {
    state.undo_lines.row(key) == (old state).undo_lines.row(key)
      or ((old state).undo_lines.row(key) is none and key.0 == import_id and contact_ids.has(key.1))
  }

  var totals = Totals {}
  for i, line in take lines {
    totals.add(line.fate)
    state.undo_lines.insert((import_id, contact_ids[i]), line)
  }

  totals
}
