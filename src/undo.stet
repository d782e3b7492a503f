// Withdrawing a committed import.
import error
import server/saved_state { Tx }
import ./access
import ./state { stamp, State }
import ./undo_report { Totals }

pub fn undo(edit state: State, tx: Tx, id: Str) {
  access.permit_administering(tx)
  var record = error.found(state.imports.get(id))
  match record.status() {
    :committed => {}
    :undone => fail error.conflict("the import has been undone", code: "already_undone")
    :unmapped | :checking | :ready =>
      fail error.conflict("the import isn't committed", code: "not_committed")
  }

  record.undone = stamp(tx)
  state.imports.put(id, record)
  before = copy state
  var totals = Totals {}
  for contact_id in withdraw_layers(edit state, id) {
    remove_if_unused(edit state, contact_id)
    line = undo_report.describe(before, state, contact_id)
    totals.add(line.fate)
    state.undo_lines.insert((id, contact_id), line)
  }

  record.undo_counts = totals
  state.imports.put(id, record)
}

// Takes an import's layers out of their stacks, at whatever height. Returns their contacts' ids.
fn withdraw_layers(edit state: State, import_id: Str) -> List<Text> {
  keys = state.layers.all_with_key(it => it.of_import, import_id).keys()
  for key in keys { state.layers.remove(key) }
  var contact_ids: List<Text> = keys.map(key => key.0)
  contact_ids.dedup()  // The keys are in order, so each contact's are together.
  contact_ids
}

// Every edit leaves a layer, and so does every row of an import that's still committed.
fn remove_if_unused(edit state: State, id: Str) {
  if state.layers.count_under(id) == 0 and state.notes.count_under(id) == 0 {
    state.contacts.remove(id)
  }
}
