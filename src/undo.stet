// Withdrawing a committed import.
import error
import server/saved_state { Tx }
import ./access
import ./state { LayerKey, stamp, State }

pub fn undo(edit state: State, tx: Tx, id: Str) {
  access.permit_administering(tx)
  var record = error.found(state.imports.get(id))
  match record.status() {
    :committed => {}
    :undone => fail error.conflict("the import has been undone", code: "already_undone")
    :unmapped | :checking | :ready =>
      fail error.conflict("the import isn't committed", code: "not_committed")
  }

  record.undone = stamp(tx)
  state.imports.put(id, record)
  withdrawn = withdraw_layers(edit state, id)
  for keys in withdrawn.chunks_by(key => key.0) { remove_if_unused(edit state, keys[0].0) }
}

// Takes an import's layers out of their stacks, at whatever height. Returns their keys, in order.
fn withdraw_layers(edit state: State, import_id: Str) -> List<LayerKey> {
  keys = state.layers.all_with_key(it => it.of_import, import_id).keys()
  for key in keys { state.layers.remove(key) }
  keys
}

// Every edit leaves a layer, and so does every row of an import that's still committed.
fn remove_if_unused(edit state: State, id: Str) {
  if state.layers.count_under(id) == 0 and state.notes.count_under(id) == 0 {
    state.contacts.remove(id)
  }
}
