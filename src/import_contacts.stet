// Finding the contacts that an import wrote to, which are those that have its layers.
import server/store
import ./fields { Field }
import ./state { LayerKey, State }
import ./undo_spec { has_layer_from, is_from }

// Returns their ids, in order.
pub fn all(state: State, import_id: Str) -> List<Text> {
  claim every id in result { has_layer_from(state, id, import_id) }
  claim every key: LayerKey {
    if state.layers.row(key) is some(layer) and is_from(layer, import_id) { result.has(key.0) }
  }

  var ids = List<Text>()
  for row in state.layers.all_with_key(it => it.of_import, import_id) {
    invariant every key: LayerKey {
      if state.layers.row(key) is some(layer) and is_from(layer, import_id) {
        ids.has(key.0) or _rest.rows_left().has(key)
      }
    }

    (id, _, _) = row.key()
    if ids.last() != some(id) { ids.push(id) }  // Each contact's keys are together.
  }

  ids
}

// Returns one page of the same contacts, in the same order. `to_item` may leave one out.
//
// The store's cursor names a layer, so each contact needs one layer to stand for it. That's the
// address, which an import writes to every contact. `all` doesn't rely on that, so that an undo is
// proved to miss no contact, whatever data it starts from.
pub fn page<Item: Owned>(
  state: State,
  import_id: Str,
  from: Str,
  limit: Int,
  to_item: fn(Str) -> Item?,
) -> store.Page<Item> {
  layers = state.layers.all_with_key(it => it.of_import, import_id)
  layers.page(from, limit, ((id, field_name, _), _) => {
    if field_name == Field.email.name { to_item(id) } else { none }
  })
}
