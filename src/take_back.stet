// Taking back a mistaken edit.
import error
import server/saved_state { Tx }
import ./access
import ./adopting
import ./contacts
import ./fields { Field }
import ./state { LayerKey, State }

// Removes a field's top layer, if the member who is making the change wrote it.
pub fn take_back(edit state: State, tx: Tx, id: Str, field: Field) {
  // It goes through just when the field's top layer is the sender's, whatever their role.
  claim succeeds
    == (field is not :email and (old state).contacts.row(id) is not none and any height: Int {
      contacts.is_top(old state, (id, field.name, height))
        and is_senders(old state, (id, field.name, height), tx)
    })

  // That layer goes, and every other keeps its value, its source, its time and its height.
  claim if succeeds {
    every key: LayerKey {
      is_taken = key.0 == id and key.1 == field.name and contacts.is_top(old state, key)
      state.layers.row(key) == if is_taken { none } else { (old state).layers.row(key) }
    }
  }

  // Nobody else's work is lost, and no contact, note or import changes.
  claim every key: LayerKey {
    is_senders(old state, key, tx) or state.layers.row(key) == (old state).layers.row(key)
  }

  claim identical(state, State {
    ..old state,
    layers: state.layers,
    adopted_copies: state.adopted_copies,
  })

  claim if fails { identical(state, old state) }

  if field is :email {
    fail error.with_field(error.bad_request("an address can't be taken back"), "field")
  }

  _ = error.found(state.contacts.get(id))
  key = contacts.top_key(state, id, field.name) else fail not_your_edit()
  layer = state.layers.get(key) else panic("the top layer is there")
  if not access.may_take_back(tx, layer) { fail not_your_edit() }
  adopting.copy_if_adopted(edit state, id, field, layer.written_at)
  state.layers.remove(key)
}

spec fn is_senders(state: State, key: LayerKey, tx: Tx) -> Bool {
  state.layers.row(key)?.source is some(:by_member(writer)) and writer == tx.user_id
}

fn not_your_edit() -> error.Error {
  error.conflict("the field's latest entry isn't an edit of yours", code: "not_your_edit")
}
