// Taking back a mistaken edit.
import error
import server/saved_state { Tx }
import ./access
import ./contacts
import ./fields { Field }
import ./state { State }
import ./undo_report

// Removes a field's top layer, if the member who is making the change wrote it.
pub fn take_back(edit state: State, tx: Tx, id: Str, field: Field) {
  if field is :email {
    fail error.with_field(error.bad_request("an address can't be taken back"), "field")
  }

  _ = error.found(state.contacts.get(id))
  key = contacts.top_key(state, id, field.name) else fail not_your_edit()
  layer = state.layers.get(key) else panic("the top layer is there")
  if not access.may_take_back(tx, layer) { fail not_your_edit() }
  undo_report.copy_if_adopted(edit state, id, field, layer.written_at)
  state.layers.remove(key)
}

fn not_your_edit() -> error.Error {
  error.conflict("the field's latest entry isn't an edit of yours", code: "not_your_edit")
}
