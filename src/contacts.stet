// Reading and writing contacts, whose fields are stacks of layers.
import error
import server/saved_state { Tx }
import ./fields { Field, Value }
import ./state { Contact, Layer, Source, State }

// What a person writes. None clears a field.
pub type Edits = Map<Field, Value?>

pub fn find_by_email(state: State, email: Str) -> Text? {
  (id, _) = try state.contacts.find(it => it.email, email)
  id
}

pub fn top_layer(state: State, id: Str, field: Field) -> Layer? {
  for row in state.layers.all().under((id, field.name)).reversed() { return row.value() }
  if field is not :email { return none }

  // A contact that outlasts the import that created it is still known by that import's address.
  contact = try state.contacts.get(id)
  Layer { value: contact.email, source: contact.created_by, written_at: contact.created_at }
}

pub fn shown_value(state: State, id: Str, field: Field) -> Value? {
  (try top_layer(state, id, field)).value
}

// Puts a layer on top of one field.
pub fn add_layer(edit state: State, id: Str, field: Field, take layer: Layer) {
  state.height += 1
  state.layers.insert((id, field.name, state.height), layer)
}

// Adds a contact that has no layers yet, and returns its id.
pub fn insert(edit state: State, edit tx: Tx, email: Value, created_by: Source) -> Text {
  id = tx.new_id()
  state.contacts.insert(id, Contact { email, created_by, created_at: tx.now })
  id
}

// Adds a contact for the member who is making the change, and returns its id.
pub fn create(edit state: State, edit tx: Tx, edits: Edits) -> Text {
  email = error.check_field("fields.email", edits.get(:email) else none, "is needed")
  if find_by_email(state, email) is not none { fail email_taken() }
  id = insert(edit state, edit tx, email, :by_member(tx.user_id))
  add_edits(edit state, tx, id, edits)
  id
}

// Writes fields for the member who is making the change.
pub fn update(edit state: State, tx: Tx, id: Str, edits: Edits) {
  contact = error.found(state.contacts.get(id))
  if edits.get(:email) is some(some(email)) {
    if find_by_email(state, email) is some(holder) and holder != id { fail email_taken() }
    state.contacts.put(id, Contact { ..contact, email })
  }

  add_edits(edit state, tx, id, edits)
}

fn email_taken() -> error.Error {
  error.conflict("another contact has that address", code: "email_taken")
}

// A value that the field already shows gets a layer too. The person has vouched for it, so it has
// to outlast the import beneath it.
fn add_edits(edit state: State, tx: Tx, id: Str, edits: Edits) {
  for field, value in edits {
    add_layer(edit state, id, field, Layer {
      value,
      source: :by_member(tx.user_id),
      written_at: tx.now,
    })
  }
}
