// Reading and writing contacts, whose fields are stacks of layers.
import error
import server/saved_state { Tx }
import ./fields { address_key, Field, Value }
import ./state { Contact, Layer, LayerKey, Source, State }

// What a person writes. None clears a field.
pub type Edits = Map<Field, Value?>

pub fn find_by_email(state: State, email: Str) -> Text? {
  (id, _) = try state.contacts.find(it => it.email, address_key(email))
  id
}

// Whether a contact is there, and has this address in any spelling.
pub spec fn has_address(state: State, id: Str, email: Str) -> Bool {
  state.contacts.row(id) is some(contact) and address_key(contact.email) == address_key(email)
}

// Whether there's a layer at this key, and none above it.
pub spec fn is_top(state: State, key: LayerKey) -> Bool {
  state.layers.row(key) is not none and every above: Int {
    if above > key.2 { state.layers.row((key.0, key.1, above)) is none }
  }
}

pub spec fn has_on_top(state: State, id: Str, field: Field, layer: Layer) -> Bool {
  any height: Int {
    is_top(state, (id, field.name, height))
      and state.layers.row((id, field.name, height)) == some(layer)
  }
}

pub spec fn has_no_layer(state: State, id: Str, field: Field) -> Bool {
  every height: Int { state.layers.row((id, field.name, height)) is none }
}

pub fn top_key(state: State, id: Str, field_name: Str) -> LayerKey? {
  claim match result {
    some(key) => key.0 == id and key.1 == field_name and is_top(state, key)
    none => every height: Int { state.layers.row((id, field_name, height)) is none }
  }

  for row in state.layers.all().under((id, field_name)).reversed() { return row.key() }

  none
}

pub fn top_layer(state: State, id: Str, field: Field) -> Layer? {
  claim has_no_layer(state, id, field)
    or (result is some(layer) and has_on_top(state, id, field, layer))
  claim if has_no_layer(state, id, field) {
    if field is :email and state.contacts.row(id) is some(contact) {
      result is some(layer)
        and layer.value == some(contact.email)
        and layer.source == contact.created_by
        and layer.written_at == contact.created_at
    } else {
      result is none
    }
  }

  for row in state.layers.all().under((id, field.name)).reversed() {
    spec key = row.key()
    prove key.0 == id and key.1 == field.name
    prove state.layers.row(key) == some(row.value())
    prove state.layers.row((id, field.name, key.2)) == some(row.value())
    prove is_top(state, (id, field.name, key.2))
    return row.value()
  }

  prove has_no_layer(state, id, field)
  if field is not :email { return none }

  // A contact that outlasts the import that created it is still known by that import's address.
  contact = try state.contacts.get(id)
  Layer { value: contact.email, source: contact.created_by, written_at: contact.created_at }
}

pub spec fn shows(state: State, id: Str, field: Field, value: Value?) -> Bool {
  if has_no_layer(state, id, field) {
    value == if field is :email { state.contacts.row(id)?.email } else { none }
  } else {
    any height: Int {
      is_top(state, (id, field.name, height))
        and state.layers.row((id, field.name, height)) is some(layer)
        and layer.value == value
    }
  }
}

pub fn shown_value(state: State, id: Str, field: Field) -> Value? {
  claim shows(state, id, field, result)

  // The address that a contact shows is the one that it's found by.
  claim if state.is_valid() and field is :email { result == state.contacts.row(id)?.email }

  (try top_layer(state, id, field)).value
}

// Each new layer is higher than the latest one before it.
pub spec fn is_stacked_on(before: State, after: State) -> Bool {
  before.height <= after.height and every key: LayerKey {
    if before.layers.row(key) is none and after.layers.row(key) is not none {
      before.height < key.2 <= after.height
    }
  }
}

// Puts a layer on top of one field.
pub fn add_layer(edit state: State, id: Str, field: Field, take layer: Layer) {
  state.height += 1
  state.layers.insert((id, field.name, state.height), layer)
}

// Adds a contact that has no layers yet, and returns its id.
pub fn insert(edit state: State, edit tx: Tx, email: Value, created_by: Source) -> Text {
  id = tx.new_id()
  state.contacts.insert(id, Contact { email, created_by, created_at: tx.now })
  id
}

// Adds a contact for the member who is making the change, and returns its id.
pub fn create(edit state: State, edit tx: Tx, edits: Edits) -> Text {
  claim if succeeds { has_just_edits(old state, state, result, edits, tx) }

  email = error.check_field("fields.email", edits.get(:email) else none, "is needed")
  if find_by_email(state, email) is not none { fail email_taken() }
  id = insert(edit state, edit tx, email, :by_member(tx.user_id))
  add_edits(edit state, tx, id, edits)
  id
}

// Writes fields for the member who is making the change.
pub fn update(edit state: State, tx: Tx, id: Str, edits: Edits) {
  claim if succeeds { has_just_edits(old state, state, id, edits, tx) }

  contact = error.found(state.contacts.get(id))
  if edits.get(:email) is some(typed) {
    email = error.check_field("fields.email", typed, "is needed")
    if find_by_email(state, email) is some(holder) and holder != id { fail email_taken() }
    state.contacts.put(id, Contact { ..contact, email })
  }

  add_edits(edit state, tx, id, edits)
}

// Each edit is a new layer that has the member and the time, and there's no other new layer.
spec fn has_just_edits(before: State, after: State, id: Str, edits: Edits, tx: Tx) -> Bool {
  (every field, value in edits {
    any height: Int {
      is_new_edit(before, after, (id, field.name, height), value, tx)
    }
  })
    and every key: LayerKey {
      after.layers.row(key) == before.layers.row(key)
        or (key.0 == id and any field, value in edits {
          key.1 == field.name and is_new_edit(before, after, key, value, tx)
        })
    }
}

spec fn is_new_edit(before: State, after: State, key: LayerKey, value: Value?, tx: Tx) -> Bool {
  before.layers.row(key) is none
    and after.layers.row(key) is some(layer)
    and layer.value == value
    and layer.source is :by_member(member)
    and member == tx.user_id
    and layer.written_at == tx.now
}

fn email_taken() -> error.Error {
  error.conflict("another contact has that address", code: "email_taken")
}

// A value that the field already shows gets a layer too. The person has vouched for it, so it has
// to outlast the import beneath it.
fn add_edits(edit state: State, tx: Tx, id: Str, edits: Edits) {
  claim has_just_edits(old state, state, id, edits, tx)
  claim is_stacked_on(old state, state)

  for field, value in edits {
    add_layer(edit state, id, field, Layer {
      value,
      source: :by_member(tx.user_id),
      written_at: tx.now,
    })
  }
}
