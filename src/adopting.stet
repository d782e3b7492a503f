// Values that an administrator keeps, as their own edits, when they undo an import.
//
// A report has to show an adopted value for good. But if every line held its values, a few large
// undos would overfill the server. So a value is stored just once, and lasts like this:
//
// 1. A `Line` of the report names just the fields that are adopted.
// 2. `write_values` adds each value as a layer that has the undo's time. Nothing else was left in
//    that stack, so the layer is at the bottom, and stays there while others come and go.
// 3. `reported_value` reads it from there.
// 4. Only taking back removes such a layer. That calls `copy_if_adopted` first, which finds the
//    undo by its time, in the index `undone_at`, and puts the value in `adopted_copies`. From then
//    on, `reported_value` reads the copy.
//
// The stored rules check this on their own. They refuse a change that removes the layer without a
// copy (`has_copies` in rules.stet), and one that alters a copy.
import error
import server/saved_state { Tx }
import ./contacts
import ./fields { Field, Value }
import ./state { Layer, State }
import ./undo_report { Line }
import ./undo_spec

// Returns the fields that a client has asked to adopt.
pub fn read_fields(names: [Text]) -> List<Field> {
  var named = List<Field>()
  for name in names {
    if Field.from_name(name) is some(field) and field is not :email {
      named.push_unique(field)
    } else {
      fail error.with_field(
        error.bad_request("may only have first_name, last_name, company, job_title and phone"),
        "adopt",
      )
    }
  }

  named
}

// Writes the values that an undo's lines adopt. `before` is the data as it was before that undo.
pub fn write_values(before: State, edit state: State, tx: Tx, contact_ids: [Text], lines: [Line]) {
  proved require contact_ids.size == lines.size
  claim contacts.is_stacked_on(old state, state)
  claim undo_spec.adopts_each(before, state, tx, contact_ids, lines)
  claim undo_spec.adopts_no_other(before, old state, state, tx, contact_ids, lines)

  for i, line in lines {
    for field in line.adopted {
      contacts.add_layer(edit state, contact_ids[i], field, Layer {
        value: contacts.shown_value(before, contact_ids[i], field),
        source: :by_member(tx.user_id),
        written_at: tx.now,
      })
    }
  }
}

// Returns the value of a field that a line lists as adopted. That serves a preview too, since the
// import's layer is then the only one in its stack.
pub fn reported_value(state: State, import_id: Str, id: Str, field_name: Str) -> Value? {
  claim match state.adopted_copies.row((import_id, id, field_name)) {
    some(value) => result == some(value)
    none => undo_spec.is_bottom_value(state, id, field_name, result)
  }

  if state.adopted_copies.get((import_id, id, field_name)) is some(value) { return value }
  for row in state.layers.all().under((id, field_name)) {
    spec key = row.key()
    prove key.0 == id and key.1 == field_name
    prove state.layers.row((id, field_name, key.2)) == some(row.value())
    prove every below: Int {
      if below < key.2 { state.layers.row((id, field_name, below)) is none }
    }

    return row.value().value
  }

  none
}

// Call this before removing a person's layer. A layer that wasn't adopted may share an undo's time,
// which only makes the copy early.
pub fn copy_if_adopted(edit state: State, id: Str, field: Field, written_at: Moment) {
  claim every import_id: Text {
    if state.imports.row(import_id)?.undone?.at == some(written_at)
        and state.undo_lines.row((import_id, id)) is some(line)
        and line.adopted.has(field) {
      state.adopted_copies.row((import_id, id, field.name)) is not none
    }
  }

  claim every key: (Text, Text, Text) {
    state.adopted_copies.row(key) == (old state).adopted_copies.row(key)
      or ((old state).adopted_copies.row(key) is none
        and undo_spec.is_bottom_value(old state, key.1, key.2, state.adopted_copies.row(key)))
  }

  for import_id in state.imports.all_with_key(it => it.undone_at, written_at).keys() {
    if state.undo_lines.read((import_id, id), line => line.adopted.has(field)) == true
        and not state.adopted_copies.has((import_id, id, field.name)) {
      value = reported_value(state, import_id, id, field.name) else panic("it's still in its stack")
      state.adopted_copies.insert((import_id, id, field.name), value)
    }
  }
}
