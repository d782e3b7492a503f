// What an undo should do and report, in the terms that its claims use. None of this runs.
import server/saved_state { Tx }
import ./contacts { is_top, shows }
import ./fields { Field, Value }
import ./plan { Change }
import ./state { Layer, LayerKey, State }
import ./undo_report { Fate, Line, Reason, StillShown }

// These terms look at the data before an undo, and say what it will do.

pub spec fn is_from(layer: Layer, import_id: Str) -> Bool {
  layer.source is :by_import(id) and id == import_id
}

pub spec fn has_layer_from(state: State, contact_id: Str, import_id: Str) -> Bool {
  any key: LayerKey {
    key.0 == contact_id and state.layers.row(key) is some(layer) and is_from(layer, import_id)
  }
}

// Whether there's a layer at this key that isn't the import's.
pub spec fn survives(state: State, key: LayerKey, import_id: Str) -> Bool {
  state.layers.row(key) is some(layer) and not is_from(layer, import_id)
}

pub spec fn is_highest_survivor(state: State, key: LayerKey, import_id: Str) -> Bool {
  survives(state, key, import_id) and every height: Int {
    if height > key.2 { not survives(state, (key.0, key.1, height), import_id) }
  }
}

pub spec fn has_no_survivor(state: State, import_id: Str, id: Str, field: Field) -> Bool {
  every height: Int { not survives(state, (id, field.name, height), import_id) }
}

pub spec fn will_be_top(state: State, import_id: Str, id: Str, field: Field, layer: Layer) -> Bool {
  any height: Int {
    is_highest_survivor(state, (id, field.name, height), import_id)
      and state.layers.row((id, field.name, height)) == some(layer)
  }
}

pub spec fn will_stay(state: State, import_id: Str, id: Str) -> Bool {
  (any key: (Text, Text) { key.0 == id and state.notes.row(key) is not none })
    or any key: LayerKey { key.0 == id and survives(state, key, import_id) }
}

pub spec fn will_be_kept(state: State, import_id: Str, id: Str) -> Bool {
  will_stay(state, import_id, id)
    and state.contacts.row(id)?.created_by is some(:by_import(creator))
    and (creator == import_id or state.imports.row(creator)?.undone is not none)
}

// The contact is kept, and the field has a value, and no layer but this import's.
pub spec fn may_adopt(state: State, import_id: Str, id: Str, field: Field) -> Bool {
  will_be_kept(state, import_id, id)
    and field is not :email
    and not shows(state, id, field, none)
    and has_no_survivor(state, import_id, id, field)
}

// What a field shows after the undo, unless it's adopted.
pub spec fn will_show(state: State, import_id: Str, id: Str, field: Field, value: Value?) -> Bool {
  if has_no_survivor(state, import_id, id, field) {
    keeps_address = field is :email and will_stay(state, import_id, id)
    value == if keeps_address { state.contacts.row(id)?.email } else { none }
  } else {
    any layer: Layer {
      will_be_top(state, import_id, id, field, layer) and layer.value == value
    }
  }
}

// Whether a line is right for a contact, given the data before the undo.
pub spec fn is_line(state: State, import_id: Str, id: Str, adopt: [Field], line: Line) -> Bool {
  state.contacts.row(id)?.email == some(line.email)
    and line.fate == fate_of(state, import_id, id, line.changes)
    and are_adopted(state, import_id, id, adopt, line.adopted)
    and are_changes(state, import_id, id, line.adopted, line.changes)
    and line.still_shown is some(still_shown)
    and are_still_shown(state, import_id, id, still_shown)
    and if line.fate is :kept {
      are_reasons(state, id, line.kept_because)
    } else {
      line.kept_because.size == 0
    }
}

// Whether these are the lines of just the contacts that the import wrote to.
pub spec fn are_lines(
  state: State,
  id: Str,
  adopt: [Field],
  contact_ids: [Text],
  lines: [Line],
) -> Bool {
  contact_ids.size == lines.size
    and (every contact_id: Text {
      contact_ids.has(contact_id) == has_layer_from(state, contact_id, id)
    })
    and every i, line in lines { is_line(state, id, contact_ids[i], adopt, line) }
}

spec fn fate_of(state: State, import_id: Str, id: Str, changes: [Change]) -> Fate {
  if not will_stay(state, import_id, id) { return :removed }
  if will_be_kept(state, import_id, id) { return :kept }
  if changes.size == 0 { :unchanged } else { :reverted }
}

pub spec fn are_adopted(
  state: State,
  import_id: Str,
  id: Str,
  adopt: [Field],
  adopted: [Field],
) -> Bool {
  every field: Field {
    adopted.has(field) == (adopt.has(field) and may_adopt(state, import_id, id, field))
  }
}

// Whether this is the value of a field's lowest layer. It's none if there's no layer.
pub spec fn is_bottom_value(state: State, id: Str, field_name: Str, value: Value?) -> Bool {
  (value is none and every height: Int { state.layers.row((id, field_name, height)) is none })
    or any height: Int {
      state.layers.row((id, field_name, height)) is some(layer)
        and layer.value == value
        and every below: Int {
          if below < height { state.layers.row((id, field_name, below)) is none }
        }
    }
}

// Each change will happen, and each of the other fields is adopted or will show what it does now.
pub spec fn are_changes(
  state: State,
  import_id: Str,
  id: Str,
  adopted: [Field],
  changes: [Change],
) -> Bool {
  (every change in changes {
    change.from != change.to
      and not adopted.has(change.field)
      and shows(state, id, change.field, change.from)
      and will_show(state, import_id, id, change.field, change.to)
  })
    and every field: Field {
      adopted.has(field) or (any change in changes { change.field == field }) or any value: Value? {
        shows(state, id, field, value) and will_show(state, import_id, id, field, value)
      }
    }
}

// Which fields are listed is only tested. That's found through a part of an index's rows, which the
// prover can't follow.
pub spec fn are_still_shown(state: State, import_id: Str, id: Str, listed: [StillShown]) -> Bool {
  every entry in listed {
    entry.field is not :email and any top: Layer {
      will_be_top(state, import_id, id, entry.field, top)
        and top.value == some(entry.value)
        and top.source == entry.source
    }
  }
}

// `in_other_import` is only tested. It compares an index's count with a range's, which the prover
// can't relate.
pub spec fn are_reasons(state: State, id: Str, reasons: [Reason]) -> Bool {
  reasons.has(:has_notes)
      == (any key: (Text, Text) { key.0 == id and state.notes.row(key) is not none })
    and reasons.has(:edited) == (any key: LayerKey {
      key.0 == id and state.layers.row(key)?.source is some(:by_member(_))
    })
}

// The rest compare the data before an undo with the data after it, or after one of its steps.

pub spec fn is_without_import(before: State, after: State, import_id: Str) -> Bool {
  every key: LayerKey {
    if before.layers.row(key) is some(layer) and is_from(layer, import_id) {
      after.layers.row(key) is none
    } else {
      after.layers.row(key) == before.layers.row(key)
    }
  }
}

pub spec fn is_unused(state: State, id: Str) -> Bool {
  state.layers.count_in(:under(id)) == 0 and state.notes.count_in(:under(id)) == 0
}

// A layer has the value that its field showed, and names the member and the time of this change.
pub spec fn is_adoption(before: State, after: State, key: LayerKey, field: Field, tx: Tx) -> Bool {
  key.1 == field.name
    and after.layers.row(key) is some(layer)
    and shows(before, key.0, field, layer.value)
    and layer.source is :by_member(member)
    and member == tx.user_id
    and layer.written_at == tx.now
}

pub spec fn has_adopted(
  before: State,
  after: State,
  contact_id: Str,
  field: Field,
  tx: Tx,
) -> Bool {
  any key: LayerKey {
    key.0 == contact_id and is_adoption(before, after, key, field, tx)
  }
}

// Each field that a line adopts has its layer.
pub spec fn adopts_each(
  before: State,
  after: State,
  tx: Tx,
  contact_ids: [Text],
  lines: [Line],
) -> Bool {
  contact_ids.size == lines.size and every i, line in lines {
    every field in line.adopted { has_adopted(before, after, contact_ids[i], field, tx) }
  }
}

// Since the import's layers were removed, which left `emptied`, only those have been added.
pub spec fn adopts_no_other(
  before: State,
  emptied: State,
  after: State,
  tx: Tx,
  contact_ids: [Text],
  lines: [Line],
) -> Bool {
  contact_ids.size == lines.size and every key: LayerKey {
    after.layers.row(key) == emptied.layers.row(key)
      or (emptied.layers.row(key) is none and any i, line in lines {
        key.0 == contact_ids[i]
          and any field in line.adopted { is_adoption(before, after, key, field, tx) }
      })
  }
}

pub spec fn are_layers_left(before: State, after: State, id: Str, adopt: [Field], tx: Tx) -> Bool {
  (every key: LayerKey {
    if survives(before, key, id) {
      after.layers.row(key) == before.layers.row(key)
    } else {
      after.layers.row(key) is none or any field in adopt {
        may_adopt(before, id, key.0, field) and is_adoption(before, after, key, field, tx)
      }
    }
  })
    and every contact_id: Text {
      every field in adopt {
        if may_adopt(before, id, contact_id, field) {
          has_adopted(before, after, contact_id, field, tx)
        }
      }
    }
}

pub spec fn are_survivors_on_top(before: State, after: State, id: Str) -> Bool {
  every key: LayerKey {
    if is_highest_survivor(before, key, id) { is_top(after, key) }
  }
}

pub spec fn removes_only_untouched(before: State, after: State, id: Str) -> Bool {
  every contact_id: Text {
    if before.contacts.row(contact_id) is not none and after.contacts.row(contact_id) is none {
      (every note_id: Text { before.notes.row((contact_id, note_id)) is none })
        and every key: LayerKey {
          if key.0 == contact_id and before.layers.row(key) is some(layer) { is_from(layer, id) }
        }
    }
  }
}

pub spec fn keeps_records(before: State, after: State) -> Bool {
  every contact_id: Text {
    after.contacts.row(contact_id) is none
      or after.contacts.row(contact_id) == before.contacts.row(contact_id)
  }
}

pub spec fn reports_each_contact(before: State, after: State, id: Str, adopt: [Field]) -> Bool {
  every contact_id: Text {
    if has_layer_from(before, contact_id, id) {
      (after.contacts.row(contact_id) is not none) == will_stay(before, id, contact_id)
        and after.undo_lines.row((id, contact_id)) is some(line)
        and is_line(before, id, contact_id, adopt, line)
    }
  }
}

pub spec fn reports_no_other(before: State, after: State, id: Str) -> Bool {
  every line: (Text, Text) {
    if after.undo_lines.row(line) != before.undo_lines.row(line) {
      line.0 == id and has_layer_from(before, line.1, id)
    }
  }
}

pub spec fn all_show_as_listed(before: State, after: State, id: Str, adopt: [Field]) -> Bool {
  every contact_id: Text {
    if has_layer_from(before, contact_id, id) {
      shows_as_listed(before, after, id, contact_id, adopt)
    }
  }
}

pub spec fn shows_as_listed(
  before: State,
  after: State,
  id: Str,
  contact_id: Str,
  adopt: [Field],
) -> Bool {
  every field: Field {
    every value: Value? {
      is_listed = if adopt.has(field) and may_adopt(before, id, contact_id, field) {
        shows(before, contact_id, field, value)
      } else {
        will_show(before, id, contact_id, field, value)
      }

      if shows(after, contact_id, field, value) { is_listed }
    }
  }
}
