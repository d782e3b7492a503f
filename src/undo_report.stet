// What an undo did to each contact that its import had written to.
import json { Json }
import ./contacts
import ./fields { Field, Value }
import ./plan { Change }
import ./state { Contact, LayerKey, Source, State }

// A contact is `kept` if the import that created it is undone, and it had to stay. One that has
// another origin is `reverted`, or `unchanged` if it shows what it did before.
pub type Fate = removed | kept | reverted | unchanged
pub Fate is Json

pub type Reason = edited | has_notes | in_other_import
pub Reason is Json

// One of the import's values that a field shows after the undo, because `source` wrote it too.
pub data StillShown is Json { field: Field, value: Value, source: Source }

pub data Line {
  email: Value,
  fate: Fate,
  changes: List<Change>,
  kept_because: List<Reason> = [],        // empty unless the contact was kept
  still_shown: List<StillShown>? = none,  // none in a report from before this was recorded
}

pub data Totals is Json {
  removed: Size = 0,
  kept: Size = 0,
  reverted: Size = 0,
  unchanged: Size = 0,
}

pub fn Totals.add(edit self, fate: Fate) {
  match fate {
    :removed => @removed += 1
    :kept => @kept += 1
    :reverted => @reverted += 1
    :unchanged => @unchanged += 1
  }
}

// Whether a line tells the truth about what happened to a contact.
pub spec fn is_true(before: State, after: State, id: Str, line: Line) -> Bool {
  before.contacts.row(id) is some(contact)
    and line.email == contact.email
    and line.fate == fate_of(after, id, contact, line.changes)
    and are_changes(before, after, id, Field.all, line.changes)
    and if line.fate is :kept {
      are_reasons(after, id, line.kept_because)
    } else {
      line.kept_because.size == 0
    }
}

spec fn fate_of(after: State, id: Str, contact: Contact, changes: [Change]) -> Fate {
  if after.contacts.row(id) is none { return :removed }
  if contact.created_by is :by_import(creator) and after.imports.row(creator)?.undone is not none {
    return :kept
  }

  if changes.size == 0 { :unchanged } else { :reverted }
}

// Each change happened, and each of the other fields shows what it did.
spec fn are_changes(
  before: State,
  after: State,
  id: Str,
  fields: [Field],
  changes: [Change],
) -> Bool {
  (every change in changes {
    change.from != change.to
      and contacts.shows(before, id, change.field, change.from)
      and contacts.shows(after, id, change.field, change.to)
  })
    and every field in fields {
      (any change in changes { change.field == field }) or any value: Value? {
        contacts.shows(before, id, field, value) and contacts.shows(after, id, field, value)
      }
    }
}

// `in_other_import` is only tested. It compares an index's count with a range's, which the prover
// can't relate.
spec fn are_reasons(state: State, id: Str, reasons: [Reason]) -> Bool {
  reasons.has(:has_notes)
      == (any key: (Text, Text) { key.0 == id and state.notes.row(key) is not none })
    and reasons.has(:edited) == (any key: LayerKey {
      key.0 == id and state.layers.row(key)?.source is some(:by_member(_))
    })
}

// Compares one contact before and after an undo.
pub fn describe(before: State, after: State, import_id: Str, id: Str) -> Line {
  claim is_true(before, after, id, result)

  contact = before.contacts.get(id) else panic("a layer's contact is there")
  var changes = List<Change>()
  for done, field in Field.all {
    invariant are_changes(before, after, id, Field.all[..done], changes)

    (from, to) = (contacts.shown_value(before, id, field), contacts.shown_value(after, id, field))
    if from != to { changes.push(Change { field, from, to }) }
  }

  fate: Fate = if not after.contacts.has(id) {
    :removed
  } else if contact.created_by is :by_import(creator) and after.is_undone(creator) {
    :kept
  } else if changes.is_empty() {
    :unchanged
  } else {
    :reverted
  }

  Line {
    email: contact.email,
    fate,
    changes,
    kept_because: if fate is :kept { reasons_to_stay(after, id) } else { [] },
    still_shown: Field.all.filter_map(field => still_shown(before, after, import_id, id, field)),
  }
}

fn still_shown(before: State, after: State, import_id: Str, id: Str, field: Field) -> StillShown? {
  if field is :email { return none }
  top = try contacts.top_layer(after, id, field)
  value = try top.value

  // The index finds the import's layer, however deep it lies.
  written = before.layers.all_with_key(it => it.of_import, import_id).under((id, field.name))
  if not written.values().any(layer => layer.value == some(value)) { return none }
  StillShown { field, value, source: top.source }
}

// This counts layers without visiting them, so a long history doesn't slow an undo down.
fn reasons_to_stay(state: State, id: Str) -> List<Reason> {
  claim are_reasons(state, id, result)

  edits = state.layers.count_by(it => it.edits, id)
  spec edited = state.layers.rows_with(it => it.edits, id)
  prove every key: LayerKey {
    edited.has(key) == (key.0 == id and state.layers.row(key)?.source is some(:by_member(_)))
  }

  prove if edits > 0 { edited.has(edited.keys()[0]) }
  prove (edits > 0) == (any key: LayerKey {
    key.0 == id and state.layers.row(key)?.source is some(:by_member(_))
  })

  Reason.all.filter(reason => match reason {
    :edited => edits > 0
    :has_notes => state.notes.count_under(id) > 0
    :in_other_import => state.layers.count_under(id) > edits
  })
}
