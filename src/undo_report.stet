// What an undo does to each contact that its import wrote to. That's worked out from the data as it
// is beforehand, so a preview and a report get their lines in the same way.
import json { Json }
import ./contacts
import ./fields { Field, Value }
import ./plan { Change }
import ./state { Contact, Layer, LayerKey, Source, State }
import ./undo_spec { is_from }

// A contact is `kept` if the import that created it is undone, and it had to stay. One that has
// another origin is `reverted`, or `unchanged` if it shows what it did before.
pub type Fate = removed | kept | reverted | unchanged
pub Fate is Json

pub type Reason = edited | has_notes | in_other_import
pub Reason is Json

// One of the import's values that a field shows after the undo, because `source` wrote it too.
pub data StillShown is Json { field: Field, value: Value, source: Source }

pub data Line is Json {
  email: Value,
  fate: Fate,
  changes: List<Change>,
  kept_because: List<Reason> = [],        // empty unless the contact was kept
  still_shown: List<StillShown>? = none,  // none in a report from before this was recorded
  adopted: List<Field> = [],              // adopting.stet has their values.
}

pub data Totals is Json {
  removed: Size = 0,
  kept: Size = 0,
  reverted: Size = 0,
  unchanged: Size = 0,
}

pub fn Totals.add(edit self, fate: Fate) {
  match fate {
    :removed => @removed += 1
    :kept => @kept += 1
    :reverted => @reverted += 1
    :unchanged => @unchanged += 1
  }
}

// What a field shows now, and the layer that's on top once the import's are gone.
data Stack { field: Field, shown: Value?, survivor: Layer? }

spec fn is_stack(state: State, import_id: Str, id: Str, stack: Stack) -> Bool {
  contacts.shows(state, id, stack.field, stack.shown) and match stack.survivor {
    some(layer) => undo_spec.will_be_top(state, import_id, id, stack.field, layer)
    none => undo_spec.has_no_survivor(state, import_id, id, stack.field)
  }
}

spec fn are_stacks(state: State, import_id: Str, id: Str, stacks: [Stack]) -> Bool {
  (every stack in stacks { is_stack(state, import_id, id, stack) }) and every field: Field {
    any stack in stacks { stack.field == field }
  }
}

// Says what undoing an import now would do to one of its contacts.
pub fn describe(state: State, import_id: Str, id: Str, adopt: [Field]) -> Line {
  claim undo_spec.is_line(state, import_id, id, adopt, result)

  Contact { email, created_by, .. } =
    state.contacts.get(id) else panic("a layer's contact is there")
  stacks = Field.all.map(field => stack_of(state, import_id, id, field))
  stays = is_needed(state, import_id, id)
  is_kept = stays
    and created_by is :by_import(creator)
    and (creator == import_id or state.is_undone(creator))

  adopted = stacks.filter_map(stack => {
    if is_kept and stack.is_adoptable(adopt) { some(stack.field) } else { none }
  })

  changes = stacks.filter_map(stack => {
    if adopted.has(stack.field) { return none }
    stack.change(if stays and stack.field is :email { email } else { none })
  })

  prove are_stacks(state, import_id, id, stacks)
  prove is_kept == undo_spec.will_be_kept(state, import_id, id)
  prove undo_spec.are_adopted(state, import_id, id, adopt, adopted)
  prove undo_spec.are_changes(state, import_id, id, adopted, changes)
  Line {
    email,
    fate: fate_for(stays, is_kept, changes.is_empty()),
    changes,
    kept_because: if is_kept { reasons_to_stay(state, import_id, id) } else { [] },
    still_shown: still_shown(state, import_id, id, stacks),
    adopted,
  }
}

// Whether anything but this import relies on a contact.
fn is_needed(state: State, import_id: Str, id: Str) -> Bool {
  claim result == undo_spec.will_stay(state, import_id, id)

  for row in state.layers.all().under(id) {
    if not row.value().is_from(import_id) { return true }
  }

  state.notes.count_under(id) > 0
}

table fate_for(stays: Bool, is_kept: Bool, is_same: Bool) -> Fate {
  false | _     | _     => :removed
  true  | true  | _     => :kept
  true  | false | false => :reverted
  true  | false | true  => :unchanged
}

// An import has at most one layer in a stack, so this reads no more than two.
fn stack_of(state: State, import_id: Str, id: Str, field: Field) -> Stack {
  claim result.field == field and is_stack(state, import_id, id, result)

  shown = contacts.shown_value(state, id, field)
  for row in state.layers.all().under((id, field.name)).reversed() {
    invariant every height: Int {
      if undo_spec.survives(state, (id, field.name, height), import_id) {
        _rest.rows_left().has((id, field.name, height))
      }
    }

    layer = row.value()
    spec key = row.key()
    prove key.0 == id and key.1 == field.name
    prove state.layers.row((id, field.name, key.2)) == some(layer)
    prove if not is_from(layer, import_id) {
      undo_spec.is_highest_survivor(state, (id, field.name, key.2), import_id)
    }

    if not layer.is_from(import_id) { return Stack { field, shown, survivor: layer } }
  }

  Stack { field, shown, survivor: none }
}

// A person's clearing survives too, so it's never covered.
fn Stack.is_adoptable(self, adopt: [Field]) -> Bool {
  adopt.has(@field) and @field is not :email and @shown is not none and @survivor is none
}

// `bare` is what the field shows if no layer survives.
fn Stack.change(self, bare: Value?) -> Change? {
  to = if @survivor is some(layer) { layer.value } else { bare }
  if to == @shown { return none }
  Change { field: @field, from: @shown, to }
}

fn still_shown(state: State, import_id: Str, id: Str, stacks: [Stack]) -> List<StillShown> {
  proved require are_stacks(state, import_id, id, stacks)
  claim undo_spec.are_still_shown(state, import_id, id, result)

  // The index finds the import's layers, however deep they lie.
  written = state.layers.all_with_key(it => it.of_import, import_id).under(id).to_list()
  stacks.filter_map(stack => {
    (field, top) = (stack.field, try stack.survivor)
    is_repeat = written.any(((key, layer)) => key.1 == field.name and layer.value == top.value)
    if field is :email or not is_repeat { return none }
    some(StillShown { field, value: try top.value, source: top.source })
  })
}

// This counts layers without visiting them, so a long history doesn't slow an undo down.
fn reasons_to_stay(state: State, import_id: Str, id: Str) -> List<Reason> {
  claim undo_spec.are_reasons(state, id, result)

  edits = state.layers.count_by(it => it.edits, id)
  spec edited = state.layers.rows_with(it => it.edits, id)

  // The index has just the contact's layers that members wrote.
  prove every key: LayerKey {
    edited.has(key) == (key.0 == id and state.layers.row(key)?.source is some(:by_member(_)))
  }

  prove if edits > 0 { edited.has(edited.keys()[0]) }
  prove (edits > 0) == (any key: LayerKey {
    key.0 == id and state.layers.row(key)?.source is some(:by_member(_))
  })

  own = state.layers.all_with_key(it => it.of_import, import_id).under(id).count()
  Reason.all.filter(reason => match reason {
    :edited => edits > 0
    :has_notes => state.notes.count_under(id) > 0
    :in_other_import => state.layers.count_under(id) > edits + own
  })
}
