// What an undo did to each contact that its import had written to.
import json { Json }
import ./contacts
import ./fields { Field, Value }
import ./plan { Change }
import ./state { State }

// A contact is `kept` if the import that created it is undone, and it had to stay. One that has
// another origin is `reverted`, or `unchanged` if it shows what it did before.
pub type Fate = removed | kept | reverted | unchanged
pub Fate is Json

pub type Reason = edited | has_notes | in_other_import
pub Reason is Json

// `kept_because` is empty unless the contact was kept.
pub data Line { email: Value, fate: Fate, changes: List<Change>, kept_because: List<Reason> = [] }

pub data Totals is Json {
  removed: Size = 0,
  kept: Size = 0,
  reverted: Size = 0,
  unchanged: Size = 0,
}

pub fn Totals.add(edit self, fate: Fate) {
  match fate {
    :removed => @removed += 1
    :kept => @kept += 1
    :reverted => @reverted += 1
    :unchanged => @unchanged += 1
  }
}

// Compares one contact before and after an undo.
pub fn describe(before: State, after: State, id: Str) -> Line {
  contact = before.contacts.get(id) else panic("a layer's contact is there")
  var changes = List<Change>()
  for field in Field.all {
    (from, to) = (contacts.shown_value(before, id, field), contacts.shown_value(after, id, field))
    if from != to { changes.push(Change { field, from, to }) }
  }

  email = contact.email
  if not after.contacts.has(id) { return Line { email, fate: :removed, changes } }
  if contact.created_by is :by_import(creator) and after.is_undone(creator) {
    return Line { email, fate: :kept, changes, kept_because: reasons_to_stay(after, id) }
  }

  Line { email, fate: if changes.is_empty() { :unchanged } else { :reverted }, changes }
}

// This counts layers without visiting them, so a long history doesn't slow an undo down.
fn reasons_to_stay(state: State, id: Str) -> List<Reason> {
  edits = state.layers.count_by(it => it.edits, id)
  Reason.all.filter(reason => match reason {
    :edited => edits > 0
    :has_notes => state.notes.count_under(id) > 0
    :in_other_import => state.layers.count_under(id) > edits
  })
}
