// Why an undo's steps, taken together, meet its claims. None of this runs.
part of undo

// Each `require` is what one of the steps has done. `emptied` is the data once the import's layers
// are gone.
proof fn steps_add_up(
  before: State,
  emptied: State,
  after: State,
  tx: Tx,
  id: Str,
  adopt: [Field],
  contact_ids: [Text],
  lines: [Line],
) {
  require undo_spec.are_lines(before, id, adopt, contact_ids, lines)
  require is_without_import(before, emptied, id)
  require undo_spec.adopts_each(before, after, tx, contact_ids, lines)
  require undo_spec.adopts_no_other(before, emptied, after, tx, contact_ids, lines)
  require every contact_id in contact_ids {
    after.contacts.row(contact_id)
      == if will_stay(before, id, contact_id) { before.contacts.row(contact_id) } else { none }
  }

  claim are_layers_left(before, after, id, adopt, tx)
  claim undo_spec.all_show_as_listed(before, after, id, adopt)

  // The lines adopt just the fields that may be adopted.
  prove every i, line in lines {
    undo_spec.are_adopted(before, id, contact_ids[i], adopt, line.adopted)
  }

  prove every contact_id: Text {
    every field in adopt {
      if may_adopt(before, id, contact_id, field) {
        has_layer_from(before, contact_id, id)
          and any i, line in lines { contact_ids[i] == contact_id and line.adopted.has(field) }
      }
    }
  }

  // So a layer that didn't survive from before is one of those.
  prove every key: LayerKey {
    if not undo_spec.survives(before, key, id) and after.layers.row(key) is not none {
      any field: Field {
        adopt.has(field)
          and may_adopt(before, id, key.0, field)
          and is_adoption(before, after, key, field, tx)
      }
    }
  }

  // That settles the layers, and what each field shows follows from them.
  prove are_layers_left(before, after, id, adopt, tx)
  prove every contact_id in contact_ids {
    shows_as_listed(before, after, id, contact_id, adopt)
  } by {
    fields_follow_layers(before, after, id, contact_id, adopt, tx)
  }
}

proof fn fields_follow_layers(
  before: State,
  after: State,
  id: Str,
  contact_id: Str,
  adopt: [Field],
  tx: Tx,
) {
  require are_layers_left(before, after, id, adopt, tx)
  require after.contacts.row(contact_id)
    == if will_stay(before, id, contact_id) { before.contacts.row(contact_id) } else { none }
  claim shows_as_listed(before, after, id, contact_id, adopt)
}
