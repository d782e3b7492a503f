// The steps in an import's life. Each is one change to the stored data.
import error
import server/saved_state { Tx }
import ./access
import ./sheet { Outline }
import ./state { FileName, Import, stamp, State }

const max_drafts_per_member = 20

// Saves a file whose outline has been read, and returns the new import's id.
pub fn upload(edit state: State, edit tx: Tx, name: FileName, file: Str, outline: Outline) -> Text {
  if state.imports.count_by(it => it.drafts, tx.user_id) >= max_drafts_per_member {
    fail error.conflict(
      "you have {max_drafts_per_member} imports that aren't committed",
      code: "too_many_drafts",
    )
  }

  id = tx.new_id()
  Outline { columns, row_count } = outline
  state.imports.insert(id, Import { name, uploaded: stamp(tx), columns, row_count })
  state.files.insert(id, file)
  id
}

pub fn discard(edit state: State, tx: Tx, id: Str) {
  _ = own_draft(state, tx, id)
  state.imports.remove(id)
  state.files.remove(id)
}

// Returns an import that the member who is making the change may still prepare.
fn own_draft(state: State, tx: Tx, id: Str) -> Import {
  record = error.found(state.imports.get(id))
  access.permit_preparing(tx, record)
  record
}
