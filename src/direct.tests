// Helpers for the tests that call an import's steps directly, with no server.
import server/saved_state { Tx }
import ./fields { Field }
import ./imports
import ./sheet
import ./state { State }

// Takes a file whose headings are the names of fields as far as a dry run. Returns the import's id.
pub fn prepare(edit state: State, edit tx: Tx, file: Str) -> Text {
  outline = sheet.outline(file)
  id = imports.upload(edit state, edit tx, "", file, outline)
  mapping = Map.of(outline.columns, heading => {
    (Field.from_name(heading) else panic("each heading names a field"), copy heading)
  })

  imports.map_columns(edit state, tx, id, mapping)
  imports.finish_dry_run(edit state, id)
  id
}

// Like `prepare`, but commits the import too.
pub fn load(edit state: State, edit tx: Tx, file: Str) -> Text {
  id = prepare(edit state, edit tx, file)
  imports.commit(edit state, edit tx, id, 1)
  id
}
