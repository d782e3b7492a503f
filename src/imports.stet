// The steps in an import's life. Each is one change to the stored data.
part commit

import error
import server/saved_state { Tx }
import ./access
import ./contacts
import ./fields { Field, Value }
import ./mapped_rows { Entry, Mapping }
import ./plan { Effect, Verdict }
import ./separators
import ./sheet { Outline }
import ./state { DryRun, FileName, Import, Layer, LayerKey, Source, stamp, State }

const max_drafts_per_member = 20

// Saves a file whose outline has been read, and returns the new import's id.
pub fn upload(edit state: State, edit tx: Tx, name: FileName, file: Str, outline: Outline) -> Text {
  if state.imports.count_by(it => it.drafts, tx.user_id) >= max_drafts_per_member {
    fail error.conflict(
      "you have {max_drafts_per_member} imports that aren't committed",
      code: "too_many_drafts",
    )
  }

  id = tx.new_id()
  Outline { separator, columns, row_count, multiline_rows } = outline
  state.imports.insert(id, Import {
    name,
    uploaded: stamp(tx),
    columns,
    row_count,
    separator,
    multiline_rows,
  })

  state.files.insert(id, file)
  id
}

// Sets the mapping and asks for a dry run, which replaces any earlier one.
pub fn map_columns(edit state: State, tx: Tx, id: Str, mapping: Mapping) {
  var record = own_draft(state, tx, id)
  _ = mapped_rows.locate(mapping, record.columns)
  record.dry_run = DryRun { number: (record.dry_run?.number else 0) + 1, mapping, asked: stamp(tx) }
  state.imports.put(id, record)
  _ = state.verdicts.remove_range(:under(id))
}

// Makes the dry run that was asked for. The server does this in the background.
pub fn finish_dry_run(edit state: State, id: Str) {
  var record = state.imports.get(id) else panic("an import that's due is there")
  if record.status() is not :checking { panic("an import that's due is waiting for its dry run") }
  var dry_run = record.dry_run else panic("an import that's due has been mapped")
  file = state.files.get(id) else panic("a draft has its file")
  separator = record.separator else separators.of_old_draft(file)
  rows = mapped_rows.read_rows(file, separator, record.columns, dry_run.mapping)
  verdicts = plan.judge(state, rows)
  dry_run.counts = plan.count(verdicts)
  record.dry_run = dry_run
  state.imports.put(id, record)
  for i, verdict in take verdicts { state.verdicts.insert((id, rows[i].number), verdict) }
}

pub fn discard(edit state: State, tx: Tx, id: Str) {
  _ = own_draft(state, tx, id)
  state.imports.remove(id)
  state.files.remove(id)
  _ = state.verdicts.remove_range(:under(id))
}

// Returns an import that the member who is making the change may still prepare.
fn own_draft(state: State, tx: Tx, id: Str) -> Import {
  record = error.found(state.imports.get(id))
  access.permit_preparing(tx, record)
  if record.committed is not none { fail already_committed() }
  record
}

fn already_committed() -> error.Error {
  error.conflict("the import has been committed", code: "already_committed")
}

pub fn not_ready() -> error.Error {
  error.conflict("the import has no finished dry run", code: "not_ready")
}
