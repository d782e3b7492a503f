// The stored data. Rows are kept in memory, and each change is synced to disk before its response.
// rules.stet has the rules that every change has to follow.
part rules

import csv
import json { Json }
import server/saved_state { Tx }
import server/store
import ./adopting
import ./contacts { top_key }
import ./fields { address_key, Field, Value }
import ./mapped_rows { Mapping }
import ./plan { Counts, Verdict }
import ./sheet { MultilineRow }
import ./undo_report { Line, Totals }

// Who wrote something, by the id of an account or of an import.
pub type Source = by_member(Text) | by_import(Text)

pub Source is Json {
  by_member as "member"
  by_import as "import"
}

pub fn Source.id(self) -> Str {
  match self {
    :by_member(id) | :by_import(id) => id
  }
}

// `email` repeats the address that the contact shows, so that it can be indexed.
pub data Contact { email: Value, created_by: Source, created_at: Moment }
pub data ContactIndexes { email: store.Index<Text> }

pub ContactIndexes is store.Indexes<Text, Contact> {
  fn add_keys(edit self, _id: Text, contact: Contact) {
    @email.add_unique(address_key(contact.email))
  }
}

// Each field of a contact is a stack of layers, and shows the top one. Nothing is overwritten.
// A layer with no value means that a person cleared the field.
pub data Layer { value: Value?, source: Source, written_at: Moment }

pub fn Layer.is_from(self, import_id: Str) -> Bool { @source is :by_import(id) and id == import_id }

// The contact's id, the field's name, and the layer's height.
pub type LayerKey = (Text, Text, Int)

// `of_import` also totals the bytes of each import's values. `edits` has the layers that people
// wrote, by contact.
pub data LayerIndexes { of_import: store.Index<Text>, edits: store.Index<Text> }

pub LayerIndexes is store.Indexes<LayerKey, Layer> {
  fn add_keys(edit self, key: LayerKey, layer: Layer) {
    match layer.source {
      :by_import(id) => @of_import.add_amount(id, layer.value?.size else 0)
      :by_member(_) => @edits.add(key.0)
    }
  }
}

// Which member did something, and when.
pub data Stamp is Json { by: Text, at: Moment }

pub fn stamp(tx: Tx) -> Stamp { Stamp { by: tx.user_id, at: tx.now } }

pub type NoteText = Text where not it.is_blank() and it.size <= 4_000, "must have 1 to 4,000 bytes"
pub data Note { text: NoteText, written: Stamp }

pub type FileName = Text where it.size <= 255

// `number` goes up each time that the import is mapped. `counts` is none until the run has ended.
pub data DryRun { number: Int, mapping: Mapping, asked: Stamp, counts: Counts? = none }
pub DryRun is Json { writes_null = true }

pub data Import {
  name: FileName,
  uploaded: Stamp,
  columns: List<Text>,
  row_count: Size,
  separator: csv.Separator? = none,  // none if it's from when the separator was always guessed
  multiline_rows: List<MultilineRow>? = none,  // none if it's from before these were listed
  dry_run: DryRun? = none,
  committed: Stamp? = none,
  undone: Stamp? = none,
  undo_counts: Totals? = none,
} where undone is none or committed is not none

pub type Status = unmapped | checking | ready | committed | undone
pub Status is Json

pub fn Import.status(self) -> Status {
  // The rules and the code both call this, so only these claims would notice a mistake in it.
  claim (result is :undone) == (@undone is not none)
  claim (result is :committed) == (@committed is not none and @undone is none)
  claim (result is :ready) == (@committed is none and @dry_run?.counts is not none)
  claim (result is :unmapped) == (@committed is none and @dry_run is none)

  if @undone is not none { return :undone }
  if @committed is not none { return :committed }
  dry_run = @dry_run else return :unmapped
  if dry_run.counts is none { :checking } else { :ready }
}

// `drafts` has the imports that aren't committed, by who uploaded them. `undone_at` finds the undo
// that adopted a layer.
pub data ImportIndexes {
  drafts: store.Index<Text>,
  dry_runs: store.Due,
  undone_at: store.Index<Moment>,
}

pub ImportIndexes is store.Indexes<Text, Import> {
  fn add_keys(edit self, _id: Text, record: Import) {
    if record.committed is none { @drafts.add(record.uploaded.by) }
    if record.status() is :checking { @dry_runs.add(record.dry_run?.asked.at) }
    if record.undone is some(undone) { @undone_at.add(undone.at) }
  }
}

pub type State {
  pub contacts: store.Table<Text, Contact, store.InMemory, ContactIndexes> = store.Table(),
  pub layers: store.Table<LayerKey, Layer, store.InMemory, LayerIndexes> = store.Table(),
  pub notes: store.Table<(Text, Text), Note> = store.Table(),  // by contact and id

  pub imports: store.Table<Text, Import, store.InMemory, ImportIndexes> = store.Table(),
  pub files: store.Table<Text, Text> = store.Table(),  // by import, until it's committed
  pub verdicts: store.Table<(Text, Int), Verdict> = store.Table(),  // by import and row number
  pub undo_lines: store.Table<(Text, Text), Line> = store.Table(),  // by import and contact

  // The reports' copies of adopted values that were taken back, by import, contact and field's
  // name. See adopting.stet.
  pub adopted_copies: store.Table<(Text, Text, Text), Value> = store.Table(),

  // The height of the latest layer. Stacks are ordered by this, since a clock can go back.
  pub height: Int = 0,
}

pub State is store.Tables

pub fn State.is_undone(self, import_id: Str) -> Bool {
  @imports.read(import_id, record => record.undone is not none) else false
}

pub const database = saved_state.Database<State>.new()
