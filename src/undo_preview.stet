// What a preview says of an undo as a whole.
import codec
import json { Json }
import sha256
import ./fields { Field }
import ./import_contacts
import ./state { Source, State }
import ./undo_report { Totals }

// How many of the import's values would still be shown, because one source wrote them too.
pub data Holder is Json { source: Source, values: Int }

// `token` is a hash of the import's id and its lines. Nothing else may go into it, or work that
// alters no line would spoil it. It grants nothing, so it needs no secret.
pub data Summary { counts: Totals, held_by: List<Holder>, token: Text }

// This holds one line at a time, since any member may ask for it, even while memory is short.
pub fn summarize(state: State, import_id: Str, adopt: [Field]) -> Summary {
  var counts = Totals {}, held = Map<Source, Int>(), hash = sha256.Sha256()
  hash.add(json.quote(import_id))
  for contact_id in import_contacts.all(state, import_id) {
    line = undo_report.describe(state, import_id, contact_id, adopt)
    hash.add(json.quote(contact_id))
    hash.add(json.encode(line))
    counts.add(line.fate)
    for shown in line.still_shown else panic("only an old report lacks it") {
      held.increment(shown.source)
    }
  }

  var held_by = held.map((source, values) => Holder { source, values })
  held_by.sort_by(holder => (-holder.values, holder.source.id()))
  Summary { counts, held_by, token: codec.hex(hash.digest()) }
}
