// The rules about stored data. They run after every change, whichever route or job made it, and
// nothing is saved if one is broken.
import server/saved_state { Tx }
import ./access
import ./state { State, Status }

pub fn keep_all(before: State, after: State, edit tx: Tx) {
  // A new table won't compile until it's listed here.
  State { contacts, layers, notes, imports, files: _, verdicts, height: _ } = after

  tx.guard_rule("no value is erased", layers.all_old_rows(before.layers, _ => false))

  tx.guard_rule("no note is erased", notes.all_old_rows(before.notes, _ => false))

  is_signed = layers.all_new_values(
    before.layers,
    layer => layer.source,
    source => match source {
      :by_member(id) => id == tx.user_id
      :by_import(id) => status_of(before, id) == :ready and status_of(after, id) == :committed
    },
  )
  tx.guard_rule("a value names who wrote it", is_signed)

  none_removed = contacts.all_changes(before.contacts, (_, _, contact) => contact is not none)
  tx.guard_rule("no contact is removed", none_removed)

  rows_add_up = imports.all_changes(before.imports, (id, _, record) => {
    counts = record?.dry_run?.counts else return true
    record?.row_count == some(counts.total()) and verdicts.count_under(id) == counts.total()
  })

  tx.guard_rule("an import's outcomes add up to its rows", rows_add_up)

  moves_forward = imports.all_changes(before.imports, (_, old_record, new_record) => {
    may_move(old_record?.status(), new_record?.status(), access.is_administrator(tx))
  })

  tx.guard_rule("only an administrator commits an import, and only once", moves_forward)
}

fn status_of(state: State, id: Str) -> Status? { state.imports.get(id)?.status() }

// None stands for an import that isn't stored.
fn may_move(from: Status?, to: Status?, is_administrator: Bool) -> Bool {
  match (from, to) {
    (some(:ready), some(:committed)) => is_administrator
    (some(:committed), _) | (_, some(:committed)) => false
    else => true
  }
}
