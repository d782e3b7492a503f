// What an undo really takes shows only on the built server, so test/ and slow/ have those checks.
import server/saved_state { Tx }
import ./fields { Field }
import ./imports
import ./sheet
import ./undo

fn committed(edit state: State, edit tx: Tx, rows: [Text]) -> Text {
  file = "Email,Firm\n" + rows.join("\n")
  id = imports.upload(edit state, edit tx, "", file, sheet.outline(file))
  mapping = Map<Field, Text>.of_pairs([(:email, "Email"), (:company, "Firm")])
  imports.map_columns(edit state, tx, id, mapping)
  imports.finish_dry_run(edit state, id)
  imports.commit(edit state, edit tx, id, 1)
  id
}

// Undoes an import, and returns the bytes of the values that its report lists as uncovered.
fn uncover(edit state: State, tx: Tx, id: Str) -> Int {
  undo.undo(edit state, tx, id)
  state.undo_lines.all().under(id).values().sum(line => line.changes.sum(it => it.to?.size else 0))
}

// A file has one of these for each of two contacts.
type Cell = no_row | blank | short | long | other_long
type Action = import_file([Cell; 2]) | undo_one(u8)
type Actions = List<Action> where it.size <= 12

fn rows_for(cells: [Cell]) -> List<Text> {
  var rows: List<Text> = ["no address,"]
  for i, cell in cells {
    rows.push(
      "p{i}@x.com," + match cell {
        :no_row => continue
        :blank => ""
        :short => "a"
        :long => "b".repeat(255)
        :other_long => "c".repeat(255)
      }
    )
  }

  rows
}

test "after any history, undos in any order uncover no more than there's room kept for" (
  actions: Actions,
  order: [u8; 12],
) {
  var state = State {}, tx = saved_state.fake_tx("ada", Moment.epoch(), role: 1), ids = List<Text>()
  for action in actions {
    match action {
      :import_file(cells) => ids.push(committed(edit state, edit tx, rows_for(cells)))
      :undo_one(pick) => if not ids.is_empty() {
        _ = uncover(edit state, tx, ids.remove(pick % ids.size))
      }
    }
  }

  var left = load_of(state).uncovered_bytes()
  for pick in order[..ids.size] { left -= uncover(edit state, tx, ids.remove(pick % ids.size)) }
  expect left >= 0 and undo_bytes(state) == 0
}

test "room stays kept for a covered value when the import that covered it is undone from beneath" {
  var state = State {}, tx = saved_state.fake_tx("ada", Moment.epoch(), role: 1)
  _ = committed(edit state, edit tx, rows_for([:long]))
  first = committed(edit state, edit tx, rows_for([:short]))
  repeat = committed(edit state, edit tx, rows_for([:short]))
  expect uncover(edit state, tx, first) == 0
  expect load_of(state).uncovered_bytes() == 255 and uncover(edit state, tx, repeat) == 255
}

test "no room is kept for uncovering if imports only add contacts, or repeat their values" {
  var state = State {}, tx = saved_state.fake_tx("ada", Moment.epoch(), role: 1)
  for _ in 0..3 {
    _ = committed(edit state, edit tx, rows_for([:long, :short]))
  }

  expect load_of(state).uncovered_bytes() == 0
}
