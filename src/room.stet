// How much memory imports may take. The store's own limit isn't enough: it doesn't apply to a dry
// run, which is made in the background, and an undo or a discard takes memory before it frees any.
import error
import serving
import ./state { State }

const store_limit_percent = 75

// Imports leave this much below the store's limit, which is more than the largest undo takes.
const working_bytes = 192 << 20

// But on a small server, they may still fill this much.
const least_percent = 50

// A row of a dry run takes this much if it changes every field, and each value is the longest.
const row_bytes = 5_000
const page_bytes = 4_096

// How many more rows of dry runs would fit. A change can't measure that, so its route does.
pub type Room { rows: Int }

pub fn measure() -> Room {
  var rows = 0
  for bit in reverse 0..32 {
    if fits((rows + (1 << bit)) * row_bytes) { rows += 1 << bit }
  }

  Room { rows }
}

fn fits(bytes: Int) -> Bool {
  not serving.lasts_past(least_percent, bytes / page_bytes)
    or not serving.lasts_past(store_limit_percent, (bytes + working_bytes) / page_bytes)
}

// Fails unless there's room left after the dry runs that are waiting. Call it at the end of a
// change, so that those include its own, and any that were asked for at the same time.
pub fn Room.permit(self, state: State) {
  waiting = state.imports.all_by(it => it.dry_runs.index).map(row => row.value().row_count).sum()
  if waiting >= @rows {
    fail error.with_client_message(
      error.new(507, "imports have used their share of memory", code: "memory"),
      "the server has no room for more imports, so discard some or raise its memory limit",
    )
  }
}
