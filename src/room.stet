// How much memory imports may take. The store's own limit isn't enough: it doesn't apply to a dry
// run, which is made in the background, and an undo or a discard takes memory before it frees any.
import error
import semaphore
import serving
import tasks
import server/http { Response }
import ./state { database, State }
import ./undo_room

const store_limit_percent = 75

// Imports leave this much below the store's limit, or more if their undos need it.
const spare_bytes = 192 << 20

// But on a small server, they may still fill this much, if their undos allow it.
const least_percent = 50

// A row of a dry run takes this much if it changes every field, and each value is the longest.
const row_bytes = 5_000
const page_bytes = 4_096

// The runtime samples memory every 10 ms or so, and reports too little just after a large change.
// So once this much is in use, and that could matter, a turn waits for a new sample.
const careful_percent = 25
const settling_time = 20ms

// Imports' writes take turns, so that none uses up the room that another has measured.
pub locked port Turns = semaphore.Semaphore

// How many more bytes fit in the imports' share, and below the store's limit. A change can't
// measure that, so its route does.
pub type Room { in_share: Int, in_store: Int }

// Waits for a turn, and gives `write` the room that's left then.
pub fn in_turn(write: fn(Room) -> Response fails error.Error) -> Response {
  semaphore.with_permit(Turns, () => write(measure())) catch tasks.CancelReason(_) {
    fail error.unavailable("other imports kept this one waiting", code: "unavailable")
  }
}

// Dry runs take no turn. They're counted first, so that one which ends meanwhile isn't missed.
fn measure() -> Room {
  waiting = waiting_bytes(database.state())
  if serving.lasts_past(careful_percent, 0) { _ = tasks.sleep(settling_time) }
  in_store = bytes_below(store_limit_percent)
  share = max(in_store - spare_bytes, bytes_below(least_percent))
  Room { in_share: share - waiting, in_store: in_store - waiting }
}

// Returns how much more would fit below this much of the memory limit.
fn bytes_below(percent: Int) -> Int {
  var pages = 0
  for bit in reverse 0..32 {
    if not serving.lasts_past(percent, pages + (1 << bit)) { pages += 1 << bit }
  }

  pages * page_bytes
}

fn waiting_bytes(state: State) -> Int {
  state.imports
    .all_by(it => it.dry_runs.index)
    .map(row => dry_run_bytes(row.value().row_count))
    .sum()
}

pub fn dry_run_bytes(rows: Int) -> Int { rows * row_bytes }

// Fails unless there's room for a change that adds this many bytes, and then to undo every import.
// Call it at the end of the change, so that those include one that it commits.
pub fn Room.permit(self, state: State, added: Int) {
  if added >= @in_share or added + undo_room.undo_bytes(state) >= @in_store {
    fail error.with_client_message(
      error.new(507, "imports have used their share of memory", code: "memory"),
      "the server has no room for more imports, so discard some or raise its memory limit",
    )
  }
}
