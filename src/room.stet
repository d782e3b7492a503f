// How much memory imports may take: what each step costs, and when it's refused.
//
// The store's own limit isn't enough. It doesn't apply to a dry run, which is made in the
// background, and an undo or a discard takes memory before it frees any. The sizes here were
// measured on the built server, and the scripts in test/ and slow/ put them to the test.
import error
import semaphore
import serving
import tasks
import server/http { Response }
import ./fields { max_value_bytes }
import ./state { database, Import, State }

// The steps that store more. An undo or a discard isn't one, and is never refused here.
pub type Step = upload(file_bytes: Int) | mapping(rows: Int) | commit(import_id: Str)

fn Step.bytes(self, state: State) -> Int {
  match self {
    :upload(file_bytes) => file_bytes
    :mapping(rows) => dry_run_bytes(rows)

    // Its contacts and its index entries add about half to its layers.
    :commit(import_id) => written_by(state, import_id).packed_bytes() * 3 / 2
  }
}

// A row takes this much if it changes every field, and each value is the longest.
fn dry_run_bytes(rows: Int) -> Int { rows * 5_000 }

// Fails unless a step fits in the imports' share, and leaves room to undo every committed import.
// Call it at the end of the change, so that those include one that it commits.
pub fn Room.permit(self, state: State, step: Step) {
  added = step.bytes(state)
  if added >= @in_share or added + undo_bytes(state) >= @in_store {
    fail error.with_client_message(
      error.new(507, "imports have used their share of memory", code: "memory"),
      "the server has no room for more imports, so discard some or raise its memory limit",
    )
  }
}

// ---- The room that's left

// The store refuses changes once this much of the memory limit is in use.
const store_limit_percent = 75

// The imports' share ends this far below that.
const margin_bytes = 192 << 20

// But on a small server, it's at least this much of the memory limit.
const least_share_percent = 50

// The runtime samples memory every 10 ms or so, and reports too little just after a large change.
// So once this much is in use, and that could matter, a turn waits for a new sample.
const careful_percent = 25
const settling_time = 20ms

const page_bytes = 4_096

// Imports' writes take turns, so that none uses up the room that another has measured.
pub locked port Turns = semaphore.Semaphore

// How many more bytes fit in the imports' share, and below the store's limit. A change can't
// measure that, so its route does.
pub type Room { in_share: Int, in_store: Int }

// Waits for a turn, and gives `write` the room that's left then.
pub fn in_turn(write: fn(Room) -> Response fails error.Error) -> Response {
  semaphore.with_permit(Turns, () => write(measure())) catch tasks.CancelReason(_) {
    fail error.unavailable("other imports kept this one waiting", code: "unavailable")
  }
}

// Dry runs take no turn. They're counted first, so that one which ends meanwhile isn't missed.
fn measure() -> Room {
  waiting = waiting_bytes(database.state())
  if serving.lasts_past(careful_percent, 0) { _ = tasks.sleep(settling_time) }
  in_store = bytes_below(store_limit_percent)
  in_share = max(in_store - margin_bytes, bytes_below(least_share_percent))
  Room { in_share: in_share - waiting, in_store: in_store - waiting }
}

// Returns what the dry runs that have been asked for will take.
fn waiting_bytes(state: State) -> Int {
  state.imports
    .all_by(it => it.dry_runs.index)
    .map(row => dry_run_bytes(row.value().row_count))
    .sum()
}

// Returns how much more would fit below this much of the memory limit. The runtime only says
// whether some number of pages would fit, so this is a binary search for the most that do.
fn bytes_below(percent: Int) -> Int {
  var pages = 0
  for bit in reverse 0..32 {
    if not serving.lasts_past(percent, pages + (1 << bit)) { pages += 1 << bit }
  }

  pages * page_bytes
}

// ---- The room that's kept for undos

// The store packs layers into blocks, in the order of their keys. Each takes this beside its value.
const layer_bytes = 85
const block_bytes = 6_400

// While it runs, an undo holds about three copies of each value, and this much for each layer.
const working_layer_bytes = 1_200

// What an import has in the contacts' stacks.
data Written { layers: Int = 0, value_bytes: Int = 0 }

fn written_by(state: State, id: Str) -> Written {
  Written {
    layers: state.layers.count_by(it => it.of_import, id),
    value_bytes: state.layers.sum_by(it => it.of_import, id),
  }
}

fn Written.packed_bytes(self) -> Int { @value_bytes + @layers * layer_bytes }

// What the estimates need to know of an import that has been committed.
data Footprint {
  // The most values that it can have covered with different ones.
  covered_values: Int,

  written: Written = Written {},
  contacts: Int = 0,

  // The most layers that it can have put on contacts which were already there.
  stacked_layers: Int = 0,
}

fn footprint(state: State, id: Str, record: Import) -> Footprint {
  dry_run = record.dry_run else panic("a committed import was mapped")
  counts = dry_run.counts else panic("a committed import's dry run has ended")
  mapped_fields = dry_run.mapping.size

  // An update may change every mapped field but the address.
  covered_values = counts.updated * (mapped_fields - 1)

  // Once it's undone, a later import that repeated its values covers what it had covered.
  if record.undone is not none { return Footprint { covered_values } }
  Footprint {
    covered_values,
    written: written_by(state, id),
    contacts: counts.total() - counts.rejected,
    stacked_layers: (counts.updated + counts.unchanged) * mapped_fields,
  }
}

fn footprints(state: State) -> List<Footprint> {
  var found = List<Footprint>()
  for row in state.imports.all() {
    record = row.value()
    if record.committed is not none { found.push(footprint(state, row.key(), record)) }
  }

  found
}

// Returns how far memory may rise above its present use while the committed imports are undone, one
// after another and in any order.
fn undo_bytes(state: State) -> Int {
  imports = footprints(state)

  // Both are copies of layers, and one that an undo has removed isn't there for the next to copy.
  copies = uncovered_bytes(imports) + copied_block_bytes(imports)
  working_bytes(imports) + min(copies, imports.sum(it => it.written.packed_bytes()))
}

// Only one undo runs at a time, so this is for the largest.
fn working_bytes(imports: [Footprint]) -> Int {
  3 * most(imports, it => it.written.value_bytes)
    + most(imports, it => it.written.layers) * working_layer_bytes
}

// An undo frees about what its report takes for the import's own values. But the report also
// copies each value that's uncovered, which can happen just once for each update that covered it.
fn uncovered_bytes(imports: [Footprint]) -> Int {
  min(
    imports.sum(it => it.written.value_bytes),
    imports.sum(it => it.covered_values) * max_value_bytes,
  )
}

// Until an undo is saved, the store has a second copy of each block that it takes a layer from.
// A contact's layers are together, so that's a block for each contact, and more for deep stacks.
fn copied_block_bytes(imports: [Footprint]) -> Int {
  stacked_bytes = imports.sum(it => {
    min(it.written.packed_bytes(), it.stacked_layers * (max_value_bytes + layer_bytes))
  })

  min(
    most(imports, it => it.written.layers) * block_bytes,
    most(imports, it => it.contacts) * block_bytes + stacked_bytes,
  )
}

fn most(imports: [Footprint], amount: fn(Footprint) -> Int) -> Int {
  var largest = 0
  for one in imports { largest = max(largest, amount(one)) }

  largest
}
