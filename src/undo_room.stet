// How much memory it may take to undo the committed imports, one after another and in any order.
// The sizes here were measured on the built server, and the scripts in slow/ put them to the test.
import ./fields { max_value_bytes }
import ./state { State }

// The store packs layers into blocks, in the order of their keys. Each takes this beside its value.
const layer_bytes = 85
const block_bytes = 6_400

// While it runs, an undo holds about three copies of each value, and this much for each layer.
const working_layer_bytes = 1_200

// What some imports have in the contacts' stacks.
data Written { layers: Int = 0, value_bytes: Int = 0 }

fn written_by(state: State, id: Str) -> Written {
  Written {
    layers: state.layers.count_by(it => it.of_import, id),
    value_bytes: state.layers.sum_by(it => it.of_import, id),
  }
}

fn Written.packed_bytes(self) -> Int { @value_bytes + @layers * layer_bytes }

// Returns what an import's commit has stored. Its contacts and index entries add about half.
pub fn commit_bytes(state: State, id: Str) -> Int { written_by(state, id).packed_bytes() * 3 / 2 }

data Load {
  total: Written = Written {},
  largest: Written = Written {},
  most_rows: Int = 0,
  stacked_bytes: Int = 0,  // of the layers that were put on contacts which were already there
  updates: Int = 0,        // at least the number of fields that commits have ever changed
}

fn load_of(state: State) -> Load {
  var load = Load {}
  for row in state.imports.all() {
    record = row.value()
    if record.committed is none { continue }
    dry_run = record.dry_run else panic("a committed import was mapped")
    counts = dry_run.counts else panic("a committed import's dry run has ended")

    // Once this import is undone, a later one that repeated its values covers what it had covered.
    load.updates += counts.updated * (dry_run.mapping.size - 1)
    if record.undone is not none { continue }

    written = written_by(state, row.key())
    load.total.layers += written.layers
    load.total.value_bytes += written.value_bytes
    load.largest.layers = max(load.largest.layers, written.layers)
    load.largest.value_bytes = max(load.largest.value_bytes, written.value_bytes)
    load.most_rows = max(load.most_rows, counts.total() - counts.rejected)
    matched_layers = (counts.updated + counts.unchanged) * dry_run.mapping.size
    load.stacked_bytes += min(
      written.packed_bytes(),
      matched_layers * (max_value_bytes + layer_bytes),
    )
  }

  load
}

// An undo frees about what its report takes for the import's own values. But the report also
// copies each value that's uncovered, which can happen just once for each update that covered it.
fn Load.uncovered_bytes(self) -> Int { min(@total.value_bytes, @updates * max_value_bytes) }

// Until an undo is saved, the store has a second copy of each block that it takes a layer from.
// A contact's layers are together, so that's a block for each row, and more for deep stacks.
fn Load.copied_bytes(self) -> Int {
  min(@largest.layers * block_bytes, @most_rows * block_bytes + @stacked_bytes)
}

// Returns how far memory may rise above its present use, at the worst moment.
pub fn undo_bytes(state: State) -> Int {
  load = load_of(state)
  working = 3 * load.largest.value_bytes + load.largest.layers * working_layer_bytes

  // Both are copies of layers, and one that an undo has removed isn't there for the next to copy.
  working + min(load.uncovered_bytes() + load.copied_bytes(), load.total.packed_bytes())
}
