// Every import on a full server can be undone, one after another.
import ../test/filling

fn main() { filling.undo_from_newest("3G") }
