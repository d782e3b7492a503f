// Every import on a full server can be undone. The scripts in slow/ try larger servers.
import ./filling { fill_and_undo }

fn main() { fill_and_undo("1G", :new_values, :newest_first, at_least: 6) }
