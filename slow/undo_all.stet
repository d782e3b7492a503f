// Every import on a full server can be undone, one after another, whatever the limit.
import ../test/filling { fill_and_undo, Order }

fn main() {
  for order in [Order.newest_first, Order.oldest_first] {
    fill_and_undo("3G", :new_values, order, at_least: 21)
    fill_and_undo("2G", :new_values, order, at_least: 13)
    fill_and_undo("4G", :new_values, order, at_least: 28)
  }
}
