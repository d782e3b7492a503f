// Every import on a full server can be undone, whatever the files hold and whatever the order.
import ../test/filling { fill_and_undo, Order, Series }

table at_least(series: Series) -> Int {
  :new_values     => 13
  :same_values    => 18
  :each_twice     => 15
  :long_and_short => 22
  :short_values   => 65
  :new_lists      => 23
}

fn main() {
  for series in Series.all {
    for order in Order.all { fill_and_undo("2G", series, order, at_least(series)) }
  }
}
