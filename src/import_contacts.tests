import server/saved_state
import ./direct

test "whatever its rows hold, an import's pages have each of its contacts once, in order" {
  var state = State {}, tx = saved_state.fake_tx("ada", Moment.epoch(), role: 1)
  file = "email,company,phone\ncy@x.com,Cog,3\nann@x.com,,\nnobody,Dot,4\nbo@x.com,Bolt,"
  limit = each(1..=4)

  // The second import matches the contacts that the first created.
  for _ in 0..2 {
    id = direct.load(edit state, edit tx, file)
    var paged = List<Text>(), from = ""
    loop {
      found = page<Text>(state, id, from, limit, contact => some(copy contact))
      paged.extend(found.items)
      from = found.next else break
    }

    expect paged.size == 3 and paged == all(state, id)
  }
}
