import server/saved_state
import ./imports
import ./sheet

test "whatever its rows hold, an import's pages have each of its contacts once, in order" {
  var state = State {}, tx = saved_state.fake_tx("ada", Moment.epoch(), role: 1)
  file = "email,company,phone\ncy@x.com,Cog,3\nann@x.com,,\nnobody,Dot,4\nbo@x.com,Bolt,"
  mapping = Map.of([Field.email, :company, :phone], field => (field, copy field.name))
  limit = each(1..=4)

  // The second import matches the contacts that the first created.
  for _ in 0..2 {
    id = imports.upload(edit state, edit tx, "", file, sheet.outline(file))
    imports.map_columns(edit state, tx, id, mapping)
    imports.finish_dry_run(edit state, id)
    imports.commit(edit state, edit tx, id, 1)

    var paged = List<Text>(), from = ""
    loop {
      found = page<Text>(state, id, from, limit, contact => some(copy contact))
      paged.extend(found.items)
      from = found.next else break
    }

    expect paged.size == 3 and paged == all(state, id)
  }
}
