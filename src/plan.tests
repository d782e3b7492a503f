import server/saved_state
import ./mapped_rows

test "each row is created, updated, unchanged or rejected" {
  var state = State {}, tx = saved_state.fake_tx("mel", Moment.epoch())
  var ids = List<Text>()
  for name in ["ann", "bo", "cy"] {
    edits = Map<Field, Value?>.of_pairs([(:email, some("{name}@x.com")), (:company, some("Acme"))])
    ids.push(contacts.create(edit state, edit tx, edits))
  }

  file = "Email,Firm\nANN@x.com,Bolt\nbo@x.com,Acme\ncy@x.com,\ndi@x.com,Acme\ned,Acme"
  mapping = Map<Field, Text>.of_pairs([(:email, "Email"), (:company, "Firm")])
  verdicts = judge(state, mapped_rows.read_rows(file, ',', ["Email", "Firm"], mapping))

  expect verdicts.map(it => it.outcome()) == [:updated, :unchanged, :unchanged, :created, :rejected]
  expect count(verdicts) == Counts { created: 1, updated: 1, unchanged: 2, rejected: 1 }
  expect verdicts[0] is :accept(_, effect)
    and effect == :matches(ids[0], [Change { field: :company, from: "Acme", to: "Bolt" }])
}
