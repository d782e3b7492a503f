// Which ways of writing an address are the same contact.
import server/scenarios
import ./scenes {
  add_contact, column, leads, listed_rows, load, logged_in, prepare, refusal, send_undo, set_field,
  with_server,
}

with scenarios

test "a file finds its contacts when it has an accent or a sigma in another form" {
  with_server(() => {
    owner = logged_in("owner")
    _ = load(owner, leads(["jos\u{e9}@x.com,Acme,", "νικος.παπας@x.gr,Acme,"]))
    id = prepare(owner, leads(["jose\u{301}@x.com,Acme,", "ΝΙΚΟΣ.ΠΑΠΑΣ@X.GR,Acme,"]))
    expect owner.get("/imports/{id}").int_at("dry_run.counts.unchanged") == 2
  })
}

test "a Turkish dotted capital isn't the capital of i" {
  with_server(() => {
    owner = logged_in("owner")
    _ = load(owner, "email\nali@x.com")
    id = prepare(owner, "email\nALİ@X.COM\nALI@X.COM")
    expect column(listed_rows(owner, id), "outcome") == [`"created"`, `"unchanged"`]
    expect owner.get("/imports/{id}").json_at("dry_run.counts")
      == `{"created":1,"updated":0,"unchanged":1,"rejected":0}`
  })
}

test "a search in capitals may end at a sigma" {
  with_server(() => {
    owner = logged_in("owner")
    _ = add_contact(owner, "ΚΩΣΤΑΣ@x.gr")
    expect owner.get("/contacts?email={"ΚΩΣ".percent_encode()}").int_at("items.size") == 1
  })
}

// Each list has the ways to write one letter. No two lists are the same letter.
const letters: List<List<Text>> = [
  ["e", "E"],
  ["\u{e9}", "e\u{301}", "\u{c9}", "E\u{301}"],
  ["\u{1ec7}", "e\u{323}\u{302}", "E\u{302}\u{323}", "\u{ca}\u{323}"],
  ["σ", "ς", "Σ"],
  ["\u{b5}", "\u{3bc}", "\u{39c}"],
  ["ss", "SS"],
  ["ß", "ẞ"],
  ["\u{d55c}", "\u{1112}\u{1161}\u{11ab}"],
]

fn spell(letter: Int, way: u8) -> Text { letters[letter][way % letters[letter].size] }

test "however they're written, two addresses are one contact just if they have the same letters" (
  picks: [u8; 2],
  ways: [u8; 4],
  is_same: Bool,
) {
  letter = picks[0] % letters.size
  other = if is_same { letter } else { (letter + 1 + picks[1] % (letters.size - 1)) % letters.size }
  first = "a{spell(letter, ways[0])}.{spell(letter, ways[1])}b@x.com"
  beginning = "a{spell(other, ways[2])}.{spell(other, ways[3])}"
  (second, matches) = ("{beginning}b@x.com", if is_same { 1 } else { 0 })
  with_server(() => {
    owner = logged_in("owner")
    in_one_file = prepare(owner, leads(["{first},,", "{second},,"]))
    expect owner.get("/imports/{in_one_file}").int_at("dry_run.counts.rejected") == matches

    added = add_contact(owner, first)
    expect owner.get("/contacts?email={beginning.percent_encode()}").int_at("items.size") == matches

    // An import leaves a contact's address as it was written, and so does its undo.
    (id, path) = (load(owner, leads(["{second},Acme,"])), "/contacts/{added.text_at("id")}")
    expect owner.get("/imports/{id}").int_at("dry_run.counts.updated") == matches
    expect owner.get(path).text_at("fields.email.value") == added.text_at("fields.email.value")
    expect send_undo(owner, id).status() == 200 and owner.get(path).body == added.body

    bo = add_contact(owner, "bo@x.com").text_at("id")
    expect set_field(owner, bo, "email", second).status() == if is_same { 409 } else { 200 }
    expect refusal(add_contact(owner, second)) == "409 email_taken"
  })
}
