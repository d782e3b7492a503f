import server/scenarios { TestClient }
import ./scenes {
  column, contact, hire, load, logged_in, send_note, send_undo, set_field, with_server,
}

with scenarios

const three_firms = "email,company\nann@x.com,Acme\nbo@x.com,Bolt\ncy@x.com,Cog"

// Reads a list that has to end on its second page of two, and returns one part of each page's
// items.
fn two_pages(by: TestClient, path: Str, name: Str) -> List<List<Text>> {
  first = by.get("{path}?limit=2")
  second = by.get("{path}?limit=2&from={first.text_at("next")}")
  expect second.json_at("next") == "null"
  [column(first, name), column(second, name)]
}

test "a history, a contact's notes and an undo's report each go on where their last page ended" {
  with_server(() => {
    (ada, mel) = (logged_in("owner"), hire("mel"))
    id = load(ada, three_firms)
    ann = contact(mel, "ann@x.com").text_at("id")
    for company in ["One", "Two"] {
      expect set_field(mel, ann, "company", company).status() == 200
    }

    for text in ["a", "b", "c"] { expect send_note(mel, ann, text).status() == 201 }

    expect two_pages(mel, "/contacts/{ann}/history/company", "value")
      == [[`"Two"`, `"One"`], [`"Acme"`]]
    expect two_pages(mel, "/contacts/{ann}/notes", "text") == [[`"a"`, `"b"`], [`"c"`]]

    expect send_undo(ada, id).status() == 200
    expect two_pages(mel, "/imports/{id}/undo", "outcome")
      == [[`"kept"`, `"removed"`], [`"removed"`]]
  })
}

test "every list takes a limit of 500, and refuses 0 and 501" {
  with_server(() => {
    (ada, mel) = (logged_in("owner"), hire("mel"))
    (undone, committed) = (load(ada, three_firms), load(ada, three_firms))
    expect send_undo(ada, undone).status() == 200
    ann = contact(mel, "ann@x.com").text_at("id")
    paths: List<Text> = [
      "/imports",
      "/imports/{committed}/rows",
      "/contacts",
      "/contacts/{ann}/notes",
      "/contacts/{ann}/history/company",
      "/imports/{committed}/undo-preview",
      "/imports/{undone}/undo",
    ]

    for path in paths {
      expect [500, 0, 501].map(limit => mel.get("{path}?limit={limit}").status()) == [200, 400, 400]
    }
  })
}
