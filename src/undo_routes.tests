// How an undo's request is read, and how its lines are sent.
import server/scenarios { Reply, TestClient, anonymous }
import ./scenes {
  add_note, contact, hire, leads, load, logged_in, member_id, prepare, preview, refusal, send_undo,
  shown, three_contacts, with_server,
}

with scenarios

test "a slip in sending a token doesn't make a blind undo" {
  with_server(() => {
    ada = logged_in("owner")
    a = load(ada, three_contacts)
    for body in [`{"token":null}`, `{"tokn":"x"}`, `{"token":1}`, `{"token":"x"`, "token=x"] {
      expect ada.post("/imports/{a}/undo", body).status() == 400
    }

    expect refusal(send_undo(ada, a, "")) == "409 stale_preview"
    expect ada.post("/imports/{a}/undo", `{}`).status() == 200
  })
}

const file_with_phones = "email,company,phone\nann@x.com,Acme,111\nbo@x.com,Bolt,222"

test "an undo with a query is refused, and the same approval in its body is followed" {
  with_server(() => {
    (ada, mel) = (logged_in("owner"), hire("mel"))
    id = load(ada, file_with_phones)
    add_note(mel, "ann@x.com")
    (token, before) = (preview(ada, id, "adopt=phone").text_at("token"), ada.get("/contacts").body)
    for (query, body) in [("token=bad&adopt=phone", ""), ("token={token}", ""), ("x=1", `{}`)] {
      reply = ada.post("/imports/{id}/undo?{query}", body)
      expect reply.status() == 400
      expect reply.text_at("message").contains("token and adopt go in the body")
    }

    expect ada.get("/imports/{id}").text_at("status") == "committed"
    expect ada.get("/contacts").body == before

    undone = send_undo(ada, id, token, ["phone"])
    expect undone.int_at("undo_counts.removed") == 1 and undone.int_at("undo_counts.kept") == 1
    ann = contact(ada, "ann@x.com")
    expect ann.text_at("fields.phone.value") == "111"
    expect ann.text_at("fields.phone.source.member") == member_id(ada, "owner")
  })
}

test "an undo's query is refused where a malformed body is, and whatever the body holds" {
  with_server(() => {
    (ada, mel) = (logged_in("owner"), hire("mel"))
    (draft, undone) = (prepare(ada, three_contacts), load(ada, leads(["di@x.com,Dot,1"])))
    expect ada.post("/imports/{undone}/undo?", "").status() == 200  // That has no parameter.
    for id in ["nothing", draft, undone] {
      expect anonymous().post("/imports/{id}/undo?x", "").status() == 401
      expect mel.post("/imports/{id}/undo?x", "").status() == 403
      for body in ["", `{"token":"x"}`, `{"adopt":["city"]}`, `{"token":`] {
        reply = ada.post("/imports/{id}/undo?x", body)
        expect reply.status() == 400 and reply.text_at("message").contains("go in the body")
      }
    }
  })
}

// Where a client puts one part of its approval, and under what name.
type Placing = left_out | in_body | misnamed_in_body | in_query | misnamed_in_query

// `value` is as a query has it, and `encoded` is its JSON.
data Part { placing: Placing, name: Text, value: Text, encoded: Text }

fn send_parts(by: TestClient, id: Str, parts: [Part]) -> Reply {
  var query = List<Text>(), members = List<Text>()
  for Part { placing, name, value, encoded } in parts {
    match placing {
      :left_out => {}
      :in_body => members.push("\"{name}\":{encoded}")
      :misnamed_in_body => members.push("\"{name.upper_ascii()}\":{encoded}")
      :in_query => query.push("{name}={value}")
      :misnamed_in_query => query.push("{name}%5B%5D={value}")
    }
  }

  body = if members.is_empty() { "" } else { "\{{members.join(",")}}" }
  by.post("/imports/{id}/undo?{query.join("&")}", body)
}

test "however a token or a field to adopt is sent, an undo follows it or changes nothing" {
  with_server(() => {
    ada = logged_in("owner")
    id = load(ada, file_with_phones)
    add_note(ada, "ann@x.com")
    before = ada.get("/contacts").body
    (token_at, adopt_at, is_stale) = (each(Placing.all), each(Placing.all), each(false, true))
    (sends_token, adopts) = (token_at is not :left_out, adopt_at is not :left_out)
    seen = preview(ada, id, if adopts { "adopt=phone" } else { "" })
    token = if is_stale { "bad" } else { seen.text_at("token") }
    reply = send_parts(ada, id, [
      Part { placing: token_at, name: "token", value: token, encoded: json.quote(token) },
      Part { placing: adopt_at, name: "adopt", value: "phone", encoded: `["phone"]` },
    ])

    if reply.status() == 200 {
      expect not (sends_token and is_stale)
      expect (shown(ada, "ann@x.com", "phone") == "111") == adopts
    } else {
      expect ada.get("/imports/{id}").text_at("status") == "committed"
      expect ada.get("/contacts").body == before
    }

    is_well_formed = [token_at, adopt_at].all(placing => placing is :left_out | :in_body)
    expect reply.status()
      == if not is_well_formed { 400 } else if sends_token and is_stale { 409 } else { 200 }
  })
}

test "a line from an older report adopted nothing, and doesn't say what was still shown" {
  line = Line { email: "ann@x.com", fate: :unchanged, changes: [] }
  expect json.encode(line_reply(State {}, "a", "1", line, none))
    .ends_with(`"still_shown":null,"adopted":[]}`)
}
