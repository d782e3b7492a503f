// What an undo really takes shows only on the built server, so test/ and slow/ have those checks.
import runtime
import server/saved_state { Tx }
import server/scenarios { Reply, TestClient, set_disk_fault, stored_rows, wait }
import ./direct
import ./scenes {
  contact_count, hire, leads, load, logged_in, prepare, refusal, send_commit, send_file,
  send_mapping, send_undo, with_server,
}
import ./undo

// Undoes an import, and returns the bytes of the values that its report lists as uncovered.
fn uncover(edit state: State, tx: Tx, id: Str) -> Int {
  undo.undo(edit state, tx, id)
  state.undo_lines.all().under(id).values().sum(line => line.changes.sum(it => it.to?.size else 0))
}

// A file has one of these for each of two contacts.
type Cell = no_row | blank | short | long | other_long
type Action = import_file([Cell; 2]) | undo_one(u8)
type Actions = List<Action> where it.size <= 12

fn file_of(cells: [Cell]) -> Text {
  var rows: List<Text> = ["email,company", "no address,"]
  for i, cell in cells {
    rows.push(
      "p{i}@x.com," + match cell {
        :no_row => continue
        :blank => ""
        :short => "a"
        :long => "b".repeat(255)
        :other_long => "c".repeat(255)
      }
    )
  }

  rows.join("\n")
}

test "after any history, undos in any order uncover no more than there's room kept for" (
  actions: Actions,
  order: [u8; 12],
) {
  var state = State {}, tx = saved_state.fake_tx("ada", Moment.epoch(), role: 1), ids = List<Text>()
  for action in actions {
    match action {
      :import_file(cells) => ids.push(direct.load(edit state, edit tx, file_of(cells)))
      :undo_one(pick) => if not ids.is_empty() {
        _ = uncover(edit state, tx, ids.remove(pick % ids.size))
      }
    }
  }

  var left = uncovered_bytes(footprints(state))
  for pick in order[..ids.size] { left -= uncover(edit state, tx, ids.remove(pick % ids.size)) }
  expect left >= 0 and undo_bytes(state) == 0
}

test "room stays kept for a covered value when the import that covered it is undone from beneath" {
  var state = State {}, tx = saved_state.fake_tx("ada", Moment.epoch(), role: 1)
  _ = direct.load(edit state, edit tx, file_of([:long]))
  first = direct.load(edit state, edit tx, file_of([:short]))
  repeat = direct.load(edit state, edit tx, file_of([:short]))
  expect uncover(edit state, tx, first) == 0
  expect uncovered_bytes(footprints(state)) == 255 and uncover(edit state, tx, repeat) == 255
}

test "no room is kept for uncovering if imports only add contacts, or repeat their values" {
  var state = State {}, tx = saved_state.fake_tx("ada", Moment.epoch(), role: 1)
  for _ in 0..3 {
    _ = direct.load(edit state, edit tx, file_of([:long, :short]))
  }

  expect uncovered_bytes(footprints(state)) == 0
}

type StepToSend = upload | map | map_again | commit
data Drafts { unmapped: Text, ready: Text }

fn send_step(by: TestClient, step: StepToSend, drafts: Drafts) -> Reply {
  match step {
    :upload => send_file(by, "Email\ndi@x.com")
    :map => send_mapping(by, drafts.unmapped)
    :map_again => send_mapping(by, drafts.ready)
    :commit => send_commit(by, drafts.ready)
  }
}

test "while memory is short, no step of an import stores more, but imports can be taken out"
    with scenarios {
  (step, role) = (each(StepToSend.all), each("member", "administrator"))
  with_server(() => {
    (owner, mel) = (logged_in("owner"), hire("mel", role))
    bad = load(owner, leads(["ann@x.com,Wrong,1"]))
    ready = prepare(mel, leads(["bo@x.com,Bolt,2"]))
    unmapped = send_file(mel, "Email,Firm,Tel\ncy@x.com,Core,3").text_at("id")
    before = ["imports", "files", "verdicts", "layers"].map(table => stored_rows(table))

    runtime.simulate_memory_shortage(true)
    reply = send_step(if step is :commit { owner } else { mel }, step, Drafts { unmapped, ready })
    wait(1m)
    expect refusal(reply) == "507 memory"
    expect ["imports", "files", "verdicts", "layers"].map(table => stored_rows(table)) == before
    expect mel.delete("/imports/{unmapped}").status() == 204
    expect send_undo(owner, bad).status() == 200 and contact_count(owner) == 0

    runtime.simulate_memory_shortage(false)
    expect send_commit(owner, ready).status() == 200
  })
}

// The shortage stands for what the first write stored. It begins while that's being saved.
test "a step of an import is judged by the memory that's left after the write that it waits for"
    with scenarios {
  (first, second) = (each(StepToSend.all), each(StepToSend.all))
  with_server(() => {
    owner = logged_in("owner")
    drafts = ["ann", "bo"].map(name => Drafts {
      unmapped: send_file(owner, "Email,Firm,Tel\n{name}@x.com,Acme,1").text_at("id"),
      ready: prepare(owner, leads(["{name}@y.com,Bolt,2"])),
    })

    set_disk_fault(:slow(1s))
    (earlier, later) = tasks.all(
      () => send_step(owner, first, drafts[0]),
      () => tasks.all(
        () => {
          wait(200ms)
          send_step(owner, second, drafts[1])
        },
        () => {
          wait(400ms)
          runtime.simulate_memory_shortage(true)
        },
      ).0,
    )

    expect earlier.status() < 300 and refusal(later) == "507 memory"
    expect owner.get("/imports/{drafts[1].unmapped}").text_at("status") == "unmapped"
    expect owner.get("/imports/{drafts[1].ready}").text_at("status") == "ready"
  })
}
